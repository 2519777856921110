# orderless
Packs sets and bags of byte strings without spending anything on their order.
