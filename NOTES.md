# Notes

## Open questions
None.

## Rules that must always hold
Each holds for both ordinary and tight packing.

1. I get back every item that I packed, exactly as many times as I packed it, and nothing else.
2. The same items, packed the same way, give the same bytes in whatever order I list them.
3. Items come back in sorted order, and no entry comes twice, however I mix batches and single entries.
4. I don't pay for an order, and never get more bytes than the plain sorted form takes. Tight packing gives fewer bytes than ordinary packing, or else exactly the same ones.
5. Bytes that claim more items than my limit are refused before any item is unpacked.
6. Whatever the bytes are, neither `decode` nor a Reader, over all its calls, hands me more bytes of items than my limit.
7. Bytes that I packed are only refused if they're really beyond a limit that I gave, and a Reader first gives me every entry before the one that goes over my limit on bytes, whether I read singly or in batches.
8. Reading tightly packed bytes gives me just what reading the ordinary bytes of the same items would, under any limits: the same items, counts, order and failures.
9. Whatever I packed, and wherever it's cut short, I get only true entries and then a failure.
10. A batch never has more entries than I asked for.
11. A Reader that has failed, for either reason, gives that same failure from then on.
12. If I load bytes as README.md's example shows, and reading them fails, I've kept nothing from them.
13. No items crash or hang the program that packs them, and no bytes, however damaged, crash or hang the one that reads them.
14. Under small limits, a few bytes can't make a reader spend much time or memory, whatever shape they claim. More bytes can, up to the memory that README.md gives for each packed byte.
15. Bytes that I stored go on opening, and the same items go on giving those bytes, in every later version. A version from before tight packing never reads tightly packed bytes as other items.

## Other rules
- An entry whose count is 0 is left out, as if it hadn't been given.
- A reader accepts some bytes that the writer wouldn't produce, such as a plain form where a tree is smaller. So only compare bags by bytes that this package wrote, with both packed the ordinary way or both tightly.
