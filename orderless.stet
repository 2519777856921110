// Packs sets and bags of byte strings, spending nothing on their order.
//
//     packed = orderless.encode(ids)
//     sorted_ids = orderless.decode(packed, max_items: 1_000_000)

pub module

import leb128
import system
import ./codec/bag { Bag }
import ./codec/plain
import ./codec/wire { Input }

// A number of items, which can't be negative.
pub type Count = bag.Count

// A borrowed `item`, and the `count` of times that it occurs, which is 1 unless it's given.
pub type Entry = bag.Entry

// An `item` that a Reader has unpacked, and its `count`.
pub type OwnedEntry = bag.OwnedEntry

// The counts that were given to `encode_counts` add up to more than an Int holds.
pub type CountOverflow = bag.CountOverflow

// The bytes are `truncated` or `malformed`, or have `trailing_bytes`.
pub type Damaged = wire.Damaged

pub data TooManyItems { claimed: Count, max_items: Count }

TooManyItems is Shown {
  fn text(self) -> Text {
    "the bytes claim {@claimed} items, but max_items is {@max_items}"
  }
}

pub data TooManyBytes { max_bytes: Size }

TooManyBytes is Shown {
  fn text(self) -> Text {
    "the items add up to more than max_bytes, which is {@max_bytes}"
  }
}

// Packs items of any lengths, which may repeat. Their order has no effect on the result.
pub fn encode(items: [List<u8>]) -> List<u8> {
  encode_counts(items.map(item => Entry { item })) catch _ { never }
}

// Like `encode`, for items that are already counted, or are borrowed from text or a larger buffer.
// If several entries have the same item, their counts are added.
pub fn encode_counts(take entries: List<Entry>) -> List<u8> fails CountOverflow {
  encode_bag(Bag.of(entries))
}

fn encode_bag(items: Bag) -> List<u8> {
  var out = List<u8>()
  leb128.put(edit out, u64(items.total))
  plain.write(edit out, items)
  out
}

// Returns all the items in sorted order, each as many times as it was packed.
//
// A few bytes can stand for many long items. So for untrusted input, either pass `max_bytes`, which
// limits the sum of the items' lengths, or use a Reader.
pub fn decode(
  packed: [u8],
  max_items: Count,
  max_bytes: Size = system.default_decode_limit,
) -> List<List<u8>> fails TooManyItems | TooManyBytes | Damaged {
  var items = List<List<u8>>(), room = max_bytes
  var reader = Reader.new(packed, max_items)
  while reader.next() is some(entry) {
    for _ in 0..entry.count {
      if entry.item.size > room { fail TooManyBytes { max_bytes } }
      room -= entry.item.size
      items.push(entry.item)
    }
  }

  items
}

// Streams the items back in sorted order, and holds only one at a time.
pub type Reader { body: plain.Reader }

// Refuses bytes that claim more than `max_items` items, counting repeats.
pub fn Reader.new(packed: [u8], max_items: Count) -> Reader fails TooManyItems | Damaged {
  var input = Input { rest: packed }
  claimed = Int.of(input.varint()) else fail Damaged.malformed
  if claimed > max_items { fail TooManyItems { claimed, max_items } }
  Reader { body: plain.Reader { input, remaining: claimed } }
}

// How many items are still to come, counting repeats.
pub fn Reader.remaining(self) -> Count { @body.remaining }

// Returns the next different item with its count, or none after the last.
pub fn Reader.next(edit self) -> OwnedEntry? fails Damaged { @body.next() }
