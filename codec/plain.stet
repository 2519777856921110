// The plain form: each item after its length, in sorted order, with repeats written out.

import ./bag { Bag, Count, OwnedEntry, listed_size, prefixed_size }
import ./wire { Damaged, Input }

// Says whether the form would take at most `budget` bytes, without writing what may be far more.
pub fn fits(bag: Bag, budget: Size) -> Bool {
  claim result == (listed_size(bag.entries) <= budget)

  var size = i128(0)
  for at, entry in bag.entries {
    invariant size == listed_size(bag.entries[..at]) and size <= budget

    size += i128(entry.count) * (wire.varint_size(u64(entry.item.size)) + entry.item.size)
    if size > budget { return false }
  }

  true
}

pub fn write(edit out: List<u8>, bag: Bag) {
  claim out.size == old out.size + listed_size(bag.entries)

  for entry in bag.entries {
    spec start = out.size
    for written in 0..entry.count {
      invariant out.size == start + written * prefixed_size(entry.item)

      wire.put_length_prefixed(edit out, entry.item)
    }
  }
}

pub data Reader { input: Input, remaining: Count }

pub fn Reader.next(edit self) -> OwnedEntry? fails Damaged {
  if @remaining == 0 {
    @input.expect_end()
    return none
  }

  // An item's count isn't known until a different item follows it.
  item = @input.length_prefixed()
  var count = 1
  while count < @remaining {
    var ahead = @input
    following = ahead.length_prefixed()
    if following > item { break }
    if following < item { fail :malformed }
    @input = ahead
    count += 1
  }

  @remaining -= count
  OwnedEntry { item, count }
}
