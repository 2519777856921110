// The plain form: each item after its length, in sorted order, with repeats written out.

import leb128
import ./bag {
  Bag, Count, Entry, OwnedEntry, after_first, is_canonical, is_first, plain_form_size,
  prefixed_size,
}
import ./wire { Damaged, Input, is_cut_from, missing_from }

pub spec fn bytes_of(entries: [Entry]) -> List<u8> {
  first = entries.first() else return []
  copies(first.item, first.count) + bytes_of(entries[1..])
}

spec fn copies(item: [u8], count: Int) -> List<u8> {
  if count <= 0 { [] } else { leb128.encoding(item.size) + item + copies(item, count - 1) }
}

// Says whether the form would take at most `budget` bytes, without writing what may be far more.
pub fn fits(bag: Bag, budget: Size) -> Bool {
  claim result == (plain_form_size(bag.entries) <= budget)

  var size = i128(0)
  for at, entry in bag.entries {
    invariant size == plain_form_size(bag.entries[..at]) and size <= budget

    size += i128(entry.count) * (wire.varint_size(u64(entry.item.size)) + entry.item.size)
    if size > budget { return false }
  }

  true
}

pub fn write(edit out: List<u8>, bag: Bag) {
  claim out.size == old out.size + plain_form_size(bag.entries)
  claim out == old out + bytes_of(bag.entries)

  for at, entry in bag.entries {
    invariant out + bytes_of(bag.entries[at..]) == old out + bytes_of(bag.entries)

    spec start = out
    for written in 0..entry.count {
      invariant out.size == start.size + written * prefixed_size(entry.item)
      invariant out + copies(entry.item, entry.count - written)
        == start + copies(entry.item, entry.count)

      wire.put_length_prefixed(edit out, entry.item)
    }
  }
}

pub data Reader { input: Input, remaining: Count }

// How many bytes have been cut from the end of what `write` wrote for these entries, or none if the
// bytes that are left aren't a start of that.
pub spec fn Reader.missing_bytes(self, entries: [Entry]) -> Int? {
  opaque

  claim if result is some(missing) { missing >= 0 and (entries.size > 0 or missing == 0) }

  if not is_canonical(entries) or @remaining != entries.sum(entry => entry.count) { return none }
  missing_from(@input.rest, bytes_of(entries))
}

// Whether the next item has to sort after this one.
pub spec fn Reader.is_past(self, item: [u8]) -> Bool {
  @remaining == 0 or item < @input.next_item()
}

pub fn Reader.next(edit self) -> OwnedEntry? fails Damaged {
  claim never panics
  claim if succeeds and result is none { old @remaining == 0 and @remaining == 0 }
  claim if succeeds and result is some(entry) {
    entry.count > 0 and @remaining == old @remaining - entry.count
  }

  claim if succeeds and result is some(entry) {
    @is_past(entry.item) and every previous: [u8] {
      if (old self).is_past(previous) { previous < entry.item }
    }
  }

  // What was written comes back, unless its bytes were cut short and have run out.
  claim every entries: [Entry] {
    if (old self).missing_bytes(entries) is some(missing) {
      if succeeds {
        is_first(result, entries) and @missing_bytes(after_first(entries)) == missing
      } else {
        fails :truncated and missing > 0
      }
    }
  }

  if @remaining == 0 {
    @input.expect_end()
    return none
  }

  // An item's count isn't known until a different item follows it.
  item = @input.length_prefixed()
  var count = 1
  while count < @remaining {
    invariant 1 <= count <= @remaining and @remaining == old @remaining
    invariant every entries: [Entry] {
      if (old self).missing_bytes(entries) is some(missing) {
        unread = copies(item, entries[0].count - count) + bytes_of(entries[1..])
        item == entries[0].item
          and count <= entries[0].count
          and missing_from(@input.rest, unread) == missing
      }
    }

    // What comes next is another copy, or else the second entry, though it may be cut short.
    prove every entries: [Entry] {
      if (old self).missing_bytes(entries) is not none {
        at = Int(count == entries[0].count)
        next = leb128.encoding(entries[at].item.size) + entries[at].item
        @input.rest.starts_with(next) or is_cut_from(@input.rest, next)
      }
    }

    var ahead = @input
    following = ahead.length_prefixed()
    if following > item { break }
    if following < item { fail :malformed }
    @input = ahead
    count += 1
  }

  @remaining -= count
  OwnedEntry { item, count }
}
