// Packs sets and bags of byte strings, spending nothing on their order.
//
//     packed = orderless.encode(ids)
//     sorted_ids = orderless.decode(packed, max_items: 1_000_000, max_bytes: 16_000_000)

pub module

part orderless/packing, orderless/body

import ./codec/bag { after_first, bytes_in, expanded, is_ascending, is_first, is_start_of }
import ./codec/header { Header, claimed_count, has_tight_mark }
import ./codec/plain
import ./codec/tight
import ./codec/tree
import ./codec/wire { Input, is_cut_from }

pub type Bag = bag.Bag

// A number of items, which can't be negative.
pub type Count = bag.Count

// How many entries to read at once.
pub type BatchSize = Int where it >= 1

// A borrowed `item`, and the `count` of times that it occurs, which is 1 unless it's given.
pub type Entry = bag.Entry

// An `item` that a Reader has unpacked, and its `count`.
pub type OwnedEntry = bag.OwnedEntry

// The counts that were given to `encode_counts` add up to more than an Int holds.
pub type CountOverflow = bag.CountOverflow

// The bytes are `truncated` or `malformed`, or have `trailing_bytes`.
pub type Damaged = wire.Damaged

pub data TooManyItems { claimed: Count, max_items: Count }

TooManyItems is Shown {
  fn text(self) -> Text {
    "the bytes claim {@claimed} items, but max_items is {@max_items}"
  }
}

pub data TooManyBytes { max_bytes: Size }

TooManyBytes is Shown {
  fn text(self) -> Text {
    "the items add up to more than max_bytes, which is {@max_bytes}"
  }
}

// Why a Reader has stopped.
pub type ReadFailure = damaged(Damaged) | too_many_bytes(TooManyBytes)

// Packs items of any lengths, which may repeat. Their order has no effect on the result.
// Long items that are nearly the same are slow to pack, as README.md's "Long items" shows.
pub fn encode(items: [List<u8>]) -> List<u8> {
  claim never panics
  claim terminates

  encode_counts(items.map(item => Entry { item })) catch _ { never }
}

// Like `encode`, for items that are already counted, or are borrowed from text or a larger buffer.
// If several entries have the same item, their counts are added.
pub fn encode_counts(take entries: List<Entry>) -> List<u8> fails CountOverflow {
  claim never panics
  claim terminates
  claim fails == ((old entries).sum(entry => entry.count) > Int.max_value())
  claim if succeeds {
    Bag.of(old entries) returns items
      and is_packing_of(result, items)
      and is_ordinary(result)
      and is_smallest(result, items)
  }

  encode_bag(Bag.of(entries))
}

// Like `encode`, for items that have a shape, such as UUIDs as text. It doesn't pay for byte values
// that no item has at a position, and pays only once for a start or an ending that they all share.
// It's slower, takes far more memory on long items, and returns just what `encode` does unless it
// can return less.
pub fn encode_tight(items: [List<u8>]) -> List<u8> {
  claim never panics
  claim terminates

  encode_counts_tight(items.map(item => Entry { item })) catch _ { never }
}

// Takes entries as `encode_counts` does, and packs them as `encode_tight` does.
pub fn encode_counts_tight(take entries: List<Entry>) -> List<u8> fails CountOverflow {
  claim never panics
  claim terminates
  claim fails == ((old entries).sum(entry => entry.count) > Int.max_value())
  claim if succeeds {
    Bag.of(old entries) returns items and is_packing_of(result, items)
  }

  encode_bag_tight(Bag.of(entries))
}

// Returns all the items in sorted order, each as many times as it was packed.
//
// A few bytes can stand for many long items, so `max_bytes` limits the sum of their lengths,
// counting every copy. Empty items take memory too, and only `max_items` limits those. Limit
// `packed.size` as well, as `Reader.new` says.
pub fn decode(packed: [u8], max_items: Count, max_bytes: Size) -> List<List<u8>>
    fails TooManyItems | TooManyBytes | Damaged {
  claim never panics
  claim terminates
  claim (fails TooManyItems) == (claimed_count(packed) is some(count) and count > max_items)
  claim if fails TooManyItems(refusal) {
    refusal.claimed == claimed_count(packed) and refusal.max_items == max_items
  }

  claim if fails TooManyItems { Reader.next never called }
  claim if succeeds {
    result.size == claimed_count(packed) and result.size <= max_items
  }

  claim if succeeds { result.sum(item => item.size) <= max_bytes }
  claim if fails TooManyBytes(refusal) { refusal.max_bytes == max_bytes }
  claim if succeeds { result.is_sorted() }

  // What was packed comes back, unless it's really beyond a limit.
  claim every packed_bag: Bag {
    if is_packing_of(packed, packed_bag) and packed_bag.total <= max_items {
      if bytes_in(packed_bag.entries) > max_bytes {
        fails TooManyBytes
      } else {
        succeeds and result == expanded(packed_bag.entries)
      }
    }
  }

  // If it was cut short, it's refused as that, or else for a limit that it's really beyond.
  claim every packed_bag: Bag {
    every whole: [u8] {
      if is_packing_of(whole, packed_bag) and is_cut_from(packed, whole) {
        fails :truncated
          or (fails TooManyItems and packed_bag.total > max_items)
          or (fails TooManyBytes and bytes_in(packed_bag.entries) > max_bytes)
      }
    }
  }

  spec var entries_read = 0
  var items = List<List<u8>>(), room = max_bytes
  var reader = Reader.new(packed, max_items, max_bytes)
  while reader.next() is some(entry) {
    decreases reader.remaining
    invariant items.size + reader.remaining == claimed_count(packed)
    invariant items.sum(item => item.size) + room == max_bytes and room <= reader.room
    invariant items.is_sorted() and (items.is_empty() or reader.is_past(items[items.size - 1]))
    invariant every packed_bag: Bag {
      every whole: [u8] {
        if is_packing_of(whole, packed_bag) and whole.starts_with(packed) {
          entries = packed_bag.entries
          0 <= entries_read <= entries.size
            and reader.missing_bytes(entries[entries_read..]) is some(missing)
            and (missing > 0) == is_cut_from(packed, whole)
            and items == expanded(entries[..entries_read])
            and bytes_in(entries[..entries_read]) + room == max_bytes
        }
      }
    }

    // The reader has only counted one copy of the item.
    size = i128(entry.count) * entry.item.size
    if size > room { fail TooManyBytes { max_bytes } }
    room -= Int(size)
    bag.push_copies(edit items, entry)
    spec entries_read += 1
  }

  items
}

// Streams the items back in sorted order, singly or in batches, and keeps only one between calls.
//
//     for entry in orderless.Reader.new(packed, max_items: 1_000_000, max_bytes: 16_000_000) { … }
//
// From changed bytes it may return items that were never packed, and fail later or not at all. So
// verify a checksum of your own, and keep nothing until reading has ended with no failure.
pub type Reader {
  body: Body,
  max_bytes: Size,

  // What's left of `max_bytes` after the items that have been returned.
  room: Size,

  // How many items are still to come, counting repeats.
  pub readonly remaining: Count,
}
  claim if @body is :plain(reader) { @remaining == reader.remaining }
  claim if @body is :tree(reader) { @remaining == reader.remaining() and reader.is_consistent() }
  claim if @body is :tight(reader) { @remaining == reader.remaining() and reader.is_consistent() }
  claim if @body is :failed(:too_many_bytes(refusal)) { refusal.max_bytes == @max_bytes }

// Refuses bytes that claim more than `max_items` items, counting repeats. `max_bytes` limits the
// sum of the lengths of the items that it returns, so it counts each different item once.
//
// Limit `packed.size` too. Even with a `max_bytes` of 0, a Reader can take up to 800 bytes of
// memory for each packed byte, plus 100 kB.
pub fn Reader.new(packed: [u8], max_items: Count, max_bytes: Size) -> Reader
    fails TooManyItems | Damaged {
  claim never panics
  claim (fails TooManyItems) == (claimed_count(packed) is some(count) and count > max_items)
  claim if fails TooManyItems(refusal) {
    refusal.claimed == claimed_count(packed) and refusal.max_items == max_items
  }

  claim if succeeds {
    result.remaining == claimed_count(packed) and result.remaining <= max_items
  }

  claim if succeeds { result.max_bytes == max_bytes and result.room == max_bytes }
  claim every packed_bag: Bag {
    if is_packing_of(packed, packed_bag) and packed_bag.total <= max_items {
      succeeds and result.holds(packed_bag.entries)
    }
  }

  // Packed bytes that were cut short may open, unless they're in the tight form.
  claim every packed_bag: Bag {
    every whole: [u8] {
      if is_packing_of(whole, packed_bag) and is_cut_from(packed, whole) {
        if succeeds {
          is_ordinary(whole) and result.holds_cut(packed_bag.entries)
        } else {
          fails :truncated or (fails TooManyItems and packed_bag.total > max_items)
        }
      }
    }
  }

  var input = Input { rest: packed }
  header = Header.read(edit input)
  if header.count > max_items { fail TooManyItems { claimed: header.count, max_items } }
  Reader { body: Body.new(header, input), max_bytes, room: max_bytes, remaining: header.count }
}

pub Reader is Iterator {
  // Returns the next different item with its count, or none after the last. It fails with
  // TooManyBytes if that item would take it over `max_bytes`. Damage may only be found after some
  // items have been returned, or after them all. Once a call has failed, all the later ones give
  // the same failure.
  //
  // In the plain form it looks one item ahead, to count repeats. So it fails without returning an
  // entry if the item after that is cut short or out of order.
  fn next(edit self) -> OwnedEntry? fails TooManyBytes | Damaged {
    claim never panics
    claim terminates
    claim if succeeds and result is none { old @remaining == 0 and @remaining == 0 }
    claim if succeeds and result is some(entry) {
      entry.count > 0 and @remaining == old @remaining - entry.count
    }

    claim if fails { @remaining == old @remaining }

    // Each item that's returned takes its length from the room that's left, and nothing else does.
    claim @max_bytes == old @max_bytes
    claim @room == old @room - if succeeds and result is some(entry) { entry.item.size } else { 0 }
    claim if fails TooManyBytes(refusal) { refusal.max_bytes == @max_bytes }

    // Whatever the bytes are, each item sorts after the one before.
    claim if succeeds and result is some(entry) {
      @is_past(entry.item) and every previous: [u8] {
        if (old self).is_past(previous) { previous < entry.item }
      }
    }

    claim every entries: [Entry] {
      if (old self).holds(entries) {
        if entries.size > 0 and entries[0].item.size > old @room {
          fails TooManyBytes
        } else {
          succeeds and is_first(result, entries) and @holds(after_first(entries))
        }
      }
    }

    // Bytes that were cut short give the next true entry or fail, and never seem to end well.
    claim every entries: [Entry] {
      if (old self).holds_cut(entries) {
        if succeeds {
          entries.size > 0 and is_first(result, entries) and @holds_cut(entries[1..])
        } else {
          fails :truncated
            or (fails TooManyBytes and entries.size > 0 and entries[0].item.size > old @room)
        }
      }
    }

    // A failure is final.
    claim if fails Damaged(damage) { @failure() == ReadFailure.damaged(damage) }
    claim if fails TooManyBytes(refusal) { @failure() == ReadFailure.too_many_bytes(refusal) }
    claim if (old self).failure() is some(:damaged(damage)) {
      fails Damaged(again) and again == damage
    }

    claim if (old self).failure() is some(:too_many_bytes(refusal)) {
      fails TooManyBytes(again) and again == refusal
    }

    found = @body.next() catch Damaged(damage) {
      @body = :failed(:damaged(damage))
      fail damage
    }

    // An entry is read before it's measured, so that a damaged length is reported as damage.
    if found is some(entry) {
      if entry.item.size > @room {
        refusal = TooManyBytes { max_bytes: @max_bytes }
        @body = :failed(:too_many_bytes(refusal))
        fail refusal
      }

      @room -= entry.item.size
      @remaining -= entry.count
    }

    found
  }
}

// Returns the next `size` entries, as `next` would, or fewer if they're the last. Only an empty
// batch means that all were read, since a batch that meets a failure after its first entry returns
// those that `next` would have, and leaves the failure for the next call.
//
// To store the batches, follow examples/load.stet, which keeps nothing if reading fails.
pub fn Reader.next_batch(edit self, size: BatchSize) -> List<OwnedEntry>
    fails TooManyBytes | Damaged {
  claim never panics
  claim terminates
  claim if succeeds { result.size <= size }
  claim if succeeds and result.is_empty() { old @remaining == 0 }
  claim if succeeds and result.size < size { @remaining == 0 or @failure() is not none }

  // A batch reads no further than as many single entries would.
  claim Reader.next.calls.size <= size

  claim if succeeds { result.all(entry => entry.count > 0) }
  claim @remaining == old @remaining - if succeeds { result.sum(entry => entry.count) } else { 0 }
  claim @max_bytes == old @max_bytes
  claim @room == old @room - if succeeds { result.sum(entry => entry.item.size) } else { 0 }
  claim if fails TooManyBytes(refusal) { refusal.max_bytes == @max_bytes }

  // Whatever the bytes are, each item sorts after the one before.
  claim if succeeds { is_ascending(result) }
  claim if succeeds and result.size > 0 {
    @is_past(result[result.size - 1].item) and every previous: [u8] {
      if (old self).is_past(previous) { previous < result[0].item }
    }
  }

  // Of what was packed, only an entry that goes over the limit cuts a batch short.
  claim every entries: [Entry] {
    if (old self).holds(entries) {
      if entries.size > 0 and entries[0].item.size > old @room {
        fails TooManyBytes
      } else {
        succeeds
          and is_start_of(result, entries)
          and if result.size == min(size, entries.size) {
            @holds(entries[result.size..])
          } else {
            entries[result.size].item.size > @room and @failure() is some(:too_many_bytes(_))
          }
      }
    }
  }

  // Bytes that were cut short give the next true entries or fail, and never an empty batch.
  claim every entries: [Entry] {
    if (old self).holds_cut(entries) {
      if succeeds {
        result.size > 0
          and is_start_of(result, entries)
          and (@holds_cut(entries[result.size..]) or @has_stopped_before(entries[result.size..]))
      } else {
        @has_stopped_before(entries)
      }
    }
  }

  // A failure is final.
  claim if fails Damaged(damage) { @failure() == ReadFailure.damaged(damage) }
  claim if fails TooManyBytes(refusal) { @failure() == ReadFailure.too_many_bytes(refusal) }
  claim if (old self).failure() is some(:damaged(damage)) {
    fails Damaged(again) and again == damage
  }

  claim if (old self).failure() is some(:too_many_bytes(refusal)) {
    fails TooManyBytes(again) and again == refusal
  }

  first = @next() else return []

  // No room is reserved, since `size` and `remaining` may both be far more than there are entries.
  var batch: List<OwnedEntry> = [first]
  while batch.size < size {
    // The failure isn't lost, since `next` gives it again.
    entry = (@next() catch _ { none }) else break
    batch.push(entry)
  }

  batch
}
