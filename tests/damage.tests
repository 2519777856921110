// Bytes that were cut, extended, changed or made up.

import leb128
import orderless { BatchSize, OwnedEntry, ReadFailure, Reader }
import sim
import ../codec/samples { Piece }
import ../codec/wire
import ./helpers {
  all_entries, any_size, each_sample, each_sample_from, no_limit, with_bit_flipped,
}

// Returns the entries that were read, and whether the reader then failed.
fn read_until_failure(packed: [u8]) -> (List<OwnedEntry>, Bool) {
  var entries = List<OwnedEntry>()
  {
    for entry in Reader.new(packed, no_limit, any_size) { entries.push(entry) }
  } catch orderless.Damaged(_) {
    return (entries, true)
  }

  (entries, false)
}

// All that a reader allocates is at least the most that it holds, which README.md limits.
fn expect_little_memory(packed: [u8]) {
  allocated = sim.bytes_allocated(() => {
    _ = Reader.new(packed, no_limit, max_bytes: 0).list() catch _ {}
  })

  expect allocated <= 800 * packed.size + 100_000
}

fn expect_refusal_or_sorted_bag(packed: [u8]) {
  expect_little_memory(packed)
  (entries, has_failed) = read_until_failure(packed)
  for i in 1..entries.size { expect entries[i - 1].item < entries[i].item }
  expect entries.all(entry => entry.count > 0)
  if not has_failed {
    expect entries.sum(entry => entry.count) == Reader.new(packed, no_limit, any_size).remaining
  }
}

test "bytes that are cut short give only true entries, and are then refused" {
  packed = each_sample()
  whole = all_entries(packed)
  for size in 0..packed.size {
    (entries, _) = read_until_failure(packed[..size])
    expect entries == whole[..entries.size]
    expect orderless.decode(packed[..size], no_limit, any_size) fails :truncated
  }
}

test "an extra byte is refused" (words: List<List<Piece>>, extra: u8) {
  packed = each_sample_from(words)
  expect orderless.decode(packed + [extra], no_limit, any_size) fails :trailing_bytes
}

test "any flipped bit is refused, or gives a sorted bag" {
  packed = each_sample()
  for bit in 0..8 * packed.size { expect_refusal_or_sorted_bag(with_bit_flipped(packed, bit)) }
}

test "from damaged bytes too, max_bytes only refuses items that exceed it" {
  packed = each_sample()
  for bit in 0..8 * packed.size {
    damaged = with_bit_flipped(packed, bit)
    (entries, has_failed) = read_until_failure(damaged)
    size = entries.sum(entry => entry.count * entry.item.size)
    if has_failed {
      expect orderless.decode(damaged, no_limit, max_bytes: size) fails orderless.Damaged(_)
    } else {
      expect orderless.decode(damaged, no_limit, max_bytes: size) succeeds
    }

    if size > 0 {
      expect orderless.decode(damaged, no_limit, max_bytes: size - 1) fails orderless.TooManyBytes {
        ..,
      }
    }
  }
}

// Reads the bytes with and without the limit, until well after either reader has stopped.
fn expect_same_until_over(packed: [u8], max_bytes: Size) {
  var unlimited = Reader.new(packed, no_limit, any_size) catch orderless.Damaged(damage) {
    expect Reader.new(packed, no_limit, max_bytes) fails orderless.Damaged(same) and same == damage
    return
  }

  var reader = Reader.new(packed, no_limit, max_bytes), size = 0
  loop {
    remaining = unlimited.remaining
    found = unlimited.next() catch orderless.Damaged(damage) {
      for _ in 0..3 {
        expect reader.next() fails orderless.Damaged(same) and same == damage
      }

      expect reader.remaining == remaining
      return
    }

    if found is some(entry) { size += entry.item.size }
    if size > max_bytes {
      for _ in 0..3 {
        expect reader.next() fails orderless.TooManyBytes(refusal)
          and refusal.max_bytes == max_bytes
      }

      expect reader.remaining == remaining
      return
    }

    expect reader.next() == found
    if found is none { return }
  }
}

test "max_bytes changes none of a reader's answers, even damage, until a whole entry goes over it" (
  words: List<List<Piece>>,
  flipped_bit: Size?,
  max_bytes: u8,
) {
  var packed = each_sample_from(words)
  if flipped_bit is some(bit) { packed = with_bit_flipped(packed, bit) }
  expect_same_until_over(packed, max_bytes)
}

test "a reader with no room left still reports damage in the next entry" {
  packed = each_sample()
  for size in 0..packed.size {
    (entries, _) = read_until_failure(packed[..size])
    expect_same_until_over(packed[..size], entries.sum(entry => entry.item.size))
  }
}

type Call = single | batch(BatchSize)
type Answer = entries(List<OwnedEntry>) | failed(ReadFailure)

fn answer(edit reader: Reader, call: Call) -> Answer {
  Answer.entries(match call {
    :single => if reader.next() is some(entry) { [entry] } else { [] }
    :batch(size) => reader.next_batch(size)
  }) catch failure {
    match failure {
      orderless.TooManyBytes(refusal) => :failed(:too_many_bytes(refusal))
      orderless.Damaged(damage) => :failed(:damaged(damage))
    }
  }
}

// Reads the bytes singly, and expects the calls to share out just those entries, and then to give
// the answer that ended them.
fn expect_same_as_singly(packed: [u8], max_bytes: Size, calls: [Call]) {
  var singly = Reader.new(packed, no_limit, max_bytes) catch orderless.Damaged(_) { return }
  var reader = copy singly, remaining = singly.remaining, entries = List<OwnedEntry>()
  var ending = answer(edit singly, :single)
  while ending is :entries([entry]) {
    entries.push(entry)
    ending = answer(edit singly, :single)
  }

  var left = entries[..]
  for call in calls + [:batch(no_limit), :batch(1), :single] {
    wanted = match call {
      :single => 1
      :batch(size) => size
    }

    due = left[..min(wanted, left.size)]
    left = left[due.size..]
    remaining -= due.sum(entry => entry.count)
    expect answer(edit reader, call) == if due.is_empty() { ending } else { :entries(due) }
    expect reader.remaining == remaining
  }
}

test "any mix of batches and single entries gives what reading singly does, even after damage" (
  words: List<List<Piece>>,
  flipped_bit: Size?,
  max_bytes: u8?,
  calls: List<Call>,
) {
  var packed = each_sample_from(words)
  if flipped_bit is some(bit) { packed = with_bit_flipped(packed, bit) }
  expect_same_as_singly(packed, if max_bytes is some(limit) { limit } else { any_size }, calls)
}

test "batches match single entries, wherever the bytes are cut or changed, or the limit falls" {
  packed = each_sample()
  calls: List<Call> = [:batch(2), :single, :batch(1), :batch(7), :single, :batch(30)]
  for at in 0..packed.size {
    expect_same_as_singly(with_bit_flipped(packed, 8 * at), any_size, calls)
    expect_same_as_singly(packed[..at], any_size, calls)
  }

  own_size = all_entries(packed).sum(entry => entry.item.size)
  for max_bytes in 0..=own_size { expect_same_as_singly(packed, max_bytes, calls) }
}

type BadItem = cut_short(Size) | out_of_order

test "the plain form withholds just the entry before an item that's cut short or out of order" (
  words: List<List<Piece>>,
  bad_word: List<Piece>,
  bad: BadItem,
  calls: List<Call>,
) {
  bad_item = samples.item(bad_word)

  // One of these extends the bad item, which is therefore out of order after them.
  good_items = (words.map(word => samples.item(word)) + [bad_item + [0]]).sorted()
  var packed = List<u8>()
  leb128.put(edit packed, 2 * u64(good_items.size + 1))
  for item in good_items { wire.put_length_prefixed(edit packed, item) }

  good_size = packed.size
  wire.put_length_prefixed(edit packed, bad_item)
  if bad is :cut_short(kept) {
    packed.truncate(good_size + kept % (packed.size - good_size))
  }

  var expected =
    good_items.map(item => OwnedEntry { item, count: good_items.count(other => other == item) })
  expected.dedup()
  expect read_until_failure(packed) == (expected[..expected.size - 1], true)
  expect_same_as_singly(packed, any_size, calls)
}

test "a made-up tree is refused, or gives a sorted bag" (
  header: u64,
  coded: List<u8>,
  tails: List<u8>,
) {
  var packed = List<u8>()
  leb128.put(edit packed, header | 1)
  leb128.put(edit packed, u64(coded.size))
  expect_refusal_or_sorted_bag(packed + coded + tails)
}

test "a made-up tight form is refused, or gives a sorted bag" (
  distinct: u16,
  repeats: u32,
  lengths: [u8; 2],
  ending: List<u8>,
  coded: List<u8>,
) {
  // Most lengths that are longer than this would be refused before any coded byte was read.
  bounds = lengths.map(length => Int(length) % (coded.size + 9)).sorted()
  var packed: List<u8> = [1]
  for number in [Int(distinct) + repeats, distinct, bounds[0], bounds[1], ending.size] {
    leb128.put(edit packed, u64(number))
  }

  packed.extend(ending)
  leb128.put(edit packed, u64(coded.size))
  expect_refusal_or_sorted_bag(packed + coded)
}

test "a tight form can't claim more items than an Int holds" {
  var packed: List<u8> = [1]
  leb128.put(edit packed, 1 << 63)
  expect orderless.decode(packed, no_limit, any_size) fails :malformed
}
