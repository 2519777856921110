// Reading a stream in batches.

import leb128
import orderless { BatchSize, Damaged, Entry, OwnedEntry, ReadFailure, Reader, TooManyBytes }
import ../codec/samples { Piece }
import ../codec/wire
import ./helpers {
  all_entries, any_size, each_sample, each_sample_from, no_limit, once, packed_each_way,
  read_until_failure, with_bit_flipped,
}

const fig = OwnedEntry { item: "fig", count: 1 }
const kiwi = OwnedEntry { item: "kiwi", count: 2 }
const lime = OwnedEntry { item: "lime", count: 1 }
const pear = OwnedEntry { item: "pear", count: 500 }
const plum = OwnedEntry { item: "plum", count: 3 }
const fruit: List<OwnedEntry> = [fig, kiwi, lime, pear, plum]

fn basket() -> List<u8> {
  packed_each_way(fruit.map(entry => Entry { item: entry.item, count: entry.count }))
}

test "each batch is full until the last, and then they're empty" {
  packed = basket()
  var reader = Reader.new(packed, max_items: 507, max_bytes: 19)
  expect reader.next_batch(2) == [fig, kiwi]
  expect reader.remaining == 504
  expect reader.next_batch(2) == [lime, pear]
  expect reader.remaining == 3
  expect reader.next_batch(2) == [plum]
  expect reader.remaining == 0
  expect reader.next_batch(2) == []
  expect reader.next_batch(2) == []
}

test "batches and single entries each go on from where the other stopped" {
  packed = basket()
  var reader = Reader.new(packed, max_items: 507, max_bytes: 19)
  expect reader.next() == fig
  expect reader.next_batch(3) == [kiwi, lime, pear]
  expect reader.remaining == 3
  expect reader.next() == plum
  expect reader.next_batch(1) == []
  expect reader.next() is none
}

test "a batch's size is at least 1, and has no upper limit" {
  expect BatchSize.of(0) is none

  packed = basket()
  var reader = Reader.new(packed, max_items: 507, max_bytes: 19)
  expect reader.next_batch(Int.max_value()) == fruit
  expect reader.next_batch(Int.max_value()) == []
}

test "an entry takes one place in a batch, however large its count" {
  packed = packed_each_way([Entry { item: "pear", count: Int.max_value() }])
  var reader = Reader.new(packed, max_items: Int.max_value(), max_bytes: 4)
  expect reader.next_batch(Int.max_value()) == [OwnedEntry { ..pear, count: Int.max_value() }]
}

test "a bag of no items gives an empty batch" {
  packed = packed_each_way([])
  var reader = Reader.new(packed, max_items: 0, max_bytes: 0)
  expect reader.next_batch(10) == []
}

test "the empty item is an entry like any other" {
  packed = packed_each_way([Entry { item: "", count: 3 }])
  var reader = Reader.new(packed, max_items: 3, max_bytes: 0)
  expect reader.next_batch(10) == [OwnedEntry { item: "", count: 3 }]
  expect reader.next_batch(10) == []
}

test "a batch fails if its first entry goes over the limit on bytes" {
  packed = basket()
  var reader = Reader.new(packed, max_items: 507, max_bytes: 2)
  expect reader.next_batch(2) fails TooManyBytes { max_bytes: 2 }
  expect reader.remaining == 507
}

test "a batch returns the entries that fit, and every later call fails" {
  packed = basket()
  var reader = Reader.new(packed, max_items: 507, max_bytes: 10)
  expect reader.next_batch(each(2, 3, 100)) == [fig, kiwi]
  for _ in 0..3 {
    expect reader.remaining == 504
    expect reader.next_batch(2) fails TooManyBytes { max_bytes: 10 }
    expect reader.next() fails TooManyBytes { max_bytes: 10 }
  }
}

test "an extra byte is reported after all the entries, whether or not they fill the batch" {
  packed = basket() + [0]
  var reader = Reader.new(packed, max_items: 507, max_bytes: 19)
  expect reader.next_batch(each(5, 6)) == fruit
  expect reader.next_batch(5) fails :trailing_bytes
  expect reader.next() fails :trailing_bytes
}

test "a second copy of the packed bytes is refused after the entries of the first" {
  keys = samples.user_keys(1000)
  packed = packed_each_way(keys.map(item => Entry { item }))
  doubled = packed + packed
  var reader = Reader.new(doubled, max_items: 2000, max_bytes: 20_000)
  expect reader.next_batch(5000) == keys.sorted().map(key => once(key))
  expect reader.remaining == 0
  expect reader.next_batch(5000) fails :trailing_bytes
}

test "a copy of a reader has its own place, room and failure" {
  keys = samples.user_keys(1000)
  packed = packed_each_way(keys.map(item => Entry { item }))
  var original = Reader.new(packed, max_items: 1000, max_bytes: 19)
  expect original.next() == once("user:0")

  var copied = copy original
  expect original.next_batch(5) == [once("user:1"), once("user:10")]
  expect original.remaining == 997
  expect original.next_batch(5) fails TooManyBytes { max_bytes: 19 }

  expect copied.remaining == 999
  expect copied.next_batch(5) == [once("user:1"), once("user:10")]
  expect copied.next_batch(5) fails TooManyBytes { max_bytes: 19 }
}

test "a batch that meets damage returns what it has read, and every later call fails" {
  packed: List<u8> = [8, 1, 'a', 1, 'c', 1, 'b', 1, 'd']
  var reader = Reader.new(packed, max_items: 4, max_bytes: 4)
  expect reader.next_batch(4) == [once("a")]
  for _ in 0..3 {
    expect reader.remaining == 3
    expect reader.next_batch(4) fails :malformed
    expect reader.next() fails :malformed
  }
}

test "the plain form withholds an entry if the item after it is cut short" {
  packed: List<u8> = [4, 1, 'a', 5, 'b']
  var batched = Reader.new(packed, max_items: 9, max_bytes: 99), singly = copy batched
  expect batched.next_batch(1) fails :truncated
  expect singly.next() fails :truncated
  expect batched.remaining == 2 and singly.remaining == 2
}

test "a full batch of the plain form leaves an extra byte for the next call" {
  packed: List<u8> = [4, 1, 'a', 1, 'b', 0]
  var reader = Reader.new(packed, max_items: 9, max_bytes: 99)
  expect reader.next_batch(2) == [once("a"), once("b")]
  expect reader.next_batch(2) fails :trailing_bytes
}

type Call = single | batch(BatchSize)
type Answer = entries(List<OwnedEntry>) | failed(ReadFailure)

fn answer(edit reader: Reader, call: Call) -> Answer {
  Answer.entries(match call {
    :single => if reader.next() is some(entry) { [entry] } else { [] }
    :batch(size) => reader.next_batch(size)
  }) catch failure {
    match failure {
      TooManyBytes(refusal) => :failed(:too_many_bytes(refusal))
      Damaged(damage) => :failed(:damaged(damage))
    }
  }
}

// Reads the bytes singly, and expects the calls to share out just those entries, and then to give
// the answer that ended them.
fn expect_same_as_singly(packed: [u8], max_bytes: Size, calls: [Call]) {
  var singly = Reader.new(packed, no_limit, max_bytes) catch Damaged(_) { return }
  var reader = copy singly, remaining = singly.remaining, entries = List<OwnedEntry>()
  var last_answer = answer(edit singly, :single)
  while last_answer is :entries([entry]) {
    entries.push(entry)
    last_answer = answer(edit singly, :single)
  }

  var left = entries[..]
  for call in calls + [:batch(no_limit), :batch(1), :single] {
    wanted = match call {
      :single => 1
      :batch(size) => size
    }

    due = left[..min(wanted, left.size)]
    left = left[due.size..]
    remaining -= due.sum(entry => entry.count)
    expect answer(edit reader, call) == if due.is_empty() { last_answer } else { :entries(due) }
    expect reader.remaining == remaining
  }
}

test "any mix of batches and single entries gives what reading singly does, even after damage" (
  words: List<List<Piece>>,
  flipped_bit: Size?,
  max_bytes: u8?,
  calls: List<Call>,
) {
  var packed = each_sample_from(words)
  if flipped_bit is some(bit) { packed = with_bit_flipped(packed, bit) }
  expect_same_as_singly(packed, if max_bytes is some(limit) { limit } else { any_size }, calls)
}

test "batches match single entries, wherever the bytes are cut or changed, or the limit falls" {
  packed = each_sample()
  calls: List<Call> = [:batch(2), :single, :batch(1), :batch(7), :single, :batch(30)]
  for at in 0..packed.size {
    expect_same_as_singly(with_bit_flipped(packed, 8 * at), any_size, calls)
    expect_same_as_singly(packed[..at], any_size, calls)
  }

  own_size = all_entries(packed).sum(entry => entry.item.size)
  for max_bytes in 0..=own_size { expect_same_as_singly(packed, max_bytes, calls) }
}

type BadItem = cut_short(Size) | out_of_order

test "the plain form withholds just the entry before an item that's cut short or out of order" (
  words: List<List<Piece>>,
  bad_word: List<Piece>,
  bad: BadItem,
  calls: List<Call>,
) {
  bad_item = samples.item(bad_word)

  // One of these extends the bad item, which is therefore out of order after them.
  good_items = (words.map(word => samples.item(word)) + [bad_item + [0]]).sorted()
  var packed = List<u8>()
  leb128.put(edit packed, 2 * u64(good_items.size + 1))
  for item in good_items { wire.put_length_prefixed(edit packed, item) }

  good_size = packed.size
  wire.put_length_prefixed(edit packed, bad_item)
  if bad is :cut_short(kept) {
    packed.truncate(good_size + kept % (packed.size - good_size))
  }

  var expected =
    good_items.map(item => OwnedEntry { item, count: good_items.count(other => other == item) })
  expected.dedup()
  expect read_until_failure(packed) == (expected[..expected.size - 1], true)
  expect_same_as_singly(packed, any_size, calls)
}
