// Reading a stream in batches.

import orderless { BatchSize, Entry, OwnedEntry, Reader, TooManyBytes }
import ./helpers { once, packed_each_way }

const fig = OwnedEntry { item: "fig", count: 1 }
const kiwi = OwnedEntry { item: "kiwi", count: 2 }
const lime = OwnedEntry { item: "lime", count: 1 }
const pear = OwnedEntry { item: "pear", count: 500 }
const plum = OwnedEntry { item: "plum", count: 3 }
const fruit: List<OwnedEntry> = [fig, kiwi, lime, pear, plum]

fn basket() -> List<u8> {
  packed_each_way(fruit.map(entry => Entry { item: entry.item, count: entry.count }))
}

test "each batch is full until the last, and then they're empty" {
  packed = basket()
  var reader = Reader.new(packed, max_items: 507, max_bytes: 19)
  expect reader.next_batch(2) == [fig, kiwi]
  expect reader.remaining == 504
  expect reader.next_batch(2) == [lime, pear]
  expect reader.remaining == 3
  expect reader.next_batch(2) == [plum]
  expect reader.remaining == 0
  expect reader.next_batch(2) == []
  expect reader.next_batch(2) == []
}

test "batches and single entries each go on from where the other stopped" {
  packed = basket()
  var reader = Reader.new(packed, max_items: 507, max_bytes: 19)
  expect reader.next() == fig
  expect reader.next_batch(3) == [kiwi, lime, pear]
  expect reader.remaining == 3
  expect reader.next() == plum
  expect reader.next_batch(1) == []
  expect reader.next() is none
}

test "a batch's size is at least 1, and has no upper limit" {
  expect BatchSize.of(0) is none

  packed = basket()
  var reader = Reader.new(packed, max_items: 507, max_bytes: 19)
  expect reader.next_batch(Int.max_value()) == fruit
  expect reader.next_batch(Int.max_value()) == []
}

test "an entry takes one place in a batch, however large its count" {
  packed = packed_each_way([Entry { item: "pear", count: Int.max_value() }])
  var reader = Reader.new(packed, max_items: Int.max_value(), max_bytes: 4)
  expect reader.next_batch(Int.max_value()) == [OwnedEntry { ..pear, count: Int.max_value() }]
}

test "a bag of no items gives an empty batch" {
  packed = packed_each_way([])
  var reader = Reader.new(packed, max_items: 0, max_bytes: 0)
  expect reader.next_batch(10) == []
}

test "the empty item is an entry like any other" {
  packed = packed_each_way([Entry { item: "", count: 3 }])
  var reader = Reader.new(packed, max_items: 3, max_bytes: 0)
  expect reader.next_batch(10) == [OwnedEntry { item: "", count: 3 }]
  expect reader.next_batch(10) == []
}

test "a batch fails if its first entry goes over the limit on bytes" {
  packed = basket()
  var reader = Reader.new(packed, max_items: 507, max_bytes: 2)
  expect reader.next_batch(2) fails TooManyBytes { max_bytes: 2 }
  expect reader.remaining == 507
}

test "a batch returns the entries that fit, and every later call fails" {
  packed = basket()
  var reader = Reader.new(packed, max_items: 507, max_bytes: 10)
  expect reader.next_batch(each(2, 3, 100)) == [fig, kiwi]
  for _ in 0..3 {
    expect reader.remaining == 504
    expect reader.next_batch(2) fails TooManyBytes { max_bytes: 10 }
    expect reader.next() fails TooManyBytes { max_bytes: 10 }
  }
}

test "an extra byte is reported after all the entries, whether or not they fill the batch" {
  packed = basket() + [0]
  var reader = Reader.new(packed, max_items: 507, max_bytes: 19)
  expect reader.next_batch(each(5, 6)) == fruit
  expect reader.next_batch(5) fails :trailing_bytes
  expect reader.next() fails :trailing_bytes
}

test "a batch that meets damage returns what it has read, and every later call fails" {
  packed: List<u8> = [8, 1, 'a', 1, 'c', 1, 'b', 1, 'd']
  var reader = Reader.new(packed, max_items: 4, max_bytes: 4)
  expect reader.next_batch(4) == [once("a")]
  for _ in 0..3 {
    expect reader.remaining == 3
    expect reader.next_batch(4) fails :malformed
    expect reader.next() fails :malformed
  }
}

test "the plain form withholds an entry if the item after it is cut short" {
  packed: List<u8> = [4, 1, 'a', 5, 'b']
  var batched = Reader.new(packed, max_items: 9, max_bytes: 99), singly = copy batched
  expect batched.next_batch(1) fails :truncated
  expect singly.next() fails :truncated
  expect batched.remaining == 2 and singly.remaining == 2
}

test "a full batch of the plain form leaves an extra byte for the next call" {
  packed: List<u8> = [4, 1, 'a', 1, 'b', 0]
  var reader = Reader.new(packed, max_items: 9, max_bytes: 99)
  expect reader.next_batch(2) == [once("a"), once("b")]
  expect reader.next_batch(2) fails :trailing_bytes
}
