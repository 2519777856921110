// The limit on bytes, as a Reader and `decode` each count it.

import orderless { Entry, OwnedEntry, Reader, TooManyBytes, TooManyItems }
import ./helpers { once, three_items }

const max_items = 1_000_000

test "decode counts every copy of an item, and a reader counts one" {
  item = List.filled(2000, u8('a'))
  packed = orderless.encode_counts([Entry { item, count: 1_000_000 }])
  expect packed.size == 2011
  expect orderless.decode(packed, max_items, 10_000_000) fails TooManyBytes { .. }
  expect Reader.new(packed, max_items, 2000).list() == [OwnedEntry { item, count: 1_000_000 }]

  var reader = Reader.new(packed, max_items, 1999)
  expect reader.next() fails TooManyBytes { max_bytes: 1999 }
}

test "a reader counts a shared prefix in each item that has it" {
  items = List.filled_by(256, last => List.filled(1000, u8(0)) + [u8(last)])
  packed = orderless.encode(items)
  expect packed.size == 1065
  expect Reader.new(packed, max_items, 256_256).list() == items.map(item => once(item))

  (max_bytes, fitting) = each((256_255, 255), (10_000, 9))
  var reader = Reader.new(packed, max_items, max_bytes)
  for item in items[..fitting] { expect reader.next() == once(item) }
  expect reader.next() fails TooManyBytes(refusal) and refusal.max_bytes == max_bytes
  expect reader.remaining == 256 - fitting
}

test "a reader may reach its limit exactly" {
  expect Reader.new(three_items, max_items, 6).list() == [once("a"), once("bbbb"), once("c")]
}

test "going over the limit is final, even if a later item would fit" {
  var reader = Reader.new(three_items, max_items, 2)
  expect reader.next() == once("a")
  for _ in 0..3 {
    expect reader.next() fails TooManyBytes { max_bytes: 2 }
    expect reader.remaining == 2
  }
}

test "the limit on items comes first" {
  expect orderless.decode(three_items, max_items: 2, max_bytes: 0) fails TooManyItems { .. }
  expect Reader.new(three_items, max_items: 2, max_bytes: 0) fails TooManyItems { .. }
}

test "trailing bytes are only found by a reader whose limit lets it reach them" {
  packed = three_items + [0]
  var roomy = Reader.new(packed, max_items, 6)
  for item in ["a", "bbbb", "c"] { expect roomy.next() == once(item) }
  expect roomy.next() fails :trailing_bytes

  var tight = Reader.new(packed, max_items, 5)
  for item in ["a", "bbbb"] { expect tight.next() == once(item) }
  for _ in 0..3 { expect tight.next() fails TooManyBytes { max_bytes: 5 } }
}

test "an item that's cut short is damage, even if its length is over the limit" {
  packed: List<u8> = [2, 4, 'b', 'b']
  expect orderless.decode(packed, max_items, 1) fails :truncated

  var reader = Reader.new(packed, max_items, 1)
  expect reader.next() fails :truncated
}

test "a huge count costs a reader no more bytes" {
  packed = orderless.encode_counts([Entry { item: "fig" }, Entry { item: "pear", count: 1 << 62 }])
  pears = OwnedEntry { item: "pear", count: 1 << 62 }
  expect Reader.new(packed, Int.max_value(), 7).list() == [once("fig"), pears]

  var reader = Reader.new(packed, Int.max_value(), 6)
  expect reader.next() == once("fig")
  expect reader.next() fails TooManyBytes { max_bytes: 6 }
}

test "empty items cost no bytes" {
  packed: List<u8> = [0xd1, 0x0f, 0x03, 0xff, 0xff, 0x80]
  expect orderless.decode(packed, max_items, 0) == List.filled(1000, List<u8>())
  expect Reader.new(packed, max_items, 0).list() == [OwnedEntry { item: "", count: 1000 }]
}
