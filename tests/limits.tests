// The limit on bytes, as a Reader and `decode` each count it.

import orderless { Damaged, Entry, OwnedEntry, Reader, TooManyBytes, TooManyItems }
import ../codec/samples { Piece }
import ./helpers {
  any_size, each_sample, each_sample_from, no_limit, once, read_until_failure, three_items,
  with_bit_flipped,
}

const max_items = 1_000_000

test "decode counts every copy of an item, and a reader counts one" {
  item = List.filled(2000, u8('a'))
  packed = orderless.encode_counts([Entry { item, count: 1_000_000 }])
  expect packed.size == 2011
  expect orderless.decode(packed, max_items, 10_000_000) fails TooManyBytes { .. }
  expect Reader.new(packed, max_items, 2000).list() == [OwnedEntry { item, count: 1_000_000 }]

  var reader = Reader.new(packed, max_items, 1999)
  expect reader.next() fails TooManyBytes { max_bytes: 1999 }
}

test "a reader counts a shared prefix in each item that has it" {
  items = List.filled_by(256, last => List.filled(1000, u8(0)) + [u8(last)])
  packed = orderless.encode(items)
  expect packed.size == 1065
  expect Reader.new(packed, max_items, 256_256).list() == items.map(item => once(item))

  (max_bytes, fitting) = each((256_255, 255), (10_000, 9))
  var reader = Reader.new(packed, max_items, max_bytes)
  for item in items[..fitting] { expect reader.next() == once(item) }
  expect reader.next() fails TooManyBytes(refusal) and refusal.max_bytes == max_bytes
  expect reader.remaining == 256 - fitting
}

test "a reader may reach its limit exactly" {
  expect Reader.new(three_items, max_items, 6).list() == [once("a"), once("bbbb"), once("c")]
}

test "going over the limit is final, even if a later item would fit" {
  var reader = Reader.new(three_items, max_items, 2)
  expect reader.next() == once("a")
  for _ in 0..3 {
    expect reader.next() fails TooManyBytes { max_bytes: 2 }
    expect reader.remaining == 2
  }
}

test "the limit on items comes first" {
  expect orderless.decode(three_items, max_items: 2, max_bytes: 0) fails TooManyItems { .. }
  expect Reader.new(three_items, max_items: 2, max_bytes: 0) fails TooManyItems { .. }
}

test "trailing bytes are only found by a reader whose limit lets it reach them" {
  packed = three_items + [0]
  var roomy = Reader.new(packed, max_items, 6)
  for item in ["a", "bbbb", "c"] { expect roomy.next() == once(item) }
  expect roomy.next() fails :trailing_bytes

  var tight = Reader.new(packed, max_items, 5)
  for item in ["a", "bbbb"] { expect tight.next() == once(item) }
  for _ in 0..3 { expect tight.next() fails TooManyBytes { max_bytes: 5 } }
}

test "an item that's cut short is damage, even if its length is over the limit" {
  packed: List<u8> = [2, 4, 'b', 'b']
  expect orderless.decode(packed, max_items, 1) fails :truncated

  var reader = Reader.new(packed, max_items, 1)
  expect reader.next() fails :truncated
}

test "a huge count costs a reader no more bytes" {
  packed = orderless.encode_counts([Entry { item: "fig" }, Entry { item: "pear", count: 1 << 62 }])
  pears = OwnedEntry { item: "pear", count: 1 << 62 }
  expect Reader.new(packed, Int.max_value(), 7).list() == [once("fig"), pears]

  var reader = Reader.new(packed, Int.max_value(), 6)
  expect reader.next() == once("fig")
  expect reader.next() fails TooManyBytes { max_bytes: 6 }
}

test "empty items cost no bytes" {
  packed: List<u8> = [0xd1, 0x0f, 0x03, 0xff, 0xff, 0x80]
  expect orderless.decode(packed, max_items, 0) == List.filled(1000, List<u8>())
  expect Reader.new(packed, max_items, 0).list() == [OwnedEntry { item: "", count: 1000 }]
}

test "from damaged bytes too, max_bytes only refuses items that exceed it" {
  packed = each_sample()
  for bit in 0..8 * packed.size {
    damaged = with_bit_flipped(packed, bit)
    (entries, has_failed) = read_until_failure(damaged)
    size = entries.sum(entry => entry.count * entry.item.size)
    if has_failed {
      expect orderless.decode(damaged, no_limit, max_bytes: size) fails Damaged(_)
    } else {
      expect orderless.decode(damaged, no_limit, max_bytes: size) succeeds
    }

    if size > 0 {
      expect orderless.decode(damaged, no_limit, max_bytes: size - 1) fails TooManyBytes { .. }
    }
  }
}

// Reads the bytes with and without the limit, until well after either reader has stopped.
fn expect_same_until_over(packed: [u8], max_bytes: Size) {
  var unlimited = Reader.new(packed, no_limit, any_size) catch Damaged(damage) {
    expect Reader.new(packed, no_limit, max_bytes) fails Damaged(same) and same == damage
    return
  }

  var reader = Reader.new(packed, no_limit, max_bytes), size = 0
  loop {
    remaining = unlimited.remaining
    found = unlimited.next() catch Damaged(damage) {
      for _ in 0..3 { expect reader.next() fails Damaged(same) and same == damage }

      expect reader.remaining == remaining
      return
    }

    if found is some(entry) { size += entry.item.size }
    if size > max_bytes {
      for _ in 0..3 {
        expect reader.next() fails TooManyBytes(refusal) and refusal.max_bytes == max_bytes
      }

      expect reader.remaining == remaining
      return
    }

    expect reader.next() == found
    if found is none { return }
  }
}

test "max_bytes changes none of a reader's answers, even damage, until a whole entry goes over it" (
  words: List<List<Piece>>,
  flipped_bit: Size?,
  max_bytes: u8,
) {
  var packed = each_sample_from(words)
  if flipped_bit is some(bit) { packed = with_bit_flipped(packed, bit) }
  expect_same_until_over(packed, max_bytes)
}

test "a reader with no room left still reports damage in the next entry" {
  packed = each_sample()
  for size in 0..packed.size {
    (entries, _) = read_until_failure(packed[..size])
    expect_same_until_over(packed[..size], entries.sum(entry => entry.item.size))
  }
}
