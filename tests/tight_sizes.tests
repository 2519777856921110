// What tight packing saves.

import codec
import orderless { Reader }
import random
import ../codec/samples

const digits = "0123456789"
const letters = "ABCDEFGHIJKLMNOPQRSTUVWXYZ"

// Both ways of reading also have to give the items back, with their limits met exactly.
fn expect_at_most(max_size: Size, items: [List<u8>]) {
  packed = orderless.encode_tight(items)
  expect packed.size <= max_size

  var sorted = items.sorted()
  expect orderless.decode(packed, items.size, sorted.sum(item => item.size)) == sorted

  sorted.dedup()
  reader = Reader.new(packed, items.size, sorted.sum(item => item.size))
  expect reader.map(entry => entry.item) == sorted
}

// 100,000 items, which have one of its own values at each position.
fn drawn_from(positions: [[u8]]) -> List<List<u8>> {
  var rng = random.new(1)
  List.filled_by(100_000, _ => positions.map(values => values[rng.below(values.size)]))
}

test "UUIDs take the same room in either case, or as bytes" {
  expect_at_most(1_350_000, samples.text_uuids(100_000))
  expect_at_most(1_350_000, samples.text_uuids(100_000).map(uuid => uuid.upper_ascii()))
  expect_at_most(1_350_000, samples.binary_uuids(100_000))
}

test "a thousand UUIDs are enough to pay for their shape" {
  expect_at_most(15_000, samples.text_uuids(1000))
}

test "two short strays cost UUIDs little" {
  expect_at_most(1_400_000, samples.text_uuids(100_000) + ["", "null"])
}

test "a hex digit costs four bits" {
  expect_at_most(1_830_000, samples.random_items(100_000, 20)
    .map(hash => concat([codec.hex(hash)])))
}

test "a position may cost a fraction of a bit" {
  expect_at_most(315_000, drawn_from(List.filled(12, digits.bytes)))
  expect_at_most(192_000, drawn_from([
    letters,
    letters,
    digits,
    digits,
    " ",
    letters,
    letters,
    letters,
  ]))
}

test "any values do as well as digits" {
  scattered = List.filled_by(12, at => List.filled_by(10, i => u8((at * 37 + i * i * 3) % 256)))
  expect_at_most(315_000, drawn_from(scattered.map(values => values[..])))
}

test "padding is free" {
  expect_at_most(215_000, samples.random_items(100_000, 4).map(item => item + [0, 0, 0, 0]))
}

test "a start and an ending are paid for once, around numbers of any length" {
  (start, ending) =
    each(("https://example.org/users/", "/profile.json"), ("img/", "_thumb.jpg"), ("", "500"))
  var rng = random.new(3)
  expect_at_most(110_000, List.filled_by(100_000, _ => concat([
    "{start}{rng.below(10_000_000)}{ending}",
  ])))
}

const long: List<u8> = List.filled_by(1000, i => u8(i % 250))

test "a start or an ending is paid for once, however few the items are" {
  count = each(2, 30)
  expect_at_most(1200, List.filled_by(count, i => long + [u8(i)]))
  expect_at_most(1200, List.filled_by(count, i => [u8(i)] + long))
}

test "ordinary packing saves a shared start too, once more than 32 items have it" {
  (count, ordinary_size, tight_size) = each((32, 32_025, 1018), (33, 1016, 1016))
  items = List.filled_by(count, last => List.filled(1000, u8('x')) + [u8(last)])
  expect orderless.encode(items).size == ordinary_size
  expect orderless.encode_tight(items).size == tight_size
}

test "a start and an ending are paid for once each, even if they overlap in the shortest item" {
  expect_at_most(2100, List.filled_by(30, i => long + [u8(i)] + long) + [long])
}

test "an ending that overlaps itself is paid for once" {
  expect_at_most(1100, List.filled_by(30, i => [u8(1 + i % 2)] + List.filled(1000 + i, u8(0))))
}

test "long random middles don't outweigh a short start and ending" {
  count = each(2, 3, 30, 300)
  items = samples.random_items(count, 5000).map(middle => long[..100] + middle + long[..100])
  expect_at_most(count * 5000 + 240, items)
}
