import random
import ./samples { Piece }

// Returns how many bytes the form took.
fn expect_round_trip(take entries: List<Entry>) -> Size {
  bag = Bag.of(entries)
  var bytes = List<u8>()
  write(edit bytes, bag)

  var reader = Reader.new(Input { rest: bytes }, bag.total)
  for entry in bag.entries {
    expect reader.next() == OwnedEntry { item: entry.item, count: entry.count }
  }

  expect reader.next() is none
  bytes.size
}

fn expect_items_round_trip(items: [List<u8>]) {
  _ = expect_round_trip(items.map(item => Entry { item }))
}

test "any items come back" (first: List<u8>, others: List<List<u8>>) {
  expect_items_round_trip(others + [first])
}

test "items come back in their own order, whatever their ending" (
  draws: List<(List<Piece>, u32)>,
  ending: List<Piece>,
) {
  items = draws.map(draw => samples.item(draw.0 + ending))
  bare = samples.item(ending)
  entries = List.filled_by(items.size, i => Entry { item: items[i], count: draws[i].1 })
  _ = expect_round_trip(entries + [Entry { item: bare }])
}

test "every set of seven short stems comes back, with endings that sort in among them" {
  world: List<List<u8>> = ["", "a", "c", "aa", "ac", "ca", "aca"]
  ending = each("", "a", "b", "c", "d", "ab", "ac", "ca")
  for members in 1..1 << world.size {
    var items = List<List<u8>>()
    for i, stem in world {
      if (members >> i) % 2 == 1 { items.push(concat([stem, ending])) }
    }

    expect_items_round_trip(items)
  }
}

test "a stem may follow one that extends it" {
  expect_items_round_trip(["123", "12", "128", "1", "", "9"].map(stem => concat([stem, "5"])))
}

fn shape_size(stems: [List<u8>]) -> Size {
  var encoder = Encoder.new()
  Shape.of(stems.map(stem => stem[..])).write(edit encoder)
  encoder.finish().size
}

test "random stems cost what their radix says, less their order" {
  radix = each(2, 3, 10, 26, 200, 256)
  var rng = random.new(u64(radix)), bits = 0.0
  stems = List.filled_by(3000, _ => List.filled_by(30, _ => u8(rng.below(radix))))
  for i in 1..=stems.size { bits += 30.0 * F64(radix).log2() - F64(i).log2() }

  // The summary and the two lengths take at most 8 bytes.
  size = expect_round_trip(stems.map(item => Entry { item })) - 8
  expect F64(size - shape_size(stems)) <= bits / 8.0 + 20.0
}

test "the largest count comes back" {
  _ = expect_round_trip([Entry { item: "a", count: Int.max_value() - 1 }, Entry { item: "b" }])
  _ = expect_round_trip([Entry { item: "a", count: Int.max_value() }])
}

test "the ending may be all of an item" {
  expect shared_ending([Entry { item: "ring" }, Entry { item: "string" }]) == "ring"
  expect shared_ending([Entry { item: "ring" }, Entry { item: "song" }]) == "ng"
}

// A form with no ending, whose summary no real bag need have.
fn forged(distinct: u64, shortest: u64, longest: u64, coded: [u8]) -> List<u8> {
  var out = List<u8>()
  for number in [distinct, shortest, longest, 0] { leb128.put(edit out, number) }
  wire.put_length_prefixed(edit out, coded)
  out
}

test "a summary that no bag could have is refused" {
  (distinct, shortest, longest) = each((0, 0, 0), (3, 0, 0), (2, 2, 1))
  bytes = forged(u64(distinct), u64(shortest), u64(longest), [0])
  expect Reader.new(Input { rest: bytes }, 2) fails :malformed
}

test "a few bytes can't claim a long shape" {
  zeros = [u8(0); 20]
  expect Reader.new(Input { rest: forged(1, 0, 27, zeros) }, 1) succeeds

  longest: u64 = each(28, 1 << 30, 1 << 56, u64.max_value())
  expect Reader.new(Input { rest: forged(1, 0, longest, zeros) }, 1) fails :malformed
}

test "a shape can't list far more values than its items could have" {
  // Each of the 1000 positions lists 64 values, in little more than a byte.
  items = List.filled_by(64, value => List.filled(1000, u8(value)))
  var encoder = Encoder.new()
  Shape.of(items.map(item => item[..])).write(edit encoder)
  bytes = forged(64, 0, 1000, encoder.finish())
  expect Reader.new(Input { rest: bytes }, 64) fails :malformed
  expect_items_round_trip(items)
}

test "an item that doesn't sort after the one before is refused" {
  bytes = forged(2, 0, 0, [0])
  var reader = Reader.new(Input { rest: bytes }, 2)
  expect reader.next() == OwnedEntry { item: [], count: 1 }
  expect reader.next() fails :malformed
}

test "coded bytes that are left over are refused" {
  bytes = forged(1, 0, 0, [0, 0])
  var reader = Reader.new(Input { rest: bytes }, 1)
  expect reader.next() == OwnedEntry { item: [], count: 1 }
  expect reader.next() fails :malformed
}
