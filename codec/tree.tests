import ./samples { Piece }

fn written(bag: Bag) -> List<u8> {
  var out = List<u8>()
  write(edit out, bag)
  out
}

fn expect_round_trip(take entries: List<Entry>) {
  bag = Bag.of(entries)
  bytes = written(bag)
  var reader = Reader.new(Input { rest: bytes }, bag.total)
  for entry in bag.entries {
    expect reader.next() == OwnedEntry { item: entry.item, count: entry.count }
  }

  expect reader.next() is none
}

fn expect_items_round_trip(items: [List<u8>]) {
  expect_round_trip(items.map(item => Entry { item }))
}

test "any items come back" (first: List<u8>, others: List<List<u8>>) {
  expect_items_round_trip(others + [first])
}

test "items that share prefixes come back with their counts" (draws: List<(List<Piece>, u32)>) {
  items = draws.map(draw => samples.item(draw.0))
  entries = List.filled_by(items.size, i => Entry { item: items[i], count: draws[i].1 })
  expect_round_trip(entries + [Entry { item: "a" }])
}

test "every set of the empty item and six short ones comes back" {
  world: List<List<u8>> = [[], [0], [255], [0, 0], [0, 255], [255, 0], [255, 255]]
  for members in 1..1 << world.size {
    var items = List<List<u8>>()
    for i, item in world {
      if (members >> i) % 2 == 1 { items.push(item) }
    }

    expect_items_round_trip(items)
  }
}

test "the densest trees aren't taken for forgeries" {
  var items = List<List<u8>>()
  for n in 0..4096 {
    stem = [u8(n / 256), u8(n % 256)]
    items.push(copy stem[..])
    items.push(concat([stem, "x"]))
  }

  expect_items_round_trip(items)
}

test "a long chain of items that are each other's prefixes comes back" {
  expect_items_round_trip(List.filled_by(300, length => List.filled(length, u8(0x5a))))
}

test "a very deep tree doesn't use up the stack" {
  prefix = List.filled(20_000, u8(7))
  expect_items_round_trip([prefix + [1], prefix + [2]])
}

test "the largest count comes back" {
  expect_round_trip([Entry { item: "a", count: Int.max_value() - 1 }, Entry { item: "b" }])
}

// Writes a summary and some splits, which no real bag need have.
fn forged(summary: Summary, splits: [(Size, Size)]) -> List<u8> {
  var encoder = Encoder.new(), model = Splits.new(), out = List<u8>()
  write_summary(summary, edit encoder, summary.distinct + summary.repeats)
  for (size, left) in splits { model.write(edit encoder, size, left) }
  wire.put_length_prefixed(edit out, encoder.finish())
  out
}

test "a few bytes can't claim to tell trillions of items apart" {
  bytes = forged(Summary { distinct: 1 << 50, repeats: 0, shortest: 8, longest: 8 }, [])
  expect Reader.new(Input { rest: bytes }, 1 << 50) fails :malformed
}

test "a coded byte may claim to tell 32 items apart, and no more" {
  for distinct in 1..1000 {
    bytes = forged(Summary { distinct, repeats: 0, shortest: 8, longest: 8 }, [])
    if distinct <= 32 * Int(bytes[0]) {
      expect Reader.new(Input { rest: bytes }, distinct) succeeds
    } else {
      expect Reader.new(Input { rest: bytes }, distinct) fails :malformed
    }
  }
}

// README.md's limit on memory rests on this.
test "however a tree splits, each of its bytes leaves at most 8 branches pending" (
  count: u16,
  first: u8,
  others: List<u8>,
) {
  // These are how many items go right, in turn. Each branch is left pending.
  right_sizes = [max(first, 1)] + others
  distinct = Int(count) % 2000 + 1
  var splits = List<(Size, Size)>(), size = distinct
  while size > 1 {
    left = max(size - right_sizes[splits.size % right_sizes.size], 1)
    splits.push((size, left))
    size = left
  }

  bytes = forged(Summary { distinct, repeats: 0, shortest: 1 << 20, longest: 1 << 20 }, splits)
  var reader = Reader.new(Input { rest: bytes }, distinct) catch :malformed { return }
  expect reader.next() fails _
  expect reader.walk.pending.size <= 8 * bytes.size and reader.item.size <= bytes.size
}

test "a tree of no items is refused" {
  expect Reader.new(Input { rest: [1, 0] }, 0) fails :malformed
}

test "two items that never divide are refused" {
  never_dividing = List<(Size, Size)>.filled(40, (2, 2))
  bytes = forged(Summary { distinct: 2, repeats: 0, shortest: 1, longest: 1 }, never_dividing)
  var reader = Reader.new(Input { rest: bytes }, 2)
  expect reader.next() == OwnedEntry { item: [0], count: 1 }
  expect reader.next() fails :malformed
}

test "coded bytes that are left over are refused" {
  bytes = forged(Summary { distinct: 1, repeats: 0, shortest: 0, longest: 0 }, [(32, 0)])
  var reader = Reader.new(Input { rest: bytes }, 1)
  expect reader.next() == OwnedEntry { item: [], count: 1 }
  expect reader.next() fails :malformed
}
