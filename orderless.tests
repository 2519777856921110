import random

const no_limit = Int.max_value()

test "the plain form, worked by hand" {
  expect encode([]) == [0]
  expect encode(["b", "", "ab"]) == [3, 0, 2, 'a', 'b', 1, 'b']
}

test "decoding gives the items in sorted order" (items: List<List<u8>>) {
  expect decode(encode(items), items.size) == items.sorted()
}

test "any order gives the same bytes" (items: List<List<u8>>, seed: u64) {
  var shuffled = copy items, rng = random.new(seed)
  rng.shuffle(edit shuffled)
  expect encode(shuffled) == encode(items)
}

test "counts stand for repeats" {
  counted = encode_counts([Entry { item: "b", count: 2 }, Entry { item: "a" }, Entry { item: "b" }])
  expect counted == encode(["b", "b", "a", "b"])
}

test "a reader gives each item once, with its count" {
  packed = encode(["b", "a", "b"])
  var reader = Reader.new(packed, 3)
  expect reader.remaining() == 3
  expect reader.next() == OwnedEntry { item: "a", count: 1 }
  expect reader.remaining() == 2
  expect reader.next() == OwnedEntry { item: "b", count: 2 }
  expect reader.next() is none
  expect reader.next() is none
}

test "the limits count repeats, and allow exactly what they say" {
  packed = encode(["ab", "ab", "c"])
  expect decode(packed, max_items: 3, max_bytes: 5).size == 3
  expect decode(packed, max_items: 2) fails TooManyItems { claimed: 3, max_items: 2 }
  expect decode(packed, max_items: 3, max_bytes: 4) fails TooManyBytes { max_bytes: 4 }
}

test "a damaged plain form is refused" {
  expect decode([], no_limit) fails :truncated
  expect decode([2, 1, 'a', 2, 'b'], no_limit) fails :truncated
  expect decode([2, 1, 'b', 1, 'a'], no_limit) fails :malformed
  expect decode([1, 1, 'a', 0], no_limit) fails :trailing_bytes
  expect decode([u8(0xff); 11], no_limit) fails :malformed
}
