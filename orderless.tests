import codec
import random
import ./codec/samples { Piece }
import ./tests/helpers { any_size, form_of, no_limit, once, packed_each_way }

test "the plain form, worked by hand" {
  expect encode([]) == [0]
  expect encode(["b", "", "ab"]) == [6, 0, 2, 'a', 'b', 1, 'b']
}

test "decoding gives the items in sorted order" (items: List<List<u8>>) {
  expect decode(encode(items), items.size, any_size) == items.sorted()
}

test "any order gives the same bytes" (items: List<List<u8>>, seed: u64) {
  var shuffled = copy items, rng = random.new(seed)
  rng.shuffle(edit shuffled)
  expect encode(shuffled) == encode(items)
}

test "counts stand for repeats" {
  counted = encode_counts([Entry { item: "b", count: 2 }, Entry { item: "a" }, Entry { item: "b" }])
  expect counted == encode(["b", "b", "a", "b"])
}

test "entries whose counts are all 0 pack as no items" {
  expect packed_each_way([Entry { item: "a", count: 0 }, Entry { item: "b", count: 0 }]) == [0]
}

test "items sort by their unsigned bytes, with a prefix first" {
  items: List<List<u8>> = [[0xff], [0x80], [0x7f], [0, 0], [0], []]
  packed = each(encode(items), encode_tight(items))
  expect codec.hex(packed) == "0d0659c5ff869a4f00"
  expect decode(packed, max_items: 6, max_bytes: 6) == items.reversed()
}

test "a plain form opens even where the writer would have chosen a tree" {
  copies: List<List<u8>> = ["a", "a", "a", "a"]
  expect codec.hex(encode(copies)) == "0901e861"

  packed: List<u8> = [8, 1, 'a', 1, 'a', 1, 'a', 1, 'a']
  expect Reader.new(packed, 4, max_bytes: 1).list() == [OwnedEntry { item: "a", count: 4 }]
  expect decode(packed, 4, max_bytes: 4) == copies
  expect decode(packed, 4, max_bytes: 3) fails TooManyBytes { max_bytes: 3 }
}

test "a count and a length may be padded" {
  padded: List<u8> = [0x82, 0, 0x81, 0, 'a']
  expect decode(padded, max_items: 1, max_bytes: 1) == ["a"]
  expect Reader.new(padded, max_items: 1, max_bytes: 1).list() == [once("a")]
  expect encode(["a"]) == [2, 1, 'a']
}

test "a reader gives each item once, with its count" {
  packed = encode(["b", "a", "b"])
  var reader = Reader.new(packed, 3, any_size)
  expect reader.remaining == 3
  expect reader.next() == once("a")
  expect reader.remaining == 2
  expect reader.next() == OwnedEntry { item: "b", count: 2 }
  expect reader.next() is none
  expect reader.next() is none
}

test "the limits count repeats, and allow exactly what they say" {
  packed = encode(["ab", "ab", "c"])
  expect decode(packed, max_items: 3, max_bytes: 5).size == 3
  expect decode(packed, max_items: 2, max_bytes: 5) fails TooManyItems { claimed: 3, max_items: 2 }
  expect decode(packed, max_items: 3, max_bytes: 4) fails TooManyBytes { max_bytes: 4 }
}

test "only max_items limits empty items" {
  packed = encode_counts([Entry { item: "", count: 1000 }])
  expect decode(packed, max_items: 1000, max_bytes: 0).size == 1000
  expect decode(packed, max_items: 999, max_bytes: 0) fails TooManyItems { .. }
}

test "a reader checks the end of the bytes when it's asked for an item after the last" {
  count = each(1, 100)  // These take the plain form and the tree.
  packed = encode_counts([Entry { item: "a", count }]) + [0]
  var reader = Reader.new(packed, count, any_size)
  expect reader.next() == OwnedEntry { item: "a", count }
  expect reader.remaining == 0
  expect reader.next() fails :trailing_bytes
}

test "a damaged plain form is refused" {
  expect decode([], no_limit, any_size) fails :truncated
  expect decode([4, 1, 'a', 2, 'b'], no_limit, any_size) fails :truncated
  expect decode([4, 1, 'b', 1, 'a'], no_limit, any_size) fails :malformed
  expect decode([2, 1, 'a', 0], no_limit, any_size) fails :trailing_bytes
  expect decode([u8(0xff); 11], no_limit, any_size) fails :malformed
}

test "a reader that has failed goes on failing" {
  var reader = Reader.new([6, 1, 'b', 1, 'a', 1, 'c'], 3, any_size)
  expect reader.next() fails :malformed
  expect reader.next() fails :malformed
}

test "bags with many repeats and prefixes come back" (words: List<List<Piece>>) {
  items = words.map(word => samples.item(word))
  expect decode(encode(items), items.size, any_size) == items.sorted()
}

test "the tree is used just when it's smaller than the plain form" {
  var trees = 0
  for count in 0..20 {
    packed = encode(samples.random_items(count, 16))
    plain_size = 1 + 17 * count
    is_tree = form_of(packed) == :tree
    expect if is_tree { packed.size < plain_size } else { packed.size == plain_size }
    trees += Int(is_tree)
  }

  expect trees >= 16
}

test "a huge count takes a few bytes, and isn't unpacked beyond the limits" {
  packed = encode_counts([Entry { item: "abc", count: no_limit }])
  expect packed.size < 32
  expect Reader.new(packed, no_limit, any_size).list()
    == [OwnedEntry { item: "abc", count: no_limit }]
  expect decode(packed, 1000, any_size) fails TooManyItems { claimed: no_limit, max_items: 1000 }
  expect decode(packed, no_limit, max_bytes: 1000) fails TooManyBytes { max_bytes: 1000 }
}

// The items' own bytes, less the log2(n!) bits that their order holds.
fn size_without_order(items: [List<u8>]) -> F64 {
  var size = 0.0
  for i, item in items { size += F64(item.size) - F64(i + 1).log2() / 8.0 }
  size
}

test "random identifiers pay nothing for their order" {
  items = samples.random_items(each(10, 100, 1000, 20_000), each(8, 32))
  packed = encode(items)
  expect F64(packed.size) <= size_without_order(items) + 10.0
  expect decode(packed, items.size, any_size) == items.sorted()
}

test "items that aren't random don't pay for their order either" {
  (prefix, stride) = each(("", 1), ("user:", 1), ("user:", 7919))
  items = List.filled_by(3000, i => concat([prefix, (i * stride).zero_pad(8)]))
  packed = encode(items)
  expect F64(packed.size) <= size_without_order(items)
  expect decode(packed, items.size, any_size) == items
}

test "a mix of two lengths costs about a bit an item" {
  items = samples.random_items(1000, 16) + samples.random_items(1000, 20)
  expect F64(encode(items).size) <= size_without_order(items) + 2000.0 / 8.0 + 15.0
}

test "one odd length or repeat doesn't make every item pay" {
  items = samples.random_items(5000, 16)
  odd = each([], List.filled(40, u8(9)), items[2500])
  expect encode(items + [odd]).size <= encode(items).size + odd.size + 10
}

// These bytes must never change, since someone may have stored them.
test "a tree's exact bytes" {
  items: List<List<u8>> = ["tea", "ten", "to", "tea", "", "t", "inn", "in", "tea"]
  expect codec.hex(encode(items)) == "1310c38db800bdaed041370364b3863e188f6e"
}

test "a tight form's exact bytes" {
  items = [1, 12, 3, 20, 3].map(number => concat(["img/{number}_thumb.jpg"]))
  packed = encode_tight(items)
  expect packed[..16] == concat([[1, 5, 4, 5, 6, 10], "_thumb.jpg"])
  expect codec.hex(packed[16..]) == "0b9a66d7a1ab8525f2101625"
}

test "each failure says what was wrong, and names any limit" {
  too_many = TooManyItems { claimed: 3, max_items: 2 }
  expect "{too_many}" == "the bytes claim 3 items, but max_items is 2"
  expect "{TooManyBytes { max_bytes: 4 }}" == "the items add up to more than max_bytes, which is 4"
  expect "{CountOverflow {}}" == "the counts add up to more than 9223372036854775807"
  expect "{Damaged.truncated}" == "the packed bytes end too soon"
  expect "{Damaged.malformed}" == "the packed bytes don't describe a sorted bag of items"
  expect "{Damaged.trailing_bytes}" == "there are more bytes after the last item"
}
