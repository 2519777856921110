// Packed bytes that have lost their end.

import orderless { Entry, Reader }
import ../codec/samples
import ./helpers {
  all_entries, any_size, each_sample, form_of, no_limit, once, packed_each_way, read_until_failure,
  three_items,
}

test "tightly packed bytes in the plain form open, and fail after their true entries" {
  expect orderless.encode_tight(["c", "a", "bbbb"]) == three_items

  var reader = Reader.new(three_items[..9], max_items: 3, max_bytes: 6)
  expect reader.next_batch(5) == [once("a")]
  for _ in 0..3 {
    expect reader.remaining == 2
    expect reader.next_batch(5) fails :truncated
    expect reader.next() fails :truncated
  }
}

test "tightly packed bytes in the tree form open, and fail after their true entries" {
  ids = samples.random_items(1000, 16)
  packed = orderless.encode_tight(ids)
  expect packed == orderless.encode(ids) and form_of(packed) == :tree

  var reader = Reader.new(packed[..packed.size - 1], max_items: 1000, max_bytes: 16_000)
  expect reader.next_batch(5000) == ids.sorted()[..999].map(item => once(item))
  expect reader.next_batch(5000) fails :truncated
}

test "the tight form is refused on opening, wherever it's cut" {
  keys = samples.user_keys(1000)
  packed = orderless.encode_tight(keys)
  expect packed.size == 148 and orderless.encode(keys).size == 780
  for size in 0..148 {
    expect Reader.new(packed[..size], max_items: 1000, max_bytes: 7890) fails :truncated
  }
}

test "a cut inside the widest count or a long length is reported as a cut" {
  long = samples.random_items(2, 200)
  entries = long.map(item => Entry { item, count: each(1, Int.max_value() / 2) })
  packed = packed_each_way(entries)
  for size in 0..packed.size { expect all_entries(packed[..size]) fails :truncated }
}

test "bytes that are cut short give only true entries, and are then refused" {
  packed = each_sample()
  whole = all_entries(packed)
  for size in 0..packed.size {
    (entries, _) = read_until_failure(packed[..size])
    expect entries == whole[..entries.size]
    expect orderless.decode(packed[..size], no_limit, any_size) fails :truncated
  }
}
