// Apart from their size, tightly packed bytes are just like ordinary ones.

import orderless { CountOverflow, Entry, OwnedEntry, Reader, TooManyBytes, TooManyItems }
import random
import ../codec/samples { Piece }
import ./helpers { all_entries, any_size, form_of, no_limit, once, three_items }

fn with_a_long_start() -> List<List<u8>> {
  start = List.filled_by(1000, i => u8(i % 250))
  List.filled_by(30, last => start + [u8(last)])
}

test "bags that their shape doesn't help get the ordinary bytes" {
  expect orderless.encode_tight([]) == [0]
  expect orderless.encode_tight([""]) == [2, 0]
  expect orderless.encode_tight(["c", "a", "bbbb"]) == three_items

  ids = samples.random_items(100_000, 16)
  expect orderless.encode_tight(ids) == orderless.encode(ids)
}

test "a tie goes to the ordinary bytes" {
  // Each byte of the ending costs the tight form one byte and the ordinary one two, so they meet.
  var saved = List<Int>()
  for length in 0..20 {
    items = ["a", "z"].map(first => concat([first, "-".repeat(length)]))
    (packed, ordinary) = (orderless.encode_tight(items), orderless.encode(items))
    expect packed == ordinary or packed.size < ordinary.size
    saved.push(ordinary.size - packed.size)
  }

  saved.dedup()
  expect saved[..3] == [0, 1, 2]
}

test "items are sorted by their own bytes, with their ending" {
  packed = orderless.encode_tight(["img/1_thumb.jpg", "img/12_thumb.jpg"])
  expect form_of(packed) == :tight
  expect orderless.decode(packed, 2, 31) == ["img/12_thumb.jpg", "img/1_thumb.jpg"]
}

test "any order gives the same bytes" (words: List<List<Piece>>, seed: u64) {
  items = samples.file_names(words)
  var shuffled = copy items, rng = random.new(seed)
  rng.shuffle(edit shuffled)
  expect orderless.encode_tight(shuffled) == orderless.encode_tight(items)
}

test "counts are added, and an item whose count is 0 has no effect on the shape" {
  uuids = samples.text_uuids(1000)
  packed = orderless.encode_tight(uuids + uuids + uuids)
  expect orderless.encode_tight((uuids + uuids + uuids).reversed()) == packed

  entries = uuids.map(item => Entry { item }) + uuids.map(item => Entry { item, count: 2 })
  expect orderless.encode_counts_tight(entries + [Entry { item: "not a uuid!", count: 0 }])
    == packed
}

test "huge counts come back, unless they add up to too much" {
  uuids = samples.text_uuids(1000).sorted()
  packed = orderless.encode_counts_tight(uuids.map(item => Entry { item, count: 1 << 50 }))
  expect Reader.new(packed, no_limit, 36_000).list()
    == uuids.map(item => OwnedEntry { item, count: 1 << 50 })

  too_many = uuids.map(item => Entry { item, count: 1 << 62 })
  expect orderless.encode_counts_tight(too_many) fails CountOverflow {}
}

test "the limit on items is checked before anything else is read" {
  whole = orderless.encode_tight(with_a_long_start())
  packed = whole[..each(2, whole.size)]
  expect orderless.decode(packed, 29, 0) fails TooManyItems { claimed: 30, max_items: 29 }
  expect Reader.new(packed, 29, 0) fails TooManyItems { claimed: 30, max_items: 29 }
}

test "the limit on bytes counts a shared start or ending in each item" {
  items = each(with_a_long_start(), with_a_long_start().map(item => item.reversed()))
  packed = orderless.encode_tight(items)
  expect orderless.decode(packed, 30, 30_030) == items
  expect Reader.new(packed, 30, 30_030).map(entry => entry.item) == items
  expect orderless.decode(packed, 30, 30_029) fails TooManyBytes { max_bytes: 30_029 }

  var reader = Reader.new(packed, 30, 10_000)
  for item in items[..9] { expect reader.next() == once(item) }
  for _ in 0..3 {
    expect reader.next() fails TooManyBytes { max_bytes: 10_000 }
    expect reader.remaining == 21
  }
}

test "a byte too few or too many is damage to the tight form" {
  packed = orderless.encode_tight(with_a_long_start())
  (cut, extended) = (packed[..packed.size - 1], packed + [0])
  expect orderless.decode(cut, no_limit, any_size) fails :truncated
  expect Reader.new(cut, no_limit, any_size) fails :truncated
  expect orderless.decode(extended, no_limit, any_size) fails :trailing_bytes
  expect all_entries(extended) fails :trailing_bytes
}
