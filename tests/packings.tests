// Packed bytes in each of their forms, for the other tests. Asking for tight packing isn't enough
// to get the tight form.

import orderless
import ../codec/samples { Piece }

pub type Form = plain | tree | tight

pub fn form_of(packed: [u8]) -> Form {
  if packed[0] == 1 { :tight } else if packed[0] % 2 == 1 { :tree } else { :plain }
}

pub fn each_sample() -> List<u8> {
  (packed, form) = each(
    (orderless.encode(["a", "bbbb", "c"]), Form.plain),
    (orderless.encode(["", "", "a", "bbbb"]), Form.plain),
    (orderless.encode(["a", "b", "b", "c"]), Form.tree),
    (orderless.encode(["a", "bc", "bc", "def"]), Form.tree),
    (large_tree(), Form.tree),
    (large_tight_form(), Form.tight),
  )

  expect form_of(packed) == form
  packed
}

// This has splits of every kind, repeats, prefixes and tails.
fn large_tree() -> List<u8> {
  keys = List.filled_by(60, i => concat(["k{i * i % 97}"]))
  orderless.encode(samples.random_items(50, 3) + keys + [[]])
}

// This has positions of every kind, repeats, mixed lengths and an ending.
fn large_tight_form() -> List<u8> {
  keys = List.filled_by(60, i => concat(["key {i * i % 97}.txt"]))
  long_keys = samples.random_items(3, 6).map(noise => concat(["key 12", noise, ".txt"]))
  orderless.encode_tight(keys + long_keys + [".txt"])
}

// Over a test's generated words, these take all three forms.
pub fn packed_each_way(words: [List<Piece>]) -> List<u8> {
  items = each(words.map(word => samples.item(word)), samples.file_names(words))
  each(orderless.encode(items), orderless.encode_tight(items))
}
