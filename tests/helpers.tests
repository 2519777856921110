// What the tests of the public calls share. The items that they pack are in codec/samples.tests.

import orderless { Entry, OwnedEntry, Reader }
import ../codec/samples { Piece }

pub const no_limit = Int.max_value()
pub const any_size = Size.largest()

// What either way of packing gives for a, bbbb and c, which is their plain form.
pub const three_items: List<u8> = [6, 1, 'a', 4, 'b', 'b', 'b', 'b', 1, 'c']

pub fn once(item: [u8]) -> OwnedEntry { OwnedEntry { item, count: 1 } }

pub type Form = plain | tree | tight

// Asking for tight packing isn't enough to get the tight form, so a test that needs one checks.
pub fn form_of(packed: [u8]) -> Form {
  if packed[0] == 1 { :tight } else if packed[0] % 2 == 1 { :tree } else { :plain }
}

pub fn packed_each_way(entries: List<Entry>) -> List<u8> {
  each(orderless.encode_counts(entries), orderless.encode_counts_tight(entries))
}

// Over a test's generated words, these take all three forms.
pub fn each_sample_from(words: [List<Piece>]) -> List<u8> {
  items = each(words.map(word => samples.item(word)), samples.file_names(words))
  packed_each_way(items.map(item => Entry { item }))
}

pub fn each_sample() -> List<u8> {
  (packed, form) = each(
    (orderless.encode(["a", "bbbb", "c"]), Form.plain),
    (orderless.encode(["", "", "a", "bbbb"]), Form.plain),
    (orderless.encode(["a", "b", "b", "c"]), Form.tree),
    (orderless.encode(["a", "bc", "bc", "def"]), Form.tree),
    (large_tree(), Form.tree),
    (large_tight_form(), Form.tight),
  )

  expect form_of(packed) == form
  packed
}

// This has splits of every kind, repeats, prefixes and tails.
fn large_tree() -> List<u8> {
  keys = List.filled_by(60, i => concat(["k{i * i % 97}"]))
  orderless.encode(samples.random_items(50, 3) + keys + [[]])
}

// This has positions of every kind, repeats, mixed lengths and an ending.
fn large_tight_form() -> List<u8> {
  keys = List.filled_by(60, i => concat(["key {i * i % 97}.txt"]))
  long_keys = samples.random_items(3, 6).map(noise => concat(["key 12", noise, ".txt"]))
  orderless.encode_tight(keys + long_keys + [".txt"])
}

// A bit that's past the end counts on from the start again, so that any generated number will do.
pub fn with_bit_flipped(take packed: List<u8>, bit: Size) -> List<u8> {
  packed[bit / 8 % packed.size] ^= u8(1) << (bit % 8)
  packed
}

pub fn all_entries(packed: [u8]) -> List<OwnedEntry> {
  Reader.new(packed, no_limit, any_size).list()
}

// Returns the entries that were read, and whether the reader then failed.
pub fn read_until_failure(packed: [u8]) -> (List<OwnedEntry>, Bool) {
  var entries = List<OwnedEntry>()
  {
    for entry in Reader.new(packed, no_limit, any_size) { entries.push(entry) }
  } catch orderless.Damaged(_) {
    return (entries, true)
  }

  (entries, false)
}
