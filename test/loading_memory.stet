// Loads a large bag in each form as README.md's example does, and exits with 1 unless every entry
// is inserted in a small part of the memory that the whole bag would take.

import leb128
import orderless { Entry, OwnedEntry }
import random
import ../codec/wire
import ../examples/load { Rows, load }
import ./measuring { peak_memory }

// Each bag's entries would take 100 MB or more.
const max_memory = 30_000_000

type CountedRows { count: Int = 0 }

CountedRows is Rows {
  fn insert(edit self, batch: [OwnedEntry]) { @count += batch.size }
}

fn main() -> u8 {
  // These borrow their items, so packing them takes little memory.
  var rng = random.new(1)
  longest = List.filled_by(200_000, _ => u8(rng.below(256)))
  prefixes = List.filled_by(1000, i => Entry { item: longest[..200 * (i + 1)] })
  tree = orderless.encode_counts(prefixes)
  tight_form = orderless.encode_counts_tight(prefixes)
  passed = [
    check("tree", tree, 1000),
    check("tight form", tight_form, 1000) and tight_form.size < tree.size,
    check("plain form", plain_form_of_numbers(3_000_000), 3_000_000),
  ]

  if passed.has(false) { 1 } else { 0 }
}

fn plain_form_of_numbers(count: Size) -> List<u8> {
  var packed = List<u8>()
  leb128.put(edit packed, u64(2 * count))
  for number in 0..count {
    wire.put_length_prefixed(edit packed, u32(number).be_bytes()[1..])
  }

  packed
}

fn check(name: Str, packed: [u8], count: Size) -> Bool {
  var rows = CountedRows {}
  with Rows = edit rows { load(packed, count, Size.largest(), batch_size: 10) }
  peak = peak_memory()
  Console.print("{name}: {rows.count} of {count} rows, and a peak of {peak.with_commas()} bytes")
  rows.count == count and peak <= max_memory
}
