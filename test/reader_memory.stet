// Reads the bytes that cost a reader most, and exits with 1 if any takes more memory than README.md
// says it can.
//
// Its figure comes from the lists that a reader grows. Each coded byte can add 8 pending branches
// of up to 32 bytes to a tree's, since a split takes at least a bit. Or it can add a position to a
// shape, which is 8 bytes and up to 255 values. A list that doubles briefly has three times the
// room that it needs. That makes 789 bytes, and the rest is for the item that's being read.

import leb128
import orderless { Count, Damaged, Reader }
import ../codec/adaptive { Number }
import ../codec/range_coder { Encoder }
import ../codec/splits { Splits }
import ../codec/wire
import ./measuring { peak_memory }

const memory_per_packed_byte = 800
const fixed_memory = 100_000
const million = 1_000_000

type MadeUp = tree(count: Size) | shape(length: Size) | plain(count: Size)
data Case { bytes: MadeUp, size: Size, max_items: Count = million }

const cases = [
  Case { bytes: :tree(million), size: 125_021 },
  Case { bytes: :shape(200_000), size: 200_239 },
  Case { bytes: :plain(million), size: 1_000_002 },
  Case { bytes: :tree(8 * million), size: 1_000_103, max_items: 1000 * million },

  // These stop just after a list has doubled.
  Case { bytes: :tree((1 << 18) + 100), size: 32_793 },
  Case { bytes: :shape((1 << 22) / 255 + 1), size: 16_500 },
]

fn main() -> u8 {
  measuring.check_each_apart(cases.size, number => check(cases[number]))
}

// Prints a line of sizes, and one for each thing that's wrong.
fn check(case: Case) -> Bool {
  packed = match case.bytes {
    :tree(count) => deep_tree(count)
    :shape(length) => wide_shape(length)
    :plain(count) => cut_list(count)
  }

  is_right = packed.size == case.size and is_refused(packed, case.max_items)
  peak = peak_memory()
  memory = "{peak.with_commas()}, or {peak / packed.size} each"
  Console.print("{case.bytes}: {packed.size.with_commas()} bytes took {memory}")

  is_small = peak <= memory_per_packed_byte * packed.size + fixed_memory
  if not is_right { Console.print("  WRONG SIZE OR ANSWER") }
  if not is_small { Console.print("  TOO MUCH MEMORY") }
  is_right and is_small
}

// Whether streaming fails as damaged before it returns an entry.
fn is_refused(packed: [u8], max_items: Count) -> Bool {
  {
    var reader = Reader.new(packed, max_items, max_bytes: 0)
    _ = reader.next()
  } catch Damaged(_) {
    return true
  }

  false
}

// At each bit, all but one of the items have a 0 next, and the bytes stop when 32 are left.
fn deep_tree(count: Size) -> List<u8> {
  length = count / 8 + 1
  var encoder = Encoder.new(), summary = Number.new()
  summary.write(edit encoder, 0, 0, count - 1)
  summary.write(edit encoder, length, 0, Size.largest())
  summary.write(edit encoder, 0, 0, Size.largest() - length)

  var splits = Splits.new()
  for size in reverse 33..count + 1 { splits.write(edit encoder, size, left: size - 1) }

  var packed = List<u8>()
  leb128.put(edit packed, u64(2 * count + 1))
  wire.put_length_prefixed(edit packed, encoder.finish())
  packed
}

// A tight form of a million items with no ending. Every position lists the values 0 to 254, and the
// bytes stop after the shape.
fn wide_shape(length: Size) -> List<u8> {
  var encoder = Encoder.new(), counts = [Number.new(), Number.new()], steps = Number.new()
  for at in 0..length {
    counts[min(at, 1)].write(edit encoder, 255, 0, 255)
    encoder.put_below(0, 256)
    for value in 0..254 { steps.write(edit encoder, 1, 1, 255 - value) }
  }

  var packed = List<u8>()
  for number in [1, million, million, length, length, 0] { leb128.put(edit packed, u64(number)) }
  wire.put_length_prefixed(edit packed, encoder.finish())
  packed
}

// A plain form of empty items, without the last.
fn cut_list(count: Size) -> List<u8> {
  var packed = List<u8>()
  leb128.put(edit packed, u64(2 * count))
  packed.grow_by(count - 1, 0)
  packed
}
