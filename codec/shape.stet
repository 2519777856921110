// Which byte values occur at each position of some stems. A stem is an item without the ending
// that all the items share. Given their shape, each of a stem's bytes is a digit, whose radix is
// the number of values at its position.

part listing

import ./adaptive { Number }
import ./range_coder { Decoder, Encoder }
import ./wire { Damaged }

pub type Radix = Int where 1 <= it <= 256

// The values of position `at` are `values[starts[at]..starts[at + 1]]`, in ascending order. A
// position that lists none is open to all 256.
pub type Shape { values: List<u8>, starts: List<Size> } where starts.size >= 1

fn Shape.empty() -> Shape { Shape { values: [], starts: [0] } }

fn Shape.add_position(edit self, listed: [u8]) {
  @values.extend(listed)
  @starts.push(@values.size)
}

// How many positions it has, which is the length of the longest stem.
pub fn Shape.size(self) -> Size { @starts.size - 1 }

inline fn Shape.listed(self, at: Size) -> [u8] {
  require at < @size()

  @values[@starts[at]..@starts[at + 1]]
}

pub spec fn Shape.allows(self, at: Int, byte: u8) -> Bool {
  0 <= at < @size() and (@listed(at).is_empty() or @listed(at).has(byte))
}

pub spec fn Shape.fits(self, stem: [u8]) -> Bool {
  stem.size <= @size() and every at, byte in stem { @allows(at, byte) }
}

pub inline fn Shape.radix(self, at: Size) -> Radix {
  require at < @size()

  listed = @listed(at)
  if listed.is_empty() { 256 } else { listed.size }
}

pub inline fn Shape.digit(self, at: Size, byte: u8) -> Size {
  require at < @size()

  listed = @listed(at)
  if listed.is_empty() { byte } else { listed.partition_point(value => value < byte) }
}

pub inline fn Shape.byte(self, at: Size, digit: Size) -> u8 {
  require at < @size()

  listed = @listed(at)
  if listed.is_empty() { u8(digit) } else { listed[digit] }
}

pub fn Shape.of(take stems: List<[u8]>) -> Shape {
  var shape = Shape.empty()
  longest = stems.map(stem => stem.size).max() else 0
  for at in 0..longest {
    // One long stem mustn't cost a visit to all the others for each of its bytes.
    stems.retain(stem => stem.size > at)
    var values = values_at(stems, at)
    if not is_worth_listing(values, stems.size) { values.clear() }
    shape.add_position(values)
  }

  shape
}

fn values_at(stems: [[u8]], at: Size) -> List<u8> {
  var values = List<u8>(), is_seen = [false; 256]
  for stem in stems {
    byte = stem[at]
    if is_seen[byte] { continue }
    is_seen[byte] = true
    values.insert(values.partition_point(value => value < byte), byte)
  }

  values
}

// A few random bytes cost more to list than they save. If they were listed anyway, enough such
// positions would outweigh a shared start or ending. This estimate is part of the format.
fn is_worth_listing(values: [u8], stems: Size) -> Bool {
  count = values.size
  if count is not 1..=255 { return false }

  var cost = 8 * min(count, 2)
  for i in 1..count { cost += 2 * (values[i] - values[i - 1]).bit_width() - 1 }

  // Each stem saves 8 - log2(count) bits, and the fraction is close to log2(power / count).
  width = (count - 1).bit_width()
  power = 1 << width
  stems * (8 - width) + i128(stems) * 3 * (power - count) / (power + count) > cost
}
