// Which byte values occur at each position of some stems. A stem is an item without the ending
// that all the items share. Given their shape, each of a stem's bytes is a digit, whose radix is
// the number of values at its position.

part shape/listing

import ./adaptive { Coded, Number }
import ./range_coder { Decoder, Encoder, Interval }
import ./wire { Damaged }

pub type Radix = Int where 1 <= it <= 256

// The values of position `at` are `values[starts[at]..starts[at + 1]]`, in ascending order. A
// position that lists none is open to all 256.
pub type Shape { values: List<u8>, starts: List<Size> } where starts.size >= 1
  claim @starts[0] == 0 and @starts[@starts.size - 1] == @values.size
  claim every at in 0..@starts.size - 1 {
    @starts[at] <= @starts[at + 1] <= @values.size
      and is_listable(@values[@starts[at]..@starts[at + 1]])
  }

spec fn is_ascending(values: [u8]) -> Bool {
  every j in 0..values.size {
    every i in 0..j { values[i] < values[j] }
  }
}

spec fn is_listable(values: [u8]) -> Bool { values.size <= 255 and is_ascending(values) }

fn Shape.empty() -> Shape { Shape { values: [], starts: [0] } }

fn Shape.add_position(edit self, listed: [u8]) {
  proved require is_listable(listed)

  claim @values == old @values + listed and @starts == old @starts + [@values.size]
  claim every at in 0..(old self).size() { @listed(at) == (old self).listed(at) }
  claim @listed((old self).size()) == listed

  @values.extend(listed)
  @starts.push(@values.size)
}

// How many positions it has, which is the length of the longest stem.
pub fn Shape.size(self) -> Size { @starts.size - 1 }

inline fn Shape.listed(self, at: Size) -> [u8] {
  require at < @size()

  claim is_listable(result)

  @values[@starts[at]..@starts[at + 1]]
}

pub spec fn Shape.allows(self, at: Int, byte: u8) -> Bool {
  0 <= at < @size() and (@listed(at).is_empty() or @listed(at).has(byte))
}

pub spec fn Shape.fits(self, stem: [u8]) -> Bool {
  stem.size <= @size() and every at, byte in stem { @allows(at, byte) }
}

// How many values its positions list in all.
pub spec fn Shape.value_count(self) -> Int { @values.size }

// A digit takes 8 bits at an open position, and at least 1 wherever there's a choice.
pub spec fn Shape.least_bits_at(self, at: Size) -> Int {
  require at < @size()

  if @radix(at) == 256 { 8 } else { Int(@radix(at) > 1) }
}

// The same, for all of the first `size` positions.
pub spec fn Shape.least_bits(self, size: Int) -> Int {
  claim result >= 0

  if 0 < size <= @size() { @least_bits(size - 1) + @least_bits_at(size - 1) } else { 0 }
}

pub inline fn Shape.radix(self, at: Size) -> Radix {
  require at < @size()

  listed = @listed(at)
  if listed.is_empty() { 256 } else { listed.size }
}

pub inline fn Shape.digit(self, at: Size, byte: u8) -> Size {
  require at < @size()

  claim if @allows(at, byte) { result < @radix(at) and @byte(at, result) == byte }

  listed = @listed(at)
  if listed.is_empty() { byte } else { listed.partition_point(value => value < byte) }
}

pub inline fn Shape.byte(self, at: Size, digit: Size) -> u8 {
  require at < @size()
  proved require digit < @radix(at)

  claim @allows(at, result)

  listed = @listed(at)
  if listed.is_empty() { u8(digit) } else { listed[digit] }
}

pub fn Shape.of(take stems: List<[u8]>) -> Shape {
  claim never panics
  claim every stem in old stems { result.fits(stem) }
  claim result.size() == 0 or any stem in old stems { stem.size == result.size() }
  claim result.value_count()
    <= result.size() + (old stems).sum(stem => result.least_bits(stem.size))

  var shape = Shape.empty()
  longest = stems.map(stem => stem.size).max() else 0
  for at in 0..longest {
    invariant shape.size() == at
    invariant stems == (old stems).filter(stem => stem.size >= at)
    invariant every i in 0..at {
      shape.listed(i).size <= (old stems).count(stem => stem.size > i)
    }

    invariant every stem in old stems { stem.size < at or stems.has(stem) }
    invariant every stem in old stems {
      every i in 0..min(at, stem.size) { shape.allows(i, stem[i]) }
    }

    // One long stem mustn't cost a visit to all the others for each of its bytes.
    stems.retain(stem => stem.size > at)
    proof longer_stems_are_left(old stems, at)
    var values = values_at(stems, at)
    if not is_worth_listing(values, stems.size) { values.clear() }
    shape.add_position(values)
  }

  proof values_are_paid_for(shape, old stems, longest)
  shape
}

proof fn longer_stems_are_left(stems: [[u8]], at: Int) {
  spec left = stems.filter(stem => stem.size >= at).filter(stem => stem.size > at)
  claim left == stems.filter(stem => stem.size >= at + 1)
  claim left.size == stems.count(stem => stem.size > at)
}

// Where there's a choice of values, each is in some stem, and costs that at least a bit.
proof fn values_are_paid_for(shape: Shape, stems: [[u8]], size: Int) {
  require 0 <= size <= shape.size()
  require every at in 0..size { shape.listed(at).size <= stems.count(stem => stem.size > at) }

  claim shape.starts[size] <= size + stems.sum(stem => shape.least_bits(min(size, stem.size)))

  if size > 0 { values_are_paid_for(shape, stems, size - 1) }
}

fn values_at(stems: [[u8]], at: Size) -> List<u8> {
  proved require every stem in stems { at < stem.size }

  claim never panics
  claim is_ascending(result) and every stem in stems { result.has(stem[at]) }
  claim result.size <= stems.size

  var values = List<u8>(), is_seen = [false; 256]
  for stem in stems {
    invariant is_ascending(values) and every value: u8 { is_seen[value] == values.has(value) }

    byte = stem[at]
    if is_seen[byte] { continue }
    is_seen[byte] = true
    values.insert(values.partition_point(value => value < byte), byte)
  }

  values
}

// A few random bytes cost more to list than they save. If they were listed anyway, enough such
// positions would outweigh a shared start or ending. This estimate is part of the format.
fn is_worth_listing(values: [u8], stems: Size) -> Bool {
  require values.is_sorted()

  claim never panics
  claim if result { values.size <= 255 }

  count = values.size
  if count is not 1..=255 { return false }

  var cost = 8 * min(count, 2)
  for i in 1..count { cost += 2 * (values[i] - values[i - 1]).bit_width() - 1 }

  // Each stem saves 8 - log2(count) bits, and the fraction is close to log2(power / count).
  width = (count - 1).bit_width()
  power = 1 << width
  stems * (8 - width) + i128(stems) * 3 * (power - count) / (power + count) > cost
}
