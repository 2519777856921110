// What the range coder's two sides agree on, in numbers of any size, so with no window or carries.
//
// Each writer claims what it narrows the interval to. Its reader claims that if the bytes are in
// the interval that writing some value would have left, it returns that value, and is left with the
// same interval. Intervals only shrink, so bytes that are in the last one are in all the others.

part of range_coder

// The fractions whose first `size + window_bytes` bytes make a number in `low..low + range`.
pub spec data Interval { low: Int, range: Int, size: Int }
  where min_range <= range <= full_range and size >= 0

pub spec fn Interval.whole() -> Interval { Interval { low: 0, range: full_range, size: 0 } }

// Whether `code` is inside, and is long enough for a Decoder to get this far.
pub spec fn Interval.holds(self, code: [u8]) -> Bool {
  opaque
  is_inside(code, @low, @range, @size)
}

// Whether an Encoder that finished here could have returned `code`.
pub spec fn Interval.ends_as(self, code: [u8]) -> Bool { @holds(code) and code.size == @size + 1 }

// How many times the whole has been halved to get this far, rounded down.
pub spec fn Interval.bits_spent(self) -> Int {
  opaque

  claim 8 * @size <= result <= 8 * @size + 8

  proof narrower_is_halved_more(min_range, @range)
  proof unfold halvings(min_range) 10

  8 * @size + halvings(@range)
}

pub spec fn Interval.is_within(self, outer: Interval) -> Bool {
  @bits_spent() >= outer.bits_spent() and every code: [u8] {
    if @holds(code) { outer.holds(code) }
  }
}

pub spec fn Interval.after(self, share: Share) -> Interval {
  opaque

  claim result.is_within(self)
  claim if 2 * share.size <= share.total { result.bits_spent() > @bits_spent() }

  step = @range / share.total
  prove step >= 1 and step * share.total <= @range
  prove step * share.size >= 1 and step * share.start >= 0
  prove step * share.start + step * share.size <= @range
  proof narrower_is_halved_more(step * share.size, @range)
  if 2 * share.size <= share.total { proof narrower_is_halved_more(2 * step * share.size, @range) }
  widened(@low + step * share.start, step * share.size, @size)
}

pub spec fn Interval.after_below(self, number: Size, total: Total) -> Interval {
  require number < total

  @after(Share { start: number, size: 1, total })
}

pub proof fn a_byte_takes_eight_bits(interval: Interval, byte: Size) {
  require byte < 256

  claim interval.after_below(byte, 256).bits_spent() >= interval.bits_spent() + 8
}

// Looks at more bytes until the range is wide enough to divide.
spec fn widened(low: Int, range: Int, size: Int) -> Interval {
  require 1 <= range <= full_range, size >= 0
  decreases full_range - range

  claim result.size >= size and result.bits_spent() == 8 * size + halvings(range)
  claim every code: [u8] {
    if result.holds(code) { is_inside(code, low, range, size) }
  }

  if range >= min_range { return Interval { low, range, size } }
  proof unfold halvings(range) 9
  widened(low * 256, range * 256, size + 1)
}

spec fn halvings(range: Int) -> Int {
  decreases full_range - range

  claim result >= 0

  if range <= 0 or 2 * range > full_range { 0 } else { 1 + halvings(2 * range) }
}

spec fn is_inside(code: [u8], low: Int, range: Int, size: Int) -> Bool {
  size < code.size and low <= leading(code, size + window_bytes) < low + range
}

// The number that the first `count` bytes make, with zeros for any that are missing.
spec fn leading(code: [u8], count: Int) -> Int {
  if count <= 0 {
    0
  } else {
    256 * leading(code, count - 1) + (code.get(count - 1) else 0)
  }
}

proof fn leading_of_all(code: [u8]) { claim leading(code, code.size) == big_endian(code) }

// Adding 1 to a digit, and turning the 255s after it into zeros, adds 1 to the number.
proof fn carried(before: [u8], after: [u8], at: Int) {
  require before.size == after.size, 0 <= at < after.size
  require after[..at] == before[..at], after[at] == before[at] + 1
  require every i in at + 1..after.size { after[i] == 0 and before[i] == 255 }

  claim big_endian(after) == big_endian(before) + 1

  last = after.size - 1
  if at < last { carried(before[..last], after[..last], at) }
}

proof fn all_ones(digits: [u8]) {
  require every digit in digits { digit == 255 }

  claim big_endian(digits) + 1 == pow256(digits.size)
}

proof fn narrower_is_halved_more(narrow: Int, wide: Int) {
  require 1 <= narrow <= wide
  decreases full_range - narrow

  claim halvings(narrow) >= halvings(wide)

  if 2 * wide <= full_range { narrower_is_halved_more(2 * narrow, 2 * wide) }
}
