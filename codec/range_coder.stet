// A range coder, which spends log2(total / size) bits on a symbol that has `size` of `total`
// shares.
//
// The output is a fraction, highest byte first, and each symbol narrows the interval that it lies
// in. Both sides see that interval through a window of seven bytes, which slides along whenever the
// interval is narrower than one step of the window's first byte.

part range_coder/interval

import ./wire { Damaged }

const window_bytes = 7
const full_range = 1 << 56
const min_range = 1 << 48

// This is far below min_range, so rounding costs a symbol at most one part in 65,536.
pub const max_total = 1 << 32

pub type Total = Int where 1 <= it <= max_total

// A symbol's part of a whole, which is `start..start + size` out of `0..total`.
pub data Share { start: Size, size: Total, total: Total } where start + size <= total

type Range = Int where min_range <= it <= full_range

pub type Encoder { out: List<u8>, low: Size, range: Range } where low < full_range
  // The interval stays below 1, so a carry never runs off the front.
  claim big_endian(@out) * full_range + @low + @range <= pow256(@out.size) * full_range

pub spec fn Encoder.interval(self) -> Interval {
  Interval { low: big_endian(@out) * full_range + @low, range: @range, size: @out.size }
}

pub fn Encoder.new() -> Encoder {
  claim result.interval() == Interval.whole()

  Encoder { out: [], low: 0, range: full_range }
}

pub inline fn Encoder.put(edit self, share: Share) {
  claim never panics
  claim @interval() == (old self).interval().after(share)

  step = @range / share.total
  @narrow(step * share.start, step * share.size)
}

// Writes one of `total` numbers that are equally likely.
pub inline fn Encoder.put_below(edit self, number: Size, total: Total) {
  @put(Share { start: number, size: 1, total })
}

// One more byte always names a point in the interval, since the decoder takes the rest to be zeros.
pub fn Encoder.finish(take self) -> List<u8> {
  claim never panics
  claim (old self).interval().ends_as(result)

  Encoder { out, low, .. } = take self
  var code = take out
  point = carry_over(edit code, low + min_range - 1)
  code.push(u8(point / min_range))
  proof leading_of_all(code)
  code
}

inline fn Encoder.narrow(edit self, offset: Size, width: Size) {
  proved require width > 0 and offset + width <= @range

  spec before = (old self).interval()
  claim @interval() == widened(before.low + offset, width, before.size)

  var low = carry_over(edit @out, @low + offset), range = width
  while range < min_range {
    decreases full_range - range
    invariant widened(big_endian(@out) * full_range + low, range, @out.size)
      == widened(before.low + offset, width, before.size)

    @out.push(u8(low / min_range))
    low = low % min_range * 256
    range *= 256
  }

  @low = low
  @range = range
}

// Returns the part of `low` that fits the window, and adds the rest to the digits before it.
inline fn carry_over(edit digits: [u8], low: Int) -> Int {
  if low < full_range { return low }
  add_carry(edit digits)
  low - full_range
}

fn add_carry(edit digits: [u8]) {
  claim if big_endian(old digits) + 1 < pow256(digits.size) {
    big_endian(digits) == big_endian(old digits) + 1
  }

  for at in reverse 0..digits.size {
    // The carry has turned a run of 255s into zeros.
    invariant every i in at..digits.size { digits[i] == 0 and (old digits)[i] == 255 }

    digits[at] = digits[at] +% 1
    if digits[at] != 0 {
      proof carried(old digits, digits, at)
      return
    }
  }

  proof all_ones(old digits)
}

// `offset` is how far the fraction is above the start of the interval.
pub type Decoder { pub readonly bytes: [u8], position: Size, offset: Size, range: Range }
  claim @position >= window_bytes and @offset < @range

pub spec fn Decoder.interval(self) -> Interval {
  low = leading(@bytes, @position) - @offset
  Interval { low, range: @range, size: @position - window_bytes }
}

// Whether an Encoder that had come this far, and then wrote `share`, could have led to these bytes.
pub spec fn Decoder.is_before(self, share: Share) -> Bool { @interval().after(share).holds(@bytes) }

pub spec fn Decoder.point(self, total: Total) -> Int { @offset / (@range / total) }

pub fn Decoder.new(bytes: [u8]) -> Decoder fails Damaged {
  claim fails == bytes.is_empty()
  claim if succeeds {
    result.bytes == bytes and result.interval() == Interval.whole()
  }

  if bytes.is_empty() { fail :malformed }

  var offset = 0
  for at in 0..window_bytes { offset = offset * 256 + (bytes.get(at) else 0) }

  Decoder { bytes, position: window_bytes, offset, range: full_range }
}

// Returns a point in `0..total` that's inside the next symbol's share.
pub inline fn Decoder.peek(self, total: Total) -> Size fails Damaged {
  claim if succeeds { result == @point(total) and result < total }
  claim every share: Share {
    if share.total == total and @is_before(share) {
      succeeds and share.start <= result < share.start + share.size
    }
  }

  point = @offset / (@range / total)
  if point >= total { fail :malformed }
  point
}

// Moves past the symbol whose share holds the point that `peek` returned.
pub inline fn Decoder.consume(edit self, share: Share) fails Damaged {
  proved require share.start <= @point(share.total) < share.start + share.size

  claim never panics
  claim @bytes == old @bytes
  claim if (old self).is_before(share) { succeeds }
  claim if succeeds { @interval() == (old self).interval().after(share) }

  step = @range / share.total
  var offset = @offset - step * share.start, range = step * share.size
  while range < min_range {
    invariant 0 <= offset < range <= full_range and @bytes == old @bytes
    invariant widened(leading(@bytes, @position) - offset, range, @position - window_bytes)
      == (old self).interval().after(share)

    offset = offset * 256 + @next_byte()
    range *= 256
  }

  @offset = offset
  @range = range
}

// Undoes `put_below`.
pub inline fn Decoder.below(edit self, total: Total) -> Size fails Damaged {
  claim @bytes == old @bytes
  claim every written: Size {
    if written < total and (old self).interval().after_below(written, total).holds(@bytes) {
      succeeds and result == written
    }
  }

  claim if succeeds {
    result < total and @interval() == (old self).interval().after_below(result, total)
  }

  number = @peek(total)
  @consume(Share { start: number, size: 1, total })
  number
}

pub fn Decoder.is_at_end(self) -> Bool { @position >= @bytes.size + window_bytes - 1 }

// The window may hang over the end until only its first byte is real. Sliding further is refused,
// so that a short input can't be decoded forever.
inline fn Decoder.next_byte(edit self) -> Int fails Damaged {
  if @is_at_end() { fail :malformed }
  byte = if @position < @bytes.size { Int(@bytes[@position]) } else { 0 }
  @position += 1
  byte
}
