// A range coder, which spends log2(total / size) bits on a symbol that has `size` of `total`
// shares.
//
// The output is a fraction, highest byte first, and each symbol narrows the interval that it lies
// in. Both sides see that interval through a window of seven bytes, which slides along whenever the
// interval is narrower than one step of the window's first byte.

import ./wire { Damaged }

const window_bytes = 7
const full_range = 1 << 56
const min_range = 1 << 48

// This is far below min_range, so rounding costs a symbol at most one part in 65,536.
pub const max_total = 1 << 32

pub type Total = Int where 1 <= it <= max_total

// A symbol's part of a whole, which is `start..start + size` out of `0..total`.
pub data Share { start: Size, size: Total, total: Total } where start + size <= total

pub type BitCount = Int where 0 <= it <= 8

type Range = Int where min_range <= it <= full_range

pub type Encoder { out: List<u8>, low: Size, range: Range } where low < full_range

pub fn Encoder.new() -> Encoder { Encoder { out: [], low: 0, range: full_range } }

pub inline fn Encoder.put(edit self, share: Share) {
  step = @range / share.total
  @narrow(step * share.start, step * share.size)
}

// Writes bits that are as likely to be 0 as 1.
pub inline fn Encoder.put_bits(edit self, bits: Size, count: BitCount) {
  @put(Share { start: bits, size: 1, total: 1 << count })
}

// One more byte always names a point in the interval, since the decoder takes the rest to be zeros.
pub fn Encoder.finish(take self) -> List<u8> {
  @narrow(min_range - 1, min_range - 1)
  take @out
}

inline fn Encoder.narrow(edit self, offset: Size, width: Size) {
  var low = @low + offset, range = width
  if low >= full_range {
    low -= full_range
    add_carry(edit @out)
  }

  while range < min_range {
    @out.push(u8(low / min_range))
    low = low % min_range * 256
    range *= 256
  }

  @low = low
  @range = range
}

fn add_carry(edit digits: [u8]) {
  for at in reverse 0..digits.size {
    digits[at] = digits[at] +% 1
    if digits[at] != 0 { return }
  }
}

// `offset` is how far the fraction is above the start of the interval.
pub type Decoder { bytes: [u8], position: Size, offset: Size, range: Range }

pub fn Decoder.new(bytes: [u8]) -> Decoder fails Damaged {
  var decoder = Decoder { bytes, position: 0, offset: 0, range: full_range }
  for _ in 0..window_bytes { decoder.offset = decoder.offset * 256 + decoder.next_byte() }
  decoder
}

// Returns a point in `0..total` that's inside the next symbol's share.
pub inline fn Decoder.peek(self, total: Total) -> Size fails Damaged {
  point = @offset / (@range / total)
  if point >= total { fail :malformed }
  point
}

// Moves past the symbol whose share holds the point that `peek` returned.
pub inline fn Decoder.consume(edit self, share: Share) fails Damaged {
  step = @range / share.total
  var offset = @offset - step * share.start, range = step * share.size
  while range < min_range {
    offset = offset * 256 + @next_byte()
    range *= 256
  }

  @offset = offset
  @range = range
}

pub inline fn Decoder.bits(edit self, count: BitCount) -> Size fails Damaged {
  bits = @peek(1 << count)
  @consume(Share { start: bits, size: 1, total: 1 << count })
  bits
}

pub fn Decoder.is_at_end(self) -> Bool { @position >= @bytes.size + window_bytes - 1 }

// The window may hang over the end until only its first byte is real. Sliding further is refused,
// so that a short input can't be decoded forever.
inline fn Decoder.next_byte(edit self) -> Int fails Damaged {
  if @is_at_end() { fail :malformed }
  byte = if @position < @bytes.size { Int(@bytes[@position]) } else { 0 }
  @position += 1
  byte
}
