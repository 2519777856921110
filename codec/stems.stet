// Codes stems that have a shape, each after the one before.
//
// A stem's first few digits are its head, and make one number. Only the gap from the head before is
// coded, and that's where the order is saved: among n stems, a gap takes about log2(n / e) fewer
// bits than a head would, and n of those add up to log2(n!). The other digits are coded as they
// are.

part stems/heads

import ./adaptive { Coded, Number }
import ./range_coder { Decoder, Encoder, Interval, Total }
import ./shape { Shape }
import ./wire { Damaged }

// `count` is how many stems there are in all.
pub type Stems {
  pub readonly shape: Shape,
  count: Size,
  pub readonly shortest: Size,
  lengths: Number,
  strides: Number,
} where count > 0 and shortest <= shape.size()

pub fn Stems.new(take shape: Shape, count: Size, shortest: Size) -> Stems {
  require count > 0, shortest <= shape.size()

  Stems { shape, count, shortest, lengths: Number.new(), strides: Number.new() }
}

// A head's `size` digits make a number below `span`. A gap is coded as a number of strides, whose
// odds are learned, and what's left over, whose values are all about as likely.
type Head { size: Size, span: Size, stride: Total }

// With this many heads for each stem, few stems share one, and only those pay for their order.
const heads_per_stem = 256
const strides_per_stem = 4

// Below this, one more digit leaves a span within a Size.
const span_limit = 1 << 48
pub const max_head_bits = 56

fn Head.of(shape: Shape, count: Size, length: Size) -> Head {
  require count > 0, length <= shape.size()

  claim never panics
  claim result.size <= length and result.span == span_of(shape, result.size)

  var size = 0, span = 1
  while size < length and span / heads_per_stem < count and span < span_limit {
    span *= shape.radix(size)
    size += 1
  }

  Head { size, span, stride: max(span / (strides_per_stem * count), 1) }
}

// The number that a stem's first `size` digits make, with zeros for any that it lacks.
fn head_number(shape: Shape, stem: [u8], size: Size) -> Size {
  proved require size <= shape.size(), shape.fits(stem), span_of(shape, size) <= Size.largest()

  claim never panics
  claim result == number_of(shape, stem, size)

  var number = 0
  for at in 0..size {
    invariant number == number_of(shape, stem, at)

    proof spans_grow(shape, at + 1, size)
    number = number * shape.radix(at) + if at < stem.size { shape.digit(at, stem[at]) } else { 0 }
  }

  number
}

// If one stem extends the other, it's the items' ending that decides which comes first.
pub spec fn may_follow(previous: [u8], stem: [u8]) -> Bool {
  previous < stem or previous.starts_with(stem)
}

pub spec fn Stems.fits(self, stem: [u8]) -> Bool { stem.size >= @shortest and @shape.fits(stem) }

pub spec fn Stems.can_code(self, previous: [u8], stem: [u8]) -> Bool {
  @fits(stem) and @shape.fits(previous) and may_follow(previous, stem)
}

// What writing a stem does to the odds and the interval.
pub spec fn Stems.coded(self, interval: Interval, previous: [u8], stem: [u8]) -> Coded<Stems> {
  opaque

  require @can_code(previous, stem)

  spec after_length = @lengths.coded(interval, stem.size, @shortest, @shape.size()).interval
  claim result.model.shape == @shape and result.model.shortest == @shortest
  claim result.interval.is_within(interval) and result.interval.is_within(after_length)
  claim result.interval.bits_spent()
    >= interval.bits_spent() + @shape.least_bits(stem.size) - max_head_bits

  length = @lengths.coded(interval, stem.size, @shortest, @shape.size())
  head = Head.of(@shape, @count, stem.size)
  proof heads_keep_order(@shape, previous, stem, head.size)
  proof heads_hold_few_bits(@shape, head.size)
  gap = number_of(@shape, stem, head.size) - number_of(@shape, previous, head.size)
  stepped = head.gap_coded(@strides, length.interval, gap)
  Coded {
    model: Stems { ..self, lengths: length.model, strides: stepped.model },
    interval: digits_coded(@shape, stepped.interval, stem, head.size),
  }
}

spec fn Head.gap_coded(self, strides: Number, interval: Interval, gap: Size) -> Coded<Number> {
  opaque

  require gap < @span

  claim result.interval.is_within(interval)

  coded = strides.coded(interval, gap / @stride, 0, (@span - 1) / @stride)
  Coded { ..coded, interval: coded.interval.after_below(gap % @stride, @stride) }
}

// Codes the stem's digits from `at` on.
spec fn digits_coded(shape: Shape, interval: Interval, stem: [u8], at: Int) -> Interval {
  opaque

  require shape.fits(stem), 0 <= at <= stem.size
  decreases stem.size - at

  spec least_bits = shape.least_bits(stem.size) - shape.least_bits(at)
  claim result.is_within(interval)
  claim result.bits_spent() >= interval.bits_spent() + least_bits

  if at == stem.size { return interval }
  digit = shape.digit(at, stem[at])
  proof range_coder.a_byte_takes_eight_bits(interval, digit)
  digits_coded(shape, interval.after_below(digit, shape.radix(at)), stem, at + 1)
}

pub fn Stems.write(edit self, edit encoder: Encoder, previous: [u8], stem: [u8]) {
  proved require @can_code(previous, stem)

  spec coded = (old self).coded((old encoder).interval(), previous, stem)
  claim never panics
  claim self == coded.model and encoder.interval() == coded.interval

  @lengths.write(edit encoder, stem.size, @shortest, @shape.size())
  head = Head.of(@shape, @count, stem.size)
  proof heads_keep_order(@shape, previous, stem, head.size)
  gap = head_number(@shape, stem, head.size) - head_number(@shape, previous, head.size)
  head.write_gap(edit @strides, edit encoder, gap)
  write_digits(@shape, edit encoder, stem, head.size)
}

fn Head.write_gap(self, edit strides: Number, edit encoder: Encoder, gap: Size) {
  proved require gap < @span

  spec coded = @gap_coded(old strides, (old encoder).interval(), gap)
  claim never panics
  claim strides == coded.model and encoder.interval() == coded.interval

  strides.write(edit encoder, gap / @stride, 0, (@span - 1) / @stride)
  encoder.put_below(gap % @stride, @stride)
}

fn write_digits(shape: Shape, edit encoder: Encoder, stem: [u8], from: Size) {
  proved require shape.fits(stem), from <= stem.size

  spec coded = digits_coded(shape, (old encoder).interval(), stem, from)
  claim never panics
  claim encoder.interval() == coded

  for at in from..stem.size {
    invariant digits_coded(shape, encoder.interval(), stem, at) == coded

    encoder.put_below(shape.digit(at, stem[at]), shape.radix(at))
  }
}

pub fn Stems.read(edit self, edit decoder: Decoder, previous: [u8]) -> List<u8> fails Damaged {
  proved require @shape.fits(previous)

  claim never panics
  claim decoder.bytes == old decoder.bytes and @shape == old @shape
  claim if succeeds { @shape.fits(result) }
  claim every written: [u8] {
    if (old self).can_code(previous, written) {
      coded = (old self).coded((old decoder).interval(), previous, written)
      if coded.interval.holds(decoder.bytes) {
        succeeds
          and result == written
          and self == coded.model
          and decoder.interval() == coded.interval
      }
    }
  }

  length = @lengths.read(edit decoder, @shortest, @shape.size())
  head = Head.of(@shape, @count, length)
  prove every written: [u8] {
    if written.size == length and (old self).can_code(previous, written) {
      number_of(@shape, previous, head.size) <= number_of(@shape, written, head.size)
    }
  } by {
    heads_keep_order(@shape, previous, written, head.size)
  }

  number = head_number(@shape, previous, head.size) + head.read_gap(edit @strides, edit decoder)
  if number >= head.span { fail :malformed }

  var stem = head_bytes(@shape, number, head.size)
  read_digits(@shape, edit decoder, edit stem, length)
  stem
}

fn Head.read_gap(self, edit strides: Number, edit decoder: Decoder) -> Int fails Damaged {
  proved require @span > 0

  claim never panics
  claim decoder.bytes == old decoder.bytes
  claim if succeeds { 0 <= result < @span + @stride }
  claim every written: Size {
    if written < @span {
      coded = @gap_coded(old strides, (old decoder).interval(), written)
      if coded.interval.holds(decoder.bytes) {
        succeeds
          and result == written
          and strides == coded.model
          and decoder.interval() == coded.interval
      }
    }
  }

  strides.read(edit decoder, 0, (@span - 1) / @stride) * @stride + decoder.below(@stride)
}

// Undoes `head_number`.
fn head_bytes(shape: Shape, number: Size, size: Size) -> List<u8> {
  proved require size <= shape.size()

  claim never panics
  claim result.size == size and shape.fits(result)
  claim every stem: [u8] {
    if size <= stem.size and shape.fits(stem) and number_of(shape, stem, size) == number {
      result == stem[..size]
    }
  }

  var bytes = List.filled(size, u8(0)), rest = number
  for at in reverse 0..size {
    invariant every stem: [u8] {
      if size <= stem.size and shape.fits(stem) and number_of(shape, stem, size) == number {
        rest == number_of(shape, stem, at) and bytes[at..] == stem[at..size]
      }
    }

    bytes[at] = shape.byte(at, rest % shape.radix(at))
    rest /= shape.radix(at)
  }

  bytes
}

// Extends the stem to `length` bytes.
fn read_digits(shape: Shape, edit decoder: Decoder, edit stem: List<u8>, length: Size)
    fails Damaged {
  proved require stem.size <= length <= shape.size(), shape.fits(stem)

  claim never panics
  claim decoder.bytes == old decoder.bytes
  claim if succeeds { shape.fits(stem) }
  claim every written: [u8] {
    if written.size == length and shape.fits(written) and written.starts_with(old stem) {
      coded = digits_coded(shape, (old decoder).interval(), written, old stem.size)
      if coded.holds(decoder.bytes) { succeeds and stem == written and decoder.interval() == coded }
    }
  }

  stem.reserve(length - stem.size)
  for at in stem.size..length {
    invariant stem.size == at and shape.fits(stem) and decoder.bytes == old decoder.bytes
    invariant every written: [u8] {
      if written.size == length and shape.fits(written) and written.starts_with(old stem) {
        coded = digits_coded(shape, (old decoder).interval(), written, old stem.size)
        if coded.holds(decoder.bytes) {
          stem == written[..at] and digits_coded(shape, decoder.interval(), written, at) == coded
        }
      }
    }

    stem.push(shape.byte(at, decoder.below(shape.radix(at))))
  }
}
