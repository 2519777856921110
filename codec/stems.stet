// Codes stems that have a shape, each after the one before.
//
// A stem's first few digits are its head, and make one number. Only the gap from the head before is
// coded, and that's where the order is saved: among n stems, a gap takes about log2(n / e) fewer
// bits than a head would, and n of those add up to log2(n!). The other digits are coded as they
// are.

import ./adaptive { Number }
import ./range_coder { Decoder, Encoder, Total }
import ./shape { Shape }
import ./wire { Damaged }

// `count` is how many stems there are in all.
pub type Stems { shape: Shape, count: Size, shortest: Size, lengths: Number, strides: Number }
  where count > 0 and shortest <= shape.size()

pub fn Stems.new(take shape: Shape, count: Size, shortest: Size) -> Stems {
  require count > 0, shortest <= shape.size()

  Stems { shape, count, shortest, lengths: Number.new(), strides: Number.new() }
}

// A head's `size` digits make a number below `span`. A gap is coded as a number of strides, whose
// odds are learned, and what's left over, whose values are all about as likely.
type Head { size: Size, span: Size, stride: Total }

// With this many heads for each stem, few stems share one, and only those pay for their order.
const heads_per_stem = 256
const strides_per_stem = 4

// One more digit leaves a span within a Size.
const widest_open_span = 1 << 48

fn Stems.head(self, length: Size) -> Head {
  require length <= @shape.size()

  var size = 0, span = 1
  while size < length and span / heads_per_stem < @count and span < widest_open_span {
    span *= @shape.radix(size)
    size += 1
  }

  Head { size, span, stride: max(span / (strides_per_stem * @count), 1) }
}

// The number that a stem's first `size` digits make, with zeros for any that it lacks.
fn head_number(shape: Shape, stem: [u8], size: Size) -> Size {
  var number = 0
  for at in 0..size {
    number = number * shape.radix(at) + if at < stem.size { shape.digit(at, stem[at]) } else { 0 }
  }

  number
}

// If one stem extends the other, it's the items' ending that decides which comes first.
pub spec fn may_follow(previous: [u8], stem: [u8]) -> Bool {
  previous < stem or previous.starts_with(stem)
}

pub spec fn Stems.fits(self, stem: [u8]) -> Bool { stem.size >= @shortest and @shape.fits(stem) }

pub fn Stems.write(edit self, edit encoder: Encoder, previous: [u8], stem: [u8]) {
  proved require @fits(stem), @shape.fits(previous), may_follow(previous, stem)

  @lengths.write(edit encoder, stem.size, @shortest, @shape.size())

  head = @head(stem.size)
  gap = head_number(@shape, stem, head.size) - head_number(@shape, previous, head.size)
  @strides.write(edit encoder, gap / head.stride, 0, (head.span - 1) / head.stride)
  encoder.put_below(gap % head.stride, head.stride)

  for at in head.size..stem.size {
    encoder.put_below(@shape.digit(at, stem[at]), @shape.radix(at))
  }
}

pub fn Stems.read(edit self, edit decoder: Decoder, previous: [u8]) -> List<u8> fails Damaged {
  length = @lengths.read(edit decoder, @shortest, @shape.size())

  head = @head(length)
  strides = @strides.read(edit decoder, 0, (head.span - 1) / head.stride)
  gap = strides * head.stride + decoder.below(head.stride)
  var number = head_number(@shape, previous, head.size) + gap
  if number >= head.span { fail :malformed }

  var stem = List.filled(length, u8(0))
  for at in reverse 0..head.size {
    stem[at] = @shape.byte(at, number % @shape.radix(at))
    number /= @shape.radix(at)
  }

  for at in head.size..length { stem[at] = @shape.byte(at, decoder.below(@shape.radix(at))) }
  stem
}
