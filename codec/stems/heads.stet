// A head's digits as one number, and why the gaps between those are never negative.

part of stems

spec fn span_of(shape: Shape, size: Int) -> Int {
  require 0 <= size <= shape.size()

  claim result >= 1

  if size == 0 { 1 } else { span_of(shape, size - 1) * shape.radix(size - 1) }
}

spec fn number_of(shape: Shape, stem: [u8], size: Int) -> Int {
  require 0 <= size <= shape.size(), shape.fits(stem)

  claim 0 <= result < span_of(shape, size)

  if size == 0 { return 0 }
  at = size - 1
  digit = if at < stem.size { shape.digit(at, stem[at]) } else { 0 }
  number_of(shape, stem, at) * shape.radix(at) + digit
}

proof fn spans_grow(shape: Shape, fewer: Int, more: Int) {
  require 0 <= fewer <= more <= shape.size()

  claim span_of(shape, fewer) <= span_of(shape, more)

  if fewer < more { spans_grow(shape, fewer, more - 1) }
}

proof fn heads_keep_order(shape: Shape, previous: [u8], stem: [u8], size: Int) {
  require shape.fits(previous), shape.fits(stem), may_follow(previous, stem), 0 <= size <= stem.size

  spec shared = min(size, previous.size)
  claim number_of(shape, previous, size) <= number_of(shape, stem, size)
  claim number_of(shape, previous, size) < number_of(shape, stem, size)
    or previous[..shared] == stem[..shared]

  if size > 0 {
    at = size - 1
    heads_keep_order(shape, previous, stem, at)
  }
}

proof fn heads_hold_few_bits(shape: Shape, size: Int) {
  require 0 <= size <= shape.size(), span_of(shape, size) <= Size.largest()

  claim shape.least_bits(size) <= max_head_bits
  claim 1 << shape.least_bits(size) <= span_of(shape, size)

  if size > 0 { heads_hold_few_bits(shape, size - 1) }
}
