// Codes a shape. Each position has how many values it lists, the first of those, and the steps up
// to the others.

part of shape

// A count's odds depend on whether the position before listed no values, one or several. So a long
// run of shared bytes costs just those bytes, and a run of open positions is nearly free.
type Listing { counts: List<Number>, steps: Number } where counts.size == 3

fn Listing.new() -> Listing {
  Listing { counts: List.filled(3, Number.new()), steps: Number.new() }
}

inline fn Shape.count_context(self, at: Size) -> Size {
  require at <= @size()

  if at == 0 { 0 } else { min(@listed(at - 1).size, 2) }
}

pub fn Shape.write(self, edit encoder: Encoder) {
  var listing = Listing.new()
  for at in 0..@size() { listing.write(edit encoder, @count_context(at), @listed(at)) }
}

fn Listing.write(edit self, edit encoder: Encoder, context: Size, values: [u8]) {
  @counts[context].write(edit encoder, values.size, 0, 255)
  if values.is_empty() { return }

  encoder.put_bits(values[0], 8)
  for i in 1..values.size {
    @steps.write(edit encoder, values[i] - values[i - 1], 1, 255 - values[i - 1])
  }
}

pub fn Shape.read(edit decoder: Decoder, size: Size) -> Shape fails Damaged {
  var shape = Shape.empty(), listing = Listing.new()
  for at in 0..size {
    shape.add_position(listing.read(edit decoder, shape.count_context(at)))
  }

  shape
}

fn Listing.read(edit self, edit decoder: Decoder, context: Size) -> List<u8> fails Damaged {
  count = @counts[context].read(edit decoder, 0, 255)
  if count == 0 { return [] }

  var values: List<u8> = [u8(decoder.bits(8))]
  for i in 1..count {
    below = values[i - 1]
    if below == 255 { fail :malformed }
    values.push(below + u8(@steps.read(edit decoder, 1, 255 - below)))
  }

  values
}
