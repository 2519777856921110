import ./samples

fn shape_of(stems: [List<u8>]) -> Shape { Shape.of(stems.map(stem => stem[..])) }

fn Shape.radixes(self) -> List<Int> { List.filled_by(@size(), at => @radix(at)) }

test "each position has the values of the stems that reach it" {
  shape = shape_of(List.filled_by(100, i => concat(["#{i}"])) + ["", "#12x"])
  expect shape.radixes() == [1, 10, 10, 256]
  expect shape.digit(1, '7') == 7 and shape.byte(1, 7) == '7'
}

test "every byte of a stem is a digit that stands for it" (stems: List<List<u8>>) {
  shape = shape_of(stems + stems + stems)
  for stem in stems {
    for at, byte in stem {
      expect shape.digit(at, byte) < shape.radix(at)
      expect shape.byte(at, shape.digit(at, byte)) == byte
    }
  }
}

test "a start that two stems share is listed" {
  expect shape_of(["abc", "abx"]).radixes() == [1, 1, 256]
}

test "random bytes are left open" {
  stems = samples.random_items(each(1, 3, 30, 300, 3000), 20)
  expect shape_of(stems).radixes() == List.filled(20, 256)
}

test "even one missing value is worth leaving out of enough stems" {
  values = List.filled_by(255, i => u8(i + 1))
  expect is_worth_listing(values, 100_000) and not is_worth_listing(values, 10_000)
}

// Returns how many bytes the shape took.
fn expect_round_trip(positions: [List<u8>]) -> Size {
  var shape = Shape.empty(), encoder = Encoder.new()
  for values in positions { shape.add_position(values) }
  shape.write(edit encoder)
  bytes = encoder.finish()

  var decoder = Decoder.new(bytes)
  expect Shape.read(edit decoder, positions.size, max_values: shape.values.size) == shape
  expect decoder.is_at_end()
  bytes.size
}

test "any shape comes back" (positions: List<Set<u8>>) {
  _ = expect_round_trip(positions.map(values => copy values.keys().sorted().first_items(255)))
}

test "the longest lists come back" {
  first = each(0, 1)
  _ = expect_round_trip([List.filled_by(255, i => u8(first + i))])
}

test "a shared byte costs a byte, and an open position almost nothing" {
  positions = samples.random_items(1000, 1) + List.filled(10_000, List<u8>())
  expect expect_round_trip(positions) <= 1010
}

test "a list that goes on past 255 is refused" {
  var encoder = Encoder.new(), count = Number.new()
  count.write(edit encoder, 2, 0, 255)
  for _ in 0..10 { encoder.put_below(255, 256) }
  bytes = encoder.finish()

  var decoder = Decoder.new(bytes)
  expect Shape.read(edit decoder, 1, max_values: 255) fails :malformed
}
