test "a gap that goes past the last head is refused" {
  // One stem of one open position has a span of 256, and a stride of 64.
  var encoder = Encoder.new(), strides = Number.new()
  strides.write(edit encoder, 1, 0, 3)
  encoder.put_below(36, 64)
  bytes = encoder.finish()

  var decoder = Decoder.new(bytes), reader = Stems.new(Shape.of(["b"]), count: 1, shortest: 1)
  if each(false, true) {
    expect reader.read(edit decoder, [155]) == [255]
  } else {
    expect reader.read(edit decoder, [156]) fails :malformed
  }
}
