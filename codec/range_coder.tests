fn encoded(shares: [Share]) -> List<u8> {
  var encoder = Encoder.new()
  for share in shares { encoder.put(share) }
  encoder.finish()
}

fn expect_round_trip(shares: [Share]) {
  bytes = encoded(shares)
  var decoder = Decoder.new(bytes)
  for share in shares {
    expect share.start <= decoder.peek(share.total) < share.start + share.size
    decoder.consume(share)
  }

  expect decoder.is_at_end()
}

fn byte_share(byte: u8) -> Share { Share { start: byte, size: 1, total: 256 } }

test "equally likely bytes are written as they are" {
  expect encoded([byte_share(0xab), byte_share(0xff), byte_share(1)]) == [0xab, 0xff, 1]
}

test "symbols come back, and cost what their shares say" (draws: List<(u32, u32, u32)>) {
  shares = draws.map(((a, b, c)) => {
    cuts = [Int(a), Int(b), Int(c)].sorted()
    Share { start: cuts[0], size: cuts[1] - cuts[0] + 1, total: cuts[2] + 1 }
  })

  expect_round_trip(shares)

  var bits = 0.0
  for share in shares { bits += (F64(share.total) / F64(share.size)).log2() }
  expect F64(encoded(shares).size) <= bits / 8.0 + 1.01
}

test "a carry runs back through many bytes" {
  // The middle half keeps the interval just around 1/2, until the last symbol takes one side.
  middle = List.filled(200, Share { start: 1, size: 2, total: 4 })
  below = middle + [byte_share(0)]
  above = middle + [byte_share(255)]
  expect encoded(below).starts_with([0x7f, 0xff, 0xff, 0xff])
  expect encoded(above).starts_with([0x80, 0, 0, 0])
  expect_round_trip(below)
  expect_round_trip(above)
}

test "the decoder stops where its bytes do" {
  expect Decoder.new([]) fails :malformed

  var decoder = Decoder.new("a")
  expect decoder.below(256) == 'a'
  expect decoder.below(2) fails :malformed
}

test "a point that rounding left to no symbol is refused" {
  expect Decoder.new([u8(0xff); 7]).peek(3) fails :malformed
}
