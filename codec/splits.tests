test "small splits have the binomial's exact odds" {
  expect exact_odds[4].weights == [1, 4, 6, 4, 1]
  expect exact_odds[32].weights[16] == 601_080_390
  for size, odds in exact_odds { expect odds.total == 1 << size }
}

fn expect_round_trip(size: Size, lefts: [Int]) {
  var encoder = Encoder.new(), writer = Splits.new()
  for left in lefts { writer.write(edit encoder, size, left) }
  bytes = encoder.finish()

  var decoder = Decoder.new(bytes), reader = Splits.new()
  for left in lefts { expect reader.read(edit decoder, size) == left }
  expect decoder.is_at_end()
}

test "every split of up to 150 items comes back" {
  for size in 0..=150 {
    expect_round_trip(size, List.filled_by(size + 1, left => left))
  }
}

test "huge splits come back, on each side of being lopsided" {
  size = each(1_000_000, 1_000_001, 5_000_000_000)
  edge = least_usual_minority(size)
  expect_round_trip(size, [0, edge - 1, edge, size / 2, size - edge, size - edge + 1, size])
}

test "a usual large split costs what the binomial says" {
  (size, left) = each((33, 16), (33, 25), (100, 50), (100, 35), (10_001, 5_100))
  var ideal_bits = F64(size)
  for i in 0..left { ideal_bits -= (F64(size - i) / F64(i + 1)).log2() }

  var encoder = Encoder.new(), splits = Splits.new()
  for _ in 0..1000 { splits.write(edit encoder, size, left) }
  expect (F64(encoder.finish().size) * 8.0 / 1000.0 - ideal_bits).abs() < 0.02
}
