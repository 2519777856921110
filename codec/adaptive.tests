test next_threshold {
  0, 100  => 1
  1, 100  => 2
  5, 100  => 8
  64, 100 => 96
  96, 100 => 100
  96, 99  => 98
}

test "numbers come back, whatever their bounds" (draws: List<(Count, Count, Count)>) {
  cases = draws.map(((a, b, c)) => [a, b, c].sorted())
  var encoder = Encoder.new(), writer = Number.new()
  for case in cases { writer.write(edit encoder, case[1], case[0], case[2]) }
  bytes = encoder.finish()

  var decoder = Decoder.new(bytes), reader = Number.new()
  for case in cases {
    expect reader.read(edit decoder, case[0], case[2]) == case[1]
  }

  expect decoder.is_at_end()
}

test "a number that keeps coming up is nearly free" {
  var encoder = Encoder.new(), lengths = Number.new()
  for _ in 0..10_000 { lengths.write(edit encoder, 20, 0, 100) }
  expect encoder.finish().size <= 10
}

test "a flag still codes either answer after its weights have been halved" {
  usual = each(false, true)
  answers = List.filled(100_000, usual) + [not usual, usual]
  var encoder = Encoder.new(), writer = Flag.new()
  for answer in answers { writer.write(edit encoder, answer) }
  bytes = encoder.finish()
  expect bytes.size <= 4

  var decoder = Decoder.new(bytes), reader = Flag.new()
  expect answers.all(answer => reader.read(edit decoder) == answer)
}

test "a flag's weights are halved just when the format says" {
  var flag = Flag { no: 65_533, yes: 9 }
  flag.learn(false)
  expect flag == Flag { no: 65_535, yes: 9 }
  flag.learn(true)
  expect flag == Flag { no: 32_768, yes: 7 }
}
