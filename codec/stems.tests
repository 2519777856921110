import random
import ./samples { Piece }

fn coder_for(stems: [List<u8>]) -> Stems {
  shortest = stems.map(stem => stem.size).min() else 0
  Stems.new(Shape.of(stems.map(stem => stem[..])), stems.size, shortest)
}

// Returns how many bytes the stems took.
fn expect_round_trip(stems: [List<u8>]) -> Size {
  before = [List<u8>()] + stems
  var encoder = Encoder.new(), writer = coder_for(stems)
  for i, stem in stems { writer.write(edit encoder, before[i], stem) }
  bytes = encoder.finish()

  var decoder = Decoder.new(bytes), reader = coder_for(stems)
  for i, stem in stems { expect reader.read(edit decoder, before[i]) == stem }
  expect decoder.is_at_end()
  bytes.size
}

test "sorted stems come back" (stems: List<List<u8>>, words: List<List<Piece>>) {
  _ = expect_round_trip((stems + words.map(word => samples.item(word)) + ["a"]).sorted())
}

test "a stem may follow one that extends it" {
  _ = expect_round_trip(["123", "12", "128", "1", "", "9"])
}

test "random stems cost what their radix says, less their order" {
  radix = each(2, 3, 10, 26, 200, 256)
  var rng = random.new(u64(radix)), bits = 0.0
  stems = List.filled_by(3000, _ => List.filled_by(30, _ => u8(rng.below(radix))))
  for i in 1..=stems.size { bits += 30.0 * F64(radix).log2() - F64(i).log2() }
  expect F64(expect_round_trip(stems.sorted())) <= bits / 8.0 + 20.0
}

test "a gap that goes past the last head is refused" {
  var encoder = Encoder.new(), writer = coder_for(["b"])
  writer.write(edit encoder, "", "b")
  bytes = encoder.finish()

  var decoder = Decoder.new(bytes), reader = coder_for(["b"])
  expect reader.read(edit decoder, [u8(256 - Int('b'))]) fails :malformed
}
