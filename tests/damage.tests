// Bytes that were extended, changed or made up.

import leb128
import orderless { Reader }
import sim
import ../codec/samples { Piece }
import ./helpers {
  any_size, each_sample, each_sample_from, no_limit, read_until_failure, with_bit_flipped,
}

// All that a reader allocates is at least the most that it holds, which README.md limits.
fn expect_little_memory(packed: [u8]) {
  allocated = sim.bytes_allocated(() => {
    _ = Reader.new(packed, no_limit, max_bytes: 0).list() catch _ {}
  })

  expect allocated <= 800 * packed.size + 100_000
}

fn expect_refusal_or_sorted_bag(packed: [u8]) {
  expect_little_memory(packed)
  (entries, has_failed) = read_until_failure(packed)
  for i in 1..entries.size { expect entries[i - 1].item < entries[i].item }
  expect entries.all(entry => entry.count > 0)
  if not has_failed {
    expect entries.sum(entry => entry.count) == Reader.new(packed, no_limit, any_size).remaining
  }
}

test "an extra byte is refused" (words: List<List<Piece>>, extra: u8) {
  packed = each_sample_from(words)
  expect orderless.decode(packed + [extra], no_limit, any_size) fails :trailing_bytes
}

test "any flipped bit is refused, or gives a sorted bag" {
  packed = each_sample()
  for bit in 0..8 * packed.size { expect_refusal_or_sorted_bag(with_bit_flipped(packed, bit)) }
}

test "a made-up tree is refused, or gives a sorted bag" (
  header: u64,
  coded: List<u8>,
  tails: List<u8>,
) {
  var packed = List<u8>()
  leb128.put(edit packed, header | 1)
  leb128.put(edit packed, u64(coded.size))
  expect_refusal_or_sorted_bag(packed + coded + tails)
}

test "a made-up tight form is refused, or gives a sorted bag" (
  distinct: u16,
  repeats: u32,
  lengths: [u8; 2],
  ending: List<u8>,
  coded: List<u8>,
) {
  // Most lengths that are longer than this would be refused before any coded byte was read.
  bounds = lengths.map(length => Int(length) % (coded.size + 9)).sorted()
  var packed: List<u8> = [1]
  for number in [Int(distinct) + repeats, distinct, bounds[0], bounds[1], ending.size] {
    leb128.put(edit packed, u64(number))
  }

  packed.extend(ending)
  leb128.put(edit packed, u64(coded.size))
  expect_refusal_or_sorted_bag(packed + coded)
}

test "a tight form can't claim more items than an Int holds" {
  var packed: List<u8> = [1]
  leb128.put(edit packed, 1 << 63)
  expect orderless.decode(packed, no_limit, any_size) fails :malformed
}
