// Measures packing two long items each way, for README.md's warning. It exits with 1 if a size
// differs from what that gives, or the memory is a quarter more.

import orderless
import random
import ./measuring { peak_memory }

const length = 20_000_000

// `megabytes` is the memory that packing takes, beyond the items.
table Case        | are_alike: Bool | is_tight: Bool | size: Int  | megabytes: Int {
  unrelated       | false           | false          | 40_000_009 | 80
  unrelated_tight | false           | true           | 40_000_009 | 405
  alike           | true            | false          | 40_000_009 | 80
  alike_tight     | true            | true           | 20_000_174 | 425
}

fn main() -> u8 {
  measuring.check_each_apart(Case.all.size, number => check(Case.all[number]))
}

fn check(case: Case) -> Bool {
  var items: List<List<u8>> = [
    random_item(seed: 1),
    random_item(seed: if case.are_alike { 1 } else { 2 }),
  ]
  items[1][length - 1] ^= 1

  memory_before = peak_memory()
  started = Clock.monotonic()
  packed = if case.is_tight { orderless.encode_tight(items) } else { orderless.encode(items) }
  ms = (Clock.monotonic() - started).ms()
  megabytes = (peak_memory() - memory_before) / 1_000_000

  Console.print("{case.name}: {packed.size.with_commas()} bytes, {ms} ms, {megabytes} MB")
  packed.size == case.size and megabytes <= case.megabytes * 5 / 4
}

fn random_item(seed: u64) -> List<u8> {
  var rng = random.new(seed)
  List.filled_by(length, _ => u8(rng.below(256)))
}
