// Times several kinds of large bag, and exits with 1 unless each comes back as it went in.

import orderless
import random

const count = 1_000_000

fn main() -> u8 {
  var rng = random.new(1)
  shared_prefix = random_bytes(edit rng, 1_000_000)
  came_back = [
    measure("8-byte ids", List.filled_by(count, _ => random_bytes(edit rng, 8))),
    measure("16-byte ids", List.filled_by(count, _ => random_bytes(edit rng, 16))),
    measure("32-byte hashes", List.filled_by(count, _ => random_bytes(edit rng, 32))),
    measure("0 to 40 bytes", List.filled_by(count, i => random_bytes(edit rng, i % 41))),
    measure("2 bytes, repeated", List.filled_by(count, _ => random_bytes(edit rng, 2))),
    measure("numbered keys", List.filled_by(count, i => concat(["user:{i}"]))),
    measure("100 kB blobs", List.filled_by(1000, _ => random_bytes(edit rng, 100_000))),
    measure("a shared 1 MB prefix", List.filled_by(100, i => shared_prefix + [u8(i)])),
  ]

  if came_back.has(false) { 1 } else { 0 }
}

fn random_bytes(edit rng: random.Rng, length: Size) -> List<u8> {
  List.filled_by(length, _ => u8(rng.below(256)))
}

// Prints a line of sizes and times, and returns whether the items came back.
fn measure(name: Str, items: [List<u8>]) -> Bool {
  started = Clock.monotonic()
  packed = orderless.encode(items)
  encoded = Clock.monotonic()
  restored = orderless.decode(packed, max_items: items.size)
  decoded = Clock.monotonic()

  came_back = restored == items.sorted()
  sizes = "{items.sum(item => item.size).with_commas()} -> {packed.size.with_commas()} bytes"
  times = "encode {(encoded - started).ms()} ms, decode {(decoded - encoded).ms()} ms"
  Console.print("{name}: {sizes}, {times}{if came_back { "" } else { ", WRONG ITEMS" }}")
  came_back
}
