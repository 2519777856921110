// Times reading a million keys singly and in batches, from a tree and the tight form, and exits
// with 1 unless the batches have the right sizes and entries.

import orderless { BatchSize, OwnedEntry, Reader }

const count = 1_000_000
const own_size = 10_888_890

fn main() -> u8 {
  keys = List.filled_by(count, i => concat(["user:{i}"]))
  expected = keys.sorted().map(item => OwnedEntry { item, count: 1 })
  passed = [
    check("ordinary", orderless.encode(keys), expected),
    check("tight", orderless.encode_tight(keys), expected),
  ]

  if passed.has(false) { 1 } else { 0 }
}

// Prints a line of times, and one for each thing that's wrong.
fn check(name: Str, packed: [u8], expected: [OwnedEntry]) -> Bool {
  started = Clock.monotonic()
  var singly = Reader.new(packed, count, own_size)
  while singly.next() is not none {}

  read_singly = Clock.monotonic()
  var batched = Reader.new(packed, count, own_size)
  while not batched.next_batch(4096).is_empty() {}

  batched_ms = (Clock.monotonic() - read_singly).ms()
  Console.print("{name}: singly {(read_singly - started).ms()} ms, in batches {batched_ms} ms")

  batches = all_batches(packed, 4096)
  are_right = batches.map(batch => batch.size) == List.filled(244, 4096) + [576]
    and batches[0][..3].map(entry => entry.item) == ["user:0", "user:1", "user:10"]
    and batches[244][575].item == "user:999999"
    and batches.flat_map(batch => batch) == expected
  if not are_right { Console.print("  WRONG BATCHES") }

  is_whole = all_batches(packed, Int.max_value()) == [expected]
  if not is_whole { Console.print("  WRONG LARGEST BATCH") }
  are_right and is_whole
}

// The batches before the first empty one.
fn all_batches(packed: [u8], size: BatchSize) -> List<List<OwnedEntry>> {
  var reader = Reader.new(packed, count, own_size), batches = List<List<OwnedEntry>>()
  loop {
    batch = reader.next_batch(size)
    if batch.is_empty() { return batches }
    batches.push(batch)
  }
}
