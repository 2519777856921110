// Packs random identifiers, URLs and a bag of words, reads each back, and shows batches and both
// limits.

import orderless

fn main() {
  ids = List.filled_by(10_000, _ => Random.bytes(8))
  packed_ids = orderless.encode(ids)
  restored = orderless.decode(packed_ids, max_items: 10_000, max_bytes: 80_000)
  Console.print("{restored.size} ids: {8 * ids.size} bytes end to end, {packed_ids.size} packed")

  // These have a shape, so tight packing does far better. It's read in just the same way.
  urls = List.filled_by(10_000, _ => concat([
    "https://example.org/users/{Random.below(10_000_000)}/profile.json",
  ]))
  ordinary = orderless.encode(urls)
  tight = orderless.encode_tight(urls)
  sorted_urls = orderless.decode(tight, max_items: 10_000, max_bytes: 500_000)
  Console.print("{sorted_urls.size} URLs: {ordinary.size} bytes packed, {tight.size} tightly")

  // Entries borrow their items, so the words aren't copied.
  words = "to be or not to be".words().map(word => orderless.Entry { item: word })
  packed_words = orderless.encode_counts(words)
  for entry in orderless.Reader.new(packed_words, max_items: 100, max_bytes: 1000) {
    Console.print("{entry.count} x {entry.item.utf8_lossy()}")
  }

  // Only an empty batch ends the loop, since a failure may follow a short one. To store the
  // batches, follow load.stet instead, which keeps nothing if reading fails.
  var id_reader = orderless.Reader.new(packed_ids, max_items: 10_000, max_bytes: 80_000)
  loop {
    batch = id_reader.next_batch(4096)
    if batch.is_empty() { break }
    Console.print("a batch of {batch.size} ids, with {id_reader.remaining} to come")
  }

  _ = orderless.decode(packed_ids, max_items: 100, max_bytes: 800) catch refusal {
    Console.print("refused: {refusal}")
  }

  // A Reader returns the entries that fit before it fails.
  var reader = orderless.Reader.new(packed_words, max_items: 100, max_bytes: 5)
  {
    while reader.next() is some(entry) { Console.print("{entry.item.utf8_lossy()} fits") }
  } catch refusal {
    Console.print("refused with {reader.remaining} words to come: {refusal}")
  }
}
