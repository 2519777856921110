// Loads packed bytes into a store. README.md shows this without its proof.

import orderless { BatchSize, Count, OwnedEntry, Reader }

// Stands for your database. Each entry has an `item` and its `count`.
pub port Rows {
  insert(batch: [OwnedEntry])
}

// Verify your own checksum of `packed` first, since changed bytes may read without a failure.
pub fn load(packed: [u8], max_items: Count, max_bytes: Size, batch_size: BatchSize = 1000) {
  claim if fails { Rows.insert never called }

  // Wrong entries may come before a failure, so read to the end once before keeping any.
  var trial = Reader.new(packed, max_items, max_bytes)
  spec start = trial
  while not trial.next_batch(batch_size).is_empty() {
    invariant if reaches_end(trial, batch_size) { reaches_end(start, batch_size) }
  }

  var reader = Reader.new(packed, max_items, max_bytes)
  loop {
    invariant reaches_end(reader, batch_size)

    batch = reader.next_batch(batch_size)
    if batch.is_empty() { break }
    Rows.insert(batch)
  }
}

// Whether reading batches of this size would come to an empty one, with no failure.
spec fn reaches_end(reader: Reader, size: BatchSize) -> Bool {
  decreases reader.remaining

  (batch, rest) = after_batch(reader, size) else return false
  batch.is_empty() or reaches_end(rest, size)
}

// The next batch and the reader that it leaves, or none if reading it fails.
fn after_batch(reader: Reader, size: BatchSize) -> (List<OwnedEntry>, Reader)? {
  claim if result is some((batch, rest)) { batch.is_empty() or rest.remaining < reader.remaining }

  var rest = copy reader
  batch = rest.next_batch(size) catch _ { return none }
  (batch, rest)
}
