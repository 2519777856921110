// Loads packed bytes into a store, as README.md shows.

import orderless { BatchSize, Count, OwnedEntry, Reader }

// Stands for your database.
pub port Rows {
  insert(batch: [OwnedEntry])
}

pub fn load(packed: [u8], max_items: Count, max_bytes: Size, batch_size: BatchSize = 1000) {
  claim if fails { Rows.insert never called }

  var reader = Reader.new(packed, max_items, max_bytes)
  loop {
    batch = reader.next_batch(batch_size)
    if batch.is_empty() { break }
    Rows.insert(batch)  // Each entry has an `item` and its `count`.
  }
}
