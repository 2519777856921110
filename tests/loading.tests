// README.md's example of loading, which is examples/load.stet.

import orderless { OwnedEntry, TooManyBytes }
import ../examples/load { Rows, load }

type FakeRows { kept: List<OwnedEntry> = [] }

FakeRows is Rows {
  fn insert(edit self, batch: [OwnedEntry]) { @kept.extend(batch) }
}

with Rows = FakeRows {}

// What tight packing gives for c, a and bbbb.
const three_items: List<u8> = [6, 1, 'a', 4, 'b', 'b', 'b', 'b', 1, 'c']

fn once(item: [u8]) -> OwnedEntry { OwnedEntry { item, count: 1 } }

test "every entry of whole bytes is kept" {
  expect orderless.encode_tight(["c", "a", "bbbb"]) == three_items
  load(three_items, max_items: 3, max_bytes: 6)
  expect Rows.kept == [once("a"), once("bbbb"), once("c")]
}

test "nothing is kept if a byte is missing" {
  expect load(three_items[..9], max_items: 3, max_bytes: 6) fails :truncated
  expect Rows.kept == []
}

test "nothing is kept if there's an extra byte" {
  expect load(three_items + [0], max_items: 3, max_bytes: 6) fails :trailing_bytes
  expect Rows.kept == []
}

test "nothing is kept if the last entry goes over the limit" {
  expect load(three_items, max_items: 3, max_bytes: 5) fails TooManyBytes { max_bytes: 5 }
  expect Rows.kept == []
}

test "a change that reading can't notice is kept" {
  load(three_items[..9] + ['g'], max_items: 3, max_bytes: 6)
  expect Rows.kept == [once("a"), once("bbbb"), once("g")]
}
