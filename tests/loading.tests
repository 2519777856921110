// README.md's example of loading, which is examples/load.stet.

import orderless { BatchSize, Entry, OwnedEntry, Reader, TooManyBytes, TooManyItems }
import ../codec/samples { Piece }
import ../examples/load { Rows, load }
import ./helpers {
  all_entries, any_size, each_sample, each_sample_from, form_of, no_limit, once, packed_each_way,
  three_items, with_bit_flipped,
}

type FakeRows { kept: List<OwnedEntry> = [] }

FakeRows is Rows {
  fn insert(edit self, batch: [OwnedEntry]) { @kept.extend(batch) }
}

with Rows = FakeRows {}

test "every entry of whole bytes is kept" {
  expect orderless.encode_tight(["c", "a", "bbbb"]) == three_items
  load(three_items, max_items: 3, max_bytes: 6)
  expect Rows.kept == [once("a"), once("bbbb"), once("c")]
}

test "nothing is kept if a byte is missing" {
  expect load(three_items[..9], max_items: 3, max_bytes: 6) fails :truncated
  expect Rows.kept == []
}

test "nothing is kept if there's an extra byte" {
  expect load(three_items + [0], max_items: 3, max_bytes: 6) fails :trailing_bytes
  expect Rows.kept == []
}

test "nothing is kept if the last entry goes over the limit" {
  expect load(three_items, max_items: 3, max_bytes: 5) fails TooManyBytes { max_bytes: 5 }
  expect Rows.kept == []
}

test "a change that reading can't notice is kept" {
  load(three_items[..9] + ['g'], max_items: 3, max_bytes: 6)
  expect Rows.kept == [once("a"), once("bbbb"), once("g")]
}

test "a batch has 1,000 entries unless a size is given" {
  keys = samples.user_keys(2500)
  load(packed_each_way(keys.map(item => Entry { item })), max_items: 2500, max_bytes: 21_390)
  expect Rows.insert.calls.map(call => call.args.batch.size) == [1000, 1000, 500]
  expect Rows.kept == keys.sorted().map(key => once(key))
}

test "there's no insert if there are too many items" {
  keys = samples.user_keys(2500)
  packed = packed_each_way(keys.map(item => Entry { item }))
  expect load(packed, max_items: 2499, max_bytes: 21_390) fails TooManyItems { .. }
  expect Rows.insert never called
}

test "there's no insert for a bag of no items" {
  load([0], max_items: 2500, max_bytes: 21_390)
  expect Rows.insert never called
}

// Expects loading to keep all that a Reader returns, or if that fails, to fail and keep nothing.
fn expect_all_or_nothing(packed: [u8], max_items: Int, max_bytes: Size, batch_size: BatchSize) {
  var rows = FakeRows {}
  entries: List<OwnedEntry>? = Reader.new(packed, max_items, max_bytes).list() catch _ { none }
  with Rows = edit rows {
    expect (load(packed, max_items, max_bytes, batch_size) succeeds) == (entries is not none)
  }

  expect rows.kept == (entries else [])
}

type Change = unchanged | cut(Size) | extended(u8) | flipped(Size)

test "any bytes, under any limits, are kept whole or not at all" (
  words: List<List<Piece>>,
  change: Change,
  max_items: u8?,
  max_bytes: u8?,
  batch_size: BatchSize,
) {
  var packed = each_sample_from(words)
  match change {
    :unchanged => {}
    :cut(size) => packed.truncate(size % packed.size)
    :extended(byte) => packed.push(byte)
    :flipped(bit) => packed = with_bit_flipped(packed, bit)
  }

  item_limit = if max_items is some(limit) { Int(limit) } else { no_limit }
  byte_limit = if max_bytes is some(limit) { Int(limit) } else { any_size }
  expect_all_or_nothing(packed, item_limit, byte_limit, batch_size)
}

test "each form is kept whole or not at all, wherever it's cut or changed, or the limit falls" {
  packed = each_sample()
  for at in 0..packed.size {
    expect_all_or_nothing(with_bit_flipped(packed, 8 * at), no_limit, any_size, batch_size: 2)
    expect_all_or_nothing(packed[..at], no_limit, any_size, batch_size: 2)
  }

  expect_all_or_nothing(packed + [0], no_limit, any_size, batch_size: 2)

  own_size = all_entries(packed).sum(entry => entry.item.size)
  for max_bytes in 0..=own_size {
    expect_all_or_nothing(packed, no_limit, max_bytes, batch_size: 2)
  }
}

test "UUIDs that were never packed aren't kept, though a reader returns them before it fails" {
  uuids = samples.text_uuids(1000)
  intact = orderless.encode_tight(uuids)
  expect form_of(intact) == :tight
  packed = with_bit_flipped(intact, 8 * (intact.size / 2))

  var reader = Reader.new(packed, max_items: 1000, max_bytes: 36_000)
  expect reader.next_batch(1000).any(entry => not uuids.has(entry.item))
  expect load(packed, max_items: 1000, max_bytes: 36_000, batch_size: 100) fails :malformed
  expect Rows.kept == []
}

const readme: [u8] = embed "../README.md"
const example: [u8] = embed "../examples/load.stet"

// The function `load`, without its proof or any spacing.
fn code_of_load(file: [u8]) -> Text {
  from_name = file.utf8_lossy().cut_text("pub fn load").1 else panic("there's no `load`")
  lines = from_name.cut_text("\n}").0.lines()
  code = lines.filter(line => line.words().first() is not some("claim" | "spec" | "invariant"))
  code.join("").replace(" ", "")
}

test "README.md shows the code that's proved and tested" {
  expect code_of_load(readme) == code_of_load(example)
}
