// The tight form, which describes a bag's different items by their shape.
//
// It has a Summary, the ending that all the items share, and then a part that's range coded. That
// has the shape of the stems, and then each stem with how often its item is repeated. The stems are
// in the order of their items, which isn't always their own: `12_` sorts before `1_`.

import leb128
import ./adaptive { Number }
import ./bag { Bag, Count, Entry, OwnedEntry }
import ./range_coder { Decoder, Encoder }
import ./shape { Shape }
import ./stems { Stems }
import ./wire { Damaged, Input }

// `repeats` counts each item's copies after its first. The lengths are those of the stems.
type Summary { distinct: Size, repeats: Count, shortest: Size, longest: Size }
  where distinct > 0 and shortest <= longest

fn Summary.write(self, edit out: List<u8>) {
  leb128.put(edit out, u64(@distinct))
  leb128.put(edit out, u64(@shortest))
  leb128.put(edit out, u64(@longest))
}

fn Summary.read(edit input: Input, total: Count) -> Summary fails Damaged {
  distinct = input.varint_up_to(min(total, Size.largest()))
  shortest = input.varint_up_to(Size.largest())
  longest = input.varint_up_to(Size.largest())
  if distinct == 0 or shortest > longest { fail :malformed }
  Summary { distinct, repeats: total - distinct, shortest, longest }
}

// What a writer and a reader both know as they go through the entries.
type Walk { stems: Stems, repeats: Number, entries_left: Size, repeats_left: Count }

fn Walk.new(summary: Summary, take shape: Shape) -> Walk {
  Walk {
    stems: Stems.new(shape, summary.distinct, summary.shortest),
    repeats: Number.new(),
    entries_left: summary.distinct,
    repeats_left: summary.repeats,
  }
}

// The last entry has all the repeats that are left.
fn Walk.min_repeats(self) -> Count {
  if @entries_left == 1 { @repeats_left } else { 0 }
}

// The longest ending that all the items have.
fn shared_ending(entries: [Entry]) -> [u8] {
  require entries.size > 0

  var ending = entries[0].item
  for entry in entries {
    item = entry.item
    var size = 0
    while size < min(item.size, ending.size)
        and item[item.size - 1 - size] == ending[ending.size - 1 - size] {
      size += 1
    }

    ending = ending[ending.size - size..]
  }

  ending
}

pub fn write(edit out: List<u8>, bag: Bag) {
  require bag.total > 0

  ending = shared_ending(bag.entries)
  all_stems = bag.entries.map(entry => entry.item[..entry.item.size - ending.size])
  shape = Shape.of(all_stems)
  summary = Summary {
    distinct: bag.entries.size,
    repeats: bag.total - bag.entries.size,
    shortest: all_stems.map(stem => stem.size).min() else never,
    longest: shape.size(),
  }

  var encoder = Encoder.new()
  shape.write(edit encoder)

  var walk = Walk.new(summary, shape), previous: [u8] = []
  for at, stem in all_stems {
    walk.write(edit encoder, previous, stem, bag.entries[at].count - 1)
    previous = stem
  }

  summary.write(edit out)
  wire.put_length_prefixed(edit out, ending)
  wire.put_length_prefixed(edit out, encoder.finish())
}

fn Walk.write(edit self, edit encoder: Encoder, previous: [u8], stem: [u8], repeats: Count) {
  @stems.write(edit encoder, previous, stem)
  @repeats.write(edit encoder, repeats, @min_repeats(), @repeats_left)
  @entries_left -= 1
  @repeats_left -= repeats
}

// Returns the next stem, and its item's repeats.
fn Walk.read(edit self, edit decoder: Decoder, previous: [u8]) -> (List<u8>, Count) fails Damaged {
  stem = @stems.read(edit decoder, previous)
  repeats = @repeats.read(edit decoder, @min_repeats(), @repeats_left)
  @entries_left -= 1
  @repeats_left -= repeats
  (stem, repeats)
}

// `latest` is the last item that was returned, and `after` is what follows the coded bytes.
pub type Reader { walk: Walk, decoder: Decoder, ending: [u8], latest: List<u8>?, after: Input }

// Whether the next item has to sort after this one.
pub spec fn Reader.is_past(self, item: [u8]) -> Bool { @latest is some(latest) and latest == item }

// A position takes a coded byte, in the shape if it lists values and otherwise in the longest stem,
// unless it's one of these.
const max_open_positions_in_a_head = 7

pub fn Reader.new(take input: Input, total: Count) -> Reader fails Damaged {
  summary = Summary.read(edit input, total)
  ending = input.length_prefixed()
  coded = input.length_prefixed()

  // Without this, a few bytes could claim a shape, or an item, that takes gigabytes.
  if summary.longest > coded.size + max_open_positions_in_a_head { fail :malformed }

  var decoder = Decoder.new(coded)
  shape = Shape.read(edit decoder, summary.longest)
  Reader { walk: Walk.new(summary, shape), decoder, ending, latest: none, after: input }
}

pub fn Reader.next(edit self) -> OwnedEntry? fails Damaged {
  if @walk.entries_left == 0 {
    if not @decoder.is_at_end() { fail :malformed }
    @after.expect_end()
    return none
  }

  previous: [u8] = if @latest is some(latest) { latest[..latest.size - @ending.size] } else { [] }
  (stem, repeats) = @walk.read(edit @decoder, previous)
  item = stem + @ending
  if @latest is some(latest) and item <= latest { fail :malformed }
  @latest = item
  OwnedEntry { item, count: repeats + 1 }
}
