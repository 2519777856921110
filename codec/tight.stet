// The tight form, which describes a bag's different items by their shape.
//
// It has a Summary, the ending that all the items share, and then a part that's range coded. That
// has the shape of the stems, and then each stem with how often its item is repeated. The stems are
// in the order of their items, which isn't always their own: `12_` sorts before `1_`.

part tight/form

import leb128
import ./adaptive { Coded, Number }
import ./bag { Bag, Count, Entry, OwnedEntry, after_first, is_canonical, is_first }
import ./range_coder { Decoder, Encoder, Interval }
import ./repeats { Repeats }
import ./shape { Shape }
import ./stems { Stems, max_head_bits, may_follow }
import ./summary { Summary }
import ./wire { Damaged, Input, is_cut_from }

fn write_summary(summary: Summary, edit out: List<u8>) {
  claim out == old out + summary_bytes(summary)

  leb128.put(edit out, u64(summary.distinct))
  leb128.put(edit out, u64(summary.shortest))
  leb128.put(edit out, u64(summary.longest))
}

fn read_summary(edit input: Input, total: Count) -> Summary fails Damaged {
  claim if succeeds { result.distinct + result.repeats == total }
  claim every written: Summary {
    if written.distinct + written.repeats == total
        and (old input.rest).starts_with(summary_bytes(written)) {
      succeeds and result == written and old input.rest == summary_bytes(written) + input.rest
    }
  }

  claim every written: Summary {
    if written.distinct + written.repeats == total
        and is_cut_from(old input.rest, summary_bytes(written)) {
      fails :truncated
    }
  }

  distinct = input.varint_up_to(min(total, Size.largest()))
  shortest = input.varint_up_to(Size.largest())
  longest = input.varint_up_to(Size.largest())
  if distinct == 0 or shortest > longest { fail :malformed }
  Summary { distinct, repeats: total - distinct, shortest, longest }
}

// What a writer and a reader both know as they go through the entries.
type Walk { stems: Stems, repeats: Repeats, entries_left: Size }

spec fn Walk.remaining(self) -> Int { @entries_left + @repeats.left }

// Whether there's an entry left for any repeats that are left.
spec fn Walk.is_consistent(self) -> Bool { @entries_left > 0 or @repeats.left == 0 }

fn Walk.new(summary: Summary, take shape: Shape) -> Walk {
  require summary.longest == shape.size()

  Walk {
    stems: Stems.new(shape, summary.distinct, summary.shortest),
    repeats: Repeats.new(summary.repeats),
    entries_left: summary.distinct,
  }
}

// The longest ending that all the items have.
fn shared_ending(entries: [Entry]) -> [u8] {
  require entries.size > 0

  claim never panics
  claim every entry in entries { entry.item.ends_with(result) }

  var ending = entries[0].item
  for entry in entries {
    ending = ending[ending.size - shared_ending_size(ending, entry.item)..]
  }

  ending
}

fn shared_ending_size(a: [u8], b: [u8]) -> Size {
  claim result <= min(a.size, b.size) and a[a.size - result..] == b[b.size - result..]

  var size = 0
  while size < min(a.size, b.size) and a[a.size - 1 - size] == b[b.size - 1 - size] { size += 1 }
  size
}

inline fn stem_of(item: [u8], ending_size: Size) -> [u8] {
  require ending_size <= item.size

  item[..item.size - ending_size]
}

// All that's written before the first entry.
type Layout { summary: Summary, ending: [u8], shape: Shape }

fn Layout.of(bag: Bag) -> Layout {
  require bag.total > 0

  claim never panics
  claim result.describes(bag)

  ending = shared_ending(bag.entries)
  shape = Shape.of(bag.entries.map(entry => stem_of(entry.item, ending.size)))
  Layout { summary: Summary.of(bag, ending.size), ending, shape }
}

pub fn write(edit out: List<u8>, bag: Bag) {
  require bag.total > 0

  claim never panics
  claim terminates
  claim out.starts_with(old out) and is_form_of(out[old out.size..], bag)

  layout = Layout.of(bag)
  write_summary(layout.summary, edit out)
  wire.put_length_prefixed(edit out, layout.ending)
  wire.put_length_prefixed(edit out, layout.coded_bytes(bag))
}

fn Layout.coded_bytes(self, bag: Bag) -> List<u8> {
  proved require @describes(bag)

  claim never panics
  claim @interval(bag).ends_as(result)

  var encoder = Encoder.new()
  @shape.write(edit encoder)

  var walk = Walk.new(@summary, @shape), previous: [u8] = []
  for at, entry in bag.entries {
    // Coding the entries that are left would finish the bag's interval.
    invariant walk.is_before(previous, bag.entries[at..], @ending)
    invariant walk.rest_coded(encoder.interval(), previous, bag.entries[at..], @ending)
      == @interval(bag)

    proof first_entry(walk, encoder.interval(), previous, bag.entries[at..], @ending)
    stem = stem_of(entry.item, @ending.size)
    walk.write(edit encoder, previous, stem, entry.count - 1)
    previous = stem
  }

  encoder.finish()
}

fn Walk.write(edit self, edit encoder: Encoder, previous: [u8], stem: [u8], repeats: Count) {
  proved require @can_code(previous, stem, repeats)

  spec coded = (old self).coded((old encoder).interval(), previous, stem, repeats)
  claim never panics
  claim self == coded.model and encoder.interval() == coded.interval

  @stems.write(edit encoder, previous, stem)
  @repeats.write(edit encoder, repeats, is_last: @entries_left == 1)
  @entries_left -= 1
}

// Returns the next stem, and its item's repeats.
fn Walk.read(edit self, edit decoder: Decoder, previous: [u8]) -> (List<u8>, Count) fails Damaged {
  proved require @entries_left > 0, @stems.shape.fits(previous)

  claim never panics
  claim decoder.bytes == old decoder.bytes and @stems.shape == old @stems.shape
  claim if succeeds {
    @stems.shape.fits(result.0)
      and @remaining() == (old self).remaining() - 1 - result.1
      and @is_consistent()
  }

  claim every written: [u8] {
    every written_repeats: Count {
      if (old self).can_code(previous, written, written_repeats) {
        coded = (old self).coded((old decoder).interval(), previous, written, written_repeats)
        if coded.interval.holds(decoder.bytes) {
          succeeds
            and result.0 == written
            and result.1 == written_repeats
            and self == coded.model
            and decoder.interval() == coded.interval
        }
      }
    }
  }

  stem = @stems.read(edit decoder, previous)
  repeats = @repeats.read(edit decoder, is_last: @entries_left == 1)
  @entries_left -= 1
  (stem, repeats)
}

// `latest` is the last item that was returned, and `after` is what follows the coded bytes.
pub type Reader { walk: Walk, decoder: Decoder, ending: [u8], latest: List<u8>?, after: Input }

pub spec fn Reader.remaining(self) -> Int { @walk.remaining() }

pub spec fn Reader.is_consistent(self) -> Bool {
  @walk.is_consistent()
    and if @latest is some(latest) {
      latest.size >= @ending.size and @walk.stems.shape.fits(stem_of(latest, @ending.size))
    }
}

// Whether the bytes that are left are what `write` wrote for these entries.
pub spec fn Reader.holds(self, entries: [Entry]) -> Bool {
  opaque

  if not @is_consistent() { return false }
  previous = latest_stem(@latest, @ending.size)
  @walk.is_before(previous, entries, @ending)
    and @walk.rest_coded(@decoder.interval(), previous, entries, @ending).ends_as(@decoder.bytes)
    and @after.rest.is_empty()
    and if @latest is some(latest) and entries.size > 0 { latest < entries[0].item }
}

inline fn latest_stem(latest: List<u8>?, ending_size: Size) -> [u8] {
  if latest is some(item) { stem_of(item, ending_size) } else { [] }
}

// Whether the next item has to sort after this one.
pub spec fn Reader.is_past(self, item: [u8]) -> Bool { @latest is some(latest) and latest == item }

pub fn Reader.new(take input: Input, total: Count) -> Reader fails Damaged {
  claim never panics
  claim if succeeds { result.remaining() == total and result.is_consistent() }
  claim every bag: Bag {
    if bag.total == total and is_form_of(old input.rest, bag) {
      succeeds and result.holds(bag.entries)
    }
  }

  claim every bag: Bag {
    every whole: [u8] {
      if bag.total == total and is_form_of(whole, bag) and is_cut_from(old input.rest, whole) {
        fails :truncated
      }
    }
  }

  summary = read_summary(edit input, total)
  (ending, coded) = read_fields(edit input)

  // Without this, a few bytes could claim a shape, or an item, that takes gigabytes. A position
  // that lists values takes a coded byte in the shape, and an open one takes one in the longest
  // stem.
  if summary.longest > coded.size + max_head_bits / 8 { fail :malformed }

  // Values are cheap to list. But where there's a choice of them, each is in some stem, and takes
  // at least a bit of that one's head or of the coded bytes.
  max_values = summary.longest + 8 * coded.size + max_head_bits * summary.distinct

  var decoder = Decoder.new(coded)
  shape = Shape.read(edit decoder, summary.longest, max_values)
  Reader { walk: Walk.new(summary, shape), decoder, ending, latest: none, after: input }
}

// Returns the ending and the coded bytes.
inline fn read_fields(edit input: Input) -> ([u8], [u8]) fails Damaged {
  claim every ending: [u8] {
    every coded: [u8] {
      if old input.rest == fields(ending, coded) {
        succeeds and result.0 == ending and result.1 == coded and input.rest.is_empty()
      }
    }
  }

  claim every ending: [u8] {
    every coded: [u8] {
      if is_cut_from(old input.rest, fields(ending, coded)) { fails :truncated }
    }
  }

  (input.length_prefixed(), input.length_prefixed())
}

pub fn Reader.next(edit self) -> OwnedEntry? fails Damaged {
  proved require @remaining() <= Int.max_value(), @is_consistent()

  claim never panics
  claim if succeeds { @is_consistent() }
  claim if succeeds and result is none { (old self).remaining() == 0 and @remaining() == 0 }
  claim if succeeds and result is some(entry) {
    entry.count > 0 and @remaining() == (old self).remaining() - entry.count
  }

  claim if succeeds and result is some(entry) {
    @is_past(entry.item) and every earlier: [u8] {
      if (old self).is_past(earlier) { earlier < entry.item }
    }
  }

  claim every entries: [Entry] {
    if (old self).holds(entries) {
      succeeds and is_first(result, entries) and @holds(after_first(entries))
    }
  }

  if @walk.entries_left == 0 {
    if not @decoder.is_at_end() { fail :malformed }
    @after.expect_end()
    return none
  }

  previous = latest_stem(@latest, @ending.size)
  prove every entries: [Entry] {
    if @holds(entries) {
      @walk.goes_on(@decoder.interval(), previous, entries, @ending)
    }
  } by {
    first_entry(@walk, @decoder.interval(), previous, entries, @ending)
  }

  (stem, repeats) = @walk.read(edit @decoder, previous)
  item = stem + @ending
  if @latest is some(latest) and item <= latest { fail :malformed }
  @latest = item
  OwnedEntry { item, count: repeats + 1 }
}
