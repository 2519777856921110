// The tree form, which describes a bag's different items by how they divide at each bit.
//
// It has two parts. The first, which follows its length, is range coded. It has a Summary, and then
// the branches, depth first and left before right:
//
//   several items  whether one ends here, if one could. If none does, how many have a 0 bit next
//   a lone item    its length, and the rest of the byte that the branch is in
//
// Each item is followed by how often it's repeated. The second part has the tails, which are the
// remaining whole bytes of the lone items, as they are.

part tree/branches, tree/order, tree/form

import leb128
import ./adaptive { Flag, Number }
import ./bag { Bag, Count, Entry, OwnedEntry, after_first, is_canonical, is_first }
import ./bits { agree, bit, bit_at, is_path_to }
import ./range_coder { Decoder, Encoder, Interval }
import ./repeats { Repeats }
import ./splits { Splits }
import ./summary { Summary }
import ./wire { Damaged, Input, is_cut_from, missing_from }

// The items that share their first `depth` bits. None of them is shorter than `min_length` bytes.
type Branch { size: Size, depth: Count, last_bit: Bool, min_length: Count }
  where size > 0 and min_length <= Size.largest() + 1 and depth <= 8 * min_length

fn Branch.can_end_an_item(self) -> Bool { @depth == 8 * @min_length }

type BitCount = Int where 0 <= it <= 8

fn Branch.bits_left_in_byte(self) -> BitCount { (8 - @depth % 8) % 8 }

// Each length has its own odds that an item ends there, until the long ones share the last.
const end_contexts = 64

fn Branch.end_context(self) -> Size { min(@min_length, end_contexts - 1) }

// What a writer and a reader both know as they go through the tree.
type Walk {
  longest: Size,
  pending: List<Branch>,
  splits: Splits,
  ends: [Flag; end_contexts],
  lengths: Number,
  repeats: Repeats,
}

spec fn Walk.remaining(self) -> Int { @pending.sum(branch => branch.size) + @repeats.left }

// How many more splits and ends the next branch can have before it passes the longest length.
spec fn steps_to_longest(pending: [Branch], longest: Int) -> Int {
  branch = pending.last() else return 0
  max(9 * (longest + 1) - branch.depth - branch.min_length, 0)
}

fn Walk.new(summary: Summary) -> Walk {
  Walk {
    longest: summary.longest,
    pending: [
      Branch { size: summary.distinct, depth: 0, last_bit: false, min_length: summary.shortest },
    ],
    splits: Splits.new(),
    ends: [Flag.new(); end_contexts],
    lengths: Number.new(),
    repeats: Repeats.new(summary.repeats),
  }
}

// Queues the items that are longer than the branch's depth.
fn Walk.pass_end(edit self, branch: Branch, has_ended: Bool) {
  @pending.push(Branch {
    ..branch,
    size: branch.size - Int(has_ended),
    min_length: branch.min_length + 1,
  })
}

inline fn Walk.divide(edit self, branch: Branch, left: Size) {
  proved require left <= branch.size, not branch.can_end_an_item()

  claim @pending == old @pending + branch.halves(left)

  depth = branch.depth + 1
  if left < branch.size {
    @pending.push(Branch { ..branch, size: branch.size - left, depth, last_bit: true })
  }

  if left > 0 {
    @pending.push(Branch { ..branch, size: left, depth, last_bit: false })
  }
}

fn write_summary(summary: Summary, edit encoder: Encoder, total: Count) {
  proved require summary.repeats < total, encoder.interval() == Interval.whole()

  claim never panics
  claim encoder.interval() == summary_interval(summary, total)

  Summary { repeats, shortest, longest, .. } = summary
  var number = Number.new()
  number.write(edit encoder, repeats, 0, total - 1)
  number.write(edit encoder, shortest, 0, Size.largest())
  number.write(edit encoder, longest - shortest, 0, Size.largest() - shortest)
}

// A split takes at least a bit. It adds at most one branch and two places for an item to end, so a
// coded byte can't tell more items apart than this, as `true_bags_are_within_the_limit` proves.
const max_items_per_coded_byte = 32

fn read_summary(edit decoder: Decoder, total: Count, coded_size: Size) -> Summary fails Damaged {
  proved require decoder.interval() == Interval.whole()

  claim decoder.bytes == old decoder.bytes
  claim every written: Summary {
    if written.distinct + written.repeats == total
        and written.distinct <= max_items_per_coded_byte * coded_size
        and summary_interval(written, total).holds(decoder.bytes) {
      succeeds and result == written and decoder.interval() == summary_interval(written, total)
    }
  }

  if total == 0 { fail :malformed }

  var number = Number.new()
  repeats = number.read(edit decoder, 0, total - 1)
  shortest = number.read(edit decoder, 0, Size.largest())
  longest = shortest + number.read(edit decoder, 0, Size.largest() - shortest)

  // Without this, a few bytes could ask for the odds of a split that take gigabytes to work out.
  if total - repeats > max_items_per_coded_byte * coded_size { fail :malformed }
  Summary { distinct: total - repeats, repeats, shortest, longest }
}

pub fn write(edit out: List<u8>, bag: Bag) {
  require bag.total > 0

  claim never panics
  claim terminates
  claim out.starts_with(old out) and is_form_of(out[old out.size..], bag)

  summary = Summary.of(bag, ending_size: 0)
  var writer = Writer { walk: Walk.new(summary), encoder: Encoder.new(), tails: [] }
  write_summary(summary, edit writer.encoder, bag.total)
  for at in 0..bag.entries.size {
    spec whole = start_of(bag).rest_coded(bag.entries)
    spec rest = writer.progress().rest_coded(bag.entries[at..])

    invariant writer.progress().is_before(bag.entries[at..])
    invariant rest.interval == whole.interval and writer.tails + rest.tails == whole.tails

    writer.write_first(bag.entries[at..])
  }

  Writer { encoder, tails, .. } = take writer
  wire.put_length_prefixed(edit out, encoder.finish())
  out.extend(tails)
}

type Writer { walk: Walk, encoder: Encoder, tails: List<u8> }

spec fn Writer.progress(self) -> Progress { @walk.progress(@encoder.interval()) }

// Writes the first of the entries that are left, and the branches on the way to it.
fn Writer.write_first(edit self, entries: [Entry]) {
  proved require entries.size > 0, @progress().is_before(entries)

  spec step = (old self).progress().entry_step(entries)
  claim never panics
  claim @progress() == step.progress and @tails == old @tails + step.tail

  @write_item(entries)
  @walk.repeats.write(edit @encoder, entries[0].count - 1, is_last: @walk.pending.is_empty())
}

fn Writer.write_item(edit self, entries: [Entry]) {
  proved require entries.size > 0, is_ready(@walk.pending, entries, @walk.longest)

  spec step = (old self).progress().item_step(entries)
  claim never panics
  claim @progress() == step.progress and @tails == old @tails + step.tail

  item = entries[0].item
  while @walk.pending.pop() is some(branch) {
    decreases steps_to_longest(@walk.pending, @walk.longest)
    invariant covers(@walk.pending, entries, @walk.longest)
    invariant @progress().item_step(entries) == step and @tails == old @tails

    proof pushed(@walk.pending, branch, entries, @walk.longest)
    if branch.size == 1 {
      @write_lone_item(branch, item)
      return
    }

    if branch.can_end_an_item() {
      proof end_keeps_cover(@walk.pending, branch, entries, @walk.longest)
      has_ended = item.size == branch.min_length
      @walk.ends[branch.end_context()].write(edit @encoder, has_ended)
      @walk.pass_end(branch, has_ended)
      if has_ended { return }
    } else {
      proof split_keeps_cover(@walk.pending, branch, entries, @walk.longest)
      proof ones_come_last(branch, entries, @walk.longest)
      left = entries[..branch.size].partition_point(entry => not bit_at(entry.item, branch.depth))
      prove left == branch.left_size(entries)
      @walk.splits.write(edit @encoder, branch.size, left)
      @walk.divide(branch, left)
    }
  }
}

fn Writer.write_lone_item(edit self, branch: Branch, item: [u8]) {
  proved require branch.min_length <= item.size <= @walk.longest

  spec step = (old self).progress().lone_item_step(branch, item)
  claim never panics
  claim @progress() == step.progress and @tails == old @tails + step.tail

  @walk.lengths.write(edit @encoder, item.size, branch.min_length, @walk.longest)
  bit_count = branch.bits_left_in_byte()
  if bit_count > 0 {
    @encoder.put_below(Int(item[branch.depth / 8]) % (1 << bit_count), 1 << bit_count)
  }

  @tails.extend(item[branch.depth.ceil_div(8)..])
}

// `item` holds the latest item, whose first bits the next one shares.
pub type Reader { walk: Walk, decoder: Decoder, tails: Input, item: List<u8> }

pub spec fn Reader.remaining(self) -> Int { @walk.remaining() }

// Whether there's an item left for any repeats that are left, and the branches are in order.
pub spec fn Reader.is_consistent(self) -> Bool {
  (@walk.repeats.left == 0 or not @walk.pending.is_empty()) and @is_in_order()
}

spec fn Reader.progress(self) -> Progress { @walk.progress(@decoder.interval()) }

// How many bytes have been cut from the end of what `write` wrote for these entries, or none if the
// bytes that are left aren't a start of that. Once it has opened, only the tails can be short.
pub spec fn Reader.missing_bytes(self, entries: [Entry]) -> Int? {
  opaque

  claim if result is some(missing) { missing >= 0 and (entries.size > 0 or missing == 0) }

  if not @progress().is_before(entries) { return none }
  rest = @progress().rest_coded(entries)
  is_written = leads_to(@item, @walk.pending, entries) and rest.interval.ends_as(@decoder.bytes)
  if is_written { missing_from(@tails.rest, rest.tails) } else { none }
}

// Whether the bytes that are left begin with what the Writer wrote in `step`, or end inside it.
spec fn Reader.is_before(self, step: Step) -> Bool {
  step.progress.interval.holds(@decoder.bytes)
    and (@tails.rest.starts_with(step.tail) or @ends_inside(step))
}

spec fn Reader.ends_inside(self, step: Step) -> Bool { is_cut_from(@tails.rest, step.tail) }

// The same, for the first of these entries' items.
spec fn Reader.is_before_item(self, entries: [Entry]) -> Bool {
  entries.size > 0
    and is_ready(@walk.pending, entries, @walk.longest)
    and leads_to(@item, @walk.pending, entries)
    and @is_before(@progress().item_step(entries))
}

// Whether reading has taken `before` part of the way to that item.
spec fn Reader.is_nearer(self, before: Reader, entries: [Entry]) -> Bool {
  require before.is_before_item(entries)

  @is_before_item(entries)
    and @progress().item_step(entries) == before.progress().item_step(entries)
}

// Whether reading has taken `before` through `step`, and found `item`.
spec fn Reader.has_taken(self, before: Reader, step: Step, item: [u8]) -> Bool {
  @progress() == step.progress and before.tails.rest == step.tail + @tails.rest and @item == item
}

pub fn Reader.new(take input: Input, total: Count) -> Reader fails Damaged {
  claim never panics
  claim if succeeds { result.remaining() == total and result.is_consistent() }
  claim every bag: Bag {
    every whole: [u8] {
      if bag.total == total
          and is_form_of(whole, bag)
          and missing_from(old input.rest, whole) is some(missing) {
        if succeeds {
          result.missing_bytes(bag.entries) == missing
        } else {
          fails :truncated and missing > 0
        }
      }
    }
  }

  prove every bag: Bag {
    if bag.total > 0 {
      bag.entries.size
        <= max_items_per_coded_byte * (start_of(bag).rest_coded(bag.entries).interval.size + 1)
    }
  } by {
    true_bags_are_within_the_limit(bag)
  }

  coded = input.length_prefixed()
  var decoder = Decoder.new(coded)
  summary = read_summary(edit decoder, total, coded.size)
  Reader { walk: Walk.new(summary), decoder, tails: input, item: [] }
}

pub fn Reader.next(edit self) -> OwnedEntry? fails Damaged {
  proved require @remaining() <= Int.max_value()

  claim never panics
  claim if succeeds and (old self).is_consistent() {
    @is_consistent() and (result is none) == ((old self).remaining() == 0)
  }

  claim if succeeds {
    if result is some(entry) {
      entry.count > 0 and 0 <= @remaining() and @remaining() == (old self).remaining() - entry.count
    } else {
      @remaining() == (old self).remaining()
    }
  }

  // What was written comes back, unless its bytes were cut short and have run out.
  claim every entries: [Entry] {
    if (old self).missing_bytes(entries) is some(missing) {
      if succeeds {
        is_first(result, entries) and @missing_bytes(after_first(entries)) == missing
      } else {
        fails :truncated and missing > 0
      }
    }
  }

  claim if succeeds and (old self).is_consistent() and result is some(entry) {
    @is_past(entry.item) and every previous: [u8] {
      if (old self).is_past(previous) { previous < entry.item }
    }
  }

  if @walk.pending.is_empty() {
    if not @decoder.is_at_end() { fail :malformed }
    @tails.expect_end()
    return none
  }

  prove every entries: [Entry] {
    if @missing_bytes(entries) is not none { @is_before_item(entries) }
  }

  @read_item()
  prove every previous: [u8] {
    if (old self).is_consistent() and (old self).is_past(previous) { previous < @item }
  } by {
    next_sorts_later(old self, previous, @item)
  }

  repeats = @walk.repeats.read(edit @decoder, is_last: @walk.pending.is_empty())
  prove every entries: [Entry] {
    if (old self).missing_bytes(entries) is not none {
      repeats + 1 == entries[0].count
        and @has_taken(old self, (old self).progress().entry_step(entries), entries[0].item)
    }
  }

  prove every entries: [Entry] {
    if (old self).missing_bytes(entries) is some(missing) {
      @missing_bytes(entries[1..]) == missing
    }
  }

  OwnedEntry { item: @item, count: repeats + 1 }
}

fn Reader.read_item(edit self) fails Damaged {
  require not @walk.pending.is_empty()

  claim never panics
  claim if succeeds { @remaining() == (old self).remaining() - 1 }
  claim if succeeds { (old self).admits(@item) }
  claim if succeeds and (old self).is_in_order() { @is_in_order() and @is_past(@item) }
  claim @decoder.bytes == old @decoder.bytes
  claim every entries: [Entry] {
    if (old self).is_before_item(entries) {
      step = (old self).progress().item_step(entries)
      if succeeds {
        @has_taken(old self, step, entries[0].item)
      } else {
        fails :truncated and (old self).ends_inside(step)
      }
    }
  }

  loop {
    decreases steps_to_longest(@walk.pending, @walk.longest)
    invariant every item: [u8] {
      if @admits(item) { (old self).admits(item) }
    }

    invariant every entries: [Entry] {
      if (old self).is_before_item(entries) { @is_nearer(old self, entries) }
    }

    if @read_branch() { return }
  }
}

// Returns whether the next branch finished an item.
inline fn Reader.read_branch(edit self) -> Bool fails Damaged {
  proved require not @walk.pending.is_empty()

  claim never panics
  claim @decoder.bytes == old @decoder.bytes
  claim if succeeds { @remaining() == (old self).remaining() - Int(result) }
  claim if succeeds and result { (old self).admits(@item) }
  claim if succeeds and not result {
    every item: [u8] {
      if @admits(item) { (old self).admits(item) }
    }
  }

  claim if succeeds and (old self).is_in_order() {
    @is_in_order() and (not result or @is_past(@item))
  }

  claim if succeeds and not result {
    not @walk.pending.is_empty()
      and @tails.rest == old @tails.rest
      and steps_to_longest(@walk.pending, @walk.longest)
        < steps_to_longest(old @walk.pending, old @walk.longest)
  }

  claim every entries: [Entry] {
    if (old self).is_before_item(entries) {
      step = (old self).progress().item_step(entries)
      if succeeds {
        if result {
          @has_taken(old self, step, entries[0].item)
        } else {
          @is_nearer(old self, entries)
        }
      } else {
        fails :truncated and (old self).ends_inside(step)
      }
    }
  }

  branch = @walk.pending.pop() else never

  // If the Writer wrote these bytes, the steps below follow it through the same branch.
  spec popped = @progress()
  prove every entries: [Entry] {
    if (old self).is_before_item(entries) {
      branch.describes(entries, @walk.longest)
        and popped.goes_on_to((old self).progress().item_step(entries), branch, entries)
    }
  } by {
    first_branch((old self).progress(), popped, branch, entries)
  }

  if branch.min_length > @walk.longest { fail :malformed }
  @enter(branch)
  prove every entries: [Entry] {
    if (old self).is_before_item(entries) { is_path_to(@item, entries[0].item, branch.depth) }
  }

  if branch.size == 1 {
    @read_lone_item(branch)
    return true
  }

  if branch.can_end_an_item() {
    has_ended = @walk.ends[branch.end_context()].read(edit @decoder)
    @walk.pass_end(branch, has_ended)
    prove every entries: [Entry] {
      if (old self).is_before_item(entries) {
        has_ended == (entries[0].item.size == branch.min_length)
          and @progress() == popped.after_end(branch, has_ended)
      }
    }

    prove every entries: [Entry] {
      if (old self).is_before_item(entries) and has_ended { @item == entries[0].item }
    } by {
      bits.path_bytes(@item, entries[0].item, branch.depth)
    }

    return has_ended
  }

  left = @walk.splits.read(edit @decoder, branch.size)
  @walk.divide(branch, left)
  prove every entries: [Entry] {
    if (old self).is_before_item(entries) {
      left == branch.left_size(entries) and @progress() == popped.after_split(branch, left)
    }
  }

  false
}

// Makes `item` the bits that lead to the branch, padded with zeros to a whole byte.
inline fn Reader.enter(edit self, branch: Branch) {
  claim never panics
  claim @item.size == branch.depth.ceil_div(8)
  claim agree(@item, old @item, branch.depth - 1)
  claim branch.depth == 0 or bit(@item, branch.depth - 1) == branch.last_bit
  claim every at in branch.depth..8 * @item.size { not bit(@item, at) }

  size = branch.depth.ceil_div(8)
  @item.truncate(size)
  @item.grow_to(size, 0)
  if size == 0 { return }

  last_bit = u8(1) << branch.bits_left_in_byte()
  earlier_bits = @item[size - 1] & ~(last_bit | (last_bit - 1))
  @item[size - 1] = if branch.last_bit { earlier_bits | last_bit } else { earlier_bits }
}

fn Reader.read_lone_item(edit self, branch: Branch) fails Damaged {
  proved require branch.min_length <= @walk.longest, @item.size == branch.depth.ceil_div(8)

  claim never panics
  claim @decoder.bytes == old @decoder.bytes
  claim if succeeds {
    @item.size >= branch.min_length and agree(@item, old @item, branch.depth)
  }

  claim every item: [u8] {
    if branch.min_length <= item.size <= old @walk.longest
        and is_path_to(old @item, item, branch.depth) {
      step = (old self).progress().lone_item_step(branch, item)
      if (old self).is_before(step) {
        if succeeds {
          @has_taken(old self, step, item)
        } else {
          fails :truncated and (old self).ends_inside(step)
        }
      }
    }
  }

  prove every item: [u8] {
    if branch.min_length <= item.size and is_path_to(@item, item, branch.depth) {
      i = branch.depth / 8
      @item[..i] == item[..i]
        and if branch.depth % 8 > 0 {
          @item[i] | u8(Int(item[i]) % (1 << branch.bits_left_in_byte())) == item[i]
        }
    }
  } by {
    bits.path_bytes(@item, item, branch.depth)
  }

  length = @walk.lengths.read(edit @decoder, branch.min_length, @walk.longest)
  bit_count = branch.bits_left_in_byte()
  if bit_count > 0 {
    @item[branch.depth / 8] |= u8(@decoder.below(1 << bit_count))
  }

  @item.extend(@tails.bytes(u64(length - @item.size)))
}
