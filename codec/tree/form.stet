// What the tree form of a bag is. The Writer is proved to write this, and the Reader to undo it.

part of tree

// A Walk, with the interval that the coder has reached.
spec data Progress {
  longest: Size,
  pending: List<Branch>,
  splits: Splits,
  ends: List<Flag>,
  lengths: Number,
  repeats: Repeats,
  interval: Interval,
} where ends.size == end_contexts

spec fn Walk.progress(self, interval: Interval) -> Progress {
  Progress {
    longest: @longest,
    pending: @pending,
    splits: @splits,
    ends: @ends,
    lengths: @lengths,
    repeats: @repeats,
    interval,
  }
}

// Whether these are the entries that are left.
spec fn Progress.is_before(self, entries: [Entry]) -> Bool {
  is_ready(@pending, entries, @longest) and @repeats.left == entries.sum(entry => entry.count - 1)
}

// A split takes at least a bit, and turns one place for an item into at most four. So this never
// falls, and it rises with each item.
spec fn Progress.items_paid_for(self) -> Int {
  3 * @interval.bits_spent() - items_without_a_split(@pending)
}

// Where a walk is after an item or an entry, and the bytes that it added to the tails.
spec data Step { progress: Progress, tail: List<u8> }

// Goes through the branches on the way to the first item.
spec fn Progress.item_step(self, entries: [Entry]) -> Step {
  opaque

  require entries.size > 0, is_ready(@pending, entries, @longest)
  decreases steps_to_longest(@pending, @longest)

  claim result.progress.longest == @longest and result.progress.repeats.left == @repeats.left
  claim covers(result.progress.pending, entries[1..], @longest)
  claim leads_to(entries[0].item, result.progress.pending, entries[1..])
  claim result.progress.interval.is_within(@interval)
  claim result.progress.items_paid_for() > @items_paid_for()

  item = entries[0].item
  branch = @pending[@pending.size - 1]
  others = @pending[..@pending.size - 1]
  prove @pending == others + [branch]
  proof pushed(others, branch, entries, @longest)
  popped = Progress { ..self, pending: others }
  if branch.size == 1 { return popped.lone_item_step(branch, item) }

  if branch.can_end_an_item() {
    proof end_keeps_cover(others, branch, entries, @longest)
    has_ended = item.size == branch.min_length
    passed = popped.after_end(branch, has_ended)
    if has_ended { Step { progress: passed, tail: [] } } else { passed.item_step(entries) }
  } else {
    proof split_keeps_cover(others, branch, entries, @longest)
    popped.after_split(branch, branch.left_size(entries)).item_step(entries)
  }
}

spec fn Progress.after_end(self, branch: Branch, has_ended: Bool) -> Progress {
  require branch.size > 1, branch.min_length <= @longest

  coded = @ends[branch.end_context()].coded(@interval, has_ended)
  Progress {
    ..self,
    pending: @pending + [branch.past_end(has_ended)],
    ends: @ends.with_item_at(branch.end_context(), coded.model),
    interval: coded.interval,
  }
}

spec fn Progress.after_split(self, branch: Branch, left: Size) -> Progress {
  require left <= branch.size, not branch.can_end_an_item()

  coded = @splits.coded(@interval, branch.size, left)
  Progress {
    ..self,
    pending: @pending + branch.halves(left),
    splits: coded.model,
    interval: coded.interval,
  }
}

spec fn Progress.lone_item_step(self, branch: Branch, item: [u8]) -> Step {
  require branch.min_length <= item.size <= @longest

  claim result.progress.interval.is_within(@interval)

  coded = @lengths.coded(@interval, item.size, branch.min_length, @longest)
  bit_count = branch.bits_left_in_byte()
  interval = if bit_count > 0 {
    coded.interval.after_below(Int(item[branch.depth / 8]) % (1 << bit_count), 1 << bit_count)
  } else {
    coded.interval
  }

  Step {
    progress: Progress { ..self, lengths: coded.model, interval },
    tail: item[branch.depth.ceil_div(8)..],
  }
}

// The first item, and then its repeats.
spec fn Progress.entry_step(self, entries: [Entry]) -> Step {
  opaque

  require entries.size > 0, @is_before(entries)

  claim result.progress.is_before(entries[1..])
  claim leads_to(entries[0].item, result.progress.pending, entries[1..])
  claim result.progress.interval.is_within(@interval)
  claim result.progress.items_paid_for() > @items_paid_for()

  step = @item_step(entries)
  Step { ..step, progress: step.progress.after_repeats(entries[0].count - 1) }
}

spec fn Progress.after_repeats(self, repeats: Count) -> Progress {
  require @repeats.can_code(repeats, is_last: @pending.is_empty())

  coded = @repeats.coded(@interval, repeats, is_last: @pending.is_empty())
  Progress { ..self, repeats: coded.model, interval: coded.interval }
}

// The interval after the last entry, and the tails that are still to come.
spec data CodedRest { interval: Interval, tails: List<u8> }

spec fn Progress.rest_coded(self, entries: [Entry]) -> CodedRest {
  opaque

  require @is_before(entries)
  decreases entries.size

  claim result.interval.is_within(@interval)
  claim 3 * result.interval.bits_spent() >= @items_paid_for() + entries.size

  if entries.is_empty() { return CodedRest { interval: @interval, tails: [] } }
  step = @entry_step(entries)
  rest = step.progress.rest_coded(entries[1..])
  CodedRest { ..rest, tails: step.tail + rest.tails }
}

spec fn summary_interval(summary: Summary, total: Count) -> Interval {
  require total > 0

  Summary { repeats, shortest, longest, .. } = summary
  first = Number.new().coded(Interval.whole(), repeats, 0, total - 1)
  second = first.model.coded(first.interval, shortest, 0, Size.largest())
  second.model.coded(second.interval, longest - shortest, 0, Size.largest() - shortest).interval
}

// Where a walk is once the summary has been coded.
spec fn start_of(bag: Bag) -> Progress {
  require bag.total > 0

  claim result.is_before(bag.entries)

  summary = Summary.of(bag, ending_size: 0)
  Walk.new(summary).progress(summary_interval(summary, bag.total))
}

pub spec fn form_size(bag: Bag) -> Int {
  opaque

  require bag.total > 0

  whole = start_of(bag).rest_coded(bag.entries)
  coded_size = whole.interval.size + 1
  leb128.encoding(coded_size).size + coded_size + whole.tails.size
}

// Whether `bytes` are the tree form of the bag: a length, that many coded bytes, and the tails.
pub spec fn is_form_of(bytes: [u8], bag: Bag) -> Bool {
  opaque

  claim if result { bag.total > 0 and bytes.size == form_size(bag) }

  if bag.total == 0 { return false }
  whole = start_of(bag).rest_coded(bag.entries)
  coded_size = whole.interval.size + 1
  length = leb128.encoding(coded_size)
  if bytes.size < length.size + coded_size { return false }
  coded = bytes[length.size..length.size + coded_size]
  bytes == length + coded + whole.tails and whole.interval.holds(coded)
}

// The reader's limit on how many items a coded byte tells apart never refuses a true bag.
proof fn true_bags_are_within_the_limit(bag: Bag) {
  require bag.total > 0

  spec coded_size = start_of(bag).rest_coded(bag.entries).interval.size + 1
  claim bag.entries.size <= max_items_per_coded_byte * coded_size
}

// Whether `step` is what comes of taking `branch` next.
spec fn Progress.goes_on_to(self, step: Step, branch: Branch, entries: [Entry]) -> Bool {
  require branch.describes(entries, @longest)

  item = entries[0].item
  if branch.size == 1 { return step == @lone_item_step(branch, item) }
  if branch.can_end_an_item() and item.size == branch.min_length {
    return step == Step { progress: @after_end(branch, true), tail: [] }
  }

  next = if branch.can_end_an_item() {
    @after_end(branch, false)
  } else {
    @after_split(branch, branch.left_size(entries))
  }

  is_ready(next.pending, entries, @longest) and step == next.item_step(entries)
}

proof fn first_branch(progress: Progress, popped: Progress, branch: Branch, entries: [Entry]) {
  require progress == Progress { ..popped, pending: popped.pending + [branch] }
  require entries.size > 0, is_ready(progress.pending, entries, progress.longest)

  claim branch.describes(entries, progress.longest)
    and popped.goes_on_to(progress.item_step(entries), branch, entries)

  unfold progress.item_step(entries)
  if not branch.can_end_an_item() {
    split_keeps_cover(popped.pending, branch, entries, popped.longest)
  } else if branch.size > 1 {
    end_keeps_cover(popped.pending, branch, entries, popped.longest)
  }
}
