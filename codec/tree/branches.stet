// How a walk's pending branches stand for the entries that it hasn't reached yet.

part of tree

// Whether the branch is true of the first `size` entries.
spec fn Branch.describes(self, entries: [Entry], longest: Int) -> Bool {
  @size <= entries.size
    and (@depth == 0 or bit(entries[0].item, @depth - 1) == @last_bit)
    and (every i in 0..@size {
      @min_length <= entries[i].item.size <= longest
        and agree(entries[0].item, entries[i].item, @depth)
    })
}

// Whether the branches, from the last back, divide up the entries.
spec fn covers(pending: [Branch], entries: [Entry], longest: Int) -> Bool {
  opaque

  claim if result { pending.is_empty() == entries.is_empty() }

  branch = pending.last() else return entries.is_empty()
  others = pending[..pending.size - 1]
  branch.describes(entries, longest)
    and covers(others, entries[branch.size..], longest)
    and leads_to(entries[branch.size - 1].item, others, entries[branch.size..])
}

// A branch only holds its last bit, so a reader has to get the others from the item before.
spec fn leads_to(previous: [u8], pending: [Branch], entries: [Entry]) -> Bool {
  pending.is_empty()
    or entries.is_empty()
    or agree(previous, entries[0].item, pending[pending.size - 1].depth - 1)
}

// Whether the entries are a bag's, or the last of those, and the branches cover them.
spec fn is_ready(pending: [Branch], entries: [Entry], longest: Int) -> Bool {
  is_canonical(entries) and covers(pending, entries, longest)
}

// How many items the branches could give without another split: each has a last one, and some can
// end one where they are.
spec fn items_without_a_split(pending: [Branch]) -> Int {
  pending.sum(branch => 1 + Int(branch.can_end_an_item()))
}

// How many of the branch's items have a 0 next.
spec fn Branch.left_size(self, entries: [Entry]) -> Size {
  opaque

  require @size <= entries.size

  claim result <= @size
  claim every i in 0..result { not bit(entries[i].item, @depth) }
  claim result == @size or bit(entries[result].item, @depth)

  entries[..@size].find_where(entry => bit(entry.item, @depth)) else @size
}

spec fn Branch.halves(self, left: Size) -> List<Branch> {
  require left <= @size, not @can_end_an_item()

  depth = @depth + 1
  if left == 0 { return [Branch { ..self, depth, last_bit: true }] }
  zeros = Branch { ..self, size: left, depth, last_bit: false }
  if left == @size {
    [zeros]
  } else {
    [Branch { ..self, size: @size - left, depth, last_bit: true }, zeros]
  }
}

spec fn Branch.past_end(self, has_ended: Bool) -> Branch {
  require @size > 1, @min_length <= Size.largest()

  Branch { ..self, size: @size - Int(has_ended), min_length: @min_length + 1 }
}

proof fn ones_come_last(branch: Branch, entries: [Entry], longest: Int) {
  require is_canonical(entries), branch.describes(entries, longest), not branch.can_end_an_item()

  spec left = branch.left_size(entries)
  claim every i in left..branch.size { bit(entries[i].item, branch.depth) }

  prove every i in left + 1..branch.size { bit(entries[i].item, branch.depth) } by {
    bits.zero_sorts_first(entries[i].item, entries[left].item, branch.depth)
  }
}

proof fn split_keeps_cover(others: [Branch], branch: Branch, entries: [Entry], longest: Int) {
  require is_ready(others + [branch], entries, longest), not branch.can_end_an_item()

  claim branch.describes(entries, longest)
  claim covers(others + branch.halves(branch.left_size(entries)), entries, longest)

  ones_come_last(branch, entries, longest)
  left = branch.left_size(entries)
  halves = branch.halves(left)

  // The half that's queued first has the ones, if there are both kinds.
  prove halves[0].describes(entries[if halves.size == 2 { left } else { 0 }..], longest)
}

// An item that ends at a branch is a prefix of all the others there, so it can only be the first.
proof fn end_keeps_cover(others: [Branch], branch: Branch, entries: [Entry], longest: Size) {
  require is_ready(others + [branch], entries, longest), branch.size > 1, branch.can_end_an_item()

  spec has_ended = entries[0].item.size == branch.min_length
  claim branch.describes(entries, longest)
  claim covers(others + [branch.past_end(has_ended)], entries[Int(has_ended)..], longest)
  claim leads_to(entries[0].item, others + [branch.past_end(has_ended)], entries[Int(has_ended)..])

  prove every i in 1..branch.size { entries[i].item.size > branch.min_length } by {
    bits.prefix_sorts_first(entries[i].item, entries[0].item)
  }
}

proof fn pushed(others: [Branch], branch: Branch, entries: [Entry], longest: Int) {
  claim covers(others + [branch], entries, longest)
    == (branch.describes(entries, longest)
      and covers(others, entries[branch.size..], longest)
      and leads_to(entries[branch.size - 1].item, others, entries[branch.size..]))
}
