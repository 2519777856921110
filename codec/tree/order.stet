// Why a Reader's items are in order, whatever its bytes are.

part of tree

// Whether `item` could be in the branch, if `path` has the bits before the branch's last.
spec fn Branch.admits(self, path: [u8], item: [u8]) -> Bool {
  item.size >= @min_length
    and agree(item, path, @depth - 1)
    and (@depth == 0 or bit(item, @depth - 1) == @last_bit)
}

// Whether the branch takes a 1 where `path` took a 0.
spec fn Branch.turns_off(self, path: [u8]) -> Bool {
  @depth > 0 and @last_bit and not bit(path, @depth - 1)
}

// Whether the branch has what's left where `item` ended.
spec fn Branch.extends(self, item: [u8]) -> Bool {
  @depth == 8 * item.size
    and @min_length > item.size
    and (@depth == 0 or bit(item, @depth - 1) == @last_bit)
}

// Whether each branch but the next is a turn off the path, and the deeper turns come first.
spec fn are_turns_off(pending: [Branch], path: [u8]) -> Bool {
  every j in 0..pending.size {
    every i in 0..j {
      pending[i].turns_off(path)
        and pending[i].depth < pending[j].depth + Int(not pending[j].last_bit)
    }
  }
}

spec fn Reader.is_in_order(self) -> Bool { are_turns_off(@walk.pending, @item) }

spec fn Reader.admits(self, item: [u8]) -> Bool {
  @walk.pending.last() is some(branch) and branch.admits(@item, item)
}

// Whether `item` was the latest, and the next has to sort after it.
pub spec fn Reader.is_past(self, item: [u8]) -> Bool {
  branch = @walk.pending.last() else return true
  @item == item and (branch.turns_off(item) or branch.extends(item))
}

proof fn next_sorts_later(reader: Reader, previous: [u8], item: [u8]) {
  require reader.is_past(previous), reader.admits(item)

  claim previous < item

  depth = reader.walk.pending[reader.walk.pending.size - 1].depth
  if depth > 8 * previous.size
      or reader.walk.pending[reader.walk.pending.size - 1].extends(previous) {
    bits.prefix_sorts_first(previous, item)
  } else {
    bits.zero_sorts_first(previous, item, depth - 1)
  }
}
