// What the tree and the tight form each say of a bag before any of its items. Each writes it in its
// own way.

import ./bag { Bag, Count }

// `repeats` counts each item's copies after its first. The lengths leave out any ending that's
// stored apart, so they're those of the tight form's stems, and of the tree's whole items.
pub data Summary { distinct: Size, repeats: Count, shortest: Size, longest: Size }
  where distinct > 0 and shortest <= longest

pub fn Summary.of(bag: Bag, ending_size: Size) -> Summary {
  require bag.total > 0, every entry in bag.entries { ending_size <= entry.item.size }

  claim never panics
  claim result.distinct == bag.entries.size and result.repeats == bag.total - bag.entries.size
  claim every entry in bag.entries {
    result.shortest <= entry.item.size - ending_size <= result.longest
  }

  claim any entry in bag.entries { entry.item.size - ending_size == result.longest }

  var shortest = Size.largest(), longest: Size = 0
  for at, entry in bag.entries {
    invariant longest == 0
      or any seen in bag.entries[..at] { seen.item.size - ending_size == longest }

    shortest = min(shortest, entry.item.size - ending_size)
    longest = max(longest, entry.item.size - ending_size)
  }

  Summary { distinct: bag.entries.size, repeats: bag.total - bag.entries.size, shortest, longest }
}
