// Gives each bag of items a single description, which is all that the encoders see of it.

import leb128

pub type Count = Int where it >= 0

// An item, and how many times it's in the bag.
pub data Entry { item: [u8], count: Count = 1 }

pub data OwnedEntry { item: List<u8>, count: Count }

// The counts add up to more than an Int holds.
pub data CountOverflow {}

CountOverflow is Shown {
  fn text(self) -> Text { "the counts add up to more than {Int.max_value()}" }
}

pub type Bag { pub readonly entries: List<Entry>, pub readonly total: Count }
  claim every i in 1..@entries.size { @entries[i - 1].item < @entries[i].item }
  claim every entry in @entries { entry.count > 0 }
  claim @total == @entries.sum(entry => entry.count)

pub spec fn count_of(entries: [Entry], item: [u8]) -> Int {
  entries.sum(entry => if entry.item == item { entry.count } else { 0 })
}

// The sum of the items' lengths, counting repeats.
pub spec fn bytes_in(entries: [Entry]) -> Int {
  entries.sum(entry => entry.count * entry.item.size)
}

// Each item, as many times as its count says.
pub spec fn expanded(entries: [Entry]) -> List<List<u8>> {
  last = entries.last() else return []
  expanded(entries[..entries.size - 1]) + repeated(last.item, last.count)
}

pub spec fn repeated(item: [u8], count: Int) -> List<List<u8>> {
  claim result.size == max(count, 0) and every each in result { each == item }

  if count <= 0 { [] } else { repeated(item, count - 1) + [item] }
}

// Whether `found` is the first of the entries, or is none if there aren't any.
pub spec fn is_first(found: OwnedEntry?, entries: [Entry]) -> Bool {
  first = entries.first() else return found is none
  found is some(entry) and entry.item == first.item and entry.count == first.count
}

pub spec fn is_start_of(found: [OwnedEntry], entries: [Entry]) -> Bool {
  found.size <= entries.size and every i, each in found {
    each.item == entries[i].item and each.count == entries[i].count
  }
}

pub spec fn is_ascending(found: [OwnedEntry]) -> Bool {
  every i in 1..found.size { found[i - 1].item < found[i].item }
}

pub spec fn after_first(entries: [Entry]) -> [Entry] { entries[min(1, entries.size)..] }

pub spec fn prefixed_size(item: [u8]) -> Int { leb128.encoding(item.size).size + item.size }

// The plain form has every copy of every item, after its length.
pub spec fn plain_form_size(entries: [Entry]) -> Int {
  entries.sum(entry => entry.count * prefixed_size(entry.item))
}

// Sorts the entries, merges those of the same item, and drops those whose count is 0.
pub fn Bag.of(take given: List<Entry>) -> Bag fails CountOverflow {
  claim fails == ((old given).sum(entry => entry.count) > Int.max_value())
  claim if succeeds { result.total == (old given).sum(entry => entry.count) }
  claim if succeeds { bytes_in(result.entries) == bytes_in(old given) }
  claim if succeeds {
    plain_form_size(result.entries) == plain_form_size(old given)
  }

  claim if succeeds {
    every item: [u8] { count_of(result.entries, item) == count_of(old given, item) }
  }

  given.sort_by(entry => entry.item)

  var entries = List<Entry>(), total: Count = 0
  for at, entry in given {
    invariant every item: [u8] { count_of(entries, item) == count_of(given[..at], item) }
    invariant every i in 1..entries.size { entries[i - 1].item < entries[i].item }
    invariant every kept in entries { kept.count > 0 }
    invariant total == entries.sum(kept => kept.count)
    invariant total == given[..at].sum(each => each.count)
    invariant bytes_in(entries) == bytes_in(given[..at])
    invariant plain_form_size(entries) == plain_form_size(given[..at])
    invariant if entries.size > 0 {
      every i in at..given.size { entries[entries.size - 1].item <= given[i].item }
    }

    if entry.count == 0 { continue }
    total = total.checked_add(entry.count) else fail CountOverflow {}
    if entries.size > 0 and entries[entries.size - 1].item == entry.item {
      entries[entries.size - 1].count += entry.count
    } else {
      entries.push(entry)
    }
  }

  Bag { entries, total }
}

pub fn push_copies(edit items: List<List<u8>>, take entry: OwnedEntry) {
  require entry.count > 0

  claim items == old items + repeated(old entry.item, old entry.count)
  claim items.size == old items.size + old entry.count
  claim items.sum(item => item.size)
    == (old items).sum(item => item.size) + old entry.count * old entry.item.size

  for pushed in 0..entry.count - 1 {
    invariant items == old items + repeated(entry.item, pushed)

    items.push(entry.item)
  }

  items.push(take entry.item)  // The last one needs no copy.
}

// Two bags that hold each item equally often can't be told apart.
pub proof fn same_counts_same_bag(a: Bag, b: Bag) {
  require every item: [u8] { count_of(a.entries, item) == count_of(b.entries, item) }

  claim identical(a, b)

  same_counts_same_entries(a.entries, b.entries)
}

// Whether these could be a Bag's entries.
pub spec fn is_canonical(entries: [Entry]) -> Bool {
  (every i in 1..entries.size { entries[i - 1].item < entries[i].item })
    and (every entry in entries { entry.count > 0 })
}

proof fn same_counts_same_entries(a: [Entry], b: [Entry]) {
  require is_canonical(a), is_canonical(b)
  require every item: [u8] { count_of(a, item) == count_of(b, item) }

  claim identical(a, b)

  // Each list's first item is in the other too, so neither can come before the other's first.
  if a.size > 0 { count_up_to_first(b, a[0].item) }
  if b.size > 0 { count_up_to_first(a, b[0].item) }
  if a.size > 0 and b.size > 0 { same_counts_same_entries(a[1..], b[1..]) }
}

proof fn count_up_to_first(entries: [Entry], item: [u8]) {
  require is_canonical(entries)

  claim if entries.size == 0 or item < entries[0].item { count_of(entries, item) == 0 }
  claim if entries.size > 0 and item == entries[0].item {
    count_of(entries, item) == entries[0].count
  }

  if entries.size > 0 { count_up_to_first(entries[1..], item) }
}

pub proof fn expanding_keeps_counts(entries: [Entry], item: [u8]) {
  claim expanded(entries).count_of(item) == count_of(entries, item)

  if entries.last() is some(last) { expanding_keeps_counts(entries[..entries.size - 1], item) }
}

pub proof fn expanding_keeps_order(entries: [Entry]) {
  require is_canonical(entries)

  spec items = expanded(entries)
  claim every i in 1..items.size { items[i - 1] <= items[i] }
  claim if entries.size > 0 {
    items.size > 0 and items[items.size - 1] == entries[entries.size - 1].item
  }

  if entries.size > 0 { expanding_keeps_order(entries[..entries.size - 1]) }
}
