// The laws of packing and unpacking that span several calls, in the order of NOTES.md's rules. What
// they need for their proofs comes after them all.
//
//   1  Every item comes back          items_come_back, entries_come_back
//   2  Order makes no difference      order_is_ignored, only_counts_matter,
//                                     counts_stand_for_repeats
//   3  Items come sorted, and once    never_twice_or_out_of_order, and rule 1's laws
//   4  Packing is never larger        never_larger_than_a_list, tight_is_never_larger
//   6  max_bytes is kept              never_more_than_max_bytes, and a claim of `decode`
//   7  Only a limit refuses a bag     batches_that_fit_come_back, and rule 1's laws
//   8  Both packings read the same    tight_decodes_the_same, tight_streams_the_same
//   9  Cut bytes give true entries    cut_bytes_give_true_entries, a_cut_tight_form_never_opens
//
// Rules 5, 10, 11 and 13 are about one call, so they're claims in orderless.stet, and rule 12 is
// one in examples/load.stet. README.md says what's only tested.

import leb128
import ./codec/bag { Bag, Count, Entry, OwnedEntry, count_of, is_ascending, is_start_of }
import ./orderless { BatchSize, Damaged, TooManyBytes, TooManyItems }

// Rules 1, 3 and 7. Decoding returns the items in sorted order, and only refuses them if they're
// beyond a limit.
pub proof fn items_come_back(items: [List<u8>], max_items: Count, max_bytes: Size) {
  claim if orderless.encode(items) returns packed {
    if items.size > max_items {
      orderless.decode(packed, max_items, max_bytes) fails TooManyItems
    } else if items.sum(item => item.size) > max_bytes {
      orderless.decode(packed, max_items, max_bytes) fails TooManyBytes
    } else {
      orderless.decode(packed, max_items, max_bytes) == items.sorted()
    }
  }

  entries = items.map(item => Entry { item })
  if Bag.of(entries) returns packed_bag {
    unpacked = bag.expanded(packed_bag.entries)
    prove every item in items + unpacked { unpacked.count_of(item) == items.count_of(item) } by {
      bag.expanding_keeps_counts(packed_bag.entries, item)
      each_counts_once(items, item)
    }

    prove is_permutation(unpacked, items)
    bag.expanding_keeps_order(packed_bag.entries)
    prove unpacked == items.sorted()
  }
}

// Rules 1, 3 and 7. A Reader returns each item that was packed once, in sorted order, with the sum
// of its counts. It only fails beyond a limit, and first returns every entry that fits `max_bytes`.
pub fn entries_come_back(
  entries: List<Entry>,
  max_items: Count,
  max_bytes: Size,
  edit found: List<OwnedEntry>,
) {
  require found.is_empty()

  spec expected = Bag.of(entries).entries catch _ { [] }
  spec opens = entries.sum(entry => entry.count) <= max_items
  spec fits = expected.sum(entry => entry.item.size) <= max_bytes

  claim never panics
  claim terminates
  claim succeeds == (opens and fits)
  claim (fails TooManyBytes) == (opens and not fits)
  claim is_start_of(found, expected)
  claim if succeeds {
    found.size == expected.size and is_ascending(found) and every entry in found { entry.count > 0 }
  }

  claim if succeeds {
    every item: [u8] {
      found.sum(entry => if entry.item == item { entry.count } else { 0 })
        == count_of(entries, item)
    }
  }

  claim if fails TooManyBytes(_) {
    found.size < expected.size
      and found.sum(entry => entry.item.size) + expected[found.size].item.size > max_bytes
  }

  packed = orderless.encode_counts(entries)
  var reader = orderless.Reader.new(packed, max_items, max_bytes)
  while reader.next() is some(entry) {
    decreases reader.remaining
    invariant is_start_of(found, expected) and reader.holds(expected[found.size..])
    invariant found.sum(each => each.item.size) + reader.bytes_allowed() == max_bytes
    invariant expected.sum(each => each.item.size)
      == found.sum(each => each.item.size) + expected[found.size..].sum(each => each.item.size)

    found.push(entry)
  }
}

// Rule 2. The same items give the same bytes, in whatever order they come.
pub proof fn order_is_ignored(a: [List<u8>], b: [List<u8>]) {
  require is_permutation(a, b)

  claim if orderless.encode(a) returns first {
    if orderless.encode(b) returns second { first == second }
  }

  claim if orderless.encode_tight(a) returns first {
    if orderless.encode_tight(b) returns second { first == second }
  }

  only_counts_matter(a.map(item => Entry { item }), b.map(item => Entry { item }))
}

// Rule 2. Nor does it matter how an item's count is divided among entries.
pub proof fn only_counts_matter(a: List<Entry>, b: List<Entry>) {
  require every item: [u8] { count_of(a, item) == count_of(b, item) }

  claim if orderless.encode_counts(a) returns first {
    if orderless.encode_counts(b) returns second { first == second }
  }

  claim if orderless.encode_counts_tight(a) returns first {
    if orderless.encode_counts_tight(b) returns second { first == second }
  }

  if Bag.of(a) returns first {
    if Bag.of(b) returns second { bag.same_counts_same_bag(first, second) }
  }
}

// Rule 2. Repeating an item is the same as counting it. So what's claimed of the bytes from
// `encode_counts` holds for those from `encode` too, and likewise for the tight calls.
pub proof fn counts_stand_for_repeats(items: [List<u8>], entries: List<Entry>) {
  require every item: [u8] { items.count_of(item) == count_of(entries, item) }

  claim if orderless.encode(items) returns repeated {
    if orderless.encode_counts(entries) returns counted { repeated == counted }
  }

  claim if orderless.encode_tight(items) returns repeated {
    if orderless.encode_counts_tight(entries) returns counted { repeated == counted }
  }

  only_counts_matter(items.map(item => Entry { item }), entries)
}

// One call of a Reader.
pub type Call = single | batch(BatchSize)

// Rule 3. Whatever the bytes are, and however the calls are mixed, no entry comes twice or out of
// order, and `remaining` falls by just the counts that are returned.
pub fn never_twice_or_out_of_order(
  edit reader: orderless.Reader,
  calls: [Call],
) -> List<OwnedEntry> {
  claim is_ascending(result)
  claim reader.remaining == old reader.remaining - result.sum(entry => entry.count)

  var found = List<OwnedEntry>()
  for call in calls {
    invariant found.is_empty()
      or reader.remaining == 0
      or reader.is_past(found[found.size - 1].item)

    found.append(read_entries(edit reader, call) catch _ { [] })
  }

  found
}

// Rule 4. Packing never takes more bytes than a count, and then each item after its length.
pub proof fn never_larger_than_a_list(items: [List<u8>]) {
  claim orderless.encode(items).size
    <= leb128.encoding(2 * items.size).size
      + items.sum(item => leb128.encoding(item.size).size + item.size)
}

// Rule 4. Tight packing gives fewer bytes than ordinary packing, or else the very same ones.
pub proof fn tight_is_never_larger(entries: List<Entry>) {
  claim if orderless.encode_counts(entries) returns ordinary {
    if orderless.encode_counts_tight(entries) returns tight {
      tight.size < ordinary.size or tight == ordinary
    }
  }
}

// Rule 6. Whatever the bytes are, all that a Reader returns is within the limit, even if its caller
// carries on after a failure.
pub fn never_more_than_max_bytes(
  packed: [u8],
  max_items: Count,
  max_bytes: Size,
  calls: [Call],
) -> List<OwnedEntry> {
  claim if succeeds { result.sum(entry => entry.item.size) <= max_bytes }

  var reader = orderless.Reader.new(packed, max_items, max_bytes), found = List<OwnedEntry>()
  for call in calls {
    invariant found.sum(each => each.item.size) + reader.bytes_allowed() == max_bytes

    found.append(read_entries(edit reader, call) catch _ { [] })
  }

  found
}

// Rule 7. A loop that reads batches until one is empty gets every entry before the one that goes
// over `max_bytes`, and only fails if there is one.
pub fn batches_that_fit_come_back(
  entries: List<Entry>,
  max_items: Count,
  max_bytes: Size,
  size: BatchSize,
) -> (List<OwnedEntry>, Bool) {
  spec expected = Bag.of(entries).entries catch _ { [] }

  claim never panics
  claim terminates
  claim succeeds == (entries.sum(entry => entry.count) <= max_items)
  claim if succeeds {
    (found, went_over) = result
    is_start_of(found, expected) and went_over == (found.size < expected.size)
  }

  claim if succeeds and result.0.size < expected.size {
    result.0.sum(entry => entry.item.size) + expected[result.0.size].item.size > max_bytes
  }

  packed = orderless.encode_counts(entries)
  var reader = orderless.Reader.new(packed, max_items, max_bytes), found = List<OwnedEntry>()
  loop {
    decreases expected.size - found.size
    invariant found.sum(each => each.item.size) + reader.bytes_allowed() == max_bytes
    invariant reader.holds(expected[found.size..])
      or (reader.failure() is some(:too_many_bytes(_))
        and found.size < expected.size
        and expected[found.size].item.size > reader.bytes_allowed())

    batch = reader.next_batch(size) catch TooManyBytes(_) { return (found, true) }
    if batch.is_empty() { return (found, false) }
    found.append(batch)
  }
}

// Rule 8. Decoding gives the same items or the same failure, however they were packed.
pub proof fn tight_decodes_the_same(entries: List<Entry>, max_items: Count, max_bytes: Size) {
  claim if orderless.encode_counts(entries) returns ordinary {
    if orderless.encode_counts_tight(entries) returns tight {
      decoded(tight, max_items, max_bytes) == decoded(ordinary, max_items, max_bytes)
    }
  }
}

// Rule 8. Readers of the two packings are refused in the same way, or else agree on every call,
// even after a failure.
pub fn tight_streams_the_same(
  entries: List<Entry>,
  max_items: Count,
  max_bytes: Size,
  calls: [Call],
) -> Bool {
  claim never panics
  claim if entries.sum(entry => entry.count) <= Int.max_value() { succeeds and result }

  ordinary_bytes = orderless.encode_counts(entries)
  tightly_packed = orderless.encode_counts_tight(entries)
  var ordinary = orderless.Reader.new(
    ordinary_bytes, max_items, max_bytes,
  ) catch TooManyItems(refusal) {
    _ = orderless.Reader.new(tightly_packed, max_items, max_bytes) catch TooManyItems(again) {
      return again == refusal
    }

    return false
  }

  var tight = orderless.Reader.new(tightly_packed, max_items, max_bytes)
  spec expected = Bag.of(entries).entries catch _ { [] }
  spec var entries_read = 0
  for call in calls {
    invariant 0 <= entries_read <= expected.size
    invariant are_in_step(tight, ordinary, expected[entries_read..])

    count = answer_alike(edit tight, edit ordinary, call) else return false
    spec entries_read += count
  }

  tight.remaining == ordinary.remaining
}

pub type Packing = ordinary | tight

// Rule 9. Wherever packed bytes are cut, and however the calls are mixed, a Reader returns only the
// first entries that were packed. It then fails as damaged, unless a limit has stopped it.
pub fn cut_bytes_give_true_entries(
  entries: List<Entry>,
  packing: Packing,
  kept: Size,
  max_items: Count,
  max_bytes: Size,
  calls: [Call],
  edit found: List<OwnedEntry>,
) {
  require found.is_empty()

  spec expected = Bag.of(entries).entries catch _ { [] }

  claim never panics
  claim is_start_of(found, expected)
  claim if calls.size > expected.size { fails }
  claim if fails Damaged(damage) { damage == :truncated }
  claim if fails TooManyItems(_) { entries.sum(entry => entry.count) > max_items }
  claim if fails TooManyBytes(_) {
    found.size < expected.size
      and found.sum(entry => entry.item.size) + expected[found.size].item.size > max_bytes
  }

  packed = match packing {
    :ordinary => orderless.encode_counts(entries)
    :tight => orderless.encode_counts_tight(entries)
  }

  cut = packed[..min(kept, packed.size - 1)]
  var reader = orderless.Reader.new(cut, max_items, max_bytes)
  for done, call in calls {
    invariant is_start_of(found, expected) and found.size >= done
    invariant reader.holds_cut(expected[found.size..])
      or reader.has_stopped_before(expected[found.size..])
    invariant found.sum(each => each.item.size) + reader.bytes_allowed() == max_bytes

    batch = read_entries(edit reader, call)
    if batch.is_empty() { return }
    found.append(batch)
  }
}

// Rule 9. A tight form that was cut short is refused on opening. Tightly packed bytes are in that
// form when they're fewer than the ordinary ones.
pub proof fn a_cut_tight_form_never_opens(
  entries: List<Entry>,
  kept: Size,
  max_items: Count,
  max_bytes: Size,
) {
  claim if orderless.encode_counts(entries) returns ordinary {
    if orderless.encode_counts_tight(entries) returns tight {
      if kept < tight.size < ordinary.size {
        orderless.Reader.new(tight[..kept], max_items, max_bytes) fails
      }
    }
  }
}

proof fn each_counts_once(items: [List<u8>], counted: [u8]) {
  claim count_of(items.map(item => Entry { item }), counted) == items.count_of(counted)
}

inline fn read_entries(edit reader: orderless.Reader, call: Call) -> List<OwnedEntry> {
  match call {
    :single => if reader.next() is some(entry) { [entry] } else { [] }
    :batch(size) => reader.next_batch(size)
  }
}

// All that a call can tell its caller.
type Answer =
  | items(List<List<u8>>)
  | entries(List<OwnedEntry>)
  | too_many_items(TooManyItems)
  | too_many_bytes(TooManyBytes)
  | damaged(Damaged)

fn decoded(packed: [u8], max_items: Count, max_bytes: Size) -> Answer {
  Answer.items(orderless.decode(packed, max_items, max_bytes)) catch failure {
    match failure {
      TooManyItems(refusal) => :too_many_items(refusal)
      TooManyBytes(refusal) => :too_many_bytes(refusal)
      Damaged(damage) => :damaged(damage)
    }
  }
}

inline fn next_answer(edit reader: orderless.Reader, call: Call) -> Answer {
  Answer.entries(read_entries(edit reader, call)) catch failure {
    match failure {
      TooManyBytes(refusal) => :too_many_bytes(refusal)
      Damaged(damage) => :damaged(damage)
    }
  }
}

// Whether the readers both have these entries left, or have failed in the same way.
spec fn are_in_step(a: orderless.Reader, b: orderless.Reader, left: [Entry]) -> Bool {
  a.byte_limit() == b.byte_limit()
    and a.bytes_allowed() == b.bytes_allowed()
    and a.remaining == b.remaining
    and if a.failure() is none {
      a.holds(left) and b.holds(left)
    } else {
      a.failure() == b.failure()
    }
}

// How many entries each reader returned, or none if their answers differ.
fn answer_alike(edit a: orderless.Reader, edit b: orderless.Reader, call: Call) -> Size? {
  claim every left: [Entry] {
    if are_in_step(old a, old b, left) {
      result is some(count) and count <= left.size and are_in_step(a, b, left[count..])
    }
  }

  answer = next_answer(edit a, call)
  other = next_answer(edit b, call)

  // If one batch were shorter, the entry that didn't fit in it would have fitted in the other.
  prove every left: [Entry] {
    if are_in_step(old a, old b, left) and answer is :entries(first) and other is :entries(second) {
      first == second
    }
  } by {
    if answer is :entries(first) and other is :entries(second) {
      compare_starts(first, second, left)
      compare_starts(second, first, left)
    }
  }

  if answer != other { return none }
  if answer is :entries(found) { found.size } else { 0 }
}

proof fn compare_starts(a: [OwnedEntry], b: [OwnedEntry], entries: [Entry]) {
  require is_start_of(a, entries), is_start_of(b, entries)

  claim if a.size == b.size { a == b }
  claim if a.size < b.size {
    a.sum(entry => entry.item.size) + entries[a.size].item.size <= b.sum(entry => entry.item.size)
  }
}
