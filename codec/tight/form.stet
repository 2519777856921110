// What a tight form of a bag is. `write` is proved to write one, and the Reader to undo it.

part of tight

spec fn summary_bytes(summary: Summary) -> List<u8> {
  leb128.encoding(summary.distinct)
    + leb128.encoding(summary.shortest)
    + leb128.encoding(summary.longest)
}

spec fn Walk.can_code(self, previous: [u8], stem: [u8], repeats: Count) -> Bool {
  @entries_left > 0
    and @stems.can_code(previous, stem)
    and @repeats.can_code(repeats, is_last: @entries_left == 1)
}

// What writing an entry does to the walk and the interval.
spec fn Walk.coded(
  self,
  interval: Interval,
  previous: [u8],
  stem: [u8],
  repeats: Count,
) -> Coded<Walk> {
  require @can_code(previous, stem, repeats)

  after_stem = @stems.coded(interval, previous, stem)
  counted = @repeats.coded(after_stem.interval, repeats, is_last: @entries_left == 1)
  model = Walk { stems: after_stem.model, repeats: counted.model, entries_left: @entries_left - 1 }
  Coded { model, interval: counted.interval }
}

// Whether these are the entries that are left, after the stem `previous`.
spec fn Walk.is_before(self, previous: [u8], entries: [Entry], ending: [u8]) -> Bool {
  is_canonical(entries)
    and @entries_left == entries.size
    and @repeats.left == entries.sum(entry => entry.count - 1)
    and (every entry in entries {
      entry.item.ends_with(ending) and @stems.fits(stem_of(entry.item, ending.size))
    })
    and @stems.shape.fits(previous)
    and (entries.is_empty() or may_follow(previous, stem_of(entries[0].item, ending.size)))
}

spec fn least_bits(shape: Shape, entry: Entry, ending: [u8]) -> Int {
  shape.least_bits(entry.item.size - ending.size)
}

// The interval after the last entry.
spec fn Walk.rest_coded(
  self,
  interval: Interval,
  previous: [u8],
  entries: [Entry],
  ending: [u8],
) -> Interval {
  opaque

  require @is_before(previous, entries, ending)
  decreases entries.size

  claim result.is_within(interval)
  claim every entry in entries {
    result.bits_spent()
      >= interval.bits_spent() + least_bits(@stems.shape, entry, ending) - max_head_bits
  }

  claim result.bits_spent()
    >= interval.bits_spent()
      + entries.sum(entry => least_bits(@stems.shape, entry, ending))
      - max_head_bits * entries.size

  first = entries.first() else return interval
  proof first_entry(self, interval, previous, entries, ending)
  stem = stem_of(first.item, ending.size)
  coded = @coded(interval, previous, stem, first.count - 1)
  coded.model.rest_coded(coded.interval, stem, entries[1..], ending)
}

// Whether the first entry can be coded, and leaves the walk before the others.
spec fn Walk.goes_on(
  self,
  interval: Interval,
  previous: [u8],
  entries: [Entry],
  ending: [u8],
) -> Bool {
  require entries.size > 0, @is_before(previous, entries, ending)

  stem = stem_of(entries[0].item, ending.size)
  repeats = entries[0].count - 1
  @can_code(previous, stem, repeats)
    and @coded(interval, previous, stem, repeats).model.is_before(stem, entries[1..], ending)
}

proof fn first_entry(
  walk: Walk,
  interval: Interval,
  previous: [u8],
  entries: [Entry],
  ending: [u8],
) {
  require entries.size > 0, walk.is_before(previous, entries, ending)

  claim walk.goes_on(interval, previous, entries, ending)

  if entries.size > 1 {
    stems_follow_their_items(
      stem_of(entries[0].item, ending.size),
      stem_of(entries[1].item, ending.size),
      ending,
    )
  }
}

proof fn stems_follow_their_items(previous: [u8], stem: [u8], ending: [u8]) {
  require previous + ending < stem + ending

  claim may_follow(previous, stem)
}

spec fn Layout.describes(self, bag: Bag) -> Bool {
  @summary.longest == @shape.size()
    and Walk.new(@summary, @shape).is_before([], bag.entries, @ending)
    and any entry in bag.entries { entry.item.size - @ending.size == @shape.size() }
    and @shape.value_count()
      <= @shape.size() + bag.entries.sum(entry => least_bits(@shape, entry, @ending))
}

spec fn Layout.interval(self, bag: Bag) -> Interval {
  require @describes(bag)

  // So the reader's limits on a shape never refuse a true bag.
  claim @shape.size() <= result.size + 1 + max_head_bits / 8
  claim @shape.value_count()
    <= @shape.size() + 8 * (result.size + 1) + max_head_bits * @summary.distinct

  Walk.new(@summary, @shape).rest_coded(@shape.coded(Interval.whole()), [], bag.entries, @ending)
}

// Whether `bytes` are the bag with this layout: the summary, the ending and the coded bytes.
spec fn Layout.gives(self, bytes: [u8], bag: Bag) -> Bool {
  if not @describes(bag) { return false }
  coded_size = @interval(bag).size + 1
  if bytes.size < coded_size { return false }
  coded = bytes[bytes.size - coded_size..]
  bytes == summary_bytes(@summary) + fields(@ending, coded) and @interval(bag).holds(coded)
}

spec fn fields(ending: [u8], coded: [u8]) -> List<u8> {
  opaque

  (leb128.encoding(ending.size) + ending) + (leb128.encoding(coded.size) + coded)
}

pub spec fn is_form_of(bytes: [u8], bag: Bag) -> Bool {
  opaque

  any layout: Layout { layout.gives(bytes, bag) }
}
