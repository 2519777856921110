// A slow encoder that follows FORMAT.md, and shares no code with the package. A round trip would
// still pass if the writer and the reader changed together, but bytes already packed would be lost.

import orderless { Entry, OwnedEntry, Reader }
import ../codec/range_coder { Encoder }
import ../codec/samples { Piece }
import ../codec/splits { Splits }
import ./helpers { form_of }

type Model {
  low: List<u8> = [0, 0, 0, 0, 0, 0, 0],
  range: Int = 1 << 56,
  flags: Map<Text, List<Int>> = Map(),
  tails: List<u8> = [],
  counts: Map<List<u8>, Int> = Map(),
  longest: Int = 0,
  unspent_repeats: Int = 0,
  items_left: Int = 0,
}

fn varint(n: i128) -> List<u8> {
  if n < 128 { [u8(n)] } else { [u8(n % 128 + 128)] + varint(n / 128) }
}

fn packed(counts: Map<List<u8>, Int>) -> List<u8> {
  items = counts.keys()
  total = counts.values().sum()
  shortest = items.map(item => item.size).min() else return varint(0)
  longest = items.map(item => item.size).max() else return varint(0)

  var model = Model { counts, longest, unspent_repeats: total - items.size, items_left: items.size }
  model.number("summary", total - items.size, 0, total - 1)
  model.number("summary", shortest, 0, 1 << 56)
  model.number("summary", longest - shortest, 0, (1 << 56) - shortest)
  model.branch(items, 0, shortest)
  coded = model.finish()
  tree = varint(2 * i128(total) + 1) + varint(coded.size) + coded + model.tails

  var plain = varint(2 * i128(total))
  for item in items.sorted() {
    for _ in 0..counts[item] {
      plain += varint(item.size) + item
      if tree.size < plain.size { return tree }
    }
  }

  plain
}

fn bit(item: [u8], depth: Int) -> Int { (item[depth / 8] >> (7 - depth % 8)) % 2 }

// The items are all different, and unsorted.
fn Model.branch(edit self, items: [List<u8>], depth: Int, minimum: Int) {
  if items.size == 1 {
    @number("length", items[0].size, minimum, @longest)
    var bits = 0
    for at in depth..depth.round_up(8) { bits = 2 * bits + bit(items[0], at) }
    @symbol(bits, List.filled(1 << (depth.round_up(8) - depth), 1))
    @tails.extend(items[0][depth.ceil_div(8)..])
    @repeats(items[0])
  } else if depth == 8 * minimum {
    ended = items.first_where(item => item.size == minimum)
    @flag("end {min(minimum, 63)}", ended is not none)
    if ended is some(item) { @repeats(item) }
    @branch(items.filter(item => item.size > minimum), depth, minimum + 1)
  } else {
    zeros = items.filter(item => bit(item, depth) == 0)
    ones = items.filter(item => bit(item, depth) == 1)
    @split(items.size, zeros.size)
    if zeros.size > 0 { @branch(zeros, depth + 1, minimum) }
    if ones.size > 0 { @branch(ones, depth + 1, minimum) }
  }
}

fn tightly_packed(counts: Map<List<u8>, Int>) -> List<u8> {
  ordinary = packed(counts)
  items = counts.keys().sorted()
  if items.is_empty() { return ordinary }

  var ending = items[0][..]
  while not items.all(item => item.ends_with(ending)) { ending = ending[1..] }
  stems = items.map(item => copy item[..item.size - ending.size])
  lengths = stems.map(stem => stem.size).sorted()
  (shortest, longest) = (lengths[0], lengths[lengths.size - 1])
  total = counts.values().sum()

  var model = Model { counts, unspent_repeats: total - items.size, items_left: items.size }
  alphabets = model.shape(stems, longest)
  for i, stem in stems {
    model.number("length", stem.size, shortest, longest)
    model.stem(alphabets, items.size, if i == 0 { stem[..0] } else { stems[i - 1][..] }, stem)
    model.repeats(items[i])
  }

  coded = model.finish()
  numbers = [1, total, items.size, shortest, longest, ending.size].flat_map(n => varint(n))
  tight = numbers + ending + varint(coded.size) + coded
  if tight.size < ordinary.size { tight } else { ordinary }
}

// Returns each position's values, which are all 256 if it's open.
fn Model.shape(edit self, stems: [List<u8>], longest: Int) -> List<List<Int>> {
  var alphabets = List<List<Int>>(), listed_before = 0
  for at in 0..longest {
    column =
      stems.flat_map(stem => stem[min(at, stem.size)..].first_items(1).map(byte => Int(byte)))
    values = Set.of(column).keys().sorted()
    listed =
      values[..if saving(column.size, values.size) > cost_of(values) { values.size } else { 0 }]
    @number("listed after {min(listed_before, 2)}", listed.size, 0, 255)
    for i, value in listed {
      if i == 0 {
        @symbol(value, List.filled(256, 1))
      } else {
        @number("difference", value - listed[i - 1], 1, 255 - listed[i - 1])
      }
    }

    listed_before = listed.size
    alphabets.push(if listed.is_empty() { List.filled_by(256, byte => byte) } else { values })
  }

  alphabets
}

fn saving(m: Int, k: Int) -> Int {
  var w = 0
  while 1 << w < k { w += 1 }
  p = 1 << w
  m * (8 - w) + (3 * m * (p - k)) / (p + k)
}

fn cost_of(values: [Int]) -> Int {
  if values.size == 1 { return 8 }
  differences = List.filled_by(values.size - 1, i => values[i + 1] - values[i])
  16 + differences.sum(difference => 2 * difference.to_radix(2, 1).size - 1)
}

fn Model.stem(edit self, alphabets: [List<Int>], n: Int, before: [u8], stem: [u8]) {
  var head = 0, span = 1, gap = 0
  while head < stem.size and span < 256 * n and span < 1 << 48 {
    values = alphabets[head]
    span *= values.size
    gap = gap * values.size + digit(values, stem.get(head)) - digit(values, before.get(head))
    head += 1
  }

  stride = max(span / (4 * n), 1)
  @number("gap", gap / stride, 0, (span - 1) / stride)
  @symbol(gap % stride, List.filled(stride, 1))
  for at in head..stem.size {
    @symbol(digit(alphabets[at], stem[at]), List.filled(alphabets[at].size, 1))
  }
}

fn digit(values: [Int], byte: u8?) -> Int {
  value = byte else return 0
  values.find(Int(value)) else panic("a position has each of its stems' bytes")
}

fn Model.repeats(edit self, item: [u8]) {
  repeats = @counts[item] - 1
  @items_left -= 1
  if @items_left > 0 { @number("repeats", repeats, 0, @unspent_repeats) }
  @unspent_repeats -= repeats
}

fn Model.split(edit self, n: Int, zeros: Int) {
  if n <= 32 {
    var row: List<Int> = [1]
    for k in 0..n { row.push(row[k] * (n - k) / (k + 1)) }
    @symbol(zeros, row)
    return
  }

  smaller = min(zeros, n - zeros)
  usual = n / 2 - 2 * n.isqrt()
  @flag("is lopsided", smaller < usual)
  if smaller < usual {
    @number("lopsided", smaller, 0, usual - 1)
  } else {
    var weights: List<Int> = [(1 << 32) / (n / 2 - usual + 1)]
    for m in reverse usual + 1..=n / 2 {
      weights.push((weights[weights.size - 1] * m).ceil_div(n - m + 1))
    }

    if n % 2 == 0 { weights[0] = weights[0].ceil_div(2) }
    @symbol(n / 2 - smaller, weights)
  }

  if 2 * zeros != n { @symbol(Int(2 * zeros > n), [1, 1]) }
}

fn Model.number(edit self, name: Str, value: Int, low: Int, high: Int) {
  if low == high { return }

  powers = List.filled_by(63, i => 1 << i)
  candidates = powers + powers.reversed().map(power => high / power * power)
  threshold = candidates.first_where(n => low < n <= high) else panic("high is a candidate")
  if threshold < 1024 or powers.has(threshold) {
    @flag("{name} at {threshold}", value >= threshold)
  } else {
    @flag("{name} with {threshold.trailing_zeros()} zeros", value >= threshold)
  }

  if value >= threshold {
    @number(name, value, threshold, high)
  } else {
    @number(name, value, low, threshold - 1)
  }
}

fn Model.flag(edit self, name: Str, answer: Bool) {
  var weights = copy @flags.get_or_insert(name, [1, 1])
  @symbol(Int(answer), weights)
  if weights.any(weight => weight > 65_533) { weights = weights.map(weight => weight / 2 + 1) }
  weights[Int(answer)] += 2
  @flags[name] = weights
}

fn Model.symbol(edit self, symbol: Int, weights: [Int]) {
  step = @range / weights.sum()
  @add(step * weights[..symbol].sum())
  @range = step * weights[symbol]
  while @range < 1 << 48 {
    @range *= 256
    @low.push(0)
  }
}

fn Model.add(edit self, amount: Int) {
  var carry = amount, at = @low.size
  while carry > 0 {
    at -= 1
    carry += @low[at]
    @low[at] = u8(carry % 256)
    carry /= 256
  }
}

fn Model.finish(edit self) -> List<u8> {
  @add((1 << 48) - 1)
  @low[..@low.size - 6]
}

fn expect_agreement(items: [List<u8>]) {
  var counts = Map<List<u8>, Int>()
  for item in items { counts.increment(item) }
  expected = packed(counts)
  expect orderless.encode(items) == expected
  expect orderless.decode(expected, items.size, Size.largest()) == items.sorted()

  tight = tightly_packed(counts)
  expect orderless.encode_tight(items) == tight
  expect orderless.decode(tight, items.size, Size.largest()) == items.sorted()
}

// Item i is i's digits, and occurs `counts[i]` times.
fn expect_counts_agree(counts: [Int]) {
  entries = List.filled_by(counts.size, i => OwnedEntry { item: concat(["{i}"]), count: counts[i] })
  expected = packed(Map.of(entries, entry => (entry.item, entry.count)))
  borrowed = entries.map(entry => Entry { item: entry.item, count: entry.count })
  expect orderless.encode_counts(borrowed) == expected
  reader = Reader.new(expected, counts.sum(), Size.largest())
  sorted = entries.sorted_by(entry => entry.item[..])
  expect reader.list() == sorted

  tight = tightly_packed(Map.of(entries, entry => (entry.item, entry.count)))
  expect orderless.encode_counts_tight(borrowed) == tight
  expect Reader.new(tight, counts.sum(), Size.largest()).list() == sorted
}

test "any items are packed as the format says" (items: List<List<u8>>) { expect_agreement(items) }

test "repeats and prefixes are packed as the format says" (words: List<List<Piece>>) {
  expect_agreement(words.map(word => samples.item(word)))
}

test "a shared start and ending are packed as the format says" (words: List<List<Piece>>) {
  expect_agreement(samples.file_names(words))
}

test "identifiers are packed as the format says" {
  count = each(2, 5, 10, 30, 300)
  expect_agreement(samples.text_uuids(count))
  expect_agreement(samples.text_uuids(count) + ["", "null"] + samples.random_items(2, 50))
  expect_agreement(List.filled_by(count, i => concat(["img/{i * i % 1009}5_thumb.jpg"])))
}

test "positions on each side of being worth listing are packed as the format says" {
  // The shared start makes the tight form the smaller one, whatever follows.
  items = samples.random_items(each(3, 8, 40, 200), 256).map(noise => {
    List.filled(300, u8(7))
      + List.filled_by(256, at => u8(Int(noise[at]) % (at + 1) * (1 + at % 3 * 2) % 256))
  })

  expect form_of(orderless.encode_tight(items)) == :tight
  expect_agreement(items)
}

test "a head that ends just at its limit is packed as the format says" {
  count = each(63, 64, 65)
  expect_agreement(samples.random_items(count, 40).map(item => item.map(byte => byte % 2)))
}

test "large splits, even and lopsided, are packed as the format says" {
  expect_agreement(samples.random_items(each(32, 33, 34, 700), each(1, 5)))
  expect_agreement(List.filled_by(200, i => concat(["key {i * i}"])))
}

test "long items and large counts are packed as the format says" {
  long = List.filled_by(30, i => List.filled(1000 + 71 * i, u8(i)))
  chain = List.filled_by(10, i => List.filled(60 + i, u8(200)))
  expect_agreement(long + chain)
  expect_agreement(List.filled_by(6000, i => List.filled(1, u8(i % 4))))
}

test "counts of every width are packed as the format says" {
  width = each(1..=60)
  top = 1 << width
  expect_counts_agree([top + 1, top, top - 1, top / 2 * 3, top / 3 * 4 + 1, 1])
}

test "the largest total is packed as the format says" {
  most = Int.max_value()
  expect_counts_agree(each([most - 1, 1], [1, most - 1], [most / 2 + 1, most / 2]))
}

// An Int has room for 128 of these.
type LargeCount = Int where 1 <= it < 1 << 56
type LargeCounts = List<LargeCount> where it.size <= 128

test "any counts are packed as the format says" (counts: LargeCounts) {
  expect_counts_agree(counts.map(count => Int(count)))
}

// No test can hold the items of the largest branches, so this codes just their splits.
fn expect_splits_agree(size: Size, lefts: [Int]) {
  var model = Model {}, splits = Splits.new(), encoder = Encoder.new()
  for left in lefts {
    model.split(size, left)
    splits.write(edit encoder, size, left)
  }

  expect encoder.finish() == model.finish()
}

test "splits of up to billions of items are coded as the format says" {
  size = (1 << each(6..=34)) + each(-1, 0)
  usual = size / 2 - 2 * size.isqrt()
  expect_splits_agree(size, [usual - 1, usual, size / 2, size - usual, size - usual + 1])
}

test "lopsided splits of any size are coded as the format says" {
  size = (1 << each(6..=56)) - each(0, 1)
  usual = size / 2 - 2 * size.isqrt()
  expect_splits_agree(size, [0, 1, usual / 2, usual - 1, size - usual + 1, size])
}

test "a bag that's large enough to halve its flags is packed as the format says" {
  set_time_limit(120s)
  expect_agreement(samples.random_items(45_000, 3) + samples.random_items(5000, 2))
}
