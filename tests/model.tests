// A slow encoder that follows FORMAT.md, and shares no code with the package. A round trip would
// still pass if the writer and the reader changed together, but bytes already packed would be lost.

import orderless
import ../codec/samples { Piece }

type Model {
  low: List<u8> = [0, 0, 0, 0, 0, 0, 0],
  range: Int = 1 << 56,
  flags: Map<Text, List<Int>> = Map(),
  tails: List<u8> = [],
  longest: Int,
  unspent_repeats: Int,
  items_left: Int,
}

fn varint(n: Int) -> List<u8> {
  if n < 128 { [u8(n)] } else { [u8(n % 128 + 128)] + varint(n / 128) }
}

fn packed(items: [List<u8>]) -> List<u8> {
  plain = varint(2 * items.size) + items.sorted().flat_map(item => varint(item.size) + item)
  shortest = items.map(item => item.size).min() else return plain
  longest = items.map(item => item.size).max() else return plain

  distinct = Set.of(items).size
  var model = Model { longest, unspent_repeats: items.size - distinct, items_left: distinct }
  model.number("summary", items.size - distinct, 0, items.size - 1)
  model.number("summary", shortest, 0, 1 << 56)
  model.number("summary", longest - shortest, 0, (1 << 56) - shortest)
  model.branch(items, 0, shortest)
  model.add((1 << 48) - 1)

  coded = model.low[..model.low.size - 6]
  tree = varint(2 * items.size + 1) + varint(coded.size) + coded + model.tails
  if tree.size < plain.size { tree } else { plain }
}

fn bit(item: [u8], depth: Int) -> Int { (item[depth / 8] >> (7 - depth % 8)) % 2 }

// The items are unsorted, and include their repeats.
fn Model.branch(edit self, items: [List<u8>], depth: Int, minimum: Int) {
  distinct = Set.of(items).size
  if distinct == 1 {
    @number("length", items[0].size, minimum, @longest)
    var bits = 0
    for at in depth..depth.round_up(8) { bits = 2 * bits + bit(items[0], at) }
    @symbol(bits, List.filled(1 << (depth.round_up(8) - depth), 1))
    @tails.extend(items[0][depth.ceil_div(8)..])
    @repeats(items.size - 1)
  } else if depth == 8 * minimum {
    ended = items.count(item => item.size == minimum)
    @flag("end {min(minimum, 63)}", ended > 0)
    if ended > 0 { @repeats(ended - 1) }
    @branch(items.filter(item => item.size > minimum), depth, minimum + 1)
  } else {
    zeros = items.filter(item => bit(item, depth) == 0)
    ones = items.filter(item => bit(item, depth) == 1)
    @split(distinct, Set.of(zeros).size)
    if zeros.size > 0 { @branch(zeros, depth + 1, minimum) }
    if ones.size > 0 { @branch(ones, depth + 1, minimum) }
  }
}

fn Model.repeats(edit self, repeats: Int) {
  @items_left -= 1
  if @items_left > 0 { @number("repeats", repeats, 0, @unspent_repeats) }
  @unspent_repeats -= repeats
}

fn Model.split(edit self, n: Int, zeros: Int) {
  if n <= 32 {
    var row: List<Int> = [1]
    for k in 0..n { row.push(row[k] * (n - k) / (k + 1)) }
    @symbol(zeros, row)
    return
  }

  smaller = min(zeros, n - zeros)
  usual = n / 2 - 2 * n.isqrt()
  @flag("is lopsided", smaller < usual)
  if smaller < usual {
    @number("lopsided", smaller, 0, usual - 1)
  } else {
    var weights: List<Int> = [(1 << 32) / (n / 2 - usual + 1)]
    for m in reverse usual + 1..=n / 2 {
      weights.push((weights[weights.size - 1] * m).ceil_div(n - m + 1))
    }

    if n % 2 == 0 { weights[0] = weights[0].ceil_div(2) }
    @symbol(n / 2 - smaller, weights)
  }

  if 2 * zeros != n { @symbol(Int(2 * zeros > n), [1, 1]) }
}

fn Model.number(edit self, name: Str, value: Int, low: Int, high: Int) {
  if low == high { return }

  powers = List.filled_by(62, i => 1 << i)
  candidates = powers + powers.reversed().map(power => high / power * power)
  threshold = candidates.first_where(n => low < n <= high) else panic("high is a candidate")
  if threshold < 1024 or powers.has(threshold) {
    @flag("{name} at {threshold}", value >= threshold)
  } else {
    @flag("{name} with {threshold.trailing_zeros()} zeros", value >= threshold)
  }

  if value >= threshold {
    @number(name, value, threshold, high)
  } else {
    @number(name, value, low, threshold - 1)
  }
}

fn Model.flag(edit self, name: Str, answer: Bool) {
  var weights = copy @flags.get_or_insert(name, [1, 1])
  @symbol(Int(answer), weights)
  if weights.any(weight => weight > 65_533) { weights = weights.map(weight => weight / 2 + 1) }
  weights[Int(answer)] += 2
  @flags[name] = weights
}

fn Model.symbol(edit self, symbol: Int, weights: [Int]) {
  step = @range / weights.sum()
  @add(step * weights[..symbol].sum())
  @range = step * weights[symbol]
  while @range < 1 << 48 {
    @range *= 256
    @low.push(0)
  }
}

fn Model.add(edit self, amount: Int) {
  var carry = amount, at = @low.size
  while carry > 0 {
    at -= 1
    carry += @low[at]
    @low[at] = u8(carry % 256)
    carry /= 256
  }
}

fn expect_agreement(items: [List<u8>]) {
  expected = packed(items)
  expect orderless.encode(items) == expected
  expect orderless.decode(expected, items.size) == items.sorted()
}

test "any items are packed as the format says" (items: List<List<u8>>) { expect_agreement(items) }

test "repeats and prefixes are packed as the format says" (words: List<List<Piece>>) {
  expect_agreement(words.map(word => samples.item(word)))
}

test "large splits, even and lopsided, are packed as the format says" {
  expect_agreement(samples.random_items(each(32, 33, 34, 700), each(1, 5)))
  expect_agreement(List.filled_by(200, i => concat(["key {i * i}"])))
}

test "long items and large counts are packed as the format says" {
  long = List.filled_by(30, i => List.filled(1000 + 71 * i, u8(i)))
  chain = List.filled_by(10, i => List.filled(60 + i, u8(200)))
  expect_agreement(long + chain)
  expect_agreement(List.filled_by(6000, i => List.filled(1, u8(i % 4))))
}
