// Codes how many of a branch's items go left, against the binomial spread that random bits have.
// That's where the order is saved: a split of n items takes log2(n choose left) fewer bits than
// their n bits would, and over a whole tree those savings add up to log2(n!).
//
// The odds are integers, so that every machine writes the same bytes.

import ./adaptive { Flag, Number }
import ./range_coder { Decoder, Encoder, Share, Total, max_total }
import ./wire { Damaged }

// Up to here, the 2^n ways to split fit the coder's total, so the odds are exact.
const max_exact_size = 32
const exact_odds: List<Odds> = pascals_triangle()

// A larger split is coded as the size of its smaller side, and then which side that is. One that's
// far from even, as when items share a prefix, is flagged as lopsided and has odds of its own.
pub type Splits { is_lopsided: Flag, lopsided_minority: Number }

pub fn Splits.new() -> Splits {
  Splits { is_lopsided: Flag.new(), lopsided_minority: Number.new() }
}

pub fn Splits.write(edit self, edit encoder: Encoder, size: Size, left: Size) {
  require left <= size

  if size <= max_exact_size {
    exact_odds[size].write(edit encoder, left)
    return
  }

  minority = min(left, size - left)
  least_usual = least_usual_minority(size)
  @is_lopsided.write(edit encoder, minority < least_usual)
  if minority < least_usual {
    @lopsided_minority.write(edit encoder, minority, 0, least_usual - 1)
  } else {
    near_even_odds(size).write(edit encoder, size / 2 - minority)
  }

  if 2 * minority < size { encoder.put_bits(Int(left > minority), 1) }
}

// Returns how many of `size` items go left.
pub fn Splits.read(edit self, edit decoder: Decoder, size: Size) -> Size fails Damaged {
  claim never panics
  claim if succeeds { result <= size }

  if size <= max_exact_size { return exact_odds[size].read(edit decoder) }

  minority = if @is_lopsided.read(edit decoder) {
    @lopsided_minority.read(edit decoder, 0, least_usual_minority(size) - 1)
  } else {
    size / 2 - near_even_odds(size).read(edit decoder)
  }

  if 2 * minority < size and decoder.bits(1) == 1 { size - minority } else { minority }
}

// This is about four standard deviations below an even split.
fn least_usual_minority(size: Size) -> Size {
  require size > max_exact_size

  claim 1 <= result <= size / 2

  size / 2 - 2 * size.isqrt()
}

// The odds of the symbols 0, 1, 2 and so on.
type Odds { weights: List<Total>, total: Total }
  claim @total == @weights.sum()

fn Odds.of(take weights: List<Total>) -> Odds {
  total = weights.sum()
  Odds { weights, total }
}

inline fn Odds.write(self, edit encoder: Encoder, symbol: Size) {
  encoder.put(Share { start: @weights[..symbol].sum(), size: @weights[symbol], total: @total })
}

inline fn Odds.read(self, edit decoder: Decoder) -> Size fails Damaged {
  claim if succeeds { result < @weights.size }

  point = decoder.peek(@total)
  var symbol = 0, start = 0
  while start + @weights[symbol] <= point {
    invariant symbol < @weights.size and start == @weights[..symbol].sum() and start <= point

    start += @weights[symbol]
    symbol += 1
  }

  decoder.consume(Share { start, size: @weights[symbol], total: @total })
  symbol
}

fn pascals_triangle() -> List<Odds> {
  claim result.size == max_exact_size + 1
  claim every size, odds in result { odds.weights.size == size + 1 }

  var rows: List<Odds> = [Odds.of([1])]
  for size in 1..=max_exact_size {
    above = rows[size - 1].weights
    inner = List<Total>.filled_by(size - 1, i => above[i] + above[i + 1])
    rows.push(Odds.of([1] + inner + [1]))
  }

  rows
}

// The odds that the smaller side is 0, 1, 2… short of half, as far as the least usual minority.
fn near_even_odds(size: Size) -> Odds {
  require size > max_exact_size

  claim never panics
  claim result.weights.size <= size / 2

  symbols = size / 2 - least_usual_minority(size) + 1
  var weights = List<Total>(), weight = max_total / symbols
  weights.reserve(symbols)
  for symbol in 0..symbols {
    invariant 1 <= weight <= max_total / symbols
    invariant symbol <= weights.sum() <= symbol * (max_total / symbols)

    minority = size / 2 - symbol

    // An uneven split stands for its mirror image too, and an even one has none.
    weights.push(if 2 * minority == size { weight.ceil_div(2) } else { weight })
    weight = (weight * minority).ceil_div(size - minority + 1)
  }

  Odds.of(weights)
}
