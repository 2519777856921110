// Codes how many of a branch's items go left, against the binomial spread that random bits have.
// That's where the order is saved: a split of n items takes log2(n choose left) fewer bits than
// their n bits would, and over a whole tree those savings add up to log2(n!).
//
// The odds are integers, so that every machine writes the same bytes.

import ./adaptive { Coded, Flag, Number }
import ./range_coder { Decoder, Encoder, Interval, Share, Total, max_total }
import ./wire { Damaged }

// Up to here, the 2^n ways to split fit the coder's total, so the odds are exact.
const max_exact_size = 32
const exact_odds: List<Odds> = pascals_triangle()

// A larger split is coded as the size of its smaller side, and then which side that is. One that's
// far from even, as when items share a prefix, is flagged as lopsided and has odds of its own.
pub type Splits { is_lopsided: Flag, lopsided_minority: Number }

pub fn Splits.new() -> Splits {
  Splits { is_lopsided: Flag.new(), lopsided_minority: Number.new() }
}

// What writing a split does to the odds and the interval.
pub spec fn Splits.coded(self, interval: Interval, size: Size, left: Size) -> Coded<Splits> {
  opaque

  require left <= size

  claim result.interval.is_within(interval)

  // A split takes at least a bit, which limits how many items a few bytes can tell apart.
  claim if size > 0 { result.interval.bits_spent() > interval.bits_spent() }

  if size <= max_exact_size {
    return Coded { model: self, interval: interval.after(share_of(exact_odds[size].weights, left)) }
  }

  minority = min(left, size - left)
  sized = @minority_coded(interval, size, minority)
  if 2 * minority == size { return sized }
  Coded { ..sized, interval: sized.interval.after_below(Int(left > minority), 2) }
}

spec fn Splits.minority_coded(
  self,
  interval: Interval,
  size: Size,
  minority: Size,
) -> Coded<Splits> {
  require size > max_exact_size, minority <= size / 2

  claim result.interval.is_within(interval)
  claim if 2 * minority == size { result.interval.bits_spent() > interval.bits_spent() }

  least_usual = least_usual_minority(size)
  flagged = @is_lopsided.coded(interval, minority < least_usual)
  if minority < least_usual {
    counted = @lopsided_minority.coded(flagged.interval, minority, 0, least_usual - 1)
    model = Splits { is_lopsided: flagged.model, lopsided_minority: counted.model }
    Coded { model, interval: counted.interval }
  } else {
    share = share_of(near_even_weights(size, near_even_symbols(size)), size / 2 - minority)
    Coded {
      model: Splits { ..self, is_lopsided: flagged.model },
      interval: flagged.interval.after(share),
    }
  }
}

pub fn Splits.write(edit self, edit encoder: Encoder, size: Size, left: Size) {
  require left <= size

  spec coded = (old self).coded((old encoder).interval(), size, left)
  claim never panics
  claim self == coded.model and encoder.interval() == coded.interval

  if size <= max_exact_size {
    exact_odds[size].write(edit encoder, left)
    return
  }

  minority = min(left, size - left)
  least_usual = least_usual_minority(size)
  @is_lopsided.write(edit encoder, minority < least_usual)
  if minority < least_usual {
    @lopsided_minority.write(edit encoder, minority, 0, least_usual - 1)
  } else {
    near_even_odds(size).write(edit encoder, size / 2 - minority)
  }

  if 2 * minority < size { encoder.put_below(Int(left > minority), 2) }
}

// Returns how many of `size` items go left.
pub fn Splits.read(edit self, edit decoder: Decoder, size: Size) -> Size fails Damaged {
  claim never panics
  claim decoder.bytes == old decoder.bytes
  claim if succeeds { result <= size }
  claim every written: Size {
    if written <= size {
      coded = (old self).coded((old decoder).interval(), size, written)
      if coded.interval.holds(decoder.bytes) {
        succeeds
          and result == written
          and self == coded.model
          and decoder.interval() == coded.interval
      }
    }
  }

  // This step saves a long search.
  prove every written: Size {
    if written <= size and @coded(decoder.interval(), size, written).interval.holds(decoder.bytes) {
      if size <= max_exact_size {
        decoder.is_before(share_of(exact_odds[size].weights, written))
      } else {
        @minority_coded(decoder.interval(), size, min(written, size - written)).interval
          .holds(decoder.bytes)
      }
    }
  }

  if size <= max_exact_size { return exact_odds[size].read(edit decoder) }
  minority = @read_minority(edit decoder, size)
  if 2 * minority < size and decoder.below(2) == 1 { size - minority } else { minority }
}

inline fn Splits.read_minority(edit self, edit decoder: Decoder, size: Size) -> Size fails Damaged {
  require size > max_exact_size

  claim never panics
  claim decoder.bytes == old decoder.bytes
  claim if succeeds { result <= size / 2 }
  claim every written: Size {
    if written <= size / 2 {
      coded = (old self).minority_coded((old decoder).interval(), size, written)
      if coded.interval.holds(decoder.bytes) {
        succeeds
          and result == written
          and self == coded.model
          and decoder.interval() == coded.interval
      }
    }
  }

  if @is_lopsided.read(edit decoder) {
    @lopsided_minority.read(edit decoder, 0, least_usual_minority(size) - 1)
  } else {
    size / 2 - near_even_odds(size).read(edit decoder)
  }
}

// This is about four standard deviations below an even split.
fn least_usual_minority(size: Size) -> Size {
  require size > max_exact_size

  claim 1 <= result <= size / 2

  size / 2 - 2 * size.isqrt()
}

// The odds of the symbols 0, 1, 2 and so on.
type Odds { weights: List<Total>, total: Total }
  claim @total == @weights.sum()

fn Odds.of(take weights: List<Total>) -> Odds {
  total = weights.sum()
  Odds { weights, total }
}

spec fn share_of(weights: [Total], symbol: Int) -> Share {
  require 0 <= symbol < weights.size, weights.sum() <= max_total

  Share { start: weights[..symbol].sum(), size: weights[symbol], total: weights.sum() }
}

inline fn Odds.write(self, edit encoder: Encoder, symbol: Size) {
  require symbol < @weights.size

  claim never panics
  claim encoder.interval() == (old encoder).interval().after(share_of(@weights, symbol))

  encoder.put(Share { start: @weights[..symbol].sum(), size: @weights[symbol], total: @total })
}

inline fn Odds.read(self, edit decoder: Decoder) -> Size fails Damaged {
  claim never panics
  claim decoder.bytes == old decoder.bytes
  claim if succeeds {
    result < @weights.size
      and decoder.interval() == (old decoder).interval().after(share_of(@weights, result))
  }

  claim every written in 0..@weights.size {
    if (old decoder).is_before(share_of(@weights, written)) { succeeds and result == written }
  }

  point = decoder.peek(@total)
  var symbol = 0, start = 0
  while start + @weights[symbol] <= point {
    invariant symbol < @weights.size and start == @weights[..symbol].sum() and start <= point

    start += @weights[symbol]
    symbol += 1
  }

  decoder.consume(Share { start, size: @weights[symbol], total: @total })
  symbol
}

fn pascals_triangle() -> List<Odds> {
  claim result.size == max_exact_size + 1
  claim every size, odds in result { odds.weights.size == size + 1 }

  var rows: List<Odds> = [Odds.of([1])]
  for size in 1..=max_exact_size {
    above = rows[size - 1].weights
    inner = List<Total>.filled_by(size - 1, i => above[i] + above[i + 1])
    rows.push(Odds.of([1] + inner + [1]))
  }

  rows
}

// The odds that the smaller side is 0, 1, 2… short of half, as far as the least usual minority.
fn near_even_odds(size: Size) -> Odds {
  require size > max_exact_size

  claim never panics
  claim result.weights == near_even_weights(size, near_even_symbols(size))

  symbols = size / 2 - least_usual_minority(size) + 1
  var weights = List<Total>(), weight = max_total / symbols
  weights.reserve(symbols)
  for symbol in 0..symbols {
    invariant weights == near_even_weights(size, symbol) and weight == mirrored_weight(size, symbol)

    minority = size / 2 - symbol

    // An uneven split stands for its mirror image too, and an even one has none.
    weights.push(if 2 * minority == size { weight.ceil_div(2) } else { weight })
    weight = (weight * minority).ceil_div(size - minority + 1)
  }

  Odds.of(weights)
}

spec fn near_even_symbols(size: Size) -> Int {
  require size > max_exact_size

  claim 2 <= result <= size / 2 and result <= max_total

  size / 2 - least_usual_minority(size) + 1
}

// The first `count` of the weights that FORMAT.md gives.
spec fn near_even_weights(size: Size, count: Int) -> List<Total> {
  require size > max_exact_size, 0 <= count <= near_even_symbols(size)

  claim result.size == count
  claim if size % 2 == 0 and count >= 1 { result[0] == mirrored_weight(size, 0).ceil_div(2) }
  claim if size % 2 == 0 and count >= 2 { 2 * result[0] <= result.sum() }
  claim count <= result.sum() <= count * (max_total / near_even_symbols(size)) <= max_total

  if count == 0 { return [] }
  weight = mirrored_weight(size, count - 1)
  is_even = count == 1 and size % 2 == 0
  near_even_weights(size, count - 1) + [if is_even { weight.ceil_div(2) } else { weight }]
}

// The weight of a split and its mirror image together.
spec fn mirrored_weight(size: Size, symbol: Int) -> Int {
  require size > max_exact_size, 0 <= symbol <= size / 2

  claim 1 <= result <= max_total / near_even_symbols(size)

  if symbol == 0 { return max_total / near_even_symbols(size) }
  minority = size / 2 - (symbol - 1)
  (mirrored_weight(size, symbol - 1) * minority).ceil_div(size - minority + 1)
}
