// Models that learn their odds from what they've coded, so that a usual answer costs almost
// nothing. A writer and a reader stay in step by learning from the same answers.

import ./bag { Count }
import ./range_coder { Decoder, Encoder, Interval, Share }
import ./wire { Damaged }

const max_weight = 0xffff

type Weight = u16 where it >= 1

// A model and the coder's interval, once a value has been coded.
pub spec data Coded<Model: Exact> { model: Model, interval: Interval }

// A question whose answer is yes or no.
pub type Flag { no: Weight, yes: Weight }

pub fn Flag.new() -> Flag { Flag { no: 1, yes: 1 } }

pub spec fn Flag.coded(self, interval: Interval, answer: Bool) -> Coded<Flag> {
  opaque

  claim result.interval.is_within(interval)

  var model = self
  model.learn(answer)
  Coded { model, interval: interval.after(@share(answer)) }
}

pub fn Flag.write(edit self, edit encoder: Encoder, answer: Bool) {
  spec coded = (old self).coded((old encoder).interval(), answer)
  claim never panics
  claim self == coded.model and encoder.interval() == coded.interval

  encoder.put(@share(answer))
  @learn(answer)
}

pub fn Flag.read(edit self, edit decoder: Decoder) -> Bool fails Damaged {
  claim never panics
  claim decoder.bytes == old decoder.bytes
  claim every written: Bool {
    coded = (old self).coded((old decoder).interval(), written)
    if coded.interval.holds(decoder.bytes) {
      succeeds
        and result == written
        and self == coded.model
        and decoder.interval() == coded.interval
    }
  }

  answer = decoder.peek(Int(@no) + @yes) >= @no
  decoder.consume(@share(answer))
  @learn(answer)
  answer
}

inline fn Flag.share(self, answer: Bool) -> Share {
  total = Int(@no) + @yes
  if answer {
    Share { start: @no, size: @yes, total }
  } else {
    Share { start: 0, size: @no, total }
  }
}

// Starting at 1 and adding 2 is the Krichevsky-Trofimov estimate.
inline fn Flag.learn(edit self, answer: Bool) {
  if max(@no, @yes) > max_weight - 2 {
    @no = @no / 2 + 1
    @yes = @yes / 2 + 1
  }

  if answer { @yes += 2 } else { @no += 2 }
}

// Below this, each threshold has its own odds. Larger ones share theirs by their lowest set bit.
const exact_thresholds = 1024

// A number between two bounds that both sides know. It's coded as the answers to a series of
// questions, "is it at least this threshold?", which find its width and then each of its bits.
// A question that the bounds settle isn't asked, so any input decodes to a number within them.
pub type Number { flags: List<Flag> } where flags.size == exact_thresholds + 128

pub fn Number.new() -> Number {
  Number { flags: List.filled(exact_thresholds + 128, Flag.new()) }
}

pub spec fn Number.coded(
  self,
  interval: Interval,
  value: Count,
  low: Count,
  high: Count,
) -> Coded<Number> {
  opaque

  decreases high - low

  claim result.interval.is_within(interval)

  if low >= high { return Coded { model: self, interval } }
  threshold = next_threshold(low, high)
  index = flag_index(threshold)
  asked = @flags[index].coded(interval, value >= threshold)
  model = Number { flags: @flags.with_item_at(index, asked.model) }
  if value >= threshold {
    model.coded(asked.interval, value, threshold, high)
  } else {
    model.coded(asked.interval, value, low, threshold - 1)
  }
}

pub fn Number.write(edit self, edit encoder: Encoder, value: Count, low: Count, high: Count) {
  require low <= value <= high

  spec coded = (old self).coded((old encoder).interval(), value, low, high)
  claim never panics
  claim self == coded.model and encoder.interval() == coded.interval

  var least = low, most = high
  while least < most {
    decreases most - least
    invariant @coded(encoder.interval(), value, least, most) == coded

    threshold = next_threshold(least, most)
    @flags[flag_index(threshold)].write(edit encoder, value >= threshold)
    if value >= threshold { least = threshold } else { most = threshold - 1 }
  }
}

pub fn Number.read(edit self, edit decoder: Decoder, low: Count, high: Count) -> Count
    fails Damaged {
  require low <= high

  claim never panics
  claim decoder.bytes == old decoder.bytes
  claim if succeeds { low <= result <= high }
  claim every written: Count {
    coded = (old self).coded((old decoder).interval(), written, low, high)
    if low <= written <= high and coded.interval.holds(decoder.bytes) {
      succeeds
        and result == written
        and self == coded.model
        and decoder.interval() == coded.interval
    }
  }

  var least = low, most = high
  while least < most {
    decreases most - least
    invariant low <= least <= most <= high and decoder.bytes == old decoder.bytes
    invariant every written: Count {
      coded = (old self).coded((old decoder).interval(), written, low, high)
      if low <= written <= high and coded.interval.holds(decoder.bytes) {
        least <= written <= most and @coded(decoder.interval(), written, least, most) == coded
      }
    }

    threshold = next_threshold(least, most)
    is_at_least = @flags[flag_index(threshold)].read(edit decoder)
    if is_at_least { least = threshold } else { most = threshold - 1 }
  }

  least
}

fn next_threshold(least: Count, most: Count) -> Count {
  require least < most

  claim least < result <= most

  if least.bit_width() < most.bit_width() { return 1 << least.bit_width() }
  open_bit = (least ^ most).bit_width() - 1
  (most >> open_bit) << open_bit
}

fn flag_index(threshold: Count) -> Size {
  claim result < exact_thresholds + 128

  if threshold < exact_thresholds { return threshold }
  exact_thresholds + 2 * threshold.trailing_zeros() + Int(threshold.is_power_of_two())
}
