// Codes each item's repeats, which are its copies after the first, for the tree and the tight form.
//
// Both sides know how many there are in all. So an item has at most those that are left, and the
// last item has all of those, which takes no bits to say.

import ./adaptive { Coded, Number }
import ./bag { Count }
import ./range_coder { Decoder, Encoder, Interval }
import ./wire { Damaged }

pub type Repeats { pub readonly left: Count, odds: Number }

pub fn Repeats.new(total: Count) -> Repeats { Repeats { left: total, odds: Number.new() } }

pub spec fn Repeats.can_code(self, count: Count, is_last: Bool) -> Bool {
  if is_last { count == @left } else { count <= @left }
}

// What writing an item's repeats does to those that are left, the odds and the interval.
pub spec fn Repeats.coded(self, interval: Interval, count: Count, is_last: Bool) -> Coded<Repeats> {
  opaque

  require @can_code(count, is_last)

  claim result.model.left == @left - count
  claim result.interval.is_within(interval)

  coded = @odds.coded(interval, count, if is_last { @left } else { 0 }, @left)
  Coded { model: Repeats { left: @left - count, odds: coded.model }, interval: coded.interval }
}

pub inline fn Repeats.write(edit self, edit encoder: Encoder, count: Count, is_last: Bool) {
  proved require @can_code(count, is_last)

  spec coded = (old self).coded((old encoder).interval(), count, is_last)
  claim never panics
  claim self == coded.model and encoder.interval() == coded.interval

  @odds.write(edit encoder, count, @least(is_last), @left)
  @left -= count
}

pub inline fn Repeats.read(edit self, edit decoder: Decoder, is_last: Bool) -> Count fails Damaged {
  claim never panics
  claim decoder.bytes == old decoder.bytes
  claim if succeeds {
    (old self).can_code(result, is_last) and @left == old @left - result
  }

  claim every written: Count {
    if (old self).can_code(written, is_last) {
      coded = (old self).coded((old decoder).interval(), written, is_last)
      if coded.interval.holds(decoder.bytes) {
        succeeds
          and result == written
          and self == coded.model
          and decoder.interval() == coded.interval
      }
    }
  }

  count = @odds.read(edit decoder, @least(is_last), @left)
  @left -= count
  count
}

fn Repeats.least(self, is_last: Bool) -> Count {
  if is_last { @left } else { 0 }
}
