// Codes a shape. Each position has how many values it lists, the first of those, and the steps up
// to the others.

part of shape

// A count's odds depend on whether the position before listed no values, one or several. So a long
// run of shared bytes costs just those bytes, and a run of open positions is nearly free.
type Listing { counts: List<Number>, steps: Number } where counts.size == 3

fn Listing.new() -> Listing {
  Listing { counts: List.filled(3, Number.new()), steps: Number.new() }
}

inline fn Shape.count_context(self, at: Size) -> Size {
  require at <= @size()

  if at == 0 { 0 } else { min(@listed(at - 1).size, 2) }
}

// The interval once the shape has been written.
pub spec fn Shape.coded(self, interval: Interval) -> Interval {
  claim result.bits_spent() >= interval.bits_spent() + 8 * @size() - @least_bits(@size())

  @coded_from(0, Listing.new(), interval)
}

spec fn Shape.coded_from(self, at: Int, listing: Listing, interval: Interval) -> Interval {
  opaque

  require 0 <= at <= @size()
  decreases @size() - at

  spec left_to_stems = @least_bits(@size()) - @least_bits(at)
  claim result.is_within(interval)
  claim result.bits_spent() >= interval.bits_spent() + 8 * (@size() - at) - left_to_stems

  if at == @size() { return interval }
  coded = listing.coded(interval, @count_context(at), @listed(at))
  @coded_from(at + 1, coded.model, coded.interval)
}

spec fn Listing.coded(self, interval: Interval, context: Size, values: [u8]) -> Coded<Listing> {
  opaque

  require context < 3, is_listable(values)

  claim result.interval.is_within(interval)
  claim values.is_empty() or result.interval.bits_spent() >= interval.bits_spent() + 8

  counted = @counts[context].coded(interval, values.size, 0, 255)
  listed = values_coded(@steps, counted.interval, values)
  model = Listing { counts: @counts.with_item_at(context, counted.model), steps: listed.model }
  Coded { model, interval: listed.interval }
}

spec fn values_coded(steps: Number, interval: Interval, values: [u8]) -> Coded<Number> {
  opaque

  require is_listable(values)

  claim result.interval.is_within(interval)
  claim values.is_empty() or result.interval.bits_spent() >= interval.bits_spent() + 8

  least = values.first() else return Coded { model: steps, interval }
  proof range_coder.a_byte_takes_eight_bits(interval, least)
  steps_coded(steps, interval.after_below(least, 256), values, 1)
}

// Codes the values from `at` on.
spec fn steps_coded(steps: Number, interval: Interval, values: [u8], at: Int) -> Coded<Number> {
  opaque

  require is_listable(values), 1 <= at <= values.size
  decreases values.size - at

  claim result.interval.is_within(interval)

  if at == values.size { return Coded { model: steps, interval } }
  coded = steps.coded(interval, values[at] - values[at - 1], 1, 255 - values[at - 1])
  steps_coded(coded.model, coded.interval, values, at + 1)
}

pub fn Shape.write(self, edit encoder: Encoder) {
  spec coded = @coded((old encoder).interval())
  claim never panics
  claim encoder.interval() == coded

  var listing = Listing.new()
  for at in 0..@size() {
    invariant @coded_from(at, listing, encoder.interval()) == coded

    listing.write(edit encoder, @count_context(at), @listed(at))
  }
}

fn Listing.write(edit self, edit encoder: Encoder, context: Size, values: [u8]) {
  proved require context < 3, is_listable(values)

  spec coded = (old self).coded((old encoder).interval(), context, values)
  claim never panics
  claim self == coded.model and encoder.interval() == coded.interval

  @counts[context].write(edit encoder, values.size, 0, 255)
  write_values(edit @steps, edit encoder, values)
}

fn write_values(edit steps: Number, edit encoder: Encoder, values: [u8]) {
  proved require is_listable(values)

  spec coded = values_coded(old steps, (old encoder).interval(), values)
  claim never panics
  claim steps == coded.model and encoder.interval() == coded.interval

  least = values.first() else return
  encoder.put_below(least, 256)
  for at in 1..values.size {
    invariant steps_coded(steps, encoder.interval(), values, at) == coded

    steps.write(edit encoder, values[at] - values[at - 1], 1, 255 - values[at - 1])
  }
}

// Whether it's the first few positions of `whole`.
spec fn Shape.is_start_of(self, whole: Shape) -> Bool {
  @starts.is_prefix_of(whole.starts) and @values.is_prefix_of(whole.values)
}

// Reads `size` positions, and stops as soon as they've listed more than `max_values`.
pub fn Shape.read(edit decoder: Decoder, size: Size, max_values: Int) -> Shape fails Damaged {
  claim never panics
  claim decoder.bytes == old decoder.bytes
  claim if succeeds { result.size() == size }
  claim every written: Shape {
    coded = written.coded((old decoder).interval())
    if written.size() == size
        and written.value_count() <= max_values
        and coded.holds(decoder.bytes) {
      succeeds and result == written and decoder.interval() == coded
    }
  }

  var shape = Shape.empty(), listing = Listing.new()
  for at in 0..size {
    invariant shape.size() == at and decoder.bytes == old decoder.bytes
    invariant every written: Shape {
      coded = written.coded((old decoder).interval())
      if written.size() == size
          and written.value_count() <= max_values
          and coded.holds(decoder.bytes) {
        shape.is_start_of(written) and written.coded_from(at, listing, decoder.interval()) == coded
      }
    }

    shape.read_position(edit listing, edit decoder)
    if shape.values.size > max_values { fail :malformed }
  }

  shape
}

fn Shape.read_position(edit self, edit listing: Listing, edit decoder: Decoder) fails Damaged {
  spec at = (old self).size()
  claim never panics
  claim decoder.bytes == old decoder.bytes
  claim if succeeds { @size() == at + 1 }
  claim every written: Shape {
    if at < written.size() and (old self).is_start_of(written) {
      coded = written.coded_from(at, old listing, (old decoder).interval())
      if coded.holds(decoder.bytes) {
        succeeds
          and @is_start_of(written)
          and written.coded_from(at + 1, listing, decoder.interval()) == coded
      }
    }
  }

  context = @count_context(@size())
  prove every written: Shape {
    if @is_start_of(written) { context == written.count_context(at) }
  }

  @add_position(listing.read(edit decoder, context))
}

fn Listing.read(edit self, edit decoder: Decoder, context: Size) -> List<u8> fails Damaged {
  proved require context < 3

  claim never panics
  claim decoder.bytes == old decoder.bytes
  claim if succeeds { is_listable(result) }
  claim every written: [u8] {
    if is_listable(written) {
      coded = (old self).coded((old decoder).interval(), context, written)
      if coded.interval.holds(decoder.bytes) {
        succeeds
          and result == written
          and self == coded.model
          and decoder.interval() == coded.interval
      }
    }
  }

  count = @counts[context].read(edit decoder, 0, 255)
  read_values(edit @steps, edit decoder, count)
}

fn read_values(edit steps: Number, edit decoder: Decoder, count: Size) -> List<u8> fails Damaged {
  claim never panics
  claim decoder.bytes == old decoder.bytes
  claim if succeeds { result.size == count and is_ascending(result) }
  claim every written: [u8] {
    if is_listable(written) and written.size == count {
      coded = values_coded(old steps, (old decoder).interval(), written)
      if coded.interval.holds(decoder.bytes) {
        succeeds
          and result == written
          and steps == coded.model
          and decoder.interval() == coded.interval
      }
    }
  }

  if count == 0 { return [] }

  var values: List<u8> = [u8(decoder.below(256))]
  for at in 1..count {
    invariant every written: [u8] {
      if is_listable(written) and written.size == count {
        coded = values_coded(old steps, (old decoder).interval(), written)
        if coded.interval.holds(decoder.bytes) {
          values == written[..at] and steps_coded(steps, decoder.interval(), written, at) == coded
        }
      }
    }

    below = values[at - 1]
    if below == 255 { fail :malformed }
    values.push(below + u8(steps.read(edit decoder, 1, 255 - below)))
  }

  values
}
