// The start of all packed bytes, which says what form follows and how many items it has.
//
// It's a varint, which is twice the count, plus 1 for a tree. A tree can't have no items, so that
// number marks the tight form, which versions from before it therefore refuse. The tight form's
// count is a second varint.

import leb128
import ./bag { Count }
import ./wire { Damaged, Input, is_cut_from }

pub type Form = plain | tree | tight

// `count` includes repeats.
pub data Header { form: Form, count: Count } where form != :tree or count > 0

const tight_mark = 1

pub spec fn Header.bytes(self) -> List<u8> {
  match @form {
    :plain => leb128.encoding(2 * @count)
    :tree => leb128.encoding(2 * @count + 1)
    :tight => leb128.encoding(tight_mark) + leb128.encoding(@count)
  }
}

pub spec fn has_tight_mark(packed: [u8]) -> Bool { packed.starts_with(leb128.encoding(tight_mark)) }

// The count in the header of any bytes, or none if they don't begin with one.
pub spec fn claimed_count(packed: [u8]) -> Int? {
  if leb128.end(packed, 0) == 0 { return none }
  if leb128.first(packed) != tight_mark { return Int(leb128.first(packed)) / 2 }

  rest = packed[leb128.end(packed, 0)..]
  count = Int(leb128.first(rest))
  if leb128.end(rest, 0) > 0 and count <= Int.max_value() { count } else { none }
}

pub fn Header.write(self, edit out: List<u8>) {
  claim out == old out + @bytes()

  leb128.put(edit out, @first_varint())
  if @form == :tight { leb128.put(edit out, u64(@count)) }
}

// How many bytes `write` takes.
pub fn Header.size(self) -> Size {
  claim result == @bytes().size

  wire.varint_size(@first_varint())
    + if @form == :tight { wire.varint_size(u64(@count)) } else { 0 }
}

fn Header.first_varint(self) -> u64 {
  match @form {
    :plain => 2 * u64(@count)
    :tree => 2 * u64(@count) + 1
    :tight => tight_mark
  }
}

pub fn Header.read(edit input: Input) -> Header fails Damaged {
  claim succeeds == (claimed_count(old input.rest) is not none)
  claim if succeeds { result.count == claimed_count(old input.rest) }
  claim every written: Header {
    if (old input.rest).starts_with(written.bytes()) {
      succeeds and result == written and old input.rest == written.bytes() + input.rest
    }
  }

  claim every written: Header {
    if is_cut_from(old input.rest, written.bytes()) { fails :truncated }
  }

  first = input.varint()
  if first == tight_mark {
    Header { form: :tight, count: input.varint_up_to(Int.max_value()) }
  } else {
    Header { form: if first % 2 == 1 { :tree } else { :plain }, count: Int(first / 2) }
  }
}
