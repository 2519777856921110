// How a Reader reads whichever form follows the header, and the terms in which claims describe how
// far it has come.

part of orderless

type Body = plain(plain.Reader) | tree(tree.Reader) | tight(tight.Reader) | failed(ReadFailure)

inline fn Body.new(header: Header, take input: Input) -> Body fails Damaged {
  match header.form {
    :plain => :plain(plain.Reader { input, remaining: header.count })
    :tree => :tree(tree.Reader.new(input, header.count))
    :tight => :tight(tight.Reader.new(input, header.count))
  }
}

inline fn Body.next(edit self) -> OwnedEntry? fails TooManyBytes | Damaged {
  proved require if self is :tree(reader) { reader.remaining() <= Int.max_value() }
  proved require if self is :tight(reader) {
    reader.remaining() <= Int.max_value() and reader.is_consistent()
  }

  match edit self {
    :plain(reader) => reader.next()
    :tree(reader) => reader.next()
    :tight(reader) => reader.next()
    :failed(:damaged(damage)) => fail damage
    :failed(:too_many_bytes(refusal)) => fail refusal
  }
}

// How many bytes have been cut from the end of the packing of these entries, or none if the bytes
// that are left aren't a start of that. A tight form that was cut short never opens.
spec fn Reader.missing_bytes(self, entries: [Entry]) -> Int? {
  match @body {
    :plain(reader) => reader.missing_bytes(entries)
    :tree(reader) => reader.missing_bytes(entries)
    :tight(reader) => if reader.holds(entries) { 0 } else { none }
    :failed(_) => none
  }
}

// Whether the bytes that are left are the packing of these entries.
pub spec fn Reader.holds(self, entries: [Entry]) -> Bool { @missing_bytes(entries) == 0 }

// The same, for bytes that were cut short.
pub spec fn Reader.holds_cut(self, entries: [Entry]) -> Bool {
  @missing_bytes(entries) is some(missing) and missing > 0
}

// Whether the next item has to sort after this one.
pub spec fn Reader.is_past(self, item: [u8]) -> Bool {
  match @body {
    :plain(reader) => reader.is_past(item)
    :tree(reader) => reader.is_past(item)
    :tight(reader) => reader.is_past(item)
    :failed(_) => true
  }
}

// The `max_bytes` that it was given.
pub spec fn Reader.byte_limit(self) -> Int { @max_bytes }

// How many more bytes of items it may return.
pub spec fn Reader.bytes_allowed(self) -> Int { @room }

// What an earlier call failed with, if one did.
pub spec fn Reader.failure(self) -> ReadFailure? {
  if @body is :failed(failure) { failure } else { none }
}

// Whether it has failed because the bytes ended, or else the first of these entries didn't fit.
pub spec fn Reader.has_stopped_before(self, entries: [Entry]) -> Bool {
  @failure() is some(:damaged(:truncated))
    or (@failure() is some(:too_many_bytes(_))
      and entries.size > 0
      and entries[0].item.size > @room)
}
