// The byte-sized fields that the forms are made of, and the ways that reading can fail.

import leb128

pub type Damaged = truncated | malformed | trailing_bytes

Damaged is Shown {
  fn text(self) -> Text {
    match self {
      :truncated => "the packed bytes end too soon"
      :malformed => "the packed bytes don't describe a sorted bag of items"
      :trailing_bytes => "there are more bytes after the last item"
    }
  }
}

pub fn varint_size(number: u64) -> Size {
  claim result == leb128.encoding(Int(number)).size

  max(number.bit_width(), 1).ceil_div(7)
}

pub fn put_length_prefixed(edit out: List<u8>, bytes: [u8]) {
  claim out == old out + leb128.encoding(bytes.size) + bytes

  leb128.put(edit out, u64(bytes.size))
  out.extend(bytes)
}

// Whether `bytes` are `whole` without one or more of its last bytes.
pub spec fn is_cut_from(bytes: [u8], whole: [u8]) -> Bool {
  bytes.size < whole.size and whole.starts_with(bytes)
}

// How many of its last bytes `whole` has lost, which may be 0, or none if `bytes` aren't its start.
pub spec fn missing_from(bytes: [u8], whole: [u8]) -> Int? {
  if whole.starts_with(bytes) { whole.size - bytes.size } else { none }
}

// The bytes that haven't been read yet.
pub data Input { rest: [u8] }

pub fn Input.varint(edit self) -> u64 fails Damaged {
  claim succeeds == (leb128.end(old @rest, 0) > 0)
  claim if succeeds {
    result == leb128.first(old @rest) and @rest == (old @rest)[leb128.end(old @rest, 0)..]
  }

  claim every number: u64 {
    written = leb128.encoding(Int(number))
    if (old @rest).starts_with(written) {
      succeeds and result == number and old @rest == written + @rest
    }
  }

  claim every number: u64 {
    if is_cut_from(old @rest, leb128.encoding(Int(number))) { fails :truncated }
  }

  var end = 0
  number = leb128.read(@rest, edit end) else {
    fail if @rest.size < leb128.max_size { :truncated } else { :malformed }
  }

  @rest = @rest[end..]
  number
}

pub fn Input.varint_up_to(edit self, most: Int) -> Int fails Damaged {
  require most >= 0

  claim every number: Int {
    if 0 <= number <= most and (old @rest).starts_with(leb128.encoding(number)) {
      succeeds and result == number and old @rest == leb128.encoding(number) + @rest
    }
  }

  claim every number: Int {
    if 0 <= number <= most and is_cut_from(old @rest, leb128.encoding(number)) { fails :truncated }
  }

  number = @varint()
  if number > u64(most) { fail :malformed }
  Int(number)
}

pub fn Input.bytes(edit self, size: u64) -> [u8] fails Damaged {
  if size > u64(@rest.size) { fail :truncated }
  bytes = @rest[..Int(size)]
  @rest = @rest[Int(size)..]
  bytes
}

// What `length_prefixed` would return, if it succeeded.
pub spec fn Input.next_item(self) -> [u8] {
  start = leb128.end(@rest, 0)
  @rest[start..min(start + Int(leb128.first(@rest)), @rest.size)]
}

pub fn Input.length_prefixed(edit self) -> [u8] fails Damaged {
  claim if succeeds { result == (old self).next_item() }
  claim every bytes: [u8] {
    written = leb128.encoding(bytes.size) + bytes
    if (old @rest).starts_with(written) {
      succeeds and result == bytes and old @rest == written + @rest
    }
  }

  claim every bytes: [u8] {
    if is_cut_from(old @rest, leb128.encoding(bytes.size) + bytes) { fails :truncated }
  }

  @bytes(@varint())
}

pub fn Input.expect_end(self) fails Damaged {
  if not @rest.is_empty() { fail :trailing_bytes }
}
