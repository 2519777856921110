// Items for the other tests.

import codec
import random

// With so few different bytes, generated items often repeat, or are each other's prefixes.
pub table Piece | byte: u8 {
  zeros         | 0x00
  low_bit       | 0x01
  ones          | 0xff
}

pub fn item(pieces: [Piece]) -> List<u8> { pieces.map(piece => piece.byte) }

pub fn random_items(count: Size, length: Size) -> List<List<u8>> {
  var rng = random.new(u64(1000 * count + length))
  List.filled_by(count, _ => List.filled_by(length, _ => u8(rng.below(256))))
}

// Version 4 UUIDs, as 16 bytes each.
pub fn binary_uuids(count: Size) -> List<List<u8>> {
  var uuids = random_items(count, 16)
  for edit uuid in uuids {
    uuid[6] = 0x40 | (uuid[6] & 0x0f)
    uuid[8] = 0x80 | (uuid[8] & 0x3f)
  }

  uuids
}

pub fn text_uuids(count: Size) -> List<List<u8>> {
  binary_uuids(count).map(uuid => {
    hex = codec.hex(uuid)
    concat(["{hex[..8]}-{hex[8..12]}-{hex[12..16]}-{hex[16..20]}-{hex[20..]}"])
  })
}

// Two or more of these share enough to take the tight form.
pub fn file_names(words: [List<Piece>]) -> List<List<u8>> {
  words.map(word => concat(["pictures/", item(word), "_thumbnail.jpg"]))
}

// These are `user:0`, `user:1` and so on.
pub fn user_keys(count: Size) -> List<List<u8>> { List.filled_by(count, i => concat(["user:{i}"])) }
