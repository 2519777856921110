// Items for the other tests.

import random

// With so few different bytes, generated items often repeat, or are each other's prefixes.
pub table Piece | byte: u8 {
  zeros         | 0x00
  low_bit       | 0x01
  ones          | 0xff
}

pub fn item(pieces: [Piece]) -> List<u8> { pieces.map(piece => piece.byte) }

pub fn random_items(count: Size, length: Size) -> List<List<u8>> {
  var rng = random.new(u64(1000 * count + length))
  List.filled_by(count, _ => List.filled_by(length, _ => u8(rng.below(256))))
}
