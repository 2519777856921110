// Items for the other tests.

// With so few different bytes, generated items often repeat, or are each other's prefixes.
pub table Piece | byte: u8 {
  zeros         | 0x00
  low_bit       | 0x01
  ones          | 0xff
}

pub fn item(pieces: [Piece]) -> List<u8> { pieces.map(piece => piece.byte) }
