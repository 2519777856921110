// An item as a row of bits, highest first, and what those say about its bytes and its order.

import ./bag { Count }

// Past an item's end, its bits are zeros.
pub spec fn bit(item: [u8], depth: Int) -> Bool {
  opaque
  0 <= depth < 8 * item.size and bit_of_byte(item[depth / 8], depth % 8)
}

pub spec fn bit_of_byte(byte: u8, at: Int) -> Bool {
  require 0 <= at < 8

  (byte >> (7 - at)) & 1 == 1
}

// Whether two items share their first `depth` bits.
pub spec fn agree(a: [u8], b: [u8], depth: Int) -> Bool {
  every at in 0..depth { bit(a, at) == bit(b, at) }
}

// Whether `path` is the first `depth` bits of `item`, padded with zeros to a whole byte.
pub spec fn is_path_to(path: [u8], item: [u8], depth: Int) -> Bool {
  path.size == (depth + 7) / 8
    and agree(path, item, depth)
    and every at in depth..8 * path.size { not bit(path, at) }
}

pub fn bit_at(item: [u8], depth: Count) -> Bool {
  proved require depth < 8 * item.size

  claim never panics
  claim result == bit(item, depth)

  (item[depth / 8] & (u8(0x80) >> (depth % 8))) != 0
}

pub proof fn agreeing_bytes_are_equal(a: [u8], b: [u8], size: Int) {
  require 0 <= size <= min(a.size, b.size), agree(a, b, 8 * size)

  claim a[..size] == b[..size]

  prove every i in 0..size { a[i] == b[i] } by { agreeing_top_bits(a, b, i, 8) }
}

// If two items agree for `count` bits into byte `i`, those bytes differ only in their lower bits.
pub proof fn agreeing_top_bits(a: [u8], b: [u8], i: Int, count: Int) {
  require 0 <= i < min(a.size, b.size), 0 <= count <= 8, agree(a, b, 8 * i + count)

  claim Int(a[i]) >> (8 - count) == Int(b[i]) >> (8 - count)

  if count > 0 {
    agreeing_top_bits(a, b, i, count - 1)
    one_more_top_bit(a[i], b[i], count - 1)
  }
}

proof fn one_more_top_bit(a: u8, b: u8, count: Int) {
  require 0 <= count < 8, Int(a) >> (8 - count) == Int(b) >> (8 - count)

  claim if bit_of_byte(a, count) == bit_of_byte(b, count) {
    Int(a) >> (7 - count) == Int(b) >> (7 - count)
  }

  claim if not bit_of_byte(a, count) and bit_of_byte(b, count) { a < b }
}

pub proof fn zero_sorts_first(a: [u8], b: [u8], depth: Int) {
  require 0 <= depth < 8 * min(a.size, b.size), agree(a, b, depth)
  require not bit(a, depth), bit(b, depth)

  claim a < b

  i = depth / 8
  agreeing_bytes_are_equal(a, b, i)
  one_more_top_bit(a[i], b[i], depth % 8)
}

pub proof fn prefix_sorts_first(a: [u8], b: [u8]) {
  require a.size <= b.size, agree(a, b, 8 * a.size)

  claim if a.size == b.size { a == b } else { a < b }

  agreeing_bytes_are_equal(a, b, a.size)
}

// A path has its item's whole bytes, and its last byte lacks only the item's lower bits.
pub proof fn path_bytes(path: [u8], item: [u8], depth: Int) {
  require 0 <= depth <= 8 * item.size, is_path_to(path, item, depth)

  spec i = depth / 8
  claim path[..i] == item[..i]
  claim if depth % 8 > 0 {
    path[i] | u8(Int(item[i]) % (1 << (8 - depth % 8))) == item[i]
  }

  agreeing_bytes_are_equal(path, item, i)
  if depth % 8 > 0 { lower_bits_complete(path[i], item[i], depth % 8) }
}

proof fn lower_bits_complete(top: u8, byte: u8, count: Int) {
  require 0 < count < 8, Int(top) >> (8 - count) == Int(byte) >> (8 - count)
  require every at in 0..8 { at < count or not bit_of_byte(top, at) }

  claim top | u8(Int(byte) % (1 << (8 - count))) == byte
}
