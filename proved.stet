// The laws of `encode` and `encode_counts`, in terms of what their callers pass.

import leb128
import ./codec/bag { Bag, Entry, count_of }
import ./orderless

pub proof fn only_counts_matter(a: List<Entry>, b: List<Entry>) {
  require every item: [u8] { count_of(a, item) == count_of(b, item) }

  claim if orderless.encode_counts(a) returns first {
    if orderless.encode_counts(b) returns second { first == second }
  }

  if Bag.of(a) returns first {
    if Bag.of(b) returns second { bag.same_counts_same_bag(first, second) }
  }
}

pub proof fn order_is_ignored(a: [List<u8>], b: [List<u8>]) {
  require is_permutation(a, b)

  claim if orderless.encode(a) returns first {
    if orderless.encode(b) returns second { first == second }
  }

  only_counts_matter(a.map(item => Entry { item }), b.map(item => Entry { item }))
}

pub proof fn never_larger_than_a_list(items: [List<u8>]) {
  claim orderless.encode(items).size
    <= leb128.encoding(2 * items.size).size
      + items.sum(item => leb128.encoding(item.size).size + item.size)
}
