// Which form each way of packing chooses, and the terms in which claims describe packed bytes.

part of orderless

// The tree, unless the plain form is as small.
fn encode_bag(items: Bag) -> List<u8> {
  claim is_packing_of(result, items) and is_ordinary(result) and is_smallest(result, items)

  plain_header = Header { form: :plain, count: items.total }
  var out = List<u8>()
  if items.total > 0 {
    Header { form: :tree, count: items.total }.write(edit out)
    tree.write(edit out, items)
    if not plain.fits(items, out.size - plain_header.size()) { return out }
    out.clear()
  }

  plain_header.write(edit out)
  plain.write(edit out, items)
  out
}

// The tight form, unless the ordinary bytes are as small.
fn encode_bag_tight(items: Bag) -> List<u8> {
  claim is_packing_of(result, items)

  ordinary = encode_bag(items)
  if items.total == 0 { return ordinary }

  var out = List<u8>()
  Header { form: :tight, count: items.total }.write(edit out)
  tight.write(edit out, items)
  if out.size < ordinary.size { out } else { ordinary }
}

// Whether `packed` is a header, and then the bag in the form that it names.
pub spec fn is_packing_of(packed: [u8], items: Bag) -> Bool {
  opaque

  claim if result { claimed_count(packed) == items.total }

  if packed == plain_packing(items) { return true }
  if items.total == 0 { return false }

  tree_header = Header { form: :tree, count: items.total }.bytes()
  tight_header = Header { form: :tight, count: items.total }.bytes()
  (packed.starts_with(tree_header) and tree.is_form_of(packed[tree_header.size..], items))
    or (packed.starts_with(tight_header) and tight.is_form_of(packed[tight_header.size..], items))
}

spec fn plain_packing(items: Bag) -> List<u8> {
  Header { form: :plain, count: items.total }.bytes() + plain.bytes_of(items.entries)
}

pub spec fn is_ordinary(packed: [u8]) -> Bool { not has_tight_mark(packed) }

// Whether neither ordinary form of the bag is smaller than `packed`, which is the plain one if that
// ties.
pub spec fn is_smallest(packed: [u8], items: Bag) -> Bool {
  count = items.total
  plain_size = Header { form: :plain, count }.bytes().size + bag.plain_form_size(items.entries)
  packed.size <= plain_size
    and (packed.size < plain_size or packed == plain_packing(items))
    and (count == 0
      or packed.size <= Header { form: :tree, count }.bytes().size + tree.form_size(items))
}
