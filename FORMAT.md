# The packed format
A varint is an unsigned LEB128 number. Items are sorted by their bytes, with a prefix before what extends it, and an item's bits are taken highest first. `/` rounds down.

The bytes begin with a varint, which is twice the count of items, including repeats, plus 1 if a tree follows. The writer uses the tree only if it's smaller than the plain form.

A tree can't have no items, so if that varint is 1, the tight form follows instead. Only tight packing writes it, and only if it's smaller than both of the others. Versions from before it was added refuse it as damaged.

## The plain form
Each item in sorted order, with repeats written out, as a varint length and then its bytes.

## The tree form
A varint length, that many range-coded bytes, and then the tails. The coded bytes hold:

1. Three *numbers* from one set of flags: the repeats (the count, less the number of different items) in `0..=count - 1`, the shortest length in `0..=2^56`, and the longest less the shortest in `0..=2^56 - shortest`.
2. The branch of all the different items, at a depth of 0 bits, with the shortest length as its minimum.

A branch is coded by the first of these that applies.

- **It has one item.** Its length is a *number* from the minimum to the longest. The `b` bits up to the next byte boundary are one symbol out of `2^b`, and its other bytes are added to the tails. Its repeats follow.
- **Its depth is 8 times its minimum.** A *flag* says whether an item has just that length, and if so, its repeats follow. There's a flag for each length up to 63, and longer ones share the last. The other items follow as a branch of the same depth, whose minimum is one greater.
- **Otherwise,** a *split* says how many have a 0 next. Those follow as a branch one bit deeper, and then those with a 1. An empty branch is left out.

An item's repeats are a *number* from 0 to the repeats that are still unspent, except that the last item takes all of those, and nothing is coded. Lengths have one set of flags, and repeats another.

### Splits
A split of `n <= 32` items is a symbol whose weights are row `n` of Pascal's triangle.

For more, let `m` be the size of the smaller side, and `u = n / 2 - 2 * isqrt(n)`. One *flag*, which all such splits share, says whether `m < u`.

- If so, `m` is a *number* in `0..=u - 1`, from a set of flags for that purpose.
- If not, it's a symbol, where `m` runs from `n / 2` down to `u`. The first weight is `2^32 / (n / 2 - u + 1)`, and the one after `m`'s is that weight times `m`, divided by `n - m + 1` and rounded up. Last of all, if `n` is even, the first weight is halved and rounded up.

Unless the sides are equal, one symbol out of 2 follows, which is 1 if the 0 side is the larger.

### Numbers
While the bounds differ, a *flag* says whether the number is at least a threshold, and the bounds narrow to match. The threshold is above the lower bound and no greater than the upper. It's the least power of two there, or if there's none, the number there with the most trailing zeros.

In a set of flags, each threshold below 1024 has its own, and so has each power of two. The others share one if they have as many trailing zeros.

### Flags
A flag is a symbol with weights for no and yes, which start at 1. After each use, if either is above 65,533, each becomes `weight / 2 + 1`. Then 2 is added to the answer's.

### Symbols
The coder has a big-endian number `low`, at first seven zero bytes, and a `range`, at first `2^56`. For each symbol, `step` is `range` divided by the total of the weights. `low` grows by `step` times the weights before the symbol, and `range` becomes `step` times its own. Then, while `range < 2^48`, it's multiplied by 256, and a zero byte is appended to `low`.

At the end, `2^48 - 1` is added to `low`. The coded bytes are `low` without its last six.

## The tight form
The *ending* is the longest that all the items share, which may be empty or all of an item. An item's *stem* is what comes before that. After the 1 come:

1. Four varints: the count of items, including repeats; the number `n` of different items; the shortest stem's length; and the longest's.
2. A varint length, and the ending.
3. A varint length, and that many range-coded bytes.

The coded bytes use the tree form's numbers, flags and symbols. They hold the shape, and then each different item's stem and repeats, in the sorted order of the whole items. Repeats are coded as in the tree form, from a set of flags of their own.

A reader refuses a shape that the coded bytes couldn't have paid for. If there are `c` of those, the longest stem has at most `c + 7` bytes, and the shape lists at most `longest + 8 * c + 56 * n` values in all. Every true bag is within both.

### The shape
Each position of the longest stem either *lists* the byte values that the stems have there, or is *open* and lists none. A byte's *digit* is its place in the ascending list, from 0, and the position's *radix* is the size of the list. At an open position, the digit is the byte and the radix is 256. A start that all the stems share is just a run of positions that list one value.

For each position in turn:

1. How many values it lists is a *number* in `0..=255`. There are three sets of flags for this, for when the position before listed none, one or more. The first position uses the set for none.
2. The least value, if there are any, is one symbol out of 256.
3. Each other value, less the value `v` before it, is a *number* in `1..=255 - v`, from a fourth set of flags.

Say that `m` different stems reach a position, and have `k` values there. Let `p = 2^w` be the least power of two that's at least `k`. The writer lists the values just if it estimates that this saves more bits than it costs:

- It saves `m * (8 - w) + (3 * m * (p - k)) / (p + k)`.
- One value costs 8. Several cost 16, plus `2 * b - 1` for each value after the least, where `b` is how many binary digits its difference from the one before has.

### Stems
A stem's *head* is its first few positions, and the head's *span* is the product of their radixes. The head starts empty, with a span of 1, and takes in the stem's next position for as long as there is one and the span is below both `256 * n` and `2^48`.

The head's digits, highest first, make a number below the span. The *gap* is that number, less the one that the stem before makes from the same positions, with a digit of 0 for any that it lacks. An empty stem comes before the first. The *stride* is `span / (4 * n)`, or 1 if that's 0. A stem is coded as:

1. Its length, which is a *number* from the shortest to the longest, from a set of flags for lengths.
2. `gap / stride`, which is a *number* in `0..=(span - 1) / stride`, from another set.
3. The remainder of that division, as one symbol out of `stride`.
4. Each digit after the head, as one symbol out of its radix.
