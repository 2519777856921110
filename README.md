# orderless
This Stet package packs sets and bags of byte strings without spending anything on their order. Items may repeat and have any lengths, and they come back sorted.

Random identifiers won't compress, but a list of n of them spends log2(n!) bits on an order. This package sorts the items, and records only how many go left at each bit. That saves about 2.3 bytes an item on a million.

## Packing and reading a bag
Add the package with `stet add PATH/TO/THIS/FOLDER local/orderless`, and run this program:

```stet
import local/orderless

fn main() {
  ids = List.filled_by(10_000, _ => Random.bytes(8))
  packed = orderless.encode(ids)
  sorted_ids = orderless.decode(packed, max_items: 10_000, max_bytes: 80_000)
  Console.print("{sorted_ids.size} ids take {packed.size / 1000} kB in place of 80")

  basket = orderless.encode_counts([
    orderless.Entry { item: "pear", count: 500 },
    orderless.Entry { item: "fig" },
  ])

  for entry in orderless.Reader.new(basket, max_items: 1000, max_bytes: 100) {
    Console.print("{entry.count} x {entry.item.utf8_lossy()}")
  }
}
```

It prints:

```text
10000 ids take 65 kB in place of 80
1 x fig
500 x pear
```

| Call | What it does |
|-|-|
| `encode(items)` | Packs a list of byte strings. |
| `encode_counts(entries)` | Packs *entries*, each of which is a borrowed item and its count. It fails with `CountOverflow` if the counts add up to more than an Int holds. |
| `encode_tight(items)`, `encode_counts_tight(entries)` | Do the same, but also use the items' shape if that makes the result smaller. |
| `decode(packed, max_items, max_bytes)` | Returns every item, with its repeats. |
| `Reader.new(packed, max_items, max_bytes)` | Streams one entry for each different item. Its `remaining` is how many items are still to come, counting repeats. |
| `reader.next()`, `reader.next_batch(size)` | Return a Reader's next entry, or a list of its next `size` entries. |

Reading fails with `TooManyItems`, `TooManyBytes` or `Damaged`. Before you read bytes that you don't trust, see [Limits](#limits) and [Damaged bytes](#damaged-bytes). Before you store what you read, see [Loading](#loading).

## Which packing to choose
- **Choose ordinary packing** for random bytes, or when time matters more than size.
- **Choose tight packing** for text UUIDs, hashes in hex, numbers, URLs, padded fields and the like. It often takes less than half the room, but two to four times as long to pack and to read. On [long items](#long-items) it can cost far more.

Ordinary packing gives a *tree*, unless the *plain form* is as small. That's just the count, and then each item after its length. Tight packing also tries the *tight form*, and returns the ordinary bytes unless that beats them. Reading opens all three forms without being told which, and [FORMAT.md](FORMAT.md) gives their exact bytes.

The tight form stores a start and an ending that all the items share just once. It also lists the byte values that occur at each position, where that looks worth its cost, so a position with ten values takes about 3.32 bits an item.

**Tight packing finds no other pattern.** It doesn't use how often each value occurs, how one position depends on another, or text that moves about between fields of varying length.

**A stray item can make all the others cost more,** since it adds its values to their positions, and shortens the start and the ending that all share. 100,000 of the URLs in [Size and speed](#size-and-speed) take about 102,000 bytes, and 448,000 with `null` among them. So pack different kinds of identifier separately.

## Limits
A megabyte can stand for hundreds of gigabytes of items, so both ways of reading require both limits. Reaching a limit exactly is allowed. For no limit, on bytes that you trust, pass `max_items: Int.max_value(), max_bytes: Size.largest()`.

- `max_items` counts repeats, and is checked first. Empty items cost no bytes but do take memory, and only `max_items` limits those.
- `max_bytes` limits the bytes of the items that are handed back, including any bytes that they share. `decode` counts every copy. A Reader counts each different item once, whatever its count, so if you make the copies yourself, limit those too.

A Reader returns each entry that fits, and then fails with `TooManyBytes`, even if a later item would fit. Damage that's found in reading an entry is `Damaged`, whatever length the entry claims.

**Limit the size of the packed bytes too,** before you read them. Neither limit keeps a reader's own memory small, even with a `max_bytes` of 0, since it holds a tree's unread branches or a tight form's lists of values. Apart from the packed bytes and the items that it hands back, each Reader or call of `decode` can take **up to 800 bytes of memory for each packed byte,** plus 100 kB. That's in a native build, and counts room that's reserved but not yet used. A made-up tree of 1 MB really takes 206 MB before it's refused, and a made-up tight form of 200 kB takes 57 MB.

## Damaged bytes
**There's no checksum, and a changed byte often reads as other items with no failure.** So store a checksum of your own with the packed bytes, and verify it before you read them. `c`, `a` and `bbbb` pack to `06 01 61 04 62 62 62 62 01 63`, in hex. If the last byte becomes `67`, nothing fails, and you get `g` in place of `c`.

**Read a Reader to its end,** as `for` does. It only checks the end of the bytes when it's asked for an entry after the last.

**Bytes that were cut short may still open.** Only the tight form is sure to be refused at once, and packing tightly doesn't always give that. 1,000 random 16-byte ids pack tightly to their ordinary tree, which without its last byte gives 999 entries before it fails.

The plain form looks at the item after each entry, to see whether that's another copy. So it withholds an entry when the item after it is cut short or out of order. `04 01 61 05 62` is `a` and then an item that's cut short, and fails without returning `a`.

## Batches
**Ask for batches until one is empty, and don't stop at a short one.** A batch is short when the entries run out, but also when it meets `max_bytes` or damage after its first entry. It then returns the entries that `next` would have, and the next call fails.

A batch's size has no upper limit, and may differ from call to call. A size below 1 is a bug in the caller, and panics. An entry takes one place, whatever its count. You can mix `next_batch` and `next` on one Reader, and they share its `remaining` and its limits.

## Loading
**Don't keep any entry until reading has reached its end with no failure.** One changed bit can give hundreds of entries that you never packed, before any call fails. So this example reads the bytes twice. It holds just those bytes, two Readers and one batch at a time.

```stet
import local/orderless { BatchSize, Count, OwnedEntry, Reader }

// Stands for your database. Each entry has an `item` and its `count`.
pub port Rows {
  insert(batch: [OwnedEntry])
}

// Verify your own checksum of `packed` first, since changed bytes may read without a failure.
pub fn load(packed: [u8], max_items: Count, max_bytes: Size, batch_size: BatchSize = 1000) {
  // Wrong entries may come before a failure, so read to the end once before keeping any.
  var trial = Reader.new(packed, max_items, max_bytes)
  while not trial.next_batch(batch_size).is_empty() {}

  var reader = Reader.new(packed, max_items, max_bytes)
  loop {
    batch = reader.next_batch(batch_size)
    if batch.is_empty() { break }
    Rows.insert(batch)
  }
}
```

If your inserts can fail too, make them in one transaction.

## Size and speed
test/large_bags.stet measures these, and fails if a size changes. The times are from one core, and encoding includes the sort.

| A million items | Their own bytes | Packed | Encode | Decode |
|-|-:|-:|-:|-:|
| Random, 8 bytes each | 8,000,000 | 5,688,899 | 0.35 s | 0.1 s |
| Random, 16 bytes each | 16,000,000 | 13,688,900 | 0.35 s | 0.1 s |
| Random, 0 to 40 bytes each | 19,999,845 | 18,417,885 | 0.35 s | 0.2 s |
| Random, 2 bytes each, so mostly repeats | 2,000,000 | 44,685 | 0.1 s | 0.02 s |

The first two are within 11 bytes of their own size less log2(n!) bits. Bags of mostly repeats save a little less than their order: the fourth would take about 32,900 bytes if it saved it all.

| A million items | Ordinary | Tight | Encode, ordinary and tight | Decode, ordinary and tight |
|-|-:|-:|-:|-:|
| Version 4 UUIDs as text | 31,746,037 | 12,939,783 | 0.35 s, 1.3 s | 0.1 s, 0.4 s |
| 40 hex digits | 35,746,223 | 17,689,783 | 0.35 s, 1.3 s | 0.15 s, 0.45 s |
| 12 decimal digits | 6,839,120 | 2,672,399 | 0.25 s, 0.6 s | 0.1 s, 0.25 s |
| `https://example.org/users/N/profile.json`, for a random N below 10,000,000 | 14,106,749 | 631,787 | 0.3 s, 1.1 s | 0.15 s, 0.5 s |
| `user:0` to `user:999999` | 756,775 | 123,814 | 0.15 s, 0.3 s | 0.05 s, 0.2 s |

Not paying for an order is no promise to beat a compressed list: xz takes 364,436 bytes for the last row's sorted lines. Ordinary packing doesn't look for patterns inside the items, and only saves a shared start when more than 32 different items have it.

Reading in batches takes about as long as reading singly, as test/large_batches.stet shows.

## Long items
**Long items that are nearly the same are slow to pack,** either way. The tree takes a step for each bit of a start that several items share, even where that saves nothing.

**Packing long items tightly takes far more memory,** even when it then returns the ordinary bytes, since it works out a shape for every position. Here that's about 17 more bytes for each byte of the longest item.

test/long_items.stet measures these. The memory is what packing takes at its peak, beyond the items themselves.

| Two random items of 20 MB | Packing | Packed | Time | Memory |
|-|-|-:|-:|-:|
| Unrelated | Ordinary | 40,000,009 | 0.03 s | 80 MB |
| Unrelated | Tight | 40,000,009 | 1.7 s | 405 MB |
| The same but for their last byte | Ordinary | 40,000,009 | 3.3 s | 80 MB |
| The same but for their last byte | Tight | 20,000,174 | 4.9 s | 425 MB |

A long item in the tight form can be slow to read too. 1,000 text UUIDs and one random item of 20 MB take 0.6 s to read from that, and 0.006 s from their ordinary bytes. A Reader of the tight form also holds about 9 bytes for each byte of the longest item, and one for each value that's listed.

## What's proved
These hold for bags of any size, short of running out of memory, and whether a Reader is read singly or in batches.

**Of either way of packing:**
- You get back exactly the items that you packed, in sorted order and with their exact counts. They're refused just when they're really beyond a limit, and a Reader first returns every entry before the one that goes over `max_bytes`. A batch of them is only short at the end or at that entry.
- The same items give the same bytes, whatever their order, and however they're divided into entries.
- Ordinary packing chooses the smaller of its two forms, so it's never larger than the plain one. Tight packing gives fewer bytes than that, or the very same ones.
- Under any limits, both packings give the same entries, `remaining` and failures.
- Wherever the bytes are cut short, you get only true entries, in order from the first. Reading then fails because the bytes end too soon, unless the items are really beyond a limit. A tight form fails on opening.
- Packing never panics or loops forever, and only fails for counts that overflow.

**Of any bytes at all:**
- They're refused with `TooManyItems` just when the count at their start is above `max_items`, and before any item is unpacked. Reading that ends well gives just that many items, and a Reader's `remaining` falls by just the counts that it returns.
- The items that you get are in sorted order and add up to at most `max_bytes`, and no entry comes twice. That doesn't say that they were ever packed.
- A batch has at most the entries that you asked for, and reads no further than that many calls of `next` would. It's only short if nothing remains, or the next call will fail.
- Once a Reader has failed, every later call gives the same failure. A failure for a limit names that limit.
- Reading never panics or loops forever. That doesn't say how much time or memory it takes.
- If the example of loading fails, it has inserted nothing.

## What's only tested
- **The bytes follow FORMAT.md,** so that stored bytes go on opening, and versions from before the tight form refuse it. The proofs would still pass if the writer and the reader changed together. So the bytes are compared with those of a slow encoder that shares no code with the package, and twenty large packings have fixed sizes and hashes.
- **The savings are as described,** both of the order's bits and by tight packing, which uses the tight form whenever it's smaller.
- **Other damage is reported as described.** That covers extra bytes at the end, the entry that the plain form withholds, whether `Damaged` or `TooManyBytes` comes first, and batches giving the same entries and failure as reading singly.
- **A reader keeps within the memory above.** A tree or a shape that's far too large for its bytes is refused at once.
- **The example of loading inserts every entry** unless a Reader would fail, and doesn't hold the whole bag.
- **This page's examples are true.** The first prints what's shown, and the second is the code that's proved. A call without `max_bytes` doesn't compile.

## Where things are
- orderless.stet has the public calls and their claims. The parts of any module are in a folder of its name, so this one's are in orderless/.
- codec/ has the header, a module for each of the three forms, and the coders that those are made of.
- NOTES.md has the rules that must always hold, and proved.stet begins with a list of where they're proved.
- examples/ has the example of loading, and a program to start from, which `stet run examples/demo.stet` runs.
- tests/ has the tests of the public calls by topic, their helpers and the slow encoder. A module's own tests are beside it. `stet test` runs all of those.
- test/ is where `stet test --scripts` looks for scripts. They check what only a real build shows, such as the largest bags and the memory that they take.
