# orderless
A Stet package that packs sets and bags of byte strings without spending anything on their order.

Random identifiers won't compress, but a list of n of them spends log2(n!) bits on an order. This package sorts the items, and records only how many go left at each bit. That saves about 2.3 bytes an item on a million. Items may repeat and have any lengths. For identifiers that have a shape, such as UUIDs as text, there's also [tight packing](#tight-packing). [FORMAT.md](FORMAT.md) gives the exact bytes.

## Using it
Add it with `stet add PATH/TO/THIS/FOLDER local/orderless`.

```stet
import local/orderless

fn main() {
  ids = List.filled_by(10_000, _ => Random.bytes(8))
  packed = orderless.encode(ids)  // About 65,200 bytes, in place of 80,000.
  sorted_ids = orderless.decode(packed, max_items: 10_000, max_bytes: 80_000)
  Console.print("{sorted_ids.size} ids in {packed.size} bytes")

  basket = orderless.encode_counts([
    orderless.Entry { item: "pear", count: 500 },
    orderless.Entry { item: "fig" },
  ])

  for entry in orderless.Reader.new(basket, max_items: 1000, max_bytes: 100) {
    Console.print("{entry.count} x {entry.item.utf8_lossy()}")  // 1 x fig, then 500 x pear
  }
}
```

| Call | What it does |
|-|-|
| `encode(items)` | Packs a list of byte strings. |
| `encode_counts(entries)` | Packs borrowed items with their counts. It fails with `CountOverflow` if those add up to more than an Int holds. |
| `encode_tight(items)`, `encode_counts_tight(entries)` | The same two, but they also use the items' shape if that makes the result smaller. |
| `decode(packed, max_items, max_bytes)` | Returns every item in sorted order, with its repeats. |
| `Reader.new(packed, max_items, max_bytes)` | Streams each different item once, with its count, in sorted order. Its `remaining` is how many are still to come, counting repeats. |
| `reader.next_batch(size)` | Returns a Reader's next `size` entries as a list. See [Batches](#batches). |

**Forms.** Ordinary packing gives the *plain form* or a *tree*, whichever is smaller. *Tightly packed bytes* are whatever tight packing returns. That's the *tight form* where it takes fewer bytes than ordinary packing would, and otherwise it's just the ordinary bytes.

Both ways of reading open all three forms, without being told which. Reading fails with `TooManyItems`, `TooManyBytes` or `Damaged`.

**Limits.** A megabyte can stand for hundreds of gigabytes of items, so both ways of reading require both limits. Reaching a limit exactly is allowed.
- `max_items` counts repeats, and is checked first. Empty items cost no bytes but do take memory, and only `max_items` limits those.
- `max_bytes` limits the bytes of the items that are handed back, including any bytes that they share. `decode` counts every copy. A Reader counts each different item once, whatever its count, so if you make the copies yourself, limit those too.
- Unless it finds damage, a Reader returns each entry that fits. The call whose first entry would take it over `max_bytes` fails with `TooManyBytes`, and leaves `remaining` as it was. So does every call after that, even if a later item would fit. Damage that's found in reading an entry is `Damaged`, whatever length the entry claims.
- **Limit the size of the packed bytes too,** before you read them. Neither limit keeps a reader's own memory small, even with a `max_bytes` of 0. Apart from the packed bytes and the items that it hands back, each Reader or call of `decode` can take **up to 800 bytes of memory for each packed byte,** plus 100 kB. That's in a native build, and counts room that's reserved but not yet used. A made-up tree of 1 MB really takes 206 MB before it's refused, and a made-up tight form of 200 kB takes 57 MB.
- For no limit, on bytes that you trust, pass `max_items: Int.max_value(), max_bytes: Size.largest()`.

**Damage.** There's no checksum, and a changed byte often decodes as other items with no failure. Checking for that is the job of whatever stores or sends the bytes. A Reader may return items that you never packed before it finds damage (see [Loading](#loading)), and only checks the end of the bytes when it's asked for an item after the last. So read until it returns none, as `for` does, or an empty batch.

**Bytes that were cut short** give only true entries, and then fail as `Damaged`, unless a limit stops them first. Only the tight form is sure to be refused on opening, and packing tightly doesn't always give that. 1,000 random 16-byte ids pack tightly to their ordinary tree, which without its last byte gives 999 entries before it fails.

examples/demo.stet is a program to start from. Build it with `stet build examples/demo.stet -o tmp/demo`.

## Batches
To stream entries many at a time, ask for batches until one is empty. To store them, follow [Loading](#loading).

- The size is at least 1, has no upper limit, and may differ from call to call. A smaller one is a bug in the caller, and panics. An entry takes one place, whatever its count.
- Each batch is full, except that the last may be short. Once the entries have run out, every batch is empty.
- A batch reads no further than as many calls of `next` would. In the plain form, each of those looks at the item after its entry, to see whether that's another copy. So there, an entry is withheld when the item after it is cut short or out of order. `04 01 61 05 62`, in hex, is `a` and then an item that's cut short, and fails without returning `a`.
- `next_batch` and `next` can be mixed on one Reader. They share its `remaining` and the limits that it was opened with.
- **Stop at an empty batch, and not at a short one.** If a batch meets `max_bytes` or damage after its first entry, it returns the entries that `next` would have, and the next call fails. Only an empty batch says that reading has reached its end with no failure.

Batches take about as long as single entries. test/large_batches.stet reads `user:0` to `user:999999` either way in 0.04 s, or 0.16 s from the tight form.

## Loading
**Don't keep any entry until reading has reached its end with no failure.** One changed bit can give hundreds of entries that you never packed, before any call fails. So this example reads the bytes twice. It holds just those bytes, two Readers and one batch at a time.

```stet
import local/orderless { BatchSize, Count, OwnedEntry, Reader }

// Stands for your database. Each entry has an `item` and its `count`.
pub port Rows {
  insert(batch: [OwnedEntry])
}

// Verify your own checksum of `packed` first, since changed bytes may read without a failure.
pub fn load(packed: [u8], max_items: Count, max_bytes: Size, batch_size: BatchSize = 1000) {
  // Wrong entries may come before a failure, so read to the end once before keeping any.
  var trial = Reader.new(packed, max_items, max_bytes)
  while not trial.next_batch(batch_size).is_empty() {}

  var reader = Reader.new(packed, max_items, max_bytes)
  loop {
    batch = reader.next_batch(batch_size)
    if batch.is_empty() { break }
    Rows.insert(batch)
  }
}
```

**This doesn't catch every change, so you need a checksum of your own.** Store one with the packed bytes, and verify it before you load them. `c`, `a` and `bbbb` pack to `06 01 61 04 62 62 62 62 01 63`, in hex. If the last byte becomes `67`, nothing fails, and `g` is kept in place of `c`.

If your inserts can fail too, make them in one transaction.

## Size and speed
test/large_bags.stet measures these, and fails if a size changes. The times are from one core, and encoding includes the sort.

| A million items | Their own bytes | Packed | Encode | Decode |
|-|-:|-:|-:|-:|
| Random, 8 bytes each | 8,000,000 | 5,688,899 | 0.35 s | 0.1 s |
| Random, 16 bytes each | 16,000,000 | 13,688,900 | 0.35 s | 0.1 s |
| Random, 0 to 40 bytes each | 19,999,845 | 18,417,885 | 0.35 s | 0.2 s |
| Random, 2 bytes each, so mostly repeats | 2,000,000 | 44,685 | 0.1 s | 0.02 s |
| `user:0` to `user:999999` | 10,888,890 | 756,775 | 0.15 s | 0.05 s |

The first two are within 11 bytes of their own size less log2(n!) bits. Bags of mostly repeats save a little less than their order: the fourth would take about 32,900 bytes if it saved it all.

For just a few items, the plain sorted form can be smaller, and is then used in place of the tree. It's the count, and then each item after its length, with repeats written out.

"Smaller than any list" means that the order isn't paid for. It's no promise to beat a compressed list: xz takes 364,436 bytes for the last row's sorted lines. Ordinary packing doesn't look for patterns inside the items, and only saves a prefix when more than 32 different items share it. It spends time on any shared prefix, though, as [Long items](#long-items) shows.

## Tight packing
The tight form uses two things that are found from the items themselves, and still doesn't pay for their order:
- **Which byte values occur at each position,** counted from an item's start. A position with ten values costs about 3.32 bits an item, whatever they are. The list of those values is stored once, and a position stays at eight bits if its list looks like it would cost more than it saves.
- **A start and an ending that all the items share.** Each is stored once, however few the items are and whatever their lengths.

**Choose tight packing** for text UUIDs, hashes in hex, numbers, URLs, padded fields and the like. **Choose ordinary packing** for random bytes, or when time matters more than size. Tight packing is never larger, since it tries both and returns the ordinary bytes unless it can beat them. On identifiers, it takes two to four times as long to pack, and the tight form takes that much longer to read. On [long items](#long-items) the difference can be far greater.

| A million items | Ordinary | Tight | Encode, ordinary and tight | Decode, ordinary and tight |
|-|-:|-:|-:|-:|
| Version 4 UUIDs as text | 31,746,037 | 12,939,783 | 0.35 s, 1.3 s | 0.1 s, 0.4 s |
| 40 hex digits | 35,746,223 | 17,689,783 | 0.35 s, 1.3 s | 0.15 s, 0.45 s |
| 12 decimal digits | 6,839,120 | 2,672,399 | 0.25 s, 0.6 s | 0.1 s, 0.25 s |
| `https://example.org/users/N/profile.json`, for a random N below 10,000,000 | 14,106,749 | 631,787 | 0.3 s, 1.1 s | 0.15 s, 0.5 s |
| `user:0` to `user:999999` | 756,775 | 123,814 | 0.15 s, 0.3 s | 0.05 s, 0.2 s |

**Tight packing finds no other pattern.** It doesn't use how often each value occurs, how one position depends on another, or text that moves about between fields of varying length.

**A stray item can make all the others cost more,** since it adds its values to their positions, and shortens the start and the ending that all share. 100,000 of those URLs take about 102,000 bytes, and 448,000 with `null` among them. So pack different kinds of identifier separately.

A Reader of the tight form holds its shape, as well as one item. The shape takes about 9 bytes for each byte of the longest item, and one for each value that it lists. It's refused as damaged if it's larger than the packed bytes and the count of items could account for, so a few bytes can't claim a large one. But each packed byte can still list 255 values, so limit the size of the packed bytes too.

## Long items
**Long items that are nearly the same are slow to pack,** either way. The tree takes a step for each bit of a start that several items share, even where that saves nothing.

**Packing long items tightly takes far more memory,** even when it then returns the ordinary bytes, since it works out a shape for every position. Here that's about 17 more bytes for each byte of the longest item.

test/long_items.stet measures these. The memory is what packing takes at its peak, beyond the items themselves.

| Two random items of 20 MB | Packing | Packed | Time | Memory |
|-|-|-:|-:|-:|
| Unrelated | Ordinary | 40,000,009 | 0.03 s | 80 MB |
| Unrelated | Tight | 40,000,009 | 1.7 s | 405 MB |
| The same but for their last byte | Ordinary | 40,000,009 | 3.3 s | 80 MB |
| The same but for their last byte | Tight | 20,000,174 | 4.9 s | 425 MB |

A long item in the tight form can be slow to read too. 1,000 text UUIDs and one random item of 20 MB take 0.6 s to read from that, and 0.006 s from their ordinary bytes.

## What's proved
These hold for bags of any size, short of running out of memory. What's said of a Reader holds whether it's read singly or in batches. proved.stet states the laws that span several calls.

Of bytes that came from ordinary or tight packing:
- Within the limits, `decode` returns exactly the items that were packed, in sorted order, each as many times as it was packed. A Reader returns each of them once, in sorted order, with its exact count.
- They're never refused as `Damaged`. They're refused with `TooManyItems` just when there are more than `max_items` items. Otherwise `decode` fails with `TooManyBytes` just when the items' lengths add up to more than `max_bytes`, and a Reader just when the different items' lengths do. A Reader first returns every entry before the one that goes over.
- A batch is the next entries that were packed, and is only short if they've run out or the next one goes over `max_bytes`.
- Each way of packing gives the same bytes for the same items. It doesn't matter what order they're in, whether they're listed or counted, or how their counts are divided among entries.
- An ordinary encoding is the smaller of the plain form and the tree, and is the plain one if they tie. So it's never larger than a list that has a count, and then each item after its length.
- Tightly packed bytes are fewer than the ordinary ones, or else are exactly the same.
- Under any limits, reading tightly packed bytes gives just what reading the ordinary ones does. That covers `decode`'s items or failure, and each of a Reader's answers and its `remaining`.
- Encoding never panics or loops forever. `encode_counts` and `encode_counts_tight` fail just when the counts add up to more than an Int holds.

Of those bytes, in any form, wherever they're cut short:
- A Reader returns only entries that were packed, in order from the first and with their exact counts, and then fails. It never returns none or an empty batch. `decode` always fails.
- The failure is that the bytes end too soon, unless what was packed is really beyond a limit.
- Where tight packing gave fewer bytes than ordinary packing would, `Reader.new` fails.

Of any bytes at all:
- `decode` and `Reader.new` fail with `TooManyItems` exactly when the header, which is the count at the start of the bytes, claims more than `max_items`, and do so before any item is unpacked.
- If `decode` succeeds, it returns just as many items as the header claims, in sorted order and within both limits.
- A batch never has more entries than were asked for, and reads no further than that many calls of `next` would. It's only short if nothing remains, or the next call will fail.
- Each of a Reader's items sorts after the one before, however batches and single entries are mixed, so none comes twice.
- A Reader's `remaining` starts at the header's count, and falls by just the counts that it returns. It never goes below 0, and the Reader only returns none or an empty batch once it's 0.
- The items that a Reader returns, over all its calls, never add up to more than `max_bytes`. `TooManyBytes` names the limit that was given.
- A call of a Reader that fails leaves `remaining` as it was, and every later call gives the same failure.
- No bytes can make `decode` or a Reader panic or loop forever. That doesn't say how much time or memory they take.
- If the example of loading fails, it has inserted nothing. That's proved in examples/load.stet, and a test checks that this page shows the same code.

None of those rules says that the items from changed bytes were ever packed. One flipped bit can give many wrong items, and a Reader may return them before it fails, or never fail.

## What's only tested
- That the bytes follow FORMAT.md, and so that stored bytes go on opening. The proofs show that today's writer and reader agree, and would still pass if both changed together. The bytes are compared with a slow encoder that shares no code with the package, on generated bags, on counts of every width, and on single splits of up to 2^34 items, or 2^56 if they're lopsided. The sizes and hashes of twenty packings of large bags, including those of a million items above, are fixed in test/large_bags.stet.
- That the order's bits are really saved.
- That tight packing saves what's described above, and that the tight form is used whenever it's smaller.
- That the tight form begins as a tree of no items would, which earlier versions refuse.
- That bytes which have more after them are refused.
- That damaged bytes only give `TooManyBytes` if the items read from them exceed the limit, and that damage in an entry is reported even if the entry claims to be too long.
- That from damaged bytes, batches give the same entries and the same failure as reading singly.
- That the plain form withholds just the one entry before an item that's cut short or out of order.
- That the example of loading fails only if a Reader does, and otherwise inserts every entry. test/loading_memory.stet checks that it doesn't hold the whole bag.
- That a reader takes at most 800 bytes of memory for each packed byte, plus 100 kB. test/reader_memory.stet works that figure out, and measures the worst bytes that are known.
- That a call without `max_bytes` doesn't compile.
- That a tree which claims far more different items than its bytes could tell apart is refused at once, and that a shape which is too large for its bytes is refused. That these limits never refuse what was packed is proved.
