# Reviews

## 2027-01-08: independent review
I found no wrong answer, lost item or panic in the package.

### What I tried
- README.md's example, from a program that adds the package, and `stet release`.
- 4,000 generated bags, each also with huge counts, against a new encoder written from FORMAT.md. Each was read back, cut short and extended. JavaScript and Wasm builds gave the same bytes and answers as the native one on 1,000 of them, with and without a flipped bit.
- Ten million ids, three million copies of one item, dense and sequential keys, 10 MB shared prefixes, chains of prefixes, and one huge item among small ones. All came back, and the slowest took 4 s to pack.
- Trees made up to cost time or memory, and `stet test --for 5m`.
- Slips planted in the code, to see what the claims permit. The slip of accepting extra bytes after a tree is only caught by a test, as README.md says.

### Mended
1. **The advice on untrusted input wasn't safe.** It said to pass `max_bytes` or use a Reader. A Reader with a `max_items` of 2^20 took 26 s to return 839 GB from a 1 MB tree, whose items shared an 800 kB prefix. With no limit on items, `decode` took 2.3 GB for 12 bytes of empty items, despite a `max_bytes` of 0. README.md now says what a caller has to do.
2. **Two rules that README.md called proved weren't fully claimed.** `encode_counts` could return the larger form and pass every proof and test, and no claim said that it agreed with `encode`. Both are proved now.
3. **A caller that stops when `remaining` is 0 misses extra bytes at the end.** README.md now says to read until a Reader returns none.

### For the owner to decide
The owner has since settled all four. A limit on bytes is now required, and the other three stay as they were.

Changing any of the last three would change the packed bytes, which rule 9 in NOTES.md forbids, so it would take a new version of the format.

1. **Should a limit on bytes be required?** Without one, `decode` would try to hold all 839 GB above. With 10 MB, it refuses them in 0.2 s. A Reader could take one too, but its callers would have a new failure to handle.
2. **Should there be a checksum?** I flipped a bit in each byte of 1,000 packed 8-byte ids in turn. 88% of those decoded with no failure, and the worst changed at least half of the ids. Four more bytes would catch nearly all of that.
3. **Is "smaller than any list" meant to cover compressed lists?** `user:0` to `user:999999` pack to 756,775 bytes, and their sorted lines take 364,436 with xz. A shared prefix is only saved when more than 32 items share it: with 1 MB in common, 32 items take 32 MB, and 33 take 1 MB.
4. **Does it matter that bags of mostly repeats save a little less than their order?** A million random 2-byte items take about 44,700 bytes, where their own size less their order's bits is 32,900. The difference is 0.6% of the input.

## 2027-01-08: review after tight packing and batches
I found no bug.

### What I tried
- README.md's two examples, from a program that adds the package. The compiler refuses a `for` or a `first()` that would silently advance a copy of a Reader.
- 3,000 generated bags, with ties, prefixes, strays and counts up to the largest Int, against a new encoder of all three forms written from FORMAT.md. The bytes were the same. The version from before tight packing gave the same ordinary bytes, and refused all the tight forms.
- 24,000 reads of those bags in random mixes of batches and single entries, with the limit on bytes met exactly, one short, random and absent.
- 32,000 packings that were cut short, extended or changed. Batches gave the same entries, `remaining` and failure as reading singly. Those cut short or extended were all refused, and gave only true entries first.
- 100,000 made-up trees and tight forms under small limits, which took under a second in all.
- 25 large bags, packed both ways: ten million numbers, three million copies, 200 MB of hex, chains of prefixes, shared starts and endings of 1 MB, and a 20 MB item among a million small ones. All came back, and the slowest took 13 s to pack. Batches of 1, of 1,000 and of everything took about as long as single entries.

### For the owner to decide
These are gaps that the documents or the claims already allow. The owner has since settled the first, third and fourth: the answers stay, and README.md was corrected.

1. **Should README.md's batch loop be used on bytes that haven't been checked?** Having no checksum is settled, but that loop stores each batch before the end is reached. I flipped one random bit in 1,000 tightly packed UUIDs, 1,000 times. In 996 of those a batch held entries that were never packed, typically about 350 of them. A later call failed in 978, by when the rows would have been inserted, and in 18 nothing failed. A caller has to check the bytes first, or undo its inserts on a failure.
2. **Should a batch that meets a failure come back short?** With a limit of 11 bytes, a batch of 5 from the ticket's basket is `fig`, `kiwi` and `lime`, and only the next call fails. A loop that takes a short batch for the last one loses 503 items with no warning. README.md warns of it, and failing at once would break rule 7 in NOTES.md.
3. **Should `max_bytes` limit a shape too?** With a `max_items` of a million and a `max_bytes` of 0, `Reader.new` took 57 MB and 1 s on 220 kB of a made-up tight form. That's about 250 bytes of memory for each packed byte, and only `max_items` holds it down. With 100 items, the same shape was refused at once.
4. **Does it matter that the plain form looks one item ahead?** It has to, to find an entry's count. So `04 01 61 05 62`, which is `a` and then an item that's cut short, fails as damaged on a batch of 1 without returning `a`, though "a full batch doesn't read past its last entry". `next` does the same.

## 2027-01-08: review of sizes, other builds and callers
I found no wrong item, lost item or panic. One answer goes against a line of NOTES.md. That line has since been corrected, and README.md now covers the second and third questions.

### Bug
1. **Bytes from tight packing that were cut short aren't always refused by `Reader.new`.** This is minor, since the entries are true ones and the failure does come.
   - **Input:** `encode_tight` of `c`, `a` and `bbbb`, less its last byte, which is `06 01 61 04 62 62 62 62 01`. Open it with limits of 3 items and 6 bytes.
   - **Right answer:** `Reader.new` fails as damaged. NOTES.md says "Tight bytes that were cut short are refused by `Reader.new`, before any entry is returned", and in its rule 14, "tight bytes" are whatever tight packing returns. If the line only means FORMAT.md's tight form, then its wording is what's wrong, since a caller doesn't choose the form.
   - **What it did:** `Reader.new` succeeded, a batch returned `a`, and the next failed as truncated. Packed tightly and cut the same way, the ticket's basket gave four of its five entries first, and 1,000 random 16-byte ids gave 999. A loader that relies on that line to insert nothing from a short file would insert those.

### What I tried
- 1,500 generated bags, 955 of them in the tight form, with counts around 2^31, 2^32, 2^53 and up to the largest Int. Each was read in batches: whole, under a random limit, with a bit flipped, cut short, and twice over. JavaScript and Wasm builds gave the same bytes, entries and failures as the native one. JavaScript is slow: a million text UUIDs took 30 s to pack tightly and 13 s to read, where Wasm took 2 s and 0.9 s.
- The sizes of about 30 kinds of bag, including version 7 UUIDs, keys of two parts, IP and MAC addresses, base64, UTF-16, Chinese text, floats and little-endian counters. All came back. With 2 to 255 arbitrary values at each position, 100,000 items packed tightly to within 500 bytes of the ideal.
- From a program that adds the package: a Reader kept in a record, one copied midway, four tasks reading the same bytes, two bags merged through their entries, and packings nested 200 deep. The package also works under that program's `stet run` and `stet test`.
- Two million keys in five orders and as three tied values, which each took under 5 s to pack tightly, and a million bags of up to five items, which took 4 s in all.
- Varints that are padded, too long or too large. Padded ones are read, and the others are refused as damaged.

### For the owner to decide
These are gaps that the documents already allow.

1. **Should tight packing do better on keys with one of a few starts?** 100,000 keys of one UUID, a slash and 12 random digits take 308,844 bytes. With either of two UUIDs, they take 628,098, though the choice is only one bit a key. Packing the two groups apart takes 321,436, xz takes 399,100, and even a list of that bit and the number, order included, would take about 511,000. README.md says that it doesn't use how one position depends on another, but a user may not see these as "different kinds of identifier".
2. **Do very long items that are nearly the same cost too much to pack?** For two of 200 MB that differ in their last byte, ordinary packing took 35 s and saved nothing. Tight packing halved them, but took 60 s and 4.5 GB. With 50 MB each, ordinary packing took 7 s, against 0.07 s for two that are unrelated. README.md warns of tight packing's time on long items, but not of its memory while packing, or of ordinary packing's time.
3. **The last review's third question applies to trees too.** With a `max_items` of a million and a `max_bytes` of 0, a made-up tree of 125 kB that splits off one item at each bit took 25 MB before it was refused as damaged. That's about 200 bytes of memory for each packed byte.
