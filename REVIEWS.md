# Reviews

## 2027-01-08: independent review
I found no wrong answer, lost item or panic in the package.

### What I tried
- README.md's example, from a program that adds the package, and `stet release`.
- 4,000 generated bags, each also with huge counts, against a new encoder written from FORMAT.md. Each was read back, cut short and extended. JavaScript and Wasm builds gave the same bytes and answers as the native one on 1,000 of them, with and without a flipped bit.
- Ten million ids, three million copies of one item, dense and sequential keys, 10 MB shared prefixes, chains of prefixes, and one huge item among small ones. All came back, and the slowest took 4 s to pack.
- Trees made up to cost time or memory, and `stet test --for 5m`.
- Slips planted in the code, to see what the claims permit. The slip of accepting extra bytes after a tree is only caught by a test, as README.md says.

### Mended
1. **The advice on untrusted input wasn't safe.** It said to pass `max_bytes` or use a Reader. A Reader with a `max_items` of 2^20 took 26 s to return 839 GB from a 1 MB tree, whose items shared an 800 kB prefix. With no limit on items, `decode` took 2.3 GB for 12 bytes of empty items, despite a `max_bytes` of 0. README.md now says what a caller has to do.
2. **Two rules that README.md called proved weren't fully claimed.** `encode_counts` could return the larger form and pass every proof and test, and no claim said that it agreed with `encode`. Both are proved now.
3. **A caller that stops when `remaining` is 0 misses extra bytes at the end.** README.md now says to read until a Reader returns none.

### For the owner to decide
The owner has since settled all four. A limit on bytes is now required, and the other three stay as they were.

Changing any of the last three would change the packed bytes, which rule 9 in NOTES.md forbids, so it would take a new version of the format.

1. **Should a limit on bytes be required?** Without one, `decode` would try to hold all 839 GB above. With 10 MB, it refuses them in 0.2 s. A Reader could take one too, but its callers would have a new failure to handle.
2. **Should there be a checksum?** I flipped a bit in each byte of 1,000 packed 8-byte ids in turn. 88% of those decoded with no failure, and the worst changed at least half of the ids. Four more bytes would catch nearly all of that.
3. **Is "smaller than any list" meant to cover compressed lists?** `user:0` to `user:999999` pack to 756,775 bytes, and their sorted lines take 364,436 with xz. A shared prefix is only saved when more than 32 items share it: with 1 MB in common, 32 items take 32 MB, and 33 take 1 MB.
4. **Does it matter that bags of mostly repeats save a little less than their order?** A million random 2-byte items take about 44,700 bytes, where their own size less their order's bits is 32,900. The difference is 0.6% of the input.
