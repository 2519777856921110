# Notes

## Open questions
None.

## Rules that must always hold
1. I get back every item that I packed, exactly as many times as I packed it, and nothing else.
2. The same items give the same bytes, in whatever order I list them.
3. Items come back in sorted order.
4. I don't pay for an order, and never get more bytes than the plain sorted form takes.
5. Bytes that claim more items than my limit are refused before any item is unpacked.
6. No bytes, however damaged, crash or hang the program that reads them.
7. Bytes that I packed are only refused if they're really beyond a limit that I gave, and a Reader first gives me every entry before the one that goes over my limit on bytes, whether I read singly or in batches.
8. Packing doesn't crash or hang, whatever the items are.
9. Bytes that I stored go on opening, and the same items go on giving those bytes, in every later version. That goes for tightly packed bytes too.
10. Whatever the bytes are, neither `decode` nor a Reader, over all its calls, hands me more bytes of items than my limit.
11. A Reader that has failed, for either reason, gives that same failure from then on.
12. Tight packing never takes more bytes than ordinary packing of the same items. Unless it takes fewer, it gives exactly the ordinary bytes.
13. Reading tightly packed bytes gives me just what reading the ordinary bytes of the same items would, under any limits: the same items, counts, order and failures.
14. The same items give the same tightly packed bytes, however I list them.
15. Under small limits, a few bytes can't make a reader spend much time or memory, whatever shape they claim. More bytes can, up to the memory that README.md gives for each packed byte.
16. A version from before tight packing never reads tightly packed bytes as other items.
17. A batch never has more entries than I asked for.
18. No entry comes twice or out of order, however I mix batches and single entries.
19. If I load bytes as README.md's example shows, and reading them fails, I've kept nothing from them.
20. Whatever I packed, by either way, and wherever it's cut short, I get only true entries and then a failure.

## Other rules
- If the plain form and the tree are the same size, the plain one is used.
- An entry whose count is 0 is left out, as if it hadn't been given.
- A reader accepts some bytes that the writer wouldn't produce, such as a plain form where a tree is smaller. So only compare bags by bytes that this package wrote, with both packed the ordinary way or both tightly.
