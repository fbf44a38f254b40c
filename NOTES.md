# Notes

## Open questions about the spec
- **How large is a chip?** The spec gives no size. A word has up to 64 data bits, so that an equation is one machine word, and up to 8 check bits. The finder is told both counts, and nothing else about the code.
- **Is it a clue that a bit never flipped?** We say no. Leaks are random, so it may just not have flipped yet. The price is that a few codes, mostly with more check bits than they need, can't be told from a rival, and their search ends at its budget.
- **Can a check bit be wasted?** We say no: no equation is empty, and no two are the same. No wrong correction could ever rule out such an equation.

## Rules that must always hold
1. Every code that I'm shown explains all the wrong corrections that were observed.
2. The chip's real code is never ruled out, so a code that's called the only one is the chip's.
3. Codes that differ only by relabeling the check bits count as one.
4. A search that its budget stopped never says that its answer is the only one.
5. Every raw fault that I'm shown would cause my failure, and none that would is left out.
6. Only charged cells leak, and a single leak never shows.
