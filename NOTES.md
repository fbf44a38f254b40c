# Notes

## Open questions about the spec
- **How large is a chip?** The spec gives no size. A word has up to 64 data bits, so that an equation is one machine word, and up to 8 check bits. The finder is told both counts, and nothing else about the code.
- **Is it a clue that a bit never flipped?** We say no. Leaks are random, so it may just not have flipped yet. The price is that some codes, mostly with at least as many check bits as data bits, can't be told from a rival. The report says that the reads ran out, though no number would do. The extended Hamming code `--secret 7,b,d,e` is one: it never flips an uncharged bit.
- **Can a check bit be wasted?** We say no: no equation is empty, and no two are the same. No wrong correction could ever rule out such an equation.
- **Should a `--failure` rule codes out?** We say no: it wasn't observed, so it's only explained. A code that can't cause it is still shown, and the exit code doesn't change.
- **Should the report say when `--codes` cuts the list short?** It only says that other codes may explain the wrong corrections, though it knows that they do. A larger `--codes` gives the exact count.
- **Should a run that stops early guess at a code?** We say no: if the reads run out before the sieve has reached every data bit, no code is shown, even with steps to spare.

## Rules that must always hold
1. Every code that I'm shown explains all the wrong corrections that were observed.
2. The chip's real code is never ruled out, so a code that's called the only one is the chip's.
3. Codes that differ only by relabeling the check bits count as one.
4. A search that its budget stopped never says that its answer is the only one.
5. Every raw fault that I'm shown would cause my failure, and none that would is left out.
6. Only charged cells leak, and a single leak never shows.

## Other rules
- Check cells leak as data cells do, each by itself. No cell stores its value inverted.
- The decoder leaves the data alone if the failed checks match no data bit.
- Check bits are numbered in the rising order of their masks, even those given by `--secret`.
- A `--secret` has data bits up to the highest one in its masks.
- The same options always give the same report.
- A wrong correction that's seen again, with the same words written and read, counts once.
- A search that finishes on its very last read or step wasn't stopped, so it's settled.
- When the reads run out, the candidates are searched once more, if they cover every data bit. If they make just one code, it's settled.
- A search that the steps stop always says so, and names the reads too if those ran out. Steps are spent a list of candidates at a time, so some may be left over.
- A search that's stopped early may have no code to show, but it keeps those that were found before and still stand. The codes shown are the first in the order of their masks, and the chip's needn't be among them.
- "(the chip's secret)" is added after the search, which never sees the secret.
- A failure's faults are all listed, those with the fewest cells first.
