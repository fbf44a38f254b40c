# Notes

## Rules that must always hold
1. Every code that's shown explains all the wrong corrections that were observed, or that are in the log.
2. "Only one", "exactly N" and "no code" are true of all codes of the chip's size, or of all with 3 to 8 check bits for a log without `--check-bits`. So a search that its budget stopped never says them. The chip's real code is never ruled out, so a code that's called the only one is the chip's.
3. Codes that differ only by relabeling the check bits count as one.
4. Every raw fault that's shown would cause the failure, and none that would is left out.
5. Only charged cells leak, and a single leak never shows.
6. The order and repetition of a log's lines never change the verdict or the codes.
7. No log crashes the program.
8. A settled run's saved log settles on the same code, given its run's two sizes and as many `--steps`. It never "says too little to search".
9. Each line under a log's verdict appears just when README.md's rule for it says so, and changes no verdict, code, pattern or exit code. So if a log settles with no warning, its code can give every read, and no code with fewer check bits explains it.

## Other rules
### Chips and codes
- The finder is told the chip's numbers of data bits and check bits, or for a log perhaps just the first, and nothing else about the code. "(the chip's secret)" is added after the search.
- Check cells leak as data cells do, each by itself. No cell stores its value inverted.
- Check bits are numbered in the rising order of their masks, even those given by `--secret`.
- A `--secret` has data bits up to the highest one in its masks.
- A given size that has no code at all, such as 64 data bits and 3 check bits, is a wrong option.

### Every report
- The same options, and the same log if there is one, always give the same report.
- It's no clue that a bit never flipped. So some codes can't be told from a rival by any number of reads, such as the extended Hamming code `--secret 7,b,d,e`. A simulated run's report doesn't say so.
- A wrong correction that's seen again, with the same words written and read, counts once, and keeps its first place. The failure that's explained is the last in that order.
- A `--failure` is only explained. It rules out no code, and has no effect on the exit code.
- A failure's faults are listed with the fewest cells first.
- A search that finishes on its very last read or step wasn't stopped, so it's settled.
- Steps are spent a list of candidates at a time, so a search that they stop may leave some over.
- No code is shown until the sieve has reached every data bit, even with steps to spare.
- The codes shown are the first by their number of check bits and then by their masks, and the chip's needn't be among them.
- The number in "exactly 1,663,200 codes" has commas.

### Simulated runs
- When the reads run out, the candidates are searched once more, if they cover every data bit. If they make just one code, it's settled.
- If the reads and the steps both ran out, both are named.
- A search that's stopped early may have no code to show, but it keeps those that were found before and still stand.
- If `--codes` cuts the list short, the report only says that other codes may explain the wrong corrections.
- `--save` replaces its file, whether or not the run settled, and leaves it alone if the options are wrong. If it can't write the file, the report is still printed.

### Logs
- If `--check-bits` is left out, a size that has no code at all takes no steps.
- `--leak` and `--reads` are refused with `--log` even at their default values.
- A comment may hold any bytes, and a byte-order mark at the start is skipped. A log that has only that mark isn't empty, so its line 1 has no line ending.
- A last line that's bad is refused, with no warning that the log may be cut short. So is a read that ends in CR alone.
- A word is too wide by its value, so it may have any number of leading zeros.
- If a log still says too little after the sieve's second try, its "Search:" line and its patterns are those of the first.
- The patterns of `--next` depend on `--seed`, the wrong corrections and the number of reads. So a round that showed nothing new is followed by other patterns, even with the same seed.
