# Reviews

## 2027-01-09, at 1739e48
**No bug was found.** Five gaps are left for the owner.

### What was tried
- 80,000 simulated runs of many sizes, leaks and budgets. Each settled run's log was shuffled, doubled and read back, and also read without `--check-bits`. The codes and faults that were checked against a separate model all agreed with it.
- Hamming, extended Hamming and Hsiao codes of up to 64 data bits: simulated, from the log of one or two 1s, and by `--next`. Also logs of every possible wrong correction, for some 880 chips of 3 to 8 data bits. In both, only chips with a check bit to spare needed `--check-bits`.
- `--next` after 300,000 random reads, with as few as 7 patterns a round, and at 2% to 90% leak. Each run that was followed to its end settled, and no round that was timed took much over 5 s.
- The limits: 16,777,216 candidates (536 MB), 1,663,200 codes, `--next 100000`, ten million reads, a line of 300 MB and the largest seeds.
- Odd lines and line endings, logs cut short, links, pipes, a full disk, and piping `--save` into `--log`.

### For the owner to decide, worst first
1. **Should a log whose last line has no line ending get a warning?** A log that's cut inside its last word can settle on a wrong code, with exit code 0.

       tmp/main --data-bits 8 --seed 63 --save f.log
       head -c -2 f.log | tmp/main --log - --data-bits 8 --check-bits 4

   The last line, `0xa6 0xc4`, becomes `0xa6 0xc`. The report says "Settled" for 6f,dd,ea,f4, but the chip is 6f,b7,ea,f4. Of 476 such cuts at 8 and 16 data bits, 3 settled on a wrong code, and 119 got "No code". It isn't listed as a bug because the cut line is a valid one.

2. **Should the report say when only `--check-bits` can settle a log?** NOTES.md's open question calls a check bit to spare "rare at 64 data bits". That's so of invented chips. But every code that also detects two bad bits (SEC-DED) has one, and that includes the standard (72,64) memory codes. This is a Hsiao code:

       tmp/main --save h.log --secret fffff800000000,3e83e007c00ffc00,7b2111c22388e38e,bd421e043c0f03f0,c0fc0007fff00000,df04225844b12cb7,ef0844a88952555b,f710893112649a6d
       tmp/main --log h.log --data-bits 64

   The report says "more codes than are shown", and shows four of the eight codes with 7 check bits. The chip's is the ninth. `--next` still offered patterns after 20 rounds, though none can help. With `--check-bits 8` it settles.

3. **Should "(found from the log)" say that it assumes at most 8 check bits?** From the log of one or two 1s, 4 of 260 random chips with 64 data bits and 9 check bits settled, with exit code 0. A chip whose ninth check bit is spare gets "8 hidden check bits (found from the log)", and a code that lacks that equation.

4. **Should a settled report mention reads that its code can't give?** Only wrong corrections rule codes out, as NOTES.md says. So the two lines `5 c` and `7 6`, with `--data-bits 4 --check-bits 3`, settle on b,d,e with no warning, though `--failure 7 6` says that no leak could cause the second. Such a read shows that the chip, or the log, isn't what the program assumes.

5. **Should the report say when a chip never makes a wrong correction?** `--secret 7,b,d,e --reads 10000000` sees none, and only says that the budget ran out, as if more reads would help. NOTES.md names this gap.

### What README.md calls proved
Each sentence was read against its claims, and two said too much.
- "The steps are said to have run out just when they stopped a search" was there twice. No claim says when a search may stop: one that gives up with 1,000 steps to spare still proves. That part is only tested.
- "A log that some chip could have made" holds only for a chip with 3 to 8 check bits, and a log with no false read. See gaps 1 and 3.
