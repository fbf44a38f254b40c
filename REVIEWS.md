# Reviews

## 2027-01-09, at 1739e48
**No bug was found.** Five gaps are left for the owner.

### What was tried
- 80,000 simulated runs of many sizes, leaks and budgets. Each settled run's log was shuffled, doubled and read back, and also read without `--check-bits`. The codes and faults that were checked against a separate model all agreed with it.
- Hamming, extended Hamming and Hsiao codes of up to 64 data bits: simulated, from the log of one or two 1s, and by `--next`. Also logs of every possible wrong correction, for some 880 chips of 3 to 8 data bits. In both, only chips with a check bit to spare needed `--check-bits`.
- `--next` after 300,000 random reads, with as few as 7 patterns a round, and at 2% to 90% leak. Each run that was followed to its end settled, and no round that was timed took much over 5 s.
- The limits: 16,777,216 candidates (536 MB), 1,663,200 codes, `--next 100000`, ten million reads, a line of 300 MB and the largest seeds.
- Odd lines and line endings, logs cut short, links, pipes, a full disk, and piping `--save` into `--log`.

### For the owner to decide, worst first
1. **Should a log whose last line has no line ending get a warning?** A log that's cut inside its last word can settle on a wrong code, with exit code 0.

       tmp/main --data-bits 8 --seed 63 --save f.log
       head -c -2 f.log | tmp/main --log - --data-bits 8 --check-bits 4

   The last line, `0xa6 0xc4`, becomes `0xa6 0xc`. The report says "Settled" for 6f,dd,ea,f4, but the chip is 6f,b7,ea,f4. Of 476 such cuts at 8 and 16 data bits, 3 settled on a wrong code, and 119 got "No code". It isn't listed as a bug because the cut line is a valid one.

2. **Should the report say when only `--check-bits` can settle a log?** NOTES.md's open question calls a check bit to spare "rare at 64 data bits". That's so of invented chips. But every code that also detects two bad bits (SEC-DED) has one, and that includes the standard (72,64) memory codes. This is a Hsiao code:

       tmp/main --save h.log --secret fffff800000000,3e83e007c00ffc00,7b2111c22388e38e,bd421e043c0f03f0,c0fc0007fff00000,df04225844b12cb7,ef0844a88952555b,f710893112649a6d
       tmp/main --log h.log --data-bits 64

   The report says "more codes than are shown", and shows four of the eight codes with 7 check bits. The chip's is the ninth. `--next` still offered patterns after 20 rounds, though none can help. With `--check-bits 8` it settles.

3. **Should "(found from the log)" say that it assumes at most 8 check bits?** From the log of one or two 1s, 4 of 260 random chips with 64 data bits and 9 check bits settled, with exit code 0. A chip whose ninth check bit is spare gets "8 hidden check bits (found from the log)", and a code that lacks that equation.

4. **Should a settled report mention reads that its code can't give?** Only wrong corrections rule codes out, as NOTES.md says. So the two lines `5 c` and `7 6`, with `--data-bits 4 --check-bits 3`, settle on b,d,e with no warning, though `--failure 7 6` says that no leak could cause the second. Such a read shows that the chip, or the log, isn't what the program assumes.

5. **Should the report say when a chip never makes a wrong correction?** `--secret 7,b,d,e --reads 10000000` sees none, and only says that the budget ran out, as if more reads would help. NOTES.md names this gap.

### What README.md calls proved
Each sentence was read against its claims, and two said too much.
- "The steps are said to have run out just when they stopped a search" was there twice. No claim says when a search may stop: one that gives up with 1,000 steps to spare still proves. That part is only tested.
- "A log that some chip could have made" holds only for a chip with 3 to 8 check bits, and a log with no false read. See gaps 1 and 3.

## 2027-01-09, at cb7a76b
A second review of the same code, looking where the first didn't. **No bug was found.** Four more gaps are left for the owner.

### What was tried
- The ticket's two promises without `--check-bits`, on many chips of 64 data bits and 7 or 8 check bits. All 2,000 logs of one or two 1s settled on the chip's code. So did all 400 runs of `--next 200`, in at most 7 rounds with 8 check bits, and at most 12 with 7.
- Ordinary memory tests: checkerboards, stripes, half words, walking 0s and 1s, counters and addresses. Each log of a million such reads settled within 5 rounds of `--next 200`. Checkerboards, stripes and half words were also added to logs that had already settled (gap 7).
- Chips that aren't what the program assumes, followed by `--next`. All 400 with inverted check cells got "No code", and all 80 whose check cells never leak stayed unsettled. A wrong guess at the size is gap 6.
- Two limits at once: 1,663,200 codes with a `--failure` (4 s, 954 MB), and `--next 100000` with 16,777,216 candidates (under 1 s).
- Odd file names, folders, closed streams, `--save /dev/stdout`, repeated options, odd numbers, and lines that end in CR alone.

### For the owner to decide, worst first
The numbers go on from the first review's. The two Python examples run with `PROGRAM=tmp/main PYTHONPATH=test python3 -B`.

6. **Should a report warn that `--check-bits` may be too high?** The ticket says that a wrong guess gets "No code of this size". But a tester who guesses one too many, and follows `--next 200`, often gets "Settled" and exit code 0 for a code that isn't the chip's. That happened to 66 of 100 chips with 64 data bits and 7 check bits, and to 45 of 100 with 32 and 6.

   ```python
   from tester import *
   rng.seed(2)
   chip, log = new_chip(64, 7), ""
   while patterns := patterns_in(text := run("--log - --data-bits 64 --check-bits 8 --next 200", log)[0]):
       log += log_from(chip, patterns)
   print(text)
   ```

   The code shown is the chip's seven equations and a made-up eighth, `0x0000000000000080`. In all 111 cases, the extra equation was a single data bit. Without `--check-bits`, this log gets "exactly 2 codes". It isn't listed as a bug because the verdict is true of the given size, and README.md says that a wrong size can do this. It matters more since the first review's gap 2 has some testers give `--check-bits 8`.

7. **May more true reads turn a settled log into one that "says too little"?** They do, if they repeat a pattern whose high bits are 0.

   ```python
   from tester import *
   chip, log = new_chip(64, 8), ""
   while patterns := patterns_in(run("--log - --data-bits 64 --next 200", log)[0]):
       log += log_from(chip, patterns)
   for extra in ["", log_from(chip, [0xffffffff, 0xffffffff << 32] * 50_000)]:
       print(run("--log - --data-bits 64", log + extra)[0].split("\n\n")[2])
   ```

   The 1,000 reads settle. With the 100,000 more, the report is "the log says too little to search. No code was found yet", with exit code 1. The same half-word test undid 18 of 20 settled logs at 64 data bits, and 13 of 20 at 32. Checkerboards undid none, and nor did 10,000 reads of any pattern that was tried. The ticket for logs kept this verdict for those that "would take unreasonable time or memory", yet a scratch copy with a higher limit on trials settled each of the 31 within 3 s. It isn't listed as a bug because README.md gives that limit, and one more round of `--next 200` settled each of them again.

8. **Should a second `--log` be refused?** `--log x.log --log y.log` reads only y.log, and doesn't say so. Take `1 2` and `2 1` in x.log, `5 c` in y.log, and `--data-bits 4 --check-bits 3`. The report is "Settled", though the two logs together get "No code".

9. **Should a CR inside a comment be refused?** A log whose lines end in CR alone is usually refused at line 1. But if its first line has a comment, all the rest is taken as part of that. So `printf '# bank 0\r5 c\r'` gives a report of "0 reads", with no warning. Only LF and CRLF are promised.
