# Hidden Memory Code Finder

Some memory chips silently correct one bad bit, and can damage a good one when two go bad. `codefinder` invents such a chip, and deduces its secret parity equations from those wrong corrections alone. Then it says which cells really leaked in a failure. It does the same for [a real chip](#a-real-chip), from a tester's log.

    $ stet build -o tmp/codefinder
    $ tmp/codefinder --data-bits 16
    Chip: 16 data bits, 5 hidden check bits, 50% leak, seed 1.
    Tests: 97 reads showed 31 different wrong corrections.
    Search: 157 steps, with 16 candidate equations left for 16 of 16 data bits.

    Settled: only one code explains the wrong corrections, apart from relabeling its check bits.

    Code 1 (the chip's secret):
      c0  0x7d1f  .#####.#...#####
      c1  0x8de6  #...##.####..##.
      c2  0xad71  #.#.##.#.###...#
      c3  0xee08  ###.###.....#...
      c4  0xfbb4  #####.###.##.#..

    Failure: wrote 0xba6e, read 0x1201, so d0 d1 d2 d3 d5 d6 d11 d13 d15 came back wrong.
      Under code 1, these cells leaked:
        d1 d2 d3 d5 d6 d11 d13 d15 c4

d0 is the lowest data bit, and c0 is a hidden check bit. Each check bit is the XOR of the data bits in its mask, which are drawn as `#`.

| To | Run |
|-|-|
| Try the largest chip, in some 10 ms | `tmp/codefinder --data-bits 64 --check-bits 8 --seed 7` |
| List the wrong corrections of a less leaky chip | `tmp/codefinder --data-bits 8 --leak 20 --clues` |
| Stop early, and see the rival codes | `tmp/codefinder --data-bits 64 --reads 450` |
| Hide your own code, and explain writing 1 but reading 0 | `tmp/codefinder --secret b,d,e --failure 1 0` |

The budget is `--reads` tests of the chip, and `--steps` tries of an equation in a code. `--codes` limits how many codes are printed, and `--help` has the defaults. The exit code is 0 if one code is left, 1 if that isn't settled, 2 for a wrong option or a bad log, 3 if output was lost or couldn't be saved, and 4 if no code explains a log.

## A real chip
A log has a line for each read, with the word written and the word read, in hex. `#` starts a comment. `--log -` reads standard input, and `--save FILE` writes a simulated run as a log.

    $ cat chip.log
    # bank 0
    0x5 0xc
    $ tmp/codefinder --log chip.log --data-bits 4 --check-bits 3
    Log: 4 data bits, 3 hidden check bits.
    Tests: 1 read showed 1 wrong correction.

    Settled: only one code explains the wrong corrections, apart from relabeling its check bits.
    ...

`--log` needs `--data-bits`, but `--check-bits` may be left out. It can't go with `--secret`, `--leak`, `--reads` or `--save`. A line is refused, by its number, if it's malformed, is wider than the chip, or turns two or more 0s into 1s.

| The verdict | Exit code |
|-|-|
| Settled: only one code | 0 |
| Not settled: exactly N codes | 1 |
| Not settled: more codes than are shown | 1 |
| Not settled: the budget of steps ran out | 1 |
| Not settled: the log says too little to search | 1 |
| No code of this size, or with 3 to 8 check bits | 4 |

If it's not settled, `--next 200` lists 200 patterns to write. Add their reads to the log, and run it again. From an empty log, a chip of 64 data bits and 8 check bits at 50% leak takes about five such rounds. Every pattern with one or two 1s, written 30 times each, settles it too.

**When the check bits aren't known.** Leave out `--check-bits`, and every number from 3 to 8 is tried. The log is settled when just one code among all of them explains it, and the report then begins like this:

    Log: 8 data bits, 5 hidden check bits (found from the log).

Any other report begins "Log: 8 data bits." Its codes may be of several sizes, those with the fewest check bits first, and `--steps` and `--codes` cover all the sizes together. Both ways above still settle a usual chip of 64 data bits and 7 or 8 check bits, in about five rounds of `--next 200`.

A chip has a check bit to spare if its equations still make a code without one of them. That smaller code explains every wrong correction that the chip makes, so no log can settle it until you give `--check-bits`, and the report says when it's time to. This is common if a chip has more check bits than its data bits need. It's rare among invented chips of 64 data bits, but it's true of every code that also detects two bad bits (SEC-DED), such as the standard (72,64) ones.

**Lines under the verdict.** These come in this order, and change no verdict, code, pattern or exit code.

    Warning: a code with fewer check bits explains them too. Make sure that the chip has 8.

The log settled with `--check-bits`, on a code with a check bit to spare. If you gave too many, the code has made-up equations. A log can't tell which size is right, so check the chip's data sheet.

    Warning: this code can't give 2 of the reads. The first is on line 4: wrote 0x7, read 0x6.

The log settled, but no leak under its code could cause those reads. Repeats count. Only wrong corrections rule codes out, so either the log has false reads, or the chip isn't what the program assumes. It may have more than 8 check bits.

    Warning: line 84 has no line ending, so the log may be cut short.

The log isn't empty, and doesn't end in LF. This can come under any verdict. That line is still read, and if it lost the end of a word, it can settle the log on a wrong code. A log that's cut just after an LF gets no warning.

    Every code is part of one with 8 check bits. If the chip has 8, more reads won't help: give --check-bits 8.

`--check-bits` was left out, and the verdict is "exactly N codes" or "more codes than are shown". One of those codes, shown or not, has all the equations of every other. This is where `--next` leads a SEC-DED chip. Patterns are still offered, since the chip may have fewer check bits. If you follow the advice, the log settles on that code, with the first warning above.

**When a log says too little.** The sieve takes in the data bits from d0 up, and can only use a wrong correction once it has reached the highest 1 in either word. It gives up rather than hold more than 16,777,216 candidates, or make more than 1,000,000,000 trials of a wrong correction on a candidate. If it's the trials that run out, it gets one more try, without the wrong corrections that follow from others of the same pattern. At most 64 are then left for each pattern, however often it was written. Neither limit applies within 16 data bits, or while there are at most 8,192 candidates. Random patterns on a wide chip nearly all have a high bit set, so even a million of them can say too little. Use `--next` then.

More true reads never bring a settled log to the limit on candidates. A long test of half words or stripes leaves it settled too. But the second try has the same limit on trials, so a log that's already close to it can still be tipped over.

The limits keep a run to some seconds and under 1 GB, besides what a very long log or a large `--codes` or `--steps` needs. Every wrong read is kept in memory, and ten million reads take seconds and some 400 MB, or about 1 GB if all are different wrong corrections.

## How it works
A 1 is a charged cell, and a leak makes it 0. So if a 0 comes back as a 1, the decoder flipped it, and it did that to make the data agree with the check cells. Those can only have lost charge. So **each hidden equation that's odd on the word read is odd on the word written** (src/clue.stet).

That tests one equation at a time, with two population counts. A sieve keeps every mask that passes, and takes in another data bit whenever it has thinned out (src/sieve.stet). Each next pattern is chosen to put some of the remaining masks at risk (src/planner.stet). When few are left, a search lists the sets of them that correct every single bad bit (src/assembly.stet), and testing goes on until there's just one (src/finder.stet). A log's wrong corrections go through the same sieve, the narrowest first, and are searched once for each size (src/solver.stet).

## What's proved
A *wrong correction* is a read in which a 0 came back as a 1. A code *explains* it if some leak of charged cells would cause it under that code. No other read rules a code out.

**Codes and faults**
- A code has 3 to 8 different equations, none of them empty. Each data bit is in at least two, and no two bits are in just the same ones. Any such set of equations is accepted as a code, and no other.
- Codes with the same equations in any order are equal.
- The decoder flips a data bit if that makes the data agree with the check cells, and otherwise leaves the data alone. A single leak never shows.
- Each fault that's found for a failure causes it, none that causes it is missing, and none is there twice.

**An invented chip,** with any seed and budget
- Only charged cells leak, and each wrong correction is recorded.
- The proposed codes have the chip's size, are all different, and explain every wrong correction.
- The chip's code is never ruled out. A code that's called the only one is the chip's, and "exactly N codes" includes the chip's.
- The verdict is "only one code" or "exactly N codes" just when the last search ran to its end. Then no other code of the chip's size explains the wrong corrections.
- The chip is read no more than `--reads` times, and the reads are only said to have run out if they did.

**A log,** once its lines have been turned into words
- A read is refused just if it's wider than the chip, or turns two or more 0s into 1s. Every other read is counted, and those that came back wrong are kept.
- The proposed codes have the given size, are all different, and explain every wrong correction.
- "Only one", "exactly N" and "no code" are true of all codes of the given size. Without `--check-bits`, they're true of all codes with 3 to 8 check bits.
- "More codes than are shown" means that `--codes` are shown, and that there's another.
- Without `--check-bits`, a true log of a chip with 3 to 8 check bits never gets "no code", and a code that's called the only one is that chip's.
- The order and repetition of the lines never change the verdict or the codes.
- A log never says too little at 16 data bits or fewer.
- A settled code is found to have a check bit to spare just if some code with fewer check bits explains the wrong corrections.
- Of the wrong reads in which no 0 came back as a 1, a code is found unable to give just those that no leak could cause, with their repeats and in their order. A settled code can give all the other reads.
- Without `--check-bits`, a code is found to have all the equations of every other just if it explains the log and has them, and the verdict is "exactly N" or "more codes than are shown".

**What the proofs leave out**
- A log is taken on trust. One false read, such as a last line that's cut short, can settle it on a wrong code. So can a wrong size, or a chip with more than 8 check bits. The warnings catch many of those, but a log with none may still be false.
- It's proved that the steps are said to have run out just when a search gave up. It's only tested that a search doesn't give up while it has enough steps.
- The proofs stop at the values that `investigate` (src/simulation.stet), `solve` (src/solver.stet), `enclosing_code` (src/caveats.stet), `has_spare_check_bit` (src/code.stet), `impossible_losses` (src/logbook.stet) and `raw_faults` (src/diagnosis.stet) return. They don't say that a run ends, that it doesn't panic, or that it finds any code.

## What's only tested
- The options, the printed report and the exit code. test/replay.py checks the printed codes and the whole list of faults against a separate model of the chip, up to 64 data bits. On small chips, it also compares the verdict with trying every code.
- Turning a log's lines into words, the numbers of bad lines, and that no log causes a crash.
- Printing the lines under the verdict, their line numbers, and noticing that a log doesn't end in LF. test/caveats.py compares small logs with trying every code and every leak. test/wide_caveats.py tries 64 data bits, and ten million reads.
- That a settled log stays settled after many reads of a few patterns. test/repeats.py tries that, and slow/repeats.sh does on more chips.
- The limits on a log's candidates and trials, the patterns of `--next`, and that the logs above settle. test/logs.py and test/unknown_size.py try those at full size, and compare small logs with trying every code.
- That `--save` writes every read in order, and that a settled run's log settles on the same code.
- That usual chips settle within the default budget, and that a search that's stopped shows the codes that it should.
- That the search counts its steps, over all the sizes that it tries, and so stops at `--steps`.
- The order of the codes and of the faults.
- That cells leak as often as `--leak` says, and that an invented code has the size that was asked for.

## What's checked at run time
The program panics, and prints no report, if the search puts together equations that aren't a code, if a finished search finds no code for an invented chip, or if that chip gives a wrong correction that's wider than it is.
