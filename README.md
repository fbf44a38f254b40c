# Hidden Memory Code Finder

Some memory chips silently correct one bad bit, and can damage a good one when two go bad. That misleads whoever tests them, because the bits that come back wrong aren't the cells that failed. `codefinder` deduces such a chip's secret error-correcting code, and then says which cells really leaked in a failure. It works on a chip that it invents, or on a tester's log of a real one.

A chip stores up to 64 *data bits* in a word, along with 3 to 8 hidden *check bits*. Each check bit is the XOR of some of the data bits, and those equations are the chip's *code*. A 1 is stored as a charged cell, and a leak can only turn a 1 into a 0. So a 0 that comes back as a 1 is a *wrong correction*, and the program finds the code from those alone.

## Finding an invented chip's code
Build the program, and have it invent a chip and test it.

    $ stet build -o tmp/codefinder
    $ tmp/codefinder --data-bits 16
    Chip: 16 data bits, 5 hidden check bits, 50% leak, seed 1.
    Tests: 97 reads showed 31 different wrong corrections.
    Search: 157 steps, with 16 candidate equations left for 16 of 16 data bits.

    Settled: only one code explains the wrong corrections, apart from relabeling its check bits.

    Code 1 (the chip's secret):
      c0  0x7d1f  .#####.#...#####
      c1  0x8de6  #...##.####..##.
      c2  0xad71  #.#.##.#.###...#
      c3  0xee08  ###.###.....#...
      c4  0xfbb4  #####.###.##.#..

    Failure: wrote 0xba6e, read 0x1201, so d0 d1 d2 d3 d5 d6 d11 d13 d15 came back wrong.
      Under code 1, these cells leaked:
        d1 d2 d3 d5 d6 d11 d13 d15 c4

In the report, d0 is the lowest data bit and c0 is the first check bit. Each equation is shown as a mask, and as a row with a `#` for each of its data bits. The code is *settled* when no other explains the wrong corrections.

| To | Run |
|-|-|
| Try the largest chip, in some 10 ms | `tmp/codefinder --data-bits 64 --check-bits 8 --seed 7` |
| List the wrong corrections of a less leaky chip | `tmp/codefinder --data-bits 8 --leak 20 --clues` |
| Stop early, and see the rival codes | `tmp/codefinder --data-bits 64 --reads 450` |
| Hide your own code, and explain writing 1 but reading 0 | `tmp/codefinder --secret b,d,e --failure 1 0` |

A run gives up if it uses all of its budget, which is `--reads` tests of the chip and `--steps` tries of an equation in a code. `--codes` limits how many codes are printed, and `--help` lists every option with its default.

## Finding a real chip's code
Write some patterns to the chip, let it leak, and read them back. Put each read on a line of a log, as the word written and the word read, in hex. This log has six reads of a chip with 5 data bits and 4 check bits. `--next 3` asks for three more patterns, in case those don't settle it.

    $ printf 'e 9\n1c 1\n17 a\n8 4\n3 4\n18 19\n' > chip.log
    $ tmp/codefinder --log chip.log --data-bits 5 --check-bits 4 --next 3
    Log: 5 data bits, 4 hidden check bits.
    Tests: 6 reads showed 6 different wrong corrections.

    Not settled: exactly 2 codes explain the wrong corrections.

    Code 1:
      c0  0x09  .#..#
      c1  0x0e  .###.
      c2  0x13  #..##
      c3  0x1e  ####.

    Code 2:
      c0  0x0b  .#.##
      c1  0x0e  .###.
      c2  0x13  #..##
      c3  0x1e  ####.

    Failure: wrote 0x18, read 0x19, so d0 came back wrong.
      Under code 1, these cells leaked:
        c0 c2
      Under code 2, these cells leaked:
        c0 c2

    Patterns to write next:
      0x04
      0x0f
      0x0f

Two codes are left. So write those three patterns to the chip, add their reads to the log, and run the same command again.

    $ printf '4 4\nf 11\nf 2\n' >> chip.log
    $ tmp/codefinder --log chip.log --data-bits 5 --check-bits 4 --next 3
    Log: 5 data bits, 4 hidden check bits.
    Tests: 9 reads showed 7 different wrong corrections.

    Settled: only one code explains the wrong corrections, apart from relabeling its check bits.

    Code 1:
      c0  0x0b  .#.##
      c1  0x0e  .###.
      c2  0x13  #..##
      c3  0x1e  ####.

    Failure: wrote 0x0f, read 0x11, so d1 d2 d3 d4 came back wrong.
      Under code 1, these cells leaked:
        d1 d2 d3 c1

A larger chip takes more rounds, and you can start from an empty log. One with 64 data bits and 7 or 8 check bits, at 50% leak, usually settles in about five rounds of `--next 200`. Writing every pattern with one or two 1s, 30 times each, settles it too. If you don't know how many check bits the chip has, [leave `--check-bits` out](#when-the-check-bits-arent-known).

## What's proved
The compiler proves the statements below. A code *explains* a wrong correction if some leak of charged cells would cause it under that code. No other read rules a code out.

**Codes and faults**
- A code has 3 to 8 different equations, none of them empty. Each data bit is in at least two, and no two bits are in just the same ones. Any such set of equations is accepted as a code, and no other.
- Codes with the same equations in any order are equal.
- The decoder flips a data bit if that makes the data agree with the check cells, and otherwise leaves the data alone. A single leak never shows.
- Each fault that's found for a failure causes it, none that causes it is missing, and none is there twice.

**An invented chip,** with any seed and budget
- Only charged cells leak, and each wrong correction is recorded.
- The proposed codes have the chip's size, are all different, and explain every wrong correction.
- The chip's code is never ruled out. A code that's called the only one is the chip's, and "exactly N codes" includes the chip's.
- The verdict is "only one code" or "exactly N codes" just when the last search ran to its end. Then no other code of the chip's size explains the wrong corrections.
- The chip is read no more than `--reads` times, and the reads are only said to have run out if they did.

**A log,** once its lines have been turned into words
- A read is refused just if it's wider than the chip, or turns two or more 0s into 1s. Every other read is counted, and those that came back wrong are kept.
- The proposed codes have the given size, are all different, and explain every wrong correction.
- "Only one", "exactly N" and "no code" are true of all codes of the given size. Without `--check-bits`, they're true of all codes with 3 to 8 check bits.
- "More codes than are shown" means that `--codes` are shown, and that there's another.
- Without `--check-bits`, a true log of a chip with 3 to 8 check bits never gets "no code", and a code that's called the only one is that chip's.
- The order and repetition of the lines never change the verdict or the codes.
- A log never [says too little](#limits) at 16 data bits or fewer.
- A settled code is found to have [a check bit to spare](#when-the-check-bits-arent-known) just if some code with fewer check bits explains the wrong corrections.
- Of the wrong reads in which no 0 came back as a 1, a code is found unable to give just those that no leak could cause, with their repeats and in their order. A settled code can give all the other reads.
- A code is found to have all the equations of every other just if it explains the log and has them, `--check-bits` was left out, and the verdict is "exactly N" or "more codes than are shown".

**What the proofs leave out**
- A log is taken on trust. One false read, such as a last line that's cut short, can settle it on a wrong code. So can a wrong size, or a chip with more than 8 check bits. The warnings catch many of those, but a log with none may still be false.
- It's proved that the steps are said to have run out just when a search gave up. It's only tested that a search doesn't give up while it has enough steps.
- The proofs stop at the values that `investigate` (src/simulation.stet), `solve` (src/solver.stet), `enclosing_code` (src/caveats.stet), `has_spare_check_bit` (src/code.stet), `impossible_losses` (src/logbook.stet) and `raw_faults` (src/diagnosis.stet) return. They don't say that a run ends, that it doesn't panic, or that it finds any code.

## What's only tested
- The options, the printed report and the exit code are only tested. test/replay.py checks the printed codes and the whole list of faults against a separate model of the chip, up to 64 data bits. On small chips, it also compares the verdict with trying every code.
- Tests check that a log's lines are turned into the right words, that a bad line is named by its number, and that no log causes a crash.
- Choosing the lines under a verdict from what was found, printing them with their line numbers, and noticing that a log doesn't end in LF are only tested. test/caveats.py compares small logs with trying every code and every leak. test/wide_caveats.py tries 64 data bits, and ten million reads.
- test/repeats.py checks that a settled log stays settled after many reads of a few patterns, and slow/repeats.sh does so on more chips.
- The limits on a log's candidates and trials are only tested, and so are the patterns of `--next` and the two ways above to settle a large chip. test/logs.py and test/unknown_size.py try those at full size, and compare small logs with trying every code.
- Tests check that `--save` writes every read in order, and that a settled run's log settles on the same code.
- Tests check that usual chips settle within the default budget, and that a search that's stopped shows the codes that it should.
- Tests check that the search counts its steps, over all the sizes that it tries, and so stops at `--steps`.
- The order of the codes and of the faults is only tested.
- Tests check that cells leak as often as `--leak` says, and that an invented code has the size that was asked for.

## What's checked at run time
The program panics, and prints no report, if the search puts together equations that aren't a code, if a finished search finds no code for an invented chip, or if that chip gives a wrong correction that's wider than it is.

## Verdicts and exit codes
| Exit code | What happened |
|-|-|
| 0 | The code is settled. |
| 1 | It isn't settled. The verdict says that exactly N codes are left, that there are more than are shown, that the budget ran out, or that the log [says too little to search](#limits). |
| 2 | An option is wrong, or the log is bad or can't be read. |
| 3 | Output was lost, or `--save` couldn't write its file. |
| 4 | No code of the given size explains the log, or none with 3 to 8 check bits if no size was given. |

## More about logs
`--log` needs `--data-bits`, and can't go with `--secret`, `--leak`, `--reads` or `--save`. `--log -` reads standard input. If `--log` is given twice, only the last is read, so join several logs into one first. `--save FILE` writes a simulated run as a log.

In a log, a word may begin with `0x`, and `#` starts a comment. A line is refused, by its number, if it's malformed, is wider than the chip, or turns two or more 0s into 1s. Every read is counted, but only wrong corrections rule codes out.

### When the check bits aren't known
If you leave out `--check-bits`, every number from 3 to 8 is tried, from the fewest up. The log is settled when just one code among all of them explains it, and the report then begins like this:

    Log: 8 data bits, 5 hidden check bits (found from the log).

Any other report begins "Log: 8 data bits." Its codes may be of several sizes, and `--steps` and `--codes` cover all the sizes together. A usual chip of 64 data bits and 7 or 8 check bits still settles in about five rounds of `--next 200`, or from the patterns with one or two 1s.

A chip has a check bit to spare if its equations still make a code without one of them. That smaller code explains every wrong correction that the chip makes, so no log can settle it until you give `--check-bits`. This is common if a chip has more check bits than its data bits need. It's rare among invented chips of 64 data bits, but it's true of every code that also detects two bad bits (SEC-DED), such as the standard (72,64) ones.

### Lines under the verdict
Four lines can follow a log's verdict. They come in this order, and change no verdict, code, pattern or exit code.

    Warning: a code with fewer check bits explains them too. Make sure that the chip has 8.

This one comes when the log settled with `--check-bits`, on a code with a check bit to spare. If you gave too many, the code has made-up equations. A log can't tell which size is right, so check the chip's data sheet.

    Warning: this code can't give 2 of the reads. The first is on line 4: wrote 0x7, read 0x6.

This one comes when the log settled, but no leak under its code could cause some of its reads. Repeats are counted. Either the log has false reads, or the chip isn't what the program assumes. It may have more than 8 check bits.

    Warning: line 84 has no line ending, so the log may be cut short.

This one comes under any verdict, when the log isn't empty and doesn't end in LF. That line is still read, and if it lost the end of a word, it can settle the log on a wrong code. A log that's cut just after an LF gets no warning.

    Every code is part of one with 8 check bits. If the chip has 8, more reads won't help: give --check-bits 8.

This one comes when `--check-bits` was left out, the verdict is "exactly N codes" or "more codes than are shown", and one of those codes, shown or not, has all the equations of every other. That's where `--next` leads a SEC-DED chip. If you follow the advice, the log settles on that code, with the first warning above.

**Only give that number if you know that it's the chip's.** The line often comes on the way to settling a chip with no check bit to spare, and then it names too many check bits. In one trial it came for 22 of 50 such chips, with 64 data bits and 7 check bits or with 32 and 6, and following `--next 200` still settled all 50. So patterns are still offered with it.

## How it works
If a 0 comes back as a 1, the decoder flipped it, and it did that to make the data agree with the check cells. Those can only have lost charge. So **each hidden equation that's odd on the word read is odd on the word written** (src/clue.stet).

That tests one equation at a time, with two population counts. A sieve keeps every mask that passes, and takes in another data bit whenever it has thinned out (src/sieve.stet). Each next pattern is chosen to put some of the remaining masks at risk (src/planner.stet). When few are left, a search lists the sets of them that correct every single bad bit (src/assembly.stet), and testing goes on until there's just one (src/finder.stet). A log's wrong corrections go through the same sieve, the narrowest first (src/sifting.stet), and are searched once for each size (src/solver.stet).

To read the code, start at src/main.stet. Each module's tests are beside it, and src/end_to_end/ has those that run the whole command, in a file for each subject. The scripts in test/ try the built program at full size. `stet prove` checks the proofs, and `stet test --scripts` runs the tests and those scripts.

## Limits
A log can say too little to search. The sieve takes in the data bits from d0 up, and can only use a wrong correction once it has reached the highest 1 in either word. It gives up rather than hold more than 16,777,216 candidates, or make more than 1,000,000,000 trials of a wrong correction on a candidate. If it's the trials that run out, it gets one more try, without the wrong corrections that follow from others of the same pattern. At most 64 are then left for each pattern, however often it was written. Neither limit applies within 16 data bits, or while there are at most 8,192 candidates. Random patterns on a wide chip nearly all have a high bit set, so even a million of them can say too little. Use `--next` then.

More true reads never bring a settled log to the limit on candidates. A long test of half words or stripes leaves it settled too. But the second try has the same limit on trials, so a log that's already close to it can still be tipped over.

The limits keep a run to some seconds and under 1 GB, besides what a very long log or a large `--codes` or `--steps` needs. Every wrong read is kept in memory, and ten million reads take seconds and some 400 MB, or about 1 GB if all are different wrong corrections.
