# Hidden Memory Code Finder

Some memory chips silently correct one bad bit, and can damage a good one when two go bad. `codefinder` invents such a chip, and deduces its secret parity equations from those wrong corrections alone. Then it says which cells really leaked in a failure.

    $ stet build -o tmp/codefinder
    $ tmp/codefinder --data-bits 16
    Chip: 16 data bits, 5 hidden check bits, 50% leak, seed 1.
    Tests: 97 reads showed 31 different wrong corrections.
    Search: 157 steps, with 16 candidate equations left for 16 of 16 data bits.

    Settled: only one code explains the wrong corrections, apart from relabeling its check bits.

    Code 1 (the chip's secret):
      c0  0x7d1f  .#####.#...#####
      c1  0x8de6  #...##.####..##.
      c2  0xad71  #.#.##.#.###...#
      c3  0xee08  ###.###.....#...
      c4  0xfbb4  #####.###.##.#..

    Failure: wrote 0xba6e, read 0x1201, so d0 d1 d2 d3 d5 d6 d11 d13 d15 came back wrong.
      Under code 1, these cells leaked:
        d1 d2 d3 d5 d6 d11 d13 d15 c4

d0 is the lowest data bit, and c0 is a hidden check bit. Each check bit is the XOR of the data bits in its mask, which are drawn as `#`.

| To | Run |
|-|-|
| Try the largest chip, in some 10 ms | `tmp/codefinder --data-bits 64 --check-bits 8 --seed 7` |
| List the wrong corrections of a less leaky chip | `tmp/codefinder --data-bits 8 --leak 20 --clues` |
| Stop early, and see the rival codes | `tmp/codefinder --data-bits 64 --reads 450` |
| Hide your own code, and explain writing 1 but reading 0 | `tmp/codefinder --secret b,d,e --failure 1 0` |

The budget is `--reads` tests of the chip, and `--steps` tries of an equation in a code. `--codes` limits how many codes are printed, and `--help` has the defaults. The exit code is 0 if one code is left, 1 if the budget ran out first, 2 for a wrong option and 3 if output was lost.

## How it works
A 1 is a charged cell, and a leak makes it 0. So if a 0 comes back as a 1, the decoder flipped it, and it did that to make the data agree with the check cells. Those can only have lost charge. So **each hidden equation that's odd on the word read is odd on the word written** (src/clue.stet).

That tests one equation at a time, with two population counts. A sieve keeps every mask that passes, and takes in another data bit whenever it has thinned out (src/sieve.stet). Each next pattern is chosen to put some of the remaining masks at risk (src/planner.stet). When few are left, a search lists the sets of them that correct every single bad bit (src/assembly.stet), and testing goes on until there's just one (src/finder.stet).

## What's proved
- Every equation of a proposed code passes that test for every wrong correction that was recorded.
- The test is exact. A code passes it for its own wrong corrections, and if it passes for one within its data bits, some leak of charged cells makes it give that one.
- The sieve holds exactly the masks that pass the clues that it has reached, so it never loses an equation that passes them all.
- Two codes of one size are equal if they have the same equations in any order.
- The finder calls a code the only one only if its last search reported that it ran to its end, and found just one.
- Each fault that's found for a failure causes it, and none that causes it is missing.
- Only charged cells leak.

## What's only tested
- That the search meets each code of the right size once, misses none, and reports it when its steps run out. "Only one code" rests on this. It's compared with trying every code and every leak on small chips, and with trying every set of candidates on large ones.
- That each wrong correction is recorded, that the budget is kept, and that usual chips settle within it.
- The simulated decoder, which the proofs take as given, and that it corrects any single leak.
- The options and the printed report. test/replay.py replays printed codes and faults on a separate model of the chip.

That a code can correct every single bad bit is checked each time that one is made.
