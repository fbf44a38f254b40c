#!/usr/bin/env python3
"""Plays a tester with a real chip, at full size, against the built program."""
from model import equations, every_code
from program import check_settled, patterns_in, run
from tester import SPARSE, CarelessTester, check_settles_by_next, log_from, log_of, new_chip, rng

LARGEST = "--log - --data-bits 64 --check-bits 8"

# From an empty log, the suggested patterns settle a chip within 20 rounds.
for _ in range(3):
    check_settles_by_next(LARGEST, new_chip())

assert len(patterns_in(run(f"{LARGEST} --next 100000")[0])) == 100_000

# So does every pattern with one or two 1s, 30 times over, in any order.
for patterns in [sorted(SPARSE), sorted(SPARSE, reverse=True), rng.sample(SPARSE, len(SPARSE))]:
    secret = new_chip()
    text, _, codes = run(LARGEST, log_from(secret, patterns))
    check_settled(text, codes, secret)

# A million random patterns say nothing of the low bits alone, and `run` has a time limit.
text, _, codes = run(LARGEST, log_from(new_chip(), (rng.getrandbits(64) for _ in range(1_000_000))))
assert "Tests: 1,000,000 reads" in text and "says too little" in text and not codes, text[:200]

# These reads leave the low 21 bits free, and then try each of those masks 100,000 times in vain.
stubborn = [(0, 1 << position) for position in range(21, 64)]
stubborn += [(written, written | 1 << 63) for written in range(1 << 21, 100_001 << 21, 1 << 21)]
text, _, _ = run(LARGEST, log_of(stubborn))
assert "left for 64 of 64" in text and "says too little" in text, text[:200]

# A line can be of any length.
text, _, _ = run("--log - --data-bits 4 --check-bits 3", "5" + " " * 50_000_000 + "c")
assert "\nSettled" in text, text

# A settled run's saved log settles on the same code.
for data_bits, check_bits in [(4, 3), (16, 5), (32, 6), (57, 6), (64, 7), (64, 8)]:
    for leak in [5, 50, 90]:
        size = f"--data-bits {data_bits} --check-bits {check_bits}"
        simulated, clues, codes = run(f"{size} --leak {leak} --save run.log")
        replayed, *found = run(f"{size} --log run.log")
        assert "\nSettled" in simulated and "\nSettled" in replayed, replayed
        assert found == [clues, codes] and replayed.splitlines()[1] == simulated.splitlines()[1]

# The verdict and the codes agree with trying every code, even if some reads are false.
verdicts = set()
for data_bits, check_bits in [(2, 3), (3, 3), (4, 3), (3, 5), (4, 4), (5, 4)] * 3:
    every = every_code(data_bits, check_bits)
    tester = CarelessTester(rng.choice(every), every, false_share=0.1)
    for _ in range(30):
        survivors = sorted(map(equations, tester.survivors), key=sorted)
        limit = rng.choice([1, 3, 9999])
        shuffled = rng.sample(tester.reads * 2, 2 * len(tester.reads))
        text, _, codes = run(
            f"--log - --data-bits {data_bits} --check-bits {check_bits} --codes {limit}",
            log_of(shuffled))
        assert [equations(code) for code in codes] == survivors[:limit], text
        verdict = {0: "No code of this size", 1: "Settled: only one"}.get(
            len(survivors),
            "Not settled: more codes" if len(survivors) > limit
            else f"Not settled: exactly {len(survivors):,} codes")
        assert f"\n{verdict} " in text and "Search:" not in text, text
        verdicts.add(verdict[:14])
        tester.write(rng.getrandbits(data_bits))
assert len(verdicts) == 4, verdicts
