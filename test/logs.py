#!/usr/bin/env python3
"""Plays a tester with a real chip, at full size, against the built program."""
import random

from model import can_cause, check_faults, decode, encode, equations, every_code, run, usable_syndromes

LARGEST = "--log - --data-bits 64 --check-bits 8"
rng = random.Random(1)


def new_chip(data_bits=64, check_bits=8):
    return rng.sample(usable_syndromes(check_bits), data_bits)


def probe(code, written):
    """Each charged cell leaks half the time."""
    return decode(code, written & rng.getrandbits(64), encode(code, written) & rng.getrandbits(8))


def log_of(reads):
    return "".join(f"{written:x} {read:x}\n" for written, read in reads)


def log_from(code, patterns):
    return log_of((written, probe(code, written)) for written in patterns)


def patterns_in(text):
    return [int(word, 16) for word in text.partition("Patterns to write next:\n")[2].split()]


def check_settled(text, codes, secret):
    assert "\nSettled" in text and [equations(code) for code in codes] == [equations(secret)], text
    check_faults(text, codes)


# From an empty log, the suggested patterns settle a chip within 20 rounds.
for _ in range(3):
    secret, log = new_chip(), ""
    for _ in range(20):
        text, _, codes = run(f"{LARGEST} --next 200", log)
        if "\nSettled" in text:
            break
        assert len(patterns_in(text)) == 200, text
        log += log_from(secret, patterns_in(text))
    check_settled(text, codes, secret)

assert len(patterns_in(run(f"{LARGEST} --next 100000")[0])) == 100_000

# So does every pattern with one or two 1s, 30 times over, in any order.
sparse = [1 << high | 1 << low for high in range(64) for low in range(high + 1)] * 30
for patterns in [sorted(sparse), sorted(sparse, reverse=True), rng.sample(sparse, len(sparse))]:
    secret = new_chip()
    text, _, codes = run(LARGEST, log_from(secret, patterns))
    check_settled(text, codes, secret)

# A million random patterns say nothing of the low bits alone, and `run` has a time limit.
text, _, codes = run(LARGEST, log_from(new_chip(), (rng.getrandbits(64) for _ in range(1_000_000))))
assert "Tests: 1,000,000 reads" in text and "says too little" in text and not codes, text[:200]

# These reads leave the low 21 bits free, and then try each of those masks 100,000 times in vain.
stubborn = [(0, 1 << position) for position in range(21, 64)]
stubborn += [(written, written | 1 << 63) for written in range(1 << 21, 100_001 << 21, 1 << 21)]
text, _, _ = run(LARGEST, log_of(stubborn))
assert "left for 64 of 64" in text and "says too little" in text, text[:200]

# A line can be of any length.
text, _, _ = run("--log - --data-bits 4 --check-bits 3", "5" + " " * 50_000_000 + "c")
assert "\nSettled" in text, text

# A settled run's saved log settles on the same code.
for data_bits, check_bits in [(4, 3), (16, 5), (32, 6), (57, 6), (64, 7), (64, 8)]:
    for leak in [5, 50, 90]:
        size = f"--data-bits {data_bits} --check-bits {check_bits}"
        simulated, clues, codes = run(f"{size} --leak {leak} --save run.log")
        replayed, *found = run(f"{size} --log run.log")
        assert "\nSettled" in simulated and "\nSettled" in replayed, replayed
        assert found == [clues, codes] and replayed.splitlines()[1] == simulated.splitlines()[1]

# The verdict and the codes agree with trying every code, even if some reads are false.
verdicts = set()
for data_bits, check_bits in [(2, 3), (3, 3), (4, 3), (3, 5), (4, 4), (5, 4)] * 3:
    survivors = every_code(data_bits, check_bits)
    secret, reads = rng.choice(list(survivors.values())), []
    for _ in range(30):
        limit = rng.choice([1, 3, 9999])
        shuffled = rng.sample(reads * 2, 2 * len(reads))
        text, _, codes = run(
            f"--log - --data-bits {data_bits} --check-bits {check_bits} --codes {limit}",
            log_of(shuffled))
        assert [equations(code) for code in codes] == sorted(survivors, key=sorted)[:limit], text
        verdict = {0: "No code of this size", 1: "Settled: only one"}.get(
            len(survivors),
            "Not settled: more codes" if len(survivors) > limit
            else f"Not settled: exactly {len(survivors):,} codes")
        assert f"\n{verdict} " in text and "Search:" not in text, text
        verdicts.add(verdict[:14])

        written = rng.getrandbits(data_bits)
        is_false = rng.random() < 0.1
        read = written ^ 1 << rng.randrange(data_bits) if is_false else probe(secret, written)
        reads.append((written, read))
        if read & ~written:
            survivors = {masks: code for masks, code in survivors.items()
                         if can_cause(code, written, read)}
assert len(verdicts) == 4, verdicts
