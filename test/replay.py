#!/usr/bin/env python3
"""Checks what the built program prints against a separate model of the chip."""
import random
import re

from model import (FEW_CELLS, can_cause, decode, encode, equations, every_code, explaining,
                   usable_syndromes)
from program import check_faults, failure_in, run

SHAPES = [(8, 4), (16, 5), (32, 6), (57, 6), (64, 7), (64, 8)]


def check(arguments):
    text, clues, codes = run(arguments)
    assert clues and codes, text
    for code in codes:
        assert len(set(code)) == len(code) and all(bin(s).count("1") >= 2 for s in code), text
        assert all(can_cause(code, *clue) for clue in clues), text
    check_faults(text, codes)
    return text, codes


for data_bits, check_bits in SHAPES:
    for seed in range(5):
        chip = f"--data-bits {data_bits} --check-bits {check_bits} --seed {seed}"
        text, codes = check(chip)
        assert len(codes) == 1 and "\nSettled" in text and "the chip's secret" in text, text

        # With fewer reads it settles on the same code, until it has rivals to show, which have to
        # hold up as well, or hasn't reached every data bit.
        reads = int(re.search(r"Tests: ([\d,]+)", text)[1].replace(",", ""))
        while "\nSettled" in text:
            reads -= 5
            stopped = f"{chip} --reads {reads} --failure ff 0"
            text, _, shown = run(stopped)
            if f"left for {data_bits} of" in text:
                check(stopped)
            else:
                assert not shown, text
            if len(shown) == 1:
                assert "\nSettled" in text and shown == codes, text
            else:
                assert "\nNot settled" in text and "only" not in text, text

# Failures of every sort, on the same chips: with few or many cells charged, and possible or not.
rng = random.Random(1)
counts = set()
for data_bits, check_bits in SHAPES:
    chip = f"--data-bits {data_bits} --check-bits {check_bits}"
    _, _, [code] = run(chip)
    for charged in [1, 2, 5, FEW_CELLS, data_bits - 1, data_bits]:
        written = sum(1 << position for position in rng.sample(range(data_bits), charged))
        kept = written & rng.getrandbits(data_bits)
        leaked = decode(code, kept, encode(code, written) & rng.getrandbits(check_bits))
        for read in {0, leaked, written ^ 1, written ^ 1 << data_bits - 1} - {written}:
            text, _, codes = run(f"{chip} --failure {written:x} {read:x}")
            assert failure_in(text) == (written, read), text
            counts.add(check_faults(text, codes, may_be_impossible=read != leaked))
assert {0, 1} <= counts and max(counts) > 50, counts  # Each wording was met, and a long list.

# The code that's printed as the only one is the secret that the model chose.
for data_bits, check_bits in SHAPES:
    secret = equations(rng.sample(usable_syndromes(check_bits), data_bits))
    text, codes = check("--secret " + ",".join(f"{mask:x}" for mask in secret))
    assert "\nSettled" in text and [equations(code) for code in codes] == [secret], text

# "Only one" and "exactly N" agree with trying every code, after each of the first reads.
for data_bits, check_bits in [(3, 3), (4, 3), (3, 5), (4, 4), (5, 4)]:
    survivors = every_code(data_bits, check_bits)
    for reads in range(60):
        text, clues, codes = run(
            f"--data-bits {data_bits} --check-bits {check_bits} --reads {reads} --codes 9999")
        survivors = explaining(survivors, clues)
        assert [equations(code) for code in codes] == sorted(map(equations, survivors), key=sorted), text
        if len(survivors) == 1:
            assert "\nSettled" in text, text
            break
        assert f"Exactly {len(survivors):,} codes explain" in text, text
