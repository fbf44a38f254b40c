#!/usr/bin/env python3
"""Adds many true reads of a few patterns to settled logs, which have to stay settled.

An argument gives the number of chips of each size.
"""
import sys
import time

from program import check_settled, run, under_verdict
from tester import check_settles_by_next, log_from, new_chip, rng


def check_stays_settled(arguments, log, chip):
    start = time.monotonic()
    text, _, codes = run(arguments, log)
    assert time.monotonic() - start < 10
    assert "\nSettled" in text, text.split("\n\n")[0]
    check_settled(text, codes, chip)
    assert not under_verdict(text), under_verdict(text)


def some_pattern(data_bits):
    """A run of 1s, stripes or random bits, which may stop anywhere short of the highest bit."""
    top = rng.randint(8, data_bits)
    ones = (1 << top) - 1
    stripes = ones // ((1 << rng.choice([1, 2, 4, 8])) + 1)
    return rng.choice([ones, ones & -1 << rng.randrange(top), stripes, rng.getrandbits(top)])


chip_count = int(sys.argv[1]) if sys.argv[1:] else 1
for data_bits, check_bits in [(64, 8), (32, 6)] * chip_count:
    chip = new_chip(data_bits, check_bits)
    unsized = f"--log - --data-bits {data_bits}"
    sized = f"{unsized} --check-bits {check_bits}"
    settled = check_settles_by_next(unsized, chip)  # So it's settled with the size too.

    half = (1 << data_bits // 2) - 1
    log = settled + log_from(chip, [half, half << data_bits // 2] * 50_000)
    check_stays_settled(sized, log, chip)
    check_stays_settled(unsized, log, chip)

    # Nor does it matter which patterns are repeated, or how many.
    for count in [1, 2, 4, 20]:
        patterns = [some_pattern(data_bits) for _ in range(count)]
        log = settled + log_from(chip, patterns * (100_000 // count))
        check_stays_settled(rng.choice([sized, unsized]), log, chip)
