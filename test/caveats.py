#!/usr/bin/env python3
"""Checks that each line under a log's verdict is there just when it should be."""
from collections import Counter

from model import can_cause, codes_of_every_size, equations, run
from tester import log_from, log_of, new_chip, patterns_in, probe, rng


def under_verdict(text):
    return text.split("\n\n")[2].splitlines()[1:]


def spare_warning(check_bits):
    return ("Warning: a code with fewer check bits explains them too. "
            f"Make sure that the chip has {check_bits}.")


def expected_lines(survivors, check_bits):
    """The survivors are the codes of every size that explain the log, the fewest check bits first."""
    asked = [code for code in survivors if check_bits in (None, size_of(code))]
    lines = {}
    if len(asked) == 1 and size_of(survivors[0]) < size_of(asked[0]):
        lines["spare"] = spare_warning(check_bits)
    return lines


def size_of(code):
    return max(code).bit_length()


# Small logs, some with false reads, are compared with trying every code of every size.
seen = Counter()
for data_bits in [2, 3, 4]:
    every = list(codes_of_every_size(data_bits))
    sizes = sorted({size_of(code) for code in every})
    for _ in range(20):
        size = rng.choice([3, 3, 4, 5, 8])
        secret = rng.choice([code for code in every if size_of(code) <= size])
        survivors, reads = every, []
        while len(reads) < 100 and survivors:
            for written in rng.choices(range(1 << data_bits), k=10):
                is_false = rng.random() < 0.02
                read = written ^ 1 << rng.randrange(data_bits) if is_false else probe(secret, written)
                reads.append((written, read))
                if read & ~written:
                    survivors = [code for code in survivors if can_cause(code, written, read)]

            log = log_of(reads)
            for check_bits in [None, *sizes]:
                given = f"--check-bits {check_bits}" if check_bits else ""
                limit = rng.choice([1, 3, 50])
                text, _, _ = run(f"--log - --data-bits {data_bits} {given} --codes {limit}", log)
                expected = expected_lines(survivors, check_bits)
                assert under_verdict(text) == list(expected.values()), (log, text, expected)
                seen.update(list(expected) or ["settled" if "\nSettled" in text else "other"])
assert set(seen) == {"spare", "settled", "other"}, seen

# At full size, a guess that's one too high never settles without a warning.
warned = 0
for _ in range(6):
    chip, log = new_chip(64, 7), ""
    for _ in range(12):
        text, _, codes = run("--log - --data-bits 64 --check-bits 8 --next 200", log)
        if not patterns_in(text):
            break
        log += log_from(chip, patterns_in(text))
    if "\nSettled" in text:
        assert equations(chip) < equations(codes[0]), text
        assert under_verdict(text) == [spare_warning(8)], text
        warned += 1
assert warned
