#!/usr/bin/env python3
"""Checks that each line under a small log's verdict is there just when it should be."""
from model import all_faults, codes_of_every_size, equations, size_of
from program import run, under_verdict
from tester import CarelessTester, rng
from wording import advice, cut_warning, impossible_warning, spare_warning


def expected_lines(survivors, check_bits, reads, log):
    """The survivors are the codes of every size that explain the log, the fewest check bits first."""
    asked = [code for code in survivors if check_bits in (None, size_of(code))]
    lines = {}
    if len(asked) == 1 and size_of(survivors[0]) < size_of(asked[0]):
        lines["spare"] = spare_warning(check_bits)
    if len(asked) == 1:
        impossible = [(number, *read) for number, read in enumerate(reads, 1)
                      if read and not all_faults(asked[0], *read)]
        if impossible:
            lines["impossible"] = impossible_warning(len(asked[0]), len(impossible), *impossible[0])
    if not log.endswith("\n"):
        lines["cut"] = cut_warning(len(reads))
    if check_bits is None and len(asked) >= 2:
        largest = asked[-1]
        if all(equations(code) <= equations(largest) for code in asked):
            lines["advice"] = advice(size_of(largest))
    return lines


def line_of(read):
    """A line with no read is blank, or a comment."""
    content = f"{read[0]:x} {read[1]:x}" if read else rng.choice(["", "# 7 6"])
    return content + rng.choice(["\n", "\r\n"])


# Small logs, some with false reads, are compared with trying every code of every size.
seen = set()
for data_bits in [2, 3, 4]:
    every = list(codes_of_every_size(data_bits))
    sizes = sorted({size_of(code) for code in every})
    for _ in range(20):
        size = rng.choice([3, 3, 4, 5, 8])
        secret = rng.choice([code for code in every if size_of(code) <= size])
        tester, reads = CarelessTester(secret, every, false_share=0.02), []
        while len(reads) < 100 and tester.survivors:
            for written in rng.choices(range(1 << data_bits), k=10):
                read = tester.write(written)
                reads += [None] * (rng.random() < 0.1) + [read] * rng.choice([1, 1, 2])

            log = "".join(map(line_of, reads))
            if rng.random() < 0.3:
                log = log.rstrip()
            for check_bits in [None, *sizes]:
                given = f"--check-bits {check_bits}" if check_bits else ""
                limit = rng.choice([1, 3, 50])
                text, _, _ = run(f"--log - --data-bits {data_bits} {given} --codes {limit}", log)
                expected = expected_lines(tester.survivors, check_bits, reads, log)
                assert under_verdict(text) == list(expected.values()), (log, text, expected)
                seen.update(list(expected) or ["settled" if "\nSettled" in text else "other"])
assert set(seen) == {"spare", "impossible", "cut", "advice", "settled", "other"}, seen
