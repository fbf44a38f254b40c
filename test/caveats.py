#!/usr/bin/env python3
"""Checks that each line under a log's verdict is there just when it should be."""
from model import all_faults, can_cause, codes_of_every_size, encode, equations, run
from tester import SPARSE, check_settled, log_from, new_chip, patterns_in, probe, rng


def under_verdict(text):
    return text.split("\n\n")[2].splitlines()[1:]


def spare_warning(check_bits):
    return ("Warning: a code with fewer check bits explains them too. "
            f"Make sure that the chip has {check_bits}.")


def impossible_warning(count, line_number, written, read):
    return (f"Warning: this code can't give {count:,} of the reads. "
            f"The first is on line {line_number}: wrote 0x{written:x}, read 0x{read:x}.")


def advice(check_bits):
    return (f"Every code is part of one with {check_bits} check bits. If the chip has {check_bits}, "
            f"more reads won't help: give --check-bits {check_bits}.")


def expected_lines(survivors, check_bits, reads, log):
    """The survivors are the codes of every size that explain the log, the fewest check bits first."""
    asked = [code for code in survivors if check_bits in (None, size_of(code))]
    lines = {}
    if len(asked) == 1 and size_of(survivors[0]) < size_of(asked[0]):
        lines["spare"] = spare_warning(check_bits)
    if len(asked) == 1:
        impossible = [(number, *read) for number, read in enumerate(reads, 1)
                      if read and not all_faults(asked[0], *read)]
        if impossible:
            lines["impossible"] = impossible_warning(len(impossible), *impossible[0])
    if not log.endswith("\n"):
        lines["cut"] = f"Warning: line {len(reads)} has no line ending, so the log may be cut short."
    if check_bits is None and len(asked) >= 2:
        largest = asked[-1]
        if all(equations(code) <= equations(largest) for code in asked):
            lines["advice"] = advice(size_of(largest))
    return lines


def line_of(read):
    """A line with no read is blank, or a comment."""
    content = f"{read[0]:x} {read[1]:x}" if read else rng.choice(["", "# 7 6"])
    return content + rng.choice(["\n", "\r\n"])


def size_of(code):
    return max(code).bit_length()


# Small logs, some with false reads, are compared with trying every code of every size.
seen = set()
for data_bits in [2, 3, 4]:
    every = list(codes_of_every_size(data_bits))
    sizes = sorted({size_of(code) for code in every})
    for _ in range(20):
        size = rng.choice([3, 3, 4, 5, 8])
        secret = rng.choice([code for code in every if size_of(code) <= size])
        survivors, reads = every, []
        while len(reads) < 100 and survivors:
            for written in rng.choices(range(1 << data_bits), k=10):
                is_false = rng.random() < 0.02
                read = written ^ 1 << rng.randrange(data_bits) if is_false else probe(secret, written)
                reads += [None] * (rng.random() < 0.1) + [(written, read)] * rng.choice([1, 1, 2])
                if read & ~written:
                    survivors = [code for code in survivors if can_cause(code, written, read)]

            log = "".join(map(line_of, reads))
            if rng.random() < 0.3:
                log = log.rstrip()
            for check_bits in [None, *sizes]:
                given = f"--check-bits {check_bits}" if check_bits else ""
                limit = rng.choice([1, 3, 50])
                text, _, _ = run(f"--log - --data-bits {data_bits} {given} --codes {limit}", log)
                expected = expected_lines(survivors, check_bits, reads, log)
                assert under_verdict(text) == list(expected.values()), (log, text, expected)
                seen.update(list(expected) or ["settled" if "\nSettled" in text else "other"])
assert set(seen) == {"spare", "impossible", "cut", "advice", "settled", "other"}, seen

# At full size, a guess that's one too high never settles without a warning.
warned = 0
for _ in range(6):
    chip, log = new_chip(64, 7), ""
    for _ in range(12):
        text, _, codes = run("--log - --data-bits 64 --check-bits 8 --next 200", log)
        if not patterns_in(text):
            break
        log += log_from(chip, patterns_in(text))
    if "\nSettled" in text:
        assert equations(chip) < equations(codes[0]), text
        assert under_verdict(text) == [spare_warning(8)], text
        warned += 1
assert warned

# Following the patterns leads a SEC-DED chip to the advice, and following that settles it. Such a
# chip has each data bit in an odd number of equations.
odd = [syndrome for syndrome in range(256) if syndrome.bit_count() in (3, 5)]
hsiao = sorted(odd, key=int.bit_count)[:64]
for chip in [hsiao, rng.sample(odd, 64)]:
    log = ""
    for _ in range(20):
        text, _, _ = run("--log - --data-bits 64 --next 200", log)
        assert len(patterns_in(text)) == 200, text
        if under_verdict(text):
            break
        log += log_from(chip, patterns_in(text))
    assert under_verdict(text) == [advice(8)], text
    text, _, codes = run("--log - --data-bits 64 --check-bits 8", log)
    check_settled(text, codes, chip)
    assert under_verdict(text) == [spare_warning(8)], text

    # A search that the steps stop gets no advice.
    text, _, _ = run("--log - --data-bits 64 --steps 20", log)
    assert "steps ran out" in text and not under_verdict(text), text

# Ten million reads, on standard input. If a word charges no check cell, a lone leak is always put
# right, so no read can differ from it in just one bit.
chip = new_chip(64, 8)
settling = log_from(chip, SPARSE)
uncharged = next(word for word in range(1, 1 << 9) if not encode(chip, word))
lost = uncharged & uncharged - 1
filler = log_from(chip, (rng.getrandbits(64) for _ in range(99_000))) + f"{uncharged:x} {lost:x}\n" * 1000
text, _, _ = run("--log - --data-bits 64", settling + filler * 100)
assert under_verdict(text) == [
    f"Warning: this code can't give 100,000 of the reads. The first is on line {len(SPARSE) + 99_001}: "
    f"wrote 0x{uncharged:016x}, read 0x{lost:016x}."], under_verdict(text)
