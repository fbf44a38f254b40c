#!/usr/bin/env python3
"""Meets the lines under a log's verdict as a tester would, with chips of 64 data bits."""
from model import encode, equations
from program import check_settled, patterns_in, run, under_verdict
from tester import SPARSE, follow_next, log_from, new_chip, rng
from wording import advice, impossible_warning, spare_warning

# A guess that's one too high never settles without a warning.
warned = 0
for _ in range(6):
    chip = new_chip(64, 7)
    text, codes, _ = follow_next("--log - --data-bits 64 --check-bits 8", chip, max_rounds=12)
    if "\nSettled" in text:
        assert equations(chip) < equations(codes[0]), text
        assert under_verdict(text) == [spare_warning(8)], text
        warned += 1
assert warned

# Following the patterns leads a SEC-DED chip to the advice, and following that settles it. Such a
# chip has each data bit in an odd number of equations.
odd = [syndrome for syndrome in range(256) if syndrome.bit_count() in (3, 5)]
hsiao = sorted(odd, key=int.bit_count)[:64]
for chip in [hsiao, rng.sample(odd, 64)]:
    text, _, log = follow_next("--log - --data-bits 64", chip, until=under_verdict)
    assert under_verdict(text) == [advice(8)] and len(patterns_in(text)) == 200, text
    text, _, codes = run("--log - --data-bits 64 --check-bits 8", log)
    check_settled(text, codes, chip)
    assert under_verdict(text) == [spare_warning(8)], text

    # A search that the steps stop gets no advice.
    text, _, _ = run("--log - --data-bits 64 --steps 20", log)
    assert "steps ran out" in text and not under_verdict(text), text

# Ten million reads, on standard input. If a word charges no check cell, a lone leak is always put
# right, so no read can differ from it in just one bit.
chip = new_chip(64, 8)
settling = log_from(chip, SPARSE)
uncharged = next(word for word in range(1, 1 << 9) if not encode(chip, word))
lost = uncharged & uncharged - 1
filler = log_from(chip, (rng.getrandbits(64) for _ in range(99_000))) + f"{uncharged:x} {lost:x}\n" * 1000
text, _, _ = run("--log - --data-bits 64", settling + filler * 100)
warning = impossible_warning(64, 100_000, len(SPARSE) + 99_001, uncharged, lost)
assert under_verdict(text) == [warning], under_verdict(text)
