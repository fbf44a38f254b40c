#!/usr/bin/env python3
"""Tries logs without --check-bits, at full size and against every code, on the built program."""
from model import codes_of_every_size, equations, size_of
from program import check_faults, check_settled, run
from tester import SPARSE, CarelessTester, check_settles_by_next, log_from, log_of, new_chip, rng

WIDEST = "--log - --data-bits 64"

for check_bits in [7, 8]:
    for _ in range(2):
        check_settles_by_next(WIDEST, new_chip(64, check_bits))

    # The settled report is the one that the right guess gets, but for its heading.
    for _ in range(3):
        secret = new_chip(64, check_bits)
        log = log_from(secret, SPARSE)
        text, _, codes = run(WIDEST, log)
        check_settled(text, codes, secret)
        guessed, _, _ = run(f"{WIDEST} --check-bits {check_bits}", log)
        assert text == guessed.replace("check bits.\n", "check bits (found from the log).\n", 1)

# A chip with a check bit to spare isn't taken for the smaller one that also explains its log.
secret = [syndrome | rng.getrandbits(1) << 7 for syndrome in new_chip(64, 7)]
text, _, codes = run(f"{WIDEST} --codes 99", log_from(secret, SPARSE))
assert text.startswith("Log: 64 data bits.\n") and "\nNot settled: exactly" in text, text[-2000:]
assert size_of(codes[0]) == 7 and equations(secret) in map(equations, codes)

# The verdict and the codes agree with trying every code of every size, even if some reads are false.
verdicts, found_sizes = set(), set()
for data_bits in [2, 3, 4]:
    every = list(codes_of_every_size(data_bits))
    for _ in range(12):
        size = rng.choice([3, 4, 5, 8])
        secret = rng.choice([code for code in every if size_of(code) <= size])
        tester = CarelessTester(secret, every, false_share=0.02)
        while len(tester.reads) < 200 and tester.survivors:
            survivors, log = tester.survivors, log_of(tester.reads)
            limit = rng.choice([1, 3, 50])
            text, clues, codes = run(f"--log - --data-bits {data_bits} --codes {limit}", log)
            assert codes == survivors[:limit], text
            heading = f"Log: {data_bits} data bits"
            if len(survivors) == 1:
                found_sizes.add(size_of(codes[0]))
                heading += f", {size_of(codes[0])} hidden check bits (found from the log)"
                verdict = "Settled: only one"
            elif len(survivors) > limit:
                verdict = "Not settled: more codes"
            else:
                verdict = f"Not settled: exactly {len(survivors)} codes"
            assert text.startswith(f"{heading}.\n") and f"\n{verdict} " in text, text
            assert "Search:" not in text, text
            verdicts.add(verdict[:14])
            if clues:
                check_faults(text, codes)

            for written in rng.choices(range(1 << data_bits), k=10):
                tester.write(written)

        if not tester.survivors:
            text, _, codes = run(f"--log - --data-bits {data_bits}", log_of(tester.reads))
            assert text.startswith(f"Log: {data_bits} data bits.\n") and not codes, text
            assert "\nNo code with 3 to 8 check bits explains the wrong corrections.\n" in text, text
            verdicts.add("No code")
assert len(verdicts) == 4 and len(found_sizes) > 1, (verdicts, found_sizes)
