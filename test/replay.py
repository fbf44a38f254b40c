#!/usr/bin/env python3
"""Checks what the built program prints against a separate model of the chip."""
import os
import re
import subprocess


def run(arguments):
    """Returns the report, its wrong corrections, and each code's list of syndromes."""
    done = subprocess.run(
        [os.environ["PROGRAM"], "--clues", *arguments.split()], capture_output=True, text=True)
    text = done.stdout
    assert done.returncode == (0 if "\nSettled" in text else 1), done
    clues = [(int(written, 16), int(read, 16))
             for written, read in re.findall(r"  wrote (\w+), read (\w+):", text)]
    codes = []
    for section in text.split("\n\n"):
        if section.startswith("Code"):
            rows = [line.split()[2][::-1] for line in section.splitlines()[1:]]
            codes.append([sum(1 << check for check, mark in enumerate(column) if mark == "#")
                          for column in zip(*rows)])
    return text, clues, codes


def encode(code, data):
    checks = 0
    for position, syndrome in enumerate(code):
        if data >> position & 1:
            checks ^= syndrome
    return checks


def decode(code, data, checks):
    syndrome = checks ^ encode(code, data)
    return data ^ (1 << code.index(syndrome)) if syndrome in code else data


def can_cause(code, written, read):
    charged = encode(code, written)
    return any(decode(code, written & read, kept) == read
               for kept in range(charged + 1) if kept & charged == kept)


def check_faults(text, codes):
    written, read = (int(n, 16) for n in re.search(r"Failure: wrote (\w+), read (\w+)", text).groups())
    for code, section in zip(codes, text.split("  Under code")[1:], strict=True):
        faults = section.splitlines()[1:]
        assert faults, text
        for fault in faults:
            cells = {"d": written, "c": encode(code, written)}
            for name in fault.split():
                cell = 1 << int(name[1:])
                assert cells[name[0]] & cell, text
                cells[name[0]] ^= cell
            assert decode(code, cells["d"], cells["c"]) == read, text


def check(arguments):
    text, clues, codes = run(arguments)
    assert clues and codes, text
    for code in codes:
        assert len(set(code)) == len(code) and all(bin(s).count("1") >= 2 for s in code), text
        assert all(can_cause(code, *clue) for clue in clues), text
    check_faults(text, codes)
    return text, codes


for data_bits, check_bits in [(8, 4), (16, 5), (32, 6), (57, 6), (64, 7), (64, 8)]:
    for seed in range(5):
        chip = f"--data-bits {data_bits} --check-bits {check_bits} --seed {seed}"
        text, codes = check(chip)
        assert len(codes) == 1 and "\nSettled" in text and "the chip's secret" in text, text

        # Stopped a little early, it has rivals to show, and they have to hold up as well.
        reads = int(re.search(r"Tests: ([\d,]+)", text)[1].replace(",", ""))
        text, _ = check(f"{chip} --reads {reads - 5} --failure ff 0")
        assert "\nNot settled" in text and "only" not in text, text
