"""Runs the built program, and reads and checks its reports."""
import os
import re
import subprocess

from model import all_faults, equations, positions, size_of


def run(arguments, log=""):
    """Returns the report, its wrong corrections, and its codes."""
    done = subprocess.run(
        [os.environ["PROGRAM"], "--clues", *arguments.split()],
        input=log, capture_output=True, text=True, timeout=60)
    text = done.stdout
    assert done.returncode == (0 if "\nSettled" in text else 4 if "\nNo code" in text else 1), done
    return text, clues_in(text), codes_in(text)


def clues_in(text):
    return [(int(written, 16), int(read, 16))
            for written, read in re.findall(r"  wrote (\w+), read (\w+):", text)]


def codes_in(text):
    codes = []
    for section in text.split("\n\n"):
        if section.startswith("Code"):
            lines = [line.split() for line in section.splitlines()[1:]]
            rows = [row[::-1] for _, _, row in lines]
            for check, ((name, mask, _), row) in enumerate(zip(lines, rows)):
                marked = [position for position, mark in enumerate(row) if mark == "#"]
                assert name == f"c{check}" and positions(int(mask, 16)) == marked, text
            codes.append([sum(1 << check for check, mark in enumerate(column) if mark == "#")
                          for column in zip(*rows)])
            assert size_of(codes[-1]) == len(set(rows)) == len(rows), text
    assert len({equations(code) for code in codes}) == len(codes), text
    return codes


def under_verdict(text):
    return text.split("\n\n")[2].splitlines()[1:]


def patterns_in(text):
    return [int(word, 16) for word in text.partition("Patterns to write next:\n")[2].split()]


def failure_in(text):
    return tuple(int(n, 16) for n in re.search(r"Failure: wrote (\w+), read (\w+)", text).groups())


def check_faults(text, codes, may_be_impossible=False):
    """Returns how many faults were printed, which have to be all that there are."""
    written, read = failure_in(text)
    sections = re.split(r"  Under code \d+, ", text)[1:]
    total = 0
    for code, section in zip(codes, sections, strict=True):
        faults = all_faults(code, written, read)
        assert faults or may_be_impossible, text
        lead = {0: "no leak could cause it.", 1: "these cells leaked:"}.get(
            len(faults), f"one of these {len(faults)} sets of cells leaked:")
        assert section.splitlines() == [lead] + [f"    {fault}" for fault in faults], (text, faults)
        total += len(faults)
    return total


def check_settled(text, codes, secret):
    assert "\nSettled" in text and [equations(code) for code in codes] == [equations(secret)], text
    check_faults(text, codes)
