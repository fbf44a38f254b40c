"""A separate model of the chip, and a reader of reports, for the scripts here to share."""
import itertools
import os
import re
import subprocess

# With up to this many charged data cells, every possible leak is tried.
FEW_CELLS = 8


def run(arguments, log=""):
    """Returns the report, its wrong corrections, and each code's list of syndromes."""
    done = subprocess.run(
        [os.environ["PROGRAM"], "--clues", *arguments.split()],
        input=log, capture_output=True, text=True, timeout=60)
    text = done.stdout
    assert done.returncode == (0 if "\nSettled" in text else 4 if "\nNo code" in text else 1), done
    clues = [(int(written, 16), int(read, 16))
             for written, read in re.findall(r"  wrote (\w+), read (\w+):", text)]
    codes = []
    for section in text.split("\n\n"):
        if section.startswith("Code"):
            lines = [line.split() for line in section.splitlines()[1:]]
            rows = [row[::-1] for _, _, row in lines]
            for check, ((name, mask, _), row) in enumerate(zip(lines, rows)):
                marked = [position for position, mark in enumerate(row) if mark == "#"]
                assert name == f"c{check}" and positions(int(mask, 16)) == marked, text
            codes.append([sum(1 << check for check, mark in enumerate(column) if mark == "#")
                          for column in zip(*rows)])
    assert len({equations(code) for code in codes}) == len(codes), text
    return text, clues, codes


def equations(code):
    """Returns the code's masks as a set, which is the same however its check bits are labeled."""
    return frozenset(sum((syndrome >> check & 1) << position for position, syndrome in enumerate(code))
                     for check in range(max(code).bit_length()))


def encode(code, data):
    checks = 0
    for position, syndrome in enumerate(code):
        if data >> position & 1:
            checks ^= syndrome
    return checks


def decode(code, data, checks):
    syndrome = checks ^ encode(code, data)
    return data ^ (1 << code.index(syndrome)) if syndrome in code else data


def can_cause(code, written, read):
    charged = encode(code, written)
    return any(decode(code, written & read, kept) == read
               for kept in range(charged + 1) if kept & charged == kept)


def positions(cells):
    return [position for position in range(cells.bit_length()) if cells >> position & 1]


def subsets(cells):
    found = [0]
    for position in positions(cells):
        found += [subset | 1 << position for subset in found]
    return found


def all_faults(code, written, read):
    """Names the cells of every leak that causes the failure, those with the fewest first."""
    if written.bit_count() <= FEW_CELLS:
        kept_data = subsets(written)
    else:
        # There are too many leaks to try, but `decode` changes one bit at most.
        near = [read] + [read ^ 1 << position for position in range(len(code))]
        kept_data = [data for data in near if data & written == data]
    charged = encode(code, written)
    leaks = [(written ^ data, charged ^ checks) for data in kept_data for checks in subsets(charged)
             if decode(code, data, checks) == read]
    leaks.sort(key=lambda leak: (leak[0].bit_count() + leak[1].bit_count(), leak))
    return [" ".join([f"d{n}" for n in positions(data)] + [f"c{n}" for n in positions(checks)])
            for data, checks in leaks]


def failure_in(text):
    return tuple(int(n, 16) for n in re.search(r"Failure: wrote (\w+), read (\w+)", text).groups())


def check_faults(text, codes, may_be_impossible=False):
    """Returns how many faults were printed, which have to be all that there are."""
    written, read = failure_in(text)
    sections = re.split(r"  Under code \d+, ", text)[1:]
    total = 0
    for code, section in zip(codes, sections, strict=True):
        faults = all_faults(code, written, read)
        assert faults or may_be_impossible, text
        lead = {0: "no leak could cause it.", 1: "these cells leaked:"}.get(
            len(faults), f"one of these {len(faults)} sets of cells leaked:")
        assert section.splitlines() == [lead] + [f"    {fault}" for fault in faults], (text, faults)
        total += len(faults)
    return total


def usable_syndromes(check_bits):
    return [syndrome for syndrome in range(1 << check_bits) if syndrome.bit_count() >= 2]


def every_code(data_bits, check_bits):
    """Returns each code of a small size, by its set of masks."""
    labeled = itertools.permutations(usable_syndromes(check_bits), data_bits)
    codes = {equations(code): code for code in labeled}
    return {masks: code for masks, code in codes.items() if len(masks - {0}) == check_bits}


def codes_of_every_size(data_bits):
    """Tries each set of masks, the fewest first, and returns the syndromes of those that are codes."""
    for check_bits in range(3, 9):
        for masks in itertools.combinations(range(1, 1 << data_bits), check_bits):
            code = [sum((mask >> position & 1) << check for check, mask in enumerate(masks))
                    for position in range(data_bits)]
            if len(set(code)) == data_bits and all(syndrome.bit_count() >= 2 for syndrome in code):
                yield code


def under_verdict(text):
    return text.split("\n\n")[2].splitlines()[1:]


def spare_warning(check_bits):
    return ("Warning: a code with fewer check bits explains them too. "
            f"Make sure that the chip has {check_bits}.")


def advice(check_bits):
    return (f"Every code is part of one with {check_bits} check bits. If the chip has {check_bits}, "
            f"more reads won't help: give --check-bits {check_bits}.")
