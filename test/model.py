"""A separate model of the chip, which knows nothing of the program.

A code is a list with a syndrome for each data bit: the mask of the check bits that it's in.
"""
import itertools

# With up to this many charged data cells, every possible leak is tried.
FEW_CELLS = 8


def size_of(code):
    """Returns its number of check bits."""
    return max(code).bit_length()


def equations(code):
    """Returns the code's masks as a set, which is the same however its check bits are labeled."""
    return frozenset(sum((syndrome >> check & 1) << position for position, syndrome in enumerate(code))
                     for check in range(size_of(code)))


def encode(code, data):
    checks = 0
    for position, syndrome in enumerate(code):
        if data >> position & 1:
            checks ^= syndrome
    return checks


def decode(code, data, checks):
    syndrome = checks ^ encode(code, data)
    return data ^ (1 << code.index(syndrome)) if syndrome in code else data


def can_cause(code, written, read):
    charged = encode(code, written)
    return any(decode(code, written & read, kept) == read
               for kept in range(charged + 1) if kept & charged == kept)


def explaining(codes, clues):
    """Returns the codes that can cause each of these wrong corrections."""
    return [code for code in codes if all(can_cause(code, *clue) for clue in clues)]


def positions(cells):
    return [position for position in range(cells.bit_length()) if cells >> position & 1]


def subsets(cells):
    found = [0]
    for position in positions(cells):
        found += [subset | 1 << position for subset in found]
    return found


def all_faults(code, written, read):
    """Names the cells of every leak that causes the failure, those with the fewest first."""
    if written.bit_count() <= FEW_CELLS:
        kept_data = subsets(written)
    else:
        # There are too many leaks to try, but `decode` changes one bit at most.
        near = [read] + [read ^ 1 << position for position in range(len(code))]
        kept_data = [data for data in near if data & written == data]
    charged = encode(code, written)
    leaks = [(written ^ data, charged ^ checks) for data in kept_data for checks in subsets(charged)
             if decode(code, data, checks) == read]
    leaks.sort(key=lambda leak: (leak[0].bit_count() + leak[1].bit_count(), leak))
    return [" ".join([f"d{n}" for n in positions(data)] + [f"c{n}" for n in positions(checks)])
            for data, checks in leaks]


def usable_syndromes(check_bits):
    return [syndrome for syndrome in range(1 << check_bits) if syndrome.bit_count() >= 2]


def wastes_a_check_bit(code):
    """An equation is empty, or the same as another."""
    return len(equations(code) - {0}) < size_of(code)


def every_code(data_bits, check_bits):
    """Returns each code of a small size, with one labeling of its check bits."""
    labeled = itertools.permutations(usable_syndromes(check_bits), data_bits)
    codes = {equations(code): code for code in labeled}
    return [code for code in codes.values()
            if size_of(code) == check_bits and not wastes_a_check_bit(code)]


def codes_of_every_size(data_bits):
    """Tries each set of masks, the fewest first, and returns the syndromes of those that are codes."""
    for check_bits in range(3, 9):
        for masks in itertools.combinations(range(1, 1 << data_bits), check_bits):
            code = [sum((mask >> position & 1) << check for check, mask in enumerate(masks))
                    for position in range(data_bits)]
            if len(set(code)) == data_bits and all(syndrome.bit_count() >= 2 for syndrome in code):
                yield code
