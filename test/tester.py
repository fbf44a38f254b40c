"""A tester with a real chip, for the scripts about logs to share."""
import random

from model import decode, encode, explaining, usable_syndromes
from program import check_settled, patterns_in, run

# Every pattern with one or two 1s, 30 times over.
SPARSE = [1 << high | 1 << low for high in range(64) for low in range(high + 1)] * 30

rng = random.Random(1)


def new_chip(data_bits=64, check_bits=8):
    return rng.sample(usable_syndromes(check_bits), data_bits)


def probe(code, written):
    """Each charged cell leaks half the time."""
    return decode(code, written & rng.getrandbits(64), encode(code, written) & rng.getrandbits(8))


def log_of(reads):
    return "".join(f"{written:x} {read:x}\n" for written, read in reads)


def log_from(code, patterns):
    return log_of((written, probe(code, written)) for written in patterns)


class CarelessTester:
    """Sometimes logs a false read of a small chip. Keeps the codes that still explain the log."""

    def __init__(self, secret, codes, false_share):
        self.secret, self.survivors, self.false_share = secret, codes, false_share
        self.reads = []

    def write(self, written):
        """Logs a read of the pattern, and returns both words."""
        if rng.random() < self.false_share:
            read = written ^ 1 << rng.randrange(len(self.secret))
        else:
            read = probe(self.secret, written)
        self.reads.append((written, read))
        if read & ~written:
            self.survivors = explaining(self.survivors, [(written, read)])
        return written, read


def follow_next(arguments, secret, max_rounds=20, until=lambda text: False):
    """Starts from an empty log, and writes each suggested pattern once.

    Stops when none is suggested, or at a report that meets `until`. Returns the last report, its
    codes, and the log.
    """
    log = ""
    for _ in range(max_rounds):
        text, _, codes = run(f"{arguments} --next 200", log)
        patterns = patterns_in(text)
        assert len(patterns) == (200 if "\nNot settled" in text else 0), text
        if not patterns or until(text):
            break
        log += log_from(secret, patterns)
    return text, codes, log


def check_settles_by_next(arguments, secret):
    """Returns the log that settled."""
    text, codes, log = follow_next(arguments, secret)
    check_settled(text, codes, secret)
    return log
