"""The four lines that can go under a log's verdict, in their order."""


def spare_warning(check_bits):
    return ("Warning: a code with fewer check bits explains them too. "
            f"Make sure that the chip has {check_bits}.")


def impossible_warning(data_bits, count, line_number, written, read):
    digits = (data_bits + 3) // 4
    return (f"Warning: this code can't give {count:,} of the reads. The first is on line {line_number}: "
            f"wrote 0x{written:0{digits}x}, read 0x{read:0{digits}x}.")


def cut_warning(line_number):
    return f"Warning: line {line_number} has no line ending, so the log may be cut short."


def advice(check_bits):
    return (f"Every code is part of one with {check_bits} check bits. If the chip has {check_bits}, "
            f"more reads won't help: give --check-bits {check_bits}.")
