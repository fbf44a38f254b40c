// The logs, and the parts of reports, that several tests here share. They're written out, and not
// made by the program, so that a slip in its wording fails a test.

pub const settled =
  "Settled: only one code explains the wrong corrections, apart from relabeling its check bits."

// The chip --secret b,d,e, which its first read settles. That read is 5 c.
pub const hamming_summary = """
  Chip: 4 data bits, 3 hidden check bits, 50% leak, seed 1.
  Tests: 1 read showed 1 wrong correction.
  Search: 14 steps, with 11 candidate equations left for 4 of 4 data bits.
  """

pub const hamming_equations = """
    c0  0xb  #.##
    c1  0xd  ##.#
    c2  0xe  ###.
  """

pub const hamming_failure = """
  Failure: wrote 0x5, read 0xc, so d0 d3 came back wrong.
    Under code 1, these cells leaked:
      d0 c2
  """

// The report on a log of that one read, with both sizes given.
pub const hamming_log_report = """
  Log: 4 data bits, 3 hidden check bits.
  Tests: 1 read showed 1 wrong correction.

  {settled}

  Code 1:
  {hamming_equations}

  {hamming_failure}

  """

// No code of any size explains both of these reads.
pub const clashing_log = "1 2\n2 1\n"

pub const clashing_failure = """
  Failure: wrote 0x2, read 0x1, so d0 d1 came back wrong.
    It can't be explained without a code.
  """

// Logs of 6 and 8 data bits. Each is explained by a code with 4 check bits, and by that code with a
// fifth equation, which is spare.
pub const spare_log_6 = "31 12\n33 34\n2e 23\n1c 38\n3d 3e\n2 10\n1 9\nc 6\n"

pub const spare_log_8 =
  "c7 95\ne7 b\n8f 1c\n9c c8\na1 90\n2d 41\nf2 c4\n25 80\n49 43\n27 d\n15 31\n22 21\n"

// The sieve can't use this read until it has reached the last of 32 data bits.
pub const vague_read = "80000000 80000001"

pub const vague_failure = """
  Failure: wrote 0x80000000, read 0x80000001, so d0 came back wrong.
    It can't be explained without a code.
  """
