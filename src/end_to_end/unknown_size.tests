// The verdicts on a log without --check-bits.
import server/scenarios { CommandResult, run_command, write_file }
import ../main { with_tool }
import ./samples

test "the number of check bits is found from a log" with scenarios {
  log = "# bank 0\n0x83 0x5\n0xe1 0x22\n0xf5 0x59\n0x4c 0x28\n0x5c 0x59\n0x94 0xa0\n"
    + "0xe3 0xd2\n0x55 0x46\n0x35 0x51\n0x5e 0x74\n0xcb 0x53\n0x99 0x50\n0x77 0xd2\n"
  expected = """
    Log: 8 data bits, 4 hidden check bits (found from the log).
    Tests: 13 reads showed 13 different wrong corrections.

    {samples.settled}

    Code 1:
      c0  0x79  .####..#
      c1  0x95  #..#.#.#
      c2  0xaf  #.#.####
      c3  0xf2  ####..#.

    Failure: wrote 0x77, read 0xd2, so d0 d2 d5 d7 came back wrong.
      Under code 1, these cells leaked:
        d0 d2 d5 c1

    """

  with_tool(() => {
    write_file("chip.log", log)
    expect run_command("--log chip.log --data-bits 8") == CommandResult { stdout: expected }
  })
}

test "the smallest number of check bits is found too" with scenarios {
  log = "0xc 0x1\n0xb 0xd\n0x2 0xa\n0x9 0xa\n0x5 0x3\n"
  expected = """
    Log: 4 data bits, 3 hidden check bits (found from the log).
    Tests: 5 reads showed 5 different wrong corrections.

    {samples.settled}

    Code 1:
      c0  0x7  .###
      c1  0xb  #.##
      c2  0xe  ###.

    Failure: wrote 0x5, read 0x3, so d1 d2 came back wrong.
      Under code 1, these cells leaked:
        d2 c1

    """

  with_tool(() => {
    expect run_command("--log - --data-bits 4", input: log) == CommandResult { stdout: expected }
  })
}

test "a log that a wrong guess can't explain settles without one" with scenarios {
  log = "0x3b 0x3f\n0xea 0xab\n0x27 0xa4\n0x96 0x85\n0x6c 0x2e\n0xab 0x93\n0x5d 0x53\n"
    + "0xc7 0x8e\n0xa4 0x21\n0x9e 0xaa\n0x96 0xc4\n0xec 0x34\n0xb7 0xb\n"
  found = """
    Log: 8 data bits, 5 hidden check bits (found from the log).
    Tests: 13 reads showed 13 different wrong corrections.

    {samples.settled}

    Code 1:
      c0  0x1a  ...##.#.
      c1  0x30  ..##....
      c2  0x67  .##..###
      c3  0xee  ###.###.
      c4  0xf3  ####..##

    Failure: wrote 0xb7, read 0x0b, so d2 d3 d4 d5 d7 came back wrong.
      Under code 1, these cells leaked:
        d2 d4 d5 d7 c4

    """

  guessed = """
    Log: 8 data bits, 4 hidden check bits.
    Tests: 13 reads showed 13 different wrong corrections.

    No code of this size explains the wrong corrections.

    Failure: wrote 0xb7, read 0x0b, so d2 d3 d4 d5 d7 came back wrong.
      It can't be explained without a code.

    """

  with_tool(() => {
    expect run_command("--log - --data-bits 8 --next 5", input: log)
      == CommandResult { stdout: found }
    expect run_command("--log - --data-bits 8 --check-bits 4", input: log)
      == CommandResult { exit_code: 4, stdout: guessed }
  })
}

test "--clues, --codes and --failure work without the check bits" with scenarios {
  log = "0x1d 0x21\n0x31 0x38\n0x7 0x7\n0x33 0x38\n0x13 0x15\n0x12 0x22\n0xa 0x10\n"
    + "0x3f 0x9\n0x3a 0x6\n0x32 0x21\n0x3d 0x37\n0x31 0x38\n"
  expected = """
    Log: 6 data bits, 4 hidden check bits (found from the log).
    Tests: 12 reads showed 9 different wrong corrections.

    Wrong corrections:
      wrote 0x1d, read 0x21: d5 was flipped
      wrote 0x31, read 0x38: d3 was flipped
      wrote 0x33, read 0x38: d3 was flipped
      wrote 0x13, read 0x15: d2 was flipped
      wrote 0x12, read 0x22: d5 was flipped
      wrote 0x0a, read 0x10: d4 was flipped
      wrote 0x3a, read 0x06: d2 was flipped
      wrote 0x32, read 0x21: d0 was flipped
      wrote 0x3d, read 0x37: d1 was flipped

    {samples.settled}

    Code 1:
      c0  0x06  ...##.
      c1  0x19  .##..#
      c2  0x2f  #.####
      c3  0x33  ##..##

    Failure: wrote 0x03, read 0x00, so d0 d1 came back wrong.
      Under code 1, one of these 6 sets of cells leaked:
        d0 d1
        d0 c0 c1
        d1 c0 c1
        d0 d1 c0
        d0 d1 c1
        d0 d1 c0 c1

    """

  with_tool(() => {
    expect run_command("--log - --data-bits 6 --clues --codes 1 --failure 3 0", input: log)
      == CommandResult { stdout: expected }
  })
}

test "one code of the fewest check bits settles nothing while larger ones fit" with scenarios {
  expected = """
    Log: 4 data bits.
    Tests: 1 read showed 1 wrong correction.

    Not settled: more codes than are shown explain the wrong corrections.
    Warning: line 1 has no line ending, so the log may be cut short.

    Code 1:
    {samples.hamming_equations}

    Code 2:
      c0  0x1  ...#
      c1  0x6  .##.
      c2  0xb  #.##
      c3  0xc  ##..

    {samples.hamming_failure}
      Under code 2, these cells leaked:
        d0 c0 c3

    """

  with_tool(() => {
    expect run_command("--log - --data-bits 4 --codes 2", input: "5 c")
      == CommandResult { exit_code: 1, stdout: expected }
  })
}

test "a log that no number of check bits explains gives exit code 4" with scenarios {
  expected = """
    Log: 4 data bits.
    Tests: 2 reads showed 2 different wrong corrections.

    No code with 3 to 8 check bits explains the wrong corrections.

    {samples.clashing_failure}

    """

  with_tool(() => {
    expect run_command("--log - --data-bits 4 --next 3", input: samples.clashing_log)
      == CommandResult { exit_code: 4, stdout: expected }
  })
}

test "--help says that the check bits may be left out" with scenarios {
  with_tool(() => {
    expect run_command("--help").stdout
      .lines()
      .any(line => line.contains("--check-bits") and line.contains("may be left out"))
  })
}

test "a code isn't called the only one if the steps stop the larger sizes" with scenarios {
  expected = """
    Log: 4 data bits.
    Tests: 1 read showed 1 wrong correction.
    Search: 40 steps, with 11 candidate equations left for 4 of 4 data bits.

    Not settled: the budget of 40 steps ran out. Other codes may explain the wrong corrections too.
    Warning: line 1 has no line ending, so the log may be cut short.

    Code 1:
    {samples.hamming_equations}

    {samples.hamming_failure}

    """

  with_tool(() => {
    expect run_command("--log - --data-bits 4 --steps 40", input: "5 c")
      == CommandResult { exit_code: 1, stdout: expected }
  })
}
