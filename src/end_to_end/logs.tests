// The verdicts on a log whose --check-bits is given.
import server/scenarios { CommandResult, run_command, write_file }
import ../main { with_tool }
import ./samples

test "a log that settles gets no mark of a secret, and no patterns" with scenarios {
  log = "# bank 0, after a long pause\n\n0xFF 0xFF\r\n01\t01   # held\n0x89 0x8C\n89 8c\n"
    + "4f 2e\n6c 14\n25 3\na 1a\n37 19\n70 c0\n70 14\na9 b0\n49 61\n"
    + "e2 d0\nce d2\n69 23\n67 c3\n7a e\n49 19\neb 53\n8b 93\n4e cc\n17 1a\n4b 2b\nc8 4a\n5f dc"

  expected = """
    Log: 8 data bits, 4 hidden check bits.
    Tests: 26 reads showed 23 different wrong corrections.

    {samples.settled}
    Warning: line 28 has no line ending, so the log may be cut short.

    Code 1:
      c0  0x2f  ..#.####
      c1  0x7c  .#####..
      c2  0xd7  ##.#.###
      c3  0xe2  ###...#.

    Failure: wrote 0x5f, read 0xdc, so d0 d1 d7 came back wrong.
      Under code 1, these cells leaked:
        d0 d1 c2

    """

  with_tool(() => {
    write_file("chip.log", log)
    expect run_command("--log chip.log --data-bits 8 --check-bits 4 --next 5")
      == CommandResult { stdout: expected }
  })
}

test "a log on standard input, which exactly two codes explain" with scenarios {
  log = "1f 1f\ne 9\n1c 1\n17 a\n8 4\n3 4\n18 19\n"
  expected = """
    Log: 5 data bits, 4 hidden check bits.
    Tests: 7 reads showed 6 different wrong corrections.

    Wrong corrections:
      wrote 0x0e, read 0x09: d0 was flipped
      wrote 0x1c, read 0x01: d0 was flipped
      wrote 0x17, read 0x0a: d3 was flipped
      wrote 0x08, read 0x04: d2 was flipped
      wrote 0x03, read 0x04: d2 was flipped
      wrote 0x18, read 0x19: d0 was flipped

    Not settled: exactly 2 codes explain the wrong corrections.

    Code 1:
      c0  0x09  .#..#
      c1  0x0e  .###.
      c2  0x13  #..##
      c3  0x1e  ####.

    Code 2:
      c0  0x0b  .#.##
      c1  0x0e  .###.
      c2  0x13  #..##
      c3  0x1e  ####.

    Failure: wrote 0x18, read 0x19, so d0 came back wrong.
      Under code 1, these cells leaked:
        c0 c2
      Under code 2, these cells leaked:
        c0 c2

    """

  with_tool(() => {
    expect run_command("--log - --data-bits 5 --check-bits 4 --codes 2 --clues", input: log)
      == CommandResult { exit_code: 1, stdout: expected }
  })
}

test "an empty log leaves more codes than are shown" with scenarios {
  expected = """
    Log: 4 data bits, 3 hidden check bits.
    Tests: 0 reads showed 0 different wrong corrections.

    Not settled: more codes than are shown explain the wrong corrections.

    Code 1:
      c0  0x7  .###
      c1  0xb  #.##
      c2  0xd  ##.#

    Code 2:
      c0  0x7  .###
      c1  0xb  #.##
      c2  0xe  ###.

    Failure: wrote 0x1, read 0x0, so d0 came back wrong.
      Under code 1, one of these 5 sets of cells leaked:
        c0 c1 c2
        d0 c0 c1
        d0 c0 c2
        d0 c1 c2
        d0 c0 c1 c2
      Under code 2, one of these 4 sets of cells leaked:
        c0 c1
        d0 c0
        d0 c1
        d0 c0 c1

    """

  with_tool(() => {
    write_file("empty.log", "# nothing yet\n")
    expect run_command("--log empty.log --data-bits 4 --check-bits 3 --codes 2 --failure 1 0")
      == CommandResult { exit_code: 1, stdout: expected }
  })
}

test "a log that no code explains gives exit code 4, and no patterns" with scenarios {
  expected = """
    Log: 4 data bits, 3 hidden check bits.
    Tests: 2 reads showed 2 different wrong corrections.

    No code of this size explains the wrong corrections.

    {samples.clashing_failure}

    """

  with_tool(() => {
    expect run_command("--log - --data-bits 4 --check-bits 3 --next 3", input: samples.clashing_log)
      == CommandResult { exit_code: 4, stdout: expected }
  })
}

test "a search of a log that the steps stop says how far it got" with scenarios {
  expected = """
    Log: 4 data bits, 3 hidden check bits.
    Tests: 0 reads showed 0 different wrong corrections.
    Search: 0 steps, with 15 candidate equations left for 4 of 4 data bits.

    Not settled: the budget of 5 steps ran out. No code was found yet.

    """

  with_tool(() => {
    expect run_command("--log - --data-bits 4 --check-bits 3 --steps 5")
      == CommandResult { exit_code: 1, stdout: expected }
    later = run_command("--log - --data-bits 4 --check-bits 3 --steps 21").stdout
    expect later.contains("21 steps ran out. Other codes may") and later.contains("Code 1:")
  })
}

test "a log that says too little still has all its wrong corrections reported" with scenarios {
  expected = """
    Log: 32 data bits, 6 hidden check bits.
    Tests: 1 read showed 1 wrong correction.
    Search: 0 steps, with 16,777,215 candidate equations left for 24 of 32 data bits.

    Wrong corrections:
      wrote 0x80000000, read 0x80000001: d0 was flipped

    Not settled: the log says too little to search. No code was found yet.
    Warning: line 1 has no line ending, so the log may be cut short.

    {samples.vague_failure}

    """

  with_tool(() => {
    expect run_command("--log - --data-bits 32 --check-bits 6 --clues", input: samples.vague_read)
      == CommandResult { exit_code: 1, stdout: expected }
  })
}

test "if --log is given twice, only the last is read" with scenarios {
  with_tool(() => {
    write_file("x.log", samples.clashing_log)
    write_file("y.log", "5 c\n")
    expect run_command("--log x.log --log y.log --data-bits 4 --check-bits 3")
      == CommandResult { stdout: samples.hamming_log_report }
  })
}
