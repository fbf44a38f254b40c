// The warnings and the advice that go under a log's verdict.
import server/scenarios { CommandResult, run_command, write_file }
import ../helpers { Piece, log_of }
import ../main { with_tool }
import ./samples

test "a settled code with a check bit to spare gets a warning" with scenarios {
  expected = """
    Log: 6 data bits, 5 hidden check bits.
    Tests: 8 reads showed 8 different wrong corrections.

    {samples.settled}
    Warning: a code with fewer check bits explains them too. Make sure that the chip has 5.

    Code 1:
      c0  0x0b  ..#.##
      c1  0x1b  .##.##
      c2  0x1f  .#####
      c3  0x25  #..#.#
      c4  0x36  ##.##.

    Failure: wrote 0x0c, read 0x06, so d1 d3 came back wrong.
      Under code 1, these cells leaked:
        d3 c4

    """

  with_tool(() => {
    expect run_command("--log - --data-bits 6 --check-bits 5", input: samples.spare_log_6)
      == CommandResult { stdout: expected }
  })
}

test "a settled code that can't give some of the reads gets a warning" with scenarios {
  log = "# bank 0\n7 7\n\n7 6\n5 c\nf 0\n07 06\n"
  expected = """
    Log: 4 data bits, 3 hidden check bits.
    Tests: 5 reads showed 1 wrong correction.

    Wrong corrections:
      wrote 0x5, read 0xc: d3 was flipped

    {samples.settled}
    Warning: this code can't give 2 of the reads. The first is on line 4: wrote 0x7, read 0x6.

    Code 1:
    {samples.hamming_equations}

    {samples.hamming_failure}

    """

  with_tool(() => {
    expect run_command("--log - --data-bits 4 --check-bits 3 --clues", input: log)
      == CommandResult { stdout: expected }
  })
}

test "a log that's cut short gets a warning" with scenarios {
  log = "0x1c 0x1c\n0x0b 0x00\n0x46 0x40\n0xd1 0x10\n0x19 0x51\n0xb3 0x13\n0xef 0x8c\n0x96 0x96\n"
    + "0xc3 0x50\n0x07 0x04\n0xd1 0x51\n0x6e 0x40\n0x48 0x48\n0xe8 0xd0\n0x1c 0x08\n0x49 0x48\n"
    + "0x78 0x00\n0x1e 0x16\n0x70 0x38\n0x4c 0x60\n0x92 0x00\n0x38 0x38\n0x38 0x00\n0x82 0x22\n"
    + "0x38 0x38\n0x3a 0x3a\n0x2b 0x03\n0x98 0x00\n0x38 0x38\n0x93 0x93\n0x98 0x98\n0x27 0x00\n"
    + "0xa5 0x05\n0x34 0x10\n0x59 0x38\n0x67 0xa0\n0xa0 0xa0\n0x93 0x00\n0xf0 0xb4\n0x2c 0x00\n"
    + "0x58 0x48\n0x02 0x00\n0xe5 0xc1\n0xa0 0xa0\n0x39 0x61\n0xcf 0x0b\n0xed 0xa0\n0xa8 0x00\n"
    + "0xc2 0x82\n0xfe 0x9c\n0xb4 0x00\n0xb4 0x38\n0xf2 0x32\n0x68 0x40\n0x38 0x38\n0x70 0x70\n"
    + "0xb4 0x8c\n0x33 0x03\n0x64 0x00\n0x8c 0x8c\n0x8c 0x00\n0xdb 0x93\n0xf8 0x48\n0x34 0x10\n"
    + "0x69 0xc1\n0xad 0x8c\n0x40 0x00\n0x51 0x03\n0x08 0x08\n0x92 0x00\n0x03 0x00\n0xaf 0x87\n"
    + "0xc4 0x00\n0x57 0x00\n0xa7 0x8f\n0x69 0x00\n0xc4 0xc4\n0xb8 0xa8\n0x44 0x04\n0x28 0x28\n"
    + "0x15 0x15\n0x0b 0x08\n0xb7 0x16\n0xa6 0xc"
  expected = """
    Log: 8 data bits, 4 hidden check bits.
    Tests: 84 reads showed 16 different wrong corrections.

    {samples.settled}
    Warning: this code can't give 4 of the reads. The first is on line 3: wrote 0x46, read 0x40.
    Warning: line 84 has no line ending, so the log may be cut short.

    Code 1:
      c0  0x6f  .##.####
      c1  0xdd  ##.###.#
      c2  0xea  ###.#.#.
      c3  0xf4  ####.#..

    Failure: wrote 0xa6, read 0x0c, so d1 d3 d5 d7 came back wrong.
      Under code 1, these cells leaked:
        d1 d5 d7 c0

    """

  with_tool(() => {
    write_file("f.log", log)
    expect run_command("--log f.log --data-bits 8 --check-bits 4")
      == CommandResult { stdout: expected }
  })
}

test "a log whose lines end in CR alone gets the warning, though it has no reads" with scenarios {
  log = "# bank 0\r5 c\r"
  expected = """
    Log: 4 data bits, 3 hidden check bits.
    Tests: 0 reads showed 0 different wrong corrections.

    Not settled: more codes than are shown explain the wrong corrections.
    Warning: line 1 has no line ending, so the log may be cut short.

    Code 1:
      c0  0x7  .###
      c1  0xb  #.##
      c2  0xd  ##.#

    """

  with_tool(() => {
    expect run_command("--log - --data-bits 4 --check-bits 3 --codes 1", input: log)
      == CommandResult { exit_code: 1, stdout: expected }
  })
}

test "a log that no code explains may be cut short too" with scenarios {
  log = "7 6\n1 2\n2 1"
  expected = """
    Log: 4 data bits.
    Tests: 3 reads showed 2 different wrong corrections.

    No code with 3 to 8 check bits explains the wrong corrections.
    Warning: line 3 has no line ending, so the log may be cut short.

    {samples.clashing_failure}

    """

  with_tool(() => {
    expect run_command("--log - --data-bits 4", input: log)
      == CommandResult { exit_code: 4, stdout: expected }
  })
}

test "wherever a log is cut, its report gains just the warning" (pieces: List<Piece>)
    with scenarios {
  whole = log_of(pieces)
  command = "--log - --data-bits 4 --check-bits 3 --codes 1 --next 2"
  with_tool(() => {
    for size in 0..=min(whole.size, 16) {
      log = whole.first_bytes(size)
      outcome = run_command(command, input: log)
      if log.is_empty() or log.ends_with("\n") {
        expect not outcome.stdout.contains("Warning")
        continue
      }

      // A comment ends the line without changing it, as a bare LF would after a CR.
      ended = run_command(command, input: "{log}#\n")
      warning =
        "Warning: line {log.count("\n") + 1} has no line ending, so the log may be cut short."
      var lines = ended.stdout.lines().map(line => "{line}")
      if ended.exit_code != 2 { lines.insert(4, warning) }
      expect outcome.stdout.lines().map(line => "{line}") == lines
      expect outcome.exit_code == ended.exit_code and outcome.stderr == ended.stderr
    }
  })
}

test "the three warnings come in their order" with scenarios {
  log = "{samples.spare_log_8}ff fe\n36 34\n1 0"
  expected = """
    Log: 8 data bits, 5 hidden check bits.
    Tests: 15 reads showed 12 different wrong corrections.

    {samples.settled}
    Warning: a code with fewer check bits explains them too. Make sure that the chip has 5.
    Warning: this code can't give 1 of the reads. The first is on line 14: wrote 0x36, read 0x34.
    Warning: line 15 has no line ending, so the log may be cut short.

    Code 1:
      c0  0x5b  .#.##.##
      c1  0x6d  .##.##.#
      c2  0x8e  #...###.
      c3  0xb7  #.##.###
      c4  0xf0  ####....

    Failure: wrote 0x22, read 0x21, so d0 d1 came back wrong.
      Under code 1, these cells leaked:
        d1 c1 c2

    """

  with_tool(() => {
    expect run_command("--log - --data-bits 8 --check-bits 5", input: log)
      == CommandResult { stdout: expected }
  })
}

test "a code that isn't shown may have the equations of every other" with scenarios {
  expected = """
    Log: 8 data bits.
    Tests: 12 reads showed 12 different wrong corrections.

    Not settled: more codes than are shown explain the wrong corrections.
    Every code is part of one with 5 check bits. If the chip has 5, more reads won't help: give --check-bits 5.

    Code 1:
      c0  0x5b  .#.##.##
      c1  0x6d  .##.##.#
      c2  0x8e  #...###.
      c3  0xb7  #.##.###

    Failure: wrote 0x22, read 0x21, so d0 d1 came back wrong.
      Under code 1, these cells leaked:
        d1 c1 c2

    """

  with_tool(() => {
    expect run_command("--log - --data-bits 8 --codes 1", input: samples.spare_log_8)
      == CommandResult { exit_code: 1, stdout: expected }
  })
}

test "the advice to give --check-bits comes after a warning" with scenarios {
  log = "{samples.spare_log_6}# end"
  expected = """
    Log: 6 data bits.
    Tests: 8 reads showed 8 different wrong corrections.

    Not settled: exactly 2 codes explain the wrong corrections.
    Warning: line 9 has no line ending, so the log may be cut short.
    Every code is part of one with 5 check bits. If the chip has 5, more reads won't help: give --check-bits 5.

    Code 1:
      c0  0x0b  ..#.##
      c1  0x1f  .#####
      c2  0x25  #..#.#
      c3  0x36  ##.##.

    Code 2:
      c0  0x0b  ..#.##
      c1  0x1b  .##.##
      c2  0x1f  .#####
      c3  0x25  #..#.#
      c4  0x36  ##.##.

    Failure: wrote 0x0c, read 0x06, so d1 d3 came back wrong.
      Under code 1, these cells leaked:
        d3 c3
      Under code 2, these cells leaked:
        d3 c4

    """

  with_tool(() => {
    expect run_command("--log - --data-bits 6", input: log)
      == CommandResult { exit_code: 1, stdout: expected }
  })
}

test "a warning's line number counts blank lines, in a log with a mark and CRLF" with scenarios {
  log = "\u{feff}# bank 1\r\nc 1\r\n\r\nB D # weak\r\n0X2\t0xA\r\n9 a\r\n5 3\r\n3 2\r\n3 2\r\n"
  expected = """
    Log: 4 data bits, 3 hidden check bits (found from the log).
    Tests: 7 reads showed 5 different wrong corrections.

    {samples.settled}
    Warning: this code can't give 2 of the reads. The first is on line 8: wrote 0x3, read 0x2.

    Code 1:
      c0  0x7  .###
      c1  0xb  #.##
      c2  0xe  ###.

    Failure: wrote 0x0, read 0x1, so d0 came back wrong.
      Under code 1, no leak could cause it.

    """

  with_tool(() => {
    expect run_command("--log - --data-bits 4 --failure 0 1", input: log)
      == CommandResult { stdout: expected }
  })
}
