// The patterns that --next suggests.
import random
import server/scenarios { CommandResult, run_command }
import ../chip { Chip }
import ../code { Shape }
import ../main { with_tool }
import ../report
import ../word
import ./samples

table OpenLog   | data_bits: code.DataBits | arguments: Str                 | log: Str {
  tied          | 4                        | "--check-bits 3"               | ""
  more_codes    | 5                        | "--check-bits 4 --failure 1 0" | ""
  smallest      | 2                        | "--check-bits 3 --steps 0"     | ""
  one_candidate | 2                        | "--check-bits 3 --steps 0"     | "0 1"
  too_vague     | 64                       | "--check-bits 8"               | "1 2"
  any_tied      | 3                        | "--codes 999"                  | ""
  any_more      | 5                        | "--failure 1 0"                | ""
  any_stopped   | 2                        | "--steps 0"                    | "0 1"
  any_vague     | 64                       | "--clues"                      | "1 2"
}

fn patterns_in(output: Str) -> List<Text> {
  (_, list) = output.cut_text("\nPatterns to write next:\n")
  (list else "").lines().map(line => "{line}")
}

test "--next adds its patterns to the end of each report that isn't settled" with scenarios {
  open = each(OpenLog.all)
  with_tool(() => {
    command = "--log - --data-bits {open.data_bits} {open.arguments}"
    plain = run_command(command, input: open.log).stdout
    outcome = run_command("{command} --next 7", input: open.log)
    lines = patterns_in(outcome.stdout)
    expect outcome.exit_code == 1 and lines.size == 7
    expect outcome.stdout == "{plain}\nPatterns to write next:\n{lines.join("\n")}\n"
    expect plain.starts_with("Log: {open.data_bits} data bits.\n")
      != command.contains("--check-bits")
    for line in lines {
      expect word.from_hex(line.trim()) is some(pattern)
        and pattern.bit_width() <= open.data_bits
        and line == "  0x{pattern.hex(open.data_bits.ceil_div(4))}"
    }
  })
}

test "the patterns change with the seed, and after a round that showed nothing" with scenarios {
  with_tool(() => {
    command = "--log - --data-bits 8 --check-bits 4 --next 9"
    first = patterns_in(run_command(command).stdout)
    expect patterns_in(run_command("{command} --seed 1").stdout) == first
    expect patterns_in(run_command("{command} --seed 2").stdout) != first
    expect patterns_in(run_command(command, input: "3 3").stdout) != first
  })
}

test "writing even one suggested pattern at a time settles a chip" with scenarios {
  var rng = random.new(each(0..3))
  sizes = each("--data-bits 8 --check-bits 4", "--data-bits 8")
  secret = chip.invent_code(Shape { data_bits: 8, check_bits: 4 }, edit rng)
  with_tool(() => {
    var memory = Chip(secret, 50, rng), log = "", last = ""
    for _ in 0..500 {
      last = run_command("--log - {sizes} --next 1", input: log).stdout
      [line] = patterns_in(last) else break
      written = word.from_hex(line.trim()) else panic("a pattern is in hex")
      log.add("{line} {memory.probe(written).hex(1)}\n")
    }

    expect last.contains("\nSettled") and last.contains(report.equations(secret, 1, false))
  })
}

test "a log that says too little gets patterns for the data bits that were reached" with scenarios {
  expected = """
    Log: 32 data bits.
    Tests: 1 read showed 1 wrong correction.
    Search: 0 steps, with 16,777,215 candidate equations left for 24 of 32 data bits.

    Not settled: the log says too little to search. No code was found yet.

    {samples.vague_failure}

    Patterns to write next:
      0x000464d8
      0x00729042

    """

  with_tool(() => {
    expect run_command("--log - --data-bits 32 --next 2", input: "{samples.vague_read}\n")
      == CommandResult { exit_code: 1, stdout: expected }
  })
}

test "patterns are still offered after the advice to give --check-bits" with scenarios {
  expected = """
    Log: 6 data bits.
    Tests: 8 reads showed 8 different wrong corrections.

    Not settled: more codes than are shown explain the wrong corrections.
    Every code is part of one with 5 check bits. If the chip has 5, more reads won't help: give --check-bits 5.

    Code 1:
      c0  0x0b  ..#.##
      c1  0x1f  .#####
      c2  0x25  #..#.#
      c3  0x36  ##.##.

    Failure: wrote 0x0c, read 0x06, so d1 d3 came back wrong.
      Under code 1, these cells leaked:
        d3 c3

    Patterns to write next:
      0x1c
      0x2b
      0x39
      0x0d

    """

  with_tool(() => {
    expect run_command(
      "--log - --data-bits 6 --codes 1 --next 4 --seed 2",
      input: samples.spare_log_6,
    ) == CommandResult { exit_code: 1, stdout: expected }
  })
}

test "README.md's round of --next settles its log" with scenarios {
  log = "e 9\n1c 1\n17 a\n8 4\n3 4\n18 19\n"
  command = "--log - --data-bits 5 --check-bits 4 --next 3"
  expected = """
    Log: 5 data bits, 4 hidden check bits.
    Tests: 9 reads showed 7 different wrong corrections.

    {samples.settled}

    Code 1:
      c0  0x0b  .#.##
      c1  0x0e  .###.
      c2  0x13  #..##
      c3  0x1e  ####.

    Failure: wrote 0x0f, read 0x11, so d1 d2 d3 d4 came back wrong.
      Under code 1, these cells leaked:
        d1 d2 d3 c1

    """

  with_tool(() => {
    before = run_command(command, input: log).stdout
    expect before.contains("exactly 2 codes")
    expect patterns_in(before) == ["  0x04", "  0x0f", "  0x0f"]
    expect run_command(command, input: "{log}4 4\nf 11\nf 2\n")
      == CommandResult { stdout: expected }
  })
}
