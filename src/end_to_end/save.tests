// Saving a simulated run as a log, with --save.
import random
import server/scenarios { CommandResult, read_file, run_command, write_file }
import ../chip { Chip }
import ../code { Code }
import ../main { with_tool }
import ../options { Stream }
import ../word
import ./samples

test "a run is saved as a log, which settles on the same code" with scenarios {
  simulated = """
    {samples.hamming_summary}

    {samples.settled}

    Code 1 (the chip's secret):
    {samples.hamming_equations}

    {samples.hamming_failure}

    """

  with_tool(() => {
    write_file("run.log", "an older and longer log\n")
    expect run_command("--secret b,d,e --save run.log") == CommandResult { stdout: simulated }
    expect read_file("run.log") == "0x5 0xc\n"
    expect run_command("--log run.log --data-bits 4 --check-bits 3")
      == CommandResult { stdout: samples.hamming_log_report }
  })
}

test "a run that isn't settled is saved too, with every read, and the same report" with scenarios {
  reads = each(0, 30)
  with_tool(() => {
    command = "--data-bits 16 --reads {reads}"
    expect run_command("{command} --save run.log") == run_command(command)
    expect read_file("run.log") is some(log)
      and log.lines().map(line => line.size) == List.filled(reads, "0x0000 0x0000".size)
  })
}

test "a saved log has the chip's reads in their order" with scenarios {
  secret = Code([0b1011, 0b1101, 0b1110, 0b0111])  // It never settles, so it makes every read.
  with_tool(() => {
    _ = run_command("--secret 7,b,d,e --seed 3 --reads 50 --save run.log")
    log = read_file("run.log") else panic("the log is saved")
    expect log.lines().size == 50

    // The same chip only leaks in the same way if it gets the same patterns in the same order.
    var twin = Chip(secret, 50, random.stream(3, Int(Stream.leaks)))
    for line in log.lines() {
      expect word.from_hex(line.cut(' ').0) is some(written)
        and line == "0x{written.hex(1)} 0x{twin.probe(written).hex(1)}"
    }
  })
}

test "wrong options leave the saved log alone" with scenarios {
  with_tool(() => {
    write_file("run.log", "5 c\n")
    expect run_command("--data-bits 4 --failure 1 11 --save run.log").exit_code == 2
    expect read_file("run.log") == "5 c\n"
  })
}

test "a log that can't be saved gives exit code 3, and the report is still printed" with scenarios {
  with_tool(() => {
    outcome = run_command("--data-bits 4 --save gone/run.log")
    expect outcome.exit_code == 3 and outcome.stdout == run_command("--data-bits 4").stdout
    expect outcome.stderr.starts_with("codefinder: --save: \"gone/run.log\"")
  })
}

test "the report of a run that can't be saved has every section" with scenarios {
  expected = """
    Chip: 6 data bits, 4 hidden check bits, 30% leak, seed 4.
    Tests: 240 reads showed 11 different wrong corrections.
    Search: 75 steps, with 6 candidate equations left for 6 of 6 data bits.

    Wrong corrections:
      wrote 0x3b, read 0x0e: d2 was flipped
      wrote 0x02, read 0x03: d0 was flipped
      wrote 0x0d, read 0x14: d4 was flipped
      wrote 0x1a, read 0x19: d0 was flipped
      wrote 0x16, read 0x18: d3 was flipped
      wrote 0x2d, read 0x34: d4 was flipped
      wrote 0x1e, read 0x07: d0 was flipped
      wrote 0x16, read 0x0e: d3 was flipped
      wrote 0x13, read 0x31: d5 was flipped
      wrote 0x2a, read 0x3a: d4 was flipped
      wrote 0x38, read 0x09: d0 was flipped

    {samples.settled}

    Code 1 (the chip's secret):
      c0  0x17  .#.###
      c1  0x26  #..##.
      c2  0x2b  #.#.##
      c3  0x3a  ###.#.

    Failure: wrote 0x38, read 0x09, so d0 d4 d5 came back wrong.
      Under code 1, these cells leaked:
        d4 d5 c1

    """

  with_tool(() => {
    outcome = run_command("--data-bits 6 --leak 30 --seed 4 --clues --save gone/run.log")
    expect outcome.exit_code == 3 and outcome.stdout == expected
    expect outcome.stderr.contains("--save")
  })
}
