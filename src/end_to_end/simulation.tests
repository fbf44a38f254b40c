// Runs on an invented chip.
import server/scenarios { CommandResult, run_command }
import ../main { with_tool }
import ./samples

test "a whole report" with scenarios {
  expected = """
    {samples.hamming_summary}

    Wrong corrections:
      wrote 0x5, read 0xc: d3 was flipped

    {samples.settled}

    Code 1 (the chip's secret):
    {samples.hamming_equations}

    {samples.hamming_failure}

    """

  // It's the same however the secret's check bits are labeled.
  with_tool(() => {
    for secret in ["b,d,e", "e,b,d", "0xD,0XB,0e"] {
      expect run_command("--secret {secret} --clues") == CommandResult { stdout: expected }
    }
  })
}

test "with no options it finds an invented chip's code, and a seed repeats" with scenarios {
  with_tool(() => {
    plain = run_command("")
    expect plain.exit_code == 0 and plain.stdout.contains("Code 1 (the chip's secret)")
    expect run_command("--seed 1 --data-bits 32 --check-bits 6") == plain
    expect run_command("--seed 2").stdout.lines()[7] != plain.stdout.lines()[7]
  })
}

table Stop  | arguments: Str                                | message: Str {
  too_early | "--reads 0"                                   | "0 reads ran out. No code was found yet."
  no_steps  | "--steps 0"                                   | "0 steps ran out. No code was found yet."
  neither   | "--secret b,d,e --reads 0 --steps 5"          | "0 reads and 5 steps ran out. No code"
  one_found | "--secret b,d,e --leak 0 --reads 9 --codes 1" | "9 reads ran out. Other codes may"
  tie       | "--secret b,d,e --reads 0"                    | "0 reads ran out. Exactly 4 codes explain"
}

test "a budget that runs out is reported, with exit code 1" with scenarios {
  stop = each(Stop.all)
  with_tool(() => {
    outcome = run_command(stop.arguments)
    expect outcome.exit_code == 1 and not outcome.stdout.contains("only")
    expect outcome.stdout.contains("Not settled: the budget of {stop.message}")
  })
}

test "a search that finishes after the last read settles the chip" with scenarios {
  with_tool(() => {
    outcome = run_command("--data-bits 16 --seed 10 --reads 100")
    expect outcome.exit_code == 0 and outcome.stdout.contains("Settled: only one code")
  })
}

test "a code that was found is still shown if the next search runs out of steps" with scenarios {
  steps = each(46, 47)  // The first search finds two codes, and needs 47 steps to finish.
  with_tool(() => {
    outcome = run_command("--data-bits 8 --seed 2 --steps {steps}")
    expect outcome.exit_code == 1 and outcome.stdout.contains("(the chip's secret)")
  })
}

test "if the reads and the steps both run out, both are named" with scenarios {
  expected = """
    Chip: 4 data bits, 3 hidden check bits, 50% leak, seed 1.
    Tests: 0 reads showed 0 different wrong corrections.
    Search: 0 steps, with 15 candidate equations left for 4 of 4 data bits.

    Not settled: the budget of 0 reads and 5 steps ran out. No code was found yet.

    """

  with_tool(() => {
    expect run_command("--secret b,d,e --reads 0 --steps 5")
      == CommandResult { exit_code: 1, stdout: expected }
  })
}

test "a given failure is explained under each surviving code" with scenarios {
  expected = """
    Chip: 4 data bits, 3 hidden check bits, 50% leak, seed 1.
    Tests: 0 reads showed 0 different wrong corrections.
    Search: 24 steps, with 15 candidate equations left for 4 of 4 data bits.

    Not settled: the budget of 0 reads ran out. Exactly 4 codes explain the wrong corrections.

    Code 1:
      c0  0x7  .###
      c1  0xb  #.##
      c2  0xd  ##.#

    Code 2:
      c0  0x7  .###
      c1  0xb  #.##
      c2  0xe  ###.

    Code 3:
      c0  0x7  .###
      c1  0xd  ##.#
      c2  0xe  ###.

    Code 4 (the chip's secret):
    {samples.hamming_equations}

    Failure: wrote 0x8, read 0x9, so d0 came back wrong.
      Under code 1, no leak could cause it.
      Under code 2, no leak could cause it.
      Under code 3, no leak could cause it.
      Under code 4, these cells leaked:
        c0 c1

    """

  with_tool(() => {
    expect run_command("--secret b,d,e --reads 0 --failure 8 9")
      == CommandResult { exit_code: 1, stdout: expected }
  })
}
