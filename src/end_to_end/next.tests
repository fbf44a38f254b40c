// The patterns that --next suggests.
import random
import server/scenarios { run_command }
import ../chip { Chip }
import ../code { Shape }
import ../main { with_tool }
import ../report
import ../word

table OpenLog   | data_bits: code.DataBits | arguments: Str                 | log: Str {
  tied          | 4                        | "--check-bits 3"               | ""
  more_codes    | 5                        | "--check-bits 4 --failure 1 0" | ""
  smallest      | 2                        | "--check-bits 3 --steps 0"     | ""
  one_candidate | 2                        | "--check-bits 3 --steps 0"     | "0 1"
  too_vague     | 64                       | "--check-bits 8"               | "1 2"
  any_tied      | 3                        | "--codes 999"                  | ""
  any_more      | 5                        | "--failure 1 0"                | ""
  any_stopped   | 2                        | "--steps 0"                    | "0 1"
  any_vague     | 64                       | "--clues"                      | "1 2"
}

fn patterns_in(output: Str) -> List<Text> {
  (_, list) = output.cut_text("\nPatterns to write next:\n")
  (list else "").lines().map(line => "{line}")
}

test "--next adds its patterns to the end of each report that isn't settled" with scenarios {
  open = each(OpenLog.all)
  with_tool(() => {
    command = "--log - --data-bits {open.data_bits} {open.arguments}"
    plain = run_command(command, input: open.log).stdout
    outcome = run_command("{command} --next 7", input: open.log)
    lines = patterns_in(outcome.stdout)
    expect outcome.exit_code == 1 and lines.size == 7
    expect outcome.stdout == "{plain}\nPatterns to write next:\n{lines.join("\n")}\n"
    expect plain.starts_with("Log: {open.data_bits} data bits.\n")
      != command.contains("--check-bits")
    for line in lines {
      expect word.from_hex(line.trim()) is some(pattern)
        and pattern.bit_width() <= open.data_bits
        and line == "  0x{pattern.hex(open.data_bits.ceil_div(4))}"
    }
  })
}

test "the patterns change with the seed, and after a round that showed nothing" with scenarios {
  with_tool(() => {
    command = "--log - --data-bits 8 --check-bits 4 --next 9"
    first = patterns_in(run_command(command).stdout)
    expect patterns_in(run_command("{command} --seed 1").stdout) == first
    expect patterns_in(run_command("{command} --seed 2").stdout) != first
    expect patterns_in(run_command(command, input: "3 3").stdout) != first
  })
}

test "writing even one suggested pattern at a time settles a chip" with scenarios {
  var rng = random.new(each(0..3))
  sizes = each("--data-bits 8 --check-bits 4", "--data-bits 8")
  secret = chip.invent_code(Shape { data_bits: 8, check_bits: 4 }, edit rng)
  with_tool(() => {
    var memory = Chip(secret, 50, rng), log = "", last = ""
    for _ in 0..500 {
      last = run_command("--log - {sizes} --next 1", input: log).stdout
      [line] = patterns_in(last) else break
      written = word.from_hex(line.trim()) else panic("a pattern is in hex")
      log.add("{line} {memory.probe(written).hex(1)}\n")
    }

    expect last.contains("\nSettled") and last.contains(report.equations(secret, 1, false))
  })
}
