// codefinder [OPTIONS]
//
// Deduces the secret code of an invented memory chip, or of a real one from a tester's log, and
// explains one of its failures.
import cli
import io
import random
import ./caveats
import ./code
import ./log_file { BadLog }
import ./options { Invalid, Options, Stream }
import ./planner
import ./report { Contents }
import ./sifting
import ./simulation
import ./solver { Solution }
import ./word { Word }

const program = "codefinder"

// Joining the sections copies them, so that waits until a long log's memory has been freed.
data Outcome { sections: List<Text>, exit_code: u8 }

fn run(given: Options) -> Outcome {
  if given.log is some(log) { run_on_log(log.path(), given) } else { run_simulation(given) }
}

fn run_simulation(given: Options) -> Outcome {
  var code_rng = random.stream(given.seed, Int(Stream.code))
  secret = given.secret_code(edit code_rng)
  data_bits = secret.shape().data_bits
  given_failure = given.given_failure(data_bits)

  var history = List<(Word, Word)>()
  finding = simulation.investigate(secret, given, edit history)

  contents = Contents {
    data_bits,
    summary: report.simulation_summary(finding, secret.shape(), given.leak_percent(), given.seed),
    clues: finding.sieve.clues,
    lists_clues: given.clues,
    verdict: report.simulation_verdict(finding, given.budget()),
    codes: finding.codes,
    secret,
    given_failure,
  }

  var exit_code: u8 = if finding.verdict is :only_code { 0 } else { 1 }
  if given.save is some(file) {
    log_file.save(file.path(), history, data_bits) catch e {
      exit_code = io.report(3, "codefinder: --save: {e}")
    }
  }

  Outcome { sections: contents.sections(), exit_code }
}

fn run_on_log(file: Path?, given: Options) -> Outcome {
  data_bits = given.checked_data_bits()
  given_failure = given.given_failure(data_bits)
  log = log_file.load(file, data_bits)
  book = log.book

  solution = solver.solve(book, given.check_bits, given.codes, given.steps, sifting.usual_limits)
  contents = Contents {
    data_bits,
    summary: report.log_summary(book, solution),
    clues: book.clues,
    lists_clues: given.clues,
    verdict: report.log_verdict(solution, given.steps)
      + report.caveat_lines(caveats.find(book, log.unended_line, solution), data_bits),
    codes: solution.codes,
    given_failure,
    patterns: next_patterns(solution, book.reads, given),
  }

  Outcome { sections: contents.sections(), exit_code: solution.verdict.exit_code }
}

// There are none without --next, or if more reads can't change the verdict.
fn next_patterns(solution: Solution, reads: Size, given: Options) -> List<Word> {
  count = given.next else return []
  if not solution.verdict.is_open { return [] }

  // A round may show nothing new, and its patterns mustn't then come back for ever.
  var rng = random.stream(given.seed, Int(Stream.tests) + reads)
  check_bits = given.check_bits else code.max_check_bits
  List.filled_by(count, _ => planner.next_pattern(solution.sieve, check_bits, edit rng))
}

fn main() -> u8 {
  given = cli.read<Options>(program) catch e { return cli.report(e) }
  outcome = run(given) catch e {
    return match e {
      Invalid(mistake) => cli.report(cli.invalid(program, mistake.message))
      BadLog(problem) => io.report(2, "codefinder: --log: {problem.message}")
    }
  }

  text = outcome.sections.join("\n")
  io.write_stdout(text) catch e { return io.report(3, "codefinder: output was lost: {e}") }

  outcome.exit_code
}
