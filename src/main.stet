// codefinder [OPTIONS]
//
// Deduces the secret code of an invented memory chip, or of a real one from a tester's log, and
// explains one of its failures.
import cli
import io
import random
import ./chip { Chip }
import ./clue { Clue }
import ./code { Code }
import ./diagnosis { Failure }
import ./finder { Finding }
import ./log_file { BadLog }
import ./options { Invalid, Options }
import ./planner
import ./report
import ./solver
import ./word { Word }

const program = "codefinder"

// Each use of the seed has its own stream, so the tests that are chosen know nothing of the code.
pub type Stream = code | leaks | tests

data Outcome { text: Text, exit_code: u8 }

fn run(given: Options) -> Outcome {
  if given.log is some(log) { run_on_log(log.path(), given) } else { run_simulation(given) }
}

fn run_simulation(given: Options) -> Outcome {
  var code_rng = random.stream(given.seed, Int(Stream.code))
  secret = given.secret_code(edit code_rng)
  shape = secret.shape()
  data_bits = shape.data_bits
  given_failure = given.given_failure(data_bits)

  var history = List<(Word, Word)>()
  finding = investigate(secret, given, edit history)

  heading = "Chip: {report.chip_size(shape)}, {given.leak_percent()}% leak, seed {given.seed}.\n"
  var sections: List<Text> = [heading + report.summary(finding, data_bits)]
  if given.clues {
    sections.push(report.clue_list(finding.sieve.clues, data_bits))
  }

  sections.push(report.verdict(finding, given.budget()))
  for index, code in finding.codes {
    sections.push(report.equations(code, index + 1, code == secret))
  }

  if (given_failure else last_wrong_correction(finding.sieve.clues)) is some(failure) {
    sections.push(report.explanations(failure, finding.codes, data_bits))
  }

  var exit_code: u8 = if finding.verdict is :only_code { 0 } else { 1 }
  if given.save is some(file) {
    log_file.save(file.path(), history, data_bits) catch e {
      exit_code = io.report(3, "codefinder: --save: {e}")
    }
  }

  Outcome { text: sections.join("\n"), exit_code }
}

fn run_on_log(file: Path?, given: Options) -> Outcome {
  data_bits = given.checked_data_bits()
  given_failure = given.given_failure(data_bits)
  log = log_file.load(file, data_bits)
  book = log.book

  solution = solver.solve(book, given.check_bits, given.codes, given.steps, solver.usual_limits)

  heading = report.log_heading(data_bits, given.check_bits, solution)
  var sections: List<Text> = [heading + report.log_summary(book, solution)]
  if given.clues { sections.push(report.clue_list(book.clues, data_bits)) }
  verdict = report.log_verdict(solution, given.check_bits, given.steps)
  sections.push(verdict + report.log_caveats(book, log.unended_line, solution, given.check_bits))
  for index, code in solution.codes {
    sections.push(report.equations(code, index + 1, is_secret: false))
  }

  if (given_failure else last_wrong_correction(book.clues)) is some(failure) {
    sections.push(report.explanations(failure, solution.codes, data_bits))
  }

  if given.next is some(count) and solution.verdict.is_open {
    // A round may show nothing new, and its patterns mustn't then come back for ever.
    var rng = random.stream(given.seed, Int(Stream.tests) + book.reads)
    check_bits = given.check_bits else code.max_check_bits
    patterns =
      List.filled_by(count, _ => planner.next_pattern(solution.sieve, check_bits, edit rng))
    sections.push(report.pattern_list(patterns, data_bits))
  }

  Outcome { text: sections.join("\n"), exit_code: solution.verdict.exit_code }
}

// Sets the finder to work on a chip with this secret. With --save, each word that's written goes in
// the history, with the word that's read.
fn investigate(secret: Code, given: Options, edit history: List<(Word, Word)>) -> Finding {
  // The finder observes just what the chip gives, so its claims are about the chip's real reads.
  claim after Chip.probe(_, written) returned read { clue.observe(written, read) returned _ }
  claim Chip.probe.calls.size == clue.observe.calls.size
  claim every clue.observe(written, read) returned _ { secret.can_give(written, read) }

  // The budget that's kept is the one that the user gave.
  claim Chip.probe.calls.size <= (given.reads else options.default_reads)
  claim if result.verdict is :tied | :out_of_reads {
    result.reads == (given.reads else options.default_reads)
  }

  // Under each proposed code, some leak causes each wrong correction that the chip made.
  claim every Chip.probe(_, written) returned read {
    read | written == written or every code in result.codes { code.can_give(written, read) }
  }

  // The chip's code is never ruled out. This is one claim since its last parts, stated alone, send
  // the prover on a long search that doesn't look at the calls.
  claim finder.gives_all_observed(secret)
    and finder.explains_all(secret, result.sieve.clues)
    and (if result.verdict is :only_code { result.codes == [secret] })
    and (if result.verdict is :tied { result.codes.has(secret) })

  var memory = Chip(secret, given.leak_percent(), random.stream(given.seed, Int(Stream.leaks)))
  var rng = random.stream(given.seed, Int(Stream.tests))
  finding = finder.find_code(secret.shape(), given.budget(), edit rng, written => {
    read = memory.probe(written)
    if given.save is not none { history.push((written, read)) }
    read
  })

  prove finder.gives_all_observed(secret)
  prove finder.explains_all(secret, finding.sieve.clues)
  prove if finding.verdict is :only_code | :tied { finding.codes.has(secret) }
  finding
}

fn last_wrong_correction(clues: Set<Clue>) -> Failure? {
  clues.keys().last().map(clue => Failure { written: clue.written, read: clue.read })
}

fn main() -> u8 {
  given = cli.read<Options>(program) catch e { return cli.report(e) }
  outcome = run(given) catch e {
    return match e {
      Invalid(mistake) => cli.report(cli.invalid(program, mistake.message))
      BadLog(problem) => io.report(2, "codefinder: --log: {problem.message}")
    }
  }

  io.write_stdout(outcome.text) catch e { return io.report(3, "codefinder: output was lost: {e}") }

  outcome.exit_code
}
