// codefinder [OPTIONS]
//
// Deduces the secret code of an invented memory chip, or of a real one from a tester's log, and
// explains one of its failures.
import cli
import io
import random
import ./chip { Chip }
import ./clue
import ./code { Code }
import ./finder { Finding }
import ./log_file { BadLog }
import ./options { Invalid, Options }
import ./planner
import ./report { Sections }
import ./solver { Solution }
import ./word { Word }

const program = "codefinder"

// Each use of the seed has its own stream, so the tests that are chosen know nothing of the code.
pub type Stream = code | leaks | tests

data Outcome { text: Text, exit_code: u8 }

fn run(given: Options) -> Outcome {
  if given.log is some(log) { run_on_log(log.path(), given) } else { run_simulation(given) }
}

fn run_simulation(given: Options) -> Outcome {
  var code_rng = random.stream(given.seed, Int(Stream.code))
  secret = given.secret_code(edit code_rng)
  data_bits = secret.shape().data_bits
  given_failure = given.given_failure(data_bits)

  var history = List<(Word, Word)>()
  finding = investigate(secret, given, edit history)

  sections = Sections {
    data_bits,
    summary: report.simulation_summary(finding, secret.shape(), given.leak_percent(), given.seed),
    clues: finding.sieve.clues,
    lists_clues: given.clues,
    verdict: report.simulation_verdict(finding, given.budget()),
    codes: finding.codes,
    secret,
    given_failure,
  }

  var exit_code: u8 = if finding.verdict is :only_code { 0 } else { 1 }
  if given.save is some(file) {
    log_file.save(file.path(), history, data_bits) catch e {
      exit_code = io.report(3, "codefinder: --save: {e}")
    }
  }

  Outcome { text: sections.text(), exit_code }
}

fn run_on_log(file: Path?, given: Options) -> Outcome {
  data_bits = given.checked_data_bits()
  given_failure = given.given_failure(data_bits)
  log = log_file.load(file, data_bits)
  book = log.book

  solution = solver.solve(book, given.check_bits, given.codes, given.steps, solver.usual_limits)
  sections = Sections {
    data_bits,
    summary: report.log_summary(book, solution, given.check_bits),
    clues: book.clues,
    lists_clues: given.clues,
    verdict: report.log_verdict(solution, given.check_bits, given.steps)
      + report.log_caveats(book, log.unended_line, solution, given.check_bits),
    codes: solution.codes,
    given_failure,
    patterns: next_patterns(solution, book.reads, given),
  }

  Outcome { text: sections.text(), exit_code: solution.verdict.exit_code }
}

// There are none without --next, or if more reads can't change the verdict.
fn next_patterns(solution: Solution, reads: Size, given: Options) -> List<Word> {
  count = given.next else return []
  if not solution.verdict.is_open { return [] }

  // A round may show nothing new, and its patterns mustn't then come back for ever.
  var rng = random.stream(given.seed, Int(Stream.tests) + reads)
  check_bits = given.check_bits else code.max_check_bits
  List.filled_by(count, _ => planner.next_pattern(solution.sieve, check_bits, edit rng))
}

// Sets the finder to work on a chip with this secret. With --save, each word that's written goes in
// the history, with the word that's read.
fn investigate(secret: Code, given: Options, edit history: List<(Word, Word)>) -> Finding {
  // The finder observes just what the chip gives, so its claims are about the chip's real reads.
  claim after Chip.probe(_, written) returned read { clue.observe(written, read) returned _ }
  claim Chip.probe.calls.size == clue.observe.calls.size
  claim every clue.observe(written, read) returned _ { secret.can_give(written, read) }

  // The budget that's kept is the one that the user gave.
  claim Chip.probe.calls.size <= (given.reads else options.default_reads)
  claim if result.verdict is :tied | :out_of_reads {
    result.reads == (given.reads else options.default_reads)
  }

  // Under each proposed code, some leak causes each wrong correction that the chip made.
  claim every Chip.probe(_, written) returned read {
    read | written == written or every code in result.codes { code.can_give(written, read) }
  }

  // The chip's code is never ruled out. This is one claim since its last parts, stated alone, send
  // the prover on a long search that doesn't look at the calls.
  claim finder.gives_all_observed(secret)
    and finder.explains_all(secret, result.sieve.clues)
    and (if result.verdict is :only_code { result.codes == [secret] })
    and (if result.verdict is :tied { result.codes.has(secret) })

  var memory = Chip(secret, given.leak_percent(), random.stream(given.seed, Int(Stream.leaks)))
  var rng = random.stream(given.seed, Int(Stream.tests))
  finding = finder.find_code(secret.shape(), given.budget(), edit rng, written => {
    read = memory.probe(written)
    if given.save is not none { history.push((written, read)) }
    read
  })

  prove finder.gives_all_observed(secret)
  prove finder.explains_all(secret, finding.sieve.clues)
  prove if finding.verdict is :only_code | :tied { finding.codes.has(secret) }
  finding
}

fn main() -> u8 {
  given = cli.read<Options>(program) catch e { return cli.report(e) }
  outcome = run(given) catch e {
    return match e {
      Invalid(mistake) => cli.report(cli.invalid(program, mistake.message))
      BadLog(problem) => io.report(2, "codefinder: --log: {problem.message}")
    }
  }

  io.write_stdout(outcome.text) catch e { return io.report(3, "codefinder: output was lost: {e}") }

  outcome.exit_code
}
