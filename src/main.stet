// codefinder [OPTIONS]
//
// Invents a memory chip, deduces its secret code, and explains one of its failures.
import cli
import io
import random
import ./chip { Chip }
import ./diagnosis { Failure }
import ./finder { Finding }
import ./options { Options }
import ./report

const program = "codefinder"

// Each use of the seed has its own stream, so the tests that are chosen know nothing of the code.
type Stream = code | leaks | tests

data Outcome { text: Text, is_settled: Bool }

fn run(given: Options) -> Outcome {
  var code_rng = random.stream(given.seed, Int(Stream.code))
  secret = given.secret_code(edit code_rng)
  shape = secret.shape()
  given_failure = given.given_failure(shape)

  var memory = Chip(secret, given.leak, random.stream(given.seed, Int(Stream.leaks)))
  var test_rng = random.stream(given.seed, Int(Stream.tests))
  finding = finder.find_code(shape, given.budget(), edit test_rng, pattern => memory.probe(pattern))

  heading = "Chip: {shape.data_bits} data bits, {shape.check_bits} hidden check bits, {given.leak}% leak, seed {given.seed}.\n"
  var sections: List<Text> = [heading + report.summary(finding, shape)]
  if given.clues { sections.push(report.clue_list(finding.sieve.clues, shape)) }
  sections.push(report.verdict(finding, given.budget()))
  for index, code in finding.codes {
    sections.push(report.equations(code, index + 1, code == secret))
  }

  if (given_failure else last_wrong_correction(finding)) is some(failure) {
    sections.push(report.explanations(failure, finding.codes, shape))
  }

  Outcome { text: sections.join("\n"), is_settled: finding.verdict is :only_code }
}

fn last_wrong_correction(finding: Finding) -> Failure? {
  finding.sieve.clues.keys().last().map(clue => Failure { written: clue.written, read: clue.read })
}

fn main() -> u8 {
  given = cli.read<Options>(program) catch e { return cli.report(e) }
  outcome = run(given) catch e { return cli.report(cli.invalid(program, e.message)) }
  io.write_stdout(outcome.text) catch e { return io.report(3, "codefinder: output was lost: {e}") }

  if outcome.is_settled { 0 } else { 1 }
}
