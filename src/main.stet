// codefinder [OPTIONS]
//
// Invents a memory chip, deduces its secret code, and explains one of its failures.
import cli
import io
import random
import ./chip { Chip }
import ./clue
import ./code { Code }
import ./diagnosis { Failure }
import ./finder { Finding }
import ./options { Options }
import ./report

const program = "codefinder"

// Each use of the seed has its own stream, so the tests that are chosen know nothing of the code.
type Stream = code | leaks | tests

data Outcome { text: Text, is_settled: Bool }

fn run(given: Options) -> Outcome {
  var code_rng = random.stream(given.seed, Int(Stream.code))
  secret = given.secret_code(edit code_rng)
  shape = secret.shape()
  given_failure = given.given_failure(shape)

  finding = investigate(secret, given)

  heading = "Chip: {shape.data_bits} data bits, {shape.check_bits} hidden check bits, {given.leak}% leak, seed {given.seed}.\n"
  var sections: List<Text> = [heading + report.summary(finding, shape)]
  if given.clues { sections.push(report.clue_list(finding.sieve.clues, shape)) }
  sections.push(report.verdict(finding, given.budget()))
  for index, code in finding.codes {
    sections.push(report.equations(code, index + 1, code == secret))
  }

  if (given_failure else last_wrong_correction(finding)) is some(failure) {
    sections.push(report.explanations(failure, finding.codes, shape))
  }

  Outcome { text: sections.join("\n"), is_settled: finding.verdict is :only_code }
}

// Sets the finder to work on a chip with this secret.
fn investigate(secret: Code, given: Options) -> Finding {
  // The finder observes just what the chip gives, so its claims are about the chip's real reads.
  claim after Chip.probe(_, written) returned read { clue.observe(written, read) returned _ }
  claim Chip.probe.calls.size == clue.observe.calls.size
  claim every clue.observe(written, read) returned _ { secret.can_give(written, read) }

  // The budget that's kept is the one that the user gave.
  claim Chip.probe.calls.size <= given.reads
  claim if result.verdict is :tied | :out_of_reads { result.reads == given.reads }

  // Under each proposed code, some leak causes each wrong correction that the chip made.
  claim every Chip.probe(_, written) returned read {
    read | written == written or every code in result.codes { code.can_give(written, read) }
  }

  // The chip's code is never ruled out. This is one claim since its last parts, stated alone, send
  // the prover on a long search that doesn't look at the calls.
  claim finder.gives_all_observed(secret)
    and finder.explains_all(secret, result.sieve.clues)
    and (if result.verdict is :only_code { result.codes == [secret] })
    and (if result.verdict is :tied { result.codes.has(secret) })

  var memory = Chip(secret, given.leak, random.stream(given.seed, Int(Stream.leaks)))
  var rng = random.stream(given.seed, Int(Stream.tests))
  finding = finder.find_code(secret.shape(), given.budget(), edit rng, bits => memory.probe(bits))
  prove finder.gives_all_observed(secret)
  prove finder.explains_all(secret, finding.sieve.clues)
  prove if finding.verdict is :only_code | :tied { finding.codes.has(secret) }
  finding
}

fn last_wrong_correction(finding: Finding) -> Failure? {
  finding.sieve.clues.keys().last().map(clue => Failure { written: clue.written, read: clue.read })
}

fn main() -> u8 {
  given = cli.read<Options>(program) catch e { return cli.report(e) }
  outcome = run(given) catch e { return cli.report(cli.invalid(program, e.message)) }
  io.write_stdout(outcome.text) catch e { return io.report(3, "codefinder: output was lost: {e}") }

  if outcome.is_settled { 0 } else { 1 }
}
