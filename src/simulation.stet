// Joins the finder to an invented chip. Only here can a claim speak of the chip's secret.
import random
import ./chip { Chip }
import ./clue
import ./code { Code }
import ./finder { Finding }
import ./options { Options, Stream }
import ./survivors { explains_all }
import ./word { Word }

// Sets the finder to work on a chip with this secret. With --save, each word that's written goes in
// the history, with the word that's read.
pub fn investigate(secret: Code, given: Options, edit history: List<(Word, Word)>) -> Finding {
  // The finder observes just what the chip gives, so its claims are about the chip's real reads.
  claim after Chip.probe(_, written) returned read { clue.observe(written, read) returned _ }
  claim Chip.probe.calls.size == clue.observe.calls.size
  claim every clue.observe(written, read) returned _ { secret.can_give(written, read) }

  // The budget that's kept is the one that the user gave.
  claim Chip.probe.calls.size <= (given.reads else options.default_reads)
  claim if result.verdict is :tied | :out_of_reads {
    result.reads == (given.reads else options.default_reads)
  }

  // Under each proposed code, some leak causes each wrong correction that the chip made.
  claim every Chip.probe(_, written) returned read {
    read | written == written or every code in result.codes { code.can_give(written, read) }
  }

  // The chip's code is never ruled out. This is one claim since its last parts, stated alone, send
  // the prover on a long search that doesn't look at the calls.
  claim finder.gives_all_observed(secret)
    and explains_all(secret, result.sieve.clues)
    and (if result.verdict is :only_code { result.codes == [secret] })
    and (if result.verdict is :tied { result.codes.has(secret) })

  var memory = Chip(secret, given.leak_percent(), random.stream(given.seed, Int(Stream.leaks)))
  var rng = random.stream(given.seed, Int(Stream.tests))
  finding = finder.find_code(secret.shape(), given.budget(), edit rng, written => {
    read = memory.probe(written)
    if given.save is not none { history.push((written, read)) }
    read
  })

  prove finder.gives_all_observed(secret)
  prove explains_all(secret, finding.sieve.clues)
  prove if finding.verdict is :only_code | :tied { finding.codes.has(secret) }
  finding
}
