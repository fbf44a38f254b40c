// Tests a live chip: it writes patterns, sieves the candidates, and sees what codes they make.
import random
import ./assembly { Assembly }
import ./clue { Clue, observe }
import ./code { Code, Shape }
import ./planner
import ./sieve { Sieve, crowd_size }
import ./survivors { CodeCount, explains_all, has_every_survivor, is_survivor, surviving_codes }
import ./word { Word }

// With more candidates than this for each check bit, reading on is cheaper than assembling them.
const candidates_per_check_bit = 4

pub data Budget { reads: Size, steps: Size, codes: CodeCount }

pub type Verdict =
  | only_code     // No other code of the shape explains the clues.
  | tied          // The reads ran out, with exactly these two or more codes left.
  | out_of_reads  // There may be other codes.
  | out_of_steps  // There may be other codes, and the reads may have run out too.

pub data Finding { verdict: Verdict, codes: List<Code>, sieve: Sieve, reads: Size, steps: Size }

// `probe` writes a pattern to the chip and returns what's read back. That's all the finder can see.
pub fn find_code(
  shape: Shape,
  budget: Budget,
  edit rng: random.Rng,
  probe: fn(Word) -> Word,
) -> Finding {
  claim every code in result.codes { is_survivor(code, shape, result.sieve.clues) }
  claim every code in result.codes { gives_all_observed(code) }
  claim result.codes.all_distinct(code => code)

  // Each wrong correction that's observed is recorded, and no code that gave them all is ruled out.
  claim has_each_observation(result.sieve.clues)
  claim spares_sources(result.sieve.clues)

  // "Only one code" and "exactly N codes" are true of all codes, and not just of those it tried.
  claim if result.verdict is :only_code | :tied {
    has_every_survivor(result.codes, shape, result.sieve.clues)
  }

  claim if result.verdict is :tied { result.codes.size >= 2 }

  // A code is only called the only one if a search ran to its end, and found no other.
  claim if result.verdict is :only_code {
    result.codes.size == 1
      and last surviving_codes returned Assembly { ending: :complete, codes: [_] }
  }

  // A search that finished leaves no doubt, and one that the steps stopped is always reported.
  claim (result.verdict is :only_code | :tied)
    == (last surviving_codes returned Assembly { ending: :complete, .. })
  claim (result.verdict is :out_of_steps)
    == (surviving_codes returned Assembly { ending: :out_of_steps, .. })

  // The budget is kept, and the reads are only said to have run out if they did.
  claim observe.calls.size == result.reads <= budget.reads
  claim result.steps <= budget.steps and result.codes.size <= budget.codes
  claim if result.verdict is :tied | :out_of_reads { result.reads == budget.reads }

  var sieve = Sieve(), reads: Size = 0, steps_left = budget.steps, codes = List<Code>()
  var verdict = Verdict.out_of_reads
  loop {
    invariant every clue in sieve.clues { clue.width() <= shape.data_bits }
    invariant every code in codes { code.shape() == shape }
    invariant every code in codes { explains_all(code, sieve.clues) }
    invariant has_each_observation(sieve.clues)
    invariant spares_sources(sieve.clues)
    invariant observe.calls.size == reads
    invariant codes.size <= 2 and codes.all_distinct(code => code)
    invariant verdict is :out_of_reads and reads <= budget.reads
    invariant if surviving_codes called { sieve.width == shape.data_bits }

    widen_while_thin(edit sieve, shape)

    // While two rival codes still stand, there's no need to search again until the reads run out.
    is_out_of_reads = reads == budget.reads
    is_search_due = is_out_of_reads or (codes.size < 2 and has_few_candidates(sieve, shape))
    if is_search_due and sieve.width == shape.data_bits {
      max_codes = if is_out_of_reads { budget.codes } else { 2 }
      found = surviving_codes(sieve, shape, max_codes, edit steps_left)
      if found.ending is :out_of_steps {
        // It may not have got as far as the rivals that are still standing.
        if found.codes.size > codes.size { codes = found.codes }
        verdict = :out_of_steps
        break
      }

      codes = found.codes
      prove every code in codes { code.shape() == shape and explains_all(code, sieve.clues) }
      if codes.is_empty() { panic("the chip's own code was ruled out") }
      if found.ending is :complete and (codes.size == 1 or is_out_of_reads) {
        verdict = if codes.size == 1 { :only_code } else { :tied }
        break
      }
    }

    if is_out_of_reads { break }
    pattern = planner.next_pattern(sieve, shape.check_bits, edit rng)
    reads += 1
    if observe(pattern, probe(pattern)) is some(clue) {
      if clue.width() > shape.data_bits { panic("the chip is wider than its shape") }
      learn(clue, edit sieve, edit codes)
      prove every known in sieve.clues { known.width() <= shape.data_bits }
      prove every code in codes { code.shape() == shape }
      prove every code in codes { explains_all(code, sieve.clues) }
      prove has_each_observation(sieve.clues)
      prove spares_sources(sieve.clues)
    }
  }

  codes.truncate(budget.codes)
  prove every code in codes {
    every clue in sieve.clues { code.can_give(clue.written, clue.read) }
  } by {
    clue.is_given_by(code)
  }

  Finding { verdict, codes, sieve, reads, steps: budget.steps - steps_left }
}

fn widen_while_thin(edit sieve: Sieve, shape: Shape) {
  claim identical(sieve.clues, old sieve.clues)
  claim if old sieve.width == shape.data_bits { sieve.width == shape.data_bits }

  while sieve.width < shape.data_bits and sieve.candidates.size <= crowd_size { sieve.widen() }
}

// Records the clue, and drops the candidates and the codes that it rules out.
fn learn(clue: Clue, edit sieve: Sieve, edit codes: List<Code>) {
  proved require every code in codes { explains_all(code, sieve.clues) }
  claim every code in codes { explains_all(code, sieve.clues) }
  claim every other: Clue {
    sieve.clues.has(other) == (other == clue or (old sieve.clues).has(other))
  }

  claim every code: Code {
    explains_all(code, sieve.clues)
      == (explains_all(code, old sieve.clues)
        and every equation in code.equations { clue.allows(equation) })
  }

  claim every code in codes { (old codes).has(code) }
  claim if (old codes).all_distinct(code => code) { codes.all_distinct(code => code) }
  claim codes.size <= old codes.size and sieve.width == old sieve.width

  sieve.add(clue)
  codes.retain(code => clue.is_explained_by(code))
}

fn has_few_candidates(sieve: Sieve, shape: Shape) -> Bool {
  sieve.candidates.size <= candidates_per_check_bit * shape.check_bits
}

spec fn has_each_observation(clues: Set<Clue>) -> Bool {
  every observe(written, read) returned seen {
    read | written == written
      or (seen is some(clue) and clue.written == written and clue.read == read and clues.has(clue))
  }
}

// For each wrong correction that has been observed, some leak makes this code give it.
pub spec fn gives_all_observed(code: Code) -> Bool {
  every observe(written, read) returned _ {
    read | written == written or code.can_give(written, read)
  }
}

pub spec fn spares_sources(clues: Set<Clue>) -> Bool {
  every code: Code {
    if gives_all_observed(code) { explains_all(code, clues) }
  }
}
