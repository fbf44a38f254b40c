// These go through `solve`, whose verdict is :too_vague if a limit stops the sieve. If the sieve
// gets through, and there are no steps for a search, it's :out_of_steps.
import random
import ./chip
import ./code { Shape }
import ./helpers { book_of, random_reads }
import ./logbook { Logbook }
import ./solver { Verdict, solve }
import ./word { bit }

const no_room = Limits { candidates: 0, trials: 0 }

test "the sieve holds as many candidates as its limit, and no more" {
  limits = Limits { ..usual_limits, candidates: 1 << 17 }
  expect solve(Logbook(17), 5, 4, 0, limits).verdict == :out_of_steps

  solution = solve(Logbook(18), 5, 4, 0, limits)
  expect solution.verdict == :too_vague and solution.codes.is_empty() and solution.steps == 0
  expect solution.sieve.width == 17
}

test "the sieve makes as many trials as its limit, and no more" {
  book = book_of([(1, bit(16))], data_bits: 17)
  expect solve(book, 5, 4, 0, Limits { ..usual_limits, trials: 1 << 17 }).verdict == :out_of_steps
  expect solve(book, 5, 4, 0, Limits { ..usual_limits, trials: (1 << 17) - 1 }).verdict
    == :too_vague
}

test "clues that follow from others get a second try, which only counts if it gets through" {
  // The first three imply the others, and each halves the masks that are even on 0b111.
  reads = [0, 1, 2, 3, 4].map(kept => (Word(0b111), bit(16) | Word(kept)))
  book = book_of(reads, 17)
  needed = (1 << 17) + (3 << 15) + (5 << 14)
  enough = solve(book, 5, 4, 0, Limits { ..usual_limits, trials: needed })
  expect enough.verdict == :out_of_steps
  expect enough.sieve.candidates == solve(book, 5, 4, 0, usual_limits).sieve.candidates

  expect solve(book, 5, 4, 0, Limits { ..usual_limits, trials: needed - 1 }).verdict == :too_vague

  // With one more data bit, the second try meets the other limit, and the first one is reported.
  wider = book_of(reads, 18)
  stopped = solve(wider, 5, 4, 0, Limits { candidates: 1 << 17, trials: needed })
  expect stopped.verdict == :too_vague and stopped.sieve.clues.size == 3
}

test "no limit stops the sieve at 16 data bits" {
  book = book_of([(1, bit(15))], data_bits: 16)
  expect solve(book, 5, 4, 0, no_room).verdict == :out_of_steps
}

test "the order and repetition of the reads change nothing, even at the limit of trials" {
  var rng = random.new(each(0..4))
  secret = chip.invent_code(Shape { data_bits: 18, check_bits: 5 }, edit rng)
  reads = random_reads(secret, 60, edit rng)
  var mixed = reads + rng.sample(reads, 30)
  rng.shuffle(edit mixed)

  var verdicts = Set<Verdict>()
  for trials in 0..2_000_000 by 100_000 {
    limits = Limits { ..usual_limits, trials }
    solution = solve(book_of(reads, 18), 5, 4, 100_000, limits)
    expect solve(book_of(mixed, 18), 5, 4, 100_000, limits) == solution
    verdicts.add(solution.verdict)
  }

  expect verdicts.has(:too_vague) and verdicts.size > 1
}
