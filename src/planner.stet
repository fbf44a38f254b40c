// Chooses the next pattern to write. A poor choice costs reads, but can't make an answer wrong.
//
// A pattern *exposes* a candidate if it would leave that equation's check cell uncharged. Only then
// can a wrong correction rule the candidate out.
import random
import ./code { CheckBits }
import ./sieve { Sieve }
import ./word { Width, Word, bit, low_bits, parity }

const patterns_compared = 16
const candidates_sampled = 32

pub fn next_pattern(sieve: Sieve, check_bits: CheckBits, edit rng: random.Rng) -> Word {
  require sieve.width >= 2, sieve.candidates.size >= 2

  // The first candidate is the empty mask, which no clue rules out and no code uses.
  suspects = sieve.candidates[1..]
  suspect = suspects[rng.below(suspects.size)]
  var best = pattern_exposing(suspect, sieve.width, edit rng)

  // The XOR of several real equations is only ruled out by a pattern that charges some of their
  // check cells. So exposing the most is a poor plan once those may be all that's left, and some
  // patterns are left to chance before that too, so that none is passed over for good.
  if suspects.size < 1 << check_bits or rng.below(4) == 0 { return best }

  sample = rng.sample(suspects, candidates_sampled)
  var best_promise = promise(best, sample, sieve.width, check_bits)
  for _ in 1..patterns_compared {
    other = pattern_exposing(suspect, sieve.width, edit rng)
    other_promise = promise(other, sample, sieve.width, check_bits)
    if other_promise > best_promise { (best, best_promise) = (other, other_promise) }
  }

  best
}

// Draws evenly from the patterns that charge something and expose the suspect.
fn pattern_exposing(suspect: Word, width: Width, edit rng: random.Rng) -> Word {
  require width >= 2

  loop {
    var pattern = rng.next() & low_bits(width)
    if parity(suspect, pattern) { pattern ^= bit(suspect.trailing_zeros()) }
    if pattern != 0 { return pattern }
  }
}

// A rough measure of how many candidates a read will rule out. A wrong correction needs an
// uncharged bit to land on, and enough charged ones that their leaks can add up to any syndrome.
fn promise(pattern: Word, sample: [Word], width: Width, check_bits: CheckBits) -> Int {
  charged = pattern.count_ones()
  exposed = sample.count(candidate => not parity(candidate, pattern))
  exposed * (width - charged) * min(charged, check_bits)
}
