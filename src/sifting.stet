// Puts all of a log's clues through the sieve, within limits on memory and time.
import ./clue { Clue, all_allow, essential }
import ./sieve { Sieve, crowd_size }
import ./word { Width, Word }

// The sieve's memory goes by its candidates, and its time by the trials of a clue on a candidate.
pub data Limits { candidates: Size, trials: Size }

// README.md gives these.
pub const usual_limits = Limits { candidates: 1 << 24, trials: 1_000_000_000 }

// No limit stops the sieve within this many data bits.
const sure_width = 16

// Nor does one stop a sieve that's no larger than a simulated run's, whose saved log has to settle.
const sure_candidates = 2 * crowd_size

// The narrowest come first, to thin the sieve before it grows. No two clues tie, because the count
// of trials, and so the verdict, mustn't depend on the order of the log's lines.
pub fn in_sieve_order(clues: Set<Clue>) -> List<Clue> {
  claim every clue: Clue { result.has(clue) == clues.has(clue) }
  claim result.strictly_sorted((a, b) => rank(a) < rank(b))

  clues.keys().sorted_by(clue => rank(clue))
}

pub fn rank(clue: Clue) -> (Width, Word, Word) { (clue.width(), clue.written, clue.read) }

// Returns false if the limits stop it, and then the sieve is as the first try left it.
//
// A pattern that's written many times gives thousands of clues that say the same few things, and
// those can use up the trials. So it then tries again without them.
pub fn sift_or_retry(edit sieve: Sieve, clues: [Clue], data_bits: Width, limits: Limits) -> Bool {
  proved require sieve.width == 0 and sieve.clues.is_empty()
  proved require every clue in clues { clue.width() <= data_bits }
  claim if result { sieve.width == data_bits } else { data_bits > sure_width }
  claim if result {
    every clue in sieve.clues { clues.has(clue) }
  }

  // A clue is only left out if it rules out no equation that the others allow.
  claim if result {
    every equation: Word {
      if every clue in sieve.clues { clue.allows(equation) } { all_allow(clues, equation) }
    }
  }

  ending = sift(edit sieve, clues, data_bits, limits)
  if ending is not :too_many_trials { return ending is :sifted }

  fewer = in_sieve_order(Set.of(essential(clues)))
  if fewer.size == clues.size { return false }
  var second = Sieve()
  if sift(edit second, fewer, data_bits, limits) is not :sifted { return false }
  prove every clue in essential(clues) { second.clues.has(clue) }
  sieve = second
  true
}

type Sifting = sifted | too_many_candidates | too_many_trials

// Applies each clue, and takes in every data bit, unless a limit stops it first.
fn sift(edit sieve: Sieve, clues: [Clue], data_bits: Width, limits: Limits) -> Sifting {
  proved require sieve.width <= data_bits and every clue in clues { clue.width() <= data_bits }
  claim if result is :sifted { sieve.width == data_bits } else { data_bits > sure_width }
  claim if result is :sifted {
    every clue: Clue {
      sieve.clues.has(clue) == ((old sieve.clues).has(clue) or clues.has(clue))
    }
  }

  var trials = 0
  for clue in clues {
    if not widen_to(edit sieve, clue.width(), limits) { return :too_many_candidates }
    trials += sieve.candidates.size
    if trials > limits.trials and is_limited(sieve.width, sieve.candidates.size) {
      return :too_many_trials
    }

    sieve.add(clue)
  }

  if widen_to(edit sieve, data_bits, limits) { :sifted } else { :too_many_candidates }
}

fn widen_to(edit sieve: Sieve, width: Width, limits: Limits) -> Bool {
  claim identical(sieve.clues, old sieve.clues)
  claim sieve.width <= max(width, old sieve.width)
  claim if result { sieve.width >= width } else { width > sure_width }

  while sieve.width < width {
    doubled = 2 * sieve.candidates.size
    if doubled > limits.candidates and is_limited(sieve.width + 1, doubled) { return false }
    sieve.widen()
  }

  true
}

fn is_limited(width: Width, candidates: Int) -> Bool {
  width > sure_width and candidates > sure_candidates
}
