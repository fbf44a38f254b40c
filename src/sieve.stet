// The candidates for the hidden equations, as bit masks.
//
// There are too many masks to start with all of them. So the sieve starts with no data bits, and
// takes in one more whenever the clues have thinned it enough.
import ./clue { Clue }
import ./word { Width, Word, bit }

// The candidates are the masks of the lowest `width` data bits that the clues allow, in rising
// order. A clue that reaches higher waits until the sieve is that wide.
pub type Sieve {
  pub readonly width: Width,
  pub readonly candidates: List<Word>,
  pub readonly clues: Set<Clue>,
}

pub fn Sieve.new() -> Sieve { Sieve { width: 0, candidates: [0], clues: Set() } }

pub fn Sieve.add(edit self, clue: Clue) {
  is_new = @clues.add(clue)
  if is_new and clue.width() <= @width { @candidates.retain(mask => clue.allows(mask)) }
}

// Splits each candidate in two, without the next data bit and with it.
pub fn Sieve.widen(edit self) {
  require @width < word.max_bits

  next_bit = bit(@width)
  @candidates.append(@candidates.map(mask => mask | next_bit))
  @width += 1
  due = @clues.keys().filter(clue => clue.width() == @width)
  @candidates.retain(mask => due.all(clue => clue.allows(mask)))
}
