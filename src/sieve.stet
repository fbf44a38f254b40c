// The candidates for the hidden equations, as bit masks.
//
// There are too many masks to start with all of them. So the sieve starts with no data bits, and
// takes in one more whenever the clues have thinned it enough.
import ./clue { Clue }
import ./word { Position, Width, Word, bit, is_rising, low_bits }

// In a simulated run, the sieve takes in another data bit when it has no more candidates than this.
// A larger crowd saves few reads, and every clue has to be tried on all of it.
pub const crowd_size = 4096

// The candidates are the masks of the lowest `width` data bits that the clues allow, in rising
// order. A clue that reaches higher waits until the sieve is that wide.
pub type Sieve {
  pub readonly width: Width,
  pub readonly candidates: List<Word>,
  pub readonly clues: Set<Clue>,
}
  claim is_rising(@candidates)
  claim every mask: Word {
    @candidates.has(mask) == (mask & low_bits(@width) == mask and passes(mask, @clues, @width))
  }

spec fn passes(mask: Word, clues: Set<Clue>, width: Int) -> Bool {
  every clue in clues {
    if clue.width() <= width { clue.allows(mask) }
  }
}

pub fn Sieve.new() -> Sieve { Sieve { width: 0, candidates: [0], clues: Set() } }

pub fn Sieve.add(edit self, clue: Clue) {
  claim @width == old @width
  claim every other: Clue {
    @clues.has(other) == (other == clue or (old @clues).has(other))
  }

  is_new = @clues.add(clue)
  if is_new and clue.width() <= @width { @candidates.retain(mask => clue.allows(mask)) }
}

// Takes in the next data bit, and applies the clues that were waiting for it.
pub fn Sieve.widen(edit self) {
  require @width < word.max_bits
  claim @width == old @width + 1 and identical(@clues, old @clues)

  prove every mask: Word {
    passes(mask & low_bits(@width), @clues, @width) == passes(mask, @clues, @width)
  } by {
    only_low_bits_matter(mask, @clues, @width)
  }

  @candidates = with_next_bit(@candidates, @width)
  @width += 1
  apply_due_clues(edit @candidates, @clues, @width)
}

// Returns each mask without the next bit, and then each with it.
fn with_next_bit(masks: [Word], width: Position) -> List<Word> {
  proved require every mask in masks { mask & low_bits(width) == mask }
  claim if is_rising(masks) { is_rising(result) }
  claim every wide: Word {
    result.has(wide) == (wide & low_bits(width + 1) == wide and masks.has(wide & low_bits(width)))
  }

  prove every wide: Word {
    every mask in masks {
      (wide == mask or wide == mask | bit(width))
        == (wide & low_bits(width + 1) == wide and wide & low_bits(width) == mask)
    }
  }

  prove every mask in masks { mask < bit(width) and mask | bit(width) == mask + bit(width) }

  masks + masks.map(mask => mask | bit(width))
}

fn apply_due_clues(edit masks: List<Word>, clues: Set<Clue>, width: Width) {
  proved require every mask in masks { passes(mask, clues, width - 1) }
  claim if is_rising(old masks) { is_rising(masks) }
  claim every mask: Word {
    masks.has(mask) == ((old masks).has(mask) and passes(mask, clues, width))
  }

  due = clues.keys().filter(clue => clue.width() == width)
  prove every clue in due { clues.has(clue) and clue.width() == width }
  prove every clue in clues {
    if clue.width() == width { due.has(clue) }
  }

  masks.retain(mask => due.all(clue => clue.allows(mask)))
}

// No equation is ever lost, unless a clue rules it out.
pub proof fn Sieve.keeps(self, equation: Word) {
  require every clue in @clues { clue.allows(equation) }
  claim @candidates.has(equation & low_bits(@width))

  only_low_bits_matter(equation, @clues, @width)
}

pub proof fn Sieve.keeps_empty_mask(self) {
  claim @candidates.size >= 1 and @candidates[0] == 0

  @keeps(0)
}

proof fn only_low_bits_matter(mask: Word, clues: Set<Clue>, width: Width) {
  claim passes(mask & low_bits(width), clues, width) == passes(mask, clues, width)

  prove every clue in clues {
    if clue.width() <= width { clue.allows(mask & low_bits(width)) == clue.allows(mask) }
  } by {
    clue.ignores_high_bits(mask, width)
  }
}
