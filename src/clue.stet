// A wrong correction, and what it gives away about the hidden equations.
import ./code { Code, Fault }
import ./word { Position, Width, Word, bit, low_bits, parity }

// A leak can only turn a 1 into a 0, so a 0 that comes back as a 1 was flipped by the decoder.
pub data Clue { written: Word, read: Word } where (read & ~written).is_power_of_two()

// Returns none if no uncharged bit was flipped.
pub fn observe(written: Word, read: Word) -> Clue? {
  claim (result is none) == (read | written == written)
  claim if result is some(clue) { clue.written == written and clue.read == read }
  claim if result is some(clue) {
    every code: Code {
      if code.can_give(written, read) {
        every equation in code.equations { clue.allows(equation) }
      }
    }
  }

  if read & ~written == 0 { return none }
  clue = Clue { written, read }
  prove every code: Code {
    every fault: Fault {
      if code.read_back(written, fault) == read { clue.is_explained_by(code) }
    }
  } by {
    clue.spares_its_source(code, fault)
  }

  clue
}

pub fn Clue.flipped_bit(self) -> Position { (@read & ~@written).trailing_zeros() }

// The clue says nothing of an equation's bits from this position up.
pub fn Clue.width(self) -> Width { (@written | @read).bit_width() }

// The decoder only flips a bit if that makes the data agree with the check cells, as they were
// after leaking. So each check bit that's 1 for the data read was already 1 for the data written.
// That tests each equation alone, whatever the others are, and the whole search rests on it.
pub fn Clue.allows(self, equation: Word) -> Bool {
  parity(equation, @written) or not parity(equation, @read)
}

pub fn Clue.is_explained_by(self, code: Code) -> Bool {
  claim result == every equation in code.equations { @allows(equation) }

  code.equations.all(equation => @allows(equation))
}

// Leaves out each clue that follows from earlier ones with the same word written, so that no word
// keeps more than 64. The rest come in the order of their words written.
//
// A clue only tests the equations that are even on its word written, and asks them to be even on
// its word read. An equation that's even on some words is even on their XOR too.
pub fn essential(clues: [Clue]) -> List<Clue> {
  claim every clue in result { clues.has(clue) }
  claim every equation: Word {
    if all_allow(result, equation) { all_allow(clues, equation) }
  }

  by_pattern = clues.sorted_by(clue => clue.written)
  proof permutation_has_same_items(by_pattern, clues)

  // The basis has the current word written, and then what was new in each read of it.
  var kept = List<Clue>(), basis = List<Word>()
  for at, clue in by_pattern {
    invariant every equation: Word {
      if all_allow(kept, equation) {
        all_allow(by_pattern[..at], equation)
          and (basis.is_empty() or parity(equation, basis[0]) or is_even_on(equation, basis))
      }
    }

    if basis.first() != clue.written { basis = [clue.written] }
    news = reduced(clue.read, basis)
    if news != 0 {
      basis.push(news)
      kept.push(clue)
    }
  }

  kept
}

// Clears the highest bit of each word of the basis in turn, by XORing that word in.
fn reduced(read: Word, basis: [Word]) -> Word {
  claim every equation: Word {
    if is_even_on(equation, basis) { parity(equation, result) == parity(equation, read) }
  }

  var rest = read
  for known in basis {
    prove every equation: Word {
      parity(equation, rest ^ known) == (parity(equation, rest) != parity(equation, known))
    } by {
      word.parity_is_linear(equation, rest, known)
    }

    rest = min(rest, rest ^ known)
  }

  rest
}

pub spec fn all_allow(clues: [Clue], equation: Word) -> Bool {
  every clue in clues { clue.allows(equation) }
}

spec fn is_even_on(equation: Word, words: [Word]) -> Bool {
  every data in words { not parity(equation, data) }
}

// A code is never ruled out by a wrong correction of its own.
pub proof fn Clue.spares_its_source(self, code: Code, fault: Fault) {
  require code.read_back(@written, fault) == @read
  claim @is_explained_by(code)

  code.correction_fits_checks(@written, fault)
}

// If a clue allows each of a code's equations, some leak really makes that code give it.
pub proof fn Clue.has_a_cause(self, code: Code) {
  require @is_explained_by(code), @width() <= code.shape().data_bits
  claim code.can_leak(@written, @cause(code)) and code.read_back(@written, @cause(code)) == @read

  code.charges_no_more(@read, @written)
  prove @read ^ bit(@flipped_bit()) == @written & @read and @flipped_bit() < @width() by bits

  prove (@written & ~@cause(code).data) ^ bit(@flipped_bit()) == @read

  code.flips(@written, @cause(code), @flipped_bit())
}

pub proof fn Clue.is_given_by(self, code: Code) {
  require every equation in code.equations { @allows(equation) }
  require @width() <= code.shape().data_bits
  claim code.can_give(@written, @read)

  @has_a_cause(code)
}

spec fn Clue.cause(self, code: Code) -> Fault {
  Fault { data: @written & ~@read, checks: code.checks(@written) & ~code.checks(@read) }
}

pub proof fn Clue.ignores_high_bits(self, equation: Word, width: Width) {
  claim if @width() <= width { @allows(equation & low_bits(width)) == @allows(equation) }

  prove if @width() <= width {
    equation & low_bits(width) & @written == equation & @written
  } by bits

  prove if @width() <= width { equation & low_bits(width) & @read == equation & @read } by bits
}
