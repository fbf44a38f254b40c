// A wrong correction, and what it gives away about the hidden equations.
import ./code { Code }
import ./word { Position, Width, Word, low_bits, parity }

// A leak can only turn a 1 into a 0, so a 0 that comes back as a 1 was flipped by the decoder.
pub data Clue { written: Word, read: Word } where (read & ~written).is_power_of_two()

// Returns none if no uncharged bit was flipped.
pub fn observe(written: Word, read: Word) -> Clue? {
  if read & ~written == 0 { none } else { Clue { written, read } }
}

pub fn Clue.flipped_bit(self) -> Position { (@read & ~@written).trailing_zeros() }

// The clue says nothing of an equation's bits from this position up.
pub fn Clue.width(self) -> Width { (@written | @read).bit_width() }

// The decoder only flips a bit if that makes the data agree with the check cells, as they were
// after leaking. So each check bit that's 1 for the data read was already 1 for the data written.
// That tests each equation alone, whatever the others are, and the whole search rests on it.
pub fn Clue.allows(self, equation: Word) -> Bool {
  parity(equation, @written) or not parity(equation, @read)
}

pub fn Clue.is_explained_by(self, code: Code) -> Bool {
  code.equations.all(equation => @allows(equation))
}

pub proof fn Clue.ignores_high_bits(self, equation: Word, width: Width) {
  claim if @width() <= width { @allows(equation & low_bits(width)) == @allows(equation) }

  prove if @width() <= width {
    equation & low_bits(width) & @written == equation & @written
  } by bits

  prove if @width() <= width { equation & low_bits(width) & @read == equation & @read } by bits
}
