// Sets of data bits, each kept in one machine word.

pub const max_bits = 64

// Bit i stands for data bit i. In a word that's written to the chip, a 1 is a charged cell.
pub type Word = u64
pub type Position = Int where 0 <= it < max_bits
pub type Width = Int where 0 <= it <= max_bits

pub fn bit(position: Position) -> Word { u64(1) << position }

pub fn low_bits(width: Width) -> Word {
  if width == max_bits { u64.max_value() } else { bit(width) - 1 }
}

// An equation is the set of data bits whose XOR is one check bit. This returns that check bit.
pub fn parity(equation: Word, data: Word) -> Bool { (equation & data).count_ones() & 1 == 1 }

// The digits may be in either case, and may come after 0x.
pub fn from_hex(text: [u8]) -> Word? {
  digits = text.strip_prefix("0x") else text.strip_prefix("0X") else text
  digits.parse_digits_u64(16)
}

// Every word of that width gets the same number of digits.
pub fn to_hex(bits: Word, width: Width) -> Text { "0x{bits.hex(width.ceil_div(4))}" }

// The masks are in rising order, and so none is there twice.
pub spec fn is_rising(masks: [Word]) -> Bool {
  every j in 0..masks.size {
    every i in 0..j { masks[i] < masks[j] }
  }
}

expect low_bits(0) == 0 and low_bits(3) == 0b111 and low_bits(64) == u64.max_value()
expect parity(0b0111, 0b1100) and not parity(0b0111, 0b1110)

pub proof fn parity_is_linear(equation: Word, a: Word, b: Word) {
  claim parity(equation, a ^ b) == (parity(equation, a) != parity(equation, b)) by bits
}

pub proof fn parity_of_one_bit(equation: Word, position: Position) {
  claim parity(equation, bit(position)) == has_bit(equation, position) by bits
}

pub proof fn one_bit_within(cell: Word, cells: Word) {
  require cell.count_ones() <= 1, cell & cells != 0
  claim cell.trailing_zeros() < cells.bit_width() and cell.count_ones() == 1 by bits
  claim (cells & ~cell) ^ bit(cell.trailing_zeros()) == cells by bits
}

pub proof fn at_most_one_bit(bits: Word) {
  claim (bits.count_ones() == 0) == every p in 0..64 { not has_bit(bits, p) } by bits
  claim (bits.count_ones() <= 1) == every p in 0..64 {
    every q in 0..64 { not (q < p and has_bit(bits, p) and has_bit(bits, q)) }
  } by bits
}

pub proof fn halves(bits: Word, mask: Word) {
  claim every p in 0..64 {
    has_bit(bits & mask, p) == (has_bit(bits, p) and has_bit(mask, p))
  }

  claim every p in 0..64 {
    has_bit(bits & ~mask, p) == (has_bit(bits, p) and not has_bit(mask, p))
  }

  claim bits.count_ones() == (bits & mask).count_ones() + (bits & ~mask).count_ones()
}
