// Linear codes that correct one bad bit, and what such a code does when its cells leak.
import ./word { Position, Width, Word, bit, low_bits, parity }

pub const max_check_bits = 8

// A set of check bits, in which bit i stands for check bit i.
pub type Checks = u8
pub type DataBits = Int where 2 <= it <= word.max_bits
pub type CheckBits = Int where 3 <= it <= max_check_bits

pub data Shape { data_bits: DataBits, check_bits: CheckBits }

// Each data bit needs its own set of two or more check bits, and each check bit its own equation.
pub fn Shape.has_codes(self) -> Bool {
  @data_bits <= (1 << @check_bits) - @check_bits - 1 and u64(@check_bits) <= low_bits(@data_bits)
}

// The cells that lost their charge, before any correction.
pub data Fault { data: Word, checks: Checks }

pub fn Fault.cell_count(self) -> Int { @data.count_ones() + @checks.count_ones() }

// The equations are kept in rising order, so codes that differ only in how their check bits are
// labeled are equal. syndromes[i] is the set of checks that fail when data bit i alone is bad.
pub type Code { pub readonly equations: List<Word>, syndromes: List<Checks> }
  where equations.size <= max_check_bits and syndromes.size <= word.max_bits
  claim @equations.is_sorted()
  claim every i, syndrome in @syndromes { not @syndromes[..i].has(syndrome) }
  claim every position, syndrome in @syndromes { syndrome == checks_of(@equations, bit(position)) }

pub table Flaw     | message: LogLine {
  equation_count   | "a code has 3 to 8 equations"
  wasted_check_bit | "an equation is empty, or the same as another"
  unprotected_bit  | "each data bit has to be in at least two equations"
  confusable_bits  | "two data bits are in exactly the same equations"
}

// The code's data bits run up to the highest one that's in an equation.
pub fn Code.new(equations: [Word]) -> Code {
  claim if succeeds { is_permutation(result.equations, equations) }

  if CheckBits.of(equations.size) is none { fail Flaw.equation_count }
  if equations.has(0) or has_repeat(equations) { fail Flaw.wasted_check_bit }

  rising = equations.sorted()
  data_bits: Width = rising[rising.size - 1].bit_width()
  syndromes = List.filled_by(data_bits, position => checks_of(rising, bit(position)))
  if syndromes.any(syndrome => syndrome.count_ones() < 2) { fail Flaw.unprotected_bit }
  if has_repeat(syndromes) { fail Flaw.confusable_bits }

  Code { equations: rising, syndromes }
}

pub proof fn relabeled_codes_are_equal(a: Code, b: Code) {
  require is_permutation(a.equations, b.equations), a.shape() == b.shape()
  claim a == b

  permutation_sorted(a.equations, b.equations, (x, y) => x < y)
}

pub fn Code.shape(self) -> Shape {
  Shape { data_bits: @syndromes.size, check_bits: @equations.size }
}

// Returns the check cells that are charged when the data is written.
pub fn Code.checks(self, data: Word) -> Checks { checks_of(@equations, data) }

pub fn Code.can_leak(self, written: Word, fault: Fault) -> Bool {
  fault.data & ~written == 0 and fault.checks & ~@checks(written) == 0
}

// If the failed checks are those of one data bit, the decoder blames that bit, rightly or not.
pub fn Code.blamed_bit(self, written: Word, fault: Fault) -> Int? {
  stored_checks = @checks(written) & ~fault.checks
  @syndromes.find(stored_checks ^ @checks(written & ~fault.data))
}

// Returns the data as the decoder gives it out.
pub fn Code.read_back(self, written: Word, fault: Fault) -> Word {
  held = written & ~fault.data
  if @blamed_bit(written, fault) is some(blamed) { held ^ bit(blamed) } else { held }
}

// When the decoder blames a bit, what it gives out agrees with the check cells after the leak.
pub proof fn Code.correction_fits_checks(self, written: Word, fault: Fault) {
  require @blamed_bit(written, fault) is not none
  claim @checks(@read_back(written, fault)) == @checks(written) & ~fault.checks

  if @blamed_bit(written, fault) is some(blamed) {
    @checks_are_linear(written & ~fault.data, bit(blamed))
  }
}

// The decoder flips a bit whenever that makes the data agree with the check cells.
pub proof fn Code.flips(self, written: Word, fault: Fault, position: Position) {
  require position < @shape().data_bits
  require @checks((written & ~fault.data) ^ bit(position)) == @checks(written) & ~fault.checks
  claim @read_back(written, fault) == (written & ~fault.data) ^ bit(position)

  @checks_are_linear(written & ~fault.data, bit(position))
  prove @syndromes[position] == (@checks(written) & ~fault.checks) ^ @checks(written & ~fault.data)
}

proof fn Code.checks_are_linear(self, a: Word, b: Word) {
  claim @checks(a ^ b) == @checks(a) ^ @checks(b)

  prove every equation in @equations {
    parity(equation, a ^ b) == (parity(equation, a) != parity(equation, b))
  } by {
    word.parity_is_linear(equation, a, b)
  }

  prove every i in 0..8 {
    has_bit(@checks(a ^ b), i) == (has_bit(@checks(a), i) != has_bit(@checks(b), i))
  }
}

fn checks_of(equations: [Word], data: Word) -> Checks {
  require equations.size <= max_check_bits
  claim every i in 0..8 {
    has_bit(result, i) == (i < equations.size and parity(equations[i], data))
  }

  var checks: Checks = 0
  for at, equation in equations {
    invariant every i in 0..8 {
      has_bit(checks, i) == (i < at and parity(equations[i], data))
    }

    checks |= u8(Int(parity(equation, data))) << at
  }

  checks
}

fn has_repeat<T: Equal>(items: [T]) -> Bool {
  for i, item in items {
    if items[..i].has(item) { return true }
  }

  false
}
