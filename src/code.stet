// Linear codes that correct one bad bit, and what such a code does when its cells leak.
part proofs/code

import ./word { Position, Width, Word, bit, is_rising, low_bits, parity }

pub const min_check_bits = 3
pub const max_check_bits = 8

// A set of check bits, in which bit i stands for check bit i.
pub type Checks = u8
pub type DataBits = Int where 2 <= it <= word.max_bits
pub type CheckBits = Int where min_check_bits <= it <= max_check_bits

pub data Shape { data_bits: DataBits, check_bits: CheckBits }

// Each data bit needs its own set of two or more check bits, and each check bit its own equation.
pub fn Shape.has_codes(self) -> Bool {
  @data_bits <= (1 << @check_bits) - @check_bits - 1 and u64(@check_bits) <= low_bits(@data_bits)
}

// The cells that lost their charge, before any correction.
pub data Fault { data: Word, checks: Checks }

pub fn Fault.cell_count(self) -> Int { @data.count_ones() + @checks.count_ones() }

// The equations are kept in rising order, so codes that differ only in how their check bits are
// labeled are equal. syndromes[i] is the set of checks that fail when data bit i alone is bad.
pub type Code { pub readonly equations: List<Word>, syndromes: List<Checks> }
  where equations.size <= max_check_bits and syndromes.size <= word.max_bits
  claim @equations.size >= 3 and is_rising(@equations) and not @equations.has(0)
  claim @syndromes.size >= 2 and spans(@equations, @syndromes.size)
  claim every syndrome in @syndromes { syndrome.count_ones() >= 2 }
  claim every i, syndrome in @syndromes { not @syndromes[..i].has(syndrome) }
  claim every position, syndrome in @syndromes { syndrome == checks_of(@equations, bit(position)) }

// The equations reach the last of the data bits, and go no higher.
pub spec fn spans(equations: [Word], data_bits: Int) -> Bool {
  (every equation in equations { equation.bit_width() <= data_bits })
    and any equation in equations { equation.bit_width() == data_bits }
}

// Each of these data bits is in `least` equations or more, and no two are in just the same ones.
pub spec fn tells_apart(equations: [Word], bits: Word, least: Int) -> Bool {
  every p in 0..64 {
    if has_bit(bits, p) {
      equations.count(equation => has_bit(equation, p)) >= least and every q in 0..p {
        if has_bit(bits, q) {
          any equation in equations { has_bit(equation, p) != has_bit(equation, q) }
        }
      }
    }
  }
}

// What the spec means by a code, in whatever order its check bits are labeled.
pub spec fn is_code(equations: [Word], data_bits: Width) -> Bool {
  3 <= equations.size <= 8
    and equations.all_distinct(equation => equation)
    and not equations.has(0)
    and spans(equations, data_bits)
    and tells_apart(equations, low_bits(data_bits), 2)
}

pub table Flaw     | message: LogLine {
  equation_count   | "a code has 3 to 8 equations"
  wasted_check_bit | "an equation is empty, or the same as another"
  unprotected_bit  | "each data bit has to be in at least two equations"
  confusable_bits  | "two data bits are in exactly the same equations"
}

// The code's data bits run up to the highest one that's in an equation.
pub fn Code.new(equations: [Word]) -> Code {
  claim if succeeds { is_permutation(result.equations, equations) }

  // No code is refused, so a claim about every Code covers all that the spec means by one.
  claim every data_bits: Width {
    if is_code(equations, data_bits) { succeeds }
  }

  if CheckBits.of(equations.size) is none { fail Flaw.equation_count }
  if equations.has(0) or has_repeat(equations) { fail Flaw.wasted_check_bit }

  rising = equations.sorted()
  data_bits: Width = rising[rising.size - 1].bit_width()
  syndromes = List.filled_by(data_bits, position => checks_of(rising, bit(position)))
  proof {
    permutation_has_same_items(rising, equations)
    prove is_rising(rising)
    prove spans(rising, data_bits)
    syndromes_tell_apart(rising, syndromes)
    tells_apart_in_any_order(equations, rising, low_bits(data_bits), 2)
  }

  if syndromes.any(syndrome => syndrome.count_ones() < 2) { fail Flaw.unprotected_bit }
  if has_repeat(syndromes) { fail Flaw.confusable_bits }

  prove data_bits >= 2
  Code { equations: rising, syndromes }
}

// Every Code is one in the spec's sense.
pub proof fn Code.is_valid(self) {
  claim is_code(@equations, @shape().data_bits)

  syndromes_tell_apart(@equations, @syndromes)
}

pub proof fn relabeled_codes_are_equal(a: Code, b: Code) {
  require is_permutation(a.equations, b.equations)
  claim a == b

  permutation_sorted(a.equations, b.equations, (x, y) => x < y)
}

pub fn Code.shape(self) -> Shape {
  Shape { data_bits: @syndromes.size, check_bits: @equations.size }
}

// The other code has the same data bits, and all of this one's equations.
pub spec fn Code.is_part_of(self, other: Code) -> Bool {
  @shape().data_bits == other.shape().data_bits
    and every equation in @equations { other.equations.has(equation) }
}

// A check bit is spare if the other equations still make a code.
pub fn Code.has_spare_check_bit(self) -> Bool {
  claim result == any smaller: Code {
    smaller.is_part_of(self) and smaller.equations.size < @equations.size
  }

  for spare in @equations {
    others = @equations.filter(equation => equation != spare)
    prove every smaller: Code {
      if smaller.is_part_of(self) and not smaller.equations.has(spare) {
        is_code(others, @shape().data_bits)
      }
    } by {
      smaller.stays_a_code(others)
    }

    smaller = Code(others) catch _ { continue }
    proof smaller.has_same_data_bits(self, spare)
    return true
  }

  prove every smaller: Code {
    if smaller.is_part_of(self) { smaller.equations.size >= @equations.size }
  } by {
    pigeonhole(@equations, equation => equation, smaller.equations)
  }

  false
}

// Returns the check cells that are charged when the data is written.
pub fn Code.checks(self, data: Word) -> Checks { checks_of(@equations, data) }

pub fn Code.can_leak(self, written: Word, fault: Fault) -> Bool {
  // A data cell is charged if a 1 was written to it, and a check cell if its equation is odd.
  claim result
    == ((every p in 0..64 {
      if has_bit(fault.data, p) { has_bit(written, p) }
    })
      and every i in 0..8 {
        if has_bit(fault.checks, i) { i < @equations.size and parity(@equations[i], written) }
      })

  fault.data & ~written == 0 and fault.checks & ~@checks(written) == 0
}

// If the failed checks are those of one data bit, the decoder blames that bit, rightly or not.
pub fn Code.blamed_bit(self, written: Word, fault: Fault) -> Int? {
  stored_checks = @checks(written) & ~fault.checks
  @syndromes.find(stored_checks ^ @checks(written & ~fault.data))
}

// Returns the data as the decoder gives it out.
pub fn Code.read_back(self, written: Word, fault: Fault) -> Word {
  held = written & ~fault.data
  if @blamed_bit(written, fault) is some(blamed) { held ^ bit(blamed) } else { held }
}

// Some leak of charged cells makes a chip with this code read that back.
pub spec fn Code.can_give(self, written: Word, read: Word) -> Bool {
  opaque
  any fault: Fault {
    @can_leak(written, fault) and @read_back(written, fault) == read
  }
}

// Says whether some leak gives this read, in which no 0 came back as a 1.
pub fn Code.can_lose(self, written: Word, read: Word) -> Bool {
  require read & ~written == 0
  claim result == @can_give(written, read)

  // If the decoder can put a bit right to give the read, it can also leave the read alone. So the
  // data cells may as well hold it, and the check cells have to keep the decoder from blaming one.
  charged = @checks(written)
  agreeing = @checks(read)
  var stored = charged
  while @syndromes.has(stored ^ agreeing) {
    invariant stored & ~charged == 0
    invariant every higher: Checks {
      if higher & ~charged == 0 and higher > stored { @syndromes.has(higher ^ agreeing) }
    }

    if stored == 0 {
      proof @always_blames(written, read)
      return false
    }

    stored = (stored - 1) & charged  // This is the next subset down.
  }

  proof @leaves_alone(written, read, stored)
  true
}

pub proof fn Code.hides_a_single_leak(self, written: Word, fault: Fault) {
  require written.bit_width() <= @shape().data_bits, fault.cell_count() <= 1
  claim @read_back(written, fault) == written

  if fault.data & written != 0 {
    position = fault.data.trailing_zeros()
    word.one_bit_within(fault.data, written)
    prove fault.checks == 0
    @flips(written, fault, position)
  } else {
    // At most one check fails, and every data bit's syndrome has two or more.
    prove written & ~fault.data == written
  }
}

// All that the decoder does: if flipping one data bit makes the data agree with the check cells,
// it flips that bit, and otherwise it leaves the data alone.
pub proof fn Code.decodes(self, written: Word, fault: Fault) {
  spec held = written & ~fault.data
  spec read = @read_back(written, fault)
  claim read == held or any position in 0..@shape().data_bits { read == held ^ bit(position) }
  claim every position in 0..@shape().data_bits {
    (read == held ^ bit(position))
      == (@checks(held ^ bit(position)) == @checks(written) & ~fault.checks)
  } by {
    if @blamed_bit(written, fault) is not none { @correction_fits_checks(written, fault) }
    if @checks(held ^ bit(position)) == @checks(written) & ~fault.checks {
      @flips(written, fault, position)
    }
  }
}

// When the decoder blames a bit, what it gives out agrees with the check cells after the leak.
pub proof fn Code.correction_fits_checks(self, written: Word, fault: Fault) {
  require @blamed_bit(written, fault) is not none
  claim @checks(@read_back(written, fault)) == @checks(written) & ~fault.checks

  if @blamed_bit(written, fault) is some(blamed) {
    @checks_are_linear(written & ~fault.data, bit(blamed))
  }
}

// The decoder flips a bit whenever that makes the data agree with the check cells.
pub proof fn Code.flips(self, written: Word, fault: Fault, position: Position) {
  require position < @shape().data_bits
  require @checks((written & ~fault.data) ^ bit(position)) == @checks(written) & ~fault.checks
  claim @read_back(written, fault) == (written & ~fault.data) ^ bit(position)

  @checks_are_linear(written & ~fault.data, bit(position))
  prove @syndromes[position] == (@checks(written) & ~fault.checks) ^ @checks(written & ~fault.data)
}

pub proof fn Code.charges_no_more(self, a: Word, b: Word) {
  require every equation in @equations { parity(equation, b) or not parity(equation, a) }
  claim @checks(a) & ~@checks(b) == 0

  prove every i in 0..8 { has_bit(@checks(b), i) or not has_bit(@checks(a), i) }
}

proof fn Code.checks_are_linear(self, a: Word, b: Word) {
  claim @checks(a ^ b) == @checks(a) ^ @checks(b)

  prove every equation in @equations {
    parity(equation, a ^ b) == (parity(equation, a) != parity(equation, b))
  } by {
    word.parity_is_linear(equation, a, b)
  }

  prove every i in 0..8 {
    has_bit(@checks(a ^ b), i) == (has_bit(@checks(a), i) != has_bit(@checks(b), i))
  }
}

fn checks_of(equations: [Word], data: Word) -> Checks {
  require equations.size <= max_check_bits
  claim every i in 0..8 {
    has_bit(result, i) == (i < equations.size and parity(equations[i], data))
  }

  claim result.count_ones() == equations.count(equation => parity(equation, data))

  var checks: Checks = 0
  for at, equation in equations {
    invariant Int(checks) < 1 << at
    invariant checks.count_ones() == equations[..at].count(done => parity(done, data))
    invariant every i in 0..8 {
      has_bit(checks, i) == (i < at and parity(equations[i], data))
    }

    checks |= u8(Int(parity(equation, data))) << at
  }

  checks
}

fn has_repeat<T: Equal>(items: [T]) -> Bool {
  claim result == any i, item in items { items[..i].has(item) }

  for i, item in items {
    if items[..i].has(item) { return true }
  }

  false
}
