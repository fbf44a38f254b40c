// The invented chip: one word of leaky cells behind a secret code.
import random
import ./code { Checks, Code, Fault, Shape }
import ./word { Word, bit }

pub type Percent = Int where 0 <= it <= 100

pub type Chip { secret: Code, leak: Percent, rng: random.Rng }
  claim every method { @secret == old @secret }

// `leak` is the chance that each charged cell loses its charge between a write and a read.
pub fn Chip.new(take secret: Code, leak: Percent, rng: random.Rng) -> Chip {
  Chip { secret, leak, rng }
}

// Writes a pattern, lets the cells leak, and returns the data that's read back after correction.
pub fn Chip.probe(edit self, pattern: Word) -> Word {
  claim @secret.can_give(pattern, result)

  fault = @draw_fault(pattern)
  @secret.read_back(pattern, fault)
}

fn Chip.draw_fault(edit self, pattern: Word) -> Fault {
  claim @secret.can_leak(pattern, result)

  data = leaked_cells(pattern, @leak, edit @rng)
  checks = leaked_cells(@secret.checks(pattern), @leak, edit @rng)
  Fault { data, checks: Checks(checks) }
}

fn leaked_cells(charged: u64, leak: Percent, edit rng: random.Rng) -> u64 {
  claim result & ~charged == 0

  var leaked: u64 = 0, remaining = charged
  while remaining != 0 {
    higher = remaining & (remaining - 1)
    if rng.below(100) < leak { leaked |= remaining ^ higher }
    remaining = higher
  }

  leaked
}

// Draws one of the shape's codes, each as likely as any other.
pub fn invent_code(shape: Shape, edit rng: random.Rng) -> Code {
  require shape.has_codes()

  usable = List.filled_by(1 << shape.check_bits, n => n).filter(n => n.count_ones() >= 2)
  loop {
    var equations = List.filled(shape.check_bits, Word(0))
    for position, syndrome in rng.sample(usable, shape.data_bits) {
      for check in 0..shape.check_bits {
        if (syndrome >> check) & 1 == 1 { equations[check] |= bit(position) }
      }
    }

    return Code(equations) catch flaw {
      if flaw is :wasted_check_bit { continue }
      panic("different syndromes of two or more checks always correct a bad bit")
    }
  }
}
