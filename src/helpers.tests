// Inputs and plain models that several modules' tests share.
import random
import ./chip
import ./code { Code, Fault, Shape }
import ./word { Word }

pub fn all_shapes() -> List<Shape> {
  var shapes = List<Shape>()
  for data_bits in 2..=64 {
    for check_bits in 3..=8 { shapes.push(Shape { data_bits, check_bits }) }
  }

  shapes.filter(shape => shape.has_codes())
}

// Returns a code of any shape within the limits.
pub fn some_code(edit rng: random.Rng, max_data_bits: Int = 64, max_check_bits: Int = 8) -> Code {
  shapes = all_shapes()
    .filter(shape => shape.data_bits <= max_data_bits and shape.check_bits <= max_check_bits)
  shape = shapes[rng.below(shapes.size)]
  chip.invent_code(shape, edit rng)
}

// Lists every set of charged cells. It's only for small codes.
pub fn all_faults(code: Code, written: Word) -> List<Fault> {
  var faults = List<Fault>()
  charged_checks = code.checks(written)
  for data in 0..=written {
    if data | written != written { continue }
    for checks in 0..=charged_checks {
      if checks | charged_checks == charged_checks { faults.push(Fault { data, checks }) }
    }
  }

  faults
}
