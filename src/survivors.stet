// The codes of a shape that explain all of a sieve's clues, for a simulated run or for a log.
import ./assembly { Assembly, assemble }
import ./clue { Clue }
import ./code { Code, Shape }
import ./sieve { Sieve }
import ./word

pub type CodeCount = Int where it >= 1

pub fn surviving_codes(
  sieve: Sieve,
  shape: Shape,
  max_codes: Int,
  edit steps_left: Size,
) -> Assembly {
  proved require sieve.width == shape.data_bits, max_codes >= 0
  proved require every clue in sieve.clues { clue.width() <= sieve.width }
  claim every code in result.codes { is_survivor(code, shape, sieve.clues) }
  claim result.codes.all_distinct(code => code)
  claim if result.ending is :complete { has_every_survivor(result.codes, shape, sieve.clues) }
  claim result.codes.size <= max_codes and steps_left <= old steps_left
  claim if result.ending is :more_codes { result.codes.size == max_codes }
  claim if result.ending is :more_codes {
    any code: Code {
      is_survivor(code, shape, sieve.clues) and not result.codes.has(code)
    }
  }

  prove every code: Code {
    if is_survivor(code, shape, sieve.clues) { assembly.is_made_of(code, sieve.candidates) }
  } by {
    prove every equation in code.equations { equation & word.low_bits(sieve.width) == equation }
  }

  assemble(shape, sieve.candidates, max_codes, edit steps_left)
}

pub spec fn is_survivor(code: Code, shape: Shape, clues: Set<Clue>) -> Bool {
  code.shape() == shape and explains_all(code, clues)
}

pub spec fn has_every_survivor(codes: [Code], shape: Shape, clues: Set<Clue>) -> Bool {
  every code: Code {
    if is_survivor(code, shape, clues) { codes.has(code) }
  }
}

pub spec fn explains_all(code: Code, clues: Set<Clue>) -> Bool {
  every clue in clues {
    every equation in code.equations { clue.allows(equation) }
  }
}
