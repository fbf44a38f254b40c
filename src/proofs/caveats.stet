// What the lines under a log's verdict say of all the codes that explain it.
part of caveats

// A settled code has a check bit to spare just if some code with fewer check bits explains the log.
pub proof fn spare_means_a_smaller_code(
  book: Logbook,
  check_bits: CheckBits?,
  codes: CodeCount,
  steps: Size,
  limits: Limits,
) {
  claim if solve(book, check_bits, codes, steps, limits) returns solution
      and solution.verdict is :only_code {
    solution.codes[0].has_spare_check_bit() == any smaller: Code {
      fits(smaller, book, none) and smaller.equations.size < solution.codes[0].equations.size
    }
  }

  prove every code: Code {
    fits(code, book, none) == survives(code, book.data_bits, none, book.clues)
  } by {
    fits_if_allowed(code, book, none)
  }

  prove every only: Code {
    every smaller: Code {
      if is_the_only(only, book, check_bits) and smaller.equations.size < only.equations.size {
        fits(smaller, book, none) == smaller.is_part_of(only)
      }
    }
  } by {
    if fits(smaller, book, none) { grows_into(smaller, only, book.data_bits, book.clues) }
  }
}

spec fn is_the_only(only: Code, book: Logbook, check_bits: CheckBits?) -> Bool {
  fits(only, book, check_bits) and every code: Code {
    if fits(code, book, check_bits) { code == only }
  }
}

// A smaller survivor can take the only code's equations until it has that size, and so is that
// code.
proof fn grows_into(smaller: Code, only: Code, data_bits: Int, clues: Set<Clue>) {
  require survives(smaller, data_bits, none, clues), survives(only, data_bits, none, clues)
  require smaller.equations.size <= only.equations.size
  require every code: Code {
    if survives(code, data_bits, none, clues) and code.equations.size == only.equations.size {
      code == only
    }
  }

  decreases only.equations.size - smaller.equations.size
  claim smaller.is_part_of(only)

  if smaller.equations.size < only.equations.size {
    if only.equations.find_where(equation => not smaller.equations.has(equation)) is some(at) {
      smaller.can_take(only.equations[at])
      prove every larger: Code {
        if smaller.is_part_of(larger)
            and is_permutation(larger.equations, smaller.equations + [only.equations[at]]) {
          larger.is_part_of(only)
        }
      } by {
        permutation_has_same_items(larger.equations, smaller.equations + [only.equations[at]])
        grows_into(larger, only, data_bits, clues)
      }
    } else {
      pigeonhole(only.equations, equation => equation, smaller.equations)
    }
  }
}

// A code is called the enclosing one just if the check bits aren't given, the verdict is that there
// are several, and it explains the log, and so does no code with an equation that it lacks.
pub proof fn enclosing_code_has_all(
  book: Logbook,
  check_bits: CheckBits?,
  codes: CodeCount,
  steps: Size,
  limits: Limits,
) {
  claim if solve(book, check_bits, codes, steps, limits) returns solution {
    if enclosing_code(solution) returns found {
      every whole: Code {
        (found == whole)
          == (check_bits is none
            and solution.verdict is :tied | :more_codes
            and encloses_all(whole, book))
      }
    }
  }

  prove every sieve: Sieve {
    every whole: Code {
      if stands_for(sieve, book) and has_rivals(book) {
        encloses_all(whole, book) == has_every_candidate(whole, sieve)
      }
    }
  } by {
    encloses_by_candidates(whole, sieve, book)
  }
}

spec fn encloses_all(whole: Code, book: Logbook) -> Bool {
  fits(whole, book, none) and every code: Code {
    if fits(code, book, none) { code.is_part_of(whole) }
  }
}

proof fn encloses_by_candidates(whole: Code, sieve: Sieve, book: Logbook) {
  require stands_for(sieve, book), has_rivals(book)
  claim encloses_all(whole, book) == has_every_candidate(whole, sieve)

  prove every code: Code {
    fits(code, book, none)
      == (code.shape().data_bits == sieve.width and assembly.is_made_of(code, sieve.candidates))
  } by {
    fits_if_allowed(code, book, none)
    survives_if_made_of(code, sieve)
  }

  prove every mask in sieve.candidates { mask.bit_width() <= sieve.width }

  if encloses_all(whole, book) {
    prove every part: Code {
      every mask in sieve.candidates {
        if part != whole and fits(part, book, none) and mask != 0 { whole.equations.has(mask) }
      }
    } by {
      takes_any_candidate(part, whole, mask, sieve)
    }
  }
}

proof fn survives_if_made_of(code: Code, sieve: Sieve) {
  require every clue in sieve.clues { clue.width() <= sieve.width }
  claim if code.shape().data_bits == sieve.width {
    explains_all(code, sieve.clues) == assembly.is_made_of(code, sieve.candidates)
  }

  if code.shape().data_bits == sieve.width {
    prove every equation in code.equations { equation & word.low_bits(sieve.width) == equation }
  }
}

// A part that isn't the whole has room for another equation, and with it is still a part.
proof fn takes_any_candidate(part: Code, whole: Code, mask: Word, sieve: Sieve) {
  require part != whole, part.is_part_of(whole), assembly.is_made_of(part, sieve.candidates)
  require mask != 0, sieve.candidates.has(mask), mask.bit_width() <= part.shape().data_bits
  require every code: Code {
    if part.is_part_of(code) and assembly.is_made_of(code, sieve.candidates) {
      code.is_part_of(whole)
    }
  }

  claim whole.equations.has(mask)

  pigeonhole(part.equations, equation => equation, whole.equations)
  if part.equations.size == whole.equations.size {
    same_members_sorted(part.equations, whole.equations, (x, y) => x < y)
  } else if not part.equations.has(mask) {
    part.can_take(mask)
  }
}
