// What the lines under a log's verdict say of all the codes that explain it.
part of solver

// A settled code has a check bit to spare just if some code with fewer check bits explains the log.
pub proof fn spare_means_a_smaller_code(
  book: Logbook,
  check_bits: CheckBits?,
  codes: CodeCount,
  steps: Size,
  limits: Limits,
) {
  claim if solve(book, check_bits, codes, steps, limits) returns solution
      and solution.verdict is :only_code {
    solution.codes[0].has_spare_check_bit() == any smaller: Code {
      fits(smaller, book, none) and smaller.equations.size < solution.codes[0].equations.size
    }
  }

  prove every code: Code {
    fits(code, book, none) == survives(code, book.data_bits, none, book.clues)
  } by {
    fits_if_allowed(code, book, none)
  }

  prove every only: Code {
    every smaller: Code {
      if is_the_only(only, book, check_bits) and smaller.equations.size < only.equations.size {
        fits(smaller, book, none) == smaller.is_part_of(only)
      }
    }
  } by {
    if fits(smaller, book, none) { grows_into(smaller, only, book.data_bits, book.clues) }
  }
}

spec fn is_the_only(only: Code, book: Logbook, check_bits: CheckBits?) -> Bool {
  fits(only, book, check_bits) and every code: Code {
    if fits(code, book, check_bits) { code == only }
  }
}

// A smaller survivor can take the only code's equations until it has that size, and so is that
// code.
proof fn grows_into(smaller: Code, only: Code, data_bits: Int, clues: Set<Clue>) {
  require survives(smaller, data_bits, none, clues), survives(only, data_bits, none, clues)
  require smaller.equations.size <= only.equations.size
  require every code: Code {
    if survives(code, data_bits, none, clues) and code.equations.size == only.equations.size {
      code == only
    }
  }

  decreases only.equations.size - smaller.equations.size
  claim smaller.is_part_of(only)

  if smaller.equations.size < only.equations.size {
    if only.equations.find_where(equation => not smaller.equations.has(equation)) is some(at) {
      smaller.can_take(only.equations[at])
      prove every larger: Code {
        if smaller.is_part_of(larger)
            and is_permutation(larger.equations, smaller.equations + [only.equations[at]]) {
          larger.is_part_of(only)
        }
      } by {
        permutation_has_same_items(larger.equations, smaller.equations + [only.equations[at]])
        grows_into(larger, only, data_bits, clues)
      }
    } else {
      pigeonhole(only.equations, equation => equation, smaller.equations)
    }
  }
}
