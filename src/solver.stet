// Finds the codes that explain a log, where there's no chip to test further.
import ./assembly { Assembly }
import ./clue { Clue, observe }
import ./code { CheckBits, Code, DataBits, Shape, max_check_bits, min_check_bits }
import ./logbook { Logbook }
import ./sieve { Sieve }
import ./sifting { Limits, in_sieve_order, rank, sift_or_retry }
import ./survivors { CodeCount, explains_all, surviving_codes }

// A verdict is open if more reads might settle the chip.
pub table Verdict | is_open: Bool | exit_code: u8 {
  only_code       | false         | 0  // No other code that was asked for explains the clues.
  tied            | true          | 1  // Exactly these two or more do.
  more_codes      | true          | 1  // These do, and others too.
  no_code         | false         | 4  // None does.
  out_of_steps    | true          | 1  // There may be other codes.
  too_vague       | true          | 1  // The sieve reached its limits, so there was no search.
}

pub data Solution {
  verdict: Verdict,
  codes: List<Code>,
  sieve: Sieve,
  steps: Size,
  given_check_bits: CheckBits?,  // If there's a number, the verdict is only about that size.
}

// Without `check_bits`, a code may have any number of them. It isn't enough to stop at the fewest
// that fit, since the chip may have more.
pub fn solve(
  book: Logbook,
  check_bits: CheckBits?,
  max_codes: CodeCount,
  max_steps: Size,
  limits: Limits,
) -> Solution {
  claim result.given_check_bits == check_bits
  claim every code in result.codes { fits(code, book, check_bits) }
  claim result.codes.all_distinct(code => code)

  // "Only one", "exactly N" and "no code" are true of all codes, and not just of those it tried.
  claim if result.verdict is :only_code | :tied | :no_code {
    every code: Code {
      if fits(code, book, check_bits) { result.codes.has(code) }
    }
  }

  claim if result.verdict is :only_code { result.codes.size == 1 }
  claim if result.verdict is :tied { result.codes.size >= 2 }
  claim if result.verdict is :no_code { result.codes.is_empty() }
  claim if result.verdict is :more_codes {
    result.codes.size == max_codes
      and any code: Code { fits(code, book, check_bits) and not result.codes.has(code) }
  }

  claim if result.verdict is :tied | :more_codes { has_rivals(book) }

  // If the check bits aren't given, no chip that could have made the log is told it has another
  // code, or none.
  claim if check_bits is none {
    every secret: Code {
      if secret.shape().data_bits == book.data_bits
          and every clue in book.clues { secret.can_give(clue.written, clue.read) } {
        result.verdict is not :no_code
          and if result.verdict is :only_code { result.codes == [secret] }
      }
    }
  }

  // The sieve that's returned has been through the whole log.
  claim if result.verdict is not :too_vague { stands_for(result.sieve, book) }

  // It only gives up if a budget or a limit stops it.
  claim (result.verdict is :out_of_steps)
    == (surviving_codes returned Assembly { ending: :out_of_steps, .. })
  claim result.codes.size <= max_codes and result.steps <= max_steps

  // README.md promises this 16. It isn't sifting's `sure_width`, so that lowering that breaks the
  // claim, and doesn't just change it.
  claim if result.verdict is :too_vague { book.data_bits > 16 }

  var sieve = Sieve(), steps_left = max_steps
  if not sift_or_retry(edit sieve, in_sieve_order(book.clues), book.data_bits, limits) {
    return Solution {
      verdict: :too_vague,
      codes: [],
      sieve,
      steps: 0,
      given_check_bits: check_bits,
    }
  }

  prove every code: Code {
    fits(code, book, check_bits) == survives(code, book.data_bits, check_bits, sieve.clues)
  } by {
    fits_if_allowed(code, book, check_bits)
  }

  found = search_each_size(sieve, book.data_bits, check_bits, max_codes, edit steps_left)
  verdict: Verdict = match found.ending {
    :complete if found.codes.is_empty() => :no_code
    :complete if found.codes.size == 1 => :only_code
    :complete => :tied
    :more_codes => :more_codes
    :out_of_steps => :out_of_steps
  }

  prove if found.codes.size >= 1 { fits(found.codes[0], book, none) }
  prove if found.codes.size >= 2 {
    fits(found.codes[1], book, none) and found.codes[0] != found.codes[1]
  }

  steps = max_steps - steps_left
  Solution { verdict, codes: found.codes, sieve, steps, given_check_bits: check_bits }
}

// The sizes share the steps and the room for codes, and those with the fewest check bits go first.
fn search_each_size(
  sieve: Sieve,
  data_bits: DataBits,
  check_bits: CheckBits?,
  max_codes: CodeCount,
  edit steps_left: Size,
) -> Assembly {
  proved require sieve.width == data_bits, every clue in sieve.clues { clue.width() <= data_bits }
  claim every code in result.codes { survives(code, data_bits, check_bits, sieve.clues) }
  claim result.codes.all_distinct(code => code)
  claim if result.ending is :complete {
    every code: Code {
      if survives(code, data_bits, check_bits, sieve.clues) { result.codes.has(code) }
    }
  }

  claim if result.ending is :more_codes {
    result.codes.size == max_codes and any code: Code {
      survives(code, data_bits, check_bits, sieve.clues) and not result.codes.has(code)
    }
  }

  claim (result.ending is :out_of_steps)
    == (surviving_codes returned Assembly { ending: :out_of_steps, .. })
  claim result.codes.size <= max_codes and steps_left <= old steps_left

  prove every code: Code { code.shape().has_codes() } by { assembly.needs_a_possible_shape(code) }

  var codes = List<Code>()
  for count in (check_bits else min_check_bits)..(check_bits else max_check_bits) + 1 {
    invariant every code: Code {
      codes.has(code)
        == (survives(code, data_bits, check_bits, sieve.clues) and code.equations.size < count)
    }

    invariant codes.all_distinct(code => code) and codes.size <= max_codes

    shape = Shape { data_bits, check_bits: count }
    if not shape.has_codes() { continue }
    found = surviving_codes(sieve, shape, max_codes - codes.size, edit steps_left)
    codes.append(found.codes)
    if found.ending is not :complete { return Assembly { codes, ending: found.ending } }
  }

  Assembly { codes, ending: :complete }
}

// The order and repetition of a log's lines change nothing, even where a budget or a limit is met.
pub proof fn line_order_is_ignored(
  a: Logbook,
  b: Logbook,
  check_bits: CheckBits?,
  codes: CodeCount,
  steps: Size,
  limits: Limits,
) {
  require a.data_bits == b.data_bits, every clue: Clue { a.clues.has(clue) == b.clues.has(clue) }
  claim if solve(a, check_bits, codes, steps, limits) returns first {
    if solve(b, check_bits, codes, steps, limits) returns second {
      first.verdict == second.verdict and first.codes == second.codes
    }
  }

  same_members_sorted(in_sieve_order(a.clues), in_sieve_order(b.clues), (x, y) => rank(x) < rank(y))
}

// The code has the log's size, and for each of its wrong corrections, some leak makes it give that.
pub spec fn fits(code: Code, book: Logbook, check_bits: CheckBits?) -> Bool {
  has_size(code, book.data_bits, check_bits)
    and every clue in book.clues { code.can_give(clue.written, clue.read) }
}

// Two or more codes explain the log, whatever their numbers of check bits.
pub spec fn has_rivals(book: Logbook) -> Bool {
  any a: Code {
    any b: Code { a != b and fits(a, book, none) and fits(b, book, none) }
  }
}

pub spec fn stands_for(sieve: Sieve, book: Logbook) -> Bool {
  sieve.width == book.data_bits
    and (every clue in sieve.clues { clue.width() <= sieve.width })
    and every code: Code {
      explains_all(code, sieve.clues) == explains_all(code, book.clues)
    }
}

spec fn has_size(code: Code, data_bits: Int, check_bits: CheckBits?) -> Bool {
  code.shape().data_bits == data_bits
    and if check_bits is some(count) { code.equations.size == count }
}

pub spec fn survives(code: Code, data_bits: Int, check_bits: CheckBits?, clues: Set<Clue>) -> Bool {
  has_size(code, data_bits, check_bits) and explains_all(code, clues)
}

pub proof fn fits_if_allowed(code: Code, book: Logbook, check_bits: CheckBits?) {
  claim fits(code, book, check_bits) == survives(code, book.data_bits, check_bits, book.clues)

  if code.shape().data_bits == book.data_bits {
    prove every clue in book.clues {
      code.can_give(clue.written, clue.read) == clue.is_explained_by(code)
    } by {
      if clue.is_explained_by(code) { clue.is_given_by(code) }
      prove observe(clue.written, clue.read) == clue
    }
  }
}
