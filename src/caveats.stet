// Decides which lines go under a log's verdict, where it could mislead a tester.
part proofs/caveats

import ./assembly
import ./clue { Clue }
import ./code { CheckBits, Code, is_code }
import ./logbook { Logbook, Loss }
import ./sieve { Sieve }
import ./sifting { Limits }
import ./solver { Solution, fits, fits_if_allowed, has_rivals, solve, stands_for, survives }
import ./survivors { CodeCount, explains_all }
import ./word { Word }

pub type Caveat =
  | spare_check_bit(check_bits: CheckBits)      // The settled code has this many, and needs fewer.
  | impossible_reads(count: Size, first: Loss)  // The settled code can't give these.
  | cut_short(line_number: Size)                // This last line has no LF.
  | enclosed(check_bits: CheckBits)             // Every code is part of one with this many.

// Returns them in the order that they're shown.
pub fn find(book: Logbook, unended_line: Size?, solution: Solution) -> List<Caveat> {
  var found = List<Caveat>()
  if solution.verdict is :only_code {
    code = solution.codes[0]

    // Such a code only settles if --check-bits keeps the smaller one out of the search.
    if code.has_spare_check_bit() { found.push(:spare_check_bit(code.shape().check_bits)) }

    impossible = book.impossible_losses(code)
    if impossible.first() is some(first) { found.push(:impossible_reads(impossible.size, first)) }
  }

  if unended_line is some(number) { found.push(:cut_short(number)) }
  if enclosing_code(solution) is some(whole) { found.push(:enclosed(whole.shape().check_bits)) }
  found
}

// If the verdict is that there are several codes, and every size was searched, returns the one that
// has all the equations of every other. It needn't be among those that are shown.
fn enclosing_code(solution: Solution) -> Code? {
  claim if result is some(whole) {
    has_several_of_any_size(solution) and has_every_candidate(whole, solution.sieve)
  }

  claim every whole: Code {
    if has_several_of_any_size(solution) and has_every_candidate(whole, solution.sieve) {
      result == whole
    }
  }

  if solution.given_check_bits is not none { return none }
  if solution.verdict is not :tied | :more_codes { return none }

  // Any candidate can join a code that has room for it, so such a code would have them all. The
  // first is the empty mask.
  proof solution.sieve.keeps_empty_mask()
  equations = solution.sieve.candidates[1..]
  prove every whole: Code {
    has_every_candidate(whole, solution.sieve) == (whole.equations == equations)
  } by {
    if has_every_candidate(whole, solution.sieve) {
      same_members_sorted(whole.equations, equations, (x, y) => x < y)
    }
  }

  prove every whole: Code { is_code(whole.equations, whole.shape().data_bits) } by {
    whole.is_valid()
  }

  whole = Code(equations) catch _ { return none }
  proof permutation_sorted(whole.equations, equations, (x, y) => x < y)
  whole
}

spec fn has_several_of_any_size(solution: Solution) -> Bool {
  solution.given_check_bits is none and solution.verdict is :tied | :more_codes
}

spec fn has_every_candidate(whole: Code, sieve: Sieve) -> Bool {
  every mask: Word {
    whole.equations.has(mask) == (mask != 0 and sieve.candidates.has(mask))
  }
}
