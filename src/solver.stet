// Finds the codes that explain a log, where there's no chip to test further.
part proofs/caveats

import ./assembly { Assembly }
import ./clue { Clue, all_allow, essential, observe }
import ./code { CheckBits, Code, DataBits, Shape, is_code, max_check_bits, min_check_bits }
import ./logbook { Logbook }
import ./sieve { Sieve, crowd_size }
import ./survivors { CodeCount, explains_all, surviving_codes }
import ./word { Width, Word }

// The sieve's memory goes by its candidates, and its time by the trials of a clue on a candidate.
pub data Limits { candidates: Size, trials: Size }

// README.md gives these.
pub const usual_limits = Limits { candidates: 1 << 24, trials: 1_000_000_000 }

// No limit stops the sieve within this many data bits.
const sure_width = 16

// Nor does one stop a sieve that's no larger than a simulated run's, whose saved log has to settle.
const sure_candidates = 2 * crowd_size

// A verdict is open if more reads might settle the chip.
pub table Verdict | is_open: Bool | exit_code: u8 {
  only_code       | false         | 0  // No other code that was asked for explains the clues.
  tied            | true          | 1  // Exactly these two or more do.
  more_codes      | true          | 1  // These do, and others too.
  no_code         | false         | 4  // None does.
  out_of_steps    | true          | 1  // There may be other codes.
  too_vague       | true          | 1  // The sieve reached its limits, so there was no search.
}

pub data Solution { verdict: Verdict, codes: List<Code>, sieve: Sieve, steps: Size }

// Without `check_bits`, a code may have any number of them. It isn't enough to stop at the fewest
// that fit, since the chip may have more.
pub fn solve(
  book: Logbook,
  check_bits: CheckBits?,
  max_codes: CodeCount,
  max_steps: Size,
  limits: Limits,
) -> Solution {
  claim every code in result.codes { fits(code, book, check_bits) }
  claim result.codes.all_distinct(code => code)

  // "Only one", "exactly N" and "no code" are true of all codes, and not just of those it tried.
  claim if result.verdict is :only_code | :tied | :no_code {
    every code: Code {
      if fits(code, book, check_bits) { result.codes.has(code) }
    }
  }

  claim if result.verdict is :only_code { result.codes.size == 1 }
  claim if result.verdict is :tied { result.codes.size >= 2 }
  claim if result.verdict is :no_code { result.codes.is_empty() }
  claim if result.verdict is :more_codes {
    result.codes.size == max_codes
      and any code: Code { fits(code, book, check_bits) and not result.codes.has(code) }
  }

  claim if result.verdict is :tied | :more_codes { has_rivals(book) }

  // If the check bits aren't given, no chip that could have made the log is told it has another
  // code, or none.
  claim if check_bits is none {
    every secret: Code {
      if secret.shape().data_bits == book.data_bits
          and every clue in book.clues { secret.can_give(clue.written, clue.read) } {
        result.verdict is not :no_code
          and if result.verdict is :only_code { result.codes == [secret] }
      }
    }
  }

  // The sieve that's returned has been through the whole log.
  claim if result.verdict is not :too_vague { stands_for(result.sieve, book) }

  // It only gives up if a budget or a limit stops it.
  claim (result.verdict is :out_of_steps)
    == (surviving_codes returned Assembly { ending: :out_of_steps, .. })
  claim if result.verdict is :too_vague { book.data_bits > 16 }
  claim result.codes.size <= max_codes and result.steps <= max_steps

  var sieve = Sieve(), steps_left = max_steps
  if not sift_or_retry(edit sieve, in_sieve_order(book.clues), book.data_bits, limits) {
    return Solution { verdict: :too_vague, codes: [], sieve, steps: 0 }
  }

  prove every code: Code {
    fits(code, book, check_bits) == survives(code, book.data_bits, check_bits, sieve.clues)
  } by {
    fits_if_allowed(code, book, check_bits)
  }

  found = search_each_size(sieve, book.data_bits, check_bits, max_codes, edit steps_left)
  verdict: Verdict = match found.ending {
    :complete if found.codes.is_empty() => :no_code
    :complete if found.codes.size == 1 => :only_code
    :complete => :tied
    :more_codes => :more_codes
    :out_of_steps => :out_of_steps
  }

  prove if found.codes.size >= 1 { fits(found.codes[0], book, none) }
  prove if found.codes.size >= 2 {
    fits(found.codes[1], book, none) and found.codes[0] != found.codes[1]
  }

  Solution { verdict, codes: found.codes, sieve, steps: max_steps - steps_left }
}

// If the verdict is that there are several codes, returns the one that has all the equations of
// every other, of any size. It needn't be among those that are shown.
pub fn Solution.enclosing_code(self) -> Code? {
  claim if result is some(whole) {
    @verdict is :tied | :more_codes and has_every_candidate(whole, @sieve)
  }

  claim every whole: Code {
    if @verdict is :tied | :more_codes and has_every_candidate(whole, @sieve) { result == whole }
  }

  if @verdict is not :tied | :more_codes { return none }

  // Any candidate can join a code that has room for it, so such a code would have them all. The
  // first is the empty mask.
  proof @sieve.keeps_empty_mask()
  equations = @sieve.candidates[1..]
  prove every whole: Code {
    has_every_candidate(whole, @sieve) == (whole.equations == equations)
  } by {
    if has_every_candidate(whole, @sieve) {
      same_members_sorted(whole.equations, equations, (x, y) => x < y)
    }
  }

  prove every whole: Code { is_code(whole.equations, whole.shape().data_bits) } by {
    whole.is_valid()
  }

  whole = Code(equations) catch _ { return none }
  proof permutation_sorted(whole.equations, equations, (x, y) => x < y)
  whole
}

// The sizes share the steps and the room for codes, and those with the fewest check bits go first.
fn search_each_size(
  sieve: Sieve,
  data_bits: DataBits,
  check_bits: CheckBits?,
  max_codes: CodeCount,
  edit steps_left: Size,
) -> Assembly {
  proved require sieve.width == data_bits, every clue in sieve.clues { clue.width() <= data_bits }
  claim every code in result.codes { survives(code, data_bits, check_bits, sieve.clues) }
  claim result.codes.all_distinct(code => code)
  claim if result.ending is :complete {
    every code: Code {
      if survives(code, data_bits, check_bits, sieve.clues) { result.codes.has(code) }
    }
  }

  claim if result.ending is :more_codes {
    result.codes.size == max_codes and any code: Code {
      survives(code, data_bits, check_bits, sieve.clues) and not result.codes.has(code)
    }
  }

  claim (result.ending is :out_of_steps)
    == (surviving_codes returned Assembly { ending: :out_of_steps, .. })
  claim result.codes.size <= max_codes and steps_left <= old steps_left

  prove every code: Code { code.shape().has_codes() } by { assembly.needs_a_possible_shape(code) }

  var codes = List<Code>()
  for count in (check_bits else min_check_bits)..(check_bits else max_check_bits) + 1 {
    invariant every code: Code {
      codes.has(code)
        == (survives(code, data_bits, check_bits, sieve.clues) and code.equations.size < count)
    }

    invariant codes.all_distinct(code => code) and codes.size <= max_codes

    shape = Shape { data_bits, check_bits: count }
    if not shape.has_codes() { continue }
    found = surviving_codes(sieve, shape, max_codes - codes.size, edit steps_left)
    codes.append(found.codes)
    if found.ending is not :complete { return Assembly { codes, ending: found.ending } }
  }

  Assembly { codes, ending: :complete }
}

// The order and repetition of a log's lines change nothing, even where a budget or a limit is met.
pub proof fn order_is_ignored(
  a: Logbook,
  b: Logbook,
  check_bits: CheckBits?,
  codes: CodeCount,
  steps: Size,
  limits: Limits,
) {
  require a.data_bits == b.data_bits, every clue: Clue { a.clues.has(clue) == b.clues.has(clue) }
  claim if solve(a, check_bits, codes, steps, limits) returns first {
    if solve(b, check_bits, codes, steps, limits) returns second {
      first.verdict == second.verdict and first.codes == second.codes
    }
  }

  same_members_sorted(in_sieve_order(a.clues), in_sieve_order(b.clues), (x, y) => rank(x) < rank(y))
}

// The code has the log's size, and for each of its wrong corrections, some leak makes it give that.
spec fn fits(code: Code, book: Logbook, check_bits: CheckBits?) -> Bool {
  has_size(code, book.data_bits, check_bits)
    and every clue in book.clues { code.can_give(clue.written, clue.read) }
}

spec fn stands_for(sieve: Sieve, book: Logbook) -> Bool {
  sieve.width == book.data_bits
    and (every clue in sieve.clues { clue.width() <= sieve.width })
    and every code: Code {
      explains_all(code, sieve.clues) == explains_all(code, book.clues)
    }
}

spec fn has_size(code: Code, data_bits: Int, check_bits: CheckBits?) -> Bool {
  code.shape().data_bits == data_bits
    and if check_bits is some(count) { code.equations.size == count }
}

spec fn survives(code: Code, data_bits: Int, check_bits: CheckBits?, clues: Set<Clue>) -> Bool {
  has_size(code, data_bits, check_bits) and explains_all(code, clues)
}

proof fn fits_if_allowed(code: Code, book: Logbook, check_bits: CheckBits?) {
  claim fits(code, book, check_bits) == survives(code, book.data_bits, check_bits, book.clues)

  if code.shape().data_bits == book.data_bits {
    prove every clue in book.clues {
      code.can_give(clue.written, clue.read) == clue.is_explained_by(code)
    } by {
      if clue.is_explained_by(code) { clue.is_given_by(code) }
      prove observe(clue.written, clue.read) == clue
    }
  }
}

// The narrowest come first, to thin the sieve before it grows. No two clues tie, because the count
// of trials, and so the verdict, mustn't depend on the order of the log's lines.
fn in_sieve_order(clues: Set<Clue>) -> List<Clue> {
  claim every clue: Clue { result.has(clue) == clues.has(clue) }
  claim result.strictly_sorted((a, b) => rank(a) < rank(b))

  clues.keys().sorted_by(clue => rank(clue))
}

fn rank(clue: Clue) -> (Width, Word, Word) { (clue.width(), clue.written, clue.read) }

// Returns false if the limits stop it, and then the sieve is as the first try left it.
//
// A pattern that's written many times gives thousands of clues that say the same few things, and
// those can use up the trials. So it then tries again without them.
fn sift_or_retry(edit sieve: Sieve, clues: [Clue], data_bits: Width, limits: Limits) -> Bool {
  proved require sieve.width == 0 and sieve.clues.is_empty()
  proved require every clue in clues { clue.width() <= data_bits }
  claim if result { sieve.width == data_bits } else { data_bits > sure_width }
  claim if result {
    every clue in sieve.clues { clues.has(clue) }
  }

  // A clue is only left out if it rules out no equation that the others allow.
  claim if result {
    every equation: Word {
      if every clue in sieve.clues { clue.allows(equation) } { all_allow(clues, equation) }
    }
  }

  ending = sift(edit sieve, clues, data_bits, limits)
  if ending is not :too_many_trials { return ending is :sifted }

  fewer = in_sieve_order(Set.of(essential(clues)))
  if fewer.size == clues.size { return false }
  var second = Sieve()
  if sift(edit second, fewer, data_bits, limits) is not :sifted { return false }
  prove every clue in essential(clues) { second.clues.has(clue) }
  sieve = second
  true
}

type Sifting = sifted | too_many_candidates | too_many_trials

// Applies each clue, and takes in every data bit, unless a limit stops it first.
fn sift(edit sieve: Sieve, clues: [Clue], data_bits: Width, limits: Limits) -> Sifting {
  proved require sieve.width <= data_bits and every clue in clues { clue.width() <= data_bits }
  claim if result is :sifted { sieve.width == data_bits } else { data_bits > sure_width }
  claim if result is :sifted {
    every clue: Clue {
      sieve.clues.has(clue) == ((old sieve.clues).has(clue) or clues.has(clue))
    }
  }

  var trials = 0
  for clue in clues {
    if not widen_to(edit sieve, clue.width(), limits) { return :too_many_candidates }
    trials += sieve.candidates.size
    if trials > limits.trials and is_limited(sieve.width, sieve.candidates.size) {
      return :too_many_trials
    }

    sieve.add(clue)
  }

  if widen_to(edit sieve, data_bits, limits) { :sifted } else { :too_many_candidates }
}

fn widen_to(edit sieve: Sieve, width: Width, limits: Limits) -> Bool {
  claim identical(sieve.clues, old sieve.clues)
  claim sieve.width <= max(width, old sieve.width)
  claim if result { sieve.width >= width } else { width > sure_width }

  while sieve.width < width {
    doubled = 2 * sieve.candidates.size
    if doubled > limits.candidates and is_limited(sieve.width + 1, doubled) { return false }
    sieve.widen()
  }

  true
}

fn is_limited(width: Width, candidates: Int) -> Bool {
  width > sure_width and candidates > sure_candidates
}
