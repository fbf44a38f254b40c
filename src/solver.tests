import random
import ./chip
import ./code { Shape }
import ./helpers { book_of, can_cause, random_reads, small_codes, small_shape }
import ./sifting { usual_limits }
import ./word { Word }

const ample_steps = 10_000_000

type Nibble = Int where 0 <= it < 16

// Leaves out the lines that a log refuses.
fn possible_reads(lines: [(Nibble, Nibble)]) -> List<(Word, Word)> {
  lines
    .map(((written, read)) => (Word(written), Word(read)))
    .filter(((written, read)) => (read & ~written).count_ones() <= 1)
}

fn verdict_for(survivors: Size, max_codes: CodeCount) -> Verdict {
  match survivors {
    0 => :no_code
    1 => :only_code
    count if count <= max_codes => :tied
    else => :more_codes
  }
}

// No code need have given these reads, so they meet every verdict that a search can have.
test "whatever the log, it agrees with trying every leak on every code" (
  lines: List<(Nibble, Nibble)>,
  max_codes: CodeCount,
  steps: u8?,
) {
  book = book_of(possible_reads(lines), small_shape.data_bits)
  max_steps: Size = if steps is some(few) { 4 * Int(few) } else { ample_steps }
  solution = solve(book, small_shape.check_bits, max_codes, max_steps, usual_limits)
  survivors = small_codes
    .map(equations => Code(equations))
    .filter(code => book.clues.all(clue => can_cause(code, clue)))

  expect solution.steps <= max_steps and survivors.starts_with(solution.codes)
  if solution.verdict is :out_of_steps {
    expect solve(book, small_shape.check_bits, max_codes, ample_steps, usual_limits).steps
      > max_steps
    return
  }

  expect solution.codes == survivors.first_items(min(max_codes, survivors.size))
  expect solution.verdict == verdict_for(survivors.size, max_codes)
}

test "with no check bits given, it finds the codes of each size in turn, on one budget" (
  lines: List<(Nibble, Nibble)>,
  max_codes: CodeCount,
  steps: u8?,
) {
  book = book_of(possible_reads(lines), 4)
  max_steps: Size = if steps is some(few) { 4 * Int(few) } else { ample_steps }
  solution = solve(book, none, max_codes, max_steps, usual_limits)
  by_size = [3, 4, 5, 6, 7, 8].map(count => solve(book, count, 99_999, ample_steps, usual_limits))
  survivors = by_size.flat_map(sized => sized.codes)
  all_steps = by_size.sum(sized => sized.steps)

  expect solution.steps <= max_steps and survivors.starts_with(solution.codes)
  if solution.verdict is :out_of_steps {
    expect all_steps > max_steps
    return
  }

  expect solution.codes == survivors.first_items(min(max_codes, survivors.size))
  expect solution.verdict == verdict_for(survivors.size, max_codes)
  expect solution.verdict is :more_codes or solution.steps == all_steps
}

test "a chip with a check bit to spare isn't mistaken for a smaller one" {
  secret = Code([0b0011, 0b1011, 0b1101, 0b1110])
  var rng = random.new(1)
  book = book_of(random_reads(secret, 3000, edit rng), 4)
  expect solve(book, 3, 4, ample_steps, usual_limits).verdict == :only_code

  solution = solve(book, none, 99_999, ample_steps, usual_limits)
  expect solution.verdict == :tied and solution.codes.has(secret)
}

test "a code isn't the only one until the steps have reached the last size" {
  book = book_of([(0xc, 0x1), (0xb, 0xd), (0x2, 0xa), (0x9, 0xa), (0x5, 0x3)], data_bits: 4)
  whole = solve(book, none, 4, ample_steps, usual_limits)
  expect whole.verdict == :only_code and solve(book, none, 4, whole.steps, usual_limits) == whole

  stopped = solve(book, none, 4, whole.steps - 1, usual_limits)
  expect stopped.verdict == :out_of_steps and stopped.codes == whole.codes
}

test "a size that has no code takes no steps" {
  book = Logbook(12)  // It needs 5 check bits.
  expect solve(book, none, 1, ample_steps, usual_limits)
    == Solution { ..solve(book, 5, 1, ample_steps, usual_limits), given_check_bits: none }
}

test "enough random patterns give away the code of a narrow chip" {
  (data_bits, check_bits) = each((4, 3), (8, 4), (16, 5), (24, 6))
  var rng = random.new(1)
  secret = chip.invent_code(Shape { data_bits, check_bits }, edit rng)
  book = book_of(random_reads(secret, 3000, edit rng), data_bits)
  solution = solve(book, check_bits, 4, ample_steps, usual_limits)
  expect solution.verdict == :only_code and solution.codes == [secret]
}
