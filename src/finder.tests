import ./chip { Chip, Percent }
import ./helpers { can_cause, small_codes, small_shape, some_code }

const ample = Budget { reads: 100_000, steps: 10_000_000, codes: 9999 }

// Also checks the finder's record against what really passed between it and the chip.
fn investigate(secret: Code, budget: Budget, seed: Int = 1, leak: Percent = 50) -> Finding {
  var memory = Chip(secret, leak, random.stream(seed, 1)), rng = random.stream(seed, 2)
  var reads = 0, seen = Set<Clue>()
  finding = find_code(secret.shape(), budget, edit rng, written => {
    read = memory.probe(written)
    reads += 1
    if read | written != written { seen.add(Clue { written, read }) }
    read
  })

  expect finding.sieve.clues == seen and finding.reads == reads
  expect reads <= budget.reads
    and finding.steps <= budget.steps
    and finding.codes.size <= budget.codes
  finding
}

test "it recovers the code of each usual word size" {
  (data_bits, check_bits) =
    each((4, 3), (8, 4), (11, 4), (16, 5), (32, 6), (57, 6), (64, 7), (64, 8))
  var rng = random.new(1)
  secret = chip.invent_code(Shape { data_bits, check_bits }, edit rng)
  finding = investigate(secret, ample)
  expect finding.verdict == :only_code and finding.codes == [secret]
}

test "whatever the budget, it agrees with trying every leak on every code" (
  seed: u32,
  reads: u8,
  steps: u8?,
  all_codes: Bool,
) {
  var rng = random.new(seed)
  secret = chip.invent_code(small_shape, edit rng)
  budget = Budget {
    reads,
    steps: if steps is some(few) { 4 * Int(few) } else { ample.steps },
    codes: if all_codes { ample.codes } else { 1 + rng.below(3) },
  }

  finding = investigate(secret, budget, seed)
  survivors = small_codes
    .map(equations => Code(equations))
    .filter(code => finding.sieve.clues.all(clue => can_cause(code, clue)))

  expect survivors.has(secret)
  for code in finding.codes {
    expect survivors.has(code) and finding.codes.count(other => other == code) == 1
  }

  match finding.verdict {
    :only_code => expect survivors == [secret] and finding.codes == [secret]
    :tied => expect finding.codes.size == survivors.size >= 2 and finding.reads == reads
    :out_of_reads => expect finding.reads == reads
    :out_of_steps => expect steps is not none
  }

  if steps is none {
    expect finding.codes.size == min(survivors.size, budget.codes)
    expect (finding.verdict is :only_code) == (survivors.size == 1)
    expect (finding.verdict is :tied) == (2 <= survivors.size <= budget.codes)
  }
}

test "the real equations survive, in any shape and at any rate of leaks" (
  seed: u32,
  leak: Percent,
) {
  set_time_limit(120s)
  var rng = random.new(seed)
  secret = some_code(edit rng)
  finding =
    investigate(secret, Budget { reads: rng.below(600), steps: 20_000, codes: 3 }, seed, leak)
  in_reach = word.low_bits(finding.sieve.width)
  expect secret.equations.all(equation => finding.sieve.candidates.has(equation & in_reach))
  for code in finding.codes {
    expect finding.sieve.clues.all(clue => clue.is_explained_by(code))
  }

  if finding.verdict is :only_code { expect finding.codes == [secret] }
}

test "one read or one step short of an answer, it doesn't call a code the only one" {
  var rng = random.new(each(0..5))
  secret = chip.invent_code(Shape { data_bits: 16, check_bits: 5 }, edit rng)
  whole = investigate(secret, ample)
  exact = Budget { ..ample, reads: whole.reads, steps: whole.steps }
  expect investigate(secret, exact).verdict == :only_code
  expect investigate(secret, Budget { ..exact, steps: whole.steps - 1 }).verdict == :out_of_steps
  expect investigate(secret, Budget { ..ample, reads: whole.reads - 1 }).verdict is :tied
    | :out_of_reads
}

test "another step only loses a code if a wrong correction rules it out" (seed: u32) {
  var rng = random.new(seed)
  secret = some_code(edit rng, max_data_bits: 5, max_check_bits: 4)
  budget = Budget { ..ample, reads: rng.below(40), codes: 1 + rng.below(4) }
  var shown = List<Code>()
  for steps in 0..=investigate(secret, budget, seed).steps {
    finding = investigate(secret, Budget { ..budget, steps }, seed)
    standing = shown.filter(code => finding.sieve.clues.all(clue => can_cause(code, clue)))
    expect finding.codes.first_items(standing.size) == standing
    shown = finding.codes
  }
}

test "a chip that never leaks, or always does, gives nothing away" {
  finding =
    investigate(Code([0b1011, 0b1101, 0b1110]), Budget { ..ample, reads: 200 }, leak: each(0, 100))
  expect finding.sieve.clues.is_empty() and finding.verdict == :tied and finding.codes.size == 4
}
