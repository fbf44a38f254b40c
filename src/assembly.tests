import random
import ./helpers { all_labeled_codes, small_codes, small_shape, some_code }

const hamming_shape = Shape { data_bits: 4, check_bits: 3 }
const all_masks = List.filled_by(16, n => Word(n))

fn assemble_within(
  shape: Shape,
  candidates: [Word],
  max_codes: Size = 9999,
  steps: Size = 99_999,
) -> Assembly {
  var steps_left: Size = steps
  assemble(shape, candidates, max_codes, edit steps_left)
}

test "the 24 labeled Hamming codes of four data bits count as 4" {
  expect all_labeled_codes(hamming_shape).size == 24
  found = assemble_within(hamming_shape, all_masks)
  expect found.codes.size == 4 and found.ending == :complete
}

test "it finds each code that the candidates make, once" (dropped: u16) {
  candidates = all_masks.filter(mask => (dropped >> Int(mask)) & 1 == 0)
  expected = small_codes.filter(equations => equations.all(mask => candidates.has(mask)))
  found = assemble_within(small_shape, candidates)
  expect found.codes.map(code => code.equations) == expected.sorted()
  expect found.ending == :complete
}

test "a list that's cut short says so" {
  max_codes = each(0..6)
  found = assemble_within(hamming_shape, all_masks, max_codes)
  expect found.codes.size == min(max_codes, 4)
  expect found.ending == if max_codes < 4 { :more_codes } else { :complete }
}

test "a search that's even one step short isn't complete" {
  var steps_left: Size = 1000
  whole = assemble(hamming_shape, all_masks, 9, edit steps_left)
  needed = 1000 - steps_left
  expect assemble_within(hamming_shape, all_masks, steps: needed) == whole
  for steps in 0..needed {
    found = assemble_within(hamming_shape, all_masks, steps: steps)
    expect found.ending == :out_of_steps and found.codes == whole.codes[..found.codes.size]
  }
}

test "pruning loses no code, in any shape" (seed: u32) {
  var rng = random.new(seed)
  secret = some_code(edit rng)
  shape = secret.shape()

  // These are the rivals that a real search meets: XORs of real equations, and near misses.
  var masks = Set.of(secret.equations)
  for _ in 0..2 {
    pair = rng.sample(secret.equations, 2)
    masks.extend([pair[0] ^ pair[1], pair[0] ^ word.bit(rng.below(shape.data_bits))])
  }

  candidates = masks.keys().sorted()
  var expected = List<List<Word>>()
  for subset in 0..1 << candidates.size {
    if subset.count_ones() != shape.check_bits { continue }
    var equations = List<Word>()
    for i, mask in candidates {
      if (subset >> i) & 1 == 1 { equations.push(mask) }
    }

    code = Code(equations) catch _ { continue }
    if code.shape() == shape { expected.push(equations) }
  }

  found = assemble_within(shape, candidates)
  expect found.ending == :complete and found.codes.has(secret)
  expect found.codes.map(code => code.equations) == expected.sorted()
}
