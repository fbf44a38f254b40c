import random
import ./helpers { all_faults, all_labeled_codes, some_code }

const hamming: List<Word> = [0b1011, 0b1101, 0b1110]

test "relabeling the check bits gives the same code" {
  var relabeled = copy hamming
  relabeled.swap(0, each(0..3))
  relabeled.swap(1, each(1..3))
  expect Code(relabeled) == Code(hamming)
}

test "relabeling the data bits gives another code" {
  expect Code([0b0111, 0b1101, 0b1110]) != Code(hamming)
}

test "equations that can't correct every bad bit are refused" {
  expect Code([]) fails :equation_count
  expect Code([1, 2, 3, 4, 5, 6, 7, 8, 9]) fails :equation_count
  expect Code(hamming + [0]) fails :wasted_check_bit
  expect Code(hamming + [0b1011]) fails :wasted_check_bit
  expect Code([0b1011, 0b0101, 0b0110]) fails :unprotected_bit
  expect Code([0b1001, 0b1010, 0b0011]) fails :unprotected_bit
  expect Code([0b011, 0b111, 0b100]) fails :confusable_bits
}

test "it accepts the same equations as giving each data bit every syndrome in turn" {
  shape = Shape { data_bits: each(2..=4), check_bits: 3 }
  expected = Set.of(all_labeled_codes(shape))
  masks = word.low_bits(shape.data_bits)
  for n in 0..1 << (3 * shape.data_bits) {
    equations = List.filled_by(3, i => (Word(n) >> (i * shape.data_bits)) & masks)
    is_accepted = (Code(equations).shape() == shape) catch _ { false }
    expect is_accepted == expected.has(equations)
  }
}

test "two leaks can make the decoder flip an uncharged bit" {
  code = Code(hamming)
  expect code.shape() == Shape { data_bits: 4, check_bits: 3 }
  expect code.checks(0b1000) == 0b111
  expect code.read_back(0b1000, Fault { data: 0b1000, checks: 0 }) == 0b1000
  expect code.read_back(0b1000, Fault { data: 0, checks: 0b011 }) == 0b1001
  expect code.read_back(0b1000, Fault { data: 0b1000, checks: 0b001 }) == 0b0100
}

test "an uncharged cell can't leak" {
  code = Code(hamming)
  expect code.can_leak(0b0001, Fault { data: 0b0001, checks: 0b011 })
  expect not code.can_leak(0b0001, Fault { data: 0b0010, checks: 0 })
  expect not code.can_leak(0b0001, Fault { data: 0, checks: 0b100 })
}

test "a shape needs enough check bits, and not more than there are equations" {
  expect Shape { data_bits: 57, check_bits: 6 }.has_codes()
  expect not Shape { data_bits: 58, check_bits: 6 }.has_codes()
  expect Shape { data_bits: 3, check_bits: 7 }.has_codes()
  expect not Shape { data_bits: 3, check_bits: 8 }.has_codes()
}

test "a check bit is spare if the others make a code" {
  expect not Code(hamming).has_spare_check_bit()
  expect Code(hamming + [each(0b0001, 0b1100, 0b1111)]).has_spare_check_bit()
  expect not Code([0b0001, 0b0110, 0b1011, 0b1100]).has_spare_check_bit()
}

test "a code can lose the same 1s as trying every leak shows" (seed: u32) {
  var rng = random.new(seed)
  code = some_code(edit rng, max_data_bits: 7, max_check_bits: 5)
  written = rng.next() & word.low_bits(code.shape().data_bits)
  possible = Set.of(all_faults(code, written).map(fault => code.read_back(written, fault)))
  for read in 0..=written {
    if read | written == written { expect code.can_lose(written, read) == possible.has(read) }
  }
}
