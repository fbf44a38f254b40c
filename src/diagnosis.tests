import random
import ./helpers { all_faults, some_code }

test "it lists the same faults as trying every leak, smallest first" (seed: u32) {
  var rng = random.new(seed)
  code = some_code(edit rng, max_data_bits: 5)
  all_bits = word.low_bits(code.shape().data_bits)
  written = rng.next() & all_bits
  possible = all_faults(code, written)
  for read in 0..=all_bits {
    expected = possible.filter(fault => code.read_back(written, fault) == read)
    expect raw_faults(code, Failure { written, read })
      == expected.sorted_by(fault => fault.cell_count())
  }
}

test "a flipped data bit can be the fault of check cells alone" {
  expect raw_faults(Code([0b1011, 0b1101, 0b1110]), Failure { written: 0b1000, read: 0b1001 })
    == [Fault { data: 0, checks: 0b011 }]
}

test "no leak can flip two uncharged bits" {
  expect raw_faults(Code([0b1011, 0b1101, 0b1110]), Failure { written: 0b1000, read: 0b1011 })
    .is_empty()
}
