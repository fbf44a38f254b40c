import random
import ./helpers { all_faults, some_code }

test "only a flipped uncharged bit is a clue" {
  expect observe(0b0110, 0b0110) is none
  expect observe(0b0110, 0b0010) is none
  expect observe(0b0110, 0b0011) is some(clue) and clue.flipped_bit() == 0 and clue.width() == 3
  expect observe(1, 1 << 63) is some(top) and top.flipped_bit() == 63 and top.width() == 64
}

test "a code explains exactly the wrong corrections that some leak makes it give" (seed: u32) {
  var rng = random.new(seed)
  code = some_code(edit rng, max_data_bits: 7, max_check_bits: 6)
  all_bits = word.low_bits(code.shape().data_bits)
  written = rng.next() & all_bits
  possible = Set.of(all_faults(code, written).map(fault => code.read_back(written, fault)))
  for read in 0..=all_bits {
    if (read & ~written).count_ones() != 1 { continue }
    expect Clue { written, read }.is_explained_by(code) == possible.has(read)
  }
}

test "the essential clues of each width allow the same masks as all of them" (
  reads: List<(Bool, u8, u8)>,
) {
  // Two words are written, and each has four bits that can be flipped.
  clues = reads
    .map(((is_low, kept, choice)) => {
      written: Word = if is_low { 0x0f } else { 0x3c }
      flipped = (if is_low { [4, 5, 6, 7] } else { [0, 1, 6, 7] })[Int(choice) % 4]
      Clue { written, read: (written & Word(kept)) | bit(flipped) }
    })
    .sorted_by(clue => clue.width())
  fewer = essential(clues)
  expect fewer.size <= 2 * 7

  for width in 5..=8 {
    for mask in Word(0)..bit(width) {
      expect fewer.all(clue => clue.width() > width or clue.allows(mask))
        == clues.all(clue => clue.width() > width or clue.allows(mask))
    }
  }
}
