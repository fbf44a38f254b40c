test "a suspect is tried with every pattern that exposes it, and no other" {
  suspect = Word(each(1..16))
  var rng = random.new(1), drawn = Set<Word>()
  for _ in 0..200 { drawn.add(pattern_exposing(suspect, 4, edit rng)) }
  for n in 0..32 {
    expect drawn.has(Word(n)) == (0 < n < 16 and not parity(suspect, Word(n)))
  }
}

test "a pattern has no promise if it exposes nothing, or leaves no bit to flip" {
  expect promise(0b0011, [0b0001, 0b0110], 4, 3) == 0
  expect promise(0b1111, [0b0011, 0b0110], 4, 3) == 0
  expect promise(0b0011, [0b0011, 0b0100], 4, 3) > promise(0b0011, [0b0011, 0b0110], 4, 3)
}
