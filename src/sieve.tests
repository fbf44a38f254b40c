type Step = widen | add(written: u8, kept: u8, flipped: SmallPosition)
type SmallPosition = Int where 0 <= it < 8

test "the candidates are all the masks that the clues allow, in any order of steps" (
  steps: List<Step>,
) {
  var sieve = Sieve(), clues = List<Clue>()
  for step in steps + List.filled(8, Step.widen) {
    match step {
      :widen => if sieve.width < 8 { sieve.widen() }
      :add(written, kept, flipped) => {
        clue = Clue { written: written & ~bit(flipped), read: Word(written & kept) | bit(flipped) }
        sieve.add(clue)
        clues.push(clue)
      }
    }

    in_reach = clues.filter(clue => max(clue.written, clue.read) < bit(sieve.width))
    masks = List.filled_by(1 << sieve.width, n => Word(n))
    expect sieve.candidates == masks.filter(mask => in_reach.all(clue => clue.allows(mask)))
  }
}

test "a clue waits until the sieve reaches its highest bit" {
  var sieve = Sieve()
  sieve.add(Clue { written: 0b01, read: 0b10 })
  sieve.widen()
  expect sieve.candidates == [0b0, 0b1]
  sieve.widen()
  expect sieve.candidates == [0b00, 0b01, 0b11]
}
