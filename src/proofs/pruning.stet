// The counting argument that lets the search prune.
part of assembly

// How many subsets of that many equations have `least` members or more, where least is at most 2.
spec fn room(equation_count: Int, least: Int) -> Int {
  require equation_count >= 0

  (1 << equation_count) - Int(least >= 1) - if least >= 2 { equation_count } else { 0 }
}

// Any one equation parts the bits in two, and leaves the others to tell each half apart.
proof fn splits_at(equations: [Word], at: Int, bits: Word, least: Int) {
  require 0 <= at < equations.size
  claim tells_apart(equations, bits, least)
    == (tells_apart(equations.without(at), bits & equations[at], least - 1)
      and tells_apart(equations.without(at), bits & ~equations[at], least))

  word.halves(bits, equations[at])
  prove every p in 0..64 {
    equations.count(equation => has_bit(equation, p))
      == equations.without(at).count(equation => has_bit(equation, p))
        + Int(has_bit(equations[at], p))
  }

  prove every p in 0..64 {
    every q in 0..p {
      (any equation in equations { has_bit(equation, p) != has_bit(equation, q) })
        == (has_bit(equations[at], p) != has_bit(equations[at], q)
          or any equation in equations.without(at) { has_bit(equation, p) != has_bit(equation, q) })
    }
  }
}

proof fn needs_room(equations: [Word], bits: Word, least: Int) {
  require least <= 2, equations.size <= 8
  decreases equations.size
  claim if tells_apart(equations, bits, least) { bits.count_ones() <= room(equations.size, least) }

  if equations.size == 0 {
    word.at_most_one_bit(bits)
  } else {
    splits_at(equations, 0, bits, least)

    // The two halves' bits add up to the whole, and so does their room.
    word.halves(bits, equations[0])
    needs_room(equations.without(0), bits & equations[0], least - 1)
    needs_room(equations.without(0), bits & ~equations[0], least)
  }
}

// The same count, for all of a code's data bits, shows that a size without room can be skipped.
pub proof fn needs_a_possible_shape(code: Code) {
  claim code.shape().has_codes()

  spec data_bits = code.shape().data_bits
  code.is_valid()
  needs_room(code.equations, low_bits(data_bits), 2)
  prove low_bits(data_bits).count_ones() == data_bits
  prove every equation in code.equations { equation <= low_bits(data_bits) }
  pigeonhole_in_range(code.equations, equation => Int(equation), 1, Int(low_bits(data_bits)) + 1)
}
