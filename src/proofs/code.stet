// Ties the syndromes that a Code keeps to what `tells_apart` says of its equations.
part of code

proof fn syndromes_tell_apart(equations: [Word], syndromes: [Checks]) {
  require equations.size <= max_check_bits, syndromes.size <= word.max_bits
  require every position, syndrome in syndromes { syndrome == checks_of(equations, bit(position)) }
  claim tells_apart(equations, low_bits(syndromes.size), 2) == every p, syndrome in syndromes {
    syndrome.count_ones() >= 2 and not syndromes[..p].has(syndrome)
  }

  prove every p in 0..64 { has_bit(low_bits(syndromes.size), p) == (p < syndromes.size) }
  prove every p in 0..syndromes.size {
    syndromes[p].count_ones() == equations.count(equation => has_bit(equation, p))
  } by {
    syndrome_is_column(equations, p)
  }

  prove every p in 0..syndromes.size {
    every q in 0..p {
      (syndromes[p] != syndromes[q])
        == any equation in equations { has_bit(equation, p) != has_bit(equation, q) }
    }
  } by {
    syndromes_differ(equations, p, q)
  }
}

proof fn syndromes_differ(equations: [Word], p: Position, q: Position) {
  require equations.size <= max_check_bits
  claim (checks_of(equations, bit(p)) != checks_of(equations, bit(q)))
    == any equation in equations { has_bit(equation, p) != has_bit(equation, q) }

  syndrome_is_column(equations, p)
}

proof fn syndrome_is_column(equations: [Word], p: Position) {
  require equations.size <= max_check_bits
  claim every i in 0..8 {
    has_bit(checks_of(equations, bit(p)), i) == (i < equations.size and has_bit(equations[i], p))
  }

  claim checks_of(equations, bit(p)).count_ones()
    == equations.count(equation => has_bit(equation, p))

  prove every equation in equations { parity(equation, bit(p)) == has_bit(equation, p) } by {
    word.parity_of_one_bit(equation, p)
  }
}

proof fn tells_apart_in_any_order(a: [Word], b: [Word], bits: Word, least: Int) {
  require is_permutation(a, b)
  claim if tells_apart(a, bits, least) { tells_apart(b, bits, least) }

  permutation_has_same_items(a, b)
}

// The data cells hold the read, and the check cells that are left make the decoder blame none.
proof fn Code.leaves_alone(self, written: Word, read: Word, stored: Checks) {
  require read & ~written == 0, stored & ~@checks(written) == 0
  require not @syndromes.has(stored ^ @checks(read))
  claim @can_give(written, read)

  spec fault = Fault { data: written & ~read, checks: @checks(written) & ~stored }
  prove written & ~fault.data == read and @checks(written) & ~fault.checks == stored
}

proof fn Code.always_blames(self, written: Word, read: Word) {
  require every stored: Checks {
    if stored & ~@checks(written) == 0 { @syndromes.has(stored ^ @checks(read)) }
  }

  claim not @can_give(written, read)

  prove every fault: Fault { @read_back(written, fault) != read } by {
    spec stored = @checks(written) & ~fault.checks
    prove stored & ~@checks(written) == 0 by bits
    @blames_none(written, fault)
  }
}

// What the decoder gives out would be left alone, if it were read again with the same check cells.
proof fn Code.blames_none(self, written: Word, fault: Fault) {
  claim not @syndromes.has((@checks(written) & ~fault.checks) ^ @checks(@read_back(written, fault)))

  if @blamed_bit(written, fault) is not none { @correction_fits_checks(written, fault) }
}

// More equations never spoil a code.
pub proof fn Code.stays_a_code(self, equations: [Word]) {
  require equations.size <= 8, equations.all_distinct(equation => equation), not equations.has(0)
  require every equation in equations { equation.bit_width() <= @shape().data_bits }
  require every equation in @equations { equations.has(equation) }
  claim is_code(equations, @shape().data_bits)

  @is_valid()
  pigeonhole(@equations, equation => equation, equations)
  prove every p in 0..64 {
    @equations.count(equation => has_bit(equation, p))
      <= equations.count(equation => has_bit(equation, p))
  } by {
    counts_no_more(@equations, equations, p)
  }
}

proof fn counts_no_more(few: [Word], many: [Word], p: Position) {
  require few.all_distinct(equation => equation), every equation in few { many.has(equation) }
  claim few.count(equation => has_bit(equation, p)) <= many.count(equation => has_bit(equation, p))

  pigeonhole(
    few.filter(equation => has_bit(equation, p)),
    equation => equation,
    many.filter(equation => has_bit(equation, p)),
  )
}

// The last data bit is in two equations, so it's still there without one of them.
proof fn Code.has_same_data_bits(self, whole: Code, spare: Word) {
  require every equation in @equations { whole.equations.has(equation) }
  require every equation in whole.equations { equation == spare or @equations.has(equation) }
  claim @shape().data_bits == whole.shape().data_bits

  spec top = whole.shape().data_bits - 1
  whole.is_valid()
  counts_no_more(whole.equations, @equations + [spare], top)
  prove any equation in @equations { has_bit(equation, top) }
  prove every equation in @equations {
    if has_bit(equation, top) { equation.bit_width() > top }
  }
}

pub proof fn Code.can_take(self, extra: Word) {
  require @equations.size < 8, not @equations.has(extra)
  require extra != 0, extra.bit_width() <= @shape().data_bits
  claim any larger: Code {
    @is_part_of(larger) and is_permutation(larger.equations, @equations + [extra])
  }

  @stays_a_code(@equations + [extra])
  spec larger = Code(@equations + [extra])
  prove @is_part_of(larger)
}
