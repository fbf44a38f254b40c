// How the codes of a shape are shared out among the branches of the search.
part of assembly

proof fn root_has_every_code(
  code: Code,
  shape: Shape,
  candidates: [Word],
  pool: [Word],
  everything: Group,
) {
  require every mask in candidates { mask.bit_width() <= shape.data_bits }
  require every mask: Word { pool.has(mask) == (mask != 0 and candidates.has(mask)) }
  require everything.members == low_bits(shape.data_bits), everything.equation_count == 0
  claim is_below(code, shape.check_bits, [], pool, [everything])
    == (code.shape() == shape and is_made_of(code, candidates))

  code.is_valid()
  if is_below(code, shape.check_bits, [], pool, [everything]) {
    top = shape.data_bits - 1
    prove has_bit(everything.members, top)
    prove code.equations.count(equation => has_bit(equation, top)) >= 2
    prove any equation in code.equations { has_bit(equation, top) }
    prove every equation in code.equations {
      if has_bit(equation, top) { equation.bit_width() > top }
    }

    prove code.shape() == shape
  }
}

proof fn leaf_has_one_code(found: Code, chosen: [Word], pool: [Word], groups: [Group]) {
  require is_rising(chosen), is_permutation(found.equations, chosen), resolves([], groups)
  claim every code: Code {
    is_below(code, chosen.size, chosen, pool, groups) == (code == found)
  } by {
    permutation_sorted(found.equations, chosen, (x, y) => x < y)
  }
}

// The branch for pool[i] has just the codes whose next equation is that one.
proof fn branches(
  code: Code,
  check_bits: Int,
  chosen: [Word],
  pool: [Word],
  groups: [Group],
  i: Int,
  parts: [Group],
) {
  require is_rising(pool), 0 <= i < pool.size, chosen.size < check_bits
  require every rest: List<Word> { resolves(rest, parts) == resolves([pool[i]] + rest, groups) }
  claim is_below(code, check_bits, chosen + [pool[i]], pool[i + 1..], parts)
    == (is_below(code, check_bits, chosen, pool, groups) and code.equations[chosen.size] == pool[i])
}

// The first of some equations has to leave enough of the pool for the others.
proof fn starts_early(equations: [Word], pool: [Word]) {
  require equations.size > 0, is_rising(equations), is_rising(pool)
  require every equation in equations { pool.has(equation) }
  claim equations.size <= pool.size and pool[..pool.size - equations.size + 1].has(equations[0])

  if pool.find(equations[0]) is some(at) { pigeonhole(equations, equation => equation, pool[at..]) }
}

proof fn still_rising(chosen: [Word], pool: [Word], i: Int) {
  require is_rising(chosen + pool), 0 <= i < pool.size
  claim is_rising(chosen + [pool[i]] + pool[i + 1..])
}
