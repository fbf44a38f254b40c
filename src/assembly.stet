// Puts candidate equations together into codes, by a depth-first search.
//
// It picks equations in the order of the candidates, so it meets each set of them once, and never a
// second time with the check bits relabeled.
part proofs/pruning, proofs/search

import ./code { CheckBits, Code, Shape, tells_apart }
import ./word { Word, is_rising, low_bits }

// Only :complete means that the candidates make no other code.
pub type Ending = complete | more_codes | out_of_steps
pub data Assembly { codes: List<Code>, ending: Ending }

// Data bits that the equations so far don't tell apart, and how many of those they're in.
data Group { members: Word, equation_count: Size }

type EquationsLeft = Int where 0 <= it < code.max_check_bits

type Search {
  check_bits: CheckBits,
  max_codes: Int,
  steps_left: Size,
  chosen: List<Word> = [],
  codes: List<Code> = [],
}
  claim @codes.size <= @max_codes and @codes.all_distinct(code => code)

// Each time that a candidate is tried for a check bit takes a step.
pub fn assemble(
  shape: Shape,
  candidates: [Word],
  max_codes: Int,
  edit steps_left: Size,
) -> Assembly {
  proved require is_rising(candidates), max_codes >= 0
  proved require every mask in candidates { mask.bit_width() <= shape.data_bits }
  claim every code in result.codes { code.shape() == shape and is_made_of(code, candidates) }
  claim result.codes.all_distinct(code => code)
  claim if result.ending is :complete {
    every code: Code {
      if code.shape() == shape and is_made_of(code, candidates) { result.codes.has(code) }
    }
  }

  claim result.codes.size <= max_codes and steps_left <= old steps_left
  claim if result.ending is :more_codes { result.codes.size == max_codes }
  claim if result.ending is :more_codes {
    any code: Code {
      code.shape() == shape and is_made_of(code, candidates) and not result.codes.has(code)
    }
  }

  var search = Search { check_bits: shape.check_bits, max_codes, steps_left }
  everything = Group { members: low_bits(shape.data_bits), equation_count: 0 }
  pool = candidates.filter(mask => mask != 0)
  prove every code: Code {
    is_below(code, shape.check_bits, [], pool, [everything])
      == (code.shape() == shape and is_made_of(code, candidates))
  } by {
    root_has_every_code(code, shape, candidates, pool, everything)
  }

  ending = search.extend(pool, [everything])
  steps_left = search.steps_left
  Assembly { codes: search.codes, ending }
}

pub spec fn is_made_of(code: Code, masks: [Word]) -> Bool {
  every equation in code.equations { masks.has(equation) }
}

// The code is in this branch of the search: it starts with the chosen equations, and the rest come
// from the pool and resolve the groups.
spec fn is_below(
  code: Code,
  check_bits: Int,
  chosen: [Word],
  pool: [Word],
  groups: [Group],
) -> Bool {
  code.equations.size == check_bits
    and chosen.is_prefix_of(code.equations)
    and (every equation in code.equations[chosen.size..] { pool.has(equation) })
    and resolves(code.equations[chosen.size..], groups)
}

// Finds each way to finish the chosen equations with others from the pool.
fn Search.extend(edit self, pool: [Word], groups: [Group]) -> Ending {
  proved require is_rising(@chosen + pool), @chosen.size <= @check_bits
  proved require if @chosen.size == @check_bits { resolves([], groups) }
  proved require every code in @codes { not @chosen.is_prefix_of(code.equations) }
  claim @chosen == old @chosen and @max_codes == old @max_codes and @check_bits == old @check_bits
  claim @steps_left <= old @steps_left
  claim (old @codes).is_prefix_of(@codes)
  claim every code in @codes {
    (old @codes).has(code) or is_below(code, @check_bits, @chosen, pool, groups)
  }

  claim if result is :complete {
    every code: Code {
      if is_below(code, @check_bits, @chosen, pool, groups) { @codes.has(code) }
    }
  }

  claim if result is :more_codes { @codes.size == @max_codes }
  claim if result is :more_codes {
    any code: Code {
      is_below(code, @check_bits, @chosen, pool, groups) and not @codes.has(code)
    }
  }

  needed = @check_bits - @chosen.size
  if needed == 0 {
    found = Code(@chosen) catch _ { panic("equations that leave no group make a code") }
    proof leaf_has_one_code(found, @chosen, pool, groups)
    if @codes.size == @max_codes { return :more_codes }
    @codes.push(found)
    return :complete
  }

  if pool.size > @steps_left { return :out_of_steps }
  @steps_left -= pool.size

  // The order of a code's equations doesn't matter, so one that can't come next can't come later.
  viable = pool.filter(equation => groups.all(group => group.can_split(equation, needed - 1)))
  spec chosen = @chosen
  prove is_rising(chosen + viable)

  // Pruning lost no code.
  prove every code: Code {
    is_below(code, @check_bits, chosen, pool, groups)
      == is_below(code, @check_bits, chosen, viable, groups)
  } by {
    if is_below(code, @check_bits, chosen, pool, groups) {
      prove every equation in code.equations[chosen.size..] { viable.has(equation) }
    }
  }

  for i in 0..viable.size - needed + 1 {
    invariant @chosen == chosen and @max_codes == old @max_codes and @check_bits == old @check_bits
    invariant @steps_left <= old @steps_left and (old @codes).is_prefix_of(@codes)
    invariant every code in @codes {
      (old @codes).has(code)
        or (is_below(code, @check_bits, chosen, viable, groups)
          and viable[..i].has(code.equations[chosen.size]))
    }

    invariant every code: Code {
      if is_below(code, @check_bits, chosen, viable, groups)
          and viable[..i].has(code.equations[chosen.size]) {
        @codes.has(code)
      }
    }

    parts = split_all(groups, viable[i])
    prove every code: Code {
      is_below(code, @check_bits, chosen + [viable[i]], viable[i + 1..], parts)
        == (is_below(code, @check_bits, chosen, viable, groups)
          and code.equations[chosen.size] == viable[i])
    } by {
      branches(code, @check_bits, chosen, viable, groups, i, parts)
    }

    proof still_rising(chosen, viable, i)
    @chosen.push(viable[i])
    ending = @extend(viable[i + 1..], parts)
    _ = @chosen.pop()
    if ending is not :complete { return ending }
  }

  // No code starts with one of the last equations, which the loop left out.
  prove every code: Code {
    if is_below(code, @check_bits, chosen, viable, groups) {
      needed <= viable.size and viable[..viable.size - needed + 1].has(code.equations[chosen.size])
    }
  } by {
    starts_early(code.equations[chosen.size..], viable)
  }

  :complete
}

// With these further equations, each bit of each group is in two or more, and is told from the
// rest.
spec fn resolves(equations: [Word], groups: [Group]) -> Bool {
  every group in groups {
    tells_apart(equations, group.members, 2 - group.equation_count)
  }
}

// Leaves out the bits that need nothing more: those that are alone, and in two equations.
fn split_all(groups: [Group], equation: Word) -> List<Group> {
  claim every rest: List<Word> {
    resolves(rest, result) == resolves([equation] + rest, groups)
  }

  var parts = List<Group>()
  for at, group in groups {
    invariant every rest: List<Word> {
      resolves(rest, parts) == resolves([equation] + rest, groups[..at])
    }

    prove every rest: List<Word> {
      tells_apart([equation] + rest, group.members, 2 - group.equation_count)
        == (tells_apart(rest, group.members & equation, 1 - group.equation_count)
          and tells_apart(rest, group.members & ~equation, 2 - group.equation_count))
    } by {
      splits_at([equation] + rest, 0, group.members, 2 - group.equation_count)
    }

    for part in group.split(equation) {
      if not part.has_room(0) { parts.push(part) }
    }
  }

  parts
}

fn Group.split(self, equation: Word) -> [Group; 2] {
  [
    Group { members: @members & equation, equation_count: @equation_count + 1 },
    Group { members: @members & ~equation, equation_count: @equation_count },
  ]
}

fn Group.can_split(self, equation: Word, equations_left: EquationsLeft) -> Bool {
  // Pruning is safe: an equation is never refused if some others could resolve the group with it.
  claim every equations: List<Word> {
    if equations.size == equations_left + 1
        and equations.has(equation)
        and resolves(equations, [self]) {
      result
    }
  } by {
    if equations.find(equation) is some(at) {
      splits_at(equations, at, @members, 2 - @equation_count)
      needs_room(equations.without(at), @members & equation, 1 - @equation_count)
      needs_room(equations.without(at), @members & ~equation, 2 - @equation_count)
    }
  }

  // The last equation is only accepted if it leaves nothing to do.
  claim if result and equations_left == 0 { resolves([equation], [self]) } by {
    splits_at([equation], 0, @members, 2 - @equation_count)
  }

  @split(equation).all(part => part.has_room(equations_left))
}

// Each member needs its own subset of the equations that are left, and one that's large enough to
// put it in two equations in all.
fn Group.has_room(self, equations_left: EquationsLeft) -> Bool {
  claim result == (@members.count_ones() <= room(equations_left, 2 - @equation_count))
  claim if result and equations_left == 0 {
    every equations: List<Word> { tells_apart(equations, @members, 2 - @equation_count) }
  } by {
    word.at_most_one_bit(@members)
  }

  too_small = match @equation_count {
    0 => 1 + equations_left
    1 => 1
    else => 0
  }

  @members.count_ones() <= (1 << equations_left) - too_small
}
