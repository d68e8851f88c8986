part of rewriting

// Whether two patterns match the same nodes, and capture the same values.
pub spec fn are_alike(one: [Move], other: [Move]) -> Bool {
  opaque

  every ancestry: Ancestry { are_alike_at(one, other, ancestry.levels) }
}

// Unlike a List that an `every` draws, this one has no limit on its size.
pub spec data Ancestry { levels: List<Level> }

pub spec fn are_alike_at(one: [Move], other: [Move], ancestry: [Level]) -> Bool {
  matches(one, ancestry) == matches(other, ancestry)
    and captures(one, ancestry) == captures(other, ancestry)
}

// For a test of a value, the position plays no part.
spec fn passes(test: Move, level: Level) -> Bool {
  opaque

  meaning.passes(test, meaning.tested_by(test, level), 1)
}

spec fn passes_all(tests: [Move], level: Level) -> Bool {
  every test in tests { passes(test, level) }
}

spec fn are_value_tests(tests: [Move]) -> Bool {
  tests.size > 0 and every test in tests { test is :value(_) }
}

spec fn are_alike_tests(one: [Move], other: [Move]) -> Bool {
  are_value_tests(one)
    and are_value_tests(other)
    and every level: Level { passes_all(one, level) == passes_all(other, level) }
}

// Whether what has been made of a pattern's first moves can go on to be whole steps.
spec fn begins_like(rewritten: [Move], moves: [Move], done: Int) -> Bool {
  if not 0 < done <= moves.size { return rewritten.is_empty() }

  rewritten.size > 0
    and rewritten[0] == moves[0]
    and (rewritten[rewritten.size - 1] is :any_depth) == (moves[done - 1] is :any_depth)
    and every at in 1..rewritten.size {
      if rewritten[at - 1] is :any_depth { goes_down(rewritten[at]) }
    }
}

pub proof fn alike_at(one: [Move], other: [Move], ancestry: [Level]) {
  require are_alike(one, other)
  claim are_alike_at(one, other, ancestry)
}

proof fn take_the_same_move_at(one: [Move], other: [Move], move: Move, ancestry: [Level]) {
  require are_alike(one, other)
  decreases ancestry.size
  claim are_alike_at(one + [move], other + [move], ancestry)

  prove (one + [move])[..one.size] == one and (other + [move])[..other.size] == other

  if ancestry.last() is some(level) {
    above = ancestry[..ancestry.size - 1]
    take_the_same_move_at(one, other, move, above)
  }
}

proof fn take_the_same_move(one: [Move], other: [Move], move: Move) {
  require are_alike(one, other)
  claim are_alike(one + [move], other + [move])

  prove every ancestry: Ancestry {
    are_alike_at(one + [move], other + [move], ancestry.levels)
  } by {
    take_the_same_move_at(one, other, move, ancestry.levels)
  }
}

proof fn tests_only_narrow(moves: [Move], tests: [Move], ancestry: [Level]) {
  require are_value_tests(tests)
  decreases tests.size
  claim matches(moves + tests, ancestry)
    == (matches(moves, ancestry) and ancestry.last() is some(level) and passes_all(tests, level))
  claim captures(moves + tests, ancestry) == captures(moves, ancestry)

  earlier = tests[..tests.size - 1]
  if tests.size > 1 { tests_only_narrow(moves, earlier, ancestry) }
}

proof fn take_alike_tests(one: [Move], other: [Move], tests: [Move], other_tests: [Move]) {
  require are_alike(one, other), are_alike_tests(tests, other_tests)
  claim are_alike(one + tests, other + other_tests)

  prove every ancestry: Ancestry {
    are_alike_at(one + tests, other + other_tests, ancestry.levels)
  } by {
    tests_only_narrow(one, tests, ancestry.levels)
    tests_only_narrow(other, other_tests, ancestry.levels)
  }
}

proof fn takes_a_gate(start: [Move], gate: Move, rest: [Move]) {
  require start.size > 0, start[start.size - 1] is not :any_depth, gate is :gate(_)
  decreases rest.size
  claim are_alike(start + rest, start + [gate] + rest)

  if rest.last() is some(last) {
    earlier = rest[..rest.size - 1]
    takes_a_gate(start, gate, earlier)
    take_the_same_move(start + earlier, start + [gate] + earlier, last)
  }
}
