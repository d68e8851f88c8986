part of proved

// Whether a stack has what the open nodes' full ancestries give. In all of these, `modes` has the
// name of each of the automaton's modes.
spec fn follows(
  stack: Stack,
  automaton: Automaton,
  rules: [PlainRule],
  modes: [Text],
  walk: Walk,
) -> Bool {
  opaque

  stack.frames.size - 1 + stack.skipped == walk.ancestry.size
    and (every at in 0..stack.frames.size {
      is_plan_for(stack.plans[at], automaton, rules, modes, walk.ancestry[..at])
    })
    and (every at in 0..stack.frames.size {
      stack.plans[at].next.active.is_empty()
        or has_counts(
          stack.kept.counts,
          automaton,
          stack.plans[at].next.mode,
          walk.ancestry[..at],
          children_of(walk, at),
        )
    })
}

spec fn is_plan_for(
  plan: Plan,
  automaton: Automaton,
  rules: [PlainRule],
  modes: [Text],
  ancestry: [Level],
) -> Bool {
  opaque

  is_rule(plan.winner?.rule, meaning.winner(rules, ancestry))
    and if plan.next.active.is_empty() {
      is_dead_end(automaton, rules, modes, ancestry)
    } else {
      plan.next.mode < modes.size
        and meaning.mode_below(rules, ancestry) == modes[plan.next.mode]
        and has_states(plan.next, automaton, ancestry)
    }
}

spec fn is_rule(rule: RuleId?, expected: Int?) -> Bool {
  if rule is some(id) { expected is some(at) and at == id } else { expected is none }
}

spec fn reaches(automaton: Automaton, state: Int, ancestry: [Level]) -> Bool {
  0 <= state < automaton.edges.size and matches(automaton.edges[state].path, ancestry)
}

spec fn has_states(context: Context, automaton: Automaton, ancestry: [Level]) -> Bool {
  every state in 0..automaton.states.size {
    not automaton.serves(state, context.mode)
      or if is_active(context.active, state) {
        reaches(automaton, state, ancestry)
      } else {
        not (automaton.states[state].has_child_moves() and reaches(automaton, state, ancestry))
      }
  }
}

// The children so far of the open node at this depth, with any that's open, which has no value yet.
spec fn children_of(walk: Walk, depth: Int) -> [Sibling] {
  level = walk.ancestry.get(depth) else return walk.closed_children
  with_its_siblings(level)
}

spec fn with_its_siblings(level: Level) -> [Sibling] {
  level.earlier_siblings + [Sibling { node: level.node, value: none }]
}

spec fn is_counting(automaton: Automaton, state: StateId, mode: ModeId) -> Bool {
  Int(state) < automaton.states.size
    and automaton.serves(Int(state), mode)
    and Int(state) < automaton.edges.size
    and automaton.states[state].counts_siblings
    and not automaton.states[state].is_inherited
}

spec fn has_counts(
  counts: Counts,
  automaton: Automaton,
  mode: ModeId,
  ancestry: [Level],
  children: [Sibling],
) -> Bool {
  every state: StateId {
    if is_counting(automaton, state, mode) {
      counts.reached(state, ancestry.size + 1)
        == count_matches(automaton.edges[Int(state)].path, ancestry, children)
    }
  }
}

// Whether no rule of the children's mode has a move to a child from a state that the node reaches.
spec fn is_dead_end(
  automaton: Automaton,
  rules: [PlainRule],
  modes: [Text],
  ancestry: [Level],
) -> Bool {
  opaque

  mode = meaning.mode_below(rules, ancestry) else return true
  every rule: RuleId {
    if rule < automaton.modes.size and modes.get(automaton.modes[rule]) == mode {
      is_stuck(automaton, rule, ancestry)
    }
  }
}

spec fn is_stuck(automaton: Automaton, rule: RuleId, ancestry: [Level]) -> Bool {
  every state: StateId {
    if automaton.routes.has((state, rule))
        and Int(state) < automaton.edges.size
        and goes_down(automaton.edges[Int(state)].move) {
      not reaches(automaton, Int(automaton.edges[Int(state)].source), ancestry)
    }
  }
}

// Whether a parent's context, a name's number and a sight are those of a node.
spec fn describe(
  automaton: Automaton,
  parent: Context,
  name: Number,
  sight: Sight,
  above: [Level],
  level: Level,
) -> Bool {
  has_states(parent, automaton, above)
    and dictionary.is_number_of(name, level.node.name, automaton.names.texts)
    and sight.attributes == level.node.attributes
    and sight.depth == above.size + 1
    and has_values(sight.siblings, automaton, parent, sight.depth, level.earlier_siblings)
    and every state: StateId {
      if is_counting(automaton, state, parent.mode) {
        sight.position(Int(state))
          == count_matches(automaton.edges[Int(state)].path, above, level.earlier_siblings) + 1
      }
    }
}

spec fn hits_as_it_matches(
  automaton: Automaton,
  parent: Context,
  name: Number,
  sight: Sight,
  above: [Level],
  level: Level,
  state: Int,
) -> Bool {
  0 <= state < automaton.states.size
    and if automaton.serves(state, parent.mode) {
      reaches(automaton, state, above + [level])
        == (hits(automaton, parent.active, name, sight, state)
          or (automaton.states[state].is_inherited and reaches(automaton, state, above)))
    }
}

proof fn hits_what_matches(
  automaton: Automaton,
  parent: Context,
  name: Number,
  sight: Sight,
  above: [Level],
  level: Level,
  state: Int,
) {
  require automaton.is_valid(),
    describe(automaton, parent, name, sight, above, level),
    0 <= state < automaton.states.size
  decreases state
  claim hits_as_it_matches(automaton, parent, name, sight, above, level, state)

  if state > 0 {
    hits_what_matches(
      automaton,
      parent,
      name,
      sight,
      above,
      level,
      Int(automaton.edges[state].source),
    )

    edge = automaton.edges[state]
    if edge.move is :value(test) and hits(automaton, parent.active, name, sight, Int(edge.source)) {
      finds_the_value(
        automaton, parent, name, sight, sight.siblings, sight.depth, level, state, test.subject,
      )
    }
  }
}

proof fn has_the_winner(
  automaton: Automaton,
  rules: [PlainRule],
  modes: [Text],
  parent: Context,
  name: Number,
  sight: Sight,
  above: [Level],
  level: Level,
  plan: Plan,
) {
  require automaton.has_edges(),
    automaton.has_routes(),
    automaton.has_lasting(),
    automaton.has_ends(),
    automaton.ends.size == automaton.rules.size,
    automaton.stands_for(rules, modes)
  require parent.mode < modes.size, meaning.mode_below(rules, above) == modes[parent.mode]
  require every state in 0..automaton.states.size {
    hits_as_it_matches(automaton, parent, name, sight, above, level, state)
  }

  require plan.has_right_winner(automaton, parent, name, sight)

  spec ancestry = above + [level]
  claim is_rule(plan.winner?.rule, meaning.winner(rules, ancestry))
  claim match planner.mode_after(automaton, parent.mode, plan.winner?.rule) {
    some(next) => next < modes.size and meaning.mode_below(rules, ancestry) == modes[next]
    none => meaning.mode_below(rules, ancestry) is none
  }

  mode = modes[parent.mode]
  prove every rule, end in automaton.ends { automaton.serves(Int(end), automaton.modes[rule]) } by {
    serves_its_rules(automaton, end, RuleId(rule))
  }

  prove every at, rule in rules {
    matches(rule.moves, ancestry) == matches(automaton.pattern_of(at), ancestry)
  }

  if plan.winner is some(found) { is_the_only_best(rules, found.rule, mode, above, level) }
}

proof fn is_the_only_best(rules: [PlainRule], rule: Int, mode: Text, above: [Level], level: Level) {
  require meaning.mode_below(rules, above) == mode,
    meaning.is_best(rules, rule, mode, above + [level])
  claim meaning.winner(rules, above + [level]) == rule
}

proof fn has_no_best(rules: [PlainRule], above: [Level], level: Level) {
  require if meaning.mode_below(rules, above) is some(mode) {
    every rule in rules { not meaning.applies(rule, mode, above + [level]) }
  }

  claim meaning.winner(rules, above + [level]) is none
  claim meaning.mode_below(rules, above + [level]) == meaning.mode_below(rules, above)
}

proof fn has_the_plan(
  automaton: Automaton,
  rules: [PlainRule],
  modes: [Text],
  parent: Plan,
  name: Number,
  sight: Sight,
  above: [Level],
  level: Level,
  plan: Plan,
) {
  require automaton.is_valid(), automaton.stands_for(rules, modes)
  require is_plan_for(parent, automaton, rules, modes, above), not parent.next.active.is_empty()
  require describe(automaton, parent.next, name, sight, above, level),
    plan.is_right_for(automaton, parent.next, name, sight)

  spec ancestry = above + [level]
  claim is_plan_for(plan, automaton, rules, modes, ancestry)
  claim every state: StateId {
    if is_counting(automaton, state, parent.next.mode) {
      plan.counted.count_of(state) == Int(reaches(automaton, Int(state), ancestry))
    }
  }

  prove every state in 0..automaton.states.size {
    hits_as_it_matches(automaton, parent.next, name, sight, above, level, state)
  } by {
    hits_what_matches(automaton, parent.next, name, sight, above, level, state)
  }

  has_the_winner(automaton, rules, modes, parent.next, name, sight, above, level, plan)
  if planner.mode_after(automaton, parent.next.mode, plan.winner?.rule) is some(mode) {
    prove mode == parent.next.mode or automaton.gates.switching.has(parent.next.mode)
    if plan.next.active.is_empty() { finds_a_dead_end(automaton, rules, modes, ancestry, mode) }
  }
}

spec fn has_no_way_down(automaton: Automaton, mode: ModeId, ancestry: [Level]) -> Bool {
  every state: StateId {
    if Int(state) < automaton.states.size
        and automaton.states[state].has_child_moves()
        and automaton.serves(Int(state), mode)
        and reaches(automaton, Int(state), ancestry) {
      not automaton.modes_below.has((state, mode))
    }
  }
}

proof fn finds_a_dead_end(
  automaton: Automaton,
  rules: [PlainRule],
  modes: [Text],
  ancestry: [Level],
  mode: ModeId,
) {
  require automaton.has_edges(), automaton.has_routes(), automaton.has_lasting()
  require dictionary.are_distinct(modes)
  require mode < modes.size,
    meaning.mode_below(rules, ancestry) == modes[mode],
    has_no_way_down(automaton, mode, ancestry)
  claim is_dead_end(automaton, rules, modes, ancestry)

  prove every rule: RuleId {
    every state: StateId {
      if automaton.routes.has((state, rule)) {
        automaton.serves(Int(automaton.edges[Int(state)].source), automaton.modes[rule])
      }
    }
  } by {
    serves_its_rules(automaton, state, rule)
  }
}

proof fn stuck_rule_misses(
  automaton: Automaton,
  rule: RuleId,
  state: StateId,
  above: [Level],
  level: Level,
) {
  require automaton.has_edges(), automaton.has_routes(), is_stuck(automaton, rule, above)
  require Int(state) == 0 or automaton.routes.has((state, rule))
  decreases Int(state)
  claim if reaches(automaton, Int(state), above + [level]) {
    automaton.states[state].is_inherited and reaches(automaton, Int(state), above)
  }

  if Int(state) > 0 {
    stuck_rule_misses(automaton, rule, automaton.edges[Int(state)].source, above, level)
  }
}

proof fn stays_stuck(automaton: Automaton, rule: RuleId, above: [Level], level: Level) {
  require automaton.has_edges(), automaton.has_routes(), automaton.has_ends()
  require is_stuck(automaton, rule, above), rule < automaton.ends.size
  claim is_stuck(automaton, rule, above + [level])
    and not matches(automaton.pattern_of(rule), above + [level])

  stuck_rule_misses(automaton, rule, automaton.ends[rule], above, level)
}

proof fn stays_a_dead_end(
  automaton: Automaton,
  rules: [PlainRule],
  modes: [Text],
  above: [Level],
  level: Level,
) {
  require automaton.is_valid(),
    automaton.stands_for(rules, modes),
    is_dead_end(automaton, rules, modes, above)
  claim meaning.winner(rules, above + [level]) is none
    and is_dead_end(automaton, rules, modes, above + [level])

  if meaning.mode_below(rules, above) is some(mode) {
    prove every at, rule in rules {
      if rule.mode == mode {
        is_stuck(automaton, RuleId(at), above + [level])
          and not matches(rule.moves, above + [level])
      }
    } by {
      stays_stuck(automaton, RuleId(at), above, level)
    }
  }

  has_no_best(rules, above, level)
}

proof fn nothing_wins_below(
  automaton: Automaton,
  rules: [PlainRule],
  modes: [Text],
  above: [Level],
  below: [Level],
) {
  require automaton.is_valid(),
    automaton.stands_for(rules, modes),
    is_dead_end(automaton, rules, modes, above)
  decreases below.size
  claim is_dead_end(automaton, rules, modes, above + below)
  claim below.is_empty() or meaning.winner(rules, above + below) is none

  if below.last() is some(level) {
    nothing_wins_below(automaton, rules, modes, above, below[..below.size - 1])
    stays_a_dead_end(automaton, rules, modes, above + below[..below.size - 1], level)
  }
}

proof fn is_skippable(automaton: Automaton, rules: [PlainRule], modes: [Text], ancestry: [Level]) {
  require automaton.is_valid(),
    automaton.stands_for(rules, modes),
    is_dead_end(automaton, rules, modes, ancestry)
  claim every below: List<Level> {
    below.is_empty() or meaning.winner(rules, ancestry + below) is none
  } by {
    nothing_wins_below(automaton, rules, modes, ancestry, below)
  }
}

proof fn knows_its_innermost(
  stack: Stack,
  automaton: Automaton,
  rules: [PlainRule],
  modes: [Text],
  walk: Walk,
) {
  require automaton.is_valid(), automaton.stands_for(rules, modes), stack.is_valid(automaton)
  require follows(stack, automaton, rules, modes, walk)
  claim is_rule(stack.innermost().rule, meaning.winner(rules, walk.ancestry))
  claim stack.descend() or is_dead_end(automaton, rules, modes, walk.ancestry)

  top = stack.frames.size - 1
  if stack.skipped > 0 {
    nothing_wins_below(automaton, rules, modes, walk.ancestry[..top], walk.ancestry[top..])
  }
}

proof fn starts_at_the_top(stack: Stack, automaton: Automaton, rules: [PlainRule], modes: [Text]) {
  require automaton.is_valid(),
    automaton.stands_for(rules, modes),
    stack.is_valid(automaton),
    stack.is_new(automaton, 0)
  claim follows(stack, automaton, rules, modes, Walk {})

  prove every state in 0..automaton.states.size {
    reaches(automaton, state, []) == is_active(stack.plans[0].next.active, state)
  }
}

proof fn describes_the_node(
  stack: Stack,
  automaton: Automaton,
  rules: [PlainRule],
  modes: [Text],
  walk: Walk,
  name: Str,
  attributes: [(Str, Str)],
) {
  require stack.is_valid(automaton), follows(stack, automaton, rules, modes, walk), stack.descend()
  require follows_values(stack, automaton, walk)

  spec top = stack.frames.size - 1
  spec level = Level {
    node: PlainNode { name, attributes },
    earlier_siblings: walk.closed_children,
  }

  claim top == walk.ancestry.size
    and walk.ancestry[..top] == walk.ancestry
    and not stack.plans[top].next.active.is_empty()
  claim has_counts(
    stack.kept.counts,
    automaton,
    stack.plans[top].next.mode,
    walk.ancestry,
    walk.closed_children,
  )
  claim describe(
    automaton,
    stack.plans[top].next,
    automaton.names.number_of(name),
    stack.sight_of(automaton, attributes),
    walk.ancestry,
    level,
  )
}

proof fn opens_a_frame(
  before: Stack,
  stack: Stack,
  automaton: Automaton,
  rules: [PlainRule],
  modes: [Text],
  walk: Walk,
  name: Str,
  attributes: [(Str, Str)],
) {
  require automaton.is_valid(), automaton.stands_for(rules, modes)
  require before.is_valid(automaton),
    follows(before, automaton, rules, modes, walk),
    follows_values(before, automaton, walk),
    before.descend()
  require stack.skipped == 0,
    stack.frames.size == before.frames.size + 1,
    before.plans.is_prefix_of(stack.plans)
  require stack.follows_a_right_plan(automaton, before, name, attributes)

  spec node = PlainNode { name, attributes }
  claim follows(stack, automaton, rules, modes, walk.open(node))

  top = before.frames.size - 1
  level = Level { node, earlier_siblings: walk.closed_children }
  next = walk.open(node)
  number = automaton.names.number_of(name)
  sight = before.sight_of(automaton, attributes)
  describes_the_node(before, automaton, rules, modes, walk, name, attributes)
  has_the_plan(
    automaton,
    rules,
    modes,
    before.plans[top],
    number,
    sight,
    walk.ancestry,
    level,
    stack.plans[top + 1],
  )
  prove next.ancestry[..top + 1] == walk.ancestry + [level]

  prove every at in 0..top {
    stack.plans[at].next.active.is_empty()
      or has_counts(
        stack.kept.counts,
        automaton,
        stack.plans[at].next.mode,
        walk.ancestry[..at],
        children_of(walk, at),
      )
  }
}

proof fn closes(
  before: Stack,
  stack: Stack,
  automaton: Automaton,
  rules: [PlainRule],
  modes: [Text],
  walk: Walk,
) {
  require before.is_valid(automaton), follows(before, automaton, rules, modes, walk)
  require if before.skipped > 0 {
    before.only_skips_more_than(stack) and stack.skipped == before.skipped - 1
  } else {
    stack.skipped == 0
      and stack.frames.size == before.frames.size - 1
      and stack.plans.is_prefix_of(before.plans)
      and stack.kept.counts.has_released(before.kept.counts, stack.frames.size)
  }

  claim follows(stack, automaton, rules, modes, walk.close())
}
