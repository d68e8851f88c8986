part of proved

// Whether each open node has the captures that its full ancestry gives.
spec fn follows_captures(stack: Stack, automaton: Automaton, ancestry: [Level]) -> Bool {
  opaque

  stack.frames.size - 1 <= ancestry.size and every at in 0..stack.frames.size {
    has_captures(stack.plans[at], stack.snapshots[at], automaton, ancestry[..at])
  }
}

spec fn has_captures(
  plan: Plan,
  snapshot: Snapshot,
  automaton: Automaton,
  ancestry: [Level],
) -> Bool {
  opaque

  has_contents(plan.next, snapshot.contents, automaton, ancestry)
    and if plan.winner is some(winner) {
      snapshot.shown == meaning.captures(automaton.pattern_of(winner.rule), ancestry)
    }
}

spec fn has_contents(
  context: Context,
  contents: [[meaning.Captured]],
  automaton: Automaton,
  ancestry: [Level],
) -> Bool {
  every reached in context.active {
    state = Int(reached.state)
    if state < automaton.states.size
        and automaton.states[state].has_child_moves()
        and automaton.serves(state, context.mode) {
      contents.get(contents.size + reached.register) == captures_at(automaton, state, ancestry)
    }
  }
}

spec fn captures_at(automaton: Automaton, state: Int, ancestry: [Level]) -> [meaning.Captured] {
  if 0 <= state < automaton.edges.size {
    meaning.captures(automaton.edges[state].path, ancestry)
  } else {
    []
  }
}

// What `captures` says of a state's path, in terms of the state before it.
proof fn captures_by_its_edge(automaton: Automaton, state: Int, above: [Level], level: Level) {
  require automaton.has_edges(), 0 < state < automaton.edges.size

  spec edge = automaton.edges[state]
  spec source = Int(edge.source)
  spec ancestry = above + [level]
  claim captures_at(automaton, state, ancestry) == match edge.move {
    :any_depth => if reaches(automaton, source, ancestry) {
      captures_at(automaton, source, ancestry)
    } else {
      captures_at(automaton, state, above)
    }
    :child(_) | :any_child => captures_at(automaton, source, above)
    :value(_) | :position(_) | :gate(_) => captures_at(automaton, source, ancestry)
    :capture(capture) => {
      position = count_matches(automaton.edges[source].path, above, level.earlier_siblings) + 1
      captures_at(automaton, source, ancestry) + meaning.captured_by(capture, level, position)
    }
  }
}

// Whether a node's captures are made from that node, its siblings and its parent's registers.
spec fn is_making(
  making: Making,
  parent: Context,
  name: Number,
  sight: Sight,
  above: [Level],
  level: Level,
) -> Bool {
  automaton = making.automaton
  making.node == level.node
    and making.depth == above.size + 1
    and has_contents(parent, making.contents, automaton, above)
    and has_values(making.siblings, automaton, parent, making.depth, level.earlier_siblings)
    and has_counts(making.counts, automaton, parent.mode, above, with_its_siblings(level))
    and every state in 0..automaton.states.size {
      hits_as_it_matches(automaton, parent, name, sight, above, level, state)
    }
}

proof fn recipe_gives_the_captures(
  making: Making,
  parent: Context,
  name: Number,
  sight: Sight,
  above: [Level],
  level: Level,
  state: Int,
) {
  spec automaton = making.automaton

  require automaton.is_valid(), is_making(making, parent, name, sight, above, level)
  require hits(automaton, parent.active, name, sight, state), automaton.serves(state, parent.mode)
  decreases state

  claim making.chain_for(planner.recipe_of(automaton, parent.active, state))
    == captures_at(automaton, state, above + [level])

  captures_by_its_edge(automaton, state, above, level)
  edge = automaton.edges[state]
  source = Int(edge.source)
  if goes_down(edge.move) {
    inherits_its_captures(making, parent, above, source)
  } else {
    recipe_gives_the_captures(making, parent, name, sight, above, level, source)
    prove hits_as_it_matches(automaton, parent, name, sight, above, level, source)
    if edge.move is :capture(capture) {
      next = planner.Take {
        id: edge.capture,
        state: if capture.source is :position { edge.source } else { none },
      }

      if capture.source is :value(subject) {
        finds_the_value(
          automaton, parent, name, sight, making.siblings, making.depth, level, state, subject,
        )
      }

      kept.takes_one_more(making, planner.recipe_of(automaton, parent.active, source), next)
    }
  }
}

proof fn inherits_its_captures(making: Making, parent: Context, above: [Level], state: Int) {
  spec automaton = making.automaton

  require has_contents(parent, making.contents, automaton, above), is_active(parent.active, state)
  require state < automaton.states.size, automaton.states[state].has_child_moves()
  require automaton.serves(state, parent.mode)

  claim making.chain_for(planner.Recipe {
    base: planner.register_of(parent.active, state),
    takes: [],
  }) == captures_at(automaton, state, above)
}

proof fn has_the_captures(
  making: Making,
  parent: Context,
  name: Number,
  sight: Sight,
  above: [Level],
  level: Level,
  plan: Plan,
  snapshot: Snapshot,
) {
  spec automaton = making.automaton

  require automaton.is_valid(), is_making(making, parent, name, sight, above, level)
  require plan.is_right_for(automaton, parent, name, sight),
    is_snapshot_for(snapshot, plan, parent.active, making)

  claim has_captures(plan, snapshot, automaton, above + [level])

  prove every at, reached in plan.next.active {
    state = Int(reached.state)
    if state < automaton.states.size
        and automaton.states[state].has_child_moves()
        and automaton.serves(state, parent.mode) {
      making.chain_for(plan.wanted[at]) == captures_at(automaton, state, above + [level])
    }
  } by {
    id = Int(reached.state)
    if hits(automaton, parent.active, name, sight, id) {
      recipe_gives_the_captures(making, parent, name, sight, above, level, id)
    }
  }

  prove plan.next.active.is_empty()
    or plan.next.mode == parent.mode
    or automaton.gates.switching.has(parent.mode)
  if plan.winner is some(winner) {
    serves_its_rules(automaton, automaton.ends[winner.rule], winner.rule)
    recipe_gives_the_captures(
      making,
      parent,
      name,
      sight,
      above,
      level,
      Int(automaton.ends[winner.rule]),
    )
  }
}

proof fn starts_with_no_captures(stack: Stack, automaton: Automaton) {
  require stack.is_valid(automaton), stack.is_new(automaton, 0)
  claim follows_captures(stack, automaton, [])
}

proof fn opens_with_captures(
  before: Stack,
  stack: Stack,
  automaton: Automaton,
  rules: [PlainRule],
  modes: [Text],
  walk: Walk,
  name: Str,
  attributes: [(Str, Str)],
) {
  spec node = PlainNode { name, attributes }

  require automaton.is_valid(), before.is_valid(automaton), before.descend()
  require follows(before, automaton, rules, modes, walk),
    follows_captures(before, automaton, walk.ancestry),
    follows_values(before, automaton, walk)
  require follows(stack, automaton, rules, modes, walk.open(node)),
    stack.frames.size == before.frames.size + 1
  require before.plans.is_prefix_of(stack.plans), before.snapshots.is_prefix_of(stack.snapshots)
  require stack.follows_a_right_plan(automaton, before, name, attributes),
    stack.has_captured(automaton, before, node)

  claim follows_captures(stack, automaton, walk.open(node).ancestry)

  top = before.frames.size - 1
  above = walk.ancestry
  level = Level { node, earlier_siblings: walk.closed_children }
  parent = before.plans[top].next
  number = automaton.names.number_of(name)
  sight = before.sight_of(automaton, attributes)
  describes_the_node(before, automaton, rules, modes, walk, name, attributes)
  prove every state in 0..automaton.states.size {
    hits_as_it_matches(automaton, parent, number, sight, above, level, state)
  } by {
    hits_what_matches(automaton, parent, number, sight, above, level, state)
  }

  unfold follows_captures(before, automaton, above)

  making = Making {
    automaton,
    node,
    siblings: before.siblings,
    counts: stack.kept.counts,
    depth: top + 1,
    contents: before.snapshots[top].contents,
  }

  has_the_captures(
    making,
    parent,
    number,
    sight,
    above,
    level,
    stack.plans[top + 1],
    stack.snapshots[top + 1],
  )
}

proof fn knows_its_captures(
  stack: Stack,
  automaton: Automaton,
  rules: [PlainRule],
  modes: [Text],
  walk: Walk,
) {
  require stack.is_valid(automaton),
    automaton.stands_for(rules, modes),
    follows(stack, automaton, rules, modes, walk),
    follows_captures(stack, automaton, walk.ancestry)
  claim if stack.innermost().rule is some(rule) {
    rule < rules.size and stack.shown() == meaning.captures(rules[rule].moves, walk.ancestry)
  }

  if stack.innermost().rule is some(rule) {
    rewriting.alike_at(rules[rule].moves, automaton.pattern_of(rule), walk.ancestry)
  }
}
