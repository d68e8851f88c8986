part of proved

// Whether a stack has each value that a step could read, and the text of the node that will have
// one.
spec fn follows_values(stack: Stack, automaton: Automaton, walk: Walk) -> Bool {
  opaque

  stack.frames.size - 1 + stack.skipped == walk.ancestry.size
    and (every at in 0..stack.frames.size {
      has_values(stack.siblings, automaton, stack.plans[at].next, at + 1, children_of(walk, at))
    })
    and reads_the_right_node(stack, automaton, walk)
    and (not stack.is_reading() or stack.siblings.text == walk.text)
}

// It reads the innermost open node, if that has no child and a step could read its value.
spec fn reads_the_right_node(stack: Stack, automaton: Automaton, walk: Walk) -> Bool {
  depth = stack.frames.size - 1
  if depth == 0 or depth != walk.ancestry.size or not walk.closed_children.is_empty() {
    return not stack.is_reading()
  }

  every name: Number {
    (stack.siblings.reading == Place { depth, name })
      == (dictionary.is_number_of(name, walk.ancestry[depth - 1].node.name, automaton.names.texts)
        and is_read(automaton, stack.plans[depth - 1].next.active, name))
  }
}

// The children are at this depth.
spec fn has_values(
  siblings: Siblings,
  automaton: Automaton,
  parent: Context,
  depth: Int,
  children: [Sibling],
) -> Bool {
  every name: Number {
    if 0 < name <= automaton.names.texts.size and is_read(automaton, parent.active, name) {
      siblings.value_at(depth, name)
        == meaning.value_before(children, automaton.names.texts[name - 1])
    }
  }
}

// A node only reaches a state if its parent has the one that the state's step went down from.
proof fn comes_from_above(
  automaton: Automaton,
  above: [Reached],
  name: Number,
  sight: Sight,
  state: Int,
) {
  require automaton.is_valid(), hits(automaton, above, name, sight, state)
  decreases state
  claim is_active(above, Int(automaton.states[state].above))

  edge = automaton.edges[state]
  if not goes_down(edge.move) {
    comes_from_above(automaton, above, name, sight, Int(edge.source))
  }
}

// A move that a node comes to gets the value that the node's full list of siblings gives.
proof fn finds_the_value(
  automaton: Automaton,
  parent: Context,
  name: Number,
  sight: Sight,
  siblings: Siblings,
  depth: Int,
  level: Level,
  state: Int,
  subject: Subject,
) {
  require automaton.is_valid(), 0 < state < automaton.edges.size
  require has_values(siblings, automaton, parent, depth, level.earlier_siblings)

  spec edge = automaton.edges[state]

  require hits(automaton, parent.active, name, sight, Int(edge.source))
  require (edge.move is :value(test) and test.subject == subject)
    or (edge.move is :capture(capture) and capture.source == :value(subject))

  claim siblings.value_for(automaton.names, subject, level.node.attributes, depth)
    == meaning.value_for(subject, level)

  comes_from_above(automaton, parent.active, name, sight, Int(edge.source))
}

proof fn starts_with_no_values(stack: Stack, automaton: Automaton) {
  require stack.is_new(automaton, 0)
  claim follows_values(stack, automaton, Walk {})
}

// A child takes over its name's value, and leaves the others.
proof fn takes_its_place(
  siblings: Siblings,
  automaton: Automaton,
  parent: Context,
  depth: Size,
  earlier: [Sibling],
  child: Sibling,
) {
  require every name: Number {
    if 0 < name <= automaton.names.texts.size and is_read(automaton, parent.active, name) {
      siblings.value_at(depth, name)
        == if automaton.names.texts[name - 1] == child.node.name {
          child.value
        } else {
          meaning.value_before(earlier, automaton.names.texts[name - 1])
        }
    }
  }

  claim has_values(siblings, automaton, parent, depth, earlier + [child])
}

proof fn opens_with_values(
  before: Stack,
  stack: Stack,
  automaton: Automaton,
  walk: Walk,
  name: Str,
  attributes: [(Str, Str)],
) {
  spec node = PlainNode { name, attributes }

  require before.is_valid(automaton), follows_values(before, automaton, walk), before.descend()
  require stack.skipped == 0,
    stack.frames.size == before.frames.size + 1,
    before.plans.is_prefix_of(stack.plans)
  require stack.follows_a_right_plan(automaton, before, name, attributes)

  claim follows_values(stack, automaton, walk.open(node))

  top = before.frames.size - 1
  next = walk.open(node)
  parent = before.plans[top].next
  prove stack.plans[top + 1].is_read
    == is_read(automaton, parent.active, automaton.names.number_of(name))
  prove has_values(before.siblings, automaton, parent, top + 1, walk.closed_children)

  prove every at in 0..top {
    children_of(next, at) == children_of(walk, at)
      and has_values(stack.siblings, automaton, stack.plans[at].next, at + 1, children_of(walk, at))
  }

  prove reads_the_right_node(stack, automaton, next)
}

proof fn skips_with_values(
  before: Stack,
  stack: Stack,
  automaton: Automaton,
  walk: Walk,
  node: PlainNode,
) {
  require before.is_valid(automaton), follows_values(before, automaton, walk), not before.descend()
  require stack.only_skips_more_than(before), stack.skipped == before.skipped + 1
  require identical(stack.siblings.values, before.siblings.values)
  claim follows_values(stack, automaton, walk.open(node))

  top = before.frames.size - 1
  prove stack.plans[top].next.active.is_empty()
  prove every at in 0..top {
    children_of(walk.open(node), at) == children_of(walk, at)
      and has_values(stack.siblings, automaton, stack.plans[at].next, at + 1, children_of(walk, at))
  }
}

proof fn takes_text(before: Stack, stack: Stack, automaton: Automaton, walk: Walk, piece: Str) {
  require follows_values(before, automaton, walk), stack.has_added_text(before, piece)
  claim follows_values(stack, automaton, walk.add_text(piece))
}

proof fn closes_with_values(before: Stack, stack: Stack, automaton: Automaton, walk: Walk) {
  require before.is_valid(automaton), follows_values(before, automaton, walk)
  require if before.skipped > 0 {
    before.only_skips_more_than(stack)
      and stack.skipped == before.skipped - 1
      and identical(stack.siblings, before.siblings)
  } else {
    stack.skipped == 0
      and stack.frames.size == before.frames.size - 1
      and stack.plans.is_prefix_of(before.plans)
      and stack.siblings.has_closed(before.siblings, stack.frames.size)
  }

  claim follows_values(stack, automaton, walk.close())

  top = stack.frames.size - 1
  prove every at in 0..top {
    children_of(walk.close(), at) == children_of(walk, at)
      and has_values(stack.siblings, automaton, stack.plans[at].next, at + 1, children_of(walk, at))
  }

  if before.skipped == 0 {
    level = walk.ancestry[top]
    value: [u8]? = if walk.closed_children.is_empty() { walk.text } else { none }
    prove has_values(
      before.siblings,
      automaton,
      stack.plans[top].next,
      top + 1,
      with_its_siblings(level),
    )
    takes_its_place(
      stack.siblings,
      automaton,
      stack.plans[top].next,
      top + 1,
      level.earlier_siblings,
      Sibling { node: level.node, value },
    )
  }
}
