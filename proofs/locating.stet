part of proved

// A location's moves match just the ancestries that its steps lead to.
proof fn matches_by_steps(steps: [Step], ancestry: [Level]) {
  decreases steps.size
  claim matches(meaning.moves_of(steps), ancestry) == meaning.are_steps_to(steps, ancestry)

  if steps.last() is some(step) and ancestry.last() is some(level) {
    above = ancestry[..ancestry.size - 1]
    matches_by_steps(steps[..steps.size - 1], above)
    counts_by_step(meaning.moves_of(steps[..steps.size - 1]), step, above, level.earlier_siblings)
  }
}

proof fn counts_by_step(moves: [Move], step: Step, above: [Level], siblings: [Sibling]) {
  decreases siblings.size
  claim if matches(moves, above) {
    count_matches(moves + [meaning.move_down(step)], above, siblings)
      == meaning.counted_by(step, siblings)
  }

  if not siblings.is_empty() {
    counts_by_step(moves, step, above, siblings[..siblings.size - 1])
  }
}

// Whether it's too late for the steps' node to open. The first `depth` steps lead to open nodes,
// and the next, if there is one, leads to a child that has closed.
spec fn has_reached(walk: Walk, steps: [Step], depth: Int) -> Bool {
  0 <= depth <= min(steps.size, walk.ancestry.size)
    and (every at in 0..depth { meaning.is_step_to(steps[at], walk.ancestry[at]) })
    and (depth == steps.size
      or steps[depth].position <= meaning.counted_by(steps[depth], closed_children_of(walk, depth)))
}

spec fn closed_children_of(walk: Walk, depth: Int) -> [Sibling] {
  level = walk.ancestry.get(depth) else return walk.closed_children
  level.earlier_siblings
}

// The fewest nodes that have been open since an event.
spec fn least_depth(events: [Event], since: Int) -> Int {
  depth = walk_through(events).ancestry.size
  if events.size <= max(since + 1, 0) { return depth }
  min(depth, least_depth(events[..events.size - 1], since))
}

proof fn stays_reached(steps: [Step], events: [Event], own: Size) {
  require own < events.size, meaning.are_steps_to(steps, walk_through(events[..own + 1]).ancestry)
  decreases events.size
  claim has_reached(walk_through(events), steps, least_depth(events, own))

  if events.size > own + 1 { stays_reached(steps, events[..events.size - 1], own) }
}

proof fn misses_later_nodes(steps: [Step], events: [Event], own: Size, later: Size) {
  require own < later, events.get(later) is some(:open(_, _))
  require meaning.are_steps_to(steps, walk_through(events[..own + 1]).ancestry)
  claim not meaning.are_steps_to(steps, walk_through(events[..later + 1]).ancestry)

  stays_reached(steps, events[..later], own)
}
