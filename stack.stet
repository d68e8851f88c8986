// Runs an automaton down a tree, and keeps the active states of each node that's open.

import ./attribute { Attribute }
import ./automaton { Automaton, Candidate, ModeId, StateId, better_of }

// What's kept for an open node, or for the document above the root.
pub data Frame {
  // Where its parts of the stack's lists begin. Each part ends where the next frame's begins.
  first_active: Size,
  first_count: Size,

  winner: Candidate? = none,

  // The mode of its children, or none if none of its descendants could have a winner.
  mode: ModeId?,
}

pub type Stack {
  // The first frame is the document's, and is never closed.
  pub readonly frames: List<Frame>,

  // The number of open nodes below a frame that has no mode. They need no frames.
  skipped: Size = 0,

  // For each frame, the states that its node reached and that have moves to a child. No frame has
  // a state twice.
  pub readonly active: List<StateId> = [],

  // For a frame's depth and a state that has position moves, how many of that frame's children
  // have reached the state. Counting by state and not by name keeps a node with a million
  // differently named children from taking any more room. Only the last frame gains entries, so
  // the Map's order is that of the frames.
  pub readonly counts: Map<(Size, StateId), Int> = Map(),

  // The rest is scratch space for the node that's being opened. These are the states that it has
  // reached, and whose moves haven't been followed yet.
  pending: List<StateId> = [],

  // Marks the inherited states that it has reached by itself, and so doesn't take from its parent.
  is_renewed: SideTable<StateId, Bool>,
}

pub fn Stack.new(automaton: Automaton, mode: ModeId) -> Stack {
  var stack = Stack {
    frames: [Frame { first_active: 0, first_count: 0, mode }],
    is_renewed: SideTable<StateId, Bool>.filled(automaton.states, false),
  }

  start = automaton.start()
  stack.active.push(start)
  if automaton.states[start].any_depth is some(below) { stack.active.push(below) }
  stack
}

pub fn Stack.depth(self) -> Size { @frames.size - 1 + @skipped }

fn Stack.top(self) -> Frame { @frames[@frames.size - 1] }

// The winner of the innermost open node.
pub fn Stack.winner(self) -> Candidate? {
  if @skipped > 0 { none } else { @top().winner }
}

// Whether any descendant of the innermost open node could have a winner.
pub fn Stack.descend(self) -> Bool { @top().mode is not none }

pub fn Stack.open(edit self, automaton: Automaton, name: Str, attributes: [Attribute]) {
  parent = @top()
  mode = parent.mode else {
    @skipped += 1
    return
  }

  first_active = @active.size
  @follow_child_moves(automaton, parent, name)
  winner = @follow_pending(automaton, mode, attributes)
  @inherit(automaton, parent.first_active, first_active)
  next_mode = if winner is some(best) { best.next_mode } else { mode }
  @frames.push(Frame {
    first_active,
    first_count: @counts.size,
    winner,
    mode: if_reachable(automaton, @active[first_active..], next_mode),
  })
}

// Returns the mode if any of its rules lies below one of the states. The other modes needn't be
// looked at, since only a rule of this one could switch to them.
fn if_reachable(automaton: Automaton, states: [StateId], mode: ModeId?) -> ModeId? {
  wanted = try mode
  if states.any(id => automaton.states[id].modes_below.has(wanted)) { wanted } else { none }
}

fn Stack.follow_child_moves(edit self, automaton: Automaton, parent: Frame, name: Str) {
  name_id = automaton.names.get(name)
  for id in @active[parent.first_active..] {
    state = automaton.states[id]
    if name_id is some(known) and state.children.get(known) is some(next) { @pending.push(next) }
    if state.any_child is some(next) { @pending.push(next) }
  }
}

// Follows the moves that stay on the new node, and returns the best rule of the mode that it
// reaches. Only one move leads to each state, so none is visited twice, and no sibling is counted
// twice.
fn Stack.follow_pending(
  edit self,
  automaton: Automaton,
  mode: ModeId,
  attributes: [Attribute],
) -> Candidate? {
  var winner: Candidate? = none
  while @pending.pop() is some(id) {
    state = automaton.states[id]
    if state.best.get(mode) is some(candidate) { winner = better_of(winner, candidate) }
    if state.has_child_moves() { @active.push(id) }
    if state.any_depth is some(next) { @pending.push(next) }
    for test, next in state.attribute_tests {
      if test.passes(attributes) { @pending.push(next) }
    }

    if not state.positions.is_empty() {
      position = @count_sibling(id)
      for positions, next in state.positions {
        if positions.has(position) { @pending.push(next) }
      }
    }
  }

  winner
}

// Returns the new node's position among those of its parent's children that have reached a state.
fn Stack.count_sibling(edit self, id: StateId) -> Int {
  edit count = @counts.get_or_insert((@frames.size - 1, id), 0)
  count += 1
  count
}

// Adds the inherited states of the parent's part of `active` to the new node's part. Leaving out
// those that it already has is what keeps `//a//a//a` from taking exponential time.
fn Stack.inherit(edit self, automaton: Automaton, parent_start: Size, own_start: Size) {
  own_end = @active.size
  for id in @active[own_start..] { @is_renewed[id] = true }

  for at in parent_start..own_start {
    id = @active[at]
    if automaton.states[id].is_inherited and not @is_renewed[id] { @active.push(id) }
  }

  for id in @active[own_start..own_end] { @is_renewed[id] = false }
}

pub fn Stack.close(edit self) {
  require @depth() > 0

  if @skipped > 0 {
    @skipped -= 1
    return
  }

  frame = @top()
  @active.truncate(frame.first_active)
  for at in reverse frame.first_count..@counts.size { @counts.swap_remove(@counts.key_at(at)) }
  _ = @frames.pop()
}
