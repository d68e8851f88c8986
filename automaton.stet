// All of a table's patterns as one tree of states, in which patterns that begin with the same moves
// share the states for them. A node *reaches* a state if its ancestry matches the moves that lead
// there from the start.

import ./attribute { AttributeTest }
import ./captures { Shape, empty_shape }
import ./pattern { Capture, Move, Positions }

pub type StateId = index of Automaton.states

// A number for each name that some pattern mentions, so that a node's name is hashed only once.
pub type NameId = Size

pub type ModeId = Size

// What matching needs to know of a rule.
pub data Candidate {
  // Its position in its table.
  rule: Size,
  rank: Int,

  // The mode of the children of a node that it wins, or none if no rule applies to them.
  next_mode: ModeId?,
}

pub data State {
  // The moves to a child of the node that reached this state.
  children: Map<NameId, StateId> = Map(),
  any_child: StateId? = none,

  // The moves that stay on that node. Plain tests for equality are kept apart, by attribute and
  // then by value, so that a thousand rules for different ids take one lookup.
  equalities: Map<Text, Map<Text, StateId>> = Map(),
  attribute_tests: Map<AttributeTest, StateId> = Map(),
  positions: Map<Positions, StateId> = Map(),
  captures: Map<Capture, StateId> = Map(),
  any_depth: StateId? = none,

  // The names that are captured on the way here.
  shape: Shape = empty_shape,

  // Whether an any-depth move leads here, so that a node's descendants reach this state if it does.
  is_inherited: Bool = false,

  // Whether one of its moves tests or captures a position.
  counts_siblings: Bool = false,

  // For each mode, the best of its rules whose patterns end here.
  best: Map<ModeId, Candidate> = Map(),

  // The modes of the rules whose patterns go on from here by a move to a child.
  modes_below: Set<ModeId> = Set(),
}

pub type Automaton {
  pub readonly states: List<State> = [State {}],
  pub readonly names: Map<Text, NameId> = Map(),

  // The shape that a name makes of a shorter one.
  shapes: Map<(Shape, Text), Shape> = Map(),
}

pub fn Automaton.new() -> Automaton { Automaton {} }

// The state that the document reaches, above its root.
pub fn Automaton.start(self) -> StateId { StateId.at(@states, 0) }

pub fn Automaton.add(edit self, moves: [Move], mode: ModeId, candidate: Candidate) {
  var at = @start()
  for move in moves {
    if move is :child(_) | :any_child { @states[at].modes_below.add(mode) }
    at = @target(at, move) else { @add_state(at, move) }
  }

  edit state = @states[at]
  if candidate.beats(state.best.get(mode)) { state.best[mode] = candidate }
}

// Returns where a move leads, if an earlier pattern has made it from the same state.
fn Automaton.target(self, source: StateId, move: Move) -> StateId? {
  state = @states[source]
  match move {
    :any_depth => state.any_depth
    :child(name) => state.children.get(try @names.get(name))
    :any_child => state.any_child
    :attribute(AttributeTest { name, comparison: :equals(value), is_negated: false }) => {
      (try state.equalities.get(name)).get(value)
    }
    :attribute(test) => state.attribute_tests.get(test)
    :position(positions) => state.positions.get(positions)
    :capture(capture) => state.captures.get(capture)
  }
}

fn Automaton.add_state(edit self, source: StateId, move: Move) -> StateId {
  var shape = @states[source].shape
  if move is :capture(capture) {
    shape = @shapes.get_or_insert((shape, copy capture.name), Shape(@shapes.size + 1))
  }

  @states.push(State { shape, is_inherited: move is :any_depth })
  added = StateId.at(@states, @states.size - 1)

  edit state = @states[source]
  if move is :position(_) | :capture(Capture { source: :position, .. }) {
    state.counts_siblings = true
  }

  match move {
    :any_depth => state.any_depth = added
    :child(name) => state.children[@names.get_or_insert(name, @names.size)] = added
    :any_child => state.any_child = added
    :attribute(AttributeTest { name, comparison: :equals(value), is_negated: false }) => {
      state.equalities.get_or_insert(name, Map()).set(value, added)
    }
    :attribute(test) => state.attribute_tests[test] = added
    :position(positions) => state.positions[positions] = added
    :capture(capture) => state.captures[capture] = added
  }

  added
}

// The higher rank wins, and then the rule that was registered first.
pub fn Candidate.beats(self, rival: Candidate?) -> Bool {
  other = rival else return true
  @rank > other.rank or (@rank == other.rank and @rule < other.rule)
}

pub fn State.has_child_moves(self) -> Bool { not @modes_below.is_empty() }
