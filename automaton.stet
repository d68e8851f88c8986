// All of a table's patterns as one tree of states, in which patterns that begin with the same moves
// share the states for them. A node *reaches* a state if its ancestry matches the moves that lead
// there from the start.

import ./captures { Shape, empty_shape }
import ./dictionary { Dictionary, Needle, Number }
import ./pattern { Capture, Move }
import ./sorting
import ./switch { Family, Switch, Test }

pub type StateId = index of Automaton.states
pub type ModeId = u32

// These are positions in an automaton's lists. A RuleId is also the rule's position in its table.
pub type RuleId = u32
pub type SwitchId = u32
pub type CaptureId = u32

// What matching needs to know of a rule.
pub data Candidate {
  rank: Int,

  // The mode of the children of a node that it wins, or none if no rule applies to them.
  next_mode: ModeId?,
}

pub type Source = attribute(Needle) | node_name | position

// A capture, as it's made in all the patterns that have the same names before it.
pub data SharedCapture { name: Text, shape: Shape, source: Source }

pub data State {
  // The moves to a child of the node that reached this state. Those to a named child are in
  // `Automaton.children`, and each sets its name's bit here.
  name_bits: u64 = 0,
  any_child: StateId? = none,

  // The moves that stay on that node. The most promising switch is first.
  switches: List<SwitchId> = [],
  captures: List<(CaptureId, StateId)> = [],
  any_depth: StateId? = none,

  // The names that are captured on the way here.
  shape: Shape = empty_shape,

  // Whether an any-depth move leads here, so that a node's descendants reach this state if it does.
  is_inherited: Bool = false,

  // Whether one of its moves tests or captures a position.
  counts_siblings: Bool = false,
  ends_a_rule: Bool = false,

  // Whether reaching it can affect other nodes, since a pattern goes on to a child or a position.
  is_lasting: Bool = false,

  // The best of the rules that end here or go on from here, and their mode if they all have one.
  ceiling: RuleId,
  only_mode: ModeId?,
}

pub fn State.has_child_moves(self) -> Bool { @name_bits != 0 or @any_child is not none }

pub type Automaton {
  pub readonly states: List<State> = [State { is_lasting: true, ceiling: 0, only_mode: none }],
  pub readonly rules: List<Candidate> = [],
  pub readonly switches: List<Switch> = [],
  pub readonly captures: List<SharedCapture> = [],

  // A number for each name that some pattern mentions, so that a node's name is hashed only once.
  pub readonly names: Dictionary = Dictionary.new([]),
  children: Map<(StateId, Number), StateId> = Map(),

  // For each state and mode, the best of the mode's rules whose patterns end there.
  pub readonly best: Map<(StateId, ModeId), RuleId> = Map(),

  // Each state, with the modes of the rules whose patterns go on from it by a move to a child.
  pub readonly modes_below: Set<(StateId, ModeId)> = Set(),
}

// The state that the document reaches, above its root.
pub fn Automaton.start(self) -> StateId { StateId.at(@states, 0) }

fn bit_of(name: Number) -> u64 { 1 << (name % 64) }

pub fn Automaton.child(self, source: StateId, name: Number) -> StateId? {
  if @states[source].name_bits & bit_of(name) == 0 { return none }
  @children.get((source, name))
}

// The higher rank wins, and then the rule that was registered first.
pub fn Automaton.beats(self, rule: RuleId, rival: RuleId?) -> Bool {
  other = rival else return true
  (rank, other_rank) = (@rules[rule].rank, @rules[other].rank)
  rank > other_rank or (rank == other_rank and rule < other)
}

// Whether a node's reaching a state can make a difference, once it's known to match `best`.
pub fn Automaton.matters(self, id: StateId, best: RuleId?) -> Bool {
  @states[id].is_lasting or @beats(@states[id].ceiling, best)
}

// Holds what's only needed while rules are being added.
pub type Builder {
  automaton: Automaton = Automaton {},
  names: Map<Text, Number> = Map(),

  // Where tests and captures lead.
  targets: Map<(StateId, Move), StateId> = Map(),

  // What a capture, or just its name, makes of the shape before it.
  captures: Map<(Shape, Capture), CaptureId> = Map(),
  shapes: Map<(Shape, Text), Shape> = Map(),
}

pub fn Builder.new() -> Builder { Builder {} }

// Adds the table's next rule.
pub fn Builder.add(edit self, take moves: List<Move>, mode: ModeId, candidate: Candidate) {
  rule = RuleId(@automaton.rules.size)
  @automaton.rules.push(candidate)

  last_lasting = moves.find_last_where(move => move is :child(_) | :any_child or is_counted(move))
  var at = @automaton.start()
  for index, move in take moves {
    if move is :child(_) | :any_child { @automaton.modes_below.add((at, mode)) }
    at = @target(at, move, rule, mode)

    is_better = @automaton.beats(rule, @automaton.states[at].ceiling)
    edit state = @automaton.states[at]
    if is_better { state.ceiling = rule }
    if state.only_mode != mode { state.only_mode = none }
    if last_lasting is some(last) and index < last { state.is_lasting = true }
  }

  @automaton.states[at].ends_a_rule = true
  if @automaton.beats(rule, @automaton.best.get((at, mode))) { @automaton.best[(at, mode)] = rule }
}

fn is_counted(move: Move) -> Bool {
  move is :position(_) | :capture(Capture { source: :position, .. })
}

// Returns where a rule's move leads, which is a new state unless an earlier rule has made it.
fn Builder.target(
  edit self,
  source: StateId,
  take move: Move,
  rule: RuleId,
  mode: ModeId,
) -> StateId {
  fresh = StateId(@automaton.states.size)
  var added = State {
    shape: @automaton.states[source].shape,
    is_inherited: move is :any_depth,
    ceiling: rule,
    only_mode: mode,
  }

  edit state = @automaton.states[source]
  if is_counted(move) { state.counts_siblings = true }
  match move {
    :any_depth => {
      if state.any_depth is some(known) { return known }
      state.any_depth = fresh
    }
    :any_child => {
      if state.any_child is some(known) { return known }
      state.any_child = fresh
    }
    :child(name) => {
      number = @names.get_or_insert(name, Number(@names.size + 1))
      state.name_bits |= bit_of(number)
      known = @automaton.children.get_or_insert((source, number), fresh)
      if known != fresh { return known }
    }
    :attribute(_) | :position(_) | :capture(_) => {
      step = (source, take move)
      known = @targets.get_or_insert(step, fresh)
      if known != fresh { return known }

      if step.1 is :capture(capture) {
        id = @shared_capture(added.shape, capture)
        @automaton.states[source].captures.push((id, fresh))
        added.shape = @automaton.captures[id].shape
      }
    }
  }

  @automaton.states.push(added)
  fresh
}

fn Builder.shared_capture(edit self, before: Shape, capture: Capture) -> CaptureId {
  id = @captures.get_or_insert((before, capture), CaptureId(@captures.size))
  if id == @automaton.captures.size {
    shape = @shapes.get_or_insert((before, copy capture.name), Shape(@shapes.size + 1))
    source: Source = match capture.source {
      :attribute(name) => :attribute(Needle.new(name))
      :node_name => :node_name
      :position => :position
    }

    @automaton.captures.push(SharedCapture { name: capture.name, shape, source })
  }

  id
}

// Gathers each state's tests into switches.
pub fn Builder.finish(take self) -> Automaton {
  var automaton = take @automaton
  automaton.states.shrink_to_fit()
  automaton.names = Dictionary.new(@names.keys())

  var ranked = List<Ranked>()
  for at in 0..@targets.size {
    (source, move) = @targets.key_at(at)
    if move is :capture(_) { continue }

    State { is_lasting, ceiling, .. } = automaton.states[@targets.value_at(at)]
    ranked.push(Ranked {
      source,
      at: u32(at),
      is_lasting,
      ceiling,
      rank: automaton.rules[ceiling].rank,
    })
  }

  // This order carries over to a switch's tests, and to a state's switches.
  tests = sorting.sorted(ranked, comes_before).map(test => Test {
    source: test.source,
    move: @targets.key_at(test.at).1,
    target: @targets.value_at(test.at),
  })

  var groups = Map<Family, List<Test>>()
  for at, test in tests {
    groups.get_or_insert(switch.family_of(test.move), []).push(test)
    if tests.get(at + 1)?.source == test.source { continue }

    for _, group in groups {
      automaton.states[test.source].switches.push(SwitchId(automaton.switches.size))
      automaton.switches.push(Switch.new(group))
    }

    groups.clear()
  }

  automaton
}

// A test's position in `Builder.targets`, and what decides whether its target matters.
data Ranked { source: StateId, at: u32, is_lasting: Bool, ceiling: RuleId, rank: Int }

// If the target of one of a state's tests doesn't matter, then nor does that of any later one.
fn comes_before(one: Ranked, other: Ranked) -> Bool {
  if one.source != other.source { return one.source < other.source }
  not other.is_lasting
    and (one.is_lasting
      or one.rank > other.rank
      or (one.rank == other.rank and one.ceiling < other.ceiling))
}
