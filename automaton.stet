// All of a table's patterns as one tree of states, in which patterns that begin with the same moves
// share the states for them. A node *reaches* a state if its ancestry matches the moves that lead
// there from the start.

import ./captures { Shape, empty_shape }
import ./dictionary { Dictionary, Needle, Number }
import ./pattern { Capture, Move }
import ./switch { Branch, Family, PositionBranch, Switch }

pub type StateId = index of Automaton.states
pub type ModeId = u32

// These are positions in an automaton's lists. A RuleId is also the rule's position in its table.
pub type RuleId = u32
pub type SwitchId = u32
pub type CaptureId = u32

// What matching needs to know of a rule.
pub data Candidate {
  rank: Int,

  // The mode of the children of a node that it wins, or none if no rule applies to them.
  next_mode: ModeId?,
}

pub type Source = attribute(Needle) | node_name | position

// A capture, as it's made in all the patterns that have the same names before it.
pub data SharedCapture { name: Text, shape: Shape, source: Source }

pub data State {
  // The moves to a child of the node that reached this state. Those to a named child are in
  // `Automaton.children`, and each sets its name's bit here.
  name_bits: u64 = 0,
  any_child: StateId? = none,

  // The moves that stay on that node. The most promising switch is first.
  switches: List<SwitchId> = [],
  captures: List<(CaptureId, StateId)> = [],
  any_depth: StateId? = none,

  // Whether an any-depth move leads here, so that a node's descendants reach this state if it does.
  is_inherited: Bool = false,

  // Whether one of its moves tests or captures a position.
  counts_siblings: Bool = false,
  ends_a_rule: Bool = false,

  // Whether reaching it can affect other nodes, since a pattern goes on to a child or a position.
  is_lasting: Bool = false,

  // The best of the rules that end here or go on from here, and their mode if they all have one.
  ceiling: RuleId,
  only_mode: ModeId?,
}

pub fn State.has_child_moves(self) -> Bool { @name_bits != 0 or @any_child is not none }

pub type Automaton {
  pub readonly states: List<State> = [State { is_lasting: true, ceiling: 0, only_mode: none }],
  pub readonly rules: List<Candidate> = [],
  pub readonly switches: List<Switch> = [],
  pub readonly captures: List<SharedCapture> = [],

  // A number for each name that some pattern mentions, so that a node's name is hashed only once.
  pub readonly names: Dictionary = Dictionary.new([]),
  children: Map<(StateId, Number), StateId> = Map(),

  // For each state and mode, the best of the mode's rules whose patterns end there.
  pub readonly best: Map<(StateId, ModeId), RuleId> = Map(),

  // Each state, with the modes of the rules whose patterns go on from it by a move to a child.
  pub readonly modes_below: Set<(StateId, ModeId)> = Set(),
}

// The state that the document reaches, above its root.
pub fn Automaton.start(self) -> StateId { StateId.at(@states, 0) }

fn bit_of(name: Number) -> u64 { 1 << (name % 64) }

pub fn Automaton.child(self, source: StateId, name: Number) -> StateId? {
  if @states[source].name_bits & bit_of(name) == 0 { return none }
  @children.get((source, name))
}

// The higher rank wins, and then the rule that was registered first.
pub fn Automaton.beats(self, rule: RuleId, rival: RuleId?) -> Bool {
  other = rival else return true
  (rank, other_rank) = (@rules[rule].rank, @rules[other].rank)
  rank > other_rank or (rank == other_rank and rule < other)
}

// Whether a node's reaching a state can make a difference, once it's known to match `best`.
pub fn Automaton.matters(self, id: StateId, best: RuleId?) -> Bool {
  @states[id].is_lasting or @beats(@states[id].ceiling, best)
}

// Holds what's only needed while rules are being added.
pub type Builder {
  automaton: Automaton = Automaton {},
  targets: Map<(StateId, Move), StateId> = Map(),
  names: Map<Text, Number> = Map(),

  // What a capture, or just its name, makes of the shape before it.
  captures: Map<(Shape, Capture), CaptureId> = Map(),
  shapes: Map<(Shape, Text), Shape> = Map(),
}

pub fn Builder.new() -> Builder { Builder {} }

// Adds the table's next rule.
pub fn Builder.add(edit self, take moves: List<Move>, mode: ModeId, candidate: Candidate) {
  rule = RuleId(@automaton.rules.size)
  @automaton.rules.push(candidate)

  last_lasting = moves.find_last_where(move => move is :child(_) | :any_child or is_counted(move))
  var at = @automaton.start(), shape = empty_shape
  for index, move in take moves {
    source = at
    step = (source, move)
    is_new = not @targets.has(step)
    at = @targets.get_or_insert(step, StateId(@automaton.states.size))
    if is_new {
      @automaton.states.push(State { ceiling: rule, only_mode: mode })
      @link(source, step.1, at, shape)
    }

    if step.1 is :child(_) | :any_child { @automaton.modes_below.add((source, mode)) }
    if step.1 is :capture(capture) { shape = @shape_after(shape, capture.name) }

    is_better = @automaton.beats(rule, @automaton.states[at].ceiling)
    edit state = @automaton.states[at]
    if is_better { state.ceiling = rule }
    if state.only_mode != mode { state.only_mode = none }
    if last_lasting is some(last) and index < last { state.is_lasting = true }
  }

  @automaton.states[at].ends_a_rule = true
  if @automaton.beats(rule, @automaton.best.get((at, mode))) { @automaton.best[(at, mode)] = rule }
}

fn is_counted(move: Move) -> Bool {
  move is :position(_) | :capture(Capture { source: :position, .. })
}

// Records a new move, unless it's a test. Those are left for `finish`.
fn Builder.link(edit self, source: StateId, move: Move, target: StateId, shape: Shape) {
  if is_counted(move) { @automaton.states[source].counts_siblings = true }

  match move {
    :any_depth => {
      @automaton.states[source].any_depth = target
      @automaton.states[target].is_inherited = true
    }
    :child(name) => {
      number = @names.get_or_insert(name, Number(@names.size + 1))
      @automaton.states[source].name_bits |= bit_of(number)
      @automaton.children[(source, number)] = target
    }
    :any_child => @automaton.states[source].any_child = target
    :capture(capture) => {
      id = @shared_capture(shape, capture)
      @automaton.states[source].captures.push((id, target))
    }
    :attribute(_) | :position(_) => {}
  }
}

fn Builder.shape_after(edit self, shape: Shape, name: Str) -> Shape {
  @shapes.get_or_insert((shape, copy name), Shape(@shapes.size + 1))
}

fn Builder.shared_capture(edit self, before: Shape, capture: Capture) -> CaptureId {
  id = @captures.get_or_insert((before, capture), CaptureId(@captures.size))
  if id == @automaton.captures.size {
    shape = @shape_after(before, capture.name)
    source: Source = match capture.source {
      :attribute(name) => :attribute(Needle.new(name))
      :node_name => :node_name
      :position => :position
    }

    @automaton.captures.push(SharedCapture { name: capture.name, shape, source })
  }

  id
}

// Gathers each state's tests into switches.
pub fn Builder.finish(take self) -> Automaton {
  var automaton = take @automaton
  automaton.names = Dictionary.new(@names.keys())

  var by_attribute = Map<(StateId, Text, Family), List<Branch>>()
  var by_position = Map<StateId, List<PositionBranch>>()
  for ((source, move), target) in take @targets.into_list() {
    match take move {
      :attribute(test) => {
        group = (source, copy test.name, switch.family_of(test))
        by_attribute.get_or_insert(group, []).push(Branch { test, target })
      }
      :position(positions) => {
        by_position.get_or_insert(source, []).push(PositionBranch { positions, target })
      }
      :any_depth | :child(_) | :any_child | :capture(_) => {}
    }
  }

  automaton.switches.reserve_exact(by_attribute.size + by_position.size)
  for group, edit branches in by_attribute {
    branches.sort_with((a, b) => automaton.is_more_promising(a.target, b.target))
    automaton.add_switch(group.0, Switch.of_attribute(branches))
  }

  for source, edit branches in by_position {
    branches.sort_with((a, b) => automaton.is_more_promising(a.target, b.target))
    automaton.add_switch(source, Switch.of_positions(branches))
  }

  for at in 0..automaton.states.size { automaton.sort_switches(StateId(at)) }

  automaton.states.shrink_to_fit()
  automaton
}

// If a state doesn't matter, then nor does any that's less promising.
fn Automaton.is_more_promising(self, one: StateId, other: StateId) -> Bool {
  not @states[other].is_lasting and @matters(one, @states[other].ceiling)
}

fn Automaton.sort_switches(edit self, id: StateId) {
  var ids = @states[id].switches.take()
  ids.sort_with((a, b) => @is_more_promising(@switches[a].first_target, @switches[b].first_target))
  @states[id].switches = ids
}

fn Automaton.add_switch(edit self, source: StateId, take added: Switch) {
  @states[source].switches.push(SwitchId(@switches.size))
  @switches.push(added)
}
