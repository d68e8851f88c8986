// All of a table's patterns as one tree of states, in which patterns that begin with the same moves
// share the states for them. A node *reaches* a state if its ancestry matches the moves that lead
// there from the start.

part proofs/automaton

import ./captures { Shape, empty_shape }
import ./dictionary { Dictionary, Number }
import ./gates { Gate, Gates }
import ./meaning { PlainRule }
import ./pattern { Capture, Move, goes_down }
import ./rewriting
import ./siblings { Locator }
import ./sorting
import ./switch { Switch, Test }

pub type StateId = index of Automaton.states
pub type ModeId = u32

// These are positions in an automaton's lists. A RuleId is also the rule's position in its table.
pub type RuleId = u32
pub type SwitchId = u32
pub type CaptureId = u32

// What matching needs to know of a rule.
pub data Candidate {
  rank: Int,

  // The mode of the children of a node that it wins, or none if no rule applies to them.
  next_mode: ModeId?,
}

// A capture's Source, in a form that's quick to find.
pub type SourceLocator = value(Locator) | node_name | position

// A capture, as it's made in all the patterns that have the same names before it.
pub data SharedCapture { name: Text, shape: Shape, source: SourceLocator }

pub data State {
  // The moves to a child of the node that reached this state. Those to a named child are in
  // `Automaton.children`, and each sets its name's bit here.
  name_bits: u64 = 0,
  any_child: StateId? = none,

  // The moves that stay on that node. The most promising switch is first.
  switches: List<SwitchId> = [],
  captures: List<(CaptureId, StateId)> = [],
  any_depth: StateId? = none,

  // Whether it has gates of each kind, in `Automaton.gates`.
  has_late_gates: Bool = false,
  has_early_gates: Bool = false,

  // The state that the node's parent reached on the way here, from which the last step went down.
  above: StateId = StateId(0),

  // The names that are captured on the way here.
  shape: Shape = empty_shape,

  // Whether an any-depth move leads here, so that a node's descendants reach this state if it does.
  is_inherited: Bool = false,

  // Whether one of its moves tests or captures a position.
  counts_siblings: Bool = false,
  ends_a_rule: Bool = false,

  // Whether reaching it can affect other nodes, since a pattern goes on to a child or a position.
  is_lasting: Bool = false,

  // The best of the rules that end here or go on from here, and their mode if they all have one.
  ceiling: RuleId,
  only_mode: ModeId?,
}

pub fn State.has_child_moves(self) -> Bool { @name_bits != 0 or @any_child is not none }

pub type Automaton {
  pub readonly states: List<State> = [State { is_lasting: true, ceiling: 0, only_mode: none }],
  pub readonly rules: List<Candidate> = [],
  pub readonly switches: List<Switch> = [],
  pub readonly captures: List<SharedCapture> = [],

  // A number for each name that some pattern mentions, so that a node's name is hashed only once.
  pub readonly names: Dictionary = Dictionary.new([]),
  children: Map<(StateId, Number), StateId> = Map(),

  pub readonly gates: Gates,

  // The words that are looked for in siblings' values.
  pub readonly words: Dictionary = Dictionary.new([]),

  // For each state and mode, the best of the mode's rules whose patterns end there.
  pub readonly best: Map<(StateId, ModeId), RuleId> = Map(),

  // Each state, with the modes of the rules whose patterns go on from it by a move to a child.
  pub readonly modes_below: Set<(StateId, ModeId)> = Set(),

  // Each state, with the names that the steps which go down from it have in a `before`.
  pub readonly reads: Set<(StateId, Number)> = Set(),

  // For each state, the move that leads to it.
  pub readonly edges: ProofOnly<List<Edge>> = proof_only([start_edge()]),

  // Each rule's mode and last state, and the states that its pattern goes through.
  pub readonly modes: ProofOnly<List<ModeId>> = proof_only([]),
  pub readonly ends: ProofOnly<List<StateId>> = proof_only([]),
  pub readonly routes: ProofOnly<SpecSet<(StateId, RuleId)>> =
    proof_only(SpecSet<(StateId, RuleId)>()),

  // The last name of each shape.
  pub readonly shape_names: ProofOnly<List<Text>> = proof_only([""]),

  // The state that each switch belongs to, and the switch that leads to each test's target.
  pub readonly owners: ProofOnly<List<StateId>> = proof_only([]),
  pub readonly deciders: ProofOnly<SpecMap<StateId, SwitchId>> =
    proof_only(SpecMap<StateId, SwitchId>()),
}

// The state that the document reaches, above its root.
internal fn Automaton.start(self) -> StateId {
  proved require @states.size > 0

  StateId.at(@states, 0)
}

fn bit_of(name: Number) -> u64 { 1 << (name % 64) }

internal fn Automaton.child(self, source: StateId, name: Number) -> StateId? {
  proved require @is_valid() and Int(source) < @states.size
  claim if result is some(found) { @is_named_child(Int(found), Int(source), name) }
  claim every other in 1..@edges.size {
    if @is_named_child(other, Int(source), name) { result is some(found) and Int(found) == other }
  }

  if @states[source].name_bits & bit_of(name) == 0 { return none }
  @children.get((source, name))
}

// The higher rank wins, and then the rule that was registered first.
internal fn Automaton.beats(self, rule: RuleId, rival: RuleId?) -> Bool {
  proved require rule < @rules.size and (rival else rule) < @rules.size
  claim result == outranks(@rules, rule, rival)

  other = rival else return true
  (rank, other_rank) = (@rules[rule].rank, @rules[other].rank)
  rank > other_rank or (rank == other_rank and rule < other)
}

// Whether a node's reaching a state can make a difference, once it's known to match `best`.
internal fn Automaton.matters(self, id: StateId, best: RuleId?) -> Bool {
  proved require @has_routes() and 0 < Int(id) < @states.size
  proved require if best is some(rule) { rule < @rules.size }

  @states[id].is_lasting or @beats(@states[id].ceiling, best)
}

// A move, with the state that it leaves.
type Exit = (StateId, Move)

// Holds what's only needed while rules are being added.
pub type Builder {
  pub readonly automaton: Automaton,
  names: Map<Text, Number> = Map(),

  // Where tests and captures lead.
  targets: Map<Exit, StateId> = Map(),

  // What a capture, or just its name, makes of the shape before it.
  captures: Map<(Shape, Capture), CaptureId> = Map(),
  shapes: Map<(Shape, Text), Shape> = Map(),
}

// The switching modes are those that will have a rule which switches to another.
pub fn Builder.new(take switching: Set<ModeId>) -> Builder {
  claim result.is_valid() and result.automaton.rules.is_empty()
  claim identical(result.automaton.gates.switching, switching)

  Builder { automaton: Automaton { gates: Gates.new(switching) } }
}

// Adds the table's next rule.
internal fn Builder.add(edit self, take moves: List<Move>, mode: ModeId, candidate: Candidate) {
  proved require @is_valid() and pattern.are_whole_steps(moves) and are_gated_for(moves, mode)
  proved require (candidate.next_mode else mode) == mode or @automaton.gates.switching.has(mode)
  claim @is_valid() and identical(@automaton.gates.switching, old @automaton.gates.switching)
  claim @automaton.rules == old @automaton.rules + [candidate]
  claim @automaton.modes == old @automaton.modes + [mode]
  claim every rule in 0..old @automaton.rules.size {
    @automaton.pattern_of(rule) == (old @automaton).pattern_of(rule)
  }

  claim @automaton.pattern_of(old @automaton.rules.size) == moves

  rule = id_for(@automaton.rules.size)
  @automaton.rules.push(candidate)
  @automaton.modes = proof_only(@automaton.modes + [mode])

  last_lasting = moves.find_last_where(lasts)
  var at = @automaton.start()
  for index, move in take moves {
    invariant @has_tree() and @automaton.has_routes() and @automaton.has_lasting()
    invariant @automaton.has_ends()
    invariant Int(at) < @automaton.edges.size
      and @automaton.edges[Int(at)].path == (old moves)[..index]
    invariant (index == 0) == (Int(at) == 0)
    invariant index == 0
      or (@automaton.routes.has((at, rule))
        and @automaton.edges[Int(at)].move == (old moves)[index - 1])
    invariant if last_lasting is some(last) and index <= last { @automaton.states[at].is_lasting }

    at = @follow(at, move, rule, mode, last_lasting is some(last) and index < last)
  }

  spec before = @automaton
  @automaton.end_rule(at, rule, mode)
  proof keeps_tree(before, @automaton, @names, @targets)
}

// Takes a rule along one move, and returns the state that it leads to.
fn Builder.follow(
  edit self,
  source: StateId,
  take move: Move,
  rule: RuleId,
  mode: ModeId,
  is_lasting: Bool,
) -> StateId {
  proved require @has_tree()
    and @automaton.has_routes()
    and @automaton.has_lasting()
    and @automaton.has_ends()
  proved require @automaton.may_follow(source, move)
  proved require if move is :gate(gate) {
    gate.mode == mode and (gate.kind == :early or not is_lasting)
  }

  proved require rule < @automaton.rules.size and @automaton.modes[rule] == mode
  proved require Int(source) == 0 or @automaton.routes.has((source, rule))
  proved require if is_lasting or goes_down(move) or counts(move) {
    @automaton.states[source].is_lasting
  }

  claim @has_tree()
    and @automaton.has_routes()
    and @automaton.has_lasting()
    and @automaton.has_ends()
  claim (old @automaton.edges).is_prefix_of(@automaton.edges)
  claim is_edge(@automaton.edges, Int(result), Int(source), move)
  claim @automaton.routes.has((result, rule))
  claim if is_lasting { @automaton.states[result].is_lasting }

  is_downward = move is :child(_) | :any_child
  target = @target(source, move, rule, mode)
  @automaton.add_to_route(source, target, rule, mode, is_downward, is_lasting)
  target
}

fn Automaton.add_to_route(
  edit self,
  source: StateId,
  target: StateId,
  rule: RuleId,
  mode: ModeId,
  is_downward: Bool,
  is_lasting: Bool,
) {
  proved require @has_edges() and @has_routes() and @has_lasting() and @has_ends()
  proved require 0 < Int(target) < @edges.size and @edges[Int(target)].source == source
  proved require is_downward == goes_down(@edges[Int(target)].move)
  proved require if @edges[Int(target)].move is :gate(gate) {
    gate.mode == mode and (gate.kind == :early or not is_lasting)
  }

  proved require rule < @rules.size and @modes[rule] == mode
  proved require Int(source) == 0 or @routes.has((source, rule))
  proved require if is_lasting { @states[source].is_lasting }
  claim @has_routes() and @has_lasting() and @has_ends() and have_same_moves(@states, old @states)
  claim @routes.has((target, rule))
  claim if is_lasting { @states[target].is_lasting }

  if is_downward { @modes_below.add((source, mode)) }
  is_better = @beats(rule, @states[target].ceiling)
  edit state = @states[target]
  if is_better { state.ceiling = rule }
  if state.only_mode != mode { state.only_mode = none }
  if is_lasting { state.is_lasting = true }
  @routes = proof_only(@routes.with_key((target, rule)))
}

fn Automaton.end_rule(edit self, at: StateId, rule: RuleId, mode: ModeId) {
  proved require @has_edges() and @has_routes() and @has_lasting() and @has_ends()
  proved require rule == @ends.size and rule < @rules.size and @modes[rule] == mode
  proved require @routes.has((at, rule)) and not @states[at].is_inherited
  claim @has_routes() and @has_lasting() and @has_ends() and have_same_moves(@states, old @states)
  claim @ends == old @ends + [at]

  @states[at].ends_a_rule = true
  if @beats(rule, @best.get((at, mode))) { @best[(at, mode)] = rule }
  @ends = proof_only(@ends + [at])
}

fn id_for(position: Int) -> u32 {
  claim result == position

  u32.of(position) else panic("a table has fewer than 2^32 rules, shapes and switches")
}

// Whether the state before a move can affect other nodes.
pub fn lasts(move: Move) -> Bool { move is :child(_) | :any_child or is_counted(move) }

fn is_counted(move: Move) -> Bool {
  claim result == counts(move)

  move is :position(_) | :capture(Capture { source: :position, .. })
}

// Returns where a rule's move leads, which is a new state unless an earlier rule has made it.
fn Builder.target(
  edit self,
  source: StateId,
  take move: Move,
  rule: RuleId,
  mode: ModeId,
) -> StateId {
  proved require @has_tree() and @automaton.may_follow(source, move)
  claim @has_tree()
  claim is_edge(@automaton.edges, Int(result), Int(source), move)
  claim @automaton.only_adds_a_move_to(old @automaton, source, move, rule, mode)

  exit = (source, take move)
  fresh = StateId(@automaton.states.size)
  target = @link(exit, fresh)
  if target == fresh { @add_state(source, exit.1, rule, mode) }
  target
}

// Returns where a move leads from its state, after making that `fresh` if the move is new there.
inline fn Builder.link(edit self, exit: Exit, fresh: StateId) -> StateId {
  proved require Int(exit.0) < @automaton.states.size

  (source, move) = exit
  edit state = @automaton.states[source]
  if is_counted(move) { state.counts_siblings = true }
  match move {
    :any_depth => fill(edit state.any_depth, fresh)
    :any_child => fill(edit state.any_child, fresh)
    :child(name) => {
      number = number_name(edit @names, name)
      state.name_bits |= bit_of(number)
      @automaton.children.get_or_insert((source, number), fresh)
    }
    :gate(gate) => {
      if gate.kind == :early { state.has_early_gates = true } else { state.has_late_gates = true }
      @automaton.gates.add(source, gate, fresh)
    }
    :value(_) | :position(_) | :capture(_) => @targets.get_or_insert(exit, fresh)
  }
}

fn fill(edit slot: StateId?, fresh: StateId) -> StateId {
  target = slot else fresh
  slot = target
  target
}

fn number_name(edit names: Map<Text, Number>, name: Str) -> Number {
  names.get_or_insert(name, dictionary.number_at(names.size))
}

// Adds the state that a new move leads to.
inline fn Builder.add_state(edit self, source: StateId, move: Move, rule: RuleId, mode: ModeId) {
  above = if move is :child(_) | :any_child { source } else { @automaton.states[source].above }
  spec var edge = @edge_for(source, move)
  if pattern.sibling_read_by(move) is some(name) {
    @record_read(above, name)
    spec edge.name = @names[name]
  }

  var shape = @automaton.states[source].shape
  if move is :capture(capture) {
    id = @record_capture(source, capture, edit shape)
    spec edge.capture = id
  }

  is_inherited = move is :any_depth
  @automaton.states.push(State { above, shape, is_inherited, ceiling: rule, only_mode: mode })
  @automaton.edges = proof_only(@automaton.edges + [edge])
}

// Notes that a step which goes down from a state has this name in a `before`.
inline fn Builder.record_read(edit self, above: StateId, name: Str) {
  @automaton.reads.add((above, number_name(edit @names, name)))
}

// Notes that a capture leads from a state to the next that's added, and adds its name to the shape.
inline fn Builder.record_capture(
  edit self,
  source: StateId,
  capture: Capture,
  edit shape: Shape,
) -> CaptureId {
  proved require Int(source) < @automaton.states.size and @has_capture_tables()

  id = @shared_capture(shape, capture)
  shape = @automaton.captures[id].shape
  @automaton.states[source].captures.push((id, StateId(@automaton.states.size)))
  id
}

fn Builder.shared_capture(edit self, before: Shape, capture: Capture) -> CaptureId {
  proved require @has_capture_tables()
  claim @has_capture_tables() and (old @automaton.captures).is_prefix_of(@automaton.captures)
  claim result < @automaton.captures.size and @automaton.captures[result].is_for(capture)

  id = @captures.get_or_insert((before, capture), CaptureId(@captures.size))
  if id == @automaton.captures.size {
    shape = @shapes.get_or_insert((before, copy capture.name), id_for(@shapes.size + 1))
    spec names = @automaton.shape_names
    @automaton.shape_names =
      proof_only(if shape == names.size { names + [capture.name] } else { names })
    source: SourceLocator = match capture.source {
      :value(subject) => :value(siblings.locator_for(subject))
      :node_name => :node_name
      :position => :position
    }

    @automaton.captures.push(SharedCapture { name: capture.name, shape, source })
  }

  id
}

// Gathers each state's tests into switches.
internal fn Builder.finish(take self) -> Automaton {
  proved require @is_valid()
  claim result.is_valid()
  claim result.rules == @automaton.rules and result.modes == @automaton.modes
  claim result.edges == @automaton.edges and result.ends == @automaton.ends

  spec (names, targets) = (@names, @targets)
  var automaton = take @automaton
  automaton.states.shrink_to_fit()
  automaton.names = Dictionary.new(@names.keys())

  // This order carries over to a switch's tests, and to a state's switches.
  tests = automaton.ranked_tests(@targets)
  spec before = automaton
  var start = 0
  while start < tests.size {
    invariant every at, test in tests { automaton.deciders.has(test.target) == (at < start) }

    source = tests[start].source
    end = start + (tests[start..].find_where(test => test.source != source) else tests.size - start)
    automaton.add_switches(tests[start..end], source, proof_only(before))
    start = end
  }

  automaton.words = words_of_siblings(automaton.switches)
  proof is_finished(automaton, before, names, targets)
  automaton
}

fn words_of_siblings(switches: [Switch]) -> Dictionary {
  claim have_words_in(switches, result.texts)

  var words = Set<Text>()
  for at, asked in switches {
    invariant have_words_in(switches[..at], words.keys())

    if asked.locator is some(:before(_)) { words.extend(asked.words) }
  }

  Dictionary.new(words.keys())
}

// Lists the tests by their states, with the most promising of each state's first.
fn Automaton.ranked_tests(self, targets: Map<Exit, StateId>) -> List<Test> {
  from targets
  proved require @has_edges() and @has_routes() and has_targets(@edges, targets)
  claim @are_ranked_tests(result)
  claim every target in 1..@edges.size {
    if is_test(@edges[target].move) {
      any test in result { Int(test.target) == target }
    }
  }

  var ranked = List<Ranked>()
  for at in 0..targets.size {
    invariant every one in ranked { one.at < at and @is_rank_of(one, targets) }
    invariant ranked.all_distinct(one => one.at)
    invariant every done in 0..at {
      if is_test(targets.key_at(done).1) {
        any one in ranked { one.at == done }
      }
    }

    (source, move) = targets.key_at(at)
    if move is :capture(_) { continue }

    State { is_lasting, ceiling, .. } = @states[targets.value_at(at)]
    ranked.push(Ranked { source, at: u32(at), is_lasting, ceiling, rank: @rules[ceiling].rank })
  }

  in_order = sorting.sorted(ranked, comes_before)

  in_order.map(one => Test {
    source: one.source,
    move: targets.key_at(one.at).1,
    target: targets.value_at(one.at),
  })
}

// Adds a switch for each family of one state's tests.
fn Automaton.add_switches(edit self, tests: [Test], source: StateId, base: ProofOnly<Automaton>) {
  proved require @has_switches() and @only_adds_switches_to(base) and base.are_ranked_tests(tests)
  proved require every test in tests { test.source == source and not @deciders.has(test.target) }
  claim @has_switches() and @only_adds_switches_to(base)
  claim every target: StateId {
    @deciders.has(target)
      == ((old @deciders).has(target) or any test in tests { test.target == target })
  }

  // Most states have one test, which needs no Map.
  if tests.size == 1 { return @add_switch(tests, source, base) }

  groups = tests.group_by(test => switch.family_of(test.move))
  for family, group in groups {
    invariant @has_switches() and @only_adds_switches_to(base)
    invariant every target: StateId {
      @deciders.has(target)
        == ((old @deciders).has(target) or any test in tests {
          test.target == target and not _rest.has(switch.family_of(test.move))
        })
    }

    prove identical(group, tests.filter(test => switch.family_of(test.move) == family))
    prove base.are_ranked_tests(group)
    @add_switch(group, source, base)
  }
}

fn Automaton.add_switch(edit self, tests: [Test], source: StateId, base: ProofOnly<Automaton>) {
  proved require @has_switches() and @only_adds_switches_to(base) and base.are_ranked_tests(tests)
  proved require tests.size > 0
  proved require every test in tests {
    test.source == source
      and not @deciders.has(test.target)
      and switch.family_of(test.move) == switch.family_of(tests[0].move)
  }

  claim @has_switches() and @only_adds_switches_to(base)
  claim every target: StateId {
    @deciders.has(target)
      == ((old @deciders).has(target) or any test in tests { test.target == target })
  }

  id = id_for(@switches.size)
  @states[source].switches.push(id)
  @switches.push(Switch.new(tests))
  @owners = proof_only(@owners + [source])
  @deciders = proof_only(decided_by(@deciders, tests, id))
}

// A test's position in `Builder.targets`, and what decides whether its target matters.
data Ranked { source: StateId, at: u32, is_lasting: Bool, ceiling: RuleId, rank: Int }

// If the target of one of a state's tests doesn't matter, then nor does that of any later one.
fn comes_before(one: Ranked, other: Ranked) -> Bool {
  if one.source != other.source { return one.source < other.source }
  not other.is_lasting
    and (one.is_lasting
      or one.rank > other.rank
      or (one.rank == other.rank and one.ceiling < other.ceiling))
}
