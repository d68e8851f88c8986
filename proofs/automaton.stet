part of automaton

// The path is all the moves from the start, and the name and the capture are the move's numbers.
pub spec data Edge {
  source: StateId,
  move: Move,
  name: Number,
  capture: CaptureId,
  path: List<Move>,
}

// Only its path means anything.
spec fn start_edge() -> Edge {
  Edge { source: StateId(0), move: :any_child, name: 0, capture: 0, path: [] }
}

// It has a child's number, but not yet a sibling's or a capture's.
spec fn Builder.edge_for(self, source: StateId, move: Move) -> Edge {
  name = if move is :child(text) { @names.get(text) else 0 } else { 0 }
  before = @automaton.edges.get(Int(source)) else start_edge()
  Edge { source, move, name, capture: 0, path: before.path + [move] }
}

pub spec fn is_test(move: Move) -> Bool { move is :value(_) | :position(_) }

pub spec fn counts(move: Move) -> Bool {
  move is :position(_) | :capture(Capture { source: :position, .. })
}

// Whether each gate is for this mode, and only an early one has moves after it that could affect
// other nodes.
pub spec fn are_gated_for(moves: [Move], mode: ModeId) -> Bool {
  every at, move in moves {
    if move is :gate(gate) {
      gate.mode == mode
        and (gate.kind == :early or every later in at..moves.size { not lasts(moves[later]) })
    }
  }
}

pub spec fn is_edge(edges: [Edge], target: Int, source: Int, move: Move) -> Bool {
  0 < target < edges.size and Int(edges[target].source) == source and edges[target].move == move
}

pub spec fn outranks(rules: [Candidate], rule: Int, rival: RuleId?) -> Bool {
  other = rival else return true
  0 <= rule < rules.size
    and other < rules.size
    and (rules[rule].rank > rules[other].rank
      or (rules[rule].rank == rules[other].rank and rule < other))
}

pub spec fn Automaton.pattern_of(self, rule: Int) -> [Move] {
  if 0 <= rule < @ends.size and Int(@ends[rule]) < @edges.size {
    @edges[Int(@ends[rule])].path
  } else {
    []
  }
}

pub spec fn Automaton.is_named_child(self, target: Int, source: Int, name: Number) -> Bool {
  0 < target < @edges.size
    and Int(@edges[target].source) == source
    and @edges[target].move is :child(_)
    and @edges[target].name == name
}

// Whether a state is kept track of in a mode. It isn't if it's past an early gate that's shut,
// since no rule that goes through it can apply to any descendant.
pub spec fn Automaton.serves(self, state: Int, mode: ModeId) -> Bool {
  decreases state

  if @gates.switching.has(mode) or not 0 < state < @edges.size { return true }

  Edge { source, move, .. } = @edges[state]
  not (move is :gate(Gate { kind: :early, mode: own }) and own != mode)
    and (Int(source) >= state or @serves(Int(source), mode))
}

pub proof fn serves_its_rules(automaton: Automaton, state: StateId, rule: RuleId) {
  require automaton.has_edges(), automaton.has_routes(), automaton.has_lasting()
  require automaton.routes.has((state, rule))
  decreases Int(state)
  claim automaton.serves(Int(state), automaton.modes[rule])
  claim automaton.serves(Int(automaton.edges[Int(state)].source), automaton.modes[rule])

  source = automaton.edges[Int(state)].source
  if Int(source) > 0 { serves_its_rules(automaton, source, rule) }
}

// Whether it has these rules, with patterns that mean the same. `names` has the name of each of its
// modes.
pub spec fn Automaton.stands_for(self, plain: [PlainRule], names: [Text]) -> Bool {
  names.get(0) == "default"
    and dictionary.are_distinct(names)
    and plain.size == @rules.size
    and plain.size == @modes.size
    and every at, rule in plain {
      rewriting.are_alike(rule.moves, @pattern_of(at))
        and rule.rank == @rules[at].rank
        and names.get(@modes[at]) == rule.mode
        and match @rules[at].next_mode {
          some(next) => next < names.size and rule.mode_below == names[next]
          none => rule.mode_below is none
        }
    }
}

// All that a matcher relies on.
pub spec fn Automaton.is_valid(self) -> Bool {
  @has_edges()
    and has_plain_moves(@states, @edges)
    and has_children(@states, @edges, @children, @names.texts)
    and has_gates(@states, @edges, @gates)
    and has_captures(@states, @edges, @captures)
    and has_reads(@states, @edges, @reads, @names.texts)
    and @has_shapes()
    and @has_routes()
    and @has_lasting()
    and @has_ends()
    and @ends.size == @rules.size
    and @has_switches()
    and @decides_every_test()
    and @has_words()
}

pub spec fn Builder.is_valid(self) -> Bool {
  @has_tree()
    and @automaton.has_routes()
    and @automaton.has_lasting()
    and @automaton.has_ends()
    and @automaton.ends.size == @automaton.rules.size
}

spec fn Builder.has_tree(self) -> Bool {
  is_tree(@automaton, @names, @targets) and @has_capture_tables()
}

spec fn Builder.has_capture_tables(self) -> Bool {
  @automaton.has_shapes()
    and @captures.size == @automaton.captures.size
    and (every at, entry in @captures.entry_list() {
      entry.value == at and @automaton.captures[at].is_for(entry.key.1)
    })
    and @automaton.shape_names.size == @shapes.size + 1
    and every at, entry in @shapes.entry_list() {
      entry.value == at + 1 and @automaton.shape_names[at + 1] == entry.key.1
    }
}

pub spec fn Automaton.has_shapes(self) -> Bool {
  @shape_names.get(empty_shape) == "" and every capture in @captures {
    capture.shape != empty_shape and @shape_names.get(capture.shape) == capture.name
  }
}

pub spec fn SharedCapture.is_for(self, capture: Capture) -> Bool {
  @name == capture.name and match @source {
    :value(locator) => capture.source == :value(siblings.subject_of(locator))
    :node_name => capture.source is :node_name
    :position => capture.source is :position
  }
}

spec fn is_tree(
  automaton: Automaton,
  names: Map<Text, Number>,
  targets: Map<Exit, StateId>,
) -> Bool {
  Automaton { states, edges, .. } = automaton
  automaton.has_edges()
    and has_plain_moves(states, edges)
    and has_children(states, edges, automaton.children, names.entry_list().map(entry => entry.key))
    and has_gates(states, edges, automaton.gates)
    and has_captures(states, edges, automaton.captures)
    and has_reads(states, edges, automaton.reads, names.entry_list().map(entry => entry.key))
    and has_targets(edges, targets)
    and (every at, entry in names.entry_list() { entry.value == at + 1 })
    and (every state in states { state.switches.is_empty() })
    and automaton.switches.is_empty()
    and automaton.owners.is_empty()
    and automaton.deciders.is_empty()
}

pub spec fn Automaton.has_edges(self) -> Bool {
  @edges.size == @states.size > 0
    and @edges.size <= 1 << 32
    and @edges[0].path == []
    and not @states[0].is_inherited
    and every target in 1..@edges.size {
      edge = @edges[target]
      Int(edge.source) < target
        and edge.path == @edges[Int(edge.source)].path + [edge.move]
        and @states[target].is_inherited == (edge.move is :any_depth)
        and @may_follow(edge.source, edge.move)
        and (not counts(edge.move) or @states[edge.source].counts_siblings)
        and (not goes_down(edge.move) or @states[edge.source].has_child_moves())
    }
}

pub spec fn Automaton.may_follow(self, source: StateId, move: Move) -> Bool {
  Int(source) < @states.size
    and (goes_down(move)
      or (not @states[source].is_inherited and (Int(source) > 0 or move is :any_depth)))
}

pub spec fn has_plain_moves(states: [State], edges: [Edge]) -> Bool {
  (every source, state in states {
    (if state.any_depth is some(target) { is_edge(edges, Int(target), source, :any_depth) })
      and if state.any_child is some(target) { is_edge(edges, Int(target), source, :any_child) }
  })
    and every target in 1..edges.size {
      Int(edges[target].source) < states.size and match edges[target].move {
        :any_depth => states[Int(edges[target].source)].any_depth is some(id) and Int(id) == target
        :any_child => states[Int(edges[target].source)].any_child is some(id) and Int(id) == target
        else => true
      }
    }
}

pub spec fn has_children(
  states: [State],
  edges: [Edge],
  children: Map<(StateId, Number), StateId>,
  names: [Text],
) -> Bool {
  (every key, target in children {
    0 < Int(target) < edges.size
      and edges[Int(target)].move is :child(_)
      and edges[Int(target)].source == key.0
      and edges[Int(target)].name == key.1
  })
    and every target in 1..edges.size {
      edge = edges[target]
      if edge.move is :child(name) {
        0 < edge.name <= names.size
          and names[edge.name - 1] == name
          and children.get((edge.source, edge.name)) is some(id)
          and Int(id) == target
          and Int(edge.source) < states.size
          and states[Int(edge.source)].name_bits & bit_of(edge.name) != 0
      }
    }
}

pub spec fn has_gates(states: [State], edges: [Edge], all: Gates) -> Bool {
  all.are_for(edges) and every target in 1..edges.size {
    source = Int(edges[target].source)
    if edges[target].move is :gate(gate) {
      source < states.size and match gate.kind {
        :early => states[source].has_early_gates
        :late => states[source].has_late_gates
      }
    }
  }
}

pub spec fn has_captures(states: [State], edges: [Edge], captures: [SharedCapture]) -> Bool {
  (every source, state in states {
    every at, entry in state.captures {
      0 < Int(entry.1) < edges.size
        and edges[Int(entry.1)].capture == entry.0
        and Int(edges[Int(entry.1)].source) == source
        and edges[Int(entry.1)].move is :capture(_)
        and every earlier in 0..at { state.captures[earlier].1 != entry.1 }
    }
  })
    and every target in 1..edges.size {
      if edges[target].move is :capture(capture) {
        edges[target].capture < captures.size
          and captures[edges[target].capture].is_for(capture)
          and Int(edges[target].source) < states.size
          and any entry in states[Int(edges[target].source)].captures { Int(entry.1) == target }
      }
    }
}

pub spec fn has_reads(
  states: [State],
  edges: [Edge],
  reads: Set<(StateId, Number)>,
  names: [Text],
) -> Bool {
  states.size == edges.size and every target in 1..edges.size {
    edge = edges[target]
    Int(edge.source) < target
      and states[target].above
        == (if goes_down(edge.move) { edge.source } else { states[Int(edge.source)].above })
      and if pattern.sibling_read_by(edge.move) is some(name) {
        0 < edge.name <= names.size
          and names[edge.name - 1] == name
          and reads.has((states[target].above, edge.name))
      }
  }
}

spec fn has_targets(edges: [Edge], targets: Map<Exit, StateId>) -> Bool {
  (every step, target in targets {
    is_edge(edges, Int(target), Int(step.0), step.1) and (is_test(step.1) or step.1 is :capture(_))
  })
    and every target in 1..edges.size {
      if is_test(edges[target].move) {
        targets.get((edges[target].source, edges[target].move)) is some(id) and Int(id) == target
      }
    }
}

// What each state says of the rules that go through it is true.
pub spec fn Automaton.has_routes(self) -> Bool {
  @modes.size == @rules.size
    and @edges.size == @states.size
    and (every at in 1..@states.size { @states[at].ceiling < @rules.size })
    and (every at, rule in @rules {
      if rule.next_mode is some(next) { next == @modes[at] or @gates.switching.has(@modes[at]) }
    })
    and every id: StateId {
      every rule: RuleId {
        if @routes.has((id, rule)) {
          0 < Int(id) < @states.size
            and rule < @rules.size
            and not outranks(@rules, rule, @states[id].ceiling)
            and (@states[id].only_mode is none or @states[id].only_mode == @modes[rule])
            and (Int(@edges[Int(id)].source) == 0 or @routes.has((@edges[Int(id)].source, rule)))
            and (not goes_down(@edges[Int(id)].move)
              or @modes_below.has((@edges[Int(id)].source, @modes[rule])))
        }
      }
    }
}

pub spec fn Automaton.has_lasting(self) -> Bool {
  @edges.size == @states.size > 0
    and @states[0].is_lasting
    and (every state in @states {
      state.is_lasting or not (state.counts_siblings or state.has_child_moves())
    })
    and every target in 1..@states.size {
      Int(@edges[target].source) < @states.size
        and (not @states[target].is_lasting or @states[@edges[target].source].is_lasting)
        and if @edges[target].move is :gate(gate) {
          @states[target].only_mode == gate.mode
            and (gate.kind == :early or not @states[target].is_lasting)
        }
    }
}

pub spec fn Automaton.has_ends(self) -> Bool {
  @ends.size <= @rules.size
    and @modes.size == @rules.size
    and @ends.size <= 1 << 32
    and (every rule, end in @ends {
      Int(end) < @states.size
        and @routes.has((end, RuleId(rule)))
        and @states[end].ends_a_rule
        and not @states[end].is_inherited
        and @best.get((end, @modes[rule])) is some(best)
        and not outranks(@rules, rule, best)
    })
    and every key, rule in @best {
      rule < @ends.size and @ends[rule] == key.0 and @modes[rule] == key.1
    }
}

pub spec fn Automaton.has_switches(self) -> Bool {
  @owners.size == @switches.size
    and (every source, state in @states {
      every at, id in state.switches {
        id < @owners.size
          and Int(@owners[id]) == source
          and every earlier in 0..at { state.switches[earlier] != id }
      }
    })
    and (every id, asked in @switches {
      every at, check in asked.checks {
        is_test(check.move)
          and is_edge(@edges, Int(check.target), Int(@owners[id]), check.move)
          and @deciders.get(check.target) is some(decider)
          and decider == id
          and every earlier in 0..at {
            @is_as_promising(asked.checks[earlier].target, check.target)
          }
      }
    })
    and every target, id in @deciders {
      id < @switches.size
        and Int(@owners[id]) < @states.size
        and @states[@owners[id]].switches.has(id)
        and any check in @switches[id].checks { check.target == target }
    }
}

pub spec fn Automaton.decides_every_test(self) -> Bool {
  every target: StateId {
    if 0 < Int(target) < @edges.size and is_test(@edges[Int(target)].move) { @deciders.has(target) }
  }
}

pub spec fn Automaton.has_words(self) -> Bool { have_words_in(@switches, @words.texts) }

spec fn have_words_in(switches: [Switch], words: [Text]) -> Bool {
  every asked in switches {
    asked.locator is not some(:before(_)) or every word in asked.words { words.has(word) }
  }
}

// If the one doesn't matter, then nor does the other.
pub spec fn Automaton.is_as_promising(self, one: StateId, other: StateId) -> Bool {
  Int(one) < @states.size
    and Int(other) < @states.size
    and (@states[one].is_lasting
      or not (@states[other].is_lasting
        or outranks(@rules, @states[other].ceiling, @states[one].ceiling)))
}

spec fn Automaton.are_ranked_tests(self, tests: [Test]) -> Bool {
  (every test in tests {
    is_test(test.move)
      and is_edge(@edges, Int(test.target), Int(test.source), test.move)
      and Int(test.source) < @states.size
  })
    and every later in 0..tests.size {
      every at in 0..later {
        tests[at].target != tests[later].target
          and if tests[at].source == tests[later].source {
            tests[at].move != tests[later].move
              and @is_as_promising(tests[at].target, tests[later].target)
          }
      }
    }
}

spec fn Automaton.is_rank_of(self, ranked: Ranked, targets: Map<Exit, StateId>) -> Bool {
  if ranked.at >= targets.size { return false }

  entry = targets.entry_list()[ranked.at]
  is_test(entry.key.1)
    and ranked.source == entry.key.0
    and Int(entry.value) < @states.size
    and ranked.is_lasting == @states[entry.value].is_lasting
    and ranked.ceiling == @states[entry.value].ceiling
    and ranked.ceiling < @rules.size
    and ranked.rank == @rules[ranked.ceiling].rank
}

spec fn decided_by(
  deciders: SpecMap<StateId, SwitchId>,
  tests: [Test],
  id: SwitchId,
) -> SpecMap<StateId, SwitchId> {
  claim every target: StateId {
    result.get(target)
      == if (any test in tests { test.target == target }) { id } else { deciders.get(target) }
  }

  last = tests.last() else return deciders
  decided_by(deciders, tests[..tests.size - 1], id).with_entry(last.target, id)
}

// The rest say what a step of the building leaves alone.

spec fn have_same_moves(states: [State], before: [State]) -> Bool {
  states.size == before.size and every at, state in states {
    state == State {
      ..before[at],
      ceiling: state.ceiling,
      only_mode: state.only_mode,
      is_lasting: state.is_lasting,
      ends_a_rule: state.ends_a_rule,
    }
  }
}

spec fn Automaton.only_adds_a_move_to(
  self,
  before: Automaton,
  source: StateId,
  move: Move,
  rule: RuleId,
  mode: ModeId,
) -> Bool {
  before.edges.is_prefix_of(@edges)
    and before.states.size <= @states.size <= before.states.size + 1
    and (every at, was in before.states {
      state = @states[at]
      state.ceiling == was.ceiling
        and state.only_mode == was.only_mode
        and state.is_lasting == was.is_lasting
        and state.ends_a_rule == was.ends_a_rule
        and state.is_inherited == was.is_inherited
        and ((at == Int(source) and (goes_down(move) or counts(move)))
          or (state.counts_siblings == was.counts_siblings
            and state.has_child_moves() == was.has_child_moves()))
    })
    and every at in before.states.size..@states.size {
      state = @states[at]
      state.ceiling == rule
        and state.only_mode == mode
        and not (state.is_lasting or state.counts_siblings or state.has_child_moves())
    }
}

spec fn Automaton.only_adds_switches_to(self, before: Automaton) -> Bool {
  identical(self, Automaton {
    ..before,
    states: @states,
    switches: @switches,
    words: @words,
    owners: @owners,
    deciders: @deciders,
  })
    and @states.size == before.states.size
    and every at, state in @states {
      state == State { ..before.states[at], switches: state.switches }
    }
}

proof fn keeps_tree(
  before: Automaton,
  after: Automaton,
  names: Map<Text, Number>,
  targets: Map<Exit, StateId>,
) {
  require is_tree(before, names, targets), have_same_moves(after.states, before.states)
  require after.edges == before.edges,
    identical(after.children, before.children),
    identical(after.gates, before.gates),
    identical(after.reads, before.reads)
  require identical(after.captures, before.captures),
    after.switches.is_empty(),
    after.owners.is_empty(),
    after.deciders.is_empty()
  claim is_tree(after, names, targets)
}

proof fn is_finished(
  automaton: Automaton,
  before: Automaton,
  names: Map<Text, Number>,
  targets: Map<Exit, StateId>,
) {
  require is_tree(before, names, targets),
    before.has_routes(),
    before.has_lasting(),
    before.has_ends()
  require before.has_shapes(),
    before.ends.size == before.rules.size,
    before.names.texts == names.entry_list().map(entry => entry.key)
  require automaton.only_adds_switches_to(before),
    automaton.has_switches(),
    automaton.decides_every_test(),
    automaton.has_words()
  claim automaton.is_valid()
}
