part of planner

// All that a test can find out about a node. For each state, it has the position that the node
// would have among the siblings that reach it.
pub spec data Sight {
  attributes: List<Attribute>,
  positions: List<Int>,
  siblings: Siblings,
  depth: Int,
}

pub spec fn Sight.position(self, state: Int) -> Int { max(@positions.get(state) else 1, 1) }

pub spec fn Sight.is_of(self, attributes: [Attribute], siblings: Siblings, depth: Int) -> Bool {
  @attributes == attributes and identical(@siblings, siblings) and @depth == depth
}

pub spec fn Sight.value_of(self, automaton: Automaton, subject: Subject) -> [u8]? {
  @siblings.value_for(automaton.names, subject, @attributes, @depth)
}

// The value that a switch tests.
pub spec fn Sight.value_for(self, automaton: Automaton, switch: SwitchId) -> [u8]? {
  @value_of(automaton, subject_of(try automaton.switches.get(switch)?.locator))
}

// The terms that a switch looks at, if it tests terms.
spec fn Sight.terms_for(self, automaton: Automaton, switch: SwitchId) -> [[u8]] {
  if automaton.switches.get(switch) is some(asked) and asked.tests_attribute_names() {
    return attribute_names(@attributes)
  }

  value = @value_for(automaton, switch) else return []
  value.word_list()
}

pub spec fn Node.is_seen_by(
  self,
  automaton: Automaton,
  counts: Counts,
  siblings: Siblings,
) -> Bool {
  @sight.is_of(@attributes, siblings, @depth)
    and @depth > 0
    and @depth >= counts.deepest()
    and every state: StateId {
      if Int(state) < automaton.states.size {
        @sight.position(Int(state)) == counts.reached(state, @depth) + 1
      }
    }
}

pub spec fn FoundTerms.are_for(self, automaton: Automaton, sight: Sight) -> Bool {
  every id, numbers in @by_switch {
    id < automaton.switches.size
      and automaton.switches[id].are_terms_in(numbers, sight.terms_for(automaton, id))
  }
}

pub spec fn Sight.gives(self, automaton: Automaton, answer: Answer) -> Bool {
  Question { switch, argument } = answer.question
  switch < automaton.switches.size
    and switch < automaton.owners.size
    and automaton.switches[switch].gives(
      answer.symbol,
      @value_for(automaton, switch),
      argument,
      @position(Int(automaton.owners[switch])),
    )
    and if automaton.switches[switch].tests_attribute_names() {
      automaton.switches[switch].gives_term(answer.symbol, attribute_names(@attributes), argument)
    }
}

// A bare node has no attributes.
pub spec fn Sight.agrees_with(
  self,
  automaton: Automaton,
  is_bare: Bool,
  answers: [Answer],
) -> Bool {
  @attributes.is_empty() == is_bare and every answer in answers { @gives(automaton, answer) }
}

pub spec fn Sight.passes(self, automaton: Automaton, target: Int) -> Bool {
  0 <= target < automaton.edges.size
    and meaning.passes(
      automaton.edges[target].move,
      if automaton.edges[target].move is :value(test) {
        @value_of(automaton, test.subject)
      } else {
        none
      },
      @position(Int(automaton.edges[target].source)),
    )
}

pub spec fn is_active(active: [Reached], state: Int) -> Bool {
  any reached in active { Int(reached.state) == state }
}

// Since its states are in order, a context has at most one entry for each.
pub spec fn is_context(automaton: Automaton, active: [Reached]) -> Bool {
  every later in 0..active.size {
    Int(active[later].state) < automaton.states.size
      and every at in 0..later { active[at].state < active[later].state }
  }
}

// Whether the move to a state goes from one of these to a child that has this name.
pub spec fn enters(automaton: Automaton, above: [Reached], name: Number, state: Int) -> Bool {
  if not 0 < state < automaton.edges.size { return false }

  edge = automaton.edges[state]
  goes_down(edge.move)
    and is_active(above, Int(edge.source))
    and (edge.move is :any_child or edge.name == name)
}

// Whether a node reaches a state by moves of its own, and doesn't just inherit it.
pub spec fn hits(
  automaton: Automaton,
  above: [Reached],
  name: Number,
  sight: Sight,
  state: Int,
) -> Bool {
  decreases state

  if not 0 < state < automaton.edges.size { return false }

  edge = automaton.edges[state]
  if goes_down(edge.move) { return enters(automaton, above, name, state) }
  Int(edge.source) < state
    and hits(automaton, above, name, sight, Int(edge.source))
    and sight.passes(automaton, state)
}

pub spec fn inherits(automaton: Automaton, above: [Reached], state: Int) -> Bool {
  0 <= state < automaton.states.size
    and automaton.states[state].is_inherited
    and is_active(above, state)
}

// Whether a step that goes down from one of these states has this name in a `before`.
pub spec fn is_read(automaton: Automaton, above: [Reached], name: Number) -> Bool {
  any reached in above { automaton.reads.has((reached.state, name)) }
}

pub spec fn mode_after(automaton: Automaton, mode: ModeId, rule: RuleId?) -> ModeId? {
  winner = rule else return mode
  (try automaton.rules.get(winner)).next_mode
}

// Whether a plan is what following every move would give, with nothing passed over.
pub spec fn Plan.is_right_for(
  self,
  automaton: Automaton,
  parent: Context,
  name: Number,
  sight: Sight,
) -> Bool {
  opaque

  @has_right_winner(automaton, parent, name, sight)
    and @has_right_counts(automaton, parent, name, sight)
    and @has_right_context(automaton, parent, name, sight)
    and @has_right_recipes(automaton, parent, name, sight)
    and @is_read == is_read(automaton, parent.active, name)
}

pub spec fn Plan.has_right_winner(
  self,
  automaton: Automaton,
  parent: Context,
  name: Number,
  sight: Sight,
) -> Bool {
  automaton.ends.size == automaton.modes.size
    and (if @winner is some(Winner { rule, .. }) {
      rule < automaton.ends.size
        and automaton.modes[rule] == parent.mode
        and hits(automaton, parent.active, name, sight, Int(automaton.ends[rule]))
    })
    and every rule, end in automaton.ends {
      if automaton.modes[rule] == parent.mode
          and hits(automaton, parent.active, name, sight, Int(end)) {
        not outranks(automaton.rules, rule, @winner?.rule)
      }
    }
}

pub spec fn Plan.has_right_counts(
  self,
  automaton: Automaton,
  parent: Context,
  name: Number,
  sight: Sight,
) -> Bool {
  every state: StateId {
    if Int(state) < automaton.states.size
        and automaton.states[state].counts_siblings
        and automaton.serves(Int(state), parent.mode) {
      @counted.count_of(state) == Int(hits(automaton, parent.active, name, sight, Int(state)))
    }
  }
}

pub spec fn Plan.has_right_context(
  self,
  automaton: Automaton,
  parent: Context,
  name: Number,
  sight: Sight,
) -> Bool {
  mode = mode_after(automaton, parent.mode, @winner?.rule) else return @next.active.is_empty()
  (@next.active.is_empty() or @next.mode == mode)
    and (every reached in @next.active {
      hits(automaton, parent.active, name, sight, Int(reached.state))
        or inherits(automaton, parent.active, Int(reached.state))
    })
    and every state: StateId {
      if Int(state) < automaton.states.size
          and automaton.states[state].has_child_moves()
          and automaton.serves(Int(state), parent.mode)
          and (hits(automaton, parent.active, name, sight, Int(state))
            or inherits(automaton, parent.active, Int(state))) {
        is_active(@next.active, Int(state))
          or (@next.active.is_empty() and not automaton.modes_below.has((state, mode)))
      }
    }
}

// Whether it's right for every node that gives its answers. This is what lets it be cached.
pub spec fn Plan.is_sound(
  self,
  automaton: Automaton,
  parent: Context,
  name: Number,
  is_bare: Bool,
) -> Bool {
  opaque

  every sight: Sight {
    if sight.agrees_with(automaton, is_bare, @answers) {
      @is_right_for(automaton, parent, name, sight)
    }
  }
}

pub spec fn Plan.counters(self) -> [Counter] {
  if @counter is some(first) { [first] + @script.counters } else { @script.counters }
}

// In these, `states` has the state that each counter stands for.
pub spec fn Question.is_valid(self, automaton: Automaton, states: [StateId]) -> Bool {
  @switch < automaton.switches.size
    and @switch < automaton.owners.size
    and (not automaton.switches[@switch].tests_positions()
      or states.get(@argument) == automaton.owners[@switch])
}

pub spec fn are_valid(answers: [Answer], automaton: Automaton, states: [StateId]) -> Bool {
  every answer in answers {
    answer.question.is_valid(automaton, states)
      and answer.symbol < automaton.switches[answer.question.switch].symbol_count()
  }
}

pub spec fn stand_for(counters: [Counter], counted: [StateId], states: [StateId]) -> Bool {
  counters.size == counted.size
    and every at, counter in counters { states.get(counter) == counted[at] }
}

pub spec fn Plan.is_well_formed(self, automaton: Automaton, states: [StateId]) -> Bool {
  are_valid(@answers, automaton, states)
    and @is_within(automaton.states.size)
    and stand_for(@counters(), @counted, states)
    and is_context(automaton, @next.active)
    and if @winner is some(winner) { winner.rule < automaton.rules.size }
}

// The rest is about the search for a plan.

// A state is dropped if it can't matter, and has failed if the node doesn't pass its test.
spec type Stage = unseen | pending | visited | dropped | failed

spec fn Planner.is_searching(
  self,
  automaton: Automaton,
  parent: Context,
  node: Node,
  states: [StateId],
) -> Bool {
  @stages.size == automaton.states.size
    and are_pending(@pending, @stages)
    and are_in_step(automaton, parent.active, node.name, @stages)
    and are_open(automaton, @questions, @stages, states)
    and are_idle(automaton, @stages, parent.mode, @plan.winner?.rule)
    and is_best_so_far(automaton, @stages, parent.mode, @plan.winner?.rule)
    and are_judged_fairly(automaton, @stages, node.attributes.is_empty(), @plan.answers)
    and are_valid(@plan.answers, automaton, states)
    and node.sight.agrees_with(automaton, node.attributes.is_empty(), @plan.answers)
    and are_own(automaton, @own.items())
    and (every state in 0..@stages.size {
      is_active(@own.items(), state)
        == (@stages[state] is :visited and automaton.states[state].has_child_moves())
    })
    and (@plan.counter is not none or @plan.script.counters.is_empty())
    and stand_for(@plan.counters(), @plan.counted, states)
    and every state: StateId {
      if Int(state) < @stages.size and automaton.states[state].counts_siblings {
        @plan.counted.count_of(state) == Int(@stages[Int(state)] is :visited)
      }
    }
}

spec fn are_distinct(all: [Reached]) -> Bool {
  every later in 0..all.size {
    every at in 0..later { all[at].state != all[later].state }
  }
}

spec fn are_pending(pending: [Reached], stages: [Stage]) -> Bool {
  are_distinct(pending)
    and (every reached in pending {
      Int(reached.state) < stages.size and stages[Int(reached.state)] is :pending
    })
    and every state, stage in stages {
      if stage is :pending { is_active(pending, state) }
    }
}

spec fn are_own(automaton: Automaton, own: [Reached]) -> Bool {
  are_distinct(own)
    and is_heap(own, is_before)
    and every reached in own { Int(reached.state) < automaton.states.size }
}

// A state is only seen once the one before it has been visited.
spec fn are_in_step(automaton: Automaton, above: [Reached], name: Number, stages: [Stage]) -> Bool {
  stages.size == automaton.edges.size > 0
    and stages[0] is :unseen
    and every state in 1..stages.size {
      Edge { source, move, .. } = automaton.edges[state]
      is_seen = stages[state] is not :unseen
      Int(source) < state
        and if is_test(move) {
          not is_seen or stages[Int(source)] is :visited
        } else {
          stages[state] is not :failed
            and is_seen
              == if goes_down(move) {
                enters(automaton, above, name, state)
              } else {
                stages[Int(source)] is :visited
              }
        }
    }
}

// The questions are about just those tests of the visited states that are still unseen.
spec fn are_open(
  automaton: Automaton,
  questions: [OpenQuestion],
  stages: [Stage],
  states: [StateId],
) -> Bool {
  (every later, open in questions {
    is_open(automaton, open.question, stages)
      and open.question.is_valid(automaton, states)
      and every at in 0..later { questions[at].question.switch != open.question.switch }
  })
    and every id, asked in automaton.switches {
      every check in asked.checks {
        if id < automaton.owners.size
            and stages.get(Int(automaton.owners[id])) == :visited
            and stages.get(Int(check.target)) == :unseen {
          any open in questions { open.question.switch == id }
        }
      }
    }
}

spec fn is_open(automaton: Automaton, question: Question, stages: [Stage]) -> Bool {
  if question.switch >= automaton.switches.size or question.switch >= automaton.owners.size {
    return false
  }

  asked = automaton.switches[question.switch]
  stages.get(Int(automaton.owners[question.switch])) == :visited
    and asked.first_open(question.argument) < asked.checks.size
    and every at, check in asked.checks {
      (stages.get(Int(check.target)) == :unseen) == (at >= asked.first_open(question.argument))
    }
}

spec fn questions_left(automaton: Automaton, questions: [OpenQuestion]) -> Int {
  claim result >= 0

  questions.sum(open => tests_left(automaton, open.question))
}

spec fn tests_left(automaton: Automaton, question: Question) -> Int {
  asked = automaton.switches.get(question.switch) else return 0
  max(asked.checks.size - asked.first_open(question.argument), 0)
}

spec fn are_idle(automaton: Automaton, stages: [Stage], mode: ModeId, best: RuleId?) -> Bool {
  stages.size == automaton.states.size and every at, state in automaton.states {
    if stages[at] is :dropped {
      not automaton.serves(at, mode)
        or (not state.is_lasting
          and (not outranks(automaton.rules, state.ceiling, best)
            or (state.only_mode is some(only) and only != mode)))
    }
  }
}

spec fn is_best_so_far(automaton: Automaton, stages: [Stage], mode: ModeId, best: RuleId?) -> Bool {
  automaton.ends.size == automaton.modes.size
    and (if best is some(rule) {
      rule < automaton.ends.size
        and automaton.modes[rule] == mode
        and stages.get(Int(automaton.ends[rule])) == :visited
    })
    and every rule, end in automaton.ends {
      if automaton.modes[rule] == mode and stages.get(Int(end)) == :visited {
        not outranks(automaton.rules, rule, best)
      }
    }
}

// Any node that gives these answers passes and fails the tests that this one has.
spec fn are_judged_fairly(
  automaton: Automaton,
  stages: [Stage],
  is_bare: Bool,
  answers: [Answer],
) -> Bool {
  every sight: Sight {
    if sight.agrees_with(automaton, is_bare, answers) { sight.bears_out(automaton, stages) }
  }
}

spec fn Sight.bears_out(self, automaton: Automaton, stages: [Stage]) -> Bool {
  every state, stage in stages {
    match stage {
      :pending | :visited => @passes(automaton, state)
      :failed => not @passes(automaton, state)
      :unseen | :dropped => true
    }
  }
}

spec fn first_stages(automaton: Automaton, above: [Reached], name: Number) -> [Stage] {
  range_list(0, automaton.states.size)
    .map(state => if enters(automaton, above, name, state) { Stage.pending } else { :unseen })
}

spec fn always_follows(automaton: Automaton, state: Int, source: Int, mode: ModeId) -> Bool {
  0 < state < automaton.edges.size
    and Int(automaton.edges[state].source) == source
    and (automaton.edges[state].move is :any_depth | :capture(_)
      or automaton.edges[state].move == :gate(Gate { kind: :late, mode })
      or automaton.gates.is_open_early(automaton.edges, state, source, mode))
}

spec fn after_visit(automaton: Automaton, stages: [Stage], visited: Int, mode: ModeId) -> [Stage] {
  claim result.size == stages.size
  claim every state in 0..stages.size {
    result[state] == stage_after_visit(automaton, visited, mode, state, stages[state])
  }

  range_list(0, stages.size)
    .map(state => stage_after_visit(automaton, visited, mode, state, stages[state]))
}

// The gates of other modes are dropped without being looked at.
spec fn stage_after_visit(
  automaton: Automaton,
  visited: Int,
  mode: ModeId,
  state: Int,
  stage: Stage,
) -> Stage {
  if state == visited { return :visited }
  if always_follows(automaton, state, visited, mode) { return :pending }

  edge = automaton.edges.get(state) else return stage
  if state > 0 and Int(edge.source) == visited and edge.move is :gate(_) { :dropped } else { stage }
}

// The position of a state's test in a switch, if it's there.
spec fn place_in(automaton: Automaton, switch: SwitchId, state: Int) -> Int? {
  (try automaton.switches.get(switch)).checks.find_where(check => Int(check.target) == state)
}

spec fn after_giving_up(automaton: Automaton, stages: [Stage], question: Question) -> [Stage] {
  range_list(0, stages.size).map(state => {
    if stages[state] is :unseen and place_in(automaton, question.switch, state) is not none {
      Stage.dropped
    } else {
      stages[state]
    }
  })
}

spec fn after_answer(automaton: Automaton, stages: [Stage], answer: Answer) -> [Stage] {
  claim result.size == stages.size
  claim every state in 0..stages.size {
    result[state] == stage_after(automaton, answer, state, stages[state])
  }

  range_list(0, stages.size).map(state => stage_after(automaton, answer, state, stages[state]))
}

spec fn stage_after(automaton: Automaton, answer: Answer, state: Int, stage: Stage) -> Stage {
  asked = automaton.switches.get(answer.question.switch) else return stage
  at = place_in(automaton, answer.question.switch, state) else return stage
  if stage is not :unseen or (asked.asks_again(answer.symbol) and at >= answer.symbol) {
    return stage
  }

  if asked.selects(answer.symbol, asked.checks[at].move) { :pending } else { :failed }
}

spec fn opening(
  automaton: Automaton,
  switch: SwitchId,
  counter: Counter,
  register: Register,
) -> OpenQuestion {
  tests_positions = automaton.switches.get(switch) is some(asked) and asked.tests_positions()
  OpenQuestion {
    question: Question { switch, argument: if tests_positions { counter } else { 0 } },
    register,
  }
}

spec fn is_merge_of(
  automaton: Automaton,
  active: [Reached],
  own: [Reached],
  above: [Reached],
) -> Bool {
  (every reached in own { active.has(reached) })
    and (every reached in active {
      own.has(reached) or (above.has(reached) and inherits(automaton, above, Int(reached.state)))
    })
    and every reached in above {
      if inherits(automaton, above, Int(reached.state)) { is_active(active, Int(reached.state)) }
    }
}

spec fn is_merging(
  automaton: Automaton,
  active: [Reached],
  left: [Reached],
  own: [Reached],
  above: [Reached],
) -> Bool {
  is_context(automaton, active)
    and are_own(automaton, left)
    and (every done in active {
      every reached in left { done.state < reached.state }
    })
    and (every reached in left { own.has(reached) })
    and (every reached in own { active.has(reached) or left.has(reached) })
    and (every reached in active {
      own.has(reached) or (above.has(reached) and inherits(automaton, above, Int(reached.state)))
    })
    and every reached in above {
      if inherits(automaton, above, Int(reached.state)) { is_active(active, Int(reached.state)) }
    }
}

spec fn is_next_context(
  automaton: Automaton,
  parent: Context,
  own: [Reached],
  rule: RuleId?,
  next: Context,
) -> Bool {
  mode = mode_after(automaton, parent.mode, rule) else return next.active.is_empty()
  if not next.active.is_empty() {
    return next.mode == mode and is_merge_of(automaton, next.active, own, parent.active)
  }

  (every reached in own { not automaton.modes_below.has((reached.state, mode)) })
    and every reached in parent.active {
      if inherits(automaton, parent.active, Int(reached.state)) {
        not automaton.modes_below.has((reached.state, mode))
      }
    }
}

spec fn Plan.only_has_other_registers_than(self, before: Plan) -> Bool {
  @answers == before.answers
    and @counter == before.counter
    and @script.counters == before.script.counters
    and @counted == before.counted
    and @wanted == before.wanted
    and @is_read == before.is_read
    and @winner?.rule == before.winner?.rule
    and @next.mode == before.next.mode
    and @next.active.size == before.next.active.size
    and every at in 0..@next.active.size { @next.active[at].state == before.next.active[at].state }
}

proof fn visited_alike(before: [Stage], after: [Stage]) {
  require before.size == after.size,
    every at in 0..before.size { (before[at] is :visited) == (after[at] is :visited) }
  claim before.count(stage => stage != :visited) == after.count(stage => stage != :visited)
}

proof fn visit_opens_questions(
  automaton: Automaton,
  stages: [Stage],
  reached: Reached,
  mode: ModeId,
  counter: Counter,
  before: [OpenQuestion],
  questions: [OpenQuestion],
  states: [StateId],
) {
  spec visited = Int(reached.state)

  require automaton.has_edges(), automaton.has_switches(), stages.size == automaton.states.size
  require visited < stages.size,
    stages[visited] is :pending,
    are_open(automaton, before, stages, states)
  require every state in 1..stages.size {
    if Int(automaton.edges[state].source) == visited
        and not goes_down(automaton.edges[state].move) {
      stages[state] is :unseen
    }
  }

  require not automaton.states[visited].counts_siblings or states.get(counter) == reached.state

  spec switches = automaton.states[visited].switches

  require before.is_prefix_of(questions), questions.size == before.size + switches.size
  require every at in before.size..questions.size {
    questions[at]
      == opening(automaton, switches[questions.size - 1 - at], counter, reached.register)
  }

  require every id in switches {
    any open in questions { open.question.switch == id }
  }

  claim are_open(automaton, questions, after_visit(automaton, stages, visited, mode), states)

  prove every at in before.size..questions.size {
    questions[at].question.is_valid(automaton, states)
  }

  prove every id in 0..automaton.switches.size {
    if automaton.owners[id] == reached.state {
      any open in questions { open.question.switch == id }
    }
  } by {
    prove automaton.deciders.has(automaton.switches[id].checks[0].target)
  }
}

proof fn gives_up_a_question(
  automaton: Automaton,
  stages: [Stage],
  questions: [OpenQuestion],
  states: [StateId],
) {
  require automaton.has_switches(),
    are_open(automaton, questions, stages, states),
    questions.size > 0

  spec last = questions.size - 1
  spec question = questions[last].question
  spec after = after_giving_up(automaton, stages, question)
  claim are_open(automaton, questions[..last], after, states)
}

proof fn gives_up_idle_states(
  automaton: Automaton,
  stages: [Stage],
  question: Question,
  mode: ModeId,
  best: RuleId?,
) {
  require automaton.has_switches(),
    automaton.has_routes(),
    is_open(automaton, question, stages),
    are_idle(automaton, stages, mode, best)

  spec asked = automaton.switches[question.switch]
  spec first = automaton.states[asked.checks[asked.first_open(question.argument)].target]

  require not first.is_lasting, not outranks(automaton.rules, first.ceiling, best)

  claim are_idle(automaton, after_giving_up(automaton, stages, question), mode, best)
}

// What an answer does to the stages, in terms of its switch's tests.
spec fn is_answered(automaton: Automaton, answer: Answer, stages: [Stage], after: [Stage]) -> Bool {
  asked = automaton.switches.get(answer.question.switch) else return false
  after.size == stages.size
    and (every at, check in asked.checks {
      target = Int(check.target)
      target < stages.size
        and after[target]
          == if asked.selects(answer.symbol, check.move) {
            :pending
          } else if stages[target] is :unseen
              and not (asked.asks_again(answer.symbol) and at >= answer.symbol) {
                :failed
              } else {
                stages[target]
              }
        and (not asked.selects(answer.symbol, check.move) or stages[target] is :unseen)
    })
    and every state in 0..stages.size {
      after[state] == stages[state]
        or (stages[state] is :unseen
          and after[state] is :pending | :failed
          and any check in asked.checks { Int(check.target) == state })
    }
}

proof fn describes_the_answer(automaton: Automaton, sight: Sight, answer: Answer, stages: [Stage]) {
  require automaton.has_switches(), is_open(automaton, answer.question, stages)
  require sight.gives(automaton, answer), stages.size == automaton.edges.size
  claim is_answered(automaton, answer, stages, after_answer(automaton, stages, answer))
}

proof fn answer_keeps_in_step(
  automaton: Automaton,
  above: [Reached],
  name: Number,
  answer: Answer,
  stages: [Stage],
  after: [Stage],
) {
  require automaton.has_switches(), is_open(automaton, answer.question, stages)
  require is_answered(automaton, answer, stages, after), are_in_step(automaton, above, name, stages)
  claim are_in_step(automaton, above, name, after)
}

proof fn answer_adds_pending(
  automaton: Automaton,
  answer: Answer,
  stages: [Stage],
  after: [Stage],
  found: [StateId],
  pending: [Reached],
) {
  require is_answered(automaton, answer, stages, after), are_pending([], stages)

  spec asked = automaton.switches[answer.question.switch]

  require switch.are_targets(found, asked.checks)
  require every check in asked.checks {
    found.has(check.target) == asked.selects(answer.symbol, check.move)
  }

  require pending.size == found.size, every at in 0..found.size { pending[at].state == found[at] }

  claim are_pending(pending, after)
}

proof fn answer_closes_a_question(
  automaton: Automaton,
  sight: Sight,
  answer: Answer,
  stages: [Stage],
  after: [Stage],
  before: [OpenQuestion],
  questions: [OpenQuestion],
  states: [StateId],
) {
  require automaton.has_switches(),
    are_open(automaton, before, stages, states),
    sight.gives(automaton, answer)
  require is_answered(automaton, answer, stages, after)

  spec last = before.size - 1
  spec asked = automaton.switches[answer.question.switch]

  require last >= 0, before[last].question == answer.question
  require questions.size == last + Int(asked.asks_again(answer.symbol)),
    every at in 0..last { questions[at] == before[at] }
  require if asked.asks_again(answer.symbol) {
    questions[last].question.switch == answer.question.switch
      and questions[last].question.argument == answer.symbol
  }

  claim are_open(automaton, questions, after, states)
}

proof fn answer_is_fair(
  automaton: Automaton,
  node: Node,
  answer: Answer,
  stages: [Stage],
  before: [Answer],
  answers: [Answer],
) {
  require automaton.has_switches(), is_open(automaton, answer.question, stages)
  require node.sight.attributes == node.attributes, node.sight.gives(automaton, answer)
  require are_judged_fairly(automaton, stages, node.attributes.is_empty(), before)

  spec asked = automaton.switches[answer.question.switch]

  require answers
    == if not (asked.tests_attributes() and node.attributes.is_empty()) {
      before + [answer]
    } else {
      before
    }

  claim are_judged_fairly(
    automaton,
    after_answer(automaton, stages, answer),
    node.attributes.is_empty(),
    answers,
  )

  prove every sight: Sight {
    if sight.agrees_with(automaton, node.attributes.is_empty(), answers) {
      sight.bears_out(automaton, after_answer(automaton, stages, answer))
    }
  } by {
    answer_is_borne_out(automaton, sight, answer, stages)
  }
}

proof fn answer_is_borne_out(automaton: Automaton, sight: Sight, answer: Answer, stages: [Stage]) {
  require automaton.has_switches(), is_open(automaton, answer.question, stages)
  require sight.gives(automaton, answer), sight.bears_out(automaton, stages)
  claim sight.bears_out(automaton, after_answer(automaton, stages, answer))

  answer_decides(automaton, sight, answer)
}

proof fn answer_decides(automaton: Automaton, sight: Sight, answer: Answer) {
  require automaton.has_switches(), sight.gives(automaton, answer)

  spec asked = automaton.switches[answer.question.switch]
  spec after = answer.question.argument

  require asked.first_open(after) < asked.checks.size

  claim if asked.asks_again(answer.symbol) {
    answer.symbol > after and asked.first_open(answer.symbol) == answer.symbol
  }

  claim every at, check in asked.checks {
    if at < asked.first_open(after) or (asked.asks_again(answer.symbol) and at >= answer.symbol) {
      not asked.selects(answer.symbol, check.move)
    } else {
      asked.selects(answer.symbol, check.move) == sight.passes(automaton, Int(check.target))
    }
  } by {
    if asked.tests_attribute_names() {
      // Each of this switch's tests is of a different attribute.
      switch.attribute_name_decides(asked, answer.symbol, sight.attributes, after, at)
    } else {
      switch.symbol_decides(
        asked,
        answer.symbol,
        sight.value_for(automaton, answer.question.switch),
        after,
        sight.position(Int(automaton.owners[answer.question.switch])),
        at,
      )
    }
  }
}

// Whether the search is over, as a node that gives its answers sees it.
spec fn is_settled(
  automaton: Automaton,
  above: [Reached],
  name: Number,
  sight: Sight,
  stages: [Stage],
) -> Bool {
  are_in_step(automaton, above, name, stages)
    and sight.bears_out(automaton, stages)
    and every state in 1..stages.size {
      stages[state] is not :pending
        and if is_test(automaton.edges[state].move)
            and stages[Int(automaton.edges[state].source)] is :visited {
              stages[state] is not :unseen
            }
    }
}

proof fn has_seen_every_test(automaton: Automaton, stages: [Stage], states: [StateId]) {
  require automaton.has_edges(), automaton.has_switches(), automaton.decides_every_test()
  require are_open(automaton, [], stages, states), stages.size == automaton.edges.size
  claim every state in 1..stages.size {
    if is_test(automaton.edges[state].move)
        and stages[Int(automaton.edges[state].source)] is :visited {
      stages[state] is not :unseen
    }
  }
}

proof fn visits_only_hits(
  automaton: Automaton,
  above: [Reached],
  name: Number,
  sight: Sight,
  stages: [Stage],
  state: Int,
) {
  require is_settled(automaton, above, name, sight, stages), 0 <= state < stages.size
  decreases state
  claim if stages[state] is :visited { hits(automaton, above, name, sight, state) }

  if state > 0 {
    visits_only_hits(automaton, above, name, sight, stages, Int(automaton.edges[state].source))
  }
}

proof fn visits_lasting_hits(
  automaton: Automaton,
  parent: Context,
  name: Number,
  sight: Sight,
  stages: [Stage],
  best: RuleId?,
  state: Int,
) {
  require automaton.has_lasting(), is_settled(automaton, parent.active, name, sight, stages)
  require are_idle(automaton, stages, parent.mode, best), 0 <= state < stages.size
  decreases state
  claim if hits(automaton, parent.active, name, sight, state)
      and automaton.states[state].is_lasting
      and automaton.serves(state, parent.mode) {
    stages[state] is :visited
  }

  if state > 0 {
    visits_lasting_hits(
      automaton,
      parent,
      name,
      sight,
      stages,
      best,
      Int(automaton.edges[state].source),
    )
  }
}

proof fn visits_better_hits(
  automaton: Automaton,
  parent: Context,
  name: Number,
  sight: Sight,
  stages: [Stage],
  best: RuleId?,
  rule: RuleId,
  state: StateId,
) {
  require automaton.has_edges(), automaton.has_routes(), automaton.has_lasting()
  require is_settled(automaton, parent.active, name, sight, stages)
  require are_idle(automaton, stages, parent.mode, best), automaton.routes.has((state, rule))
  require automaton.modes.get(rule) == parent.mode, outranks(automaton.rules, rule, best)
  decreases Int(state)
  claim if hits(automaton, parent.active, name, sight, Int(state)) {
    stages[Int(state)] is :visited
  }

  serves_its_rules(automaton, state, rule)
  source = automaton.edges[Int(state)].source
  if Int(source) > 0 {
    visits_better_hits(automaton, parent, name, sight, stages, best, rule, source)
  }
}

proof fn finds_a_sound_plan(
  automaton: Automaton,
  parent: Context,
  node: Node,
  states: [StateId],
  searched: Planner,
  plan: Plan,
) {
  require automaton.is_valid(), searched.is_searching(automaton, parent, node, states)
  require searched.pending.is_empty(), searched.questions.is_empty()
  require identical(plan, Plan {
    ..searched.plan,
    next: plan.next,
    wanted: plan.wanted,
    is_read: is_read(automaton, parent.active, node.name),
  })

  require has_merged_recipes(automaton, parent.active, searched, plan.next.active)
  require plan.wanted == recipes_of(searched.offered, plan.next.active)
  require is_next_context(automaton, parent, searched.own.items(), plan.winner?.rule, plan.next)
  claim plan.is_sound(automaton, parent, node.name, node.attributes.is_empty())

  prove every sight: Sight {
    if sight.agrees_with(automaton, node.attributes.is_empty(), plan.answers) {
      plan.is_right_for(automaton, parent, node.name, sight)
    }
  } by {
    has_seen_every_test(automaton, searched.stages, states)
    finds_a_right_plan(automaton, parent, node, states, searched, plan, sight)
  }
}

proof fn finds_a_right_plan(
  automaton: Automaton,
  parent: Context,
  node: Node,
  states: [StateId],
  searched: Planner,
  plan: Plan,
  sight: Sight,
) {
  require automaton.is_valid(), searched.is_searching(automaton, parent, node, states)
  require is_settled(automaton, parent.active, node.name, sight, searched.stages)
  require identical(plan, Plan {
    ..searched.plan,
    next: plan.next,
    wanted: plan.wanted,
    is_read: is_read(automaton, parent.active, node.name),
  })

  require has_merged_recipes(automaton, parent.active, searched, plan.next.active)
  require plan.wanted == recipes_of(searched.offered, plan.next.active)
  require is_next_context(automaton, parent, searched.own.items(), plan.winner?.rule, plan.next)
  claim plan.is_right_for(automaton, parent, node.name, sight)

  stages = searched.stages
  best = plan.winner?.rule
  prove every state in 0..stages.size {
    if stages[state] is :visited { hits(automaton, parent.active, node.name, sight, state) }
  } by {
    visits_only_hits(automaton, parent.active, node.name, sight, stages, state)
  }

  prove every state in 0..stages.size {
    if hits(automaton, parent.active, node.name, sight, state)
        and automaton.states[state].is_lasting
        and automaton.serves(state, parent.mode) {
      stages[state] is :visited
    }
  } by {
    visits_lasting_hits(automaton, parent, node.name, sight, stages, best, state)
  }

  prove every rule, end in automaton.ends {
    if automaton.modes[rule] == parent.mode and outranks(automaton.rules, rule, best) {
      not hits(automaton, parent.active, node.name, sight, Int(end))
    }
  } by {
    visits_better_hits(automaton, parent, node.name, sight, stages, best, RuleId(rule), end)
  }

  prove plan.has_right_context(automaton, parent, node.name, sight)
}

proof fn registers_change_nothing(
  automaton: Automaton,
  parent: Context,
  name: Number,
  is_bare: Bool,
  before: Plan,
  plan: Plan,
) {
  require before.is_sound(automaton, parent, name, is_bare),
    plan.only_has_other_registers_than(before)
  claim plan.is_sound(automaton, parent, name, is_bare)
}
