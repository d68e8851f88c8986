// Works out what to do with a node, by following the automaton's moves from its parent's states.
// The plan holds for any node that has the same number for its name, that has attributes if this
// one does, and that gives the same answers to the plan's questions.

part proofs/planner, proofs/script, proofs/plan_size

import ./attribute { Attribute, Subject, value_of }
import ./automaton {
  Automaton, CaptureId, ModeId, RuleId, StateId, SwitchId, Edge, is_edge, is_test, outranks,
  serves_its_rules,
}
import ./captures { SheetId }
import ./counts { Counter, Counts }
import ./dictionary { Number }
import ./gates { Gate }
import ./kept { Kept, Legend }
import ./meaning
import ./pattern { goes_down }
import ./sibling_words { SiblingWords }
import ./siblings { Place, Siblings, subject_of }
import ./switch { Symbol }
import ./terms { Terms, attribute_names }

// Chains of captures are held in a stack of registers, so that a plan can refer to them without
// knowing their values. This counts from the stack's end as it is before the node: -1 is the last
// register, and 0 is the first that the node adds.
pub type Register = i32

// A state that a node has reached, and where to find what was captured on the way.
pub data Reached { state: StateId, register: Register }

// All that a node's children depend on, apart from counts and captured values.
pub data Context {
  mode: ModeId,

  // The node's states that have moves to a child, in order, and with none of them twice.
  active: List<Reached>,
}

// A use of a switch. The argument is the counter for positions, and the last symbol for terms.
pub data Question { switch: SwitchId, argument: u32 }
pub data Answer { question: Question, symbol: Symbol }

// How to fill a new register.
pub type Load =
  | repeat(Register)
  | capture(onto: Register, id: CaptureId, sheet: SheetId, counter: Counter)

// What a node changes. Its children get the first `handed_down` of the registers that it adds.
pub data Script { counters: List<Counter>, loads: List<Load>, handed_down: u32 }

pub data Winner { rule: RuleId, register: Register }

pub data Plan {
  answers: List<Answer> = [],

  // The first counter that counts the node. It's apart from the script, since it's often all there
  // is.
  counter: Counter? = none,
  script: Script = Script { counters: [], loads: [], handed_down: 0 },
  winner: Winner? = none,

  // Whether a step could read the node's value, from a later sibling.
  is_read: Bool = false,

  // It has no states if none of the node's descendants could have a winner.
  next: Context = Context { mode: 0, active: [] },

  // The states that its counters stand for.
  counted: ProofOnly<List<StateId>> = proof_only([]),

  // What each of the script's loads makes, and what each of the next states' registers has to hold.
  recipes: ProofOnly<List<Recipe>> = proof_only([]),
  wanted: ProofOnly<List<Recipe>> = proof_only([]),
}

pub data Node { name: Number, attributes: [Attribute], depth: Size, sight: ProofOnly<Sight> }

// What `Switch.terms_in` gives for one node, for each switch whose search is `:once_for_the_node`.
pub data FoundTerms { by_switch: Map<SwitchId, List<Symbol>> = Map() }

// A capture that the node passed, which is only made if something turns out to need it.
data Offer { onto: Register, id: CaptureId, counter: Counter }

data OpenQuestion { question: Question, register: Register }

// Apart from the plan, it's all scratch space. Until the script is written, a register that isn't
// negative is a position in `offers`.
pub type Planner {
  pub readonly plan: Plan = Plan {},

  // The cache changes no answer, so this is how a test can tell that it's working.
  pub readonly plans_made: Size = 0,

  pending: List<Reached> = [],
  questions: List<OpenQuestion> = [],
  found: List<StateId> = [],
  own: Heap<Reached> = Heap(),

  // Each with the register that the script puts it in, if it does.
  offers: Map<Offer, Register?> = Map(),
  offered: ProofOnly<List<Recipe>> = proof_only([]),
  unmade: List<Register> = [],

  // The copy that the script makes of each old register.
  repeated: Map<Register, Register> = Map(),

  // How far it has got with each state.
  stages: ProofOnly<List<Stage>> = proof_only([]),

  // Each answer and each offer is charged to a different one of these states.
  charged: ProofOnly<List<StateId>> = proof_only([]),
}

pub fn Planner.new() -> Planner { Planner {} }

// The context of a document's roots, for a stack whose one register has the empty chain.
internal fn root_context(automaton: Automaton, mode: ModeId) -> Context {
  proved require automaton.is_valid()
  claim result.mode == mode and is_context(automaton, result.active) and result.active.size > 0
  claim every reached in result.active { reached.register == -1 }
  claim every state in 0..automaton.states.size {
    is_active(result.active, state)
      == (state == 0 or is_edge(automaton.edges, state, 0, :any_depth))
  }

  start = automaton.start()
  var active: List<Reached> = [Reached { state: start, register: -1 }]
  if automaton.states[start].any_depth is some(below) { active.push(active[0].moved_to(below)) }
  Context { mode, active }
}

fn is_before(one: Reached, other: Reached) -> Bool { one.state < other.state }

fn Reached.moved_to(self, state: StateId) -> Reached { Reached { state, register: @register } }

internal inline fn Question.symbol(
  self,
  automaton: Automaton,
  counts: Counts,
  siblings: Siblings,
  node: Node,
  edit found_terms: FoundTerms,
  edit remembered: SiblingWords,
) -> Symbol {
  proved require automaton.has_switches()
    and @is_valid(automaton, counts.states)
    and node.is_seen_by(automaton, counts, siblings)
  proved require found_terms.are_for(automaton, node.sight)
  proved require automaton.has_words() and remembered.are_for(automaton, siblings)
  claim found_terms.are_for(automaton, node.sight) and remembered.are_for(automaton, siblings)
  claim result < automaton.switches[@switch].symbol_count()
  claim node.sight.gives(automaton, Answer { question: self, symbol: result })

  asked = automaton.switches[@switch]
  if asked.tests_whole_attribute() {
    asked.whole_attribute_symbol(node.attributes)
  } else if asked.tests_positions() {
    asked.position_symbol(counts.next_position(@argument, node.depth))
  } else if asked.locator is some(:attribute(name)) and @argument == 0 {
    asked.symbol_for(value_of(node.attributes, name))
  } else {
    @other_symbol(
      automaton,
      siblings,
      node.attributes,
      node.depth,
      node.sight,
      edit found_terms,
      edit remembered,
    )
  }
}

// Answers a question about a sibling, a later word or attributes' names. Inlining this would slow
// the others.
fn Question.other_symbol(
  self,
  automaton: Automaton,
  siblings: Siblings,
  attributes: [Attribute],
  depth: Size,
  sight: ProofOnly<Sight>,
  edit found_terms: FoundTerms,
  edit remembered: SiblingWords,
) -> Symbol {
  proved require @switch < automaton.switches.size and found_terms.are_for(automaton, sight)
  proved require @switch < automaton.owners.size
    and not automaton.switches[@switch].tests_positions()
  proved require sight.is_of(attributes, siblings, depth)
  proved require automaton.has_words() and remembered.are_for(automaton, siblings)
  claim found_terms.are_for(automaton, sight) and remembered.are_for(automaton, siblings)
  claim result < automaton.switches[@switch].symbol_count()
  claim sight.gives(automaton, Answer { question: self, symbol: result })

  asked = automaton.switches[@switch]
  match asked.locator {
    none =>
      @term_symbol(automaton, :names_of(attributes), none, sight, edit found_terms, edit remembered)
    some(:attribute(name)) => {
      value = value_of(attributes, name) else return 0
      if not asked.tests_words() { return asked.symbol_for(value) }
      @term_symbol(automaton, :words_of(value), none, sight, edit found_terms, edit remembered)
    }
    some(:before(name)) => {
      place = Place { depth, name: automaton.names.number_of(name) }
      value = siblings.values.get(place) else return 0
      if not asked.tests_words() { return asked.symbol_for(value) }
      @term_symbol(automaton, :words_of(value), place, sight, edit found_terms, edit remembered)
    }
  }
}

// Finds a node's next term. There's a place if the terms are the words of the sibling there.
inline fn Question.term_symbol(
  self,
  automaton: Automaton,
  own: Terms,
  place: Place?,
  sight: ProofOnly<Sight>,
  edit found_terms: FoundTerms,
  edit remembered: SiblingWords,
) -> Symbol {
  proved require @switch < automaton.switches.size and automaton.switches[@switch].tests_terms()
  proved require own.all() == sight.terms_for(automaton, @switch)
    and found_terms.are_for(automaton, sight)
  proved require automaton.has_words() and remembered.are_for(automaton, sight.siblings)
  proved require if place is some(at) {
    automaton.switches[@switch].locator is some(:before(_))
      and own is :words_of(value)
      and sight.siblings.values.get(at) == value
  }

  claim found_terms.are_for(automaton, sight) and remembered.are_for(automaton, sight.siblings)
  claim result < automaton.switches[@switch].symbol_count()
  claim automaton.switches[@switch].gives_term(result, own.all(), @argument)

  asked = automaton.switches[@switch]
  match own.search(@argument, place) {
    :scan => asked.next_term(own, @argument)
    :once_for_the_node => {
      symbols = found_terms.by_switch.get_or_insert_by(@switch, () => asked.terms_in(own))
      asked.term_after(symbols, proof_only(own.all()), @argument)
    }
    :once_for_the_value(at, value) =>
      remembered.word_after(automaton, @switch, at, value, @argument, proof_only(sight.siblings))
  }
}

internal fn Planner.make_plan(
  edit self,
  automaton: Automaton,
  parent: Context,
  node: Node,
  siblings: Siblings,
  edit remembered: SiblingWords,
  edit kept: Kept,
) {
  proved require automaton.is_valid() and is_context(automaton, parent.active)
  proved require node.is_seen_by(automaton, kept.counts, siblings)
  proved require kept.is_for(automaton) and are_old(parent.active)
  proved require remembered.are_for(automaton, siblings)
  claim remembered.are_for(automaton, siblings)
  claim kept.only_knows_more_than(old kept) and kept.is_for(automaton)
  claim @plan.is_well_formed(automaton, kept.counts.states)
  claim @plan.has_script(automaton, parent.active, kept.legend())
  claim node.sight.agrees_with(automaton, node.attributes.is_empty(), @plan.answers)
  claim @plan.is_sound(automaton, parent, node.name, node.attributes.is_empty())

  @plans_made += 1
  @begin(automaton, parent, node, proof_only(kept.counts.states))
  var found_terms = FoundTerms {}

  // Questions wait until nothing else is left, since a rule that's found may make them needless.
  // Only one move leads to each state, so none is visited twice, and no sibling is counted twice.
  loop {
    invariant kept.only_knows_more_than(old kept)
      and node.is_seen_by(automaton, kept.counts, siblings)

    // Each state that the node could reach has been visited, ruled out or left for later.
    invariant @is_searching(automaton, parent, node, kept.counts.states)

    // Each register stands for the captures on the way to its state.
    invariant @has_registers(automaton, parent.active, kept.counts.states)
    decreases (
      @stages.count(stage => stage != :visited),
      questions_left(automaton, @questions),
      @pending.size,
    )

    if not @pending.is_empty() {
      @visit_next(automaton, parent, node, edit kept)
    } else if not @questions.is_empty() {
      @ask_next(automaton, parent, node, kept.counts, siblings, edit found_terms, edit remembered)
    } else {
      break
    }
  }

  proof has_little_to_pay(self)
  spec searched = self
  spec states = kept.counts.states
  @find_next_context(automaton, parent)
  @plan.is_read = not automaton.reads.is_empty()
    and parent.active.any(reached => automaton.reads.has((reached.state, node.name)))
  spec merged = @plan
  @plan.wanted = proof_only(recipes_of(@offered, @plan.next.active))
  proof {
    merges_registers(automaton, parent, searched, states, merged)
    finds_a_sound_plan(automaton, parent, node, states, searched, @plan)
  }

  proof has_few_states(automaton, @plan.next.active)
  spec found = @plan
  @write_script(automaton, proof_only(parent.active), edit kept)
  proof registers_change_nothing(
    automaton,
    parent,
    node.name,
    node.attributes.is_empty(),
    found,
    @plan,
  )
}

// Follows the moves from the parent's states to a child.
fn Planner.begin(
  edit self,
  automaton: Automaton,
  parent: Context,
  node: Node,
  counted: ProofOnly<List<StateId>>,
) {
  proved require automaton.is_valid() and is_context(automaton, parent.active)
  proved require node.sight.attributes == node.attributes
  claim @is_searching(automaton, parent, node, counted) and @is_paid_for()
  claim if are_old(parent.active) { @has_registers(automaton, parent.active, counted) }

  @plan.answers.clear()
  @plan.winner = none
  @plan.counter = none
  @plan.counted = proof_only([])
  @plan.script.counters.clear()
  @pending.clear()
  @questions.clear()
  @own.clear()
  @offers.clear()
  @offered = proof_only([])
  @charged = proof_only([])

  for at, reached in parent.active {
    invariant are_distinct(@pending)
    invariant if are_old(parent.active) {
      have_their_recipes(automaton, parent.active, [], @pending)
    }

    invariant every one in @pending {
      enters(automaton, parent.active[..at], node.name, Int(one.state))
    }

    invariant every state in 0..automaton.states.size {
      if enters(automaton, parent.active[..at], node.name, state) { is_active(@pending, state) }
    }

    prove register_of(parent.active, Int(reached.state)) == reached.register
    if automaton.child(reached.state, node.name) is some(next) {
      @pending.push(reached.moved_to(next))
    }

    if automaton.states[reached.state].any_child is some(next) {
      @pending.push(reached.moved_to(next))
    }
  }

  @stages = proof_only(first_stages(automaton, parent.active, node.name))
}

// Follows the moves that stay on the node, from the last of the pending states.
fn Planner.visit_next(
  edit self,
  automaton: Automaton,
  parent: Context,
  node: Node,
  edit kept: Kept,
) {
  proved require automaton.is_valid() and @pending.size > 0 and @is_paid_for()
  proved require @is_searching(automaton, parent, node, kept.counts.states)
  proved require @has_registers(automaton, parent.active, kept.counts.states)
  claim kept.only_knows_more_than(old kept) and identical(kept.captures, old kept.captures)
  claim @is_searching(automaton, parent, node, kept.counts.states)
  claim @has_registers(automaton, parent.active, kept.counts.states)
  claim @is_paid_for()
  claim @stages.count(stage => stage != :visited) < old @stages.count(stage => stage != :visited)
    or (@stages.count(stage => stage != :visited) == old @stages.count(stage => stage != :visited)
      and @questions == old @questions
      and @pending.size < old @pending.size)

  reached = @pending.pop() else never
  state = automaton.states[reached.state]
  is_for_another_mode =
    not state.is_lasting and state.only_mode is some(only) and only != parent.mode
  if not automaton.matters(reached.state, @plan.winner?.rule) or is_for_another_mode {
    @stages = proof_only(@stages.with_item_at(Int(reached.state), :dropped))
    return
  }

  @stages = proof_only(after_visit(automaton, @stages, Int(reached.state), parent.mode))
  proof visited_alike((old @stages).with_item_at(Int(reached.state), :visited), @stages)
  @plan.consider(automaton, parent.mode, reached)
  if state.has_child_moves() { @own.push(reached, is_before) }

  // No move reads the counter of a state that doesn't count.
  counter = if state.counts_siblings { kept.counter_for(reached.state) } else { 0 }
  if state.counts_siblings { @plan.count(counter, proof_only(reached.state)) }

  open_questions(edit @questions, automaton, reached, counter)
  proof visit_opens_questions(
    automaton,
    old @stages,
    reached,
    parent.mode,
    counter,
    old @questions,
    @questions,
    kept.counts.states,
  )
  proof visit_keeps_registers(
    automaton,
    parent.active,
    old self,
    self,
    reached,
    counter,
    old kept.counts.states,
    kept.counts.states,
  )
  @follow_moves(
    automaton,
    proof_only(parent.active),
    reached,
    parent.mode,
    counter,
    proof_only(kept.counts.states),
  )
  spec added = @pending[old @pending.size - 1..]
  @charged = proof_only(@charged + added.map(one => one.state))
  proof charges_more(old @charged, added.map(one => one.state), old @stages, @stages)
}

// Makes the best of the mode's rules that end at a state the winner, if it's the best so far.
fn Plan.consider(edit self, automaton: Automaton, mode: ModeId, reached: Reached) {
  proved require automaton.has_ends() and Int(reached.state) < automaton.states.size
  proved require if @winner is some(winner) { winner.rule < automaton.rules.size }
  claim @winner == old @winner
    or (@winner is some(Winner { rule, register })
      and register == reached.register
      and rule < automaton.ends.size
      and automaton.ends[rule] == reached.state
      and automaton.modes[rule] == mode
      and outranks(automaton.rules, rule, old @winner?.rule))
  claim every rule, end in automaton.ends {
    if end == reached.state and automaton.modes[rule] == mode {
      not outranks(automaton.rules, rule, @winner?.rule)
    }
  }

  if automaton.states[reached.state].ends_a_rule
      and automaton.best.get((reached.state, mode)) is some(rule)
      and automaton.beats(rule, @winner?.rule) {
    @winner = Winner { rule, register: reached.register }
  }
}

fn Plan.count(edit self, counter: Counter, state: ProofOnly<StateId>) {
  proved require @counter is not none or @script.counters.is_empty()
  claim @counter is not none and @counters() == (old self).counters() + [counter]
  claim @counted == old @counted + [state]

  if @counter is none { @counter = counter } else { @script.counters.push(counter) }
  @counted = proof_only(@counted + [state])
}

// Adds a question for each of a state's switches, so that the most promising is asked first.
fn open_questions(
  edit questions: List<OpenQuestion>,
  automaton: Automaton,
  reached: Reached,
  counter: Counter,
) {
  proved require automaton.has_switches() and Int(reached.state) < automaton.states.size
  spec switches = automaton.states[reached.state].switches
  claim (old questions).is_prefix_of(questions)
    and questions.size == old questions.size + switches.size
  claim every at in old questions.size..questions.size {
    questions[at]
      == opening(automaton, switches[questions.size - 1 - at], counter, reached.register)
  }

  claim every id in switches {
    any open in questions { open.question.switch == id }
  }

  for done, id in reverse automaton.states[reached.state].switches {
    invariant questions.size == old questions.size + switches.size - done
    invariant every at in old questions.size..questions.size {
      questions[at] == opening(
        automaton,
        switches[old questions.size + switches.size - 1 - at],
        counter,
        reached.register,
      )
    }

    argument = if automaton.switches[id].tests_positions() { counter } else { 0 }
    questions.push(OpenQuestion {
      question: Question { switch: id, argument },
      register: reached.register,
    })
  }
}

// Follows a state's moves that every node passes, apart from the gates that are shut.
fn Planner.follow_moves(
  edit self,
  automaton: Automaton,
  above: ProofOnly<List<Reached>>,
  reached: Reached,
  mode: ModeId,
  counter: Counter,
  states: ProofOnly<List<StateId>>,
) {
  proved require automaton.is_valid() and Int(reached.state) < automaton.states.size
  proved require are_distinct(@pending)
  proved require every one in @pending {
    not always_follows(automaton, Int(one.state), Int(reached.state), mode)
  }

  proved require @has_registers(automaton, above, states)
    and has_its_recipe(automaton, above, @offered, reached)
  proved require if automaton.states[reached.state].counts_siblings {
    states.get(counter) == reached.state and @plan.counters().has(counter)
  }

  claim (old @pending).is_prefix_of(@pending) and are_distinct(@pending)
  claim every at in old @pending.size..@pending.size {
    always_follows(automaton, Int(@pending[at].state), Int(reached.state), mode)
  }

  claim every state in 0..automaton.states.size {
    if always_follows(automaton, state, Int(reached.state), mode) { is_active(@pending, state) }
  }

  claim @has_registers(automaton, above, states)
  claim @offers.size - old @offers.size <= @pending.size - old @pending.size

  state = automaton.states[reached.state]
  if state.any_depth is some(next) { @pending.push(reached.moved_to(next)) }
  if state.has_late_gates and automaton.gates.past_late(reached.state, mode) is some(next) {
    @pending.push(reached.moved_to(next))
  }

  if state.has_early_gates {
    targets = automaton.gates.past_early(reached.state, mode, automaton.edges)
    @pending.append(targets.map(next => reached.moved_to(next)))
  }

  spec before = @pending
  for done, (id, next) in state.captures {
    invariant before.is_prefix_of(@pending) and @pending.size == before.size + done
    invariant @offers.size <= old @offers.size + done
    invariant every at in before.size..@pending.size {
      @pending[at].state == state.captures[at - before.size].1
    }

    invariant every at in 0..done { is_active(@pending, Int(state.captures[at].1)) }
    invariant @has_registers(automaton, above, states)
      and has_its_recipe(automaton, above, @offered, reached)

    is_position = automaton.captures[id].source is :position
    offer = Offer { onto: reached.register, id, counter: if is_position { counter } else { 0 } }
    prove recipe_of(automaton, above, Int(next))
      == recipe_of(automaton, above, Int(reached.state))
        .then(take_of(automaton, states, id, offer.counter))
    @pending.push(Reached {
      state: next,
      register: @register_for(offer, proof_only(automaton), above, states),
    })
  }
}

// Returns an offer's position, after adding it if it's new.
inline fn Planner.register_for(
  edit self,
  offer: Offer,
  automaton: ProofOnly<Automaton>,
  above: ProofOnly<List<Reached>>,
  states: ProofOnly<List<StateId>>,
) -> Register {
  proved require @has_registers(automaton, above, states)
  proved require is_register(above, offer.onto, @offers.size)
    and can_take(automaton, states, @plan.counters(), offer.id, offer.counter)
  spec recipe =
    recipe_at(old @offered, offer.onto).then(take_of(automaton, states, offer.id, offer.counter))
  claim @has_registers(automaton, above, states) and (old @offered).is_prefix_of(@offered)
  claim @offered.get(result) == recipe and @offers.size <= old @offers.size + 1

  at = @offers.position_or_insert(offer, none)
  @offered = proof_only(if at == @offered.size { @offered + [recipe] } else { @offered })
  register_at(at)
}

fn register_at(position: Size) -> Register {
  claim result == position

  Register.of(position) else panic("a table has fewer than 2^30 states")
}

// Answers the last of the open questions, unless its answer can't matter.
fn Planner.ask_next(
  edit self,
  automaton: Automaton,
  parent: Context,
  node: Node,
  counts: Counts,
  siblings: Siblings,
  edit found_terms: FoundTerms,
  edit remembered: SiblingWords,
) {
  proved require automaton.is_valid() and node.is_seen_by(automaton, counts, siblings)
  proved require found_terms.are_for(automaton, node.sight)
    and remembered.are_for(automaton, siblings)
  proved require @pending.is_empty() and @questions.size > 0 and @is_paid_for()
  proved require @is_searching(automaton, parent, node, counts.states)
  proved require @has_registers(automaton, parent.active, counts.states)
  claim @is_searching(automaton, parent, node, counts.states)
  claim @has_registers(automaton, parent.active, counts.states)
  claim @is_paid_for()
  claim found_terms.are_for(automaton, node.sight) and remembered.are_for(automaton, siblings)
  claim @stages.count(stage => stage != :visited) == old @stages.count(stage => stage != :visited)
  claim 0 <= questions_left(automaton, @questions) < questions_left(automaton, old @questions)

  OpenQuestion { question, register } = @questions.pop() else never
  asked = automaton.switches[question.switch]
  hoped_for = asked.next_term_target(question.argument) else asked.first_target
  if not automaton.matters(hoped_for, @plan.winner?.rule) {
    @stages = proof_only(after_giving_up(automaton, @stages, question))
    proof {
      visited_alike(old @stages, @stages)
      gives_up_a_question(automaton, old @stages, old @questions, counts.states)
      gives_up_idle_states(automaton, old @stages, question, parent.mode, @plan.winner?.rule)
    }

    return
  }

  symbol = question.symbol(automaton, counts, siblings, node, edit found_terms, edit remembered)
  if not (asked.tests_attributes() and node.attributes.is_empty()) {
    @plan.answers.push(Answer { question, symbol })
  }

  value = if asked.locator is some(locator) {
    siblings.find(automaton.names, locator, node.attributes, node.depth)
  } else {
    none
  }

  asked.find_targets(
    symbol,
    value,
    proof_only(question.argument),
    proof_only(counts.reached(automaton.owners[question.switch], node.depth) + 1),
    edit @found,
  )

  for state in @found { @pending.push(Reached { state, register }) }

  if asked.next_term_target(symbol) is not none {
    @questions.push(OpenQuestion { question: Question { ..question, argument: symbol }, register })
  }

  spec answer = Answer { question, symbol }
  @stages = proof_only(after_answer(automaton, @stages, answer))
  @charged = proof_only(@charged + [hoped_for])
  proof {
    describes_the_answer(automaton, node.sight, answer, old @stages)
    answer_keeps_in_step(automaton, parent.active, node.name, answer, old @stages, @stages)
    answer_adds_pending(automaton, answer, old @stages, @stages, @found, @pending)
    answer_closes_a_question(
      automaton,
      node.sight,
      answer,
      old @stages,
      @stages,
      old @questions,
      @questions,
      counts.states,
    )
    answer_is_fair(automaton, node, answer, old @stages, old @plan.answers, @plan.answers)
  }
}

fn Planner.find_next_context(edit self, automaton: Automaton, parent: Context) {
  proved require is_context(automaton, parent.active) and are_own(automaton, @own.items())
  proved require if @plan.winner is some(winner) { winner.rule < automaton.rules.size }
  claim identical(@plan, Plan { ..old @plan, next: @plan.next })
  claim is_context(automaton, @plan.next.active)
  claim is_next_context(automaton, parent, (old @own).items(), @plan.winner?.rule, @plan.next)

  edit next = @plan.next
  next.active.clear()
  next.mode = match @plan.winner {
    some(winner) => automaton.rules[winner.rule].next_mode else return
    none => parent.mode
  }

  merge(edit next.active, edit @own, automaton, parent.active)

  // The other modes needn't be looked at, since only a rule of this one could switch to them.
  if not next.active.any(reached => automaton.modes_below.has((reached.state, next.mode))) {
    next.active.clear()
  }
}

// Merges the node's own states with those that it inherits. Leaving out the inherited ones that it
// already has is what keeps `//a//a//a` from taking exponential time, and it makes captures come
// from the nearest ancestor.
fn merge(
  edit active: List<Reached>,
  edit own: Heap<Reached>,
  automaton: Automaton,
  above: [Reached],
) {
  proved require active.is_empty()
    and is_context(automaton, above)
    and are_own(automaton, own.items())
  spec all = (old own).items()
  claim is_context(automaton, active) and is_merge_of(automaton, active, all, above)
  claim terminates

  for at, reached in above {
    invariant is_merging(automaton, active, own.items(), all, above[..at])
    invariant every later in at..above.size {
      every one in active { one.state < above[later].state }
    }

    if not automaton.states[reached.state].is_inherited { continue }
    while own.peek() is some(first) and first.state <= reached.state {
      invariant is_merging(automaton, active, own.items(), all, above[..at])
      invariant every one in active { one.state <= reached.state }
      decreases own.size

      take_first(edit active, edit own, automaton, proof_only(all), proof_only(above[..at]))
    }

    if active.last()?.state != reached.state { active.push(reached) }
  }

  while own.size > 0 {
    decreases own.size

    take_first(edit active, edit own, automaton, proof_only(all), proof_only(above))
  }
}

inline fn take_first(
  edit active: List<Reached>,
  edit own: Heap<Reached>,
  automaton: Automaton,
  all: ProofOnly<List<Reached>>,
  above: ProofOnly<List<Reached>>,
) {
  proved require own.size > 0 and is_merging(automaton, active, own.items(), all, above)
  claim is_merging(automaton, active, own.items(), all, above)
  claim own.size < old own.size and active == old active + [(old own).items()[0]]

  active.push(own.pop(is_before) else never)
}

fn Planner.write_script(
  edit self,
  automaton: Automaton,
  above: ProofOnly<List<Reached>>,
  edit kept: Kept,
) {
  proved require automaton.has_shapes() and kept.is_for(automaton) and are_old(above)
  proved require @is_ready_to_write(automaton, above, kept.counts.states)
  claim kept.only_knows_more_than(old kept)
    and kept.is_for(automaton)
    and identical(kept.counts, old kept.counts)
  claim @plan.only_has_other_registers_than(old @plan)
  claim @plan.has_script(automaton, above, kept.legend())
  claim @plan.script.captures() <= old @offers.size
    and @plan.script.repeats() <= @plan.next.active.size

  @plan.script.loads.clear()
  @plan.recipes = proof_only([])
  @repeated.clear()

  // Children that need a new capture get all of their registers anew. Otherwise the old ones would
  // get further from the end with each level, and no two levels would have the same context.
  if @plan.next.active.any(reached => reached.register >= 0) {
    @renew_registers(automaton, above, edit kept)
  }

  prove @captures_in_all() == old @offers.size
  handed_down = register_at(@plan.script.loads.size)
  @plan.script.handed_down = u32(handed_down)
  spec unshifted = @plan.next.active
  for at in 0..@plan.next.active.size {
    invariant @plan.next.active.size == unshifted.size and every one, reached in @plan.next.active {
      reached.state == unshifted[one].state
        and reached.register == unshifted[one].register - if one < at { handed_down } else { 0 }
    }

    @plan.next.active[at].register -= handed_down
  }

  prove @plan.has_next_registers(above)
  if @plan.winner is some(Winner { rule, register }) {
    @plan.winner = Winner { rule, register: @accept(automaton, above, register, edit kept) }
  }
}

fn Planner.renew_registers(
  edit self,
  automaton: Automaton,
  above: ProofOnly<List<Reached>>,
  edit kept: Kept,
) {
  proved require @is_writing(automaton, above, kept) and @plan.has_wanted(above, @offered)
  claim @is_writing(automaton, above, kept)
    and kept.only_knows_more_than(old kept)
    and identical(kept.counts, old kept.counts)
  claim @plan.only_has_other_registers_than(old @plan) and @plan.winner == old @plan.winner
  claim @captures_in_all() == (old self).captures_in_all()
  claim @plan.script.repeats() <= (old @plan.script).repeats() + @plan.next.active.size
  claim every at, reached in @plan.next.active {
    @plan.recipes.get(reached.register) == @plan.wanted[at]
  }

  for at in 0..@plan.next.active.size {
    invariant @plan.script.repeats() <= (old @plan.script).repeats() + at
    invariant every done in 0..at {
      @plan.recipes.get(@plan.next.active[done].register) == @plan.wanted[done]
    }

    invariant every left in at..@plan.next.active.size {
      @plan.next.active[left] == (old @plan.next.active)[left]
    }

    register = @plan.next.active[at].register
    @plan.next.active[at].register = if register < 0 {
      @repeat(proof_only(automaton), above, register, proof_only(kept))
    } else {
      @accept(automaton, above, register, edit kept)
    }
  }
}

// Has the script add a copy of an old register, if it doesn't yet, and returns the copy.
fn Planner.repeat(
  edit self,
  automaton: ProofOnly<Automaton>,
  above: ProofOnly<List<Reached>>,
  register: Register,
  kept: ProofOnly<Kept>,
) -> Register {
  proved require @is_writing(automaton, above, kept)
    and register < 0
    and is_register(above, register, 0)
  claim @is_writing(automaton, above, kept) and (old @plan.recipes).is_prefix_of(@plan.recipes)
  claim @plan.recipes.get(result) == Recipe { base: register, takes: [] }
  claim @captures_in_all() == (old self).captures_in_all()
  claim @plan.script.repeats() <= (old @plan.script).repeats() + 1

  added = register_at(@plan.script.loads.size)
  repeated = @repeated.get_or_insert(register, added)
  if repeated == added {
    @plan.script.loads.push(:repeat(register))
    @plan.recipes = proof_only(@plan.recipes + [Recipe { base: register, takes: [] }])
  }

  repeated
}

// Has the script make those of a chain's captures that it doesn't yet, and returns its register.
fn Planner.accept(
  edit self,
  automaton: Automaton,
  above: ProofOnly<List<Reached>>,
  last: Register,
  edit kept: Kept,
) -> Register {
  proved require @is_writing(automaton, above, kept) and is_register(above, last, @offered.size)
  claim @is_writing(automaton, above, kept) and (old @plan.recipes).is_prefix_of(@plan.recipes)
  claim kept.only_knows_more_than(old kept) and identical(kept.counts, old kept.counts)
  claim is_made(above, @plan.recipes, result, @offered, last)
  claim @only_makes_offers_of(old self)

  @unmade.clear()
  var register = last
  while register >= 0 and @offers.value_at(register) is none {
    invariant is_register(above, register, @offered.size) and @lists_unmade(last, register)
    decreases register

    @unmade.push(register)
    register = @offers.key_at(register).onto
  }

  spec var onto = register
  if register >= 0 { register = @offers.value_at(register) else never }

  while @unmade.pop() is some(at) {
    invariant @lists_unmade(last, onto) and is_made(above, @plan.recipes, register, @offered, onto)
    decreases @unmade.size

    register = @make(automaton, above, at, register, edit kept)
    spec onto = at
  }

  register
}

// Has the script make one capture, onto a register that has those before it.
inline fn Planner.make(
  edit self,
  automaton: Automaton,
  above: ProofOnly<List<Reached>>,
  offer: Register,
  onto: Register,
  edit kept: Kept,
) -> Register {
  proved require @is_writing(automaton, above, kept)
    and 0 <= offer < @offers.size
    and @offers.value_at(offer) is none
  proved require is_made(above, @plan.recipes, onto, @offered, @offers.key_at(offer).onto)
  claim @is_writing(automaton, above, kept) and (old @plan.recipes).is_prefix_of(@plan.recipes)
  claim kept.only_knows_more_than(old kept) and identical(kept.counts, old kept.counts)
  claim @plan.recipes.get(result) == @offered[offer]
  claim @only_makes_offers_of(old self)
  claim @offers.size == old @offers.size and every at, entry in @offers.entry_list() {
    entry.key == (old @offers).entry_list()[at].key
      and (at == offer or entry.value == (old @offers).entry_list()[at].value)
  }

  Offer { id, counter, .. } = @offers.key_at(offer)
  register = register_at(@plan.script.loads.size)
  @plan.script.loads.push(:capture(onto, id, kept.sheet_for(automaton, id), counter))
  @plan.recipes = proof_only(@plan.recipes + [@offered[offer]])
  @offers.value_at(offer) = register
  register
}
