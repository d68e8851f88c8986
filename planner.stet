// Works out what to do with a node, by following the automaton's moves from its parent's states.
// The plan holds for any node that has the same number for its name, that has attributes if this
// one does, and that gives the same answers to the plan's questions.

import ./attribute { Attribute }
import ./automaton { Automaton, CaptureId, ModeId, RuleId, StateId, SwitchId }
import ./captures { SheetId }
import ./counts { Counter, Counts }
import ./dictionary { Number }
import ./kept { Kept }
import ./switch { Symbol }

// Chains of captures are held in a stack of registers, so that a plan can refer to them without
// knowing their values. This counts from the stack's end as it is before the node: -1 is the last
// register, and 0 is the first that the node adds.
pub type Register = i32

// A state that a node has reached, and where to find what was captured on the way.
pub data Reached { state: StateId, register: Register }

// All that a node's children depend on, apart from counts and captured values.
pub data Context {
  mode: ModeId,

  // The node's states that have moves to a child, in order, and with none of them twice.
  active: List<Reached>,
}

// A use of a switch. The argument is the counter for positions, and the last symbol for words.
pub data Question { switch: SwitchId, argument: u32 }
pub data Answer { question: Question, symbol: Symbol }

// How to fill a new register.
pub type Load =
  | repeat(Register)
  | capture(onto: Register, id: CaptureId, sheet: SheetId, counter: Counter)

// What a node changes. The first `kept` of the registers that it adds are for its children.
pub data Script { counters: List<Counter>, loads: List<Load>, kept: u32 }

pub data Winner { rule: RuleId, register: Register }

pub data Plan {
  answers: List<Answer> = [],

  // The first counter that counts the node. It's apart from the script, since it's often all there
  // is.
  counter: Counter? = none,
  script: Script = Script { counters: [], loads: [], kept: 0 },
  winner: Winner? = none,

  // It has no states if none of the node's descendants could have a winner.
  next: Context = Context { mode: 0, active: [] },
}

pub data Node { name: Number, attributes: [Attribute], depth: Size }

// A capture that the node passed, which is only made if something turns out to need it.
data Offer { onto: Register, id: CaptureId, counter: Counter }

data OpenQuestion { question: Question, register: Register }

// Apart from the plan, it's all scratch space. Until the script is written, a register that isn't
// negative is a position in `offers`.
pub type Planner {
  pub readonly plan: Plan = Plan {},
  pending: List<Reached> = [],
  questions: List<OpenQuestion> = [],
  found: List<StateId> = [],
  own: Heap<Reached> = Heap(),

  // Each with the register that the script puts it in, if it does.
  offers: Map<Offer, Register?> = Map(),
  unmade: List<Register> = [],

  // The copy that the script makes of each old register.
  repeated: Map<Register, Register> = Map(),
}

pub fn Planner.new() -> Planner { Planner {} }

// The context of a document's roots, for a stack whose one register has the empty chain.
pub fn root_context(automaton: Automaton, mode: ModeId) -> Context {
  start = automaton.start()
  var active: List<Reached> = [Reached { state: start, register: -1 }]
  if automaton.states[start].any_depth is some(below) { active.push(active[0].moved_to(below)) }
  Context { mode, active }
}

fn is_before(one: Reached, other: Reached) -> Bool { one.state < other.state }

fn Reached.moved_to(self, state: StateId) -> Reached { Reached { state, register: @register } }

pub inline fn Question.symbol(
  self,
  automaton: Automaton,
  counts: Counts,
  attributes: [Attribute],
  depth: Size,
) -> Symbol {
  asked = automaton.switches[@switch]
  if asked.tests_positions() {
    asked.position_symbol(counts.next_position(@argument, depth))
  } else {
    asked.attribute_symbol(attributes, @argument)
  }
}

pub fn Planner.make_plan(
  edit self,
  automaton: Automaton,
  parent: Context,
  node: Node,
  edit kept: Kept,
) {
  @plan.answers.clear()
  @plan.winner = none
  @plan.counter = none
  @own.clear()
  @plan.script.counters.clear()
  @offers.clear()

  for reached in parent.active {
    if automaton.child(reached.state, node.name) is some(next) {
      @pending.push(reached.moved_to(next))
    }

    if automaton.states[reached.state].any_child is some(next) {
      @pending.push(reached.moved_to(next))
    }
  }

  // Questions wait until nothing else is left, since a rule that's found may make them needless.
  // Only one move leads to each state, so none is visited twice, and no sibling is counted twice.
  loop {
    while @pending.pop() is some(reached) { @visit(automaton, parent.mode, reached, edit kept) }
    @ask(automaton, @questions.pop() else break, node, kept.counts)
  }

  @find_next_context(automaton, parent)
  @write_script(automaton, edit kept)
}

// Follows a state's moves that stay on the node.
fn Planner.visit(edit self, automaton: Automaton, mode: ModeId, reached: Reached, edit kept: Kept) {
  state = automaton.states[reached.state]
  best = @plan.winner?.rule
  if not automaton.matters(reached.state, best) { return }
  if not state.is_lasting and state.only_mode is some(only) and only != mode { return }

  if state.ends_a_rule
      and automaton.best.get((reached.state, mode)) is some(rule)
      and automaton.beats(rule, best) {
    @plan.winner = Winner { rule, register: reached.register }
  }

  if state.has_child_moves() { @own.push(reached, is_before) }
  if state.any_depth is some(next) { @pending.push(reached.moved_to(next)) }

  // No move reads the counter of a state that doesn't count.
  counter = if state.counts_siblings { kept.counter_for(reached.state) } else { 0 }
  if state.counts_siblings {
    if @plan.counter is none {
      @plan.counter = counter
    } else {
      @plan.script.counters.push(counter)
    }
  }

  for id in reverse state.switches {
    argument = if automaton.switches[id].tests_positions() { counter } else { 0 }
    @questions.push(OpenQuestion {
      question: Question { switch: id, argument },
      register: reached.register,
    })
  }

  for (id, next) in state.captures {
    is_position = automaton.captures[id].source is :position
    offer = Offer { onto: reached.register, id, counter: if is_position { counter } else { 0 } }
    @pending.push(Reached {
      state: next,
      register: Register(@offers.position_or_insert(offer, none)),
    })
  }
}

fn Planner.ask(edit self, automaton: Automaton, open: OpenQuestion, node: Node, counts: Counts) {
  OpenQuestion { question, register } = open
  asked = automaton.switches[question.switch]
  hoped_for = asked.next_word_target(question.argument) else asked.first_target
  if not automaton.matters(hoped_for, @plan.winner?.rule) { return }

  symbol = question.symbol(automaton, counts, node.attributes, node.depth)
  if asked.tests_positions() or not node.attributes.is_empty() {
    @plan.answers.push(Answer { question, symbol })
  }

  asked.find_targets(
    symbol,
    node.attributes,
    proof_only(question.argument),
    proof_only(1),
    edit @found,
  )
  for state in @found { @pending.push(Reached { state, register }) }
  if asked.next_word_target(symbol) is not none {
    @questions.push(OpenQuestion { question: Question { ..question, argument: symbol }, register })
  }
}

// Merges the node's own states with those that it inherits. Leaving out the inherited ones that it
// already has is what keeps `//a//a//a` from taking exponential time, and it makes captures come
// from the nearest ancestor.
fn Planner.find_next_context(edit self, automaton: Automaton, parent: Context) {
  edit next = @plan.next
  next.active.clear()
  next.mode = match @plan.winner {
    some(winner) => automaton.rules[winner.rule].next_mode else return
    none => parent.mode
  }

  for reached in parent.active {
    if not automaton.states[reached.state].is_inherited { continue }
    while @own.peek() is some(own) and own.state <= reached.state {
      next.active.push(own)
      _ = @own.pop(is_before)
    }

    if next.active.last()?.state != reached.state { next.active.push(reached) }
  }

  while @own.pop(is_before) is some(own) { next.active.push(own) }

  // The other modes needn't be looked at, since only a rule of this one could switch to them.
  if not next.active.any(reached => automaton.modes_below.has((reached.state, next.mode))) {
    next.active.clear()
  }
}

fn Planner.write_script(edit self, automaton: Automaton, edit kept: Kept) {
  @plan.script.loads.clear()

  // Children that need a new capture get all of their registers anew. Otherwise the old ones would
  // get further from the end with each level, and no two levels would have the same context.
  if @plan.next.active.any(reached => reached.register >= 0) {
    @repeated.clear()
    for at in 0..@plan.next.active.size {
      register = @plan.next.active[at].register
      @plan.next.active[at].register = if register < 0 {
        @repeat(register)
      } else {
        @accept(automaton, register, edit kept)
      }
    }
  }

  lasting = @plan.script.loads.size
  @plan.script.kept = u32(lasting)
  for edit reached in @plan.next.active { reached.register -= Register(lasting) }

  if @plan.winner is some(Winner { rule, register }) {
    @plan.winner = Winner { rule, register: @accept(automaton, register, edit kept) }
  }
}

// Has the script add a copy of an old register, if it doesn't yet, and returns the copy.
fn Planner.repeat(edit self, register: Register) -> Register {
  added = Register(@plan.script.loads.size)
  repeated = @repeated.get_or_insert(register, added)
  if repeated == added { @plan.script.loads.push(:repeat(register)) }
  repeated
}

// Has the script make those of a chain's captures that it doesn't yet, and returns its register.
fn Planner.accept(edit self, automaton: Automaton, last: Register, edit kept: Kept) -> Register {
  var register = last
  while register >= 0 {
    if @offers.value_at(register) is some(made) {
      register = made
      break
    }

    @unmade.push(register)
    register = @offers.key_at(register).onto
  }

  while @unmade.pop() is some(at) {
    Offer { id, counter, .. } = @offers.key_at(at)
    sheet = kept.sheet_for(automaton.captures[id])
    @plan.script.loads.push(:capture(register, id, sheet, counter))
    register = Register(@plan.script.loads.size - 1)
    @offers.value_at(at) = register
  }

  register
}
