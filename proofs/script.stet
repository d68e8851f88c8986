part of planner

// A chain of captures: what one of the parent's registers has, and then some of the node's own.
pub spec data Recipe { base: Int, takes: List<Take> }

// The state is the one whose position is captured, if one's is.
pub spec data Take { id: CaptureId, state: StateId? }

pub spec fn Recipe.then(self, next: Take) -> Recipe {
  Recipe { base: @base, takes: @takes + [next] }
}

pub spec fn register_of(active: [Reached], state: Int) -> Int {
  at = active.find_where(reached => Int(reached.state) == state) else return -1
  active[at].register
}

// What a node that reaches a state by its own moves has captured on the way.
pub spec fn recipe_of(automaton: Automaton, above: [Reached], state: Int) -> Recipe {
  decreases state

  if not 0 < state < automaton.edges.size or Int(automaton.edges[state].source) >= state {
    return Recipe { base: -1, takes: [] }
  }

  Edge { source, move, capture, .. } = automaton.edges[state]
  if goes_down(move) {
    return Recipe { base: register_of(above, Int(source)), takes: [] }
  }

  before = recipe_of(automaton, above, Int(source))
  :capture(made) = move else return before
  before.then(Take { id: capture, state: if made.source is :position { source } else { none } })
}

// `recipes` has those of the new registers.
pub spec fn recipe_at(recipes: [Recipe], register: Int) -> Recipe {
  recipes.get(register) else Recipe { base: register, takes: [] }
}

spec fn recipes_of(recipes: [Recipe], active: [Reached]) -> [Recipe] {
  active.map(reached => recipe_at(recipes, reached.register))
}

pub spec fn are_old(active: [Reached]) -> Bool {
  every reached in active { reached.register < 0 }
}

// Whether it's one of the parent's registers, or one of this many new ones.
pub spec fn is_register(above: [Reached], register: Int, count: Int) -> Bool {
  if register >= 0 {
    register < count
  } else {
    any reached in above { reached.register == register }
  }
}

pub spec fn take_of(
  automaton: Automaton,
  states: [StateId],
  id: CaptureId,
  counter: Counter,
) -> Take {
  is_position = automaton.captures.get(id) is some(capture) and capture.source is :position
  Take { id, state: if is_position { states.get(counter) } else { none } }
}

// A position can only be captured if the node is counted.
pub spec fn can_take(
  automaton: Automaton,
  states: [StateId],
  counters: [Counter],
  id: CaptureId,
  counter: Counter,
) -> Bool {
  id < automaton.captures.size
    and (automaton.captures[id].source is not :position
      or (counter < states.size and counters.has(counter)))
}

pub spec fn Plan.has_load(
  self,
  automaton: Automaton,
  above: [Reached],
  legend: Legend,
  at: Int,
) -> Bool {
  0 <= at < min(@script.loads.size, @recipes.size) and match @script.loads[at] {
    :repeat(register) => is_register(above, register, 0)
      and @recipes[at] == Recipe { base: register, takes: [] }
    :capture(onto, id, sheet, counter) => {
      is_register(above, onto, at)
        and can_take(automaton, legend.states, @counters(), id, counter)
        and sheet > 0
        and legend.names.get(sheet) == automaton.captures[id].name
        and @recipes[at]
          == recipe_at(@recipes, onto).then(take_of(automaton, legend.states, id, counter))
    }
  }
}

pub spec fn Plan.has_loads(self, automaton: Automaton, above: [Reached], legend: Legend) -> Bool {
  @recipes.size == @script.loads.size
    and every at in 0..@recipes.size { @has_load(automaton, above, legend, at) }
}

pub spec fn Plan.has_next_registers(self, above: [Reached]) -> Bool {
  @script.handed_down <= @recipes.size
    and @wanted.size == @next.active.size
    and every at, reached in @next.active {
      register = reached.register + @script.handed_down
      is_register(above, register, @script.handed_down)
        and recipe_at(@recipes, register) == @wanted[at]
    }
}

// Whether its script makes the captures that the winner and the next states need.
pub spec fn Plan.has_script(self, automaton: Automaton, above: [Reached], legend: Legend) -> Bool {
  @has_loads(automaton, above, legend)
    and @has_next_registers(above)
    and has_winners_recipe(automaton, above, @recipes, @winner)
}

pub spec fn has_winners_recipe(
  automaton: Automaton,
  above: [Reached],
  recipes: [Recipe],
  winner: Winner?,
) -> Bool {
  Winner { rule, register } = winner else return true
  rule < automaton.ends.size
    and has_its_recipe(automaton, above, recipes, Reached { state: automaton.ends[rule], register })
}

pub spec fn has_its_recipe(
  automaton: Automaton,
  above: [Reached],
  recipes: [Recipe],
  reached: Reached,
) -> Bool {
  is_register(above, reached.register, recipes.size)
    and recipe_at(recipes, reached.register) == recipe_of(automaton, above, Int(reached.state))
}

// A state that the node reaches by its own moves has its captures, even if it could be inherited.
pub spec fn Plan.has_right_recipes(
  self,
  automaton: Automaton,
  parent: Context,
  name: Number,
  sight: Sight,
) -> Bool {
  @wanted.size == @next.active.size and every at, reached in @next.active {
    state = Int(reached.state)
    if state < automaton.states.size
        and automaton.states[state].has_child_moves()
        and automaton.serves(state, parent.mode) {
      @wanted[at]
        == if hits(automaton, parent.active, name, sight, state) {
          recipe_of(automaton, parent.active, state)
        } else {
          Recipe { base: register_of(parent.active, state), takes: [] }
        }
    }
  }
}

// The rest is about making a script.

spec fn have_their_recipes(
  automaton: Automaton,
  above: [Reached],
  recipes: [Recipe],
  all: [Reached],
) -> Bool {
  every reached in all { has_its_recipe(automaton, above, recipes, reached) }
}

spec fn Planner.has_offers(
  self,
  automaton: Automaton,
  above: [Reached],
  states: [StateId],
) -> Bool {
  @offered.size == @offers.size and every at, entry in @offers.entry_list() {
    Offer { onto, id, counter } = entry.key
    is_register(above, onto, at)
      and can_take(automaton, states, @plan.counters(), id, counter)
      and @offered[at] == recipe_at(@offered, onto).then(take_of(automaton, states, id, counter))
  }
}

spec fn Planner.has_registers(
  self,
  automaton: Automaton,
  above: [Reached],
  states: [StateId],
) -> Bool {
  @has_offers(automaton, above, states)
    and (every entry in @offers.entry_list() { entry.value is none })
    and have_their_recipes(automaton, above, @offered, @pending)
    and have_their_recipes(automaton, above, @offered, @own.items())
    and has_winners_recipe(automaton, above, @offered, @plan.winner)
    and every open in @questions {
      open.question.switch < automaton.owners.size
        and has_its_recipe(automaton, above, @offered, Reached {
          state: automaton.owners[open.question.switch],
          register: open.register,
        })
    }
}

spec fn Plan.has_wanted(self, above: [Reached], offered: [Recipe]) -> Bool {
  @wanted.size == @next.active.size and every at, reached in @next.active {
    is_register(above, reached.register, offered.size)
      and @wanted[at] == recipe_at(offered, reached.register)
  }
}

spec fn Planner.is_ready_to_write(
  self,
  automaton: Automaton,
  above: [Reached],
  states: [StateId],
) -> Bool {
  @has_offers(automaton, above, states)
    and (every entry in @offers.entry_list() { entry.value is none })
    and @plan.has_wanted(above, @offered)
    and has_winners_recipe(automaton, above, @offered, @plan.winner)
}

spec fn Planner.is_writing(self, automaton: Automaton, above: [Reached], kept: Kept) -> Bool {
  automaton.has_shapes()
    and kept.is_for(automaton)
    and @has_offers(automaton, above, kept.counts.states)
    and @plan.has_loads(automaton, above, kept.legend())
    and (every at, entry in @offers.entry_list() {
      if entry.value is some(made) { @plan.recipes.get(made) == @offered[at] }
    })
    and every register, made in @repeated {
      @plan.recipes.get(made) == Recipe { base: register, takes: [] }
    }
}

// Whether a register of the script has what one of the offers stands for.
spec fn is_made(
  above: [Reached],
  recipes: [Recipe],
  register: Int,
  offered: [Recipe],
  offer: Int,
) -> Bool {
  if offer < 0 {
    register == offer and is_register(above, offer, 0)
  } else {
    offer < offered.size and recipes.get(register) == offered[offer]
  }
}

// Whether `unmade` leads from the last of a chain's offers back to the one after `onto`.
spec fn Planner.lists_unmade(self, last: Register, onto: Register) -> Bool {
  (@unmade.first() else onto) == last and every at, offer in @unmade {
    onto < offer
      and 0 <= offer < @offers.size
      and @offers.entry_list()[offer].value is none
      and @offers.entry_list()[offer].key.onto == (@unmade.get(at + 1) else onto)
      and every earlier in 0..at { @unmade[earlier] > offer }
  }
}

proof fn visit_keeps_registers(
  automaton: Automaton,
  above: [Reached],
  before: Planner,
  planner: Planner,
  reached: Reached,
  counter: Counter,
  old_states: [StateId],
  states: [StateId],
) {
  require before.has_registers(automaton, above, old_states), old_states.is_prefix_of(states)
  require automaton.has_switches(),
    Int(reached.state) < automaton.states.size,
    before.pending == planner.pending + [reached]
  require identical(planner.offers, before.offers), planner.offered == before.offered
  require before.plan.counters().is_prefix_of(planner.plan.counters())
  require every one in planner.own.items() { one == reached or before.own.items().has(one) }
  require planner.plan.winner == before.plan.winner
    or (planner.plan.winner is some(winner)
      and winner.register == reached.register
      and automaton.ends.get(winner.rule) == reached.state)

  spec switches = automaton.states[reached.state].switches

  require before.questions.is_prefix_of(planner.questions),
    planner.questions.size == before.questions.size + switches.size
  require every at in before.questions.size..planner.questions.size {
    planner.questions[at]
      == opening(automaton, switches[planner.questions.size - 1 - at], counter, reached.register)
  }

  claim planner.has_registers(automaton, above, states)
    and has_its_recipe(automaton, above, planner.offered, reached)
}

proof fn merges_registers(
  automaton: Automaton,
  parent: Context,
  searched: Planner,
  states: [StateId],
  plan: Plan,
) {
  require searched.has_registers(automaton, parent.active, states), are_old(parent.active)
  require is_context(automaton, parent.active), is_context(automaton, plan.next.active)
  require is_next_context(automaton, parent, searched.own.items(), plan.winner?.rule, plan.next)
  claim has_merged_recipes(automaton, parent.active, searched, plan.next.active)
}

spec fn has_merged_recipes(
  automaton: Automaton,
  above: [Reached],
  searched: Planner,
  next: [Reached],
) -> Bool {
  every reached in next {
    state = Int(reached.state)
    is_register(above, reached.register, searched.offered.size)
      and recipe_at(searched.offered, reached.register)
        == if is_active(searched.own.items(), state) {
          recipe_of(automaton, above, state)
        } else {
          Recipe { base: register_of(above, state), takes: [] }
        }
  }
}
