part of planner

pub spec fn Script.captures(self) -> Int { @loads.count(load => load is :capture(_, _, _, _)) }

pub spec fn Script.repeats(self) -> Int {
  claim result + @captures() == @loads.size

  @loads.count(load => load is :repeat(_))
}

// Whether it has at most one of each thing for each of this many states.
pub spec fn Plan.is_within(self, states: Int) -> Bool {
  @answers.size <= states
    and @counted.size <= states
    and @next.active.size <= states
    and @script.captures() <= states
    and @script.repeats() <= states
}

pub proof fn has_few_states(automaton: Automaton, active: [Reached]) {
  require is_context(automaton, active)
  claim active.size <= automaton.states.size

  prove every at in 0..active.size { Int(active[at].state) >= at }
}

spec fn Planner.is_paid_for(self) -> Bool {
  are_seen_once(@charged, @stages)
    and @plan.answers.size + @offers.size <= @charged.size
    and @plan.counted.size + @stages.count(stage => stage != :visited) <= @stages.size
}

spec fn are_seen_once(charged: [StateId], stages: [Stage]) -> Bool {
  every later, state in charged {
    Int(state) < stages.size
      and stages[Int(state)] is not :unseen
      and every at in 0..later { charged[at] != state }
  }
}

proof fn charges_more(charged: [StateId], more: [StateId], before: [Stage], stages: [Stage]) {
  require are_seen_once(charged, before), are_seen_once(more, stages), before.size == stages.size
  require every state in more { before[Int(state)] is :unseen }
  require every at in 0..stages.size { before[at] is :unseen or stages[at] is not :unseen }
  claim are_seen_once(charged + more, stages)
}

proof fn has_little_to_pay(planner: Planner) {
  require planner.is_paid_for()
  claim planner.plan.answers.size + planner.offers.size <= planner.stages.size
  claim planner.plan.counted.size <= planner.stages.size

  pigeonhole_in_range(planner.charged, state => Int(state), 0, planner.stages.size)
}

// The captures that the script makes, and the offers that it still could.
spec fn Planner.captures_in_all(self) -> Int {
  @plan.script.captures() + @offers.entry_list().count(entry => entry.value is none)
}

spec fn Planner.only_makes_offers_of(self, before: Planner) -> Bool {
  @captures_in_all() == before.captures_in_all()
    and @plan.script.repeats() == before.plan.script.repeats()
}
