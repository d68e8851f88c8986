part of kept

// Whether it has all of the other's registers and values, and any more are at this depth or deeper.
pub spec fn Kept.adds_to(self, other: Kept, depth: Int) -> Bool {
  other.registers.is_prefix_of(@registers)
    and other.captures.values.is_prefix_of(@captures.values)
    and other.captures.text.bytes.is_prefix_of(@captures.text.bytes)
    and (every at in other.registers.size..@registers.size { @registers[at].depth >= depth })
    and (every at in other.captures.values.size..@captures.values.size {
      @captures.values[at].depth >= depth
    })
}

// Whether it only differs in having more counters and sheets.
pub spec fn Kept.only_knows_more_than(self, before: Kept) -> Bool {
  @registers == before.registers
    and @depth == before.depth
    and @captures.only_has_more_sheets_than(before.captures)
    and @counts.only_knows_more_than(before.counts)
}

pub proof fn adds_more(first: Kept, second: Kept, third: Kept, depth: Int, deeper: Int) {
  require second.adds_to(first, depth), third.adds_to(second, deeper), depth <= deeper
  claim third.adds_to(first, depth)
}

// Releasing a node leaves what its ancestors had.
pub proof fn adds_less(first: Kept, second: Kept, third: Kept, depth: Int, deeper: Int) {
  require second.adds_to(first, depth), second.adds_to(third, deeper), first.depth < depth <= deeper
  claim third.adds_to(first, depth)

  prove first.registers.size <= third.registers.size
}

// The state that each counter stands for, and each sheet's name.
pub spec data Legend { states: List<StateId>, names: List<Text> }

pub spec fn Kept.legend(self) -> Legend {
  Legend { states: @counts.states, names: @captures.names }
}

pub spec fn Legend.adds_to(self, before: Legend) -> Bool {
  before.states.is_prefix_of(@states) and before.names.is_prefix_of(@names)
}

pub spec fn Kept.is_for(self, automaton: Automaton) -> Bool {
  @captures.has_names_from(automaton.shape_names)
}

pub spec fn Kept.held_in(self, at: Int) -> [Captured] {
  @captures.list_of(@registers.get(at)?.chain.serial else 0)
}

pub spec fn Kept.contents(self) -> [[Captured]] {
  claim result.size == @registers.size and every at in 0..result.size { result[at] == @held_in(at) }

  range_list(0, @registers.size).map(at => @held_in(at))
}

// What the registers had when a node was opened, and its winner's chain and captures.
pub spec data Snapshot { contents: List<List<Captured>>, chain: Chain?, shown: List<Captured> }

// Whether all that will be back once the node at this depth is the innermost again.
pub spec fn Kept.holds(self, snapshot: Snapshot, depth: Int) -> Bool {
  0 < snapshot.contents.size <= @registers.size
    and (every at, held in @registers { (held.depth <= depth) == (at < snapshot.contents.size) })
    and (every at, all in snapshot.contents { @held_in(at) == all })
    and if snapshot.chain is some(chain) {
      is_live(chain, @captures.values, depth)
        and @captures.will_show(chain, depth)
        and @captures.list_of(chain.serial) == snapshot.shown
    }
}

// Whether it still holds what the other did for the nodes above this depth.
pub spec fn Kept.preserves(self, before: Kept, depth: Int) -> Bool {
  every snapshot: Snapshot {
    every outer: Size {
      if outer < depth and before.holds(snapshot, outer) { @holds(snapshot, outer) }
    }
  }
}

// All that a node's captures are made from. The counts include the node, and the contents are the
// parent's registers'.
pub spec data Making {
  automaton: Automaton,
  node: PlainNode,
  siblings: Siblings,
  counts: Counts,
  depth: Int,
  contents: List<List<Captured>>,
}

pub spec fn Making.chain_for(self, recipe: Recipe) -> [Captured] {
  (@contents.get(@contents.size + recipe.base) else []) + @taken_by(recipe.takes)
}

pub spec fn Making.taken_by(self, takes: [Take]) -> [Captured] {
  last = takes.last() else return []
  position = if last.state is some(state) { @counts.reached(state, @depth) } else { 0 }
  @taken_by(takes[..takes.size - 1])
    + taken(@automaton, last.id, @node, @siblings, @depth, position)
}

pub spec fn taken(
  automaton: Automaton,
  id: CaptureId,
  node: PlainNode,
  siblings: Siblings,
  depth: Int,
  position: Int,
) -> [Captured] {
  SharedCapture { name, source, .. } = automaton.captures.get(id) else return []
  match source {
    :value(locator) => {
      found = siblings.value_for(automaton.names, subject_of(locator), node.attributes, depth)
      if found is some(value) { [Captured { name, value }] } else { [] }
    }
    :node_name => [Captured { name, value: node.name }]
    :position => [Captured { name, value: signed_decimal(position) }]
  }
}

pub spec fn Kept.can_run(self, automaton: Automaton, plan: Plan, above: [Reached]) -> Bool {
  plan.has_loads(automaton, above, @legend())
    and plan.script.handed_down <= plan.recipes.size
    and (every counter in plan.counters() { counter < @counts.states.size })
    and every reached in above { -@registers.size <= reached.register }
}

pub spec fn Kept.has_made(
  self,
  plan: Plan,
  chain: Chain,
  wanted: Register,
  making: Making,
) -> Bool {
  base = making.contents.size
  plan.script.handed_down <= plan.recipes.size
    and @registers.size == base + plan.script.handed_down
    and (every at in 0..base { @held_in(at) == making.contents[at] })
    and (every at in base..@registers.size {
      @held_in(at) == making.chain_for(plan.recipes[at - base])
    })
    and is_live(chain, @captures.values, making.depth)
    and @captures.list_of(chain.serial) == making.chain_for(recipe_at(plan.recipes, wanted))
}

spec fn Kept.can_load(self, automaton: Automaton, load: Load, base: Int) -> Bool {
  match load {
    :repeat(register) => 0 <= base + register < @registers.size
    :capture(onto, id, sheet, counter) => {
      0 <= base + onto < @registers.size
        and id < automaton.captures.size
        and sheet > 0
        and @captures.names.get(sheet) == automaton.captures[id].name
        and (automaton.captures[id].source is not :position
          or (counter < @counts.states.size
            and @counts.reached(@counts.states[counter], @depth) > 0))
    }
  }
}

spec fn Kept.loaded_by(
  self,
  automaton: Automaton,
  load: Load,
  base: Int,
  node: PlainNode,
  siblings: Siblings,
) -> [Captured] {
  match load {
    :repeat(register) => @held_in(base + register)
    :capture(onto, id, _, counter) => {
      position = if @counts.states.get(counter) is some(state) {
        @counts.reached(state, @depth)
      } else {
        0
      }

      @held_in(base + onto) + taken(automaton, id, node, siblings, @depth, position)
    }
  }
}

spec fn Kept.only_loads_more_than(self, before: Kept, depth: Int) -> Bool {
  @depth == depth
    and @adds_to(before, depth)
    and @captures.covered == before.captures.covered
    and before.captures.history.is_prefix_of(@captures.history)
    and @captures.has_shapes_of(before.captures)
    and every sheet: SheetId { @captures.shows(sheet) == before.captures.shows(sheet) }
}

proof fn keeps_its_contents(before: Kept, kept: Kept) {
  require before.registers.is_prefix_of(kept.registers),
    before.captures.history.is_prefix_of(kept.captures.history)
  claim every at in 0..before.registers.size { kept.held_in(at) == before.held_in(at) }
}

proof fn loads_its_recipe(
  start: Kept,
  before: Kept,
  kept: Kept,
  plan: Plan,
  above: [Reached],
  making: Making,
  at: Int,
) {
  spec base = start.registers.size

  require making.contents == start.contents(), identical(making.counts, before.counts)
  require before.only_loads_more_than(start, making.depth),
    kept.only_loads_more_than(before, making.depth)
  require before.registers.size == base + at, every reached in above { -base <= reached.register }
  require plan.has_load(making.automaton, above, before.legend(), at)
  require every made in base..base + at {
    before.held_in(made) == making.chain_for(plan.recipes[made - base])
  }

  require kept.held_in(base + at)
    == before.loaded_by(making.automaton, plan.script.loads[at], base, making.node, making.siblings)

  claim kept.only_loads_more_than(start, making.depth)
  claim every made in base..base + at + 1 {
    kept.held_in(made) == making.chain_for(plan.recipes[made - base])
  }

  keeps_its_contents(start, before)
  keeps_its_contents(before, kept)
  adds_more(start, before, kept, making.depth, making.depth)
  if plan.script.loads[at] is :capture(onto, id, _, counter) {
    recipe = recipe_at(plan.recipes, onto)
    prove before.held_in(base + onto) == making.chain_for(recipe)
    takes_one_more(
      making,
      recipe,
      planner.take_of(making.automaton, before.counts.states, id, counter),
    )
  }
}

pub proof fn takes_one_more(making: Making, recipe: Recipe, next: Take) {
  spec position = if next.state is some(state) {
    making.counts.reached(state, making.depth)
  } else {
    0
  }

  claim making.chain_for(recipe.then(next))
    == making.chain_for(recipe)
      + taken(making.automaton, next.id, making.node, making.siblings, making.depth, position)
}

proof fn loading_preserves(before: Kept, kept: Kept, depth: Int) {
  require kept.only_loads_more_than(before, depth)
  claim kept.preserves(before, depth)
  claim every at in 0..before.registers.size { kept.held_in(at) == before.held_in(at) }
}

proof fn releasing_preserves(before: Kept, kept: Kept) {
  require before.adds_to(kept, before.depth), kept.captures.restores(before.captures, before.depth)
  require kept.captures.history == before.captures.history
  claim kept.preserves(before, before.depth)
}

pub proof fn knowing_preserves(before: Kept, kept: Kept, depth: Int) {
  require kept.registers == before.registers,
    kept.captures.only_has_more_sheets_than(before.captures)
  claim kept.preserves(before, depth)
}
