// What the open nodes keep apart from their frames. Most nodes keep nothing, so each item says
// which depth it belongs to, and frames don't have to say where their items start.

part proofs/kept

import ./attribute { Attribute }
import ./automaton { Automaton, CaptureId, SharedCapture, StateId }
import ./captures { Captures, Chain, SheetId, empty_chain, is_live }
import ./counts { Counter, Counts }
import ./meaning { Captured, PlainNode }
import ./planner { Load, Plan, Reached, Recipe, Register, Script, Take, is_register, recipe_at }
import ./siblings { Siblings, subject_of }

// What a register holds, and the depth of the node that added it.
pub data Held { chain: Chain, depth: Size }

pub type Kept {
  pub readonly registers: List<Held> = [Held { chain: empty_chain, depth: 0 }],
  pub readonly captures: Captures = Captures.new(),
  pub readonly counts: Counts = Counts.new(),

  // No deeper node has anything to release.
  pub readonly depth: Size = 0,
}
  claim @registers.size >= 1 and @registers[0].depth == 0
  claim every at in 0..@registers.size {
    every later in at..@registers.size { @registers[at].depth <= @registers[later].depth }
  }
  claim every held in @registers {
    held.depth <= @depth and is_live(held.chain, @captures.values, held.depth)
  }
  claim every one in @captures.covered { one.depth <= @depth }
  claim every value in @captures.values { value.depth <= @depth }
  // No text is kept apart from the values'.
  claim @captures.text.size == @captures.values[@captures.values.size - 1].end
  // A node's count of its children has their depth.
  claim every count in @counts.all { count.depth <= @depth + 1 }

pub fn Kept.new() -> Kept {
  claim result.depth == 0 and result.counts.all.size == 1 and result.counts.states.is_empty()
  claim result.holds(Snapshot { contents: [[]], chain: none, shown: [] }, 0)
  claim every automaton: Automaton { not automaton.has_shapes() or result.is_for(automaton) }

  Kept {}
}

pub fn Kept.counter_for(edit self, state: StateId) -> Counter {
  claim @only_knows_more_than(old self) and @counts.states.get(result) == state

  @counts.counter_for(state)
}

internal fn Kept.sheet_for(edit self, automaton: Automaton, id: CaptureId) -> SheetId {
  proved require automaton.has_shapes() and @is_for(automaton) and id < automaton.captures.size
  claim @is_for(automaton) and @only_knows_more_than(old self) and identical(@counts, old @counts)
  claim result > 0 and @captures.names.get(result) == automaton.captures[id].name

  SharedCapture { shape, name, .. } = automaton.captures[id]
  @captures.sheet_for(shape, name, proof_only(automaton.shape_names))
}

internal inline fn Kept.chain_in(self, register: Register) -> Chain {
  proved require -@registers.size <= register < 0

  @registers[@registers.size + register].chain
}

// In these, the depth is that of a node that's being opened.

internal inline fn Kept.count(edit self, counter: Counter, depth: Size) {
  proved require @depth < depth and counter < @counts.states.size
  claim @counts.has_counted(old @counts, [counter], depth) and @depth < depth

  @counts.add(counter, depth)
  @depth = depth - 1
}

internal inline fn Kept.is_shown(self, chain: Chain) -> Bool {
  proved require chain.sheet < @captures.names.size

  @captures.is_shown(chain)
}

internal inline fn Kept.show(edit self, chain: Chain, depth: Size) {
  proved require @depth <= depth and is_live(chain, @captures.values, depth)
  proved require every one in @captures.covered { one.depth < depth }
  claim @captures.shows(chain.sheet) == chain.serial and @captures.has_shapes_of(old @captures)
  claim @depth == depth and @preserves(old self, depth)
  claim @captures.covered.size <= old @captures.covered.size + 1

  @captures.show(chain, depth)
  @depth = depth
}

// Does what a script says, and returns the chain that's then in a register.
internal fn Kept.run(
  edit self,
  automaton: Automaton,
  script: Script,
  wanted: Register,
  name: Str,
  attributes: [Attribute],
  siblings: Siblings,
  depth: Size,
  plan: ProofOnly<Plan>,
  above: ProofOnly<List<Reached>>,
) -> Chain {
  proved require @depth < depth and script == plan.script and @can_run(automaton, plan, above)
  proved require wanted == -1 or is_register(above, wanted, plan.recipes.size)
  proved require if plan.counter is some(first) {
    @counts.reached(@counts.states[first], depth) > 0
  }

  claim @depth == depth and @adds_to(old self, depth) and @captures.has_shapes_of(old @captures)
  claim @counts.has_counted(old @counts, script.counters, depth)
  claim @has_made(plan, result, wanted, Making {
    automaton,
    node: PlainNode { name, attributes },
    siblings,
    counts: @counts,
    depth,
    contents: (old self).contents(),
  })

  claim @preserves(old self, depth)
  claim @captures.values.size <= old @captures.values.size + script.captures()
  claim @counts.deepest() <= depth and @captures.covered == old @captures.covered

  base = @registers.size
  @depth = depth
  for at, counter in script.counters {
    invariant @counts.has_counted(old @counts, script.counters[..at], depth)
      and @counts.deepest() <= depth

    @counts.add(counter, depth)
  }

  spec making = Making {
    automaton,
    node: PlainNode { name, attributes },
    siblings,
    counts: @counts,
    depth,
    contents: (old self).contents(),
  }

  prove every counter in plan.counters() { @counts.reached(@counts.states[counter], depth) > 0 }
  for at, load in script.loads {
    invariant @only_loads_more_than(old self, depth) and @registers.size == base + at
    invariant @captures.values.size
      <= old @captures.values.size + script.loads[..at].count(done => done is :capture(_, _, _, _))
    invariant every made in base..base + at {
      @held_in(made) == making.chain_for(plan.recipes[made - base])
    }

    prove plan.has_load(automaton, above, @legend(), at)
    spec before = self
    @load(automaton, load, base, name, attributes, siblings)
    proof loads_its_recipe(old self, before, self, plan, above, making, at)
  }

  chain = @registers[base + wanted].chain
  @registers.truncate(base + script.handed_down)
  proof loading_preserves(old self, self, depth)
  chain
}

// Adds a register for the innermost node. `base` is how many there were before its first.
inline fn Kept.load(
  edit self,
  automaton: Automaton,
  load: Load,
  base: Size,
  name: Str,
  attributes: [Attribute],
  siblings: Siblings,
) {
  proved require @can_load(automaton, load, base) and @counts.deepest() <= @depth
  claim @only_loads_more_than(old self, @depth) and @registers.size == old @registers.size + 1
  claim @captures.values.size <= old @captures.values.size + Int(load is :capture(_, _, _, _))
  claim @held_in(old @registers.size)
    == (old self).loaded_by(automaton, load, base, PlainNode { name, attributes }, siblings)

  chain = match load {
    :repeat(register) => @registers[base + register].chain
    :capture(onto, id, sheet, counter) => {
      before = @registers[base + onto].chain
      match automaton.captures[id].source {
        :value(locator) => match siblings.find(automaton.names, locator, attributes, @depth) {
          some(value) => @captures.extend(before, @depth, sheet, value)
          none => before
        }
        :node_name => @captures.extend(before, @depth, sheet, name)
        :position => @captures.extend_by_number(before, @depth, sheet, @counts.position(counter))
      }
    }
  }

  @registers.push(Held { chain, depth: @depth })
}

// Forgets the deepest node, which has closed.
pub fn Kept.release(edit self) {
  require @depth > 0
  claim @depth < old @depth and (old self).adds_to(self, old @depth)
  claim @counts.has_released(old @counts, old @depth)
  claim @preserves(old self, old @depth) and @captures.has_shapes_of(old @captures)
  claim terminates

  depth = @depth
  while @registers[@registers.size - 1].depth == depth { _ = @registers.pop() }
  @captures.release(depth)
  @counts.release(depth)
  @depth =
    max(max(@registers[@registers.size - 1].depth, @captures.deepest()), @counts.deepest() - 1)
  proof releasing_preserves(old self, self)
}
