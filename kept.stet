// What the open nodes keep apart from their frames. Most nodes keep nothing, so each item says
// which depth it belongs to, and frames don't have to say where their items start.

import ./attribute { Attribute, value_of }
import ./automaton { Automaton, CaptureId, SharedCapture, StateId }
import ./captures { Captures, Chain, SheetId, empty_chain, is_live }
import ./counts { Counter, Counts }
import ./planner { Register, Script }

// What a register holds, and the depth of the node that added it.
pub data Held { chain: Chain, depth: Size }

pub type Kept {
  pub readonly registers: List<Held> = [Held { chain: empty_chain, depth: 0 }],
  pub readonly captures: Captures = Captures.new(),
  pub readonly counts: Counts = Counts.new(),

  // No deeper node has anything to release.
  pub readonly depth: Size = 0,
}
  claim @registers.size >= 1 and @registers[0].depth == 0
  claim every at in 0..@registers.size {
    every later in at..@registers.size { @registers[at].depth <= @registers[later].depth }
  }
  claim every held in @registers { held.depth <= @depth }
  claim every value in @captures.values { value.depth <= @depth }
  // No text is kept apart from the values'.
  claim @captures.text.size == @captures.values[@captures.values.size - 1].end
  // A node's count of its children has their depth.
  claim every count in @counts.all { count.depth <= @depth + 1 }

pub fn Kept.new() -> Kept {
  claim result.depth == 0 and result.counts.all.size == 1 and result.counts.states.is_empty()

  Kept {}
}

pub fn Kept.counter_for(edit self, state: StateId) -> Counter {
  claim @only_knows_more_than(old self) and @counts.states.get(result) == state

  @counts.counter_for(state)
}

pub fn Kept.sheet_for(edit self, automaton: Automaton, id: CaptureId) -> SheetId {
  proved require automaton.has_shapes() and @is_for(automaton) and id < automaton.captures.size
  claim @is_for(automaton) and @only_knows_more_than(old self) and identical(@counts, old @counts)
  claim result > 0 and @captures.names.get(result) == automaton.captures[id].name

  SharedCapture { shape, name, .. } = automaton.captures[id]
  @captures.sheet_for(shape, name, proof_only(automaton.shape_names))
}

pub inline fn Kept.chain_in(self, register: Register) -> Chain {
  @registers[@registers.size + register].chain
}

// In these, the depth is that of a node that's being opened.

pub inline fn Kept.count(edit self, counter: Counter, depth: Size) {
  proved require @depth < depth and counter < @counts.states.size
  claim @counts.has_counted(old @counts, [counter], depth) and @depth < depth

  @counts.add(counter, depth)
  @depth = depth - 1
}

pub inline fn Kept.is_shown(self, chain: Chain) -> Bool { @captures.is_shown(chain) }

pub inline fn Kept.show(edit self, chain: Chain, depth: Size) {
  proved require @depth <= depth

  @captures.show(chain, depth)
  @depth = depth
}

// Does what a script says, and returns the chain that's then in a register.
pub fn Kept.run(
  edit self,
  automaton: Automaton,
  script: Script,
  wanted: Register,
  name: Str,
  attributes: [Attribute],
  depth: Size,
) -> Chain {
  proved require @depth < depth
  proved require every counter in script.counters { counter < @counts.states.size }
  claim @depth == depth and @adds_to(old self, depth)
  claim @counts.has_counted(old @counts, script.counters, depth)

  base = @registers.size
  @depth = depth
  for at, counter in script.counters {
    invariant @counts.has_counted(old @counts, script.counters[..at], depth)
      and @counts.deepest() <= depth

    @counts.add(counter, depth)
  }

  spec counted = @counts
  for load in script.loads {
    invariant @adds_to(old self, depth) and identical(@counts, counted)

    chain = match load {
      :repeat(register) => @registers[base + register].chain
      :capture(onto, id, sheet, counter) => {
        before = @registers[base + onto].chain
        match automaton.captures[id].source {
          :attribute(key) => match value_of(attributes, key) {
            some(value) => @captures.extend(before, depth, sheet, value)
            none => before
          }
          :node_name => @captures.extend(before, depth, sheet, name)
          :position => @captures.extend_by_number(before, depth, sheet, @counts.position(counter))
        }
      }
    }

    @registers.push(Held { chain, depth })
  }

  chain = @registers[base + wanted].chain
  @registers.truncate(base + script.kept)
  chain
}

// Forgets the deepest node, which has closed.
pub fn Kept.release(edit self) {
  require @depth > 0
  claim @depth < old @depth and (old self).adds_to(self, old @depth)
  claim @counts.has_released(old @counts, old @depth)

  depth = @depth
  while @registers[@registers.size - 1].depth == depth { _ = @registers.pop() }
  @captures.release(depth)
  @counts.release(depth)
  @depth =
    max(max(@registers[@registers.size - 1].depth, @captures.deepest()), @counts.deepest() - 1)
}

// Whether it has all of the other's registers and values, and any more are at this depth or deeper.
pub spec fn Kept.adds_to(self, other: Kept, depth: Int) -> Bool {
  other.registers.is_prefix_of(@registers)
    and other.captures.values.is_prefix_of(@captures.values)
    and other.captures.text.bytes.is_prefix_of(@captures.text.bytes)
    and (every at in other.registers.size..@registers.size { @registers[at].depth >= depth })
    and (every at in other.captures.values.size..@captures.values.size {
      @captures.values[at].depth >= depth
    })
}

// Whether it only differs in having more counters and sheets.
pub spec fn Kept.only_knows_more_than(self, before: Kept) -> Bool {
  @registers == before.registers
    and @depth == before.depth
    and @captures.only_has_more_sheets_than(before.captures)
    and @counts.only_knows_more_than(before.counts)
}

pub proof fn adds_more(first: Kept, second: Kept, third: Kept, depth: Int, deeper: Int) {
  require second.adds_to(first, depth), third.adds_to(second, deeper), depth <= deeper
  claim third.adds_to(first, depth)
}

// Releasing a node leaves what its ancestors had.
pub proof fn adds_less(first: Kept, second: Kept, third: Kept, depth: Int, deeper: Int) {
  require second.adds_to(first, depth), second.adds_to(third, deeper), first.depth < depth <= deeper
  claim third.adds_to(first, depth)

  prove first.registers.size <= third.registers.size by {
    cases first.registers.size <= third.registers.size
  }

  prove first.captures.values.size <= third.captures.values.size
  prove first.captures.text.size <= third.captures.text.size
}

// The state that each counter stands for, and each sheet's name.
pub spec data Legend { states: List<StateId>, names: List<Text> }

pub spec fn Kept.legend(self) -> Legend {
  Legend { states: @counts.states, names: @captures.names }
}

pub spec fn Legend.adds_to(self, before: Legend) -> Bool {
  before.states.is_prefix_of(@states) and before.names.is_prefix_of(@names)
}

pub spec fn Kept.is_for(self, automaton: Automaton) -> Bool {
  @captures.has_names_from(automaton.shape_names)
}
