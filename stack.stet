// Runs an automaton down a tree, and keeps the active states of each node that's open. A frame has
// those as a row of the cache, so the nodes that have the same ones share them.

import hint
import ./attribute { Attribute, value_of }
import ./automaton { Automaton, ModeId, RuleId }
import ./cache { Action, Cache, Row, no_row }
import ./captures { Captures, Chain, SheetId, empty_chain }
import ./counts { Counts }
import ./dictionary { Number }
import ./planner { Node, Planner }

// What's kept for an open node, or for the document above the root. The sheet has its winner's
// captures whenever it's the last frame.
pub data Frame { row: Row, rule: RuleId?, sheet: SheetId }

// What a register holds, and the depth of the node that added it.
pub data Held { chain: Chain, depth: Size }

pub type Stack {
  // The first frame is the document's, and is never closed.
  pub readonly frames: List<Frame>,

  // The number of open nodes below a frame that has no row. They need no frames.
  pub readonly skipped: Size = 0,

  pub readonly registers: List<Held> = [Held { chain: empty_chain, depth: 0 }],
  pub readonly captures: Captures = Captures.new(),
  pub readonly counts: Counts = Counts.new(),

  // No node that's deeper than this has anything in those three, so most closes can leave them be.
  keeping_depth: Size = 0,

  pub readonly cache: Cache,
  planner: Planner = Planner.new(),

  // The cache starts again once it has grown by this many bytes, and is then larger than the limit.
  cache_allowance: Int,
  cache_limit: Int,
}
  claim @frames.size >= 1
  claim if @skipped > 0 { @frames[@frames.size - 1].row == no_row }

// Enough for the plans that a regular document needs. One that needs more is only slower.
pub fn default_cache_allowance(automaton: Automaton) -> Int { 512 * (1024 + automaton.states.size) }

pub fn Stack.new(automaton: Automaton, mode: ModeId, cache_allowance: Int) -> Stack {
  claim result.depth() == 0

  var cache = Cache.new()
  row = cache.row_for(automaton, planner.root_context(automaton, mode))
  Stack {
    frames: [Frame { row, rule: none, sheet: 0 }],
    cache,
    cache_allowance,
    cache_limit: cache_allowance,
  }
}

pub fn Stack.depth(self) -> Int { @frames.size - 1 + @skipped }

pub inline fn Stack.top(self) -> Frame { @frames[@frames.size - 1] }

// The rule that the innermost open node got.
pub inline fn Stack.rule(self) -> RuleId? {
  if @skipped > 0 { none } else { @top().rule }
}

// Whether any descendant of the innermost open node could have a winner.
pub fn Stack.descend(self) -> Bool { @top().row != no_row }

pub fn Stack.open(edit self, automaton: Automaton, name: Str, attributes: [Attribute]) {
  hint.no_inline()

  parent = @top().row
  if parent == no_row {
    @skipped += 1
    return
  }

  depth = @frames.size
  number = automaton.names.number_of(name)
  found =
    @cache.find(parent, number, question => question.symbol(automaton, @counts, attributes, depth))
  action = @cache.action(found else @learn(automaton, number, attributes))
  chain = if action.script == 0 {
    @registers[@registers.size + action.register].chain
  } else {
    @run_script(automaton, action, name, attributes)
  }

  sheet = @captures.sheet_of(chain)
  if action.rule is not none and not @captures.is_shown(chain) {
    @captures.show(chain, depth)
    @keeping_depth = depth
  }

  @frames.push(Frame { row: action.row, rule: action.rule, sheet })
}

// Adds the plan for a node that's being opened to the cache, and returns its action's position.
fn Stack.learn(edit self, automaton: Automaton, name: Number, attributes: [Attribute]) -> Int {
  hint.no_inline()

  if @cache.bytes > @cache_limit { @restart_cache(automaton) }
  parent = @top().row
  node = Node { name, attributes, depth: @frames.size }
  @planner.make_plan(automaton, @cache.context(parent), node, edit @counts, edit @captures)
  @cache.add(automaton, parent, name, @planner.plan)
}

// Keeps only the contexts of the open nodes.
fn Stack.restart_cache(edit self, automaton: Automaton) {
  full = replace(edit @cache, Cache.new())
  var rows = Map.of_pairs([(no_row, no_row)])
  for edit frame in @frames {
    row = frame.row
    frame.row = rows.get_or_insert_by(row, () => @cache.row_for(automaton, full.context(row)))
  }

  // A deep stack takes long to go through, so the next restart has to be further off.
  @cache_limit = @cache_allowance + 2 * @cache.bytes + @frames.size
}

// Makes the captures of a node that's being opened, counts it, and returns its winner's chain.
fn Stack.run_script(
  edit self,
  automaton: Automaton,
  action: Action,
  name: Str,
  attributes: [Attribute],
) -> Chain {
  hint.no_inline()

  depth = @frames.size
  base = @registers.size
  script = @cache.script(action.script)
  for effect in script.effects {
    match effect {
      :repeat(register) => @registers.push(Held { chain: @registers[base + register].chain, depth })
      :capture(onto, id, sheet, counter) => {
        before = @registers[base + onto].chain
        chain = match automaton.captures[id].source {
          :attribute(key) => match value_of(attributes, key) {
            some(value) => @captures.extend(before, depth, sheet, value)
            none => before
          }
          :node_name => @captures.extend(before, depth, sheet, name)
          :position => {
            @captures.extend_by_number(before, depth, sheet, @counts.next_position(counter, depth))
          }
        }

        @registers.push(Held { chain, depth })
      }
      :count(counter) => @counts.add(counter, depth)
    }
  }

  chain = @registers[base + action.register].chain
  @registers.truncate(base + script.kept)
  @keeping_depth = depth
  chain
}

pub inline fn Stack.close(edit self) {
  require @depth() > 0

  if @skipped > 0 {
    @skipped -= 1
    return
  }

  _ = @frames.pop()
  if @keeping_depth == @frames.size { @release() }
}

// Drops what was kept for the node whose frame has just gone.
fn Stack.release(edit self) {
  hint.no_inline()

  depth = @frames.size
  while @registers[@registers.size - 1].depth == depth { _ = @registers.pop() }
  @captures.release(depth)
  @counts.release(depth)
  @keeping_depth =
    max(max(@registers[@registers.size - 1].depth, @captures.deepest()), @counts.deepest() - 1)
}

// The rest is only for claims.

pub spec fn Stack.only_skips_more_than(self, before: Stack) -> Bool {
  @skipped >= before.skipped and identical(self, Stack { ..before, skipped: @skipped })
}
