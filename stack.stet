// Runs an automaton down a tree, and keeps the active states of each node that's open. A frame has
// those as a row of the cache, so the nodes that have the same ones share them.

import hint
import ./attribute { Attribute, value_of }
import ./automaton { Automaton, ModeId, RuleId }
import ./cache { Action, Cache, Link, Row, no_link, no_row }
import ./captures { Captures, Chain, SheetId, empty_chain }
import ./counts { Counts }
import ./planner { Node, Planner }

// What's kept for an open node, or for the document above the root. The sheet has its winner's
// captures whenever it's the last frame.
pub data Frame { row: Row, rule: RuleId?, sheet: SheetId }

const skipped_frame = Frame { row: no_row, rule: none, sheet: 0 }

// Whether any descendant of its node could have a winner.
pub fn Frame.descend(self) -> Bool { @row != no_row }

// What a register holds, and the depth of the node that added it.
pub data Held { chain: Chain, depth: Size }

pub type Stack {
  // The first frame is the document's, and is never closed.
  pub readonly frames: List<Frame>,

  // The number of open nodes below a frame that has no row. They need no frames.
  pub readonly skipped: Size = 0,

  pub readonly registers: List<Held> = [Held { chain: empty_chain, depth: 0 }],
  pub readonly captures: Captures = Captures.new(),
  pub readonly counts: Counts = Counts.new(),

  // No node that's deeper than this has anything in those three, so most closes can leave them be.
  keeping_depth: Size = 0,

  pub readonly cache: Cache,
  planner: Planner = Planner.new(),

  // The cache starts again once it has grown by this many bytes, and is then larger than the limit.
  cache_allowance: Int,
  cache_limit: Int,
}
  claim @frames.size >= 1
  claim if @skipped > 0 { @frames[@frames.size - 1].row == no_row }

// Enough for the plans that a regular document needs. One that needs more is only slower.
pub fn default_cache_allowance(automaton: Automaton) -> Int { 512 * (1024 + automaton.states.size) }

pub fn Stack.new(automaton: Automaton, mode: ModeId, cache_allowance: Int) -> Stack {
  claim result.depth() == 0

  var cache = Cache.new()
  row = cache.row_for(automaton, planner.root_context(automaton, mode))
  Stack {
    frames: [Frame { row, rule: none, sheet: 0 }],
    cache,
    cache_allowance,
    cache_limit: cache_allowance,
  }
}

pub fn Stack.depth(self) -> Int { @frames.size - 1 + @skipped }

pub inline fn Stack.top(self) -> Frame { @frames[@frames.size - 1] }

// The frame of the innermost open node, even if it isn't kept.
pub inline fn Stack.innermost(self) -> Frame {
  if @skipped > 0 { skipped_frame } else { @top() }
}

pub fn Stack.descend(self) -> Bool { @top().descend() }

// Returns the new node's frame, even if it needn't be kept.
pub fn Stack.open(edit self, automaton: Automaton, name: Str, attributes: [Attribute]) -> Frame {
  hint.no_inline()

  parent = @top().row
  if parent == no_row {
    @skipped += 1
    return skipped_frame
  }

  var link = @cache.follow_name(parent, automaton.names.number_of(name), attributes)
  if cache.is_value_question(link) { link = @cache.follow_value(automaton, link, attributes) }
  if not cache.is_action(link) { link = @find_action(automaton, link, name, attributes) }

  depth = @frames.size
  Action { row, rule, register, counter, script } = @cache.action(link)
  if counter is some(first) {
    @counts.add(first, depth)
    @keeping_depth = depth - 1
  }

  chain = if script == 0 {
    @registers[@registers.size + register].chain
  } else {
    @run_script(automaton, link, name, attributes)
  }

  if not @captures.is_shown(chain) and rule is not none {
    @captures.show(chain, depth)
    @keeping_depth = depth
  }

  frame = Frame { row, rule, sheet: chain.sheet }
  @frames.push(frame)
  frame
}

// Goes on from a link, through any questions, to an action.
fn Stack.find_action(
  edit self,
  automaton: Automaton,
  start: Link,
  name: Str,
  attributes: [Attribute],
) -> Link {
  hint.no_inline()

  var link = start
  while link != no_link {
    link = @cache.follow(automaton, link, attributes, @counts, @frames.size)
    if cache.is_action(link) { return link }
  }

  @learn(automaton, name, attributes)
}

// Adds the plan for a node that's being opened to the cache, and returns its action's link.
fn Stack.learn(edit self, automaton: Automaton, name: Str, attributes: [Attribute]) -> Link {
  hint.no_inline()

  if @cache.bytes > @cache_limit { @restart_cache(automaton) }
  parent = @top().row
  node = Node { name: automaton.names.number_of(name), attributes, depth: @frames.size }
  @planner.make_plan(automaton, @cache.context(parent), node, edit @counts, edit @captures)
  @cache.add(automaton, parent, node, @planner.plan)
}

// Keeps only the contexts of the open nodes.
fn Stack.restart_cache(edit self, automaton: Automaton) {
  full = replace(edit @cache, Cache.new())
  var rows = Map.of_pairs([(no_row, no_row)])
  for edit frame in @frames {
    row = frame.row
    frame.row = rows.get_or_insert_by(row, () => @cache.row_for(automaton, full.context(row)))
  }

  // A deep stack takes long to go through, so the next restart has to be further off.
  @cache_limit = @cache_allowance + 2 * @cache.bytes + @frames.size
}

// Does what a node's script says, and returns its winner's chain.
fn Stack.run_script(
  edit self,
  automaton: Automaton,
  link: Link,
  name: Str,
  attributes: [Attribute],
) -> Chain {
  hint.no_inline()

  depth = @frames.size
  base = @registers.size
  action = @cache.action(link)
  script = @cache.script(action.script)
  for counter in script.counters { @counts.add(counter, depth) }

  for load in script.loads {
    chain = match load {
      :repeat(register) => @registers[base + register].chain
      :capture(onto, id, sheet, counter) => {
        before = @registers[base + onto].chain
        match automaton.captures[id].source {
          :attribute(key) => match value_of(attributes, key) {
            some(value) => @captures.extend(before, depth, sheet, value)
            none => before
          }
          :node_name => @captures.extend(before, depth, sheet, name)
          :position => {
            @captures.extend_by_number(before, depth, sheet, @counts.position(counter))
          }
        }
      }
    }

    @registers.push(Held { chain, depth })
  }

  chain = @registers[base + action.register].chain
  @registers.truncate(base + script.kept)
  @keeping_depth = depth
  chain
}

pub inline fn Stack.close(edit self) {
  require @depth() > 0

  if @skipped > 0 {
    @skipped -= 1
    return
  }

  _ = @frames.pop()
  if @keeping_depth == @frames.size { @release() }
}

// Drops what was kept for the node whose frame has just gone.
fn Stack.release(edit self) {
  hint.no_inline()

  depth = @frames.size
  while @registers[@registers.size - 1].depth == depth { _ = @registers.pop() }
  @captures.release(depth)
  @counts.release(depth)
  @keeping_depth =
    max(max(@registers[@registers.size - 1].depth, @captures.deepest()), @counts.deepest() - 1)
}

// The rest is only for claims.

pub spec fn Stack.only_skips_more_than(self, before: Stack) -> Bool {
  @skipped >= before.skipped and identical(self, Stack { ..before, skipped: @skipped })
}
