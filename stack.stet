// Runs an automaton down a tree, and keeps the active states of each node that's open. A frame has
// those as a row of the cache, so the nodes that have the same ones share them.

import ./attribute { Attribute }
import ./automaton { Automaton, ModeId, RuleId }
import ./cache { Action, Cache, Link, Row, no_link, no_row }
import ./captures { SheetId }
import ./kept { Kept }
import ./planner { Node, Planner, Sight }

// What's kept for an open node, or for the document above the root. The sheet has its winner's
// captures whenever it's the last frame.
pub data Frame { row: Row, rule: RuleId?, sheet: SheetId }

const skipped_frame = Frame { row: no_row, rule: none, sheet: 0 }

// Whether any descendant of its node could have a winner.
pub fn Frame.descend(self) -> Bool { @row != no_row }

pub type Stack {
  // The first frame is the document's, and is never closed.
  pub readonly frames: List<Frame>,

  // The number of open nodes below a frame that has no row. They need no frames.
  pub readonly skipped: Size = 0,

  pub readonly kept: Kept = Kept.new(),
  pub readonly cache: Cache,
  planner: Planner = Planner.new(),

  // In bytes. The cache starts again when it passes the limit, which leaves it the allowance to
  // grow.
  cache_allowance: Int,
  cache_limit: Int,
}
  // Nothing is kept for a node that has closed.
  claim @kept.depth < @frames.size
  claim if @skipped > 0 { @frames[@frames.size - 1].row == no_row }

// Enough for the plans that a regular document needs. One that needs more is only slower. The most
// is well within what a Link can address.
pub fn default_cache_allowance(automaton: Automaton) -> Int {
  min(512 * (4096 + automaton.states.size), 1 << 30)
}

pub fn Stack.new(automaton: Automaton, mode: ModeId, cache_allowance: Int) -> Stack {
  claim result.depth() == 0

  var cache = Cache.new()
  row = cache.row_for(automaton, planner.root_context(automaton, mode))
  Stack {
    frames: [Frame { row, rule: none, sheet: 0 }],
    cache,
    cache_allowance,
    cache_limit: cache_allowance,
  }
}

pub fn Stack.depth(self) -> Int { @frames.size - 1 + @skipped }

pub inline fn Stack.top(self) -> Frame { @frames[@frames.size - 1] }

// The frame of the innermost open node, even if it isn't kept.
pub inline fn Stack.innermost(self) -> Frame {
  if @skipped > 0 { skipped_frame } else { @top() }
}

pub fn Stack.descend(self) -> Bool { @top().descend() }

// Returns the new node's frame, even if it needn't be kept.
pub fn Stack.open(edit self, automaton: Automaton, name: Str, attributes: [Attribute]) -> Frame {
  claim result == @innermost()
  claim if (old self).descend() {
    @skipped == 0 and @frames.size == old @frames.size + 1 and @builds_on(old self)
  } else {
    identical(self, Stack { ..old self, skipped: old @skipped + 1 })
  }

  parent = @top().row
  if parent == no_row {
    @skipped += 1
    return skipped_frame
  }

  depth = @frames.size
  node = Node {
    name: automaton.names.number_of(name),
    attributes,
    depth,
    sight: proof_only(Sight { attributes, positions: [] }),
  }

  var link = @cache.follow_name(parent, node.name, attributes)
  if cache.is_value_question(link) { link = @cache.follow_value(automaton, link, attributes) }
  if not cache.is_action(link) { link = @find_action(automaton, link, node) }

  Action { row, rule, register, counter, script } = @cache.action(link)
  if counter is some(first) { @kept.count(first, depth) }

  chain = if script == 0 {
    @kept.chain_in(register)
  } else {
    @kept.run(automaton, @cache.script(script), register, name, attributes, depth)
  }

  if not @kept.is_shown(chain) and rule is not none { @kept.show(chain, depth) }

  frame = Frame { row, rule, sheet: chain.sheet }
  @frames.push(frame)
  frame
}

// Goes on from a link, through any questions, to an action.
fn Stack.find_action(edit self, automaton: Automaton, start: Link, node: Node) -> Link {
  claim @only_learns_more_than(old self)

  var link = start
  while link != no_link {
    link = @cache.follow(automaton, link, @kept.counts, node)
    if cache.is_action(link) { return link }
  }

  @learn(automaton, node)
}

// Adds the plan for a node that's being opened to the cache, and returns its action's link.
fn Stack.learn(edit self, automaton: Automaton, node: Node) -> Link {
  claim @only_learns_more_than(old self)

  if @cache.bytes > @cache_limit { @restart_cache(automaton) }
  parent = @top().row
  @planner.make_plan(automaton, @cache.context(parent), node, edit @kept)
  @cache.add(automaton, parent, node, @planner.plan)
}

// Keeps only the contexts of the open nodes.
fn Stack.restart_cache(edit self, automaton: Automaton) {
  claim @only_learns_more_than(old self)

  full = replace(edit @cache, Cache.new())
  var rows = Map<Row, Row>()
  for edit frame in @frames {
    row = frame.row
    if row == no_row { continue }
    frame.row = rows.get_or_insert_by(row, () => @cache.row_for(automaton, full.context(row)))
  }

  // A deep stack takes long to go through, so the next restart has to be further off.
  @cache_limit = @cache_allowance + 2 * @cache.bytes + @frames.size
}

pub inline fn Stack.close(edit self) {
  require @depth() > 0
  claim if old @skipped > 0 {
    identical(self, Stack { ..old self, skipped: old @skipped - 1 })
  } else {
    @skipped == 0 and @frames.size == old @frames.size - 1 and (old self).builds_on(self)
  }

  if @skipped > 0 {
    @skipped -= 1
    return
  }

  _ = @frames.pop()
  if @kept.depth == @frames.size { @kept.release() }
}

// The rest is only for claims.

// Whether it has the other's frames, registers and values, and any more belong to deeper nodes.
// Rows aren't compared, since they get new numbers when the cache starts again.
pub spec fn Stack.builds_on(self, other: Stack) -> Bool {
  @frames.size >= other.frames.size
    and (every at in 0..other.frames.size {
      @frames[at].rule == other.frames[at].rule and @frames[at].sheet == other.frames[at].sheet
    })
    and @kept.adds_to(other.kept, other.frames.size)
}

spec fn Stack.only_learns_more_than(self, before: Stack) -> Bool {
  @skipped == before.skipped
    and @frames.size == before.frames.size
    and @kept.depth == before.kept.depth
    and @builds_on(before)
}

pub spec fn Stack.only_skips_more_than(self, before: Stack) -> Bool {
  @skipped >= before.skipped and identical(self, Stack { ..before, skipped: @skipped })
}
