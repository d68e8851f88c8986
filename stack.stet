// Runs an automaton down a tree, and keeps the active states of each node that's open. A frame has
// those as a row of the cache, so the nodes that have the same ones share them.

part proofs/stack

import ./attribute { Attribute }
import ./automaton { Automaton, ModeId, RuleId, StateId }
import ./cache { Action, Cache, Visit, no_row }
import ./captures { Chain, SheetId }
import ./counts { Counter, Counts }
import ./dictionary { Number }
import ./kept { Kept, Making, Snapshot }
import ./meaning { Captured, PlainNode }
import ./planner { FoundTerms, Node, Plan, Planner, Reached, Sight }
import ./sibling_words { SiblingWords }
import ./rows { Link, Row, no_link }
import ./siblings { Place, Siblings, are_within }

// What's kept for an open node, or for the document above the root. The sheet has its winner's
// captures whenever it's the last frame.
pub data Frame { row: Row, rule: RuleId?, sheet: SheetId }

const skipped_frame = Frame { row: no_row, rule: none, sheet: 0 }

// Whether any descendant of its node could have a winner.
pub fn Frame.descend(self) -> Bool { @row != no_row }

pub type Stack {
  // The first frame is the document's, and is never closed.
  pub readonly frames: List<Frame>,

  // The number of open nodes below a frame that has no row. They need no frames.
  pub readonly skipped: Size = 0,

  pub readonly kept: Kept,
  pub readonly siblings: Siblings = Siblings.new(),
  pub readonly remembered: SiblingWords = SiblingWords.new(),
  pub readonly cache: Cache,
  pub readonly planner: Planner = Planner.new(),

  // In bytes. The cache starts again when it passes the limit, which leaves it the allowance to
  // grow.
  pub readonly cache_allowance: Size,
  pub readonly cache_limit: Int,

  // For each frame, the plan that its node followed, and what it had captured then.
  pub readonly plans: ProofOnly<List<Plan>>,
  pub readonly snapshots: ProofOnly<List<Snapshot>>,
}
  // Nothing is kept for a node that has closed.
  claim @kept.depth < @frames.size
  claim @plans.size == @frames.size and @snapshots.size == @frames.size
  claim if @skipped > 0 { @frames[@frames.size - 1].row == no_row }
  // Only the children of open nodes have their values kept, and only the innermost node its text.
  claim are_within(@siblings.values, @frames.size)
  claim if @siblings.reading is some(place) {
    @skipped == 0 and place.depth == @frames.size - 1 > 0
  }

// Enough for the plans that a regular document needs. One that needs more is only slower. The most
// is well within what a Link can address.
pub fn default_cache_allowance(automaton: Automaton) -> Size {
  min(512 * (4096 + automaton.states.size), 1 << 30)
}

internal fn Stack.new(automaton: Automaton, mode: ModeId, cache_allowance: Size) -> Stack {
  proved require automaton.is_valid()
  claim result.is_new(automaton, mode) and result.is_valid(automaton)
  claim result.cache_allowance == cache_allowance and result.cache_limit == cache_allowance

  var cache = Cache.new()
  context = planner.root_context(automaton, mode)
  proof planner.has_few_states(automaton, context.active)
  empty = Kept.new()
  row = cache.row_for(automaton, context, proof_only(empty.legend()))
  Stack {
    frames: [Frame { row, rule: none, sheet: 0 }],
    kept: empty,
    cache,
    cache_allowance,
    cache_limit: cache_allowance,
    plans: proof_only([Plan { next: context }]),
    snapshots: proof_only([Snapshot { contents: [[]], chain: none, shown: [] }]),
  }
}

pub fn Stack.depth(self) -> Int { @frames.size - 1 + @skipped }

pub inline fn Stack.top(self) -> Frame { @frames[@frames.size - 1] }

// The frame of the innermost open node, even if it isn't kept.
pub inline fn Stack.innermost(self) -> Frame {
  if @skipped > 0 { skipped_frame } else { @top() }
}

pub fn Stack.descend(self) -> Bool { @top().descend() }

// Whether the innermost open node's text is being kept.
pub inline fn Stack.is_reading(self) -> Bool { @siblings.reading is not none }

// Returns the new node's frame, even if it needn't be kept.
internal fn Stack.open(
  edit self,
  automaton: Automaton,
  name: Str,
  attributes: [Attribute],
) -> Frame {
  proved require automaton.is_valid() and @is_valid(automaton)
  claim result == @innermost() and @is_valid(automaton)
  claim if (old self).descend() {
    @skipped == 0 and @frames.size == old @frames.size + 1 and @builds_on(old self)
  } else {
    @only_skips_more_than(old self)
      and @skipped == old @skipped + 1
      and identical(@siblings.values, old @siblings.values)
  }

  claim if (old self).descend() { @follows_a_right_plan(automaton, old self, name, attributes) }

  claim @keeps_little_more_than(old self, automaton.states.size)
  claim @limits_its_cache_like(old self, automaton.states.size)
  claim if (old self).descend() {
    @has_captured(automaton, old self, PlainNode { name, attributes })
  }

  if not @descend() {
    @siblings.stop_reading()
    @skipped += 1
    return skipped_frame
  }

  node = @node_for(automaton, automaton.names.number_of(name), attributes)
  link = @link_for(automaton, node)
  spec found = self
  frame = @enter(automaton, link, name, node)
  proof opens_rightly(automaton, old self, found, self, name, node)
  frame
}

// It's made anew wherever it's needed, since passing one to a call costs several stores a node.
inline fn Stack.node_for(
  self,
  automaton: Automaton,
  name: Number,
  attributes: [Attribute],
) -> Node {
  from attributes

  Node {
    name,
    attributes,
    depth: @frames.size,
    sight: proof_only(@sight_of(automaton, attributes)),
  }
}

// Does what an action says, and adds the node's frame.
inline fn Stack.enter(edit self, automaton: Automaton, link: Link, name: Str, node: Node) -> Frame {
  spec visit = (old self).visit_of(automaton, node)
  proved require @is_valid(automaton)
    and @descend()
    and cache.is_action(link)
    and @cache.suits(link, visit)
  claim @is_valid(automaton) and @has_entered(automaton, old self, name, node)
  claim result == @top() and @keeps_little_more_than(old self, automaton.states.size)

  spec plan = @cache.plan_at(link, visit)
  spec above = visit.parent.active
  action = @cache.action(link, proof_only(visit))
  Action { row, rule, is_read, .. } = action
  depth = @frames.size
  prove @kept.contents() == @snapshots[depth - 1].contents
  chain = carry_out(
    edit @kept,
    automaton,
    @cache,
    action,
    name,
    node.attributes,
    @siblings,
    depth,
    proof_only(plan),
    proof_only(above),
  )

  // This comes after the captures, since one may be of the last sibling with the node's own name.
  @siblings.stop_reading()
  if is_read {
    place = Place { depth, name: node.name }
    @remembered.forget(place)
    @siblings.start_reading(place)
  }

  frame = Frame { row, rule, sheet: chain.sheet }
  @frames.push(frame)
  @plans = proof_only(@plans + [plan])
  @snapshots = proof_only(@snapshots + [snapshot_of(@kept, plan, chain)])
  proof {
    counts_its_states(old @kept.counts, @kept.counts, plan, depth)
    takes_a_snapshot(
      automaton,
      old @kept,
      @kept,
      plan,
      above,
      chain,
      PlainNode { name, attributes: node.attributes },
      old @siblings,
      depth,
    )
  }

  frame
}

// Counts a node and makes its captures. Returns its winner's chain, which is then shown.
inline fn carry_out(
  edit kept: Kept,
  automaton: Automaton,
  known: Cache,
  action: Action,
  name: Str,
  attributes: [Attribute],
  siblings: Siblings,
  depth: Size,
  plan: ProofOnly<Plan>,
  above: ProofOnly<List<Reached>>,
) -> Chain {
  proved require kept.depth < depth
    and known.carries_out(action, plan)
    and kept.can_run(automaton, plan, above)
  proved require action.register == -1
    or planner.is_register(above, action.register, plan.recipes.size)
  claim kept.depth <= depth and kept.adds_to(old kept, depth) and kept.preserves(old kept, depth)
  claim kept.counts.has_counted(old kept.counts, plan.counters(), depth)
    and kept.captures.has_shapes_of(old kept.captures)
  claim kept.counts.deepest() <= depth
  claim kept.captures.values.size <= old kept.captures.values.size + plan.script.captures()
  claim kept.captures.covered.size <= old kept.captures.covered.size + 1
  claim has_carried_out(
    automaton,
    old kept,
    kept,
    plan,
    result,
    PlainNode { name, attributes },
    siblings,
    depth,
  )

  Action { rule, register, counter, script, .. } = action
  if counter is some(first) { kept.count(first, depth) }
  prove kept.contents() == (old kept).contents() and kept.preserves(old kept, depth)

  chain = if script == 0 {
    kept.chain_in(register)
  } else {
    kept.run(
      automaton,
      known.script(script),
      register,
      name,
      attributes,
      siblings,
      depth,
      plan,
      above,
    )
  }

  prove kept.has_made(plan, chain, register, Making {
    automaton,
    node: PlainNode { name, attributes },
    siblings,
    counts: kept.counts,
    depth,
    contents: (old kept).contents(),
  })

  // These keep the proof of the limits short.
  prove kept.counts.deepest() <= depth
  prove kept.captures.covered == old kept.captures.covered
  if not kept.is_shown(chain) and rule is not none { kept.show(chain, depth) }
  chain
}

// Returns the link to the action for a node that's being opened.
inline fn Stack.link_for(edit self, automaton: Automaton, node: Node) -> Link {
  proved require @is_ready_for(automaton, node)
    and identical(node, @node_for(automaton, node.name, node.attributes))
  claim @has_found(result, automaton, old self, node)

  spec visit = @visit_of(automaton, node)
  var link = @cache.follow_name(@top().row, proof_only(visit), node)
  if cache.asks_whole_attribute(link) {
    link = @cache.follow_whole_attribute(automaton, link, proof_only(visit), node)
  }

  if cache.is_action(link) {
    link
  } else {
    @find_action(automaton, link, node.name, node.attributes)
  }
}

// Goes on from a link, through any questions, to an action.
fn Stack.find_action(
  edit self,
  automaton: Automaton,
  start: Link,
  name: Number,
  attributes: [Attribute],
) -> Link {
  spec opened = (old self).node_for(automaton, name, attributes)
  spec visit = (old self).visit_of(automaton, opened)
  proved require @is_ready_for(automaton, opened)
  proved require not cache.is_action(start) and @cache.suits(start, visit)
  claim @has_found(result, automaton, old self, opened)

  node = @node_for(automaton, name, attributes)
  var link = start, found_terms = FoundTerms {}
  while link != no_link {
    // The node gives all the answers that lead to this link.
    invariant not cache.is_action(link) and @cache.suits(link, visit)
    decreases if link == no_link { 0 } else { Link.max_value() - link / 4 }

    link = @cache.follow(
      automaton,
      link,
      @kept.counts,
      @siblings,
      proof_only(visit),
      node,
      edit found_terms,
      edit @remembered,
    )
    if cache.is_action(link) { return link }
  }

  @learn(automaton, @node_for(automaton, name, attributes))
}

// Adds the plan for a node that's being opened to the cache, and returns its action's link.
fn Stack.learn(edit self, automaton: Automaton, node: Node) -> Link {
  proved require @is_ready_for(automaton, node)
  claim @has_found(result, automaton, old self, node)

  if @cache.bytes() > @cache_limit { @restart_cache(automaton) }
  parent = @top().row
  @planner.make_plan(
    automaton,
    @cache.context(parent),
    node,
    @siblings,
    edit @remembered,
    edit @kept,
  )
  proof {
    cache.stays_valid(@cache, automaton, (old @kept).legend(), @kept.legend())
    kept.knowing_preserves(old @kept, @kept, @frames.size)
  }

  spec visit = @visit_of(automaton, node)
  @cache.add(automaton, parent, proof_only(visit), node, @planner.plan)
}

// Keeps only the contexts of the open nodes.
fn Stack.restart_cache(edit self, automaton: Automaton) {
  proved require @is_valid(automaton)
  claim @is_valid(automaton) and @only_learns_more_than(old self) and identical(@kept, old @kept)
  claim @cache.footprint() <= @cache_limit
    and @limits_its_cache_like(old self, automaton.states.size)

  full = replace(edit @cache, Cache.new())
  var rows = Map<Row, Row>()
  for at in 0..@frames.size {
    invariant @frames.size == old @frames.size and @cache.is_valid(automaton, @kept.legend())
    invariant every done in 0..at {
      @frames[done] == Frame { ..(old @frames)[done], row: @frames[done].row }
        and @cache.stands_for(@frames[done].row, @plans[done].next)
    }

    invariant @cache.footprint() <= at * cache.context_bytes(automaton.states.size)
    invariant every left in at..@frames.size { @frames[left] == (old @frames)[left] }
    invariant every was, now in rows {
      full.purposes.get(was) is some(:names(context)) and @cache.stands_for(now, context)
    }

    row = @frames[at].row
    if row == no_row { continue }
    proof planner.has_few_states(automaton, @plans[at].next.active)
    renewed =
      rows.get(row) else @cache.row_for(automaton, full.context(row), proof_only(@kept.legend()))
    rows[row] = renewed
    @frames[at].row = renewed
  }

  // A deep stack takes long to go through, so the next restart has to be further off.
  @cache_limit = @cache_allowance + 2 * @cache.bytes() + @frames.size
}

internal fn Stack.add_text(edit self, piece: Str) {
  claim @has_added_text(old self, piece)

  @siblings.add_text(piece)
}

internal inline fn Stack.close(edit self, automaton: ProofOnly<Automaton>) {
  require @depth() > 0
  proved require @is_valid(automaton)
  claim @is_valid(automaton)
  claim if old @skipped > 0 {
    identical(self, Stack { ..old self, skipped: old @skipped - 1 })
  } else {
    @skipped == 0
      and @frames == (old @frames)[..old @frames.size - 1]
      and (old self).builds_on(self)
      and identical(@cache, old @cache)
      and @kept.counts.has_released(old @kept.counts, @frames.size)
      and @siblings.has_closed(old @siblings, @frames.size)
  }

  if @skipped > 0 {
    @skipped -= 1
    return
  }

  _ = @frames.pop()
  @plans = proof_only(@plans[..@frames.size])
  @snapshots = proof_only(@snapshots[..@frames.size])
  if @kept.depth == @frames.size { @kept.release() }
  @siblings.close(@frames.size)
}
