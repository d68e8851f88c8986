// Runs an automaton down a tree, and keeps the active states of each node that's open. A frame has
// those as a row of the cache, so the nodes that have the same ones share them.

import ./attribute { Attribute }
import ./automaton { Automaton, ModeId, RuleId, StateId }
import ./cache { Action, Cache, Visit, no_row }
import ./captures { SheetId }
import ./counts { Counter, Counts }
import ./kept { Kept }
import ./planner { Node, Plan, Planner, Reached, Sight }
import ./rows { Link, Row, no_link }

// What's kept for an open node, or for the document above the root. The sheet has its winner's
// captures whenever it's the last frame.
pub data Frame { row: Row, rule: RuleId?, sheet: SheetId }

const skipped_frame = Frame { row: no_row, rule: none, sheet: 0 }

// Whether any descendant of its node could have a winner.
pub fn Frame.descend(self) -> Bool { @row != no_row }

pub type Stack {
  // The first frame is the document's, and is never closed.
  pub readonly frames: List<Frame>,

  // The number of open nodes below a frame that has no row. They need no frames.
  pub readonly skipped: Size = 0,

  pub readonly kept: Kept = Kept.new(),
  pub readonly cache: Cache,
  planner: Planner = Planner.new(),

  // In bytes. The cache starts again when it passes the limit, which leaves it the allowance to
  // grow.
  cache_allowance: Int,
  cache_limit: Int,

  // For each frame, the plan that its node followed.
  pub readonly plans: ProofOnly<List<Plan>>,
}
  // Nothing is kept for a node that has closed.
  claim @kept.depth < @frames.size
  claim @plans.size == @frames.size
  claim if @skipped > 0 { @frames[@frames.size - 1].row == no_row }

// Enough for the plans that a regular document needs. One that needs more is only slower. The most
// is well within what a Link can address.
pub fn default_cache_allowance(automaton: Automaton) -> Int {
  min(512 * (4096 + automaton.states.size), 1 << 30)
}

pub fn Stack.new(automaton: Automaton, mode: ModeId, cache_allowance: Int) -> Stack {
  proved require automaton.is_valid()
  claim result.is_new(automaton, mode) and result.is_valid(automaton)

  var cache = Cache.new()
  context = planner.root_context(automaton, mode)
  row = cache.row_for(automaton, context, proof_only([]))
  Stack {
    frames: [Frame { row, rule: none, sheet: 0 }],
    cache,
    cache_allowance,
    cache_limit: cache_allowance,
    plans: proof_only([Plan { next: context }]),
  }
}

pub fn Stack.depth(self) -> Int { @frames.size - 1 + @skipped }

pub inline fn Stack.top(self) -> Frame { @frames[@frames.size - 1] }

// The frame of the innermost open node, even if it isn't kept.
pub inline fn Stack.innermost(self) -> Frame {
  if @skipped > 0 { skipped_frame } else { @top() }
}

pub fn Stack.descend(self) -> Bool { @top().descend() }

// Returns the new node's frame, even if it needn't be kept.
pub fn Stack.open(edit self, automaton: Automaton, name: Str, attributes: [Attribute]) -> Frame {
  proved require automaton.is_valid() and @is_valid(automaton)
  claim result == @innermost() and @is_valid(automaton)
  claim if (old self).descend() {
    @skipped == 0 and @frames.size == old @frames.size + 1 and @builds_on(old self)
  } else {
    identical(self, Stack { ..old self, skipped: old @skipped + 1 })
  }

  claim if (old self).descend() { @follows_a_right_plan(automaton, old self, name, attributes) }

  parent = @top().row
  if parent == no_row {
    @skipped += 1
    return skipped_frame
  }

  depth = @frames.size
  node = Node {
    name: automaton.names.number_of(name),
    attributes,
    depth,
    sight: proof_only(@sight_of(automaton, attributes)),
  }

  link = @link_for(automaton, node)
  spec visit = @visit_of(automaton, node)
  spec plan = @cache.plan_at(link, visit)
  action = @cache.action(link, proof_only(visit))
  spec found = self
  Action { row, rule, register, counter, script } = action
  if counter is some(first) { @kept.count(first, depth) }

  chain = if script == 0 {
    @kept.chain_in(register)
  } else {
    @kept.run(automaton, @cache.script(script), register, name, attributes, depth)
  }

  if not @kept.is_shown(chain) and rule is not none { @kept.show(chain, depth) }
  prove @kept.adds_to(found.kept, depth) and @kept.counts.states == found.kept.counts.states
  prove @kept.counts.has_counted(found.kept.counts, plan.counters(), depth)
  proof counts_its_states(found.kept.counts, @kept.counts, plan, depth)

  frame = Frame { row, rule, sheet: chain.sheet }
  @frames.push(frame)
  @plans = proof_only(@plans + [plan])
  frame
}

// Returns the link to the action for a node that's being opened.
inline fn Stack.link_for(edit self, automaton: Automaton, node: Node) -> Link {
  proved require @is_ready_for(automaton, node)
  claim @has_found(result, automaton, old self, node)

  spec visit = @visit_of(automaton, node)
  var link = @cache.follow_name(@top().row, proof_only(visit), node)
  if cache.is_value_question(link) {
    link = @cache.follow_value(automaton, link, proof_only(visit), node)
  }

  if cache.is_action(link) { link } else { @find_action(automaton, link, node) }
}

// Goes on from a link, through any questions, to an action.
fn Stack.find_action(edit self, automaton: Automaton, start: Link, node: Node) -> Link {
  proved require @is_ready_for(automaton, node)
  proved require not cache.is_action(start) and @cache.suits(start, @visit_of(automaton, node))
  claim @has_found(result, automaton, old self, node)

  spec visit = @visit_of(automaton, node)
  var link = start
  while link != no_link {
    invariant not cache.is_action(link) and @cache.suits(link, visit)
    decreases if link == no_link { 0 } else { Link.max_value() - link / 4 }

    link = @cache.follow(automaton, link, @kept.counts, proof_only(visit), node)
    if cache.is_action(link) { return link }
  }

  @learn(automaton, node)
}

// Adds the plan for a node that's being opened to the cache, and returns its action's link.
fn Stack.learn(edit self, automaton: Automaton, node: Node) -> Link {
  proved require @is_ready_for(automaton, node)
  claim @has_found(result, automaton, old self, node)

  if @cache.bytes() > @cache_limit { @restart_cache(automaton) }
  parent = @top().row
  @planner.make_plan(automaton, @cache.context(parent), node, edit @kept)
  proof cache.stays_valid(@cache, automaton, old @kept.counts.states, @kept.counts.states)
  spec visit = @visit_of(automaton, node)
  @cache.add(automaton, parent, proof_only(visit), node, @planner.plan)
}

// Keeps only the contexts of the open nodes.
fn Stack.restart_cache(edit self, automaton: Automaton) {
  proved require @is_valid(automaton)
  claim @is_valid(automaton) and @only_learns_more_than(old self) and identical(@kept, old @kept)

  full = replace(edit @cache, Cache.new())
  var rows = Map<Row, Row>()
  for at in 0..@frames.size {
    invariant @frames.size == old @frames.size and @cache.is_valid(automaton, @kept.counts.states)
    invariant every done in 0..at {
      @frames[done] == Frame { ..(old @frames)[done], row: @frames[done].row }
        and @cache.stands_for(@frames[done].row, @plans[done].next)
    }

    invariant every left in at..@frames.size { @frames[left] == (old @frames)[left] }
    invariant every was, now in rows {
      full.purposes.get(was) is some(:names(context)) and @cache.stands_for(now, context)
    }

    row = @frames[at].row
    if row == no_row { continue }
    renewed = rows.get(row)
      else @cache.row_for(automaton, full.context(row), proof_only(@kept.counts.states))
    rows[row] = renewed
    @frames[at].row = renewed
  }

  // A deep stack takes long to go through, so the next restart has to be further off.
  @cache_limit = @cache_allowance + 2 * @cache.bytes() + @frames.size
}

pub inline fn Stack.close(edit self) {
  require @depth() > 0
  claim if old @skipped > 0 {
    identical(self, Stack { ..old self, skipped: old @skipped - 1 })
  } else {
    @skipped == 0
      and @frames == (old @frames)[..old @frames.size - 1]
      and (old self).builds_on(self)
      and identical(@cache, old @cache)
      and @kept.counts.has_released(old @kept.counts, @frames.size)
  }

  if @skipped > 0 {
    @skipped -= 1
    return
  }

  _ = @frames.pop()
  @plans = proof_only(@plans[..@frames.size])
  if @kept.depth == @frames.size { @kept.release() }
}

// The rest is only for claims.

// Whether it has the other's frames, registers and values, and any more belong to deeper nodes.
// Rows get new numbers when the cache starts again, so it compares the plans that they stand for.
pub spec fn Stack.builds_on(self, other: Stack) -> Bool {
  @frames.size >= other.frames.size
    and (every at in 0..other.frames.size {
      @frames[at].rule == other.frames[at].rule and @frames[at].sheet == other.frames[at].sheet
    })
    and other.plans.is_prefix_of(@plans)
    and @kept.adds_to(other.kept, other.frames.size)
}

spec fn Stack.only_learns_more_than(self, before: Stack) -> Bool {
  @skipped == before.skipped
    and @frames.size == before.frames.size
    and @kept.only_knows_more_than(before.kept)
    and @builds_on(before)
}

pub spec fn Stack.only_skips_more_than(self, before: Stack) -> Bool {
  @skipped >= before.skipped and identical(self, Stack { ..before, skipped: @skipped })
}

pub spec fn Stack.is_new(self, automaton: Automaton, mode: ModeId) -> Bool {
  @frames.size == 1
    and @skipped == 0
    and @frames[0].rule is none
    and @kept.counts.all.size == 1
    and automaton.is_valid()
    and @plans[0].next == planner.root_context(automaton, mode)
}

// Each frame has the rule and the context that its node's plan gave it.
pub spec fn Stack.is_valid(self, automaton: Automaton) -> Bool {
  @cache.is_valid(automaton, @kept.counts.states) and every at, frame in @frames {
    plan = @plans[at]
    @cache.stands_for(frame.row, plan.next)
      and frame.rule == plan.winner?.rule
      and if frame.rule is some(rule) { rule < automaton.rules.size }
  }
}

// What the tests would find out about the next node to be opened.
pub spec fn Stack.sight_of(self, automaton: Automaton, attributes: [Attribute]) -> Sight {
  claim result.attributes == attributes
  claim every state: StateId {
    if Int(state) < automaton.states.size {
      result.position(Int(state)) == @kept.counts.reached(state, @frames.size) + 1
    }
  }

  Sight {
    attributes,
    positions: range_list(0, min(automaton.states.size, 1 << 32))
      .map(state => { @kept.counts.reached(StateId(state), @frames.size) + 1 }),
  }
}

spec fn Stack.visit_of(self, automaton: Automaton, node: Node) -> Visit {
  Visit {
    automaton,
    states: @kept.counts.states,
    parent: @plans[@plans.size - 1].next,
    name: node.name,
    sight: node.sight,
  }
}

spec fn Stack.is_ready_for(self, automaton: Automaton, node: Node) -> Bool {
  automaton.is_valid()
    and @is_valid(automaton)
    and @descend()
    and node.is_seen_by(automaton, @kept.counts)
    and node.name <= automaton.names.texts.size
}

spec fn Stack.has_found(self, link: Link, automaton: Automaton, before: Stack, node: Node) -> Bool {
  @is_valid(automaton)
    and @only_learns_more_than(before)
    and cache.is_action(link)
    and @cache.suits(link, @visit_of(automaton, node))
}

// Whether the innermost node, which has just been opened, got a plan that's right for it, and has
// been counted as that says. The cache has no part in this.
pub spec fn Stack.follows_a_right_plan(
  self,
  automaton: Automaton,
  before: Stack,
  name: Str,
  attributes: [Attribute],
) -> Bool {
  plan = @plans[@plans.size - 1]
  parent = before.plans[before.plans.size - 1].next
  plan.is_right_for(
    automaton,
    parent,
    automaton.names.number_of(name),
    before.sight_of(automaton, attributes),
  )
    and every state: StateId {
      every depth: Size {
        @kept.counts.reached(state, depth)
          == before.kept.counts.reached(state, depth)
            + if depth == before.frames.size { plan.counted.count_of(state) } else { 0 }
      }
    }
}

proof fn counts_its_states(before: Counts, counts: Counts, plan: Plan, depth: Size) {
  require counts.has_counted(before, plan.counters(), depth),
    planner.stand_for(plan.counters(), plan.counted, before.states)
  claim every state: StateId {
    every level: Size {
      counts.reached(state, level)
        == before.reached(state, level)
          + if level == depth { plan.counted.count_of(state) } else { 0 }
    }
  } by {
    counts_alike(plan.counters(), plan.counted, before.states, state)
  }
}

proof fn counts_alike(counters: [Counter], counted: [StateId], states: [StateId], state: StateId) {
  require planner.stand_for(counters, counted, states)
  claim counters.count(counter => states.get(counter) == state) == counted.count_of(state)

  if counters.size > 0 {
    counts_alike(counters[..counters.size - 1], counted[..counters.size - 1], states, state)
  }
}

// The states that are active for the children of the node that has this frame, as the cache has
// them.
pub spec fn Stack.active_at(self, at: Int) -> [Reached] {
  frame = @frames.get(at) else return []
  if frame.descend()
      and @cache.has_contexts()
      and @cache.purposes.get(frame.row) is some(:names(_)) {
    @cache.context(frame.row).active
  } else {
    []
  }
}
