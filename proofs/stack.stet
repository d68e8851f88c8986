part of stack

// Whether it has the other's frames, registers and values, and any more belong to deeper nodes.
// Rows get new numbers when the cache starts again, so it compares the plans that they stand for.
pub spec fn Stack.builds_on(self, other: Stack) -> Bool {
  @frames.size >= other.frames.size
    and (every at in 0..other.frames.size {
      @frames[at].rule == other.frames[at].rule and @frames[at].sheet == other.frames[at].sheet
    })
    and other.plans.is_prefix_of(@plans)
    and other.snapshots.is_prefix_of(@snapshots)
    and @kept.adds_to(other.kept, other.frames.size)
}

spec fn Stack.only_learns_more_than(self, before: Stack) -> Bool {
  @skipped == before.skipped
    and @frames.size == before.frames.size
    and @kept.only_knows_more_than(before.kept)
    and identical(@siblings, before.siblings)
    and @builds_on(before)
}

// Apart from the text of a node that was being read, nothing else may have changed.
pub spec fn Stack.only_skips_more_than(self, before: Stack) -> Bool {
  @skipped >= before.skipped
    and identical(self, Stack { ..before, skipped: @skipped, siblings: @siblings })
    and (before.is_reading() or identical(@siblings, before.siblings))
}

pub spec fn Stack.has_added_text(self, before: Stack, piece: Str) -> Bool {
  identical(self, Stack { ..before, siblings: @siblings })
    and @siblings.has_added(before.siblings, piece)
}

pub spec fn Stack.is_new(self, automaton: Automaton, mode: ModeId) -> Bool {
  @frames.size == 1
    and @skipped == 0
    and @frames[0].rule is none
    and @kept.counts.all.size == 1
    and @siblings.values.is_empty()
    and @snapshots[0].contents == [[]]
    and automaton.is_valid()
    and @plans[0].next == planner.root_context(automaton, mode)
}

// Each frame has the rule and the context that its node's plan gave it.
pub spec fn Stack.is_valid(self, automaton: Automaton) -> Bool {
  @cache.is_valid(automaton, @kept.legend())
    and @cache.footprint() <= @cache_limit + cache.plan_bytes(automaton.states.size)
    and @kept.is_for(automaton)
    and @remembered.are_for(automaton, @siblings)
    and (every at, frame in @frames {
      frame.agrees_with(automaton, @plans[at], @snapshots[at])
        and @cache.stands_for(frame.row, @plans[at].next)
    })
    and every at, snapshot in @snapshots { @kept.holds(snapshot, at) }
}

spec fn Frame.agrees_with(self, automaton: Automaton, plan: Plan, snapshot: Snapshot) -> Bool {
  @rule == plan.winner?.rule
    and (every reached in plan.next.active { -snapshot.contents.size <= reached.register < 0 })
    and if @rule is some(rule) {
      rule < automaton.rules.size and snapshot.chain?.sheet == @sheet
    }
}

// The captures of the innermost open node's winner.
pub spec fn Stack.shown(self) -> [Captured] { @snapshots[@snapshots.size - 1].shown }

// What the tests would find out about the next node to be opened.
pub spec fn Stack.sight_of(self, automaton: Automaton, attributes: [Attribute]) -> Sight {
  claim result.is_of(attributes, @siblings, @frames.size)
  claim every state: StateId {
    if Int(state) < automaton.states.size {
      result.position(Int(state)) == @kept.counts.reached(state, @frames.size) + 1
    }
  }

  Sight {
    attributes,
    siblings: @siblings,
    depth: @frames.size,
    positions: range_list(0, min(automaton.states.size, 1 << 32))
      .map(state => { @kept.counts.reached(StateId(state), @frames.size) + 1 }),
  }
}

spec fn Stack.visit_of(self, automaton: Automaton, node: Node) -> Visit {
  Visit {
    automaton,
    legend: @kept.legend(),
    parent: @plans[@plans.size - 1].next,
    name: node.name,
    sight: node.sight,
  }
}

spec fn Stack.is_ready_for(self, automaton: Automaton, node: Node) -> Bool {
  automaton.is_valid()
    and @is_valid(automaton)
    and @descend()
    and node.is_seen_by(automaton, @kept.counts, @siblings)
    and node.name <= automaton.names.texts.size
}

spec fn Stack.has_found(self, link: Link, automaton: Automaton, before: Stack, node: Node) -> Bool {
  @is_valid(automaton)
    and @only_learns_more_than(before)
    and @limits_its_cache_like(before, automaton.states.size)
    and cache.is_action(link)
    and @cache.suits(link, @visit_of(automaton, node))
}

// Whether the innermost node, which has just been opened, got a plan that's right for it, and has
// been counted and is being read as that says. The cache has no part in this.
pub spec fn Stack.follows_a_right_plan(
  self,
  automaton: Automaton,
  before: Stack,
  name: Str,
  attributes: [Attribute],
) -> Bool {
  plan = @plans[@plans.size - 1]
  parent = before.plans[before.plans.size - 1].next
  plan.is_right_for(
    automaton,
    parent,
    automaton.names.number_of(name),
    before.sight_of(automaton, attributes),
  )
    and @has_counted_one_more_than(before)
    and @reads_as_planned(before, automaton.names.number_of(name))
}

pub spec fn Stack.reads_as_planned(self, before: Stack, name: Number) -> Bool {
  place = Place { depth: before.frames.size, name }
  @siblings.has_opened(before.siblings, if @plans[@plans.size - 1].is_read { place } else { none })
}

proof fn counts_its_states(before: Counts, counts: Counts, plan: Plan, depth: Size) {
  require counts.has_counted(before, plan.counters(), depth),
    planner.stand_for(plan.counters(), plan.counted, before.states)
  claim every state: StateId {
    every level: Size {
      counts.reached(state, level)
        == before.reached(state, level)
          + if level == depth { plan.counted.count_of(state) } else { 0 }
    }
  }
}

// The states that are active for the children of the node that has this frame, as the cache has
// them.
pub spec fn Stack.active_at(self, at: Int) -> [Reached] {
  frame = @frames.get(at) else return []
  if frame.descend()
      and @cache.has_contexts()
      and @cache.purposes.get(frame.row) is some(:names(_)) {
    @cache.context(frame.row).active
  } else {
    []
  }
}

// Whether the innermost node, which has just been opened, has the captures that its plan asks for.
pub spec fn Stack.has_captured(self, automaton: Automaton, before: Stack, node: PlainNode) -> Bool {
  top = before.frames.size - 1
  making = Making {
    automaton,
    node,
    siblings: before.siblings,
    counts: @kept.counts,
    depth: top + 1,
    contents: before.snapshots[top].contents,
  }

  is_snapshot_for(
    @snapshots[@snapshots.size - 1],
    @plans[@plans.size - 1],
    before.plans[top].next.active,
    making,
  )
}

pub spec fn is_snapshot_for(
  snapshot: Snapshot,
  plan: Plan,
  above: [Reached],
  making: Making,
) -> Bool {
  plan.wanted.size == plan.next.active.size
    and (every at, reached in plan.next.active {
      reached.register < 0
        and snapshot.contents.get(snapshot.contents.size + reached.register)
          == making.chain_for(plan.wanted[at])
    })
    and if plan.winner is some(winner) {
      winner.rule < making.automaton.ends.size
        and snapshot.shown == making.chain_for(
          planner.recipe_of(making.automaton, above, Int(making.automaton.ends[winner.rule]))
        )
    }
}

spec fn snapshot_of(kept: Kept, plan: Plan, chain: Chain) -> Snapshot {
  Snapshot {
    contents: kept.contents(),
    chain: if plan.winner is none { none } else { chain },
    shown: kept.captures.list_of(chain.serial),
  }
}

spec fn has_carried_out(
  automaton: Automaton,
  before: Kept,
  kept: Kept,
  plan: Plan,
  chain: Chain,
  node: PlainNode,
  siblings: Siblings,
  depth: Int,
) -> Bool {
  making = Making {
    automaton,
    node,
    siblings,
    counts: kept.counts,
    depth,
    contents: before.contents(),
  }

  kept.has_made(plan, chain, plan.winner?.register else -1, making)
    and (plan.winner is none or kept.captures.shows(chain.sheet) == chain.serial)
}

proof fn takes_a_snapshot(
  automaton: Automaton,
  before: Kept,
  kept: Kept,
  plan: Plan,
  above: [Reached],
  chain: Chain,
  node: PlainNode,
  siblings: Siblings,
  depth: Int,
) {
  require has_carried_out(automaton, before, kept, plan, chain, node, siblings, depth),
    kept.depth <= depth
  require plan.has_script(automaton, above, before.legend()),
    every reached in above { -before.registers.size <= reached.register }

  spec snapshot = snapshot_of(kept, plan, chain)
  claim kept.holds(snapshot, depth)
  claim is_snapshot_for(snapshot, plan, above, Making {
    automaton,
    node,
    siblings,
    counts: kept.counts,
    depth,
    contents: before.contents(),
  })
}

spec fn Stack.has_entered(
  self,
  automaton: Automaton,
  before: Stack,
  name: Str,
  node: Node,
) -> Bool {
  plan = @plans[@plans.size - 1]
  @skipped == 0
    and @frames.size == before.frames.size + 1
    and @builds_on(before)
    and plan.is_right_for(
      automaton,
      before.plans[before.plans.size - 1].next,
      node.name,
      node.sight,
    )
    and @has_counted_one_more_than(before)
    and @reads_as_planned(before, node.name)
    and @has_captured(automaton, before, PlainNode { name, attributes: node.attributes })
}

pub spec fn Stack.has_counted_one_more_than(self, before: Stack) -> Bool {
  plan = @plans[@plans.size - 1]
  @kept.counts.deepest() <= before.frames.size and every state: StateId {
    every depth: Size {
      @kept.counts.reached(state, depth)
        == before.kept.counts.reached(state, depth)
          + if depth == before.frames.size { plan.counted.count_of(state) } else { 0 }
    }
  }
}

proof fn opens_rightly(
  automaton: Automaton,
  before: Stack,
  found: Stack,
  stack: Stack,
  name: Str,
  node: Node,
) {
  require found.only_learns_more_than(before), stack.has_entered(automaton, found, name, node)
  require node.name == automaton.names.number_of(name),
    identical(node.sight, before.sight_of(automaton, node.attributes))
  claim stack.builds_on(before)
    and stack.follows_a_right_plan(automaton, before, name, node.attributes)
  claim stack.has_captured(automaton, before, PlainNode { name, attributes: node.attributes })
}

// Whether it has no more than one node may add to the other, if the automaton has this many states.
pub spec fn Stack.keeps_little_more_than(self, before: Stack, states: Int) -> Bool {
  @frames.size <= before.frames.size + 1
    and @kept.captures.values.size <= before.kept.captures.values.size + states
    and @kept.captures.covered.size <= before.kept.captures.covered.size + 1
    and @kept.registers.size <= before.kept.registers.size + 2 * states
}

// Whether the cache's limit is the other's, or one that a restart at the other's depth may set.
pub spec fn Stack.limits_its_cache_like(self, before: Stack, states: Int) -> Bool {
  @cache_allowance == before.cache_allowance
    and (@cache_limit == before.cache_limit
      or @cache_limit <= @cache_allowance + before.frames.size * level_bytes(states))
}

pub spec fn level_bytes(states: Int) -> Int { 2 * cache.context_bytes(states) + 1 }
