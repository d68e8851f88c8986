// Laws about several calls of a matcher. This file is only here for its proofs, and the package's
// users can't import it.

// This has every index and conversion in the package proved. It isn't in pathrules.stet, where each
// user's release would have to prove them all again.
must only panic explicitly

part proofs/agreement, proofs/capturing, proofs/locating, proofs/reading

import ./attribute { Subject }
import ./automaton { Automaton, ModeId, RuleId, StateId, is_edge, serves_its_rules }
import ./counts { Counts }
import ./dictionary { Number }
import ./kept { Making, Snapshot }
import ./meaning { Level, PlainNode, PlainRule, Sibling, Walk, count_matches, matches }
import ./pathrules { Decision, LocatingMatcher, Match, Matcher, RuleTable }
import ./pattern { Move, goes_down }
import ./planner { Context, Plan, Reached, Sight, hits, is_active, is_read }
import ./rewriting
import ./siblings { Place, Siblings }
import ./stack { Stack, is_snapshot_for }
import ./trail { Step }

pub type Event = open(Str, [(Str, Str)]) | text(Str) | close

// Opens a node after any events. The answer doesn't depend on the cache's allowance, and so nor on
// when the cache starts again. With no allowance, it's of the matcher that users get.
pub fn decision_after(
  table: RuleTable<Int>,
  cache_allowance: Size?,
  events: [Event],
  name: Str,
  attributes: [(Str, Str)],
) -> Decision<Int> {
  spec ancestry = walk_through(events).open(PlainNode { name, attributes }).ancestry

  // The node gets the rule and the captures that testing every pattern against its full ancestry
  // gives, with the values of its own and its ancestors' earlier siblings.
  claim is_the_winner(result.winner, table, ancestry)

  // If it's marked skippable, then no descendant that it could have would get a rule.
  claim if not result.descend {
    every below: List<Level> {
      below.is_empty() or meaning.winner(table.rules, ancestry + below) is none
    }
  }

  var matcher = matcher_after(table, cache_allowance, events)
  decision = open_node(edit matcher, name, attributes, proof_only(walk_through(events)))
  proof if not decision.descend {
    is_skippable(table.automaton, table.rules, table.modes, ancestry)
  }

  decision
}

// Asks again for the innermost open node's winner, after any events.
pub fn winner_after(table: RuleTable<Int>, cache_allowance: Size?, events: [Event]) -> Match<Int>? {
  claim is_the_winner(result, table, walk_through(events).ancestry)

  matcher = matcher_after(table, cache_allowance, events)
  proof {
    knows_its_innermost(
      matcher.stack,
      table.automaton,
      table.rules,
      table.modes,
      walk_through(events),
    )
    knows_its_captures(
      matcher.stack,
      table.automaton,
      table.rules,
      table.modes,
      walk_through(events),
    )
  }

  matcher.winner()
}

spec fn is_the_winner(winner: Match<Int>?, table: RuleTable<Int>, ancestry: [Level]) -> Bool {
  found = winner else return meaning.winner(table.rules, ancestry) is none
  meaning.winner(table.rules, ancestry) == found.rule
    and found.rule < table.rules.size
    and table.outcomes.get(found.rule) == found.outcome
    and meaning.has_entries(
      found.captures,
      meaning.captures(table.rules[found.rule].moves, ancestry),
    )
}

spec fn walk_through(events: [Event]) -> Walk {
  last = events.last() else return Walk {}
  walk_past(walk_through(events[..events.size - 1]), last)
}

spec fn walk_past(before: Walk, event: Event) -> Walk {
  match event {
    :open(name, attributes) => before.open(PlainNode { name, attributes })
    :text(piece) => before.add_text(piece)
    :close => before.close()
  }
}

// The answers above only depend on the walk, and that doesn't depend on how text is cut.
pub proof fn pieces_are_joined(walk: Walk, one: [u8], other: [u8]) {
  claim walk.add_text(one).add_text(other) == walk.add_text(one + other)
  claim walk.add_text([]) == walk
}

// It goes on after a close with nothing open, as a caller may.
fn matcher_after(table: RuleTable<Int>, cache_allowance: Size?, events: [Event]) -> Matcher<Int> {
  claim identical(result.rule_table, table) and is_at(result, walk_through(events))

  var matcher = if cache_allowance is some(bytes) {
    table.matcher_with(bytes)
  } else {
    table.matcher()
  }

  proof {
    starts_at_the_top(matcher.stack, table.automaton, table.rules, table.modes)
    starts_with_no_captures(matcher.stack, table.automaton)
    starts_with_no_values(matcher.stack, table.automaton)
  }

  for at, event in events {
    invariant identical(matcher.rule_table, table) and is_at(matcher, walk_through(events[..at]))

    match event {
      :open(name, attributes) =>
        _ = open_node(edit matcher, name, attributes, proof_only(walk_through(events[..at])))
      :text(piece) => add_text(edit matcher, piece, proof_only(walk_through(events[..at])))
      :close => close_node(edit matcher, proof_only(walk_through(events[..at])))
    }
  }

  matcher
}

fn open_node(
  edit matcher: Matcher<Int>,
  name: Str,
  attributes: [(Str, Str)],
  walk: ProofOnly<Walk>,
) -> Decision<Int> {
  spec table = old matcher.rule_table
  spec next = walk.open(PlainNode { name, attributes })
  proved require is_at(matcher, walk)
  claim identical(matcher.rule_table, table) and is_at(matcher, next)
  claim is_the_winner(result.winner, table, next.ancestry)
  claim result.descend or is_dead_end(table.automaton, table.rules, table.modes, next.ancestry)

  decision = matcher.open(name, attributes)
  proof {
    if (old matcher).stack.descend() {
      opens_a_frame(
        (old matcher).stack,
        matcher.stack,
        table.automaton,
        table.rules,
        table.modes,
        walk,
        name,
        attributes,
      )
      opens_with_captures(
        (old matcher).stack,
        matcher.stack,
        table.automaton,
        table.rules,
        table.modes,
        walk,
        name,
        attributes,
      )
      opens_with_values((old matcher).stack, matcher.stack, table.automaton, walk, name, attributes)
    } else {
      skips_with_values((old matcher).stack, matcher.stack, table.automaton, walk, PlainNode {
        name,
        attributes,
      })
    }

    knows_its_innermost(matcher.stack, table.automaton, table.rules, table.modes, next)
    knows_its_captures(matcher.stack, table.automaton, table.rules, table.modes, next)
  }

  decision
}

fn add_text(edit matcher: Matcher<Int>, piece: Str, walk: ProofOnly<Walk>) {
  spec table = old matcher.rule_table
  proved require is_at(matcher, walk)
  claim identical(matcher.rule_table, table) and is_at(matcher, walk.add_text(piece))

  matcher.text(piece)
  proof takes_text((old matcher).stack, matcher.stack, table.automaton, walk, piece)
}

fn close_node(edit matcher: Matcher<Int>, walk: ProofOnly<Walk>) {
  spec table = old matcher.rule_table
  proved require is_at(matcher, walk)
  claim identical(matcher.rule_table, table) and is_at(matcher, walk.close())

  matcher.close() catch _ { return }
  proof {
    closes((old matcher).stack, matcher.stack, table.automaton, table.rules, table.modes, walk)
    closes_with_values((old matcher).stack, matcher.stack, table.automaton, walk)
  }
}

spec fn is_at(matcher: Matcher<Int>, walk: Walk) -> Bool {
  table = matcher.rule_table
  follows(matcher.stack, table.automaton, table.rules, table.modes, walk)
    and follows_captures(matcher.stack, table.automaton, walk.ancestry)
    and follows_values(matcher.stack, table.automaton, walk)
}

// Reads any content inside the innermost open node, and returns the number of matches in it. It
// ignores a close that would end that node, and closes whatever the content leaves open.
pub fn read_content(edit matcher: Matcher<Int>, events: [Event]) -> Int {
  spec before = old matcher

  claim succeeds

  // Reading what could have been skipped finds nothing, and leaves no trace.
  claim if not (before.stack.descend() or before.stack.is_reading()) {
    succeeds and result == 0 and identical(matcher, before)
  }

  // Nor is anything found in a node that's only read for the sake of its value.
  claim if not before.stack.descend() { succeeds and result == 0 }

  // Whatever the content was, none of its frames, registers or captured values is kept, and those
  // of the nodes around it are as they were.
  claim matcher.depth() == before.depth()
  claim matcher.stack.frames.size == before.stack.frames.size
  claim matcher.stack.builds_on(before.stack)
  claim matcher.stack.kept.registers == before.stack.kept.registers
  claim matcher.stack.kept.captures.values == before.stack.kept.captures.values
  claim matcher.stack.kept.captures.text == before.stack.kept.captures.text

  // Those nodes have the same active states and `descend`, even if the cache has started again.
  claim every at in 0..before.stack.frames.size {
    matcher.stack.active_at(at) == before.stack.active_at(at)
      and matcher.stack.frames[at].descend() == before.stack.frames[at].descend()
  }

  depth = matcher.depth()
  var found = 0
  for event in events {
    invariant is_inside(matcher, before)
    invariant before.stack.descend() or found == 0

    match event {
      :open(name, attributes) => {
        found += Int(open_inside(edit matcher, name, attributes, proof_only(before)))
      }
      :text(piece) => add_text_inside(edit matcher, piece, proof_only(before))
      :close => if matcher.depth() > depth { close_inside(edit matcher, proof_only(before)) }
    }
  }

  while matcher.depth() > depth {
    invariant is_inside(matcher, before)
    decreases matcher.depth()

    close_inside(edit matcher, proof_only(before))
  }

  found
}

// Returns whether the node has a winner.
fn open_inside(
  edit matcher: Matcher<Int>,
  name: Str,
  attributes: [(Str, Str)],
  before: ProofOnly<Matcher<Int>>,
) -> Bool {
  proved require is_inside(matcher, before)
  claim is_inside(matcher, before) and (before.stack.descend() or not result)

  matcher.open(name, attributes).winner is not none
}

fn add_text_inside(edit matcher: Matcher<Int>, piece: Str, before: ProofOnly<Matcher<Int>>) {
  proved require is_inside(matcher, before)
  claim is_inside(matcher, before)

  matcher.text(piece)
}

fn close_inside(edit matcher: Matcher<Int>, before: ProofOnly<Matcher<Int>>) {
  proved require is_inside(matcher, before) and matcher.depth() > before.depth()
  claim succeeds and is_inside(matcher, before) and matcher.depth() == (old matcher).depth() - 1

  matcher.close()
  proof if before.stack.descend() and (old matcher).stack.skipped == 0 {
    kept.adds_less(
      before.stack.kept,
      (old matcher).stack.kept,
      matcher.stack.kept,
      before.stack.frames.size,
      matcher.stack.frames.size,
    )
  }
}

// Whether `now` is at the node that was innermost `before`, or at one of its descendants.
spec fn is_inside(now: Matcher<Int>, before: Matcher<Int>) -> Bool {
  identical(now.rule_table, before.rule_table)
    and if before.stack.descend() {
      now.stack.builds_on(before.stack)
    } else {
      now.stack.only_skips_more_than(before.stack)
    }
}

// Opens a node anywhere in a document. counts.stet claims the same limit of the sibling counts.
pub fn open_any_node(edit matcher: Matcher<Int>, name: Str, attributes: [(Str, Str)]) {
  spec states = old matcher.rule_table.automaton.states.size

  // For each state of the automaton, it keeps at most one captured value and two registers, and
  // it has at most one entry among its active states.
  claim matcher.stack.keeps_little_more_than(old matcher.stack, states)
  claim matcher.stack.active_at(matcher.stack.frames.size - 1).size <= states

  _ = matcher.open(name, attributes)
  proof planner.has_few_states(
    matcher.rule_table.automaton,
    matcher.stack.active_at(matcher.stack.frames.size - 1),
  )
}

// Reads any number of events, leaving out nodes that would be deeper than `max_depth`.
pub fn read_document(table: RuleTable<Int>, max_depth: Size, events: [Event]) -> Matcher<Int> {
  spec states = table.automaton.states.size
  spec allowance = 512 * (4096 + states)

  // The cache passes its allowance by at most one plan, and two contexts for each level.
  claim succeeds
    and result.stack.cache.footprint()
      <= allowance + (2312 + 2184 * states) + max_depth * (4241 + 32 * states)

  var matcher = table.matcher()
  for event in events {
    invariant matcher.stack.cache_limit <= allowance + max_depth * stack.level_bytes(states)

    match event {
      :open(name, attributes) => if matcher.depth() < max_depth {
        prove matcher.stack.frames.size * stack.level_bytes(states)
          <= max_depth * stack.level_bytes(states)
        _ = matcher.open(name, attributes)
      }
      :text(piece) => matcher.text(piece)
      :close => if matcher.depth() > 0 { matcher.close() }
    }
  }

  matcher
}

// Reads any events with a matcher that has locations.
pub fn locating_after(table: RuleTable<Int>, events: [Event]) -> LocatingMatcher<Int> {
  spec table_names = table.automaton.names.texts
  spec ancestry = walk_through(events).ancestry

  // The location's steps lead to the innermost open node.
  claim meaning.are_steps_to(result.trail.steps(), ancestry)
  claim meaning.have_right_names(result.trail.steps(), ancestry, table_names)

  // It only counts the roots and the open nodes' children, and each parent's names fit its room.
  claim result.trail.follows(walk_through(events), table_names)

  var matcher = table.locating_matcher()
  for at, event in events {
    invariant is_located_at(matcher, walk_through(events[..at]), table_names)

    send_event(edit matcher, event, proof_only(walk_through(events[..at])))
  }

  proof trail.gives_right_steps(matcher.trail, walk_through(events), table_names)
  matcher
}

fn send_event(edit matcher: LocatingMatcher<Int>, event: Event, walk: ProofOnly<Walk>) {
  spec table_names = old matcher.matcher.rule_table.automaton.names.texts
  proved require is_located_at(matcher, walk, table_names)
  claim is_located_at(matcher, walk_past(walk, event), table_names)

  match event {
    :open(name, attributes) => _ = matcher.open(name, attributes)
    :text(piece) => matcher.text(piece)
    :close => matcher.close() catch _ {}
  }
}

spec fn is_located_at(matcher: LocatingMatcher<Int>, walk: Walk, table_names: [Text]) -> Bool {
  matcher.matcher.rule_table.automaton.names.texts == table_names
    and matcher.trail.follows(walk, table_names)
}

// Of all the nodes that open in a document, the steps to one match that node and no other.
pub proof fn steps_match_one_node(steps: [Step], events: [Event], own: Size, other: Size) {
  spec ancestry = walk_through(events[..other + 1]).ancestry

  require events.get(own) is some(:open(_, _)), events.get(other) is some(:open(_, _))
  require meaning.are_steps_to(steps, walk_through(events[..own + 1]).ancestry)

  claim matches(meaning.moves_of(steps), ancestry) == (other == own)

  matches_by_steps(steps, ancestry)
  if other != own and meaning.are_steps_to(steps, ancestry) {
    misses_later_nodes(steps, events, min(own, other), max(own, other))
  }
}

// Two matchers that are in the same state give the same answers to an event, and stay in the same
// state, though only one has locations.
pub fn answer_alike(
  edit locating: LocatingMatcher<Int>,
  edit plain: Matcher<Int>,
  event: Event,
) -> ProofOnly<Bool> {
  proved require identical(locating.matcher, plain)
  claim result
    and identical(locating.matcher, plain)
    and identical(locating.winner(), plain.winner())

  match event {
    :open(name, attributes) => {
      (one, other) = (locating.open(name, attributes), plain.open(name, attributes))
      return proof_only(identical(one, other))
    }
    :text(piece) => {
      locating.text(piece)
      plain.text(piece)
    }
    :close => {
      locating.close() catch _ {}
      plain.close() catch _ {}
    }
  }

  proof_only(true)
}
