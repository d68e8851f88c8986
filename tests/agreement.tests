// Compares the package with the model, on random tables and trees.

import random
import ../captures { max_short_size }
import ../pathrules { Matcher, Rule, RuleTable }
import ../readings { max_unremembered_size }
import ../switch { max_reread_size }
import ./comparison { any_depth_rule, expect_agreement, expect_agreement_of, open_node, table_for }
import ./generators {
  Event, crowded_rules, lengthen, modes, names, operators, pick, random_events, random_exclusion,
  random_rules, random_step, random_steps, renamed, rules_in_any_modes, sources, values,
  with_modes_reached, words,
}
import ./model { Filter, Level, ModelRule, Node, Step, Walk }

test "each node gets the rule and the captures that its full ancestry gives" (seed: u64) {
  var rng = random.new(seed)
  for _ in 0..10 {
    expect_agreement(random_rules(edit rng), random_events(edit rng))
  }
}

test "a cache that keeps starting again changes no answer" (seed: u64) {
  var rng = random.new(seed)
  for _ in 0..10 {
    rules = random_rules(edit rng)
    expect_agreement_of(table_for(rules).matcher_with(0), rules, random_events(edit rng))
  }
}

test "no node is worked out afresh when the same content is read again" (seed: u64) {
  var rng = random.new(seed)
  for round in 0..10 {
    var rules = if round % 2 == 0 { random_rules(edit rng) } else { crowded_rules(edit rng) }

    // Each reading is under a root of its own, so that its positions start again.
    root = Step { is_any_depth: false, name: "root", filters: [] }
    for edit rule in rules { rule.steps.insert(0, root) }
    events = random_events(edit rng)
    var matcher = table_for(rules).matcher()
    expect plans_to_read(edit matcher, events) > 0
    expect plans_to_read(edit matcher, events) == 0
  }
}

// Reads a root that has this content, and returns the number of nodes that were worked out afresh.
fn plans_to_read(edit matcher: Matcher<Int>, content: [Event]) -> Int {
  before = matcher.stack.planner.plans_made
  _ = matcher.open("root")
  for event in content {
    match event {
      :open(node) => _ = open_node(edit matcher, node)
      :text(piece) => matcher.text(piece)
      :close => matcher.close()
    }
  }

  matcher.close()
  matcher.stack.planner.plans_made - before
}

test "a table is refused for its first rule whose mode isn't reached, if it has one" (seed: u64) {
  var rng = random.new(seed)
  for _ in 0..20 {
    rules = rules_in_any_modes(edit rng)
    if model.first_unreached(rules) is some(first) {
      expect table_for(rules) fails :unreachable_mode(index, mode)
        and (index, mode) == (first, rules[first].mode)
    } else {
      expect table_for(rules) succeeds
    }
  }
}

test "long values are captured as short ones are" (seed: u64) {
  var rng = random.new(seed)
  for _ in 0..3 {
    var events = random_events(edit rng)
    lengthen(edit events, edit rng, max_short_size)
    expect_agreement(random_rules(edit rng), events)
  }
}

test "names and values compete in a table that has hundreds of each" {
  var rules = List.filled_by(300, n => any_depth_rule("{n}", []))
    + List.filled_by(300, n => any_depth_rule(none, [:attribute("x", "=", "{n}", false)]))
  for number, edit rule in rules { rule.rank = number % 2 }

  // Each pair comes twice, so that the second is answered from the cache.
  var events = List<Event>()
  for name in [0, 254, 255, 256, 299, 300].repeat(2) {
    for value in [0, 253, 254, 255, 299, 300] {
      events += [:open(Node { name: "{name}", attributes: [("x", "{value}")] }), :close]
    }
  }

  expect_agreement(rules, events)
}

// A row of the cache has cells for 512 symbols, and a name takes two. These numbers lie on both
// sides of that edge, and the last is in none of a wide table's rules.
const wide = 520
const near_the_edge = [0, 254, 255, 256, 257, 258, 508, 509, 510, 511, 512, 513, 514, 519, 520]

// Each node comes once after its neighbor below has been cached, and once more from the cache. Then
// a new matcher gets them in the other order.
fn expect_agreement_on_leaves(rules: [ModelRule], nodes: [Node]) {
  for order in [copy nodes, nodes.reversed()] {
    expect_agreement(rules, order.repeat(2).flat_map(node => [Event.open(node), :close].list()))
  }
}

test "a name beyond a row's cells gets its own rule, with or without attributes" {
  rules = List.filled_by(wide, n => any_depth_rule("{n}", [:attribute("x", "", "", false)]))
  nodes = near_the_edge.flat_map(
    n => [
      Node { name: "{n}", attributes: [("x", "")] },
      Node { name: "{n}", attributes: [] },
    ].list()
  )

  expect_agreement_on_leaves(rules, nodes)
}

test "a value, a prefix or a word beyond a row's cells gets its own rule" {
  operator = each("=", "^=", "~=")
  rules = List.filled_by(wide, n => {
    any_depth_rule(none, [:attribute("x", operator, n.zero_pad(3), false)])
  })

  nodes = near_the_edge.map(n => Node { name: "a", attributes: [("x", n.zero_pad(3))] })
  expect_agreement_on_leaves(rules, nodes)
}

test "a position beyond a row's cells gets its own rule" {
  rules = List.filled_by(wide, n => any_depth_rule(none, [:position(n + 1, n + 1)]))
  var matcher = table_for(rules).matcher()
  for _ in 0..2 {
    _ = matcher.open("parent")
    for n in 0..wide + 2 {
      expect matcher.open("a").winner?.rule == if n < wide { n } else { none }
      matcher.close()
    }

    matcher.close()
  }
}

fn similar_filters() -> List<Filter> {
  var filters: List<Filter> = [
    :position(1, 1),
    :position(1, 2),
    :position(1, none),
    :position(2, 2),
  ]
  for operator in ["", "=", "!=", "^=", "~="] {
    for (name, operand) in [("x", "1"), ("x", "12"), ("y", "1")] {
      for is_negated in [false, true] {
        filters.push(:attribute(name, operator, operand, is_negated))
      }
    }

    filters += [:before("a", operator, "1", false), :before("key", operator, "1", false)]
  }

  filters + sources.map(source => Filter.capture("p", source))
}

test "no two filters on the same step are mistaken for each other" {
  var rng = random.new(1)
  for one in similar_filters() {
    for other in similar_filters() {
      rules = [one, other].map(filter => any_depth_rule(none, [filter]))
      expect_agreement(rules, random_events(edit rng))
    }
  }
}

test "many tests of one step each get their own answer" (seed: u64) {
  var rng = random.new(seed)
  for _ in 0..10 {
    expect_agreement(crowded_rules(edit rng), random_events(edit rng))
  }
}

test "the words of long values are found as those of short ones are" (seed: u64) {
  var rng = random.new(seed)
  for _ in 0..10 {
    var events = random_events(edit rng)
    lengthen(edit events, edit rng, max_reread_size)
    expect_agreement(crowded_rules(edit rng), events)
  }
}

test "so are those of values that are long enough to have their words remembered" (seed: u64) {
  var rng = random.new(seed)
  for _ in 0..10 {
    var events = random_events(edit rng)
    lengthen(edit events, edit rng, max_unremembered_size)
    expect_agreement(crowded_rules(edit rng), events)
  }
}

test "tests that leave values out each count, however many come in a row" (seed: u64) {
  var rng = random.new(seed)
  for round in 0..10 {
    var rules = if round % 2 == 0 { random_rules(edit rng) } else { crowded_rules(edit rng) }
    for edit rule in rules {
      edit filters = rule.steps[rng.below(rule.steps.size)].filters
      at = rng.below(filters.size + 1)
      for _ in 0..rng.below(8) { filters.insert(at, random_exclusion(edit rng)) }
    }

    var events = random_events(edit rng)
    if round < 2 { lengthen(edit events, edit rng, max_unremembered_size) }
    expect_agreement(rules, events)
  }
}

test "so do tests of more attributes than a step asks for one by one" (seed: u64) {
  var rng = random.new(seed)
  keys = List.filled_by(24, n => "k{n}")
  for _ in 0..2 {
    rules = List.filled_by(30, _ => {
      var steps = [random_step(edit rng, 0), random_step(edit rng, 1)].list()
      steps[0].name = none
      for _ in 0..rng.between(1, 2) {
        test: Filter =
          :attribute(pick(edit rng, keys), pick(edit rng, operators), "1", rng.chance(0.1))
        steps[0].filters.insert(rng.below(steps[0].filters.size + 1), test)
      }

      mode = pick(edit rng, modes)
      ModelRule {
        steps,
        rank: rng.between(-1, 1),
        mode,
        switches_to: pick(edit rng, modes[..1] + [mode]),
      }
    })

    var events = random_events(edit rng)
    for edit event in events {
      :open(node) = event else continue
      more = List.filled_by(rng.below(24), _ => (pick(edit rng, keys), pick(edit rng, words)))
      event = :open(Node { ..node, attributes: node.attributes + more })
    }

    expect_agreement(with_modes_reached(edit rng, rules), events)
  }
}

test "so do the tests and captures of modes that never switch" (seed: u64) {
  var rng = random.new(seed)
  for _ in 0..2 {
    var rules = List.filled_by(30, number => {
      var steps = random_steps(edit rng, [random_step(edit rng, 0)])
      steps[0].name = none
      steps[0].filters.insert(0, :capture("c{number}", pick(edit rng, sources)))
      ModelRule { steps, rank: rng.between(-1, 1), mode: pick(edit rng, modes), switches_to: none }
    })

    for edit rule in rules {
      if rule.mode == "default" and rng.chance(0.7) {
        rule.switches_to = pick(edit rng, modes[1..])
      }
    }

    expect_agreement(with_modes_reached(edit rng, rules), random_events(edit rng))
  }
}

// Gives one matcher every event, and another only those outside the subtrees that it says to skip.
// That one gets its text a character at a time.
fn expect_skipping_loses_nothing(rules: [ModelRule], events: [Event]) {
  var reader = table_for(rules).matcher(), skipper = table_for(rules).matcher(), walk = Walk {}
  var is_skipping = false
  for event in events {
    match event {
      :open(node) => {
        walk.open(node)
        decision = open_node(edit reader, node)
        if is_skipping {
          expect model.winner(rules, walk.ancestry) is none
        } else {
          expect open_node(edit skipper, node) == decision
          is_skipping = not decision.descend
        }
      }
      :text(piece) => {
        reader.text(piece)
        if not is_skipping {
          for c in piece.chars { skipper.text("{c}") }
        }
      }
      :close => {
        if walk.ancestry.size == skipper.depth() {
          skipper.close()
          is_skipping = false
        }

        walk.close()
        reader.close()
      }
    }
  }
}

test "a skippable subtree has no match, and skipping it changes no other answer" (seed: u64) {
  var rng = random.new(seed)
  for _ in 0..10 {
    expect_skipping_loses_nothing(random_rules(edit rng), random_events(edit rng))
  }
}

// How many of each thing a matcher keeps, apart from its cache.
data Holdings { registers: Int, values: Int, text: Int, covered: Int, counts: Int }

fn holdings_of(matcher: Matcher<Int>) -> Holdings {
  kept = matcher.stack.kept
  Holdings {
    registers: kept.registers.size,
    values: kept.captures.values.size,
    text: kept.captures.text.size,
    covered: kept.captures.covered.size,
    counts: kept.counts.all.size,
  }
}

// The limits come from the patterns as they're written, and not from the automaton.
fn expect_little_is_kept(rules: [ModelRule], events: [Event]) {
  steps = rules.flat_map(rule => copy rule.steps)
  filters = steps.flat_map(step => copy step.filters)
  captures = filters.count(filter => filter is :capture(_, _))
  positions = filters.count(filter => filter is :position(_, _) | :capture(_, "position()"))
  longest = values.map(value => value.size).max() else 0

  var matcher = table_for(rules).matcher(), outer = List<Holdings>()
  for event in events {
    if event is :text(piece) {
      before = holdings_of(matcher)
      matcher.text(piece)
      expect holdings_of(matcher) == before
      continue
    }

    :open(node) = event else {
      matcher.close()
      before = outer.pop() else panic("no node is open")
      after = holdings_of(matcher)
      expect Holdings { ..after, counts: before.counts } == before
      expect after.counts - 1 <= positions * (outer.size + 1)
      continue
    }

    before = holdings_of(matcher)
    outer.push(before)
    _ = open_node(edit matcher, node)
    after = holdings_of(matcher)
    active = if matcher.stack.descend() {
      matcher.stack.cache.context(matcher.stack.top().row).active.size
    } else {
      0
    }

    added = after.values - before.values
    expect active <= steps.size + 1
    expect added <= captures
    expect after.text - before.text <= added * longest
    expect after.registers - before.registers <= min(captures, 1) * active + captures
    expect after.covered - before.covered <= 1
    expect after.counts - 1 <= positions * outer.size
  }
}

test "an open node keeps no more than its patterns ask for, and a closed one nothing" (seed: u64) {
  var rng = random.new(seed)
  for _ in 0..10 {
    expect_little_is_kept(random_rules(edit rng), random_events(edit rng))
  }
}

// Lists the values that a step could still read: for each open node and the document, those of its
// latest children with each name.
fn readable_values(rules: [ModelRule], walk: Walk) -> List<Text> {
  var found = List<Text>()
  for depth in 0..=walk.ancestry.size {
    level = walk.ancestry.get(depth)
    children = level?.earlier_siblings else walk.closed_children
    for name in names {
      latest = children.last_where(child => child.node.name == name) else continue
      value = latest.value else continue
      ancestry = walk.ancestry[..depth] + [Level { node: latest.node, earlier_siblings: [] }]
      if level?.node.name != name and model.could_be_read(rules, ancestry) { found.push(value) }
    }
  }

  found
}

test "text is kept only while a step could read it" (seed: u64) {
  var rng = random.new(seed)
  for _ in 0..3 {
    rules = random_rules(edit rng)
    var matcher = table_for(rules).matcher(), walk = Walk {}
    for event in random_events(edit rng) {
      match event {
        :open(node) => {
          walk.open(node)
          _ = open_node(edit matcher, node)
        }
        :text(piece) => {
          walk.add_text(piece)
          matcher.text(piece)
        }
        :close => {
          walk.close()
          matcher.close()
        }
      }

      kept = matcher.stack.siblings
      is_read = walk.closed_children.is_empty() and model.could_be_read(rules, walk.ancestry)
      expect kept.text == if is_read { walk.texts[walk.texts.size - 1] } else { "" }
      expect kept.values.values().sorted() == readable_values(rules, walk).sorted()
    }
  }
}

const spellings = Map<Text, Text>.of_pairs([("", "''"), ("*", "'*'"), ("'a'", "'''a'''")])

// Returns the positions of the events whose nodes a pattern matches, as a table's only rule.
fn events_matched_by(pattern: Str, events: [Event]) -> List<Int> {
  var matcher = RuleTable.new([Rule { pattern, outcome: 0 }]).matcher(), found = List<Int>()
  for at, event in events {
    match event {
      :open(node) => if open_node(edit matcher, node).winner is not none { found.push(at) }
      :text(piece) => matcher.text(piece)
      :close => matcher.close()
    }
  }

  found
}

fn expect_right_locations(rules: [ModelRule], events: [Event]) {
  table = table_for(rules)
  var locating = table.locating_matcher(), plain = table.matcher(), walk = Walk {}
  for at, event in events {
    match event {
      :open(node) => {
        walk.open(node)
        expect locating.open(node.name, node.attributes.map(pair => (pair.0[..], pair.1[..])))
          == open_node(edit plain, node)
        expect locating.location() is some(location) and events_matched_by(location, events) == [at]
      }
      :text(piece) => {
        walk.add_text(piece)
        locating.text(piece)
        plain.text(piece)
      }
      :close => {
        walk.close()
        locating.close()
        plain.close()
      }
    }

    expect locating.location() == model.location(rules, walk.ancestry, spellings)
    expect locating.winner() == plain.winner() and locating.depth() == plain.depth()
  }
}

test "a location matches just its node, and changes no other answer" (seed: u64) {
  var rng = random.new(seed)
  for _ in 0..3 {
    events = renamed(random_events(edit rng), edit rng, spellings.keys() + ["a\n", "\u{7f}"])
    expect_right_locations(random_rules(edit rng), events)
  }
}

test "so it is when the names don't all fit in their parent's room" {
  var rng = random.new(u64(each(0..5)))
  long_names = [20_000, 60_000, 70_000, 130_900].list().map(size => "x".repeat(size))
  events = renamed(random_events(edit rng), edit rng, long_names)
  expect_right_locations(random_rules(edit rng), events.filter(event => event is not :text(_)))
}
