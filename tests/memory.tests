// Checks what a matcher keeps for its open nodes, on random tables and trees.

import random
import ../pathrules { Matcher }
import ./comparison { open_node, table_for }
import ./generators { Event, names, random_events, random_rules, values }
import ./model { Level, ModelRule, Walk }

// How many of each thing a matcher keeps, apart from its cache.
data Holdings { registers: Int, values: Int, text: Int, covered: Int, counts: Int }

fn holdings_of(matcher: Matcher<Int>) -> Holdings {
  kept = matcher.stack.kept
  Holdings {
    registers: kept.registers.size,
    values: kept.captures.values.size,
    text: kept.captures.text.size,
    covered: kept.captures.covered.size,
    counts: kept.counts.all.size,
  }
}

// The limits come from the patterns as they're written, and not from the automaton.
fn expect_little_is_kept(rules: [ModelRule], events: [Event]) {
  steps = rules.flat_map(rule => copy rule.steps)
  filters = steps.flat_map(step => copy step.filters)
  captures = filters.count(filter => filter is :capture(_, _))
  positions = filters.count(filter => filter is :position(_, _) | :capture(_, "position()"))
  longest = values.map(value => value.size).max() else 0

  var matcher = table_for(rules).matcher(), outer = List<Holdings>()
  for event in events {
    if event is :text(piece) {
      before = holdings_of(matcher)
      matcher.text(piece)
      expect holdings_of(matcher) == before
      continue
    }

    :open(node) = event else {
      matcher.close()
      before = outer.pop() else panic("no node is open")
      after = holdings_of(matcher)
      expect Holdings { ..after, counts: before.counts } == before
      expect after.counts - 1 <= positions * (outer.size + 1)
      continue
    }

    before = holdings_of(matcher)
    outer.push(before)
    _ = open_node(edit matcher, node)
    after = holdings_of(matcher)
    active = if matcher.stack.descend() {
      matcher.stack.cache.context(matcher.stack.top().row).active.size
    } else {
      0
    }

    added = after.values - before.values
    expect active <= steps.size + 1
    expect added <= captures
    expect after.text - before.text <= added * longest
    expect after.registers - before.registers <= min(captures, 1) * active + captures
    expect after.covered - before.covered <= 1
    expect after.counts - 1 <= positions * outer.size
  }
}

test "an open node keeps no more than its patterns ask for, and a closed one nothing" (seed: u64) {
  var rng = random.new(seed)
  for _ in 0..10 {
    expect_little_is_kept(random_rules(edit rng), random_events(edit rng))
  }
}

// Lists the values that a step could still read: for each open node and the document, those of its
// latest children with each name.
fn readable_values(rules: [ModelRule], walk: Walk) -> List<Text> {
  var found = List<Text>()
  for depth in 0..=walk.ancestry.size {
    level = walk.ancestry.get(depth)
    children = level?.earlier_siblings else walk.closed_children
    for name in names {
      latest = children.last_where(child => child.node.name == name) else continue
      value = latest.value else continue
      ancestry = walk.ancestry[..depth] + [Level { node: latest.node, earlier_siblings: [] }]
      if level?.node.name != name and model.could_be_read(rules, ancestry) { found.push(value) }
    }
  }

  found
}

test "text is kept only while a step could read it" (seed: u64) {
  var rng = random.new(seed)
  for _ in 0..3 {
    rules = random_rules(edit rng)
    var matcher = table_for(rules).matcher(), walk = Walk {}
    for event in random_events(edit rng) {
      match event {
        :open(node) => {
          walk.open(node)
          _ = open_node(edit matcher, node)
        }
        :text(piece) => {
          walk.add_text(piece)
          matcher.text(piece)
        }
        :close => {
          walk.close()
          matcher.close()
        }
      }

      kept = matcher.stack.siblings
      is_read = walk.closed_children.is_empty() and model.could_be_read(rules, walk.ancestry)
      expect kept.text == if is_read { walk.texts[walk.texts.size - 1] } else { "" }
      expect kept.values.values().sorted() == readable_values(rules, walk).sorted()
    }
  }
}
