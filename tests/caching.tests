// Checks that the matcher that users get works out each kind of node only once, and that its cache
// changes no answer. Counting the plans that it makes keeps the machine's speed out of it.

import random
import ../pathrules { Matcher, Rule, RuleTable }
import ./comparison { any_depth_rule, expect_agreement, expect_agreement_of, open_node, table_for }
import ./generators { Event, crowded_rules, random_events, random_rules }
import ./model { ModelRule, Node, Step }

fn plans_made(matcher: Matcher<Int>) -> Int { matcher.stack.planner.plans_made }

// Makes a rule for each of the children f0 to f99 of a path.
fn field_rules(path: Str) -> List<Rule<Int>> {
  List.filled_by(100, n => Rule { pattern: "{path}/f{n}", outcome: n })
}

const fields = List.filled_by(100, n => "f{n}")

// Reads a node that has the children f0 to f99, and returns how many got the rule of their number.
fn read_item(edit matcher: Matcher<Int>, name: Str) -> Int {
  var winners = 0
  _ = matcher.open(name)
  for number, field in fields {
    winners += Int(matcher.open(field).winner?.rule == number)
    matcher.close()
  }

  matcher.close()
  winners
}

test "no node after a shop's first item is worked out afresh" {
  var matcher = RuleTable.new(field_rules("/shop/item")).matcher(), winners = 0
  _ = matcher.open("shop")
  for _ in 0..10_000 {
    winners += read_item(edit matcher, "item")
    expect plans_made(matcher) == 102  // The shop, the first item and its children.
  }

  expect winners == 1_000_000
}

test "a cache holds 2 MB before it starts again, and then works as it did" {
  // Each kind of item has a rule of its own below it, so its children need plans of their own.
  kinds = List.filled_by(2000, n => "item{n}")
  rules = field_rules("/*") + kinds.map(kind => Rule { pattern: "/{kind}/other", outcome: -1 })
  var matcher = RuleTable.new(rules).matcher(), restarts = 0
  for kind in kinds {
    bytes = matcher.stack.cache.bytes()
    expect read_item(edit matcher, kind) == 100
    if matcher.stack.cache.bytes() < bytes {
      expect bytes >= 2_000_000
      restarts += 1
    } else {
      before = plans_made(matcher)
      expect read_item(edit matcher, kind) == 100
      expect plans_made(matcher) == before
    }
  }

  expect restarts > 0
}

test "no cell after a wide sheet's first row is worked out afresh" {
  columns = List.filled_by(5000, n => Rule { pattern: "/t/row/c[{n + 1}]/v", outcome: n })
  unused = List.filled_by(200, n => Rule { pattern: "/t/head/f{n}", outcome: -1 })
  var matcher = RuleTable.new(columns + unused).matcher()
  _ = matcher.open("t")
  for _ in 0..3 {
    _ = matcher.open("row")
    for column in 0..5000 {
      _ = matcher.open("c")
      expect matcher.open("v").winner?.rule == column
      for _ in 0..2 { matcher.close() }
    }

    matcher.close()
    expect plans_made(matcher) == 10_002  // The root, the first row and its descendants.
  }
}

// Each of thousands of children has a rule of its own, which picks it by its position, an attribute
// or its name, and may go on below it. Other rules only add names.
test "a document fits in the cache if each of its kinds of node has a step of its own" {
  var rng = random.new(u64(each(0..12)))
  (count, picker, levels) = (rng.between(3000, 6000), rng.below(3), rng.between(1, 4))
  rules = List.filled_by(count, n => {
    step = ["c[{n + 1}]", "c[@id='{n}']", "c{n}"][picker]
    Rule { pattern: "/t/{step}{"/v".repeat(levels)}", outcome: n }
  })

  unused = List.filled_by(1 << rng.below(11), n => Rule { pattern: "/u/f{n}", outcome: -1 })
  var matcher =
    RuleTable.new(if rng.chance(0.5) { rules + unused } else { unused + rules }).matcher()
  for _ in 0..2 {
    _ = matcher.open("t")
    for n in 0..count {
      _ = matcher.open(if picker == 2 { "c{n}" } else { "c" }, [("id", "{n}"[..])])
      for _ in 0..levels { _ = matcher.open("v") }
      expect matcher.winner()?.outcome == n
      for _ in 0..=levels { matcher.close() }
    }

    matcher.close()
    expect plans_made(matcher) == 1 + count * (1 + levels)
  }
}

test "items that differ in the values that a pattern reads aren't worked out afresh" {
  pattern = "/shop/item/price[before(status)='live'](sku=before(sku))"
  var matcher = RuleTable.new([Rule { pattern, outcome: 0 }]).matcher()
  _ = matcher.open("shop")
  for number in 0..10_000 {
    is_live = number % 2 == 0
    _ = matcher.open("item")
    for (name, text) in [("sku", "s{number}"), ("status", if is_live { "live" } else { "gone" })] {
      _ = matcher.open(name)
      matcher.text(text)
      matcher.close()
    }

    winner = matcher.open("price").winner
    expect winner?.captures.get("sku") == if is_live { "s{number}" } else { none }
    for _ in 0..2 { matcher.close() }

    // The shop, the first item and its children, and the first price that isn't live.
    expect plans_made(matcher) == if number == 0 { 5 } else { 6 }
  }
}

test "no node is worked out afresh when the same content is read again" (seed: u64) {
  var rng = random.new(seed)
  for round in 0..10 {
    var rules = if round % 2 == 0 { random_rules(edit rng) } else { crowded_rules(edit rng) }

    // Each reading is under a root of its own, so that its positions start again.
    root = Step { is_any_depth: false, name: "root", filters: [] }
    for edit rule in rules { rule.steps.insert(0, root) }
    events = random_events(edit rng)
    var matcher = table_for(rules).matcher()
    expect plans_to_read(edit matcher, events) > 0
    expect plans_to_read(edit matcher, events) == 0
  }
}

// Reads a root that has this content, and returns the number of nodes that were worked out afresh.
fn plans_to_read(edit matcher: Matcher<Int>, content: [Event]) -> Int {
  before = matcher.stack.planner.plans_made
  _ = matcher.open("root")
  for event in content {
    match event {
      :open(node) => _ = open_node(edit matcher, node)
      :text(piece) => matcher.text(piece)
      :close => matcher.close()
    }
  }

  matcher.close()
  matcher.stack.planner.plans_made - before
}

test "a cache that keeps starting again changes no answer" (seed: u64) {
  var rng = random.new(seed)
  for _ in 0..10 {
    rules = random_rules(edit rng)
    expect_agreement_of(table_for(rules).matcher_with(0), rules, random_events(edit rng))
  }
}

// The rows in the cache's first megabyte, which are all that these tests make, have cells for 512
// symbols. Later rows have 32. A name takes two symbols. These numbers lie on both sides of the
// 512th, and the last is in none of a wide table's rules.
const wide = 520
const near_the_edge = [0, 254, 255, 256, 257, 258, 508, 509, 510, 511, 512, 513, 514, 519, 520]

// Each node comes once after its neighbor below has been cached, and once more from the cache. Then
// a new matcher gets them in the other order.
fn expect_agreement_on_leaves(rules: [ModelRule], nodes: [Node]) {
  for order in [copy nodes, nodes.reversed()] {
    expect_agreement(rules, order.repeat(2).flat_map(node => [Event.open(node), :close].list()))
  }
}

test "a name beyond a row's cells gets its own rule, with or without attributes" {
  rules = List.filled_by(wide, n => any_depth_rule("{n}", [:attribute("x", "", "", false)]))
  nodes = near_the_edge.flat_map(
    n => [
      Node { name: "{n}", attributes: [("x", "")] },
      Node { name: "{n}", attributes: [] },
    ].list()
  )

  expect_agreement_on_leaves(rules, nodes)
}

test "a value, a prefix or a word beyond a row's cells gets its own rule" {
  operator = each("=", "^=", "~=")
  rules = List.filled_by(wide, n => {
    any_depth_rule(none, [:attribute("x", operator, n.zero_pad(3), false)])
  })

  nodes = near_the_edge.map(n => Node { name: "a", attributes: [("x", n.zero_pad(3))] })
  expect_agreement_on_leaves(rules, nodes)
}

test "a position beyond a row's cells gets its own rule" {
  rules = List.filled_by(wide, n => any_depth_rule(none, [:position(n + 1, n + 1)]))
  var matcher = table_for(rules).matcher()
  for _ in 0..2 {
    _ = matcher.open("parent")
    for n in 0..wide + 2 {
      expect matcher.open("a").winner?.rule == if n < wide { n } else { none }
      matcher.close()
    }

    matcher.close()
  }
}
