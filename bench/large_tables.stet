// An import's time should grow with the table plus the document. Each load here takes a few seconds
// at most, and would take minutes if it grew with their product. Every node's answer is checked.
//
//   stet build bench/large_tables.stet -o tmp/large_tables && tmp/large_tables [PART OF A TITLE]

import pathrules { Matcher, Rule, RuleTable }
import tasks

fn rule(pattern: Str, rank: Int = 0) -> Rule<Int> { Rule { pattern, outcome: 0, rank } }

fn matcher_for(take rules: List<Rule<Int>>) -> Matcher<Int> { RuleTable.new(rules).matcher() }

// Opens a node that has to get this rule, and returns whether to descend.
fn open(edit matcher: Matcher<Int>, name: Str, attributes: [(Str, Str)], expected: Int?) -> Bool {
  decision = matcher.open(name, attributes)
  found = decision.winner?.rule
  if found != expected {
    panic("a {name} got rule {found else -1}, and not {expected else -1}")
  }

  decision.descend
}

// The rules are the locations of every tenth item's price.
fn logged_locations() {
  var matcher =
    matcher_for(List.filled_by(300_000, n => rule("/shop[1]/item[{10 * (n + 1)}]/price[1]")))
  if not open(edit matcher, "shop", [], none) { panic("the shop is skipped") }
  for number in 1..=3_000_000 {
    is_logged = number % 10 == 0
    if open(edit matcher, "item", [], none) != is_logged { panic("item {number} is wrong") }
    if open(edit matcher, "price", [], if is_logged { number / 10 - 1 } else { none }) {
      panic("a price isn't skipped")
    }

    for _ in 0..2 { matcher.close() }
  }
}

fn measure<E: Copy>(title: Str, load: concurrent fn() fails E) {
  if Env.args().first() is some(part) and not title.bytes.contains(part) { return }

  start = Clock.monotonic()
  tasks.isolated(limits: tasks.Limits { cpu: :total(20s) }, load)
  Console.print("{title}: {(Clock.monotonic() - start).ms()} ms")
}

fn main() { measure("logged locations", () => logged_locations()) }
