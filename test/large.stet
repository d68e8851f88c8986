// Streams large documents through the built package, each under a memory limit that's far below
// its size, and prints how long each took.

import pathrules { Matcher, Rule, RuleTable }
import random
import tasks

const megabyte = 1 << 20

fn rule(pattern: Str) -> Rule<Int> { Rule { pattern, outcome: 0 } }

// Opens and closes a node that has no children, and returns 1 if it matched.
fn leaf(edit matcher: Matcher<Int>, name: Str, attributes: [(Str, Str)] = []) -> Int {
  is_match = matcher.open(name, attributes).winner is not none
  matcher.close()
  Int(is_match)
}

// Each item has five nodes, and one of them has a name that no other node has.
fn catalog(take rules: List<Rule<Int>>, items: Int) -> Int {
  var matcher = RuleTable.new(rules).matcher(), matches = 0, id = ""
  _ = matcher.open("shop")
  for number in 0..items {
    id.clear()
    id.add_int(number)
    matches += Int(matcher.open("item", [("id", id)]).winner is not none)
    for name in ["title", "price", "price", id[..]] { matches += leaf(edit matcher, name) }
    matcher.close()
  }

  matches
}

fn chain(take rules: List<Rule<Int>>, depth: Int) -> Int {
  var matcher = RuleTable.new(rules).matcher(), matches = 0
  for _ in 0..depth {
    matches += Int(matcher.open("a", [("id", "x")]).winner is not none)
  }

  for _ in 0..depth { matcher.close() }
  matches
}

// Each chain of 16 nodes has its own mixture of 40 names, and only its last node matches.
fn mixtures(chains: Int) -> Int {
  rules = List.filled_by(40, n => rule("//{n}//end"))
  var matcher = RuleTable.new(rules).matcher(), matches = 0, rng = random.new(1)
  for _ in 0..chains {
    for _ in 0..15 {
      matches += Int(matcher.open("{rng.below(40)}").winner is not none)
    }

    matches += leaf(edit matcher, "end")
    for _ in 0..15 { matcher.close() }
  }

  matches
}

fn measure<E: Copy>(
  title: Str,
  memory: Int,
  expected: Int,
  count_matches: concurrent fn() -> Int fails E,
) {
  start = Clock.monotonic()
  matches = tasks.isolated(limits: tasks.Limits { memory }, count_matches)
  if matches != expected { panic("{title}: {matches} matches, and not {expected}") }
  Console.print("{title}: {(Clock.monotonic() - start).ms()} ms")
}

fn main() {
  measure(
    "10 million nodes",
    megabyte,
    2_000_000,
    () => catalog([rule("/shop/item/title")], 2_000_000),
  )

  measure("10 million nodes, with positions and captures", megabyte, 4_000_000, () => {
    catalog(
      [
        rule("//item(id=@id)//price[2]"),
        rule("//item/*[4](tag=name())"),
        rule("/shop/item(n=position())/title[2]"),
      ],
      2_000_000,
    )
  })

  measure("10 million nodes, with 10,000 rules for names", 32 * megabyte, 10_000, () => {
    catalog(List.filled_by(10_000, n => rule("//item/{n}")), 2_000_000)
  })

  measure("10 million nodes, with 10,000 rules for ids", 32 * megabyte, 10_000, () => {
    catalog(List.filled_by(10_000, n => rule("//item[@id='{n}']/title")), 2_000_000)
  })

  measure(
    "2 million nodes whose ancestries don't repeat",
    8 * megabyte,
    125_000,
    () => mixtures(125_000),
  )

  measure("1 million levels", 1024 * megabyte, 999_998, () => {
    chain([rule("//a(id=@id)//a[1]//a")], 1_000_000)
  })
}
