// A long attribute may cost time in proportion to its size, but only once. Each load here takes a
// fraction of a second, and would take minutes if that cost came again and again.

import pathrules { Matcher, Rule, RuleTable }
import tasks

const megabyte = 1 << 20

fn matcher_for(patterns: [Text]) -> Matcher<Int> {
  RuleTable.new(patterns.map(pattern => Rule { pattern, outcome: 0 })).matcher()
}

// Opens a node, and returns the size of its winner's captures.
fn open(edit matcher: Matcher<Int>, name: Str, attributes: [(Str, Str)]) -> Int {
  winner = matcher.open(name, attributes).winner else return 0
  var size = 0
  for _, value in winner.captures { size += value.size }
  size
}

fn children_of_a_long_value() -> Int {
  var matcher = matcher_for(["//*(style=@style)"])
  var size = open(edit matcher, "g", [("style", "x".repeat(4 * megabyte))])
  for _ in 0..500_000 {
    size += open(edit matcher, "path", [("style", "x")])
    matcher.close()
  }

  size
}

fn measure<E: Copy>(title: Str, expected: Int, load: concurrent fn() -> Int fails E) {
  start = Clock.monotonic()
  found = tasks.isolated(limits: tasks.Limits { cpu: :total(10s) }, load)
  if found != expected { panic("{title}: {found}, and not {expected}") }
  Console.print("{title}: {(Clock.monotonic() - start).ms()} ms")
}

fn main() {
  measure("children of a long value", 4 * megabyte + 500_000, () => children_of_a_long_value())
}
