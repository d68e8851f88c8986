// Times loads that are unlike the catalog, and that tuning for it could slow down.
//
//   stet build bench/unusual.stet -o tmp/unusual && tmp/unusual

import pathrules { Matcher, RuleTable }
import random
import ./catalog { Reader }
import ./loads { rules_for }

type Tally { matcher: Matcher<Int>, nodes: Int = 0, sum: Int = 0 }

Tally is Reader {
  fn open(edit self, name: Str, attributes: [(Str, Str)]) -> Bool {
    @nodes += 1
    decision = @matcher.open(name, attributes)
    if decision.winner is some(winner) { @sum += winner.rule + winner.captures.size }
    decision.descend
  }

  fn close(edit self) {
    @matcher.close() catch _ { panic("closed too much") }
  }
}

fn table_of(patterns: [Text]) -> RuleTable<Int> { RuleTable.new(rules_for(patterns)) }

fn time_each_node(title: Str, rules: RuleTable<Int>, documents: Int, stream: fn(edit Tally)) {
  start = Clock.monotonic()
  var nodes = 0, sum = 0
  for _ in 0..documents {
    var tally = Tally { matcher: rules.matcher() }
    stream(edit tally)
    nodes += tally.nodes
    sum += tally.sum
  }

  elapsed = Clock.monotonic() - start
  Console.print("{title}: {elapsed.micros() * 1000 / nodes} ns a node (sum {sum})")
}

// A random walk through a tree whose nodes have one of some names, and one of some attributes.
fn wander(edit tally: Tally, names: [Text], keys: [Text]) {
  var rng = random.new(1)
  for _ in 0..500_000 {
    while tally.matcher.depth() > 12 + rng.below(8) { tally.close() }
    _ = tally.open(names[rng.below(names.size)], [(keys[rng.below(keys.size)][..], "1")])
  }
}

fn main() {
  time_each_node(
    "documents of 3 nodes",
    table_of(["/a(id=@id)/b", "//c"]),
    300_000,
    (edit tally) => {
      for name in ["a", "b", "c"] { _ = tally.open(name, [("id", "1")]) }
    },
  )

  time_each_node(
    "documents of one product",
    RuleTable.new(catalog.rules()),
    10_000,
    (edit tally) => { catalog.stream(edit tally, 1) },
  )

  names = List.filled_by(40, n => "n{n}")
  pairs = table_of(List.filled_by(40, n => "//{names[n]}//{names[(n + 1) % 40]}"))
  time_each_node(
    "ancestries that never repeat",
    pairs,
    1,
    (edit tally) => wander(edit tally, names, ["x"]),
  )

  tests = table_of(List.filled_by(40, n => "//*[not(@{names[n]})][@{names[(n + 1) % 40]}]"))
  time_each_node(
    "40 tests of each node",
    tests,
    1,
    (edit tally) => wander(edit tally, ["a"], names),
  )

  long = names.map(name => "http://example.com/schemas/{name}/catalog#element")
  quoted = table_of(long.map(name => "//'{name}'[@'{name}']"))
  time_each_node("long names", quoted, 1, (edit tally) => wander(edit tally, long, long))

  start = Clock.monotonic()
  _ = table_of(List.filled_by(200_000, n => "/shop//item[@id='{n}']/n{n}[@a^='x'](v=@v)"))
  Console.print("a table of 200,000 rules: {(Clock.monotonic() - start).ms()} ms")
}
