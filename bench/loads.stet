// What the loads here and in test/large.stet have in common.

import pathrules { Matcher, Rule, RuleTable }
import tasks { Limits }

pub const megabyte = 1 << 20

pub fn rule(pattern: Str, rank: Int = 0) -> Rule<Int> { Rule { pattern, outcome: 0, rank } }

pub fn rules_for(patterns: [Text]) -> List<Rule<Int>> { patterns.map(pattern => rule(pattern)) }

pub fn matcher_for(take rules: List<Rule<Int>>) -> Matcher<Int> { RuleTable.new(rules).matcher() }

// Opens and closes a node that has only this text.
pub fn field(edit matcher: Matcher<Int>, name: Str, text: Str) {
  _ = matcher.open(name)
  matcher.text(text)
  matcher.close()
}

// Runs a load within its limits, and prints how long it took. If the program has an argument, only
// the loads with that in their title are run.
pub fn measure<E: Copy>(title: Str, limits: Limits, load: concurrent fn() fails E) {
  if Env.args().first() is some(part) and not title.bytes.contains(part) { return }

  start = Clock.monotonic()
  tasks.isolated(limits: limits, load)
  Console.print("{title}: {(Clock.monotonic() - start).ms()} ms")
}

// Measures a load that counts something, and checks its count.
pub fn measure_count<E: Copy>(
  title: Str,
  limits: Limits,
  expected: Int,
  load: concurrent fn() -> Int fails E,
) {
  measure(title, limits, () => {
    found = load()
    if found != expected { panic("{title}: {found}, and not {expected}") }
  })
}
