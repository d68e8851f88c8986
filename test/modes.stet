// Builds tables that have 100,000 modes. Each takes well under a second, and the limit on CPU time
// is only there to catch a search that goes through all the rules again for each mode.

import pathrules { Rule, RuleTable, default_mode }
import tasks

const last = 99_999

// Each rule switches to the mode of the rule before it, and the last is in the default mode.
fn chain_of_modes() -> List<Rule<Int>> {
  List.filled_by(last + 1, n => Rule {
    pattern: "//a",
    outcome: n,
    mode: if n == last { default_mode } else { "m{n}" },
    descendants: if n == 0 { :same_mode } else { :mode("m{n - 1}") },
  })
}

fn check_a_whole_chain() {
  var matcher = RuleTable.new(chain_of_modes()).matcher()
  for rule in [99_999, 99_998] {
    if matcher.open("a").winner?.rule != rule { panic("rule {rule} didn't win") }
  }
}

fn check_a_chain_without_its_last_switch() {
  var rules = chain_of_modes()
  rules[1].descendants = :same_mode
  _ = RuleTable.new(rules) catch :unreachable_mode(0, "m0") { return }
  panic("a table was accepted though its last mode isn't reached")
}

fn main() {
  tasks.isolated(limits: tasks.Limits { cpu: :total(5s) }, () => {
    check_a_whole_chain()
    check_a_chain_without_its_last_switch()
  })
}
