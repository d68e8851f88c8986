// The slow, plain meaning of a table: test every pattern against a node's full ancestry. It shares
// no code with the package, and has its own form of pattern, which it writes out as text.

pub data Step { is_any_depth: Bool, name: Text? }
pub data ModelRule { steps: List<Step>, rank: Int }
pub data Node { name: Text }

pub fn pattern_text(steps: [Step]) -> Text {
  steps.map(step => "{if step.is_any_depth { "//" } else { "/" }}{step.name else "*"}").join("")
}

// Whether the steps lead from the document to the last node of `ancestry`, which starts at a root.
fn matches(steps: [Step], ancestry: [Node]) -> Bool {
  step = steps.last() else return ancestry.is_empty()
  node = ancestry.last() else return false
  if step.name is some(name) and name != node.name { return false }

  highest = if step.is_any_depth { 0 } else { ancestry.size - 1 }
  for depth in reverse highest..ancestry.size {
    if matches(steps[..steps.size - 1], ancestry[..depth]) { return true }
  }

  false
}

// Returns the position of the rule that the last node of `ancestry` gets.
pub fn winner(rules: [ModelRule], ancestry: [Node]) -> Int? {
  var best: Int? = none
  for index, rule in rules {
    if best is some(earlier) and rules[earlier].rank >= rule.rank { continue }
    if matches(rule.steps, ancestry) { best = index }
  }

  best
}

// Whether a rule has steps left over that could go on below the last node of `ancestry`.
pub fn could_match_below(rules: [ModelRule], ancestry: [Node]) -> Bool {
  for rule in rules {
    for done, next in rule.steps {
      highest = if next.is_any_depth { 0 } else { ancestry.size }
      for depth in highest..=ancestry.size {
        if matches(rule.steps[..done], ancestry[..depth]) { return true }
      }
    }
  }

  false
}
