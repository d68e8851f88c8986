// The slow, plain meaning of a table: test every pattern against a node's full ancestry. It shares
// no code with the package, and has its own form of pattern, which it writes out as text.

pub type Filter = attribute(name: Text, operator: Text, operand: Text, is_negated: Bool)
pub data Step { is_any_depth: Bool, name: Text?, filters: List<Filter> }
pub data ModelRule { steps: List<Step>, rank: Int }
pub data Node { name: Text, attributes: List<(Text, Text)> }

pub fn pattern_text(steps: [Step]) -> Text {
  var text = ""
  for step in steps {
    text.add(if step.is_any_depth { "//" } else { "/" })
    text.add(step.name else "*")
    for filter in step.filters { text.add("[{filter_text(filter)}]") }
  }

  text
}

fn filter_text(filter: Filter) -> Text {
  match filter {
    :attribute(name, operator, operand, is_negated) => {
      test = if operator == "" { "@{name}" } else { "@{name}{operator}'{operand}'" }
      if is_negated { "not({test})" } else { test }
    }
  }
}

fn Node.attribute(self, name: Str) -> Text? {
  (try @attributes.first_where(pair => pair.0 == name)).1
}

fn compares(value: Text?, operator: Str, operand: Str) -> Bool {
  text = value else return false
  match operator {
    "" => true
    "=" => text == operand
    "!=" => text != operand
    "^=" => text.first_bytes(operand.size) == operand
    "~=" => " {text} ".contains(" {operand} ")
    else => panic("unknown operator")
  }
}

fn fits(step: Step, node: Node) -> Bool {
  if step.name is some(name) and name != node.name { return false }
  step.filters.all(filter => match filter {
    :attribute(name, operator, operand, is_negated) => {
      compares(node.attribute(name), operator, operand) != is_negated
    }
  })
}

// Whether the steps lead from the document to the last node of `ancestry`, which starts at a root.
fn matches(steps: [Step], ancestry: [Node]) -> Bool {
  step = steps.last() else return ancestry.is_empty()
  node = ancestry.last() else return false
  if not fits(step, node) { return false }

  highest = if step.is_any_depth { 0 } else { ancestry.size - 1 }
  for depth in reverse highest..ancestry.size {
    if matches(steps[..steps.size - 1], ancestry[..depth]) { return true }
  }

  false
}

// Returns the position of the rule that the last node of `ancestry` gets.
pub fn winner(rules: [ModelRule], ancestry: [Node]) -> Int? {
  var best: Int? = none
  for index, rule in rules {
    if best is some(earlier) and rules[earlier].rank >= rule.rank { continue }
    if matches(rule.steps, ancestry) { best = index }
  }

  best
}

// Whether a rule has steps left over that could go on below the last node of `ancestry`.
pub fn could_match_below(rules: [ModelRule], ancestry: [Node]) -> Bool {
  for rule in rules {
    for done, next in rule.steps {
      highest = if next.is_any_depth { 0 } else { ancestry.size }
      for depth in highest..=ancestry.size {
        if matches(rule.steps[..done], ancestry[..depth]) { return true }
      }
    }
  }

  false
}
