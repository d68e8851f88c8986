// The slow, plain meaning of a table: test every pattern against a node's full ancestry. It shares
// no code with the package, and has its own form of pattern, which it writes out as text.

pub type Filter =
  | attribute(name: Text, operator: Text, operand: Text, is_negated: Bool)
  | before(name: Text, operator: Text, operand: Text, is_negated: Bool)
  | position(first: Int, last: Int?)
  | capture(name: Text, source: Text)

pub data Step { is_any_depth: Bool, name: Text?, filters: List<Filter> }
pub data ModelRule { steps: List<Step>, rank: Int, mode: Text, switches_to: Text? }
pub data Node { name: Text, attributes: List<(Text, Text)> }

// A mode that no rule is in, which is what skipping amounts to.
pub const no_mode = "nothing"

// A node that has closed. It has no value if it had a child.
pub data Sibling { node: Node, value: Text? }

// An ancestry has one of these for each node on the way down from a root.
pub data Level { node: Node, earlier_siblings: List<Sibling> }

pub fn pattern_text(steps: [Step]) -> Text {
  var text = ""
  for step in steps {
    text.add(if step.is_any_depth { "//" } else { "/" })
    text.add(step.name else "*")
    for filter in step.filters { text.add(filter_text(filter)) }
  }

  text
}

fn filter_text(filter: Filter) -> Text {
  match filter {
    :attribute(name, operator, operand, is_negated)
        | :before(name, operator, operand, is_negated) => {
      subject = if filter is :before(_, _, _, _) { "before({name})" } else { "@{name}" }
      test = if operator == "" { subject } else { "{subject}{operator}'{operand}'" }
      if is_negated { "[not({test})]" } else { "[{test}]" }
    }
    :position(first, none) => "[{first}..]"
    :position(first, some(last)) => if first == last { "[{first}]" } else { "[{first}..{last}]" }
    :capture(name, source) => "({name}={source})"
  }
}

fn Node.attribute(self, name: Str) -> Text? {
  (try @attributes.first_where(pair => pair.0 == name)).1
}

fn value_before(earlier: [Sibling], name: Str) -> Text? {
  (try earlier.last_where(sibling => sibling.node.name == name)).value
}

// The name that a filter has in a `before`.
pub fn name_before(filter: Filter) -> Text? {
  match filter {
    :before(name, _, _, _) => name
    :capture(_, source) => (try source.strip_prefix("before(")).trim_suffix(")")
    :attribute(_, _, _, _) | :position(_, _) => none
  }
}

fn compares(value: Text?, operator: Str, operand: Str) -> Bool {
  text = value else return false
  match operator {
    "" => true
    "=" => text == operand
    "!=" => text != operand
    "^=" => text.first_bytes(operand.size) == operand
    "~=" => " {text} ".contains(" {operand} ")
    else => panic("unknown operator")
  }
}

pub type Captures = List<(Text, Text)>

// Returns what a step captures, if the node fits it. As in XPath, each filter narrows the list of
// siblings that the one before it left.
fn fit(step: Step, level: Level) -> Captures? {
  if step.name is some(name) and name != level.node.name { return none }

  var found: Captures = []

  // These are positions among the earlier siblings.
  earlier = level.earlier_siblings
  var siblings = List
    .filled_by(earlier.size, at => at)
    .filter(at => step.name is none or step.name == earlier[at].node.name)
  for filter in step.filters {
    if not passes(filter, level.node, earlier, siblings.size + 1) { return none }
    if filter is :capture(name, source) {
      value: Text? = match source {
        "name()" => level.node.name
        "position()" => "{siblings.size + 1}"
        else => match name_before(filter) {
          some(key) => value_before(earlier, key)
          none => level.node.attribute(source.trim_prefix("@"))
        }
      }

      if value is some(text) { found.push((name, text)) }
    }

    var kept = List<Int>()
    for index, at in siblings {
      if passes(filter, earlier[at].node, earlier[..at], index + 1) { kept.push(at) }
    }

    siblings = kept
  }

  found
}

fn passes(filter: Filter, node: Node, earlier: [Sibling], position: Int) -> Bool {
  match filter {
    :attribute(name, operator, operand, is_negated) => {
      compares(node.attribute(name), operator, operand) != is_negated
    }
    :before(name, operator, operand, is_negated) => {
      compares(value_before(earlier, name), operator, operand) != is_negated
    }
    :position(first, last) => first <= position <= (last else position)
    :capture(_, _) => true
  }
}

// Returns what the steps capture, if they lead from the document to the last node of `ancestry`.
// It works upward from that node, and tries nearer ancestors first.
pub fn captures(steps: [Step], ancestry: [Level]) -> Captures? {
  step = steps.last() else return if ancestry.is_empty() { [] } else { none }
  own = try fit(step, try ancestry.last())
  highest = if step.is_any_depth { 0 } else { ancestry.size - 1 }
  for depth in reverse highest..ancestry.size {
    if captures(steps[..steps.size - 1], ancestry[..depth]) is some(above) { return above + own }
  }

  none
}

fn matches(steps: [Step], ancestry: [Level]) -> Bool { captures(steps, ancestry) is not none }

// The mode of the children of the last node of `ancestry`.
fn mode_below(rules: [ModelRule], ancestry: [Level]) -> Text {
  var mode = "default"
  for depth in 1..=ancestry.size {
    index = best_in_mode(rules, mode, ancestry[..depth]) else continue
    if rules[index].switches_to is some(next) { mode = next }
  }

  mode
}

// Returns the position of the rule that the last node of `ancestry` gets.
pub fn winner(rules: [ModelRule], ancestry: [Level]) -> Int? {
  if ancestry.is_empty() { return none }
  best_in_mode(rules, mode_below(rules, ancestry[..ancestry.size - 1]), ancestry)
}

fn best_in_mode(rules: [ModelRule], mode: Str, ancestry: [Level]) -> Int? {
  var best: Int? = none
  for index, rule in rules {
    if rule.mode != mode { continue }
    if best is some(earlier) and rules[earlier].rank >= rule.rank { continue }
    if matches(rule.steps, ancestry) { best = index }
  }

  best
}

// Whether a rule of the right mode has steps left that could go on below the last node.
pub fn could_match_below(rules: [ModelRule], ancestry: [Level]) -> Bool {
  mode = mode_below(rules, ancestry)
  for rule in rules {
    if rule.mode != mode { continue }
    for at in 0..rule.steps.size {
      if is_tried_below(rule.steps, at, ancestry) { return true }
    }
  }

  false
}

// Whether a pattern's earlier steps let one be tried on the children of the last node.
fn is_tried_below(steps: [Step], at: Int, ancestry: [Level]) -> Bool {
  highest = if steps[at].is_any_depth { 0 } else { ancestry.size }
  for depth in highest..=ancestry.size {
    if matches(steps[..at], ancestry[..depth]) { return true }
  }

  false
}

// Whether a step of a rule in any mode could read the last node's value, from a later sibling.
pub fn could_be_read(rules: [ModelRule], ancestry: [Level]) -> Bool {
  level = ancestry.last() else return false
  above = ancestry[..ancestry.size - 1]
  for rule in rules {
    for at, step in rule.steps {
      if step.filters.any(filter => name_before(filter) == level.node.name)
          and is_tried_below(rule.steps, at, above) {
        return could_match_below(rules, above)
      }
    }
  }

  false
}

// The default mode is reached, and so is any that a rule in a reached mode switches to.
pub fn reached_modes(rules: [ModelRule]) -> List<Text> {
  var reached: List<Text> = ["default"]

  // No way to a mode needs more switches than there are rules.
  for _ in rules {
    for rule in rules {
      next = rule.switches_to else continue
      if reached.has(rule.mode) and next != no_mode { reached.push_unique(next) }
    }
  }

  reached
}

// Returns the position of the first rule whose mode isn't reached.
pub fn first_unreached(rules: [ModelRule]) -> Int? {
  reached = reached_modes(rules)
  rules.find_where(rule => not reached.has(rule.mode))
}

// The location of the last node. `spellings` has the names that a pattern has to quote.
pub fn location(rules: [ModelRule], ancestry: [Level], spellings: Map<Text, Text>) -> Text? {
  if ancestry.is_empty() { return none }

  var text = ""
  for level in ancestry {
    name = level.node.name
    names = level.earlier_siblings.map(sibling => sibling.node.name) + [name]
    text.add(
      if counted_names(rules, names).has(name) {
        "/{spellings.get(name) else name}[{names.count(other => other == name)}]"
      } else {
        "/*[{names.size}]"
      }
    )
  }

  text
}

// Which of the names of a node's children a location can have, as README.md and NOTES.md say.
fn counted_names(rules: [ModelRule], names: [Text]) -> List<Text> {
  var mentioned = List<Text>(), others = List<Text>()
  for name in names {
    if name.bytes.any(byte => byte is 0..=31 | 127) { continue }
    if rules.any(rule => rule.steps.any(step => mentions(step, name))) {
      mentioned.push(name)
    } else if (others + [name]).sum(other => other.size + 64) <= 131_072 {
      others.push_unique(name)
    }
  }

  mentioned + others
}

fn mentions(step: Step, name: Str) -> Bool {
  step.name == name or step.filters.any(filter => name_before(filter) == name)
}

// Follows a document's events, and forgets nothing that a pattern could ask about.
pub data Walk {
  ancestry: List<Level> = [],
  closed_children: List<Sibling> = [],

  // That of each open node.
  texts: List<Text> = [],
}

pub fn Walk.open(edit self, node: Node) {
  @ancestry.push(Level { node, earlier_siblings: replace(edit @closed_children, []) })
  @texts.push("")
}

pub fn Walk.add_text(edit self, piece: Str) {
  if not @texts.is_empty() { @texts[@texts.size - 1].add(piece) }
}

pub fn Walk.close(edit self) {
  level = @ancestry.pop() else panic("no node is open")
  text = @texts.pop()
  value = if @closed_children.is_empty() { text } else { none }
  @closed_children = level.earlier_siblings + [Sibling { node: level.node, value }]
}
