// What a table means, in the plainest terms. This is only for claims, and calls none of the code
// that they judge.

import ./attribute { Attribute, Comparison, ValueTest, Subject }
import ./block_list { BlockList }
import ./pattern { Capture, Move, Positions }
import ./trail { Step }

// A rule whose pattern has been parsed. `mode_below` is none if it skips its node's descendants.
pub spec data PlainRule { moves: List<Move>, rank: Int, mode: Text, mode_below: Text? }

pub spec data PlainNode { name: Text, attributes: List<Attribute> }

// A node that has closed. It has no value if it had a child.
pub spec data Sibling { node: PlainNode, value: List<u8>? }

// An ancestry has one of these for each node on the way down from a root.
pub spec data Level { node: PlainNode, earlier_siblings: List<Sibling> }

// The position of the rule that the last node of an ancestry gets.
pub spec fn winner(rules: [PlainRule], ancestry: [Level]) -> Int? {
  decreases (ancestry.size, 0)

  if ancestry.is_empty() { return none }
  mode = try mode_below(rules, ancestry[..ancestry.size - 1])
  range_list(0, rules.size).find_where(rule => is_best(rules, rule, mode, ancestry))
}

// The mode of the children of the last node of an ancestry, or none if no rule applies to them.
pub spec fn mode_below(rules: [PlainRule], ancestry: [Level]) -> Text? {
  decreases (ancestry.size, 1)

  if ancestry.is_empty() { return "default" }
  rule = winner(rules, ancestry) else return mode_below(rules, ancestry[..ancestry.size - 1])
  (try rules.get(rule)).mode_below
}

// The highest rank wins, and then the earliest rule.
pub spec fn is_best(rules: [PlainRule], rule: Int, mode: Text, ancestry: [Level]) -> Bool {
  0 <= rule < rules.size and applies(rules[rule], mode, ancestry) and every other, rival in rules {
    if applies(rival, mode, ancestry) {
      rival.rank < rules[rule].rank or (rival.rank == rules[rule].rank and other >= rule)
    }
  }
}

pub spec fn applies(rule: PlainRule, mode: Text, ancestry: [Level]) -> Bool {
  rule.mode == mode and matches(rule.moves, ancestry)
}

// Whether some moves lead from the document to the last node of an ancestry.
pub spec fn matches(moves: [Move], ancestry: [Level]) -> Bool {
  decreases (moves.size, 0, ancestry.size)

  move = moves.last() else return ancestry.is_empty()
  before = moves[..moves.size - 1]
  level = ancestry.last() else return move is :any_depth and matches(before, ancestry)
  above = ancestry[..ancestry.size - 1]
  match move {
    :any_depth => matches(before, ancestry) or matches(moves, above)
    :child(name) => level.node.name == name and matches(before, above)
    :any_child => matches(before, above)
    :value(_) | :position(_) | :capture(_) | :gate(_) => {
      position = count_matches(before, above, level.earlier_siblings) + 1
      matches(before, ancestry) and passes(move, tested_by(move, level), position)
    }
  }
}

// How many of a node's first children some moves lead to.
pub spec fn count_matches(moves: [Move], ancestry: [Level], children: [Sibling]) -> Int {
  decreases (moves.size, 1, children.size)
  claim result >= 0

  node = children.last()?.node else return 0
  earlier_siblings = children[..children.size - 1]
  count_matches(moves, ancestry, earlier_siblings)
    + Int(matches(moves, ancestry + [Level { node, earlier_siblings }]))
}

pub spec data Captured { name: Text, value: List<u8> }

// What some moves capture, if they match. The nearest ancestors that fit are the ones that count.
pub spec fn captures(moves: [Move], ancestry: [Level]) -> [Captured] {
  decreases (moves.size, ancestry.size)

  move = moves.last() else return []
  level = ancestry.last() else return []
  before = moves[..moves.size - 1]
  above = ancestry[..ancestry.size - 1]
  match move {
    :any_depth => if matches(before, ancestry) {
      captures(before, ancestry)
    } else {
      captures(moves, above)
    }
    :child(_) | :any_child => captures(before, above)
    :value(_) | :position(_) | :gate(_) => captures(before, ancestry)
    :capture(capture) => {
      position = count_matches(before, above, level.earlier_siblings) + 1
      captures(before, ancestry) + captured_by(capture, level, position)
    }
  }
}

// A capture of a missing value is left out.
pub spec fn captured_by(capture: Capture, level: Level, position: Int) -> [Captured] {
  name = capture.name
  match capture.source {
    :value(subject) => if value_for(subject, level) is some(value) {
      [Captured { name, value }]
    } else {
      []
    }
    :node_name => [Captured { name, value: level.node.name }]
    :position => [Captured { name, value: signed_decimal(position) }]
  }
}

// Whether a Map has just these captures, in this order.
pub spec fn has_entries(map: Map<Text, Text>, all: [Captured]) -> Bool {
  map.size == all.size and every at, entry in map.entry_list() {
    entry.key == all[at].name and entry.value == all[at].value
  }
}

pub spec fn value_for(subject: Subject, level: Level) -> [u8]? {
  match subject {
    :attribute(name) => value_of(level.node.attributes, name)
    :before(name) => value_before(level.earlier_siblings, name)
  }
}

// Only the nearest sibling with the name counts, even if it has no value.
pub spec fn value_before(siblings: [Sibling], name: [u8]) -> [u8]? {
  last = try siblings.last()
  if last.node.name == name {
    last.value
  } else {
    value_before(siblings[..siblings.size - 1], name)
  }
}

// If a name is given twice, the first one counts.
pub spec fn value_of(attributes: [Attribute], name: [u8]) -> Str? {
  at = try attributes.find_where(attribute => attribute.0 == name)
  attributes[at].1
}

pub spec fn starts_with(text: [u8], prefix: [u8]) -> Bool {
  prefix.size <= text.size and every at in 0..prefix.size { text[at] == prefix[at] }
}

pub spec fn value_passes(test: ValueTest, value: [u8]?) -> Bool {
  test.is_negated != holds(test.comparison, value)
}

spec fn holds(comparison: Comparison, value: [u8]?) -> Bool {
  text = value else return comparison is :avoids(blocked) and blocked.exclusion != :differs
  match comparison {
    :exists | :present => true
    :equals(other) => text == other
    :differs(other) => text != other
    :starts_with(prefix) => starts_with(text, prefix)
    :has_word(word) => text.word_list().has(word)
    :avoids(blocked) => not blocks(blocked, text)
  }
}

pub spec fn blocks(blocked: BlockList, text: [u8]) -> Bool {
  match blocked.exclusion {
    :differs | :not_equal => any other in blocked.operands { text == other }
    :not_prefix => any prefix in blocked.operands { starts_with(text, prefix) }
    :not_word => any word in blocked.operands { text.word_list().has(word) }
  }
}

// The value that a move tests, if it tests one.
pub spec fn tested_by(move: Move, level: Level) -> [u8]? {
  :value(test) = move else return none
  value_for(test.subject, level)
}

// Whether a node with this value and position gets past a move's test, if it has one.
pub spec fn passes(move: Move, value: [u8]?, position: Int) -> Bool {
  match move {
    :value(test) => value_passes(test, value)
    :position(range) => range.first <= position <= (range.last else position)
    :any_depth | :child(_) | :any_child | :capture(_) | :gate(_) => true
  }
}

// The pattern that a location's steps stand for.
pub spec fn moves_of(steps: [Step]) -> [Move] {
  step = steps.last() else return []
  only = Positions { first: step.position, last: step.position }
  moves_of(steps[..steps.size - 1]) + [move_down(step)] + [:position(only)]
}

pub spec fn move_down(step: Step) -> Move {
  if step.name is some(name) { :child(name) } else { :any_child }
}

// Whether there's a step for each node of an ancestry, with its position and its own name or none.
pub spec fn are_steps_to(steps: [Step], ancestry: [Level]) -> Bool {
  steps.size == ancestry.size and every at in 0..steps.size { is_step_to(steps[at], ancestry[at]) }
}

pub spec fn is_step_to(step: Step, level: Level) -> Bool {
  (step.name is none or step.name == level.node.name)
    and step.position == counted_by(step, level.earlier_siblings) + 1
}

// No step has a control character, and any other name that's in the table is given.
pub spec fn have_right_names(steps: [Step], ancestry: [Level], table_names: [Text]) -> Bool {
  steps.size == ancestry.size and every at, step in steps {
    name = ancestry[at].node.name
    if has_control(name) {
      step.name is none
    } else {
      step.name == name or not table_names.has(name)
    }
  }
}

pub spec fn has_control(name: [u8]) -> Bool {
  any byte in name { byte < 32 or byte == 127 }
}

pub spec fn counted_by(step: Step, siblings: [Sibling]) -> Int {
  name = step.name else return siblings.size
  occurrences(names_of(siblings), name)
}

pub spec fn names_of(siblings: [Sibling]) -> [Text] { siblings.map(sibling => sibling.node.name) }

pub spec fn occurrences(names: [Text], name: [u8]) -> Int { names.count(other => other == name) }

// A place in a document, with all that a pattern could ask about. The text is what has arrived
// since a node last opened or closed.
pub spec data Walk {
  ancestry: List<Level> = [],
  closed_children: List<Sibling> = [],
  text: List<u8> = [],
}

pub spec fn Walk.open(self, node: PlainNode) -> Walk {
  Walk { ancestry: @ancestry + [Level { node, earlier_siblings: @closed_children }] }
}

pub spec fn Walk.add_text(self, piece: [u8]) -> Walk { Walk { ..self, text: @text + piece } }

// With nothing open, it stays where it is.
pub spec fn Walk.close(self) -> Walk {
  level = @ancestry.last() else return self
  value: [u8]? = if @closed_children.is_empty() { @text } else { none }
  Walk {
    ancestry: @ancestry[..@ancestry.size - 1],
    closed_children: level.earlier_siblings + [Sibling { node: level.node, value }],
  }
}
