// Draws random tables, in the model's form, and random documents.

import random { Rng }
import ./model { Filter, ModelRule, Node, Step }

// There are few names, so that patterns often match and overlap. Only a `before` mentions
// the fourth, and no pattern mentions the last.
pub const names: List<Text> = ["a", "b", "c", "key", "other"]
pub const modes: List<Text> = ["default", "m", "n"]
const attribute_names: List<Text> = ["x", "y"]
pub const values: List<Text> = ["", "1", "12", "2 1", "1 12 2 1", "12 is longer than 16 bytes"]
pub const words: List<Text> = ["1", "2", "12"]
pub const sources: List<Text> = ["@x", "@y", "name()", "position()", "before(a)", "before(key)"]
pub const operators: List<Text> = ["", "=", "=", "!=", "^=", "~="]

pub fn pick(edit rng: Rng, choices: [Text]) -> Text { choices[rng.below(choices.size)] }

fn random_filter(edit rng: Rng) -> Filter {
  if rng.chance(0.4) {
    first = rng.between(1, 3)
    return :position(first, if rng.chance(0.3) { none } else { first + rng.below(3) })
  }

  operator = pick(edit rng, operators)
  operand = pick(edit rng, if operator == "~=" { words } else { values })
  is_negated = rng.chance(0.3)
  if rng.chance(0.4) {
    :before(pick(edit rng, ["a", "key"]), operator, operand, is_negated)
  } else {
    :attribute(pick(edit rng, attribute_names), operator, operand, is_negated)
  }
}

pub fn random_exclusion(edit rng: Rng) -> Filter {
  operator = pick(edit rng, ["=", "!=", "^=", "~="])
  operand = pick(edit rng, if operator == "~=" { words } else { values[1..] })
  if rng.chance(0.3) {
    :before("a", operator, operand, operator != "!=")
  } else {
    :attribute(pick(edit rng, ["x", "x", "y"]), operator, operand, operator != "!=")
  }
}

// The step's number keeps the names of a pattern's captures apart.
pub fn random_step(edit rng: Rng, number: Int) -> Step {
  filter_count = if rng.chance(0.6) { 0 } else { rng.between(1, 3) }
  var filters = List.filled_by(filter_count, _ => random_filter(edit rng))
  for letter in ["p", "q"] {
    if rng.chance(0.6) { continue }
    filters.insert(
      rng.below(filters.size + 1),
      :capture("{letter}{number}", pick(edit rng, sources)),
    )
  }

  name: Text? = if rng.chance(0.3) { none } else { pick(edit rng, names[..3]) }
  Step { is_any_depth: rng.chance(0.5), name, filters }
}

pub fn random_steps(edit rng: Rng, start: [Step]) -> List<Step> {
  var steps = copy start
  for _ in 0..rng.between(1, 4 - start.size) { steps.push(random_step(edit rng, steps.size)) }
  steps
}

// Adds rules that switch to the modes that aren't reached, so that every drawn table can be used.
pub fn with_modes_reached(edit rng: Rng, take rules: List<ModelRule>) -> List<ModelRule> {
  while model.first_unreached(rules) is some(index) {
    entrance = ModelRule {
      steps: random_steps(edit rng, []),
      rank: rng.between(-1, 1),
      mode: pick(edit rng, model.reached_modes(rules)),
      switches_to: rules[index].mode,
    }

    rules.insert(rng.below(rules.size + 1), entrance)
  }

  rules
}

pub fn random_rules(edit rng: Rng) -> List<ModelRule> {
  mode_count = rng.between(1, 3)
  rule_modes = List.filled_by(rng.between(1, 8), _ => pick(edit rng, modes[..mode_count]))
  targets = rule_modes + [model.no_mode]

  // Patterns often begin alike, so that they share states.
  stem = List.filled_by(3, number => random_step(edit rng, number))
  rules = rule_modes.map(mode => ModelRule {
    steps: random_steps(edit rng, stem[..rng.below(stem.size)]),
    rank: rng.between(-1, 1),
    mode,
    switches_to: if rng.chance(0.5) { none } else { pick(edit rng, targets) },
  })

  with_modes_reached(edit rng, rules)
}

// Every pattern starts with `//*` and a test, most often the same kind of test of one value.
pub fn crowded_rules(edit rng: Rng) -> List<ModelRule> {
  is_of_a_sibling = rng.chance(0.4)
  operator = pick(edit rng, operators)
  rules = List.filled_by(rng.between(2, 12), _ => {
    operand = pick(edit rng, if operator == "~=" { words } else { values })
    filter: Filter = if rng.chance(0.3) {
      random_filter(edit rng)
    } else if is_of_a_sibling {
      :before("a", operator, operand, rng.chance(0.1))
    } else {
      :attribute("x", operator, operand, rng.chance(0.1))
    }

    var steps: List<Step> = [Step { is_any_depth: true, name: none, filters: [filter] }]
    if rng.chance(0.3) { steps[0].filters.push(random_filter(edit rng)) }
    if rng.chance(0.2) { steps.push(random_step(edit rng, 1)) }
    ModelRule {
      steps,
      rank: rng.between(-1, 1),
      mode: pick(edit rng, modes[..2]),
      switches_to: none,
    }
  })

  with_modes_reached(edit rng, rules)
}

// Each rule is in one of five modes, and may switch to any that has rules, or to the default.
pub fn rules_in_any_modes(edit rng: Rng) -> List<ModelRule> {
  rule_modes = List.filled_by(rng.below(10), _ => pick(edit rng, modes + ["Default", ""]))
  targets = rule_modes + ["default", model.no_mode]
  rule_modes.map(mode => ModelRule {
    steps: random_steps(edit rng, []),
    rank: rng.between(-1, 1),
    mode,
    switches_to: if rng.chance(0.1) { none } else { pick(edit rng, targets) },
  })
}

// A node may have two attributes with the same name.
fn random_node(edit rng: Rng) -> Node {
  attributes =
    List.filled_by(rng.below(4), _ => { (pick(edit rng, attribute_names), pick(edit rng, values)) })

  Node { name: pick(edit rng, names), attributes }
}

pub type Event = open(Node) | text(Text) | close

// Returns one of the values in two pieces, or no pieces at all.
fn random_text(edit rng: Rng) -> List<Event> {
  if rng.chance(0.2) { return [] }

  value = pick(edit rng, values)
  cut = rng.below(value.size + 1)
  [:text(value[..cut]), :text(value[cut..])]
}

// Returns a document with one or more roots, which may be flat or deep.
pub fn random_events(edit rng: Rng) -> List<Event> {
  var events = List<Event>(), depth = 0
  max_depth = rng.between(2, 8)
  for _ in 0..80 {
    if depth == 0 or (depth < max_depth and rng.chance(0.55)) {
      events.push(:open(random_node(edit rng)))
      depth += 1
    } else {
      events.push(:close)
      depth -= 1
    }

    events += random_text(edit rng)
  }

  events + List.filled(depth, Event.close)
}

// Makes some of the values this long, or a little longer.
pub fn lengthen(edit events: List<Event>, edit rng: Rng, size: Size) {
  for number, edit event in events {
    if event is :text(piece) and rng.chance(0.3) {
      event = :text("{piece} {number}".pad_end(size + rng.below(3), '.'))
    }

    :open(node) = event else continue
    var longer = node
    for edit pair in longer.attributes {
      if rng.chance(0.5) {
        pair.1 = "{pair.1} {number}".pad_end(size + rng.below(3), '.')
      }
    }

    event = :open(longer)
  }
}

// Gives about half of the nodes one of these names.
pub fn renamed(take events: List<Event>, edit rng: Rng, new_names: [Text]) -> List<Event> {
  for edit event in events {
    if event is :open(node) and rng.chance(0.5) {
      event = :open(Node { ..node, name: pick(edit rng, new_names) })
    }
  }

  events
}
