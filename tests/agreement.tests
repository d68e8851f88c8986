// Compares the package with the model, on random tables and trees.

import random
import ../captures { max_short_size }
import ../terms { max_scanned_size, max_unremembered_size }
import ./comparison { any_depth_rule, expect_agreement }
import ./generators {
  Event, crowded_rules, lengthen, modes, operators, pick, random_events, random_exclusion,
  random_rules, random_step, random_steps, sources, with_modes_reached, words,
}
import ./model { Filter, ModelRule, Node }

test "each node gets the rule and the captures that its full ancestry gives" (seed: u64) {
  var rng = random.new(seed)
  for _ in 0..10 {
    expect_agreement(random_rules(edit rng), random_events(edit rng))
  }
}

test "long values are captured as short ones are" (seed: u64) {
  var rng = random.new(seed)
  for _ in 0..3 {
    var events = random_events(edit rng)
    lengthen(edit events, edit rng, max_short_size)
    expect_agreement(random_rules(edit rng), events)
  }
}

test "names and values compete in a table that has hundreds of each" {
  var rules = List.filled_by(300, n => any_depth_rule("{n}", []))
    + List.filled_by(300, n => any_depth_rule(none, [:attribute("x", "=", "{n}", false)]))
  for number, edit rule in rules { rule.rank = number % 2 }

  // Each pair comes twice, so that the second is answered from the cache.
  var events = List<Event>()
  for name in [0, 254, 255, 256, 299, 300].repeat(2) {
    for value in [0, 253, 254, 255, 299, 300] {
      events += [:open(Node { name: "{name}", attributes: [("x", "{value}")] }), :close]
    }
  }

  expect_agreement(rules, events)
}

fn similar_filters() -> List<Filter> {
  var filters: List<Filter> = [
    :position(1, 1),
    :position(1, 2),
    :position(1, none),
    :position(2, 2),
  ]
  for operator in ["", "=", "!=", "^=", "~="] {
    for (name, operand) in [("x", "1"), ("x", "12"), ("y", "1")] {
      for is_negated in [false, true] {
        filters.push(:attribute(name, operator, operand, is_negated))
      }
    }

    filters += [:before("a", operator, "1", false), :before("key", operator, "1", false)]
  }

  filters + sources.map(source => Filter.capture("p", source))
}

test "no two filters on the same step are mistaken for each other" {
  var rng = random.new(1)
  for one in similar_filters() {
    for other in similar_filters() {
      rules = [one, other].map(filter => any_depth_rule(none, [filter]))
      expect_agreement(rules, random_events(edit rng))
    }
  }
}

test "many tests of one step each get their own answer" (seed: u64) {
  var rng = random.new(seed)
  for _ in 0..10 {
    expect_agreement(crowded_rules(edit rng), random_events(edit rng))
  }
}

test "the words of long values are found as those of short ones are" (seed: u64) {
  var rng = random.new(seed)
  for _ in 0..10 {
    var events = random_events(edit rng)
    lengthen(edit events, edit rng, max_scanned_size)
    expect_agreement(crowded_rules(edit rng), events)
  }
}

test "remembering the words of siblings' long values changes no answer" (seed: u64) {
  var rng = random.new(seed)
  for _ in 0..10 {
    var events = random_events(edit rng)
    lengthen(edit events, edit rng, max_unremembered_size)
    expect_agreement(crowded_rules(edit rng), events)
  }
}

test "tests that leave values out each count, however many come in a row" (seed: u64) {
  var rng = random.new(seed)
  for round in 0..10 {
    var rules = if round % 2 == 0 { random_rules(edit rng) } else { crowded_rules(edit rng) }
    for edit rule in rules {
      edit filters = rule.steps[rng.below(rule.steps.size)].filters
      at = rng.below(filters.size + 1)
      for _ in 0..rng.below(8) { filters.insert(at, random_exclusion(edit rng)) }
    }

    var events = random_events(edit rng)
    if round < 2 { lengthen(edit events, edit rng, max_unremembered_size) }
    expect_agreement(rules, events)
  }
}

test "each test counts when modes test many attributes on the way down" (seed: u64) {
  var rng = random.new(seed)
  keys = List.filled_by(24, n => "k{n}")
  for _ in 0..2 {
    rules = List.filled_by(30, _ => {
      var steps = [random_step(edit rng, 0), random_step(edit rng, 1)].list()
      steps[0].name = none
      for _ in 0..rng.between(1, 2) {
        test: Filter =
          :attribute(pick(edit rng, keys), pick(edit rng, operators), "1", rng.chance(0.1))
        steps[0].filters.insert(rng.below(steps[0].filters.size + 1), test)
      }

      mode = pick(edit rng, modes)
      ModelRule {
        steps,
        rank: rng.between(-1, 1),
        mode,
        switches_to: pick(edit rng, modes[..1] + [mode]),
      }
    })

    var events = random_events(edit rng)
    for edit event in events {
      :open(node) = event else continue
      more = List.filled_by(rng.below(24), _ => (pick(edit rng, keys), pick(edit rng, words)))
      event = :open(Node { ..node, attributes: node.attributes + more })
    }

    expect_agreement(with_modes_reached(edit rng, rules), events)
  }
}

test "a mode that never switches gets all of its own tests and captures" (seed: u64) {
  var rng = random.new(seed)
  for _ in 0..2 {
    var rules = List.filled_by(30, number => {
      var steps = random_steps(edit rng, [random_step(edit rng, 0)])
      steps[0].name = none
      steps[0].filters.insert(0, :capture("c{number}", pick(edit rng, sources)))
      ModelRule { steps, rank: rng.between(-1, 1), mode: pick(edit rng, modes), switches_to: none }
    })

    for edit rule in rules {
      if rule.mode == "default" and rng.chance(0.7) {
        rule.switches_to = pick(edit rng, modes[1..])
      }
    }

    expect_agreement(with_modes_reached(edit rng, rules), random_events(edit rng))
  }
}
