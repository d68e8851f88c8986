// Compares the package with the model, on random tables and trees.

import pathrules { Matcher, Rule, RuleTable }
import random { Rng }
import ./model { ModelRule, Node, Step }

// There are few names, so that patterns often match and overlap. No pattern mentions the last one.
const names: List<Text> = ["a", "b", "c", "other"]

fn random_step(edit rng: Rng) -> Step {
  Step {
    is_any_depth: rng.chance(0.5),
    name: if rng.chance(0.3) { none } else { names[rng.below(3)] },
  }
}

fn random_rules(edit rng: Rng) -> List<ModelRule> {
  List.filled_by(rng.between(1, 8), _ => ModelRule {
    steps: List.filled_by(rng.between(1, 4), _ => random_step(edit rng)),
    rank: rng.between(-1, 1),
  })
}

type Event = open(Node) | close

// Returns a document with one or more roots, which may be flat or deep.
fn random_events(edit rng: Rng) -> List<Event> {
  var events = List<Event>(), depth = 0
  max_depth = rng.between(2, 8)
  for _ in 0..80 {
    if depth == 0 or (depth < max_depth and rng.chance(0.55)) {
      events.push(:open(Node { name: names[rng.below(names.size)] }))
      depth += 1
    } else {
      events.push(:close)
      depth -= 1
    }
  }

  events + List.filled(depth, Event.close)
}

fn matcher_for(rules: [ModelRule]) -> Matcher<Int> {
  RuleTable.new(List.filled_by(rules.size, index => Rule {
    pattern: model.pattern_text(rules[index].steps),
    outcome: index,
    rank: rules[index].rank,
  })).matcher()
}

fn expect_agreement(rules: [ModelRule], events: [Event]) {
  var matcher = matcher_for(rules), ancestry = List<Node>()
  for event in events {
    match event {
      :open(node) => {
        ancestry.push(node)
        decision = matcher.open(node.name)
        expect decision.winner?.rule == model.winner(rules, ancestry)
        expect decision.descend == model.could_match_below(rules, ancestry)
        expect decision.winner?.outcome == decision.winner?.rule
      }
      :close => {
        _ = ancestry.pop()
        matcher.close()
      }
    }

    expect matcher.depth() == ancestry.size
    expect matcher.winner()?.rule == model.winner(rules, ancestry)
  }
}

test "each node gets the rule that its full ancestry gives" (seed: u64) {
  var rng = random.new(seed)
  for _ in 0..10 {
    expect_agreement(random_rules(edit rng), random_events(edit rng))
  }
}

// Gives one matcher every event, and another only those outside the subtrees that it says to skip.
fn expect_skipping_loses_nothing(rules: [ModelRule], events: [Event]) {
  var reader = matcher_for(rules), skipper = matcher_for(rules), ancestry = List<Node>()
  var is_skipping = false
  for event in events {
    match event {
      :open(node) => {
        ancestry.push(node)
        decision = reader.open(node.name)
        if is_skipping {
          expect model.winner(rules, ancestry) is none
        } else {
          expect skipper.open(node.name) == decision
          is_skipping = not decision.descend
        }
      }
      :close => {
        if ancestry.size == skipper.depth() {
          skipper.close()
          is_skipping = false
        }

        _ = ancestry.pop()
        reader.close()
      }
    }
  }
}

test "a skippable subtree has no match, and skipping it changes no other answer" (seed: u64) {
  var rng = random.new(seed)
  for _ in 0..10 {
    expect_skipping_loses_nothing(random_rules(edit rng), random_events(edit rng))
  }
}
