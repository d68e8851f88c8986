// Checks that it's safe to leave out a skippable subtree, on random tables and trees.

import random
import ./comparison { open_node, table_for }
import ./generators { Event, random_events, random_rules }
import ./model { ModelRule, Walk }

// Gives one matcher every event, and another only those outside the subtrees that it says to skip.
// That one gets its text a character at a time.
fn expect_skipping_loses_nothing(rules: [ModelRule], events: [Event]) {
  var reader = table_for(rules).matcher(), skipper = table_for(rules).matcher(), walk = Walk {}
  var is_skipping = false
  for event in events {
    match event {
      :open(node) => {
        walk.open(node)
        decision = open_node(edit reader, node)
        if is_skipping {
          expect model.winner(rules, walk.ancestry) is none
        } else {
          expect open_node(edit skipper, node) == decision
          is_skipping = not decision.descend
        }
      }
      :text(piece) => {
        reader.text(piece)
        if not is_skipping {
          for c in piece.chars { skipper.text("{c}") }
        }
      }
      :close => {
        if walk.ancestry.size == skipper.depth() {
          skipper.close()
          is_skipping = false
        }

        walk.close()
        reader.close()
      }
    }
  }
}

test "a skippable subtree has no match, and skipping it changes no other answer" (seed: u64) {
  var rng = random.new(seed)
  for _ in 0..10 {
    expect_skipping_loses_nothing(random_rules(edit rng), random_events(edit rng))
  }
}
