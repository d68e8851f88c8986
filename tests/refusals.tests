// Compares the tables that the package refuses with those that the model does.

import random
import ./comparison { table_for }
import ./generators { rules_in_any_modes }
import ./model

test "a table is refused for its first rule whose mode isn't reached, if it has one" (seed: u64) {
  var rng = random.new(seed)
  for _ in 0..20 {
    rules = rules_in_any_modes(edit rng)
    if model.first_unreached(rules) is some(first) {
      expect table_for(rules) fails :unreachable_mode(index, mode)
        and (index, mode) == (first, rules[first].mode)
    } else {
      expect table_for(rules) succeeds
    }
  }
}
