// Compares the package with the model, on the benchmark's rules and the start of its catalog.

import ../bench/catalog { Reader }
import ../pathrules { Matcher, Rule, RuleTable }
import ../pattern { Move }
import ./model { Filter, ModelRule, Node, Step, Walk }

fn filter_of(move: Move) -> Filter? {
  match move {
    :any_depth | :child(_) | :any_child | :gate(_) => none
    :value(test) => {
      operator: Str = match test.comparison {
        :exists => ""
        :equals(_) => "="
        :differs(_) => "!="
        :starts_with(_) => "^="
        :has_word(_) => "~="
        else => panic("only rewriting makes the others")
      }

      operand = test.comparison.operand() else ""
      match test.subject {
        :attribute(name) => :attribute(name, operator, operand, test.is_negated)
        :before(name) => :before(name, operator, operand, test.is_negated)
      }
    }
    :position(positions) => :position(positions.first, positions.last)
    :capture(capture) => :capture(capture.name, match capture.source {
      :value(:attribute(name)) => "@{name}"
      :value(:before(name)) => "before({name})"
      :node_name => "name()"
      :position => "position()"
    })
  }
}

fn model_rule(rule: Rule<Int>) -> ModelRule {
  var steps = List<Step>(), is_any_depth = false
  for move in pattern.parse(rule.pattern) {
    if filter_of(move) is some(filter) {
      steps[steps.size - 1].filters.push(filter)
    } else if move is not :any_depth {
      name: Text? = if move is :child(text) { text } else { none }
      steps.push(Step { is_any_depth, name, filters: [] })
    }

    is_any_depth = move is :any_depth
  }

  // This keeps a slip of the parser from reaching the model.
  expect model.pattern_text(steps) == rule.pattern
  switches_to: Text? = match rule.descendants {
    :same_mode => none
    :mode(name) => name
    :skip => model.no_mode
  }

  ModelRule { steps, rank: rule.rank, mode: rule.mode, switches_to }
}

type Judge { rules: List<ModelRule>, matcher: Matcher<Int>, walk: Walk = Walk {} }

Judge is Reader {
  fn open(edit self, name: Str, attributes: [(Str, Str)]) -> Bool {
    @walk.open(Node { name, attributes: attributes.map(pair => (copy pair.0, copy pair.1)) })
    decision = @matcher.open(name, attributes)
    expect decision.winner?.rule == model.winner(@rules, @walk.ancestry)
    expect decision.descend == model.could_match_below(@rules, @walk.ancestry)
    if decision.winner is some(winner) {
      captures = winner.captures.map((key, value) => (copy key, copy value))
      expect captures == model.captures(@rules[winner.rule].steps, @walk.ancestry)
    }

    decision.descend
  }

  fn close(edit self) {
    @walk.close()
    @matcher.close() catch _ { panic("the catalog closed too much") }
  }
}

test "each node of a catalog gets the rule and the captures that its full ancestry gives" {
  set_time_limit(120s)
  rules = catalog.rules()
  var judge = Judge {
    rules: rules.map(rule => model_rule(rule)),
    matcher: RuleTable.new(rules).matcher(),
  }

  catalog.stream(edit judge, 12)
}
