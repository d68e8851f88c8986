// Runs the package and the model on the same table and document, and compares their answers.

import ../pathrules { Decision, Matcher, Rule, RuleTable }
import ./generators { Event }
import ./model { Filter, ModelRule, Node, Step, Walk }

pub fn any_depth_rule(name: Text?, filters: List<Filter>) -> ModelRule {
  ModelRule {
    steps: [Step { is_any_depth: true, name, filters }],
    rank: 0,
    mode: "default",
    switches_to: none,
  }
}

pub fn table_for(rules: [ModelRule]) -> RuleTable<Int> {
  RuleTable.new(List.filled_by(rules.size, index => Rule {
    pattern: model.pattern_text(rules[index].steps),
    outcome: index,
    rank: rules[index].rank,
    mode: rules[index].mode,
    descendants: match rules[index].switches_to {
      none => :same_mode
      some(mode) => if mode == model.no_mode { :skip } else { :mode(mode) }
    },
  }))
}

pub fn open_node(edit matcher: Matcher<Int>, node: Node) -> Decision<Int> {
  matcher.open(node.name, node.attributes.map(pair => (pair.0[..], pair.1[..])))
}

pub fn expect_agreement(rules: [ModelRule], events: [Event]) {
  expect_agreement_of(table_for(rules).matcher(), rules, events)
}

pub fn expect_agreement_of(take matcher: Matcher<Int>, rules: [ModelRule], events: [Event]) {
  var walk = Walk {}
  for event in events {
    match event {
      :open(node) => {
        walk.open(node)
        decision = open_node(edit matcher, node)
        expect decision.winner?.rule == model.winner(rules, walk.ancestry)
        expect decision.descend
          == (model.could_match_below(rules, walk.ancestry)
            or model.could_be_read(rules, walk.ancestry))
        expect decision.winner == matcher.winner()
      }
      :text(piece) => {
        walk.add_text(piece)
        matcher.text(piece)
      }
      :close => {
        walk.close()
        matcher.close()
      }
    }

    expect matcher.depth() == walk.ancestry.size
    expect matcher.winner()?.rule == model.winner(rules, walk.ancestry)
    if matcher.winner() is some(winner) {
      expect winner.outcome == winner.rule
      captures = winner.captures.map((name, value) => (copy name, copy value))
      expect captures == model.captures(rules[winner.rule].steps, walk.ancestry)
    }
  }
}
