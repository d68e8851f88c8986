// What a table means, in the plainest terms. This is only for claims, and calls none of the code
// that they judge.

import ./attribute { Attribute, AttributeTest }
import ./pattern { Move }

// If a name is given twice, the first one counts.
pub spec fn value_of(attributes: [Attribute], name: [u8]) -> Str? {
  at = try attributes.find_where(attribute => attribute.0 == name)
  attributes[at].1
}

pub spec fn starts_with(text: [u8], prefix: [u8]) -> Bool {
  prefix.size <= text.size and every at in 0..prefix.size { text[at] == prefix[at] }
}

pub spec fn value_passes(test: AttributeTest, value: Str?) -> Bool {
  text = value else return test.is_negated
  test.is_negated != match test.comparison {
    :exists => true
    :equals(other) => text == other
    :differs(other) => text != other
    :starts_with(prefix) => starts_with(text, prefix)
    :has_word(word) => text.word_list().has(word)
  }
}

// Whether a node gets past a move's test, if it has one.
pub spec fn passes(move: Move, attributes: [Attribute], position: Int) -> Bool {
  match move {
    :attribute(test) => value_passes(test, value_of(attributes, test.name))
    :position(range) => range.first <= position <= (range.last else position)
    :any_depth | :child(_) | :any_child | :capture(_) => true
  }
}
