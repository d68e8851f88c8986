// A node's attributes, and the tests that a pattern can make of them.

// A name and a value.
pub type Attribute = (Str, Str)

pub type Comparison = exists | equals(Text) | differs(Text) | starts_with(Text) | has_word(Text)

pub data AttributeTest { name: Text, comparison: Comparison, is_negated: Bool = false }

// If a name is given twice, the first one counts.
pub fn value_of(attributes: [Attribute], name: Str) -> Str? {
  from attributes

  for (key, value) in attributes {
    if key == name { return value }
  }

  none
}

// As in XPath, every comparison is false of a missing attribute, even `differs`.
pub fn AttributeTest.passes(self, attributes: [Attribute]) -> Bool {
  holds = value_of(attributes, @name) is some(value) and @comparison.holds(value)
  holds != @is_negated
}

fn Comparison.holds(self, value: Str) -> Bool {
  match self {
    :exists => true
    :equals(other) => value == other
    :differs(other) => value != other
    :starts_with(prefix) => value.starts_with(prefix)
    :has_word(word) => value.words().has(word)
  }
}
