// A node's attributes, and the tests that a pattern can make of them or of a sibling's value.

import ./dictionary { Needle }
import ./meaning

// A name and a value.
pub type Attribute = (Str, Str)

// What has a value: one of the node's attributes, or its nearest earlier sibling with a name.
pub type Subject = attribute(Text) | before(Text)

pub type Comparison = exists | equals(Text) | differs(Text) | starts_with(Text) | has_word(Text)

pub data ValueTest { subject: Subject, comparison: Comparison, is_negated: Bool = false }

// If a name is given twice, the first one counts.
pub inline fn value_of(attributes: [Attribute], name: Needle) -> Str? {
  from attributes
  claim result == meaning.value_of(attributes, name.text)

  for (key, value) in attributes {
    if name.equals(key) { return value }
  }

  none
}

// As in XPath, every comparison is false of a missing value, even `differs`.
pub fn ValueTest.passes(self, value: Str?) -> Bool {
  claim result == meaning.value_passes(self, value)

  holds = value is some(text) and @comparison.holds(text)
  holds != @is_negated
}

// The operand, if the test asks for a value that has it, and not for one that lacks it.
pub fn ValueTest.wanted(self) -> Str? {
  if @is_negated or @comparison is :differs(_) { none } else { @comparison.operand() }
}

pub fn Comparison.operand(self) -> Str? {
  match self {
    :exists => none
    :equals(text) | :differs(text) | :starts_with(text) | :has_word(text) => text
  }
}

fn Comparison.holds(self, value: Str) -> Bool {
  match self {
    :exists => true
    :equals(other) => value == other
    :differs(other) => value != other
    :starts_with(prefix) => value.starts_with(prefix)
    :has_word(word) => value.words().has(word)
  }
}
