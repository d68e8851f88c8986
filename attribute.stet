// A node's attributes, and the tests that a pattern can make of them or of a sibling's value.

import ./dictionary { Needle }
import ./meaning

// A name and a value.
pub type Attribute = (Str, Str)

// What has a value: one of the node's attributes, or its nearest earlier sibling with a name.
pub type Subject = attribute(Text) | before(Text)

pub type Operands = List<Text> where it.size > 0

pub type Comparison =
  | exists
  | equals(Text)
  | differs(Text)
  | starts_with(Text)
  | has_word(Text)
  // Only rewriting.stet makes the rest. This one means `exists`, but is answered by a lookup of
  // each of the node's attributes. Each of the others stands for the tests of a block list.
  | present
  | equals_any(Operands)
  | differs_from_all(Operands)
  | starts_with_any(Operands)
  | has_any_word(Operands)

// What a test looks at: some of a value, or an attribute's name.
pub type Part = whole | prefix | word | name

pub data ValueTest { subject: Subject, comparison: Comparison, is_negated: Bool = false }

// If a name is given twice, the first one counts.
pub inline fn value_of(attributes: [Attribute], name: Needle) -> Str? {
  from attributes
  claim result == meaning.value_of(attributes, name.text)

  for (key, value) in attributes {
    if name.equals(key) { return value }
  }

  none
}

// As in XPath, every comparison is false of a missing value, even `differs`.
internal fn ValueTest.passes(self, value: Str?) -> Bool {
  // Words are left to a switch, since a long value mustn't be read again.
  proved require @part() != :word
  claim result == meaning.value_passes(self, value)

  holds = value is some(text) and @comparison.holds(text)
  holds != @is_negated
}

// The operand, if the test asks for a value that has it, and not for one that lacks it.
pub fn ValueTest.wanted(self) -> Str? {
  if @is_negated or @comparison is :differs(_) { none } else { @operand() }
}

pub fn ValueTest.operand(self) -> Str? {
  if @part() == :name and @subject is :attribute(name) { name } else { @comparison.operand() }
}

pub fn ValueTest.part(self) -> Part {
  match @comparison {
    :exists | :equals(_) | :differs(_) | :equals_any(_) | :differs_from_all(_) => :whole
    :starts_with(_) | :starts_with_any(_) => :prefix
    :has_word(_) | :has_any_word(_) => :word
    :present => if @subject is :attribute(_) and not @is_negated { :name } else { :whole }
  }
}

pub fn Comparison.operand(self) -> Str? {
  match self {
    :equals(text) | :differs(text) | :starts_with(text) | :has_word(text) => text
    else => none
  }
}

// Its operands, if it's for a block list.
pub fn Comparison.list(self) -> [Text] {
  match self {
    :equals_any(all) | :differs_from_all(all) | :starts_with_any(all) | :has_any_word(all) => all
    else => []
  }
}

fn Comparison.holds(self, value: Str) -> Bool {
  proved require self is not :has_word(_) | :has_any_word(_)

  match self {
    :exists | :present => true
    :equals(other) => value == other
    :differs(other) => value != other
    :starts_with(prefix) => value.starts_with(prefix)
    :equals_any(others) => others.any(other => value == other)
    :differs_from_all(others) => others.all(other => value != other)
    :starts_with_any(prefixes) => prefixes.any(prefix => value.starts_with(prefix))
    :has_word(_) | :has_any_word(_) => never
  }
}
