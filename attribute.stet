// A node's attributes, and the tests that a pattern can make of them or of a sibling's value.

import ./block_list { BlockList }
import ./dictionary { Needle }
import ./meaning

// A name and a value.
pub type Attribute = (Str, Str)

// What has a value: one of the node's attributes, or its nearest earlier sibling with a name.
pub type Subject = attribute(Text) | before(Text)

pub type Comparison =
  | exists
  | equals(Text)
  | differs(Text)
  | starts_with(Text)
  | has_word(Text)
  // Only rewriting.stet makes these two. The first means `exists`, but is answered by a lookup of
  // each of the node's attributes.
  | present
  | avoids(BlockList)

// What a test looks at: some of a value, or an attribute's name.
pub type Part = whole | prefix | word | attribute_name

pub data ValueTest { subject: Subject, comparison: Comparison, is_negated: Bool = false }
  where not (is_negated and comparison is :avoids(_))

// If a name is given twice, the first one counts.
pub inline fn value_of(attributes: [Attribute], name: Needle) -> Str? {
  from attributes
  claim result == meaning.value_of(attributes, name.text)

  for (key, value) in attributes {
    if name.equals(key) { return value }
  }

  none
}

internal fn ValueTest.passes(self, value: Str?) -> Bool {
  // Words are left to a switch, since a long value mustn't be read again.
  proved require @part() != :word
  claim result == meaning.value_passes(self, value)

  text = value else return @allows_missing()
  @comparison.holds(text) != @is_negated
}

// As in XPath, each comparison that a pattern can have is false of a missing value, even `differs`.
pub fn ValueTest.allows_missing(self) -> Bool {
  if @comparison is :avoids(blocked) { blocked.allows_missing() } else { @is_negated }
}

// The operand, if the test asks for a value that has it, and not for one that lacks it.
pub fn ValueTest.wanted(self) -> Str? {
  if @is_negated or @comparison is :differs(_) { none } else { @operand() }
}

pub fn ValueTest.operand(self) -> Str? {
  if @part() == :attribute_name and @subject is :attribute(name) {
    name
  } else {
    @comparison.operand()
  }
}

pub fn ValueTest.part(self) -> Part {
  match @comparison {
    :exists | :equals(_) | :differs(_) => :whole
    :starts_with(_) => :prefix
    :has_word(_) => :word
    :avoids(blocked) => match blocked.exclusion {
      :differs | :not_equal => :whole
      :not_prefix => :prefix
      :not_word => :word
    }
    :present => if @subject is :attribute(_) and not @is_negated { :attribute_name } else { :whole }
  }
}

pub fn Comparison.operand(self) -> Str? {
  match self {
    :equals(text) | :differs(text) | :starts_with(text) | :has_word(text) => text
    else => none
  }
}

pub fn Comparison.blocked_operands(self) -> [Text] {
  if self is :avoids(blocked) { blocked.operands } else { [] }
}

fn Comparison.holds(self, value: Str) -> Bool {
  proved require self is not :has_word(_) | :avoids(BlockList { exclusion: :not_word, .. })

  match self {
    :exists | :present => true
    :equals(other) => value == other
    :differs(other) => value != other
    :starts_with(prefix) => value.starts_with(prefix)
    :avoids(blocked) => not blocked.blocks(value)
    :has_word(_) => never
  }
}
