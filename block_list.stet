// A *block list* is a run of a step's tests that each leave out some values of one subject, in the
// same way, as `[@seller!='a'][@seller!='b']` does. rewriting.stet makes them into one test.

import ./dictionary { Dictionary }
import ./meaning
import ./prefixes { Prefixes }
import ./sorting { sorted_texts }

// How each of the tests is written.
pub type Exclusion =
  | differs     // @a!='x'
  | not_equal   // not(@a='x')
  | not_prefix  // not(@a^='x')
  | not_word    // not(@a~='x')

pub data BlockList { exclusion: Exclusion, operands: List<Text> } where operands.size > 0

pub fn BlockList.allows_missing(self) -> Bool { @exclusion != :differs }

// Goes through the operands.
internal fn BlockList.blocks(self, value: Str) -> Bool {
  proved require @exclusion != :not_word
  claim result == meaning.blocks(self, value)

  match @exclusion {
    :differs | :not_equal => @operands.any(other => value == other)
    :not_prefix => @operands.any(prefix => value.starts_with(prefix))
    :not_word => never
  }
}

// Answers for all of a long block list's operands with one lookup.
pub type BlockIndex = values(Dictionary) | prefixes(Prefixes)

// This many operands are as quick to go through as to look up.
const max_unindexed_size = 8

// A block list of words needs no index, since it has a switch to itself.
pub fn BlockList.index(self) -> BlockIndex? {
  claim if result is some(index) { index.is_of(self) }

  if @operands.size <= max_unindexed_size { return none }

  texts = Set.of(@operands.map(operand => operand[..])).keys()
  match @exclusion {
    :differs | :not_equal => :values(Dictionary.new(texts))
    :not_prefix => :prefixes(Prefixes.new(sorted_texts(texts)))
    :not_word => none
  }
}

pub inline fn BlockIndex.blocks(self, value: Str) -> Bool {
  match self {
    :values(values) => values.number_of(value) != 0
    :prefixes(tree) => tree.longest_of(value) != 0
  }
}

pub spec fn BlockIndex.is_of(self, blocked: BlockList) -> Bool {
  (texts, suits) = match self {
    :values(values) => (values.texts, blocked.exclusion is :differs | :not_equal)
    :prefixes(tree) => (tree.texts, blocked.exclusion is :not_prefix)
  }

  suits
    and (every operand in blocked.operands { texts.has(operand) })
    and every text in texts { blocked.operands.has(text) }
}
