// A switch answers a group of one state's tests with a single lookup. What it finds out about a
// node is a small number, its *symbol*, and nodes that have the same symbol pass the same tests.

import ./attribute { Attribute, AttributeTest, value_of }
import ./automaton { StateId }
import ./dictionary { Dictionary, Needle }
import ./pattern { Positions }
import ./prefixes { Prefixes }

pub type Symbol = u32

// A test, and the state that a node reaches by passing it.
pub data Branch { test: AttributeTest, target: StateId }
pub data PositionBranch { positions: Positions, target: StateId }

// Tests of an attribute can share a switch if they're in the same family.
pub type Family = value | prefix | word | absent_word(Text)

pub fn family_of(test: AttributeTest) -> Family {
  match test.comparison {
    :exists | :equals(_) | :differs(_) => :value
    :starts_with(_) => :prefix
    :has_word(word) => if test.is_negated { :absent_word(word) } else { :word }
  }
}

// The symbol is 0 if the attribute is missing, and otherwise as below. Operands count from 1.
type Lookup =
  | value(Dictionary)  // One more than the number of the operand that it equals.
  | prefix(Prefixes)  // The number of the longest operand that it starts with.
  | word(Dictionary)  // The lowest number of an operand that's one of its words.
  | position(ends: List<Int>, branches: List<PositionBranch>)  // How many ends it's beyond.

pub type Switch {
  attribute: Needle,
  lookup: Lookup,

  // Where its most promising test leads.
  pub readonly first_target: StateId,

  // For each symbol, where the test of its own operand leads.
  targets: List<StateId?>,

  // The tests that a node passes by not having their operand, or that have none.
  others: List<Branch> = [],
}

// The tests have to be of one attribute and family, with the most promising first. Words are
// numbered in that order.
pub fn Switch.of_attribute(branches: [Branch]) -> Switch {
  require branches.size > 0

  family = family_of(branches[0].test)
  var listed = branches.filter_map(branch => branch.test.comparison.operand())
  if family is :prefix { listed.sort() }
  operands = Set.of(listed)
  texts = operands.keys()
  lookup: Lookup = match family {
    :value => :value(Dictionary.new(texts))
    :prefix => :prefix(Prefixes.new(texts))
    :word | :absent_word(_) => :word(Dictionary.new(texts))
  }

  first_symbol = if family is :value { 2 } else { 1 }
  var targets = List<StateId?>.filled(first_symbol + texts.size, none), others = List<Branch>()
  for branch in branches {
    if branch.test.wanted() is some(operand) and operands.position(operand) is some(at) {
      targets[first_symbol + at] = branch.target
    } else {
      others.push(branch)
    }
  }

  others.shrink_to_fit()
  Switch {
    attribute: Needle.new(branches[0].test.name),
    lookup,
    first_target: branches[0].target,
    targets,
    others,
  }
}

// The most promising test has to be first.
pub fn Switch.of_positions(take branches: List<PositionBranch>) -> Switch {
  first_target = branches[0].target
  var ends = List<Int>()
  for branch in branches {
    if branch.positions.first > 1 { ends.push(branch.positions.first - 1) }
    if branch.positions.last is some(last) { ends.push(last) }
  }

  ends.sort()
  ends.dedup()
  targets = List<StateId?>.filled(ends.size + 1, none)
  Switch { attribute: Needle.new(""), lookup: :position(ends, branches), first_target, targets }
}

pub fn Switch.symbol_count(self) -> Size { @targets.size }

pub fn Switch.tests_positions(self) -> Bool { @lookup is :position(_, _) }

pub fn Switch.tests_values(self) -> Bool { @lookup is :value(_) }

pub inline fn Switch.value_symbol(self, attributes: [Attribute]) -> Symbol {
  :value(values) = @lookup else panic("this switch tests something else")
  values.number_of(value_of(attributes, @attribute) else return 0) + 1
}

// A value can have several of a switch's words. To find the next, pass the last symbol as `after`.
pub inline fn Switch.symbol_of(
  self,
  attributes: [Attribute],
  after: Symbol,
  position: fn() -> Int,
) -> Symbol {
  if @lookup is :position(ends, _) {
    own = position()
    return Symbol(ends.partition_point(end => end < own))
  }

  value = value_of(attributes, @attribute) else return 0
  match @lookup {
    :value(values) => values.number_of(value) + 1
    :prefix(prefixes) => prefixes.longest_of(value)
    :word(words) => next_word(words, value, after)
    :position(_, _) => never
  }
}

fn next_word(words: Dictionary, value: Str, after: Symbol) -> Symbol {
  // Numbers up to `after` wrap to the top of the range, so that the least needs no branch.
  var least_gap = Symbol.max_value()
  for word in value.words() {
    least_gap = min(least_gap, words.number_of(word) -% after -% 1)
  }

  if least_gap < words.size() - after { after + least_gap + 1 } else { 0 }
}

// If a node with this symbol could have a later word too, returns where the first of those leads.
pub fn Switch.next_word_target(self, symbol: Symbol) -> StateId? {
  if @lookup is :word(_) and symbol != 0 { try @targets.get(symbol + 1) } else { none }
}

// Visits the target of each test that a node with this symbol passes.
pub fn Switch.each_target(self, symbol: Symbol, attributes: [Attribute], visit: fn(StateId)) {
  if @targets[symbol] is some(target) { visit(target) }
  for branch in @others {
    if branch.test.passes(value_of(attributes, @attribute)) { visit(branch.target) }
  }

  match @lookup {
    :value(_) | :word(_) => {}
    :prefix(prefixes) => {
      var number = symbol
      while number != 0 {
        number = prefixes.shorter_than(number)
        if @targets[number] is some(target) { visit(target) }
      }
    }
    :position(ends, branches) => {
      // This is the first of the positions that have the symbol.
      position = if symbol == 0 { 1 } else { ends[symbol - 1] + 1 }
      for branch in branches {
        if branch.positions.has(position) { visit(branch.target) }
      }
    }
  }
}
