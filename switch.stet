// A switch answers a group of one state's tests with a single lookup. What it finds out about a
// node is a small number, its *symbol*, and nodes that have the same symbol pass the same tests.

import ./attribute { Attribute, AttributeTest, value_of }
import ./automaton { StateId }
import ./dictionary { Dictionary, Needle }
import ./pattern { Move, Positions }
import ./prefixes { Prefixes }
import ./sorting

pub type Symbol = u32

// A move that tests an attribute or a position.
pub data Test { source: StateId, move: read Move, target: StateId }

data Branch { test: AttributeTest, target: StateId }
data PositionBranch { positions: Positions, target: StateId }

// A state's tests share a switch if they're in the same family. The text is an attribute's name.
pub type Family = value(Str) | prefix(Str) | word(Str) | absent_word(Str, word: Str) | position

pub fn family_of(move: Move) -> Family {
  :attribute(test) = move else return :position
  match test.comparison {
    :exists | :equals(_) | :differs(_) => :value(test.name)
    :starts_with(_) => :prefix(test.name)
    :has_word(word) => if test.is_negated {
      :absent_word(test.name, word)
    } else {
      :word(test.name)
    }
  }
}

// The symbol is 0 if the attribute is missing, and otherwise as below. Operands count from 1.
type Lookup =
  | value(Dictionary)  // One more than the number of the operand that it equals.
  | prefix(Prefixes)  // The number of the longest operand that it starts with.
  | word(Dictionary)  // The lowest number of an operand that's one of its words.
  | position(ends: List<Int>, branches: List<PositionBranch>)  // How many ends it's beyond.

pub type Switch {
  attribute: Needle,
  lookup: Lookup,

  // Where its most promising test leads.
  pub readonly first_target: StateId,

  // For each symbol, where the test of its own operand leads.
  targets: List<StateId?>,

  // The tests that a node passes by not having their operand, or that have none.
  others: List<Branch> = [],
}

// The tests have to be of one family, with the most promising first. Words are numbered in that
// order.
pub fn Switch.new(tests: [Test]) -> Switch {
  require tests.size > 0

  first_target = tests[0].target
  :attribute(first) = tests[0].move else return of_positions(tests)
  var listed = List<Str>()
  for test in tests {
    if test.move is :attribute(each) and each.comparison.operand() is some(operand) {
      listed.push(operand)
    }
  }

  var texts = Set.of(listed).keys()
  if first.comparison is :starts_with(_) { texts = sorting.sorted(texts, (a, b) => a < b) }
  operands = Set.of(texts)
  lookup: Lookup = match first.comparison {
    :exists | :equals(_) | :differs(_) => :value(Dictionary.new(texts))
    :starts_with(_) => :prefix(Prefixes.new(texts))
    :has_word(_) => :word(Dictionary.new(texts))
  }

  first_symbol = if lookup is :value(_) { 2 } else { 1 }
  var targets = List<StateId?>.filled(first_symbol + texts.size, none), others = List<Branch>()
  for Test { move, target, .. } in tests {
    :attribute(test) = move else continue
    if test.wanted() is some(operand) and operands.position(operand) is some(at) {
      targets[first_symbol + at] = target
    } else {
      others.push(Branch { test, target })
    }
  }

  Switch { attribute: Needle.new(first.name), lookup, first_target, targets, others }
}

fn of_positions(tests: [Test]) -> Switch {
  var branches = List<PositionBranch>(), ends = List<Int>()
  for Test { move, target, .. } in tests {
    :position(positions) = move else continue
    branches.push(PositionBranch { positions, target })
    if positions.first > 1 { ends.push(positions.first - 1) }
    if positions.last is some(last) { ends.push(last) }
  }

  ends = sorting.sorted(ends, (a, b) => a < b)
  ends.dedup()
  Switch {
    attribute: Needle.new(""),
    first_target: tests[0].target,
    targets: List<StateId?>.filled(ends.size + 1, none),
    lookup: :position(ends, branches),
  }
}

pub fn Switch.symbol_count(self) -> Size { @targets.size }

pub fn Switch.tests_positions(self) -> Bool { @lookup is :position(_, _) }

pub fn Switch.tests_values(self) -> Bool { @lookup is :value(_) }

pub inline fn Switch.value_symbol(self, attributes: [Attribute]) -> Symbol {
  :value(values) = @lookup else panic("this switch tests something else")
  values.number_of(value_of(attributes, @attribute) else return 0) + 1
}

// A value can have several of a switch's words. To find the next, pass the last symbol as `after`.
pub inline fn Switch.symbol_of(
  self,
  attributes: [Attribute],
  after: Symbol,
  position: fn() -> Int,
) -> Symbol {
  if @lookup is :position(ends, _) {
    own = position()
    return Symbol(ends.partition_point(end => end < own))
  }

  value = value_of(attributes, @attribute) else return 0
  match @lookup {
    :value(values) => values.number_of(value) + 1
    :prefix(prefixes) => prefixes.longest_of(value)
    :word(words) => next_word(words, value, after)
    :position(_, _) => never
  }
}

fn next_word(words: Dictionary, value: Str, after: Symbol) -> Symbol {
  // Numbers up to `after` wrap to the top of the range, so that the least needs no branch.
  var least_gap = Symbol.max_value()
  for word in value.words() {
    least_gap = min(least_gap, words.number_of(word) -% after -% 1)
  }

  if least_gap < words.size() - after { after + least_gap + 1 } else { 0 }
}

// If a node with this symbol could have a later word too, returns where the first of those leads.
pub fn Switch.next_word_target(self, symbol: Symbol) -> StateId? {
  if @lookup is :word(_) and symbol != 0 { try @targets.get(symbol + 1) } else { none }
}

// Visits the target of each test that a node with this symbol passes.
pub fn Switch.each_target(self, symbol: Symbol, attributes: [Attribute], visit: fn(StateId)) {
  if @targets[symbol] is some(target) { visit(target) }
  for branch in @others {
    if branch.test.passes(value_of(attributes, @attribute)) { visit(branch.target) }
  }

  match @lookup {
    :value(_) | :word(_) => {}
    :prefix(prefixes) => {
      var number = symbol
      while number != 0 {
        number = prefixes.shorter_than(number)
        if @targets[number] is some(target) { visit(target) }
      }
    }
    :position(ends, branches) => {
      // This is the first of the positions that have the symbol.
      position = if symbol == 0 { 1 } else { ends[symbol - 1] + 1 }
      for branch in branches {
        if branch.positions.has(position) { visit(branch.target) }
      }
    }
  }
}
