// A switch answers a group of one state's tests with a single lookup. What it finds out about a
// node is a small number, its *symbol*, and nodes that have the same symbol pass the same tests.

part proofs/switch

import ./attribute { Attribute, Part, Subject, ValueTest, value_of }
import ./automaton { StateId }
import ./block_list { BlockIndex }
import ./dictionary { Dictionary }
import ./meaning
import ./pattern { Move, Positions }
import ./prefixes { Prefixes }
import ./ranges { Ranges }
import ./siblings { Locator, subject_of }
import ./sorting { sorted_texts }
import ./terms { Terms, are_numbers_of, are_ordered_numbers_of, attribute_names, in_order, is_next }

pub type Symbol = u32

// A move that tests a value or a position.
pub data Test { source: StateId, move: read Move, target: StateId }

// It only has an index if its test is a long block list.
data Branch { test: ValueTest, target: StateId, index: BlockIndex? }

// There's a target for each of the ranges.
data PositionBranches { ranges: Ranges, targets: List<StateId> }

// A state's tests share a switch if they're in the same family.
pub type Family = value(Subject, Part) | alone(ValueTest) | attribute_name | position

pub fn family_of(move: Move) -> Family {
  :value(test) = move else return :position
  if test.part() == :attribute_name { return :attribute_name }
  if stands_alone(test) { :alone(test) } else { :value(test.subject, test.part()) }
}

// A switch finds one word at a time, which can't settle these tests if it has other words too.
fn stands_alone(test: ValueTest) -> Bool {
  test.part() == :word and (test.is_negated or test.comparison is :avoids(_))
}

// The symbol is 0 if the value is missing, and otherwise as below. Operands count from 1.
type Lookup =
  | value(Dictionary)  // One more than the number of the operand that it equals.
  | prefix(Prefixes)  // The number of the longest operand that it starts with.
  | word(Dictionary)  // The lowest number of an operand that's one of its words.
  | attribute_name(Dictionary)  // The same, of the names of the node's attributes.
  | position(ends: List<Int>, branches: PositionBranches)  // How many ends it's beyond.

pub type Switch {
  // Where to find the value that it tests, unless it tests positions or attributes' names.
  pub readonly locator: Locator?,
  lookup: Lookup,

  // Where its most promising test leads.
  pub readonly first_target: StateId,

  // For each symbol, where the test of its own operand leads.
  targets: List<StateId?>,

  // The tests that a node passes by not having their operand, or that have none.
  others: List<Branch> = [],

  // The operands by their numbers, if it tests words.
  pub readonly words: List<Text> = [],

  // The tests that it was made from.
  pub readonly checks: ProofOnly<List<Check>>,
}
  claim @checks.size > 0 and @first_target == @checks[0].target
  claim has_one_place_for_each(@checks)
  claim is_built_from(@checks, @locator, @lookup, @targets, @others)
  claim if @lookup is :word(listed) { @words == listed.texts }

// The tests have to be of one family, with the most promising first. Words are numbered in that
// order.
internal fn Switch.new(tests: [Test]) -> Switch {
  proved require tests.size > 0 and are_one_family(checks_of(tests))
  proved require has_one_place_for_each(checks_of(tests))
  claim result.checks == checks_of(tests)

  :value(first) = tests[0].move else return of_positions(tests)
  spec checks = checks_of(tests)
  kind = first.part()
  texts = operands_of(tests, first)
  operands = Dictionary.new(texts)
  first_symbol = if kind == :whole { 2 } else { 1 }
  var targets = List<StateId?>.filled(first_symbol + texts.size, none), others = List<Branch>()
  for at, Test { move, target, .. } in tests {
    invariant targets.size == first_symbol + texts.size
    invariant has_targets(checks, at, texts, first_symbol, targets)
    invariant has_others(checks, at, others)

    :value(test) = move else never
    prove checks[at].move == move and checks[at].target == target
    if test.wanted() is some(operand) {
      targets[first_symbol + operands.number_of(operand) - 1] = target
    } else {
      index = if test.comparison is :avoids(blocked) { blocked.index() } else { none }
      others.push(Branch { test, target, index })
    }
  }

  lookup: Lookup = match kind {
    :whole => :value(operands)
    :prefix => :prefix(Prefixes.new(texts))
    :word => :word(operands)
    :attribute_name => :attribute_name(operands)
  }

  Switch {
    locator: if kind == :attribute_name { none } else { siblings.locator_for(first.subject) },
    lookup,
    first_target: tests[0].target,
    targets,
    others,
    words: if kind == :word { texts.map(text => copy text) } else { [] },
    checks: proof_only(checks),
  }
}

// Lists each of the tests' operands once, in the order that their lookup needs.
fn operands_of(tests: [Test], first: ValueTest) -> List<Str> {
  from tests
  proved require tests.size > 0 and tests[0].move == :value(first)
  proved require are_one_family(checks_of(tests)) and has_one_place_for_each(checks_of(tests))
  claim dictionary.are_distinct(result) and has_operands(checks_of(tests), result)
  claim if first.part() == :prefix { result.size > 0 and prefixes.are_in_order(result) }
  claim if first.part() is :word | :attribute_name { are_words_for(checks_of(tests), result) }

  spec checks = checks_of(tests)
  var operands = Set<Str>()
  for at, test in tests {
    invariant every done in 0..at {
      (if operand_of(checks[done].move) is some(operand) { operands.has(operand) })
        and every operand in blocked_by(checks[done].move) { operands.has(operand) }
    }

    invariant if first.part() is :word | :attribute_name {
      are_words_for(checks[..at], operands.keys())
    }

    prove checks[at].move == test.move
    :value(each) = test.move else never
    if each.operand() is some(operand) { operands.add(operand) }
    operands.extend(each.comparison.blocked_operands().map(operand => operand[..]))
  }

  if first.part() == :prefix { sorted_texts(operands.keys()) } else { operands.keys() }
}

fn Branch.passes(self, value: Str?) -> Bool {
  proved require @has_right_index() and @test.part() != :word
  claim result == meaning.value_passes(@test, value)

  if @index is some(index) and value is some(text) { return not index.blocks(text) }
  @test.passes(value)
}

fn of_positions(tests: [Test]) -> Switch {
  proved require tests.size > 0 and has_one_place_for_each(checks_of(tests))
  proved require every test in tests { test.move is :position(_) }
  claim result.checks == checks_of(tests)

  spec checks = checks_of(tests)
  var all = List<Positions>(), ends = List<Int>()
  for at, Test { move, .. } in tests {
    invariant all.size == at and has_positions(checks, all, ends)

    :position(positions) = move else never
    all.push(positions)
    if positions.first > 1 { ends.push(positions.first - 1) }
    if positions.last is some(last) { ends.push(last) }
  }

  ends = sorting.sorted(ends, (a, b) => a < b)
  prove has_positions(checks, all, ends)
  ends.dedup()
  if ends.size >= Symbol.max_value() { panic("a step has fewer than 2^31 positions") }

  branches = PositionBranches { ranges: Ranges.new(all), targets: tests.map(test => test.target) }
  Switch {
    locator: none,
    first_target: tests[0].target,
    targets: List<StateId?>.filled(ends.size + 1, none),
    lookup: :position(ends, branches),
    checks: proof_only(checks),
  }
}

pub fn Switch.symbol_count(self) -> Size {
  claim result <= 1 << 32

  @targets.size
}

pub fn Switch.tests_positions(self) -> Bool { @lookup is :position(_, _) }

pub fn Switch.tests_attributes(self) -> Bool {
  @locator is some(:attribute(_)) or @tests_attribute_names()
}

pub fn Switch.tests_attribute_names(self) -> Bool { @lookup is :attribute_name(_) }

pub fn Switch.tests_words(self) -> Bool { @lookup is :word(_) }

pub fn Switch.tests_terms(self) -> Bool { @tests_words() or @tests_attribute_names() }

// Whether it looks up an attribute's whole value, which is what most switches do.
pub fn Switch.tests_whole_attribute(self) -> Bool {
  @lookup is :value(_) and @locator is some(:attribute(_))
}

internal inline fn Switch.whole_attribute_symbol(self, attributes: [Attribute]) -> Symbol {
  proved require @tests_whole_attribute()
  spec value = if @locator is some(:attribute(key)) {
    meaning.value_of(attributes, key.text)
  } else {
    none
  }

  claim result < @symbol_count()
  claim every after: Symbol {
    every position: Int { @gives(result, value, after, position) }
  }

  :value(values) = @lookup else never
  some(:attribute(name)) = @locator else never
  values.number_of(value_of(attributes, name) else return 0) + 1
}

internal inline fn Switch.position_symbol(self, position: Int) -> Symbol {
  proved require @tests_positions()
  claim result < @symbol_count()
  claim every after: Symbol { @gives(result, none, after, position) }

  :position(ends, _) = @lookup else never
  Symbol(ends.partition_point(end => end < position))
}

// If it tests words, this finds the first.
internal inline fn Switch.symbol_for(self, value: Str?) -> Symbol {
  proved require @locator is not none
  claim result < @symbol_count()
  claim every after: Symbol {
    every position: Int {
      @first_open(after) > 0 or @gives(result, value, after, position)
    }
  }

  text = value else return 0
  match @lookup {
    :value(values) => values.number_of(text) + 1
    :prefix(prefixes) => prefixes.longest_of(text)
    :word(_) => @next_term(:words_of(text), 0)
    :attribute_name(_) | :position(_, _) => never
  }
}

// The words or the attributes' names that it looks for.
inline fn Switch.listed_terms(self) -> read Dictionary {
  proved require @tests_terms()

  match @lookup {
    :word(listed) | :attribute_name(listed) => listed
    :value(_) | :prefix(_) | :position(_, _) => never
  }
}

// A node can have several of a switch's terms. To find the next, pass the last symbol as `after`.
internal inline fn Switch.next_term(self, own: Terms, after: Symbol) -> Symbol {
  proved require @tests_terms()
  claim result < @symbol_count() and @gives_term(result, own.all(), after)

  own.next_number(@listed_terms(), after)
}

// Lists all the symbols that `next_term` would find, in order.
internal fn Switch.terms_in(self, own: Terms) -> List<Symbol> {
  proved require @tests_terms()
  claim @are_terms_in(result, own.all())

  own.numbers(@listed_terms())
}

// Does what `terms_in` does, given a set that has those of the value's words which it tests. It
// goes through that or its own words, whichever are fewer.
internal fn Switch.words_among(self, found: Set<Text>, value: ProofOnly<List<u8>>) -> List<Symbol> {
  proved require @tests_words() and are_words_among(found, @words, value.word_list())
  claim @are_terms_in(result, value.word_list())

  :word(listed) = @lookup else never
  common = if found.size < @words.size {
    found.keys().filter(word => listed.number_of(word) != 0)
  } else {
    @words.filter(word => found.has(word))
  }

  prove every word in @words {
    if value.word_list().has(word) { common.has(word) }
  }

  prove every word in common { value.word_list().has(word) and listed.number_of(word) != 0 }
  numbers = common.map(word => listed.number_of(word))
  prove every at, word in common { numbers[at] > 0 and listed.texts[numbers[at] - 1] == word }
  prove are_numbers_of(numbers, listed.texts, value.word_list())
  in_order(numbers)
}

// Does what `next_term` does, given the list from `terms_in`.
internal fn Switch.term_after(
  self,
  symbols: [Symbol],
  own: ProofOnly<List<List<u8>>>,
  after: Symbol,
) -> Symbol {
  proved require @are_terms_in(symbols, own)
  claim result < @symbol_count() and @gives_term(result, own, after)

  symbols.get(symbols.partition_point(symbol => symbol <= after)) else 0
}

// If a node with this symbol could have a later term too, returns where the first leads.
pub fn Switch.next_term_target(self, symbol: Symbol) -> StateId? {
  claim if @asks_again(symbol) {
    symbol < @checks.size and result == @checks[symbol].target
  } else {
    result is none
  }

  if @tests_terms() and symbol != 0 { try @targets.get(Int(symbol) + 1) } else { none }
}

// Lists the target of each test that a node with this symbol passes.
internal fn Switch.find_targets(
  self,
  symbol: Symbol,
  value: Str?,
  after: ProofOnly<Symbol>,
  position: ProofOnly<Int>,
  edit found: List<StateId>,
) {
  proved require @gives(symbol, value, after, position) and @first_open(after) < @checks.size
  claim are_targets(found, @checks)
  claim every check in @checks { found.has(check.target) == @selects(symbol, check.move) }
  claim terminates

  found.clear()
  match @lookup {
    :position(ends, branches) => {
      // This is the first of the positions that have the symbol.
      first = if symbol == 0 { 1 } else { ends[symbol - 1] + 1 }
      found = branches.ranges.having(first).map(at => branches.targets[at])
      return
    }
    :attribute_name(_) => {
      if @targets[symbol] is some(target) { found.push(target) }
      return
    }
    :value(_) | :word(_) => if @targets[symbol] is some(target) { found.push(target) }
    :prefix(prefixes) => @find_prefixes(prefixes, symbol, edit found)
  }

  @find_others(symbol, value, after, edit found)
}

fn Switch.find_prefixes(self, tree: Prefixes, symbol: Symbol, edit found: List<StateId>) {
  proved require @lookup is :prefix(own) and own.texts == tree.texts
  proved require symbol < @symbol_count() and found.is_empty()
  claim @has_found_wanted(found, symbol)

  prove every at in symbol..tree.texts.size {
    symbol == 0 or not meaning.starts_with(tree.texts[symbol - 1], tree.texts[at])
  } by {
    if symbol > 0 {
      prefixes.prefix_comes_first(tree.texts[symbol - 1], tree.texts[at])
    }
  }

  var number = symbol
  while number != 0 {
    invariant number <= symbol and are_targets(found, @checks)
    invariant number == 0 or meaning.starts_with(tree.texts[symbol - 1], tree.texts[number - 1])
    invariant every at in 0..number {
      if meaning.starts_with(tree.texts[symbol - 1], tree.texts[at]) {
        meaning.starts_with(tree.texts[number - 1], tree.texts[at])
      }
    }

    invariant every check in @checks {
      found.has(check.target) == any at in number..symbol {
        wanted_by(check.move) == tree.texts[at]
          and meaning.starts_with(tree.texts[symbol - 1], tree.texts[at])
      }
    }

    decreases number

    if @targets[number] is some(target) { found.push(target) }
    shorter = tree.shorter_than(number)
    prove every at in 0..shorter - 1 {
      if meaning.starts_with(tree.texts[number - 1], tree.texts[at]) {
        meaning.starts_with(tree.texts[shorter - 1], tree.texts[at])
      }
    } by {
      prefixes.prefixes_nest(tree.texts[number - 1], tree.texts[at], tree.texts[shorter - 1])
    }

    number = shorter
  }
}

fn Switch.find_others(
  self,
  symbol: Symbol,
  value: Str?,
  after: ProofOnly<Symbol>,
  edit found: List<StateId>,
) {
  proved require not @tests_positions()
    and not @tests_attribute_names()
    and @first_open(after) < @checks.size
  proved require @gives(symbol, value, after, 1) and @has_found_wanted(found, symbol)
  claim are_targets(found, @checks)
  claim every check in @checks { found.has(check.target) == @selects(symbol, check.move) }

  prove every at, check in @checks {
    wanted_by(check.move) is not none
      or @selects(symbol, check.move) == meaning.passes(check.move, value, 1)
  } by {
    symbol_decides(self, symbol, value, after, 1, at)
  }

  for at, branch in @others {
    invariant every check in @checks {
      found.has(check.target)
        == (@selects(symbol, check.move)
          and (wanted_by(check.move) is not none
            or any done in 0..at { @others[done].target == check.target }))
    }

    // These tests of words each stand alone, and ask for a value with none of the switch's words.
    passes = if @lookup is :word(_) { symbol == 0 } else { branch.passes(value) }
    if passes { found.push(branch.target) }
  }
}
