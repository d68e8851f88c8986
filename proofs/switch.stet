part of switch

pub spec data Check { move: Move, target: StateId }

pub spec fn checks_of(tests: [Test]) -> [Check] {
  tests.map(test => Check { move: test.move, target: test.target })
}

// Whether a node with this value and position gets this symbol, in terms of plain comparisons.
pub spec fn Switch.gives(self, symbol: Int, value: [u8]?, after: Int, position: Int) -> Bool {
  if @lookup is :position(ends, _) {
    return 0 <= symbol <= ends.size
      and (symbol == 0 or ends[symbol - 1] < position)
      and (symbol == ends.size or position <= ends[symbol])
  }

  // `gives_term` has the rest, since it doesn't depend on one value.
  if @lookup is :attribute_name(names) {
    return symbol == 0 or 0 <= after < symbol <= names.texts.size
  }

  text = value else return symbol == 0
  match @lookup {
    :value(values) => dictionary.is_number_of(symbol - 1, text, values.texts)
    :prefix(tree) => prefixes.is_longest(symbol, text, tree.texts, tree.texts.size)
    :word(words) => is_next(symbol, words.texts, text.word_list(), after)
    :attribute_name(_) | :position(_, _) => false
  }
}

// Whether a node that has these terms gets this symbol.
pub spec fn Switch.gives_term(self, symbol: Int, own: [[u8]], after: Int) -> Bool {
  @lookup is :word(_) | :attribute_name(_) and is_next(symbol, texts_of(@lookup), own, after)
}

// Whether these are the symbols of those of a node's terms that the switch has, in order.
pub spec fn Switch.are_terms_in(self, symbols: [Symbol], own: [[u8]]) -> Bool {
  @lookup is :word(_) | :attribute_name(_)
    and are_ordered_numbers_of(symbols, texts_of(@lookup), own)
}

// Whether a set only has some of a value's words, and has all those that are wanted.
pub spec fn are_words_among(found: Set<Text>, wanted: [[u8]], words: [[u8]]) -> Bool {
  (every word in found { words.has(word) }) and every word in wanted {
    if words.has(word) {
      any one in found { one == word }
    }
  }
}

// Whether a symbol says that a test has passed.
pub spec fn Switch.selects(self, symbol: Int, move: Move) -> Bool {
  if @lookup is :position(ends, _) {
    return meaning.passes(
      move,
      none,
      if 0 < symbol <= ends.size { ends[symbol - 1] + 1 } else { 1 },
    )
  }

  :value(test) = move else return false
  if symbol == 0 { return meaning.value_passes(test, none) }

  texts = texts_of(@lookup)
  at = symbol - first_symbol_of(@lookup)
  is_listed = 0 <= at < texts.size
  test.is_negated != match test.comparison {
    :exists => true
    :present => @lookup is not :attribute_name(_) or (is_listed and operand_of(move) == texts[at])
    :equals(text) | :has_word(text) => is_listed and texts[at] == text
    :differs(text) => not (is_listed and texts[at] == text)
    :starts_with(prefix) => is_listed and meaning.starts_with(texts[at], prefix)
    :avoids(blocked) => not is_listed
      or not if blocked.exclusion is :not_prefix {
        any prefix in blocked.operands { meaning.starts_with(texts[at], prefix) }
      } else {
        blocked.operands.has(texts[at])
      }
  }
}

// The first of the tests that are left to decide, when the last symbol was `after`.
pub spec fn Switch.first_open(self, after: Int) -> Int {
  if @lookup is :word(_) | :attribute_name(_) { after } else { 0 }
}

pub spec fn Switch.asks_again(self, symbol: Int) -> Bool {
  @lookup is :word(_) | :attribute_name(_) and 0 < symbol < @checks.size
}

// A symbol decides each test as a plain comparison would, apart from the words that it leaves for
// the next question.
pub proof fn symbol_decides(
  asked: Switch,
  symbol: Int,
  value: [u8]?,
  after: Int,
  position: Int,
  at: Int,
) {
  require asked.gives(symbol, value, after, position),
    position >= 1,
    not asked.tests_attribute_names()
  require asked.first_open(after) < asked.checks.size, 0 <= at < asked.checks.size

  spec move = asked.checks[at].move
  claim if asked.asks_again(symbol) { symbol > after and asked.first_open(symbol) == symbol }
  claim if at < asked.first_open(after) or (asked.asks_again(symbol) and at >= symbol) {
    not asked.selects(symbol, move)
  } else {
    asked.selects(symbol, move) == meaning.passes(move, value, position)
  }

  if asked.lookup is :prefix(tree) and 0 < symbol <= tree.texts.size and value is some(text) {
    prove every one in 0..symbol - 1 {
      if meaning.starts_with(text, tree.texts[one]) {
        meaning.starts_with(tree.texts[symbol - 1], tree.texts[one])
      }
    } by {
      prefixes.prefixes_nest(text, tree.texts[one], tree.texts[symbol - 1])
    }
  }
}

// So does the symbol for an attribute's name.
pub proof fn attribute_name_decides(
  asked: Switch,
  symbol: Int,
  attributes: [Attribute],
  after: Int,
  at: Int,
) {
  require asked.tests_attribute_names(),
    asked.gives_term(symbol, attribute_names(attributes), after)
  require after < asked.checks.size, 0 <= at < asked.checks.size

  spec move = asked.checks[at].move
  claim if asked.asks_again(symbol) { symbol > after and asked.first_open(symbol) == symbol }
  claim if at < after or (asked.asks_again(symbol) and at >= symbol) {
    not asked.selects(symbol, move)
  } else {
    move is :value(test)
      and test.subject is :attribute(name)
      and asked.selects(symbol, move)
        == meaning.value_passes(test, meaning.value_of(attributes, name))
  }
}

// Whether a list only has the tests' targets, and has none twice.
pub spec fn are_targets(found: [StateId], checks: [Check]) -> Bool {
  (every target in found {
    any check in checks { check.target == target }
  })
    and every later in 0..found.size {
      every at in 0..later { found[at] != found[later] }
    }
}

spec fn Switch.has_found_wanted(self, found: [StateId], symbol: Int) -> Bool {
  are_targets(found, @checks) and every check in @checks {
    found.has(check.target) == (wanted_by(check.move) is not none and @selects(symbol, check.move))
  }
}

pub spec fn has_one_place_for_each(checks: [Check]) -> Bool {
  every later in 0..checks.size {
    every at in 0..later {
      checks[at].target != checks[later].target and checks[at].move != checks[later].move
    }
  }
}

pub spec fn are_one_family(checks: [Check]) -> Bool {
  every check in checks { are_related(check.move, checks[0].move) }
}

pub spec fn are_related(one: Move, other: Move) -> Bool {
  :value(test) = one else return one is :position(_) and other is :position(_)
  :value(first) = other else return false
  (test.subject == first.subject or test.part() == :attribute_name)
    and test.part() == first.part()
    and (test == first or not (stands_alone(test) or stands_alone(first)))
}

spec fn operand_of(move: Move) -> Text? {
  :value(test) = move else return none
  match test.comparison {
    :equals(text) | :differs(text) | :starts_with(text) | :has_word(text) => text
    :present => if test.subject is :attribute(name) and not test.is_negated { name } else { none }
    else => none
  }
}

spec fn blocked_by(move: Move) -> [Text] {
  if move is :value(test) and test.comparison is :avoids(blocked) { blocked.operands } else { [] }
}

spec fn wanted_by(move: Move) -> Text? {
  if move is :value(test) and not test.is_negated and test.comparison is not :differs(_) {
    operand_of(move)
  } else {
    none
  }
}

spec fn texts_of(lookup: Lookup) -> [Text] {
  match lookup {
    :value(listed) | :word(listed) | :attribute_name(listed) => listed.texts
    :prefix(tree) => tree.texts
    :position(_, _) => []
  }
}

spec fn first_symbol_of(lookup: Lookup) -> Int {
  if lookup is :value(_) { 2 } else { 1 }
}

spec fn is_built_from(
  checks: [Check],
  locator: Locator?,
  lookup: Lookup,
  targets: [StateId?],
  others: [Branch],
) -> Bool {
  if lookup is :position(ends, branches) {
    return locator is none
      and targets.size == ends.size + 1 <= Symbol.max_value()
      and branches.ranges.all.size == checks.size
      and branches.targets.size == checks.size
      and (every at, check in checks { branches.targets[at] == check.target })
      and has_positions(checks, branches.ranges.all, ends)
      and every later in 0..ends.size {
        every at in 0..later { ends[at] < ends[later] }
      }
  }

  texts = texts_of(lookup)
  targets.size == first_symbol_of(lookup) + texts.size <= 1 << 32
    and (locator is none) == (lookup is :attribute_name(_))
    and (every check in checks {
      suits(check.move, locator, lookup) and (checks.size == 1 or not is_alone(check.move))
    })
    and has_operands(checks, texts)
    and (lookup is not :word(_) | :attribute_name(_) or are_words_for(checks, texts))
    and has_targets(checks, checks.size, texts, first_symbol_of(lookup), targets)
    and has_others(checks, checks.size, others)
}

spec fn suits(move: Move, locator: Locator?, lookup: Lookup) -> Bool {
  :value(test) = move else return false
  (if locator is some(own) { test.subject == subject_of(own) }) and match test.part() {
    :whole => lookup is :value(_)
    :prefix => lookup is :prefix(_)
    :word => lookup is :word(_)
    :attribute_name => lookup is :attribute_name(_)
  }
}

spec fn is_alone(move: Move) -> Bool { move is :value(test) and stands_alone(test) }

spec fn has_operands(checks: [Check], texts: [Str]) -> Bool {
  every check in checks {
    (if operand_of(check.move) is some(operand) { texts.has(operand) })
      and every operand in blocked_by(check.move) { texts.has(operand) }
  }
}

spec fn Branch.has_right_index(self) -> Bool {
  index = @index else return true
  @test.comparison is :avoids(blocked) and index.is_of(blocked)
}

// The words are those of the one test's block list, or else there's one for each test.
spec fn are_words_for(checks: [Check], texts: [Str]) -> Bool {
  if checks.size == 1 and blocked_by(checks[0].move).size > 0 {
    return every text in texts { blocked_by(checks[0].move).has(text) }
  }

  texts.size == checks.size
    and every at in 0..checks.size { operand_of(checks[at].move) == texts[at] }
}

// In these two, the first `count` tests are done.
spec fn has_targets(
  checks: [Check],
  count: Int,
  texts: [Str],
  first: Int,
  targets: [StateId?],
) -> Bool {
  0 <= count <= checks.size
    and 0 <= first
    and targets.size == first + texts.size
    and (every symbol in 0..targets.size {
      if targets[symbol] is some(target) {
        symbol >= first and any at in 0..count {
          checks[at].target == target and wanted_by(checks[at].move) == texts[symbol - first]
        }
      }
    })
    and every at in 0..count {
      every listed in 0..texts.size {
        if wanted_by(checks[at].move) == texts[listed] {
          targets[first + listed] == checks[at].target
        }
      }
    }
}

spec fn has_others(checks: [Check], count: Int, others: [Branch]) -> Bool {
  0 <= count <= checks.size
    and (every branch in others {
      any at in 0..count {
        checks[at].target == branch.target
          and checks[at].move == :value(branch.test)
          and wanted_by(checks[at].move) is none
      }
    })
    and (every branch in others { branch.has_right_index() })
    and (every at in 0..count {
      wanted_by(checks[at].move) is not none
        or any branch in others { branch.target == checks[at].target }
    })
    and every later in 0..others.size {
      every at in 0..later { others[at].target != others[later].target }
    }
}

spec fn has_positions(checks: [Check], all: [Positions], ends: [Int]) -> Bool {
  all.size <= checks.size and (every end in ends { end >= 1 }) and every at, range in all {
    checks[at].move == :position(range)
      and (range.first <= 1 or any end in ends { end == range.first - 1 })
      and if range.last is some(last) { ends.has(last) }
  }
}
