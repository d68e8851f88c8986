import tasks
import ./automaton { StateId }

// Makes a rule whose outcome is its own pattern.
fn rule(pattern: Str, rank: Int = 0) -> Rule<Text> { Rule { pattern, outcome: pattern, rank } }

// Feeds a matcher events such as "a b / /", in which each slash closes a node, and lists each node
// that has a winner as "its number:its outcome".
fn winners(take rules: List<Rule<Text>>, events: Str) -> Text {
  var matcher = RuleTable.new(rules).matcher(), found = List<Text>(), number = 0
  for event in events.words() {
    if event == "/" {
      matcher.close()
      continue
    }

    number += 1
    if matcher.open(event).winner is some(winner) { found.push("{number}:{winner.outcome}") }
  }

  found.join(" ")
}

test "a child step goes down exactly one level" {
  expect winners([rule("/a/b")], "a b b / / c b / / b / / b") == "2:/a/b 6:/a/b"
  expect winners([rule("/*/*")], "a b c / / d") == "2:/*/* 4:/*/*"
}

test "an any-depth step goes down one level or more" {
  expect winners([rule("//a")], "a b a") == "1://a 3://a"
  expect winners([rule("/a//a")], "a a b a / / / / b a") == "2:/a//a 4:/a//a"
}

test "a partial match that fails doesn't hide one that starts inside it" {
  expect winners([rule("//a/a/b")], "a a a b") == "4://a/a/b"
}

test "the highest rank wins, and then the first rule" {
  expect winners([rule("//*", -1), rule("//b"), rule("/a/b", 1)], "a b b") == "1://* 2:/a/b 3://b"
  expect winners([rule("//a"), rule("/a")], "a") == "1://a"
  expect winners([rule("/a"), rule("//a")], "a") == "1:/a"
  expect winners([rule("/a", Int.min_value()), rule("/*", Int.max_value())], "a") == "1:/*"
}

test "an empty table matches nothing" { expect winners([], "a b / /") == "" }

test "patterns share the states of the steps that they begin with" {
  rule_table = RuleTable.new([rule("/a//b/c"), rule("/a//b/d"), rule("/a//b"), rule("/a//b/c")])
  expect rule_table.automaton.states.size == 6  // The start, a, //, b, c and d.
}

test "patterns share their tests and captures too" {
  step = "/a[@x='1'][not(@x='2')][2](y=@y)"
  rule_table = RuleTable.new([rule("{step}/b"), rule("{step}/c"), rule("/a[@x='2']")])
  expect rule_table.automaton.states.size == 9  // The start, the step's five, b, c and the 2.
}

test "a bad pattern's error says which rule has it, and where" {
  expect RuleTable.new([rule("/a"), rule("/a/")]) fails :bad_pattern(1, 3, "expected a name")
  expect "{RuleError.bad_pattern(1, 3, "expected a name")}" == "rule 1, at byte 3: expected a name"
}

test "a node's winner can be asked for again until it closes" {
  var matcher = RuleTable.new([rule("/a")]).matcher()
  expect matcher.winner() is none
  winner = matcher.open("a").winner
  _ = matcher.open("b")
  expect matcher.winner() is none and matcher.depth() == 2
  matcher.close()
  expect matcher.winner() == winner and winner?.rule == 0
}

test "a close with nothing open fails, and the matcher can go on" {
  var matcher = RuleTable.new([rule("/a")]).matcher()
  expect matcher.close() fails NothingOpen {}
  expect "{NothingOpen {}}" == "a node was closed when none was open"
  expect matcher.open("a").winner?.rule == 0
}

fn active_states(matcher: Matcher<Text>) -> List<StateId> {
  matcher.stack.cache.context(matcher.stack.top().row).active.map(reached => reached.state)
}

test "a state that's reached in many ways is active only once" {
  var matcher = RuleTable.new([rule("//a".repeat(20))]).matcher()
  for depth in 1..=100 {
    expect (matcher.open("a").winner is not none) == (depth >= 20)
  }

  expect active_states(matcher).size <= 21
}

// Opens each node of a path such as "a b" inside the one before, and returns the last decision.
fn decision_at(take rules: List<Rule<Text>>, path: Str) -> Decision<Text> {
  var matcher = RuleTable.new(rules).matcher()
  path.words().map(name => matcher.open(name)).last() else panic("the path is empty")
}

test "a subtree is skippable once no pattern can go on into it" {
  rules = [rule("/a/b/c"), rule("/a/d//e")].list()
  expect decision_at(rules, each("a", "a b", "a d", "a d x x", "a d e")).descend
  expect not decision_at(rules, each("x", "a x", "a b c", "a b x", "x a", "x a b")).descend
  expect not decision_at([], "a").descend
}

test "reading a skippable subtree anyway finds nothing, and takes no memory" {
  var matcher = RuleTable.new([rule("/a/b")]).matcher()
  _ = matcher.open("a")
  expect matcher.open("b").winner?.rule == 0
  for _ in 0..50 {
    expect matcher.open("b") == Decision { winner: none, descend: false }
  }

  expect matcher.depth() == 52 and matcher.stack.frames.size == 3

  for _ in 0..50 { matcher.close() }
  expect matcher.winner()?.rule == 0
}

fn passes(filter: Str, attributes: [(Str, Str)]) -> Bool {
  var matcher = RuleTable.new([rule("/a{filter}")]).matcher()
  matcher.open("a", attributes).winner is not none
}

test "each kind of attribute test" {
  attributes: List<(Str, Str)> = [("id", ""), ("lang", "en-GB"), ("class", " big\tred ")]
  expect passes(each("[@id]", "[@id='']", "[@lang='en-GB']", "[@lang!='en']"), attributes)
  expect passes(each("[@lang^='en']", "[@class~='red']", "[not(@x)][@id]"), attributes)
  expect not passes(each("[@ID]", "[@lang='en']", "[@lang!='en-GB']", "[@id][@x]"), attributes)
  expect not passes(each("[@lang^='GB']", "[@class~='re']", "[@class~='bigred']"), attributes)
}

test "a missing attribute fails every comparison, and so passes its negation" {
  test = each("@x", "@x=''", "@x!='1'", "@x^=''", "@x~='1'")
  expect not passes("[{test}]", []) and passes("[not({test})]", [])
}

test "if an attribute is given twice, the first counts" {
  expect passes("[@x='1'][not(@x='2')]", [("x", "1"), ("x", "2")])
}

test "a position counts the siblings that have the step's name" {
  expect winners([rule("/r/b[2]")], "r a / b / a / b / b /") == "5:/r/b[2]"
  expect winners([rule("/r/*[2]")], "r a / b / a / b / b /") == "3:/r/*[2]"
  expect winners([rule("/a[2..3]")], "a / a / a / a /") == "2:/a[2..3] 3:/a[2..3]"
  expect winners([rule("/a[3..]")], "a / a / a / a /") == "3:/a[3..] 4:/a[3..]"
}

test "of the ranges that a position is in, the best wins" {
  rules = [rule("/r[2..4]"), rule("/r[3]", 1), rule("/r[4..]"), rule("/r[1..]", -1)]
  expect winners(rules.list(), "r / r / r / x / r / r / r /")
    == "1:/r[1..] 2:/r[2..4] 3:/r[3] 5:/r[2..4] 6:/r[4..] 7:/r[4..]"
}

test "each parent counts its own children, even under an any-depth step" {
  expect winners([rule("//b[2]")], "r b b / / b b / b / / / r b") == "4://b[2] 6://b[2]"
}

test "a position counts only the siblings that passed the tests before it" {
  var matcher = RuleTable.new([rule("/a[2][@x]"), rule("/a[@x][2]")]).matcher()
  outcomes = [false, true, true].map(has_x => {
    decision = matcher.open("a", if has_x { [("x", "")] } else { [] })
    matcher.close()
    decision.winner?.outcome else "none"
  })

  expect outcomes == ["none", "/a[2][@x]", "/a[@x][2]"]
}

test "a position between two tests that leave values out only counts by the first" {
  pattern = "/item[@seller!='a'][2..](n=position())[@seller!='b']"
  var matcher = RuleTable.new([rule(pattern)]).matcher()
  sellers: List<Str?> = ["c", "a", "b", none, "d"]
  for seller in sellers {
    winner = matcher.open("item", if seller is some(name) { [("seller", name)] } else { [] }).winner
    expect winner?.captures
      == if seller == "d" { Map<Text, Text>.of_pairs([("n", "2")]) } else { none }
    matcher.close()
  }
}

test "siblings take no memory, however many names they have" {
  var matcher = RuleTable.new([rule("//*[2]"), rule("//n7[1]")]).matcher()
  for n in 0..1000 {
    for _ in 0..2 { _ = matcher.open("n{n}") }
    for _ in 0..2 { matcher.close() }
  }

  expect matcher.stack.kept.counts.all[1..].size == 2
}

fn in_mode(mode: Str, pattern: Str, descendants: Descendants = :same_mode) -> Rule<Text> {
  Rule { pattern, outcome: "{mode}{pattern}", mode, descendants }
}

test "a mode holds for all of a node's descendants, and ends with the node" {
  rules = [
    in_mode(default_mode, "//quote", :mode("quoted")),
    in_mode(default_mode, "//p"),
    in_mode("quoted", "//p"),
    in_mode("quoted", "//note", :mode(default_mode)),
  ]

  expect winners(rules.list(), "r quote x p / / note p / / p / / p")
    == "2:default//quote 4:quoted//p 5:quoted//note 6:default//p 7:quoted//p 8:default//p"
}

test "a pattern of another mode still sees the full ancestry" {
  rules = [in_mode(default_mode, "/a/b", :mode("m")), in_mode("m", "/c"), in_mode("m", "/a/b/c")]
  expect winners(rules.list(), "a b c") == "2:default/a/b 3:m/a/b/c"
}

test "a node only gets the tests of its own mode, which still see its ancestors" {
  var matcher = RuleTable.new([
    in_mode(default_mode, "/rec[@type='a']", :mode("a")),
    in_mode(default_mode, "/rec[@type='b']", :mode("b")),
    in_mode("a", "//field[@x]"),
    in_mode("b", "//field[@y]"),
    in_mode("a", "/rec[@lang='en'](l=@lang)/field[@y]"),
  ]).matcher()

  var found = List<Text>()
  for (kind, has_lang, fields) in [("a", true, "xy y"), ("b", true, "x xy"), ("a", false, "y")] {
    attributes: List<(Str, Str)> = [("type", kind), ("lang", "en")]
    found.push("{matcher.open("rec", attributes[..1 + Int(has_lang)]).winner?.rule else -1}")
    for keys in fields.words() {
      winner =
        matcher.open("field", List.filled_by(keys.size, at => (keys[at..at + 1], "1"[..]))).winner
      found.push("{winner?.rule else -1}{winner?.captures.get("l") else ""}")
      matcher.close()
    }

    matcher.close()
  }

  expect found.join(" ") == "0 2 4en 1 -1 3 0 -1"
}

test "a rule that loses doesn't switch the mode" {
  rules = [rule("/a", 1), in_mode(default_mode, "/a", each(:skip, :mode("m"))), rule("//b")]
  other_mode = [in_mode("m", "//b"), in_mode(default_mode, "/other", :mode("m"))]
  expect winners(rules.list() + other_mode, "a b") == "1:/a 2://b"
}

test "a rule can skip a subtree that other rules would match in" {
  rules = [in_mode(default_mode, "//draft", :skip), rule("//b")].list()
  expect not decision_at(rules, "a draft").descend
  expect winners(rules, "a draft b / / b") == "2:default//draft 4://b"
}

test "only the rules of a subtree's mode keep it from being skipped" {
  rules = [in_mode(default_mode, "/a/b", :mode("m")), in_mode("m", "//c")].list()
  expect decision_at(rules, "a b").descend and not decision_at(rules, "a x").descend
}

test "a switch to a mode that has no rules is refused" {
  rules = [in_mode("quoted", "//p"), in_mode(default_mode, "//q", :mode("qouted"))]
  expect RuleTable.new(rules.list()) fails :unknown_mode(1, "qouted")
  expect "{RuleError.unknown_mode(1, "m")}" == `rule 1 switches to the mode "m", which has no rules`
}

test "a rule in a misspelled mode is refused" {
  rules = [
    in_mode(default_mode, "//item/reviews", :mode("reviews")),
    in_mode("reviews", "//review/title"),
    in_mode("reveiws", "//review/stars"),
  ]

  expect RuleTable.new(rules.list()) fails :unreachable_mode(2, "reveiws")
  expect "{RuleError.unreachable_mode(2, "reveiws")}"
    == `rule 2 is in the mode "reveiws", which can't be reached from the default mode`
}

test "a table with no rule in the default mode is refused, unless it has no rules at all" {
  only = in_mode("Default", "/shop/item", each(:same_mode, :skip, :mode(default_mode)))
  expect RuleTable.new([only]) fails :unreachable_mode(0, "Default")
  expect decision_at([], "shop") == Decision { winner: none, descend: false }
}

test "modes that only switch to each other aren't reached" {
  rules = [rule("/shop"), in_mode("x", "//a", :mode("y")), in_mode("y", "//b", :mode("x"))]
  expect RuleTable.new(rules.list()) fails :unreachable_mode(1, "x")
}

test "a mode is reached through others, whatever order their rules are in" {
  rules = [
    in_mode("y", "//c"),
    in_mode("x", "//b", :mode("y")),
    in_mode(default_mode, "/a", :mode("x")),
  ]

  var matcher = RuleTable.new(rules.list()).matcher()
  expect ["a", "b", "c"].filter_map(name => matcher.open(name).winner?.rule) == [2, 1, 0]
}

test "a mode is reached even by a switch that never wins" {
  rules = [rule("/a", 1), in_mode(default_mode, "/a", :mode("x")), in_mode("x", "//b")]
  decision = decision_at(rules.list(), "a")
  expect decision.winner?.rule == 0 and not decision.descend
}

test "a later rule's bad switch or bad pattern is reported before a mode that isn't reached" {
  unreached = in_mode("reviews", "//review")
  expect RuleTable.new([
    unreached,
    in_mode(default_mode, "//reviews", :mode("reveiws")),
  ]) fails :unknown_mode(1, "reveiws")
  expect RuleTable.new([unreached, rule("item")]) fails :bad_pattern(
    1,
    0,
    "a pattern starts with / or //",
  )
}

// Opens a node, and lists its winner's captures.
fn captured(edit matcher: Matcher<Text>, name: Str, attributes: [(Str, Str)] = []) -> Text {
  winner = matcher.open(name, attributes).winner else return "no match"
  winner.captures.map((key, value) => "{key}={value}").join(" ")
}

test "a match has what was captured from its node and its ancestors" {
  var matcher = RuleTable.new([rule("/a(id=@id)/*(tag=name(), n=position())")]).matcher()
  _ = matcher.open("a", [("id", "é")])
  expect captured(edit matcher, "b") == "id=é tag=b n=1"
  matcher.close()
  expect captured(edit matcher, "c") == "id=é tag=c n=2"
}

test "a missing attribute is left out of the captures, and an empty one isn't" {
  var matcher = RuleTable.new([rule("/a(x=@x, y=@y)")]).matcher()
  expect captured(edit matcher, "a", [("y", "")]) == "y="
}

test "the nearest ancestor is captured, and the one outside it once that has closed" {
  var matcher = RuleTable.new([rule("//s(id=@id)//p")]).matcher()
  _ = matcher.open("s", [("id", "outer")])
  _ = matcher.open("s", [("id", "inner")])
  expect captured(edit matcher, "p") == "id=inner"
  for _ in 0..2 { matcher.close() }
  expect captured(edit matcher, "p") == "id=outer"
  _ = matcher.open("s")
  expect captured(edit matcher, "p") == ""
}

test "a node isn't taken for its own ancestor" {
  var matcher = RuleTable.new([rule("//s(up=@id)//s(own=@id)")]).matcher()
  expect captured(edit matcher, "s", [("id", "1")]) == "no match"
  expect captured(edit matcher, "s", [("id", "2")]) == "up=1 own=2"
  expect captured(edit matcher, "s", [("id", "3")]) == "up=2 own=3"
}

test "a winner keeps its captures, whatever the matcher reads after it" {
  var matcher = RuleTable.new([rule("//s(id=@id)")]).matcher()
  outer = matcher.open("s", [("id", "outer")]).winner
  inner = matcher.open("s", [("id", "inner")]).winner
  matcher.close()
  expect matcher.winner() == outer
  _ = matcher.open("s", [("id", "next")])
  expect outer?.captures == Map.of_pairs([("id", "outer")])
  expect inner?.captures == Map.of_pairs([("id", "inner")])
}

test "winners of one rule may have different captures missing" {
  var matcher = RuleTable.new([rule("//a(x=@x, y=@y, z=@z)")]).matcher()
  expect captured(edit matcher, "a", [("x", "1"), ("z", "2")]) == "x=1 z=2"
  expect captured(edit matcher, "a", [("y", "3"), ("z", "4")]) == "y=3 z=4"
  expect captured(edit matcher, "a", [("z", "5")]) == "z=5"
  matcher.close()
  expect matcher.winner()?.captures == Map.of_pairs([("y", "3"), ("z", "4")])
}

test "a captured position counts the siblings that passed the tests before it" {
  var matcher = RuleTable.new([rule("/row(all=position())[2..](body=position())")]).matcher()
  _ = matcher.open("row")
  matcher.close()
  expect captured(edit matcher, "row") == "all=2 body=1"
}

type Piece = a | any_name | any_depth | has_x | second | capture
type Pieces = List<Piece> where it.size <= 12

fn pattern_of(pieces: [Piece]) -> Text {
  var text = "//*"
  for at, piece in pieces {
    text.add(match piece {
      :a => "/a"
      :any_name => "/*"
      :any_depth => "//a"
      :has_x => "[@x]"
      :second => "[1..2]"
      :capture => "(c{at}=@x)"
    })
  }

  text
}

test "a node keeps at most one of each thing for each state" (one: Pieces, other: Pieces) {
  rule_table = RuleTable.new([rule(pattern_of(one)), rule(pattern_of(other))])
  states = rule_table.automaton.states.size
  var matcher = rule_table.matcher()
  for _ in 0..30 {
    before = copy matcher.stack
    _ = matcher.open("a", [("x", "")])
    added = active_states(matcher)
    expect Set.of(added).size == added.size
    expect matcher.stack.kept.captures.values.size - before.kept.captures.values.size <= states
    expect matcher.stack.kept.registers.size - before.kept.registers.size <= states
    expect matcher.stack.kept.counts.all.size - before.kept.counts.all.size <= states
  }
}

test "a node's content leaves its states and its captured text as they were" (
  one: Pieces,
  other: Pieces,
) {
  rules = [rule(pattern_of(one)), rule(pattern_of(other)), rule("//a(x=@x)")]
  var matcher = RuleTable.new(rules.list()).matcher_with(0)
  _ = matcher.open("a", [("x", "outer")])
  before = copy matcher
  for depth in 0..12 {
    _ = matcher.open(if depth % 3 == 0 { "b" } else { "a" }, [("x", "inner")])
  }

  for _ in 0..12 { matcher.close() }
  expect active_states(matcher) == active_states(before)
  expect matcher.stack.kept.captures.text == before.stack.kept.captures.text
  expect matcher.winner() == before.winner()
}

test "tasks that share a table don't see each other's documents" {
  rule_table = RuleTable.new([rule("/a(id=@id)/b(n=position())")])
  results = simulate(only: [], () => tasks.map(["1", "2", "3"], id => {
    var matcher = rule_table.matcher()
    _ = matcher.open("a", [("id", id)])
    _ = tasks.sleep(1ms)
    captured(edit matcher, "b")
  }))

  expect results == ["id=1 n=1", "id=2 n=1", "id=3 n=1"]
}
