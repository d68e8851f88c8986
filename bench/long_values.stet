// A long attribute may cost time and memory in proportion to its size, but only once. Each load
// here takes under a second, and would take minutes if that cost came again and again.

import pathrules { Matcher, RuleTable }
import random { Rng }
import tasks { Limits }
import ./loads { matcher_for, measure_count, megabyte, rule, rules_for }

const limits = Limits { cpu: :total(10s), memory: 40 * megabyte }

// Opens a node, and returns the size of its winner's captures.
fn open_counting_bytes(edit matcher: Matcher<Int>, name: Str, attributes: [(Str, Str)]) -> Int {
  winner = matcher.open(name, attributes).winner else return 0
  var size = 0
  for _, value in winner.captures { size += value.size }
  size
}

fn children_of_a_long_value() -> Int {
  var matcher = matcher_for([rule("//*(style=@style)")])
  var size = open_counting_bytes(edit matcher, "g", [("style", "x".repeat(4 * megabyte))])
  for _ in 0..500_000 {
    size += open_counting_bytes(edit matcher, "path", [("style", "x")])
    matcher.close()
  }

  size
}

// Each child's winner has the long value, from `open` and again from `winner`.
fn located_children_of_a_long_value() -> Int {
  rules = RuleTable.new([rule("/g(style=@style)/path")])
  var matcher = rules.locating_matcher(), size = 0
  _ = matcher.open("g", [("style", "x".repeat(4 * megabyte))])
  for _ in 0..250_000 {
    if matcher.open("path").winner is some(winner) {
      for _, value in winner.captures { size += value.size }
    }

    if matcher.winner() is some(winner) {
      for _, value in winner.captures { size += value.size }
    }

    matcher.close()
  }

  size
}

// Each of 200 rules captures one long value, from a node that then closes.
fn long_values_in_turn() -> Int {
  var matcher = matcher_for(List.filled_by(200, n => rule("/n{n}(v{n}=@v)"))), size = 0
  long = "x".repeat(megabyte)
  for n in 0..200 {
    size += open_counting_bytes(edit matcher, "n{n}", [("v", long)])
    matcher.close()
  }

  size
}

fn drawn_pattern(edit rng: Rng) -> Text {
  var pattern = ""
  for step in 0..rng.between(1, 3) {
    pattern.add(if rng.chance(0.7) { "//" } else { "/" })
    pattern.add(["a", "b", "*"][rng.below(3)])
    for letter in ["p", "q"] {
      if rng.chance(0.6) { pattern.add("({letter}{step}=@{["x", "y"][rng.below(2)]})") }
    }
  }

  pattern
}

fn open_drawn(edit matcher: Matcher<Int>, edit rng: Rng, value: Str) -> Int {
  attributes = [("x", value), ("y", value)]
  open_counting_bytes(
    edit matcher,
    ["a", "b"][rng.below(2)],
    attributes[rng.below(2)..rng.between(1, 2)],
  )
}

// Draws tables, and for each a document with a few values of this size above many short ones.
// Returns how many winners had a value from above.
fn drawn_long_captures(size: Size) -> Int {
  var rng = random.new(1), found = 0
  above = "x".repeat(size)
  for _ in 0..100 {
    var matcher =
      matcher_for(List.filled_by(rng.between(1, 12), _ => rule(drawn_pattern(edit rng))))
    outer = rng.between(1, 2)
    for _ in 0..outer { _ = open_drawn(edit matcher, edit rng, above) }
    for _ in 0..20_000 {
      while matcher.depth() > outer + rng.below(4) { matcher.close() }
      found += Int(open_drawn(edit matcher, edit rng, "") > 0)
    }
  }

  found
}

// Each node's text has all of a table's 10,000 words, and so its `x` matches.
fn many_words() -> Int {
  words = List.filled_by(10_000, n => "w{n}")
  var matcher = matcher_for(words.map(word => rule("//p[@text~='{word}']/x(n=name())"))), size = 0
  text = words.join(" ")
  for _ in 0..100 {
    _ = open_counting_bytes(edit matcher, "p", [("text", text)])
    size += open_counting_bytes(edit matcher, "x", [])
    for _ in 0..2 { matcher.close() }
  }

  size
}

// Draws tables in which a long value passes hundreds of one step's tests, and none of them settles
// the node's rule. Returns how many nodes got the one rule that can match, which is the last.
fn drawn_tests() -> Int {
  var rng = random.new(1), found = 0
  for _ in 0..20 {
    words = List.filled_by(1000, _ => "w{rng.below(2000)}")
    text = List.filled_by(30_000, _ => "w{rng.below(4000)}").join(" ")
    patterns = words.map(word => {
      key = ["x", "y"][rng.below(2)]
      test = if rng.chance(0.8) { "~='{word}'" } else { "^='{text.first_bytes(rng.below(500))}'" }
      "//p[@{key}{test}]{["/q", "[@z]", "[9..]", "(v=@z)//q"][rng.below(4)]}"
    })

    var matcher = matcher_for(rules_for(patterns + ["//p(n=name())"]))
    for _ in 0..8 {
      found += open_counting_bytes(edit matcher, "p", [("x", text), ("y", text)])
      matcher.close()
    }
  }

  found
}

// Sends a long value in pieces, and then opens this many later siblings, each with this many
// children. Returns the size of all their captures.
fn after_a_long_sibling(patterns: [Text], siblings: Int, children: Int) -> Int {
  var matcher = matcher_for(rules_for(patterns)), size = 0
  _ = matcher.open("k")
  piece = "word ".repeat(200)
  for _ in 0..4000 { matcher.text(piece) }
  matcher.close()

  for _ in 0..siblings {
    size += open_counting_bytes(edit matcher, "v", [])
    for _ in 0..children {
      size += open_counting_bytes(edit matcher, "x", [])
      matcher.close()
    }

    matcher.close()
  }

  size
}

fn main() {
  measure_count(
    "children of a long value",
    limits,
    4 * megabyte + 500_000,
    () => children_of_a_long_value(),
  )
  measure_count("located children of a long value", limits, 500_000 * 4 * megabyte, () => {
    located_children_of_a_long_value()
  })

  measure_count("long values in turn", limits, 200 * megabyte, () => long_values_in_turn())
  measure_count(
    "drawn captures",
    limits,
    drawn_long_captures(1),
    () => drawn_long_captures(megabyte),
  )
  measure_count("many words", limits, 100, () => many_words())
  measure_count("drawn tests", limits, 20 * 8, () => drawn_tests())
  measure_count("tests of a long sibling", limits, 1_000_000, () => {
    after_a_long_sibling(
      ["/v[before(k)][before(k)!='a'][before(k)^='word'](n=name())"],
      1_000_000,
      0,
    )
  })

  measure_count("children below a long sibling's capture", limits, 500_000 * 4_000_000, () => {
    after_a_long_sibling(["/v(k=before(k))/x"], 1, 500_000)
  })

  // This does cost the value's size for each sibling, as README.md says.
  measure_count(
    "100 captures of a long sibling",
    limits,
    100 * 4_000_000,
    () => after_a_long_sibling(["/v(k=before(k))"], 100, 0),
  )

  measure_count(
    "100 searches of a long sibling's words",
    limits,
    100,
    () => after_a_long_sibling(["/v[before(k)~='word'](n=name())"], 100, 0),
  )
}
