// An import's time should grow with the table plus the document. Each load here takes a few seconds
// at most, and would take minutes if it grew with their product. Every node's answer is checked.
//
//   stet build bench/large_tables.stet -o tmp/large_tables && tmp/large_tables [PART OF A TITLE]

import pathrules { Descendants, Matcher, Rule, default_mode }
import random
import tasks { Limits }
import ./loads { field, matcher_for, measure, rule, rules_for }

const limits = Limits { cpu: :total(20s) }

// Opens a node that has to get this rule, and returns whether to descend.
fn open_expecting(
  edit matcher: Matcher<Int>,
  name: Str,
  attributes: [(Str, Str)],
  expected: Int?,
) -> Bool {
  decision = matcher.open(name, attributes)
  found = decision.winner?.rule
  if found != expected {
    panic("a {name} got rule {found else -1}, and not {expected else -1}")
  }

  decision.descend
}

fn leaf_expecting(edit matcher: Matcher<Int>, name: Str, attributes: [(Str, Str)], expected: Int?) {
  _ = open_expecting(edit matcher, name, attributes, expected)
  matcher.close()
}

// Reads a node that has the child `v`. One of the two has to get this rule, and the other none.
fn read_with_child(
  edit matcher: Matcher<Int>,
  name: Str,
  attributes: [(Str, Str)],
  expected: Int?,
  is_of_the_child: Bool,
) {
  _ = open_expecting(edit matcher, name, attributes, if is_of_the_child { none } else { expected })
  leaf_expecting(edit matcher, "v", [], if is_of_the_child { expected } else { none })
  matcher.close()
}

// The rules are the locations of every tenth item's price.
fn logged_locations() {
  var matcher =
    matcher_for(List.filled_by(300_000, n => rule("/shop[1]/item[{10 * (n + 1)}]/price[1]")))
  if not open_expecting(edit matcher, "shop", [], none) { panic("the shop is skipped") }
  for number in 1..=3_000_000 {
    is_logged = number % 10 == 0
    if open_expecting(edit matcher, "item", [], none) != is_logged {
      panic("item {number} is wrong")
    }

    if open_expecting(edit matcher, "price", [], if is_logged { number / 10 - 1 } else { none }) {
      panic("a price isn't skipped")
    }

    for _ in 0..2 { matcher.close() }
  }
}

// Draws 200,000 ranges of one step's positions, in no order. Most are short, and a few are long or
// have no end. Each row gets the best of those that it's in.
fn drawn_positions(seed: u64) {
  var rng = random.new(seed), rules = List<Rule<Int>>()
  (rows, is_of_a_child) = (1_000_000, rng.chance(0.5))
  var best = List<Int?>.filled(rows + 1, none)
  for number in 0..200_000 {
    first = rng.between(1, rows)
    last: Int? = match rng.below(40_000) {
      0 => none
      1 => first + rng.below(rows)
      else => first + rng.below(1 << rng.below(4))
    }

    range = if last is some(end) { "{first}..{end}" } else { "{first}.." }
    rules.push(rule("//row[{range}]{if is_of_a_child { "/v" } else { "" }}", rng.between(-2, 2)))
    for edit rival in best[first..min(last else rows, rows) + 1] {
      if rival is not some(other) or rules[other].rank < rules[number].rank { rival = number }
    }
  }

  var matcher = matcher_for(rules)
  for expected in best[1..] {
    read_with_child(edit matcher, "row", [], expected, is_of_a_child)
  }
}

// There's a rule for each column, and 200 more that match nothing.
fn wide_sheet() {
  columns = List.filled_by(30_000, n => rule("/t/row/c[{n + 1}]/v"))
  var matcher = matcher_for(columns + List.filled_by(200, n => rule("/t/head/f{n}")))
  _ = open_expecting(edit matcher, "t", [], none)
  for _ in 0..300 {
    _ = open_expecting(edit matcher, "row", [], none)
    for column in 0..30_000 {
      _ = open_expecting(edit matcher, "c", [], none)
      leaf_expecting(edit matcher, "v", [], column)
      matcher.close()
    }

    matcher.close()
  }
}

// The answers are those of the siblings after a long value that has no x, after one that has, and
// after a node that has no value.
fn words_of_a_sibling(patterns: [Text], answers: [Int?; 3]) {
  var matcher = matcher_for(rules_for(patterns))
  long = "word ".repeat(200_000)
  for at, end in ["", "x"] {
    field(edit matcher, "k", long + end)
    for _ in 0..100_000 { leaf_expecting(edit matcher, "v", [], answers[at]) }
  }

  _ = matcher.open("k")
  matcher.text("x")
  leaf_expecting(edit matcher, "b", [], none)
  matcher.close()
  leaf_expecting(edit matcher, "v", [], answers[2])
}

// Draws 20,000 rules for the words of a long sibling, with a name for each or with a few between
// them. Its later siblings have long values of their own below them, with other words.
fn drawn_sibling_words(seed: u64) {
  var rng = random.new(seed), rules = List<Rule<Int>>()
  names = List.filled_by([1, 100, 20_000][rng.below(3)], n => "v{n}")
  outer = Set.of(List.filled_by(rng.below(20_000), _ => "w{rng.below(40_000)}"))
  inner = Set.of(List.filled_by(20, _ => "w{rng.below(40_000)}"))

  // For each name, the first rule that passes after each of the two values.
  var best = List<[Int?; 2]>.filled(names.size, [none, none])
  for number in 0..20_000 {
    (name, word) = (rng.below(names.size), "w{rng.below(40_000)}")
    is_negated = names.size > 1 and rng.chance(0.1)
    test = if is_negated { "not(before(k)~='{word}')" } else { "before(k)~='{word}'" }
    rules.push(rule("//{names[name]}[{test}]"))
    for at, has_word in [outer.has(word), inner.has(word)] {
      if has_word != is_negated and best[name][at] is none { best[name][at] = number }
    }
  }

  var matcher = matcher_for(rules)
  field(edit matcher, "k", "word ".repeat(400_000) + outer.keys().join(" "))
  inner_text = inner.keys().join(" ") + " word".repeat(1000)
  for _ in 0..300_000 {
    name = rng.below(names.size)
    _ = open_expecting(edit matcher, names[name], [], best[name][0])
    if rng.chance(0.1) {
      field(edit matcher, "k", inner_text)
      leaf_expecting(edit matcher, names[name], [], best[name][1])
    }

    matcher.close()
  }
}

// The only rule leaves out 10,000 sellers, by tests that have S for the seller. The answers are
// those for the seller s10000, and for an item that has none.
fn block_list(test: Str, longer: Int?, missing: Int?) {
  tests = List.filled_by(10_000, n => "[{test.replace("S", "s{n}")}]")
  var matcher = matcher_for([rule("/shop/item{tests.join("")}")])
  _ = open_expecting(edit matcher, "shop", [], none)
  for _ in 0..1_000_000 {
    leaf_expecting(edit matcher, "item", [("seller", "good")], 0)
  }

  for seller in ["s0", "s9999"] {
    leaf_expecting(edit matcher, "item", [("seller", seller)], none)
  }

  leaf_expecting(edit matcher, "item", [("seller", "s10000")], longer)
  leaf_expecting(edit matcher, "item", [], missing)
}

// Draws a rule that leaves out 100,000 sellers and brands, by every kind of test and in any order.
// Nearly half of the items have a seller or a brand that's listed.
fn drawn_block_list(seed: u64) {
  var rng = random.new(seed), pattern = "/item"
  subjects = ["@seller", "before(brand)"]
  for n in 0..100_000 {
    (subject, operand) = (subjects[n % 2], n.zero_pad(6))
    operator = ["!=", "=", "^=", "~="][rng.below(4)]
    test = "{subject}{operator}'{operand}'"
    pattern.add(if operator == "!=" { "[{test}]" } else { "[not({test})]" })
  }

  is_of_a_child = rng.chance(0.5)
  var matcher = matcher_for([
    rule(
      pattern + ["", "[1..]", "(s=@seller)"][rng.below(3)] + if is_of_a_child { "/v" } else { "" }
    ),
  ])
  for _ in 0..500_000 {
    (seller, brand) = (rng.below(200_000), rng.below(200_000))
    is_listed = (seller < 100_000 and seller % 2 == 0) or (brand < 100_000 and brand % 2 == 1)
    expected: Int? = if is_listed { none } else { 0 }
    field(edit matcher, "brand", brand.zero_pad(6))
    name = seller.zero_pad(6)
    read_with_child(edit matcher, "item", [("seller", name)], expected, is_of_a_child)
  }
}

// Each of 500 types of record has a mode, with rules for ten attributes of its own. The records are
// of each type in turn, from this one on.
fn many_modes(first_type: Int) {
  var rules =
    List.filled_by(500, n => Rule { ..rule("/rec[@type='t{n}']"), descendants: :mode("t{n}") })
  keys = List.filled_by(5000, n => "a{n / 10}_{n % 10}")
  for n, key in keys {
    rules.push(Rule { ..rule("//field[@{key}]"), mode: "t{n / 10}" })
  }

  var matcher = matcher_for(rules)
  for record in 0..100_000 {
    kind = first_type + record % (500 - first_type)
    _ = open_expecting(edit matcher, "rec", [("type", "t{kind}")], kind)
    for n in 10 * kind..10 * kind + 10 {
      leaf_expecting(edit matcher, "field", [(keys[n][..], "1")], 500 + n)
    }

    matcher.close()
  }
}

// In these, K stands for an attribute. A field gets past each just if it has that one.
const last_steps: List<Text> = [
  "[@K]", "[@K='1']", "[@K!='2']", "[@K^='1']", "[@K~='1']", "(v=@K)[@K]", "[not(@zK)][@K]",
  "[not(before(K))][@K]", "[not(@id~='K')][@K]", "[@id!='K'][@K]",
]

// These tests are needed in every mode, since a field's own rule could switch to any of them.
const earlier_steps: List<Text> = [
  "[@K]/v", "[@K='1']//v", "[@K!='2']/v", "[@K^='1'](c=@K)/v", "[@K~='1'][1]/v", "[@id][@K]/v[1]",
]

// These cost something even at a field that lacks the attribute. So they're only cheap in other
// modes if those never switch.
const costly_steps: List<Text> = [
  "(c=@K)[@K]/v", "[not(@zK)][@K]//v", "[not(before(K))][@K]/v", "[@id!='K'][@K][1]/v",
  "(c=before(K))[@K]/v",
]

// Draws ten rules for each of 10,000 modes, with these endings. If the modes are linked, neighbors
// have half of their attributes in common, and each can switch back to the default.
fn drawn_modes(endings: [Text], is_of_a_child: Bool, are_linked: Bool = true) {
  stride = if are_linked { 5 } else { 10 }
  var rng = random.new(1), rules = List<Rule<Int>>()
  keys = List.filled_by(10_000 * stride + 5, n => "a{n}")
  for kind in 0..10_000 {
    mode = "t{kind}"
    for key in keys[stride * kind..][..10] {
      ending = endings[rng.below(endings.size)].replace("K", key)
      rules.push(Rule { ..rule("//field{ending}", rng.between(-1, 1)), mode })
    }

    rules.push(Rule { ..rule("/rec[@type='{mode}']"), descendants: :mode(mode) })
    descendants: Descendants = if are_linked { :mode(default_mode) } else { :skip }
    rules.push(Rule { ..rule("//other"), mode, descendants })
  }

  var matcher = matcher_for(rules)
  for _ in 0..50_000 {
    kind = rng.below(10_000)
    _ = open_expecting(edit matcher, "rec", [("type", "t{kind}")], 12 * kind + 10)
    for n, key in keys[stride * kind..][..10] {
      attributes = [("id", "1"), (key[..], "1")]
      read_with_child(edit matcher, "field", attributes, 12 * kind + n, is_of_a_child)
    }

    // Only other modes have rules for this one.
    attributes = [("id", "1"), (keys[(stride * kind + 20) % keys.size][..], "1")]
    read_with_child(edit matcher, "field", attributes, none, is_of_a_child)
    matcher.close()
  }
}

fn main() {
  measure("logged locations", limits, () => logged_locations())
  for seed in 0..4 {
    measure("drawn positions {seed}", limits, () => drawn_positions(u64(seed)))
  }

  measure("a wide sheet", limits, () => wide_sheet())
  measure("words of a sibling", limits, () => {
    words_of_a_sibling(["/v[before(k)~='x']"], [none, 0, none])
    words_of_a_sibling(["/v[not(before(k)~='x')]"], [0, none, 0])
    words_of_a_sibling(["/v[before(k)~='x']", "/v[before(k)~='word']"], [1, 0, none])
  })

  for seed in 0..6 {
    measure("drawn words {seed}", limits, () => drawn_sibling_words(u64(seed)))
  }

  measure("block lists", limits, () => {
    block_list("@seller!='S'", 0, none)
    block_list("not(@seller='S')", 0, 0)
    block_list("not(@seller^='S')", none, 0)
  })

  for seed in 0..3 {
    measure("drawn block list {seed}", limits, () => drawn_block_list(u64(seed)))
  }

  measure("many modes", limits, () => many_modes(0))
  measure("the last of many modes", limits, () => many_modes(499))
  measure("drawn modes", limits, () => drawn_modes(last_steps, false))
  measure("drawn modes whose rules go on", limits, () => drawn_modes(earlier_steps, true))
  measure(
    "drawn modes that never switch",
    limits,
    () => drawn_modes(costly_steps, true, are_linked: false),
  )
}
