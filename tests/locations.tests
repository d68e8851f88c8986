// Examples of locations, and then a comparison with the model's on random trees.

import random
import ../pathrules { LocatingMatcher, NothingOpen, Rule, RuleTable }
import ./comparison { open_node, table_for }
import ./generators { Event, random_events, random_rules, renamed }
import ./model { ModelRule, Walk }
import ./xml { read, rule }

fn start(rules: [Rule<Int>]) -> LocatingMatcher<Int> {
  RuleTable.new(copy rules).locating_matcher()
}

// Also checks that each location, as the only rule, matches just its own node.
fn locations_in(rules: [Rule<Int>], document: Str) -> List<Text> {
  locations = read(rules, document).map(answer => answer.location)
  for at, location in locations {
    for other, answer in read([rule(location)], document) {
      expect answer.has_winner() == (other == at)
    }
  }

  locations
}

// Opens and closes a node, and returns its location.
fn locate_leaf(edit matcher: LocatingMatcher<Int>, name: Str) -> Text? {
  _ = matcher.open(name)
  location = matcher.location()
  matcher.close()
  location
}

test "each step has its node's position among the siblings with that name" {
  document = "<shop><item><price/></item><note/><item><title/><price/><price/></item></shop>"
  expect locations_in([rule("//price")], document) == [
    "/shop[1]",
    "/shop[1]/item[1]",
    "/shop[1]/item[1]/price[1]",
    "/shop[1]/note[1]",
    "/shop[1]/item[2]",
    "/shop[1]/item[2]/title[1]",
    "/shop[1]/item[2]/price[1]",
    "/shop[1]/item[2]/price[2]",
  ]
}

test "each parent counts its own children, and roots are siblings" {
  expect locations_in([rule("//a")], "<a><a/><a><a/></a><a/></a><b/><a/>")
    == ["/a[1]", "/a[1]/a[1]", "/a[1]/a[2]", "/a[1]/a[2]/a[1]", "/a[1]/a[3]", "/b[1]", "/a[2]"]
}

test "a new matcher from the same table starts again" {
  rules = RuleTable.new([rule("//a")])
  for _ in 0..2 {
    var matcher = rules.locating_matcher()
    expect locate_leaf(edit matcher, "a") == "/a[1]"
    expect locate_leaf(edit matcher, "a") == "/a[2]"
  }
}

test "text doesn't move the location, and a close goes back to the parent's" {
  var matcher = start([rule("/r/v[@x](n=position(), k=before(k))")])
  expect matcher.location() is none
  _ = matcher.open("r")
  _ = locate_leaf(edit matcher, "v")
  _ = matcher.open("k")
  matcher.text("K")
  matcher.close()
  matcher.text("text")

  expect matcher.open("v", [("x", "1")]).winner?.captures
    == Map<Text, Text>.of_pairs([("n", "1"), ("k", "K")])
  expect matcher.location() == "/r[1]/v[2]"
  matcher.text("more")
  expect matcher.location() == "/r[1]/v[2]"
  matcher.close()
  expect matcher.location() == "/r[1]"
  matcher.close()
  expect matcher.location() is none
  expect matcher.close() fails NothingOpen {}
  expect matcher.location() is none
  expect locate_leaf(edit matcher, "r") == "/r[2]"
}

test "a skippable node has a location, and so does each node that's sent inside it" {
  rules = [Rule { ..rule("/r/old"), descendants: :skip }, rule("/r/v")].list()
  document = "<r><old><v/><v><v/></v></old><v/><old/></r>"
  expect locations_in(rules, document) == [
    "/r[1]",
    "/r[1]/old[1]",
    "/r[1]/old[1]/v[1]",
    "/r[1]/old[1]/v[2]",
    "/r[1]/old[1]/v[2]/v[1]",
    "/r[1]/v[1]",
    "/r[1]/old[2]",
  ]
  for answer in read(rules, document) { expect answer.descend == (answer.location == "/r[1]") }
}

test "a name is in quotes only if a pattern needs them" {
  (name, location) = each(
    ("dc:title", "/dc:title[1]"),
    ("größe", "/größe[1]"),
    ("first name", "/'first name'[1]"),
    ("it's", "/'it''s'[1]"),
    ("*", "/'*'[1]"),
    ("..", "/'..'[1]"),
    ("a::b", "/'a::b'[1]"),
    ("a/b[2]", "/'a/b[2]'[1]"),
    ("€", "/'€'[1]"),
    ("", "/''[1]"),
  )

  var matcher = start([rule("/*")]), finder = start([rule(location)])
  expect locate_leaf(edit matcher, name) == location
  expect finder.open(name).winner is not none
}

test "a name with a line break is a star, with its position among all of its siblings" {
  expect locations_in([rule("//v")], "<r><v/><x\ny><v/></x\ny><v/></r>")
    == ["/r[1]", "/r[1]/v[1]", "/r[1]/*[2]", "/r[1]/*[2]/v[1]", "/r[1]/v[2]"]
}

test "a name with any ASCII control character is a star, even if the table has it" {
  for code in 0..0x100 {
    name = "a{Char(u8(code))}"
    var matcher = start([rule("/'{name.replace("'", "''")}'")])
    expect (code, locate_leaf(edit matcher, name) == "/*[1]") == (code, code < 32 or code == 127)
  }
}

test "a name with a line separator that isn't ASCII is given as it is, in quotes" {
  expect locations_in([rule("//v")], "<a\u{2028}b/>") == ["/'a\u{2028}b'[1]"]
}

test "once a parent's room is used up, only the names that are new to it are stars" {
  var matcher = start([rule("//price[before(sku)]")])
  names = List.filled_by(1024, n => n.zero_pad(64))
  _ = matcher.open("r")
  for name in names { expect locate_leaf(edit matcher, name) == "/r[1]/{name}[1]" }

  expect locate_leaf(edit matcher, "late") == "/r[1]/*[1025]"
  expect locate_leaf(edit matcher, names[0]) == "/r[1]/{names[0]}[2]"
  expect locate_leaf(edit matcher, "price") == "/r[1]/price[1]"
  expect locate_leaf(edit matcher, "sku") == "/r[1]/sku[1]"
  expect locate_leaf(edit matcher, "price") == "/r[1]/price[2]"

  // A child has its own room, and so does the next parent.
  _ = matcher.open("late")
  expect locate_leaf(edit matcher, "late") == "/r[1]/*[1030]/late[1]"
  for _ in 0..2 { matcher.close() }
  _ = matcher.open("r")
  expect locate_leaf(edit matcher, "late") == "/r[2]/late[1]"
}

test "a name that's too long, has a control character or is in the table takes no room" {
  longest = "x".repeat(128 * 1024 - 64)
  var matcher = start([rule("/{longest}y")])
  expect locate_leaf(edit matcher, "{longest}x") == "/*[1]"
  expect locate_leaf(edit matcher, "\t") == "/*[2]"
  expect locate_leaf(edit matcher, "{longest}y") == "/{longest}y[1]"
  expect locate_leaf(edit matcher, longest) == "/{longest}[1]"
  expect locate_leaf(edit matcher, "") == "/*[5]"
}

const spellings = Map<Text, Text>.of_pairs([("", "''"), ("*", "'*'"), ("'a'", "'''a'''")])

// Returns the positions of the events whose nodes a pattern matches, as a table's only rule.
fn events_matched_by(pattern: Str, events: [Event]) -> List<Int> {
  var matcher = RuleTable.new([Rule { pattern, outcome: 0 }]).matcher(), found = List<Int>()
  for at, event in events {
    match event {
      :open(node) => if open_node(edit matcher, node).winner is not none { found.push(at) }
      :text(piece) => matcher.text(piece)
      :close => matcher.close()
    }
  }

  found
}

fn expect_right_locations(rules: [ModelRule], events: [Event]) {
  table = table_for(rules)
  var locating = table.locating_matcher(), plain = table.matcher(), walk = Walk {}
  for at, event in events {
    match event {
      :open(node) => {
        walk.open(node)
        expect locating.open(node.name, node.attributes.map(pair => (pair.0[..], pair.1[..])))
          == open_node(edit plain, node)
        expect locating.location() is some(location) and events_matched_by(location, events) == [at]
      }
      :text(piece) => {
        walk.add_text(piece)
        locating.text(piece)
        plain.text(piece)
      }
      :close => {
        walk.close()
        locating.close()
        plain.close()
      }
    }

    expect locating.location() == model.location(rules, walk.ancestry, spellings)
    expect locating.winner() == plain.winner() and locating.depth() == plain.depth()
  }
}

test "a location matches just its node, and changes no other answer" (seed: u64) {
  var rng = random.new(seed)
  for _ in 0..3 {
    events = renamed(random_events(edit rng), edit rng, spellings.keys() + ["a\n", "\u{7f}"])
    expect_right_locations(random_rules(edit rng), events)
  }
}

test "a location matches just its node when the names don't all fit in their parent's room" {
  var rng = random.new(u64(each(0..5)))
  long_names = [20_000, 60_000, 70_000, 130_900].list().map(size => "x".repeat(size))
  events = renamed(random_events(edit rng), edit rng, long_names)
  expect_right_locations(random_rules(edit rng), events.filter(event => event is not :text(_)))
}
