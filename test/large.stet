// Streams large documents through the built package, each under a memory limit that's far below
// its size, and prints how long each took.

import pathrules { Matcher, Rule, RuleTable }
import random
import tasks { Limits }
import ../bench/loads { field, matcher_for, measure_count, megabyte, rule }

fn kilobytes(count: Int) -> Limits { Limits { memory: count * 1024 } }

fn megabytes(count: Int) -> Limits { Limits { memory: count * megabyte } }

// Opens and closes a node that has no children, and returns 1 if it matched.
fn count_leaf_match(edit matcher: Matcher<Int>, name: Str, attributes: [(Str, Str)] = []) -> Int {
  is_match = matcher.open(name, attributes).winner is not none
  matcher.close()
  Int(is_match)
}

// Each item has five nodes, and one of them has a name that no other node has.
fn catalog(take rules: List<Rule<Int>>, items: Int) -> Int {
  var matcher = matcher_for(rules), matches = 0, id = ""
  _ = matcher.open("shop")
  for number in 0..items {
    id.clear()
    id.add_int(number)
    matches += Int(matcher.open("item", [("id", id)]).winner is not none)
    for name in ["title", "price", "price", id[..]] {
      matches += count_leaf_match(edit matcher, name)
    }

    matcher.close()
  }

  matches
}

fn chain(take rules: List<Rule<Int>>, depth: Int) -> Int {
  var matcher = matcher_for(rules), matches = 0
  for _ in 0..depth {
    matches += Int(matcher.open("a", [("id", "x")]).winner is not none)
  }

  for _ in 0..depth { matcher.close() }
  matches
}

// Each chain of 16 nodes has its own mixture of 40 names, and only its last node matches.
fn mixtures_of_names(chains: Int) -> Int {
  rules = List.filled_by(40, n => rule("//{n}//end"))
  var matcher = matcher_for(rules), matches = 0, rng = random.new(1)
  for _ in 0..chains {
    for _ in 0..15 {
      matches += Int(matcher.open("{rng.below(40)}").winner is not none)
    }

    matches += count_leaf_match(edit matcher, "end")
    for _ in 0..15 { matcher.close() }
  }

  matches
}

// Each node has four of 1,000 words, so that few nodes take the same way through the questions'
// rows. Only a node's `x` matches.
fn mixtures_of_words(nodes: Int) -> Int {
  rules = List.filled_by(1000, n => rule("//*[@c~='w{n}']/x"))
  var matcher = matcher_for(rules), matches = 0, rng = random.new(1)
  for _ in 0..nodes {
    words = List.filled_by(4, _ => "w{rng.below(1000)}").join(" ")
    matches += Int(matcher.open("a", [("c", words)]).winner is not none)
    matches += count_leaf_match(edit matcher, "x")
    matcher.close()
  }

  matches
}

// Each of 100 parents gets children with each of 5,000 names, so the cache fills with the links
// that rows have no cells for.
fn wide_rows() -> Int {
  rules = List.filled_by(100, n => rule("/{n}/x")) + List.filled_by(5000, n => rule("/*/{n}"))
  var matcher = matcher_for(rules), matches = 0
  for parent in 0..100 {
    _ = matcher.open("{parent}")
    for n in 0..5000 { matches += count_leaf_match(edit matcher, "{n}") }
    matcher.close()
  }

  matches
}

// Each node has about half of 40 words, and so the cache fills with long contexts and scripts.
fn mixtures_of_captures(nodes: Int) -> Int {
  rules = List.filled_by(40, n => rule("//*[@c~='w{n}'](v{n}=name())[1..]/x"))
  var matcher = matcher_for(rules), matches = 0, rng = random.new(1)
  for _ in 0..nodes {
    words = List.filled_by(30, _ => "w{rng.below(40)}").join(" ")
    _ = matcher.open("a", [("c", words)])
    matches += count_leaf_match(edit matcher, "x")
    matcher.close()
  }

  matches
}

// 100 MB of text that no pattern reads, or that isn't a value since its node has children.
type Bulk = nothing | long_note | sku_with_children

// Every other item is live, and the one in the middle begins with the bulk. Returns the number of
// prices that won with their own item's SKU.
fn shop(items: Int, bulk: Bulk) -> Int {
  rules = [rule("/shop/item/price[before(status)='live'](sku=before(sku))")].list()
  var matcher = matcher_for(rules), matches = 0, sku = ""
  _ = matcher.open("shop")
  for number in 0..items {
    _ = matcher.open("item")
    if number == items / 2 { read_bulk(edit matcher, bulk) }

    sku.clear()
    sku.add_int(number)
    field(edit matcher, "sku", sku)
    field(edit matcher, "status", if number % 2 == 0 { "live" } else { "gone" })
    if matcher.open("price").winner is some(winner) {
      if winner.captures.get("sku") != sku or number % 2 != 0 { panic("item {number} is wrong") }
      matches += 1
    }

    for _ in 0..2 { matcher.close() }
  }

  matches
}

fn read_bulk(edit matcher: Matcher<Int>, bulk: Bulk) {
  piece = "x".repeat(1000)
  match bulk {
    :nothing => return
    :long_note => {
      _ = matcher.open("note")
      for _ in 0..100_000 { matcher.text(piece) }
    }
    :sku_with_children => {
      _ = matcher.open("sku")
      for _ in 0..1_000_000 {
        _ = count_leaf_match(edit matcher, "b")
        matcher.text(piece[..100])
      }
    }
  }

  matcher.close()
}

// Each item has a long value whose words are all new, apart from the one in every other item.
fn tagged_items(items: Int) -> Int {
  var matcher = matcher_for([rule("/item/price[before(tags)~='sale']")]), matches = 0
  for number in 0..items {
    _ = matcher.open("item")
    tags = List.filled_by(300, n => "{number}.{n}").join(" ")
    field(edit matcher, "tags", if number % 2 == 0 { tags + " sale" } else { tags })
    matches += count_leaf_match(edit matcher, "price")
    matcher.close()
  }

  matches
}

// Reads a root whose children all have different names of this size, with a `price` after every
// thousandth. Returns how many of those names were given in their locations.
fn located_keys(keys: Int, size: Size) -> Int {
  var matcher = RuleTable.new([rule("//price")]).locating_matcher(), named = 0
  _ = matcher.open("r")
  for number in 1..=keys {
    name = number.zero_pad(size)
    _ = matcher.open(name)
    if matcher.location() != "/r[1]/*[{number + (number - 1) / 1000}]" {
      if matcher.location() != "/r[1]/{name}[1]" { panic("key {number} is wrong") }
      named += 1
    }

    matcher.close()
    if number % 1000 != 0 { continue }

    _ = matcher.open("price")
    if matcher.location() != "/r[1]/price[{number / 1000}]" { panic("a price is wrong") }
    matcher.close()
  }

  named
}

// Reads the same nodes as `catalog`, and only asks for the location of the last item.
fn located_catalog(items: Int) -> Int {
  var matcher = RuleTable.new([rule("/shop/item/title")]).locating_matcher(), matches = 0, id = ""
  _ = matcher.open("shop")
  for number in 1..=items {
    id.clear()
    id.add_int(number)
    _ = matcher.open("item", [("id", id)])
    for name in ["title", "price", "price", id[..]] {
      matches += Int(matcher.open(name).winner is not none)
      matcher.close()
    }

    if number < items { matcher.close() }
  }

  if matcher.location() != "/shop[1]/item[{items}]" { panic("the last item is wrong") }
  matches
}

// Returns how many nodes of a chain are matched by the location of its last.
fn located_chain(depth: Int) -> Int {
  var matcher = RuleTable.new([rule("/a")]).locating_matcher()
  for _ in 0..depth { _ = matcher.open("a") }
  chain([rule(matcher.location() else panic("nothing is open"))], depth)
}

fn main() {
  measure_count(
    "10 million nodes",
    megabytes(1),
    2_000_000,
    () => catalog([rule("/shop/item/title")], 2_000_000),
  )

  measure_count("10 million nodes, with positions and captures", megabytes(1), 4_000_000, () => {
    catalog(
      [
        rule("//item(id=@id)//price[2]"),
        rule("//item/*[4](tag=name())"),
        rule("/shop/item(n=position())/title[2]"),
      ],
      2_000_000,
    )
  })

  measure_count("10 million nodes, with 10,000 rules for names", megabytes(6), 10_000, () => {
    catalog(List.filled_by(10_000, n => rule("//item/{n}")), 2_000_000)
  })

  measure_count("10 million nodes, with 10,000 rules for ids", megabytes(12), 10_000, () => {
    catalog(List.filled_by(10_000, n => rule("//item[@id='{n}']/title")), 2_000_000)
  })

  measure_count(
    "2 million nodes whose ancestries don't repeat",
    megabytes(4),
    125_000,
    () => mixtures_of_names(125_000),
  )

  measure_count(
    "100,000 nodes of drawn words",
    megabytes(5),
    100_000,
    () => mixtures_of_words(100_000),
  )
  measure_count("500,000 pairs of names", megabytes(6), 500_000, () => wide_rows())
  measure_count(
    "20,000 nodes of drawn captures",
    megabytes(4),
    20_000,
    () => mixtures_of_captures(20_000),
  )

  // A thousand items and a million get the same limit.
  measure_count("1,000 items that have fields", kilobytes(128), 500, () => shop(1000, :nothing))
  for bulk in Bulk.all {
    measure_count(
      "1 million items that have fields, and {bulk.name}",
      kilobytes(128),
      500_000,
      () => shop(1_000_000, bulk),
    )
  }

  measure_count("10,000 long values of new words", kilobytes(128), 5000, () => tagged_items(10_000))
  measure_count(
    "10 million nodes, with locations",
    kilobytes(128),
    2_000_000,
    () => located_catalog(2_000_000),
  )

  // A parent's 128 KB has room for 1,820 names of 8 bytes, or 13 of 10,000.
  measure_count(
    "locations of 1 million names",
    kilobytes(512),
    1820,
    () => located_keys(1_000_000, 8),
  )
  measure_count(
    "locations of 10,000 long names",
    kilobytes(512),
    13,
    () => located_keys(10_000, 10_000),
  )
  measure_count("a location of 100,000 levels", megabytes(128), 1, () => located_chain(100_000))

  measure_count("1 million levels", megabytes(320), 999_998, () => {
    chain([rule("//a(id=@id)//a[1]//a")], 1_000_000)
  })
}
