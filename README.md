# pathrules

Matches many path patterns at once against a tree that arrives as open, text and close events, such
as a huge XML or JSON document. As each node opens, you get the winning rule, its captures, and
whether you need to read inside the node. The tree is never held, and the parser is yours to choose.

Add it to a Stet program with `stet add PATH/TO/THIS/FOLDER local/pathrules`.

```stet
import local/pathrules { Rule, RuleTable }

type Handler = price | draft

fn main() {
  rules = RuleTable<Handler>.new([
    Rule { pattern: "/shop/item(sku=@sku)//price[1]", outcome: :price },
    Rule { pattern: "/shop/item[@draft]", outcome: :draft, descendants: :skip },
  ])

  var matcher = rules.matcher()
  _ = matcher.open("shop")
  _ = matcher.open("item", [("sku", "t1")])
  if matcher.open("price").winner is some(winner) {
    Console.print("{winner.outcome} of {winner.captures.get("sku") else "?"}")  // price of t1
  }

  matcher.close()  // price
  matcher.close()  // item

  if not matcher.open("about").descend { Console.print("nothing in here can match") }
  matcher.close()  // A skipped node is still closed.
  matcher.close()  // shop
}
```

[demo/main.stet](demo/main.stet) is a whole streaming importer to start from:

    stet build demo/main.stet -o tmp/demo && tmp/demo < demo/catalog.txt

## Calls
| Call | What it does |
|-|-|
| `RuleTable.new(rules)` | Builds a table, or fails with a `RuleError` that says which rule is wrong, and where. |
| `rules.matcher()` | Starts a document. Any number of matchers can share one table. |
| `rules.locating_matcher()` | Starts a document with [locations](#locations). |
| `matcher.open(name, attributes)` | Begins a node, and returns its `winner`, if it has one, and whether to `descend`. |
| `matcher.text(piece)` | Adds a piece of text to the innermost open node, for `before` to read. It never fails, and is ignored if nothing is open. |
| `matcher.close()` | Ends the innermost open node, or fails with `NothingOpen`. |
| `matcher.winner()` | Returns the innermost open node's winner again, for handling its text or its end. |
| `matcher.depth()` | Returns the number of open nodes. |
| `matcher.location()` | Returns where the innermost open node is, or none if nothing is open. Only a `LocatingMatcher` has this. |

A winner has the rule's `outcome`, its position in the list as `rule`, and a Map of `captures`. If
`descend` is false, you may leave out the events inside that node, its text included, or send them
anyway.

## Rules
| Field | Meaning |
|-|-|
| `pattern` | Which nodes it matches. |
| `outcome` | A value of your own type, which you get back. |
| `rank` | The highest rank wins, and then the earliest rule. The default is 0. |
| `mode` | The rule only applies to nodes in this mode. The default is `default_mode`, which roots are in. |
| `descendants` | If the rule wins, its node's descendants stay in the `:same_mode` (the default), switch to `:mode("name")`, or get no rule at all, with `:skip`. |

Modes only choose which rules compete. A pattern always starts at the top of the document, in any
mode. Switching to a mode that has no rules is refused, since it's probably misspelled.

So is a rule in a mode that's never reached, with `:unreachable_mode(rule, mode)`. The default mode
is reached, and so is any mode that a rule in a reached mode switches to, even if that rule never
wins. There's no option to turn this off. If you share rules between tables, leave out those for the
modes that a table doesn't use.

## Patterns
A pattern is a series of steps. Each is `/` or `//`, a name or `*`, and then any tests and captures.

| Write | For |
|-|-|
| `/shop/item` | An `item` that's a child of the root `shop` |
| `//item`, `/shop//item` | An `item` at any depth, or anywhere below `shop` |
| `/shop/*` | A child with any name |
| `/'first name'`, `/"it's"` | A name with anything but `_-.:` and the letters, marks and numbers of any script. Double a quote to include it |
| `//a[@id]` | It has the attribute |
| `//a[@lang='en']`, `//a[@lang!='en']` | It has the attribute, with that value or with another |
| `//a[@href^='https:']`, `//a[@class~='big']` | The value starts with that, or has that as one of its words |
| `//a[not(@lang='en')]` | The opposite of a test, which a node without the attribute passes |
| `//row[2]`, `//row[2..5]`, `//row[2..]` | Its position among its siblings, from 1. A range includes both ends |
| `//item(sku=@sku)/title` | Captures an attribute. If it's missing, the pattern still matches, without that capture |
| `//*(tag=name(), n=position())` | Captures the node's name and position |
| `//price[before(status)='live'](sku=before(sku))` | The text of an earlier sibling, wherever `@name` can stand |

As in XPath, a position counts the siblings that passed the step so far. So `*[2]` is the second
child, `row[2]` is the second row, and `row[@x][2]` is the second row that has an `x`. After a position
test, `position()` counts only the siblings that passed it, so `row[3](n=position())` captures 1. If
a pattern fits in several ways, captures come from the nearest ancestors, settled from the last step
back.

Nothing can depend on what comes after a node opens, so there's no `last()`, and no test of a node's
own text or children, such as XPath's `[ns='0']`.

## The text of earlier siblings
`before(name)` is the value of the nearest earlier sibling with that name, of the node that the step
is tried on. A closed node's value is its pieces of text joined, with nothing trimmed, and is empty
if it had none. A node that had a child has no value. If there's no such sibling, or the nearest has
no value, `before` acts as a missing attribute does. The sibling's own rule and mode play no part.

```stet
import local/pathrules { Matcher, Rule, RuleTable }

type Handler = article

fn read_field(edit matcher: Matcher<Handler>, name: Str, text: Str) {
  if matcher.open(name).descend { matcher.text(text) }
  matcher.close()
}

fn main() {
  pattern = "/wiki/page/revision[before(ns)='0'](title=before(title))/text"
  var matcher = RuleTable<Handler>.new([Rule { pattern, outcome: :article }]).matcher()
  _ = matcher.open("wiki")
  for (title, ns) in [("Ant", "0"), ("Talk:Ant", "1")] {
    _ = matcher.open("page")
    read_field(edit matcher, "title", title)
    read_field(edit matcher, "ns", ns)
    if matcher.open("revision").descend {
      if matcher.open("text").winner is some(winner) {
        Console.print("the text of {winner.captures.get("title") else "?"}")  // the text of Ant
      }

      matcher.close()  // text
    } else {
      Console.print("skipped a revision of {title}")  // skipped a revision of Talk:Ant
    }

    matcher.close()  // revision
    matcher.close()  // page
  }

  matcher.close()  // wiki
}
```

**A field that comes after the node isn't seen.** This matters for JSON, whose keys may come in any
order. `/price(sku=before(sku))` captures the `sku` of `{"sku": "t1", "price": 5}`, and matches with
no capture in `{"price": 5, "sku": "t1"}`. A test such as `[before(sku)]` just fails there, with no
warning. Inside `not`, a `before` test passes if the field comes later. So only use `before` where
you know the order of the fields.

`descend` is true for a node whose value a step could read, even if its rule has `:skip`. Its
descendants then still get no rule. If you leave out such a node's text, its value is empty, and if
you leave out its children, it has a value that it shouldn't.

**A long value costs its whole size in memory,** from when you send it until its parent closes or
another sibling with its name opens. That's so even if a test only needs its first bytes, and
there's no limit, so set your own if you read untrusted documents. Other text is never kept, and a
node's text is dropped as soon as it has a child. In time, a value is copied once as you send it,
and then:

| Use | What it costs for each later sibling |
|-|-|
| A test with `=`, `!=`, `^=` or no operator | No more than the longest operand does |
| A capture | One or two copies, at about 0.02 ms a megabyte each. They're kept as a captured attribute's are, and the nodes below share them |
| A test with `~=` | If it's over 1 KB, a lookup. Its words are read once, at about 1 ms a megabyte, when a sibling first asks. A shorter one is read again |

So only captures grow as the value's size times the number of siblings. A megabyte that's followed
by 100,000 siblings takes seconds to capture for them all, and milliseconds to test.

## Locations
To ask where in the document you are, start it with `rules.locating_matcher()`. That returns a
`LocatingMatcher`, which has all of a `Matcher`'s calls, with the same answers, and `location()` too.

```stet
import local/pathrules { Rule, RuleTable }

type Handler = price

fn main() {
  rules = RuleTable<Handler>.new([Rule { pattern: "//price", outcome: :price }])
  var matcher = rules.locating_matcher()
  _ = matcher.open("shop")
  for price in ["5", "five"] {
    _ = matcher.open("item")
    if matcher.open("price").winner is not none and price.to_int() is none {
      location = matcher.location() else "?"
      Console.print("bad price at {location}")  // bad price at /shop[1]/item[2]/price[1]
    }

    matcher.close()  // price
    matcher.close()  // item
  }

  matcher.close()  // shop
}
```

A location has a step for each open node, with its name and its position among the siblings with
that name, from 1. Roots are siblings, and text doesn't count. A name is in quotes only if a pattern
needs them, as in `/'it''s'[1]`. Every node has a location, even with no winner or inside a skippable
node. It's also a pattern: as a table's only rule, on the same document, it matches just that node.

A step has `*` for its name, and the node's position among all of its siblings, in two cases:
- The name has an ASCII control character, such as a line break.
- **The parent has run out of room for different names.** Counting them all would take memory that
  grows with the document, as in a JSON object whose keys are ids. So each parent has 128 KB, of
  which each new name takes its size plus 64 bytes, if it fits. That's 1,820 names of 8 bytes. A name
  that fitted is given for as long as the parent is open. A name that one of your patterns has in a
  step or a `before` takes no room, and so always fits.

Locations add about 25 ns to a node, and asking for one takes time in proportion to its length. Each
open node keeps about 200 bytes for them, rising to under half a megabyte as its room fills, plus the
table's names that its children have had. A plain `Matcher` pays nothing.

## Time and memory
A matcher works out what to do with each kind of node once, and caches that. A later node of the
same kind costs one lookup for its name, and one for each group of tests that applies to it, such as
all of a step's `=` tests of one attribute. So ten thousand names, values, prefixes or words cost
about the same as one, apart from a lookup for each of those words that the node has.

Time grows with the table plus the document. These loads are in bench/large_tables.stet, and their
times include building the table.

| Load | Time | What it costs |
|-|-|-|
| A million nodes, in 500 modes of ten rules each | 0.05 s | A node doesn't pay for the tests and captures that end other modes' patterns. |
| A million nodes, and a rule that leaves out 10,000 sellers | 0.02 s | A step's `!=` tests of one value are one group if they come in a row. So are its `not` tests with `=`, with `^=` and with `~=`, and the four kinds may be mixed. |
| 200,000 siblings that each test the words of a megabyte | 0.01 s | The value is read once. |
| 6 million nodes, and 300,000 locations as rules | 1.6 s | A position takes a binary search, and a new one only goes through the ranges that it's in. |
| 18 million nodes, and a rule for each of 30,000 columns | 0.7 s | Rules that match nothing don't crowd the others out of the cache. |

These cost more:
- Tests of different attributes or siblings are different groups, and so is each rule's
  `not(@a~='…')`. Ten thousand such groups take about 0.25 ms a node.
- **A node may pay for another mode's captures, `not` tests and `before` tests, if a step or a
  position comes after them,** since a switch could still lead to that mode. It doesn't if neither
  mode has a rule that switches, no third mode has the same capture or test, and no later step of
  the pattern has a `before`. With `//field(v=@a7)/value` and so on in 500 modes, a million fields
  take 0.1 s, or 6 s if those modes switch. Tests that need an attribute, as in
  `//field[@a='1']/value`, cost little either way.
- Keeping a short value for `before`, and reading it once, adds about 30 ns.
- A new kind of node goes through each rule's `!=` and `not` tests, and through each range that it's
  in, at about 15 ns each. That adds up if thousands of rules such as `/row[7..]` overlap.
- A node takes about 450 ns if the kinds of node don't all fit in the cache, as when ten thousand
  rules such as `//name/x` have names that come inside each other in any order.

**Read a winner's captures before your next `open`, `text` or `close`.** `stet build` and a release
then don't copy them, though `stet run` and tests always do. If you keep them for longer, or pass
them to a call that can edit the matcher, they're still right, but they're copied in full, which
takes about 90 ns for two short ones. A winner that has a capture of over 4 KB takes about 200 ns.

These are from one noisy machine, and include the time to make the events.

| Load | Time for a node |
|-|-|
| bench/main.stet: a catalog of 30 million nodes and 280 rules, in 0.7 MB | 50 to 75 ns |
| test/large.stet: one rule, or three with positions and captures | 20 ns, or 75 ns |
| bench/unusual.stet: a new matcher for every few nodes, or ancestries that never repeat | 270 to 400 ns |

Each open node keeps at most one entry, one sibling count and one captured value for each state of
the automaton. So rules that capture one attribute in different ways may each keep a copy of it. It
also keeps at most one child's value for each name that's in a `before`. Which of the table's words
a long one has is kept until another with its name and depth opens. The cache starts again when it
has grown by about 2 MB, or more for a large table or a deep document. Room that the open nodes'
captures have needed is kept for reuse, until the matcher is dropped. So are the Maps in which
winners get them, with their last values. Only one of those Maps has values of over 4 KB. What's
kept for winners can grow as the square of one rule's captures, if nodes lack different ones. The
demo imports 70 million nodes in half a megabyte.

There's no limit on depth, or on the memory for each level. If you read untrusted documents, you can
set your own limit by checking `matcher.depth()` before you open a node.

## What's proved, and what's tested
[meaning.stet](meaning.stet) says what a table means, by testing each pattern against a node's full
ancestry, with all of its own and its ancestors' earlier siblings and their values. It calls none of
the matcher's code. [proved.stet](proved.stet) has the laws that tie the real calls to it.

The proofs take each pattern as the parser read it, and each location as a list of steps. Reading a
pattern's text and writing a location's are only tested. The laws are stated for outcomes that are
Ints, though the package does nothing with an outcome but hand it back.

These answers are proved, for any rules and any events:
- **Each node gets the rule, the outcome and the captures that its full ancestry gives,** from
  `open` and again from `winner`. The cache changes no answer. A node only sees the text that
  `before` asks for, and it doesn't matter how you cut that into pieces.
- **If `descend` is false, it's safe to skip the node's content.** Nothing in it could get a rule,
  and sending it anyway, text included, changes no later winner, capture or `descend`.
- **A location's steps match its node, and no other in the document.** There's a step for each open
  node, with its position, and its own name or `*`. A name with an ASCII control character is never
  given, and any other name that's in the table always is. There's a location exactly when a node
  is open.
- A `LocatingMatcher` gives the same winners, captures and `descend` as a `Matcher`.
- A table is accepted exactly when the parser accepts each pattern, each switch is to the default
  mode or to one that has rules, and each rule's mode is reached. It then has the rules that you
  gave it. Otherwise the error names the first rule with a bad pattern or switch, or if there's
  none, the first whose mode isn't reached.
- `open` and `close` change the depth by one, and `text` leaves it. `close` fails exactly when
  nothing is open, and then changes nothing.
- Building a table, and each call of a matcher, comes to an end. How soon isn't proved.
- No text makes the pattern parser panic. In the package's own code, no index is out of range and no
  number overflows, apart from the checks at run time below.

**For a given table, memory depends on the depth and on the values that patterns read, and never on
the document's total size.** Of that rule, the limits below are proved. Memory in real bytes is only
tested, and so is keeping no text that a pattern can't read. Here `s` is the table's number of
states, which is roughly the number of steps, tests and captures in its patterns. A block list
counts as one test.
- An open node keeps at most `s` captured values, `s` sibling counts, and `3s` small entries that say
  how far the patterns have got.
- When a node closes, all of those are dropped, apart from copies in the cache and in the Maps in
  which winners get their captures.
- For `before`, each open node keeps at most one child's value for each name, and the document does
  the same for its roots. Text is only collected for the innermost open node, until it has a child.
- For locations, only the roots and the children of open nodes are counted, and each parent's names
  fit its 128 KB, reckoned as under [Locations](#locations). That counting goes on inside a skippable
  node, where a plain `Matcher` keeps only the depth.
- In a document that's never more than `d` deep, the cache holds at most `512 × (4096 + s)` bytes,
  plus `2312 + 2184s` for the last kind of node that it added, and `4241 + 32s` for each of the `d`
  levels. That reckons 4 bytes for a number, 64 for a Map's entry and 16 for another list item.

These are checked at run time, and would panic:
- That a table or a cache hasn't outgrown its 32-bit numbers, which takes about a billion states or
  rules, or 4 GB of cache, and that no count passes 2^56.
- That a winner's captures have different names. The parser refuses a pattern in which they don't,
  and that's only tested.

These are only tested:
- **What a pattern's text means, and which texts are refused.** Random tables and trees, and the
  benchmark's catalog, are compared with tests/model.tests, which starts from patterns of its own
  and shares no code with the package or with meaning.stet.
- **That a location's text is a pattern for its steps,** with quotes only where they're needed, and
  that a name outside the table is given whenever it fits. Each location in random trees is compared
  with the model's, and then run as a table's only rule.
- That `descend` is false as early as NOTES.md says, and that text is kept only for the nodes whose
  value a step could read. The proofs would allow a `descend` that's always true, and a value for
  every name in the table.
- That a matcher works out each kind of node only once, and that its cache holds 2 MB before it
  starts again. The tests in tests/caching.tests count the nodes that a matcher from
  `rules.matcher()` works out, so they don't depend on the machine's speed.
- That a table with 100,000 modes is quick to build, which test/modes.stet tries.
- That time grows with the table plus the document. test/large_tables.sh runs the five loads under
  [Time and memory](#time-and-memory), and drawn ones of their kinds, with a limit of 20 s for each.
- Memory in real bytes, with the lists' spare room, the planner's scratch space, the words of long
  values and the Maps that hold captures. test/large.stet streams 10 million nodes under a limit of
  one megabyte, fills the cache in four ways under limits of 4 to 6 MB, and goes a million levels
  deep. It reads a million items by their earlier fields in 128 KB, even past 100 MB of text that no
  pattern reads. It locates a million differently named siblings in half a megabyte.
- That a long attribute isn't read again for each word, or copied again for each node below it. Nor
  is a sibling's long value read in full by `=`, `!=` or `^=`, or copied for the nodes below the one
  that captures it. test/long_values.sh runs such loads under limits on time and memory.

Nothing but the benchmarks checks the times above.
