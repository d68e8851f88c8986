# pathrules

pathrules is a Stet package for importing nested documents, such as XML or JSON, that are too large
to hold in memory. You give it a table of rules, each with a path pattern such as `/shop/item/price`.
You then read the document with a parser of your choice, and tell the package as each node opens and
closes. It tells you which rule the node gets, what that rule captured, and whether you can skip the
node's content.

## Running an import
Create a program, and add the package to it:

    stet new importer tool empty
    cd importer
    stet add PATH/TO/THIS/FOLDER local/pathrules

Put this in src/main.stet. Its calls of `open` and `close` stand for those that your parser makes.

```stet
import local/pathrules { Rule, RuleTable }

type Handler = price | draft

fn main() {
  rules = RuleTable<Handler>.new([
    Rule { pattern: "/shop/item(sku=@sku)//price[1]", outcome: :price },
    Rule { pattern: "/shop/item[@draft]", outcome: :draft, descendants: :skip },
  ])

  // The document is <shop><item sku="t1"><price/></item><about>…</about></shop>.
  var matcher = rules.matcher()
  _ = matcher.open("shop")
  _ = matcher.open("item", [("sku", "t1")])
  if matcher.open("price").winner is some(winner) {
    Console.print("{winner.outcome} of {winner.captures.get("sku") else "?"}")
  }

  matcher.close()  // price
  matcher.close()  // item

  if not matcher.open("about").descend { Console.print("nothing in here can match") }
  matcher.close()  // A skipped node is still closed.
  matcher.close()  // shop
}
```

`stet run` then prints:

    price of t1
    nothing in here can match

[demo/main.stet](demo/main.stet) is a whole streaming importer to start from. Run it in this folder:

    stet build demo/main.stet -o tmp/demo && tmp/demo < demo/catalog.txt

## Calls
| Call | What it does |
|-|-|
| `RuleTable.new(rules)` | Builds a table, or fails with a `RuleError` that says which rule is wrong, and where. |
| `rules.matcher()` | Starts a document. Each document needs a new matcher, and any number can share one table. |
| `rules.locating_matcher()` | Starts a document with [locations](#locations). |
| `matcher.open(name, attributes)` | Begins a node, and returns its `winner`, if it has one, and whether to `descend`. |
| `matcher.text(piece)` | Adds a piece of text to the innermost open node, for `before` to read. It never fails, and is ignored if nothing is open. |
| `matcher.close()` | Ends the innermost open node, or fails with `NothingOpen`. |
| `matcher.winner()` | Returns the innermost open node's winner again, for handling its text or its end. |
| `matcher.depth()` | Returns the number of open nodes. |
| `matcher.location()` | Returns where the innermost open node is, or none if nothing is open. Only a `LocatingMatcher` has this. |

A winner has the rule's `outcome`, its position in the list as `rule`, and a Map of `captures`. If
`descend` is false, you may leave out the events inside that node, its text included, or send them
anyway.

## Rules
| Field | Meaning |
|-|-|
| `pattern` | Which nodes it matches. |
| `outcome` | A value of your own type, which you get back. |
| `rank` | The highest rank wins, and then the earliest rule. The default is 0. |
| `mode` | The rule only applies to nodes in this mode. The default is `default_mode`, which roots are in. |
| `descendants` | If the rule wins, its node's descendants stay in the `:same_mode` (the default), switch to `:mode("name")`, or get no rule at all, with `:skip`. |

As in XSLT, only the rules of a node's mode compete for it. A pattern always starts at the top of
the document, in any mode.

Since a mode may be misspelled, a table is refused if it switches to a mode that has no rules, apart
from the default, or has a rule in a mode that can't be reached from the default. There's no option
to turn this off, so if you share rules between tables, leave out the modes that a table doesn't use.
The error names the first rule with a bad pattern or switch, or else the first whose mode isn't
reached.

## Patterns
A pattern is a series of steps. Each is `/` or `//`, a name or `*`, and then any tests and captures.

| Write | For |
|-|-|
| `/shop/item` | An `item` that's a child of the root `shop` |
| `//item`, `/shop//item` | An `item` at any depth, or anywhere below `shop` |
| `/shop/*` | A child with any name |
| `/'first name'`, `/"it's"` | A name with anything but `_-.:` and the letters, marks and numbers of any script. Double a quote to include it |
| `//a[@id]` | It has the attribute |
| `//a[@lang='en']`, `//a[@lang!='en']` | It has the attribute, with that value or with another |
| `//a[@href^='https:']`, `//a[@class~='big']` | The value starts with that, or has that as one of its words |
| `//a[not(@lang='en')]` | The opposite of a test, which a node without the attribute passes |
| `//row[2]`, `//row[2..5]`, `//row[2..]` | Its position among its siblings, from 1. A range includes both ends |
| `//item(sku=@sku)/title` | Captures an attribute. If it's missing, the pattern still matches, without that capture |
| `//*(tag=name(), n=position())` | Captures the node's name and position |
| `//price[before(status)='live'](sku=before(sku))` | The text of an earlier sibling, wherever `@name` can stand |

As in XPath, a position counts the siblings that passed the step so far. So `*[2]` is the second
child, `row[2]` is the second row, and `row[@x][2]` is the second row that has an `x`. After a position
test, `position()` counts only the siblings that passed it, so `row[3](n=position())` captures 1. If
a pattern fits in several ways, captures come from the nearest ancestors, settled from the last step
back.

Nothing can depend on what comes after a node opens, so there's no `last()`, and no test of a node's
own text or children, such as XPath's `[ns='0']`.

## The text of earlier siblings
`before(name)` is the value of the nearest earlier sibling with that name, of the node that the step
is tried on. A closed node's value is its pieces of text joined, with nothing trimmed, and is empty
if it had none. A node that had a child has no value. If there's no such sibling, or the nearest has
no value, `before` acts as a missing attribute does. The sibling's own rule and mode play no part.

For example, `/wiki/page/revision[before(ns)='0'](title=before(title))/text` matches the `text` of
each page whose `ns` is `0`, and captures that page's `title`. For this to work, pass a node's text
to `matcher.text` whenever its `descend` is true.

**A field that comes after the node isn't seen.** This matters for JSON, whose keys may come in any
order. `/price(sku=before(sku))` captures the `sku` of `{"sku": "t1", "price": 5}`, and matches with
no capture in `{"price": 5, "sku": "t1"}`. A test such as `[before(sku)]` just fails there, with no
warning. Inside `not`, a `before` test passes if the field comes later. So only use `before` where
you know the order of the fields.

`descend` is true for a node whose value a step could read, even if its rule has `:skip`. Its
descendants then still get no rule. If you leave out such a node's text, its value is empty, and if
you leave out its children, it has a value that it shouldn't.

## Locations
To ask where in the document you are, start it with `rules.locating_matcher()`. That returns a
`LocatingMatcher`, which has all of a `Matcher`'s calls, and `location()` too.

A location such as `/shop[1]/item[2]/price[1]` has a step for each open node, with its name and its
position among the siblings with that name. A document may have several roots, which are siblings,
and text doesn't count. A name is in quotes only if a pattern needs them. Every node has a location,
even inside a skippable node. It's also a pattern: as a table's only rule, on the same document, it
matches just that node.

A step has `*` for its name, and the node's position among all of its siblings, in two cases:
- The name has an ASCII control character, such as a line break.
- **The parent has run out of room for different names,** as a JSON object may if its keys are ids.
  Each parent has 128 KB, of which a new name takes its size plus 64 bytes, so 1,820 names of 8 bytes
  fit. A name that fitted is given for as long as the parent is open. One that your patterns have in
  a step or a `before` takes no room.

## Time and memory
An import's time grows with the table plus the document. A matcher works out what to do with each
kind of node once, and caches that, so a node usually takes 20 to 75 ns. Its memory depends on the
table, the document's depth and the values that patterns read, and never on the document's size. The
catalog in bench/main.stet has 30 million nodes and 280 rules, and is imported in 0.7 MB.

- **Read a winner's captures before your next `open`, `text` or `close`.** `stet build` and a release
  then don't copy them, though `stet run` and tests always do. If you keep them for longer, or pass
  them to a call that can edit the matcher, they're still right, but they're copied in full, which
  takes about 90 ns for two short ones.
- **A value that `before` could read costs its whole size in memory,** even if a test only needs its
  first bytes. It's kept until its parent closes or another sibling with its name opens. Other text
  is never kept, and a node's text is dropped as soon as it has a child.
- **There's no limit on depth, on a value's size or on the memory for each level.** If you read
  untrusted documents, set your own: check `matcher.depth()`, and count the text that you send.

[Costs in detail](#costs-in-detail) covers large tables and rare loads.

## What's proved, and what's tested
[meaning.stet](meaning.stet) says what a table means, by testing each pattern against a node, its
ancestors and their earlier siblings. It calls none of the matcher's code. [proved.stet](proved.stet)
has the laws that tie the real calls to it. They take each pattern as the parser read it, and are
stated for outcomes that are Ints, though the package only ever hands an outcome back.

These are proved, for any rules and any events:
- **Each node gets the rule, the outcome and the captures that its full ancestry gives,** from
  `open` and again from `winner`. Neither the cache nor how you cut text into pieces changes that.
- **If `descend` is false, it's safe to skip the node's content.** Nothing in it could get a rule,
  and sending it anyway changes no later winner, capture or `descend`.
- **A location's steps match its node, and no other in the document.** They never have a name with
  an ASCII control character, and always have any other that's in the table. There's a location
  exactly when a node is open.
- A `LocatingMatcher` gives the same winners, captures and `descend` as a `Matcher`.
- A table is refused exactly when the parser refuses a pattern or a mode is wrong, with the error
  that [Rules](#rules) describes. Otherwise it has the rules that you gave it.
- A matcher stays within the [limits on what's kept](#limits-on-whats-kept).
- `open` and `close` change the depth by one, and `text` leaves it. `close` fails exactly when
  nothing is open, and then changes nothing.
- Building a table, and each call of a matcher, comes to an end.
- No text makes the pattern parser panic. In the package's own code, no index is out of range and no
  number overflows, apart from the checks below.

These are checked at run time, and would panic:
- A table or a cache mustn't outgrow its 32-bit numbers, which takes about a billion states or
  rules, or 4 GB of cache. No count may pass 2^56.
- A winner's captures must have different names. The parser refuses a pattern in which they don't,
  and that's only tested.

These are only tested:
- **A pattern's text means what this page says, or is refused.** Random tables and trees are
  compared with tests/model.tests, which shares no code with the package or with meaning.stet.
- **A location's text is a pattern for its steps,** with quotes only where they're needed, and a name
  outside the table is given whenever it fits.
- `descend` is false as early as [NOTES.md](NOTES.md) says, and only text that a step could read is
  kept. The proofs would allow a `descend` that's always true, and a value for every name in the table.
- A matcher works out each kind of node only once, until its cache is full.
- Time grows with the table plus the document, and long values aren't needlessly read or copied
  again. The scripts in test/ run large loads under time limits, but nothing checks the exact times
  on this page.
- Memory stays small in real bytes, which include spare room and scratch space. test/large.stet
  streams up to 10 million nodes, and a million levels, under memory limits.

## Costs in detail
Most imports can ignore this section. Its times are from one noisy machine.

### Large tables
A cached node costs one lookup for its name, and one for each group of tests that applies to it,
such as all of a step's `=` tests of one attribute. So ten thousand names, values, prefixes or words
cost about the same as one, apart from a lookup for each of those words that the node has. A
position takes a binary search.

A *block list* is a run of tests in one step that leave values out, as `[@a!='x'][@a!='y']` does.
Its `!=` tests of one attribute or sibling count as one test. So do its `not` tests with `=`, with
`^=` and with `~=`, and the four kinds may be mixed.

These loads are in bench/large_tables.stet, and their times include building the table.

| Load | Time |
|-|-|
| A million nodes, in 500 modes of ten rules each | 0.05 s |
| A million nodes, and a block list of 10,000 sellers | 0.02 s |
| 6 million nodes, and 300,000 locations as rules | 1.6 s |
| 18 million nodes, and a rule for each of 30,000 columns | 0.7 s |

Some tables are slower, and are the exceptions to the rule on how time grows:
- Tests of different attributes or siblings are different groups, and so is each rule's
  `not(@a~='…')`. Ten thousand groups take about 0.25 ms a node.
- A new kind of node goes through each rule's `!=` and `not` tests, and through each range that it's
  in, at about 15 ns each. That adds up if thousands of rules such as `/row[7..]` overlap.
- A node that isn't in the cache takes 270 to 450 ns. Most aren't if each document has only a few
  nodes, or if ancestries never repeat, as when ten thousand rules such as `//name/x` have names that
  come inside each other in any order.
- Hundreds of modes can slow each other down, as the next section explains.

### Many modes
**A node may pay for the rules of modes that it isn't in.** Say that the mode `m7` has the rule
`//field(v=@a7)/value`. A `field` in another mode could get a rule that switches its children to
`m7`, so it has to capture `@a7` just in case. With a rule like that in each of 500 modes, a million
fields take 6 s. A `not` or `before` test costs the same way if a step or a position comes after it.

To avoid this, put all the rules that switch in the default mode. The same million fields then take
0.1 s. A node is spared another mode's capture or test when all of these hold:
- Neither the node's mode nor the rule's has a rule that switches.
- No third mode has the same capture or test.
- No later step of the pattern has a `before`.

A node never pays for the tests and captures that end another mode's patterns. It pays little for a
test that needs an attribute, as in `//field[@a='1']/value`.

### Siblings' values
A value is copied once as you send it. Keeping a short one and reading it once adds about 30 ns. Each
later sibling then pays for how it uses the value:
- A test with `=`, `!=`, `^=` or no operator reads no more of it than the longest operand's length.
- A test with `~=` reads it again if it's at most 1 KB. A longer one is read only once, at about 1 ms
  a megabyte. Which of the table's words it has is kept until another with its name and depth opens.
- **A capture copies it for each sibling,** once or twice, at about 0.02 ms a megabyte. So a megabyte
  takes seconds to capture for 100,000 siblings. The nodes below a sibling share its copy.

### Captures, locations and the cache
- Rules that capture one attribute in different ways may each keep a copy of it. A winner that has a
  capture of over 4 KB takes about 200 ns.
- The room that captures have needed is kept for reuse until the matcher is dropped. So are the Maps
  in which winners get them, with their last values, though only one has values of over 4 KB. **Those
  Maps can grow as the square of one rule's captures,** if nodes lack different ones.
- Locations add about 25 ns to a node, and asking for one takes time in proportion to its length.
  Each open node keeps about 200 bytes for them, rising to under half a megabyte as its room for names
  fills, plus the table's names that its children have had. A plain `Matcher` pays nothing.
- The cache starts again when it has grown by about 2 MB, or more for a large table or a deep
  document.

### Limits on what's kept
These limits are proved. Here `s` is the table's number of states, which is roughly the number of
steps, tests and captures in its patterns.
- An open node keeps at most `s` captured values, `s` sibling counts, and `3s` small entries that say
  how far the patterns have got. When it closes, all of those are dropped, apart from copies in the
  cache and in the winners' Maps.
- For `before`, each open node keeps at most one child's value for each name, and the document does
  the same for its roots. Text is only collected for the innermost open node, until it has a child.
- For locations, only the roots and the children of open nodes are counted, and each parent's names
  fit its [room](#locations). That counting goes on inside a skippable node, where a plain `Matcher`
  keeps only the depth.
- In a document that's never more than `d` deep, the cache holds at most `512 × (4096 + s)` bytes,
  plus `2312 + 2184s` for the last kind of node that it added, and `4241 + 32s` for each of the `d`
  levels. That reckons 4 bytes for a number, 64 for a Map's entry and 16 for another list item.
