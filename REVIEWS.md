# Reviews
Each is as it was written. The four bugs below have since been fixed, as has the cost of `~=` on a
sibling's long value. The owner left the rest as it is, and README.md has the warnings.

## 2027-01-07, at b4c2c7c
I found no wrong answer and no panic. I found two loads that take minutes where seconds would do.
Times are from `stet build`, in a project that added the package, on a noisy machine.

### Bugs
Both have many position tests on one step. README.md says that a new kind of node goes through those
one by one, but not that this can come to minutes.

1. **A table of logged locations takes time that grows as the square of their number.**
   - Input: a `shop` has 3,000,000 `item`s, each with a `price`. A first pass logged the location of
     every tenth price, and a second pass has those 300,000 as its rules: `/shop[1]/item[10]/price[1]`,
     `/shop[1]/item[20]/price[1]` and so on.
   - Right: 300,000 winners in a few seconds, since the package is for matching many patterns at
     once, and offers a location as a pattern. With `item[@id='10']` and so on in place of the
     positions, the same load takes 1.5 s.
   - Seen: 300,000 winners after **181 s**. With 100,000 rules and a million items it takes 17 s, and
     with 25,000 rules and 250,000 items, 1.3 s.

2. **Rules that match nothing make a wide sheet over a hundred times slower.**
   - Input: there's a rule for each of 30,000 columns, from `/t/row/c[1]/v` to `/t/row/c[30000]/v`,
     and 200 more, from `/t/head/f0` to `/t/head/f199`. The root `t` has 300 identical `row`s, each
     with 30,000 `<c><v/></c>`. It has no `head`.
   - Right: 9,000,000 winners in a few seconds. It takes 1.1 s without the 200 rules, and no node
     comes near them.
   - Seen: 9,000,000 winners after **153 s**, or 8,500 ns a node. With 5,000 columns, the 200 rules
     take it from 0.2 s to 5 s. With 16,384 columns, they take it from 0.8 s to 44 s or more, though
     60 such rules cost nothing.

### For the owner to decide
README.md or NOTES.md names each of these gaps. I tried them, and they could hurt a user.
- **Should `~=` read a sibling's long value again for each later sibling?** With the rule
  `/v[before(k)~='x']`, a `k` of 1 MB and then 100,000 `v`s took 167 s. That's about 1.4 MB of XML,
  so a small untrusted document can stall an import. With `/v[before(k)~='word']/a` and
  `/v[before(k)~='x']/b`, and a `k` that repeats `word`, each `v` takes four times as long again.
- **Should a field that comes too late go unnoticed?** README.md warns that a test fails, but inside
  `not` it passes. `/price[not(before(status)='gone')]` leaves out the price of
  `{"status": "gone", "price": 5}`, and imports that of `{"price": 5, "status": "gone"}`.
- **Should line breaks and controls outside ASCII get a `*` step too?** U+0085, U+2028, U+2029, U+009B
  and U+202E all come out in a location as they are, in quotes. The ticket only asks about ASCII, but
  these can split or disguise a line in some log viewers.
- **Is 128 KB the right room for names?** After 1,820 different names of 8 bytes, even an `item` is
  `*[1821]`, unless the table has that name. The location is still right.
- **Should memory have a limit?** A `before` value of 100 MB peaks at 96 MB, or 287 MB if it's
  captured. With locations, 1,000 levels that each have 1,820 different names take 143 MB.

### What else I tried
- About 62,000 random tables and 2.4 million nodes, against a model written in Python from README.md
  and NOTES.md. They had every kind of test and capture, tied and extreme ranks, modes, odd names,
  both quotes, spaces in patterns, repeated attributes, values on each side of 4 KB, text in pieces,
  and skippable content both sent and left out. Both kinds of matcher agreed with it on each winner,
  capture and `descend`, and on `winner()` after each text and close. So did each location, and the
  errors for 38,000 more tables with bad modes.
- Every Unicode character, as a name and inside one. Each location was accepted, matched only its
  node, and had no needless quotes. So did the location of a node a million levels deep.
- The last name that fits a parent's room and the first that doesn't, by count and by size.
- 54 malformed, borderline or XPath-like patterns. None was taken to mean something else.
- A capture of 1 MB that's read after `location()`, and an outcome of 10,000 texts. Neither is copied
  for each node.
- README.md's three examples, and the demo with CR LF, a byte order mark and the same catalog twice.

## 2027-01-07, a second review, at c62d67a
I looked where the review above didn't. I found no wrong answer and no panic in the package, and two
more loads that take minutes. The code hasn't changed, so the two bugs above are still open. Times
are from `stet build`, in a project that added the package, on a noisy machine.

### Bugs
1. **A node is slowed by the rules of modes that it isn't in.**
   - Input: there are 500 types of record, each with a mode and ten attributes of its own. For type
     7, `/rec[@type='t7']` switches to the mode `t7`, which has ten rules, from `//field[@a7_0]` to
     `//field[@a7_9]`. The document has 100,000 `rec` roots, of each type in turn. Each has ten
     `field`s, one with each of its type's attributes.
   - Right: a million `field`s get their rules in about a second at most. README.md says that a rule
     only applies to nodes in its mode, and that a node pays for the tests that apply to it, which
     is ten here. With no modes, and rules such as `/rec[@type='t7']//field[@a7_0]`, it takes 0.05 s.
   - Seen: they all get a rule, after **74 s**. With 100 types it takes 3.6 s. Even if every record
     is of the last type, so that 499 modes are never entered, a `field` takes 35,000 ns.

2. **A block list in one pattern costs its whole length for every node, even identical ones.**
   - Input: the only rule leaves out 10,000 sellers, as `/shop/item[@seller!='s0'][@seller!='s1']`
     and so on. A `shop` has a million `item`s, which all have `seller="good"`.
   - Right: a million winners in about a second at most. These are one step's tests of one
     attribute, and README.md only says that a *new* kind of node goes through `!=` tests one by one.
     The same list as 10,000 `=` rules ahead of `/shop/item` takes 0.04 s.
   - Seen: a million winners after **158 s**, or 13 s with 1,000 sellers. A list of
     `[not(@seller^='s0')]` tests is about as slow.

### For the owner to decide
- **Should the Maps that are kept for winners have a limit?** README.md says that they're kept, but
  not that they can grow as the square of a rule's captures. `/row(c1=@c1, …, c5000=@c5000)` takes
  5 MB if every row is full, with `12.50` for each value. If 5,000 rows each have one attribute
  fewer than the last, as when trailing blanks are left out, it peaks at **1.8 GB**, at a depth of
  one. With 2,000 captures it's 54 MB after 200 such rows, and levels off at 300 MB after 2,000. So
  the table does bound it, but an importer sees its memory grow with the document.
- **Should `position()` after a position test be refused, or explained?** `/row[3](n=position())`
  captures `1`. `/row[2..](n=position())`, which skips a heading, numbers the second row `1`, where
  `/row(n=position())[2..]` numbers it `2`. That follows from README.md, but is easy to miss.
- **Should the demo refuse quotes?** Its format has none, yet it's the importer that users start
  from. It takes `item sku=t1 name="Cold draft beer"` for a draft, and drops its title and price. It
  silently leaves out `price currency="EUR": 3`, and `title:Saw` too. It exits with 0 each time.

### What else I tried
- 4.2 million pattern texts, against a grammar written in Python: every series of up to four of 29
  tokens in five places, and 500,000 mutations of good patterns. Both accepted the same 90,138. No
  error's offset was past the end or inside a character. Positions of 2^63 - 1 work.
- 2,000 random tables with captures on each side of 4 KB, and Texts as outcomes. Answers were the
  same when read at once, when kept to the document's end, after going back to a copy of the
  matcher, and from four matchers that shared a table through `cores.map`.
- Passing a winner's captures back to its own matcher, as a name, an attribute and text.
- 23 ways for a caller to read a decision, such as by a helper, a `match` or `?.`. None copied a
  capture of 1 MB.
- 60,000 operands of `=`, `^=` and `~=`, as padded ids, addresses and URLs. A million small documents
  from a table of 100,000 rules. 10,000 CSS-like rules on random classes. Twenty `//` steps with
  captures, 300,000 levels deep, which took 700 MB. Each took two seconds or less.
- `stet release` of a program that added the package.
- The demo with its catalog cut short at each byte, with tabs, with no input, and with one shop
  inside another.
