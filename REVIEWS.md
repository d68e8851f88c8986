# Reviews

## 2027-01-07, at b4c2c7c
I found no wrong answer and no panic. I found two loads that take minutes where seconds would do.
Times are from `stet build`, in a project that added the package, on a noisy machine.

### Bugs
Both have many position tests on one step. README.md says that a new kind of node goes through those
one by one, but not that this can come to minutes.

1. **A table of logged locations takes time that grows as the square of their number.**
   - Input: a `shop` has 3,000,000 `item`s, each with a `price`. A first pass logged the location of
     every tenth price, and a second pass has those 300,000 as its rules: `/shop[1]/item[10]/price[1]`,
     `/shop[1]/item[20]/price[1]` and so on.
   - Right: 300,000 winners in a few seconds, since the package is for matching many patterns at
     once, and offers a location as a pattern. With `item[@id='10']` and so on in place of the
     positions, the same load takes 1.5 s.
   - Seen: 300,000 winners after **181 s**. With 100,000 rules and a million items it takes 17 s, and
     with 25,000 rules and 250,000 items, 1.3 s.

2. **Rules that match nothing make a wide sheet over a hundred times slower.**
   - Input: there's a rule for each of 30,000 columns, from `/t/row/c[1]/v` to `/t/row/c[30000]/v`,
     and 200 more, from `/t/head/f0` to `/t/head/f199`. The root `t` has 300 identical `row`s, each
     with 30,000 `<c><v/></c>`. It has no `head`.
   - Right: 9,000,000 winners in a few seconds. It takes 1.1 s without the 200 rules, and no node
     comes near them.
   - Seen: 9,000,000 winners after **153 s**, or 8,500 ns a node. With 5,000 columns, the 200 rules
     take it from 0.2 s to 5 s. With 16,384 columns, they take it from 0.8 s to 44 s or more, though
     60 such rules cost nothing.

### For the owner to decide
README.md or NOTES.md names each of these gaps. I tried them, and they could hurt a user.
- **Should `~=` read a sibling's long value again for each later sibling?** With the rule
  `/v[before(k)~='x']`, a `k` of 1 MB and then 100,000 `v`s took 167 s. That's about 1.4 MB of XML,
  so a small untrusted document can stall an import. With `/v[before(k)~='word']/a` and
  `/v[before(k)~='x']/b`, and a `k` that repeats `word`, each `v` takes four times as long again.
- **Should a field that comes too late go unnoticed?** README.md warns that a test fails, but inside
  `not` it passes. `/price[not(before(status)='gone')]` leaves out the price of
  `{"status": "gone", "price": 5}`, and imports that of `{"price": 5, "status": "gone"}`.
- **Should line breaks and controls outside ASCII get a `*` step too?** U+0085, U+2028, U+2029, U+009B
  and U+202E all come out in a location as they are, in quotes. The ticket only asks about ASCII, but
  these can split or disguise a line in some log viewers.
- **Is 128 KB the right room for names?** After 1,820 different names of 8 bytes, even an `item` is
  `*[1821]`, unless the table has that name. The location is still right.
- **Should memory have a limit?** A `before` value of 100 MB peaks at 96 MB, or 287 MB if it's
  captured. With locations, 1,000 levels that each have 1,820 different names take 143 MB.

### What else I tried
- About 62,000 random tables and 2.4 million nodes, against a model written in Python from README.md
  and NOTES.md. They had every kind of test and capture, tied and extreme ranks, modes, odd names,
  both quotes, spaces in patterns, repeated attributes, values on each side of 4 KB, text in pieces,
  and skippable content both sent and left out. Both kinds of matcher agreed with it on each winner,
  capture and `descend`, and on `winner()` after each text and close. So did each location, and the
  errors for 38,000 more tables with bad modes.
- Every Unicode character, as a name and inside one. Each location was accepted, matched only its
  node, and had no needless quotes. So did the location of a node a million levels deep.
- The last name that fits a parent's room and the first that doesn't, by count and by size.
- 54 malformed, borderline or XPath-like patterns. None was taken to mean something else.
- A capture of 1 MB that's read after `location()`, and an outcome of 10,000 texts. Neither is copied
  for each node.
- README.md's three examples, and the demo with CR LF, a byte order mark and the same catalog twice.
