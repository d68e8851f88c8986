# Notes

## Open questions
None.

## Rules that must always hold
1. Each node gets the rule and the captures that testing every pattern against its full ancestry
   would give, with the values of its own and its ancestors' earlier siblings: the highest rank
   among the rules of its mode that match, and the first registered if ranks tie.
2. A subtree that's marked skippable contains no match, and no text that could change an answer.
3. Whether I skip such a subtree or read it, every other node gets the same answer. So it does
   however the text is cut into pieces.
4. A node's captures come from that node, its ancestors and their earlier siblings' values. No other
   node's text ever reaches it, and its own text and later siblings change nothing.
5. For a given table, memory depends on the tree's depth and on the length of the values that
   patterns read, and never on its total size. Text is kept only for a node whose value a step
   could read, and only until that node has a child. This holds with locations too.
6. A pattern that can't be understood is refused when I register it, and never taken to mean
   something else.
7. A table is accepted exactly when every pattern is understood, every switch is to the default mode
   or to one that has rules, and every rule's mode is reached. The default mode is reached, and so
   is any mode that a rule in a reached mode switches to. Order, patterns and ranks play no part.
8. A matcher works out each kind of node only once, until its cache is full and starts again.
9. A node's location is a pattern that's accepted, and has no ASCII control character. As a table's
   only rule, on the same document, it matches that node and no other.
10. Winners, captures and `descend` are the same with or without locations, and asking for one
    changes nothing. A matcher without locations doesn't pay for them.
11. An import's time grows with the table plus the document, and not with their product, apart from
    the costs that README.md lists.

## Other rules
- Modes work as in XSLT: each rule belongs to a mode, and only the rules of a node's mode compete
  for it. A switch doesn't move the root, so patterns are still tested against the full ancestry.
- Positions count as in XPath, and the nearest ancestor is captured when several fit.
- There's no limit on depth, or on memory for each level.
- The error is for the first rule that has a bad pattern or a switch to a mode with no rules. Only
  if there's none is it for the first rule whose mode isn't reached.
- A document may have several roots, which count as siblings. A new document needs a new matcher.
- Names and values are compared byte for byte. A prefix such as `dc:` is just part of a name.
- If a node has two attributes of one name, the first counts.
- A pattern has to start with `/` or `//`, since a bare `item` could mean either.
- These are refused: position 0, an empty range, two captures of one name in a pattern, `~=` with
  anything but one word, and an unquoted name that's `.` or `..` or has `::` or an invisible
  character.
- Only ASCII white space separates a value's words, so a no-break space doesn't.
- `descend` is false as soon as no rule of the children's mode has steps left that could go on below
  the node, unless a step could read the node's value. A step whose tests contradict each other
  still counts as one that could.
- A step could read a node's value if it has the node's name in a `before`, the pattern's earlier
  steps let it be tried on the node's siblings, and a rule of the siblings' mode has steps left that
  could go on below their parent. The step's own name and tests, and its rule's mode, play no part.
- A piece of text is a Str, like a name or an attribute, so it can't end inside a character.
- A switch to the default mode is never the error. If a table has rules, but none in the default
  mode, it's refused because rule 0's mode isn't reached. A table with no rules is accepted.
- A location's step has the node's name unless that has an ASCII control character (DEL is one), or
  its parent had no room to count it. A name that a step or a `before` of the table has is always
  counted. Each parent has 128 KB for its children's other names, in the order that they first come,
  and each takes its size plus 64 bytes. One that doesn't fit leaves the room for a shorter one.
