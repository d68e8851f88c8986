# Notes

## Open questions
None.

## Rules that must always hold
1. Each node gets the rule that testing every pattern against its full ancestry would give: the
   highest rank among the rules of its mode that match, and the first registered if ranks tie.
2. A subtree that's marked skippable contains no match.
3. Whether I skip such a subtree or read it, every other node gets the same answer.
4. A node's captures come from that node and its ancestors, and never from a node that has closed.
5. For a given table, memory depends on the tree's depth, and never on its total size.
6. A pattern that can't be understood is refused when I register it, and never taken to mean
   something else.
7. A table is accepted exactly when every pattern is understood, every switch is to the default mode
   or to one that has rules, and every rule's mode is reached. The default mode is reached, and so
   is any mode that a rule in a reached mode switches to. Order, patterns and ranks play no part.
8. A matcher works out each kind of node only once, until its cache is full and starts again.

## Other rules
- Modes work as in XSLT: each rule belongs to a mode, and only the rules of a node's mode compete
  for it. A switch doesn't move the root, so patterns are still tested against the full ancestry.
- Positions count as in XPath, and the nearest ancestor is captured when several fit.
- There's no limit on depth, or on memory for each level.
- The error is for the first rule that has a bad pattern or a switch to a mode with no rules. Only
  if there's none is it for the first rule whose mode isn't reached.
- A document may have several roots, which count as siblings. A new document needs a new matcher.
- Names and values are compared byte for byte. A prefix such as `dc:` is just part of a name.
- If a node has two attributes of one name, the first counts.
- A pattern has to start with `/` or `//`, since a bare `item` could mean either.
- These are refused: position 0, an empty range, two captures of one name in a pattern, `~=` with
  anything but one word, and an unquoted name that's `.` or `..` or has `::` or an invisible
  character.
- Only ASCII white space separates a value's words, so a no-break space doesn't.
- `descend` is false as soon as no rule of the children's mode has steps left that could go on below
  the node. A step whose tests contradict each other still counts as one that could.
- A switch to the default mode is never the error. If a table has rules, but none in the default
  mode, it's refused because rule 0's mode isn't reached. A table with no rules is accepted.
