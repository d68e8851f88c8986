# Notes

## Open questions
- **What is a mode?** SPEC.md only says that a rule may have one "for the descendants". It's taken
  to be XSLT's idea: each rule belongs to a mode, and only the rules of a node's mode compete for
  it. A switch doesn't move the root, so patterns are still tested against the full ancestry.
- **Which siblings does a position count?** As in XPath, those that passed the rest of the step so
  far. `row[2]` is the second row, and `*[2]` is the second child.
- **Which ancestor is captured when several fit?** The nearest.

## Rules that must always hold
1. Each node gets the rule that testing every pattern against its full ancestry would give: the
   highest rank among the rules of its mode that match, and the first registered if ranks tie.
2. A subtree that's marked skippable contains no match.
3. Whether I skip such a subtree or read it, every other node gets the same answer.
4. A node's captures come from that node and its ancestors, and never from a node that has closed.
5. For a given table, memory depends on the tree's depth, and never on its total size.
6. A pattern that can't be understood is refused when I register it, and never taken to mean
   something else.

## Other rules
- A document may have several roots, which count as siblings. A new document needs a new matcher.
- Names and values are compared byte for byte. A prefix such as `dc:` is just part of a name.
- If a node has two attributes of one name, the first counts.
- A pattern has to start with `/` or `//`, since a bare `item` could mean either.
- These are refused: position 0, an empty range, two captures of one name in a pattern, `~=` with
  anything but one word, and an unquoted name that's `.` or `..` or has `::`.
- `descend` is false as soon as no rule of the children's mode has steps left that could go on below
  the node. A step whose tests contradict each other still counts as one that could.
- A rule in a mode that nothing switches to is accepted, and never wins.
