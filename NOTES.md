# Notes

## Open questions
- **What is a mode?** SPEC.md only says that a rule may have one "for the descendants". It's taken
  to be XSLT's idea: each rule belongs to a mode, and only the rules of a node's mode compete for
  it. A switch doesn't move the root, so patterns are still tested against the full ancestry.
- **Which siblings does a position count?** As in XPath, those that passed the rest of the step so
  far. `row[2]` is the second row, and `*[2]` is the second child.
- **Which ancestor is captured when several fit?** The nearest.
- **Should a rule that can never apply be refused?** One in a mode that nothing switches to is
  accepted, and never wins. So a misspelled `mode` silently loses that rule's nodes, and a table
  with no rule in the default mode skips every document. Refusing them would catch that, but would
  also refuse a table that includes shared rules for a mode that it doesn't use.
- **Is there a limit on memory for each level?** SPEC.md sets none, and it grows with the table. 200
  rules that capture one 1 MB attribute under different names keep 200 MB while its node is open,
  and 1,000 rules such as `//name(v=@v)//x` take 300 MB at a depth of 10,000. Captures could share
  their text, and `open` could refuse a document that's too deep.

## Rules that must always hold
1. Each node gets the rule that testing every pattern against its full ancestry would give: the
   highest rank among the rules of its mode that match, and the first registered if ranks tie.
2. A subtree that's marked skippable contains no match.
3. Whether I skip such a subtree or read it, every other node gets the same answer.
4. A node's captures come from that node and its ancestors, and never from a node that has closed.
5. For a given table, memory depends on the tree's depth, and never on its total size.
6. A pattern that can't be understood is refused when I register it, and never taken to mean
   something else.

## Other rules
- A document may have several roots, which count as siblings. A new document needs a new matcher.
- Names and values are compared byte for byte. A prefix such as `dc:` is just part of a name.
- If a node has two attributes of one name, the first counts.
- A pattern has to start with `/` or `//`, since a bare `item` could mean either.
- These are refused: position 0, an empty range, two captures of one name in a pattern, `~=` with
  anything but one word, and an unquoted name that's `.` or `..` or has `::` or an invisible
  character.
- Only ASCII white space separates a value's words, so a no-break space doesn't.
- `descend` is false as soon as no rule of the children's mode has steps left that could go on below
  the node. A step whose tests contradict each other still counts as one that could.
- A switch to the default mode is accepted even if that has no rules.
