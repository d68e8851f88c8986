# Notes

## Rules that must always hold
1. Each node gets the rule and the captures that testing every pattern against its full ancestry
   would give, with the values of its own and its ancestors' earlier siblings. No other node's text
   ever reaches it. Its own text, its later siblings and how text is cut into pieces change nothing.
2. A subtree that's marked skippable contains no match, and no text that could change an answer.
   Whether I skip it or read it, every other node gets the same answer.
3. For a given table, memory depends on the tree's depth and on the length of the values that
   patterns read, and never on its total size. Text is kept only for a node whose value a step
   could read, and only until that node has a child. This holds with locations too.
4. A pattern that can't be understood is refused when I register it, and never taken to mean
   something else.
5. A table is accepted exactly when every pattern is understood, every switch is to the default mode
   or to one that has rules, and every rule's mode is reached. The default mode is reached, and so
   is any mode that a rule in a reached mode switches to, whatever the rules' order, patterns and
   ranks. So an empty table is accepted. If a table has rules but none in the default mode, it's
   rule 0's mode that's at fault, and never a switch to the default mode.
6. A matcher works out each kind of node only once, until its cache is full and starts again.
7. A node's location is a pattern that's accepted, and has no ASCII control character. As a table's
   only rule, on the same document, it matches that node and no other.
8. Winners, captures and `descend` are the same with or without locations, and asking for one
   changes nothing. A matcher without locations doesn't pay for them.
9. An import's time grows with the table plus the document, and not with their product, apart from
   the costs that README.md lists.

## Other rules
- Names and values are compared byte for byte. A prefix such as `dc:` is just part of a name.
- If a node has two attributes of one name, the first counts.
- Only ASCII white space separates a value's words, so a no-break space doesn't.
- A piece of text is a Str, like a name or an attribute, so it can't end inside a character.
- A pattern is refused if it doesn't start with `/` or `//`, or if it has position 0, an empty
  range, two captures of one name, `~=` with anything but one word, or an unquoted name that's `.`
  or `..` or has `::` or an invisible character.
- `descend` is false as soon as no rule of the children's mode has steps left that could go on below
  the node, unless a step could read the node's value. A step whose tests contradict each other
  still counts as one that could go on.
- A step could read a node's value if it has the node's name in a `before`, the pattern's earlier
  steps let it be tried on the node's siblings, and a rule of the siblings' mode has steps left that
  could go on below their parent. The step's own name and tests, and its rule's mode, play no part.
- In a location, DEL counts as an ASCII control character. A line break or a control outside ASCII,
  such as U+2028, is given as it is, in quotes.
- Names take their parent's room for locations in the order that they first come. One that doesn't
  fit leaves the room for a shorter one.
