// Laws about several calls of a matcher. This file is only here for its proofs, and the package's
// users can't import it.

import ./pathrules { Matcher }

pub type Event = open(Str, [(Str, Str)]) | close

// Reads any content inside the innermost open node, and returns the number of matches in it. It
// ignores a close that would end that node, and closes whatever the content leaves open.
pub fn read_content(edit matcher: Matcher<Int>, events: [Event]) -> Int {
  spec before = old matcher

  claim succeeds

  // Reading what could have been skipped finds nothing, and leaves no trace.
  claim if not before.stack.descend() { succeeds and result == 0 and identical(matcher, before) }

  // Whatever the content was, none of its frames, registers or captured values is kept, and those
  // of the nodes around it are as they were.
  claim matcher.depth() == before.depth()
  claim matcher.stack.frames.size == before.stack.frames.size
  claim matcher.stack.builds_on(before.stack)
  claim matcher.stack.kept.registers == before.stack.kept.registers
  claim matcher.stack.kept.captures.values == before.stack.kept.captures.values

  depth = matcher.depth()
  var matches = 0
  for event in events {
    invariant is_inside(matcher, before)
    invariant before.stack.descend() or matches == 0

    match event {
      :open(name, attributes) => matches += Int(matcher.open(name, attributes).winner is not none)
      :close => if matcher.depth() > depth { matcher.close() }
    }
  }

  while matcher.depth() > depth {
    invariant is_inside(matcher, before)
    decreases matcher.depth()

    matcher.close()
  }

  matches
}

// Whether `now` is at the node that was innermost `before`, or at one of its descendants.
spec fn is_inside(now: Matcher<Int>, before: Matcher<Int>) -> Bool {
  identical(now.rule_table, before.rule_table)
    and if before.stack.descend() {
      now.stack.builds_on(before.stack)
    } else {
      now.stack.only_skips_more_than(before.stack)
    }
}
