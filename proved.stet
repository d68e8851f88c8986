// Laws about several calls of a matcher. This file is only here for its proofs, and the package's
// users can't import it.

import ./pathrules { Matcher }
import ./stack { Stack }

pub type Event = open(Str, [(Str, Str)]) | close

// Reads any content inside the innermost open node, and returns the number of matches in it. It
// ignores a close that would end that node, and closes whatever the content leaves open.
pub fn read_content(edit matcher: Matcher<Int>, events: [Event]) -> Int {
  spec before = old matcher

  tested claim succeeds

  // Reading what could have been skipped finds nothing, and leaves no trace.
  tested claim if not before.stack.descend() {
    succeeds and result == 0 and identical(matcher, before)
  }

  // Whatever the content was, none of its frames, states or captures is kept, and those of the
  // nodes around it are as they were.
  tested claim matcher.depth() == before.depth()
  tested claim matcher.stack.frames == before.stack.frames
  tested claim matcher.stack.active == before.stack.active
  tested claim matcher.stack.captures.values == before.stack.captures.values

  depth = matcher.depth()
  var matches = 0
  for event in events {
    invariant is_inside(matcher, before)
    invariant before.stack.descend() or matches == 0

    match event {
      :open(name, attributes) => matches += Int(matcher.open(name, attributes).winner is not none)
      :close => if matcher.depth() > depth { matcher.close() }
    }
  }

  while matcher.depth() > depth {
    invariant is_inside(matcher, before)
    decreases matcher.depth()

    matcher.close()
  }

  matches
}

// Whether `now` is at the node that was innermost `before`, or at one of its descendants.
spec fn is_inside(now: Matcher<Int>, before: Matcher<Int>) -> Bool {
  identical(now.rule_table, before.rule_table)
    and if before.stack.descend() {
      builds_on(now.stack, before.stack)
    } else {
      now.stack.only_skips_more_than(before.stack)
    }
}

spec fn builds_on(now: Stack, before: Stack) -> Bool {
  depth = before.frames.size
  before.frames.is_prefix_of(now.frames)
    and before.active.is_prefix_of(now.active)
    and before.captures.values.is_prefix_of(now.captures.values)
    and (every at in depth..now.frames.size { now.frames[at].first_active >= before.active.size })
    and if now.frames.size == depth {
      now.active.size == before.active.size
        and now.captures.values.size == before.captures.values.size
    } else {
      now.frames[depth].first_active == before.active.size
    }
}
