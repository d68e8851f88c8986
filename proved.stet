// Laws about several calls of a matcher. This file is only here for its proofs, and the package's
// users can't import it.

import ./kept
import ./pathrules { Matcher }

pub type Event = open(Str, [(Str, Str)]) | close

// Reads any content inside the innermost open node, and returns the number of matches in it. It
// ignores a close that would end that node, and closes whatever the content leaves open.
pub fn read_content(edit matcher: Matcher<Int>, events: [Event]) -> Int {
  spec before = old matcher

  claim succeeds

  // Reading what could have been skipped finds nothing, and leaves no trace.
  claim if not before.stack.descend() { succeeds and result == 0 and identical(matcher, before) }

  // Whatever the content was, none of its frames, registers or captured values is kept, and those
  // of the nodes around it are as they were.
  claim matcher.depth() == before.depth()
  claim matcher.stack.frames.size == before.stack.frames.size
  claim matcher.stack.builds_on(before.stack)
  claim matcher.stack.kept.registers == before.stack.kept.registers
  claim matcher.stack.kept.captures.values == before.stack.kept.captures.values
  claim matcher.stack.kept.captures.text == before.stack.kept.captures.text

  // Those nodes have the same active states and `descend`, even if the cache has started again.
  claim every at in 0..before.stack.frames.size {
    matcher.stack.active_at(at) == before.stack.active_at(at)
      and matcher.stack.frames[at].descend() == before.stack.frames[at].descend()
  }

  depth = matcher.depth()
  var matches = 0
  for event in events {
    invariant is_inside(matcher, before)
    invariant before.stack.descend() or matches == 0

    match event {
      :open(name, attributes) => {
        matches += Int(open_inside(edit matcher, name, attributes, proof_only(before)))
      }
      :close => if matcher.depth() > depth { close_inside(edit matcher, proof_only(before)) }
    }
  }

  while matcher.depth() > depth {
    invariant is_inside(matcher, before)
    decreases matcher.depth()

    close_inside(edit matcher, proof_only(before))
  }

  matches
}

// Returns whether the node has a winner.
fn open_inside(
  edit matcher: Matcher<Int>,
  name: Str,
  attributes: [(Str, Str)],
  before: ProofOnly<Matcher<Int>>,
) -> Bool {
  proved require is_inside(matcher, before)
  claim is_inside(matcher, before) and (before.stack.descend() or not result)

  has_winner = matcher.open(name, attributes).winner is not none
  proof if before.stack.descend() and (old matcher).stack.descend() {
    kept.adds_more(
      before.stack.kept,
      (old matcher).stack.kept,
      matcher.stack.kept,
      before.stack.frames.size,
      (old matcher).stack.frames.size,
    )
  }

  has_winner
}

fn close_inside(edit matcher: Matcher<Int>, before: ProofOnly<Matcher<Int>>) {
  proved require is_inside(matcher, before) and matcher.depth() > before.depth()
  claim succeeds and is_inside(matcher, before) and matcher.depth() == (old matcher).depth() - 1

  matcher.close()
  proof if before.stack.descend() and (old matcher).stack.skipped == 0 {
    kept.adds_less(
      before.stack.kept,
      (old matcher).stack.kept,
      matcher.stack.kept,
      before.stack.frames.size,
      matcher.stack.frames.size,
    )
  }
}

// Whether `now` is at the node that was innermost `before`, or at one of its descendants.
spec fn is_inside(now: Matcher<Int>, before: Matcher<Int>) -> Bool {
  identical(now.rule_table, before.rule_table)
    and if before.stack.descend() {
      now.stack.builds_on(before.stack)
    } else {
      now.stack.only_skips_more_than(before.stack)
    }
}
