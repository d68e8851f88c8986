// Runs an automaton down a tree, and keeps the active states of each node that's open.

import ./attribute { Attribute, value_of }
import ./automaton { Automaton, ModeId, RuleId, StateId, SwitchId }
import ./switch { Symbol }
import ./captures { Captures, Chain, SheetId, empty_chain }

// A state that a node has reached, and what was captured on the way.
pub data Reached { state: StateId, chain: Chain }

data Question { switch: SwitchId, after: Symbol, position: Int, chain: Chain }

pub data Winner { rule: RuleId, chain: Chain }

// What's kept for an open node, or for the document above the root.
pub data Frame {
  // Where its parts of the stack's lists begin. Each part ends where the next frame's begins.
  first_active: Size,
  first_count: Size,

  winner: Winner? = none,
  sheet: SheetId = 0,

  // The mode of its children, or none if none of its descendants could have a winner.
  mode: ModeId?,
}

pub type Stack {
  // The first frame is the document's, and is never closed.
  pub readonly frames: List<Frame>,

  // The number of open nodes below a frame that has no mode. They need no frames.
  pub readonly skipped: Size = 0,

  // For each frame, the states that its node reached and that have moves to a child. No frame has
  // a state twice.
  pub readonly active: List<Reached> = [],

  // For a frame's depth and a state that counts siblings, how many of that frame's children
  // have reached the state. Counting by state and not by name keeps a node with a million
  // differently named children from taking any more room. Only the last frame gains entries, so
  // the Map's order is that of the frames.
  pub readonly counts: Map<(Size, StateId), Int> = Map(),

  pub readonly captures: Captures = Captures.new(),

  // The rest is scratch space for the node that's being opened. These are the states that it has
  // reached, and whose moves haven't been followed yet.
  pending: List<Reached> = [],

  // The switches of states that it has reached, whose symbols are still to be found.
  questions: List<Question> = [],

  // Marks the inherited states that it has reached by itself, and so doesn't take from its parent.
  is_renewed: SideTable<StateId, Bool>,
}
  claim @frames.size >= 1
  claim if @skipped > 0 { @frames[@frames.size - 1].mode is none }
  // Every count belongs to an open frame, and lies in the part that goes when that frame does.
  claim every at in 0..@counts.size {
    @counts.key_at(at).0 < @frames.size and @frames[@counts.key_at(at).0].first_count <= at
  }
  claim every at in 0..@frames.size { @frames[at].first_count <= @counts.size }
  claim every at in 0..@frames.size {
    every below in at..@frames.size { @frames[at].first_count <= @frames[below].first_count }
  }

pub fn Stack.new(automaton: Automaton, mode: ModeId) -> Stack {
  claim result.depth() == 0

  var stack = Stack {
    frames: [Frame { first_active: 0, first_count: 0, mode }],
    is_renewed: SideTable<StateId, Bool>.filled(automaton.states, false),
  }

  start = automaton.start()
  stack.active.push(Reached { state: start, chain: empty_chain })
  if automaton.states[start].any_depth is some(below) {
    stack.active.push(Reached { state: below, chain: empty_chain })
  }

  stack
}

pub fn Stack.depth(self) -> Int { @frames.size - 1 + @skipped }

pub fn Stack.top(self) -> Frame { @frames[@frames.size - 1] }

// The winner of the innermost open node.
pub fn Stack.winner(self) -> Winner? {
  if @skipped > 0 { none } else { @top().winner }
}

// Whether any descendant of the innermost open node could have a winner.
pub fn Stack.descend(self) -> Bool { @top().mode is not none }

pub fn Stack.open(edit self, automaton: Automaton, name: Str, attributes: [Attribute]) {
  tested claim if (old self).descend() {
    @has_one_frame_more_than(old self)
  } else {
    identical(self, Stack { ..old self, skipped: old @skipped + 1 })
  }

  parent = @top()
  mode = parent.mode else {
    @skipped += 1
    return
  }

  first_active = @active.size
  @follow_child_moves(automaton, parent, name)
  winner = @follow_pending(automaton, mode, name, attributes)
  @inherit(automaton, parent.first_active, first_active)
  next_mode = if winner is some(best) { automaton.rules[best.rule].next_mode } else { mode }
  sheet = @captures.show(winner?.chain else empty_chain, @frames.size)
  @frames.push(Frame {
    first_active,
    first_count: @counts.size,
    winner,
    sheet,
    mode: if_reachable(automaton, @active[first_active..], next_mode),
  })
}

// Returns the mode if any of its rules lies below one of the states. The other modes needn't be
// looked at, since only a rule of this one could switch to them.
fn if_reachable(automaton: Automaton, active: [Reached], mode: ModeId?) -> ModeId? {
  wanted = try mode
  if active.any(each => automaton.modes_below.has((each.state, wanted))) { wanted } else { none }
}

fn Stack.follow_child_moves(edit self, automaton: Automaton, parent: Frame, name: Str) {
  tested claim @only_adds_to(old self)

  name_id = automaton.names.number_of(name)
  for reached in @active[parent.first_active..] {
    state = automaton.states[reached.state]
    if automaton.child(reached.state, name_id) is some(next) {
      @pending.push(reached.moved_to(next))
    }

    if state.any_child is some(next) { @pending.push(reached.moved_to(next)) }
  }
}

fn Reached.moved_to(self, state: StateId) -> Reached { Reached { state, chain: @chain } }

// Follows the moves that stay on the new node, and returns the best rule of the mode that it
// reaches. Only one move leads to each state, so none is visited twice, and no sibling is counted
// twice.
fn Stack.follow_pending(
  edit self,
  automaton: Automaton,
  mode: ModeId,
  name: Str,
  attributes: [Attribute],
) -> Winner? {
  tested claim @only_adds_to(old self)

  var winner: Winner? = none
  loop {
    while @pending.pop() is some(reached) {
      state = automaton.states[reached.state]
      if not automaton.matters(reached.state, winner?.rule) { continue }
      if state.ends_a_rule
          and automaton.best.get((reached.state, mode)) is some(rule)
          and automaton.beats(rule, winner?.rule) {
        winner = Winner { rule, chain: reached.chain }
      }

      if state.has_child_moves() { @active.push(reached) }
      if state.any_depth is some(next) { @pending.push(reached.moved_to(next)) }

      // No move reads the position of a state that doesn't count.
      position = if state.counts_siblings { @count_sibling(reached.state) } else { 0 }
      for id in state.switches {
        @questions.push(Question { switch: id, after: 0, position, chain: reached.chain })
      }

      for (id, next) in state.captures {
        capture = automaton.captures[id]
        sheet = @captures.sheet_for(capture.shape, capture.name)
        chain = match capture.source {
          :attribute(key) => if value_of(attributes, key) is some(value) {
            @captures.extend(reached.chain, @frames.size, sheet, value)
          } else {
            reached.chain
          }
          :node_name => @captures.extend(reached.chain, @frames.size, sheet, name)
          :position => @captures.extend(reached.chain, @frames.size, sheet, "{position}")
        }

        @pending.push(Reached { state: next, chain })
      }
    }

    question = @questions.pop() else return winner
    asked = automaton.switches[question.switch]
    if asked.next_word_target(question.after) is some(next)
        and not automaton.matters(next, winner?.rule) {
      continue
    }

    symbol = asked.symbol_of(attributes, question.after, () => question.position)
    asked.each_target(symbol, attributes, state => {
      @pending.push(Reached { state, chain: question.chain })
    })

    if asked.next_word_target(symbol) is not none {
      @questions.push(Question { ..question, after: symbol })
    }
  }
}

// Returns the new node's position among those of its parent's children that have reached a state.
fn Stack.count_sibling(edit self, id: StateId) -> Int {
  edit count = @counts.get_or_insert((@frames.size - 1, id), 0)
  count += 1
  count
}

// Adds the inherited states of the parent's part of `active` to the new node's part. Leaving out
// those that it already has is what keeps `//a//a//a` from taking exponential time, and it
// makes captures come from the nearest ancestor.
fn Stack.inherit(edit self, automaton: Automaton, parent_start: Size, own_start: Size) {
  tested claim @only_adds_to(old self)

  own_end = @active.size
  for own in @active[own_start..] { @is_renewed[own.state] = true }

  for at in parent_start..own_start {
    id = @active[at].state
    if automaton.states[id].is_inherited and not @is_renewed[id] { @active.push(@active[at]) }
  }

  for own in @active[own_start..own_end] { @is_renewed[own.state] = false }
}

pub fn Stack.close(edit self) {
  require @depth() > 0
  tested claim if old @skipped > 0 {
    identical(self, Stack { ..old self, skipped: old @skipped - 1 })
  } else {
    @skipped == 0
      and @frames == (old @frames)[..old @frames.size - 1]
      and @active == (old @active).first_items((old self).top().first_active)
      and if (old @captures.values).all(value => value.depth <= @frames.size) {
        @captures.values == (old @captures.values).filter(value => value.depth < @frames.size)
      }
  }

  if @skipped > 0 {
    @skipped -= 1
    return
  }

  frame = @top()
  @active.truncate(frame.first_active)
  @captures.release(@frames.size - 1)
  truncate(edit @counts, frame.first_count)
  _ = @frames.pop()
}

// Keeps the first entries. Removing from the end leaves them in their order.
fn truncate(edit counts: Map<(Size, StateId), Int>, size: Size) {
  require size <= counts.size
  claim counts.size == size and every at in 0..size { counts.key_at(at) == (old counts).key_at(at) }

  while counts.size > size { counts.swap_remove(counts.key_at(counts.size - 1)) }
}

// The rest is only for claims.

spec fn Stack.only_adds_to(self, before: Stack) -> Bool {
  @frames == before.frames
    and @skipped == before.skipped
    and before.active.is_prefix_of(@active)
    and before.captures.values.is_prefix_of(@captures.values)
}

spec fn Stack.has_one_frame_more_than(self, before: Stack) -> Bool {
  @skipped == 0
    and @frames.size == before.frames.size + 1
    and before.frames.is_prefix_of(@frames)
    and before.active.is_prefix_of(@active)
    and before.captures.values.is_prefix_of(@captures.values)
    and @top().first_active == before.active.size
}

pub spec fn Stack.only_skips_more_than(self, before: Stack) -> Bool {
  @skipped >= before.skipped and identical(self, Stack { ..before, skipped: @skipped })
}
