// For each open node, how many of its children have reached each state that counts siblings.
// Counting by state and not by name keeps a node with a million differently named children from
// taking any more room.

import ./automaton { StateId }

// Stands for a state. It's a position in `Counts.latest`.
pub type Counter = u32

pub data Count {
  // That of the children.
  depth: Size,
  counter: Counter,
  siblings: Int,

  // The position of the counter's previous count, which is of some ancestor's children.
  outer: Size,
}

pub type Counts {
  // The first counts nothing, and the rest are in order of depth.
  pub readonly all: List<Count> = [Count { depth: 0, counter: 0, siblings: 0, outer: 0 }],

  // The position of each state's deepest count.
  latest: Map<StateId, Size> = Map(),
}
  claim @all.size >= 1 and @all[0].depth == 0
  claim every at in 0..@all.size {
    every later in at..@all.size { @all[at].depth <= @all[later].depth }
  }

pub fn Counts.new() -> Counts { Counts {} }

pub fn Counts.deepest(self) -> Size { @all[@all.size - 1].depth }

pub fn Counts.counter_for(edit self, state: StateId) -> Counter {
  Counter(@latest.position_or_insert(state, 0))
}

// The position of a node that's being opened at this depth, and that hasn't been counted yet.
pub fn Counts.next_position(self, counter: Counter, depth: Size) -> Int {
  count = @all[@latest.value_at(counter)]
  if count.depth == depth { count.siblings + 1 } else { 1 }
}

// The position of the node that was counted last.
pub fn Counts.position(self, counter: Counter) -> Int { @all[@latest.value_at(counter)].siblings }

pub inline fn Counts.add(edit self, counter: Counter, depth: Size) {
  proved require depth >= @deepest()

  edit latest = @latest.value_at(counter)
  if @all[latest].depth == depth {
    @all[latest].siblings += 1
  } else {
    @all.push(Count { depth, counter, siblings: 1, outer: latest })
    latest = @all.size - 1
  }
}

// Forgets the children of a node at this depth.
pub fn Counts.release(edit self, depth: Size) {
  claim @deepest() <= depth

  while @deepest() > depth {
    count = @all[@all.size - 1]
    @latest.value_at(count.counter) = count.outer
    _ = @all.pop()
  }
}
