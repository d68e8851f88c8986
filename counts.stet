// For each open node, how many of its children have reached each state that counts siblings.
// Counting by state and not by name keeps a node with a million differently named children from
// taking any more room.

import ./automaton { StateId }

// Stands for a state. It's a position in `Counts.latest`.
pub type Counter = u32

pub data Count {
  // That of the children.
  depth: Size,
  counter: Counter,
  siblings: Size,

  // The position of the counter's previous count, which is of some ancestor's children.
  outer: Size,
}

pub type Counts {
  // The first counts nothing, and the rest are in order of depth.
  pub readonly all: List<Count> = [Count { depth: 0, counter: 0, siblings: 0, outer: 0 }],

  // The position of each state's deepest count.
  latest: Map<StateId, Size> = Map(),

  // The state that each counter stands for.
  pub readonly states: ProofOnly<List<StateId>> = proof_only([]),
}
  claim @all.size >= 1 and @all[0].depth == 0 and @all[0].siblings == 0
  claim every at in 0..@all.size {
    every later in at..@all.size { @all[at].depth <= @all[later].depth }
  }
  // A node has at most one count for each state.
  claim are_apart(@all)
  claim are_linked(@all, @latest.entry_list(), @states)

pub fn Counts.new() -> Counts {
  claim result.all.size == 1 and result.states.is_empty()

  Counts {}
}

pub fn Counts.deepest(self) -> Size { @all[@all.size - 1].depth }

pub fn Counts.counter_for(edit self, state: StateId) -> Counter {
  claim @only_knows_more_than(old self) and @states.get(result) == state

  counter = @latest.position_or_insert(state, 0)
  @states = proof_only(if counter == @states.size { @states + [state] } else { @states })
  Counter.of(counter) else panic("a Map has fewer than 2^32 entries")
}

// The position of a node that's being opened at this depth, and that hasn't been counted yet.
internal fn Counts.next_position(self, counter: Counter, depth: Size) -> Int {
  proved require counter < @states.size and depth >= @deepest() and depth > 0
  claim result == @reached(@states[counter], depth) + 1

  count = @all[@latest.value_at(counter)]
  if count.depth == depth { count.siblings + 1 } else { 1 }
}

// The position of the node that was counted last.
internal fn Counts.position(self, counter: Counter) -> Int {
  proved require counter < @states.size
  claim every depth: Size {
    if depth >= @deepest() and @reached(@states[counter], depth) > 0 {
      result == @reached(@states[counter], depth)
    }
  }

  @all[@latest.value_at(counter)].siblings
}

internal inline fn Counts.add(edit self, counter: Counter, depth: Size) {
  proved require counter < @states.size and depth >= @deepest() and depth > 0
  claim @deepest() == depth and @states == old @states
  claim every state: StateId {
    every level: Size {
      @reached(state, level)
        == (old self).reached(state, level) + Int(state == @states[counter] and level == depth)
    }
  }

  edit latest = @latest.value_at(counter)
  if @all[latest].depth == depth {
    @all[latest].siblings += 1
  } else {
    @all.push(Count { depth, counter, siblings: 1, outer: latest })
    latest = @all.size - 1
  }
}

// Forgets the children of a node at this depth.
pub fn Counts.release(edit self, depth: Size) {
  claim @deepest() <= depth and @states == old @states
  claim @all.is_prefix_of(old @all)
  claim every at in @all.size..old @all.size { (old @all)[at].depth > depth }
  claim @has_released(old self, depth)
  claim terminates

  while @deepest() > depth {
    decreases @all.size

    count = @all[@all.size - 1]
    @latest.value_at(count.counter) = count.outer
    _ = @all.pop()
  }
}

// The rest is only for claims.

// How many of an open node's children, which are at this depth, have reached a state.
pub spec fn Counts.reached(self, state: StateId, depth: Int) -> Int {
  claim result >= 0
  claim if depth > @deepest() { result == 0 }

  at = @all.find_where(count => count.depth == depth and @states.get(count.counter) == state)
    else return 0
  @all[at].siblings
}

pub spec fn Counts.only_knows_more_than(self, before: Counts) -> Bool {
  @all == before.all and before.states.is_prefix_of(@states) and every state: StateId {
    every depth: Size { @reached(state, depth) == before.reached(state, depth) }
  }
}

spec fn are_apart(all: [Count]) -> Bool {
  every later in 0..all.size {
    every at in 0..later {
      all[at].depth < all[later].depth or all[at].counter != all[later].counter
    }
  }
}

spec fn are_linked(all: [Count], latest: [MapEntry<StateId, Size>], states: [StateId]) -> Bool {
  states.size == latest.size
    and (every counter, entry in latest {
      entry.key == states[counter] and is_last(entry.value, counter, all, all.size)
    })
    and every at in 1..all.size {
      count = all[at]
      count.depth > 0
        and count.siblings > 0
        and count.counter < latest.size
        and is_last(count.outer, count.counter, all, at)
    }
}

// Whether this is where a counter's last count before `end` is, or 0 if it has none.
spec fn is_last(at: Int, counter: Int, all: [Count], end: Int) -> Bool {
  0 <= at < end <= all.size
    and (at == 0 or all[at].counter == counter)
    and every later in at + 1..end { all[later].counter != counter }
}

// Whether a node at this depth has been counted once by each of these, and nothing else has
// changed.
pub spec fn Counts.has_counted(self, before: Counts, counters: [Counter], depth: Int) -> Bool {
  @states == before.states and every state: StateId {
    every level: Size {
      @reached(state, level)
        == before.reached(state, level)
          + if level == depth {
            counters.count(counter => before.states.get(counter) == state)
          } else {
            0
          }
    }
  }
}

// Whether only the children of a node at this depth have been forgotten.
pub spec fn Counts.has_released(self, before: Counts, depth: Int) -> Bool {
  @states == before.states and every state: StateId {
    every level: Size {
      @reached(state, level) == if level <= depth { before.reached(state, level) } else { 0 }
    }
  }
}
