// Finds which of a fixed list of ranges a position is in, without going through the others.
//
// The ranges are in order of their first positions, and a search goes back from the last that
// begins early enough. As in a Fenwick tree, each range ends a block whose size is a power of two,
// and a block whose ranges all end too early is passed over in one step.

import ./pattern { Positions }
import ./sorting

// `index` is the range's position in the list that was given.
data Entry { first: Int, last: Int, index: Size }

// `last` is the latest position that any of its ranges has.
data Block { start: Size, last: Int }

pub type Ranges {
  entries: List<Entry>,

  // For each entry, the block that it ends.
  blocks: List<Block>,
  pub readonly all: ProofOnly<List<Positions>>,
}
  claim are_entries_of(@entries, @all)
  claim every later in 0..@entries.size {
    every at in 0..later { @entries[at].first <= @entries[later].first }
  }
  claim @blocks.size == @entries.size and are_blocks_of(@blocks, @entries)

pub fn Ranges.new(all: [Positions]) -> Ranges {
  claim result.all == all

  unsorted = List.filled_by(all.size, index => entry_for(all[index], index))
  entries = sorting.sorted(unsorted, (a, b) => a.first < b.first)
  var blocks = List<Block>()
  blocks.reserve_exact(entries.size)
  for end in 0..entries.size {
    invariant blocks.size == end and are_blocks_of(blocks, entries)

    start = end & (end + 1)
    var last = entries[end].last
    for entry in entries[start..end] { last = max(last, entry.last) }
    blocks.push(Block { start, last })
  }

  Ranges { entries, blocks, all: proof_only(all) }
}

fn entry_for(range: Positions, index: Size) -> Entry {
  Entry { first: range.first, last: range.last else Int.max_value(), index }
}

// Lists the indexes of the ranges that have a position, in order.
pub fn Ranges.having(self, position: Int) -> List<Size> {
  claim every index in result { index < @all.size and @all[index].has(position) }
  claim every index, range in @all {
    if range.has(position) { result.has(index) }
  }

  claim result.all_distinct(index => index)
  claim terminates

  var found = List<Size>(), end = @entries.partition_point(entry => entry.first <= position)
  while end > 0 {
    invariant every at, entry in @entries {
      found.has(entry.index) == (at >= end and entry.first <= position <= entry.last)
    }

    decreases end

    if @blocks[end - 1].last < position {
      end = @blocks[end - 1].start
    } else {
      end -= 1
      if @entries[end].last >= position { found.push(@entries[end].index) }
    }
  }

  // Unlike a heap sort, this is quick if thousands of ranges overlap and were given in order.
  found.sort()
  found
}

// The rest is only for claims.

spec fn are_entries_of(entries: [Entry], all: [Positions]) -> Bool {
  (every entry in entries {
    entry.index < all.size and entry == entry_for(all[entry.index], entry.index)
  })
    and (every index in 0..all.size {
      any entry in entries { entry.index == index }
    })
    and entries.all_distinct(entry => entry.index)
}

spec fn are_blocks_of(blocks: [Block], entries: [Entry]) -> Bool {
  blocks.size <= entries.size and every end, block in blocks {
    block.start <= end and every at in block.start..end + 1 { entries[at].last <= block.last }
  }
}
