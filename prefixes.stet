// Numbers a fixed list of prefixes, and finds the longest one that a text starts with.
//
// They form a tree that forks at each byte where they differ. A search only looks at those bytes on
// its way down, and then compares the whole of the prefix that it came to.

import ./dictionary { Number }

data Fork {
  // The size of the beginning that all the prefixes below it have in common.
  size: Size,

  // The longest prefix that this beginning starts with.
  longest: Number,

  // For each byte from the lowest that can come next, the fork that it leads to, or else 0.
  lowest_byte: u8,
  branches: List<u32>,
}

data Prefix { text: Text, shorter: Number }

// The first fork is the root.
pub type Prefixes { forks: List<Fork>, prefixes: List<Prefix> }

// The part of the list that's below a fork, and the longest prefix above it.
data Group { start: Size, end: Size, above: Number }

// The texts have to be sorted, with none listed twice.
pub fn Prefixes.new(texts: [Str]) -> Prefixes {
  require texts.size > 0

  var prefixes = texts.map(text => Prefix { text, shorter: 0 })
  var forks = List<Fork>(), groups: List<Group> = [Group { start: 0, end: texts.size, above: 0 }]
  while groups.get(forks.size) is some(Group { start, end, above }) {
    size = texts[start].bytes.common_prefix(texts[end - 1]).size
    var longest = above, at = start
    if texts[start].size == size {
      prefixes[start].shorter = above
      longest = Number(start + 1)
      at += 1
    }

    lowest_byte = if at < end { texts[at][size] } else { 0 }
    var branches = List<u32>()
    for run in texts[at..end].chunks_by(text => text[size]) {
      branches.grow_to(run[0][size] - lowest_byte, 0)
      branches.push(u32(groups.size))
      groups.push(Group { start: at, end: at + run.size, above: longest })
      at += run.size
    }

    forks.push(Fork { size, longest, lowest_byte, branches })
  }

  Prefixes { forks, prefixes }
}

pub fn Prefixes.longest_of(self, text: Str) -> Number {
  var at = 0
  while text.get(@forks[at].size) is some(byte)
      and @forks[at].branches.get(Int(byte) - @forks[at].lowest_byte) is some(next)
      and next != 0 {
    at = next
  }

  var number = @forks[at].longest
  while number != 0 and not text.starts_with(@prefixes[number - 1].text) {
    number = @shorter_than(number)
  }

  number
}

// The longest of the other prefixes that this one starts with.
pub fn Prefixes.shorter_than(self, number: Number) -> Number { @prefixes[number - 1].shorter }
