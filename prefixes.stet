// Numbers a fixed list of prefixes, and finds the longest one that a text starts with.
//
// They form a tree that forks at each byte where they differ. A search only looks at those bytes on
// its way down, and then compares the whole of the prefix that it came to.

part proofs/prefixes

import ./dictionary { Number }
import ./meaning { starts_with }

data Fork {
  // The size of the beginning that all the prefixes below it have in common.
  size: Size,

  // The longest prefix that this beginning starts with.
  longest: Number,

  // For each byte from the lowest that can come next, the fork that it leads to, or else 0.
  lowest_byte: u8,
  branches: List<u32>,
}

data Prefix { text: Text, shorter: Number }

// The first fork is the root.
pub type Prefixes {
  forks: List<Fork>,
  prefixes: List<Prefix>,
  pub readonly texts: ProofOnly<List<Text>>,

  // One for each fork.
  groups: ProofOnly<List<Group>>,
}
  claim are_in_order(@texts) and @prefixes.size == @texts.size
  claim every at in 0..@texts.size {
    @prefixes[at].text == @texts[at] and is_longest(@prefixes[at].shorter, @texts[at], @texts, at)
  }
  claim @groups.size == @forks.size > 0 and @groups[0].start == 0 and @groups[0].end == @texts.size
  claim every group in @groups { is_group(group, @texts) }
  claim every at in 0..@forks.size { is_fork(@forks[at], at, @groups, @texts) }

// The part of the list that's below a fork, and the longest prefix above it.
data Group { start: Size, end: Size, above: Number }

pub spec fn are_in_order(texts: [Str]) -> Bool {
  every later in 0..texts.size {
    every at in 0..later { texts[at] < texts[later] }
  }
}

// Whether this is the number of the last of the first `count` prefixes that the text starts with,
// or 0 if there's none. Since they're in order, the last is the longest.
pub spec fn is_longest(number: Int, text: [u8], texts: [Str], count: Int) -> Bool {
  0 <= number <= count <= texts.size
    and (number == 0 or starts_with(text, texts[number - 1]))
    and every at in number..count { not starts_with(text, texts[at]) }
}

internal fn Prefixes.new(texts: [Str]) -> Prefixes {
  require texts.size > 0
  proved require are_in_order(texts)
  claim result.texts == texts

  var prefixes = texts.map(text => Prefix { text, shorter: 0 })
  var forks = List<Fork>(), groups: List<Group> = [Group { start: 0, end: texts.size, above: 0 }]
  while groups.get(forks.size) is some(group) {
    invariant every at in 0..texts.size {
      prefixes[at].text == texts[at]
        and (is_longest(prefixes[at].shorter, texts[at], texts, at)
          or any waiting in forks.size..groups.size { groups[waiting].has(at) })
    }

    decreases work_in(groups[forks.size..])

    spec before = groups
    fork = fork_for(texts, forks.size, edit groups)
    prove groups[forks.size + 1..] == before[forks.size + 1..] + groups[before.size..]
    if texts[group.start].size == fork.size { prefixes[group.start].shorter = group.above }
    forks.push(fork)
  }

  Prefixes { forks, prefixes, texts: proof_only(texts), groups: proof_only(groups) }
}

// Makes the fork for one of the groups, and adds a group for each of its branches.
fn fork_for(texts: [Str], own: Size, edit groups: List<Group>) -> Fork {
  proved require are_in_order(texts) and own < groups.size
  proved require every group in groups { is_group(group, texts) }
  claim (old groups).is_prefix_of(groups)
  claim every group in groups { is_group(group, texts) }
  claim is_fork(result, own, groups, texts)
  claim work_in(groups[old groups.size..]) < work_in([groups[own]])
  claim every at in groups[own].start..groups[own].end {
    if texts[at].size > result.size {
      any added in old groups.size..groups.size { groups[added].has(at) }
    }
  }

  Group { start, end, above } = groups[own]
  size = texts[start].bytes.common_prefix(texts[end - 1]).size
  prove every at in start..end { agree(texts[start], texts[at], size) } by {
    agrees_between(texts[start], texts[at], texts[end - 1], size)
  }

  ends_here = texts[start].size == size
  longest = if ends_here { dictionary.number_at(start) } else { above }
  first = start + Int(ends_here)
  lowest_byte = if first < end { texts[first][size] } else { 0 }
  var branches = List<u32>(), at = first
  while at < end {
    invariant every group in groups { is_group(group, texts) }
    invariant every branch in branches {
      branch == 0 or (old groups.size <= branch < groups.size and groups[branch].above == longest)
    }

    invariant work_in(groups[old groups.size..])
      <= 2 * (at - first) - (groups.size - old groups.size)
    invariant at == end or branches.size <= texts[at][size] - lowest_byte
    invariant every done in first..at {
      leads_to(branches, texts[done][size] - lowest_byte, groups, done)
        and (at == end or texts[done][size] < texts[at][size])
    }

    byte = texts[at][size]
    run_end = end_of_run(texts, at, end, size)
    group = Group { start: at, end: run_end, above: longest }
    branches.grow_to(byte - lowest_byte, 0)
    branches.push(u32.of(groups.size) else panic("a switch has fewer than 2^31 prefixes"))
    groups.push(group)
    at = run_end
  }

  Fork { size, longest, lowest_byte, branches }
}

// Returns where the texts stop having the same byte at this offset as the one at `start` has.
fn end_of_run(texts: [Str], start: Size, end: Size, offset: Size) -> Size {
  proved require start < end <= texts.size
  proved require every at in start..end { offset < texts[at].size }
  claim start < result <= end
  claim every at in start..result { texts[at][offset] == texts[start][offset] }
  claim result == end or texts[result][offset] != texts[start][offset]

  for at in start..end {
    if texts[at][offset] != texts[start][offset] { return at }
  }

  end
}

pub fn Prefixes.longest_of(self, text: Str) -> Number {
  claim is_longest(result, text, @texts, @texts.size)
  claim terminates

  var at = 0
  while text.get(@forks[at].size) is some(byte)
      and @forks[at].branches.get(Int(byte) - @forks[at].lowest_byte) is some(next)
      and next != 0 {
    invariant every one in 0..@texts.size {
      if starts_with(text, @texts[one]) {
        @groups[at].has(one) or leads_up_to(one, @groups[at].above, @texts)
      }
    }

    decreases @forks.size - at

    at = next
  }

  var number = @forks[at].longest
  while number != 0 and not text.starts_with(@prefixes[number - 1].text) {
    invariant every one in 0..@texts.size {
      if starts_with(text, @texts[one]) { leads_up_to(one, number, @texts) }
    }

    decreases number

    shorter = @shorter_than(number)
    prove every one in 0..shorter - 1 {
      if starts_with(@texts[number - 1], @texts[one]) {
        starts_with(@texts[shorter - 1], @texts[one])
      }
    } by {
      prefixes_nest(@texts[number - 1], @texts[one], @texts[shorter - 1])
    }

    number = shorter
  }

  number
}

// The longest of the other prefixes that this one starts with.
internal fn Prefixes.shorter_than(self, number: Number) -> Number {
  proved require 0 < number <= @texts.size
  claim is_longest(result, @texts[number - 1], @texts, number - 1)

  @prefixes[number - 1].shorter
}
