part of prefixes

// Whether two texts have the same first bytes.
spec fn agree(one: [u8], other: [u8], size: Int) -> Bool {
  size <= one.size and size <= other.size and every at in 0..size { one[at] == other[at] }
}

spec fn Group.has(self, at: Int) -> Bool { @start <= at < @end }

spec fn is_group(group: Group, texts: [Str]) -> Bool {
  group.start < group.end <= texts.size and every at in group.start..group.end {
    is_longest(group.above, texts[at], texts, group.start)
  }
}

spec fn leads_to(branches: [u32], branch: Int, groups: [Group], text: Int) -> Bool {
  0 <= branch < branches.size
    and 0 < branches[branch] < groups.size
    and groups[branches[branch]].has(text)
}

spec fn is_fork(fork: Fork, own: Int, groups: [Group], texts: [Str]) -> Bool {
  if not 0 <= own < groups.size { return false }

  group = groups[own]
  group.start < group.end <= texts.size
    and fork.longest
      == (if texts[group.start].size == fork.size { group.start + 1 } else { group.above })
    and (every branch in fork.branches {
      branch == 0 or (own < branch < groups.size and groups[branch].above == fork.longest)
    })
    and every at in group.start..group.end {
      if texts[at].size > fork.size {
        leads_to(fork.branches, texts[at][fork.size] - fork.lowest_byte, groups, at)
      } else {
        at == group.start and texts[at].size == fork.size
      }
    }
}

// Whether a prefix is the one that has this number, or is a shorter one that it starts with.
spec fn leads_up_to(at: Int, number: Int, texts: [Str]) -> Bool {
  0 <= at < number <= texts.size and starts_with(texts[number - 1], texts[at])
}

// A text that's between two others in the order begins as they both do.
proof fn agrees_between(low: Str, text: Str, high: Str, size: Size) {
  require low == text or low < text, text == high or text < high, agree(low, high, size)
  decreases size
  claim agree(low, text, size)

  if size > 0 and low != text and text != high { agrees_between(low, text, high, size - 1) }
}

// Of two prefixes of one text, the later in the order starts with the earlier.
pub proof fn prefixes_nest(text: Str, one: Str, other: Str) {
  require one < other, starts_with(text, one), starts_with(text, other)
  claim starts_with(other, one) and one.size < other.size

  less_past(one, other, min(one.size, other.size))
}

pub proof fn prefix_comes_first(one: Str, other: Str) {
  require one < other
  claim not starts_with(one, other)

  if starts_with(one, other) { less_past(one, other, other.size) }
}

// The most forks that some groups can need.
spec fn work_in(groups: [Group]) -> Int {
  claim result >= 0

  groups.sum(group => max(2 * (group.end - group.start) - 1, 0))
}
