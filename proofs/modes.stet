part of pathrules

// Whether some edges lead from the default mode to this one.
spec fn has_path(edges: [(Int, Int)], mode: Int) -> Bool {
  any length: Size { has_path_within(edges, mode, length) }
}

spec fn has_path_within(edges: [(Int, Int)], mode: Int, length: Int) -> Bool {
  decreases length

  mode == default_mode_id
    or (length > 0 and any edge in edges {
      edge.1 == mode and has_path_within(edges, edge.0, length - 1)
    })
}

// Whether a search has found the default mode, and left no edge to follow.
spec fn is_complete(edges: [(Int, Int)], found: [u32]) -> Bool {
  is_among(found, default_mode_id) and every edge in edges {
    if is_among(found, edge.0) { is_among(found, edge.1) }
  }
}

spec fn is_among(found: [u32], mode: Int) -> Bool {
  any one in found { one == mode }
}

// Whether it found each other mode by an edge from an earlier one.
spec fn follows_edges(edges: [(Int, Int)], found: [u32]) -> Bool {
  every at, mode in found {
    mode == default_mode_id or any earlier in 0..at {
      any edge in edges { edge.0 == found[earlier] and edge.1 == mode }
    }
  }
}

proof fn search_finds_the_paths(edges: [(Int, Int)], found: [u32]) {
  require is_complete(edges, found), follows_edges(edges, found), found.size <= 1 << 56
  claim every edge in edges { has_path(edges, edge.0) == is_among(found, edge.0) }

  prove every at in 0..found.size { has_path(edges, found[at]) } by {
    found_has_a_path(edges, found, at)
  }

  prove every edge in edges {
    every length: Size {
      if has_path_within(edges, edge.0, length) { is_among(found, edge.0) }
    }
  } by {
    path_is_found(edges, found, edge.0, length)
  }
}

proof fn found_has_a_path(edges: [(Int, Int)], found: [u32], length: Int) {
  require follows_edges(edges, found), 0 <= length < found.size
  decreases length
  claim every at in 0..=length { has_path_within(edges, found[at], length) }

  if length > 0 { found_has_a_path(edges, found, length - 1) }
}

proof fn path_is_found(edges: [(Int, Int)], found: [u32], mode: Int, length: Int) {
  require is_complete(edges, found), has_path_within(edges, mode, length)
  decreases length
  claim is_among(found, mode)

  if length > 0
      and edges.first_where(edge => edge.1 == mode and has_path_within(edges, edge.0, length - 1))
        is some(last) {
    path_is_found(edges, found, last.0, length - 1)
  }
}

// Whether these are the edges of the first rules, if the modes have these names.
spec fn are_mode_edges<Outcome: Owned + Copy>(
  edges: [(Int, Int)],
  rules: [Rule<Outcome>],
  names: [Text],
) -> Bool {
  edges.size <= rules.size
    and names.get(0) == default_mode
    and dictionary.are_distinct(names)
    and every at, edge in edges {
      names.get(edge.0) == rules[at].mode
        and if rules[at].descendants is :mode(name) {
          names.get(edge.1) == name
        } else {
          edge.1 == edge.0
        }
    }
}

proof fn edges_reach_the_same_modes<Outcome: Owned + Copy>(
  edges: [(Int, Int)],
  rules: [Rule<Outcome>],
  names: [Text],
) {
  require edges.size == rules.size, are_mode_edges(edges, rules, names)
  claim every at, edge in edges { has_path(edges, edge.0) == is_reached(rules, rules[at].mode) }

  prove every length: Size {
    every at, edge in edges {
      has_path_within(edges, edge.0, length) == is_reached_within(rules, rules[at].mode, length)
    }
  } by {
    paths_are_switches(edges, rules, names, length)
  }
}

proof fn paths_are_switches<Outcome: Owned + Copy>(
  edges: [(Int, Int)],
  rules: [Rule<Outcome>],
  names: [Text],
  length: Int,
) {
  require edges.size == rules.size, are_mode_edges(edges, rules, names)
  decreases length
  claim every at, edge in edges {
    has_path_within(edges, edge.0, length) == is_reached_within(rules, rules[at].mode, length)
  }

  if length > 0 {
    paths_are_switches(edges, rules, names, length - 1)
    prove every at, edge in edges {
      if has_path_within(edges, edge.0, length) { is_reached_within(rules, rules[at].mode, length) }
    } by {
      if edges.find_where(last => last.1 == edge.0 and has_path_within(edges, last.0, length - 1))
          is some(last) {
        more_switches_reach_more(rules, length - 1)
      }
    }
  }
}

proof fn more_switches_reach_more<Outcome: Owned + Copy>(rules: [Rule<Outcome>], switches: Int) {
  decreases switches
  claim every rule in rules {
    if is_reached_within(rules, rule.mode, switches) {
      is_reached_within(rules, rule.mode, switches + 1)
    }
  }

  if switches > 0 { more_switches_reach_more(rules, switches - 1) }
}
