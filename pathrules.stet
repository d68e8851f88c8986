// Matches many path patterns at once against a tree that arrives as open, text and close events.
//
// Build a `RuleTable` once, and make a `Matcher` from it for each document. Call `open` as each
// node begins, which says what to do with it, `text` with its text, and `close` as it ends.
// A `LocatingMatcher` can also say where in the document a node is.

pub module

part proofs/modes

import graph { Graph }
import ./automaton { Automaton, Builder, Candidate, ModeId }
import ./dictionary
import ./meaning { PlainRule }
import ./pattern { Move }
import ./rewriting { Rewriter }
import ./stack { Frame, Stack }
import ./trail { Trail }

// The mode of a document's root, and of a rule that names no other.
pub const default_mode = "default"

const default_mode_id: ModeId = 0

// What a rule does to the descendants of a node that it wins.
pub type Descendants =
  | same_mode
  | mode(Text)  // They're in this mode, until the rule of one of them switches again.
  | skip        // No rule applies to them.

// A pattern, and what to do with the nodes that it matches. README.md has the patterns' syntax.
pub data Rule<Outcome: Owned + Copy> {
  pattern: Text,
  outcome: Outcome,

  // If several rules match a node, the highest rank wins, and then the earliest in the table.
  rank: Int = 0,

  // The rule only applies to nodes that are in this mode.
  mode: Text = default_mode,
  descendants: Descendants = :same_mode,
}

// Why a table was refused. `rule` is a position in the list of rules, and `offset` is a position in
// that rule's pattern, in bytes. Both count from 0.
pub type RuleError =
  | bad_pattern(rule: Size, offset: Size, message: Text)
  | unknown_mode(rule: Size, mode: Text)
  | unreachable_mode(rule: Size, mode: Text)

RuleError is Shown {
  fn text(self) -> Text {
    match self {
      :bad_pattern(rule, offset, message) => "rule {rule}, at byte {offset}: {message}"
      :unknown_mode(rule, mode) => "rule {rule} switches to the mode \"{mode}\", which has no rules"
      :unreachable_mode(rule, mode) =>
        "rule {rule} is in the mode \"{mode}\", which can't be reached from the default mode"
    }
  }
}

// A list of rules, ready for matching. It never changes, and its copies share their memory.
pub type RuleTable<Outcome: Owned + Copy> {
  internal readonly automaton: Frozen<Automaton>,
  internal readonly outcomes: Frozen<List<Outcome>>,

  // The rules as they were registered, and the name of each of the automaton's modes.
  internal readonly rules: ProofOnly<List<PlainRule>>,
  internal readonly modes: ProofOnly<List<Text>>,
}
  claim @automaton.stands_for(@rules, @modes)
  claim @automaton.is_valid() and @outcomes.size == @automaton.rules.size

pub fn RuleTable.new(take rules: List<Rule<Outcome>>) -> RuleTable<Outcome> fails RuleError {
  claim if succeeds {
    result.rules.size == rules.size and every index, rule in rules {
      is_parsed(result.rules[index], rule) and identical(result.outcomes[index], rule.outcome)
    }
  }

  // A table is only refused for what's wrong with the rule that the error names.
  claim if fails :bad_pattern(index, _, _) {
    index < rules.size and pattern.parse(rules[index].pattern) fails
  }

  claim if fails :unknown_mode(index, name) {
    index < rules.size
      and rules[index].descendants == :mode(name)
      and name != default_mode
      and every rule in rules { rule.mode != name }
  }

  claim if fails :unreachable_mode(index, name) {
    index < rules.size
      and rules[index].mode == name
      and not is_reached(rules, name)
      and every earlier in 0..index { is_reached(rules, rules[earlier].mode) }
  }

  claim if succeeds {
    every rule in rules { is_reached(rules, rule.mode) }
  }

  // The other two errors come first, and are about the first rule that has one.
  claim if succeeds or fails :unreachable_mode(_, _) { are_well_formed(rules, rules.size) }
  claim if fails :bad_pattern(index, _, _) { are_well_formed(rules, index) }
  claim if fails :unknown_mode(index, _) { are_well_formed(rules, index) }
  claim terminates

  modes = number_modes(rules)
  spec names = modes.entry_list().map(entry => entry.key)
  spec var plain: [PlainRule] = []
  switching = switching_modes(rules, modes)
  var builder = Builder.new(switching), outcomes = List<Outcome>(), mode_edges = List<(Int, Int)>()
  var rewriter = Rewriter.new(modes.size)
  outcomes.reserve_exact(rules.size)
  for index, rule in take rules {
    // The automaton has just the rules that have been read so far.
    invariant builder.is_valid() and builder.automaton.stands_for(plain, names)
    invariant identical(builder.automaton.gates.switching, switching)
    invariant plain.size == index and outcomes.size == index
    invariant mode_edges.size == index and are_mode_edges(mode_edges, old rules, names)

    moves = pattern.parse(rule.pattern) catch e { fail :bad_pattern(index, e.offset, e.message) }
    mode = modes[rule.mode]
    next_mode: ModeId? = match rule.descendants {
      :same_mode => mode
      // A misspelled mode would otherwise drop the whole subtree, with no warning.
      :mode(name) => modes.get(name) else fail :unknown_mode(index, name)
      :skip => none
    }

    spec plain = plain + [plain_rule(rule, moves)]
    rewritten = rewriter.rewrite(moves, mode, is_switching: switching.has(mode))
    builder.add(rewritten, mode, Candidate { rank: rule.rank, next_mode })
    outcomes.push(rule.outcome)
    mode_edges.push((mode, next_mode else mode))
  }

  proof edges_reach_the_same_modes(mode_edges, old rules, names)

  // A rule in a misspelled mode would otherwise never win, with no warning.
  if first_unreached(modes.size, mode_edges) is some(index) {
    fail :unreachable_mode(index, modes.key_at(mode_edges[index].0))
  }

  RuleTable {
    automaton: Frozen.of(builder.finish()),
    outcomes: Frozen.of(outcomes),
    rules: proof_only(plain),
    modes: proof_only(names),
  }
}

// The modes that have a rule which switches to another.
fn switching_modes<Outcome: Owned + Copy>(
  rules: [Rule<Outcome>],
  modes: Map<Text, ModeId>,
) -> Set<ModeId> {
  proved require every rule in rules { modes.has(rule.mode) }
  claim every rule in rules {
    if switches(rule) { result.has(modes[rule.mode]) }
  }

  Set.of(rules.filter_map(rule => if switches(rule) { modes[rule.mode] } else { none }))
}

fn switches<Outcome: Owned + Copy>(rule: Rule<Outcome>) -> Bool {
  rule.descendants is :mode(name) and name != rule.mode
}

fn number_modes<Outcome: Owned + Copy>(rules: [Rule<Outcome>]) -> Map<Text, ModeId> {
  claim result.size > 0 and result.key_at(0) == default_mode
  claim every at, entry in result.entry_list() { entry.value == at }
  claim every name: Text {
    result.has(name) == (name == default_mode or any rule in rules { rule.mode == name })
  }

  var modes = Map<Text, ModeId>()
  modes[default_mode] = default_mode_id
  for done, rule in rules {
    invariant modes.size > 0 and modes.key_at(0) == default_mode
    invariant every name: Text {
      modes.has(name) == (name == default_mode or any at in 0..done { rules[at].mode == name })
    }

    _ = modes.get_or_insert(rule.mode, ModeId(modes.size))
  }

  modes
}

// Each rule has an edge from its mode to the one that it switches to, or else to itself. Returns
// the position of the first rule whose mode isn't reached.
fn first_unreached(mode_count: Size, edges: [(Int, Int)]) -> Size? {
  require default_mode_id < mode_count
  claim if result is some(at) { at < edges.size and not has_path(edges, edges[at].0) }
  claim every at in 0..(result else edges.size) { has_path(edges, edges[at].0) }

  modes = Graph.from_edges(mode_count, edges) else panic("a table has at most 2^30 rules")
  reached = modes.reachable([default_mode_id])
  proof search_finds_the_paths(edges, reached)
  var is_found = List.filled(mode_count, false)
  for done, mode in reached {
    invariant is_found.size == mode_count
    invariant every at in 0..done { is_found[reached[at]] }
    invariant every other in 0..mode_count {
      if is_found[other] { is_among(reached, other) }
    }

    is_found[mode] = true
  }

  prove every edge in edges { is_found[edge.0] == is_among(reached, edge.0) }
  prove every edge in edges { is_found[edge.0] == has_path(edges, edge.0) }
  edges.find_where(edge => not is_found[edge.0])
}

// The default mode is reached, and so is any that a rule in a reached mode switches to.
spec fn is_reached<Outcome: Owned + Copy>(rules: [Rule<Outcome>], mode: Text) -> Bool {
  any switches: Size { is_reached_within(rules, mode, switches) }
}

spec fn is_reached_within<Outcome: Owned + Copy>(
  rules: [Rule<Outcome>],
  mode: Text,
  switches: Int,
) -> Bool {
  decreases switches

  mode == default_mode
    or (switches > 0 and any rule in rules {
      rule.descendants is :mode(name)
        and name == mode
        and is_reached_within(rules, rule.mode, switches - 1)
    })
}

// Whether each of the first rules has a pattern that parses, and no switch to an unknown mode.
spec fn are_well_formed<Outcome: Owned + Copy>(rules: [Rule<Outcome>], count: Int) -> Bool {
  count <= rules.size and every at in 0..count {
    pattern.parse(rules[at].pattern) succeeds
      and if rules[at].descendants is :mode(name) {
        name == default_mode or any rule in rules { rule.mode == name }
      }
  }
}

spec fn plain_rule<Outcome: Owned + Copy>(rule: Rule<Outcome>, moves: [Move]) -> PlainRule {
  PlainRule {
    moves,
    rank: rule.rank,
    mode: rule.mode,
    mode_below: match rule.descendants {
      :same_mode => rule.mode
      :mode(name) => name
      :skip => none
    },
  }
}

spec fn is_parsed<Outcome: Owned + Copy>(plain: PlainRule, rule: Rule<Outcome>) -> Bool {
  pattern.parse(rule.pattern) returns moves and plain == plain_rule(rule, moves)
}

// Returns a matcher that's at the start of a document.
pub fn RuleTable.matcher(self) -> Matcher<Outcome> {
  claim result.depth() == 0
  claim terminates

  @matcher_with(stack.default_cache_allowance(@automaton))
}

internal fn RuleTable.matcher_with(self, cache_allowance: Size) -> Matcher<Outcome> {
  Matcher { rule_table: self, stack: Stack.new(@automaton, default_mode_id, cache_allowance) }
}

// The rule that a node gets.
pub data Match<Outcome: Owned + Copy> {
  // Its position in the table's list of rules.
  rule: Size,
  outcome: Outcome,

  // What its pattern captured, by name, in the pattern's order. A capture of a missing attribute
  // or value is left out.
  captures: Map<Text, Text>,
}

// What to do with a node.
pub data Decision<Outcome: Owned + Copy> {
  // This is none if no rule matches the node.
  winner: Match<Outcome>?,

  // If this is false, nothing inside the node can match and no pattern reads its value, so its text
  // and its descendants' events can be left out. The node itself still has to be closed.
  descend: Bool,
}

// A close event arrived when no node was open.
pub data NothingOpen {}

NothingOpen is Shown {
  fn text(self) -> Text { "a node was closed when none was open" }
}

// A place in one document.
pub type Matcher<Outcome: Owned + Copy> {
  internal readonly rule_table: RuleTable<Outcome>,
  internal readonly stack: Stack,
}
  claim @stack.is_valid(@rule_table.automaton)

// The number of nodes that are open.
pub fn Matcher.depth(self) -> Int { @stack.depth() }

// Begins a child of the innermost open node, or a root if none is open. Each attribute is a
// name and a value. The arguments are only borrowed for the call.
//
// This and `winner` have to be inline, and to copy the captures from just one place. That lets the
// compiler leave the copy out for a caller who only reads them before the next event.
pub inline fn Matcher.open(
  edit self,
  name: Str,
  attributes: [(Str, Str)] = [],
) -> Decision<Outcome> {
  claim @depth() == (old self).depth() + 1
  claim result.descend == (@stack.descend() or @stack.is_reading()) and @is_winner(result.winner)
  claim terminates

  frame = @stack.open(@rule_table.automaton, name, attributes)
  Decision { winner: @winner_of(frame), descend: frame.descend() or @stack.is_reading() }
}

// Adds a piece of text to the innermost open node, or does nothing if none is open. The piece is
// only borrowed for the call, and is copied if a pattern could read the node's value.
pub fn Matcher.text(edit self, piece: Str) {
  claim @depth() == (old self).depth() and @stack.has_added_text(old @stack, piece)
  claim terminates

  @stack.add_text(piece)
}

// Ends the innermost open node.
pub fn Matcher.close(edit self) fails NothingOpen {
  claim fails == ((old self).depth() == 0)
  claim if fails { identical(self, old self) } else { @depth() == (old self).depth() - 1 }
  claim terminates

  if @depth() == 0 { fail NothingOpen {} }
  @stack.close(proof_only(@rule_table.automaton))
}

// Returns the rule that the innermost open node got, for handling its text or its end.
pub inline fn Matcher.winner(self) -> Match<Outcome>? {
  claim @is_winner(result)
  claim terminates

  @winner_of(@stack.innermost())
}

inline fn Matcher.winner_of(self, frame: Frame) -> Match<Outcome>? {
  proved require frame == @stack.innermost()
  claim @is_winner(result)

  rule = try frame.rule
  captures = @stack.kept.captures.shown_by(frame.sheet)
  Match { rule, outcome: @rule_table.outcomes[rule], captures }
}

// Whether this has the rule and the captures that the stack has for the innermost open node.
internal spec fn Matcher.is_winner(self, winner: Match<Outcome>?) -> Bool {
  found = winner else return @stack.innermost().rule is none
  @stack.innermost().rule is some(rule)
    and rule == found.rule
    and rule < @rule_table.outcomes.size
    and identical(found.outcome, @rule_table.outcomes[rule])
    and meaning.has_entries(found.captures, @stack.shown())
}

// A matcher that can also say where it is. Its other calls are a Matcher's.
//
// It's a type of its own, since a Matcher that tested for a trail at each event was up to 12%
// slower even when it had none.
pub type LocatingMatcher<Outcome: Owned + Copy> {
  internal readonly matcher: Matcher<Outcome>,
  internal readonly trail: Trail,
}
  claim @trail.depth() == @matcher.depth()

// Returns a matcher that's at the start of a document, and that keeps track of locations.
pub fn RuleTable.locating_matcher(self) -> LocatingMatcher<Outcome> {
  claim identical(result.matcher, @matcher())
  claim terminates

  LocatingMatcher { matcher: @matcher(), trail: Trail.new() }
}

// Returns a pattern that matches the innermost open node and no other, such as `/shop[1]/item[4]`,
// or none if nothing is open.
pub fn LocatingMatcher.location(self) -> Text? {
  claim (result is none) == (@depth() == 0)
  claim terminates

  @trail.location()
}

pub fn LocatingMatcher.depth(self) -> Int { @matcher.depth() }

pub inline fn LocatingMatcher.open(
  edit self,
  name: Str,
  attributes: [(Str, Str)] = [],
) -> Decision<Outcome> {
  claim @depth() == (old self).depth() + 1
  claim terminates

  // This comes first, since an edit after the decision would have its captures copied.
  @trail.open(name, @matcher.rule_table.automaton.names)
  @matcher.open(name, attributes)
}

pub fn LocatingMatcher.text(edit self, piece: Str) {
  claim @depth() == (old self).depth()
  claim terminates

  @matcher.text(piece)
}

pub fn LocatingMatcher.close(edit self) fails NothingOpen {
  claim fails == ((old self).depth() == 0)
  claim if fails { identical(self, old self) } else { @depth() == (old self).depth() - 1 }
  claim terminates

  @matcher.close()
  @trail.close()
}

pub inline fn LocatingMatcher.winner(self) -> Match<Outcome>? {
  claim terminates

  @matcher.winner()
}
