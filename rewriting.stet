// Rewrites a pattern's moves into others that match the same nodes and capture the same values, and
// that a matcher gets through with fewer questions. gates.stet says why its gates are safe.

part proofs/rewriting

import ./attribute { Subject, ValueTest }
import ./automaton { ModeId, are_gated_for, lasts }
import ./block_list { BlockList, Exclusion }
import ./gates { Gate }
import ./meaning { Level, captures, matches }
import ./pattern { Move, are_whole_steps, goes_down, has_no_gate }

// Rewrites the patterns of one table.
pub type Rewriter {
  has_modes: Bool,

  // For each name of a step, the first few costs that it has had on the way to other nodes.
  common: Map<Text, List<Cost>> = Map(),

  // For each of the others, the mode of the first rule that had it.
  first_modes: Map<(Text, Cost), ModeId> = Map(),
}

// What a node pays for, however many of a step's rules have it.
type Cost = lookup(Subject) | own_move(Move)

// Every node pays for a step's common costs. Only the uncommon ones are worth rewriting.
type Rarity = common | uncommon

// Paying this many costs is about as quick as avoiding them.
const max_common_costs = 8

pub fn Rewriter.new(mode_count: Size) -> Rewriter { Rewriter { has_modes: mode_count > 1 } }

internal fn Rewriter.rewrite(
  edit self,
  take moves: List<Move>,
  mode: ModeId,
  is_switching: Bool,
) -> List<Move> {
  proved require are_whole_steps(moves) and has_no_gate(moves)
  claim are_whole_steps(result) and are_gated_for(result, mode) and are_alike(moves, result)

  var rewritten = with_block_lists(moves)
  if not @has_modes { return rewritten }

  rewritten = @with_presence(rewritten)
  if not is_switching { rewritten = @with_early_gate(rewritten, mode) }
  with_late_gate(rewritten, mode)
}

// Puts a gate before the first uncommon capture or test on the way to other nodes that every node
// would pay for, and that no other mode had first.
fn Rewriter.with_early_gate(edit self, take moves: List<Move>, mode: ModeId) -> List<Move> {
  proved require are_whole_steps(moves) and has_no_gate(moves)
  claim are_whole_steps(result) and are_gated_for(result, mode) and are_alike(old moves, result)

  // A later step's `before` makes a node's value readable in every mode, so it has to be reached.
  last_read = moves.find_last_where(move => pattern.sibling_read_by(move) is not none) else 0
  start = moves[..last_read].find_last_where(move => move is :child(_) | :any_child) else 0
  var step = ""
  for at in start..(moves.find_last_where(lasts) else never) {
    if step_of(moves[at]) is some(name) { step = name }
    cost = unavoidable_cost_of(moves[at]) else continue
    if @record_cost(step, cost) is :uncommon
        and @first_modes.get_or_insert((copy step, cost), mode) == mode {
      return with_gate(moves, at, Gate { kind: :early, mode })
    }
  }

  moves
}

// Puts a gate before the tests and captures that end a pattern.
fn with_late_gate(take moves: List<Move>, mode: ModeId) -> List<Move> {
  proved require are_whole_steps(moves) and are_gated_for(moves, mode)
  claim are_whole_steps(result) and are_gated_for(result, mode) and are_alike(old moves, result)

  at = (moves.find_last_where(lasts) else never) + 1
  if at < moves.size { with_gate(moves, at, Gate { kind: :late, mode }) } else { moves }
}

fn with_gate(take moves: List<Move>, at: Size, gate: Gate) -> List<Move> {
  proved require are_whole_steps(moves) and 0 < at < moves.size and not goes_down(moves[at])
  claim are_whole_steps(result) and are_alike(old moves, result)

  proof takes_a_gate(moves[..at], :gate(gate), moves[at..])
  moves.insert(at, :gate(gate))
  moves
}

fn step_of(move: Move) -> Str? {
  match move {
    :child(name) => name
    :any_child => "*"
    else => none
  }
}

// `with_presence` sees to the tests that need an attribute.
fn unavoidable_cost_of(move: Move) -> Cost? {
  match move {
    :capture(_) => :own_move(move)
    :value(test) if test.is_negated or test.comparison is :differs(_) | :avoids(_) =>
      :own_move(move)
    :value(ValueTest { subject: :before(name), .. }) => :lookup(:before(name))
    else => none
  }
}

// The tests on the way to other nodes are made in other modes too, since a rule may switch to
// theirs. So one that needs an uncommon attribute first asks whether that's present, which one
// switch answers for all of a state's attributes.
fn Rewriter.with_presence(edit self, take moves: List<Move>) -> List<Move> {
  proved require are_whole_steps(moves) and has_no_gate(moves)
  claim are_whole_steps(result) and has_no_gate(result) and are_alike(moves, result)

  last_lasting = moves.find_last_where(lasts) else never
  var rewritten = List<Move>(), step = ""
  for at, move in take moves {
    // What has been written means the same as what has been read.
    invariant are_alike((old moves)[..at], rewritten)
    invariant begins_like(rewritten, old moves, at) and has_no_gate(rewritten)

    if step_of(move) is some(name) { step = name }
    if at < last_lasting
        and move is :value(test)
        and not test.allows_missing()
        and test.subject is :attribute(_)
        and @record_cost(step, :lookup(test.subject)) is :uncommon {
      tests = after_presence(test)

      // A node that passes the test has the attribute.
      proof take_alike_tests((old moves)[..at], rewritten, [move], tests)
      rewritten.append(tests)
    } else {
      proof take_the_same_move((old moves)[..at], rewritten, move)
      rewritten.push(move)
    }
  }

  rewritten
}

// Notes that a step has a cost, which becomes one of its common ones if there's still room.
fn Rewriter.record_cost(edit self, step: Str, cost: Cost) -> Rarity {
  edit common = @common.get_or_insert(step, [])
  if common.has(cost) { return :common }
  if common.size >= max_common_costs { return :uncommon }

  common.push(cost)
  :common
}

fn after_presence(test: ValueTest) -> List<Move> {
  proved require not test.allows_missing()
  claim are_alike_tests([:value(test)], result)

  presence: Move = :value(ValueTest { subject: test.subject, comparison: :present })
  if test.comparison is :exists { [presence] } else { [presence, :value(test)] }
}

fn exclusion_of(move: Move) -> Exclusion? {
  :value(test) = move else return none
  match (test.comparison, test.is_negated) {
    (:differs(_), false) => :differs
    (:equals(_), true) => :not_equal
    (:starts_with(_), true) => :not_prefix
    (:has_word(_), true) => :not_word
    else => none
  }
}

fn is_exclusion(move: Move) -> Bool { exclusion_of(move) is not none }

// Turns the tests of a block list into one. Nearly every node passes them all, and so would be
// asked a question for each.
fn with_block_lists(take moves: List<Move>) -> List<Move> {
  proved require are_whole_steps(moves) and has_no_gate(moves)
  claim are_whole_steps(result) and has_no_gate(result) and are_alike(moves, result)

  if moves.count(is_exclusion) < 2 { return moves }

  var rewritten = List<Move>(), at = 0
  while at < moves.size {
    // What has been written means the same as what has been read.
    invariant 0 <= at <= moves.size and are_alike(moves[..at], rewritten)
    invariant begins_like(rewritten, moves, at) and has_no_gate(rewritten)
    decreases moves.size - at

    run = moves[at..][..moves[at..].find_where(move => not is_exclusion(move)) else moves.size - at]
    if run.is_empty() {
      proof take_the_same_move(moves[..at], rewritten, moves[at])
      rewritten.push(moves[at])
      at += 1
    } else {
      merged = block_lists_for(run)
      proof take_alike_tests(moves[..at], rewritten, run, merged)
      rewritten.append(merged)
      at += run.size
    }
  }

  rewritten
}

// Gives one test for each subject and kind of exclusion. It takes the place of the last that it
// stands for, so that rules which only differ in their last test still share the others.
fn block_lists_for(run: [Move]) -> List<Move> {
  proved require run.size > 0 and every move in run { is_exclusion(move) }
  claim are_alike_tests(run, result)

  backward = run.reversed()
  groups = backward.group_by(block_key_of)
  prove every key, tests in groups {
    every move in tests { backward.has(move) and block_key_of(move) == key }
  }

  prove every move in backward {
    groups.get(block_key_of(move)) is some(tests) and tests.has(move)
  }

  var merged = List<Move>()
  for at in 0..groups.size {
    invariant merged.size == at and every test in merged { test is :value(_) }
    invariant every done in 0..at {
      every level: Level {
        passes(merged[done], level) == passes_all(groups.value_at(done), level)
      }
    }

    merged.push(test_for(groups.key_at(at), groups.value_at(at)))
  }

  prove are_alike_tests(backward, merged)
  merged.reversed()
}

// What the tests of one block list have in common.
data BlockKey { subject: Subject, exclusion: Exclusion }

fn block_key_of(move: Move) -> BlockKey? {
  :value(test) = move else return none
  BlockKey { subject: test.subject, exclusion: try exclusion_of(move) }
}

fn test_for(key: BlockKey?, tests: [Move]) -> Move {
  proved require key is not none
    and tests.size > 0
    and every move in tests { block_key_of(move) == key }
  claim result is :value(_)
  claim every level: Level { passes(result, level) == passes_all(tests, level) }

  if tests.size == 1 { return tests[0] }

  BlockKey { subject, exclusion } = key else never
  blocked = BlockList { exclusion, operands: tests.map(operand_of) }
  :value(ValueTest { subject, comparison: :avoids(blocked) })
}

fn operand_of(move: Move) -> Text {
  proved require is_exclusion(move)

  :value(test) = move else never
  test.comparison.operand() else never
}
