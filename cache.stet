// Remembers the plans that a matcher has made, so that most nodes don't need one of their own.
//
// Each context has a *row*, with a link for each name's number. A link leads to an action, or to a
// question's row, which has a link for each symbol. So a node takes one lookup for its name, and
// one for each switch that its plan used.

import ./attribute { Attribute }
import ./automaton { Automaton, RuleId }
import ./counts { Counter, Counts }
import ./dictionary { Number }
import ./planner { Context, Node, Plan, Question, Register, Script }

// The position in `Cache.cells` of a row's first link. The two cells before it have its question,
// or else the last of them has its context's position.
pub type Row = u32

// The row of a node whose descendants can't have a winner.
pub const no_row: Row = 0

// Four times the position of a row or an action, plus one of the kinds below.
pub type Link = u32

const action_kind: Link = 0
const value_question_kind: Link = 1
const other_question_kind: Link = 2

// What a cell has until a node takes it.
pub const no_link: Link = 3

pub fn is_action(link: Link) -> Bool { link % 4 == action_kind }
pub fn is_value_question(link: Link) -> Bool { link % 4 == value_question_kind }

// A row only has cells for this many symbols, so that a table of many names doesn't need huge ones.
const max_row_size = 512

// A position in `Cache.scripts`, counting from 1. It's 0 for a script that does nothing.
pub type ScriptId = u32

// What's left of a plan once its questions are answered. The register is the winner's.
pub data Action { row: Row, rule: RuleId?, register: Register, counter: Counter?, script: ScriptId }

pub type Cache {
  cells: List<u32> = [],

  // The links that rows have no cells for.
  far_links: Map<(Row, Size), Link> = Map(),
  contexts: Map<Context, Row> = Map(),
  actions: Map<Action, ()> = Map(),
  scripts: Map<Script, ()> = Map(),

  // Roughly how much memory all that takes.
  pub readonly bytes: Int = 0,
}

// About what a Map needs for an entry, and what a List needs for an item, of those above.
const entry_bytes = 64
const item_bytes = 16

pub fn Cache.new() -> Cache { Cache {} }

// Returns the link for a child of a node that has this row.
pub inline fn Cache.follow_name(self, row: Row, name: Number, attributes: [Attribute]) -> Link {
  @link(row, first_symbol(name, attributes))
}

// A node with no attributes has a link of its own, which leads past all the questions about them.
fn first_symbol(name: Number, attributes: [Attribute]) -> Size {
  2 * Int(name) + Int(attributes.is_empty())
}

pub inline fn Cache.follow_value(
  self,
  automaton: Automaton,
  link: Link,
  attributes: [Attribute],
) -> Link {
  row = link / 4
  symbol = automaton.switches[@cells[Int(row) - 1]].value_symbol(attributes)
  @link(row, symbol)
}

// Answers any question.
pub inline fn Cache.follow(
  self,
  automaton: Automaton,
  link: Link,
  counts: Counts,
  node: Node,
) -> Link {
  row = link / 4
  question = Question { switch: @cells[Int(row) - 1], argument: @cells[Int(row) - 2] }
  @link(row, question.symbol(automaton, counts, node))
}

pub inline fn Cache.action(self, link: Link) -> read Action { @actions.key_at(link / 4) }

pub fn Cache.script(self, id: ScriptId) -> read Script { @scripts.key_at(id - 1) }

pub fn Cache.context(self, row: Row) -> read Context { @contexts.key_at(@cells[row - 1]) }

inline fn Cache.link(self, row: Row, symbol: Size) -> Link {
  if symbol >= max_row_size { return @far_links.get((row, symbol)) else no_link }
  @cells[Int(row) + symbol]
}

fn Cache.set_link(edit self, row: Row, symbol: Size, link: Link) {
  if symbol < max_row_size {
    @cells[Int(row) + symbol] = link
  } else {
    @far_links[(row, symbol)] = link
    @bytes += entry_bytes
  }
}

fn Cache.add_row(edit self, heading: [u32], symbols: Size) -> Row {
  size = min(symbols, max_row_size)
  @cells.extend(heading)
  @cells.grow_by(size, no_link)
  @bytes += 4 * (heading.size + size)
  Row(@cells.size - size)
}

pub fn Cache.row_for(edit self, automaton: Automaton, context: Context) -> Row {
  if context.active.is_empty() { return no_row }

  at = @contexts.position_or_insert(context, no_row)
  if @contexts.value_at(at) == no_row {
    row = @add_row([u32(at)], 2 * (automaton.names.size() + 1))
    @contexts.value_at(at) = row
    @bytes += entry_bytes + item_bytes * context.active.size
  }

  @contexts.value_at(at)
}

// Keeps the plan for a child of a node that has this row, and returns its action's link.
pub fn Cache.add(edit self, automaton: Automaton, parent: Row, node: Node, plan: Plan) -> Link {
  var row = parent, symbol = first_symbol(node.name, node.attributes)
  for answer in plan.answers {
    var link = @link(row, symbol)
    if link == no_link {
      Question { switch, argument } = answer.question
      asked = automaton.switches[switch]
      kind = if asked.tests_values() { value_question_kind } else { other_question_kind }
      link = 4 * @add_row([argument, switch], asked.symbol_count()) + kind
      @set_link(row, symbol, link)
    }

    (row, symbol) = (link / 4, answer.symbol)
  }

  action = Action {
    row: @row_for(automaton, plan.next),
    rule: plan.winner?.rule,
    register: plan.winner?.register else -1,
    counter: plan.counter,
    script: @add_script(plan.script),
  }

  known = @actions.size
  at = @actions.position_or_insert(action, ())
  if at == known { @bytes += entry_bytes }
  link = Link(4 * at) + action_kind
  @set_link(row, symbol, link)
  link
}

fn Cache.add_script(edit self, script: Script) -> ScriptId {
  if script.loads.is_empty() and script.counters.is_empty() { return 0 }

  known = @scripts.size
  at = @scripts.position_or_insert(script, ())
  if at == known {
    @bytes += entry_bytes + item_bytes * (script.loads.size + script.counters.size)
  }

  ScriptId(at + 1)
}
