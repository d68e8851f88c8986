// Remembers the plans that a matcher has made, so that most nodes don't need one of their own.
//
// Each context has a *row*, with a link for each name's number. A link leads to an action, or to a
// question's row, which has a link for each symbol. So a node takes one lookup for its name, and
// one for each switch that its plan used.

import hint
import ./automaton { Automaton, RuleId }
import ./planner { Context, Plan, Question, Register, Script }
import ./switch { Symbol }

// The position in `Cache.cells` of a row's first link. The two cells before it have its question,
// or else the last of them has its context's position.
pub type Row = u32

// The row of a node whose descendants can't have a winner.
pub const no_row: Row = 0

// Twice a row, or one more than twice an action's position.
type Link = u32

const no_link: Link = 0

// A row only has cells for this many symbols, so that a table of many names doesn't need huge ones.
const max_row_size = 256

// A position in `Cache.scripts`, counting from 1. It's 0 for a script with no effects.
pub type ScriptId = u32

// What's left of a plan once its questions are answered. The register is the winner's.
pub data Action { row: Row, rule: RuleId?, register: Register, script: ScriptId }

pub type Cache {
  cells: List<u32> = [],

  // The links that rows have no cells for.
  far_links: Map<(Row, Symbol), Link> = Map(),
  contexts: Map<Context, Row> = Map(),
  actions: Map<Action, ()> = Map(),
  scripts: Map<Script, ()> = Map(),

  // Roughly how much memory all that takes.
  pub readonly bytes: Int = 0,
}

// About what a Map needs for an entry, and what a List needs for an item, of those above.
const entry_bytes = 64
const item_bytes = 16

pub fn Cache.new() -> Cache { Cache {} }

// Returns the action for a child of a node that has this row, if there has been one like it.
pub inline fn Cache.find(self, row: Row, name: Symbol, ask: fn(Question) -> Symbol) -> Int? {
  var link = @link(row, name)
  while link % 2 == 0 {
    if link == no_link { return none }

    next = link / 2
    link = @link(next, ask(Question { switch: @cells[next - 2], argument: @cells[next - 1] }))
  }

  link / 2
}

pub inline fn Cache.action(self, at: Int) -> Action { @actions.key_at(at) }

pub fn Cache.script(self, id: ScriptId) -> read Script { @scripts.key_at(id - 1) }

pub fn Cache.context(self, row: Row) -> read Context { @contexts.key_at(@cells[row - 1]) }

inline fn Cache.link(self, row: Row, symbol: Symbol) -> Link {
  if symbol < max_row_size { @cells[Int(row) + symbol] } else { @far_link(row, symbol) }
}

fn Cache.far_link(self, row: Row, symbol: Symbol) -> Link {
  hint.no_inline()
  @far_links.get((row, symbol)) else no_link
}

fn Cache.set_link(edit self, row: Row, symbol: Symbol, link: Link) {
  if symbol < max_row_size {
    @cells[Int(row) + symbol] = link
  } else {
    @far_links[(row, symbol)] = link
    @bytes += entry_bytes
  }
}

fn Cache.add_row(edit self, heading: [u32], symbols: Size) -> Row {
  size = min(symbols, max_row_size)
  @cells.extend(heading)
  @cells.grow_by(size, no_link)
  @bytes += 4 * (heading.size + size)
  Row(@cells.size - size)
}

pub fn Cache.row_for(edit self, automaton: Automaton, context: Context) -> Row {
  if context.active.is_empty() { return no_row }

  at = @contexts.position_or_insert(context, no_row)
  if @contexts.value_at(at) == no_row {
    row = @add_row([u32(at)], automaton.names.size() + 1)
    @contexts.value_at(at) = row
    @bytes += entry_bytes + item_bytes * context.active.size
  }

  @contexts.value_at(at)
}

// Keeps the plan for a child of a node that has this row, and returns what `find` now would.
pub fn Cache.add(edit self, automaton: Automaton, parent: Row, name: Symbol, plan: Plan) -> Int {
  var row = parent, symbol = name
  for answer in plan.answers {
    var link = @link(row, symbol)
    if link == no_link {
      Question { switch, argument } = answer.question
      link = 2 * @add_row([switch, argument], automaton.switches[switch].symbol_count())
      @set_link(row, symbol, link)
    }

    (row, symbol) = (link / 2, answer.symbol)
  }

  action = Action {
    row: @row_for(automaton, plan.next),
    rule: plan.winner?.rule,
    register: plan.winner?.register else -1,
    script: @add_script(plan.script),
  }

  known = @actions.size
  at = @actions.position_or_insert(action, ())
  if at == known { @bytes += entry_bytes }
  @set_link(row, symbol, Link(2 * at + 1))
  at
}

fn Cache.add_script(edit self, script: Script) -> ScriptId {
  if script.effects.is_empty() { return 0 }

  known = @scripts.size
  at = @scripts.position_or_insert(script, ())
  if at == known { @bytes += entry_bytes + item_bytes * script.effects.size }
  ScriptId(at + 1)
}
