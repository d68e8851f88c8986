// Remembers the plans that a matcher has made, so that most nodes don't need one of their own.
//
// Each context has a *row*, with a link for each name's number. A link leads to an action, or to a
// question's row, which has a link for each symbol. So a node takes one lookup for its name, and
// one for each switch that its plan used.

part proofs/cache

import ./automaton { Automaton, RuleId }
import ./counts { Counter, Counts }
import ./dictionary { Number }
import ./kept { Legend }
import ./planner { Answer, Context, FoundTerms, Node, Plan, Question, Register, Script, Sight }
import ./sibling_words { SiblingWords }
import ./rows { Link, Row, Rows, no_link }
import ./siblings { Siblings }

// The row of a node whose descendants can't have a winner.
pub const no_row: Row = 0

// The kinds of link.
const action_kind: Link = 0
const whole_attribute_kind: Link = 1
const other_question_kind: Link = 2

pub fn is_action(link: Link) -> Bool { link % 4 == action_kind }

pub fn is_question(link: Link) -> Bool {
  link % 4 == other_question_kind or asks_whole_attribute(link)
}

pub fn asks_whole_attribute(link: Link) -> Bool { link % 4 == whole_attribute_kind }

// A position in `Cache.scripts`, counting from 1. It's 0 for a script that does nothing.
pub type ScriptId = u32

// What's left of a plan once its questions are answered. The register is the winner's.
pub data Action {
  row: Row,
  rule: RuleId?,
  register: Register,
  counter: Counter?,
  script: ScriptId,
  is_read: Bool,
}

pub type Cache {
  // A question's row is headed by its switch and argument, and a context's by its position.
  pub readonly rows: Rows = Rows.new(),
  contexts: Map<Context, Row> = Map(),
  actions: Map<Action, ()> = Map(),
  scripts: Map<Script, ()> = Map(),

  // How many items the contexts' and scripts' lists have between them.
  items: Size = 0,

  // What each row is for, and the plans that the actions came from.
  pub readonly purposes: ProofOnly<SpecMap<Row, Purpose>> = proof_only(SpecMap<Row, Purpose>()),
  lessons: ProofOnly<List<Lesson>> = proof_only([]),
}
  claim @items == items_in(@contexts, @scripts)

// About what a Map needs for an entry, and what a List needs for an item, of those above.
const entry_bytes = 64
const item_bytes = 16

pub fn Cache.new() -> Cache {
  claim result.is_empty() and result.footprint() == 0

  Cache {}
}

// Roughly how much memory it takes.
pub fn Cache.bytes(self) -> Int {
  claim result == @footprint()

  entries = @rows.far_links.size + @contexts.size + @actions.size + @scripts.size
  4 * @rows.cells.size + entry_bytes * entries + item_bytes * @items
}

fn add_items(edit items: Size, count: Size) {
  claim items == old items + count

  items = Size.of(items + count) else panic("a cache fits in memory")
}

// Returns the link for a child of a node that has this row.
internal inline fn Cache.follow_name(self, row: Row, visit: ProofOnly<Visit>, node: Node) -> Link {
  proved require @is_ready_for(visit, node) and row != no_row and @stands_for(row, visit.parent)
  claim @suits(result, visit)

  @rows.link(row, first_symbol(node))
}

// A node with no attributes has a link of its own, which leads past all the questions about them.
fn first_symbol(node: Node) -> Size { 2 * Int(node.name) + Int(node.attributes.is_empty()) }

internal inline fn Cache.follow_whole_attribute(
  self,
  automaton: Automaton,
  link: Link,
  visit: ProofOnly<Visit>,
  node: Node,
) -> Link {
  proved require @is_ready_for(visit, node) and identical(automaton, visit.automaton)
  proved require asks_whole_attribute(link) and @suits(link, visit)
  claim @suits(result, visit)

  row = link / 4
  symbol = automaton.switches[@rows.id(row)].whole_attribute_symbol(node.attributes)
  proof follows_an_answer(self, row, symbol, visit)
  @rows.link(row, symbol)
}

// Answers any question.
internal inline fn Cache.follow(
  self,
  automaton: Automaton,
  link: Link,
  counts: Counts,
  siblings: Siblings,
  visit: ProofOnly<Visit>,
  node: Node,
  edit found_terms: FoundTerms,
  edit remembered: SiblingWords,
) -> Link {
  proved require @is_ready_for(visit, node) and identical(automaton, visit.automaton)
  proved require counts.states == visit.legend.states
    and node.is_seen_by(automaton, counts, siblings)
  proved require is_question(link) and @suits(link, visit)
  proved require found_terms.are_for(automaton, node.sight)
  proved require automaton.has_words() and remembered.are_for(automaton, siblings)
  claim @suits(result, visit) and (not is_question(result) or result / 4 > link / 4)
  claim found_terms.are_for(automaton, node.sight) and remembered.are_for(automaton, siblings)

  row = link / 4
  question = Question { switch: @rows.id(row), argument: @rows.argument(row) }
  symbol = question.symbol(automaton, counts, siblings, node, edit found_terms, edit remembered)
  proof follows_an_answer(self, row, symbol, visit)
  @rows.link(row, symbol)
}

internal inline fn Cache.action(self, link: Link, visit: ProofOnly<Visit>) -> read Action {
  proved require @is_valid(visit.automaton, visit.legend)
    and is_action(link)
    and @suits(link, visit)

  // Whichever node it was cached for, it comes from a plan that's right for this one.
  spec plan = @plan_at(link, visit)
  claim @carries_out(result, plan)
    and plan.is_well_formed(visit.automaton, visit.legend.states)
    and plan.has_script(visit.automaton, visit.parent.active, visit.legend)
    and plan.is_right_for(visit.automaton, visit.parent, visit.name, visit.sight)

  @actions.key_at(link / 4)
}

internal fn Cache.script(self, id: ScriptId) -> read Script {
  proved require @script_at(id) is not none
  claim @script_at(id) == result

  @scripts.key_at(id - 1)
}

internal fn Cache.context(self, row: Row) -> read Context {
  proved require @has_contexts() and @purposes.get(row) is some(:names(_))
  claim @stands_for(row, result) and row != no_row

  @contexts.key_at(@rows.id(row))
}

internal fn Cache.row_for(
  edit self,
  automaton: Automaton,
  context: Context,
  legend: ProofOnly<Legend>,
) -> Row {
  proved require @is_valid(automaton, legend) and planner.is_context(automaton, context.active)
  claim @is_valid(automaton, legend) and @only_adds_to(old self)
  claim @stands_for(result, context)
  claim @footprint() <= (old self).footprint() + context_bytes(context.active.size)

  if context.active.is_empty() { return no_row }

  known = @contexts.size
  at = @contexts.position_or_insert(context, no_row)
  if at == known {
    row = @rows.add(u32(at), 0, 2 * (automaton.names.size() + 1))
    @contexts.value_at(at) = row
    add_items(edit @items, context.active.size)
    @purposes = proof_only(@purposes.with_entry(row, :names(context)))
    proof keeps_its_links(old self, self, automaton, legend)
  }

  @contexts.value_at(at)
}

// Keeps the plan for a child of a node that has this row, and returns its action's link.
internal fn Cache.add(
  edit self,
  automaton: Automaton,
  parent: Row,
  visit: ProofOnly<Visit>,
  node: Node,
  plan: Plan,
) -> Link {
  proved require @is_ready_for(visit, node) and identical(automaton, visit.automaton)
  proved require parent != no_row and @stands_for(parent, visit.parent)
  proved require plan.is_well_formed(automaton, visit.legend.states)
  proved require plan.has_script(automaton, visit.parent.active, visit.legend)
  proved require plan.is_sound(automaton, visit.parent, node.name, node.attributes.is_empty())
  proved require node.sight.agrees_with(automaton, node.attributes.is_empty(), plan.answers)
  claim @is_valid(automaton, visit.legend) and @only_adds_to(old self)
  claim is_action(result) and @suits(result, visit)
  claim @footprint() <= (old self).footprint() + plan_bytes(automaton.states.size)

  spec start = CachePath {
    parent: visit.parent,
    name: node.name,
    is_bare: node.attributes.is_empty(),
    answers: [],
  }

  var row = parent, symbol = first_symbol(node)
  for at, answer in plan.answers {
    invariant @is_valid(automaton, visit.legend) and @only_adds_to(old self)
    invariant @rows.has_slot(row, symbol)
      and @footprint() <= (old self).footprint() + at * question_bytes
    invariant @path_to(row, symbol) == CachePath { ..start, answers: plan.answers[..at] }

    row = @question_row(automaton, row, symbol, answer.question, proof_only(visit.legend))
    symbol = answer.symbol
  }

  spec asked = self
  action = Action {
    row: @row_for(automaton, plan.next, proof_only(visit.legend)),
    rule: plan.winner?.rule,
    register: plan.winner?.register else -1,
    counter: plan.counter,
    script: @add_script(plan.script, proof_only(visit)),
    is_read: plan.is_read,
  }

  spec lesson = Lesson { path: CachePath { ..start, answers: plan.answers }, plan, action: 0 }
  prove @only_adds_to(asked)
    and @rows.has_slot(row, symbol)
    and @path_to(row, symbol) == lesson.path
  @add_action(row, symbol, action, proof_only(lesson), proof_only(visit))
}

// Returns the row for a question that comes after a symbol, which is added if it's new.
fn Cache.question_row(
  edit self,
  automaton: Automaton,
  row: Row,
  symbol: Size,
  question: Question,
  legend: ProofOnly<Legend>,
) -> Row {
  proved require @is_valid(automaton, legend) and @rows.has_slot(row, symbol)
  proved require question.is_valid(automaton, legend.states)
  claim @is_valid(automaton, legend) and @only_adds_to(old self)
  claim (old self).path_to(row, symbol) is some(path)
    and @purposes.get(result) == :question(path, question)
  claim @footprint() <= (old self).footprint() + question_bytes

  // The planner always asks the same after the same answers, but no answer has to depend on that.
  Question { switch, argument } = question
  link = @rows.link(row, symbol)
  if is_question(link) and @rows.id(link / 4) == switch and @rows.argument(link / 4) == argument {
    return link / 4
  }

  spec path = @path_to(row, symbol) else never
  asked = automaton.switches[switch]
  added = @rows.add(switch, argument, asked.symbol_count())
  @purposes = proof_only(@purposes.with_entry(added, :question(path, question)))
  proof keeps_its_links(old self, self, automaton, legend)

  spec unlinked = self
  kind = if asked.tests_whole_attribute() { whole_attribute_kind } else { other_question_kind }
  @rows.set_link(row, symbol, 4 * added + kind)
  proof takes_a_link(unlinked, self, automaton, legend, row, symbol, 4 * added + kind)
  added
}

fn Cache.add_action(
  edit self,
  row: Row,
  symbol: Size,
  action: Action,
  lesson: ProofOnly<Lesson>,
  visit: ProofOnly<Visit>,
) -> Link {
  proved require @is_valid(visit.automaton, visit.legend) and @rows.has_slot(row, symbol)
  proved require @path_to(row, symbol) == lesson.path and lesson.path.fits(visit)
  proved require lesson.is_sound(visit.automaton, visit.legend)
    and @carries_out(action, lesson.plan)
  claim @is_valid(visit.automaton, visit.legend) and @only_adds_to(old self)
  claim is_action(result) and @suits(result, visit)
  claim @footprint() <= (old self).footprint() + 2 * entry_bytes

  at = @actions.position_or_insert(action, ())
  if at > rows.max_position { panic("a cache has fewer than 2^30 actions") }

  spec unlearned = self
  @lessons = proof_only(@lessons + [Lesson { ..lesson, action: at }])
  proof takes_a_lesson(unlearned, self, visit.automaton, visit.legend, Lesson {
    ..lesson,
    action: at,
  })

  spec unlinked = self
  link = Link(4 * at) + action_kind
  @rows.set_link(row, symbol, link)
  proof takes_a_link(unlinked, self, visit.automaton, visit.legend, row, symbol, link)
  link
}

fn Cache.add_script(edit self, script: Script, visit: ProofOnly<Visit>) -> ScriptId {
  proved require @is_valid(visit.automaton, visit.legend)
  claim @is_valid(visit.automaton, visit.legend) and @only_adds_to(old self)
  claim @runs(result, script)
  claim @footprint()
    <= (old self).footprint()
      + entry_bytes
      + item_bytes * (script.loads.size + script.counters.size)

  if script.loads.is_empty() and script.counters.is_empty() { return 0 }

  known = @scripts.size
  at = @scripts.position_or_insert(script, ())
  if at == known {
    add_items(edit @items, script.loads.size + script.counters.size)
  }

  ScriptId(at + 1)
}
