part of cache

// A node that's being opened, with all that its plan depends on.
pub spec data Visit {
  automaton: Automaton,
  legend: Legend,
  parent: Context,
  name: Number,
  sight: Sight,
}

// What the nodes that come to a link have in common.
pub spec data CachePath { parent: Context, name: Int, is_bare: Bool, answers: List<Answer> }

pub spec type Purpose = names(Context) | question(CachePath, Question)

spec data Lesson { path: CachePath, plan: Plan, action: Int }

spec fn CachePath.fits(self, visit: Visit) -> Bool {
  @parent == visit.parent
    and @name == visit.name
    and visit.sight.agrees_with(visit.automaton, @is_bare, @answers)
}

spec fn Lesson.is_sound(self, automaton: Automaton, legend: Legend) -> Bool {
  @plan.answers == @path.answers
    and 0 <= @path.name <= Number.max_value()
    and @plan.is_well_formed(automaton, legend.states)
    and @plan.has_script(automaton, @path.parent.active, legend)
    and @plan.is_sound(automaton, @path.parent, Number(@path.name), @path.is_bare)
}

spec fn Cache.path_to(self, row: Row, symbol: Size) -> CachePath? {
  match try @purposes.get(row) {
    :names(parent) => CachePath { parent, name: symbol / 2, is_bare: symbol % 2 == 1, answers: [] }
    :question(path, question) => CachePath {
      ..path,
      answers: path.answers + [Answer { question, symbol: try u32.of(symbol) }],
    }
  }
}

pub spec fn Cache.stands_for(self, row: Row, context: Context) -> Bool {
  if context.active.is_empty() {
    row == no_row
  } else {
    row != no_row and @purposes.get(row) == :names(context)
  }
}

pub spec fn Cache.script_at(self, id: ScriptId) -> Script? {
  (try @scripts.entry_list().get(id - 1)).key
}

pub spec fn Cache.runs(self, id: ScriptId, script: Script) -> Bool {
  if id == 0 {
    script.loads.is_empty() and script.counters.is_empty()
  } else {
    @script_at(id) == script
  }
}

pub spec fn Cache.carries_out(self, action: Action, plan: Plan) -> Bool {
  @stands_for(action.row, plan.next)
    and action.rule == plan.winner?.rule
    and action.register == (plan.winner?.register else -1)
    and action.counter == plan.counter
    and action.is_read == plan.is_read
    and @runs(action.script, plan.script)
}

pub spec fn Cache.is_empty(self) -> Bool {
  @rows.headings.is_empty()
    and @rows.links.is_empty()
    and @contexts.is_empty()
    and @purposes.is_empty()
    and @lessons.is_empty()
}

pub spec fn Cache.is_valid(self, automaton: Automaton, legend: Legend) -> Bool {
  @has_contexts()
    and @has_rows(automaton, legend)
    and @has_links(automaton)
    and @has_lessons(automaton, legend)
}

pub spec fn Cache.is_ready_for(self, visit: Visit, node: Node) -> Bool {
  @is_valid(visit.automaton, visit.legend)
    and visit.automaton.has_switches()
    and node.name == visit.name
    and node.name <= visit.automaton.names.texts.size
    and identical(node.sight, visit.sight)
    and node.attributes == visit.sight.attributes
}

pub spec fn Cache.has_contexts(self) -> Bool {
  (every entry in @contexts.entry_list() {
    not entry.key.active.is_empty() and @stands_for(entry.value, entry.key)
  })
    and every row, purpose in @purposes {
      row != no_row
        and @rows.headings.get(row) is some(heading)
        and if purpose is :names(context) {
          heading.id < @contexts.size and @contexts.entry_list()[heading.id].key == context
        }
    }
}

pub spec fn Cache.has_rows(self, automaton: Automaton, legend: Legend) -> Bool {
  (every row, _ in @rows.headings { @purposes.has(row) }) and every row, purpose in @purposes {
    @rows.headings.get(row) is some(heading) and match purpose {
      :names(context) => heading.symbols == 2 * (automaton.names.texts.size + 1)
        and planner.is_context(automaton, context.active)
      :question(_, question) => {
        question.is_valid(automaton, legend.states)
          and heading.id == question.switch
          and heading.argument == question.argument
          and heading.symbols == automaton.switches[question.switch].symbol_count()
          and heading.symbols <= 1 << 32
      }
    }
  }
}

spec fn Cache.has_links(self, automaton: Automaton) -> Bool {
  every slot, link in @rows.links { @is_link_from(automaton, slot.0, slot.1, link) }
}

// A question's row comes after the row that leads to it, so links have no cycles.
spec fn Cache.is_link_from(self, automaton: Automaton, row: Row, symbol: Size, link: Link) -> Bool {
  path = @path_to(row, symbol) else return false
  if is_action(link) {
    return any lesson in @lessons { lesson.action == link / 4 and lesson.path == path }
  }

  link / 4 > row and @asked_at(automaton, link) == path
}

spec fn Cache.asked_at(self, automaton: Automaton, link: Link) -> CachePath? {
  :question(path, question) = try @purposes.get(link / 4) else return none
  asked = try automaton.switches.get(question.switch)
  if link % 4
      == (if asked.tests_whole_attribute() { whole_attribute_kind } else { other_question_kind }) {
    path
  } else {
    none
  }
}

spec fn Cache.has_lessons(self, automaton: Automaton, legend: Legend) -> Bool {
  every lesson in @lessons {
    lesson.is_sound(automaton, legend)
      and 0 <= lesson.action < @actions.size
      and @carries_out(@actions.entry_list()[lesson.action].key, lesson.plan)
  }
}

// Whether a node may take a link.
pub spec fn Cache.suits(self, link: Link, visit: Visit) -> Bool {
  if is_action(link) {
    return any lesson in @lessons { lesson.action == link / 4 and lesson.path.fits(visit) }
  }

  link == no_link or (@asked_at(visit.automaton, link) is some(path) and path.fits(visit))
}

pub spec fn Cache.plan_at(self, link: Link, visit: Visit) -> Plan {
  opaque

  at = @lessons.find_where(lesson => lesson.action == link / 4 and lesson.path.fits(visit))
    else return Plan {}
  @lessons[at].plan
}

pub spec fn Cache.only_adds_to(self, before: Cache) -> Bool {
  (every row, purpose in before.purposes { @purposes.get(row) == purpose })
    and before.scripts.entry_list().is_prefix_of(@scripts.entry_list())
}

// All that it holds, in bytes: 4 for a cell, 64 for a Map's entry and 16 for a List's item. It goes
// by what's there, and not by what the code has counted.
pub spec fn Cache.footprint(self) -> Int {
  4 * @rows.cells.size
    + 64 * (@rows.far_links.size + @contexts.size + @actions.size + @scripts.size)
    + 16 * items_in(@contexts, @scripts)
}

spec fn items_in(contexts: Map<Context, Row>, scripts: Map<Script, ()>) -> Int {
  contexts.entry_list().sum(entry => entry.key.active.size)
    + scripts.entry_list().sum(entry => entry.key.loads.size + entry.key.counters.size)
}

// These are the most that a question, a context and a whole plan can add, given a number of states.
// A full row and its entry take 2,120 bytes.
const question_bytes = 2120

pub spec fn context_bytes(states: Int) -> Int { 2120 + 16 * states }

pub spec fn plan_bytes(states: Int) -> Int { 2312 + 2184 * states }

// Having more counters and sheets changes nothing.
pub proof fn stays_valid(cache: Cache, automaton: Automaton, before: Legend, legend: Legend) {
  require cache.is_valid(automaton, before), legend.adds_to(before)
  claim cache.is_valid(automaton, legend)

  prove every lesson in cache.lessons {
    lesson.plan.has_script(automaton, lesson.path.parent.active, legend)
  }
}

proof fn follows_an_answer(cache: Cache, row: Row, symbol: u32, visit: Visit) {
  require cache.has_links(visit.automaton)
  require cache.purposes.get(row) is some(:question(path, question))
    and path.fits(visit)
    and visit.sight.gives(visit.automaton, Answer { question, symbol })

  spec link = cache.rows.links.get((row, symbol)) else no_link
  claim cache.suits(link, visit) and (not is_question(link) or link / 4 > row)
}

proof fn keeps_its_links(before: Cache, cache: Cache, automaton: Automaton, legend: Legend) {
  require before.has_links(automaton),
    before.has_lessons(automaton, legend),
    cache.only_adds_to(before)
  require identical(cache.rows.links, before.rows.links), cache.lessons == before.lessons
  require before.actions.entry_list().is_prefix_of(cache.actions.entry_list())
  claim cache.has_links(automaton)
  claim cache.has_lessons(automaton, legend)
}

proof fn takes_a_lesson(
  before: Cache,
  cache: Cache,
  automaton: Automaton,
  legend: Legend,
  lesson: Lesson,
) {
  require before.has_links(automaton), before.has_lessons(automaton, legend)
  require identical(cache, Cache { ..before, lessons: cache.lessons }),
    cache.lessons == before.lessons + [lesson]
  require lesson.is_sound(automaton, legend), 0 <= lesson.action < before.actions.size
  require before.carries_out(before.actions.entry_list()[lesson.action].key, lesson.plan)
  claim cache.has_links(automaton)
  claim cache.has_lessons(automaton, legend)
}

proof fn takes_a_link(
  before: Cache,
  cache: Cache,
  automaton: Automaton,
  legend: Legend,
  row: Row,
  symbol: Size,
  link: Link,
) {
  require before.is_valid(automaton, legend), before.is_link_from(automaton, row, symbol, link)
  require identical(cache, Cache { ..before, rows: cache.rows }),
    identical(cache.rows.headings, before.rows.headings)
  require identical(cache.rows.links, before.rows.links.with_entry((row, symbol), link))
  claim cache.is_valid(automaton, legend)
}
