// Keeps what a location needs: the name and the position of each open node, skippable or not.

import ./dictionary { Dictionary }
import ./meaning { Walk, has_control, names_of, occurrences }
import ./pattern

// The bytes that each node has for its children's names, apart from those that the table has.
// Without a limit, a node with a million differently named children would take room for them all.
const room_for_names = 128 * 1024

// About what a Map's entry takes, beside the text of its key.
const bytes_per_entry = 64

// A name with one of these could break a line of the user's log.
const controls = ascii_set_where(c => c < 0x20 or c == 0x7f)

// A step with no name is `*`, and its position is among all of the node's siblings.
pub data Step { name: Str?, position: Size } where position >= 1

// The children that an open node, or the document, has had so far.
type Children {
  count: Size = 0,
  by_name: Map<Text, Size> = Map(),

  // This only shrinks, so a name that's left out once is never counted from the middle.
  room: Size = room_for_names,

  // Where the latest child's name is in `by_name`, if it's there.
  latest: Size? = none,

  // Every child's name, in order.
  names: ProofOnly<List<Text>> = proof_only([]),
}
  claim if @latest is some(at) { at < @by_name.size }
  claim every _, namesakes in @by_name { 1 <= namesakes <= @count }

fn Children.add(edit self, name: Str, table_names: Dictionary) {
  claim @names == old @names + [name]
  claim if (old self).is_right(table_names.texts) { @is_right(table_names.texts) }

  @count += 1
  @names = proof_only(@names + [name])
  if @by_name.position(name) is some(at) {
    @by_name.value_at(at) += 1
    @latest = at
  } else {
    @latest = @start_counting(name, table_names)
  }
}

// Returns the position of a new name's count, or none if it can't have one.
fn Children.start_counting(edit self, name: Str, table_names: Dictionary) -> Size? {
  proved require @count > 0

  size = if table_names.number_of(name) == 0 { name.size + bytes_per_entry } else { 0 }
  if size > @room or name.find_in(controls) is not none { return none }

  @room -= size
  @by_name.position_or_insert(name, 1)
}

fn Children.latest_step(self) -> Step {
  proved require @count > 0

  at = @latest else return Step { name: none, position: @count }
  Step { name: @by_name.key_at(at), position: @by_name.value_at(at) }
}

pub type Trail {
  // The first is the document's. The latest child of each but the last is open.
  levels: List<Children> = [Children {}],
}
  claim @levels.size > 0 and every at in 0..@levels.size - 1 { @levels[at].count > 0 }

pub fn Trail.new() -> Trail { Trail {} }

pub fn Trail.depth(self) -> Int { @levels.size - 1 }

pub fn Trail.open(edit self, name: Str, table_names: Dictionary) {
  @levels[@depth()].add(name, table_names)
  @levels.push(Children {})
}

internal fn Trail.close(edit self) {
  proved require @depth() > 0

  _ = @levels.pop()
}

// One for each open node, from the root down.
pub fn Trail.steps(self) -> List<Step> {
  claim result.size == @depth() and every at, step in result { step == @levels[at].latest_step() }

  List.filled_by(@depth(), at => @levels[at].latest_step())
}

pub fn Trail.location(self) -> Text? {
  claim (result is none) == (@depth() == 0)
  claim terminates

  if @depth() == 0 { return none }

  var text = ""
  for step in @steps() {
    name = if step.name is some(known) { pattern.name_text(known) } else { "*" }
    text.add("/{name}[{step.position}]")
  }

  text
}

// The rest is only for claims.

spec fn room_taken_by(name: [u8], table_names: [Text]) -> Int {
  if any known in table_names { known == name } { 0 } else { name.size + 64 }
}

spec fn Children.refuses(self, name: [u8], table_names: [Text]) -> Bool {
  has_control(name) or room_taken_by(name, table_names) > @room
}

// Each name is counted in full or never will be, and those that are counted fit in the room.
spec fn Children.is_right(self, table_names: [Text]) -> Bool {
  names = @names
  @count == names.size
    and (names.is_empty() or @latest == @by_name.position(names[names.size - 1]))
    and @by_name.keys().sum(name => room_taken_by(name, table_names)) + @room == 128 * 1024
    and every name: Text {
      if @by_name.get(name) is some(namesakes) {
        namesakes == occurrences(names, name) and not has_control(name)
      } else {
        occurrences(names, name) == 0 or @refuses(name, table_names)
      }
    }
}

// Whether it has counted the roots, and the children of each of a walk's open nodes.
pub spec fn Trail.follows(self, walk: Walk, table_names: [Text]) -> Bool {
  @depth() == walk.ancestry.size
    and (every children in @levels { children.is_right(table_names) })
    and @levels[@depth()].names == names_of(walk.closed_children)
    and every at, level in walk.ancestry {
      @levels[at].names == names_of(level.earlier_siblings) + [level.node.name]
    }
}

pub proof fn gives_right_steps(trail: Trail, walk: Walk, table_names: [Text]) {
  require trail.follows(walk, table_names)
  claim meaning.are_steps_to(trail.steps(), walk.ancestry)
  claim meaning.have_right_names(trail.steps(), walk.ancestry, table_names)
}
