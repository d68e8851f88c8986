// Keeps what a location needs: the name and the position of each open node, skippable or not.

import ./dictionary { Dictionary }
import ./pattern

// The bytes that each node has for its children's names, apart from those that the table has.
// Without a limit, a node with a million differently named children would take room for them all.
const room_for_names = 128 * 1024

// About what a Map's entry takes, beside the text of its key.
const bytes_per_entry = 64

// A name with one of these could break a line of the user's log.
const controls = ascii_set_where(c => c < 0x20 or c == 0x7f)

// A step with no name is `*`, and its position is among all of the node's siblings.
pub data Step { name: Str?, position: Size }

// The children that an open node, or the document, has had so far.
type Children {
  count: Size = 0,
  by_name: Map<Text, Size> = Map(),

  // This only shrinks, so a name that's left out once is never counted from the middle.
  room: Size = room_for_names,

  // Where the latest child's name is in `by_name`, if it's there.
  latest: Size? = none,
}

fn Children.add(edit self, name: Str, table_names: Dictionary) {
  @count += 1
  @latest = @by_name.position(name) else @start_counting(name, table_names)
  if @latest is some(at) { @by_name.value_at(at) += 1 }
}

// Returns the position of a new name's count, or none if it can't have one.
fn Children.start_counting(edit self, name: Str, table_names: Dictionary) -> Size? {
  size = if table_names.number_of(name) == 0 { name.size + bytes_per_entry } else { 0 }
  if size > @room or name.find_in(controls) is not none { return none }

  @room -= size
  @by_name.position_or_insert(name, 0)
}

fn Children.latest_step(self) -> Step {
  at = @latest else return Step { name: none, position: @count }
  Step { name: @by_name.key_at(at), position: @by_name.value_at(at) }
}

pub type Trail {
  // The first is the document's. The latest child of each but the last is open.
  levels: List<Children> = [Children {}],
}

pub fn Trail.new() -> Trail { Trail {} }

pub fn Trail.depth(self) -> Int { @levels.size - 1 }

pub fn Trail.open(edit self, name: Str, table_names: Dictionary) {
  @levels[@depth()].add(name, table_names)
  @levels.push(Children {})
}

internal fn Trail.close(edit self) {
  proved require @depth() > 0

  _ = @levels.pop()
}

// One for each open node, from the root down.
pub fn Trail.steps(self) -> List<Step> { List.filled_by(@depth(), at => @levels[at].latest_step()) }

pub fn Trail.location(self) -> Text? {
  if @depth() == 0 { return none }

  var text = ""
  for step in @steps() {
    name = if step.name is some(known) { pattern.name_text(known) } else { "*" }
    text.add("/{name}[{step.position}]")
  }

  text
}
