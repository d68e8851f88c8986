// The values that `before` reads. For each open node, it has that of the latest child with each
// name, but only if a step could read it.

import ./attribute { Attribute, Subject, value_of }
import ./dictionary { Dictionary, Needle, Number }
import ./meaning

// A Subject, in a form that's quick to find.
pub type Locator = attribute(Needle) | before(Text)

pub fn locator_for(subject: Subject) -> Locator {
  claim subject_of(result) == subject

  match subject {
    :attribute(name) => :attribute(Needle.new(name))
    :before(name) => :before(name)
  }
}

// A node's depth and name. Each node at a place takes it over from the one before.
pub data Place { depth: Size, name: Number }

pub type Siblings {
  // These are in order of depth.
  pub readonly values: Map<Place, Text> = Map(),

  // The node whose text is being kept, and its text so far. Only the innermost open node can be
  // that one, since all the others have a child.
  pub readonly reading: Place? = none,
  pub readonly text: Text = "",
}

pub fn Siblings.new() -> Siblings { Siblings {} }

// The value that a test or a capture gets, for a node that's being opened at this depth.
pub inline fn Siblings.find(
  self,
  names: Dictionary,
  locator: Locator,
  attributes: [Attribute],
  depth: Size,
) -> Str? {
  from self, attributes
  claim result == @value_for(names, subject_of(locator), attributes, depth)

  match locator {
    :attribute(name) => value_of(attributes, name)
    :before(name) => @value_named(names, name, depth)
  }
}

fn Siblings.value_named(self, names: Dictionary, name: Str, depth: Size) -> Str? {
  from self

  (try @values.get(Place { depth, name: names.number_of(name) }))[..]
}

// Begins to keep the text of a node that has just been opened.
internal fn Siblings.start_reading(edit self, place: Place) {
  @values.swap_remove(place)
  @reading = place
}

pub fn Siblings.add_text(edit self, piece: Str) {
  if @reading is not none { @text.add(piece) }
}

// The innermost open node has a child, and so no value.
pub inline fn Siblings.stop_reading(edit self) {
  if @reading is not none { (@reading, @text) = (none, "") }
}

// Ends the innermost open node, which is at this depth.
internal inline fn Siblings.close(edit self, depth: Size) {
  if @reading is not none or not @values.is_empty() { @release(depth) }
}

// Forgets the values of the node's children, and keeps its own if it was being read.
fn Siblings.release(edit self, depth: Size) {
  while @values.size > 0 and @values.key_at(@values.size - 1).depth > depth {
    decreases @values.size

    @values.swap_remove(@values.key_at(@values.size - 1))
  }

  if @reading.take() is some(place) { @values[place] = replace(edit @text, "") }
}

// The rest is only for claims.

pub spec fn subject_of(locator: Locator) -> Subject {
  match locator {
    :attribute(needle) => :attribute(needle.text)
    :before(name) => :before(name)
  }
}

pub spec fn Siblings.value_at(self, depth: Int, name: Number) -> [u8]? {
  (try @values.get(Place { depth: try Size.of(depth), name })).bytes
}

pub spec fn Siblings.value_for(
  self,
  names: Dictionary,
  subject: Subject,
  attributes: [Attribute],
  depth: Int,
) -> [u8]? {
  match subject {
    :attribute(name) => meaning.value_of(attributes, name)
    :before(name) => @value_at(depth, names.number_of(name))
  }
}
