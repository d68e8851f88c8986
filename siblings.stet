// The values that `before` reads. For each open node, it has that of the latest child with each
// name, but only if a step could read it.

import ./attribute { Attribute, Subject, value_of }
import ./dictionary { Dictionary, Needle, Number }
import ./meaning

// A Subject, in a form that's quick to find.
pub type Locator = attribute(Needle) | before(Text)

pub fn locator_for(subject: Subject) -> Locator {
  claim subject_of(result) == subject

  match subject {
    :attribute(name) => :attribute(Needle.new(name))
    :before(name) => :before(name)
  }
}

// A node's depth and name. Each node at a place takes it over from the one before.
pub data Place { depth: Size, name: Number }

pub type Siblings {
  pub readonly values: Map<Place, Text> = Map(),

  // The node whose text is being kept, and its text so far. Only the innermost open node can be
  // that one, since all the others have a child.
  pub readonly reading: Place? = none,
  pub readonly text: Text = "",
}
  // The values are in order of depth.
  claim every later, entry in @values.entry_list() {
    every at in 0..later { @values.entry_list()[at].key.depth <= entry.key.depth }
  }
  claim if @reading is some(place) {
    are_within(@values, place.depth) and not @values.has(place)
  } else {
    @text.is_empty()
  }

pub fn Siblings.new() -> Siblings { Siblings {} }

// The value that a test or a capture gets, for a node that's being opened at this depth.
pub inline fn Siblings.find(
  self,
  names: Dictionary,
  locator: Locator,
  attributes: [Attribute],
  depth: Size,
) -> Str? {
  from self, attributes
  claim result == @value_for(names, subject_of(locator), attributes, depth)

  match locator {
    :attribute(name) => value_of(attributes, name)
    :before(name) => @value_named(names, name, depth)
  }
}

fn Siblings.value_named(self, names: Dictionary, name: Str, depth: Size) -> Str? {
  from self
  claim result == @value_at(depth, names.number_of(name))

  (try @values.get(Place { depth, name: names.number_of(name) }))[..]
}

// Begins to keep the text of a node that has just been opened.
internal fn Siblings.start_reading(edit self, place: Place) {
  proved require @reading is none and are_within(@values, place.depth)
  claim @has_opened(old self, place)

  @values.swap_remove(place)
  @reading = place
}

pub fn Siblings.add_text(edit self, piece: Str) {
  claim @has_added(old self, piece)

  if @reading is not none { @text.add(piece) }
}

// The innermost open node has a child, and so no value.
pub inline fn Siblings.stop_reading(edit self) {
  claim @reading is none and identical(@values, old @values)
  claim old @reading is not none or identical(self, old self)

  if @reading is not none { (@reading, @text) = (none, "") }
}

// Ends the innermost open node, which is at this depth.
internal inline fn Siblings.close(edit self, depth: Size) {
  proved require (@reading?.depth else depth) == depth
  claim @has_closed(old self, depth)

  if @reading is not none or not @values.is_empty() { @release(depth) }
}

// Forgets the values of the node's children, and keeps its own if it was being read.
fn Siblings.release(edit self, depth: Size) {
  proved require (@reading?.depth else depth) == depth
  claim @has_closed(old self, depth)

  while @values.size > 0 and @values.key_at(@values.size - 1).depth > depth {
    invariant every later, entry in @values.entry_list() {
      every at in 0..later { @values.entry_list()[at].key.depth <= entry.key.depth }
    }

    invariant every place: Place {
      place.depth > depth or @values.get(place) == (old @values).get(place)
    }

    decreases @values.size

    @values.swap_remove(@values.key_at(@values.size - 1))
  }

  if @reading.take() is some(place) { @values[place] = replace(edit @text, "") }
}

// The rest is only for claims.

pub spec fn subject_of(locator: Locator) -> Subject {
  match locator {
    :attribute(needle) => :attribute(needle.text)
    :before(name) => :before(name)
  }
}

pub spec fn Siblings.value_at(self, depth: Int, name: Number) -> [u8]? {
  (try @values.get(Place { depth: try Size.of(depth), name })).bytes
}

pub spec fn Siblings.value_for(
  self,
  names: Dictionary,
  subject: Subject,
  attributes: [Attribute],
  depth: Int,
) -> [u8]? {
  match subject {
    :attribute(name) => meaning.value_of(attributes, name)
    :before(name) => @value_at(depth, names.number_of(name))
  }
}

pub spec fn are_within(values: Map<Place, Text>, depth: Int) -> Bool {
  every place, _ in values { place.depth <= depth }
}

// Whether a node has been opened, which has this place if its text is kept.
pub spec fn Siblings.has_opened(self, before: Siblings, taken: Place?) -> Bool {
  @reading == taken and @text.is_empty() and every place: Place {
    @values.get(place) == if taken == place { none } else { before.values.get(place) }
  }
}

pub spec fn Siblings.has_added(self, before: Siblings, piece: Str) -> Bool {
  if before.reading is none { return identical(self, before) }
  @reading == before.reading and identical(@values, before.values) and @text == before.text + piece
}

// Whether the node at this depth has been closed.
pub spec fn Siblings.has_closed(self, before: Siblings, depth: Int) -> Bool {
  @reading is none and are_within(@values, depth) and every place: Place {
    place.depth > depth
      or if before.reading == place {
        @values.get(place) == before.text
      } else {
        @values.get(place) == before.values.get(place)
      }
  }
}
