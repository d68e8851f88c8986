// A *term* is a word of a value, or the name of an attribute. A node can have several of the terms
// that a switch lists, so the switch is asked again for each, in the order of their numbers. Here
// `after` is the last number that was found, or 0 at first, and an answer of 0 means no more.

import ./attribute { Attribute }
import ./dictionary { Dictionary, Number }
import ./siblings { Place }
import ./sorting

// Those of a node's terms that one switch looks at.
pub type Terms = words_of(Str) | names_of([Attribute])

// The ways to find the next term.
pub type Search =
  // Go through all of the terms again.
  | scan
  // Go through them once for this node, into the planner's `FoundTerms`.
  | once_for_the_node
  // Go through a sibling's words once for all of its later siblings, into `SiblingWords`.
  | once_for_the_value(Place, Str)

// Scanning a value of this many bytes, or this many attributes, again for each term costs less than
// listing their numbers.
pub const max_scanned_size = 128
const max_scanned_attributes = 8

// Reading a value of this many bytes again for each sibling costs little more than remembering its
// words would.
pub const max_unremembered_size = 1024

// Chooses the quickest way. There's a place if these are the words of the sibling there.
pub inline fn Terms.search(self, after: Number, place: Place?) -> Search {
  are_few = match self {
    :words_of(value) if place is some(at) and value.size > max_unremembered_size =>
      return :once_for_the_value(at, value)
    :words_of(value) => value.size <= max_scanned_size
    :names_of(attributes) => attributes.size <= max_scanned_attributes
  }

  // A node's first question is often its only one.
  if are_few or after == 0 { :scan } else { :once_for_the_node }
}

// Calls a function with each term's position and text.
inline fn Terms.for_each(self, visit: fn(Int, Str)) {
  match self {
    :words_of(value) => for at, word in value.words() {
      invariant at <= value.word_list().size and _rest.remaining() == value.word_list()[at..]

      visit(at, word)
    }
    :names_of(attributes) => for at, (name, _) in attributes { visit(at, name) }
  }
}

pub inline fn Terms.next_number(self, listed: Dictionary, after: Number) -> Number {
  claim is_next(result, listed.texts, @all(), after)

  // Numbers up to `after` wrap to the top of the range, so that the least needs no branch.
  var least_gap = Number.max_value()
  @for_each((at, term) => {
    invariant is_next(
      if least_gap < listed.texts.size - after { after + least_gap + 1 } else { 0 },
      listed.texts,
      @all()[..at],
      after,
    )

    least_gap = min(least_gap, listed.number_of(term) -% after -% 1)
  })

  if least_gap < listed.size() - after { after + least_gap + 1 } else { 0 }
}

// Returns the numbers of those that are listed, in order.
pub fn Terms.numbers(self, listed: Dictionary) -> List<Number> {
  claim are_ordered_numbers_of(result, listed.texts, @all())

  var numbers = List<Number>()
  @for_each((at, term) => {
    invariant are_numbers_of(numbers, listed.texts, @all()[..at])

    number = listed.number_of(term)
    if number != 0 { numbers.push(number) }
  })

  in_order(numbers)
}

pub fn in_order(take numbers: List<Number>) -> List<Number> {
  sorting.sorted(numbers, (a, b) => a < b)
}

// The rest is only for claims.

pub spec fn Terms.all(self) -> [[u8]] {
  match self {
    :words_of(value) => value.word_list()
    :names_of(attributes) => attribute_names(attributes)
  }
}

pub spec fn attribute_names(attributes: [Attribute]) -> [[u8]] {
  claim result.size == attributes.size
  claim every at in 0..attributes.size { result[at] == attributes[at].0 }

  attributes.map(attribute => attribute.0.bytes)
}

pub spec fn is_next(number: Int, listed: [[u8]], terms: [[u8]], after: Int) -> Bool {
  after >= 0
    and (number == 0 or (after < number <= listed.size and terms.has(listed[number - 1])))
    and every at in after..(if number == 0 { listed.size } else { number - 1 }) {
      not terms.has(listed[at])
    }
}

pub spec fn are_numbers_of(numbers: [Number], listed: [[u8]], terms: [[u8]]) -> Bool {
  (every number in numbers { 0 < number <= listed.size and terms.has(listed[number - 1]) })
    and every at in 0..listed.size {
      if terms.has(listed[at]) {
        any number in numbers { number == at + 1 }
      }
    }
}

pub spec fn are_ordered_numbers_of(numbers: [Number], listed: [[u8]], terms: [[u8]]) -> Bool {
  are_numbers_of(numbers, listed, terms) and every later in 0..numbers.size {
    every at in 0..later { numbers[at] <= numbers[later] }
  }
}
