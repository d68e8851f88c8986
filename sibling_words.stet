// Remembers which words the siblings' long values have, so that each is read only once, however
// many later siblings and switches ask about it.

import ./automaton { Automaton, SwitchId }
import ./dictionary { Dictionary }
import ./siblings { Place, Siblings }
import ./switch { Symbol }

data ValueWords {
  // Only those that the table asks siblings for, so that the table limits their number.
  words: Set<Text>,

  // What `Switch.terms_in` gives, for each switch that has asked.
  by_switch: Map<SwitchId, List<Symbol>> = Map(),
  value: ProofOnly<List<u8>>,
}

// A value's words are kept until another node is read at its place.
pub type SiblingWords { by_place: Map<Place, ValueWords> = Map() }

pub fn SiblingWords.new() -> SiblingWords {
  claim every automaton: Automaton {
    every siblings: Siblings { result.are_for(automaton, siblings) }
  }

  SiblingWords {}
}

// Does what `Switch.next_term` does, for a switch that tests the words of the value at a place.
internal fn SiblingWords.word_after(
  edit self,
  automaton: Automaton,
  id: SwitchId,
  place: Place,
  value: Str,
  after: Symbol,
  siblings: ProofOnly<Siblings>,
) -> Symbol {
  proved require automaton.has_words() and @are_for(automaton, siblings)
  proved require id < automaton.switches.size and automaton.switches[id].tests_words()
  proved require automaton.switches[id].locator is some(:before(_))
    and siblings.values.get(place) == value
  claim @are_for(automaton, siblings) and result < automaton.switches[id].symbol_count()
  claim automaton.switches[id].gives_term(result, value.word_list(), after)

  asked = automaton.switches[id]
  edit known = @by_place.get_or_insert_by(place, () => words_of(value, automaton.words))
  if not known.by_switch.has(id) {
    known.by_switch[id] = asked.words_among(known.words, proof_only(value))
  }

  asked.term_after(known.by_switch[id], proof_only(value.word_list()), after)
}

fn words_of(value: Str, wanted: Dictionary) -> ValueWords {
  claim result.value == value and result.by_switch.is_empty()
  claim switch.are_words_among(result.words, wanted.texts, value.word_list())

  var words = Set<Text>()
  spec var seen: [[u8]] = []
  for word in value.words() {
    invariant seen + _rest.remaining() == value.word_list()

    if wanted.number_of(word) != 0 and not words.has(word) { words.add(word) }
    spec seen = seen + [word]
  }

  ValueWords { words, value: proof_only(value) }
}

// Call this when a node takes over a place.
pub inline fn SiblingWords.forget(edit self, place: Place) {
  claim @has_forgotten(old self, place)

  if not @by_place.is_empty() { @by_place.swap_remove(place) }
}

// The rest is only for claims.

// Whether each entry is of the value that its place has, if that has one or is about to.
pub spec fn SiblingWords.are_for(self, automaton: Automaton, siblings: Siblings) -> Bool {
  every place, known in @by_place {
    known.is_right(automaton)
      and siblings.reading != place
      and if siblings.values.get(place) is some(value) { value == known.value }
  }
}

spec fn ValueWords.is_right(self, automaton: Automaton) -> Bool {
  switch.are_words_among(@words, automaton.words.texts, @value.word_list())
    and every id, numbers in @by_switch {
      id < automaton.switches.size
        and automaton.switches[id].are_terms_in(numbers, @value.word_list())
    }
}

pub spec fn SiblingWords.has_forgotten(self, before: SiblingWords, place: Place) -> Bool {
  every other, known in @by_place {
    other != place and before.by_place.get(other) is some(was) and identical(known, was)
  }
}
