part of captures

pub spec data Record { chain: Chain, all: List<Captured> }

spec data Known { history: List<Record>, names: List<Text> }

pub spec fn Captures.list_of(self, serial: Int) -> [Captured] { @history.get(serial)?.all else [] }

// The serial of the chain that a sheet shows.
pub spec fn Captures.shows(self, sheet: SheetId) -> Int {
  @sheets.entry_list().get(sheet)?.value.chain.serial else 0
}

// Whether a chain's sheet will show it once the node at this depth is the innermost again.
pub spec fn Captures.will_show(self, chain: Chain, depth: Int) -> Bool {
  chain.serial
    == match @covered.find_where(one => one.depth > depth and one.chain.sheet == chain.sheet) {
      some(at) => @covered[at].chain.serial
      none => @shows(chain.sheet)
    }
}

pub spec fn Captures.restores(self, before: Captures, depth: Int) -> Bool {
  every chain: Chain {
    every outer: Size {
      if outer < depth and before.will_show(chain, outer) { @will_show(chain, outer) }
    }
  }
}

spec fn has_chain(values: [Value], chain: Chain) -> Bool {
  chain.at < values.size
    and values[chain.at].serial == chain.serial
    and values[chain.at].sheet == chain.sheet
}

// Whether a chain is still there, and comes from nodes that are no deeper than this.
pub spec fn is_live(chain: Chain, values: [Value], depth: Int) -> Bool {
  has_chain(values, chain) and values[chain.at].depth <= depth
}

pub spec fn Captures.has_names_from(self, shapes: [Text]) -> Bool {
  every entry in @sheets.entry_list() {
    if entry.key is some(shape) { shapes.get(shape) == entry.value.name }
  }
}

pub spec fn Captures.has_shapes_of(self, before: Captures) -> Bool {
  @names == before.names
    and @sheets.size == before.sheets.size
    and every at, entry in @sheets.entry_list() { entry.key == before.sheets.entry_list()[at].key }
}

pub spec fn Captures.only_has_more_sheets_than(self, before: Captures) -> Bool {
  @values == before.values
    and @text == before.text
    and @covered == before.covered
    and @history == before.history
    and before.names.is_prefix_of(@names)
    and every sheet: SheetId { @shows(sheet) == before.shows(sheet) }
}

pub spec fn Captures.may_extend(self, chain: Chain, depth: Int, name: SheetId) -> Bool {
  is_live(chain, @values, depth)
    and @values[@values.size - 1].depth <= depth
    and 0 < name < @names.size
}

pub spec fn Captures.has_extended(
  self,
  before: Captures,
  chain: Chain,
  longer: Chain,
  depth: Int,
  added: Captured,
) -> Bool {
  before.values.is_prefix_of(@values)
    and before.text.bytes.is_prefix_of(@text.bytes)
    and before.history.is_prefix_of(@history)
    and @values.size == before.values.size + 1
    and @values[before.values.size].depth == depth
    and @values[before.values.size].end == @text.size
    and is_live(longer, @values, depth)
    and @list_of(longer.serial) == before.list_of(chain.serial) + [added]
}

spec fn is_piece(text: Str, start: Int, end: Int) -> Bool {
  0 <= start <= end <= text.size and text.is_boundary(start) and text.is_boundary(end)
}

spec fn are_recorded(values: [Value], text: Str, history: [Record], names: [Text]) -> Bool {
  values.size > 0
    and history.size > 0
    and names.size > 0
    and values[0]
      == Value { depth: 0, end: 0, previous: 0, chain_size: 0, name: 0, sheet: 0, serial: 0 }
    and history[0].all == []
    and (every at, value in values {
      0 <= value.serial < history.size
        and history[value.serial].chain == Chain { at, sheet: value.sheet, serial: value.serial }
        and history[value.serial].all.size == value.chain_size
        and value.chain_size <= at
    })
    and every at in 1..values.size {
      value = values[at]
      value.previous < at
        and 0 < value.name < names.size
        and 0 < value.sheet < names.size
        and is_piece(text, values[at - 1].end, value.end)
        and history[value.serial].all
          == history[values[value.previous].serial].all + [
            Captured { name: names[value.name], value: text.bytes[values[at - 1].end..value.end] },
          ]
    }
}

spec fn are_named(sheets: [MapEntry<Shape?, Sheet>], names: [Text]) -> Bool {
  sheets.size == names.size and every at, entry in sheets { entry.value.name == names[at] }
}

spec fn are_filled(sheets: [MapEntry<Shape?, Sheet>], history: [Record], names: [Text]) -> Bool {
  are_named(sheets, names)
    and sheets.size > long_sheet
    and sheets[0].key == empty_shape
    and every at, entry in sheets {
      Sheet { map, origins, chain, .. } = entry.value
      0 <= chain.serial < history.size
        and history[chain.serial].chain == chain
        and (chain == empty_chain or chain.sheet == at)
        and shows_all(map, origins, history[chain.serial].all, history, names)
    }
}

// Whether each spare has the text of the value with its serial.
spec fn are_copies(spares: Map<Int, Text?>, history: [Record]) -> Bool {
  every serial, spare in spares {
    0 <= serial < history.size
      and if spare is some(text) {
        history[serial].all.last() is some(last) and last.value == text
      }
  }
}

spec fn have_same_keys(spares: Map<Int, Text?>, before: Map<Int, Text?>) -> Bool {
  every serial: Int { spares.has(serial) == before.has(serial) }
}

spec fn shows_all(
  map: Map<Text, Text>,
  origins: [Origin],
  all: [Captured],
  history: [Record],
  names: [Text],
) -> Bool {
  map.size == all.size
    and origins.size == all.size
    and every at in 0..all.size { shows_one(map, origins, all, at, history, names) }
}

spec fn shows_one(
  map: Map<Text, Text>,
  origins: [Origin],
  all: [Captured],
  at: Int,
  history: [Record],
  names: [Text],
) -> Bool {
  0 <= at < min(map.size, min(origins.size, all.size))
    and map.entry_list()[at].key == all[at].name
    and map.entry_list()[at].value == all[at].value
    and names.get(origins[at].name) == all[at].name
    and 0 <= origins[at].serial < history.size
    and history[origins[at].serial].all == all[..at + 1]
}
