// The values that have been captured from the open nodes, and the Maps in which callers get them.
//
// Building a Map for each winner would cost several times as much as finding the winner. So there's
// one Map for each list of names, which is kept from node to node, and only has its changed values
// overwritten.
//
// Copying a long value that often would cost its size for each node below it. So all the chains
// that have one share a Map, and the value is copied once and then moved in and out of that.

part proofs/captures

import ./meaning { Captured, has_entries }

// Stands for a list of captures' names, which is the same for all the patterns that begin with
// them.
pub type Shape = u32

pub const empty_shape: Shape = 0

// The captures of one way through a pattern form a chain, from the last to the first, so that ways
// with the same beginning share it.
pub data Chain {
  // The position of the last one in `Captures.values`.
  at: Size,
  sheet: SheetId,

  // No two values ever have the same one, though they may have the same position in turn.
  serial: Int,
}

pub const empty_chain = Chain { at: 0, sheet: 0, serial: 0 }

pub data Value {
  // That of the node that it was taken from.
  depth: Size,

  // Where its text ends. It starts where that of the value before it in the list ends.
  end: Size,
  previous: Size,
  chain_size: Size,

  // The sheet that has its name, and the one that shows the chain that ends with it.
  name: SheetId,
  sheet: SheetId,
  serial: Int,
}

// A position in `Captures.sheets`.
pub type SheetId = u32

// This sheet shows each chain that has a long value, whatever its shape.
const long_sheet: SheetId = 1

// In bytes. Copying a value of this size takes about as long as building a Map.
pub const max_short_size = 4096

// Shows one chain of a shape at a time.
type Sheet {
  // The last of the shape's names.
  name: Text,
  map: Map<Text, Text> = Map(),

  // The value that each of the Map's entries came from.
  origins: List<Origin> = [],

  // What it shows, which may be gone.
  chain: Chain = empty_chain,
}

data Origin { name: SheetId, serial: Int }

// A chain that was being shown when a node at this depth needed its sheet.
pub data Covered { depth: Size, chain: Chain }

pub type Captures {
  // The first is the empty chain, and the rest are in order of depth.
  pub readonly values: List<Value> = [
    Value { depth: 0, end: 0, previous: 0, chain_size: 0, name: 0, sheet: 0, serial: 0 },
  ],
  pub readonly text: Text = "",
  sheets: Map<Shape?, Sheet> =
    Map.of_pairs([(empty_shape, Sheet { name: "" }), (none, Sheet { name: "" })]),

  // For each long value, by its serial, the copy that was made for the sheet, while it's not in
  // use.
  spares: Map<Int, Text?> = Map(),

  // These are in order of depth too.
  pub readonly covered: List<Covered> = [],
  last_serial: Int = 0,

  // Every chain that there has ever been, by its serial, and each sheet's name.
  pub readonly history: ProofOnly<List<Record>> =
    proof_only([Record { chain: empty_chain, all: [] }]),
  pub readonly names: ProofOnly<List<Text>> = proof_only(["", ""]),
}
  claim @values.size >= 1 and @values[0].depth == 0
  claim every at in 0..@values.size {
    every later in at..@values.size {
      @values[at].depth <= @values[later].depth and @values[at].end <= @values[later].end
    }
  }
  claim @values[@values.size - 1].end <= @text.size

  // A node covers at most one chain.
  claim every later in 0..@covered.size {
    every at in 0..later { @covered[at].depth < @covered[later].depth }
  }
  claim every one in @covered { is_live(one.chain, @values, one.depth) }
  claim @history.size == @last_serial + 1 and are_recorded(@values, @text, @history, @names)
  claim are_filled(@sheets.entry_list(), @history, @names)
  claim are_copies(@spares, @history)

  // No spare is kept for a node that has closed.
  claim every serial, _ in @spares {
    has_chain(@values, Chain { at: @history[serial].chain.at, sheet: long_sheet, serial })
  }

pub fn Captures.new() -> Captures {
  claim result.values.size == 1 and result.text.is_empty() and result.covered.is_empty()
  claim every names: List<Text> { names.get(0) != "" or result.has_names_from(names) }

  Captures {}
}

// The name is the shape's last. `shapes` has that of every shape.
internal fn Captures.sheet_for(
  edit self,
  shape: Shape,
  name: Str,
  shapes: ProofOnly<List<Text>>,
) -> SheetId {
  proved require @has_names_from(shapes) and shape != empty_shape and shapes.get(shape) == name
  claim @has_names_from(shapes) and result > 0 and @names.get(result) == name
  claim @only_has_more_sheets_than(old self)

  at = @sheets.position(shape) else @sheets.position_or_insert(shape, Sheet { name })
  @names = proof_only(if at == @names.size { @names + [name] } else { @names })
  SheetId(at)
}

// The depth of the innermost node that has anything to release.
pub fn Captures.deepest(self) -> Size {
  max(@values[@values.size - 1].depth, @covered.last()?.depth else 0)
}

// Returns a chain that has one more value, from the node at this depth.
internal fn Captures.extend(
  edit self,
  chain: Chain,
  depth: Size,
  name: SheetId,
  value: Str,
) -> Chain {
  proved require @may_extend(chain, depth, name) and @values[@values.size - 1].end == @text.size
  claim @has_extended(old self, chain, result, depth, Captured { name: @names[name], value })

  @text.add(value)
  @end_value(chain, depth, name)
}

internal fn Captures.extend_by_number(
  edit self,
  chain: Chain,
  depth: Size,
  name: SheetId,
  value: Int,
) -> Chain {
  proved require @may_extend(chain, depth, name) and @values[@values.size - 1].end == @text.size
  claim @has_extended(old self, chain, result, depth, Captured {
    name: @names[name],
    value: signed_decimal(value),
  })

  @text.add_int(value)
  @end_value(chain, depth, name)
}

inline fn Captures.end_value(edit self, chain: Chain, depth: Size, name: SheetId) -> Chain {
  proved require @may_extend(chain, depth, name)
  spec value = (old @text).bytes[(old @values)[old @values.size - 1].end..]
  claim @has_extended(old self, chain, result, depth, Captured { name: @names[name], value })

  @last_serial += 1
  is_long = @text.size - @values[@values.size - 1].end > max_short_size
  if is_long { @spares[@last_serial] = none }

  sheet = if is_long or chain.sheet == long_sheet { long_sheet } else { name }
  @values.push(Value {
    depth,
    end: @text.size,
    previous: chain.at,
    chain_size: @values[chain.at].chain_size + 1,
    name,
    sheet,
    serial: @last_serial,
  })

  longer = Chain { at: @values.size - 1, sheet, serial: @last_serial }
  spec all = @history[chain.serial].all + [Captured { name: @names[name], value }]
  @history = proof_only(@history + [Record { chain: longer, all }])
  longer
}

internal inline fn Captures.is_shown(self, chain: Chain) -> Bool {
  proved require chain.sheet < @names.size
  claim result == (@shows(chain.sheet) == chain.serial)

  @sheets.value_at(chain.sheet).chain.serial == chain.serial
}

// Has a chain's sheet show it whenever the node at this depth is the innermost.
internal fn Captures.show(edit self, chain: Chain, depth: Size) {
  proved require is_live(chain, @values, depth) and @values[@values.size - 1].depth <= depth
  proved require every one in @covered { one.depth < depth }
  claim @shows(chain.sheet) == chain.serial and @has_shapes_of(old self)
  claim @covered.size <= old @covered.size + 1 and every one in @covered { one.depth <= depth }
  claim every other: Chain {
    every outer: Size {
      if outer < depth and is_live(other, @values, outer) and (old self).will_show(other, outer) {
        @will_show(other, outer)
      }
    }
  }

  shown = @sheets.value_at(chain.sheet).chain
  if shown.at != 0 and @values.get(shown.at)?.serial == shown.serial {
    @covered.push(Covered { depth, chain: shown })
  }

  @fill(chain)
}

internal inline fn Captures.shown_by(self, sheet: SheetId) -> read Map<Text, Text> {
  proved require sheet < @names.size
  claim has_entries(result, @list_of(@shows(sheet)))

  @sheets.value_at(sheet).map
}

// Forgets the innermost node, which is at this depth.
internal fn Captures.release(edit self, depth: Size) {
  proved require depth > 0
  proved require @values[@values.size - 1].depth <= depth
  claim @deepest() < depth and @has_shapes_of(old self)
  claim @values.is_prefix_of(old @values)
  claim @text.bytes == (old @text).bytes[..@values[@values.size - 1].end]
  claim every at in @values.size..old @values.size { (old @values)[at].depth == depth }
  claim @restores(old self, depth)
  claim terminates

  while @covered.last() is some(Covered { depth: owner, chain }) and owner >= depth {
    decreases @covered.size

    _ = @covered.pop()
    @fill(chain)
  }

  while @values[@values.size - 1].depth == depth {
    value = @values.pop() else never
    if value.sheet == long_sheet { @spares.swap_remove(value.serial) }
  }

  @text.truncate(@values[@values.size - 1].end)
}

// Makes a chain's sheet show it.
fn Captures.fill(edit self, chain: Chain) {
  proved require is_live(chain, @values, @values[@values.size - 1].depth)
  claim @has_shapes_of(old self)
  claim every sheet: SheetId {
    @shows(sheet) == if sheet == chain.sheet { chain.serial } else { (old self).shows(sheet) }
  }

  spec known = Known { history: @history, names: @names }
  if chain.sheet == long_sheet {
    @sheets.value_at(long_sheet).give_up_spares(edit @spares, proof_only(known))
  } else if @sheets.value_at(chain.sheet).overwrite(chain, @values, @text, proof_only(known)) {
    return
  }

  (map, origins) = entries_for(chain, @values, @text, @sheets, edit @spares, proof_only(known))
  edit sheet = @sheets.value_at(chain.sheet)
  (sheet.map, sheet.origins, sheet.chain) = (map, origins, chain)
}

// Moves out the long values whose nodes are still open. The sheet then has to be filled anew.
fn Sheet.give_up_spares(edit self, edit spares: Map<Int, Text?>, known: ProofOnly<Known>) {
  spec was = known.history[(old @chain).serial].all
  proved require 0 <= @chain.serial < known.history.size
    and shows_all(@map, @origins, was, known.history, known.names)
  proved require are_copies(spares, known.history)
  claim are_copies(spares, known.history) and have_same_keys(spares, old spares)

  for at, origin in @origins {
    invariant are_copies(spares, known.history) and have_same_keys(spares, old spares)
    invariant @map.size == was.size and every left in at..was.size {
      shows_one(@map, @origins, was, left, known.history, known.names)
    }

    if edit spares.get(origin.serial) is some(spare) { spare = replace(edit @map.value_at(at), "") }
  }
}

inline fn text_of(values: [Value], text: Str, at: Size) -> Str {
  from text
  proved require 0 < at < values.size and is_piece(text, values[at - 1].end, values[at].end)

  text[values[at - 1].end..values[at].end]
}

// Takes on a chain by replacing the values that have changed. If a name has too, it gives up and
// returns false.
inline fn Sheet.overwrite(
  edit self,
  chain: Chain,
  values: [Value],
  text: Str,
  known: ProofOnly<Known>,
) -> Bool {
  proved require are_recorded(values, text, known.history, known.names) and has_chain(values, chain)
  spec was = known.history[(old @chain).serial].all
  spec all = known.history[chain.serial].all
  proved require 0 <= @chain.serial < known.history.size
    and shows_all(@map, @origins, was, known.history, known.names)
  claim @chain == chain
  claim if result { shows_all(@map, @origins, all, known.history, known.names) }

  @chain = chain
  if @origins.size != values[chain.at].chain_size { return false }

  var link = chain.at
  for at in reverse 0..@origins.size {
    invariant @origins.size == all.size and @map.size == all.size and was.size == all.size
    invariant link < values.size and known.history[values[link].serial].all == all[..at]
    invariant every left in 0..at {
      shows_one(@map, @origins, was, left, known.history, known.names)
    }

    invariant every done in at..all.size {
      shows_one(@map, @origins, all, done, known.history, known.names)
    }

    value = values[link]
    edit origin = @origins[at]

    // The same value has the same chain behind it.
    if origin.serial == value.serial {
      prove every left in 0..at + 1 {
        was[..left + 1] == all[..left + 1] and was[left] == all[left]
      }

      return true
    }

    if origin.name != value.name { return false }

    origin.serial = value.serial
    edit shown = @map.value_at(at)
    shown.clear()
    shown.add(text_of(values, text, link))
    link = value.previous
  }

  true
}

// Most sheets only need these when their names change, which depends on which attributes are
// missing.
fn entries_for(
  chain: Chain,
  values: [Value],
  text: Str,
  sheets: Map<Shape?, Sheet>,
  edit spares: Map<Int, Text?>,
  known: ProofOnly<Known>,
) -> (Map<Text, Text>, List<Origin>) {
  proved require are_recorded(values, text, known.history, known.names) and has_chain(values, chain)
  proved require are_named(sheets.entry_list(), known.names) and are_copies(spares, known.history)
  spec all = known.history[chain.serial].all
  claim shows_all(result.0, result.1, all, known.history, known.names)
  claim are_copies(spares, known.history) and have_same_keys(spares, old spares)

  var links = List<Size>(), link = chain.at
  while link != 0 {
    invariant known.history[values[link].serial].all == all[..all.size - links.size]
    invariant every at, each in links {
      0 < each < values.size and known.history[values[each].serial].all == all[..all.size - at]
    }

    decreases link

    links.push(link)
    link = values[link].previous
  }

  var map = Map<Text, Text>(), origins = List<Origin>()
  for left, at in reverse links {
    invariant origins.size == all.size - left and map.size == origins.size
    invariant are_copies(spares, known.history) and have_same_keys(spares, old spares)
    invariant every done in 0..origins.size {
      shows_one(map, origins, all, done, known.history, known.names)
    }

    value = values[at]
    prove all[origins.size] == Captured {
      name: known.names[value.name],
      value: text.bytes[values[at - 1].end..value.end],
    }

    spare = if edit spares.get(value.serial) is some(slot) { slot.take() } else { none }
    map[sheets.value_at(value.name).name] = spare else text_of(values, text, at)
    origins.push(Origin { name: value.name, serial: value.serial })
    if map.size != origins.size { panic("a pattern's captures have different names") }
  }

  (map, origins)
}
