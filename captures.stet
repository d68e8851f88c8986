// The values that have been captured from the open nodes, and the Maps in which callers get them.
//
// Building a Map for each winner would cost several times as much as finding the winner. So there's
// one Map for each list of names, which is kept from node to node, and only has its changed values
// overwritten.

// Stands for a list of captures' names, which is the same for all the patterns that begin with
// them.
pub type Shape = u32

pub const empty_shape: Shape = 0

// The captures of one way through a pattern form a chain, from the last to the first, so that ways
// with the same beginning share it.
pub data Chain {
  // The position of the last one in `Captures.values`.
  at: Size,
  sheet: SheetId,

  // No two values ever have the same one, though they may have the same position in turn.
  serial: Int,
}

pub const empty_chain = Chain { at: 0, sheet: 0, serial: 0 }

pub data Value {
  // That of the node that it was taken from.
  depth: Size,

  // Where its text ends. It starts where that of the value before it in the list ends.
  end: Size,
  previous: Size,
  chain_size: Size,
  sheet: SheetId,
  serial: Int,
}

// A position in `Captures.sheets`.
pub type SheetId = u32

// Shows one chain of a shape at a time.
type Sheet {
  // The last of the shape's names.
  name: Text,
  map: Map<Text, Text> = Map(),

  // The value that each of the Map's entries came from.
  sources: List<Source> = [],

  // What it shows, which may be gone.
  chain: Chain = empty_chain,
}

data Source { sheet: SheetId, serial: Int }

// A chain that was being shown when a node at this depth needed its sheet.
pub data Covered { depth: Size, chain: Chain }

pub type Captures {
  // The first is the empty chain, and the rest are in order of depth.
  pub readonly values: List<Value> = [
    Value { depth: 0, end: 0, previous: 0, chain_size: 0, sheet: 0, serial: 0 },
  ],
  pub readonly text: Text = "",
  sheets: Map<Shape, Sheet> = Map.of_pairs([(empty_shape, Sheet { name: "" })]),

  // These are in order of depth too.
  pub readonly covered: List<Covered> = [],
  last_serial: Int = 0,
}
  claim @values.size >= 1 and @values[0].depth == 0
  claim every at in 0..@values.size {
    every later in at..@values.size {
      @values[at].depth <= @values[later].depth and @values[at].end <= @values[later].end
    }
  }
  claim @values[@values.size - 1].end <= @text.size

pub fn Captures.new() -> Captures { Captures {} }

// The name is the shape's last.
pub fn Captures.sheet_for(edit self, shape: Shape, name: Str) -> SheetId {
  SheetId(@sheets.position(shape) else @sheets.position_or_insert(shape, Sheet { name }))
}

// The depth of the innermost node that has anything to release.
pub fn Captures.deepest(self) -> Size {
  max(@values[@values.size - 1].depth, @covered.last()?.depth else 0)
}

// Returns a chain that has one more value, from the node at this depth.
pub fn Captures.extend(edit self, chain: Chain, depth: Size, sheet: SheetId, value: Str) -> Chain {
  proved require @values[@values.size - 1].depth <= depth

  @text.add(value)
  @end_value(chain, depth, sheet)
}

pub fn Captures.extend_by_number(
  edit self,
  chain: Chain,
  depth: Size,
  sheet: SheetId,
  value: Int,
) -> Chain {
  proved require @values[@values.size - 1].depth <= depth

  @text.add_int(value)
  @end_value(chain, depth, sheet)
}

inline fn Captures.end_value(edit self, chain: Chain, depth: Size, sheet: SheetId) -> Chain {
  proved require @values[@values.size - 1].depth <= depth

  @last_serial += 1
  @values.push(Value {
    depth,
    end: @text.size,
    previous: chain.at,
    chain_size: @values[chain.at].chain_size + 1,
    sheet,
    serial: @last_serial,
  })

  Chain { at: @values.size - 1, sheet, serial: @last_serial }
}

pub inline fn Captures.is_shown(self, chain: Chain) -> Bool {
  @sheets.value_at(chain.sheet).chain.serial == chain.serial
}

// Has a chain's sheet show it whenever the node at this depth is the innermost.
pub fn Captures.show(edit self, chain: Chain, depth: Size) {
  shown = @sheets.value_at(chain.sheet).chain
  if shown.at != 0 and @values.get(shown.at)?.serial == shown.serial {
    @covered.push(Covered { depth, chain: shown })
  }

  @fill(chain)
}

pub inline fn Captures.shown_by(self, sheet: SheetId) -> read Map<Text, Text> {
  @sheets.value_at(sheet).map
}

// Forgets the innermost node, which is at this depth.
pub fn Captures.release(edit self, depth: Size) {
  proved require depth > 0
  proved require @values[@values.size - 1].depth <= depth
  claim @deepest() < depth
  claim @values.is_prefix_of(old @values)
  claim @text.bytes == (old @text).bytes[..@values[@values.size - 1].end]
  claim every at in @values.size..old @values.size { (old @values)[at].depth == depth }

  while @covered.last() is some(Covered { depth: owner, chain }) and owner >= depth {
    _ = @covered.pop()
    @fill(chain)
  }

  while @values[@values.size - 1].depth == depth { _ = @values.pop() }
  @text.truncate(@values[@values.size - 1].end)
}

fn Captures.text_of(self, at: Size) -> Str { @text[@values[at - 1].end..@values[at].end] }

// Makes a chain's sheet show it.
fn Captures.fill(edit self, chain: Chain) {
  edit sheet = @sheets.value_at(chain.sheet)
  sheet.chain = chain
  if sheet.sources.size != @values[chain.at].chain_size { return @rebuild(chain) }

  var link = chain.at
  for at in reverse 0..sheet.sources.size {
    value = @values[link]
    edit source = sheet.sources[at]

    // The same value has the same chain behind it.
    if source.serial == value.serial { return }
    if source.sheet != value.sheet { return @rebuild(chain) }

    source.serial = value.serial
    edit text = sheet.map.value_at(at)
    text.clear()
    text.add(@text[@values[link - 1].end..value.end])
    link = value.previous
  }
}

// Replaces the names too. They only change with which attributes are missing.
fn Captures.rebuild(edit self, chain: Chain) {
  var links = List<Size>(), link = chain.at
  while link != 0 {
    links.push(link)
    link = @values[link].previous
  }

  var map = Map<Text, Text>(), sources = List<Source>()
  for at in reverse links {
    value = @values[at]
    map[@sheets.value_at(value.sheet).name] = @text_of(at)
    sources.push(Source { sheet: value.sheet, serial: value.serial })
  }

  edit sheet = @sheets.value_at(chain.sheet)
  (sheet.map, sheet.sources) = (map, sources)
}
