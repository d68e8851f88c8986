// The cache's rows, laid end to end in one list. A row has a link for each of its symbols, and a
// heading of two numbers.

// The position in `Rows.cells` of a row's first link. The two cells before it have its heading.
pub type Row = u32

// Four times the position of a row or an action, plus a kind that cache.stet gives it.
pub type Link = u32

// What a cell has until a node takes it.
pub const no_link: Link = 3

// No Link can address a later position.
pub const max_position = (1 << 30) - 1

// A row only has cells for this many symbols, so that a table of many names doesn't need huge ones.
pub const max_row_size = 512

// The rows after the first megabyte have fewer. A document that needs so many rows uses few of each
// one's links, and their empty cells would fill the cache.
const wide_cells = 1 << 18
const max_narrow_size = 32

inline fn width_of(row: Row) -> Size {
  if row < wide_cells { max_row_size } else { max_narrow_size }
}

pub spec data Heading { argument: u32, id: u32, symbols: Int }

pub type Rows {
  pub readonly cells: List<u32> = [],

  // The links that rows have no cells for.
  pub readonly far_links: Map<(Row, Size), Link> = Map(),

  // All of that again, as plain maps.
  pub readonly headings: ProofOnly<SpecMap<Row, Heading>> = proof_only(SpecMap<Row, Heading>()),
  pub readonly links: ProofOnly<SpecMap<(Row, Size), Link>> =
    proof_only(SpecMap<(Row, Size), Link>()),
}
  claim are_laid_out(@cells, @far_links, @headings, @links)

pub fn Rows.new() -> Rows {
  claim result.headings.is_empty() and result.links.is_empty()
  claim result.cells.is_empty() and result.far_links.is_empty()

  Rows {}
}

internal inline fn Rows.id(self, row: Row) -> u32 {
  proved require @headings.has(row)
  claim result == @headings[row].id

  @cells[Int(row) - 1]
}

internal inline fn Rows.argument(self, row: Row) -> u32 {
  proved require @headings.has(row)
  claim result == @headings[row].argument

  @cells[Int(row) - 2]
}

internal inline fn Rows.link(self, row: Row, symbol: Size) -> Link {
  proved require @has_slot(row, symbol)

  // It's what was last set for this very symbol, whether or not that has a cell.
  claim result == (@links.get((row, symbol)) else no_link)

  if symbol >= max_row_size or row >= wide_cells { return @rare_link(row, symbol) }
  @cells[Int(row) + symbol]
}

// This is apart from `link`, since inlining it there slows down the lookups in a wide row's cells.
fn Rows.rare_link(self, row: Row, symbol: Size) -> Link {
  proved require @has_slot(row, symbol)

  if symbol < width_of(row) { return @cells[Int(row) + symbol] }
  @far_links.get((row, symbol)) else no_link
}

internal fn Rows.set_link(edit self, row: Row, symbol: Size, link: Link) {
  proved require @has_slot(row, symbol)
  claim identical(@links, (old @links).with_entry((row, symbol), link))
  claim @cells.size == old @cells.size and @far_links.size <= old @far_links.size + 1

  if symbol < width_of(row) {
    @cells[Int(row) + symbol] = link
  } else {
    @far_links[(row, symbol)] = link
  }

  @links = proof_only(@links.with_entry((row, symbol), link))
}

// Adds a row that has no links yet.
pub fn Rows.add(edit self, id: u32, argument: u32, symbols: Size) -> Row {
  claim 0 < result <= max_position and every row, _ in old @headings { row < result }
  claim identical(@headings, (old @headings).with_entry(result, Heading { argument, id, symbols }))
  claim every slot, _ in @links { slot.0 != result }
  claim @cells.size <= old @cells.size + 2 + max_row_size

  if @cells.size + 2 > max_position { panic("a cache has less than 4 GB of rows") }

  row = Row(@cells.size + 2)
  @cells.extend([argument, id])
  @cells.grow_by(min(symbols, width_of(row)), no_link)
  @headings = proof_only(@headings.with_entry(row, Heading { argument, id, symbols }))
  row
}

// The rest is only for claims.

pub spec fn Rows.has_slot(self, row: Row, symbol: Int) -> Bool {
  @headings.get(row) is some(heading) and 0 <= symbol < heading.symbols
}

spec fn are_laid_out(
  cells: [u32],
  far_links: Map<(Row, Size), Link>,
  headings: SpecMap<Row, Heading>,
  links: SpecMap<(Row, Size), Link>,
) -> Bool {
  (every row, heading in headings {
    end = row + min(heading.symbols, width_of(row))
    2 <= row <= end <= cells.size
      and cells[row - 2] == heading.argument
      and cells[row - 1] == heading.id
      and (every later, _ in headings { later <= row or end <= later - 2 })
      and every symbol: Size {
        row + symbol >= end or cells[row + symbol] == (links.get((row, symbol)) else no_link)
      }
  })
    and (every slot, _ in links { headings.has(slot.0) })
    and every slot: (Row, Size) {
      slot.1 < width_of(slot.0) or far_links.get(slot) == links.get(slot)
    }
}
