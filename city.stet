// The map: which boundaries between cells are closed, and where waiting is forbidden.

import ./bitmap { Bitmap }
import ./hex { Cell, Direction, Layout, Side, lanes }
import ./problem { Problem }

// Each open boundary has one bit, so it can't be open one way and closed the other. The bit is at
// the lesser row and the lesser column of its two cells. The grid's rim is closed.
pub type City {
  internal readonly layout: Layout,

  // The boundaries between cells of the same row, and those between cells of the same column.
  internal readonly across: Bitmap,
  internal readonly down: Bitmap,

  // The rest, which join a cell of an odd row to one of an even row that's a column further east.
  internal readonly slanted: Bitmap,

  // The cells where waiting is allowed.
  internal readonly waiting: Bitmap,
} where across.fits(layout) and down.fits(layout) and slanted.fits(layout) and waiting.fits(layout)
  // Nothing lifts a ban on waiting by accident.
  claim every pub method except [allow_waiting] { @keeps_bans_of(old self) }

// Makes a city with no barriers, in which couriers may wait anywhere.
pub fn City.new(columns: Side, rows: Side) -> City {
  layout = Layout { columns, rows }
  City {
    layout,
    across: Bitmap.filled(layout, columns - 1, rows),
    down: Bitmap.filled(layout, columns, rows - 1),
    slanted: Bitmap.filled(layout, columns - 1, rows - 1),
    waiting: Bitmap.filled(layout, columns, rows),
  }
}

pub fn City.columns(self) -> Side { @layout.columns }

pub fn City.rows(self) -> Side { @layout.rows }

pub fn City.has(self, cell: Cell) -> Bool { @layout.has(cell) }

// Whether a courier may wait in a cell. Nobody may wait off the grid.
pub fn City.can_wait(self, cell: Cell) -> Bool { @has(cell) and @waiting.has(cell) }

// Keeps spots out of a cell. Its orders still count, and couriers can still ride through it.
pub fn City.forbid_waiting(edit self, cell: Cell) fails Problem {
  claim not @can_wait(cell)

  @check(cell)
  @waiting.set(cell, false)
}

pub fn City.allow_waiting(edit self, cell: Cell) fails Problem {
  claim every other: Cell {
    other == cell or @can_wait(other) == (old self).can_wait(other)
  }

  @check(cell)
  @waiting.set(cell, true)
}

// Whether a courier can ride straight from a cell to its neighbor.
pub fn City.is_open(self, cell: Cell, direction: Direction) -> Bool {
  if not @has(cell) { return false }
  other = cell.neighbor(direction)
  if not @has(other) { return false }
  if other.row == cell.row { return @across.has(corner(cell, other)) }
  if other.column == cell.column { return @down.has(corner(cell, other)) }
  @slanted.has(corner(cell, other))
}

// Closes the boundary between a cell and its neighbor, both ways. The grid's rim is always closed.
pub fn City.close(edit self, cell: Cell, direction: Direction) fails Problem {
  claim not @is_open(cell, direction)

  @check(cell)
  other = cell.neighbor(direction)
  if @has(other) { @set_boundary(cell, other, false) }
}

// Opens the boundary between a cell and its neighbor, both ways, as for a bridge.
pub fn City.open(edit self, cell: Cell, direction: Direction) fails Problem {
  @check(cell)
  other = cell.neighbor(direction)
  @check(other)
  @set_boundary(cell, other, true)
}

// Closes every boundary between a region and the rest of the city. To draw a river with no gaps,
// say which cells are on one side of it.
pub fn City.close_around(edit self, is_inside: fn(Cell) -> Bool) {
  for row in 0..@rows() {
    for column in 0..@columns() {
      cell = Cell { column, row }
      cell_is_inside = is_inside(cell)
      for direction in onward {
        neighbor = cell.neighbor(direction)
        if @has(neighbor) and is_inside(neighbor) != cell_is_inside {
          @set_boundary(cell, neighbor, false)
        }
      }
    }
  }
}

// For each side of a tile's cells, a bit for each cell that's open on that side. The cells above
// and below are in the same column. The slanted ones are `lean(row)` columns to the east.
internal data Exits {
  east: u32,
  west: u32,
  above: u32,
  below: u32,
  slanted_above: u32,
  slanted_below: u32,
}

internal inline fn lean(row: Int) -> Int { 2 * (row & 1) - 1 }

internal inline fn City.exits(self, tile: Int, row: Int) -> Exits {
  column = tile * lanes
  slanted_column = column + min(lean(row), 0)
  Exits {
    east: @across.word(tile, row),
    west: @across.bits_from(column - 1, row),
    above: @down.word(tile, row - 1),
    below: @down.word(tile, row),
    slanted_above: @slanted.bits_from(slanted_column, row - 1),
    slanted_below: @slanted.bits_from(slanted_column, row),
  }
}

fn City.check(self, cell: Cell) fails Problem {
  if not @has(cell) { fail :off_grid(cell) }
}

fn City.set_boundary(edit self, cell: Cell, other: Cell, is_open: Bool) {
  if other.row == cell.row {
    @across.set(corner(cell, other), is_open)
  } else if other.column == cell.column {
    @down.set(corner(cell, other), is_open)
  } else {
    @slanted.set(corner(cell, other), is_open)
  }
}

// Where the bit for the boundary between two neighbors is.
fn corner(cell: Cell, other: Cell) -> Cell {
  Cell { column: min(cell.column, other.column), row: min(cell.row, other.row) }
}

// The directions that lead to a later cell in reading order.
const onward: [Direction; 3] = [:east, :south_east, :south_west]

spec fn City.keeps_bans_of(self, earlier: City) -> Bool {
  @layout == earlier.layout and every cell: Cell { earlier.can_wait(cell) or not @can_wait(cell) }
}
