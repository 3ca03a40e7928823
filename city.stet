// The map: which boundaries between cells are closed, and where waiting is forbidden.

part proofs/city

import ./bitmap { Bitmap }
import ./hex { Cell, Direction, Layout, Side, are_adjacent, lanes, turn_to }
import ./problem { Problem }

// Each open boundary has one bit, so it can't be open one way and closed the other. The bit is at
// the lesser row and the lesser column of its two cells. The grid's rim is closed.
pub type City {
  internal readonly layout: Layout,

  // The boundaries between cells of the same row, and those between cells of the same column.
  internal readonly across: Bitmap,
  internal readonly down: Bitmap,

  // The rest, which join a cell of an odd row to one of an even row that's a column further east.
  internal readonly slanted: Bitmap,

  // The cells where waiting is allowed.
  internal readonly waiting: Bitmap,
} where across.fits(layout) and down.fits(layout) and slanted.fits(layout) and waiting.fits(layout)
  // Nothing lifts a ban on waiting by accident.
  claim every pub method except [allow_waiting] { @keeps_bans_of(old self) }

  // Nor does anything open a boundary by accident.
  claim every pub method except [open] { @keeps_barriers_of(old self) }

  // A change to the boundaries leaves the bans alone, and the other way round.
  claim every pub method except [allow_waiting, forbid_waiting] { @waiting == old @waiting }
  claim every pub method except [close, close_around, open] {
    @across == old @across and @down == old @down and @slanted == old @slanted
  }

  // A refused call changes nothing.
  claim every pub method except [close_around] {
    if fails { identical(self, old self) }
  }

  // No bit leads off the grid. The vector code relies on that, as it doesn't test for the rim.
  claim has_bits_only_in(@across, @layout.columns - 1, @layout.rows)
  claim has_bits_only_in(@down, @layout.columns, @layout.rows - 1)
  claim has_bits_only_in(@slanted, @layout.columns - 1, @layout.rows - 1)
  claim has_bits_only_in(@waiting, @layout.columns, @layout.rows)

// Makes a city with no barriers, in which couriers may wait anywhere.
pub fn City.new(columns: Side, rows: Side) -> City {
  claim result.layout == Layout { columns, rows }
  claim every cell: Cell { result.allows(cell) == result.has(cell) }
  claim every a: Cell {
    every b: Cell {
      result.joins(a, b) == (result.has(a) and result.has(b) and are_adjacent(a, b))
    }
  }

  layout = Layout { columns, rows }
  City {
    layout,
    across: Bitmap.filled(layout, columns - 1, rows),
    down: Bitmap.filled(layout, columns, rows - 1),
    slanted: Bitmap.filled(layout, columns - 1, rows - 1),
    waiting: Bitmap.filled(layout, columns, rows),
  }
}

pub fn City.columns(self) -> Side { @layout.columns }

pub fn City.rows(self) -> Side { @layout.rows }

pub fn City.has(self, cell: Cell) -> Bool { @layout.has(cell) }

// Whether a courier may wait in a cell. Nobody may wait off the grid.
pub fn City.can_wait(self, cell: Cell) -> Bool {
  claim result == @allows(cell)

  @has(cell) and @waiting.has(cell)
}

// Keeps spots out of a cell. Its orders still count, and couriers can still ride through it.
pub fn City.forbid_waiting(edit self, cell: Cell) fails Problem {
  claim fails == not @has(cell)
  claim every other: Cell {
    @allows(other) == (other != cell and (old self).allows(other))
  }

  @check(cell)
  @waiting.set(cell, false)
}

pub fn City.allow_waiting(edit self, cell: Cell) fails Problem {
  claim fails == not @has(cell)
  claim if succeeds {
    every other: Cell {
      @allows(other) == (other == cell or (old self).allows(other))
    }
  }

  @check(cell)
  @waiting.set(cell, true)
}

// Whether a courier can ride straight from a cell to its neighbor.
pub fn City.is_open(self, cell: Cell, direction: Direction) -> Bool {
  claim result == (@has(cell) and @joins(cell, cell.neighbor(direction)))

  if not @has(cell) { return false }
  other = cell.neighbor(direction)
  if not @has(other) { return false }
  if other.row == cell.row { return @across.has(corner(cell, other)) }
  if other.column == cell.column { return @down.has(corner(cell, other)) }
  @slanted.has(corner(cell, other))
}

// Closes the boundary between a cell and its neighbor, both ways. The grid's rim is always closed.
pub fn City.close(edit self, cell: Cell, direction: Direction) fails Problem {
  claim fails == not @has(cell)
  claim if succeeds { @differs_at(old self, cell, cell.neighbor(direction), false) }

  @check(cell)
  other = cell.neighbor(direction)
  if @has(other) { @set_boundary(cell, other, false) }
}

// Opens the boundary between a cell and its neighbor, both ways, as for a bridge.
pub fn City.open(edit self, cell: Cell, direction: Direction) fails Problem {
  claim fails == not (@has(cell) and @has(cell.neighbor(direction)))
  claim if succeeds { @differs_at(old self, cell, cell.neighbor(direction), true) }

  @check(cell)
  other = cell.neighbor(direction)
  @check(other)
  @set_boundary(cell, other, true)
}

// Closes every boundary between a region and the rest of the city. To draw a river with no gaps,
// say which cells are on one side of it.
pub fn City.close_around(edit self, is_inside: fn(Cell) -> Bool) {
  claim every a: Cell {
    every b: Cell {
      @joins(a, b) == ((old self).joins(a, b) and is_inside(a) == is_inside(b))
    }
  }

  for row in 0..@rows() {
    invariant @is_closed_up_to(old self, is_inside, 0, row, 0)

    for column in 0..@columns() {
      invariant @is_closed_up_to(old self, is_inside, column, row, 0)

      cell = Cell { column, row }
      cell_is_inside = is_inside(cell)
      for turn, direction in onward {
        invariant @is_closed_up_to(old self, is_inside, column, row, turn)

        neighbor = cell.neighbor(direction)
        if @has(neighbor) and is_inside(neighbor) != cell_is_inside {
          @set_boundary(cell, neighbor, false)
        }
      }
    }
  }
}

// For each side of a tile's cells, a bit for each cell that's open on that side. The cells above
// and below are in the same column. The slanted ones are `lean(row)` columns to the east.
internal data Exits {
  east: u32,
  west: u32,
  above: u32,
  below: u32,
  slanted_above: u32,
  slanted_below: u32,
}

internal inline fn lean(row: Int) -> Int { 2 * (row & 1) - 1 }

internal inline fn City.exits(self, tile: Int, row: Int) -> Exits {
  claim if 0 <= row < @layout.rows {
    every column in tile * lanes..(tile + 1) * lanes { @has_exits(result, column, row) }
  }

  column = tile * lanes
  slanted_column = column + min(lean(row), 0)
  Exits {
    east: @across.word(tile, row),
    west: @across.bits_from(column - 1, row),
    above: @down.word(tile, row - 1),
    below: @down.word(tile, row),
    slanted_above: @slanted.bits_from(slanted_column, row - 1),
    slanted_below: @slanted.bits_from(slanted_column, row),
  }
}

fn City.check(self, cell: Cell) fails Problem {
  if not @has(cell) { fail :off_grid(cell) }
}

fn City.set_boundary(edit self, cell: Cell, other: Cell, is_open: Bool) {
  proved require @has(cell), @has(other), are_adjacent(cell, other)
  claim @layout == old @layout and @waiting == old @waiting
  claim @differs_at(old self, cell, other, is_open)

  if other.row == cell.row {
    @across.set(corner(cell, other), is_open)
  } else if other.column == cell.column {
    @down.set(corner(cell, other), is_open)
  } else {
    @slanted.set(corner(cell, other), is_open)
  }
}

// Where the bit for the boundary between two neighbors is.
fn corner(cell: Cell, other: Cell) -> Cell {
  Cell { column: min(cell.column, other.column), row: min(cell.row, other.row) }
}

// The directions that lead to a later cell in reading order.
const onward: [Direction; 3] = [:east, :south_east, :south_west]

// What claims say for `can_wait`.
internal spec fn City.allows(self, cell: Cell) -> Bool { @waiting.bit(cell.column, cell.row) }

// What claims say for `is_open`: the cells are neighbors, and the boundary between them is open.
internal spec fn City.joins(self, a: Cell, b: Cell) -> Bool {
  claim result == (are_adjacent(a, b) and @joins_at(b.column, b.row, a.column, a.row))
  claim if result { @has(a) and @has(b) }

  @joins_at(a.column, a.row, b.column, b.row)
}

// A courier can ride from one cell to another in at most this many steps, without crossing a closed
// boundary.
internal spec fn City.is_within(self, from: Cell, steps: Int, to: Cell) -> Bool {
  opaque

  decreases steps
  claim if from == to { result }

  from == to
    or (steps > 0 and any via: Cell { @joins(via, to) and @is_within(from, steps - 1, via) })
}

// The shortest such ride is just this many steps.
internal spec fn City.is_exactly(self, from: Cell, steps: Int, to: Cell) -> Bool {
  steps >= 0 and @is_within(from, steps, to) and (steps == 0 or not @is_within(from, steps - 1, to))
}

// One of some cells is within such a ride.
internal spec fn City.is_near_any(self, cells: [Cell], steps: Int, to: Cell) -> Bool {
  any from in cells { @is_within(from, steps, to) }
}

internal spec fn City.joins_at(
  self,
  column: Int,
  row: Int,
  other_column: Int,
  other_row: Int,
) -> Bool {
  (west, north) = (min(column, other_column), min(row, other_row))
  if other_row == row {
    return (other_column - column).abs() == 1 and @across.bit(west, north)
  }

  if (other_row - row).abs() != 1 { return false }
  if other_column == column { return @down.bit(west, north) }
  other_column == column + (if row.floor_mod(2) == 1 { 1 } else { -1 })
    and @slanted.bit(west, north)
}

// The exits are right for one of their tile's cells.
internal spec fn City.has_exits(self, exits: Exits, column: Int, row: Int) -> Bool {
  lane = column.floor_mod(lanes)
  corner = if row.floor_mod(2) == 1 { column } else { column - 1 }
  has_bit(exits.east, lane) == @across.bit(column, row)
    and has_bit(exits.west, lane) == @across.bit(column - 1, row)
    and has_bit(exits.above, lane) == @down.bit(column, row - 1)
    and has_bit(exits.below, lane) == @down.bit(column, row)
    and has_bit(exits.slanted_above, lane) == @slanted.bit(corner, row - 1)
    and has_bit(exits.slanted_below, lane) == @slanted.bit(corner, row)
}

spec fn City.keeps_bans_of(self, earlier: City) -> Bool {
  @layout == earlier.layout and every cell: Cell { earlier.allows(cell) or not @allows(cell) }
}

spec fn City.keeps_barriers_of(self, earlier: City) -> Bool {
  every a: Cell {
    every b: Cell { earlier.joins(a, b) or not @joins(a, b) }
  }
}

// The boundary between two cells is as given, both ways, and every other is as it was.
spec fn City.differs_at(self, earlier: City, cell: Cell, other: Cell, is_open: Bool) -> Bool {
  every a: Cell {
    every b: Cell {
      is_changed = (a == cell and b == other) or (a == other and b == cell)
      @joins(a, b) == if is_changed { is_open } else { earlier.joins(a, b) }
    }
  }
}

spec fn has_bits_only_in(bitmap: Bitmap, columns: Int, rows: Int) -> Bool {
  every column: Int {
    every row: Int {
      if bitmap.bit(column, row) { 0 <= column < columns and 0 <= row < rows }
    }
  }
}
