// The cells of a hexagonal grid, and where each is kept in memory.

// Column 0 is in the west and row 0 is in the north. Each odd row lies half a cell to the east.
pub data Cell { column: Int, row: Int }

Cell is Shown {
  fn text(self) -> Text { "({@column}, {@row})" }
}

pub type Direction = east | south_east | south_west | west | north_west | north_east

// Returns the adjacent cell in a direction, which may be off the grid.
pub fn Cell.neighbor(self, direction: Direction) -> Cell {
  claim are_adjacent(self, result) and turn_to(self, result) == Int(direction)

  shift = @row.floor_mod(2)
  match direction {
    :east => Cell { column: @column + 1, row: @row }
    :south_east => Cell { column: @column + shift, row: @row + 1 }
    :south_west => Cell { column: @column + shift - 1, row: @row + 1 }
    :west => Cell { column: @column - 1, row: @row }
    :north_west => Cell { column: @column + shift - 1, row: @row - 1 }
    :north_east => Cell { column: @column + shift, row: @row - 1 }
  }
}

// Whether two cells share a boundary. It goes by their centers, in half cells from the west.
internal spec fn are_adjacent(a: Cell, b: Cell) -> Bool {
  across = 2 * (a.column - b.column) + a.row.floor_mod(2) - b.row.floor_mod(2)
  (a.row == b.row and across.abs() == 2) or ((a.row - b.row).abs() == 1 and across.abs() == 1)
}

// The position in `Direction.all` of the direction from a cell to its neighbor.
internal spec fn turn_to(cell: Cell, other: Cell) -> Int {
  is_east = other.column == cell.column + cell.row.floor_mod(2)
  if other.row == cell.row {
    return if other.column > cell.column { 0 } else { 3 }
  }

  if other.row > cell.row {
    return if is_east { 1 } else { 2 }
  }

  if is_east { 5 } else { 4 }
}

// Whether another cell is this one or a neighbor.
internal inline fn Cell.is_beside(self, other: Cell) -> Bool {
  claim result == (self == other or are_adjacent(self, other))

  (@row - other.row).abs() <= 1 and @distance(other) <= 1
}

// The number of steps to another cell, if nothing is in the way.
pub fn Cell.distance(self, other: Cell) -> Int {
  down = other.row - @row
  across = other.column - other.row.floor_div(2) - (@column - @row.floor_div(2))
  (across.abs() + down.abs() + (across + down).abs()) / 2
}

// The vector loops handle this many cells of a row at a time, which are called a tile.
pub const lanes = 32

pub type Lane = Int where 0 <= it < lanes

// The limit keeps every slot's number within 32 bits.
pub type Side = Int where 1 <= it <= 65_000
pub type Tiles = Int where 1 <= it <= 2032
pub type Stride = Int where lanes <= it <= 65_024

// Gives each cell a slot in a flat list, in reading order. Each row is padded to whole tiles.
pub data Layout { columns: Side, rows: Side }

pub fn Layout.has(self, cell: Cell) -> Bool {
  0 <= cell.column < @columns and 0 <= cell.row < @rows
}

pub fn Layout.tiles(self) -> Tiles { (@columns + lanes - 1) / lanes }

pub fn Layout.stride(self) -> Stride { @tiles() * lanes }

pub fn Layout.slot_count(self) -> Size { @rows * @stride() }

pub fn Layout.slot(self, cell: Cell) -> Size? {
  claim (result is not none) == @has(cell)
  claim if result is some(slot) { @cell(slot) == cell }

  if not @has(cell) { return none }
  cell.row * @stride() + cell.column
}

// The slot of a cell that's known to be on the grid.
internal fn Layout.slot_of(self, cell: Cell) -> Size {
  @slot(cell) else panic("the cell is on the grid")
}

// What claims say for `slot_of`.
internal spec fn Layout.slot_at(self, cell: Cell) -> Int { cell.row * @stride() + cell.column }

// The inverse of `slot`.
pub fn Layout.cell(self, slot: Size) -> Cell {
  claim if @has(result) { @slot(result) == slot }

  Cell { column: slot % @stride(), row: slot / @stride() }
}

// The rows from `start` up to, but not including, `end`.
pub data Rows { start: Int, end: Int }

pub fn Rows.has(self, row: Int) -> Bool { @start <= row < @end }

// The grid's rows that are at most `steps` from some others.
pub fn Layout.rows_near(self, rows: Rows, steps: Size) -> Rows {
  Rows { start: max(rows.start - steps, 0), end: min(rows.end + steps, @rows) }
}

// No two cells have the same index in a list of rows.
internal proof fn index_is_unique(
  stride: Int,
  column: Int,
  row: Int,
  other_column: Int,
  other_row: Int,
) {
  require 0 <= column < stride, 0 <= other_column < stride
  claim (row * stride + column == other_row * stride + other_column)
    == (row == other_row and column == other_column)
}

internal proof fn index_is_inside(stride: Int, rows: Int, column: Int, row: Int) {
  require 0 <= column < stride
  claim (0 <= row * stride + column < rows * stride) == (0 <= row < rows)
}
