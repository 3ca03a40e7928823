// The cells of a hexagonal grid, and where each is kept in memory.

// Column 0 is in the west and row 0 is in the north. Each odd row lies half a cell to the east.
pub data Cell { column: Int, row: Int }

Cell is Shown {
  fn text(self) -> Text { "({@column}, {@row})" }
}

pub type Direction = east | south_east | south_west | west | north_west | north_east

// Returns the adjacent cell in a direction, which may be off the grid.
pub fn Cell.neighbor(self, direction: Direction) -> Cell {
  shift = @row.floor_mod(2)
  match direction {
    :east => Cell { column: @column + 1, row: @row }
    :south_east => Cell { column: @column + shift, row: @row + 1 }
    :south_west => Cell { column: @column + shift - 1, row: @row + 1 }
    :west => Cell { column: @column - 1, row: @row }
    :north_west => Cell { column: @column + shift - 1, row: @row - 1 }
    :north_east => Cell { column: @column + shift, row: @row - 1 }
  }
}

// The number of steps to another cell, if nothing is in the way.
pub fn Cell.distance(self, other: Cell) -> Int {
  down = other.row - @row
  across = other.column - other.row.floor_div(2) - (@column - @row.floor_div(2))
  (across.abs() + down.abs() + (across + down).abs()) / 2
}

// The vector loops handle this many cells at a time.
pub const lanes = 16

// The limit keeps every slot's number within 32 bits.
pub type Side = Int where 1 <= it <= 65_000
pub type Stride = Int where 2 <= it <= 65_001

// Gives each cell a slot in a flat list. The rows are placed so that, in odd and even rows alike, a
// cell's neighbors are 1, stride - 1 and stride slots away on either side. A vector loop can then
// run over the whole grid as one row. The slots that belong to no cell are padding.
pub data Layout { columns: Side, rows: Side }

pub fn Layout.has(self, cell: Cell) -> Bool {
  0 <= cell.column < @columns and 0 <= cell.row < @rows
}

pub fn Layout.stride(self) -> Stride { @columns + 1 }

// The padding at each end of the list, which lets a loop read any cell's neighbors without a test.
pub fn Layout.border(self) -> Size { Int(@stride()).round_up(lanes) }

// The size of the list. The part between its borders is a whole number of vectors.
pub fn Layout.slot_count(self) -> Size {
  2 * @border() + (@rows * @stride() - @rows / 2).round_up(lanes)
}

pub fn Layout.slot(self, cell: Cell) -> Size? {
  claim (result is not none) == @has(cell)
  claim if result is some(slot) { @cell(slot) == cell }

  if not @has(cell) { return none }
  @border() + cell.row * @stride() - cell.row / 2 + cell.column
}

// The inverse of `slot`.
pub fn Layout.cell(self, slot: Size) -> Cell {
  claim if @has(result) { @slot(result) == slot }

  two_rows = 2 * @stride() - 1
  even_row = (slot - @border()) / two_rows * 2
  along = (slot - @border()) % two_rows
  if along < @stride() {
    Cell { column: along, row: even_row }
  } else {
    Cell { column: along - @stride(), row: even_row + 1 }
  }
}
