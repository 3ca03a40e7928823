// A bit for each cell of a grid.

import ./hex { Cell, Lane, Layout, lanes }

// The empty rows above and below the grid. There's also an empty tile on either side, so a cell's
// surroundings can be read without a test.
const margin = 32

internal type Height = Int where 2 * margin <= it <= 65_000 + 2 * margin

// A word has one row of a tile, with its westmost cell in the lowest bit. A tile's rows are next to
// each other, so that one vector can load many of them.
internal type Bitmap {
  internal readonly height: Height = 2 * margin,
  internal readonly words: List<u32> = [],
}

internal fn Bitmap.new() -> Bitmap { Bitmap {} }

// Makes a bitmap in which just the first columns of the first rows are set.
internal fn Bitmap.filled(layout: Layout, columns: Size, rows: Size) -> Bitmap {
  var bitmap = Bitmap {}
  bitmap.reset(layout)
  for tile in 0..columns.ceil_div(lanes) {
    word = u32.max_value() >> max((tile + 1) * lanes - columns, 0)
    start = bitmap.index(tile, 0)
    bitmap.words[start..start + rows].fill(word)
  }

  bitmap
}

// Clears every bit, and reuses the memory.
internal fn Bitmap.reset(edit self, layout: Layout) {
  @height = layout.rows + 2 * margin
  @words.clear()
  @words.grow_to((layout.tiles() + 2) * @height, 0)
}

// Whether it's the right size for a grid.
internal fn Bitmap.fits(self, layout: Layout) -> Bool {
  @height == layout.rows + 2 * margin and @words.size == (layout.tiles() + 2) * @height
}

internal inline fn Bitmap.index(self, tile: Int, row: Int) -> Int {
  (tile + 1) * @height + margin + row
}

internal inline fn Bitmap.word(self, tile: Int, row: Int) -> u32 { @words[@index(tile, row)] }

// The words from the first tile's on. The row's word for each next tile is `height` further on.
internal inline fn Bitmap.words_from(self, row: Int) -> [u32] { @words[@index(0, row)..] }

// The bits of the 32 cells that begin at any column.
internal inline fn Bitmap.bits_from(self, column: Int, row: Int) -> u32 {
  tile = column >> 5
  u32.wrap((u64(@word(tile + 1, row)) << 32 | u64(@word(tile, row))) >> (column & 31))
}

internal fn Bitmap.has(self, cell: Cell) -> Bool {
  has_lane(@word(cell.column >> 5, cell.row), cell.column & 31)
}

internal fn Bitmap.set(edit self, cell: Cell, is_set: Bool) {
  claim @has(cell) == is_set
  claim every other: Cell {
    if other != cell and @has_room_for(cell) and @has_room_for(other) {
      @has(other) == (old self).has(other)
    }
  }

  bit = u32(1) << (cell.column & 31)
  edit word = @words[@index(cell.column >> 5, cell.row)]
  word = if is_set { word | bit } else { word & ~bit }
}

// Sets the bits of 16 rows, each of 32 cells that begin at the corner's column.
internal inline fn Bitmap.add_rows(edit self, corner: Cell, rows: [u32]) {
  require rows.size == 16

  start = @index(corner.column >> 5, corner.row)
  shift = corner.column & 31
  var west = [u32(0); 16], east = [u32(0); 16]
  for row in 0..16 { west[row] = rows[row] <<% shift }
  for row in 0..16 { east[row] = rows[row] >> 1 >> (31 - shift) }
  edit west_words = @words[start..start + 16]
  for row in 0..16 { west_words[row] |= west[row] }
  edit east_words = @words[start + @height..start + @height + 16]
  for row in 0..16 { east_words[row] |= east[row] }
}

internal inline fn has_lane(word: u32, lane: Lane) -> Bool { (word >> lane) & 1 != 0 }

spec fn Bitmap.has_room_for(self, cell: Cell) -> Bool {
  0 <= cell.column
    and 0 <= cell.row < @height - margin
    and @index(cell.column >> 5, cell.row) < @words.size
}
