// A bit for each cell of a grid.

part proofs/bitmap

import ./hex { Cell, Lane, Layout, lanes }

// The empty rows above and below the grid. There's also an empty tile on either side, so a cell's
// surroundings can be read without a test.
const margin = 32

internal type Height = Int where 2 * margin <= it <= 65_000 + 2 * margin

// A word has one row of a tile, with its westmost cell in the lowest bit. A tile's rows are next to
// each other, so that one vector can load many of them.
internal type Bitmap {
  internal readonly height: Height = 2 * margin,
  internal readonly words: List<u32> = [],
}

internal fn Bitmap.new() -> Bitmap { Bitmap {} }

// Makes a bitmap in which just the first columns of the first rows are set.
internal fn Bitmap.filled(layout: Layout, columns: Size, rows: Size) -> Bitmap {
  proved require columns <= layout.columns, rows <= layout.rows
  claim result.fits(layout)
  claim every column: Int {
    every row: Int {
      result.bit(column, row) == (0 <= column < columns and 0 <= row < rows)
    }
  }

  var bitmap = Bitmap {}
  bitmap.reset(layout)
  for tile in 0..columns.ceil_div(lanes) {
    invariant every column: Int {
      every row: Int {
        bitmap.bit(column, row) == (0 <= column < min(columns, tile * lanes) and 0 <= row < rows)
      }
    }

    word = u32.max_value() >> max((tile + 1) * lanes - columns, 0)
    prove every lane in 0..lanes { has_bit(word, lane) == (tile * lanes + lane < columns) }
    start = bitmap.index(tile, 0)
    bitmap.words[start..start + rows].fill(word)
  }

  bitmap
}

// Clears every bit, and reuses the memory.
internal fn Bitmap.reset(edit self, layout: Layout) {
  claim @fits(layout)
  claim every column: Int {
    every row: Int { not @bit(column, row) }
  }

  @height = layout.rows + 2 * margin
  @words.clear()
  @words.grow_to((layout.tiles() + 2) * @height, 0)
}

// Whether it's the right size for a grid.
internal fn Bitmap.fits(self, layout: Layout) -> Bool {
  @height == layout.rows + 2 * margin and @words.size == (layout.tiles() + 2) * @height
}

internal inline fn Bitmap.index(self, tile: Int, row: Int) -> Int {
  (tile + 1) * @height + margin + row
}

internal inline fn Bitmap.word(self, tile: Int, row: Int) -> u32 {
  claim if @has_row(row) {
    every lane in 0..lanes { has_bit(result, lane) == @bit(tile * lanes + lane, row) }
  }

  @words[@index(tile, row)]
}

// The words from the first tile's on. The row's word for each next tile is `height` further on.
internal inline fn Bitmap.words_from(self, row: Int) -> [u32] { @words[@index(0, row)..] }

// The bits of the 32 cells that begin at any column.
internal inline fn Bitmap.bits_from(self, column: Int, row: Int) -> u32 {
  claim if @has_row(row) {
    every lane in 0..lanes { has_bit(result, lane) == @bit(column + lane, row) }
  }

  tile = column >> 5
  u32.wrap((u64(@word(tile + 1, row)) << 32 | u64(@word(tile, row))) >> (column & 31))
}

internal fn Bitmap.has(self, cell: Cell) -> Bool {
  claim if @has_row(cell.row) { result == @bit(cell.column, cell.row) }

  has_lane(@word(cell.column >> 5, cell.row), cell.column & 31)
}

internal fn Bitmap.set(edit self, cell: Cell, is_set: Bool) {
  claim @height == old @height and @words.size == old @words.size
  claim if @has_row(cell.row) {
    every column: Int {
      every row: Int {
        is_here = column == cell.column and row == cell.row
        @bit(column, row) == if is_here { is_set } else { (old self).bit(column, row) }
      }
    }
  }

  bit = u32(1) << (cell.column & 31)
  edit word = @words[@index(cell.column >> 5, cell.row)]
  word = if is_set { word | bit } else { word & ~bit }
}

// Sets the bits of 16 rows, each of 32 cells that begin at the corner's column.
internal inline fn Bitmap.add_rows(edit self, corner: Cell, rows: [u32]) {
  require rows.size == 16
  proved require @has_row(corner.row), @has_row(corner.row + 15)
  claim @height == old @height and @words.size == old @words.size
  claim every column: Int {
    every row: Int {
      @bit(column, row)
        == ((old self).bit(column, row)
          or has_bit(rows.get(row - corner.row) else 0, column - corner.column))
    }
  }

  start = @index(corner.column >> 5, corner.row)
  shift = corner.column & 31
  var west = [u32(0); 16], east = [u32(0); 16]
  for row in 0..16 { west[row] = rows[row] <<% shift }
  for row in 0..16 { east[row] = rows[row] >> 1 >> (31 - shift) }
  prove every row in 0..16 {
    every lane in 0..lanes {
      has_bit(west[row], lane) == has_bit(rows[row], lane - shift)
        and has_bit(east[row], lane) == has_bit(rows[row], lane - shift + lanes)
    }
  }

  edit west_words = @words[start..start + 16]
  for row in 0..16 { west_words[row] |= west[row] }
  spec half = self
  proof bits_after_adding(old self, half, corner.column >> 5, corner.row, west)
  edit east_words = @words[start + @height..start + @height + 16]
  for row in 0..16 { east_words[row] |= east[row] }
  proof bits_after_adding(half, self, (corner.column >> 5) + 1, corner.row, east)
}

internal inline fn has_lane(word: u32, lane: Lane) -> Bool {
  claim result == has_bit(word, lane)

  (word >> lane) & 1 != 0
}

// Whether it has room for a row, which may be one of the empty ones.
internal spec fn Bitmap.has_row(self, row: Int) -> Bool { -margin <= row < @height - margin }

// What claims mean by a cell's bit. It's clear wherever the bitmap has no room.
internal spec fn Bitmap.bit(self, column: Int, row: Int) -> Bool {
  opaque

  claim if result { @has_row(row) and -lanes <= column < 1 << 56 }

  @has_row(row) and has_bit(@word_at(column.floor_div(lanes), row), column.floor_mod(lanes))
}

spec fn Bitmap.word_at(self, tile: Int, row: Int) -> u32 {
  @words.get((tile + 1) * @height + margin + row) else 0
}

// A word has the bits of the 32 cells from one on.
internal spec fn Bitmap.has_run(self, word: u32, column: Int, row: Int) -> Bool {
  every lane in 0..lanes { has_bit(word, lane) == @bit(column + lane, row) }
}

// The words are those of some rows from `first` on, for each tile, as `words_from` gives them.
internal spec fn Bitmap.has_words(
  self,
  words: [u32],
  height: Int,
  tiles: Int,
  first: Int,
  rows: Int,
) -> Bool {
  every tile in 0..tiles {
    every row in 0..rows {
      words.get(tile * height + row) is some(word) and every lane in 0..lanes {
        has_bit(word, lane) == @bit(tile * lanes + lane, first + row)
      }
    }
  }
}
