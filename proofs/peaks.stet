// Why the scan and the second look at spills find just the peaks.

part of peaks

// The city, the band and the threshold for a busy cell are all the round's.
spec fn is_from(round: Round, city: City, band: Band, busy: Int) -> Bool {
  city == round.city
    and round.heatmap.agrees_with(city, band)
    and busy == round.settings.busy_unmet()
}

// A cell is one of a band's peaks, and reaches the floor.
spec fn is_wanted(round: Round, band: Band, floor: Int, cell: Cell) -> Bool {
  band.rows.has(cell.row)
    and is_peak_of(round.city, round.heatmap, round.settings, cell)
    and round.heatmap.unmet_at(cell) >= floor
}

// What the scan sees of a band, which is its values without their spills.
spec data Relief { city: City, band: Band }

spec fn Relief.height(self, column: Int, row: Int) -> Int {
  opaque

  claim result >= 0

  index = (row - @band.demand.top) * @city.layout.stride() + column
  if @city.waiting.bit(column, row) {
    max(@band.demand.stored(index) - @band.supply.stored(index), 0)
  } else {
    0
  }
}

// A cell is as high as the floor, and either is busy or is as high as each of its open neighbors.
spec fn Relief.is_top(self, floor: Int, busy: Int, column: Int, row: Int) -> Bool {
  opaque
  city = @city
  here = @height(column, row)
  if here >= busy { return here >= floor }
  slanted = if row.floor_mod(2) == 1 { column + 1 } else { column - 1 }
  here >= floor
    and (not city.across.bit(column, row) or @height(column + 1, row) <= here)
    and (not city.across.bit(column - 1, row) or @height(column - 1, row) <= here)
    and (not city.down.bit(column, row - 1) or @height(column, row - 1) <= here)
    and (not city.down.bit(column, row) or @height(column, row + 1) <= here)
    and (not city.slanted.bit(min(column, slanted), row - 1) or @height(slanted, row - 1) <= here)
    and (not city.slanted.bit(min(column, slanted), row) or @height(slanted, row + 1) <= here)
}

// The list has just the band's tops.
spec fn Relief.has_tops(self, floor: Int, busy: Int, cells: [Cell]) -> Bool {
  every cell: Cell {
    cells.has(cell) == (@band.rows.has(cell.row) and @is_top(floor, busy, cell.column, cell.row))
  }
}

// The list has a row's heights, after an empty tile.
spec fn Relief.has_row<T: Width + Number>(self, heights: [T], row: Int) -> Bool {
  every column in 0..@city.layout.stride() {
    heights.get(lanes + column) is some(height) and height.widened() == @height(column, row)
  }
}

spec fn is_stored_in<T: Width + Number>(layer: Layer, first: Int, values: [T]) -> Bool {
  every index in 0..values.size { values[index].widened() == layer.stored(first + index) }
}

// Whether a cell's bit is set, in a word for each tile of its row.
spec fn has_column(words: [u32], column: Int) -> Bool {
  0 <= column and has_bit(words.get(column / lanes) else 0, column % lanes)
}

// The cells whose bits are set, to the west of a column, have been added.
spec fn has_listed(words: [u32], row: Int, before: [Cell], cells: [Cell], end: Int) -> Bool {
  every cell: Cell {
    cells.has(cell)
      == (before.has(cell)
        or (cell.row == row and cell.column < end and has_column(words, cell.column)))
  }
}

// A top is on the grid.
proof fn tops_are_on_grid(relief: Relief, floor: Int, busy: Int) {
  require floor >= 1
  claim every cell: Cell {
    if relief.is_top(floor, busy, cell.column, cell.row) {
      relief.city.has(cell) and relief.height(cell.column, cell.row) >= floor
    }
  }
}

// A cell is one of some others, or a neighbor of one.
spec fn is_beside_any(cells: [Cell], other: Cell) -> Bool {
  any cell in cells { cell == other or are_adjacent(cell, other) }
}

// The cells of all of a layer's spills are listed.
spec fn lists_spills(cells: [Cell], layer: Layer) -> Bool {
  every spill in layer.spills {
    any cell in cells {
      0 <= cell.column < layer.stride
        and spill.index == (cell.row - layer.top) * layer.stride + cell.column
    }
  }
}

proof fn unspilled_value(layer: Layer, spilled: [Cell], cell: Cell) {
  require lists_spills(spilled, layer), not spilled.has(cell), 0 <= cell.column < layer.stride

  spec index = (cell.row - layer.top) * layer.stride + cell.column
  claim layer.value(cell.column, cell.row) == layer.stored(index)
}

proof fn true_height(city: City, heatmap: Heatmap, band: Band, spilled: [Cell], cell: Cell) {
  require heatmap.agrees_with(city, band), band.rows.start - 1 <= cell.row <= band.rows.end
  require lists_spills(spilled, band.demand),
    lists_spills(spilled, band.supply),
    not spilled.has(cell)
  claim Relief { city, band }.height(cell.column, cell.row)
    == if city.allows(cell) { heatmap.unmet_at(cell) } else { 0 }

  if city.allows(cell) {
    unspilled_value(band.demand, spilled, cell)
    unspilled_value(band.supply, spilled, cell)
  }
}

// Away from any spill, the scan is right.
proof fn top_is_peak(round: Round, band: Band, spilled: [Cell], floor: Int, cell: Cell) {
  spec (city, heatmap, settings) = (round.city, round.heatmap, round.settings)

  require heatmap.agrees_with(city, band), band.rows.has(cell.row), floor >= 1
  require lists_spills(spilled, band.demand),
    lists_spills(spilled, band.supply),
    not is_beside_any(spilled, cell)

  spec relief = Relief { city, band }
  claim relief.is_top(floor, settings.busy_unmet(), cell.column, cell.row)
    == (is_peak_of(city, heatmap, settings, cell) and heatmap.unmet_at(cell) >= floor)

  true_height(city, heatmap, band, spilled, cell)
  if city.has(cell) {
    prove every other: Cell {
      if city.joins(cell, other) {
        relief.height(other.column, other.row)
          == if city.allows(other) { heatmap.unmet_at(other) } else { 0 }
      }
    } by {
      true_height(city, heatmap, band, spilled, other)
    }

    six_neighbors(city, cell)
  }
}

// A word's bits, moved a column to the east if the row is even, with the last tile's bit carried
// in.
proof fn carried_run(bitmap: Bitmap, last: u64, word: u32, column: Int, row: Int, parity: Parity) {
  require bitmap.has_run(word, column, row), has_bit(last, 63) == bitmap.bit(column - 1, row)

  spec both = u64(word) << 32 | last >> 32
  claim bitmap.has_run(u32.wrap(both >> (31 + parity)), column - 1 + parity, row)
  claim has_bit(both, 63) == bitmap.bit(column + lanes - 1, row)
}
