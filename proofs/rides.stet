// Why a search finds just the cells within its ride.

part of rides

// The flags say which of a cell's sides are open.
spec fn has_sides(city: City, flags: u8, column: Int, row: Int) -> Bool {
  corner = if row.floor_mod(2) == 1 { column } else { column - 1 }
  ((flags & east) != 0) == city.across.bit(column, row)
    and ((flags & west) != 0) == city.across.bit(column - 1, row)
    and ((flags & above) != 0) == city.down.bit(column, row - 1)
    and ((flags & below) != 0) == city.down.bit(column, row)
    and ((flags & slanted_above) != 0) == city.slanted.bit(corner, row - 1)
    and ((flags & slanted_below) != 0) == city.slanted.bit(corner, row)
    and ((flags & is_in_odd_row) != 0) == (row.floor_mod(2) == 1)
}

spec fn is_flagged(city: City, flags: u8, column: Int, row: Int, is_listed: Bool) -> Bool {
  opaque
  has_sides(city, flags, column, row) and ((flags & is_found) != 0) == is_listed
}

// Each cell has its sides, and is marked as found if it's one of these.
spec fn marks_just(city: City, flags: [u8], cells: [Cell]) -> Bool {
  every cell: Cell {
    if city.has(cell) {
      flags.get(city.layout.slot_at(cell)) is some(own)
        and is_flagged(city, own, cell.column, cell.row, cells.has(cell))
    }
  }
}

// The flags are right for each cell before one, in reading order.
spec fn is_flagged_up_to(city: City, flags: [u8], column: Int, row: Int) -> Bool {
  stride = city.layout.stride()
  flags.size == row * stride + column and every y in 0..row + 1 {
    every x in 0..if y < row { stride } else { column } {
      flags.get(y * stride + x) is some(own) and is_flagged(city, own, x, y, false)
    }
  }
}

// Changing one cell's mark leaves the other cells alone.
proof fn remarked(
  city: City,
  before: [u8],
  old_cells: [Cell],
  after: [u8],
  cells: [Cell],
  cell: Cell,
) {
  spec slot = city.layout.slot_at(cell)

  require marks_just(city, before, old_cells), city.has(cell), 0 <= slot < before.size
  require after == before.with_item_at(
    slot,
    if cells.has(cell) { before[slot] | is_found } else { before[slot] & ~is_found },
  )
  require every other: Cell { other == cell or cells.has(other) == old_cells.has(other) }

  claim marks_just(city, after, cells)

  prove is_flagged(city, before[slot], cell.column, cell.row, old_cells.has(cell))
  prove is_flagged(city, after[slot], cell.column, cell.row, cells.has(cell))
}

spec fn is_next_to(city: City, cells: [Cell], other: Cell) -> Bool {
  any cell in cells { city.joins(cell, other) }
}

// The list has just the cells that are within a ride.
spec fn lists_ride(city: City, cells: [Cell], from: Cell, steps: Int) -> Bool {
  every cell: Cell { cells.has(cell) == city.is_within(from, steps, cell) }
}

proof fn next_ring(city: City, before: [Cell], after: [Cell], from: Cell, steps: Int) {
  require steps >= 0, lists_ride(city, before, from, steps)
  require every cell: Cell {
    after.has(cell) == (before.has(cell) or is_next_to(city, before, cell))
  }

  claim lists_ride(city, after, from, steps + 1)

  prove every cell: Cell { after.has(cell) == city.is_within(from, steps + 1, cell) } by {
    one_step_further(city, from, steps, cell)
  }
}

// Once a step finds nothing new, no later one would.
proof fn nowhere_further(city: City, cells: [Cell], from: Cell, steps: Int, more: Int) {
  require 0 <= steps <= more, lists_ride(city, cells, from, steps)
  require every cell: Cell {
    if is_next_to(city, cells, cell) { cells.has(cell) }
  }

  decreases more - steps
  claim lists_ride(city, cells, from, more)

  if steps < more { nowhere_further(city, cells, from, steps + 1, more) }
}

// The next ring is what's next to this one, and isn't in it or the last.
proof fn ring_follows(
  city: City,
  from: Cell,
  steps: Int,
  inner: [Cell],
  ring: [Cell],
  outer: [Cell],
) {
  require steps >= 0, is_ring(city, inner, from, steps - 1), is_ring(city, ring, from, steps)
  require every cell: Cell {
    outer.has(cell) == (is_next_to(city, ring, cell) and not inner.has(cell) and not ring.has(cell))
  }

  claim is_ring(city, outer, from, steps + 1)

  prove every cell: Cell { outer.has(cell) == city.is_exactly(from, steps + 1, cell) } by {
    one_step_further(city, from, steps, cell)
    prove every via in ring {
      if steps > 1 and city.joins(via, cell) { not city.is_within(from, steps - 2, cell) }
    }
  }
}

// Beyond an empty ring, there's nothing more to reach.
internal proof fn last_ring(city: City, from: Cell, steps: Int, more: Int) {
  require 0 < steps <= more, every cell: Cell { not city.is_exactly(from, steps, cell) }
  decreases more - steps
  claim every cell: Cell {
    city.is_within(from, more, cell) == city.is_within(from, steps - 1, cell)
  }

  if more > steps { last_ring(city, from, steps, more - 1) }
}
