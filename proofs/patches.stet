// Why a patch's shifts and masks follow the city's rides.

part of patches

// A patch's bit, which is clear outside the patch.
spec fn marks(patch: [u32], row: Int, lane: Int) -> Bool { has_bit(patch.get(row) else 0, lane) }

spec fn is_in_patch(corner: Cell, rows: Int, cell: Cell) -> Bool {
  0 <= cell.row - corner.row < rows and 0 <= cell.column - corner.column < 32
}

// What one step makes of one bit.
spec fn Streets.leads_to(self, reached: [u32], row: Int, lane: Int) -> Bool {
  opaque
  aside = if marks(@is_even, row, 0) { lane - 1 } else { lane + 1 }
  marks(reached, row, lane)
    or (marks(@across, row, lane) and marks(reached, row, lane + 1))
    or (marks(@across, row, lane - 1) and marks(reached, row, lane - 1))
    or (marks(@down, row, lane) and marks(reached, row + 1, lane))
    or (marks(@down, row - 1, lane) and marks(reached, row - 1, lane))
    or (marks(@slanted, row, min(lane, aside)) and marks(reached, row + 1, aside))
    or (marks(@slanted, row - 1, min(lane, aside)) and marks(reached, row - 1, aside))
}

// `down` has what a step takes from a row to the one below. `level` has what it brings to that row
// from anywhere but above.
spec fn Streets.is_stepped(self, reached: [u32], down: u32, level: u32, row: Int) -> Bool {
  opaque
  is_even = marks(@is_even, row, 0)
  every lane in 0..32 {
    (aside, back) = if is_even { (lane - 1, lane + 1) } else { (lane + 1, lane - 1) }
    has_bit(down, lane)
        == ((marks(@down, row, lane) and marks(reached, row, lane))
          or (marks(@slanted, row, min(lane, back)) and marks(reached, row, back)))
      and has_bit(level, lane)
        == (marks(reached, row, lane)
          or (marks(@across, row, lane) and marks(reached, row, lane + 1))
          or (marks(@across, row, lane - 1) and marks(reached, row, lane - 1))
          or (marks(@down, row, lane) and marks(reached, row + 1, lane))
          or (marks(@slanted, row, min(lane, aside)) and marks(reached, row + 1, aside)))
  }
}

proof fn row_is_stepped<n>(
  streets: Streets<n>,
  reached: [u32],
  below: u32,
  down: u32,
  level: u32,
  row: Int,
) {
  require 0 <= row < n, reached.size == n, below == (reached.get(row + 1) else 0)

  spec (even, odd) = (Int(streets.is_even[row] & 1), Int((streets.is_even[row] ^ 1) & 1))
  spec (here, across, slanted) = (reached[row], streets.across[row], streets.slanted[row])

  require down == ((here & streets.down[row]) | ((here >> even) & slanted) <<% odd)
  require level
    == (here
      | (here & across) <<% 1
      | ((here >> 1) & across)
      | (below & streets.down[row])
      | ((below >> odd) & slanted) <<% even)

  claim streets.is_stepped(reached, down, level, row)
}

proof fn rows_are_stepped<n>(
  streets: Streets<n>,
  reached: [u32],
  down: [u32],
  level: [u32],
  next: [u32],
) {
  require reached.size == n, down.size == n, level.size == n, next.size == n
  require every row in 0..n { streets.is_stepped(reached, down[row], level[row], row) }
  require every row in 0..n {
    every lane in 0..32 {
      has_bit(next[row], lane) == (has_bit(level[row], lane) or marks(down, row - 1, lane))
    }
  }

  claim every row in 0..n {
    every lane in 0..32 {
      marks(next, row, lane) == streets.leads_to(reached, row, lane)
    }
  } by {
    unfold streets.is_stepped(reached, down[row], level[row], row)
    if row > 0 {
      prove marks(streets.is_even, row, 0) != marks(streets.is_even, row - 1, 0)
    }
  }
}

spec fn is_cut_from(bitmap: Bitmap, corner: Cell, patch: [u32]) -> Bool {
  every row in 0..patch.size { bitmap.has_run(patch[row], corner.column, corner.row + row) }
}

// A ride of this many steps gets from a patch's bits to a cell, without leaving the patch.
spec fn gets_to(city: City, corner: Cell, start: [u32], steps: Int, cell: Cell) -> Bool {
  opaque

  decreases steps

  if steps <= 0 { return shows(start, corner, cell) }
  is_in_patch(corner, start.size, cell)
    and (gets_to(city, corner, start, steps - 1, cell) or any via: Cell {
      city.joins(via, cell) and gets_to(city, corner, start, steps - 1, via)
    })
}

proof fn step_follows_streets<n>(streets: Streets<n>, reached: [u32], next: [u32], cell: Cell) {
  spec (city, corner) = (streets.city, streets.corner)
  spec (row, lane) = (cell.row - corner.row, cell.column - corner.column)

  require reached.size == n,
    next.size == n,
    is_in_patch(corner, n, cell),
    marks(next, row, lane) == streets.leads_to(reached, row, lane)

  claim shows(next, corner, cell)
    == (shows(reached, corner, cell)
      or any via: Cell { city.joins(via, cell) and shows(reached, corner, via) })

  unfold streets.leads_to(reached, row, lane)
  prove every y in 0..n {
    every x in 0..32 {
      marks(streets.across, y, x) == city.across.bit(corner.column + x, corner.row + y)
        and marks(streets.down, y, x) == city.down.bit(corner.column + x, corner.row + y)
        and marks(streets.slanted, y, x) == city.slanted.bit(corner.column + x, corner.row + y)
    }
  }

  if city.has(cell) { six_neighbors(city, cell) }
}

proof fn one_more_step<n>(
  streets: Streets<n>,
  start: [u32],
  steps: Int,
  reached: [u32],
  next: [u32],
) {
  spec (city, corner) = (streets.city, streets.corner)

  require steps >= 0, start.size == n, reached.size == n, next.size == n
  require every cell: Cell {
    shows(reached, corner, cell) == gets_to(city, corner, start, steps, cell)
  }

  require every row in 0..n {
    every lane in 0..32 {
      marks(next, row, lane) == streets.leads_to(reached, row, lane)
    }
  }

  claim every cell: Cell {
    shows(next, corner, cell) == gets_to(city, corner, start, steps + 1, cell)
  } by {
    if is_in_patch(corner, n, cell) { step_follows_streets(streets, reached, next, cell) }
  }
}

// If the patch has room for a whole ride from one cell, nothing is lost at its edge.
proof fn ride_from_one(
  city: City,
  corner: Cell,
  start: [u32],
  from: Cell,
  done: Int,
  steps: Int,
  cell: Cell,
) {
  require done >= 0,
    steps >= 0,
    every other: Cell {
      shows(start, corner, other) == city.is_within(from, done, other)
    }

  require corner.row + done + steps <= from.row < corner.row + start.size - done - steps
  require corner.column + done + steps <= from.column < corner.column + 32 - done - steps
  decreases steps
  claim gets_to(city, corner, start, steps, cell) == city.is_within(from, done + steps, cell)

  if steps > 0 {
    prove every via: Cell {
      gets_to(city, corner, start, steps - 1, via) == city.is_within(from, done + steps - 1, via)
    } by {
      ride_from_one(city, corner, start, from, done, steps - 1, via)
    }

    one_step_further(city, from, done + steps - 1, cell)
    if city.is_within(from, done + steps, cell) { ride_is_short(city, from, done + steps, cell) }
  }
}

proof fn whole_ride(
  city: City,
  corner: Cell,
  start: [u32],
  end: [u32],
  from: Cell,
  done: Int,
  steps: Int,
) {
  require done >= 0,
    steps >= 0,
    every other: Cell {
      shows(start, corner, other) == city.is_within(from, done, other)
    }

  require corner.row + done + steps <= from.row < corner.row + start.size - done - steps
  require corner.column + done + steps <= from.column < corner.column + 32 - done - steps
  require every cell: Cell {
    shows(end, corner, cell) == gets_to(city, corner, start, steps, cell)
  }

  claim every cell: Cell {
    shows(end, corner, cell) == city.is_within(from, done + steps, cell)
  } by {
    ride_from_one(city, corner, start, from, done, steps, cell)
  }
}

// Every cell of a ride is in the top left corner of its patch.
proof fn ride_fits(city: City, from: Cell, steps: Int) {
  require steps >= 0, city.has(from)
  claim every cell: Cell {
    if city.is_within(from, steps, cell) { city.has(cell) and are_within(from, steps, cell) }
  } by {
    ride_is_short(city, from, steps, cell)
  }
}

// The bits that come before a lane of a row have been listed, and no others.
spec fn has_listed(
  found: [Cell],
  targets: [u32],
  reached: [u32],
  corner: Cell,
  row: Int,
  lane: Int,
) -> Bool {
  every cell: Cell {
    is_earlier = cell.row < corner.row + row
      or (cell.row == corner.row + row and cell.column < corner.column + lane)
    found.has(cell)
      == (is_earlier and shows(targets, corner, cell) and shows(reached, corner, cell))
  }
}
