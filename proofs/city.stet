// Facts about rides, and the steps of `close_around`.

part of city

// A ride that's one step longer gets to the open neighbors of the cells that it got to before.
internal proof fn one_step_further(city: City, from: Cell, steps: Int, to: Cell) {
  require steps >= 0
  claim city.is_within(from, steps + 1, to)
    == (city.is_within(from, steps, to)
      or any via: Cell { city.joins(via, to) and city.is_within(from, steps, via) })

  if city.is_within(from, steps, to) { longer_ride(city, from, steps, to, steps + 1) }
}

internal proof fn longer_ride(city: City, from: Cell, steps: Int, to: Cell, more: Int) {
  require city.is_within(from, steps, to), steps <= more
  decreases steps
  claim city.is_within(from, more, to)

  if steps > 0 {
    prove every via: Cell {
      if city.is_within(from, steps - 1, via) { city.is_within(from, more - 1, via) }
    } by {
      longer_ride(city, from, steps - 1, via, more - 1)
    }
  }
}

internal proof fn joined_rides(
  city: City,
  from: Cell,
  first: Int,
  middle: Cell,
  second: Int,
  to: Cell,
) {
  require first >= 0,
    second >= 0,
    city.is_within(from, first, middle),
    city.is_within(middle, second, to)
  decreases second
  claim city.is_within(from, first + second, to)

  longer_ride(city, from, first, middle, first + second)
  if second > 0 {
    prove every via: Cell {
      if city.is_within(middle, second - 1, via) { city.is_within(from, first + second - 1, via) }
    } by {
      joined_rides(city, from, first, middle, second - 1, via)
    }
  }
}

// A ride is as long both ways.
internal proof fn ride_back(city: City, from: Cell, steps: Int, to: Cell) {
  require city.is_within(from, steps, to)
  decreases steps
  claim city.is_within(to, steps, from)

  if steps > 0 {
    prove every via: Cell {
      if city.joins(via, to) and city.is_within(from, steps - 1, via) {
        city.is_within(to, steps, from)
      }
    } by {
      ride_back(city, from, steps - 1, via)
      joined_rides(city, to, 1, via, steps - 1, from)
    }
  }
}

// A ride stays on the grid, and each step moves by at most one row and one column.
internal proof fn ride_is_short(city: City, from: Cell, steps: Int, to: Cell) {
  require steps >= 0, city.is_within(from, steps, to)
  decreases steps
  claim city.has(to) == city.has(from) and are_within(from, steps, to)

  if steps > 0 {
    prove every via: Cell {
      if city.is_within(from, steps - 1, via) {
        city.has(via) == city.has(from) and are_within(from, steps - 1, via)
      }
    } by {
      ride_is_short(city, from, steps - 1, via)
    }
  }
}

internal spec fn are_within(a: Cell, steps: Int, b: Cell) -> Bool {
  a.column - steps <= b.column <= a.column + steps and a.row - steps <= b.row <= a.row + steps
}

// A cell is joined to just those of its six neighbors whose boundaries have a bit.
internal proof fn six_neighbors(city: City, cell: Cell) {
  require city.has(cell)

  spec (column, row) = (cell.column, cell.row)
  spec slanted = if row.floor_mod(2) == 1 { column + 1 } else { column - 1 }
  claim city.joins(cell, Cell { column: column + 1, row }) == city.across.bit(column, row)
  claim city.joins(cell, Cell { column: column - 1, row }) == city.across.bit(column - 1, row)
  claim city.joins(cell, Cell { column, row: row + 1 }) == city.down.bit(column, row)
  claim city.joins(cell, Cell { column, row: row - 1 }) == city.down.bit(column, row - 1)
  claim city.joins(cell, Cell { column: slanted, row: row + 1 })
    == city.slanted.bit(min(column, slanted), row)
  claim city.joins(cell, Cell { column: slanted, row: row - 1 })
    == city.slanted.bit(min(column, slanted), row - 1)
}

// What `close_around` has done when it's at a cell, and has tried some of the directions there.
spec fn City.is_closed_up_to(
  self,
  earlier: City,
  is_inside: fn(Cell) -> Bool,
  column: Int,
  row: Int,
  turns: Int,
) -> Bool {
  @layout == earlier.layout and @waiting == earlier.waiting and every a: Cell {
    every b: Cell {
      is_closed = is_inside(a) != is_inside(b) and is_passed(a, b, column, row, turns)
      @joins(a, b) == (earlier.joins(a, b) and not is_closed)
    }
  }
}

// Whether it has been to the boundary between two neighbors by then.
spec fn is_passed(a: Cell, b: Cell, column: Int, row: Int, turns: Int) -> Bool {
  (first, second) = if a.row < b.row or (a.row == b.row and a.column < b.column) {
    (a, b)
  } else {
    (b, a)
  }

  turn = turn_to(first, second)
  first.row < row
    or (first.row == row and (first.column < column or (first.column == column and turn < turns)))
}
