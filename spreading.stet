// What smoothing means, cell by cell and in exact numbers. Only claims use these definitions.

part proofs/spreading

import ./city { City, one_step_further, six_neighbors }
import ./hex { Cell }

// Some orders, or the orders that a courier could take, in ten-thousandths of an order.
internal spec data Amount { cell: Cell, units: Int }

// What a cell has after some passes. Before the first, it has just the amounts that are in it.
internal spec fn smoothed(
  city: City,
  amounts: [Amount],
  passes: Int,
  column: Int,
  row: Int,
) -> Int {
  opaque

  decreases passes

  if passes <= 0 { return placed(amounts, column, row) }
  last = passes - 1
  here = smoothed(city, amounts, last, column, row)
  slanted = if row.floor_mod(2) == 1 { column + 1 } else { column - 1 }
  corner = min(column, slanted)
  here
    + gain(city.across.bit(column, row), smoothed(city, amounts, last, column + 1, row), here)
    + gain(city.across.bit(column - 1, row), smoothed(city, amounts, last, column - 1, row), here)
    + gain(city.down.bit(column, row), smoothed(city, amounts, last, column, row + 1), here)
    + gain(city.down.bit(column, row - 1), smoothed(city, amounts, last, column, row - 1), here)
    + gain(city.slanted.bit(corner, row), smoothed(city, amounts, last, slanted, row + 1), here)
    + gain(city.slanted.bit(corner, row - 1), smoothed(city, amounts, last, slanted, row - 1), here)
}

internal spec fn placed(amounts: [Amount], column: Int, row: Int) -> Int {
  amounts.sum(amount => if amount.cell.column == column and amount.cell.row == row {
    amount.units
  } else {
    0
  })
}

// One of those passes, for any values. `value` gives what each cell had before.
internal spec fn after_pass(city: City, value: fn(Int, Int) -> Int, column: Int, row: Int) -> Int {
  here = value(column, row)
  slanted = if row.floor_mod(2) == 1 { column + 1 } else { column - 1 }
  here
    + gain(city.across.bit(column, row), value(column + 1, row), here)
    + gain(city.across.bit(column - 1, row), value(column - 1, row), here)
    + gain(city.down.bit(column, row), value(column, row + 1), here)
    + gain(city.down.bit(column, row - 1), value(column, row - 1), here)
    + gain(city.slanted.bit(min(column, slanted), row), value(slanted, row + 1), here)
    + gain(city.slanted.bit(min(column, slanted), row - 1), value(slanted, row - 1), here)
}

// A cell gets an eighth of an open neighbor's value, and gives it an eighth of its own.
internal spec fn gain(is_open: Bool, theirs: Int, own: Int) -> Int {
  if is_open { theirs / 8 - own / 8 } else { 0 }
}

// Adds up a value for each of the city's cells that's in a region.
internal spec fn total_in(
  city: City,
  is_inside: fn(Cell) -> Bool,
  value: fn(Int, Int) -> Int,
) -> Int {
  range_list(0, city.layout.rows)
    .sum(row => along((x, y) => inside(is_inside, value, x, y), city.layout.columns, row))
}

internal spec fn along(value: fn(Int, Int) -> Int, columns: Int, row: Int) -> Int {
  range_list(0, columns).sum(column => value(column, row))
}

internal spec fn inside(
  is_inside: fn(Cell) -> Bool,
  value: fn(Int, Int) -> Int,
  column: Int,
  row: Int,
) -> Int {
  if is_inside(Cell { column, row }) { value(column, row) } else { 0 }
}

// No open boundary leads out of a region.
internal spec fn is_enclosed(city: City, is_inside: fn(Cell) -> Bool) -> Bool {
  every a: Cell {
    every b: Cell {
      if city.joins(a, b) { is_inside(a) == is_inside(b) }
    }
  }
}
