// Why smoothing keeps the total of any enclosed region, and only moves things along a ride.

part of spreading

// After any number of passes, an enclosed region has just the amounts that were placed in it.
internal proof fn smoothing_keeps_total(
  city: City,
  amounts: [Amount],
  passes: Int,
  is_inside: fn(Cell) -> Bool,
  value: fn(Int, Int) -> Int,
) {
  require is_enclosed(city, is_inside), every amount in amounts { city.has(amount.cell) }
  require every row in 0..city.layout.rows {
    every column in 0..city.layout.columns {
      value(column, row) == smoothed(city, amounts, passes, column, row)
    }
  }

  claim total_in(city, is_inside, value) == units_in(amounts, is_inside)

  passes_keep_total(city, amounts, passes, is_inside)
  same_total(city, is_inside, value, (column, row) => smoothed(city, amounts, passes, column, row))
}

// A cell gets nothing unless a courier could ride there from an amount, in a step for each pass.
internal proof fn smoothing_follows_rides(city: City, amounts: [Amount], passes: Int, cell: Cell) {
  require passes >= 0,
    city.has(cell),
    every amount in amounts { not city.is_within(amount.cell, passes, cell) }
  decreases passes
  claim smoothed(city, amounts, passes, cell.column, cell.row) == 0

  if passes > 0 {
    prove every via: Cell {
      if via == cell or city.joins(cell, via) {
        smoothed(city, amounts, passes - 1, via.column, via.row) == 0
      }
    } by {
      prove every amount in amounts { not city.is_within(amount.cell, passes - 1, via) } by {
        one_step_further(city, amount.cell, passes - 1, cell)
      }

      smoothing_follows_rides(city, amounts, passes - 1, via)
    }

    six_neighbors(city, cell)
  }
}

internal spec fn units_in(amounts: [Amount], is_inside: fn(Cell) -> Bool) -> Int {
  amounts.sum(amount => if is_inside(amount.cell) { amount.units } else { 0 })
}

proof fn passes_keep_total(
  city: City,
  amounts: [Amount],
  passes: Int,
  is_inside: fn(Cell) -> Bool,
) {
  require is_enclosed(city, is_inside), every amount in amounts { city.has(amount.cell) }
  decreases passes
  claim total_in(city, is_inside, (column, row) => smoothed(city, amounts, passes, column, row))
    == units_in(amounts, is_inside)

  if passes <= 0 {
    placing_keeps_total(city, amounts, is_inside)
    same_total(
      city,
      is_inside,
      (column, row) => smoothed(city, amounts, passes, column, row),
      (column, row) => placed(amounts, column, row),
    )
  } else {
    passes_keep_total(city, amounts, passes - 1, is_inside)
    one_more_pass(city, amounts, passes - 1)
    pass_keeps_total(
      city,
      is_inside,
      (column, row) => smoothed(city, amounts, passes - 1, column, row),
      (column, row) => smoothed(city, amounts, passes, column, row),
    )
  }
}

internal proof fn one_more_pass(city: City, amounts: [Amount], passes: Int) {
  require passes >= 0
  claim every row in 0..city.layout.rows {
    every column in 0..city.layout.stride() {
      smoothed(city, amounts, passes + 1, column, row)
        == after_pass(city, (x, y) => smoothed(city, amounts, passes, x, y), column, row)
    }
  }
}

proof fn same_total(
  city: City,
  is_inside: fn(Cell) -> Bool,
  a: fn(Int, Int) -> Int,
  b: fn(Int, Int) -> Int,
) {
  require every row in 0..city.layout.rows {
    every column in 0..city.layout.columns {
      inside(is_inside, a, column, row) == inside(is_inside, b, column, row)
    }
  }

  claim total_in(city, is_inside, a) == total_in(city, is_inside, b)
}

// A region's total can be added up from any list that has each of its cells once.
internal proof fn listed_total(
  city: City,
  cells: [Cell],
  is_inside: fn(Cell) -> Bool,
  value: fn(Int, Int) -> Int,
) {
  require cells.all_distinct(cell => cell), every cell in cells { city.has(cell) }
  require every cell: Cell {
    if is_inside(cell) { cells.has(cell) }
  }

  claim total_in(city, is_inside, value)
    == cells.sum(cell => if is_inside(cell) { value(cell.column, cell.row) } else { 0 })

  amounts = cells.map(cell => Amount { cell, units: value(cell.column, cell.row) })
  placing_keeps_total(city, amounts, is_inside)
  prove every row in 0..city.layout.rows {
    every column in 0..city.layout.columns {
      if is_inside(Cell { column, row }) { value(column, row) == placed(amounts, column, row) }
    }
  } by {
    placed_once(amounts, Cell { column, row }, value(column, row))
  }

  same_total(city, is_inside, value, (column, row) => placed(amounts, column, row))
}

proof fn placed_once(amounts: [Amount], cell: Cell, units: Int) {
  require amounts.all_distinct(amount => amount.cell),
    every amount in amounts { amount.cell != cell or amount.units == units }
  decreases amounts.size
  claim placed(amounts, cell.column, cell.row)
    == if any amount in amounts { amount.cell == cell } { units } else { 0 }

  if amounts.size > 0 { placed_once(amounts[..amounts.size - 1], cell, units) }
}

proof fn placing_keeps_total(city: City, amounts: [Amount], is_inside: fn(Cell) -> Bool) {
  require every amount in amounts { city.has(amount.cell) }
  decreases amounts.size
  claim total_in(city, is_inside, (column, row) => placed(amounts, column, row))
    == units_in(amounts, is_inside)

  if amounts.last() is some(last) {
    rest = amounts[..amounts.size - 1]
    placing_keeps_total(city, rest, is_inside)
    total_differs_at(
      city,
      last.cell,
      last.units,
      is_inside,
      (column, row) => placed(rest, column, row),
      (column, row) => placed(amounts, column, row),
    )
  }
}

proof fn total_differs_at(
  city: City,
  cell: Cell,
  more: Int,
  is_inside: fn(Cell) -> Bool,
  before: fn(Int, Int) -> Int,
  after: fn(Int, Int) -> Int,
) {
  require city.has(cell)
  require every row in 0..city.layout.rows {
    every column in 0..city.layout.columns {
      after(column, row)
        == before(column, row) + if column == cell.column and row == cell.row { more } else { 0 }
    }
  }

  claim total_in(city, is_inside, after)
    == total_in(city, is_inside, before) + if is_inside(cell) { more } else { 0 }

  columns = city.layout.columns
  sum_differs_at(
    range_list(0, columns),
    cell.column,
    column => inside(is_inside, after, column, cell.row),
    column => inside(is_inside, before, column, cell.row),
  )
  prove every row in 0..city.layout.rows {
    if row != cell.row {
      along((x, y) => inside(is_inside, after, x, y), columns, row)
        == along((x, y) => inside(is_inside, before, x, y), columns, row)
    }
  } by {
    sum_same(
      range_list(0, columns),
      column => inside(is_inside, after, column, row),
      column => inside(is_inside, before, column, row),
    )
  }

  sum_differs_at(
    range_list(0, city.layout.rows),
    cell.row,
    row => along((x, y) => inside(is_inside, after, x, y), columns, row),
    row => along((x, y) => inside(is_inside, before, x, y), columns, row),
  )
}

// Each boundary's flow is gained on one side and lost on the other, so the flows cancel out.
proof fn pass_keeps_total(
  city: City,
  is_inside: fn(Cell) -> Bool,
  before: fn(Int, Int) -> Int,
  after: fn(Int, Int) -> Int,
) {
  require is_enclosed(city, is_inside)
  require every row in 0..city.layout.rows {
    every column in 0..city.layout.columns {
      after(column, row) == after_pass(city, before, column, row)
    }
  }

  claim total_in(city, is_inside, after) == total_in(city, is_inside, before)

  prove every row in 0..city.layout.rows {
    every column in 0..city.layout.columns {
      inside(is_inside, after, column, row)
        == inside(is_inside, before, column, row) + net_flow(
          (x, y) => from_east(city, is_inside, before, x, y),
          (x, y) => from_below(city, is_inside, before, x, y),
          (x, y) => from_slant(city, is_inside, before, x, y),
          column,
          row,
        )
    }
  } by {
    pass_is_flows(city, is_inside, before, column, row)
  }

  flows_cancel(
    city.layout.columns,
    city.layout.rows,
    city.layout.rows,
    (x, y) => inside(is_inside, before, x, y),
    (x, y) => inside(is_inside, after, x, y),
    (x, y) => from_east(city, is_inside, before, x, y),
    (x, y) => from_below(city, is_inside, before, x, y),
    (x, y) => from_slant(city, is_inside, before, x, y),
  )
}

// The flows inside a region, for the three boundaries whose bits are at a cell. Each is what flows
// into the row that has the bit, or within a row, what flows west.
spec fn from_east(
  city: City,
  is_inside: fn(Cell) -> Bool,
  value: fn(Int, Int) -> Int,
  column: Int,
  row: Int,
) -> Int {
  is_open = city.across.bit(column, row) and is_inside(Cell { column, row })
  gain(is_open, value(column + 1, row), value(column, row))
}

spec fn from_below(
  city: City,
  is_inside: fn(Cell) -> Bool,
  value: fn(Int, Int) -> Int,
  column: Int,
  row: Int,
) -> Int {
  is_open = city.down.bit(column, row) and is_inside(Cell { column, row })
  gain(is_open, value(column, row + 1), value(column, row))
}

spec fn from_slant(
  city: City,
  is_inside: fn(Cell) -> Bool,
  value: fn(Int, Int) -> Int,
  column: Int,
  row: Int,
) -> Int {
  (upper, lower) = if row.floor_mod(2) == 1 { (column, column + 1) } else { (column + 1, column) }
  is_open = city.slanted.bit(column, row) and is_inside(Cell { column: upper, row })
  gain(is_open, value(lower, row + 1), value(upper, row))
}

spec fn net_flow(
  east: fn(Int, Int) -> Int,
  below: fn(Int, Int) -> Int,
  slant: fn(Int, Int) -> Int,
  column: Int,
  row: Int,
) -> Int {
  corner = if row.floor_mod(2) == 1 { column } else { column - 1 }
  east(column, row)
    - east(column - 1, row)
    + below(column, row)
    - below(column, row - 1)
    + slant(corner, row)
    - slant(corner, row - 1)
}

proof fn pass_is_flows(
  city: City,
  is_inside: fn(Cell) -> Bool,
  value: fn(Int, Int) -> Int,
  column: Int,
  row: Int,
) {
  require is_enclosed(city, is_inside),
    0 <= column < city.layout.columns,
    0 <= row < city.layout.rows
  claim inside(is_inside, (x, y) => after_pass(city, value, x, y), column, row)
    == inside(is_inside, value, column, row) + net_flow(
      (x, y) => from_east(city, is_inside, value, x, y),
      (x, y) => from_below(city, is_inside, value, x, y),
      (x, y) => from_slant(city, is_inside, value, x, y),
      column,
      row,
    )

  cell = Cell { column, row }
  slanted = if row.floor_mod(2) == 1 { column + 1 } else { column - 1 }
  prove city.joins(cell, Cell { column: column - 1, row }) == city.across.bit(column - 1, row)
  prove city.joins(cell, Cell { column, row: row - 1 }) == city.down.bit(column, row - 1)
  prove city.joins(cell, Cell { column: slanted, row: row - 1 })
    == city.slanted.bit(min(column, slanted), row - 1)
}

// The first rows gain just what flows up into them.
proof fn flows_cancel(
  columns: Size,
  rows: Size,
  done: Size,
  before: fn(Int, Int) -> Int,
  after: fn(Int, Int) -> Int,
  east: fn(Int, Int) -> Int,
  below: fn(Int, Int) -> Int,
  slant: fn(Int, Int) -> Int,
) {
  require done <= rows
  require every row in 0..rows {
    every column in 0..columns {
      after(column, row) == before(column, row) + net_flow(east, below, slant, column, row)
    }
  }

  require every row in -1..rows {
    east(-1, row) == 0
      and east(columns - 1, row) == 0
      and slant(-1, row) == 0
      and slant(columns - 1, row) == 0
  }

  require every column in 0..columns {
    below(column, -1) == 0
      and slant(column, -1) == 0
      and below(column, rows - 1) == 0
      and slant(column, rows - 1) == 0
  }

  decreases done
  claim range_list(0, done).sum(row => along(after, columns, row))
    == range_list(0, done).sum(row => along(before, columns, row))
      + along(below, columns, done - 1)
      + along(slant, columns, done - 1)
  claim along(below, columns, rows - 1) == 0 and along(slant, columns, rows - 1) == 0

  if done > 0 {
    flows_cancel(columns, rows, done - 1, before, after, east, below, slant)
    row_flows_cancel(columns, done - 1, before, after, east, below, slant)
  }
}

proof fn row_flows_cancel(
  columns: Size,
  row: Int,
  before: fn(Int, Int) -> Int,
  after: fn(Int, Int) -> Int,
  east: fn(Int, Int) -> Int,
  below: fn(Int, Int) -> Int,
  slant: fn(Int, Int) -> Int,
) {
  require every column in 0..columns {
    after(column, row) == before(column, row) + net_flow(east, below, slant, column, row)
  }

  require east(-1, row) == 0, slant(-1, row) == 0, slant(-1, row - 1) == 0
  decreases columns
  claim along(after, columns, row)
    == along(before, columns, row)
      + east(columns - 1, row)
      + along(below, columns, row)
      - along(below, columns, row - 1)
      + along(slant, columns, row)
      - along(slant, columns, row - 1)
      - if row.floor_mod(2) == 1 {
        0
      } else {
        slant(columns - 1, row) - slant(columns - 1, row - 1)
      }

  if columns > 0 {
    row_flows_cancel(columns - 1, row, before, after, east, below, slant)
  }
}
