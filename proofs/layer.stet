// Why narrow values and their spills are smoothed as whole values would be.

part of layer

// A list of narrow values has gained some units at each index, counting its spills.
spec fn is_added(
  narrow: [u16],
  spills: [Spill],
  old_narrow: [u16],
  old_spills: [Spill],
  more: fn(Int) -> Int,
) -> Bool {
  narrow.size == old_narrow.size
    and old_spills.is_prefix_of(spills)
    and every index in 0..narrow.size {
      narrow[index] + spilled_at(spills, index)
        == old_narrow[index] + spilled_at(old_spills, index) + more(index)
    }
}

// What one pass leaves in a cell, of some units that began in another.
spec fn share(city: City, from: Cell, units: Int, column: Int, row: Int) -> Int {
  opaque
  after_pass(
    city,
    (x, y) => if x == from.column and y == from.row { units } else { 0 },
    column,
    row,
  )
}

// What one pass makes of some spills, in a layer that begins with the row `top`.
spec fn spread(city: City, top: Int, spills: [Spill], column: Int, row: Int) -> Int {
  opaque
  after_pass(city, (x, y) => spilled_at(spills, (y - top) * city.layout.stride() + x), column, row)
}

proof fn low_bits_of_product(count: Int, units: u32) {
  require 0 <= count <= 765, units > 0
  claim u16(count) *% u16.wrap(units) == (count * units) % 65_536
  claim (count > u16.max_value() / units) == (count * units > u16.max_value())
}

proof fn one_more_spill(
  city: City,
  top: Int,
  spills: [Spill],
  number: Int,
  cell: Cell,
  rows: Rows,
) {
  spec stride = city.layout.stride()

  require 0 <= number < spills.size, 0 <= cell.column < stride
  require spills[number].index == (cell.row - top) * stride + cell.column

  claim every row in rows.start..rows.end {
    every column in 0..city.layout.columns {
      spread(city, top, spills[..number + 1], column, row)
        == spread(city, top, spills[..number], column, row)
          + share(city, cell, spills[number].units, column, row)
    }
  } by {
    one_more_spill_at(city, top, spills, number, cell, column, row)
  }
}

proof fn one_more_spill_at(
  city: City,
  top: Int,
  spills: [Spill],
  number: Int,
  cell: Cell,
  column: Int,
  row: Int,
) {
  spec stride = city.layout.stride()

  require 0 <= number < spills.size, 0 <= cell.column < stride, 0 <= column < city.layout.columns
  require spills[number].index == (cell.row - top) * stride + cell.column

  claim spread(city, top, spills[..number + 1], column, row)
    == spread(city, top, spills[..number], column, row)
      + share(city, cell, spills[number].units, column, row)

  (earlier, later, units) = (spills[..number], spills[..number + 1], spills[number].units)

  passes_add_up(
    city,
    (x, y) => spilled_at(later, (y - top) * stride + x),
    (x, y) => spilled_at(earlier, (y - top) * stride + x),
    (x, y) => if x == cell.column and y == cell.row { units } else { 0 },
    column,
    row,
  )
}

proof fn spills_divide(spills: [Spill], index: Int) {
  decreases spills.size
  claim spilled_at(spills, index) >= 0 and spilled_at(spills, index) % 8 == 0

  if spills.size > 0 { spills_divide(spills[..spills.size - 1], index) }
}

// A spill divides by 8, so it doesn't change how the rest of a value is rounded.
proof fn passes_add_up(
  city: City,
  whole: fn(Int, Int) -> Int,
  rest: fn(Int, Int) -> Int,
  spill: fn(Int, Int) -> Int,
  column: Int,
  row: Int,
) {
  require 0 <= column < city.layout.columns
  require every y in row - 1..row + 2 {
    every x in 0..city.layout.columns { is_split(whole(x, y), rest(x, y), spill(x, y)) }
  }

  claim after_pass(city, whole, column, row)
    == after_pass(city, rest, column, row) + after_pass(city, spill, column, row)

  slanted = if row.floor_mod(2) == 1 { column + 1 } else { column - 1 }
  corner = min(column, slanted)
  gains_add_up(city.across.bit(column, row), whole, rest, spill, column + 1, row, column, row)
  gains_add_up(city.across.bit(column - 1, row), whole, rest, spill, column - 1, row, column, row)
  gains_add_up(city.down.bit(column, row), whole, rest, spill, column, row + 1, column, row)
  gains_add_up(city.down.bit(column, row - 1), whole, rest, spill, column, row - 1, column, row)
  gains_add_up(city.slanted.bit(corner, row), whole, rest, spill, slanted, row + 1, column, row)
  gains_add_up(city.slanted.bit(corner, row - 1), whole, rest, spill, slanted, row - 1, column, row)
}

proof fn gains_add_up(
  is_open: Bool,
  whole: fn(Int, Int) -> Int,
  rest: fn(Int, Int) -> Int,
  spill: fn(Int, Int) -> Int,
  x: Int,
  y: Int,
  column: Int,
  row: Int,
) {
  require is_split(whole(column, row), rest(column, row), spill(column, row))
  require not is_open or is_split(whole(x, y), rest(x, y), spill(x, y))
  claim gain(is_open, whole(x, y), whole(column, row))
    == gain(is_open, rest(x, y), rest(column, row)) + gain(is_open, spill(x, y), spill(column, row))
}

spec fn is_split(whole: Int, rest: Int, spill: Int) -> Bool {
  whole == rest + spill and rest >= 0 and spill >= 0 and spill % 8 == 0
}

// A spill's own cell keeps what it doesn't give to its open neighbors.
proof fn shares_of(city: City, cell: Cell, units: Int, column: Int, row: Int) {
  spec x = cell.column
  spec y = cell.row
  spec slanted = if y.floor_mod(2) == 1 { x + 1 } else { x - 1 }
  spec east = city.across.bit(x, y)
  spec west = city.across.bit(x - 1, y)
  spec above = city.down.bit(x, y - 1)
  spec below = city.down.bit(x, y)
  spec slanted_above = city.slanted.bit(min(x, slanted), y - 1)
  spec slanted_below = city.slanted.bit(min(x, slanted), y)
  claim share(city, cell, units, column, row)
    == if column == x and row == y {
      units
        - eighth_if(east, units)
        - eighth_if(west, units)
        - eighth_if(above, units)
        - eighth_if(below, units)
        - eighth_if(slanted_above, units)
        - eighth_if(slanted_below, units)
    } else {
      eighth_if(city.joins_at(x, y, column, row), units)
    }
}

spec fn eighth_if(is_open: Bool, units: Int) -> Int {
  if is_open { units / 8 } else { 0 }
}

// The rows have one more pass behind them, if their own values and their neighbors' were right.
proof fn pass_is_right(
  city: City,
  amounts: [Amount],
  passes: Int,
  rows: Rows,
  before: Layer,
  after: Layer,
) {
  require passes >= 0, 0 <= rows.start <= rows.end <= city.layout.rows
  require before.holds(
    city,
    amounts,
    passes,
    max(rows.start - 1, 0),
    min(rows.end + 1, city.layout.rows),
  )
  require after.is_one_pass_on(before, city, rows)
  claim after.holds(city, amounts, passes + 1, rows.start, rows.end)

  one_more_pass(city, amounts, passes)
  prove every row in rows.start..rows.end {
    every column in 0..city.layout.columns {
      after_pass(city, (x, y) => before.value(x, y), column, row)
        == after_pass(city, (x, y) => smoothed(city, amounts, passes, x, y), column, row)
    }
  }
}

spec fn Layer.is_one_pass_on(self, before: Layer, city: City, rows: Rows) -> Bool {
  every row in rows.start..rows.end {
    every column in 0..city.layout.columns {
      @value(column, row) == after_pass(city, (x, y) => before.value(x, y), column, row)
    }
  }
}

proof fn narrow_pass_is_right(city: City, rows: Rows, before: Layer, middle: Layer, after: Layer) {
  spec stride = city.layout.stride()

  require before.wide.is_empty(),
    after.wide.is_empty(),
    before.stride == stride,
    after.stride == stride,
    after.top == before.top
  require every row in rows.start..rows.end {
    every column in 0..stride {
      value_at(middle.narrow, stride, before.top, column, row) == after_pass(
        city,
        (x, y) => value_at(before.narrow, stride, before.top, x, y),
        column,
        row,
      )
    }
  }

  require every row in rows.start..rows.end {
    every column in 0..city.layout.columns {
      after.value(column, row)
        == value_at(middle.narrow, stride, before.top, column, row)
          + spread(city, before.top, before.spills, column, row)
    }
  }

  claim after.is_one_pass_on(before, city, rows)

  prove every row in rows.start..rows.end {
    every column in 0..city.layout.columns {
      after.value(column, row) == after_pass(city, (x, y) => before.value(x, y), column, row)
    }
  } by {
    unfold spread(city, before.top, before.spills, column, row)
    prove every y in row - 1..row + 2 {
      every x in 0..city.layout.columns {
        units = spilled_at(before.spills, (y - before.top) * stride + x)
        units >= 0 and units % 8 == 0
      }
    } by {
      spills_divide(before.spills, (y - before.top) * stride + x)
    }

    passes_add_up(
      city,
      (x, y) => before.value(x, y),
      (x, y) => value_at(before.narrow, stride, before.top, x, y),
      (x, y) => spilled_at(before.spills, (y - before.top) * stride + x),
      column,
      row,
    )
  }
}

proof fn pushed_spill(before: [Spill], spill: Spill, after: [Spill]) {
  require after == before + [spill]
  claim every index in 0..1 << 57 {
    spilled_at(after, index)
      == spilled_at(before, index) + if index == spill.index { spill.units } else { 0 }
  }
}

proof fn split_spills(
  whole: [Spill],
  first: [Spill],
  rest: [Spill],
  top: Int,
  stride: Int,
  columns: Int,
  rows: Rows,
) {
  require whole == first + rest
  claim every row in rows.start..rows.end {
    every column in 0..columns {
      index = (row - top) * stride + column
      spilled_at(whole, index) == spilled_at(first, index) + spilled_at(rest, index)
    }
  }
}

// What some of a cell's sides pass on to the index that's `offset` from its own.
spec fn given(sides: [(u32, Int)], lane: Int, units: Int, offset: Int) -> Int {
  sides.sum(side => eighth_if(has_bit(side.0, lane) and side.1 == offset, units))
}

proof fn sides_share(
  city: City,
  cell: Cell,
  units: Int,
  exits: Exits,
  sides: [(u32, Int)],
  column: Int,
  row: Int,
) {
  spec stride = city.layout.stride()
  spec lane = cell.column % lanes
  spec slanted = if cell.row.floor_mod(2) == 1 { 1 } else { -1 }
  spec offset = (row - cell.row) * stride + column - cell.column

  require 0 <= cell.column < stride,
    0 <= column < stride,
    city.has_exits(exits, cell.column, cell.row)
  require sides == [
    (exits.east, 1),
    (exits.west, -1),
    (exits.above, -stride),
    (exits.below, stride),
    (exits.slanted_above, slanted - stride),
    (exits.slanted_below, slanted + stride),
  ]

  claim share(city, cell, units, column, row)
    == given(sides, lane, units, offset)
      + if offset == 0 {
        units - sides.sum(side => eighth_if(has_bit(side.0, lane), units))
      } else {
        0
      }

  sum_of_six(sides, side => eighth_if(has_bit(side.0, lane), units))
  sum_of_six(sides, side => eighth_if(has_bit(side.0, lane) and side.1 == offset, units))
  shares_of(city, cell, units, column, row)
  prove row - cell.row <= 1 or offset > stride
  prove row - cell.row >= -1 or offset < -stride
}

proof fn sum_of_six(sides: [(u32, Int)], term: fn((u32, Int)) -> Int) {
  require sides.size == 6
  claim sides.sum(term)
    == term(sides[0])
      + term(sides[1])
      + term(sides[2])
      + term(sides[3])
      + term(sides[4])
      + term(sides[5])
}
