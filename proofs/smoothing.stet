// Why a pass in wrapping sums gives each cell its exact value.

part of smoothing

// A layer's values before a pass. They begin with the row `top`.
spec data Before<T> { city: City, top: Int, values: List<T> }

spec fn Before.at<T: Width + Number>(self, column: Int, row: Int) -> T {
  opaque
  @values.get((row - @top) * @city.layout.stride() + column) else 0
}

// The flows across the three boundaries whose bits are at a cell, as the code works them out.
spec fn Before.from_east<T: Width + Number>(self, column: Int, row: Int) -> T {
  opaque
  crossing(@city.across.bit(column, row), @at(column + 1, row), @at(column, row))
}

spec fn Before.to_below<T: Width + Number>(self, column: Int, row: Int) -> T {
  opaque
  crossing(@city.down.bit(column, row), @at(column, row), @at(column, row + 1))
}

// This one is from the cell in the even row to the cell in the odd row.
spec fn Before.slant<T: Width + Number>(self, column: Int, row: Int) -> T {
  opaque
  (odd, even) = if row.floor_mod(2) == 1 { (row, row + 1) } else { (row + 1, row) }
  crossing(@city.slanted.bit(column, row), @at(column + 1, even), @at(column, odd))
}

spec fn crossing<T: Width + Number>(is_open: Bool, from: T, to: T) -> T {
  if is_open { from.eighth().minus(to.eighth()) } else { 0 }
}

// What a cell gets from the row above, but for a slanted flow into an even row.
spec fn Before.from_above<T: Width + Number>(self, column: Int, row: Int) -> T {
  if row.floor_mod(2) == 1 {
    @to_below(column, row - 1).plus(@slant(column, row - 1))
  } else {
    @to_below(column, row - 1)
  }
}

spec fn Before.sum<T: Width + Number>(self, column: Int, row: Int) -> T {
  value = @at(column, row)
    .plus(@from_east(column, row))
    .minus(@to_below(column, row))
    .plus(@from_above(column, row))
  if row.floor_mod(2) == 1 { value.plus(@slant(column, row)) } else { value }
}

spec fn Before.taken<T: Width + Number>(self, column: Int, row: Int) -> T {
  if row.floor_mod(2) == 1 {
    @from_east(column, row)
  } else {
    @from_east(column, row).plus(@slant(column, row)).plus(@slant(column, row - 1))
  }
}

spec fn Before.next<T: Width + Number>(self, column: Int, row: Int) -> T {
  opaque
  @sum(column, row).minus(@taken(column - 1, row))
}

// One row of a group has its new values to the west of a column, and its old ones from there on.
// The group's first row is only right if its inflow was.
spec fn Before.is_row_done<T: Width + Number>(
  self,
  values: [T],
  inflow: [T],
  first: Int,
  row: Int,
  end: Int,
) -> Bool {
  stride = @city.layout.stride()
  every column in 0..stride {
    values.get(row * stride + column) is some(value)
      and if column >= end {
        value == @at(column, first + row)
      } else {
        (row == 0 and inflow.get(column) != @from_above(column, first))
          or value == @next(column, first + row)
      }
  }
}

// Some whole rows have their new values.
spec fn Before.is_done<T: Width + Number>(self, values: [T], start: Int, end: Int) -> Bool {
  stride = @city.layout.stride()
  every row in start..end {
    every column in 0..stride {
      values.get((row - @top) * stride + column) == @next(column, row)
    }
  }
}

proof fn nothing_leaves_the_rim<T: Width + Number>(before: Before<T>, first: Int) {
  claim every row in 0..group { before.taken(-1, first + row) == 0 }
}

proof fn flows_at<T: Width + Number>(before: Before<T>, column: Int, row: Int) {
  spec city = before.city
  spec here = before.at(column, row)
  spec below = before.at(column, row + 1)
  claim before.from_east(column, row)
    == crossing(city.across.bit(column, row), before.at(column + 1, row), here)
  claim before.to_below(column, row) == crossing(city.down.bit(column, row), here, below)
  claim before.slant(column, row)
    == if row.floor_mod(2) == 1 {
      crossing(city.slanted.bit(column, row), before.at(column + 1, row + 1), here)
    } else {
      crossing(city.slanted.bit(column, row), before.at(column + 1, row), below)
    }

  claim if column + 1 == city.layout.stride() {
    not city.across.bit(column, row) and not city.slanted.bit(column, row)
  }
}

proof fn unread_cells<T: Width + Number>(
  before: Before<T>,
  values: [T],
  inflow: [T],
  first: Int,
  start: Int,
) {
  spec stride = before.city.layout.stride()

  require 0 <= start,
    every row in 0..group { before.is_row_done(values, inflow, first, row, start) }

  claim every row in 0..group {
    every lane in 0..lanes {
      start + lane + 1 >= stride
        or values.get(row * stride + start + lane + 1) == before.at(start + lane + 1, first + row)
    }
  }
}

proof fn rows_are_exact<T: Width + Number>(before: Before<T>, values: [T], rows: Rows) {
  spec stride = before.city.layout.stride()

  require before.is_done(values, rows.start, rows.end)

  claim every row in rows.start..rows.end {
    every column in 0..stride {
      value_at(values, stride, before.top, column, row) == after_pass(
        before.city,
        (x, y) => value_at(before.values, stride, before.top, x, y),
        column,
        row,
      )
    }
  } by {
    cell_is_exact(before, values, rows, column, row)
  }
}

proof fn tile_is_done<T: Width + Number>(
  before: Before<T>,
  earlier: [T],
  values: [T],
  inflow: [T],
  first: Int,
  row: Int,
  start: Int,
) {
  spec stride = before.city.layout.stride()

  require 0 <= row < group, 0 <= start <= stride - lanes, inflow.size == stride
  require values.size == earlier.size, values.size >= group * stride
  require every other in 0..group {
    before.is_row_done(
      earlier,
      inflow,
      first,
      other,
      if other < row { start + lanes } else { start },
    )
  }

  require every index in 0..values.size {
    0 <= index - row * stride - start < lanes or values[index] == earlier[index]
  }

  require every column in start..start + lanes {
    if row > 0 or inflow[column] == before.from_above(column, first) {
      values[row * stride + column] == before.next(column, first + row)
    }
  }

  claim every other in 0..group {
    before.is_row_done(
      values,
      inflow,
      first,
      other,
      if other <= row { start + lanes } else { start },
    )
  }
}

proof fn group_is_unchanged<T: Width + Number>(before: Before<T>, part: [T], first: Int) {
  spec stride = before.city.layout.stride()
  spec start = (first - before.top) * stride

  require start >= 0, part.size >= (group + 1) * stride, start + part.size <= before.values.size
  require every index in 0..part.size { part[index] == before.values[start + index] }

  claim every row in 0..group + 1 {
    every column in 0..stride {
      part[row * stride + column] == before.at(column, first + row)
    }
  }
}

proof fn cell_is_exact<T: Width + Number>(
  before: Before<T>,
  values: [T],
  rows: Rows,
  column: Int,
  row: Int,
) {
  spec stride = before.city.layout.stride()

  require before.is_done(values, rows.start, rows.end),
    rows.start <= row < rows.end,
    0 <= column < stride

  claim value_at(values, stride, before.top, column, row) == after_pass(
    before.city,
    (x, y) => value_at(before.values, stride, before.top, x, y),
    column,
    row,
  )

  wrapping_is_exact(before, column, row)
}

proof fn wrapping_is_exact<T: Width + Number>(before: Before<T>, column: Int, row: Int) {
  claim before.next(column, row).widened()
    == after_pass(before.city, (x, y) => before.at(x, y).widened(), column, row)

  value = before.at(column, row)
  east = before.exact_from_east(column, row)
  below = before.exact_to_below(column, row)
  above = before.exact_to_below(column, row - 1)
  west = before.exact_from_east(column - 1, row)
  flows_stand(before, column, row)
  with_east = value.plus(before.from_east(column, row))
  minus_stands(with_east, value.widened() + east, before.to_below(column, row), below)
  kept = with_east.minus(before.to_below(column, row))
  exact_kept = value.widened() + east - below
  exact = after_pass(before.city, (x, y) => before.at(x, y).widened(), column, row)
  if row.floor_mod(2) == 1 {
    (upper, lower) = (before.exact_slant(column, row - 1), before.exact_slant(column, row))
    plus_stands(before.to_below(column, row - 1), above, before.slant(column, row - 1), upper)
    plus_stands(kept, exact_kept, before.from_above(column, row), above + upper)
    plus_stands(
      kept.plus(before.from_above(column, row)),
      exact_kept + above + upper,
      before.slant(column, row),
      lower,
    )
    minus_stands(
      before.sum(column, row),
      exact_kept + above + upper + lower,
      before.taken(column - 1, row),
      west,
    )
    prove exact == exact_kept + above + upper + lower - west
  } else {
    (upper, lower) = (before.exact_slant(column - 1, row - 1), before.exact_slant(column - 1, row))
    plus_stands(kept, exact_kept, before.from_above(column, row), above)
    plus_stands(before.from_east(column - 1, row), west, before.slant(column - 1, row), lower)
    plus_stands(
      before.from_east(column - 1, row).plus(before.slant(column - 1, row)),
      west + lower,
      before.slant(column - 1, row - 1),
      upper,
    )
    minus_stands(
      before.sum(column, row),
      exact_kept + above,
      before.taken(column - 1, row),
      west + lower + upper,
    )
    prove exact == exact_kept + above - west - lower - upper
  }

  unfold before.next(column, row)

  // A cell's new value fits, so it's the one that its wrapped value stands for.
  prove 0 <= exact < modulus<T>()
  stands_for_itself(before.next(column, row), exact)
}

// The same three flows, in exact numbers.
spec fn Before.exact_from_east<T: Width + Number>(self, column: Int, row: Int) -> Int {
  gain(@city.across.bit(column, row), @at(column + 1, row).widened(), @at(column, row).widened())
}

spec fn Before.exact_to_below<T: Width + Number>(self, column: Int, row: Int) -> Int {
  gain(@city.down.bit(column, row), @at(column, row).widened(), @at(column, row + 1).widened())
}

spec fn Before.exact_slant<T: Width + Number>(self, column: Int, row: Int) -> Int {
  (odd, even) = if row.floor_mod(2) == 1 { (row, row + 1) } else { (row + 1, row) }
  gain(@city.slanted.bit(column, row), @at(column + 1, even).widened(), @at(column, odd).widened())
}

// How many numbers there are of one width.
spec fn modulus<T: Width + Number>() -> Int { T.nearest(0xffff_ffff).widened() + 1 }

// A number is what an exact one wraps to.
spec fn stands_for<T: Width + Number>(number: T, exact: Int) -> Bool {
  opaque
  exact.floor_mod(modulus<T>()) == number.widened()
}

proof fn stands_for_itself<T: Width + Number>(number: T, exact: Int) {
  require 0 <= exact < modulus<T>()
  claim stands_for(number, exact) == (number.widened() == exact)
}

proof fn plus_stands<T: Width + Number>(a: T, exact_a: Int, b: T, exact_b: Int) {
  require stands_for(a, exact_a), stands_for(b, exact_b)
  claim stands_for(a.plus(b), exact_a + exact_b)
}

proof fn minus_stands<T: Width + Number>(a: T, exact_a: Int, b: T, exact_b: Int) {
  require stands_for(a, exact_a), stands_for(b, exact_b)
  claim stands_for(a.minus(b), exact_a - exact_b)
}

proof fn flows_stand<T: Width + Number>(before: Before<T>, column: Int, row: Int) {
  claim stands_for(before.from_east(column, row), before.exact_from_east(column, row))
  claim stands_for(before.to_below(column, row), before.exact_to_below(column, row))
  claim stands_for(before.slant(column, row), before.exact_slant(column, row))
}
