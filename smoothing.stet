// One pass of smoothing, in vector code.
//
// Each cell gives an eighth of its value, rounded down, to each neighbor across an open boundary,
// and keeps the rest. So what flows across a boundary is the difference of two eighths. Each flow
// is worked out once, added on one side and subtracted on the other, and rounding loses nothing.

part proofs/smoothing

import ./bitmap { Height, has_lane, words_hold }
import ./city { City }
import ./hex { Lane, Rows, Tiles, lanes }
import ./spreading { after_pass, gain }
import ./width { Width }

// The number of rows that are smoothed together. A group begins with an odd row.
const group = 4

// The rows that `smooth_rows` uses in order to get some rows right. The last is its scratch space.
internal fn working_rows(rows: Rows) -> Rows {
  claim result.start == rows.start - 1 - rows.start.floor_mod(2)
    and result.end == rows.end + group + 1

  Rows { start: (rows.start - 2) | 1, end: rows.end + group + 1 }
}

// What claims mean by a cell's value in a list that begins with the row `top`.
internal spec fn value_at<T: Width + Number>(
  values: [T],
  stride: Int,
  top: Int,
  column: Int,
  row: Int,
) -> Int {
  if values.get((row - top) * stride + column) is some(value) { value.widened() } else { 0 }
}

// Smooths some rows in place. `values` begins with the row `top`, and has at least their working
// rows. The rows just above and below have to be right beforehand, and are spoiled.
internal simd fn smooth_rows<T: Width + Number>(
  city: City,
  rows: Rows,
  top: Int,
  edit values: [T],
) {
  spec width = city.layout.stride()
  proved require 0 <= rows.start <= rows.end <= city.layout.rows, top <= working_rows(rows).start
  proved require values.size >= (rows.end + group + 1 - top) * width
  claim every row in rows.start..rows.end {
    every column in 0..width {
      value_at(values, width, top, column, row)
        == after_pass(city, (x, y) => value_at(old values, width, top, x, y), column, row)
    }
  }

  spec before = Before { city, top, values }
  spec first = working_rows(rows).start
  stride = city.layout.stride()
  scratch = values.size - stride
  values[scratch..].fill(0)
  var row = working_rows(rows).start
  while row < rows.end {
    invariant row.floor_mod(2) == 1 and first <= row < rows.end + group

    // The rows that are still to come have their old values, and the scratch row has their inflow.
    invariant every index in (row - top) * stride..scratch { values[index] == before.values[index] }
    invariant row == first
      or every column in 0..stride { values[scratch + column] == before.from_above(column, row) }
    invariant before.is_done(values, first + 1, row)

    proof words_hold(city.across, city.layout, row)
    proof words_hold(city.down, city.layout, row)
    proof words_hold(city.slanted, city.layout, row)
    prove (row - top) * stride >= 0 and (row - top + group + 1) * stride <= scratch
    proof group_is_unchanged(before, values[(row - top) * stride..scratch], row)
    smooth_group(
      city.across.words_from(row),
      city.down.words_from(row),
      city.slanted.words_from(row),
      city.across.height,
      city.layout.tiles(),
      edit values[(row - top) * stride..scratch],
      edit values[scratch..],
      proof_only(before),
      proof_only(row),
    )

    row += group
  }

  proof rows_are_exact(before, values, rows)
}

// Smooths the first four rows of `values`, and reads the fifth. `inflow` is what the first row gets
// from the row above, and becomes what the fifth gets from the fourth.
//
// For the proof, `before` is the whole layer as it was, and `first` is the first row's number.
//
// A flow may be negative, so the sums wrap. A cell's new value always fits, since it's at most the
// largest of the seven values around it with its low three bits set.
inline fn smooth_group<T: Width + Number>(
  across: [u32],
  down: [u32],
  slanted: [u32],
  height: Height,
  tiles: Tiles,
  edit values: [T],
  edit inflow: [T],
  before: ProofOnly<Before<T>>,
  first: ProofOnly<Int>,
) {
  require values.size >= (group + 1) * lanes * tiles, inflow.size == lanes * tiles
  require across.size >= (tiles - 1) * height + group
  require down.size == across.size, slanted.size == across.size
  proved require first.floor_mod(2) == 1, tiles == before.city.layout.tiles()
  proved require before.city.across.has_words(across, height, tiles, first, group)
  proved require before.city.down.has_words(down, height, tiles, first, group)
  proved require before.city.slanted.has_words(slanted, height, tiles, first, group)
  proved require every row in 0..group + 1 {
    every column in 0..lanes * tiles {
      values[row * lanes * tiles + column] == before.at(column, first + row)
    }
  }

  claim every row in 0..group {
    every column in 0..lanes * tiles {
      if row > 0 or (old inflow)[column] == before.from_above(column, first) {
        values[row * lanes * tiles + column] == before.next(column, first + row)
      }
    }
  }

  claim every index in group * lanes * tiles..values.size { values[index] == (old values)[index] }
  claim every column in 0..lanes * tiles {
    inflow[column] == before.from_above(column, first + group)
  }

  stride = lanes * tiles
  zero: T = 0
  var last_taken = [[zero; lanes]; group]
  proof nothing_leaves_the_rim(before, first)
  for tile in 0..tiles {
    invariant every index in group * stride..values.size { values[index] == (old values)[index] }
    invariant every row in 0..group {
      before.is_row_done(values, old inflow, first, row, tile * lanes)
    }

    invariant every row in 0..group {
      last_taken[row][lanes - 1] == before.taken(tile * lanes - 1, first + row)
    }

    invariant every column in 0..stride {
      inflow[column]
        == if column < tile * lanes {
          before.from_above(column, first + group)
        } else {
          (old inflow)[column]
        }
    }

    start = tile * lanes

    // The eighths of the tile's cells, and of the cells one column to their east.
    var own = [[zero; lanes]; group + 1], east = [[zero; lanes]; group]
    for row in 0..group + 1 {
      for lane in 0..lanes {
        own[row][lane] = values[row * stride + start + lane].eighth()
      }
    }

    for row in 0..group {
      for lane in 0..lanes {
        east[row][lane] = values[row * stride + start + lane + 1].eighth()
      }
    }

    prove every row in 0..group + 1 {
      every lane in 0..lanes {
        own[row][lane] == before.at(start + lane, first + row).eighth()
      }
    }

    proof unread_cells(before, values, old inflow, first, start)
    prove every row in 0..group {
      every lane in 0..lanes {
        east[row][lane] == values[row * stride + start + lane + 1].eighth()
      }
    }

    prove every row in 0..group {
      every lane in 0..lanes {
        start + lane + 1 == stride
          or east[row][lane] == before.at(start + lane + 1, first + row).eighth()
      }
    }

    var from_above = [zero; lanes], taken_by_above = [zero; lanes]
    for lane in 0..lanes { from_above[lane] = inflow[start + lane] }
    for row in 0..group {
      invariant every index in group * stride..values.size { values[index] == (old values)[index] }
      invariant every other in 0..group {
        before.is_row_done(
          values,
          old inflow,
          first,
          other,
          if other < row { start + lanes } else { start },
        )
      }

      invariant every other in 0..group {
        last_taken[other][lanes - 1]
          == before.taken(if other < row { start + lanes - 1 } else { start - 1 }, first + other)
      }

      invariant every lane in 0..lanes {
        from_above[lane]
          == if row == 0 {
            (old inflow)[start + lane]
          } else {
            before.from_above(start + lane, first + row)
          }
      }

      invariant row % 2 == 0 or every lane in 0..lanes {
        taken_by_above[lane] == before.slant(start + lane, first + row - 1)
      }

      word = tile * height + row
      (across_word, down_word, slanted_word) = (across[word], down[word], slanted[word])

      prove every lane in 0..lanes {
        has_bit(across_word, lane) == before.city.across.bit(start + lane, first + row)
          and has_bit(down_word, lane) == before.city.down.bit(start + lane, first + row)
          and has_bit(slanted_word, lane) == before.city.slanted.bit(start + lane, first + row)
      }

      prove (first + row).floor_mod(2) == 1 - row % 2

      // `taken` is what flows out of the cells one column to the east, which is subtracted last.
      var sum = [zero; lanes], taken = [zero; lanes]
      for lane in 0..lanes {
        invariant every k in 0..lane {
          if row > 0 or (old inflow)[start + k] == before.from_above(start + k, first) {
            sum[k] == before.sum(start + k, first + row)
          }
        }

        invariant every k in 0..lane { taken[k] == before.taken(start + k, first + row) }
        invariant every k in 0..lane {
          from_above[k] == before.from_above(start + k, first + row + 1)
        }

        invariant every k in lane..lanes {
          from_above[k]
            == if row == 0 {
              (old inflow)[start + k]
            } else {
              before.from_above(start + k, first + row)
            }
        }

        proof flows_at(before, start + lane, first + row)
        from_east = flow(across_word, lane, east[row][lane], own[row][lane])
        to_below = flow(down_word, lane, own[row][lane], own[row + 1][lane])
        value =
          values[row * stride + start + lane].plus(from_east).minus(to_below).plus(from_above[lane])
        if row % 2 == 0 {
          from_slant = flow(slanted_word, lane, east[row + 1][lane], own[row][lane])
          (sum[lane], taken[lane]) = (value.plus(from_slant), from_east)
          (from_above[lane], taken_by_above[lane]) = (to_below, from_slant)
        } else {
          to_slant = flow(slanted_word, lane, east[row][lane], own[row + 1][lane])
          (sum[lane], taken[lane]) = (value, from_east.plus(to_slant).plus(taken_by_above[lane]))
          from_above[lane] = to_below.plus(to_slant)
        }
      }

      var lost = [zero; lanes]
      for lane in 0..lanes {
        lost[lane] = if lane == 0 { last_taken[row][lanes - 1] } else { taken[lane - 1] }
      }

      prove every lane in 0..lanes { lost[lane] == before.taken(start + lane - 1, first + row) }
      spec earlier = values
      for lane in 0..lanes {
        invariant every index in 0..values.size {
          k = index - row * stride - start
          values[index] == if 0 <= k < lane { sum[k].minus(lost[k]) } else { earlier[index] }
        }

        values[row * stride + start + lane] = sum[lane].minus(lost[lane])
      }

      proof tile_is_done(before, earlier, values, old inflow, first, row, start)

      last_taken[row] = taken
    }

    for lane in 0..lanes { inflow[start + lane] = from_above[lane] }
  }
}

// What crosses a boundary from one cell to another, given their eighths.
inline fn flow<T: Width + Number>(open: u32, lane: Lane, from: T, to: T) -> T {
  if has_lane(open, lane) { from.minus(to) } else { 0 }
}
