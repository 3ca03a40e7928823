// One pass of smoothing, in vector code.
//
// Each cell gives an eighth of its value, rounded down, to each neighbor across an open boundary,
// and keeps the rest. So what flows across a boundary is the difference of two eighths. Each flow
// is worked out once, added on one side and subtracted on the other, and rounding loses nothing.

import ./bitmap { Height, has_lane }
import ./city { City }
import ./hex { Lane, Rows, Tiles, lanes }
import ./width { Width }

// The number of rows that are smoothed together. A group begins with an odd row.
const group = 4

// The rows that `smooth_rows` uses in order to get some rows right. The last is its scratch space.
internal fn working_rows(rows: Rows) -> Rows {
  Rows { start: (rows.start - 2) | 1, end: rows.end + group + 1 }
}

// Smooths some rows in place. `values` begins with the row `top`, and has at least their working
// rows. The rows just above and below have to be right beforehand, and are spoiled.
internal simd fn smooth_rows<T: Width + Number>(
  city: City,
  rows: Rows,
  top: Int,
  edit values: [T],
) {
  stride = city.layout.stride()
  scratch = values.size - stride
  values[scratch..].fill(0)
  for row in working_rows(rows).start..rows.end by group {
    smooth_group(
      city.across.words_from(row),
      city.down.words_from(row),
      city.slanted.words_from(row),
      city.across.height,
      city.layout.tiles(),
      edit values[(row - top) * stride..scratch],
      edit values[scratch..],
    )
  }
}

// Smooths the first four rows of `values`, and reads the fifth. `inflow` is what the first row gets
// from the row above, and becomes what the fifth gets from the fourth.
//
// A flow may be negative, so the sums wrap. A cell's new value always fits, since it's at most the
// largest of the seven values around it with its low three bits set.
inline fn smooth_group<T: Width + Number>(
  across: [u32],
  down: [u32],
  slanted: [u32],
  height: Height,
  tiles: Tiles,
  edit values: [T],
  edit inflow: [T],
) {
  require values.size >= (group + 1) * lanes * tiles, inflow.size == lanes * tiles
  require across.size >= (tiles - 1) * height + group
  require down.size == across.size, slanted.size == across.size

  stride = lanes * tiles
  zero: T = 0
  var last_taken = [[zero; lanes]; group]
  for tile in 0..tiles {
    start = tile * lanes

    // The eighths of the tile's cells, and of the cells one column to their east.
    var own = [[zero; lanes]; group + 1], east = [[zero; lanes]; group]
    for row in 0..group + 1 {
      for lane in 0..lanes {
        own[row][lane] = values[row * stride + start + lane].eighth()
      }
    }

    for row in 0..group {
      for lane in 0..lanes {
        east[row][lane] = values[row * stride + start + lane + 1].eighth()
      }
    }

    var from_above = [zero; lanes], taken_by_above = [zero; lanes]
    for lane in 0..lanes { from_above[lane] = inflow[start + lane] }
    for row in 0..group {
      word = tile * height + row
      (across_word, down_word, slanted_word) = (across[word], down[word], slanted[word])

      // `taken` is what flows out of the cells one column to the east, which is subtracted last.
      var sum = [zero; lanes], taken = [zero; lanes]
      for lane in 0..lanes {
        from_east = flow(across_word, lane, east[row][lane], own[row][lane])
        to_below = flow(down_word, lane, own[row][lane], own[row + 1][lane])
        value =
          values[row * stride + start + lane].plus(from_east).minus(to_below).plus(from_above[lane])
        if row % 2 == 0 {
          from_slant = flow(slanted_word, lane, east[row + 1][lane], own[row][lane])
          (sum[lane], taken[lane]) = (value.plus(from_slant), from_east)
          (from_above[lane], taken_by_above[lane]) = (to_below, from_slant)
        } else {
          to_slant = flow(slanted_word, lane, east[row][lane], own[row + 1][lane])
          (sum[lane], taken[lane]) = (value, from_east.plus(to_slant).plus(taken_by_above[lane]))
          from_above[lane] = to_below.plus(to_slant)
        }
      }

      var lost = [zero; lanes]
      for lane in 0..lanes {
        lost[lane] = if lane == 0 { last_taken[row][lanes - 1] } else { taken[lane - 1] }
      }

      for lane in 0..lanes {
        values[row * stride + start + lane] = sum[lane].minus(lost[lane])
      }

      last_taken[row] = taken
    }

    for lane in 0..lanes { inflow[start + lane] = from_above[lane] }
  }
}

// What crosses a boundary from one cell to another, given their eighths.
inline fn flow<T: Width + Number>(open: u32, lane: Lane, from: T, to: T) -> T {
  if has_lane(open, lane) { from.minus(to) } else { 0 }
}
