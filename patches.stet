// Short rides, worked out for all the cells around one at once, in vector code.
//
// A patch has a bit for each cell of a small square, with a row in each lane. One step of every
// possible ride is then a few shifts and masks.

import masks
import ./bitmap { Bitmap, has_lane }
import ./city { City }
import ./heatmap { Heatmap }
import ./hex { Cell, Lane, Stride }
import ./layer { Layer }

// A patch of 16 rows holds the rides of up to 7 steps from its middle, and one of 32 up to 15.
internal type Reach = Int where 0 <= it <= 7
internal type Radius = Int where 0 <= it <= 15

// The city's open boundaries in a patch. `is_even` is 1 in the even rows, and 0 in the others.
data Streets<n> { across: [u32; n], down: [u32; n], slanted: [u32; n], is_even: [u32; n] }

// Whether one of the spots is at most `steps` from a cell.
internal simd fn has_spot_within(city: City, spots: Bitmap, cell: Cell, steps: Radius) -> Bool {
  if steps <= 7 {
    finds_spot<16>(city, spots, cell, steps)
  } else {
    finds_spot<32>(city, spots, cell, steps)
  }
}

inline fn finds_spot<n>(city: City, spots: Bitmap, cell: Cell, steps: Radius) -> Bool {
  corner = corner_of(cell, steps)
  targets = cut_out<n>(spots, corner)

  // No ride is shorter than the straight line, which usually settles it.
  if not overlap(targets, hexagon<n>(cell.row, steps)) { return false }

  streets = streets_in<n>(city, corner)
  var reached = just_middle<n>(steps)
  for _ in 0..steps {
    if overlap(targets, reached) { return true }
    reached = streets.step(reached)
  }

  overlap(targets, reached)
}

// Lists the spots that are at most `steps` from a cell.
internal simd fn spots_within(city: City, spots: Bitmap, cell: Cell, steps: Radius) -> List<Cell> {
  corner = corner_of(cell, steps)
  targets = cut_out<32>(spots, corner)
  reached = streets_in<32>(city, corner).ride(just_middle<32>(steps), steps)
  var found = List<Cell>()
  var rows = u64(masks.bitmask_x32(row => (targets[row] & reached[row]) != 0))
  while rows != 0 {
    row = masks.first_set_bit(rows)
    var columns = u64(targets[row] & reached[row])
    while columns != 0 {
      found.push(Cell {
        column: corner.column + masks.first_set_bit(columns),
        row: corner.row + row,
      })

      columns = masks.clear_first_set_bit(columns)
    }

    rows = masks.clear_first_set_bit(rows)
  }

  found
}

// Demand less supply in the cells within reach of one, in ten-thousandths of an order.
internal simd fn shortfall_within(city: City, heatmap: Heatmap, cell: Cell, reach: Reach) -> Int {
  area = streets_in<16>(city, corner_of(cell, reach)).ride(just_middle<16>(reach), reach)
  shortfall_in(city, heatmap, area, cell, reach)
}

// The same, but without the cells that are within reach of one of the spots.
internal simd fn unserved_shortfall_within(
  city: City,
  heatmap: Heatmap,
  spots: Bitmap,
  cell: Cell,
  reach: Reach,
) -> Int {
  corner = corner_of(cell, 2 * reach)
  streets = streets_in<32>(city, corner)
  whole = streets.ride(just_middle<32>(2 * reach), reach)
  served = streets.ride(cut_out<32>(spots, corner), reach)
  var area = [u32(0); 16]
  for row in 0..16 {
    area[row] = (whole[row + reach] & ~served[row + reach]) >> reach
  }

  shortfall_in(city, heatmap, area, cell, reach)
}

inline fn shortfall_in(
  city: City,
  heatmap: Heatmap,
  area: [u32; 16],
  cell: Cell,
  reach: Reach,
) -> Int {
  corner = corner_of(cell, reach)
  end = min(cell.row + reach + 1, city.rows())
  var shortfall = 0, row = max(corner.row, 0)
  while row < end {
    band = heatmap.band_of(row)
    band_end = min(end, band.rows.end)
    part = area[row - corner.row..band_end - corner.row]
    first = Cell { column: corner.column, row }
    shortfall += total(band.demand, first, part) - total(band.supply, first, part)
    row = band_end
  }

  shortfall
}

// Adds up a layer's values in an area that's at most 16 cells wide.
inline fn total(layer: Layer, corner: Cell, area: [u32]) -> Int {
  start = layer.index(corner)
  if not layer.is_wide() {
    return total_by(layer.narrow[start..], layer.stride, area, value => u32(value))
  }

  values = layer.wide[start..]
  total_by(values, layer.stride, area, value => value & 0xffff)
    + 0x1_0000 * total_by(values, layer.stride, area, value => value >> 16)
}

// Adds up 16 bits of each value. There are at most 256 of them, so no sum wraps.
inline fn total_by<T: Plain>(values: [T], stride: Stride, area: [u32], bits: fn(T) -> u32) -> Int {
  var sums = [u32(0); 16]
  for row, word in area {
    cells = values[row * stride..row * stride + 16]
    columns = u16.wrap(word)
    for lane in 0..16 {
      value = bits(cells[lane])
      sums[lane] = if (columns >> lane) & 1 != 0 { sums[lane] +% value } else { sums[lane] }
    }
  }

  var sum = u32(0)
  for lane in 0..16 { sum = sum +% sums[lane] }
  sum
}

// The north-west corner of the patch for rides of this many steps from a cell.
inline fn corner_of(cell: Cell, steps: Radius) -> Cell {
  Cell { column: cell.column - steps, row: cell.row - steps }
}

inline fn just_middle<n>(steps: Radius) -> [u32; n] {
  var patch = [u32(0); n]
  for row in 0..n {
    patch[row] = if u32(row) == u32(steps) { u32(1) << steps } else { 0 }
  }

  patch
}

// The cells that are at most `steps` from the middle in a straight line.
inline fn hexagon<n>(middle_row: Int, steps: Radius) -> [u32; n] {
  shift = u32(middle_row & 1)
  diameter = u32.max_value() >> (31 - 2 * steps)
  var patch = [u32(0); n]
  for row in 0..n {
    away = max(u32(row), u32(steps)) - min(u32(row), u32(steps))
    cells = (diameter >> Int(away & 31)) <<% Int(((away + shift) >> 1) & 31)
    patch[row] = if away <= u32(steps) { cells } else { 0 }
  }

  patch
}

inline fn cut_out<n>(bitmap: Bitmap, corner: Cell) -> [u32; n] {
  start = bitmap.index(corner.column >> 5, corner.row)
  west = bitmap.words[start..start + n]
  east = bitmap.words[start + bitmap.height..start + bitmap.height + n]
  shift = corner.column & 31
  var patch = [u32(0); n]
  for row in 0..n {
    patch[row] = west[row] >> shift | (east[row] <<% 1) <<% (31 - shift)
  }

  patch
}

inline fn streets_in<n>(city: City, corner: Cell) -> Streets<n> {
  var is_even = [u32(0); n]
  for row in 0..n { is_even[row] = (u32(row) ^ u32.wrap(corner.row) ^ 1) & 1 }
  Streets {
    across: cut_out<n>(city.across, corner),
    down: cut_out<n>(city.down, corner),
    slanted: cut_out<n>(city.slanted, corner),
    is_even,
  }
}

inline fn Streets.ride(self, start: [u32; n], steps: Radius) -> [u32; n] {
  var reached = start
  for _ in 0..steps { reached = @step(reached) }
  reached
}

// Adds the cells that are one step further. Whatever leaves the patch is lost.
inline fn Streets.step(self, reached: [u32; n]) -> [u32; n] {
  var from_below = [u32(0); n], to_below = [u32(0); n], next = [u32(0); n]
  for row in 0..n {
    from_below[row] = if row == n - 1 { 0 } else { reached[row + 1] }
  }

  for row in 0..n {
    // A slanted boundary's bit is a column to the west of its cell in the even row.
    even = Int(@is_even[row] & 1)
    odd = Int((@is_even[row] ^ 1) & 1)
    here = reached[row]
    to_below[row] = (here & @down[row]) | ((here >> even) & @slanted[row]) <<% odd
    next[row] = here
      | (here & @across[row]) <<% 1
      | ((here >> 1) & @across[row])
      | (from_below[row] & @down[row])
      | ((from_below[row] >> odd) & @slanted[row]) <<% even
  }

  var from_above = [u32(0); n]
  for row in 0..n {
    from_above[row] = if row == 0 { 0 } else { to_below[row - 1] }
  }

  for row in 0..n { next[row] |= from_above[row] }
  next
}

inline fn overlap<n>(a: [u32; n], b: [u32; n]) -> Bool {
  if n == 16 { return masks.bitmask_x16(row => (a[row] & b[row]) != 0) != 0 }
  masks.bitmask_x16(row => ((a[row] & b[row]) | (a[row + n - 16] & b[row + n - 16])) != 0) != 0
}
