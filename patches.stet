// Short rides, worked out for all the cells around one at once, in vector code.
//
// A patch has a bit for each cell of a small square, with a row in each lane. One step of every
// possible ride is then a few shifts and masks.

part proofs/patches, proofs/patch_sums

import masks
import ./bitmap { Bitmap, has_lane }
import ./city { City, are_within, one_step_further, ride_is_short, six_neighbors }
import ./heatmap { Band, Heatmap, is_in_share }
import ./hex { Cell, Lane, Stride }
import ./layer { Layer, Spill, spilled_at }
import ./settings { Separation }
import ./spreading { along, inside }

// A patch of 16 rows holds the rides of up to 7 steps from its middle, and one of 32 up to 15.
const small_radius = 7
const large_radius = 15

internal type Reach = Int where 0 <= it <= small_radius
internal type Radius = Int where 0 <= it <= large_radius
type Inset = Int where 0 <= it <= 8

// The city's open boundaries in a patch. `is_even` is 1 in the even rows, and 0 in the others.
type Streets<n> {
  across: [u32; n],
  down: [u32; n],
  slanted: [u32; n],
  is_even: [u32; n],
  city: ProofOnly<City>,
  corner: ProofOnly<Cell>,
}
  claim is_cut_from(@city.across, @corner, @across)
  claim is_cut_from(@city.down, @corner, @down)
  claim is_cut_from(@city.slanted, @corner, @slanted)
  claim every row in 0..n {
    has_bit(@is_even[row], 0) == ((@corner.row + row).floor_mod(2) == 0)
  }

// Whether a patch holds all the rides that are shorter than a separation. A spot's area reaches
// half as far, and so then fits in a small patch.
internal fn fits_in_patch(separation: Separation) -> Bool { separation - 1 <= large_radius }

// The number of rows in the patch for rides of this many steps.
internal fn patch_height(steps: Radius) -> Size {
  if steps <= small_radius { 16 } else { 32 }
}

// Appends the patch of the cells that are at most `steps` from one, and returns demand less supply
// in those that are at most half as far. That's in ten-thousandths of an order.
internal simd fn survey(
  city: City,
  heatmap: Heatmap,
  cell: Cell,
  steps: Radius,
  edit patches: List<u32>,
) -> Int {
  proved require city.has(cell), heatmap.fits(city)
  claim result == heatmap.shortfall_around(city, cell, steps / 2, [])
  claim patches.size == old patches.size + patch_height(steps)
    and (old patches).is_prefix_of(patches)
  claim is_ride_patch(city, patches[old patches.size..], cell, steps)

  area = if steps <= small_radius {
    ride_on<16>(city, cell, steps, edit patches)
  } else {
    ride_on<32>(city, cell, steps, edit patches)
  }

  shortfall_in(city, heatmap, area, cell, steps / 2, proof_only([]))
}

// Appends the patch for the whole ride, and returns the smaller one for its first half.
inline fn ride_on<n>(city: City, cell: Cell, steps: Radius, edit patches: List<u32>) -> [u32; 16] {
  proved require city.has(cell), n == patch_height(steps)
  claim is_area_patch(
    city,
    result,
    cell,
    steps / 2,
    other => is_in_share(city, cell, steps / 2, [], other),
  )
  claim patches.size == old patches.size + n and (old patches).is_prefix_of(patches)
  claim is_ride_patch(city, patches[old patches.size..], cell, steps)

  corner = corner_of(cell, steps)
  streets = streets_in<n>(city, corner)
  middle = just_middle<n>(steps)
  halfway = streets.ride(middle, steps / 2)
  proof whole_ride(city, corner, middle, halfway, cell, 0, steps / 2)
  rest = steps - steps / 2
  whole = streets.ride(halfway, rest)
  proof whole_ride(city, corner, halfway, whole, cell, steps / 2, rest)
  patches.extend(whole)
  proof ride_fits(city, cell, steps / 2)
  inner(halfway, rest)
}

// The patch of the cells that are at most `steps` from one.
internal simd fn ride_within(city: City, cell: Cell, steps: Radius) -> [u32; 32] {
  proved require city.has(cell)
  claim is_ride_patch(city, result, cell, steps)

  corner = corner_of(cell, steps)
  middle = just_middle<32>(steps)
  patch = streets_in<32>(city, corner).ride(middle, steps)
  proof whole_ride(city, corner, middle, patch, cell, 0, steps)
  patch
}

// Sets the bits of a patch for rides of this many steps from a cell.
internal simd fn paint(
  edit bitmap: Bitmap,
  cell: Cell,
  steps: Radius,
  patch: [u32],
  city: ProofOnly<City>,
) {
  proved require city.has(cell), bitmap.fits(city.layout), is_ride_patch(city, patch, cell, steps)
  claim bitmap.fits(city.layout)
  claim every other: Cell {
    bitmap.bit(other.column, other.row)
      == ((old bitmap).bit(other.column, other.row) or city.is_within(cell, steps, other))
  }

  proof ride_fits(city, cell, steps)
  corner = corner_of(cell, steps)
  bitmap.add_rows(corner, patch[..16])
  if steps > small_radius {
    bitmap.add_rows(Cell { ..corner, row: corner.row + 16 }, patch[16..32])
  }
}

// Lists the spots that are at most `steps` from a cell.
internal simd fn spots_within(city: City, spots: Bitmap, cell: Cell, steps: Radius) -> List<Cell> {
  proved require city.has(cell), spots.fits(city.layout)
  claim every other: Cell {
    result.has(other) == (spots.bit(other.column, other.row) and city.is_within(cell, steps, other))
  }

  corner = corner_of(cell, steps)
  targets = cut_out<32>(spots, corner)
  reached = ride_within(city, cell, steps)
  var found = List<Cell>()
  var rows = u64(masks.bitmask_x32(row => (targets[row] & reached[row]) != 0))
  spec var next_row = 0
  while rows != 0 {
    invariant 0 <= next_row <= 32 and has_listed(found, targets, reached, corner, next_row, 0)
    invariant every k in 0..64 {
      has_bit(rows, k) == (next_row <= k < 32 and (targets[k] & reached[k]) != 0)
    }

    row = masks.first_set_bit(rows)
    var columns = u64(targets[row] & reached[row])
    spec var next_lane = 0
    while columns != 0 {
      invariant 0 <= next_lane <= 32 and has_listed(found, targets, reached, corner, row, next_lane)
      invariant every k in 0..64 {
        has_bit(columns, k)
          == (next_lane <= k and has_bit(targets[row], k) and has_bit(reached[row], k))
      }

      found.push(Cell {
        column: corner.column + masks.first_set_bit(columns),
        row: corner.row + row,
      })

      spec next_lane = masks.first_set_bit(columns) + 1
      columns = masks.clear_first_set_bit(columns)
    }

    spec next_row = row + 1
    rows = masks.clear_first_set_bit(rows)
  }

  prove has_listed(found, targets, reached, corner, 32, 0)
  found
}

// Demand less supply in the cells that are within reach of one, but not of any of the spots.
internal simd fn unserved_shortfall_within(
  city: City,
  heatmap: Heatmap,
  spots: Bitmap,
  cell: Cell,
  reach: Reach,
  cells: ProofOnly<List<Cell>>,
) -> Int {
  proved require city.has(cell), heatmap.fits(city), spots.fits(city.layout)
  proved require every other: Cell { spots.bit(other.column, other.row) == cells.has(other) }
  claim result == heatmap.shortfall_around(city, cell, reach, cells)

  corner = corner_of(cell, 2 * reach)
  streets = streets_in<32>(city, corner)
  (middle, sources) = (just_middle<32>(2 * reach), cut_out<32>(spots, corner))
  whole = streets.ride(middle, reach)
  proof whole_ride(city, corner, middle, whole, cell, 0, reach)
  proof ride_fits(city, cell, reach)
  served = streets.ride(sources, reach)
  prove every other: Cell {
    if is_in_patch(corner, 32, other) { shows(sources, corner, other) == cells.has(other) }
  }

  prove every other: Cell {
    if are_within(cell, reach, other) {
      shows(served, corner, other) == city.is_near_any(cells, reach, other)
    }
  } by {
    ride_from_many(city, corner, sources, cells, reach, other)
  }

  var unserved = [u32(0); 32]
  for row in 0..32 { unserved[row] = whole[row] & ~served[row] }
  prove every other: Cell {
    shows(unserved, corner, other)
      == (shows(whole, corner, other) and not shows(served, corner, other))
  }

  shortfall_in(city, heatmap, inner(unserved, reach), cell, reach, cells)
}

// Moves a patch's corner in by some rows and columns.
inline fn inner<n>(patch: [u32; n], inset: Inset) -> [u32; 16] {
  proved require n >= 16
  claim every row in 0..16 {
    every lane in 0..32 {
      has_bit(result[row], lane) == marks(patch, row + inset, lane + inset)
    }
  }

  var padded = [u32(0); n + 8], moved = [u32(0); 16]
  for row in 0..n { padded[row] = patch[row] >> inset }
  for row in 0..16 { moved[row] = padded[row + inset] }
  moved
}

inline fn shortfall_in(
  city: City,
  heatmap: Heatmap,
  area: [u32; 16],
  cell: Cell,
  reach: Reach,
  spots: ProofOnly<List<Cell>>,
) -> Int {
  proved require city.has(cell), heatmap.fits(city)
  proved require is_area_patch(
    city,
    area,
    cell,
    reach,
    other => is_in_share(city, cell, reach, spots, other),
  )
  claim result == heatmap.shortfall_around(city, cell, reach, spots)

  corner = corner_of(cell, reach)
  end = min(cell.row + reach + 1, city.rows())
  var shortfall = 0, row = max(corner.row, 0)
  proof empty_rows(city, heatmap, other => is_in_share(city, cell, reach, spots, other), 0, row)
  while row < end {
    invariant max(corner.row, 0) <= row <= end
    invariant shortfall
      == shortfall_before(city, heatmap, other => is_in_share(city, cell, reach, spots, other), row)

    band = heatmap.band_of(row)
    band_end = min(end, band.rows.end)
    part = area[row - corner.row..band_end - corner.row]
    first = Cell { column: corner.column, row }
    proof part_adds_up(
      city,
      heatmap,
      band,
      other => is_in_share(city, cell, reach, spots, other),
      first,
      part,
    )
    shortfall += total(band.demand, first, part) - total(band.supply, first, part)
    row = band_end
  }

  proof empty_rows(
    city,
    heatmap,
    other => is_in_share(city, cell, reach, spots, other),
    end,
    city.layout.rows,
  )
  proof unfold heatmap.shortfall_around(city, cell, reach, spots)
  shortfall
}

// Adds up a layer's values in an area that's at most 16 cells wide.
inline fn total(layer: Layer, corner: Cell, area: [u32]) -> Int {
  claim result == layer_sum(layer, corner, area)

  start = layer.index(corner)
  if not layer.is_wide() {
    narrow = layer.narrow[start..]
    proof narrow_parts(layer, corner, area, narrow)
    return total_by(narrow, layer.stride, area, all_bits) + spilled(layer, start, area)
  }

  values = layer.wide[start..]
  proof wide_parts(layer, corner, area, values)
  total_by(values, layer.stride, area, low_bits)
    + 0x1_0000 * total_by(values, layer.stride, area, high_bits)
}

inline fn all_bits(value: u16) -> u32 { value }

inline fn low_bits(value: u32) -> u32 { value & 0xffff }

inline fn high_bits(value: u32) -> u32 { value >> 16 }

inline fn spilled(layer: Layer, start: Int, area: [u32]) -> Int {
  claim result == spilled_in(area, layer.stride, start, layer.spills)

  var sum = 0
  for number, spill in layer.spills {
    invariant sum == spilled_in(area, layer.stride, start, layer.spills[..number])

    proof one_more_spill(
      area,
      layer.stride,
      start,
      layer.spills[..number],
      spill,
      layer.spills[..number + 1],
    )
    offset = spill.index - start
    if not (0 <= offset < area.size * layer.stride) { continue }
    column = offset % layer.stride
    if column < 16 and has_lane(area[offset / layer.stride], column) { sum += spill.units }
  }

  sum
}

// Adds up 16 bits of each value. There are at most 256 of them, so no sum wraps.
inline fn total_by<T: Plain>(values: [T], stride: Stride, area: [u32], bits: fn(T) -> u32) -> Int {
  require area.size <= 16, values.size >= (area.size - 1) * stride + 16
  proved require every value in values { bits(value) <= 0xffff }
  claim result == area_sum(area, (lane, row) => bits_at(values, stride, bits, lane, row))

  var sums = [u32(0); 16]
  for row, word in area {
    invariant sums.sum()
      == area_sum(area[..row], (lane, y) => bits_at(values, stride, bits, lane, y))

    columns = u16.wrap(word)
    spec earlier = sums
    for lane in 0..16 {
      invariant every k in 0..16 {
        sums[k] <= if k < lane { (row + 1) * 0xffff } else { row * 0xffff }
      }

      invariant sums.sum()
        == earlier.sum() + lane_sum(word, lane, k => bits_at(values, stride, bits, k, row))

      value = bits(values[row * stride + lane])
      sums[lane] = if (columns >> lane) & 1 != 0 { sums[lane] +% value } else { sums[lane] }
    }
  }

  var sum = u32(0)
  for lane in 0..16 {
    invariant sum == sums[..lane].sum() and sum <= lane * 16 * 0xffff

    sum = sum +% sums[lane]
  }

  sum
}

// The north-west corner of the patch for rides of this many steps from a cell.
inline fn corner_of(cell: Cell, steps: Radius) -> Cell {
  Cell { column: cell.column - steps, row: cell.row - steps }
}

inline fn just_middle<n>(steps: Radius) -> [u32; n] {
  proved require steps < n
  claim every row in 0..n {
    every lane in 0..32 {
      has_bit(result[row], lane) == (row == steps and lane == steps)
    }
  }

  var patch = [u32(0); n]
  for row in 0..n {
    patch[row] = if u32(row) == u32(steps) { u32(1) << steps } else { 0 }
  }

  patch
}

inline fn cut_out<n>(bitmap: Bitmap, corner: Cell) -> [u32; n] {
  proved require bitmap.has_row(corner.row), bitmap.has_row(corner.row + n - 1)
  claim is_cut_from(bitmap, corner, result)

  start = bitmap.index(corner.column >> 5, corner.row)
  west = bitmap.words[start..start + n]
  east = bitmap.words[start + bitmap.height..start + bitmap.height + n]
  shift = corner.column & 31
  var patch = [u32(0); n]
  for row in 0..n {
    patch[row] = west[row] >> shift | (east[row] <<% 1) <<% (31 - shift)
    prove bitmap.has_run(west[row], corner.column - shift, corner.row + row)
    prove bitmap.has_run(east[row], corner.column - shift + 32, corner.row + row)
  }

  patch
}

inline fn streets_in<n>(city: City, corner: Cell) -> Streets<n> {
  proved require -large_radius <= corner.row < city.layout.rows, n <= 32
  claim result.city == city and result.corner == corner

  var is_even = [u32(0); n]
  for row in 0..n { is_even[row] = (u32(row) ^ u32.wrap(corner.row) ^ 1) & 1 }
  Streets {
    across: cut_out<n>(city.across, corner),
    down: cut_out<n>(city.down, corner),
    slanted: cut_out<n>(city.slanted, corner),
    is_even,
    city: proof_only(city),
    corner: proof_only(corner),
  }
}

inline fn Streets.ride(self, start: [u32; n], steps: Radius) -> [u32; n] {
  claim every cell: Cell {
    shows(result, @corner, cell) == gets_to(@city, @corner, start, steps, cell)
  }

  var reached = start
  for done in 0..steps {
    // The bits are the cells that a ride gets to without leaving the patch.
    invariant every cell: Cell {
      shows(reached, @corner, cell) == gets_to(@city, @corner, start, done, cell)
    }

    spec earlier = reached
    reached = @step(reached)
    proof one_more_step(self, start, done, earlier, reached)
  }

  reached
}

// Adds the cells that are one step further. Whatever leaves the patch is lost.
inline fn Streets.step(self, reached: [u32; n]) -> [u32; n] {
  claim every row in 0..n {
    every lane in 0..32 { marks(result, row, lane) == @leads_to(reached, row, lane) }
  }

  var from_below = [u32(0); n], to_below = [u32(0); n], next = [u32(0); n]
  for row in 0..n {
    from_below[row] = if row == n - 1 { 0 } else { reached[row + 1] }
  }

  for row in 0..n {
    invariant every done in 0..row { @is_stepped(reached, to_below[done], next[done], done) }

    // A slanted boundary's bit is a column to the west of its cell in the even row.
    even = Int(@is_even[row] & 1)
    odd = Int((@is_even[row] ^ 1) & 1)
    here = reached[row]
    to_below[row] = (here & @down[row]) | ((here >> even) & @slanted[row]) <<% odd
    next[row] = here
      | (here & @across[row]) <<% 1
      | ((here >> 1) & @across[row])
      | (from_below[row] & @down[row])
      | ((from_below[row] >> odd) & @slanted[row]) <<% even
    proof row_is_stepped(self, reached, from_below[row], to_below[row], next[row], row)
  }

  var from_above = [u32(0); n]
  for row in 0..n {
    from_above[row] = if row == 0 { 0 } else { to_below[row - 1] }
  }

  spec level = next
  for row in 0..n { next[row] |= from_above[row] }

  proof rows_are_stepped(self, reached, to_below, level, next)
  next
}

// Whether a cell's bit is set in a patch.
spec fn shows(patch: [u32], corner: Cell, cell: Cell) -> Bool {
  marks(patch, cell.row - corner.row, cell.column - corner.column)
}

// A patch has just the cells that are within a ride of its middle.
internal spec fn is_ride_patch(city: City, patch: [u32], from: Cell, steps: Int) -> Bool {
  opaque
  every cell: Cell {
    marks(patch, cell.row - from.row + steps, cell.column - from.column + steps)
      == city.is_within(from, steps, cell)
  }
}
