// Why the sums over a patch's lanes are sums over its cells.

part of patches

// Adds up a term for each bit in an area's first 16 lanes.
spec fn area_sum(area: [u32], term: fn(Int, Int) -> Int) -> Int {
  range_list(0, area.size).sum(row => lane_sum(area.get(row) else 0, 16, lane => term(lane, row)))
}

spec fn lane_sum(word: u32, lanes: Int, term: fn(Int) -> Int) -> Int {
  range_list(0, lanes).sum(lane => if has_bit(word, lane) { term(lane) } else { 0 })
}

// A sum of terms that each have two parts is the sum of one part and the sum of the other.
proof fn areas_add_up(
  area: [u32],
  whole: fn(Int, Int) -> Int,
  low: fn(Int, Int) -> Int,
  factor: Int,
  high: fn(Int, Int) -> Int,
) {
  require every row in 0..area.size {
    every lane in 0..16 {
      if has_bit(area[row], lane) {
        whole(lane, row) == low(lane, row) + factor * high(lane, row)
      }
    }
  }

  decreases area.size
  claim area_sum(area, whole) == area_sum(area, low) + factor * area_sum(area, high)

  if area.last() is some(word) {
    row = area.size - 1
    areas_add_up(area[..row], whole, low, factor, high)
    lanes_add_up(
      word,
      16,
      lane => whole(lane, row),
      lane => low(lane, row),
      factor,
      lane => high(lane, row),
    )
    last_row(area, whole)
    last_row(area, low)
    last_row(area, high)
  }
}

proof fn last_row(area: [u32], term: fn(Int, Int) -> Int) {
  require area.size > 0

  spec last = area.size - 1
  claim area_sum(area, term)
    == area_sum(area[..last], term) + lane_sum(area[last], 16, lane => term(lane, last))

  earlier = area[..last]
  sum_same(
    range_list(0, last),
    row => lane_sum(area.get(row) else 0, 16, lane => term(lane, row)),
    row => lane_sum(earlier.get(row) else 0, 16, lane => term(lane, row)),
  )
}

proof fn lanes_add_up(
  word: u32,
  lanes: Size,
  whole: fn(Int) -> Int,
  low: fn(Int) -> Int,
  factor: Int,
  high: fn(Int) -> Int,
) {
  require every lane in 0..lanes {
    if has_bit(word, lane) { whole(lane) == low(lane) + factor * high(lane) }
  }

  decreases lanes
  claim lane_sum(word, lanes, whole)
    == lane_sum(word, lanes, low) + factor * lane_sum(word, lanes, high)

  if lanes > 0 { lanes_add_up(word, lanes - 1, whole, low, factor, high) }
}

// The sum of a term that's 0 everywhere but at one offset.
proof fn just_one(area: [u32], stride: Stride, offset: Int, units: Int) {
  decreases area.size
  claim area_sum(area, (lane, row) => if row * stride + lane == offset { units } else { 0 })
    == if is_in_area(area, stride, offset) { units } else { 0 }

  if area.last() is some(word) {
    row = area.size - 1
    just_one(area[..row], stride, offset, units)
    last_row(area, (lane, y) => if y * stride + lane == offset { units } else { 0 })
    just_one_lane(word, 16, row * stride, offset, units)
    prove (row * stride <= offset < (row + 1) * stride) == (offset >= 0 and offset / stride == row)
  }
}

proof fn just_one_lane(word: u32, lanes: Size, start: Int, offset: Int, units: Int) {
  decreases lanes
  claim lane_sum(word, lanes, lane => if start + lane == offset { units } else { 0 })
    == if offset - start < lanes and has_bit(word, offset - start) { units } else { 0 }

  if lanes > 0 { just_one_lane(word, lanes - 1, start, offset, units) }
}

spec fn is_in_area(area: [u32], stride: Stride, offset: Int) -> Bool {
  0 <= offset < area.size * stride
    and offset % stride < 16
    and marks(area, offset / stride, offset % stride)
}

proof fn one_more_spill(
  area: [u32],
  stride: Stride,
  start: Int,
  earlier: [Spill],
  spill: Spill,
  later: [Spill],
) {
  require later == earlier + [spill]
  claim spilled_in(area, stride, start, later)
    == spilled_in(area, stride, start, earlier)
      + if is_in_area(area, stride, spill.index - start) { spill.units } else { 0 }

  offset = spill.index - start
  units = Int(spill.units)
  just_one(area, stride, offset, units)
  areas_add_up(
    area,
    (lane, row) => spilled_at(later, start + row * stride + lane),
    (lane, row) => spilled_at(earlier, start + row * stride + lane),
    1,
    (lane, row) => if row * stride + lane == offset { units } else { 0 },
  )
}

spec fn spilled_in(area: [u32], stride: Stride, start: Int, spills: [Spill]) -> Int {
  area_sum(area, (lane, row) => spilled_at(spills, start + row * stride + lane))
}

// The bits of the value at a lane of a row.
spec fn bits_at<T: Plain>(
  values: [T],
  stride: Stride,
  bits: fn(T) -> u32,
  lane: Int,
  row: Int,
) -> Int {
  if values.get(row * stride + lane) is some(value) { bits(value) } else { 0 }
}

spec fn layer_sum(layer: Layer, corner: Cell, area: [u32]) -> Int {
  area_sum(area, (lane, row) => layer.value(corner.column + lane, corner.row + row))
}

proof fn narrow_parts(layer: Layer, corner: Cell, area: [u32], values: [u16]) {
  spec stride = layer.stride
  spec start = (corner.row - layer.top) * stride + corner.column

  require layer.wide.is_empty(), 0 <= start <= layer.narrow.size, values == layer.narrow[start..]

  claim layer_sum(layer, corner, area)
    == area_sum(area, (lane, row) => bits_at(values, stride, all_bits, lane, row))
      + spilled_in(area, stride, start, layer.spills)

  areas_add_up(
    area,
    (lane, row) => layer.value(corner.column + lane, corner.row + row),
    (lane, row) => bits_at(values, stride, all_bits, lane, row),
    1,
    (lane, row) => spilled_at(layer.spills, start + row * stride + lane),
  )
}

proof fn wide_parts(layer: Layer, corner: Cell, area: [u32], values: [u32]) {
  spec stride = layer.stride
  spec start = (corner.row - layer.top) * stride + corner.column

  require not layer.wide.is_empty(), 0 <= start <= layer.wide.size, values == layer.wide[start..]

  claim layer_sum(layer, corner, area)
    == area_sum(area, (lane, row) => bits_at(values, stride, low_bits, lane, row))
      + 0x1_0000 * area_sum(area, (lane, row) => bits_at(values, stride, high_bits, lane, row))

  areas_add_up(
    area,
    (lane, row) => layer.value(corner.column + lane, corner.row + row),
    (lane, row) => bits_at(values, stride, low_bits, lane, row),
    0x1_0000,
    (lane, row) => bits_at(values, stride, high_bits, lane, row),
  )
}

// An area has a bit for just the cells of a region, which is on the grid and within its lanes.
spec fn is_area_patch(
  city: City,
  area: [u32],
  cell: Cell,
  reach: Int,
  is_inside: fn(Cell) -> Bool,
) -> Bool {
  every other: Cell {
    marks(area, other.row - cell.row + reach, other.column - cell.column + reach)
        == is_inside(other)
      and (not is_inside(other) or (city.has(other) and are_within(cell, reach, other)))
  }
}

// A row's sum over a window is its sum over the grid, if the terms are 0 outside either.
proof fn same_window(term: fn(Int) -> Int, columns: Size, first: Int, lanes: Size) {
  require every column in 0..columns { first <= column < first + lanes or term(column) == 0 }
  require every column in first..first + lanes { 0 <= column < columns or term(column) == 0 }
  claim range_list(0, lanes).sum(lane => term(first + lane)) == range_list(0, columns).sum(term)

  window_so_far(term, columns, first, lanes, lanes)
  zero_between(term, min(max(first + lanes, 0), columns), columns)
}

proof fn window_so_far(term: fn(Int) -> Int, columns: Size, first: Int, lanes: Size, done: Size) {
  require done <= lanes
  require every column in 0..columns { first <= column < first + lanes or term(column) == 0 }
  require every column in first..first + lanes { 0 <= column < columns or term(column) == 0 }
  decreases done
  claim range_list(0, done).sum(lane => term(first + lane))
    == range_list(0, min(max(first + done, 0), columns)).sum(term)

  if done > 0 { window_so_far(term, columns, first, lanes, done - 1) }
}

proof fn zero_between(term: fn(Int) -> Int, start: Int, end: Int) {
  require 0 <= start <= end, every index in start..end { term(index) == 0 }
  decreases end
  claim range_list(0, end).sum(term) == range_list(0, start).sum(term)

  if end > start { zero_between(term, start, end - 1) }
}

// The shortfall in one row of a region, and in the rows before one.
spec fn row_shortfall(city: City, heatmap: Heatmap, is_inside: fn(Cell) -> Bool, row: Int) -> Int {
  along(
    (x, y) => inside(is_inside, (column, r) => heatmap.shortfall_at(column, r), x, y),
    city.layout.columns,
    row,
  )
}

spec fn shortfall_before(
  city: City,
  heatmap: Heatmap,
  is_inside: fn(Cell) -> Bool,
  end: Int,
) -> Int {
  range_list(0, end).sum(row => row_shortfall(city, heatmap, is_inside, row))
}

proof fn empty_rows(
  city: City,
  heatmap: Heatmap,
  is_inside: fn(Cell) -> Bool,
  start: Int,
  end: Int,
) {
  require 0 <= start <= end <= city.layout.rows,
    every cell: Cell { not (is_inside(cell) and start <= cell.row < end) }
  claim shortfall_before(city, heatmap, is_inside, end)
    == shortfall_before(city, heatmap, is_inside, start)

  zero_between(row => row_shortfall(city, heatmap, is_inside, row), start, end)
}

// A band's part of an area adds up to the shortfall in its rows.
proof fn part_adds_up(
  city: City,
  heatmap: Heatmap,
  band: Band,
  is_inside: fn(Cell) -> Bool,
  first: Cell,
  part: [u32],
) {
  require heatmap.agrees_with(city, band),
    band.rows.start <= first.row,
    first.row + part.size <= band.rows.end,
    -16 <= first.column < city.layout.columns
  require every cell: Cell {
    if first.row <= cell.row < first.row + part.size {
      marks(part, cell.row - first.row, cell.column - first.column) == is_inside(cell)
        and (not is_inside(cell) or (city.has(cell) and cell.column < first.column + 16))
    }
  }

  decreases part.size
  claim shortfall_before(city, heatmap, is_inside, first.row + part.size)
    == shortfall_before(city, heatmap, is_inside, first.row)
      + layer_sum(band.demand, first, part)
      - layer_sum(band.supply, first, part)

  if part.last() is some(word) {
    last = part.size - 1
    part_adds_up(city, heatmap, band, is_inside, first, part[..last])
    last_row(part, (lane, row) => band.demand.value(first.column + lane, first.row + row))
    last_row(part, (lane, row) => band.supply.value(first.column + lane, first.row + row))
    row_adds_up(city, heatmap, band, is_inside, first.column, first.row + last, word)
  }
}

proof fn row_adds_up(
  city: City,
  heatmap: Heatmap,
  band: Band,
  is_inside: fn(Cell) -> Bool,
  first: Int,
  row: Int,
  word: u32,
) {
  require heatmap.agrees_with(city, band), band.rows.has(row), -16 <= first < city.layout.columns
  require every cell: Cell {
    if cell.row == row {
      has_bit(word, cell.column - first) == is_inside(cell)
        and (not is_inside(cell) or (city.has(cell) and cell.column < first + 16))
    }
  }

  claim row_shortfall(city, heatmap, is_inside, row)
    == lane_sum(word, 16, lane => band.demand.value(first + lane, row))
      - lane_sum(word, 16, lane => band.supply.value(first + lane, row))

  prove every column in -16..city.layout.columns + 16 {
    is_inside(Cell { column, row }) == has_bit(word, column - first)
      and (not has_bit(word, column - first)
        or (0 <= column < city.layout.columns and column < first + 16))
  }

  lanes_add_up(
    word,
    16,
    lane => heatmap.shortfall_at(first + lane, row),
    lane => band.demand.value(first + lane, row),
    -1,
    lane => band.supply.value(first + lane, row),
  )
  same_window(
    column => if has_bit(word, column - first) { heatmap.shortfall_at(column, row) } else { 0 },
    city.layout.columns,
    first,
    16,
  )
  sum_same(
    range_list(0, city.layout.columns),
    column => if has_bit(word, column - first) { heatmap.shortfall_at(column, row) } else { 0 },
    column => inside(is_inside, (x, y) => heatmap.shortfall_at(x, y), column, row),
  )
}

// A ride from any of the spots is right for a cell that's far enough from the patch's edge.
proof fn ride_from_many(
  city: City,
  corner: Cell,
  start: [u32],
  spots: [Cell],
  steps: Int,
  cell: Cell,
) {
  require steps >= 0,
    start.size == 32,
    every other: Cell {
      if is_in_patch(corner, 32, other) { shows(start, corner, other) == spots.has(other) }
    }

  require steps <= cell.row - corner.row < 32 - steps,
    steps <= cell.column - corner.column < 32 - steps
  decreases steps
  claim gets_to(city, corner, start, steps, cell) == city.is_near_any(spots, steps, cell)

  if steps > 0 {
    prove every via: Cell {
      if via == cell or city.joins(via, cell) {
        gets_to(city, corner, start, steps - 1, via) == city.is_near_any(spots, steps - 1, via)
      }
    } by {
      ride_from_many(city, corner, start, spots, steps - 1, via)
    }

    prove every spot in spots {
      city.is_within(spot, steps, cell)
        == (city.is_within(spot, steps - 1, cell) or any via: Cell {
          city.joins(via, cell) and city.is_within(spot, steps - 1, via)
        })
    } by {
      one_step_further(city, spot, steps - 1, cell)
    }
  }
}
