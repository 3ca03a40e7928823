// Finds the peaks of unmet demand, in vector code.
//
// A peak is a cell where couriers may wait and demand outruns supply, and that has no open neighbor
// of that kind with more unmet demand. So a busy place where waiting is forbidden gets peaks at its
// edge.

import masks
import ./bitmap { has_lane }
import ./city { City, lean }
import ./heatmap { Band }
import ./hex { Cell, Lane, lanes }
import ./width { Width }

// Returns a band's peaks that have at least `floor` unmet demand, in reading order.
internal fn find_peaks(city: City, band: Band, floor: u32) -> List<Cell> {
  require floor >= 1

  demand = band.demand
  supply = band.supply
  match (demand.is_wide(), supply.is_wide()) {
    (false, false) => scan(city, band, floor, demand.narrow, supply.narrow)
    (false, true) => scan(city, band, floor, demand.narrow, supply.wide)
    (true, false) => scan(city, band, floor, demand.wide, supply.narrow)
    (true, true) => scan(city, band, floor, demand.wide, supply.wide)
  }
}

simd fn scan<D: Width + Number, S: Width + Number>(
  city: City,
  band: Band,
  floor: u32,
  demand: [D],
  supply: [S],
) -> List<Cell> {
  zero: D = 0
  least = D.nearest(floor)
  if least.widened() < floor { return [] }

  // A cell's height is its unmet demand, or 0 where waiting is forbidden. Only three rows of them
  // are kept, with an empty tile at each end.
  size = city.layout.stride() + 2 * lanes
  var heights = List.filled(3 * size, zero), peaks = List<Cell>()
  for row in band.rows.start - 1..band.rows.end + 1 {
    first = band.demand.index(Cell { column: 0, row })
    edit newest = heights.chunk((row + 3) % 3, size)
    write_heights(city, row, demand[first..], supply[first..], edit newest)
    if row > band.rows.start {
      above = heights.chunk((row + 1) % 3, size)
      middle = heights.chunk((row + 2) % 3, size)
      add_peaks(city, row - 1, least, above, middle, heights.chunk(row % 3, size), edit peaks)
    }
  }

  peaks
}

inline fn write_heights<D: Width + Number, S: Width + Number>(
  city: City,
  row: Int,
  demand: [D],
  supply: [S],
  edit heights: [D],
) {
  require demand.size >= city.layout.stride(), supply.size >= city.layout.stride()
  require heights.size == city.layout.stride() + 2 * lanes

  for tile in 0..city.layout.tiles() {
    start = tile * lanes
    waiting = city.waiting.word(tile, row)
    var unmet: [D; lanes] = [0; lanes]
    for lane in 0..lanes {
      met = min(demand[start + lane], D.nearest(supply[start + lane].widened()))
      unmet[lane] = if has_lane(waiting, lane) { demand[start + lane].minus(met) } else { 0 }
    }

    for lane in 0..lanes { heights[lanes + start + lane] = unmet[lane] }
  }
}

inline fn add_peaks<T: Width + Number>(
  city: City,
  row: Int,
  floor: T,
  above: [T],
  heights: [T],
  below: [T],
  edit peaks: List<Cell>,
) {
  require heights.size == city.layout.stride() + 2 * lanes
  require above.size == heights.size, below.size == heights.size

  for tile in 0..city.layout.tiles() {
    start = lanes + tile * lanes
    slanted = start + lean(row)
    exits = city.exits(tile, row)

    // The height that each cell has to reach.
    var bar = [floor; lanes]
    for lane in 0..lanes {
      var most = bar[lane]
      most = raised(most, exits.east, lane, heights[start + lane + 1])
      most = raised(most, exits.west, lane, heights[start + lane - 1])
      most = raised(most, exits.above, lane, above[start + lane])
      most = raised(most, exits.below, lane, below[start + lane])
      most = raised(most, exits.slanted_above, lane, above[slanted + lane])
      most = raised(most, exits.slanted_below, lane, below[slanted + lane])
      bar[lane] = most
    }

    var found = u64(masks.bitmask_x32(lane => heights[start + lane] >= bar[lane]))
    while found != 0 {
      peaks.push(Cell { column: tile * lanes + masks.first_set_bit(found), row })
      found = masks.clear_first_set_bit(found)
    }
  }
}

inline fn raised<T: Number>(bar: T, open: u32, lane: Lane, neighbor: T) -> T {
  if has_lane(open, lane) { max(bar, neighbor) } else { bar }
}
