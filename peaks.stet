// Finds the peaks of unmet demand, in vector code.
//
// A peak is a cell where couriers may wait and demand outruns supply, and that has no open neighbor
// of that kind with more unmet demand. So a busy place where waiting is forbidden gets peaks at its
// edge.

import masks
import ./bitmap { has_lane }
import ./city { City, lean }
import ./heatmap { Band }
import ./hex { Cell, Lane, lanes }

// Returns a band's peaks, in reading order.
internal simd fn find_peaks(city: City, band: Band) -> List<Cell> {
  // A cell's height is its unmet demand, or 0 where waiting is forbidden. Only three rows of them
  // are kept, with an empty tile at each end.
  size = city.layout.stride() + 2 * lanes
  var heights = List.filled(3 * size, u32(0)), peaks = List<Cell>()
  for row in band.rows.start - 1..band.rows.end + 1 {
    first = band.demand.index(Cell { column: 0, row })
    edit newest = heights.chunk((row + 3) % 3, size)
    write_heights(city, row, band.demand.values[first..], band.supply.values[first..], edit newest)
    if row > band.rows.start {
      above = heights.chunk((row + 1) % 3, size)
      middle = heights.chunk((row + 2) % 3, size)
      add_peaks(city, row - 1, above, middle, heights.chunk(row % 3, size), edit peaks)
    }
  }

  peaks
}

inline fn write_heights(city: City, row: Int, demand: [u32], supply: [u32], edit heights: [u32]) {
  require demand.size >= city.layout.stride(), supply.size >= city.layout.stride()
  require heights.size == city.layout.stride() + 2 * lanes

  for tile in 0..city.layout.tiles() {
    start = tile * lanes
    waiting = city.waiting.word(tile, row)
    var unmet = [u32(0); lanes]
    for lane in 0..lanes {
      excess = max(demand[start + lane], supply[start + lane]) - supply[start + lane]
      unmet[lane] = height_if(waiting, lane, excess)
    }

    for lane in 0..lanes { heights[lanes + start + lane] = unmet[lane] }
  }
}

inline fn add_peaks(
  city: City,
  row: Int,
  above: [u32],
  heights: [u32],
  below: [u32],
  edit peaks: List<Cell>,
) {
  require heights.size == city.layout.stride() + 2 * lanes
  require above.size == heights.size, below.size == heights.size

  for tile in 0..city.layout.tiles() {
    start = lanes + tile * lanes
    slanted = start + lean(row)
    exits = city.exits(tile, row)

    // The height that each cell has to reach. It starts at 1, since a cell of height 0 is no peak.
    var bar = [u32(1); lanes]
    for lane in 0..lanes {
      var most = bar[lane]
      most = raised(most, exits.east, lane, heights[start + lane + 1])
      most = raised(most, exits.west, lane, heights[start + lane - 1])
      most = raised(most, exits.above, lane, above[start + lane])
      most = raised(most, exits.below, lane, below[start + lane])
      most = raised(most, exits.slanted_above, lane, above[slanted + lane])
      most = raised(most, exits.slanted_below, lane, below[slanted + lane])
      bar[lane] = most
    }

    var found = u64(masks.bitmask_x32(lane => heights[start + lane] >= bar[lane]))
    while found != 0 {
      peaks.push(Cell { column: tile * lanes + masks.first_set_bit(found), row })
      found = masks.clear_first_set_bit(found)
    }
  }
}

inline fn height_if(word: u32, lane: Lane, height: u32) -> u32 {
  if has_lane(word, lane) { height } else { 0 }
}

inline fn raised(bar: u32, open: u32, lane: Lane, neighbor: u32) -> u32 {
  if has_lane(open, lane) { max(bar, neighbor) } else { bar }
}
