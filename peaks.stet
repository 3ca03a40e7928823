// Finds the peaks of unmet demand, in vector code.
//
// A peak is a cell where couriers may wait and demand outruns supply, and that has no open neighbor
// of that kind with more unmet demand. So a busy place where waiting is forbidden gets peaks at its
// edge.

import masks
import ./bitmap { Height, has_lane }
import ./city { City }
import ./heatmap { Band }
import ./hex { Cell, Direction, Lane, Tiles, lanes }
import ./width { Width }

// A row's number modulo 2.
type Parity = Int where 0 <= it <= 1

// Returns a band's peaks that have at least `floor` unmet demand, in no particular order.
internal fn find_peaks(city: City, band: Band, floor: u32) -> List<Cell> {
  require floor >= 1

  demand = band.demand
  supply = band.supply
  var peaks = match (demand.is_wide(), supply.is_wide()) {
    (false, false) => scan(city, band, floor, demand.narrow, supply.narrow)
    (false, true) => scan(city, band, floor, demand.narrow, supply.wide)
    (true, false) => scan(city, band, floor, demand.wide, supply.narrow)
    (true, true) => scan(city, band, floor, demand.wide, supply.wide)
  }

  // The scan doesn't see spills, so the cells around them are judged again.
  spilled = demand.spills.map(spill => demand.cell(spill.index))
    + supply.spills.map(spill => supply.cell(spill.index))
  if spilled.is_empty() { return peaks }

  var doubtful = List<Cell>()
  for cell in spilled {
    doubtful.push_unique(cell)
    for direction in Direction.all { doubtful.push_unique(cell.neighbor(direction)) }
  }

  peaks.retain(
    peak => not spilled.any(cell => (cell.row - peak.row).abs() <= 1 and cell.distance(peak) <= 1)
  )
  peaks.append(
    doubtful.filter(cell => band.rows.has(cell.row) and is_peak(city, band, cell, floor))
  )
  peaks
}

fn is_peak(city: City, band: Band, cell: Cell, floor: u32) -> Bool {
  if not city.can_wait(cell) { return false }
  height = band.unmet(cell)
  height >= floor and Direction.all.all(direction => {
    other = cell.neighbor(direction)
    not city.can_wait(other) or band.unmet(other) <= height or not city.is_open(cell, direction)
  })
}

simd fn scan<D: Width + Number, S: Width + Number>(
  city: City,
  band: Band,
  floor: u32,
  demand: [D],
  supply: [S],
) -> List<Cell> {
  zero: D = 0
  least = D.nearest(floor)
  if least.widened() < floor { return [] }

  // A cell's height is its unmet demand, or 0 where waiting is forbidden. Only three rows of them
  // are kept, with an empty tile at each end.
  tiles = city.layout.tiles()
  height = city.waiting.height
  size = (tiles + 2) * lanes
  var heights = List.filled(3 * size, zero), found = List.filled(tiles.round_up(16), u32(0))
  var peaks = List<Cell>()
  for row in band.rows.start - 1..band.rows.end + 1 {
    first = band.demand.index(Cell { column: 0, row })
    waiting = city.waiting.words_from(row)
    edit newest = heights.chunk((row + 3) % 3, size)
    write_heights(waiting, height, tiles, demand[first..], supply[first..], edit newest)
    if row > band.rows.start {
      middle = row - 1
      mark_peaks(
        city.across.words_from(middle - 1),
        city.down.words_from(middle - 1),
        city.slanted.words_from(middle - 1),
        height,
        tiles,
        middle % 2,
        least,
        heights.chunk((middle + 2) % 3, size),
        heights.chunk(middle % 3, size),
        heights.chunk(row % 3, size),
        edit found,
      )

      list_cells(found, middle, edit peaks)
    }
  }

  peaks
}

inline fn write_heights<D: Width + Number, S: Width + Number>(
  waiting: [u32],
  height: Height,
  tiles: Tiles,
  demand: [D],
  supply: [S],
  edit heights: [D],
) {
  require waiting.size > (tiles - 1) * height, heights.size == (tiles + 2) * lanes
  require demand.size >= tiles * lanes, supply.size >= tiles * lanes

  for tile in 0..tiles {
    start = tile * lanes
    word = waiting[tile * height]
    var unmet: [D; lanes] = [0; lanes]
    for lane in 0..lanes {
      met = min(demand[start + lane], D.nearest(supply[start + lane].widened()))
      unmet[lane] = if has_lane(word, lane) { demand[start + lane].minus(met) } else { 0 }
    }

    for lane in 0..lanes { heights[lanes + start + lane] = unmet[lane] }
  }
}

// Sets a bit in `found` for each peak of a row. The bitmaps' words begin with the row above.
simd fn mark_peaks<T: Width + Number>(
  across: [u32],
  down: [u32],
  slanted: [u32],
  height: Height,
  tiles: Tiles,
  parity: Parity,
  floor: T,
  above: [T],
  heights: [T],
  below: [T],
  edit found: [u32],
) {
  require across.size > (tiles - 1) * height + 1,
    down.size == across.size,
    slanted.size == across.size
  require heights.size == (tiles + 2) * lanes,
    above.size == heights.size,
    below.size == heights.size
  require found.size >= tiles

  var east = u64(0), slanted_above = u64(0), slanted_below = u64(0)
  for tile in 0..tiles {
    start = lanes + tile * lanes
    word = tile * height

    // A boundary that leads west has its bit a column to the west, which may be in the last tile.
    // So each of these has the tile's word in its high half, and the last tile's in its low half.
    east = u64(across[word + 1]) << 32 | east >> 32
    slanted_above = u64(slanted[word]) << 32 | slanted_above >> 32
    slanted_below = u64(slanted[word + 1]) << 32 | slanted_below >> 32
    beside = start + 2 * parity - 1

    // The height that each cell has to reach.
    var bar = [floor; lanes]
    for lane in 0..lanes {
      bar[lane] = floor
        .larger(if_open(across[word + 1], lane, heights[start + lane + 1]))
        .larger(if_open(u32.wrap(east >> 31), lane, heights[start + lane - 1]))
        .larger(if_open(down[word], lane, above[start + lane]))
        .larger(if_open(down[word + 1], lane, below[start + lane]))
        .larger(if_open(u32.wrap(slanted_above >> (31 + parity)), lane, above[beside + lane]))
        .larger(if_open(u32.wrap(slanted_below >> (31 + parity)), lane, below[beside + lane]))
    }

    found[tile] = masks.bitmask_x32(lane => heights[start + lane] >= bar[lane])
  }
}

inline fn if_open<T: Number>(open: u32, lane: Lane, height: T) -> T {
  if has_lane(open, lane) { height } else { 0 }
}

// Lists the cells of a row whose bits are set. Most words have none, so they're skipped 16 at a
// time.
inline fn list_cells(words: [u32], row: Int, edit cells: List<Cell>) {
  var start: Size = 0
  while start + 16 <= words.size {
    var tiles = u64(masks.bitmask_x16(tile => words[start + tile] != 0))
    while tiles != 0 {
      tile = start + masks.first_set_bit(tiles)
      var columns = u64(words[tile])
      while columns != 0 {
        cells.push(Cell { column: tile * lanes + masks.first_set_bit(columns), row })
        columns = masks.clear_first_set_bit(columns)
      }

      tiles = masks.clear_first_set_bit(tiles)
    }

    start += 16
  }
}
