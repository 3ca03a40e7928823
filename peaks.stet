// Finds the peaks of unmet demand, in vector code.
//
// A peak is a cell where couriers may wait and demand outruns supply, and that has no open neighbor
// of that kind with more unmet demand. So a rush where waiting is forbidden gets peaks at its
// edge. A cell's neighbors don't matter if it's busy, with a quarter of a courier's orders unmet.
// So a wide district has peaks all over its slopes.

part proofs/peaks

import masks
import ./bitmap { Bitmap, Height, has_lane, words_hold }
import ./city { City, six_neighbors }
import ./heatmap { Band, Heatmap }
import ./hex { Cell, Direction, Lane, Tiles, are_adjacent, index_is_unique, lanes, turn_to }
import ./layer { Layer }
import ./promises { Round, is_peak_of }
import ./width { Width }

// A row's number modulo 2.
type Parity = Int where 0 <= it <= 1

// Returns a band's peaks that have at least `floor` unmet demand, in no particular order. A cell is
// busy if it has at least `busy`.
internal fn find_peaks(
  city: City,
  band: Band,
  floor: u32,
  busy: u32,
  round: ProofOnly<Round>,
) -> List<Cell> {
  require floor >= 1
  proved require is_from(round, city, band, busy)
  claim every cell: Cell { result.has(cell) == is_wanted(round, band, floor, cell) }

  var peaks = scan_band(city, band, floor, busy)

  // The scan doesn't see spills, so it's only right about the cells that aren't beside one.
  spilled = spilled_cells(band)
  prove every cell: Cell {
    if band.rows.has(cell.row) and not is_beside_any(spilled, cell) {
      peaks.has(cell) == is_wanted(round, band, floor, cell)
    }
  } by {
    top_is_peak(round, band, spilled, floor, cell)
  }

  if not spilled.is_empty() {
    judge_again(city, band, floor, busy, spilled, edit peaks, round)
  }

  peaks
}

// Runs the scan that suits the widths of a band's two layers.
inline fn scan_band(city: City, band: Band, floor: u32, busy: u32) -> List<Cell> {
  proved require floor >= 1, band.is_shaped_for(city)
  claim Relief { city, band }.has_tops(floor, busy, result)

  demand = band.demand
  supply = band.supply
  match (demand.is_wide(), supply.is_wide()) {
    (false, false) => scan(city, band, floor, busy, demand.narrow, supply.narrow)
    (false, true) => scan(city, band, floor, busy, demand.narrow, supply.wide)
    (true, false) => scan(city, band, floor, busy, demand.wide, supply.narrow)
    (true, true) => scan(city, band, floor, busy, demand.wide, supply.wide)
  }
}

inline fn spilled_cells(band: Band) -> List<Cell> {
  claim lists_spills(result, band.demand) and lists_spills(result, band.supply)

  band.demand.spills.map(spill => band.demand.cell(spill.index))
    + band.supply.spills.map(spill => band.supply.cell(spill.index))
}

// Corrects the list of peaks for the spilled cells and their neighbors, one cell at a time.
inline fn judge_again(
  city: City,
  band: Band,
  floor: u32,
  busy: u32,
  spilled: [Cell],
  edit peaks: List<Cell>,
  round: ProofOnly<Round>,
) {
  proved require is_from(round, city, band, busy), floor >= 1
  claim every cell: Cell {
    peaks.has(cell)
      == if is_beside_any(spilled, cell) {
        is_wanted(round, band, floor, cell)
      } else {
        (old peaks).has(cell)
      }
  }

  peaks.retain(peak => not spilled.any(cell => cell.is_beside(peak)))
  spec sure = peaks
  doubtful = with_neighbors(spilled)
  for done, cell in doubtful {
    invariant every other: Cell {
      peaks.has(other)
        == (sure.has(other)
          or (doubtful[..done].has(other) and is_wanted(round, band, floor, other)))
    }

    if band.rows.has(cell.row) and is_peak(city, band, floor, busy, cell, round) {
      peaks.push(cell)
    }
  }
}

fn with_neighbors(cells: [Cell]) -> List<Cell> {
  claim every other: Cell { result.has(other) == is_beside_any(cells, other) }

  var around = List<Cell>()
  for cell in cells {
    around.push_unique(cell)
    spec earlier = around
    for turn, direction in Direction.all {
      invariant every other: Cell {
        around.has(other)
          == (earlier.has(other) or (are_adjacent(cell, other) and turn_to(cell, other) < turn))
      }

      around.push_unique(cell.neighbor(direction))
    }
  }

  around
}

// The rule for one cell. `height_to_reach` is the same rule for the vector code.
fn is_peak(
  city: City,
  band: Band,
  floor: u32,
  busy: u32,
  cell: Cell,
  round: ProofOnly<Round>,
) -> Bool {
  proved require is_from(round, city, band, busy), band.rows.has(cell.row), floor >= 1
  claim result == is_wanted(round, band, floor, cell)

  if not city.can_wait(cell) { return false }
  height = band.unmet(cell)
  if height < floor { return false }
  if height >= busy { return true }
  for turn, direction in Direction.all {
    invariant every other: Cell {
      if city.joins(cell, other) and city.allows(other) and turn_to(cell, other) < turn {
        round.heatmap.unmet_at(other) <= height
      }
    }

    other = cell.neighbor(direction)
    if city.can_wait(other) and band.unmet(other) > height and city.is_open(cell, direction) {
      return false
    }
  }

  true
}

// The least height at which a cell is a peak. It has to reach the floor. It also has to be either
// as high as its highest neighbor or busy, so the lower of those two will do.
//
// If `busy` is too large for a lane, the lane's largest number stands in for it. No neighbor is
// higher than that, so the neighbors still decide.
inline fn height_to_reach<T: Width + Number>(floor: T, busy: u32, highest_neighbor: T) -> T {
  floor.larger(min(highest_neighbor, T.nearest(busy)))
}

simd fn scan<D: Width + Number, S: Width + Number>(
  city: City,
  band: Band,
  floor: u32,
  busy: u32,
  demand: [D],
  supply: [S],
) -> List<Cell> {
  proved require floor >= 1,
    band.is_shaped_for(city),
    is_stored_in(band.demand, 0, demand),
    is_stored_in(band.supply, 0, supply)
  proved require every index in 0..1 << 56 { band.demand.stored(index) == 0 or index < demand.size }
  claim Relief { city, band }.has_tops(floor, busy, result)

  relief: ProofOnly<Relief> = proof_only(Relief { city, band })
  proof tops_are_on_grid(relief, floor, busy)

  // No cell reaches a floor that's too large for a lane.
  if D.nearest(floor).widened() < floor { return [] }

  // A cell's height is its unmet demand, or 0 where waiting is forbidden. Only three rows of them
  // are kept, with an empty tile at each end.
  tiles = city.layout.tiles()
  height = city.waiting.height
  size = (tiles + 2) * lanes
  zero: D = 0
  var heights = List.filled(3 * size, zero), found = List.filled(tiles.round_up(16), u32(0))
  var peaks = List<Cell>()
  for row in band.rows.start - 1..band.rows.end + 1 {
    invariant every tile in tiles..found.size { found[tile] == 0 }
    invariant row < band.rows.start or relief.has_row(heights.chunk((row + 2) % 3, size), row - 1)
    invariant row <= band.rows.start or relief.has_row(heights.chunk((row + 1) % 3, size), row - 2)
    invariant every cell: Cell {
      peaks.has(cell)
        == (band.rows.start <= cell.row < row - 1
          and relief.is_top(floor, busy, cell.column, cell.row))
    }

    first = band.demand.index(Cell { column: 0, row })
    waiting = city.waiting.words_from(row)
    edit newest = heights.chunk((row + 3) % 3, size)
    write_heights(
      waiting,
      height,
      tiles,
      demand[first..],
      supply[first..],
      edit newest,
      relief,
      proof_only(row),
    )
    if row > band.rows.start {
      middle = row - 1
      proof words_hold(city.across, city.layout, middle - 1)
      proof words_hold(city.down, city.layout, middle - 1)
      proof words_hold(city.slanted, city.layout, middle - 1)
      mark_peaks(
        city.across.words_from(middle - 1),
        city.down.words_from(middle - 1),
        city.slanted.words_from(middle - 1),
        height,
        tiles,
        middle % 2,
        D.nearest(floor),
        busy,
        heights.chunk((middle + 2) % 3, size),
        heights.chunk(middle % 3, size),
        heights.chunk(row % 3, size),
        edit found,
        relief,
        proof_only(middle),
      )

      list_cells(found, middle, edit peaks)
    }
  }

  peaks
}

inline fn write_heights<D: Width + Number, S: Width + Number>(
  waiting: [u32],
  height: Height,
  tiles: Tiles,
  demand: [D],
  supply: [S],
  edit heights: [D],
  relief: ProofOnly<Relief>,
  row: ProofOnly<Int>,
) {
  require waiting.size > (tiles - 1) * height, heights.size == (tiles + 2) * lanes
  require demand.size >= tiles * lanes, supply.size >= tiles * lanes
  spec first = (row - relief.band.demand.top) * relief.city.layout.stride()
  proved require tiles == relief.city.layout.tiles(),
    relief.city.waiting.has_words(waiting, height, tiles, row, 4)
  proved require is_stored_in(relief.band.demand, first, demand),
    is_stored_in(relief.band.supply, first, supply)

  claim relief.has_row(heights, row)

  for tile in 0..tiles {
    start = tile * lanes
    word = waiting[tile * height]
    var unmet: [D; lanes] = [0; lanes]
    for lane in 0..lanes {
      met = min(demand[start + lane], D.nearest(supply[start + lane].widened()))
      unmet[lane] = if has_lane(word, lane) { demand[start + lane].minus(met) } else { 0 }
    }

    prove every lane in 0..lanes {
      has_bit(word, lane) == relief.city.waiting.bit(start + lane, row)
    }

    for lane in 0..lanes { heights[lanes + start + lane] = unmet[lane] }
  }
}

// Sets a bit in `found` for each peak of a row. The bitmaps' words begin with the row above.
simd fn mark_peaks<T: Width + Number>(
  across: [u32],
  down: [u32],
  slanted: [u32],
  height: Height,
  tiles: Tiles,
  parity: Parity,
  floor: T,
  busy: u32,
  above: [T],
  heights: [T],
  below: [T],
  edit found: [u32],
  relief: ProofOnly<Relief>,
  row: ProofOnly<Int>,
) {
  require across.size > (tiles - 1) * height + 1,
    down.size == across.size,
    slanted.size == across.size
  require heights.size == (tiles + 2) * lanes,
    above.size == heights.size,
    below.size == heights.size
  require found.size >= tiles
  spec city = relief.city
  proved require tiles == city.layout.tiles(), parity == row.floor_mod(2)
  proved require city.across.has_words(across, height, tiles, row - 1, 4)
  proved require city.down.has_words(down, height, tiles, row - 1, 4)
  proved require city.slanted.has_words(slanted, height, tiles, row - 1, 4)
  proved require relief.has_row(above, row - 1),
    relief.has_row(heights, row),
    relief.has_row(below, row + 1)
  claim every column in 0..tiles * lanes {
    has_column(found, column) == relief.is_top(floor.widened(), busy, column, row)
  }

  claim every tile in tiles..found.size { found[tile] == (old found)[tile] }

  var east = u64(0), slanted_above = u64(0), slanted_below = u64(0)
  for tile in 0..tiles {
    // Each of the three carries the bit of the column just before this tile.
    invariant has_bit(slanted_below, 63) == city.slanted.bit(tile * lanes - 1, row)
    invariant has_bit(east, 63) == city.across.bit(tile * lanes - 1, row)
    invariant has_bit(slanted_above, 63) == city.slanted.bit(tile * lanes - 1, row - 1)

    start = lanes + tile * lanes
    word = tile * height

    spec first = tile * lanes
    prove city.across.has_run(across[word + 1], first, row)
    prove city.down.has_run(down[word], first, row - 1)
      and city.down.has_run(down[word + 1], first, row)
    prove city.slanted.has_run(slanted[word], first, row - 1)
      and city.slanted.has_run(slanted[word + 1], first, row)

    // So a shift of any of them gives the bits of the boundaries that lead west.
    proof {
      carried_run(city.across, east, across[word + 1], first, row, 0)
      carried_run(city.slanted, slanted_above, slanted[word], first, row - 1, parity)
      carried_run(city.slanted, slanted_below, slanted[word + 1], first, row, parity)
    }

    // A boundary that leads west has its bit a column to the west, which may be in the last tile.
    // So each of these has the tile's word in its high half, and the last tile's in its low half.
    east = u64(across[word + 1]) << 32 | east >> 32
    slanted_above = u64(slanted[word]) << 32 | slanted_above >> 32
    slanted_below = u64(slanted[word + 1]) << 32 | slanted_below >> 32
    beside = start + 2 * parity - 1

    // The height that each cell has to reach.
    var bar = [floor; lanes]
    for lane in 0..lanes {
      invariant every k in 0..lane {
        (heights[start + k] >= bar[k]) == relief.is_top(floor.widened(), busy, first + k, row)
      }

      highest_neighbor = if_open(across[word + 1], lane, heights[start + lane + 1])
        .larger(if_open(u32.wrap(east >> 31), lane, heights[start + lane - 1]))
        .larger(if_open(down[word], lane, above[start + lane]))
        .larger(if_open(down[word + 1], lane, below[start + lane]))
        .larger(if_open(u32.wrap(slanted_above >> (31 + parity)), lane, above[beside + lane]))
        .larger(if_open(u32.wrap(slanted_below >> (31 + parity)), lane, below[beside + lane]))
      bar[lane] = height_to_reach(floor, busy, highest_neighbor)
    }

    found[tile] = masks.bitmask_x32(lane => heights[start + lane] >= bar[lane])
  }
}

inline fn if_open<T: Number>(open: u32, lane: Lane, height: T) -> T {
  if has_lane(open, lane) { height } else { 0 }
}

// Lists the cells of a row whose bits are set. Most words have none, so they're skipped 16 at a
// time.
inline fn list_cells(words: [u32], row: Int, edit cells: List<Cell>) {
  proved require words.size % 16 == 0
  claim has_listed(words, row, old cells, cells, words.size * lanes)

  var start: Size = 0
  while start + 16 <= words.size {
    invariant start % 16 == 0
      and start <= words.size
      and has_listed(words, row, old cells, cells, start * lanes)

    var tiles = u64(masks.bitmask_x16(tile => words[start + tile] != 0))
    spec var next_tile = 0
    while tiles != 0 {
      invariant 0 <= next_tile <= 16
        and has_listed(words, row, old cells, cells, (start + next_tile) * lanes)
      invariant every k in 0..64 {
        has_bit(tiles, k) == (next_tile <= k < 16 and words[start + k] != 0)
      }

      tile = start + masks.first_set_bit(tiles)
      var columns = u64(words[tile])
      spec var next_lane = 0
      while columns != 0 {
        invariant 0 <= next_lane <= lanes
          and has_listed(words, row, old cells, cells, tile * lanes + next_lane)
        invariant every k in 0..64 {
          has_bit(columns, k) == (next_lane <= k and has_bit(words[tile], k))
        }

        cells.push(Cell { column: tile * lanes + masks.first_set_bit(columns), row })
        spec next_lane = masks.first_set_bit(columns) + 1
        columns = masks.clear_first_set_bit(columns)
      }

      spec next_tile = tile - start + 1
      tiles = masks.clear_first_set_bit(tiles)
    }

    start += 16
  }
}
