// Lists the cells that could be spots, best first. Each band's are found on a core of its own.

part proofs/contenders

import sorted/numbers
import ./city { City }
import ./heatmap { Band, Heatmap }
import ./hex { Cell, Rows }
import ./patches { fits_in_patch, is_ride_patch, patch_height, survey }
import ./peaks { find_peaks }
import ./promises { Round, is_peak_of }
import ./settings { Settings }
import ./spots { Couriers, Spot }

// An existing spot that's on the grid. Nearly all of them stay, so if the separation fits in a
// patch, each is surveyed in advance.
internal data ExistingSpot {
  place: u32,
  couriers: Couriers,

  // Demand less supply in its whole area, if it was surveyed.
  shortfall: Int?,
}

// Numbers that leave in order of their unmet demand, and then with the least first. Each key has
// the inverse of the unmet demand in its high half, and the number in its low half.
internal type Line { internal readonly keys: List<u64> = [], internal readonly taken: Size = 0 }

inline fn Line.add(edit self, unmet: u32, number: u32) {
  claim @keys.size == old @keys.size + 1
    and (old @keys).is_prefix_of(@keys)
    and @taken == old @taken
  claim unmet_of(@keys[old @keys.size]) == unmet and number_of(@keys[old @keys.size]) == number

  @keys.push(u64(~unmet) << 32 | number)
}

fn Line.clear(edit self) {
  @keys.clear()
  @taken = 0
}

// The unmet demand of the number at the front.
internal inline fn Line.best(self) -> u32? {
  claim if @taken < @keys.size {
    result is some(unmet) and unmet == unmet_of(@keys[@taken])
  } else {
    result is none
  }

  @keys.get(@taken).map(key => ~u32(key >> 32))
}

internal inline fn Line.take_best(edit self) -> u32 {
  claim @keys == old @keys and @taken == old @taken + 1 and @taken <= @keys.size
  claim result == number_of(@keys[old @taken])

  @taken += 1
  u32.wrap(@keys[@taken - 1])
}

// The number at the front, which stays in line.
internal inline fn Line.peek(self) -> u32? {
  claim if @taken < @keys.size { result == number_of(@keys[@taken]) } else { result is none }

  @keys.get(@taken).map(key => u32.wrap(key))
}

// `peak_line` has places. `existing_line` has indexes into `existing`, which is in reading order,
// and whose patches are one after another in `patches`.
internal data Contenders {
  peak_line: Line = Line {},
  existing_line: Line = Line {},
  existing: List<ExistingSpot> = [],
  patches: List<u32> = [],
}

internal fn Contenders.new() -> Contenders { Contenders {} }

// A place is a cell in 32 bits. Places are in reading order.
inline fn place_of(cell: Cell) -> u32 {
  claim if 0 <= cell.column < 1 << 16 and 0 <= cell.row < 1 << 16 { cell_at(result) == cell }

  u32(cell.row << 16 | cell.column)
}

internal inline fn cell_at(place: u32) -> Cell { Cell { column: place & 0xffff, row: place >> 16 } }

// Lines up the existing spots, and the peaks that have at least `floor` unmet. `parts` is only
// working memory.
internal fn Contenders.line_up(
  edit self,
  city: City,
  heatmap: Heatmap,
  existing: [Spot],
  floor: u32,
  settings: Settings,
  edit parts: List<Contenders>,
) {
  spec given = Round { city, heatmap, existing, settings }
  proved require heatmap.fits(city)
  claim @are_in_line(given, floor) and @peak_line.taken == 0 and @existing_line.taken == 0

  round: ProofOnly<Round> = proof_only(given)
  parts.truncate(heatmap.bands.size)
  parts.grow_to(heatmap.bands.size, Contenders {})
  parts.parallel_each((number, edit part) => {
    invariant every done in 0..number {
      parts[done].are_from(
        round,
        floor,
        heatmap.bands[done].rows.start,
        heatmap.bands[done].rows.end,
      )
    }

    // The parts are side by side in memory, so each is moved away from the others while it changes.
    var own = replace(edit part, Contenders {})
    own.gather(city, heatmap, heatmap.bands[number], existing, floor, settings)
    part = own
  })

  @clear()
  for number, part in parts {
    invariant @are_from(round, floor, 0, heatmap.rows_before(number))
      and @peak_line.taken == 0
      and @existing_line.taken == 0

    @append(part, round, proof_only(floor), proof_only(heatmap.bands[number].rows))
  }

  spec unsorted = self
  numbers.sort_u64s(edit @peak_line.keys)
  numbers.sort_u64s(edit @existing_line.keys)
  proof sorted_peaks(round, floor, unsorted.peak_line.keys, self)
  proof sorted_existing(round, unsorted.existing_line.keys, self)
}

// Starts again with a band's contenders.
inline fn Contenders.gather(
  edit self,
  city: City,
  heatmap: Heatmap,
  band: Band,
  existing: [Spot],
  floor: u32,
  settings: Settings,
) {
  spec round = Round { city, heatmap, existing, settings }
  proved require heatmap.fits(city), heatmap.agrees_with(city, band)
  claim @are_from(round, floor, band.rows.start, band.rows.end)

  @clear()
  peaks = find_peaks(city, band, floor, settings.busy_unmet(), proof_only(round))
  for done, cell in peaks {
    invariant @peak_line.keys.size == done and every index, key in @peak_line.keys {
      cell_at(number_of(key)) == peaks[index] and unmet_of(key) == heatmap.unmet_at(peaks[index])
    }

    prove peaks.has(cell) and city.has(cell) and band.rows.has(cell.row)
    @peak_line.add(band.unmet(cell), place_of(cell))
  }

  prove has_peaks(round, @peak_line.keys, floor, band.rows.start, band.rows.end)
  indexes = existing_in(city, band, existing)
  for done, index in indexes {
    invariant @existing.size == done and every number, spot in @existing {
      cell_at(spot.place) == existing[indexes[number]].cell and is_recorded_right(round, spot)
    }

    @add_existing(city, heatmap, band, existing[index], settings, proof_only(round))
  }
}

// Adds the contenders of the next rows.
inline fn Contenders.append(
  edit self,
  part: Contenders,
  round: ProofOnly<Round>,
  floor: ProofOnly<Int>,
  rows: ProofOnly<Rows>,
) {
  proved require 0 <= rows.start <= rows.end,
    @are_from(round, floor, 0, rows.start),
    part.are_from(round, floor, rows.start, rows.end)
  claim @are_from(round, floor, 0, rows.end)
  claim @peak_line.taken == old @peak_line.taken
    and @existing_line.taken == old @existing_line.taken

  proof joined_peaks(round, floor, @peak_line.keys, part.peak_line.keys, rows.start, rows.end)
  @peak_line.keys.extend(part.peak_line.keys)
  for done, key in part.existing_line.keys {
    invariant has_existing_keys(round, @existing_line.keys, @existing + part.existing[..done])

    @existing_line.add(~u32(key >> 32), u32(@existing_line.keys.size))
  }

  @existing.extend(part.existing)
  @patches.extend(part.patches)
}

fn Contenders.clear(edit self) {
  @peak_line.clear()
  @existing_line.clear()
  @existing.clear()
  @patches.clear()
}

// The indexes of a band's existing spots that are on the grid, in reading order. If a cell is
// listed twice, the last one counts.
fn existing_in(city: City, band: Band, existing: [Spot]) -> List<u32> {
  claim every index in result {
    index < existing.size
      and city.has(existing[index].cell)
      and band.rows.has(existing[index].cell.row)
  }

  claim every later in 0..result.size {
    every earlier in 0..later {
      existing[result[earlier]].cell != existing[result[later]].cell
    }
  }

  claim every spot in existing {
    if city.has(spot.cell) and band.rows.has(spot.cell.row) {
      any index in result { existing[index].cell == spot.cell }
    }
  }

  // The spots come in no order of rows, so a branch here would often be mispredicted.
  var indexes = List.filled(existing.size + 1, u32(0)), count = 0
  for index, spot in existing {
    invariant 0 <= count <= index and indexes.size == existing.size + 1
    invariant every k in 0..count {
      indexes[k] < index and band.rows.has(existing[indexes[k]].cell.row)
    }

    invariant every earlier in 0..index {
      if band.rows.has(existing[earlier].cell.row) {
        any k in 0..count { indexes[k] == earlier }
      }
    }

    indexes[count] = u32(index)
    count += Int((band.rows.start <= spot.cell.row) & (spot.cell.row < band.rows.end))
  }

  var keys = List<u64>()
  keys.reserve_exact(count)
  for done, index in indexes[..count] {
    invariant every key in keys { is_key_for(key, city, band, existing) }
    invariant every k in 0..done {
      listed = existing[indexes[k]].cell
      if city.has(listed) {
        any key in keys { cell_at(u32(key >> 32)) == listed }
      }
    }

    cell = existing[index].cell
    if city.has(cell) {
      key = u64(place_of(cell)) << 32 | ~index
      prove key >> 32 == place_of(cell) and ~u32.wrap(key) == index
      keys.push(key)
    }
  }

  numbers.sort_u64s(edit keys)
  prove every spot in existing {
    if city.has(spot.cell) and band.rows.has(spot.cell.row) {
      any key in keys { cell_at(u32(key >> 32)) == spot.cell }
    }
  }

  proof one_for_each_place(keys)
  keys.dedup_by(key => key >> 32)
  prove every key in keys { is_key_for(key, city, band, existing) }
  keys.map(key => ~u32.wrap(key))
}

inline fn Contenders.add_existing(
  edit self,
  city: City,
  heatmap: Heatmap,
  band: Band,
  spot: Spot,
  settings: Settings,
  round: ProofOnly<Round>,
) {
  proved require round.is_of(city, heatmap, settings),
    heatmap.fits(city),
    heatmap.agrees_with(city, band)
  proved require city.has(spot.cell), band.rows.has(spot.cell.row), round.is_existing(spot.cell)
  proved require has_existing_keys(round, @existing_line.keys, @existing),
    has_patches(round, @patches, @existing)
  claim has_existing_keys(round, @existing_line.keys, @existing)
    and has_patches(round, @patches, @existing)
    and @peak_line == old @peak_line
  claim @existing.size == old @existing.size + 1 and (old @existing).is_prefix_of(@existing)
  claim cell_at(@existing[old @existing.size].place) == spot.cell
    and is_recorded_right(round, @existing[old @existing.size])

  shortfall: Int? = if fits_in_patch(settings.separation) {
    survey(city, heatmap, spot.cell, settings.separation - 1, edit @patches)
  } else {
    none
  }

  @existing_line.add(band.unmet(spot.cell), u32(@existing.size))
  @existing.push(ExistingSpot { place: place_of(spot.cell), couriers: spot.couriers, shortfall })
}

internal inline fn Contenders.patch(
  self,
  index: u32,
  settings: Settings,
  round: ProofOnly<Round>,
) -> [u32] {
  proved require has_patches(round, @patches, @existing),
    round.settings == settings,
    fits_in_patch(settings.separation),
    index < @existing.size
  claim is_ride_patch(round.city, result, cell_at(@existing[index].place), settings.separation - 1)

  @patches.chunk(index, patch_height(settings.separation - 1))
}

// The two halves of a key.
internal spec fn unmet_of(key: u64) -> Int { u32.max_value() - key / (1 << 32) }

internal spec fn number_of(key: u64) -> u32 { u32(key % (1 << 32)) }

// The cells in the two lines, including those that have been taken.
internal spec fn Contenders.peak_cells(self) -> List<Cell> {
  @peak_line.keys.map(key => cell_at(number_of(key)))
}

internal spec fn Contenders.existing_cells(self) -> List<Cell> {
  @existing_line.keys.map(key => cell_at(@existing.get(number_of(key))?.place else 0))
}

internal spec fn Contenders.are_in_line(self, round: Round, floor: Int) -> Bool {
  @has_peaks_in_line(round, floor)
    and @has_existing_in_line(round)
    and has_patches(round, @patches, @existing)
}

spec fn Contenders.has_peaks_in_line(self, round: Round, floor: Int) -> Bool {
  are_peaks(round, @peak_cells(), floor) and are_keys_of(round, @peak_line.keys, @peak_cells())
}

spec fn Contenders.has_existing_in_line(self, round: Round) -> Bool {
  are_existing(round, @existing_cells())
    and are_keys_of(round, @existing_line.keys, @existing_cells())
    and (every key in @existing_line.keys { number_of(key) < @existing.size })
    and every spot in @existing { is_recorded_right(round, spot) }
}

spec fn are_keys_of(round: Round, keys: [u64], cells: [Cell]) -> Bool {
  keys.size == cells.size
    and every index, key in keys { unmet_of(key) == round.heatmap.unmet_at(cells[index]) }
}

// They're peaks, best first, and no peak that reaches the floor is missing.
internal spec fn are_peaks(round: Round, cells: [Cell], floor: Int) -> Bool {
  are_best_first(round, cells)
    and (every cell in cells { is_peak_of(round.city, round.heatmap, round.settings, cell) })
    and every cell: Cell {
      if is_peak_of(round.city, round.heatmap, round.settings, cell)
          and round.heatmap.unmet_at(cell) >= floor {
        cells.has(cell)
      }
    }
}

// They're the existing spots that are on the grid, best first, and once each.
internal spec fn are_existing(round: Round, cells: [Cell]) -> Bool {
  are_best_first(round, cells)
    and cells.all_distinct(cell => cell)
    and (every cell in cells { round.is_existing(cell) })
    and every spot in round.existing { not round.city.has(spot.cell) or cells.has(spot.cell) }
}

spec fn are_best_first(round: Round, cells: [Cell]) -> Bool {
  every later in 0..cells.size {
    every earlier in 0..later {
      round.heatmap.unmet_at(cells[earlier]) >= round.heatmap.unmet_at(cells[later])
    }
  }
}
