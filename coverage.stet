// What the spots that have been chosen so far cover: where no new spot may go, and which cells'
// orders they serve.
//
// With a short separation, rides are worked out in patches. With a long one, they're searched cell
// by cell.

part proofs/coverage

import ./bitmap { Bitmap }
import ./city { City, ride_is_short }
import ./heatmap { Band, Heatmap, is_in_share }
import ./hex { Cell, Rows, index_is_inside }
import ./patches {
  fits_in_patch, is_ride_patch, paint, ride_within, spots_within, unserved_shortfall_within,
}
import ./rides { RideFinder }
import ./settings { Settings }
import ./spreading { listed_total }

internal type Coverage {
  internal readonly settings: Settings = Settings {},

  // The spots, as a list for proofs and as bits for the code.
  internal readonly cells: ProofOnly<List<Cell>> = proof_only([]),
  spots: Bitmap,

  // With a short separation, the cells that are nearer to a spot than that.
  near: Bitmap,

  // With a long one, the same for each slot, and whether it's in a spot's area.
  is_near: List<Bool> = [],
  is_served: List<Bool> = [],
  rides: RideFinder,
}

internal fn Coverage.new() -> Coverage {
  Coverage { spots: Bitmap.new(), near: Bitmap.new(), rides: RideFinder.new() }
}

// Forgets every spot, and reuses the memory.
internal fn Coverage.reset(edit self, city: City, settings: Settings) {
  claim @is_right(city) and @settings == settings and @cells.is_empty()

  @settings = settings
  @cells = proof_only([])
  @spots.reset(city.layout)
  @near.reset(city.layout)
  if fits_in_patch(settings.separation) { return }

  @rides.reset(city)
  set_all_false(edit @is_near, city.layout.slot_count())
  set_all_false(edit @is_served, city.layout.slot_count())
}

internal fn Coverage.add_spot(edit self, city: City, cell: Cell) {
  proved require @is_right(city), city.has(cell)
  claim @is_right(city) and @settings == old @settings and @cells == old @cells + [cell]

  steps = @settings.separation - 1
  if fits_in_patch(@settings.separation) {
    @add_surveyed_spot(city, cell, ride_within(city, cell, steps))
    return
  }

  @spots.set(cell, true)
  @rides.search(city, cell, @settings.reach())
  mark_found(city, @rides, edit @is_served)
  @rides.go_further(city, steps - @settings.reach())
  mark_found(city, @rides, edit @is_near)
  @cells = proof_only(@cells + [cell])
}

inline fn mark_found(city: City, rides: RideFinder, edit marks: [Bool]) {
  proved require rides.has_searched(city), marks.size == city.layout.slot_count()
  claim every cell: Cell {
    if city.has(cell) {
      is_marked(city, marks, cell)
        == (is_marked(city, old marks, cell) or city.is_within(rides.from, rides.steps, cell))
    }
  }

  for done, slot in rides.found {
    invariant every cell: Cell {
      if city.has(cell) {
        is_marked(city, marks, cell)
          == (is_marked(city, old marks, cell) or rides.cells[..done].has(cell))
      }
    }

    marks[slot] = true
  }
}

// Adds a spot whose patch is already known.
internal inline fn Coverage.add_surveyed_spot(edit self, city: City, cell: Cell, patch: [u32]) {
  proved require @is_right(city), city.has(cell), fits_in_patch(@settings.separation)
  proved require is_ride_patch(city, patch, cell, @settings.separation - 1)
  claim @is_right(city) and @settings == old @settings and @cells == old @cells + [cell]

  @spots.set(cell, true)
  paint(edit @near, cell, @settings.separation - 1, patch, proof_only(city))
  @cells = proof_only(@cells + [cell])
}

// Whether a spot is nearer to a cell than the separation.
internal inline fn Coverage.is_near_spot(self, city: City, cell: Cell) -> Bool {
  proved require @is_right(city), city.has(cell)
  claim result == city.is_near_any(@cells, @settings.separation - 1, cell)

  if fits_in_patch(@settings.separation) {
    @near.has(cell)
  } else {
    @is_near[city.layout.slot_of(cell)]
  }
}

// Lists the spots that are nearer to a cell than the separation.
internal fn Coverage.spots_near(edit self, city: City, cell: Cell) -> List<Cell> {
  proved require @is_right(city), city.has(cell)
  claim @is_right(city) and @settings == old @settings and @cells == old @cells
  claim every spot: Cell {
    result.has(spot) == (@cells.has(spot) and city.is_within(cell, @settings.separation - 1, spot))
  }

  steps = @settings.separation - 1
  if fits_in_patch(@settings.separation) { return spots_within(city, @spots, cell, steps) }
  @rides.search(city, cell, steps)
  reached = @rides.found.map(slot => city.layout.cell(slot))
  prove every index, other in reached { other == @rides.cells[index] }
  reached.filter(near => @spots.has(near))
}

// Demand less supply in a cell's area, apart from what a spot serves.
internal fn Coverage.shortfall(edit self, city: City, heatmap: Heatmap, cell: Cell) -> Int {
  proved require @is_right(city), city.has(cell), heatmap.fits(city)
  claim @is_right(city) and @settings == old @settings and @cells == old @cells
  claim result == heatmap.shortfall_around(city, cell, @settings.reach(), @cells)

  if fits_in_patch(@settings.separation) {
    return unserved_shortfall_within(city, heatmap, @spots, cell, @settings.reach(), @cells)
  }

  @rides.search(city, cell, @settings.reach())
  rows = city.layout.rows_near(Rows { start: cell.row, end: cell.row + 1 }, @settings.reach())
  prove every other in @rides.cells { rows.has(other.row) } by {
    ride_is_short(city, cell, @settings.reach(), other)
  }

  var shortfall = 0
  for number, band in heatmap.bands {
    invariant shortfall
      == unserved_in(city, heatmap, @is_served, @rides.cells, 0, heatmap.rows_before(number))

    if band.rows.end <= rows.start or rows.end <= band.rows.start { continue }
    shortfall += found_shortfall(city, band, @rides, @is_served, proof_only(heatmap))
  }

  proof found_adds_up(city, heatmap, @is_served, @rides.cells, cell, @settings.reach(), @cells)
  shortfall
}

// Demand less supply in the cells of a band that a search has found, and that no spot serves.
inline fn found_shortfall(
  city: City,
  band: Band,
  rides: RideFinder,
  is_served: [Bool],
  heatmap: ProofOnly<Heatmap>,
) -> Int {
  proved require rides.lists_cells(city), heatmap.agrees_with(city, band)
  claim result == unserved_in(city, heatmap, is_served, rides.cells, band.rows.start, band.rows.end)

  stride = city.layout.stride()
  var shortfall = 0
  for done, slot in rides.found {
    invariant shortfall
      == unserved_in(city, heatmap, is_served, rides.cells[..done], band.rows.start, band.rows.end)

    spec cell = rides.cells[done]
    proof index_is_inside(
      stride,
      band.rows.end - band.rows.start,
      cell.column,
      cell.row - band.rows.start,
    )
    if band.rows.start * stride <= slot < band.rows.end * stride and not is_served[slot] {
      prove band.demand.at(slot - band.demand.top * stride)
        == heatmap.demand_at(cell.column, cell.row)
      shortfall += Int(band.demand.at_slot(slot)) - band.supply.at_slot(slot)
    }
  }

  shortfall
}

fn set_all_false(edit marks: List<Bool>, size: Size) {
  claim marks.size == size and every mark in marks { not mark }

  marks.clear()
  marks.grow_to(size, false)
}

// Its bits and marks are those of the spots in `cells`.
internal spec fn Coverage.is_right(self, city: City) -> Bool {
  opaque

  claim if result {
    every spot in @cells { city.has(spot) }
  }

  steps = @settings.separation - 1
  @spots.fits(city.layout)
    and @near.fits(city.layout)
    and (every spot in @cells { city.has(spot) })
    and (every cell: Cell { @spots.bit(cell.column, cell.row) == @cells.has(cell) })
    and if fits_in_patch(@settings.separation) {
      every cell: Cell {
        @near.bit(cell.column, cell.row) == city.is_near_any(@cells, steps, cell)
      }
    } else {
      @rides.is_ready(city)
        and marks_near(city, @is_near, @cells, steps)
        and marks_near(city, @is_served, @cells, @settings.reach())
    }
}

spec fn marks_near(city: City, marks: [Bool], spots: [Cell], steps: Int) -> Bool {
  marks.size == city.layout.slot_count() and every cell: Cell {
    if city.has(cell) {
      is_marked(city, marks, cell) == city.is_near_any(spots, steps, cell)
    }
  }
}

spec fn is_marked(city: City, marks: [Bool], cell: Cell) -> Bool {
  marks.get(city.layout.slot_at(cell)) else false
}
