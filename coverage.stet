// What the spots that have been chosen so far cover: where no new spot may go, and which cells'
// orders they serve.
//
// With a short separation, rides are worked out in patches. With a long one, they're searched cell
// by cell.

import ./bitmap { Bitmap }
import ./city { City }
import ./heatmap { Heatmap }
import ./hex { Cell, Rows }
import ./patches { is_ride, paint, ride_within, spots_within, unserved_shortfall_within }
import ./rides { RideFinder }
import ./settings { Separation, Settings }

internal fn fits_in_patch(separation: Separation) -> Bool { separation <= 16 }

internal type Coverage {
  internal readonly settings: Settings = Settings {},
  internal readonly cells: ProofOnly<List<Cell>> = proof_only([]),
  spots: Bitmap,

  // With a short separation, the cells that are nearer to a spot than that.
  near: Bitmap,

  // With a long one, the same for each slot, and whether it's in a spot's area.
  is_near: List<Bool> = [],
  is_served: List<Bool> = [],
  rides: RideFinder,
}

internal fn Coverage.new() -> Coverage {
  Coverage { spots: Bitmap.new(), near: Bitmap.new(), rides: RideFinder.new() }
}

// Forgets every spot, and reuses the memory.
internal fn Coverage.reset(edit self, city: City, settings: Settings) {
  claim @is_right(city) and @settings == settings and @cells.is_empty()

  @settings = settings
  @cells = proof_only([])
  @spots.reset(city.layout)
  @near.reset(city.layout)
  if fits_in_patch(settings.separation) { return }

  @rides.reset(city)
  set_all_false(edit @is_near, city.layout.slot_count())
  set_all_false(edit @is_served, city.layout.slot_count())
}

internal fn Coverage.add_spot(edit self, city: City, cell: Cell) {
  proved require @is_right(city), city.has(cell)
  claim @is_right(city) and @settings == old @settings and @cells == old @cells + [cell]

  steps = @settings.separation - 1
  if fits_in_patch(@settings.separation) {
    @add_surveyed_spot(city, cell, ride_within(city, cell, steps))
    return
  }

  @spots.set(cell, true)
  @rides.search(city, cell, @settings.reach())
  mark_found(city, @rides, edit @is_served)
  @rides.go_further(city, steps - @settings.reach())
  mark_found(city, @rides, edit @is_near)
  @cells = proof_only(@cells + [cell])
}

inline fn mark_found(city: City, rides: RideFinder, edit marks: [Bool]) {
  proved require rides.has_searched(city), marks.size == city.layout.slot_count()
  claim every cell: Cell {
    if city.has(cell) {
      is_marked(city, marks, cell)
        == (is_marked(city, old marks, cell) or city.is_within(rides.from, rides.steps, cell))
    }
  }

  for done, slot in rides.found {
    invariant every cell: Cell {
      if city.has(cell) {
        is_marked(city, marks, cell)
          == (is_marked(city, old marks, cell) or rides.cells[..done].has(cell))
      }
    }

    marks[slot] = true
  }
}

// Adds a spot whose patch is already known.
internal inline fn Coverage.add_surveyed_spot(edit self, city: City, cell: Cell, patch: [u32]) {
  proved require @is_right(city), city.has(cell), fits_in_patch(@settings.separation)
  proved require is_ride(city, patch, cell, @settings.separation - 1)
  claim @is_right(city) and @settings == old @settings and @cells == old @cells + [cell]

  @spots.set(cell, true)
  paint(edit @near, cell, @settings.separation - 1, patch, proof_only(city))
  @cells = proof_only(@cells + [cell])
}

// Whether a spot is nearer to a cell than the separation.
internal inline fn Coverage.is_near_spot(self, city: City, cell: Cell) -> Bool {
  proved require @is_right(city), city.has(cell)
  claim result == is_near_any(city, @cells, @settings.separation - 1, cell)

  if fits_in_patch(@settings.separation) { @near.has(cell) } else { @is_near[slot_of(city, cell)] }
}

// Lists the spots that are nearer to a cell than the separation.
internal fn Coverage.spots_near(edit self, city: City, cell: Cell) -> List<Cell> {
  proved require @is_right(city), city.has(cell)
  claim @is_right(city) and @settings == old @settings and @cells == old @cells
  claim every spot: Cell {
    result.has(spot) == (@cells.has(spot) and city.is_within(cell, @settings.separation - 1, spot))
  }

  steps = @settings.separation - 1
  if fits_in_patch(@settings.separation) { return spots_within(city, @spots, cell, steps) }
  @rides.search(city, cell, steps)
  reached = @rides.found.map(slot => city.layout.cell(slot))
  prove every index, other in reached { other == @rides.cells[index] }
  reached.filter(near => @spots.has(near))
}

// Demand less supply in a cell's area, apart from what a spot serves.
internal fn Coverage.shortfall(edit self, city: City, heatmap: Heatmap, cell: Cell) -> Int {
  proved require @is_right(city), city.has(cell)
  claim @is_right(city) and @settings == old @settings and @cells == old @cells

  if fits_in_patch(@settings.separation) {
    return unserved_shortfall_within(city, heatmap, @spots, cell, @settings.reach())
  }

  @rides.search(city, cell, @settings.reach())
  stride = city.layout.stride()
  reach = city.layout.rows_near(Rows { start: cell.row, end: cell.row + 1 }, @settings.reach())
  heatmap.bands.sum(band => {
    if band.rows.end <= reach.start or reach.end <= band.rows.start { return 0 }
    @rides.found.sum(slot => {
      if not (band.rows.start * stride <= slot < band.rows.end * stride) or @is_served[slot] {
        return 0
      }

      Int(band.demand.at_slot(slot)) - band.supply.at_slot(slot)
    })
  })
}

fn slot_of(city: City, cell: Cell) -> Size {
  city.layout.slot(cell) else panic("a spot or a peak is on the grid")
}

fn set_all_false(edit marks: List<Bool>, size: Size) {
  claim marks.size == size and every mark in marks { not mark }

  marks.clear()
  marks.grow_to(size, false)
}

// There's a ride of at most this many steps from one of the spots to a cell.
internal spec fn is_near_any(city: City, spots: [Cell], steps: Int, cell: Cell) -> Bool {
  any spot in spots { city.is_within(spot, steps, cell) }
}

// Its bits and marks are those of the spots in `cells`.
internal spec fn Coverage.is_right(self, city: City) -> Bool {
  opaque

  claim if result {
    every spot in @cells { city.has(spot) }
  }

  steps = @settings.separation - 1
  @spots.fits(city.layout)
    and @near.fits(city.layout)
    and (every spot in @cells { city.has(spot) })
    and (every cell: Cell { @spots.bit(cell.column, cell.row) == @cells.has(cell) })
    and if fits_in_patch(@settings.separation) {
      every cell: Cell {
        @near.bit(cell.column, cell.row) == is_near_any(city, @cells, steps, cell)
      }
    } else {
      @rides.is_ready(city)
        and marks_near(city, @is_near, @cells, steps)
        and marks_near(city, @is_served, @cells, @settings.reach())
    }
}

spec fn marks_near(city: City, marks: [Bool], spots: [Cell], steps: Int) -> Bool {
  marks.size == city.layout.slot_count() and every cell: Cell {
    if city.has(cell) {
      is_marked(city, marks, cell) == is_near_any(city, spots, steps, cell)
    }
  }
}

spec fn is_marked(city: City, marks: [Bool], cell: Cell) -> Bool {
  marks.get(city.layout.slot_at(cell)) else false
}
