// What the spots that have been chosen so far cover: where no new spot may go, and which cells'
// orders they serve.
//
// With a short separation, rides are worked out in patches. With a long one, they're searched cell
// by cell.

import ./bitmap { Bitmap }
import ./city { City }
import ./heatmap { Heatmap }
import ./hex { Cell, Rows }
import ./patches { paint, ride_within, spots_within, unserved_shortfall_within }
import ./rides { RideFinder }
import ./settings { Separation, Settings }

internal fn fits_in_patch(separation: Separation) -> Bool { separation <= 16 }

internal type Coverage {
  settings: Settings = Settings {},
  spots: Bitmap,

  // With a short separation, the cells that are nearer to a spot than that.
  near: Bitmap,

  // With a long one, the same for each slot, and whether it's in a spot's area.
  is_near: List<Bool> = [],
  is_served: List<Bool> = [],
  rides: RideFinder,
}

internal fn Coverage.new() -> Coverage {
  Coverage { spots: Bitmap.new(), near: Bitmap.new(), rides: RideFinder.new() }
}

// Forgets every spot, and reuses the memory.
internal fn Coverage.reset(edit self, city: City, settings: Settings) {
  @settings = settings
  @spots.reset(city.layout)
  @near.reset(city.layout)
  if fits_in_patch(settings.separation) { return }

  @rides.reset(city)
  set_all_false(edit @is_near, city.layout.slot_count())
  set_all_false(edit @is_served, city.layout.slot_count())
}

internal fn Coverage.add_spot(edit self, city: City, cell: Cell) {
  steps = @settings.separation - 1
  if fits_in_patch(@settings.separation) {
    @add_surveyed_spot(cell, ride_within(city, cell, steps))
    return
  }

  @spots.set(cell, true)
  @rides.search(city, cell, @settings.reach())
  for slot in @rides.found { @is_served[slot] = true }
  @rides.go_further(city, steps - @settings.reach())
  for slot in @rides.found { @is_near[slot] = true }
}

// Adds a spot whose patch is already known.
internal inline fn Coverage.add_surveyed_spot(edit self, cell: Cell, patch: [u32]) {
  @spots.set(cell, true)
  paint(edit @near, cell, @settings.separation - 1, patch)
}

// Whether a spot is nearer to a cell than the separation.
internal inline fn Coverage.is_near_spot(self, city: City, cell: Cell) -> Bool {
  if fits_in_patch(@settings.separation) { @near.has(cell) } else { @is_near[slot_of(city, cell)] }
}

// Lists the spots that are nearer to a cell than the separation.
internal fn Coverage.spots_near(edit self, city: City, cell: Cell) -> List<Cell> {
  steps = @settings.separation - 1
  if fits_in_patch(@settings.separation) { return spots_within(city, @spots, cell, steps) }
  @rides.search(city, cell, steps)
  @rides.found.map(slot => city.layout.cell(slot)).filter(near => @spots.has(near))
}

// Demand less supply in a cell's area, apart from what a spot serves.
internal fn Coverage.shortfall(edit self, city: City, heatmap: Heatmap, cell: Cell) -> Int {
  if fits_in_patch(@settings.separation) {
    return unserved_shortfall_within(city, heatmap, @spots, cell, @settings.reach())
  }

  @rides.search(city, cell, @settings.reach())
  stride = city.layout.stride()
  reach = city.layout.rows_near(Rows { start: cell.row, end: cell.row + 1 }, @settings.reach())
  heatmap.bands.sum(band => {
    if band.rows.end <= reach.start or reach.end <= band.rows.start { return 0 }
    @rides.found.sum(slot => {
      if not (band.rows.start * stride <= slot < band.rows.end * stride) or @is_served[slot] {
        return 0
      }

      Int(band.demand.at_slot(slot)) - band.supply.at_slot(slot)
    })
  })
}

fn slot_of(city: City, cell: Cell) -> Size {
  city.layout.slot(cell) else panic("a spot or a peak is on the grid")
}

fn set_all_false(edit marks: List<Bool>, size: Size) {
  marks.clear()
  marks.grow_to(size, false)
}
