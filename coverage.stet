// What the spots that have been chosen so far cover: where no new spot may go, and which cells'
// orders they serve.
//
// With a short separation, rides are worked out in patches. With a long one, they're searched cell
// by cell.

import ./bitmap { Bitmap }
import ./city { City }
import ./heatmap { Heatmap }
import ./hex { Cell }
import ./patches { paint, ride_within, spots_within, unserved_shortfall_within }
import ./rides { RideFinder }
import ./settings { Separation, Settings }

internal fn fits_in_patch(separation: Separation) -> Bool { separation <= 16 }

internal type Coverage {
  settings: Settings = Settings {},
  spots: Bitmap,

  // The cells that are nearer to a spot than the separation.
  near: Bitmap,

  // These are only used with a long separation.
  rides: RideFinder,
  is_served: List<Bool> = [],
}

internal fn Coverage.new() -> Coverage {
  Coverage { spots: Bitmap.new(), near: Bitmap.new(), rides: RideFinder.new() }
}

// Forgets every spot, and reuses the memory.
internal fn Coverage.reset(edit self, city: City, settings: Settings) {
  @settings = settings
  @spots.reset(city.layout)
  @near.reset(city.layout)
  if fits_in_patch(settings.separation) { return }

  @rides.reset(city)
  @is_served.clear()
  @is_served.grow_to(city.layout.slot_count(), false)
}

internal fn Coverage.add_spot(edit self, city: City, cell: Cell) {
  steps = @settings.separation - 1
  if fits_in_patch(@settings.separation) {
    @add_surveyed_spot(cell, ride_within(city, cell, steps))
    return
  }

  @spots.set(cell, true)
  @rides.search(slot_of(city, cell), @settings.reach())
  for slot in @rides.found { @is_served[slot] = true }
  @rides.search(slot_of(city, cell), steps)
  for slot in @rides.found { @near.set(city.layout.cell(slot), true) }
}

// Adds a spot whose patch is already known.
internal inline fn Coverage.add_surveyed_spot(edit self, cell: Cell, patch: [u32]) {
  @spots.set(cell, true)
  paint(edit @near, cell, @settings.separation - 1, patch)
}

// Whether a spot is nearer to a cell than the separation.
internal inline fn Coverage.is_near_spot(self, cell: Cell) -> Bool { @near.has(cell) }

// Lists the spots that are nearer to a cell than the separation.
internal fn Coverage.spots_near(edit self, city: City, cell: Cell) -> List<Cell> {
  steps = @settings.separation - 1
  if fits_in_patch(@settings.separation) { return spots_within(city, @spots, cell, steps) }
  @rides.search(slot_of(city, cell), steps)
  @rides.found.map(slot => city.layout.cell(slot)).filter(near => @spots.has(near))
}

// Demand less supply in a cell's area, apart from what a spot serves.
internal fn Coverage.shortfall(edit self, city: City, heatmap: Heatmap, cell: Cell) -> Int {
  if fits_in_patch(@settings.separation) {
    return unserved_shortfall_within(city, heatmap, @spots, cell, @settings.reach())
  }

  @rides.search(slot_of(city, cell), @settings.reach())
  @rides.found.sum(slot => {
    part = city.layout.cell(slot)
    band = heatmap.band_of(part.row)
    if @is_served[slot] { 0 } else { Int(band.demand.get(part)) - band.supply.get(part) }
  })
}

fn slot_of(city: City, cell: Cell) -> Size {
  city.layout.slot(cell) else panic("a spot or a peak is on the grid")
}
