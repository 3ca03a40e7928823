// What the spots that have been chosen so far cover: where no new spot may go, and which cells'
// orders they serve.
//
// With a short separation, each question is answered from a patch around its cell. With a long one,
// each spot searches its surroundings and marks them.

import ./bitmap { Bitmap }
import ./city { City }
import ./heatmap { Heatmap }
import ./hex { Cell }
import ./patches { has_spot_within, shortfall_within, spots_within, unserved_shortfall_within }
import ./rides { RideFinder }
import ./settings { Separation, Settings }

internal fn fits_in_patch(separation: Separation) -> Bool { separation <= 16 }

internal type Coverage {
  settings: Settings = Settings {},
  spots: Bitmap,

  // These are only used with a long separation.
  rides: RideFinder,
  is_near: List<Bool> = [],
  is_served: List<Bool> = [],
}

internal fn Coverage.new() -> Coverage { Coverage { spots: Bitmap.new(), rides: RideFinder.new() } }

// Forgets every spot, and reuses the memory.
internal fn Coverage.reset(edit self, city: City, settings: Settings) {
  @settings = settings
  @spots.reset(city.layout)
  if fits_in_patch(settings.separation) { return }

  @rides.reset(city)
  set_all_false(edit @is_near, city.layout.slot_count())
  set_all_false(edit @is_served, city.layout.slot_count())
}

internal inline fn Coverage.add_spot(edit self, city: City, cell: Cell) {
  @spots.set(cell, true)
  if not fits_in_patch(@settings.separation) { @mark_around(city, cell) }
}

// Whether a spot is nearer to a cell than the separation.
internal inline fn Coverage.is_near_spot(self, city: City, cell: Cell) -> Bool {
  if not fits_in_patch(@settings.separation) { return @is_near[slot_of(city, cell)] }
  has_spot_within(city, @spots, cell, @settings.separation - 1)
}

// Lists the spots that are nearer to a cell than the separation.
internal fn Coverage.spots_near(edit self, city: City, cell: Cell) -> List<Cell> {
  steps = @settings.separation - 1
  if fits_in_patch(@settings.separation) { return spots_within(city, @spots, cell, steps) }
  @rides.search(slot_of(city, cell), steps)
  @rides.found.map(slot => city.layout.cell(slot)).filter(near => @spots.has(near))
}

// Demand less supply in a cell's area, apart from what a spot serves.
internal fn Coverage.shortfall(edit self, city: City, heatmap: Heatmap, cell: Cell) -> Int {
  if fits_in_patch(@settings.separation) {
    return unserved_shortfall_within(city, heatmap, @spots, cell, @settings.reach())
  }

  @rides.search(slot_of(city, cell), @settings.reach())
  @rides.found.sum(slot => {
    part = city.layout.cell(slot)
    band = heatmap.band_of(part.row)
    if @is_served[slot] { 0 } else { Int(band.demand.get(part)) - band.supply.get(part) }
  })
}

fn Coverage.mark_around(edit self, city: City, cell: Cell) {
  @rides.search(slot_of(city, cell), @settings.reach())
  for slot in @rides.found { @is_served[slot] = true }
  @rides.search(slot_of(city, cell), @settings.separation - 1)
  for slot in @rides.found { @is_near[slot] = true }
}

fn slot_of(city: City, cell: Cell) -> Size {
  city.layout.slot(cell) else panic("a spot or a peak is on the grid")
}

fn set_all_false(edit marks: List<Bool>, size: Size) {
  marks.clear()
  marks.grow_to(size, false)
}
