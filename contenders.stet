// Lists the cells that could be spots, best first. Each band's are found on a core of its own.

import parallel
import sorted/numbers
import ./city { City }
import ./coverage { fits_in_patch }
import ./heatmap { Band, Heatmap }
import ./hex { Cell }
import ./patches { patch_height, survey }
import ./peaks { find_peaks }
import ./settings { Settings }
import ./spots { Spot }

// An existing spot that's still allowed. Nearly all of them stay, so if the separation fits in a
// patch, each is surveyed in advance. `shortfall` is then demand less supply in its whole area.
internal data Held { place: u32, couriers: Size, shortfall: Int }

// Numbers that leave in order of their unmet demand, and then with the least first. Each key has
// the inverse of the unmet demand in its high half, and the number in its low half.
internal type Line { keys: List<u64> = [], taken: Size = 0 }

inline fn Line.add(edit self, unmet: u32, number: u32) { @keys.push(u64(~unmet) << 32 | number) }

// The unmet demand of the number at the front.
internal inline fn Line.best(self) -> u32? { @keys.get(@taken).map(key => ~u32(key >> 32)) }

internal inline fn Line.take_best(edit self) -> u32 {
  @taken += 1
  u32.wrap(@keys[@taken - 1])
}

// `peak_line` has places. `held_line` has indexes into `held`, which is in reading order, and whose
// patches are one after another in `patches`.
internal data Contenders {
  peak_line: Line = Line {},
  held_line: Line = Line {},
  held: List<Held> = [],
  patches: List<u32> = [],
}

// A place is a cell in 32 bits. Places are in reading order.
inline fn place_of(cell: Cell) -> u32 { u32(cell.row << 16 | cell.column) }

internal inline fn cell_at(place: u32) -> Cell { Cell { column: place & 0xffff, row: place >> 16 } }

// Leaves out the peaks that have less than `floor` unmet.
internal fn line_up(
  city: City,
  heatmap: Heatmap,
  existing: [Spot],
  floor: u32,
  settings: Settings,
) -> Contenders {
  parts = parallel.map(heatmap.bands, band => {
    var part = Contenders {}
    for cell in find_peaks(city, band, floor) {
      part.peak_line.add(band.unmet(cell), place_of(cell))
    }

    for spot in held_in(city, band, existing) {
      part.hold(city, heatmap, band, existing[spot], settings)
    }

    part
  })

  var all = Contenders {}
  all.held.reserve_exact(parts.sum(part => part.held.size))
  all.patches.reserve_exact(parts.sum(part => part.patches.size))
  for part in parts {
    all.peak_line.keys.extend(part.peak_line.keys)
    for key in part.held_line.keys { all.held_line.keys.push(key + u64(all.held.size)) }
    all.held.extend(part.held)
    all.patches.extend(part.patches)
  }

  numbers.sort_u64s(edit all.peak_line.keys)
  numbers.sort_u64s(edit all.held_line.keys)
  all
}

// The indexes of a band's existing spots that are still allowed, in reading order. If a cell is
// listed twice, the last one counts.
fn held_in(city: City, band: Band, existing: [Spot]) -> List<u32> {
  var keys = List<u64>()
  for index, spot in existing {
    if band.rows.has(spot.cell.row) and city.can_wait(spot.cell) {
      keys.push(u64(place_of(spot.cell)) << 32 | ~u32(index))
    }
  }

  numbers.sort_u64s(edit keys)
  keys.dedup_by(key => key >> 32)
  keys.map(key => ~u32.wrap(key))
}

inline fn Contenders.hold(
  edit self,
  city: City,
  heatmap: Heatmap,
  band: Band,
  spot: Spot,
  settings: Settings,
) {
  shortfall = if fits_in_patch(settings.separation) {
    survey(city, heatmap, spot.cell, settings.separation - 1, edit @patches)
  } else {
    0
  }

  @held_line.add(band.unmet(spot.cell), u32(@held.size))
  @held.push(Held { place: place_of(spot.cell), couriers: spot.couriers, shortfall })
}

internal inline fn Contenders.patch(self, index: u32, settings: Settings) -> [u32] {
  @patches.chunk(index, patch_height(settings.separation - 1))
}
