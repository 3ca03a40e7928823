// Lists the cells that could be spots, best first. Each band's are found on a core of its own.

import sorted/numbers
import ./city { City }
import ./coverage { fits_in_patch }
import ./heatmap { Band, Heatmap }
import ./hex { Cell }
import ./patches { patch_height, survey }
import ./peaks { find_peaks }
import ./settings { Settings }
import ./spots { Spot }

// An existing spot that's on the grid. Nearly all of them stay, so if the separation fits in a
// patch, each is surveyed in advance. `shortfall` is then demand less supply in its whole area.
internal data Held { place: u32, couriers: Size, shortfall: Int }

// Numbers that leave in order of their unmet demand, and then with the least first. Each key has
// the inverse of the unmet demand in its high half, and the number in its low half.
internal type Line { keys: List<u64> = [], taken: Size = 0 }

inline fn Line.add(edit self, unmet: u32, number: u32) { @keys.push(u64(~unmet) << 32 | number) }

fn Line.clear(edit self) {
  @keys.clear()
  @taken = 0
}

// The unmet demand of the number at the front.
internal inline fn Line.best(self) -> u32? { @keys.get(@taken).map(key => ~u32(key >> 32)) }

internal inline fn Line.take_best(edit self) -> u32 {
  @taken += 1
  u32.wrap(@keys[@taken - 1])
}

// Skips numbers from the front for as long as they pass a test.
internal inline fn Line.skip_while(edit self, is_skipped: fn(u32) -> Bool) {
  while @taken < @keys.size and is_skipped(u32.wrap(@keys[@taken])) { @taken += 1 }
}

// `peak_line` has places. `held_line` has indexes into `held`, which is in reading order, and whose
// patches are one after another in `patches`.
internal data Contenders {
  peak_line: Line = Line {},
  held_line: Line = Line {},
  held: List<Held> = [],
  patches: List<u32> = [],
}

internal fn Contenders.new() -> Contenders { Contenders {} }

// A place is a cell in 32 bits. Places are in reading order.
inline fn place_of(cell: Cell) -> u32 { u32(cell.row << 16 | cell.column) }

internal inline fn cell_at(place: u32) -> Cell { Cell { column: place & 0xffff, row: place >> 16 } }

// Lines up the existing spots, and the peaks that have at least `floor` unmet. `parts` is only
// working memory.
internal fn Contenders.line_up(
  edit self,
  city: City,
  heatmap: Heatmap,
  existing: [Spot],
  floor: u32,
  settings: Settings,
  edit parts: List<Contenders>,
) {
  proved require heatmap.fits(city)

  whole: ProofOnly<Heatmap> = proof_only(heatmap)
  parts.truncate(heatmap.bands.size)
  parts.grow_to(heatmap.bands.size, Contenders {})
  parts.parallel_each((number, edit part) => {
    // The parts are side by side in memory, so each is moved away from the others while it changes.
    var own = replace(edit part, Contenders {})
    own.clear()
    band = heatmap.bands[number]
    for cell in find_peaks(city, band, floor, whole) {
      own.peak_line.add(band.unmet(cell), place_of(cell))
    }

    for index in held_in(city, band, existing) {
      own.hold(city, heatmap, band, existing[index], settings)
    }

    part = own
  })

  @clear()
  for part in parts {
    @peak_line.keys.extend(part.peak_line.keys)
    for key in part.held_line.keys { @held_line.keys.push(key + u64(@held.size)) }
    @held.extend(part.held)
    @patches.extend(part.patches)
  }

  numbers.sort_u64s(edit @peak_line.keys)
  numbers.sort_u64s(edit @held_line.keys)
}

fn Contenders.clear(edit self) {
  @peak_line.clear()
  @held_line.clear()
  @held.clear()
  @patches.clear()
}

// The indexes of a band's existing spots that are on the grid, in reading order. If a cell is
// listed twice, the last one counts.
fn held_in(city: City, band: Band, existing: [Spot]) -> List<u32> {
  // The spots come in no order of rows, so a branch here would often be mispredicted.
  var indexes = List.filled(existing.size + 1, u32(0)), count = 0
  for index, spot in existing {
    indexes[count] = u32(index)
    count += Int((band.rows.start <= spot.cell.row) & (spot.cell.row < band.rows.end))
  }

  var keys = List<u64>()
  keys.reserve_exact(count)
  for index in indexes[..count] {
    cell = existing[index].cell
    if city.has(cell) { keys.push(u64(place_of(cell)) << 32 | ~index) }
  }

  numbers.sort_u64s(edit keys)
  keys.dedup_by(key => key >> 32)
  keys.map(key => ~u32.wrap(key))
}

inline fn Contenders.hold(
  edit self,
  city: City,
  heatmap: Heatmap,
  band: Band,
  spot: Spot,
  settings: Settings,
) {
  shortfall = if fits_in_patch(settings.separation) {
    survey(city, heatmap, spot.cell, settings.separation - 1, edit @patches)
  } else {
    0
  }

  @held_line.add(band.unmet(spot.cell), u32(@held.size))
  @held.push(Held { place: place_of(spot.cell), couriers: spot.couriers, shortfall })
}

internal inline fn Contenders.patch(self, index: u32, settings: Settings) -> [u32] {
  @patches.chunk(index, patch_height(settings.separation - 1))
}
