// Lists the cells that could be spots, best first. Each band's are found on a core of its own.

import parallel
import sorted/numbers
import ./city { City }
import ./coverage { fits_in_patch }
import ./heatmap { Band, Heatmap }
import ./hex { Cell }
import ./patches { shortfall_within }
import ./peaks { find_peaks }
import ./settings { Settings }
import ./spots { Spot }

// The amounts are in ten-thousandths of an order.
internal data Contender {
  column: u16,
  row: u16,
  unmet: u32,

  // Demand less supply in its whole area. It's only worked out if the separation fits in a patch.
  shortfall: Int,

  // The couriers that an existing spot asks for so far.
  advised: Size,
}

internal inline fn Contender.cell(self) -> Cell { Cell { column: @column, row: @row } }

// Contenders that leave in order of their unmet demand, and then in reading order. Each key has the
// inverse of one's unmet demand in its high half, and its index in its low half.
internal type Line { contenders: List<Contender>, keys: List<u64>, taken: Size = 0 }

fn Line.new(take contenders: List<Contender>) -> Line {
  var keys = List.filled_by(contenders.size, i => u64(~contenders[i].unmet) << 32 | u32(i))
  numbers.sort_u64s(edit keys)
  Line { contenders, keys }
}

// The unmet demand of the contender at the front.
internal inline fn Line.best(self) -> u32? { @keys.get(@taken).map(key => ~u32(key >> 32)) }

internal inline fn Line.take_best(edit self) -> Contender {
  @taken += 1
  @contenders[u32.wrap(@keys[@taken - 1])]
}

// Returns the existing spots that are still allowed, and the peaks with at least `floor` unmet.
internal fn line_up(
  city: City,
  heatmap: Heatmap,
  existing: [Spot],
  floor: u32,
  settings: Settings,
) -> (Line, Line) {
  found = parallel.map(heatmap.bands, band => {
    held = held_in(city, band, existing).map(index => {
      survey(city, heatmap, band, existing[index].cell, existing[index].couriers, settings)
    })

    (
      held,
      find_peaks(city, band, floor).map(cell => survey(city, heatmap, band, cell, 0, settings)),
    )
  })

  var held = List<Contender>(), peaks = List<Contender>()
  for (band_held, band_peaks) in found {
    held.extend(band_held)
    peaks.extend(band_peaks)
  }

  (Line.new(held), Line.new(peaks))
}

// The indexes of a band's existing spots that are still allowed, in reading order. If a cell is
// listed twice, the last one counts.
fn held_in(city: City, band: Band, existing: [Spot]) -> List<u32> {
  var keys = List<u64>()
  for index, spot in existing {
    if band.rows.has(spot.cell.row) and city.can_wait(spot.cell) {
      keys.push(u64(spot.cell.row) << 48 | u64(spot.cell.column) << 32 | ~u32(index))
    }
  }

  numbers.sort_u64s(edit keys)
  keys.dedup_by(key => key >> 32)
  keys.map(key => ~u32.wrap(key))
}

inline fn survey(
  city: City,
  heatmap: Heatmap,
  band: Band,
  cell: Cell,
  advised: Size,
  settings: Settings,
) -> Contender {
  shortfall = if fits_in_patch(settings.separation) {
    shortfall_within(city, heatmap, cell, settings.reach())
  } else {
    0
  }

  Contender {
    column: u16(cell.column),
    row: u16(cell.row),
    unmet: band.unmet(cell),
    shortfall,
    advised,
  }
}
