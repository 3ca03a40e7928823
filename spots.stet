// Chooses waiting spots from a heatmap's peaks and the existing spots.
//
// All of them compete in one queue, in which an existing spot has a head start of the margin. So
// whatever crowds one out, by being near it or by filling the list, is better by the margin.

import ./city { City }
import ./coverage { Coverage }
import ./heatmap { Heatmap }
import ./hex { Cell }
import ./peaks { find_peaks }
import ./settings { CellOrders, CourierLoad, Orders, Settings }

pub data Spot {
  cell: Cell,

  // How many couriers it could use, on top of those who are idle in its area.
  couriers: Size,

  // The smoothed unmet demand in its cell, which is what makes one spot better than another.
  unmet: Orders,
}

// A cell that could be a spot. Its rank is its unmet demand, in ten-thousandths of an order, plus
// any head start.
data Contender { rank: Int, slot: u32, is_existing: Bool }

// Working memory, which is kept from one call to the next only to save allocating it.
internal type Chooser { coverage: Coverage }

internal fn Chooser.new() -> Chooser { Chooser { coverage: Coverage.new() } }

// Returns the spots, best first.
internal fn Chooser.choose(
  edit self,
  city: City,
  heatmap: Heatmap,
  existing: [Spot],
  settings: Settings,
) -> List<Spot> {
  require existing.size <= settings.max_spots
  tested claim result.size <= settings.max_spots
  tested claim every spot in result { city.can_wait(spot.cell) }
  tested claim every spot in result { spot.unmet.units == heatmap.unmet(spot.cell).units }
  tested claim every held in existing {
    bar = heatmap.unmet(held.cell).units + max(settings.margin.units, 1)
    not city.can_wait(held.cell)
      or stays_or_moves(held.cell, bar, result, settings)
      or is_crowded_out(bar, existing, result, settings)
  }

  @coverage.reset(city, settings)
  advised = Map.of(existing, spot => (spot.cell, spot.couriers))

  // A heap saves sorting the many peaks that are never reached.
  var queue = Heap.of(contenders(city, heatmap, advised.keys(), settings.margin), goes_before)
  var spots = List<Spot>()
  while spots.size < settings.max_spots {
    contender = queue.pop(goes_before) else break
    slot = contender.slot
    cell = city.layout.cell(slot)
    if not city.can_wait(cell) { continue }

    // An existing spot can also be near one that isn't better, if the city or settings have
    // changed.
    unmet = heatmap.unmet(cell)
    if @coverage.is_near_spot(city, cell) {
      if not contender.is_existing or @has_better_near(city, heatmap, cell, settings.margin) {
        continue
      }
    }

    shortfall = @coverage.shortfall(city, heatmap, cell)
    couriers = couriers_for(shortfall, settings.orders_per_courier, advised.get(cell))
    if couriers == 0 and not contender.is_existing { continue }

    spots.push(Spot { cell, couriers, unmet })
    @coverage.add_spot(city, cell)
  }

  spots.sorted_by(spot => (-spot.unmet, spot.cell.row, spot.cell.column))
}

// Whether one of the spots is too near a cell, and is better than it by the margin.
fn Chooser.has_better_near(
  edit self,
  city: City,
  heatmap: Heatmap,
  cell: Cell,
  margin: CellOrders,
) -> Bool {
  unmet = heatmap.unmet(cell)
  @coverage.spots_near(city, cell).any(rival => is_better(heatmap.unmet(rival), unmet, margin))
}

// Lists the peaks, and the existing spots that are on the grid.
fn contenders(
  city: City,
  heatmap: Heatmap,
  existing: [Cell],
  margin: CellOrders,
) -> List<Contender> {
  var found = heatmap.bands.flat_map(band => find_peaks(city, band)).map(cell => {
    slot = city.layout.slot(cell) else panic("a peak is on the grid")
    Contender { rank: heatmap.unmet(cell).units, slot: u32(slot), is_existing: false }
  })

  for cell in existing {
    if city.layout.slot(cell) is some(slot) {
      rank = heatmap.unmet(cell).units + head_start(margin)
      found.push(Contender { rank, slot: u32(slot), is_existing: true })
    }
  }

  found
}

// Even with a margin of 0, a tie isn't better.
fn is_better(challenger: Orders, existing: Orders, margin: CellOrders) -> Bool {
  challenger > existing and challenger - existing >= margin
}

fn head_start(margin: CellOrders) -> Int { max(margin.units, 1) }

// A peak that's better by just the margin goes before an existing spot. Other ties go to the cell
// that's first in reading order.
fn goes_before(a: Contender, b: Contender) -> Bool {
  if a.rank != b.rank { return a.rank > b.rank }
  if a.is_existing != b.is_existing { return b.is_existing }
  a.slot < b.slot
}

// The nearest whole number of couriers to a shortfall, which is in ten-thousandths of an order. A
// number that's already advised stands while it's within three quarters of a courier, so that a
// need for about 4.5 doesn't flicker between 4 and 5.
fn couriers_for(shortfall: Int, load: CourierLoad, advised: Size?) -> Size {
  // The answer is never out by more than three quarters of a courier, or half of one at a new spot.
  claim 4 * (result * load.units - max(shortfall, 0)).abs() <= 3 * load.units
  claim if advised is none {
    2 * (result * load.units - max(shortfall, 0)).abs() <= load.units
  }

  need = i128(max(shortfall, 0))
  if advised is some(couriers) {
    error = need - i128(couriers) * load.units
    if 4 * max(error, -error) <= 3 * load.units { return couriers }
  }

  Size((need + load.units / 2) / load.units)
}

// The claims above are written in terms of these definitions, which are never compiled.

// The advice has a spot at this cell, or a nearby one whose unmet demand reaches the bar.
internal spec fn stays_or_moves(cell: Cell, bar: Int, advice: [Spot], settings: Settings) -> Bool {
  any spot in advice {
    spot.cell == cell
      or (spot.unmet.units >= bar and spot.cell.distance(cell) < settings.separation)
  }
}

// The advice is full, and has a spot that reaches the bar, as each of its new spots does.
internal spec fn is_crowded_out(
  bar: Int,
  existing: [Spot],
  advice: [Spot],
  settings: Settings,
) -> Bool {
  advice.size == settings.max_spots
    and (any spot in advice { spot.unmet.units >= bar })
    and every spot in advice {
      spot.unmet.units >= bar or existing.any(held => held.cell == spot.cell)
    }
}
