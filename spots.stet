// Chooses waiting spots from a heatmap's peaks and the existing spots.
//
// All of them compete in one queue, in which an existing spot has a head start of the margin. So
// whatever crowds one out, by being near it or by filling the list, is better by the margin.

import ./city { City }
import ./hex { Cell }
import ./peaks { PeakFinder }
import ./rides { RideFinder }
import ./settings { CellOrders, CourierLoad, Orders, Settings }
import ./smoothing { Layers }

pub data Spot {
  cell: Cell,

  // How many couriers it could use, on top of those who are idle in its area.
  couriers: Size,

  // The smoothed unmet demand in its cell, which is what makes one spot better than another.
  unmet: Orders,
}

// A cell that could be a spot. Its rank is its unmet demand, in ten-thousandths of an order, plus
// any head start.
data Contender { rank: Int, slot: u32, is_existing: Bool }

// Working memory, which is kept from one call to the next only to save allocating it.
internal type Chooser {
  peaks: PeakFinder,
  rides: RideFinder,
  is_near_spot: List<Bool> = [],
  is_served: List<Bool> = [],
}

internal fn Chooser.new() -> Chooser {
  Chooser { peaks: PeakFinder.new(), rides: RideFinder.new() }
}

// Returns the spots, best first.
internal fn Chooser.choose(
  edit self,
  city: City,
  layers: Layers,
  existing: [Spot],
  settings: Settings,
) -> List<Spot> {
  require layers.demand.size == city.flags.size, layers.supply.size == city.flags.size
  claim result.size <= settings.max_spots
  claim every spot in result { city.can_wait(spot.cell) }

  set_all_false(edit @is_near_spot, city.flags.size)
  set_all_false(edit @is_served, city.flags.size)

  advised = Map.of(existing, spot => (spot.cell, spot.couriers))

  // A heap saves sorting the many peaks that are never reached.
  var queue = Heap.of(@contenders(city, layers, advised.keys(), settings.margin), goes_before)
  var spots = List<Spot>()
  while spots.size < settings.max_spots {
    contender = queue.pop(goes_before) else break
    slot = contender.slot
    cell = city.layout.cell(slot)
    if not city.can_wait(cell) { continue }

    unmet = Orders.units(layers.unmet(slot))
    if @is_near_spot[slot] {
      if not contender.is_existing { continue }

      // Two existing spots can be too near, if the city or the settings have changed.
      @rides.search(city, slot, settings.separation - 1)
      is_replaced = spots.any(spot => {
        is_better(spot.unmet, unmet, settings.margin) and @rides.has(city, spot.cell)
      })

      if is_replaced { continue }
    }

    @rides.search(city, slot, settings.reach())
    couriers = couriers_for(@shortfall(layers), settings.orders_per_courier, advised.get(cell))
    if couriers == 0 and not contender.is_existing { continue }

    spots.push(Spot { cell, couriers, unmet })
    for served in @rides.found { @is_served[served] = true }
    @rides.search(city, slot, settings.separation - 1)
    for near in @rides.found { @is_near_spot[near] = true }
  }

  spots.sorted_by(spot => (-spot.unmet, spot.cell.row, spot.cell.column))
}

// Lists the peaks, and the existing spots that are on the grid.
fn Chooser.contenders(
  edit self,
  city: City,
  layers: Layers,
  existing: [Cell],
  margin: CellOrders,
) -> List<Contender> {
  require layers.demand.size == city.flags.size, layers.supply.size == city.flags.size

  var contenders = @peaks.find(city, layers)
    .map(slot => Contender { rank: layers.unmet(slot), slot, is_existing: false })
  for cell in existing {
    if city.layout.slot(cell) is some(slot) {
      rank = Int(layers.unmet(slot)) + head_start(margin)
      contenders.push(Contender { rank, slot: u32(slot), is_existing: true })
    }
  }

  contenders
}

// Demand less supply in the area that was last searched, apart from what another spot serves.
fn Chooser.shortfall(self, layers: Layers) -> Int {
  @rides.found.sum(slot => {
    if @is_served[slot] { 0 } else { Int(layers.demand[slot]) - layers.supply[slot] }
  })
}

// Even with a margin of 0, a tie isn't better.
fn is_better(challenger: Orders, existing: Orders, margin: CellOrders) -> Bool {
  challenger > existing and challenger - existing >= margin
}

fn head_start(margin: CellOrders) -> Int { max(margin.units, 1) }

// A peak that's better by just the margin goes before an existing spot. Other ties go to the cell
// that's first in reading order.
fn goes_before(a: Contender, b: Contender) -> Bool {
  if a.rank != b.rank { return a.rank > b.rank }
  if a.is_existing != b.is_existing { return b.is_existing }
  a.slot < b.slot
}

// The nearest whole number of couriers to a shortfall, which is in ten-thousandths of an order. A
// number that's already advised stands while it's within three quarters of a courier, so that a
// need for about 4.5 doesn't flicker between 4 and 5.
fn couriers_for(shortfall: Int, load: CourierLoad, advised: Size?) -> Size {
  // The answer is never out by more than three quarters of a courier, or half of one at a new spot.
  claim 4 * (result * load.units - max(shortfall, 0)).abs() <= 3 * load.units
  claim if advised is none {
    2 * (result * load.units - max(shortfall, 0)).abs() <= load.units
  }

  need = i128(max(shortfall, 0))
  if advised is some(couriers) {
    error = need - i128(couriers) * load.units
    if 4 * max(error, -error) <= 3 * load.units { return couriers }
  }

  Size((need + load.units / 2) / load.units)
}

fn set_all_false(edit marks: List<Bool>, size: Size) {
  marks.clear()
  marks.grow_to(size, false)
}
