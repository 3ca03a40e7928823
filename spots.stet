// Chooses waiting spots from a heatmap's peaks.

import ./city { City }
import ./hex { Cell }
import ./peaks { PeakFinder }
import ./rides { RideFinder }
import ./settings { CourierLoad, Orders, Settings }
import ./smoothing { Layers }

pub data Spot {
  cell: Cell,

  // How many couriers it could use, on top of those who are idle in its area.
  couriers: Int,

  // The smoothed unmet demand in its cell, which is what makes one spot better than another.
  unmet: Orders,
}

// A cell that could be a spot. Its unmet demand is in ten-thousandths of an order.
data Contender { slot: u32, unmet: u32 }

// Working memory, which is kept from one call to the next only to save allocating it.
internal type Chooser { peaks: PeakFinder, rides: RideFinder, is_near_spot: List<Bool> = [] }

internal fn Chooser.new() -> Chooser {
  Chooser { peaks: PeakFinder.new(), rides: RideFinder.new() }
}

// Takes the contenders best first, and passes over any that's too near a spot or needs no courier.
internal fn Chooser.choose(
  edit self,
  city: City,
  layers: Layers,
  settings: Settings,
) -> List<Spot> {
  require layers.demand.size == city.flags.size, layers.supply.size == city.flags.size

  @is_near_spot.clear()
  @is_near_spot.grow_to(city.flags.size, false)

  // A heap saves sorting the many peaks that are never reached.
  contenders = @peaks.find(city, layers).map(slot => Contender { slot, unmet: layers.unmet(slot) })
  var queue = Heap.of(contenders, goes_before), spots = List<Spot>()
  while spots.size < settings.max_spots {
    contender = queue.pop(goes_before) else break
    if @is_near_spot[contender.slot] { continue }

    @rides.search(city, contender.slot, settings.reach())
    shortfall = @rides.found.sum(slot => Int(layers.demand[slot]) - layers.supply[slot])
    couriers = couriers_for(shortfall, settings.orders_per_courier)
    if couriers == 0 { continue }

    @rides.search(city, contender.slot, settings.separation - 1)
    for slot in @rides.found { @is_near_spot[slot] = true }
    cell = city.layout.cell(contender.slot)
    spots.push(Spot { cell, couriers, unmet: Orders.units(contender.unmet) })
  }

  spots
}

// A tie goes to the cell that's first in reading order.
fn goes_before(a: Contender, b: Contender) -> Bool {
  a.unmet > b.unmet or (a.unmet == b.unmet and a.slot < b.slot)
}

// The nearest whole number of couriers to a shortfall, which is in ten-thousandths of an order.
fn couriers_for(shortfall: Int, load: CourierLoad) -> Int {
  (max(shortfall, 0) + load.units / 2) / load.units
}
