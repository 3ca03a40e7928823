// What's in each spot's area. The spots are best first, so a cell that's within reach of several is
// in the area of the earliest.

import ./city { City }
import ./coverage { mark_found }
import ./heatmap { Heatmap }
import ./rides { RideFinder, Ring }
import ./roster { Roster }
import ./settings { Settings }
import ./spots { Couriers, Spot, couriers_for }

// The spot whose area a courier is in, by its place in the advice, and the ride to it.
internal data Home { spot: Size, steps: Size }

// Returns each courier's home, if they have one.
internal fn find_homes(
  city: City,
  spots: [Spot],
  reach: Size,
  roster: Roster,
  edit rides: RideFinder,
) -> List<Home?> {
  var homes = List<Home?>.filled(roster.size(), none)
  for number, spot in spots {
    var ring = Ring.new(city, spot.cell)
    while ring.steps <= reach and not ring.slots.is_empty() {
      for courier in roster.couriers_on(ring) {
        if homes[courier] is none { homes[courier] = Home { spot: number, steps: ring.steps } }
      }

      rides.widen(city, edit ring, proof_only(spot.cell))
    }
  }

  homes
}

// Returns how many couriers it takes to meet the smoothed demand of each spot's area.
internal fn find_needs(
  city: City,
  heatmap: Heatmap,
  spots: [Spot],
  settings: Settings,
  edit rides: RideFinder,
) -> List<Couriers> {
  var needs = List<Couriers>(), is_served = List.filled(city.layout.slot_count(), false)
  for spot in spots {
    rides.search(city, spot.cell, settings.reach())
    var demand = 0
    for slot in rides.found {
      if not is_served[slot] { demand += heatmap.demand(city.layout.cell(slot)).units }
    }

    needs.push(couriers_for(demand, settings.orders_per_courier, none))
    mark_found(city, rides, edit is_served)
  }

  needs
}
