// What's in each spot's area. The spots are best first, so a cell that's within reach of several is
// in the area of the earliest.

part proofs/areas

import ./city { City, longer_ride }
import ./coverage { found_adds_up, is_marked, mark_found, marks_near, unserved_in }
import ./dispatch_promises { Shift }
import ./heatmap { Heatmap }
import ./hex { Cell }
import ./promises { cells_of }
import ./rides { RideFinder, Ring, last_ring }
import ./roster { Roster }
import ./settings { CourierLoad, Settings }
import ./spots { Couriers, Spot, couriers_for }
import ./spreading { listed_total }

// The spot whose area a courier is in, by its place in the advice, and the ride to it.
internal data Home { spot: Size, steps: Size }

// What limits the couriers that a spot can spare. Both are to the nearest courier.
internal data Balance {
  // Its area's smoothed demand, with a half rounded up.
  need: Couriers,

  // Its area's smoothed supply less that demand, with a half rounded down.
  excess: Int,
}

// Returns each courier's home, if they have one.
internal fn find_homes(
  city: City,
  spots: [Spot],
  reach: Size,
  roster: Roster,
  edit rides: RideFinder,
) -> List<Home?> {
  proved require rides.is_ready(city), roster.city == city
  claim rides.is_ready(city) and are_homes(city, cells_of(spots), reach, roster.cells, result)

  var homes = List<Home?>.filled(roster.size(), none)
  for number, spot in spots {
    invariant rides.is_ready(city)
      and are_homes(city, cells_of(spots)[..number], reach, roster.cells, homes)

    spec before = homes
    var ring = Ring.new(city, spot.cell)
    while ring.steps <= reach and not ring.slots.is_empty() {
      invariant rides.is_ready(city) and ring.is_around(city, spot.cell) and ring.steps <= reach + 1
      invariant are_settled(city, spot.cell, number, ring.steps, roster.cells, before, homes)

      spec nearer = homes
      couriers = roster.couriers_on(ring)
      for done, courier in couriers {
        invariant homes.size == nearer.size and every other, home in homes {
          home
            == if nearer[other] is none and couriers[..done].has(other) {
              Home { spot: number, steps: ring.steps }
            } else {
              nearer[other]
            }
        }

        if homes[courier] is none { homes[courier] = Home { spot: number, steps: ring.steps } }
      }

      proof ring_is_settled(
        city, spot.cell, number, ring.steps, roster.cells, before, nearer, homes,
      )
      rides.widen(city, edit ring, proof_only(spot.cell))
    }

    proof area_is_settled(
      city,
      cells_of(spots),
      number,
      reach,
      ring.steps,
      roster.cells,
      before,
      homes,
    )
  }

  homes
}

// Adds up the smoothed demand and supply of each spot's area.
internal fn find_balances(
  city: City,
  heatmap: Heatmap,
  spots: [Spot],
  settings: Settings,
  edit rides: RideFinder,
  shift: ProofOnly<Shift>,
) -> List<Balance> {
  proved require rides.is_ready(city), shift.is_on_grid()
  proved require shift == Shift { ..shift, city, heatmap, spots, settings }
  claim rides.is_ready(city)
  claim result.size == spots.size and are_balances(shift, result)

  var balances = List<Balance>(), is_served = List.filled(city.layout.slot_count(), false)
  for number, spot in spots {
    // The better spots have their balances, and `is_served` marks their areas.
    invariant balances.size == number and are_balances(shift, balances)

    rides.search(city, spot.cell, settings.reach())
    var demand = 0, shortfall = 0
    for done, slot in rides.found {
      invariant demand >= 0
        and demand == unserved_demand(city, heatmap, is_served, rides.cells[..done])
      invariant shortfall
        == unserved_in(city, heatmap, is_served, rides.cells[..done], 0, city.layout.rows)

      prove city.layout.cell(slot) == rides.cells[done]
      if is_served[slot] { continue }
      cell = city.layout.cell(slot)
      orders = heatmap.demand(cell).units
      demand += orders
      shortfall += orders - heatmap.supply(cell).units
    }

    proof demand_adds_up(shift, number, is_served, rides.cells)
    spec better = cells_of(spots)[..number]
    proof found_adds_up(city, heatmap, is_served, rides.cells, spot.cell, settings.reach(), better)

    load = settings.orders_per_courier
    balances.push(Balance {
      need: couriers_for(demand, load, none),
      excess: excess_for(shortfall, load),
    })

    mark_found(city, rides, edit is_served)
  }

  balances
}

// How many couriers too many there are, for a shortfall in ten-thousandths of an order.
fn excess_for(shortfall: Int, load: CourierLoad) -> Int {
  claim result == -(2 * shortfall + load.units).floor_div(2 * load.units)

  -(shortfall + load.units / 2).floor_div(load.units)
}

internal spec fn are_balances(shift: Shift, balances: [Balance]) -> Bool {
  every number, balance in balances {
    balance.need == shift.need(number) and balance.excess == shift.excess(number)
  }
}

// Each of the cells has the first spot that's within reach of it, if any is, and the ride to that.
internal spec fn are_homes(
  city: City,
  spots: [Cell],
  reach: Int,
  cells: [Cell],
  homes: [Home?],
) -> Bool {
  homes.size == cells.size
    and every courier, cell in cells { is_home(city, spots, reach, cell, homes[courier]) }
}

spec fn is_home(city: City, spots: [Cell], reach: Int, cell: Cell, found: Home?) -> Bool {
  home = found else return not city.is_near_any(spots, reach, cell)
  home.spot < spots.size
    and city.is_within(spots[home.spot], reach, cell)
    and city.is_exactly(spots[home.spot], home.steps, cell)
    and not city.is_near_any(spots[..home.spot], reach, cell)
}
