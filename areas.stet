// Who and what is in each spot's area. The spots are best first, so a cell that's within reach of
// several is in the area of the earliest.

part proofs/areas

import ./city { City, longer_ride }
import ./dispatch_promises { Shift }
import ./heatmap { Heatmap, is_in_share }
import ./hex { Cell }
import ./promises { cells_of }
import ./rides { RideFinder, Ring, last_ring }
import ./roster { Roster }
import ./spots { Spot }
import ./spreading { listed_total, total_in }

// The spot whose area a courier is in, by its place in the advice, and the ride to it.
internal data Home { spot: Size, steps: Size }

// An area's smoothed demand and supply, in ten-thousandths of an order.
internal data Totals { demand: Int = 0, supply: Int = 0 }

// Each courier's home, if they have one, and each spot's totals.
internal data Areas { homes: List<Home?>, totals: List<Totals> }

// A cell of an area, and the ride to its spot. An area can be a whole city, so the numbers are kept
// small.
data AreaCell { slot: u32, steps: u32 }

internal fn find_areas(
  city: City,
  heatmap: Heatmap,
  spots: [Spot],
  reach: Size,
  roster: Roster,
  edit rides: RideFinder,
  shift: ProofOnly<Shift>,
) -> Areas {
  proved require rides.is_ready(city), shift.is_on_grid(), reach == shift.settings.reach()
  proved require shift == Shift { ..shift, city, heatmap, spots }
  proved require roster.city == city, roster.cells == shift.couriers.map(courier => courier.cell)
  claim rides.is_ready(city) and are_homes(shift, spots.size, result.homes)
  claim result.totals.size == spots.size and are_totals(shift, result.totals)

  var homes = List<Home?>.filled(roster.size(), none), totals = List<Totals>()
  var is_taken = List.filled(city.layout.slot_count(), false)
  for number, spot in spots {
    invariant rides.is_ready(city) and are_taken(city, is_taken, cells_of(spots)[..number], reach)
    invariant are_homes(shift, number, homes)
    invariant totals.size == number and are_totals(shift, totals)

    better: ProofOnly<List<Cell>> = proof_only(cells_of(spots)[..number])
    area = take_area(city, spot.cell, reach, edit is_taken, edit rides, better)
    spec before = homes
    settle(city, area, number, roster, edit homes)
    proof one_more_area(shift, number, area, before, homes)
    totals.push(totals_of(city, heatmap, area))
    proof area_adds_up(shift, number, cells_in(city, area))
  }

  Areas { homes, totals }
}

// Lists the cells within a spot's reach that no better spot has taken, and marks them as taken.
fn take_area(
  city: City,
  spot: Cell,
  reach: Size,
  edit is_taken: [Bool],
  edit rides: RideFinder,
  better: ProofOnly<List<Cell>>,
) -> List<AreaCell> {
  proved require rides.is_ready(city), city.has(spot), are_taken(city, is_taken, better, reach)
  claim rides.is_ready(city) and are_taken(city, is_taken, better + [spot], reach)
  claim are_rides_to(city, spot, result)
  claim every cell: Cell {
    cells_in(city, result).has(cell) == is_in_share(city, spot, reach, better, cell)
  }

  var area = List<AreaCell>(), ring = Ring.new(city, spot)
  while ring.steps <= reach and not ring.slots.is_empty() {
    invariant rides.is_ready(city) and ring.is_around(city, spot) and ring.steps <= reach + 1
    invariant are_rides_to(city, spot, area) and has_taken(city, is_taken, better, reach, area)
    invariant every cell: Cell {
      cells_in(city, area).has(cell)
        == (ring.steps > 0
          and city.is_within(spot, ring.steps - 1, cell)
          and not city.is_near_any(better, reach, cell))
    }

    spec inner = cells_in(city, area)
    for done, slot in ring.slots {
      invariant are_rides_to(city, spot, area) and has_taken(city, is_taken, better, reach, area)
      invariant every cell: Cell {
        cells_in(city, area).has(cell)
          == (inner.has(cell)
            or (ring.cells[..done].has(cell) and not city.is_near_any(better, reach, cell)))
      }

      prove city.layout.cell(slot) == ring.cells[done]
      if is_taken[slot] { continue }
      is_taken[slot] = true
      area.push(AreaCell { slot, steps: u32(ring.steps) })
    }

    proof one_ring_further(city, spot, ring.steps)
    rides.widen(city, edit ring, proof_only(spot))
  }

  proof if ring.steps <= reach { last_ring(city, spot, ring.steps, reach) }
  area
}

// Makes a spot the home of each courier in its area.
fn settle(city: City, area: [AreaCell], spot: Size, roster: Roster, edit homes: [Home?]) {
  proved require roster.city == city, homes.size == roster.cells.size
  proved require every part in area { city.has(city.layout.cell(part.slot)) }
  claim are_settled(city, area, spot, roster.cells, old homes, homes)

  var couriers = List<Size>()
  for done, part in area {
    invariant are_settled(city, area[..done], spot, roster.cells, old homes, homes)

    spec before = homes
    couriers.clear()
    roster.add_couriers_in(part.slot, edit couriers)
    for count, courier in couriers {
      invariant homes.size == before.size and every other, home in homes {
        home
          == if couriers[..count].has(other) {
            Home { spot, steps: part.steps }
          } else {
            before[other]
          }
      }

      homes[courier] = Home { spot, steps: part.steps }
    }
  }
}

fn totals_of(city: City, heatmap: Heatmap, area: [AreaCell]) -> Totals {
  claim result.demand == demand_in(heatmap, cells_in(city, area))
  claim result.supply == supply_in(heatmap, cells_in(city, area))

  var totals = Totals {}
  for done, part in area {
    invariant totals.demand == demand_in(heatmap, cells_in(city, area)[..done])
    invariant totals.supply == supply_in(heatmap, cells_in(city, area)[..done])

    cell = city.layout.cell(part.slot)
    totals.demand += heatmap.demand(cell).units
    totals.supply += heatmap.supply(cell).units
  }

  totals
}

internal spec fn are_totals(shift: Shift, totals: [Totals]) -> Bool {
  every number, area in totals {
    area.demand >= 0
      and area.demand == shift.demand(number)
      and area.demand - area.supply == shift.shortfall(number)
  }
}

// Each courier who's in the area of one of the first spots has that spot as their home, with the
// ride to it, and the others have none.
internal spec fn are_homes(shift: Shift, count: Int, homes: [Home?]) -> Bool {
  homes.size == shift.couriers.size and every number, courier in shift.couriers {
    is_home(shift, count, courier.cell, homes[number])
  }
}

spec fn is_home(shift: Shift, count: Int, cell: Cell, found: Home?) -> Bool {
  (every spot in 0..count {
    shift.is_in_area(spot, cell) == (found is some(home) and home.spot == spot)
  })
    and if found is some(home) {
      home.spot < count
        and home.spot < shift.spots.size
        and shift.city.is_exactly(shift.spots[home.spot].cell, home.steps, cell)
    }
}
