// Checks the rules on a million cells, which is three times Greater Jakarta.

import waitspots { Cell, Orders, Planner, Settings }
import ../bench/jakarta { lunch_rush }
import ./checks { check }

const side = 1000

fn main() {
  var rush = lunch_rush(side), planner = Planner.new()
  settings = Settings { passes: 8, max_spots: 2000 }

  // Cut the north off from the south, and take all of the south's orders away.
  rush.city.close_around(cell => cell.row < side / 2)
  rush.orders.retain(order => order.cell.row < side / 2)
  spots = planner.advise(rush.city, rush.orders, rush.couriers, [], settings)

  var north = Orders(0), south = Orders(0), supply = Orders(0)
  for row in 0..side {
    for column in 0..side {
      cell = Cell { column, row }
      demand = planner.heatmap.demand(cell)
      if row < side / 2 { north += demand } else { south += demand }
      supply += planner.heatmap.supply(cell)
    }
  }

  check(north == Orders(rush.orders.sum(order => order.count)), "no order is made or lost")
  check(supply == Orders(rush.couriers.size), "no courier is made or lost")
  check(south == 0, "nothing crosses a closed boundary")
  check(spots.size == settings.max_spots, "a rush fills the list")
  check(spots.all(spot => rush.city.can_wait(spot.cell)), "waiting is allowed at every spot")

  again = planner.advise(rush.city, rush.orders, rush.couriers, spots, settings)
  check(again == spots, "the same input changes nothing")

  // One courier in a thousand goes offline.
  couriers = rush.couriers[rush.couriers.size / 1000..]
  later = planner.advise(rush.city, rush.orders, couriers, spots, settings)
  cells = Set.of(later.map(spot => spot.cell))
  check(spots.all(spot => cells.has(spot.cell)), "tiny differences move no spot")
}
