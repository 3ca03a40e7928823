// Places half a million couriers on a million cells, at the default and the longest ride.

import waitspots { Cell, Dispatch, IdleCourier, Planner, Settings }
import ../bench/jakarta { lunch_rush }
import ./checks { check }

const side = 1000

fn is_north(cell: Cell) -> Bool { cell.row < side / 2 }

fn check_placings(couriers: [IdleCourier], plan: Dispatch, longest_ride: Size) {
  var sent = Map<Cell, Int>()
  for number, placing in plan.placings {
    :sent(spot, steps) = placing else continue
    cell = couriers[number].cell
    check(cell.distance(spot) <= steps <= longest_ride, "nobody is sent too far")
    check(is_north(cell) == is_north(spot), "nobody crosses a closed boundary")
    sent.increment(spot)
  }

  check(not sent.is_empty(), "somebody is sent")
  for number, spot in plan.spots {
    check((sent.get(spot.cell) else 0) + plan.lacking[number] == spot.couriers, "no spot is mobbed")
  }
}

fn main() {
  var rush = lunch_rush(side), planner = Planner.new()
  rush.city.close_around(is_north)
  for longest_ride in [20, 100] {
    settings = Settings { max_spots: 2000, longest_ride }
    var couriers = rush.couriers.map(cell => IdleCourier { cell })
    plan = planner.dispatch(rush.city, rush.orders, couriers, [], settings)
    advice = planner.advise(rush.city, rush.orders, rush.couriers, [], settings)
    check(plan.spots == advice, "the advice is the same")
    check_placings(couriers, plan, longest_ride)

    for number, placing in plan.placings { couriers[number].last_spot = placing.spot() }
    again = planner.dispatch(rush.city, rush.orders, couriers, plan.spots, settings)
    check(again == plan, "asking again changes nothing")
  }
}
