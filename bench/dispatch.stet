// Times rounds that place the couriers, in Greater Jakarta with 50,000 couriers and 1,000 spots. It
// prints how many are sent, so that two builds can be compared, and logs the times.

import random
import waitspots { Cell, City, IdleCourier, OrderCount, Planner, Settings, Spot }
import ./jakarta { any_cell, draw_city, food_streets, near, order_cell }
import ./timing { log_times }

const side = 570

// Half of the orders are around a food street.
fn lunch_orders(edit rng: random.Rng) -> List<OrderCount> {
  streets = food_streets(side, edit rng)
  List.filled_by(100_000, order => {
    OrderCount { cell: order_cell(order % 2 == 0, streets, side, edit rng), count: 1 }
  })
}

// Each round is given the last one's spots and placings, but a tenth of the couriers are new.
fn time_dispatch(title: Str, city: City, orders: [OrderCount], cells: [Cell], settings: Settings) {
  var planner = Planner.new(), spots = List<Spot>(), times = List<Duration>(), sent = 0
  var couriers = cells.map(cell => IdleCourier { cell })
  for round in 0..11 {
    start = Clock.monotonic()
    plan = planner.dispatch(city, orders, couriers, spots, settings)
    times.push(Clock.monotonic() - start)

    spots = plan.spots
    sent = plan.placings.count(placing => placing is :sent(_, _))
    for number, placing in plan.placings {
      couriers[number].last_spot = if number % 10 == round % 10 { none } else { placing.spot() }
    }
  }

  Console.print("{title}: {sent} couriers are sent to {spots.size} spots")
  log_times(title, times)
}

fn main() {
  var rng = random.new(1)
  city = draw_city(side, edit rng)
  orders = lunch_orders(edit rng)
  spread_out = List.filled_by(50_000, _ => any_cell(side, edit rng))

  // Every spot has the same crowd to choose from, as they're all in the middle of the city.
  middle = Cell { column: side / 2, row: side / 2 }
  depot = List.filled_by(50_000, _ => near(middle, side, edit rng))
  downtown = orders.filter(order => order.cell.distance(middle) <= 100)

  for longest_ride in [20, 100] {
    settings = Settings { max_spots: 1000, longest_ride }
    time_dispatch("lunch, {longest_ride} steps", city, orders, spread_out, settings)
    time_dispatch("few couriers, {longest_ride} steps", city, orders, spread_out[..100], settings)
    time_dispatch("one depot, {longest_ride} steps", city, downtown, depot, settings)
  }
}
