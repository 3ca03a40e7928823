// Asks for advice on an area of full cells that could use more than 2^56 couriers, which is the
// most that a Size holds. It takes about 1.4 GB.

import waitspots { Cell, City, OrderCount, Planner, Settings }

const side = 4100
const most_orders = 429_496

fn main() {
  orders = List.filled_by(side * side, index => {
    OrderCount { cell: Cell { column: index % side, row: index / side }, count: most_orders }
  })

  // One spot serves the whole city, and it takes 10,000 couriers to make up for an order.
  settings = Settings { separation: 4 * side, orders_per_courier: 0.0001 }
  var planner = Planner.new()
  spots = planner.advise(City.new(side, side), orders, [], [], settings)

  [spot] = spots else panic("the city has {spots.size} spots")
  if spot.couriers != orders.size * most_orders * 10_000 {
    panic("the spot asks for {spot.couriers} couriers")
  }
}
