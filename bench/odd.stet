// Times inputs that are unlike a usual round, so that tuning for one doesn't slow the others. It
// prints what each asks for, so that two builds can be compared, and logs the times.

import random
import waitspots { City, OrderCount, Settings }
import ./jakarta { Rush, any_cell, lunch_rush }
import ./timing { report_advice }

// The same orders and couriers, in a city that's 3 cells wide.
fn in_corridor(rush: Rush) -> Rush {
  var corridor = Rush { ..rush, city: City.new(3, 60_000) }
  for edit order in corridor.orders {
    (order.cell.column, order.cell.row) = (order.cell.column % 3, order.cell.row * 100)
  }

  for edit cell in corridor.couriers { (cell.column, cell.row) = (cell.column % 3, cell.row * 100) }
  corridor
}

// One order for every 16 cells, and three couriers for each order.
fn quiet_hour(rush: Rush) -> Rush {
  var rng = random.new(1)
  side = rush.city.columns()
  orders =
    List.filled_by(side * side / 16, _ => OrderCount { cell: any_cell(side, edit rng), count: 1 })
  Rush { ..rush, orders, couriers: rush.couriers[..3 * orders.size] }
}

fn main() {
  rush = lunch_rush(570)
  usual = Settings { max_spots: 1000 }
  report_advice("10 x 10", lunch_rush(10), Settings {})
  report_advice("40 x 40", lunch_rush(40), Settings {})
  report_advice("20 spots", rush, Settings {})
  report_advice("a corridor", in_corridor(rush), usual)
  report_advice("no existing spots", rush, usual, keeps_spots: false)
  report_advice("room for every spot", rush, Settings { max_spots: 1_000_000 })
  report_advice("every cell busy", Rush { ..rush, couriers: [] }, Settings { max_spots: 1_000_000 })
  report_advice("no orders", Rush { ..rush, orders: [] }, usual)
  report_advice("no smoothing", rush, Settings { ..usual, passes: 0 })
  report_advice("300 passes", rush, Settings { ..usual, passes: 300 })
  report_advice("every peak", rush, Settings { max_spots: 1_000_000, separation: 1 })
  report_advice("separation 41", rush, Settings { ..usual, separation: 41 })
  report_advice("separation 201", rush, Settings { ..usual, separation: 201 })
  report_advice("too many couriers", rush, Settings {
    ..usual,
    orders_per_courier: 7,
    separation: 21,
  })

  // Few peaks get a spot that would rule out those around it, so nearly every area is searched.
  for separation in [7, 41, 201] {
    report_advice("a quiet hour, separation {separation}", quiet_hour(rush), Settings {
      ..usual,
      separation,
    })
  }

  // The food streets are busy, and so are full of peaks, but a wide area has enough couriers.
  for separation in [7, 41, 201] {
    settings = Settings { ..usual, orders_per_courier: 3, separation }
    report_advice("a well-served rush, separation {separation}", rush, settings)
  }

  heavy = rush.orders.map(order => OrderCount { ..order, count: order.count * 1000 })
  report_advice("huge counts", Rush { ..rush, orders: heavy }, usual)

  var maze = copy rush
  maze.city.close_around(cell => (cell.column * 7 + cell.row * cell.row / 3) % 11 < 3)
  report_advice("a maze", maze, usual)
}
