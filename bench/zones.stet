// Times advice for Greater Jakarta with and without `count_at_edge`. It prints what each round asks
// for, so that two builds can be compared, and logs the times.

import waitspots { Cell, Planner, Settings, Spot }
import ./jakarta { Rush, add_malls_and_airport, add_zone, lunch_rush }

const side = 570

fn time_advice(title: Str, rush: Rush) {
  banned = List
    .filled_by(side * side, i => Cell { column: i % side, row: i / side })
    .count(cell => not rush.city.can_wait(cell))
  Console.print("{title}: waiting is forbidden in {banned} of {side * side} cells")

  for count_at_edge in [false, true] {
    settings = Settings { max_spots: 1000, count_at_edge }
    var planner = Planner.new(), spots = List<Spot>(), times = List<Duration>()
    for _ in 0..21 {
      start = Clock.monotonic()
      spots = planner.advise(rush.city, rush.orders, rush.couriers, spots, settings)
      times.push(Clock.monotonic() - start)
    }

    couriers = spots.sum(spot => spot.couriers)
    Console.print("{title}, {count_at_edge}: {spots.size} spots for {couriers} couriers")
    Log.line("{title}, {count_at_edge}: {times[0]} at first, and then {times.sorted()[10]}")
  }
}

fn main() {
  var rush = lunch_rush(side)
  add_malls_and_airport(edit rush.city)
  time_advice("malls and an airport", rush)

  add_zone(edit rush.city, Cell { column: side / 2, row: side / 2 }, side)
  rush.city.allow_waiting(Cell { column: 0, row: 0 })
  rush.orders.truncate(100_000)
  time_advice("one place to wait", rush)
}
