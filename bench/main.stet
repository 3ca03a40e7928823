// Times a round of advice for cities of three sizes. With cells 150 m across, the first is about as
// large as Jakarta, and the second as Greater Jakarta.

import waitspots { Planner, Settings }
import ./jakarta { Rush, lunch_rush }

// The median time of a call, once the planner has its memory and its spots.
fn time_advice(rush: Rush, settings: Settings) -> Duration {
  var planner = Planner.new(), times = List<Duration>()
  var spots = planner.advise(rush.city, rush.orders, rush.couriers, [], settings)
  for _ in 0..21 {
    start = Clock.monotonic()
    spots = planner.advise(rush.city, rush.orders, rush.couriers, spots, settings)
    times.push(Clock.monotonic() - start)
  }

  times.sorted()[times.size / 2]
}

fn main() {
  for (side, max_spots) in [(185, 100), (570, 1000), (2000, 10_000)] {
    rush = lunch_rush(side)
    usual = time_advice(rush, Settings { max_spots })
    long = time_advice(rush, Settings { max_spots, passes: 24 })
    Console.print("{side} x {side}, {max_spots} spots: {usual} with 4 passes, {long} with 24")
  }
}
