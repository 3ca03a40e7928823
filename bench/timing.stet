// Times a planner's calls.

import waitspots { Planner, Settings, Spot }
import ./jakarta { Rush }

// Asks a new planner for the same advice several times, and returns its last answer and each call's
// time. With `keeps_spots`, each call is given the last one's spots.
pub fn time_advice(
  rush: Rush,
  settings: Settings,
  calls: Size,
  keeps_spots: Bool = true,
) -> (List<Spot>, List<Duration>) {
  var planner = Planner.new(), spots = List<Spot>(), times = List<Duration>()
  for _ in 0..calls {
    if not keeps_spots { spots.clear() }
    start = Clock.monotonic()
    spots = planner.advise(rush.city, rush.orders, rush.couriers, spots, settings)
    times.push(Clock.monotonic() - start)
  }

  (spots, times)
}

// The median time of the calls after the first, by when the planner has its memory.
pub fn usual_time(times: [Duration]) -> Duration {
  later = times[1..].sorted()
  later[later.size / 2]
}

pub fn log_times(title: Str, times: [Duration]) {
  Log.line("{title}: {times[0]} at first, and then {usual_time(times)}")
}

// Prints what the advice asks for, so that two builds can be compared, and logs its times.
pub fn report_advice(
  title: Str,
  rush: Rush,
  settings: Settings,
  calls: Size = 11,
  keeps_spots: Bool = true,
) {
  (spots, times) = time_advice(rush, settings, calls, keeps_spots)
  Console.print("{title}: {spots.size} spots for {spots.sum(spot => spot.couriers)} couriers")
  log_times(title, times)
}
