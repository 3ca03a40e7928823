// Times a round of advice for cities of three sizes. With cells 150 m across, the first is about as
// large as Jakarta, and the second as Greater Jakarta.

import waitspots { Settings }
import ./jakarta { lunch_rush }
import ./timing { time_advice, usual_time }

fn main() {
  for (side, max_spots) in [(185, 100), (570, 1000), (2000, 10_000)] {
    rush = lunch_rush(side)
    (_, few) = time_advice(rush, Settings { max_spots }, calls: 22)
    (_, many) = time_advice(rush, Settings { max_spots, passes: 24 }, calls: 22)
    (usual, long) = (usual_time(few), usual_time(many))
    Console.print("{side} x {side}, {max_spots} spots: {usual} with 4 passes, {long} with 24")
  }
}
