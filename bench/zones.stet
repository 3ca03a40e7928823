// Times advice for Greater Jakarta with and without `count_at_edge`. It prints what each round asks
// for, so that two builds can be compared, and logs the times.

import waitspots { Cell, Settings }
import ./jakarta { Rush, add_malls_and_airport, add_zone, lunch_rush }
import ./timing { report_advice }

const side = 570

fn report_both_ways(title: Str, rush: Rush) {
  banned = List
    .filled_by(side * side, i => Cell { column: i % side, row: i / side })
    .count(cell => not rush.city.can_wait(cell))
  Console.print("{title}: waiting is forbidden in {banned} of {side * side} cells")

  for count_at_edge in [false, true] {
    settings = Settings { max_spots: 1000, count_at_edge }
    report_advice("{title}, {count_at_edge}", rush, settings, calls: 21)
  }
}

fn main() {
  var rush = lunch_rush(side)
  add_malls_and_airport(edit rush.city)
  report_both_ways("malls and an airport", rush)

  add_zone(edit rush.city, Cell { column: side / 2, row: side / 2 }, side)
  rush.city.allow_waiting(Cell { column: 0, row: 0 })
  rush.orders.truncate(100_000)
  report_both_ways("one place to wait", rush)
}
