// What's in each spot's area. The spots are best first, so a cell that's within reach of several is
// in the area of the earliest.

import ./city { City }
import ./rides { RideFinder, Ring }
import ./roster { Roster }
import ./spots { Spot }

// The spot whose area a courier is in, by its place in the advice, and the ride to it.
internal data Home { spot: Size, steps: Size }

// Returns each courier's home, if they have one.
internal fn find_homes(
  city: City,
  spots: [Spot],
  reach: Size,
  roster: Roster,
  edit rides: RideFinder,
) -> List<Home?> {
  var homes = List<Home?>.filled(roster.size(), none)
  for number, spot in spots {
    var ring = Ring.new(city, spot.cell)
    while ring.steps <= reach and not ring.slots.is_empty() {
      for courier in roster.couriers_on(ring) {
        if homes[courier] is none { homes[courier] = Home { spot: number, steps: ring.steps } }
      }

      rides.widen(city, edit ring)
    }
  }

  homes
}
