// Tells each idle courier which of the advised spots to go to.

import ./areas { find_homes }
import ./city { City }
import ./hex { Cell }
import ./rides { RideFinder }
import ./roster { Roster }
import ./settings { Settings }
import ./spots { Couriers, Spot }

pub data IdleCourier {
  cell: Cell,

  // The cell of the spot that they were last given, whether they were sent to it or waiting there.
  last_spot: Cell? = none,
}

// The first two cases have the spot's cell, and the ride to it in steps.
pub type Placing = sent(Cell, Size) | waiting(Cell, Size) | no_spot

// The cell of the courier's spot, which is their `last_spot` in the next round.
pub fn Placing.spot(self) -> Cell? {
  match self {
    :sent(cell, _) | :waiting(cell, _) => cell
    :no_spot => none
  }
}

pub data Dispatch {
  // The advice, best first.
  spots: List<Spot>,

  // Where each courier is to be, in the order that they were given.
  placings: List<Placing>,

  // For each spot, the couriers that it asks for less those who are sent to it.
  lacking: List<Couriers>,
}

// Places the couriers at the spots that a round has just advised.
internal fn place_couriers(
  city: City,
  couriers: [IdleCourier],
  take spots: List<Spot>,
  settings: Settings,
) -> Dispatch {
  var rides = RideFinder.new()
  rides.reset(city)
  roster = Roster.new(city, couriers.map(courier => courier.cell))
  homes = find_homes(city, spots, settings.reach(), roster, edit rides)
  placings: List<Placing> = homes.map(found => match found {
    some(home) => :waiting(spots[home.spot].cell, home.steps)
    none => :no_spot
  })

  lacking = spots.map(spot => spot.couriers)
  Dispatch { spots, placings, lacking }
}
