// Tells each idle courier which of the advised spots to go to.

import ./areas { Home, find_homes, find_needs }
import ./city { City }
import ./heatmap { Heatmap }
import ./hex { Cell }
import ./rides { RideFinder, Ring }
import ./roster { Roster }
import ./settings { LongestRide, Settings }
import ./spots { Couriers, Spot }

pub data IdleCourier {
  cell: Cell,

  // The cell of the spot that they were last given, whether they were sent to it or waiting there.
  last_spot: Cell? = none,
}

// The first two cases have the spot's cell, and the ride to it in steps.
pub type Placing = sent(Cell, Size) | waiting(Cell, Size) | no_spot

// The cell of the courier's spot, which is their `last_spot` in the next round.
pub fn Placing.spot(self) -> Cell? {
  match self {
    :sent(cell, _) | :waiting(cell, _) => cell
    :no_spot => none
  }
}

pub data Dispatch {
  // The advice, best first.
  spots: List<Spot>,

  // Where each courier is to be, in the order that they were given.
  placings: List<Placing>,

  // For each spot, the couriers that it asks for less those who are sent to it.
  lacking: List<Couriers>,
}

// Places the couriers at the spots that a round has just advised.
internal fn place_couriers(
  city: City,
  heatmap: Heatmap,
  couriers: [IdleCourier],
  take spots: List<Spot>,
  settings: Settings,
) -> Dispatch {
  var rides = RideFinder.new()
  rides.reset(city)
  roster = Roster.new(city, couriers.map(courier => courier.cell))
  homes = find_homes(city, spots, settings.reach(), roster, edit rides)
  needs = find_needs(city, heatmap, spots, settings, edit rides)
  var board = Board.new(couriers, homes, spots, needs)
  board.fill(:on_their_way, city, roster, settings.longest_ride, edit rides)
  board.fill(:available, city, roster, settings.longest_ride, edit rides)
  Dispatch { spots: take board.spots, placings: take board.placings, lacking: take board.lacking }
}

// The couriers whom the spots are drawing on.
type Pool = on_their_way | available

// A dispatch that's being worked out. Until a courier is sent, they're waiting or have no spot.
type Board {
  // For each courier.
  last_spots: List<Cell?>,
  homes: List<Home?>,
  placings: List<Placing>,

  // For each spot. Its surplus is the couriers who are waiting there less those that its area
  // needs.
  spots: List<Spot>,
  lacking: List<Couriers>,
  surplus: List<Int>,
}

fn Board.new(
  couriers: [IdleCourier],
  take homes: List<Home?>,
  take spots: List<Spot>,
  needs: [Couriers],
) -> Board {
  var placings = List<Placing>(), surplus = needs.map(need => -need)
  for found in homes {
    if found is some(home) {
      placings.push(:waiting(spots[home.spot].cell, home.steps))
      surplus[home.spot] += 1
    } else {
      placings.push(:no_spot)
    }
  }

  last_spots = couriers.map(courier => courier.last_spot)
  lacking = spots.map(spot => spot.couriers)
  Board { last_spots, homes, placings, spots, lacking, surplus }
}

// Sends a pool's couriers by the shortest rides first. Ties go to the earlier spot, and then to the
// earlier courier.
//
// The spots search outward in step with each other, and each stops once it's full. So the rides are
// found in the order that they're taken, and never have to be listed all at once.
fn Board.fill(
  edit self,
  pool: Pool,
  city: City,
  roster: Roster,
  longest_ride: LongestRide,
  edit rides: RideFinder,
) {
  var rings = @spots.map(spot => Ring.new(city, spot.cell))
  for steps in 0..longest_ride + 1 {
    for spot in 0..rings.size {
      if @lacking[spot] == 0 { continue }
      if steps > 0 {
        rides.widen(city, edit rings[spot], proof_only(@spots[spot].cell))
      }

      @send_some(pool, roster.couriers_on(rings[spot]), spot, steps)
    }
  }
}

// Sends a spot the first listed of some couriers who are all the same ride away, until it's full.
fn Board.send_some(edit self, pool: Pool, take candidates: List<Size>, spot: Size, steps: Size) {
  candidates.retain(courier => @may_send(pool, courier, spot))
  candidates.sort()
  for courier in candidates {
    if @lacking[spot] == 0 { return }

    // Their area may have just spared the last that it can.
    if @may_send(pool, courier, spot) { @send(courier, spot, steps) }
  }
}

fn Board.send(edit self, courier: Size, spot: Size, steps: Size) {
  @placings[courier] = :sent(@spots[spot].cell, steps)
  @lacking[spot] -= 1
  if @homes[courier] is some(home) { @surplus[home.spot] -= 1 }
}

fn Board.may_send(self, pool: Pool, courier: Size, spot: Size) -> Bool {
  if @placings[courier] is :sent(_, _) { return false }
  home = @homes[courier]
  match pool {
    :on_their_way => @last_spots[courier] == @spots[spot].cell and home?.spot != spot
    :available => if home is some(own) { @can_spare(own.spot) } else { true }
  }
}

fn Board.can_spare(self, spot: Size) -> Bool { @spots[spot].couriers == 0 and @surplus[spot] > 0 }
