// Tells each idle courier which of the advised spots to go to.

part proofs/dispatch

import ./areas { Areas, Home, Totals, are_homes, are_totals, find_areas }
import ./city { City }
import ./dispatch_promises { Shift, is_sent_to, waiting_at }
import ./heatmap { Heatmap }
import ./hex { Cell }
import ./rides { RideFinder, Ring }
import ./roster { Roster }
import ./settings { CourierLoad, LongestRide, Settings }
import ./spots { Couriers, Spot, couriers_for }

pub data IdleCourier {
  cell: Cell,

  // The cell of the spot that they were last given, whether they were sent to it or waiting there.
  last_spot: Cell? = none,
}

// The first two cases have the spot's cell, and the ride to it in steps.
//
// A courier who's waiting is in the spot's area, and should still ride on to its own cell. At the
// area's rim, about half of their supply is smoothed out of it, so the spot could ask for twice the
// couriers that it needs. And those inside a no-waiting zone make up for few of its edge's orders,
// or none, until they ride out.
pub type Placing = sent(Cell, Size) | waiting(Cell, Size) | no_spot

// The cell of the courier's spot, which is their `last_spot` in the next round.
pub fn Placing.spot(self) -> Cell? {
  match self {
    :sent(cell, _) | :waiting(cell, _) => cell
    :no_spot => none
  }
}

pub data Dispatch {
  // The advice, best first.
  spots: List<Spot>,

  // Where each courier is to be, in the order that they were given.
  placings: List<Placing>,

  // For each spot, the couriers that it asks for less those who are sent to it.
  lacking: List<Couriers>,
}

// Places the couriers at the spots that a round has just advised.
internal fn place_couriers(
  city: City,
  heatmap: Heatmap,
  couriers: [IdleCourier],
  spots: [Spot],
  settings: Settings,
) -> Dispatch {
  spec given = Shift { city, heatmap, couriers, spots, settings }
  proved require spots.all_distinct(spot => spot.cell), every spot in spots { city.has(spot.cell) }
  claim result.spots == spots
  claim given.mobs_no_spot(result.placings, result.lacking)
    and given.has_true_placings(result.placings)
  claim given.turns_nobody_back(result.placings, result.lacking)
  claim given.strips_no_area(result.placings)
    and given.wastes_nobody(result.placings, result.lacking)
  claim given.leaves_no_area_short(result.placings)

  shift: ProofOnly<Shift> = proof_only(given)
  var rides = RideFinder.new()
  rides.reset(city)
  roster = Roster.new(city, couriers.map(courier => courier.cell))
  areas = find_areas(city, heatmap, spots, settings.reach(), roster, edit rides, shift)

  var board = Board.new(couriers, spots, areas, settings.orders_per_courier, shift)
  spec first = board
  board.fill(:on_their_way, city, roster, settings.longest_ride, edit rides)
  spec halfway = board
  board.fill(:available, city, roster, settings.longest_ride, edit rides)

  proof pools_are_fair(first, halfway, board)
  proof nobody_is_wasted(board)
  Dispatch { spots: take board.spots, placings: take board.placings, lacking: take board.lacking }
}

// How many of the couriers who are in a spot's area it can do without. It may be negative.
fn couriers_to_spare(spot: Spot, present: Int, area: Totals, load: CourierLoad) -> Int {
  proved require area.demand >= 0
  claim result
    == if spot.couriers > 0 {
      0
    } else {
      min(
        present - (2 * area.demand + load.units) / (2 * load.units),
        -(2 * (area.demand - area.supply) + load.units).floor_div(2 * load.units),
      )
    }

  if spot.couriers > 0 { return 0 }

  // It keeps enough of them for its demand, to the nearest courier, with a half rounded up.
  by_count = present - couriers_for(area.demand, load, none)

  // Smoothing carries some of their supply out of the area, so that isn't always enough. It also
  // spares no more than its supply less its demand, to the nearest courier, with a half rounded
  // down.
  by_supply = -(area.demand - area.supply + load.units / 2).floor_div(load.units)
  min(by_count, by_supply)
}

// The couriers whom the spots are drawing on.
type Pool = on_their_way | available

// A dispatch that's being worked out. Until a courier is sent, they're waiting or have no spot.
type Board {
  // For each courier.
  last_spots: List<Cell?>,
  homes: List<Home?>,
  placings: List<Placing>,

  // For each spot.
  spots: List<Spot>,
  lacking: List<Couriers>,

  // What each spot could spare at first, less those who have since been sent out of its area.
  spare: List<Int>,

  shift: ProofOnly<Shift>,
}

fn Board.new(
  couriers: [IdleCourier],
  spots: [Spot],
  take areas: Areas,
  load: CourierLoad,
  shift: ProofOnly<Shift>,
) -> Board {
  proved require shift.couriers == couriers, shift.spots == spots, shift.is_on_grid()
  proved require are_homes(shift, spots.size, areas.homes),
    load == shift.settings.orders_per_courier
  proved require areas.totals.size == spots.size, are_totals(shift, areas.totals)
  claim result.shift == shift and result.is_right() and result.has_sent_nobody()

  Areas { homes, totals } = take areas
  var placings = List<Placing>(), waiting = List.filled(spots.size, 0)
  for done, found in homes {
    invariant placings.size == done
      and every courier, placing in placings { is_at_home(spots, homes[courier], placing) }
    invariant waiting.size == spots.size
      and every number, spot in spots { waiting[number] == waiting_at(placings, spot.cell) }

    if found is some(home) {
      placings.push(:waiting(spots[home.spot].cell, home.steps))
      waiting[home.spot] += 1
    } else {
      placings.push(:no_spot)
    }
  }

  last_spots = couriers.map(courier => courier.last_spot)
  lacking = spots.map(spot => spot.couriers)
  spare = List.filled_by(spots.size, spot => {
    couriers_to_spare(spots[spot], waiting[spot], totals[spot], load)
  })

  Board { last_spots, homes, placings, spots, lacking, spare, shift }
}

// Sends a pool's couriers by the shortest rides first. Ties go to the earlier spot, and then to the
// earlier courier.
//
// The spots search outward in step with each other, and each stops once it's full. So the rides are
// found in the order that they're taken, and never have to be listed all at once.
fn Board.fill(
  edit self,
  pool: Pool,
  city: City,
  roster: Roster,
  longest_ride: LongestRide,
  edit rides: RideFinder,
) {
  proved require @is_right(),
    rides.is_ready(city),
    city == @shift.city,
    longest_ride == @shift.settings.longest_ride
  proved require roster.city == city, roster.cells == @shift.couriers.map(courier => courier.cell)
  claim @is_right() and @follows(old self, pool) and rides.is_ready(city)
  claim every spot in 0..@spots.size { @has_tried(pool, spot, longest_ride + 1) }

  var rings = @spots.map(spot => Ring.new(city, spot.cell))
  for steps in 0..longest_ride + 1 {
    invariant @is_right() and @follows(old self, pool) and rides.is_ready(city)
    invariant @has_searched(pool, rings, steps, 0)

    for spot in 0..rings.size {
      invariant @is_right() and @follows(old self, pool) and rides.is_ready(city)
      invariant @has_searched(pool, rings, steps, spot)

      if @lacking[spot] == 0 { continue }
      spec (before, old_rings) = (self, rings)
      if steps > 0 {
        rides.widen(city, edit rings[spot], proof_only(@spots[spot].cell))
      }

      @send_some(pool, roster.couriers_on(rings[spot]), spot, steps)
      proof follows_on(old self, before, self, pool)
      proof one_more_ring(before, self, pool, old_rings, rings, steps, spot)
    }
  }
}

// Sends a spot the first listed of some couriers who are all the same ride away, until it's full.
fn Board.send_some(edit self, pool: Pool, couriers: [Size], spot: Size, steps: Size) {
  proved require @is_right(), spot < @spots.size
  proved require every courier in couriers { @is_trip(courier, spot, steps) }
  claim @is_right() and @follows(old self, pool)
  claim @lacking[spot] == 0 or every courier in couriers { not @allows(pool, courier, spot) }

  var candidates = couriers.filter(courier => @may_send(pool, courier, spot))
  candidates.sort()
  for done, courier in candidates {
    invariant every tried in candidates[..done] { not @allows(pool, tried, spot) }

    if @lacking[spot] == 0 { return }

    // Their area may have just spared the last that it can.
    if @may_send(pool, courier, spot) { @send(courier, spot, steps, proof_only(pool)) }
  }
}

fn Board.send(edit self, courier: Size, spot: Size, steps: Size, pool: ProofOnly<Pool>) {
  proved require @is_right(), @is_trip(courier, spot, steps)
  proved require @lacking[spot] > 0, @allows(pool, courier, spot)
  claim @is_right() and @follows(old self, pool) and @placings[courier] is :sent(_, _)

  @placings[courier] = :sent(@spots[spot].cell, steps)
  @lacking[spot] -= 1
  if @homes[courier] is some(home) { @spare[home.spot] -= 1 }
  proof one_more_sent(@shift, old @placings, @placings, courier)
}

fn Board.may_send(self, pool: Pool, courier: Size, spot: Size) -> Bool {
  claim result == @allows(pool, courier, spot)

  if @placings[courier] is :sent(_, _) { return false }
  home = @homes[courier]
  match pool {
    :on_their_way => @last_spots[courier] == @spots[spot].cell and home?.spot != spot
    :available => if home is some(own) { @spare[own.spot] > 0 } else { true }
  }
}
