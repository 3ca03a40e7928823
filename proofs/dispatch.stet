// Why filling the spots from the two pools in turn keeps a dispatch's promises.

part of dispatch

// The board is the shift's, its placings are true, and its counts agree with them.
spec fn Board.is_right(self) -> Bool {
  opaque

  claim if result { @is_shaped() }

  @is_shaped()
    and @shift.is_on_grid()
    and @last_spots == @shift.couriers.map(courier => courier.last_spot)
    and are_homes(@shift, @spots.size, @homes)
    and @shift.mobs_no_spot(@placings, @lacking)
    and is_spare(@shift, @placings, @spare)
    and every courier, placing in @placings {
      if placing is :sent(_, _) {
        @shift.is_true(placing, @shift.couriers[courier].cell)
      } else {
        is_at_home(@spots, @homes[courier], placing)
      }
    }
}

spec fn Board.is_shaped(self) -> Bool {
  @spots == @shift.spots
    and @lacking.size == @spots.size
    and @spare.size == @spots.size
    and @last_spots.size == @shift.couriers.size
    and @homes.size == @shift.couriers.size
    and @placings.size == @shift.couriers.size
    and every found in @homes {
      if found is some(home) { home.spot < @spots.size }
    }
}

spec fn Board.has_sent_nobody(self) -> Bool {
  every placing in @placings { placing is not :sent(_, _) }
}

spec fn is_at_home(spots: [Spot], found: Home?, placing: Placing) -> Bool {
  home = found else return placing is :no_spot
  home.spot < spots.size and placing == :waiting(spots[home.spot].cell, home.steps)
}

// A spot that asks for anyone has nobody to spare. Any other has the lesser of its two limits.
spec fn is_spare(shift: Shift, placings: [Placing], spare: [Int]) -> Bool {
  spare.size == shift.spots.size and every number, spot in shift.spots {
    if spot.couriers > 0 {
      spare[number] <= 0
    } else {
      spare[number] == min(
        waiting_at(placings, spot.cell) - shift.need(number),
        shift.excess(number) - shift.sent_out(placings, number),
      )
    }
  }
}

// Sending a courier adds one to those who are sent out of their own area, and of no other.
proof fn one_more_sent(shift: Shift, before: [Placing], after: [Placing], courier: Size) {
  require courier < shift.couriers.size,
    before.size == shift.couriers.size,
    after.size == before.size
  require before[courier] is not :sent(_, _), after[courier] is :sent(_, _)
  require every other in 0..before.size { other == courier or after[other] == before[other] }

  spec cell = shift.couriers[courier].cell
  claim every spot in 0..shift.spots.size {
    shift.sent_out(after, spot) == shift.sent_out(before, spot) + Int(shift.is_in_area(spot, cell))
  }
}

// The shortest ride between a courier and a spot is just so long, and isn't too long.
spec fn Board.is_trip(self, courier: Int, spot: Int, steps: Int) -> Bool {
  0 <= courier < @shift.couriers.size
    and 0 <= spot < @shift.spots.size
    and steps <= @shift.settings.longest_ride
    and @shift.city.is_exactly(@shift.spots[spot].cell, steps, @shift.couriers[courier].cell)
}

// What proofs say for `may_send`.
spec fn Board.allows(self, pool: Pool, courier: Int, spot: Int) -> Bool {
  placing = @placings.get(courier) else return false
  found = @homes.get(courier) else return false
  placing is not :sent(_, _) and match pool {
    :on_their_way => 0 <= courier < @last_spots.size
      and 0 <= spot < @spots.size
      and @last_spots[courier] == @spots[spot].cell
      and not (found is some(home) and home.spot == spot)
    :available => if found is some(home) { home.spot < @spare.size and @spare[home.spot] > 0 }
  }
}

// All that has happened since an earlier board is that some of a pool's couriers were sent.
spec fn Board.follows(self, earlier: Board, pool: Pool) -> Bool {
  @is_shaped()
    and earlier.is_shaped()
    and @shift == earlier.shift
    and @homes == earlier.homes
    and @last_spots == earlier.last_spots
    and (every spot in 0..@spots.size {
      @lacking[spot] <= earlier.lacking[spot]
        and @spare[spot] <= earlier.spare[spot]
        and if pool is :available { @spare[spot] >= min(earlier.spare[spot], 0) }
    })
    and every courier, placing in @placings {
      placing == earlier.placings[courier] or earlier.could_send(pool, courier, placing)
    }
}

spec fn Board.could_send(self, pool: Pool, courier: Int, placing: Placing) -> Bool {
  @is_shaped() and any number, spot in @spots {
    is_sent_to(placing, spot.cell) and @lacking[number] > 0 and @allows(pool, courier, number)
  }
}

proof fn follows_on(first: Board, second: Board, third: Board, pool: Pool) {
  require second.follows(first, pool), third.follows(second, pool)
  claim third.follows(first, pool)
}

// A spot is full, or the pool has nobody for it who's fewer than `steps` away.
spec fn Board.has_tried(self, pool: Pool, spot: Int, steps: Int) -> Bool {
  @is_shaped()
    and 0 <= spot < @spots.size
    and (@lacking[spot] == 0 or steps == 0 or every number, courier in @shift.couriers {
      if @shift.city.is_within(@spots[spot].cell, steps - 1, courier.cell) {
        not @allows(pool, number, spot)
      }
    })
}

// The spots before one have tried the ring that's `steps` away, and the rest have tried those
// inside it.
spec fn Board.has_searched(self, pool: Pool, rings: [Ring], steps: Int, turn: Int) -> Bool {
  @is_shaped() and rings.size == @spots.size and every spot, ring in rings {
    tried = if spot < turn { steps + 1 } else { steps }
    @has_tried(pool, spot, tried)
      and ring.is_around(@shift.city, @spots[spot].cell)
      and (@lacking[spot] == 0 or ring.steps == max(tried - 1, 0))
  }
}

proof fn one_more_ring(
  before: Board,
  after: Board,
  pool: Pool,
  old_rings: [Ring],
  rings: [Ring],
  steps: Size,
  turn: Size,
) {
  require before.has_searched(pool, old_rings, steps, turn), after.follows(before, pool)
  require turn < rings.size,
    rings.size == old_rings.size,
    every spot, ring in rings { spot == turn or ring == old_rings[spot] }
  require rings[turn].is_around(after.shift.city, after.spots[turn].cell),
    rings[turn].steps == steps
  require after.lacking[turn] == 0 or every number, courier in after.shift.couriers {
    if after.shift.city.is_exactly(after.spots[turn].cell, steps, courier.cell) {
      not after.allows(pool, number, turn)
    }
  }

  claim after.has_searched(pool, rings, steps, turn + 1)
}

// The first pool only has those who are going on, and the second takes nobody whom an area needs.
proof fn pools_are_fair(first: Board, halfway: Board, last: Board) {
  require first.has_sent_nobody(), halfway.is_right(), last.is_right()
  require halfway.follows(first, :on_their_way), last.follows(halfway, :available)
  require every spot in 0..halfway.spots.size {
    halfway.has_tried(:on_their_way, spot, last.shift.settings.longest_ride + 1)
  }

  claim last.shift.turns_nobody_back(last.placings, last.lacking)
  claim last.shift.strips_no_area(last.placings)
  claim last.shift.leaves_no_area_short(last.placings)

  // Whoever is sent first is going to their last spot.
  prove every courier, placing in halfway.placings {
    if placing is :sent(to, _) {
      last.shift.couriers[courier].last_spot == to and last.placings[courier] == placing
    }
  }
}

proof fn nobody_is_wasted(board: Board) {
  require board.is_right()
  require every spot in 0..board.spots.size {
    board.has_tried(:available, spot, board.shift.settings.longest_ride + 1)
  }

  claim board.shift.wastes_nobody(board.placings, board.lacking)
}
