// What a dispatch promises. Only claims use these definitions, so they're never compiled. Spots and
// couriers are named by their places in their lists.

import ./city { City }
import ./dispatch { IdleCourier, Placing }
import ./heatmap { Heatmap, is_in_share }
import ./hex { Cell }
import ./promises { cells_of }
import ./settings { Settings }
import ./spots { Couriers, Spot }
import ./spreading { total_in }

// What a call has to go by, once it has its advice.
internal spec data Shift {
  city: City,
  heatmap: Heatmap,
  couriers: List<IdleCourier>,
  spots: List<Spot>,
  settings: Settings,
}

// Each spot lacks its number less those who are sent to it, and that's never negative.
internal spec fn Shift.mobs_no_spot(self, placings: [Placing], lacking: [Couriers]) -> Bool {
  lacking.size == @spots.size and every number, spot in @spots {
    0
      <= lacking[number]
      == spot.couriers - placings.count(placing => is_sent_to(placing, spot.cell))
  }
}

internal spec fn Shift.has_true_placings(self, placings: [Placing]) -> Bool {
  placings.size == @couriers.size
    and every number, courier in @couriers { @is_true(placings[number], courier.cell) }
}

// A courier is only sent to a spot from outside its area, and within the longest ride. Anyone else
// is waiting if they're in an area. Either way, the steps are those of the shortest ride.
internal spec fn Shift.is_true(self, placing: Placing, cell: Cell) -> Bool {
  match placing {
    :sent(to, steps) => steps <= @settings.longest_ride
      and @city.is_exactly(to, steps, cell)
      and any number, spot in @spots { spot.cell == to and not @is_in_area(number, cell) }
    :waiting(at, steps) => @city.is_exactly(at, steps, cell)
      and any number, spot in @spots { spot.cell == at and @is_in_area(number, cell) }
    :no_spot => every number in 0..@spots.size { not @is_in_area(number, cell) }
  }
}

// A courier who's on their way is sent there again, unless the spot is full of others who were.
internal spec fn Shift.turns_nobody_back(self, placings: [Placing], lacking: [Couriers]) -> Bool {
  placings.size == @couriers.size and lacking.size == @spots.size and every number, spot in @spots {
    every listed, courier in @couriers {
      if courier.last_spot == spot.cell
          and not @is_in_area(number, courier.cell)
          and @is_in_range(spot.cell, courier.cell) {
        is_sent_to(placings[listed], spot.cell)
          or (lacking[number] == 0 and every other, placing in placings {
            if is_sent_to(placing, spot.cell) { @couriers[other].last_spot == spot.cell }
          })
      }
    }
  }
}

// A courier is only sent out of an area to go on, or if its spot asks for nobody and is left with
// all that it needs.
internal spec fn Shift.strips_no_area(self, placings: [Placing]) -> Bool {
  placings.size == @couriers.size and every number, spot in @spots {
    every listed, courier in @couriers {
      if @is_spared_by(number, courier, placings[listed]) {
        spot.couriers == 0 and waiting_at(placings, spot.cell) >= @need(number)
      }
    }
  }
}

// A spot that spares anyone is left at most half a courier short, if a whole courier comes off its
// area's supply for each who's sent out of it.
internal spec fn Shift.leaves_no_area_short(self, placings: [Placing]) -> Bool {
  load = @settings.orders_per_courier.units
  placings.size == @couriers.size and every number in 0..@spots.size {
    every listed, courier in @couriers {
      if @is_spared_by(number, courier, placings[listed]) {
        2 * (@shortfall(number) + @sent_out(placings, number) * load) <= load
      }
    }
  }
}

// A courier is sent out of a spot's area, and not to go on to their last spot.
spec fn Shift.is_spared_by(self, number: Int, courier: IdleCourier, placing: Placing) -> Bool {
  placing is :sent(to, _) and courier.last_spot != to and @is_in_area(number, courier.cell)
}

// No spot lacks a courier while one who's available is within the longest ride.
internal spec fn Shift.wastes_nobody(self, placings: [Placing], lacking: [Couriers]) -> Bool {
  placings.size == @couriers.size and lacking.size == @spots.size and every number, spot in @spots {
    every listed, courier in @couriers {
      if lacking[number] > 0 and @is_in_range(spot.cell, courier.cell) {
        not @is_available(placings, placings[listed])
      }
    }
  }
}

internal spec fn Shift.is_available(self, placings: [Placing], placing: Placing) -> Bool {
  placing is :no_spot or any number, spot in @spots {
    is_waiting_at(placing, spot.cell)
      and spot.couriers == 0
      and waiting_at(placings, spot.cell) > @need(number)
      and @sent_out(placings, number) < @excess(number)
  }
}

internal spec fn Shift.is_in_range(self, spot: Cell, cell: Cell) -> Bool {
  @city.is_within(spot, @settings.longest_ride, cell)
}

// A cell is within a spot's reach, and not within that of a better one.
internal spec fn Shift.is_in_area(self, number: Int, cell: Cell) -> Bool {
  0 <= number < @spots.size
    and is_in_share(
      @city,
      @spots[number].cell,
      (@settings.separation - 1) / 2,
      cells_of(@spots)[..number],
      cell,
    )
}

// The smoothed demand of a spot's area, to the nearest courier, with a half rounded up.
internal spec fn Shift.need(self, number: Int) -> Int {
  load = @settings.orders_per_courier.units
  (2 * @demand(number) + load) / (2 * load)
}

// The smoothed supply of a spot's area less its demand, to the nearest courier, with a half rounded
// down.
internal spec fn Shift.excess(self, number: Int) -> Int {
  load = @settings.orders_per_courier.units
  -(2 * @shortfall(number) + load).floor_div(2 * load)
}

// The smoothed demand in a spot's area.
internal spec fn Shift.demand(self, number: Int) -> Int {
  opaque
  total_in(
    @city,
    cell => @is_in_area(number, cell),
    (column, row) => @heatmap.demand_at(column, row),
  )
}

// Smoothed demand less smoothed supply, in a spot's area.
internal spec fn Shift.shortfall(self, number: Int) -> Int {
  spot = @spots.get(number) else return 0
  reach = (@settings.separation - 1) / 2
  @heatmap.shortfall_around(@city, spot.cell, reach, cells_of(@spots)[..number])
}

// How many of the couriers in a spot's area are sent, whether they're spared or are going on.
internal spec fn Shift.sent_out(self, placings: [Placing], number: Int) -> Int {
  range_list(0, @couriers.size).count(listed => {
    placings.get(listed) is some(:sent(_, _))
      and @couriers.get(listed) is some(courier)
      and @is_in_area(number, courier.cell)
  })
}

internal spec fn waiting_at(placings: [Placing], spot: Cell) -> Int {
  placings.count(placing => is_waiting_at(placing, spot))
}

internal spec fn is_sent_to(placing: Placing, spot: Cell) -> Bool {
  placing is :sent(cell, _) and cell == spot
}

spec fn is_waiting_at(placing: Placing, spot: Cell) -> Bool {
  placing is :waiting(cell, _) and cell == spot
}

// The spots are in different cells of the grid.
internal spec fn Shift.is_on_grid(self) -> Bool {
  @spots.all_distinct(spot => spot.cell) and every spot in @spots { @city.has(spot.cell) }
}
