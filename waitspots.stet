// Recommends where idle couriers should wait, on a hexagonal grid of a city.

pub module

import ./city
import ./dispatch { place_couriers }
import ./dispatch_promises { Shift }
import ./edges { as_counted }
import ./heatmap
import ./hex
import ./problem
import ./promises { Round, cells_of, is_best_first }
import ./settings
import ./spots { Chooser }
import ./tally { is_fault_of }

pub type Separation = settings.Separation

pub type LongestRide = settings.LongestRide

pub type CellOrders = settings.CellOrders

pub type CourierLoad = settings.CourierLoad

pub type Cell = hex.Cell
pub type Direction = hex.Direction
pub type Side = hex.Side
pub type City = city.City
pub type Orders = settings.Orders
pub type Settings = settings.Settings
pub type OrderCount = tally.OrderCount
pub type Heatmap = heatmap.Heatmap
pub type Couriers = spots.Couriers
pub type Spot = spots.Spot
pub type IdleCourier = dispatch.IdleCourier
pub type Placing = dispatch.Placing
pub type Dispatch = dispatch.Dispatch
pub type Problem = problem.Problem

// Holds the last call's heatmap, and memory that the next call reuses. No call's advice depends on
// the calls before it, so one planner can serve any number of cities.
pub type Planner { pub readonly heatmap: Heatmap, chooser: Chooser }

pub fn Planner.new() -> Planner { Planner { heatmap: Heatmap.new(), chooser: Chooser.new() } }

// Returns the spots where couriers should wait, best first. `couriers` has each idle courier's
// cell, and `existing` is the advice that's in force, which is usually the last call's result.
pub fn Planner.advise(
  edit self,
  city: City,
  orders: [OrderCount],
  couriers: [Cell],
  existing: [Spot],
  settings: Settings = Settings {},
) -> List<Spot> fails Problem {
  spec counted = as_counted(city, orders, settings)

  // A call is only refused for a fault that its input has, and then changes nothing.
  claim if fails problem {
    if existing.size > settings.max_spots {
      problem == :too_many_existing_spots
    } else {
      is_fault_of(problem, city.layout, counted, couriers, settings.orders_per_courier.units)
    }
  }

  claim if fails {
    @heatmap.reads_like(old @heatmap) and identical(@chooser, old @chooser)
  }

  // Smoothing makes and loses nothing, and nothing crosses a closed boundary. The totals go by the
  // cells that the orders were given in, so that covers the move to an edge too.
  claim if succeeds { @heatmap.shows(city, counted, couriers, settings) }
  claim if succeeds { @heatmap.keeps_totals(city, orders, couriers, settings) }
  claim if succeeds { @heatmap.has_no_leak(city, counted, couriers, settings) }

  // The spots are in different cells, best first, and nobody is sent where waiting is forbidden.
  claim if succeeds { result.size <= settings.max_spots }
  claim if succeeds {
    result.all_distinct(spot => spot.cell) and is_best_first(result)
  }

  claim if succeeds {
    every spot in result { city.can_wait(spot.cell) }
  }

  claim if succeeds {
    every spot in result { spot.unmet.units == @heatmap.unmet_at(spot.cell) }
  }

  // A spot that's still allowed only goes for one that's better by the margin.
  claim if succeeds {
    @round(city, existing, settings).keeps_margin(cells_of(result))
  }

  // A new spot is a peak, and is well away from the others.
  claim if succeeds {
    @round(city, existing, settings).has_separated_peaks(cells_of(result))
  }

  // No peak is passed over without a reason in this call's own input, whatever calls came before.
  claim if succeeds {
    @round(city, existing, settings).misses_no_peak(1, cells_of(result))
  }

  // A busy district doesn't go short just because it lies on the slope of a busier one.
  claim if succeeds {
    @round(city, existing, settings).misses_no_busy_cell(cells_of(result))
  }

  // No two spots ask for couriers for the same orders.
  claim if succeeds { @round(city, existing, settings).shares_out_orders(result) }

  // Some would have to go with nothing better in their place, which is for the caller to decide.
  if existing.size > settings.max_spots { fail :too_many_existing_spots }

  @heatmap.update(city, orders, couriers, settings)
  @chooser.choose(city, @heatmap, existing, settings)
}

// Gives the same advice as `advise`, and also tells each courier which spot to go to.
pub fn Planner.dispatch(
  edit self,
  city: City,
  orders: [OrderCount],
  couriers: [IdleCourier],
  existing: [Spot],
  settings: Settings = Settings {},
) -> Dispatch fails Problem {
  spec counted = as_counted(city, orders, settings)

  // It's only refused for a fault that its input has, and then changes nothing.
  claim if fails problem {
    if existing.size > settings.max_spots {
      problem == :too_many_existing_spots
    } else {
      cells = couriers.map(courier => courier.cell)
      is_fault_of(problem, city.layout, counted, cells, settings.orders_per_courier.units)
    }
  }

  claim if fails {
    @heatmap.reads_like(old @heatmap) and identical(@chooser, old @chooser)
  }

  // The heatmap, which says what each area needs, is this round's.
  claim if succeeds {
    @heatmap.shows(city, counted, couriers.map(courier => courier.cell), settings)
  }

  // Each courier's ride is the shortest over open boundaries, and is to a spot that allows waiting.
  claim if succeeds {
    @shift(city, couriers, result.spots, settings).has_true_placings(result.placings)
  }

  claim if succeeds {
    every spot in result.spots { city.can_wait(spot.cell) }
  }

  // No spot is sent more than it asks for, or goes without a courier whom it could have had.
  claim if succeeds {
    @shift(city, couriers, result.spots, settings).mobs_no_spot(result.placings, result.lacking)
  }

  claim if succeeds {
    @shift(city, couriers, result.spots, settings).wastes_nobody(result.placings, result.lacking)
  }

  // Those on their way go first, and nobody else is taken from an area that needs them.
  claim if succeeds {
    @shift(city, couriers, result.spots, settings)
      .turns_nobody_back(result.placings, result.lacking)
  }

  claim if succeeds {
    @shift(city, couriers, result.spots, settings).strips_no_area(result.placings)
  }

  // No spot spares so many that it's left short.
  claim if succeeds {
    @shift(city, couriers, result.spots, settings).leaves_no_area_short(result.placings)
  }

  advice = @advise(city, orders, couriers.map(courier => courier.cell), existing, settings)
  place_couriers(city, @heatmap, couriers, advice, settings)
}

spec fn Planner.round(self, city: City, existing: [Spot], settings: Settings) -> Round {
  Round { city, heatmap: @heatmap, existing, settings }
}

spec fn Planner.shift(
  self,
  city: City,
  couriers: [IdleCourier],
  spots: [Spot],
  settings: Settings,
) -> Shift {
  Shift { city, heatmap: @heatmap, couriers, spots, settings }
}
