import ./helpers {
  asks, at, orders_at, street, street_asks, street_cells, street_orders, street_spots, unsmoothed,
}
import ./waitspots { OrderCount, Orders, Planner }

// A round on one street, where a cell is named by its column.
data Street {
  city: City = street(),

  // Each is a column and a count.
  orders: List<(Int, Size)>,
  existing: List<Spot> = [],
  settings: Settings = unsmoothed,
}

fn Street.ask(self, edit planner: Planner, couriers: [IdleCourier]) -> Dispatch {
  planner.dispatch(@city, street_orders(@orders), couriers, @existing, @settings)
}

fn Street.dispatch(self, couriers: [IdleCourier]) -> Dispatch {
  var planner = Planner.new()
  @ask(edit planner, couriers)
}

fn idle_at(columns: [Int]) -> List<IdleCourier> {
  street_cells(columns).map(cell => IdleCourier { cell })
}

fn sent(column: Int, steps: Size) -> Placing { :sent(at(column, 0), steps) }

fn waiting(column: Int, steps: Size) -> Placing { :waiting(at(column, 0), steps) }

test "a courier in a spot's area waits there, unless a river is between them" {
  var round = Street { orders: [(10, 9)] }
  round.city.close(at(10, 0), :east)
  plan = round.dispatch(idle_at([8, 11, 10, 8]))
  expect street_asks(plan.spots) == [(10, 6)] and plan.lacking == [6]
  expect plan.placings == [waiting(10, 2), :no_spot, waiting(10, 0), waiting(10, 2)]
  expect plan.placings.map(placing => placing.spot()) == [at(10, 0), none, at(10, 0), at(10, 0)]
}

test "where areas overlap, a courier waits at the better spot, or else the first" {
  (count, expected) = each((6, waiting(12, 2)), (5, waiting(10, 0)))
  round = Street { orders: [(10, 6), (12, count)], existing: street_spots([12, 10]) }
  expect round.dispatch(idle_at([10])).placings == [expected]
}

test "an area may be as large as the city" {
  round = Street { orders: [(0, 9)], settings: Settings { ..unsmoothed, separation: 1 << 56 } }
  expect Street { ..round, city: City.new(400, 1) }.dispatch(idle_at([399])).placings
    == [waiting(0, 399)]
}

test "a peak gets no spot if its area is wide enough to hold couriers for its orders" {
  round = Street { orders: [(10, 3)], settings: Settings { passes: 0, separation: 16 } }
  plan = round.dispatch(idle_at([18, 18, 18]))
  expect street_asks(plan.spots) == [(10, 3)] and plan.placings == List.filled(3, sent(10, 8))

  wider = Street { ..round, settings: Settings { passes: 0, separation: 17 } }
  expect wider.dispatch(idle_at([18, 18, 18]))
    == Dispatch { spots: [], placings: [:no_spot, :no_spot, :no_spot], lacking: [] }
}

test "a round may have no couriers, or no spots" {
  expect Street { orders: [(10, 3)] }.dispatch([]).lacking == [3]
  expect Street { orders: [] }.dispatch(idle_at([3]))
    == Dispatch { spots: [], placings: [:no_spot], lacking: [] }
}

const two_spots = Street { orders: [(10, 3), (20, 2)] }
const six_couriers = idle_at([11, 14, 15, 16, 25, 39])

test "couriers are shared out by the shortest rides" {
  plan = two_spots.dispatch(six_couriers)
  expect street_asks(plan.spots) == [(10, 2), (20, 2)] and plan.lacking == [0, 0]
  expect plan.placings
    == [waiting(10, 1), sent(10, 4), sent(10, 5), sent(20, 4), sent(20, 5), :no_spot]
}

test "a tie goes to the earlier spot, and then to the first courier listed" {
  between = two_spots.dispatch(idle_at([15]))
  expect between.placings == [sent(10, 5)] and between.lacking == [2, 2]

  either_side = idle_at(each([14, 6], [6, 14]))
  expect Street { orders: [(10, 1)] }.dispatch(either_side).placings == [sent(10, 4), :no_spot]
}

test "a ride goes round by the bridge, and nobody crosses without one" {
  var city = City.new(30, 20), planner = Planner.new()
  city.close_around(cell => cell.column < 15)
  city.open(at(14, 18), :east)
  orders = [orders_at(16, 4, 2)]
  couriers = [IdleCourier { cell: at(14, 4) }, IdleCourier { cell: at(26, 4) }]

  usual = planner.dispatch(city, orders, couriers, [], unsmoothed)
  expect usual.placings == [:no_spot, :sent(at(16, 4), 10)] and usual.lacking == [1]

  far = planner.dispatch(city, orders, couriers, [], Settings { ..unsmoothed, longest_ride: 40 })
  expect far.placings == [:sent(at(16, 4), 29), :sent(at(16, 4), 10)] and far.lacking == [0]

  city.close(at(14, 18), :east)
  cut_off =
    planner.dispatch(city, orders, couriers, [], Settings { ..unsmoothed, longest_ride: 100 })
  expect cut_off.placings == [:no_spot, :sent(at(16, 4), 10)]
}

test "the longest ride limits who's sent, but not who's waiting, and bans don't block a ride" {
  var round = Street { orders: [(10, 3)] }
  round.city.forbid_waiting(at(20, 0))
  round.city.forbid_waiting(at(30, 0))
  usual = round.dispatch(idle_at([30, 31]))
  expect usual.placings == [sent(10, 20), :no_spot] and usual.lacking == [2]

  round.settings.longest_ride = 0
  still = round.dispatch(idle_at([30, 31, 12]))
  expect still.placings == [:no_spot, :no_spot, waiting(10, 2)] and still.lacking == [2]
}

test "the longest ride may be up to 100 steps" {
  settings = Settings { ..unsmoothed, longest_ride: 100 }
  round = Street { city: City.new(200, 1), orders: [(0, 2)], settings }
  expect round.dispatch(idle_at([101, 100])).placings == [:no_spot, sent(0, 100)]
  expect LongestRide.of(101) is none and LongestRide.of(-1) is none
}

fn street_readings(planner: Planner) -> List<(Orders, Orders)> {
  List.filled_by(
    40,
    column => (planner.heatmap.demand(at(column, 0)), planner.heatmap.supply(at(column, 0))),
  )
}

test "a refused round changes nothing" {
  var planner = Planner.new()
  first = two_spots.ask(edit planner, six_couriers)
  readings = street_readings(planner)

  expect two_spots.ask(edit planner, six_couriers + idle_at([40])) fails :off_grid(Cell {
    column: 40,
    row: 0,
  })

  expect Street { orders: [(-1, 1)] }.ask(edit planner, []) fails :off_grid(Cell {
    column: -1,
    row: 0,
  })

  expect Street { orders: [(3, 429_497)] }.ask(edit planner, []) fails :overfull(Cell {
    column: 3,
    row: 0,
  })

  crowded = Street {
    orders: [],
    existing: street_spots([0, 10]),
    settings: Settings { max_spots: 1 },
  }

  expect crowded.ask(edit planner, []) fails :too_many_existing_spots

  expect street_readings(planner) == readings
  expect two_spots.ask(edit planner, six_couriers) == first
}

const batching = Settings { ..unsmoothed, orders_per_courier: 2 }

const well_served = Street {
  orders: [(10, 3), (20, 8)],
  existing: street_spots([10]),
  settings: batching,
}

test "a spot that asks for nobody keeps enough for its area, and spares the rest" {
  plan = well_served.dispatch(idle_at([9, 10, 10, 11, 12]))
  expect street_asks(plan.spots) == [(20, 4), (10, 0)] and plan.lacking == [1, 0]
  expect plan.placings == [waiting(10, 1), sent(20, 10), waiting(10, 0), sent(20, 9), sent(20, 8)]

  again = Street { ..well_served, existing: plan.spots }
  couriers = idle_at([9, 10, 10, 11, 12])
  expect again.dispatch(List.filled_by(5, i => IdleCourier {
    ..couriers[i],
    last_spot: plan.placings[i].spot(),
  })) == plan
}

test "a spot that asks for anyone spares nobody" {
  // Smoothing carries enough of the couriers' supply out of the area that it still asks for one.
  round = Street { orders: [(10, 9), (20, 30)], settings: Settings { ..unsmoothed, passes: 4 } }
  plan = round.dispatch(idle_at(List.filled(10, 12)))
  expect street_asks(plan.spots) == [(20, 30), (10, 2)]
    and plan.placings == List.filled(10, waiting(10, 2))
}

test "a spot keeps nobody for the orders that a better spot's area has" {
  settings = Settings { ..unsmoothed, margin: 9 }
  round = Street { orders: [(12, 5), (14, 1)], existing: street_spots([12, 15]), settings }
  plan = round.dispatch(idle_at([16]))
  expect street_asks(plan.spots) == [(12, 6), (15, 0)] and plan.placings == [sent(12, 4)]
}

test "with the default settings, couriers are spared, sent, kept and left" {
  orders = [orders_at(10, 10, 1), orders_at(22, 10, 6)]
  (quiet, busy) = (at(10, 10), at(22, 10))
  couriers = [quiet, quiet, quiet, quiet, at(22, 13), at(22, 16), at(39, 39)].map(
    cell => IdleCourier { cell }
  )

  var planner = Planner.new()
  plan = planner.dispatch(City.new(40, 40), orders, couriers, [
    Spot { cell: quiet, couriers: 0, unmet: 0 },
  ])
  expect asks(plan.spots) == [(busy, 5), (quiet, 0)]
  expect plan.lacking == [1, 0]
  expect plan.placings == [
    :sent(busy, 12),
    :sent(busy, 12),
    :sent(busy, 12),
    :waiting(quiet, 0),
    :waiting(busy, 3),
    :sent(busy, 6),
    :no_spot,
  ]
}

fn last_given(column: Int, spot: Int) -> IdleCourier {
  IdleCourier { cell: at(column, 0), last_spot: at(spot, 0) }
}

const one_order = Street { orders: [(10, 1)] }

test "a courier who's on their way goes on, though another is nearer" {
  plan = one_order.dispatch(idle_at([14]) + [last_given(25, 10)])
  expect plan.placings == [:no_spot, sent(10, 15)]
}

test "of too many who are on their way, the nearest go on, and then the first listed" {
  expect one_order.dispatch([last_given(14, 10), last_given(25, 10)]).placings
    == [sent(10, 4), :no_spot]
  expect one_order.dispatch([last_given(25, 10), last_given(14, 10)]).placings
    == [:no_spot, sent(10, 4)]
  expect one_order.dispatch([last_given(14, 10), last_given(6, 10)]).placings
    == [sent(10, 4), :no_spot]

  // The other is free to go elsewhere.
  round = Street { orders: [(10, 1), (30, 1)] }
  expect round.dispatch([last_given(14, 10), last_given(15, 10)]).placings
    == [sent(10, 4), sent(30, 15)]
}

test "a last spot that isn't advised, or is beyond the longest ride, is ignored" {
  other =
    each(last_given(25, 9), last_given(25, -5), last_given(25, Int.min_value()), last_given(31, 10))
  expect one_order.dispatch(idle_at([14]) + [other]).placings == [sent(10, 4), :no_spot]
}

test "a courier goes on through another spot's area, and waits once they're in their own" {
  round = Street { orders: [(10, 3), (20, 1)] }
  passing = round.dispatch([last_given(11, 20)])
  expect street_asks(passing.spots) == [(10, 2), (20, 1)]
  expect passing.placings == [sent(20, 9)] and passing.lacking == [2, 0]

  staying = round.dispatch(each(idle_at([11]), [last_given(11, 10)]))
  expect staying.placings == [waiting(10, 1)] and staying.lacking == [2, 1]
}

test "a courier who goes on isn't one of those whom a spot keeps" {
  plan = well_served.dispatch([last_given(9, 20)] + idle_at([10, 10, 11]))
  expect plan.placings == [sent(20, 11), waiting(10, 0), waiting(10, 0), sent(20, 9)]
}

// One pass carries an eighth of the supply at column 12 out of the area of the spot at 10.
const deserted = Street {
  orders: [(25, 20)],
  existing: street_spots([10]),
  settings: Settings { ..unsmoothed, passes: 1 },
}

test "just half a courier's supply isn't spared" {
  expect deserted.dispatch(idle_at([12, 12, 12])).placings == List.filled(3, sent(25, 13))
  expect deserted.dispatch(idle_at([12, 12, 12, 12])).placings
    == List.filled(3, sent(25, 13)) + [waiting(10, 2)]
}

test "supply that spreads into an area counts toward what its spot can spare" {
  var planner = Planner.new()
  plan = deserted.ask(edit planner, idle_at([12, 12, 12, 12, 13]))
  expect street_asks(plan.spots) == [(25, 20), (10, 0)] and plan.lacking == [15, 0]
  expect street_cells([8, 9, 10, 11, 12]).sum(cell => planner.heatmap.supply(cell)) == 3.625
  expect plan.placings == List.filled(4, sent(25, 13)) + [sent(25, 12)]
}

test "those on their way all go on, even if that's more than the supply could spare" {
  plan = deserted.dispatch(idle_at([12]) + List.filled(15, last_given(12, 25)))
  expect plan.placings == [waiting(10, 2)] + List.filled(15, sent(25, 13))
}

test "a courier in a better spot's area can be sent to the spot that they're standing on" {
  settings = Settings { ..unsmoothed, margin: 9, longest_ride: 0 }
  round = Street { orders: [(10, 5), (14, 1)], existing: street_spots([10, 12]), settings }
  expect round.dispatch([last_given(12, 12)]).placings == [sent(12, 0)]
}

test "couriers are sent to both ends of the longest city" {
  (columns, rows) = each((65_000, 1), (1, 65_000))
  ends = [at(0, 0), at(columns - 1, rows - 1)]
  orders = ends.map(cell => OrderCount { cell, count: 429_496 })
  couriers = [
    at(min(100, columns - 1), min(100, rows - 1)),
    at(max(columns - 101, 0), max(rows - 101, 0)),
  ]
  settings = Settings { ..unsmoothed, orders_per_courier: 0.0001, longest_ride: 100 }

  var planner = Planner.new()
  plan = planner.dispatch(
    City.new(columns, rows),
    orders,
    couriers.map(cell => IdleCourier { cell }),
    [],
    settings,
  )
  expect plan.placings == [:sent(ends[0], 100), :sent(ends[1], 100)]
  expect plan.lacking == [4_294_959_999, 4_294_959_999]
}

// The next examples have the default settings, and two spots that are 14 steps apart. The eastern
// one has 25 orders.
const west = at(10, 10)
const east = at(24, 10)

fn two_districts(west_orders: Size, couriers: [IdleCourier]) -> Dispatch {
  orders = [OrderCount { cell: west, count: west_orders }, OrderCount { cell: east, count: 25 }]
  existing = [west, east].map(cell => Spot { cell, couriers: 0, unmet: 0 })
  var planner = Planner.new()
  planner.dispatch(City.new(40, 20), orders, couriers, existing)
}

fn crowd(count: Size, cell: Cell) -> List<IdleCourier> { List.filled(count, IdleCourier { cell }) }

// Each placing, as many times as its count.
fn runs(counts: [(Size, Placing)]) -> List<Placing> {
  counts.flat_map(((count, placing)) => List.filled(count, placing))
}

test "a spot doesn't spare a courier whom it would then ask for" {
  plan = two_districts(25, crowd(25, west) + crowd(24, east))
  expect asks(plan.spots) == [(east, 1), (west, 0)]
  expect plan.placings == runs([(25, :waiting(west, 0)), (24, :waiting(east, 0))])
  expect plan.lacking == [1, 0]
}

test "a spot only spares as many as its area's supply outruns its demand by" {
  plan = two_districts(25, crowd(27, west) + crowd(22, east))
  expect asks(plan.spots) == [(east, 3), (west, 0)] and plan.lacking == [1, 0]
  expect plan.placings
    == runs([(2, :sent(east, 14)), (25, :waiting(west, 0)), (22, :waiting(east, 0))])
}

test "a courier who goes on comes off the supply that a spot can spare" {
  going_on = IdleCourier { cell: west, last_spot: east }
  plan = two_districts(25, crowd(26, west) + [going_on] + crowd(22, east))
  expect asks(plan.spots) == [(east, 3), (west, 0)] and plan.lacking == [1, 0]
  expect plan.placings == runs([
    (1, :sent(east, 14)),
    (25, :waiting(west, 0)),
    (1, :sent(east, 14)),
    (22, :waiting(east, 0)),
  ])
}

test "couriers at an area's rim are only spared for the supply that lies in it" {
  plan = two_districts(2, crowd(6, at(13, 10)))
  expect asks(plan.spots) == [(east, 24), (west, 0)] and plan.lacking == [23, 0]
  expect plan.placings == runs([(1, :sent(east, 11)), (5, :waiting(west, 3))])
}

test "couriers just beside a rush push its peak away, and those in its cell cancel it" {
  var planner = Planner.new()
  (city, orders) = (City.new(40, 20), [orders_at(10, 10, 100)])
  beside = planner.dispatch(city, orders, crowd(100, at(11, 10)), [])
  expect asks(beside.spots) == [(at(9, 10), 17)] and beside.lacking == [17]
  expect beside.placings == runs([(100, :waiting(at(9, 10), 2))])
  expect planner.dispatch(city, orders, crowd(100, at(10, 10)), []).spots == []
}
