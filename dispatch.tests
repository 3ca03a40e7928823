import ./plain { at }
import ./waitspots { OrderCount, Planner }

// Most examples are on one street of 40 cells, where a cell is named by its column. An area reaches
// 2 steps.
const unsmoothed = Settings { passes: 0, separation: 5 }

data Street {
  city: City = City.new(40, 1),

  // Each is a column and a count.
  orders: List<(Int, Size)>,
  existing: List<Spot> = [],
  settings: Settings = unsmoothed,
}

fn Street.ask(self, edit planner: Planner, couriers: [IdleCourier]) -> Dispatch {
  orders = @orders.map(((column, count)) => OrderCount { cell: at(column, 0), count })
  planner.dispatch(@city, orders, couriers, @existing, @settings)
}

fn Street.dispatch(self, couriers: [IdleCourier]) -> Dispatch {
  var planner = Planner.new()
  @ask(edit planner, couriers)
}

fn idle_at(columns: [Int]) -> List<IdleCourier> {
  columns.map(column => IdleCourier { cell: at(column, 0) })
}

fn spots_at(columns: [Int]) -> List<Spot> {
  columns.map(column => Spot { cell: at(column, 0), couriers: 0, unmet: 0 })
}

fn waiting(column: Int, steps: Size) -> Placing { :waiting(at(column, 0), steps) }

// Each spot's column and number.
fn Dispatch.asks(self) -> List<(Int, Int)> { @spots.map(spot => (spot.cell.column, spot.couriers)) }

test "a courier in a spot's area waits there, unless a river is between them" {
  var street = Street { orders: [(10, 9)] }
  street.city.close(at(10, 0), :east)
  plan = street.dispatch(idle_at([8, 11, 10, 8]))
  expect plan.asks() == [(10, 6)] and plan.lacking == [6]
  expect plan.placings == [waiting(10, 2), :no_spot, waiting(10, 0), waiting(10, 2)]
  expect plan.placings.map(placing => placing.spot()) == [at(10, 0), none, at(10, 0), at(10, 0)]
}

test "where areas overlap, a courier waits at the better spot, or else the first" {
  (count, expected) = each((6, waiting(12, 2)), (5, waiting(10, 0)))
  street = Street { orders: [(10, 6), (12, count)], existing: spots_at([12, 10]) }
  expect street.dispatch(idle_at([10])).placings == [expected]
}

test "an area may be as large as the city" {
  street = Street { orders: [(0, 9)], settings: Settings { ..unsmoothed, separation: 1 << 56 } }
  expect Street { ..street, city: City.new(400, 1) }.dispatch(idle_at([399])).placings
    == [waiting(0, 399)]
}

test "a round may have no couriers, or no spots" {
  expect Street { orders: [(10, 3)] }.dispatch([]).lacking == [3]
  expect Street { orders: [] }.dispatch(idle_at([3]))
    == Dispatch { spots: [], placings: [:no_spot], lacking: [] }
}
