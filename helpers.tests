// The places that the examples are set in, and short ways to give their input and read the advice.

import ./waitspots { Cell, City, OrderCount, Planner, Settings, Spot }

pub fn at(column: Int, row: Int) -> Cell { Cell { column, row } }

pub fn orders_at(column: Int, row: Int, count: Size) -> OrderCount {
  OrderCount { cell: at(column, row), count }
}

// A cell's unmet demand is just its own orders less its couriers, and an area reaches 2 steps.
pub const unsmoothed = Settings { passes: 0, separation: 5 }

// What a new planner advises.
pub fn advise(
  city: City,
  orders: [OrderCount],
  couriers: [Cell] = [],
  existing: [Spot] = [],
  settings: Settings = Settings {},
) -> List<Spot> {
  var planner = Planner.new()
  planner.advise(city, orders, couriers, existing, settings)
}

// Each spot's cell, and the couriers that it asks for.
pub fn asks(spots: [Spot]) -> List<(Cell, Int)> { spots.map(spot => (spot.cell, spot.couriers)) }

pub fn city_with_ban(columns: Int, rows: Int, is_banned: fn(Cell) -> Bool) -> City {
  var city = City.new(columns, rows)
  for row in 0..rows {
    for column in 0..columns {
      if is_banned(at(column, row)) { city.forbid_waiting(at(column, row)) }
    }
  }

  city
}

// A city of 40 x 40 cells, where waiting is forbidden within some steps of (20, 20).
pub fn mall(steps: Int) -> City {
  city_with_ban(40, 40, cell => cell.distance(at(20, 20)) <= steps)
}

// Most examples are on one street of 40 cells. The helpers below name a cell by its column.
pub fn street() -> City { City.new(40, 1) }

pub fn street_with_zone(first: Int = 10, last: Int = 20) -> City {
  city_with_ban(40, 1, cell => first <= cell.column <= last)
}

pub fn street_cells(columns: [Int]) -> List<Cell> { columns.map(column => at(column, 0)) }

// Each is a column and a count.
pub fn street_orders(counts: [(Int, Size)]) -> List<OrderCount> {
  counts.map(((column, count)) => orders_at(column, 0, count))
}

// Existing spots that ask for nobody.
pub fn street_spots(columns: [Int]) -> List<Spot> {
  street_cells(columns).map(cell => Spot { cell, couriers: 0, unmet: 0 })
}

// Each spot's column, and the couriers that it asks for.
pub fn street_asks(spots: [Spot]) -> List<(Int, Int)> {
  expect spots.all(spot => spot.cell.row == 0)
  spots.map(spot => (spot.cell.column, spot.couriers))
}
