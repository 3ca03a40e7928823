// Checks that a busy cell counts as a peak, even on the slope of a busier one.

import ./plain { at }
import ./waitspots { Cell, City, OrderCount, Planner, Settings, Spot }

// Each spot's cell and couriers.
fn advise(
  city: City,
  orders: [OrderCount],
  settings: Settings = Settings {},
  existing: [Spot] = [],
) -> List<(Cell, Int)> {
  var planner = Planner.new()
  planner.advise(city, orders, [], existing, settings).map(spot => (spot.cell, spot.couriers))
}

// The first examples are on a street whose orders rise from 1 in column 11 to 12 in column 22.
fn street() -> City { City.new(40, 1) }

const slope = List.filled_by(12, i => OrderCount { cell: at(11 + i, 0), count: 1 + i })
const unsmoothed = Settings { passes: 0, separation: 5 }

fn on_street(spots: [(Int, Int)]) -> List<(Cell, Int)> {
  spots.map(((column, couriers)) => (at(column, 0), couriers))
}

test "a slope gets spots all along it" {
  expect advise(street(), slope, unsmoothed) == on_street([(22, 33), (17, 35), (12, 10)])
}

test "a slope's cells rank among the other peaks by their unmet demand" {
  orders = slope + [OrderCount { cell: at(35, 0), count: 3 }]
  expect advise(street(), orders, Settings { ..unsmoothed, max_spots: 3 })
    == on_street([(22, 33), (17, 35), (35, 3)])
  expect advise(street(), orders, Settings { ..unsmoothed, max_spots: 2 })
    == on_street([(22, 33), (17, 35)])
}

test "it takes exactly a quarter of a courier's orders to be a peak on a slope" {
  expect advise(street(), slope, Settings { ..unsmoothed, orders_per_courier: 8 })
    == on_street([(22, 4), (17, 4), (12, 1)])
  expect advise(street(), slope, Settings { ..unsmoothed, orders_per_courier: 8.0001 })
    == on_street([(22, 4), (17, 4)])
}

test "a slope's spots avoid a ban" {
  var city = street()
  city.forbid_waiting(at(17, 0))
  expect advise(city, slope, unsmoothed) == on_street([(22, 33), (16, 30), (11, 6)])
}

test "a spot only moves up a slope to a cell that's better by the margin" {
  existing = [Spot { cell: at(16, 0), couriers: 30, unmet: 0 }]
  expect advise(street(), slope, Settings { ..unsmoothed, margin: 2 }, existing)
    == on_street([(22, 33), (16, 30), (11, 6)])
  expect advise(street(), slope, Settings { ..unsmoothed, margin: 1 }, existing)
    == on_street([(22, 33), (17, 35), (12, 10)])
}

test "with the default settings, a street whose orders rise toward one end gets 15 spots" {
  orders = List.filled_by(100, i => OrderCount { cell: at(10 + i, 10), count: 10 + i / 5 })
  asks = [161, 161, 153, 145, 137, 128, 120, 112, 103, 95, 87, 79, 71, 62]
  along = List.filled_by(asks.size, i => (at(106 - 7 * i, 10), asks[i]))
  expect advise(City.new(120, 21), orders) == along + [(at(8, 9), 18)]
}

test "a mall whose orders are counted at two edges gets a spot for each" {
  var city = City.new(40, 40)
  for cell in List.filled_by(1600, i => at(i % 40, i / 40)) {
    if cell.distance(at(20, 20)) <= 2 { city.forbid_waiting(cell) }
  }

  orders = [OrderCount { cell: at(20, 20), count: 51 }, OrderCount { cell: at(20, 21), count: 50 }]
  expect advise(city, orders, Settings { count_at_edge: true })
    == [(at(18, 17), 51), (at(23, 21), 47)]
}

test "a rush that's too near a spot gets one on its far side" {
  orders = [
    OrderCount { cell: at(10, 10), count: 101 },
    OrderCount { cell: at(16, 10), count: 100 },
  ]
  expect advise(City.new(40, 20), orders) == [(at(10, 10), 99), (at(16, 9), 93)]
}
