import random
import ./plain { any_city, any_scene, any_settings, at }

// Most examples are on one street of 40 cells, and give its orders as (column, count).
fn street() -> City { City.new(40, 1) }

fn on_street(counts: [(Int, Size)]) -> List<OrderCount> {
  counts.map(((column, count)) => OrderCount { cell: at(column, 0), count })
}

// With no smoothing, a cell's unmet demand is just its orders.
const unsmoothed = Settings { passes: 0, separation: 5 }

fn advise(city: City, orders: [OrderCount], couriers: [Cell], settings: Settings) -> List<Spot> {
  var planner = Planner.new()
  planner.advise(city, orders, couriers, settings)
}

// Each spot's column and couriers.
fn summary(advice: [Spot]) -> List<(Int, Int)> {
  advice.map(spot => (spot.cell.column, spot.couriers))
}

test "a rush gets one spot, with couriers for the orders that nobody nearby can take" {
  orders = [OrderCount { cell: at(10, 10), count: 12 }]
  advice = advise(City.new(30, 30), orders, [at(10, 10), at(10, 10), at(25, 25)], Settings {})
  expect advice.map(spot => (spot.cell, spot.couriers)) == [(at(10, 10), 10)]
}

test "there are no spots unless demand outruns supply" {
  expect advise(street(), [], [], Settings {}) == []
  expect advise(street(), on_street([(9, 2)]), [at(9, 0), at(9, 0)], Settings {}) == []
  expect advise(street(), on_street([(9, 1)]), [at(10, 0)], Settings {}) == []
}

test "the best peaks are chosen, at least the separation apart" {
  orders = on_street([(0, 3), (6, 7), (10, 9), (15, 8), (30, 3)])
  expect summary(advise(street(), orders, [], unsmoothed)) == [(10, 9), (15, 8), (0, 3), (30, 3)]
  three = Settings { ..unsmoothed, max_spots: 3 }
  expect summary(advise(street(), orders, [], three)) == [(10, 9), (15, 8), (0, 3)]
}

test "a spot counts the orders and couriers within its reach, to the nearest courier" {
  orders = on_street([(7, 1), (8, 2), (10, 9), (12, 1)])
  couriers = [at(11, 0), at(13, 0)]
  expect summary(advise(street(), orders, couriers, unsmoothed)) == [(10, 11)]
  batching = Settings { ..unsmoothed, orders_per_courier: 2.5 }
  expect summary(advise(street(), orders, couriers, batching)) == [(10, 4)]
}

test "each bank of a river gets its own spot, and couriers on one don't help the other" {
  var city = street()
  city.close(at(10, 0), :east)
  orders = on_street([(10, 5), (11, 4)])
  expect summary(advise(city, orders, [at(10, 0), at(10, 0)], Settings {})) == [(11, 4), (10, 3)]
}

test "orders where waiting is forbidden are served from next door" {
  var city = street()
  city.forbid_waiting(at(10, 0))
  expect summary(advise(city, on_street([(10, 6)]), [], Settings {})) == [(9, 6)]
}

test "the advice is the plain version's, in city after city" (seed: u32) {
  var rng = random.new(seed), planner = Planner.new()
  for _ in 0..2 {
    twins = any_city(edit rng)
    scene = any_scene(twins, edit rng)
    settings = any_settings(edit rng)
    advice = planner.advise(twins.real, scene.orders, scene.couriers, settings)
    expect advice == twins.plain.advise(scene, settings)
  }
}
