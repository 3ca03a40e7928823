import random
import ./generated { Twins, any_city, any_scene, any_settings }
import ./helpers { at, orders_at }
import ./plain { Scene }

test "orders and couriers spread one cell in each pass" {
  var heatmap = Heatmap.new()
  settings = Settings { passes: 1, orders_per_courier: 1.5 }
  heatmap.update(City.new(9, 9), [orders_at(4, 4, 3), orders_at(4, 4, 5)], [at(5, 4)], settings)
  row = [2, 3, 4, 5, 6, 7].map(column => at(column, 4))
  expect row.map(cell => heatmap.demand(cell)) == [0, 1, 2, 1, 0, 0]
  expect row.map(cell => heatmap.supply(cell)) == [0, 0, 0.1875, 0.375, 0.1875, 0]
  expect row.map(cell => heatmap.unmet(cell)) == [0, 1, 1.8125, 0.625, 0, 0]

  off_grid = at(-1, 4)
  expect [heatmap.demand(off_grid), heatmap.supply(off_grid), heatmap.unmet(off_grid)] == [0, 0, 0]
}

test "orders only cross a river by its bridge" {
  var city = City.new(8, 6), heatmap = Heatmap.new()
  far_bank = List.filled_by(24, i => at(i % 8, 3 + i / 8))
  city.close_around(cell => cell.row < 3)
  heatmap.update(city, [orders_at(2, 2, 1000)], [], Settings { passes: 50 })
  expect far_bank.all(cell => heatmap.demand(cell) == 0)

  city.open(at(2, 2), :south_east)
  heatmap.update(city, [orders_at(2, 2, 1000)], [], Settings { passes: 1 })
  expect far_bank.filter(cell => heatmap.demand(cell) > 0) == [at(2, 3)]
}

test "a cell can be filled to its limit" {
  var heatmap = Heatmap.new()
  settings = Settings { passes: 0, orders_per_courier: 429_496.7295 }
  heatmap.update(City.new(2, 2), [orders_at(0, 0, 429_496)], [at(1, 1)], settings)
  expect heatmap.demand(at(0, 0)) == 429_496 and heatmap.supply(at(1, 1)) == 429_496.7295
}

test "bad input is refused, and leaves the last heatmap as it was" {
  var heatmap = Heatmap.new()
  heatmap.update(City.new(5, 5), [orders_at(1, 1, 9)], [at(2, 2)], Settings {})
  before = copy heatmap.bands

  city = City.new(3, 3)
  settings = Settings { orders_per_courier: 300_000 }
  expect heatmap.update(city, [orders_at(3, 0, 1)], [], settings) fails :off_grid(_)
  expect heatmap.update(city, [], [at(0, -1)], settings) fails :off_grid(_)
  expect heatmap.update(city, [orders_at(0, 0, 1 << 56)], [], settings) fails :overfull(_)
  expect heatmap.update(city, [], [at(1, 1), at(1, 1)], settings) fails :overfull(_)
  too_many = [orders_at(0, 0, 429_496), orders_at(0, 0, 1)]
  expect heatmap.update(city, too_many, [], settings) fails :overfull(_)
  expect heatmap.bands == before and heatmap.layout == Layout { columns: 5, rows: 5 }
}

test "a heatmap has exact totals and the plain version's values, in city after city" (seed: u32) {
  var rng = random.new(seed), heatmap = Heatmap.new()
  for _ in 0..2 {
    twins = any_city(edit rng)
    scene = any_scene(twins, edit rng)
    settings = any_settings(edit rng)
    heatmap.update(twins.real, scene.orders, scene.couriers, settings, 1 + rng.below(10))

    cells = twins.plain.cells()
    expect cells.sum(cell => heatmap.demand(cell)) == Orders(scene.orders.sum(order => order.count))
    expect cells.sum(cell => heatmap.supply(cell))
      == settings.orders_per_courier * scene.couriers.size

    expected = twins.plain.heatmap(scene, settings)
    for cell in cells {
      expect heatmap.demand(cell).units == expected.demand[cell]
      expect heatmap.supply(cell).units == expected.supply[cell]
      expect heatmap.unmet(cell).units == expected.unmet(cell)
    }
  }
}

test "a long input is counted in full, on one, two or three sheets" {
  var rng = random.new(1), heatmap = Heatmap.new(), scene = Scene {}
  twins = Twins.new(35, 4)
  for number in 0..each(9000, 17_000, 25_000) {
    count = if number % 2000 == 700 { rng.below(900) } else { 1 }
    scene.orders.push(OrderCount { cell: twins.any_cell(edit rng), count })
    if number % 8 == 0 { scene.couriers.extend([twins.any_cell(edit rng), at(33, 2)]) }
  }

  settings = Settings { passes: 1 }
  heatmap.update(twins.real, scene.orders, scene.couriers, settings, 2)
  expected = twins.plain.heatmap(scene, settings)
  for cell in twins.plain.cells() {
    expect heatmap.demand(cell).units == expected.demand[cell]
    expect heatmap.supply(cell).units == expected.supply[cell]
  }
}

test "the first fault in a long input is the one that's reported" {
  var orders = List.filled(20_000, orders_at(1, 1, 1)), couriers = List.filled(9000, at(2, 2))
  city = City.new(5, 5)
  far = each(at(5, 0), at(0, 5), at(Int.min_value(), 0), at(0, Int.max_value()), at(1 << 32, 0))
  couriers[each(4000, 8999)] = far
  expect refusal(city, orders, couriers) == :off_grid(far)
  orders[19_000].cell = at(-1, 3)
  expect refusal(city, orders, couriers) == :off_grid(at(-1, 3))
  orders[3].count = 420_000
  expect refusal(city, orders, couriers) == :overfull(at(1, 1))
}

test "a cell is refused at one order too many, however its orders are spread through a long input" {
  var orders = List.filled(each(9000, 17_000, 25_000), orders_at(1, 1, 1))
  city = City.new(5, 5)
  parts = each(2, 3, 2000)
  for part in 0..parts {
    orders[part * orders.size / parts] = orders_at(3, 3, 429_496 / parts)
  }

  orders.push(orders_at(3, 3, 429_496 % parts))
  expect refusal(city, orders, []) is none
  orders.push(orders_at(3, 3, 1))
  expect refusal(city, orders, []) == :overfull(at(3, 3))
}

fn refusal(city: City, orders: [OrderCount], couriers: [Cell]) -> Problem? {
  var heatmap = Heatmap.new()
  heatmap.update(city, orders, couriers, Settings {}) catch problem { return problem }
  none
}

test "several cells can each be full" {
  orders = [orders_at(0, 0, 429_496), orders_at(1, 0, 429_496)]
  expect refusal(City.new(2, 2), orders, []) is none
}
