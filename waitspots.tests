import random
import ./generated { Twins, any_city, any_scene, any_settings }
import ./helpers {
  advise, asks, at, orders_at, street, street_asks, street_orders, street_spots, unsmoothed,
}
import ./plain { Scene }

test "a rush gets one spot, with couriers for the orders that nobody nearby can take" {
  orders = [orders_at(10, 10, 12)]
  advice = advise(City.new(30, 30), orders, [at(10, 10), at(10, 10), at(25, 25)])
  expect asks(advice) == [(at(10, 10), 10)]
}

test "there are no spots unless demand outruns supply" {
  expect advise(street(), []) == []
  expect advise(street(), street_orders([(9, 2)]), [at(9, 0), at(9, 0)]) == []
  expect advise(street(), street_orders([(9, 1)]), [at(10, 0)]) == []
}

test "the best peaks are chosen, at least the separation apart" {
  orders = street_orders([(0, 3), (6, 7), (10, 9), (15, 8), (30, 3)])
  expect street_asks(advise(street(), orders, settings: unsmoothed))
    == [(10, 9), (15, 8), (0, 3), (30, 3)]
  three = Settings { ..unsmoothed, max_spots: 3 }
  expect street_asks(advise(street(), orders, settings: three)) == [(10, 9), (15, 8), (0, 3)]
}

test "a spot counts the orders and couriers within its reach, to the nearest courier" {
  orders = street_orders([(7, 1), (8, 2), (10, 9), (12, 1)])
  couriers = [at(11, 0), at(13, 0)]
  expect street_asks(advise(street(), orders, couriers, settings: unsmoothed)) == [(10, 11)]
  batching = Settings { ..unsmoothed, orders_per_courier: 2.5 }
  expect street_asks(advise(street(), orders, couriers, settings: batching)) == [(10, 4)]
}

test "each bank of a river gets its own spot, and couriers on one don't help the other" {
  var city = street()
  city.close(at(10, 0), :east)
  orders = street_orders([(10, 5), (11, 4)])
  expect street_asks(advise(city, orders, [at(10, 0), at(10, 0)])) == [(11, 4), (10, 3)]
}

test "whether a river bank outranks open ground depends on how many of its sides are closed" {
  var river = City.new(40, 20)
  river.close_around(cell => cell.column <= 10)
  one = Settings { max_spots: 1 }
  inland = orders_at(24, 10, 20)
  expect advise(river, [inland, orders_at(10, 11, 12)], settings: one)
    == [Spot { cell: at(10, 11), couriers: 12, unmet: 3.047 }]

  (city, row) = each((river, 10), (City.new(40, 20), 11))
  expect advise(city, [inland, orders_at(10, row, 12)], settings: one)
    == [Spot { cell: at(24, 10), couriers: 20, unmet: 1.6892 }]
}

test "orders where waiting is forbidden are served from next door" {
  var city = street()
  city.forbid_waiting(at(10, 0))
  expect street_asks(advise(city, street_orders([(10, 6)]))) == [(9, 6)]
}

test "orders that are outside every spot's area count for no spot" {
  var city = each(City.new(30, 30), City.new(40, 20))
  rush = orders_at(10, 10, 101)
  beside = orders_at(16, 10, 100)

  // Smoothing spreads about two of the rush's own orders beyond the area.
  expect asks(advise(city, [rush])) == [(at(10, 10), 99)]

  // Orders that are too near that spot only get their own if they make a cell further out busy.
  expect asks(advise(city, [rush, beside])) == [(at(10, 10), 99), (at(16, 9), 93)]
  few = OrderCount { ..beside, count: 3 }
  expect asks(advise(city, [rush, few])) == [(at(10, 10), 99)]

  for row in 6..=14 {
    for column in 6..=14 { city.forbid_waiting(at(column, row)) }
  }

  expect advise(city, [rush]) == []
}

// It takes three more orders to replace a spot.
const margin_of_3 = Settings { ..unsmoothed, margin: 3 }

// The columns of the spots that follow those at `existing`.
fn revise(city: City, existing: [Int], counts: [(Int, Size)], settings: Settings) -> List<Int> {
  advise(city, street_orders(counts), [], street_spots(existing), settings)
    .map(spot => spot.cell.column)
}

test "a spot only moves to a nearby peak that's better by the margin" {
  expect revise(street(), [10], [(10, 5), (12, 7)], margin_of_3) == [10]
  expect revise(street(), [10], [(10, 5), (12, 8)], margin_of_3) == [12]
}

test "with the default settings, it takes three more orders to move a spot" {
  var planner = Planner.new()

  // Whichever rush doesn't have the spot gets one on its far side.
  (more, expected) = each((2, [at(10, 10), at(16, 9)]), (3, [at(16, 10), at(9, 9)]))
  orders = [orders_at(10, 10, 12), orders_at(16, 10, 12 + more)]

  existing = [Spot { cell: at(10, 10), couriers: 12, unmet: 0 }]
  expect planner.advise(City.new(30, 30), orders, [], existing).map(spot => spot.cell) == expected
}

test "a peak only replaces the nearby spots if it beats each of them" {
  expect revise(street(), [10, 16], [(10, 5), (13, 8), (16, 6)], margin_of_3) == [16, 10]
  expect revise(street(), [10, 16], [(10, 5), (13, 9), (16, 6)], margin_of_3) == [13]
}

test "a full list only gives up its worst spot to a peak that's better by the margin" {
  two = Settings { ..margin_of_3, max_spots: 2 }
  expect revise(street(), [0, 10], [(0, 6), (10, 5), (30, 7)], two) == [0, 10]
  expect revise(street(), [0, 10], [(0, 6), (10, 5), (30, 8)], two) == [30, 0]
}

test "with a margin of 0, a tie still changes nothing" {
  eager = Settings { ..unsmoothed, margin: 0 }
  expect revise(street(), [10], [(8, 5), (10, 5)], eager) == [10]
  expect revise(street(), [10], [(8, 6), (10, 5)], eager) == [8]
}

test "a spot whose demand has gone stays, and asks for nobody" {
  var planner = Planner.new()
  expect street_asks(planner.advise(street(), [], [], street_spots([10]))) == [(10, 0)]
}

test "a spot that asks for nobody keeps a new one away, until that's better by the margin" {
  city = City.new(40, 20)
  idle = [Spot { cell: at(10, 10), couriers: 0, unmet: 0 }]
  expect asks(advise(city, [orders_at(16, 10, 2)], existing: idle)) == [(at(10, 10), 0)]
  expect asks(advise(city, [orders_at(16, 10, 3)], existing: idle)) == [(at(16, 10), 3)]
  expect asks(advise(city, [orders_at(16, 10, 2)])) == [(at(16, 10), 2)]
}

test "a spot's couriers only change when they're out by over three quarters of one" {
  var planner = Planner.new(), advice = List<Spot>(), history = List<Int>()
  settings = Settings { ..margin_of_3, orders_per_courier: 4 }
  for count in [17, 18, 19, 20, 18, 17, 16, 3, 1, 0, 3, 4] {
    advice = planner.advise(street(), street_orders([(10, count)]), [], advice, settings)
    history.push(advice[0].couriers)
  }

  expect history == [4, 4, 4, 5, 5, 5, 4, 1, 1, 0, 0, 1]
}

test "a spot that's listed twice keeps its last number" {
  (first, last) = each((4, 5), (5, 4))
  existing = [first, last].map(couriers => Spot { cell: at(10, 0), couriers, unmet: 0 })
  settings = Settings { ..unsmoothed, orders_per_courier: 4 }
  expect street_asks(advise(street(), street_orders([(10, 18)]), [], existing, settings))
    == [(10, last)]
}

test "a spot that's now forbidden or off the grid goes at once" {
  var city = street()
  city.forbid_waiting(at(10, 0))
  expect revise(city, [10, 40], [(10, 9), (12, 1)], margin_of_3) == [12]
}

test "existing spots that have become too near share out their orders, until one is better" {
  var planner = Planner.new()
  orders = street_orders([(10, 5), (11, 1), (12, 4)])
  advice = planner.advise(street(), orders, [], street_spots([12, 10, 12]), margin_of_3)
  expect street_asks(advice) == [(10, 10), (12, 0)]
  expect revise(street(), [10, 12], [(10, 7), (12, 4)], margin_of_3) == [10]
}

test "more existing spots than the limit are refused" {
  one = Settings { ..margin_of_3, max_spots: 1 }
  expect revise(street(), [0, 10], [], one) fails :too_many_existing_spots
}

fn refusal_text(counts: [(Int, Size)], max_spots: Size) -> Text? {
  _ = revise(street(), [0, 10], counts, Settings { max_spots }) catch problem { return "{problem}" }
  none
}

test "too many existing spots are reported before any other fault, and each refusal has its words" {
  expect refusal_text([(40, 1)], 1) == "there are more existing spots than max_spots"
  expect refusal_text([(40, 1)], 2) == "cell (40, 0) is off the grid"
  expect refusal_text([(3, 429_497)], 2)
    == "cell (3, 0) has over 429,496.7295 orders, or couriers for that many"
}

test "the advice is the plain version's, as the city and the settings change" (seed: u32) {
  var rng = random.new(seed), planner = Planner.new(), advice = List<Spot>()
  var twins = any_city(edit rng)
  for _ in 0..4 {
    if rng.chance(0.1) { twins = any_city(edit rng) } else { twins.change_at_random(edit rng) }
    scene = any_scene(twins, edit rng)
    settings = any_settings(edit rng)
    advice.truncate(settings.max_spots)
    expected = twins.plain.advise(scene, advice, settings)
    advice = planner.advise(twins.real, scene.orders, scene.couriers, advice, settings)
    expect advice == expected
  }
}

test "a quiet round after a rush finds the low peaks that the rush had no room for" {
  var planner = Planner.new()
  two = Settings { ..margin_of_3, max_spots: 2 }
  rush = street_orders([(0, 90), (10, 80), (20, 3), (30, 2)])
  expect street_asks(planner.advise(street(), rush, [], [], two)) == [(0, 90), (10, 80)]
  expect street_asks(planner.advise(street(), rush[1..], [], [], two)) == [(10, 80), (20, 3)]
  expect street_asks(planner.advise(street(), rush, [], [], two)) == [(0, 90), (10, 80)]

  // The list fills without the low peaks, but only by reaching a spot that one of them beats.
  quiet = street_orders([(0, 90), (20, 5)])
  expect street_asks(planner.advise(street(), quiet, [], street_spots([0, 10]), two))
    == [(0, 90), (20, 5)]
}

test "the advice is the plain version's in a city of several bands" (seed: u32) {
  var rng = random.new(seed), planner = Planner.new(), advice = List<Spot>()
  twins = any_city(edit rng)
  settings = any_settings(edit rng)
  for _ in 0..3 {
    scene = any_scene(twins, edit rng)
    expected = twins.plain.advise(scene, advice, settings)
    planner.heatmap.update(twins.real, scene.orders, scene.couriers, settings, 1 + rng.below(4))
    advice = planner.chooser.choose(twins.real, planner.heatmap, advice, settings)
    expect advice == expected
  }
}

test "a refused call leaves the heatmap as it was, and doesn't affect the next call" {
  var planner = Planner.new()
  one = Settings { ..margin_of_3, max_spots: 1 }
  orders = street_orders([(10, 5), (30, 4)])
  advice = planner.advise(street(), orders, [at(30, 0)], [], one)

  (bad_orders, bad_couriers, existing) = each(
    (street_orders([(3, 9), (40, 1)]), List<Cell>(), advice),
    (street_orders([(3, 429_497)]), List<Cell>(), advice),
    (street_orders([(3, 9)]), List.filled(1, at(0, 2)), advice),
    (street_orders([(3, 9)]), List<Cell>(), street_spots([0, 10])),
  )

  expect planner.advise(City.new(20, 2), bad_orders, bad_couriers, existing, one) fails
  expect planner.heatmap.demand(at(10, 0)) == 5 and planner.heatmap.supply(at(30, 0)) == 1
  expect planner.heatmap.demand(at(3, 0)) == 0
  expect planner.advise(street(), orders, [at(30, 0)], advice, one) == advice
}

// The proofs only cover calls that return, so the tests below look for a panic at the limits.

// Some neighboring cells have about as many orders as fit in a byte, in 16 bits or in a cell.
fn crowded_scene(twins: Twins, edit rng: random.Rng) -> Scene {
  var scene = any_scene(twins, edit rng), cell = twins.any_cell(edit rng)
  for _ in 0..rng.below(8) {
    count = [7, 255, 256, 65_536, 214_748, 429_495, 429_496][rng.below(7)]
    scene.orders.push(OrderCount { cell, count })
    scene.couriers.extend(List.filled([0, 0, 0, 1, 256][rng.below(5)], cell))
    cell = twins.plain.open_neighbors(cell).get(rng.below(6)) else twins.any_cell(edit rng)
  }

  scene
}

fn is_overfull(scene: Scene, settings: Settings, cell: Cell) -> Bool {
  orders = scene.orders.filter(order => order.cell == cell).sum(order => order.count)
  couriers = scene.couriers.count(courier => courier == cell)
  max(Orders(orders), settings.orders_per_courier * couriers) > 429_496.7295
}

test "crowded cells get the plain version's advice, and overfull ones are refused" (seed: u32) {
  var rng = random.new(seed), planner = Planner.new(), advice = List<Spot>()
  twins = any_city(edit rng)
  load = Orders.units([1, 10_000, 65_536, 16_777_215, 0xffff_ffff][rng.below(5)])
  settings = Settings { ..any_settings(edit rng), orders_per_courier: load }
  for _ in 0..3 {
    scene = crowded_scene(twins, edit rng)
    counted = Scene { ..scene, orders: twins.plain.counted(scene.orders, settings) }
    if twins.plain.cells().any(cell => is_overfull(counted, settings, cell)) {
      expect planner.advise(
        twins.real, scene.orders, scene.couriers, advice, settings,
      ) fails :overfull(_)
      continue
    }

    expected = twins.plain.advise(scene, advice, settings)
    planner.heatmap.update(twins.real, scene.orders, scene.couriers, settings, 1 + rng.below(10))
    advice = planner.chooser.choose(twins.real, planner.heatmap, advice, settings)
    expect advice == expected
  }
}

test "both ends of the longest city get a spot, and keep it" {
  (columns, rows) = each((65_000, 1), (1, 65_000))
  settings = Settings { ..margin_of_3, separation: each(16, 17) }
  ends = [at(0, 0), at(columns - 1, rows - 1)]
  orders = ends.map(cell => OrderCount { cell, count: 9 })
  city = City.new(columns, rows)

  var planner = Planner.new()
  advice = planner.advise(city, orders, [], [], settings)
  expect advice == ends.map(cell => Spot { cell, couriers: 9, unmet: 9 })
  expect planner.advise(city, orders, [], advice, settings) == advice
}

test "the largest settings, and existing spots with any numbers in them, are accepted" {
  most = 1 << 56
  settings = Settings { max_spots: most, separation: each(1, 16, 17, most), margin: 429_496.7295 }
  far = each(Int.min_value(), -1, 1 << 32, Int.max_value())
  advised = each(most, Int.max_value())
  existing = [at(far, 0), at(0, far), at(far, far), at(39, 0)].map(cell => {
    Spot { cell, couriers: advised, unmet: Orders.units(far) }
  })

  var planner = Planner.new()
  advice = planner.advise(street(), street_orders([(39, 429_496)]), [], existing, settings)

  // With no separation to keep, each cell that the orders spread to has a spot.
  cells = List.filled_by(if settings.separation == 1 { 5 } else { 1 }, i => at(39 - i, 0))
  expect advice.map(spot => spot.cell) == cells and 0 < advice[0].couriers <= 429_496
}
