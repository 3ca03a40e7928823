// Checks whole rounds in which a no-waiting zone's orders are counted at its edge.

import random
import ./generated { any_city, any_scene, any_settings }
import ./helpers {
  advise, asks, at, mall, orders_at, street_asks, street_orders, street_with_zone, unsmoothed,
}
import ./plain { PlainCity, Scene }
import ./waitspots { Cell, City, IdleCourier, OrderCount, Orders, Planner, Problem, Settings, Spot }

const at_edge = Settings { ..unsmoothed, count_at_edge: true }

// Asks for a round with no couriers, in one way or the other.
type Call = advise | dispatch

fn Call.ask(
  self,
  edit planner: Planner,
  city: City,
  counts: [(Int, Size)],
  settings: Settings = at_edge,
) -> List<(Int, Int)> {
  street_asks(match self {
    :advise => planner.advise(city, street_orders(counts), [], [], settings)
    :dispatch => planner.dispatch(city, street_orders(counts), [], [], settings).spots
  })
}

fn refusal(call: Call, edit planner: Planner, city: City, counts: [(Int, Size)]) -> Problem? {
  _ = call.ask(edit planner, city, counts) catch problem { return problem }
  none
}

// Each column that has any demand, and how much.
fn demand_along(planner: Planner) -> List<(Int, Orders)> {
  List
    .filled_by(40, column => (column, planner.heatmap.demand(at(column, 0))))
    .filter(((_, demand)) => demand > 0)
}

test "a zone's orders are counted at both of its edges, but only with the setting on" {
  var planner = Planner.new()
  call = each(Call.all)
  expect call.ask(edit planner, street_with_zone(), [(13, 4), (18, 3)]) == [(9, 4), (21, 3)]
  expect demand_along(planner) == [(9, Orders(4)), (21, Orders(3))]

  expect call.ask(edit planner, street_with_zone(), [(13, 4), (18, 3)], unsmoothed) == []
  expect demand_along(planner) == [(13, Orders(4)), (18, Orders(3))]
}

test "the first of two equally near cells gets all of the orders, on top of its own" {
  var planner = Planner.new()
  expect each(Call.all).ask(edit planner, street_with_zone(), [(15, 5), (9, 2), (30, 1)])
    == [(9, 7), (30, 1)]
}

test "couriers are counted where they are, and are sent to the edge" {
  var planner = Planner.new()
  couriers = [13, 8, 3].map(column => IdleCourier { cell: at(column, 0) })
  plan = planner.dispatch(street_with_zone(), street_orders([(13, 4)]), couriers, [], at_edge)
  expect street_asks(plan.spots) == [(9, 3)] and plan.lacking == [1]
  expect planner.heatmap.supply(at(13, 0)) == 1
  expect plan.placings == [:sent(at(9, 0), 4), :waiting(at(9, 0), 1), :sent(at(9, 0), 6)]
}

test "the grid's rim isn't an edge" {
  var planner = Planner.new()
  expect each(Call.all).ask(edit planner, street_with_zone(0, 5), [(0, 3)]) == [(6, 3)]
}

test "each round goes by the bans and barriers as they then are" {
  var planner = Planner.new(), city = street_with_zone()
  call = each(Call.all)
  expect call.ask(edit planner, city, [(13, 4), (18, 3)]) == [(9, 4), (21, 3)]
  city.allow_waiting(at(14, 0))
  expect call.ask(edit planner, city, [(13, 4), (18, 3)]) == [(14, 4), (21, 3)]
  city.close(at(20, 0), :east)
  expect call.ask(edit planner, city, [(13, 4), (18, 3)]) == [(14, 7)]

  // The orders at 18 now have no way out.
  city.close(at(16, 0), :east)
  expect call.ask(edit planner, city, [(13, 4), (18, 3)]) == [(14, 4)]
  expect demand_along(planner) == [(14, Orders(4)), (18, Orders(3))]
}

test "the limit is on the cell where the orders are counted" {
  var planner = Planner.new()
  call = each(Call.all)
  expect call.ask(edit planner, street_with_zone(), [(12, 429_495), (9, 1)]) == [(9, 429_496)]

  (counts, column): (List<(Int, Size)>, Int) = each(
    ([(12, 429_496), (9, 1)], 9),
    ([(12, 429_495), (9, 1), (12, 1)], 9),
    ([(18, 1 << 56), (19, 1 << 56), (40, 1)], 21),
  )

  expect refusal(call, edit planner, street_with_zone(), counts) == :overfull(at(column, 0))
  expect demand_along(planner) == [(9, Orders(429_496))]
}

test "an order off the grid is still refused, even if it's beside a zone" {
  var planner = Planner.new()
  city = each(street_with_zone(), street_with_zone(10, 39))
  expect refusal(each(Call.all), edit planner, city, [(12, 1), (40, 1)]) == :off_grid(at(40, 0))
}

test "with the default settings, a mall's and an airport's orders get their couriers" {
  (reach, count_at_edge, expected): (Int, Bool, List<(Cell, Int)>) = each(
    (2, true, [(at(18, 17), 98)]),
    (2, false, [(at(19, 17), 59)]),
    (4, true, [(at(17, 15), 98)]),
    (4, false, []),
  )

  advice = advise(mall(reach), [orders_at(20, 20, 100)], settings: Settings { count_at_edge })
  expect asks(advice) == expected
}

test "couriers inside a zone make up for few of its edge's orders, or none, until they ride out" {
  (reach, edge, expected) = each((2, at(18, 17), 49), (4, at(17, 15), 92), (8, at(15, 11), 98))
  (city, middle) = (mall(reach), at(20, 20))
  var planner = Planner.new(), plain = PlainCity { columns: 40, rows: 40 }
  plain.forbidden = Set.of(plain.cells().filter(cell => not city.can_wait(cell)))

  orders = [OrderCount { cell: middle, count: 100 }]
  settings = Settings { count_at_edge: true }
  couriers = List.filled(100, middle)
  inside = planner.advise(city, orders, couriers, [], settings)
  expect inside == plain.advise(Scene { orders, couriers }, [], settings)
  expect asks(inside) == [(edge, expected)]

  outside = planner.advise(city, orders, List.filled(100, edge), inside, settings)
  expect asks(outside) == [(edge, 0)]
}

test "a round is just as if the orders had been given at the edges" (seed: u32) {
  var rng = random.new(seed), twins = any_city(edit rng), spots = List<Spot>()
  var planner = Planner.new(), other = Planner.new()
  on = Settings { ..any_settings(edit rng), count_at_edge: true }
  off = Settings { ..on, count_at_edge: false }
  for _ in 0..3 {
    twins.add_zone(edit rng)
    twins.change_at_random(edit rng)
    scene = any_scene(twins, edit rng)
    couriers = scene.couriers.map(cell => IdleCourier { cell })
    plan = planner.dispatch(twins.real, scene.orders, couriers, spots, on)
    moved = twins.plain.counted(scene.orders, on)
    expect plan == other.dispatch(twins.real, moved, couriers, spots, off)
    for cell in twins.plain.cells() {
      expect planner.heatmap.demand(cell) == other.heatmap.demand(cell)
      expect planner.heatmap.supply(cell) == other.heatmap.supply(cell)
    }

    spots = plan.spots
  }
}

test "no order crosses a barrier, or leaves a cell that allows waiting" (seed: u32) {
  var rng = random.new(seed), twins = any_city(edit rng), planner = Planner.new()
  twins.add_zone(edit rng)
  orders = any_scene(twins, edit rng).orders
  _ = planner.advise(twins.real, orders, [], [], at_edge)
  for order in orders.filter(order => twins.plain.can_wait(order.cell)) {
    expect planner.heatmap.demand(order.cell) >= Orders(order.count)
  }

  bank = twins.plain.rides_from(twins.any_cell(edit rng))
  expect bank.keys().sum(cell => planner.heatmap.demand(cell))
    == Orders(orders.filter(order => bank.has(order.cell)).sum(order => order.count))
}
