import random
import ./generated { any_city }
import ./helpers { at, city_with_ban, street_cells, street_with_zone }

fn edges_of(city: City, cells: [Cell]) -> List<Cell> {
  moved_to_edges(city, cells.map(cell => OrderCount { cell, count: 1 })).map(order => order.cell)
}

test "an order goes to the nearer edge, and stays if waiting is allowed" {
  expect edges_of(street_with_zone(), street_cells([0, 9, 10, 14, 15, 16, 20, 21]))
    == street_cells([0, 9, 9, 9, 9, 21, 21, 21])
}

test "a tie goes to the northmost cell, and then to the westmost" {
  var city = city_with_ban(9, 9, cell => cell == at(4, 4))
  for expected in [at(3, 3), at(4, 3), at(3, 4), at(5, 4), at(3, 5), at(4, 5)] {
    expect edges_of(city, [at(4, 4)]) == [expected]
    city.forbid_waiting(expected)
  }

  expect edges_of(city, [at(4, 4)]) == [at(3, 2)]
}

test "an order only crosses a river by its bridge, and stays if it has no way out" {
  var city = city_with_ban(9, 2, cell => cell.row == 0)
  city.close_around(cell => cell.row == 0)
  expect edges_of(city, [at(0, 0)]) == [at(0, 0)]
  city.open(at(7, 0), :south_east)
  expect edges_of(city, [at(0, 0)]) == [at(7, 1)]
}

test "an order stays if waiting is forbidden everywhere, or it's off the grid" {
  far = each(-1, 3, Int.min_value(), Int.max_value())
  cells = [at(1, 1), at(far, 0), at(0, far)]
  expect edges_of(city_with_ban(3, 3, _ => true), cells) == cells
}

test "an order goes from one end of the longest city to the other" {
  (columns, rows) = each((65_000, 1), (1, 65_000))
  end = at(columns - 1, rows - 1)
  expect edges_of(city_with_ban(columns, rows, cell => cell != end), [at(0, 0)]) == [end]
}

test "each cell's orders go to the plain version's edge" (seed: u32) {
  var rng = random.new(seed), twins = any_city(edit rng)
  for _ in 0..1 + rng.below(3) { twins.add_zone(edit rng) }
  orders = twins.plain.cells().map(cell => OrderCount { cell, count: rng.below(9) })
  expect moved_to_edges(twins.real, orders)
    == orders.map(order => OrderCount { ..order, cell: twins.plain.edge_of(order.cell) })
}
