import random
import ./generated { any_city }
import ./helpers { at }
import ./plain { beside }

test "a boundary closes and opens both ways" {
  var city = City.new(4, 4)
  city.close(at(1, 1), :north_east)
  expect not city.is_open(at(1, 1), :north_east) and not city.is_open(at(2, 0), :south_west)
  city.open(at(2, 0), :south_west)
  expect city.is_open(at(1, 1), :north_east) and city.is_open(at(2, 0), :south_west)
}

test "the rim is closed, and can't be opened" {
  var city = City.new(4, 4)
  city.close(at(3, 0), :east)
  expect city.open(at(3, 0), :east) fails :off_grid(Cell { column: 4, row: 0 })
  expect city == City.new(4, 4) and not city.is_open(at(3, 0), :east)
}

test "a cell off the grid is refused" {
  var city = City.new(4, 4)
  cell = each(at(-1, 0), at(0, 4), at(Int.max_value(), Int.max_value()))
  expect city.close(cell, :east) fails :off_grid(_)
  expect city.open(cell, :east) fails :off_grid(_)
  expect city.forbid_waiting(cell) fails :off_grid(_)
  expect city.allow_waiting(cell) fails :off_grid(_)
  expect not city.has(cell) and not city.can_wait(cell) and not city.is_open(cell, :east)
  expect city == City.new(4, 4)
}

test "a city agrees with plain sets of closed boundaries and forbidden cells" (seed: u32) {
  var rng = random.new(seed)
  twins = any_city(edit rng)
  for cell in twins.plain.cells() {
    expect twins.real.can_wait(cell) == twins.plain.can_wait(cell)
    open = Direction.all.filter(direction => twins.real.is_open(cell, direction))
    expect open.map(direction => beside(cell, direction)) == twins.plain.open_neighbors(cell)
  }
}
