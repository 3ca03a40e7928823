import random
import ./plain { Twins, any_city, at }

// Smooths a value for each of a city's cells.
fn smoothed(city: City, values: Map<Cell, Int>, passes: Int) -> Map<Cell, Int> {
  rows = Rows { start: 0, end: city.rows() }
  var layer = Layer.new()
  layer.reset(city.layout, rows)
  for cell, value in values {
    layer.add(city.layout.slot(cell) else panic("it's on the grid"), u32(value))
  }

  layer.smooth(city, rows, passes)
  Map.of(values.keys(), cell => (cell, Int(layer.get(cell))))
}

// Favors the values at which rounding or overflow could go wrong.
fn any_value(edit rng: random.Rng) -> Int {
  [0, rng.below(17), rng.below(1 << 32), (1 << 32) - 1 - rng.below(9)][rng.below(4)]
}

fn any_values(twins: Twins, edit rng: random.Rng) -> Map<Cell, Int> {
  Map.of(twins.plain.cells(), cell => (cell, any_value(edit rng)))
}

test "a cell gives an eighth to each open neighbor, and keeps the rest" {
  var twins = Twins.new(3, 3)
  twins.real.close(at(1, 1), :west)
  before = Map.of(twins.plain.cells(), cell => (cell, if cell == at(1, 1) { 87 } else { 0 }))
  after = smoothed(twins.real, before, 1)
  rows = [0, 1, 2].map(row => [0, 1, 2].map(column => "{after[at(column, row)]}"))
  expect rows.map(row => row.join(" ")) == ["0 10 10", "0 37 10", "0 10 10"]
}

test "a pass gives the plain version's values" (seed: u32) {
  var rng = random.new(seed)
  twins = any_city(edit rng)
  before = any_values(twins, edit rng)
  expect smoothed(twins.real, before, 1) == twins.plain.smoothed(before)
}

test "each side of a closed boundary keeps its exact total" (seed: u32) {
  var rng = random.new(seed)
  var twins = any_city(edit rng)
  region = Set.of(twins.plain.cells().filter(cell => cell.column < 4 or rng.chance(0.2)))
  twins.real.close_around(cell => region.has(cell))
  before = any_values(twins, edit rng)
  after = smoothed(twins.real, before, rng.below(20))
  expect after.values().sum() == before.values().sum()
  expect region.keys().sum(cell => after[cell]) == region.keys().sum(cell => before[cell])
}

test "a city of full cells doesn't overflow" {
  twins = Twins.new(40, 5)
  full = Map.of(twins.plain.cells(), cell => (cell, 0xffff_ffff))
  expect smoothed(twins.real, full, 3) == full
}
