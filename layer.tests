import random
import ./generated { Twins, any_city }
import ./helpers { at }

// Smooths a value for each of a city's cells.
fn after_passes(city: City, values: Map<Cell, Int>, passes: Int) -> Map<Cell, Int> {
  rows = Rows { start: 0, end: city.rows() }
  var layer = Layer.new()
  layer.reset(city.layout, rows, [], 1)
  for cell, value in values { layer.add(cell.row * layer.stride + cell.column, u32(value)) }
  layer.smooth(city, rows, passes, proof_only([]))
  Map.of(values.keys(), cell => (cell, Int(layer.get(cell))))
}

// Favors the values at which rounding or overflow could go wrong.
fn any_value(bits: Int, edit rng: random.Rng) -> Int {
  [0, rng.below(17), rng.below(1 << bits), (1 << bits) - 1 - rng.below(9)][rng.below(4)]
}

// The values may all be narrow, have a few spills, or need a wide layer.
fn any_values(twins: Twins, edit rng: random.Rng) -> Map<Cell, Int> {
  bits = [12, 16, 16, 32][rng.below(4)]
  var values = Map.of(twins.plain.cells(), cell => (cell, any_value(bits, edit rng)))
  for _ in 0..rng.below(4) {
    values[twins.any_cell(edit rng)] = any_value([17, 19, 32][rng.below(3)], edit rng)
  }

  values
}

test "a cell gives an eighth to each open neighbor, and keeps the rest" {
  var twins = Twins.new(3, 3)
  twins.real.close(at(1, 1), :west)
  before = Map.of(twins.plain.cells(), cell => (cell, if cell == at(1, 1) { 87 } else { 0 }))
  after = after_passes(twins.real, before, 1)
  rows = [0, 1, 2].map(row => [0, 1, 2].map(column => "{after[at(column, row)]}"))
  expect rows.map(row => row.join(" ")) == ["0 10 10", "0 37 10", "0 10 10"]
}

test "each pass gives the plain version's values" (seed: u32) {
  var rng = random.new(seed)
  twins = any_city(edit rng)
  before = any_values(twins, edit rng)
  var expected = copy before
  for passes in 0..4 {
    expect after_passes(twins.real, before, passes) == expected
    expected = twins.plain.smoothed(expected)
  }
}

test "each side of a closed boundary keeps its exact total" (seed: u32) {
  var rng = random.new(seed)
  var twins = any_city(edit rng)
  region = Set.of(twins.plain.cells().filter(cell => cell.column < 4 or rng.chance(0.2)))
  twins.real.close_around(cell => region.has(cell))
  before = any_values(twins, edit rng)
  after = after_passes(twins.real, before, rng.below(20))
  expect after.values().sum() == before.values().sum()
  expect region.keys().sum(cell => after[cell]) == region.keys().sum(cell => before[cell])
}

test "a city of full cells doesn't overflow" {
  twins = Twins.new(40, 5)
  full = Map.of(twins.plain.cells(), cell => (cell, 0xffff_ffff))
  expect after_passes(twins.real, full, 3) == full
}

test "a layer stays narrow unless many spills are left after the last pass" {
  city = City.new(64, 64)
  rows = Rows { start: 0, end: 64 }
  (rushes, passes, is_wide, middle) =
    each((16, 1, false, 80_000), (17, 1, true, 80_000), (17, 2, false, 50_000))

  var layer = Layer.new()
  layer.reset(city.layout, rows, [], 1)
  for rush in 0..rushes {
    layer.add((4 + rush / 6 * 8) * 64 + 4 + rush % 6 * 8, 320_000)
  }

  layer.smooth(city, rows, passes, proof_only([]))
  expect layer.is_wide() == is_wide and layer.get(at(4, 4)) == middle
}
