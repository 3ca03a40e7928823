import random
import ./hex { Cell }
import ./plain { Twins, any_city, at }

fn smoothed(city: City, layers: Layers, passes: Int) -> Layers {
  var from = copy layers, to = Layers {}
  to.reset(city.flags.size)
  for _ in 0..passes {
    smooth_once(city, from, edit to)
    swap(edit from, edit to)
  }

  from
}

// Favors the values at which rounding or overflow could go wrong.
fn any_value(edit rng: random.Rng) -> u32 {
  u32([0, rng.below(17), rng.below(1 << 32), (1 << 32) - 1 - rng.below(9)][rng.below(4)])
}

fn any_layers(twins: Twins, edit rng: random.Rng) -> Layers {
  var layers = Layers {}
  layers.reset(twins.real.flags.size)
  for cell in twins.plain.cells() {
    layers.demand[twins.real.slot(cell)] = any_value(edit rng)
    layers.supply[twins.real.slot(cell)] = any_value(edit rng)
  }

  layers
}

fn by_cell(twins: Twins, values: [u32]) -> Map<Cell, Int> {
  Map.of(twins.plain.cells(), cell => (cell, Int(values[twins.real.slot(cell)])))
}

fn total(values: [u32]) -> Int { values.sum(value => Int(value)) }

test "a cell gives an eighth to each open neighbor, and keeps the rest" {
  var city = City.new(3, 3), layers = Layers {}
  city.close(at(1, 1), :west)
  layers.reset(city.flags.size)
  layers.demand[city.slot(at(1, 1))] = 87
  demand = smoothed(city, layers, 1).demand
  rows = [0, 1, 2].map(row => [0, 1, 2].map(column => "{demand[city.slot(at(column, row))]}"))
  expect rows.map(row => row.join(" ")) == ["0 10 10", "0 37 10", "0 10 10"]
}

test "a pass gives the plain version's values" (seed: u32) {
  var rng = random.new(seed)
  twins = any_city(edit rng)
  claim has_closed_borders(twins.real)
  before = any_layers(twins, edit rng)
  after = smoothed(twins.real, before, 1)
  expect by_cell(twins, after.demand) == twins.plain.smoothed(by_cell(twins, before.demand))
  expect by_cell(twins, after.supply) == twins.plain.smoothed(by_cell(twins, before.supply))
}

test "each side of a closed boundary keeps its exact total" (seed: u32) {
  var rng = random.new(seed)
  var twins = any_city(edit rng)
  region = Set.of(twins.plain.cells().filter(cell => cell.column < 4 or rng.chance(0.2)))
  twins.real.close_around(cell => region.has(cell))
  before = any_layers(twins, edit rng)
  after = smoothed(twins.real, before, rng.below(20))

  inside = region.keys().map(cell => twins.real.slot(cell))
  for (start, end) in [(before.demand, after.demand), (before.supply, after.supply)] {
    expect total(end) == total(start)
    expect total(inside.map(slot => end[slot])) == total(inside.map(slot => start[slot]))
  }
}

test "a city of full cells doesn't overflow" {
  twins = Twins.new(20, 5)
  var layers = Layers {}
  layers.reset(twins.real.flags.size)
  for cell in twins.plain.cells() { layers.demand[twins.real.slot(cell)] = 0xffff_ffff }
  expect smoothed(twins.real, layers, 3) == layers
}
