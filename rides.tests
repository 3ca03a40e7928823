import random
import ./generated { any_city }
import ./helpers { at }

fn RideFinder.within(edit self, city: City, start: Cell, steps: Size) -> List<Cell> {
  @reset(city)
  @search(city, start, steps)
  @found.map(slot => city.layout.cell(slot))
}

test "open ground has a hexagon of cells within each ride" {
  var finder = RideFinder.new()
  sizes = [0, 1, 2, 3, 1 << 56].map(steps => finder.within(City.new(9, 9), at(4, 4), steps).size)
  expect sizes == [1, 7, 19, 37, 81]
}

test "the far bank is as far as the ride over the bridge" {
  var city = City.new(9, 2), finder = RideFinder.new()
  city.close_around(cell => cell.row == 0)
  city.open(at(3, 0), :south_east)
  expect not finder.within(city, at(0, 0), 6).has(at(0, 1))
  expect finder.within(city, at(0, 0), 7).has(at(0, 1))
}

test "rides reach the plain version's cells, once each, in city after city" (seed: u32) {
  var rng = random.new(seed), finder = RideFinder.new()
  for _ in 0..3 {
    twins = any_city(edit rng)
    start = twins.any_cell(edit rng)
    steps = rng.below(8)
    cells = finder.within(twins.real, start, steps)
    expected = twins.plain.within(start, steps)
    expect Set.of(cells) == expected and cells.size == expected.size
  }
}

test "rings that take turns with one finder each have the cells at just their ride" (seed: u32) {
  var rng = random.new(seed), finder = RideFinder.new()
  twins = any_city(edit rng)
  starts = List.filled_by(3, _ => twins.any_cell(edit rng))
  var rings = starts.map(start => Ring.new(twins.real, start))
  finder.reset(twins.real)
  for _ in 0..20 {
    turn = rng.below(starts.size)
    edit ring = rings[turn]
    nearer = twins.plain.within(starts[turn], ring.steps)
    finder.widen(twins.real, edit ring, proof_only(starts[turn]))
    cells = ring.slots.map(slot => twins.real.layout.cell(slot))
    expected = twins.plain.within(starts[turn], ring.steps).difference(nearer)
    expect Set.of(cells) == expected and cells.size == expected.size
  }
}
