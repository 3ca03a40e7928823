import random
import ./generated { Twins, any_scene }

// The city is large enough for a whole patch, and for one that lies across two tiles and two bands.
test "what spots cover is the plain version's, at short and long separations" (seed: u32) {
  var rng = random.new(seed), twins = Twins.new(30 + rng.below(10), 15 + rng.below(20))
  for _ in 0..rng.below(12) { twins.change_at_random(edit rng) }
  (city, plain) = (twins.real, twins.plain)

  var heatmap = Heatmap.new(), coverage = Coverage.new()
  scene = any_scene(twins, edit rng)
  settings = Settings { passes: 3, separation: [1 + rng.below(14), 8, 9, 15, 16, 17][rng.below(6)] }
  heatmap.update(city, scene.orders, scene.couriers, settings, 1 + rng.below(20))
  coverage.reset(city, settings)

  var spots = Set<Cell>(), served = Set<Cell>()
  for _ in 0..4 {
    cell = twins.any_cell(edit rng)
    near = plain.within(cell, settings.separation - 1).intersection(spots)
    expect coverage.is_near_spot(city, cell) == (near.size > 0)
    expect Set.of(coverage.spots_near(city, cell)) == near

    area = plain.within(cell, settings.reach()).difference(served).keys()
    expect coverage.shortfall(city, heatmap, cell)
      == area.sum(part => heatmap.demand(part) - heatmap.supply(part)).units

    coverage.add_spot(city, cell)
    spots.add(cell)
    served.extend(area)
  }
}

test "on open ground, a spot is near just the cells that are less than the separation away" {
  city = City.new(64, 36)
  spot = Cell { column: 31, row: each(17, 18) }
  separation = each(1, 2, 8, 9, 16, 17)
  var coverage = Coverage.new()
  coverage.reset(city, Settings { separation })
  coverage.add_spot(city, spot)
  for row in 0..36 {
    for column in 13..50 {
      cell = Cell { column, row }
      expect coverage.is_near_spot(city, cell) == (cell.distance(spot) < separation)
    }
  }
}
