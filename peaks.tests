import random
import ./generated { any_city, any_scene, any_settings }
import ./helpers { at, orders_at }
import ./settings { CourierLoad, Settings }

fn all_peaks(city: City, heatmap: Heatmap, floor: u32, settings: Settings) -> List<Cell> {
  round: ProofOnly<Round> = proof_only(Round { city, heatmap, existing: [], settings })
  heatmap.bands.flat_map(band => find_peaks(city, band, floor, settings.busy_unmet(), round))
}

// Finds the peaks among the unsmoothed counts of a city's first row. Unless a test says otherwise,
// a courier makes up for so many orders that no cell is busy.
fn peak_columns(city: City, counts: [Size], orders_per_courier: CourierLoad = 100) -> List<Int> {
  var heatmap = Heatmap.new()
  orders = List.filled_by(counts.size, i => orders_at(i, 0, counts[i]))
  settings = Settings { passes: 0, orders_per_courier }
  heatmap.update(city, orders, [], settings)
  all_peaks(city, heatmap, 1, settings).map(cell => cell.column).sorted()
}

test "a peak has unmet demand, and no higher neighbor" {
  expect peak_columns(City.new(9, 1), [1, 3, 2, 0, 0, 0, 5, 5, 4]) == [1, 6, 7]
  expect peak_columns(City.new(9, 1), []) == []
}

test "a neighbor doesn't count if it's across a closed boundary, or waiting is forbidden there" {
  var city = City.new(6, 1)
  city.close(at(1, 0), :east)
  city.forbid_waiting(at(4, 0))
  expect peak_columns(city, [1, 2, 3, 4, 5, 4]) == [1, 3, 5]
}

test "a busy cell is a peak whatever its neighbors have, unless waiting is forbidden there" {
  var city = City.new(6, 1)
  city.forbid_waiting(at(3, 0))
  expect peak_columns(city, [1, 2, 3, 4, 5, 6], 8) == [1, 2, 4, 5]
  expect peak_columns(city, [1, 2, 3, 4, 5, 6], 8.0001) == [2, 4, 5]
}

test "a quarter of a courier's orders may be too many for 16 bits" {
  city = City.new(each(4, 4000), 1)
  expect peak_columns(city, [1, 5, 6], 28) == [2]
  expect peak_columns(city, [1, 6, 7, 8], 28) == [2, 3]
  expect peak_columns(city, [1, 6, 7, 8], 28.0001) == [3]
  expect peak_columns(city, [107_374, 107_375, 429_496], 429_496.7295) == [1, 2]
}

test "the peaks are the plain version's, in city after city" (seed: u32) {
  var rng = random.new(seed), heatmap = Heatmap.new()
  for _ in 0..2 {
    twins = any_city(edit rng)
    scene = any_scene(twins, edit rng)
    settings = any_settings(edit rng)
    heatmap.update(twins.real, scene.orders, scene.couriers, settings, 1 + rng.below(10))
    floor = u32([1, 1 + rng.below(20_000), 65_535, 65_536][rng.below(4)])
    peaks = all_peaks(twins.real, heatmap, floor, settings)
    expected = twins.plain.heatmap(scene, settings)
    expect peaks.sorted_by(cell => (cell.row, cell.column))
      == twins.plain.peaks(expected, settings).filter(cell => expected.unmet(cell) >= floor)
  }
}
