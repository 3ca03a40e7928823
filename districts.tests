// Checks that a busy cell counts as a peak, even on the slope of a busier one.

import ./helpers { advise, asks, at, mall, orders_at, street, street_asks, unsmoothed }
import ./waitspots { City, Settings, Spot }

// The first examples are on a street whose orders rise from 1 in column 11 to 12 in column 22.
const slope = List.filled_by(12, i => orders_at(11 + i, 0, 1 + i))

test "a slope gets spots all along it" {
  expect street_asks(advise(street(), slope, settings: unsmoothed))
    == [(22, 33), (17, 35), (12, 10)]
}

test "a slope's cells rank among the other peaks by their unmet demand" {
  orders = slope + [orders_at(35, 0, 3)]
  three = Settings { ..unsmoothed, max_spots: 3 }
  expect street_asks(advise(street(), orders, settings: three)) == [(22, 33), (17, 35), (35, 3)]
  two = Settings { ..unsmoothed, max_spots: 2 }
  expect street_asks(advise(street(), orders, settings: two)) == [(22, 33), (17, 35)]
}

test "it takes exactly a quarter of a courier's orders to be a peak on a slope" {
  eight = Settings { ..unsmoothed, orders_per_courier: 8 }
  expect street_asks(advise(street(), slope, settings: eight)) == [(22, 4), (17, 4), (12, 1)]
  over_eight = Settings { ..unsmoothed, orders_per_courier: 8.0001 }
  expect street_asks(advise(street(), slope, settings: over_eight)) == [(22, 4), (17, 4)]
}

test "a slope's spots avoid a ban" {
  var city = street()
  city.forbid_waiting(at(17, 0))
  expect street_asks(advise(city, slope, settings: unsmoothed)) == [(22, 33), (16, 30), (11, 6)]
}

test "a spot only moves up a slope to a cell that's better by the margin" {
  existing = [Spot { cell: at(16, 0), couriers: 30, unmet: 0 }]
  expect street_asks(advise(street(), slope, [], existing, Settings { ..unsmoothed, margin: 2 }))
    == [(22, 33), (16, 30), (11, 6)]
  expect street_asks(advise(street(), slope, [], existing, Settings { ..unsmoothed, margin: 1 }))
    == [(22, 33), (17, 35), (12, 10)]
}

test "with the default settings, a street whose orders rise toward one end gets 15 spots" {
  orders = List.filled_by(100, i => orders_at(10 + i, 10, 10 + i / 5))
  numbers = [161, 161, 153, 145, 137, 128, 120, 112, 103, 95, 87, 79, 71, 62]
  along = List.filled_by(numbers.size, i => (at(106 - 7 * i, 10), numbers[i]))
  expect asks(advise(City.new(120, 21), orders)) == along + [(at(8, 9), 18)]
}

test "a mall whose orders are counted at two edges gets a spot for each" {
  orders = [orders_at(20, 20, 51), orders_at(20, 21, 50)]
  expect asks(advise(mall(2), orders, settings: Settings { count_at_edge: true }))
    == [(at(18, 17), 51), (at(23, 21), 47)]
}
