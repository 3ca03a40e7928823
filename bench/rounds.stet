// Times 2,000 rounds of advice in a row for Greater Jakarta, as orders come in and couriers move.
// It prints a digest of all the advice, so that two builds can be compared, and logs the times.

import random
import waitspots { Cell, OrderCount, Planner, Settings, Spot }
import ./jakarta { any_cell, draw_city, food_streets, order_cell }

const side = 570

// Half of the orders are around a food street.
fn next_order(streets: [Cell], edit rng: random.Rng) -> OrderCount {
  is_scattered = rng.chance(0.5)
  OrderCount { cell: order_cell(is_scattered, streets, side, edit rng), count: 1 }
}

fn with_spot(digest: Int, spot: Spot) -> Int {
  var mixed = digest
  for number in [spot.cell.column, spot.cell.row, spot.couriers, spot.unmet.units] {
    mixed = mixed *% 1_000_003 +% number
  }

  mixed
}

fn main() {
  var rng = random.new(1)
  city = draw_city(side, edit rng)
  streets = food_streets(side, edit rng)
  var orders = List.filled_by(100_000, _ => next_order(streets, edit rng))
  var couriers = List.filled_by(50_000, _ => any_cell(side, edit rng))

  usual = Settings { max_spots: 1000 }
  wide = Settings { ..usual, passes: 12, separation: 13, margin: 0.1 }
  var planner = Planner.new(), spots = List<Spot>(), digest = 0
  for (rounds, settings) in [(1500, usual), (500, wide)] {
    var spent = 0s
    for _ in 0..rounds {
      // The oldest tenth of the orders make way for new ones, and a tenth of the couriers move.
      orders.remove_range(0, 10_000)
      for _ in 0..10_000 { orders.push(next_order(streets, edit rng)) }
      for _ in 0..5000 {
        couriers[rng.below(couriers.size)] = any_cell(side, edit rng)
      }

      start = Clock.monotonic()
      spots = planner.advise(city, orders, couriers, spots, settings)
      spent += Clock.monotonic() - start
      for spot in spots { digest = with_spot(digest, spot) }
    }

    Log.line("{rounds} rounds of {settings.passes} passes: {spent}, or {spent / rounds} each")
  }

  Console.print("{spots.size} spots, digest {digest}")
}
