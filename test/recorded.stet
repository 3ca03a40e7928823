// Compares the answers for generated cities with recorded digests. The heatmaps and refusals are
// those of the first, untuned version. The advice is that of the plain version (plain.tests), which
// is too slow to run here each time, as the cities are large enough to use several cores.

import random
import waitspots { Cell, City, Direction, OrderCount, Orders, Planner, Settings, Spot }

const cities = 100
const recorded_heatmaps_and_refusals = -5787450040609337771
const recorded_advice = -3771337812909906800

type Digest { value: Int = 0 }

fn Digest.add(edit self, numbers: [Int]) {
  for number in numbers { @value = @value *% 1_000_003 +% number }
}

fn Digest.check(self, title: Str, recorded: Int) {
  Console.print("The digest of the {title} is {@value}")
  if @value != recorded { panic("the answers have changed") }
}

fn one_of(choices: [Int], edit rng: random.Rng) -> Int { choices[rng.below(choices.size)] }

fn any_cell(city: City, edit rng: random.Rng) -> Cell {
  Cell { column: rng.below(city.columns()), row: rng.below(city.rows()) }
}

fn any_city(edit rng: random.Rng) -> City {
  columns = one_of([1, 31, 32, 33, 64, 1 + rng.below(260), 1 + rng.below(260)], edit rng)
  var city = City.new(columns, 1 + rng.below(if columns < 70 { 700 } else { 260 }))
  for _ in 0..rng.below(4) {
    middle = any_cell(city, edit rng)
    radius = rng.below(90)
    city.close_around(cell => cell.distance(middle) < radius)
  }

  cells = city.columns() * city.rows()
  for _ in 0..cells / one_of([1, 9, 999], edit rng) {
    city.close(any_cell(city, edit rng), Direction.all[rng.below(6)])
  }

  for _ in 0..cells / 20 { city.forbid_waiting(any_cell(city, edit rng)) }
  city
}

// A few cells are much busier than the rest, and now and then there's a fault.
fn any_orders(city: City, edit rng: random.Rng) -> List<OrderCount> {
  most = one_of([1, 1, 1, 3, 400], edit rng)
  var orders = List.filled_by(one_of([0, 300, 3000, 20_000, 30_000], edit rng), _ => {
    OrderCount { cell: any_cell(city, edit rng), count: 1 + rng.below(most) }
  })

  for _ in 0..one_of([0, 5, 20, 200], edit rng) {
    count = one_of([0, 7, 40, 90, 300], edit rng)
    orders.push(OrderCount { cell: any_cell(city, edit rng), count })
  }

  if rng.chance(0.15) {
    cell = any_cell(city, edit rng)
    orders.push(OrderCount {
      cell: Cell { ..cell, row: cell.row * 2 },
      count: 429_000 + rng.below(600),
    })
  }

  rng.shuffle(edit orders)
  orders
}

fn any_settings(edit rng: random.Rng) -> Settings {
  Settings {
    passes: one_of([0, 1, 2, 3, 4, 4, 7, 12, 30], edit rng),
    orders_per_courier: Orders.units(one_of([1, 3333, 10_000, 10_000, 70_001], edit rng)),
    max_spots: one_of([0, 5, 50, 200, 9999], edit rng),
    separation: 1 + rng.below(19),
    margin: Orders.units(one_of([0, 1000, 2500, 90_000], edit rng)),
  }
}

fn main() {
  var rng = random.new(1), planner = Planner.new(), spots = List<Spot>()
  var heatmaps_and_refusals = Digest {}, advice = Digest {}
  for _ in 0..cities {
    city = any_city(edit rng)
    var settings = any_settings(edit rng), orders = any_orders(city, edit rng)
    for _ in 0..4 {
      if rng.chance(0.3) { settings = any_settings(edit rng) }
      if rng.chance(0.4) { orders = any_orders(city, edit rng) }
      couriers = List.filled_by(rng.below(orders.size / 2 + 9), _ => any_cell(city, edit rng))
      spots.truncate(settings.max_spots)
      spots = planner.advise(city, orders, couriers, spots, settings) catch problem {
        heatmaps_and_refusals.add("{problem}".bytes.map(byte => Int(byte)))
        copy spots
      }

      for spot in spots {
        advice.add([spot.cell.column, spot.cell.row, spot.couriers, spot.unmet.units])
      }

      for row in 0..city.rows() {
        for column in 0..city.columns() {
          cell = Cell { column, row }
          (demand, supply) = (planner.heatmap.demand(cell), planner.heatmap.supply(cell))
          heatmaps_and_refusals.add([demand.units, supply.units])
        }
      }
    }
  }

  heatmaps_and_refusals.check("heatmaps and refusals", recorded_heatmaps_and_refusals)
  advice.check("advice", recorded_advice)
}
