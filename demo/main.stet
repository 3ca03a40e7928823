// A lunch hour in a district with a river, a bridge and a mall whose forecourt bans waiting.

import waitspots { Cell, City, OrderCount, Planner, Spot }

fn at(column: Int, row: Int) -> Cell { Cell { column, row } }

fn orders_at(column: Int, row: Int, count: Size) -> OrderCount {
  OrderCount { cell: at(column, row), count }
}

fn district() -> City {
  var city = City.new(24, 9)
  city.close_around(cell => cell.column < 12)  // The river runs from north to south.
  city.open(at(11, 8), :east)                  // The bridge.
  for cell in [at(19, 3), at(20, 3), at(19, 2), at(20, 2)] { city.forbid_waiting(cell) }
  city
}

fn main() {
  city = district()
  couriers = [at(3, 6), at(3, 6), at(4, 6), at(10, 2), at(21, 4)]
  steady: List<OrderCount> = [
    orders_at(3, 6, 3),
    orders_at(10, 2, 9),
    orders_at(13, 2, 6),
    orders_at(20, 3, 14),
  ]
  rounds = [
    ("12:00  Each bank gets a spot, and the mall gets one outside.", steady),
    ("12:05  A few more orders up the street move no spot.", steady + [orders_at(8, 4, 5)]),
    ("12:10  A rush there does.", steady + [orders_at(7, 4, 20)]),
  ]

  var planner = Planner.new(), spots = List<Spot>()
  for (title, orders) in rounds {
    spots = planner.advise(city, orders, couriers, spots)
    Console.print(title)
    for row in 0..city.rows() { Console.print(draw_row(city, planner, spots, row)) }
    for index, spot in spots {
      Console.print("{letter(index)} at {spot.cell} could use {spot.couriers} more couriers")
    }

    Console.print("")
  }

  Console.print("Unmet demand: . none  : some  * much     | river   x no waiting")
}

fn draw_row(city: City, planner: Planner, spots: [Spot], row: Int) -> Text {
  var line = " ".repeat(row % 2)
  for column in 0..city.columns() {
    cell = at(column, row)
    if column > 0 {
      line.add(if city.is_open(cell, :west) { " " } else { "|" })
    }

    unmet = planner.heatmap.unmet(cell)
    if spots.find_where(spot => spot.cell == cell) is some(index) {
      line.push_char(letter(index))
    } else if not city.can_wait(cell) {
      line.add("x")
    } else {
      line.add(if unmet >= 0.5 { "*" } else if unmet >= 0.1 { ":" } else { "." })
    }
  }

  line
}

fn letter(index: Int) -> Char { Char(u8('A' + index)) }
