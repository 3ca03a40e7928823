// A made-up city like Jakarta, at any size: thirteen rivers, a ring road, and a lunch rush.

import random
import waitspots { Cell, City, OrderCount, Side }

pub data Rush { city: City, orders: List<OrderCount>, couriers: List<Cell> }

const rivers = 13

// There are as many orders as cells, half of them around food streets, and half as many couriers.
pub fn lunch_rush(side: Side) -> Rush {
  var rng = random.new(1)
  cells = side * side
  streets = food_streets(side, edit rng)
  var counts = List.filled(cells, 0)
  for order in 0..cells {
    cell = order_cell(order % 2 == 0, streets, side, edit rng)
    counts[cell.row * side + cell.column] += 1
  }

  var orders = List<OrderCount>()
  for index, count in counts {
    cell = Cell { column: index % side, row: index / side }
    if count > 0 { orders.push(OrderCount { cell, count }) }
  }

  couriers = List.filled_by(cells / 2, _ => any_cell(side, edit rng))
  Rush { city: draw_city(side, edit rng), orders, couriers }
}

// There's a food street for every 500 cells.
pub fn food_streets(side: Side, edit rng: random.Rng) -> List<Cell> {
  List.filled_by(side * side / 500 + 1, _ => any_cell(side, edit rng))
}

// A scattered order may be anywhere, and any other is around one of the food streets.
pub fn order_cell(is_scattered: Bool, streets: [Cell], side: Side, edit rng: random.Rng) -> Cell {
  if is_scattered { return any_cell(side, edit rng) }
  near(streets[rng.below(streets.size)], side, edit rng)
}

pub fn draw_city(side: Side, edit rng: random.Rng) -> City {
  var city = City.new(side, side)
  city.close_around(cell => (cell.column + cell.row / 7 % 3) * (rivers + 1) / side % 2 == 0)
  city.close_around(cell => {
    (cell.column - side / 2).pow(2) + (cell.row - side / 2).pow(2) < (side / 3).pow(2)
  })

  // Every twelfth row is a main road, which crosses everything.
  for row in 0..side by 12 {
    for column in 0..side - 1 { city.open(Cell { column, row }, :east) }
  }

  for _ in 0..side * side / 20 { city.forbid_waiting(any_cell(side, edit rng)) }
  city
}

pub fn any_cell(side: Side, edit rng: random.Rng) -> Cell {
  Cell { column: rng.below(side), row: rng.below(side) }
}

// A cell within two rows and columns of another.
pub fn near(cell: Cell, side: Side, edit rng: random.Rng) -> Cell {
  Cell {
    column: (cell.column + rng.below(5) - 2).clamp(0, side - 1),
    row: (cell.row + rng.below(5) - 2).clamp(0, side - 1),
  }
}

// Forbids waiting in the cells that are at most some steps from one, if nothing is in the way.
pub fn add_zone(edit city: City, middle: Cell, steps: Size) {
  for row in middle.row - steps..=middle.row + steps {
    for column in middle.column - steps..=middle.column + steps {
      cell = Cell { column, row }
      if city.has(cell) and cell.distance(middle) <= steps { city.forbid_waiting(cell) }
    }
  }
}

// The malls are 3 to 9 cells across, and cover about a tenth of the city. The airport is 41 across.
pub fn add_malls_and_airport(edit city: City) {
  var rng = random.new(2)
  side = city.columns()
  for _ in 0..side * side / 290 {
    add_zone(edit city, any_cell(side, edit rng), 1 + rng.below(4))
  }

  add_zone(edit city, Cell { column: side / 8, row: side / 8 }, 20)
}
