// Why searching the spots' areas in turn finds each courier's home, and each area's demand.

part of areas

// The couriers who had no home, and are fewer than `steps` from a spot, now have that one.
spec fn are_settled(
  city: City,
  spot: Cell,
  number: Int,
  steps: Int,
  cells: [Cell],
  before: [Home?],
  after: [Home?],
) -> Bool {
  before.size == cells.size and after.size == cells.size and every courier, cell in cells {
    if before[courier] is none and steps > 0 and city.is_within(spot, steps - 1, cell) {
      after[courier] is some(home)
        and home.spot == number
        and city.is_exactly(spot, home.steps, cell)
    } else {
      after[courier] == before[courier]
    }
  }
}

proof fn ring_is_settled(
  city: City,
  spot: Cell,
  number: Size,
  steps: Size,
  cells: [Cell],
  before: [Home?],
  nearer: [Home?],
  after: [Home?],
) {
  require are_settled(city, spot, number, steps, cells, before, nearer), after.size == cells.size
  require every courier, cell in cells {
    after[courier]
      == if nearer[courier] is none and city.is_exactly(spot, steps, cell) {
        Home { spot: number, steps }
      } else {
        nearer[courier]
      }
  }

  claim are_settled(city, spot, number, steps + 1, cells, before, after)

  prove every cell in cells {
    if steps > 0 and city.is_within(spot, steps - 1, cell) { city.is_within(spot, steps, cell) }
  } by {
    longer_ride(city, spot, steps - 1, cell, steps)
  }
}

// The search has gone beyond the spot's reach, or has come to an empty ring.
proof fn area_is_settled(
  city: City,
  spots: [Cell],
  number: Size,
  reach: Size,
  steps: Int,
  cells: [Cell],
  before: [Home?],
  after: [Home?],
) {
  require number < spots.size, are_homes(city, spots[..number], reach, cells, before)
  require 0 <= steps <= reach + 1,
    are_settled(city, spots[number], number, steps, cells, before, after)
  require steps > reach or every cell: Cell { not city.is_exactly(spots[number], steps, cell) }
  claim are_homes(city, spots[..number + 1], reach, cells, after)

  if steps <= reach { last_ring(city, spots[number], steps, reach) }
}

spec fn unserved_demand(city: City, heatmap: Heatmap, is_served: [Bool], cells: [Cell]) -> Int {
  cells.sum(cell => if is_marked(city, is_served, cell) {
    0
  } else {
    heatmap.demand_at(cell.column, cell.row)
  })
}

proof fn demand_adds_up(shift: Shift, number: Size, is_served: [Bool], found: [Cell]) {
  spec (city, reach, load) =
    (shift.city, shift.settings.reach(), shift.settings.orders_per_courier.units)

  require number < shift.spots.size,
    marks_near(city, is_served, cells_of(shift.spots)[..number], reach)
  require found.all_distinct(cell => cell), every cell in found { city.has(cell) }
  require every cell: Cell {
    found.has(cell) == city.is_within(shift.spots[number].cell, reach, cell)
  }

  claim shift.need(number)
    == (2 * unserved_demand(city, shift.heatmap, is_served, found) + load) / (2 * load)

  listed_total(
    city,
    found,
    cell => shift.is_in_area(number, cell),
    (column, row) => shift.heatmap.demand_at(column, row),
  )
}
