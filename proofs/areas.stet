// Why taking the spots' areas in turn finds each courier's home, and each area's totals.

part of areas

spec fn cells_in(city: City, area: [AreaCell]) -> List<Cell> {
  area.map(part => city.layout.cell(part.slot))
}

// The cells are on the grid, are listed once each, and have their shortest rides to the spot.
spec fn are_rides_to(city: City, spot: Cell, area: [AreaCell]) -> Bool {
  cells = cells_in(city, area)
  cells.all_distinct(cell => cell) and every index, cell in cells {
    city.has(cell) and city.is_exactly(spot, area[index].steps, cell)
  }
}

// Just the cells within the spots' reach are taken.
spec fn are_taken(city: City, is_taken: [Bool], spots: [Cell], reach: Int) -> Bool {
  has_taken(city, is_taken, spots, reach, [])
}

// Just those are, and the cells that the next spot has so far.
spec fn has_taken(
  city: City,
  is_taken: [Bool],
  spots: [Cell],
  reach: Int,
  area: [AreaCell],
) -> Bool {
  is_taken.size == city.layout.slot_count() and every cell: Cell {
    if city.has(cell) {
      (is_taken.get(city.layout.slot_at(cell)) else false)
        == (city.is_near_any(spots, reach, cell) or cells_in(city, area).has(cell))
    }
  }
}

// A ride reaches the cells of its last ring, and those inside it.
proof fn one_ring_further(city: City, spot: Cell, steps: Size) {
  claim every cell: Cell {
    city.is_within(spot, steps, cell)
      == (city.is_exactly(spot, steps, cell)
        or (steps > 0 and city.is_within(spot, steps - 1, cell)))
  } by {
    if steps > 0 and city.is_within(spot, steps - 1, cell) {
      longer_ride(city, spot, steps - 1, cell, steps)
    }
  }
}

// The couriers in an area's cells now have its spot as their home, and the others are as they were.
spec fn are_settled(
  city: City,
  area: [AreaCell],
  spot: Int,
  cells: [Cell],
  before: [Home?],
  after: [Home?],
) -> Bool {
  before.size == cells.size and after.size == cells.size and every courier, cell in cells {
    if cells_in(city, area).has(cell) {
      after[courier] is some(home) and home.spot == spot and any part in area {
        city.layout.cell(part.slot) == cell and part.steps == home.steps
      }
    } else {
      after[courier] == before[courier]
    }
  }
}

proof fn one_more_area(
  shift: Shift,
  number: Size,
  area: [AreaCell],
  before: [Home?],
  after: [Home?],
) {
  require number < shift.spots.size, are_rides_to(shift.city, shift.spots[number].cell, area)
  require every cell: Cell {
    cells_in(shift.city, area).has(cell) == shift.is_in_area(number, cell)
  }

  require are_homes(shift, number, before)
  require are_settled(
    shift.city,
    area,
    number,
    shift.couriers.map(courier => courier.cell),
    before,
    after,
  )
  claim are_homes(shift, number + 1, after)
}

spec fn demand_in(heatmap: Heatmap, cells: [Cell]) -> Int {
  cells.sum(cell => heatmap.demand_at(cell.column, cell.row))
}

spec fn supply_in(heatmap: Heatmap, cells: [Cell]) -> Int {
  cells.sum(cell => heatmap.supply_at(cell.column, cell.row))
}

proof fn shortfalls_add_up(heatmap: Heatmap, cells: [Cell]) {
  decreases cells.size
  claim cells.sum(cell => heatmap.shortfall_at(cell.column, cell.row))
    == demand_in(heatmap, cells) - supply_in(heatmap, cells)

  if cells.size > 0 { shortfalls_add_up(heatmap, cells[..cells.size - 1]) }
}

// A region's total is the sum over a list of just its cells.
proof fn region_adds_up(
  city: City,
  cells: [Cell],
  is_inside: fn(Cell) -> Bool,
  value: fn(Int, Int) -> Int,
) {
  require cells.all_distinct(cell => cell), every cell in cells { city.has(cell) }
  require every cell: Cell { cells.has(cell) == is_inside(cell) }
  claim total_in(city, is_inside, value) == cells.sum(cell => value(cell.column, cell.row))

  listed_total(city, cells, is_inside, value)
}

proof fn area_adds_up(shift: Shift, number: Size, cells: [Cell]) {
  spec (city, heatmap) = (shift.city, shift.heatmap)

  require number < shift.spots.size, cells.all_distinct(cell => cell)
  require every cell in cells { city.has(cell) }
  require every cell: Cell { cells.has(cell) == shift.is_in_area(number, cell) }

  claim shift.demand(number) == demand_in(heatmap, cells) by {
    region_adds_up(
      city,
      cells,
      cell => shift.is_in_area(number, cell),
      (column, row) => heatmap.demand_at(column, row),
    )
  }

  claim shift.shortfall(number) == demand_in(heatmap, cells) - supply_in(heatmap, cells) by {
    (spot, better) = (shift.spots[number].cell, cells_of(shift.spots)[..number])
    region_adds_up(
      city,
      cells,
      cell => is_in_share(city, spot, shift.settings.reach(), better, cell),
      (column, row) => heatmap.shortfall_at(column, row),
    )
    shortfalls_add_up(heatmap, cells)
  }
}
