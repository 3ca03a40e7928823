// Why the search finds each cell's nearest edge.
//
// Each way out that it keeps is a real ride. It ends when no cell could do better by going through
// a neighbor, and then no ride at all is better.

part of edges

spec fn WaysOut.way_at(self, city: City, cell: Cell) -> WayOut? {
  if city.has(cell) and @best.get(city.layout.slot_at(cell)) is some(way) { way } else { none }
}

spec fn is_way_out(city: City, cell: Cell, steps: Int, edge: u32) -> Bool {
  city.allows(city.layout.cell(edge)) and city.is_within(city.layout.cell(edge), steps, cell)
}

spec fn WaysOut.is_sound(self, city: City) -> Bool {
  @best.size == city.layout.slot_count() and every cell: Cell {
    if @way_at(city, cell) is some(way) {
      not city.allows(cell) and is_way_out(city, cell, way.steps, way.edge)
    }
  }
}

// A cell has a way out that this one doesn't beat.
spec fn WaysOut.does_as_well(self, city: City, cell: Cell, steps: Int, edge: Int) -> Bool {
  @way_at(city, cell) is some(way)
    and (way.steps < steps or (way.steps == steps and way.edge <= edge))
}

spec fn WaysOut.has_offered(self, city: City, cell: Cell, steps: Int, edge: Int) -> Bool {
  every next: Cell {
    if city.joins(cell, next) and not city.allows(next) { @does_as_well(city, next, steps, edge) }
  }
}

// Each cell that allows waiting, and is before this one, has offered itself.
spec fn WaysOut.has_begun(self, city: City, column: Int, row: Int) -> Bool {
  every cell: Cell {
    if city.allows(cell) and (cell.row < row or (cell.row == row and cell.column < column)) {
      @has_offered(city, cell, 1, city.layout.slot_at(cell))
    }
  }
}

// Each way out has been offered on, or is going to be.
spec fn WaysOut.forgets_none(self, city: City) -> Bool {
  every cell: Cell {
    if @way_at(city, cell) is some(way) {
      @pending.has(cell) or @has_offered(city, cell, way.steps + 1, way.edge)
    }
  }
}

// No cell's way out is worse, and each that has changed is pending.
spec fn WaysOut.improves_on(self, earlier: WaysOut, city: City) -> Bool {
  every cell: Cell {
    (if earlier.way_at(city, cell) is some(way) {
      @does_as_well(city, cell, way.steps, way.edge)
    } else {
      true
    })
      and (@pending.has(cell)
        or (not earlier.pending.has(cell) and @way_at(city, cell) == earlier.way_at(city, cell)))
  }
}

spec fn WaysOut.is_finished(self, city: City) -> Bool {
  @is_sound(city)
    and @has_begun(city, 0, city.rows())
    and @forgets_none(city)
    and @pending.is_empty()
}

proof fn no_ride_is_better(ways: WaysOut, city: City, edge: Cell, steps: Int, cell: Cell) {
  require ways.is_finished(city), steps >= 0
  require city.allows(edge), not city.allows(cell), city.is_within(edge, steps, cell)
  decreases steps
  claim ways.does_as_well(city, cell, steps, city.layout.slot_at(edge))

  prove every via: Cell {
    if steps > 0 and not city.allows(via) and city.is_within(edge, steps - 1, via) {
      ways.does_as_well(city, via, steps - 1, city.layout.slot_at(edge))
    }
  } by {
    no_ride_is_better(ways, city, edge, steps - 1, via)
  }
}

proof fn edge_is_nearest(ways: WaysOut, city: City, cell: Cell) {
  require ways.is_finished(city)
  claim nearest_edge(city, cell)
    == if ways.way_at(city, cell) is some(way) { city.layout.cell(way.edge) } else { cell }

  if city.allows(cell) or not city.has(cell) { return }

  prove every edge: Cell {
    every steps: Size {
      if city.allows(edge) and city.is_within(edge, steps, cell) {
        ways.does_as_well(city, cell, steps, city.layout.slot_at(edge))
      }
    }
  } by {
    no_ride_is_better(ways, city, edge, steps, cell)
  }

  if ways.way_at(city, cell) is some(way) { best_way_is_nearest(city, cell, way.steps, way.edge) }
}

proof fn best_way_is_nearest(city: City, cell: Cell, steps: Size, edge: u32) {
  require is_way_out(city, cell, steps, edge)
  require every other: Cell {
    every ride: Size {
      if city.allows(other) and city.is_within(other, ride, cell) {
        steps < ride or (steps == ride and edge <= city.layout.slot_at(other))
      }
    }
  }

  claim nearest_edge(city, cell) == city.layout.cell(edge)

  prove is_nearest(city, city.layout.cell(edge), cell)
  prove every slot in 0..edge { not is_nearest(city, city.layout.cell(slot), cell) }

  prove range_list(0, city.layout.slot_count())[edge] == edge
}

// An order is never moved from a cell that allows waiting, or onto the grid.
proof fn stays_put(city: City, cell: Cell) {
  require city.allows(cell) or not city.has(cell)

  about nearest_edge(city, cell)
  claim nearest_edge(city, cell) == cell

  if city.allows(cell) {
    slot = city.layout.slot(cell) else return
    best_way_is_nearest(city, cell, 0, u32(slot))
  }
}

// An order is never moved out of a region that's closed all round, or into one.
internal proof fn stays_inside(city: City, is_inside: fn(Cell) -> Bool, cell: Cell) {
  require is_enclosed(city, is_inside)
  claim is_inside(nearest_edge(city, cell)) == is_inside(cell)

  edge = nearest_edge(city, cell)
  prove every steps: Size {
    if city.is_within(edge, steps, cell) { is_inside(edge) == is_inside(cell) }
  } by {
    ride_stays_inside(city, is_inside, edge, steps, cell)
  }
}

proof fn ride_stays_inside(
  city: City,
  is_inside: fn(Cell) -> Bool,
  from: Cell,
  steps: Int,
  to: Cell,
) {
  require is_enclosed(city, is_inside), city.is_within(from, steps, to)
  decreases steps
  claim is_inside(from) == is_inside(to)

  prove every via: Cell {
    if steps > 0 and city.is_within(from, steps - 1, via) { is_inside(from) == is_inside(via) }
  } by {
    ride_stays_inside(city, is_inside, from, steps - 1, via)
  }
}
