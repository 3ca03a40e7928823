// Counts malls' and an airport's orders at their edges, on a million cells.

import waitspots { Cell, City, Direction, IdleCourier, OrderCount, Planner, Settings }
import ../bench/jakarta { add_malls_and_airport, lunch_rush }
import ./checks { check }

const side = 1000

// Searches outward from one cell, where the package searches inward from all the edges.
fn edge_of(city: City, start: Cell) -> Cell {
  var seen = Set.of([start]), ring: List<Cell> = [start]
  while not ring.is_empty() {
    allowed = ring.filter(cell => city.can_wait(cell))
    if allowed.min_by(cell => (cell.row, cell.column)) is some(edge) { return edge }

    ring = Set.of(ring.flat_map(cell => open_neighbors(city, cell))).difference(seen).keys()
    seen.extend(ring)
  }

  start
}

fn open_neighbors(city: City, cell: Cell) -> List<Cell> {
  Direction.all.filter(way => city.is_open(cell, way)).map(way => cell.neighbor(way))
}

fn main() {
  var rush = lunch_rush(side), planner = Planner.new(), other = Planner.new()
  add_malls_and_airport(edit rush.city)
  moved = rush.orders.map(order => OrderCount { ..order, cell: edge_of(rush.city, order.cell) })
  check(moved != rush.orders, "some orders are in a zone")

  couriers = rush.couriers.map(cell => IdleCourier { cell })
  off = Settings { max_spots: 2000 }
  on = Settings { ..off, count_at_edge: true }
  plan = planner.dispatch(rush.city, rush.orders, couriers, [], on)
  check(plan == other.dispatch(rush.city, moved, couriers, [], off), "the plan is the edges' own")
  for row in 0..side {
    for column in 0..side {
      cell = Cell { column, row }
      check(planner.heatmap.demand(cell) == other.heatmap.demand(cell), "so is the demand")
    }
  }

  advice = planner.advise(rush.city, rush.orders, rush.couriers, [], on)
  check(advice == plan.spots, "the advice is the same either way")
}
