// Moves the orders in a no-waiting zone to the zone's edge.

import ./city { City }
import ./hex { Cell, Direction, Layout }
import ./tally { OrderCount }

// Returns the same list, with each order that's where waiting is forbidden moved to the cell that
// allows it and is the shortest ride away. An order stays if it's off the grid or has no way out.
internal fn moved_to_edges(city: City, orders: [OrderCount]) -> List<OrderCount> {
  ways = WaysOut.new(city)
  orders.map(order => OrderCount { ..order, cell: ways.edge_of(city, order.cell) })
}

// A ride to a cell that allows waiting. There's one for each slot, so the numbers are kept small.
data WayOut { steps: u32, edge: u32 }

// Slots are in reading order, so that's what settles a tie.
fn WayOut.beats(self, other: WayOut) -> Bool {
  @steps < other.steps or (@steps == other.steps and @edge < other.edge)
}

type WaysOut {
  // The best that's known for each cell where waiting is forbidden.
  best: List<WayOut?>,

  // The cells that have a new way out, and have yet to offer it to their neighbors.
  pending: Deque<Cell>,
}

// Searches inward from all the edges at once, so the time doesn't depend on how deep a zone is.
fn WaysOut.new(city: City) -> WaysOut {
  var ways = WaysOut {
    best: List<WayOut?>.filled(city.layout.slot_count(), none),
    pending: Deque(),
  }

  for row in 0..city.rows() {
    for column in 0..city.columns() {
      cell = Cell { column, row }
      if city.can_wait(cell) {
        ways.offer_around(city, cell, WayOut { steps: 1, edge: u32(slot_of(city.layout, cell)) })
      }
    }
  }

  while ways.pending.pop_front() is some(cell) {
    way = ways.best[slot_of(city.layout, cell)] else panic("a pending cell has a way out")
    ways.offer_around(city, cell, WayOut { ..way, steps: way.steps + 1 })
  }

  ways
}

fn WaysOut.offer_around(edit self, city: City, cell: Cell, way: WayOut) {
  for direction in Direction.all {
    other = cell.neighbor(direction)
    if city.can_wait(other) or not city.is_open(cell, direction) { continue }

    slot = slot_of(city.layout, other)
    if @best[slot] is some(known) and not way.beats(known) { continue }
    @best[slot] = way
    @pending.push_back(other)
  }
}

fn WaysOut.edge_of(self, city: City, cell: Cell) -> Cell {
  slot = city.layout.slot(cell) else return cell
  way = @best[slot] else return cell
  city.layout.cell(way.edge)
}

fn slot_of(layout: Layout, cell: Cell) -> Size {
  layout.slot(cell) else panic("the search stays on the grid")
}
