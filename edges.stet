// Moves the orders in a no-waiting zone to the zone's edge.

part proofs/edges

import ./city { City }
import ./hex { Cell, Direction, turn_to }
import ./settings { Settings }
import ./spreading { is_enclosed }
import ./tally { OrderCount }

// Returns the same list, with each order that's where waiting is forbidden moved to the cell that
// allows it and is the shortest ride away. An order stays if it's off the grid or has no way out.
internal fn moved_to_edges(city: City, orders: [OrderCount]) -> List<OrderCount> {
  claim result == at_edges(city, orders)

  ways = WaysOut.new(city)
  orders.map(order => OrderCount { ..order, cell: ways.edge_of(city, order.cell) })
}

// A ride to a cell that allows waiting. There's one for each slot, so the numbers are kept small.
data WayOut { steps: u32, edge: u32 }

// Slots are in reading order, so that's what settles a tie.
fn WayOut.beats(self, other: WayOut) -> Bool {
  @steps < other.steps or (@steps == other.steps and @edge < other.edge)
}

type WaysOut {
  // The best that's known for each cell where waiting is forbidden.
  best: List<WayOut?>,

  // The cells that have a new way out, and have yet to offer it to their neighbors.
  pending: Deque<Cell>,
}

// Searches inward from all the edges at once, so the time doesn't depend on how deep a zone is.
fn WaysOut.new(city: City) -> WaysOut {
  claim result.is_finished(city)

  var ways = WaysOut {
    best: List<WayOut?>.filled(city.layout.slot_count(), none),
    pending: Deque(),
  }

  for row in 0..city.rows() {
    invariant ways.is_sound(city) and ways.has_begun(city, 0, row) and ways.forgets_none(city)

    for column in 0..city.columns() {
      invariant ways.is_sound(city)
        and ways.has_begun(city, column, row)
        and ways.forgets_none(city)

      cell = Cell { column, row }
      if city.can_wait(cell) {
        ways.offer_around(city, cell, WayOut { steps: 1, edge: u32(city.layout.slot_of(cell)) })
      }
    }
  }

  while ways.pending.pop_front() is some(cell) {
    invariant ways.is_sound(city)
      and ways.has_begun(city, 0, city.rows())
      and ways.forgets_none(city)

    way = ways.best[city.layout.slot_of(cell)] else panic("a pending cell has a way out")
    ways.offer_around(city, cell, WayOut { ..way, steps: way.steps + 1 })
  }

  ways
}

fn WaysOut.offer_around(edit self, city: City, cell: Cell, way: WayOut) {
  proved require @is_sound(city), city.has(cell), way.steps >= 1
  proved require is_way_out(city, cell, way.steps - 1, way.edge)
  claim @is_sound(city) and @improves_on(old self, city)
  claim @has_offered(city, cell, way.steps, way.edge)

  for turn, direction in Direction.all {
    invariant @is_sound(city) and @improves_on(old self, city)
    invariant every next: Cell {
      if city.joins(cell, next) and not city.allows(next) and turn_to(cell, next) < turn {
        @does_as_well(city, next, way.steps, way.edge)
      }
    }

    other = cell.neighbor(direction)
    if city.can_wait(other) or not city.is_open(cell, direction) { continue }

    slot = city.layout.slot_of(other)
    if @best[slot] is some(known) and not way.beats(known) { continue }
    @best[slot] = way
    @pending.push_back(other)
  }
}

fn WaysOut.edge_of(self, city: City, cell: Cell) -> Cell {
  proved require @is_finished(city)
  claim result == nearest_edge(city, cell)

  proof edge_is_nearest(self, city, cell)
  slot = city.layout.slot(cell) else return cell
  way = @best[slot] else return cell
  city.layout.cell(way.edge)
}

// The orders, in the cells where a round counts them.
internal spec fn as_counted(
  city: City,
  orders: [OrderCount],
  settings: Settings,
) -> List<OrderCount> {
  // An order is only ever moved from where waiting is forbidden, and only with the setting on.
  claim result.size == orders.size and every number, order in orders {
    if not settings.count_at_edge or city.allows(order.cell) or not city.has(order.cell) {
      result[number] == order
    }
  }

  if settings.count_at_edge { at_edges(city, orders) } else { orders }
}

// What claims say for `moved_to_edges`.
spec fn at_edges(city: City, orders: [OrderCount]) -> List<OrderCount> {
  orders.map(order => OrderCount { ..order, cell: nearest_edge(city, order.cell) })
}

// The first in reading order of the nearest cells that allow waiting, or else the cell itself.
internal spec fn nearest_edge(city: City, cell: Cell) -> Cell {
  opaque

  claim result == cell or is_nearest(city, result, cell)

  slots = range_list(0, city.layout.slot_count())
  slot = slots.find_where(slot => is_nearest(city, city.layout.cell(slot), cell)) else return cell
  city.layout.cell(slot)
}

// The edge allows waiting, a ride leads from it to the cell, and no other such ride is shorter.
spec fn is_nearest(city: City, edge: Cell, cell: Cell) -> Bool {
  opaque

  city.allows(edge) and any steps: Size {
    city.is_within(edge, steps, cell) and every other: Cell {
      every fewer in 0..steps {
        not (city.allows(other) and city.is_within(other, fewer, cell))
      }
    }
  }
}
