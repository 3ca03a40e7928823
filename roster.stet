// Finds the couriers who are in some cells.

import ./city { City }
import ./hex { Cell }
import ./rides { Ring, are_slots_of }

// Each cell's couriers are chained together by their numbers, which are their places in the
// caller's list. A chain ends with the size of that list.
internal type Roster {
  // For each slot, its first courier, and for each courier, the next in the same cell.
  first: List<Size>,
  next: List<Size>,

  internal readonly city: ProofOnly<City>,
  internal readonly cells: ProofOnly<List<Cell>>,
}
  claim are_chained(@city, @cells, @first, @next, 0)

internal fn Roster.new(city: City, cells: [Cell]) -> Roster {
  claim result.city == city and result.cells == cells

  var first = List<Size>.filled(city.layout.slot_count(), cells.size)
  var next = List<Size>.filled(cells.size, cells.size)
  for courier, cell in reverse cells {
    invariant are_chained(city, cells, first, next, courier)

    slot = city.layout.slot_of(cell)
    next[courier] = first[slot]
    first[slot] = courier
  }

  Roster { first, next, city: proof_only(city), cells: proof_only(cells) }
}

internal fn Roster.size(self) -> Size {
  claim result == @cells.size

  @next.size
}

// Lists the couriers who are in a ring's cells, in no particular order.
internal fn Roster.couriers_on(self, ring: Ring) -> List<Size> {
  proved require are_slots_of(@city, ring.slots, ring.cells)
  claim every courier in result { courier < @cells.size and ring.cells.has(@cells[courier]) }
  claim every courier, cell in @cells {
    if ring.cells.has(cell) { result.has(courier) }
  }

  var couriers = List<Size>()
  for done, slot in ring.slots {
    prove @city.layout.cell(slot) == ring.cells[done]
    @add_couriers_in(slot, edit couriers)
  }

  couriers
}

// Adds the couriers who are in a slot's cell to a list.
internal inline fn Roster.add_couriers_in(self, slot: Size, edit couriers: List<Size>) {
  spec here = @city.layout.cell(slot)
  proved require @city.has(here)
  claim every courier: Size {
    couriers.has(courier) == ((old couriers).has(courier) or @is_in(courier, here))
  }

  var courier = @first[slot]
  while courier < @next.size {
    invariant courier == @cells.size or @is_in(courier, here)
    invariant every other: Size {
      couriers.has(other)
        == ((old couriers).has(other) or (other < courier and @is_in(other, here)))
    }

    couriers.push(courier)
    courier = @next[courier]
  }
}

internal spec fn Roster.is_in(self, courier: Int, cell: Cell) -> Bool {
  0 <= courier < @cells.size and @cells[courier] == cell
}

// The chains are right for the couriers from one on.
spec fn are_chained(city: City, cells: [Cell], first: [Size], next: [Size], start: Size) -> Bool {
  next.size == cells.size
    and (every courier in start..cells.size {
      is_next(cells, cells[courier], courier + 1, next[courier])
    })
    and every cell: Cell {
      if city.has(cell) {
        first.get(city.layout.slot_at(cell)) is some(courier)
          and is_next(cells, cell, start, courier)
      }
    }
}

// A courier is the first in a cell from `start` on, or is the end if there's none.
spec fn is_next(cells: [Cell], cell: Cell, start: Int, courier: Int) -> Bool {
  0 <= start <= courier <= cells.size
    and (courier == cells.size or cells[courier] == cell)
    and every other in start..courier { cells[other] != cell }
}
