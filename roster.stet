// Finds the couriers who are in some cells.

import ./city { City }
import ./hex { Cell }
import ./rides { Ring }

// Each cell's couriers are chained together by their numbers, which are their places in the
// caller's list. A chain ends with the size of that list.
internal type Roster {
  // For each slot, its first courier, and for each courier, the next in the same cell.
  first: List<Size>,
  next: List<Size>,
}

internal fn Roster.new(city: City, cells: [Cell]) -> Roster {
  var first = List<Size>.filled(city.layout.slot_count(), cells.size)
  var next = List<Size>.filled(cells.size, cells.size)
  for courier, cell in reverse cells {
    slot = city.layout.slot(cell) else panic("a courier is on the grid")
    next[courier] = first[slot]
    first[slot] = courier
  }

  Roster { first, next }
}

internal fn Roster.size(self) -> Size { @next.size }

// Lists the couriers who are in a ring's cells, in no particular order.
internal fn Roster.couriers_on(self, ring: Ring) -> List<Size> {
  var couriers = List<Size>()
  for slot in ring.slots {
    var courier = @first[slot]
    while courier < @next.size {
      couriers.push(courier)
      courier = @next[courier]
    }
  }

  couriers
}
