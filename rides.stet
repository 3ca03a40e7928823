// Finds the cells within a short ride of another, going round closed boundaries.

import ./city { City, east_is_open, south_east_is_open, south_west_is_open }
import ./hex { Cell }

// `is_found` is true for just the slots in `found`. So a search only costs as much as it finds.
internal type RideFinder { internal readonly found: List<u32> = [], is_found: List<Bool> = [] }

internal fn RideFinder.new() -> RideFinder { RideFinder {} }

// Sets `found` to the slots that are at most `steps` from the slot of a cell, nearest first.
internal fn RideFinder.search(edit self, city: City, start: Size, steps: Size) {
  for slot in @found { @is_found[slot] = false }
  @found.clear()
  @is_found.grow_to(city.flags.size, false)
  @visit(start)

  flags = city.flags[..]
  stride = city.layout.stride()
  var ring_start = 0
  for _ in 0..steps {
    ring_end = @found.size
    if ring_start == ring_end { break }
    for index in ring_start..ring_end {
      slot = Int(@found[index])
      if (flags[slot] & east_is_open) != 0 { @visit(slot + 1) }
      if (flags[slot] & south_east_is_open) != 0 { @visit(slot + stride) }
      if (flags[slot] & south_west_is_open) != 0 { @visit(slot + stride - 1) }
      if (flags[slot - 1] & east_is_open) != 0 { @visit(slot - 1) }
      if (flags[slot - stride] & south_east_is_open) != 0 { @visit(slot - stride) }
      if (flags[slot - stride + 1] & south_west_is_open) != 0 { @visit(slot - stride + 1) }
    }

    ring_start = ring_end
  }
}

// Whether the last search found a cell.
internal fn RideFinder.has(self, city: City, cell: Cell) -> Bool {
  city.layout.slot(cell) is some(slot) and @is_found[slot]
}

inline fn RideFinder.visit(edit self, slot: Int) {
  if @is_found[slot] { return }
  @is_found[slot] = true
  @found.push(u32(slot))
}
