// Finds the cells within a ride of another, going round closed boundaries.

import ./bitmap { has_lane }
import ./city { City, lean }
import ./hex { Cell, Layout, lanes }

// The bits of a slot's flags. Six of them say which of the cell's sides are open.
const east: u8 = 1
const west: u8 = 2
const above: u8 = 4
const below: u8 = 8
const slanted_above: u8 = 16
const slanted_below: u8 = 32
const is_in_odd_row: u8 = 64
const is_found: u8 = 128

// `is_found` is set for just the slots in `found`. So a search only costs as much as it finds.
internal type RideFinder {
  layout: Layout = Layout { columns: 1, rows: 1 },
  flags: List<u8> = [],
  internal readonly found: List<u32> = [],

  // Where the slots that the last step found begin.
  ring_start: Size = 0,
}

internal fn RideFinder.new() -> RideFinder { RideFinder {} }

// Gets ready to search a city.
internal simd fn RideFinder.reset(edit self, city: City) {
  @layout = city.layout
  @found.clear()
  @flags.clear()
  for row in 0..city.rows() {
    parity = if row % 2 == 1 { is_in_odd_row } else { 0 }
    for tile in 0..city.layout.tiles() {
      exits = city.exits(tile, row)
      var flags = [u8(0); lanes]
      for lane in 0..lanes {
        flags[lane] = parity
          | (if has_lane(exits.east, lane) { east } else { 0 })
          | (if has_lane(exits.west, lane) { west } else { 0 })
          | (if has_lane(exits.above, lane) { above } else { 0 })
          | (if has_lane(exits.below, lane) { below } else { 0 })
          | (if has_lane(exits.slanted_above, lane) { slanted_above } else { 0 })
          | (if has_lane(exits.slanted_below, lane) { slanted_below } else { 0 })
      }

      @flags.extend(flags)
    }
  }
}

// Sets `found` to the slots that are at most `steps` from the slot of a cell, nearest first.
internal fn RideFinder.search(edit self, start: Size, steps: Size) {
  for slot in @found { @flags[slot] &= ~is_found }
  @found.clear()
  @visit(start)
  @ring_start = 0
  @go_further(steps)
}

// Carries the last search on for some more steps.
internal fn RideFinder.go_further(edit self, steps: Size) {
  stride = @layout.stride()
  for _ in 0..steps {
    ring_end = @found.size
    if @ring_start == ring_end { break }
    for index in @ring_start..ring_end {
      slot = Int(@found[index])
      flags = @flags[slot]
      slanted = slot + lean(Int((flags & is_in_odd_row) != 0))
      if (flags & east) != 0 { @visit(slot + 1) }
      if (flags & west) != 0 { @visit(slot - 1) }
      if (flags & above) != 0 { @visit(slot - stride) }
      if (flags & below) != 0 { @visit(slot + stride) }
      if (flags & slanted_above) != 0 { @visit(slanted - stride) }
      if (flags & slanted_below) != 0 { @visit(slanted + stride) }
    }

    @ring_start = ring_end
  }
}

inline fn RideFinder.visit(edit self, slot: Int) {
  if (@flags[slot] & is_found) != 0 { return }
  @flags[slot] |= is_found
  @found.push(u32(slot))
}
