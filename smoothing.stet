// One pass of smoothing, in vector code.
//
// Each cell gives an eighth of its value, rounded down, to each neighbor across an open boundary,
// and keeps the rest. What one cell gives is just what another gets, so rounding loses nothing.

import ./city { City, east_is_open, south_east_is_open, south_west_is_open }
import ./hex { Stride, lanes }

// A value for each of a city's slots: the orders there, and the orders that the couriers there
// could take. The two are smoothed together, so that each boundary is only looked up once.
internal data Layers { demand: List<u32> = [], supply: List<u32> = [] }

// Makes every value 0, and reuses the lists' memory.
internal fn Layers.reset(edit self, slot_count: Size) {
  @demand.clear()
  @demand.grow_to(slot_count, 0)
  @supply.clear()
  @supply.grow_to(slot_count, 0)
}

// How far demand outruns supply in a slot, or 0 if it doesn't.
internal inline fn Layers.unmet(self, slot: Size) -> u32 {
  max(@demand[slot], @supply[slot]) - @supply[slot]
}

// Writes the smoothed layers to `to`, apart from its borders, which it leaves alone.
internal fn smooth_once(city: City, from: Layers, edit to: Layers) {
  require from.demand.size == city.flags.size, to.demand.size == city.flags.size
  require from.supply.size == city.flags.size, to.supply.size == city.flags.size
  tested claim if has_closed_borders(city) {
    total_inside(city, to.demand) == total_inside(city, from.demand)
      and total_inside(city, to.supply) == total_inside(city, from.supply)
  }

  smooth_slots(
    city.flags,
    city.layout.stride(),
    from.demand,
    from.supply,
    edit to.demand,
    edit to.supply,
  )
}

// A branch that skips the flags where all boundaries are open would seldom be taken, as a city with
// a dozen rivers has one in most vectors.
simd fn smooth_slots(
  flags: [u8],
  stride: Stride,
  demand: [u32],
  supply: [u32],
  edit next_demand: [u32],
  edit next_supply: [u32],
) {
  require demand.size == flags.size, next_demand.size == flags.size
  require supply.size == flags.size, next_supply.size == flags.size

  var start: Size = Int(stride).round_up(lanes)
  while start + lanes + stride <= flags.size {
    demand_row = smoothed_row(flags, stride, demand, start)
    supply_row = smoothed_row(flags, stride, supply, start)
    for lane in 0..lanes { next_demand[start + lane] = demand_row[lane] }
    for lane in 0..lanes { next_supply[start + lane] = supply_row[lane] }
    start += lanes
  }
}

inline fn smoothed_row(flags: [u8], stride: Stride, values: [u32], start: Size) -> [u32; lanes] {
  require values.size == flags.size, stride <= start, start + lanes + stride <= flags.size

  var row = [u32(0); lanes]
  for lane in 0..lanes {
    slot = start + lane
    own = values[slot]

    // A cell gives six eighths away, and gets one from each side. The sum always fits, since it's
    // at most the largest of the seven values with its low three bits set.
    row[lane] = own
      - 6 * (own >> 3)
      + eighth_from(flags[slot], east_is_open, values[slot + 1], own)
      + eighth_from(flags[slot], south_east_is_open, values[slot + stride], own)
      + eighth_from(flags[slot], south_west_is_open, values[slot + stride - 1], own)
      + eighth_from(flags[slot - 1], east_is_open, values[slot - 1], own)
      + eighth_from(flags[slot - stride], south_east_is_open, values[slot - stride], own)
      + eighth_from(flags[slot - stride + 1], south_west_is_open, values[slot - stride + 1], own)
  }

  row
}

// What a cell gets from one side: its neighbor's eighth, or its own back if the side is closed.
inline fn eighth_from(flags: u8, is_open: u8, neighbor: u32, own: u32) -> u32 {
  (if (u32(flags) & u32(is_open)) != 0 { neighbor } else { own }) >> 3
}

// The claim above is written in terms of these definitions, which are never compiled.

// No open boundary leads into or out of the list's borders. That's so in any city that a caller can
// make.
spec fn has_closed_borders(city: City) -> Bool {
  border = city.layout.border()
  stride = city.layout.stride()
  every slot, flags in city.flags {
    is_inside = border <= slot
    room = city.flags.size - border - slot
    ((flags & east_is_open) == 0 or (is_inside and 1 < room))
      and ((flags & south_east_is_open) == 0 or (is_inside and stride < room))
      and ((flags & south_west_is_open) == 0 or (is_inside and stride - 1 < room))
  }
}

spec fn total_inside(city: City, values: [u32]) -> Int {
  values[city.layout.border()..values.size - city.layout.border()].sum()
}
