// Finds the peaks of unmet demand, in vector code.
//
// A peak is a cell where couriers may wait and demand outruns supply, and that has no open neighbor
// of that kind with more unmet demand. So a busy place where waiting is forbidden gets peaks at its
// edge.

import masks
import ./city { City, east_is_open, south_east_is_open, south_west_is_open, waiting_is_allowed }
import ./hex { Stride, lanes }
import ./smoothing { Layers }

// A slot's height is its unmet demand, or 0 where waiting is forbidden.
internal type PeakFinder { heights: List<u32> = [] }

internal fn PeakFinder.new() -> PeakFinder { PeakFinder {} }

// Returns the peaks' slots, in order.
internal fn PeakFinder.find(edit self, city: City, layers: Layers) -> List<u32> {
  require layers.demand.size == city.flags.size, layers.supply.size == city.flags.size

  @heights.truncate(city.flags.size)
  @heights.grow_to(city.flags.size, 0)
  write_heights(city.flags, layers, edit @heights)
  peak_slots(city.flags, city.layout.stride(), @heights)
}

simd fn write_heights(flags: [u8], layers: Layers, edit heights: [u32]) {
  require layers.demand.size == flags.size, layers.supply.size == flags.size
  require heights.size == flags.size

  for slot in 0..flags.size {
    heights[slot] = height_if(flags[slot], waiting_is_allowed, layers.unmet(slot))
  }
}

simd fn peak_slots(flags: [u8], stride: Stride, heights: [u32]) -> List<u32> {
  require heights.size == flags.size

  var slots = List<u32>(), start: Size = Int(stride).round_up(lanes)
  while start + lanes + stride <= flags.size {
    var found = u64(peak_mask(flags, stride, heights, start))
    while found != 0 {
      slots.push(u32(start + masks.first_set_bit(found)))
      found = masks.clear_first_set_bit(found)
    }

    start += lanes
  }

  slots
}

// Has a bit set for each peak in the vector that begins at `start`.
inline fn peak_mask(flags: [u8], stride: Stride, heights: [u32], start: Size) -> u16 {
  require heights.size == flags.size, stride <= start, start + lanes + stride <= flags.size

  // The height that each cell has to reach. It starts at 1, since a cell of height 0 is no peak.
  var bar = [u32(1); lanes]
  for lane in 0..lanes {
    slot = start + lane
    north_west = slot - stride
    south_east = slot + stride
    var most = bar[lane]
    most = max(most, height_if(flags[slot], east_is_open, heights[slot + 1]))
    most = max(most, height_if(flags[slot], south_east_is_open, heights[south_east]))
    most = max(most, height_if(flags[slot], south_west_is_open, heights[south_east - 1]))
    most = max(most, height_if(flags[slot - 1], east_is_open, heights[slot - 1]))
    most = max(most, height_if(flags[north_west], south_east_is_open, heights[north_west]))
    most = max(most, height_if(flags[north_west + 1], south_west_is_open, heights[north_west + 1]))
    bar[lane] = most
  }

  masks.bitmask_x16(lane => heights[start + lane] >= bar[lane])
}

inline fn height_if(flags: u8, bit: u8, height: u32) -> u32 {
  if (u32(flags) & u32(bit)) != 0 { height } else { 0 }
}
