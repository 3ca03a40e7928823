// The orders in some rows of a city, or the orders that the couriers there could take.
//
// A value needs 32 bits, but 16 hold over six orders, which is enough for nearly every cell, and
// are smoothed twice as fast. So a layer starts narrow, and lists what doesn't fit as spills. A
// spill divides by 8 exactly, so it can be spread by itself without changing how the rest is
// rounded. A layer is only widened if it has many spills.

import masks
import ./bitmap { has_lane }
import ./city { City, lean }
import ./hex { Cell, Layout, Rows, Stride, lanes }
import ./smoothing { smooth_rows, working_rows }

// A multiple of 65,536 that's missing from one of the narrow values.
internal data Spill { index: u32, units: u32 }

// Spreading a spill takes about as long as narrow values save on this many slots.
const slots_per_spill = 128

// Each read of a layer looks through the spills that are left after the last pass.
const most_lasting_spills = 16

// The values are in ten-thousandths of an order, in the order of their slots from the row `top` on.
// They're in `wide` if it has any, and otherwise in `narrow` and `spills`.
internal type Layer {
  top: Int = 0,
  internal readonly stride: Stride = lanes,
  internal readonly narrow: List<u16> = [],
  internal readonly wide: List<u32> = [],
  internal readonly spills: List<Spill> = [],
}

internal fn Layer.new() -> Layer { Layer {} }

// Starts again with some rows, and reuses the memory. Each of `sheets` has a count for each of
// their slots, and a count of 1 is worth `units`. Each value has to fit in 32 bits.
internal fn Layer.reset(edit self, layout: Layout, rows: Rows, sheets: [[u8]], units: u32) {
  stored = working_rows(rows)
  (@top, @stride) = (stored.start, layout.stride())
  size = (stored.end - stored.start) * @stride
  @narrow.truncate(size)
  @narrow.reserve_exact(size - @narrow.size)
  @narrow.grow_to(size, 0)
  @wide.clear()
  @spills.clear()

  start = (rows.start - @top) * @stride
  end = (rows.end - @top) * @stride
  @narrow[..start].fill(0)
  @narrow[end..].fill(0)
  match sheets {
    [] => @narrow.fill(0)
    [a] => add_up([a], units, start, edit @narrow[start..end], edit @spills)
    [a, b] => add_up([a, b], units, start, edit @narrow[start..end], edit @spills)
    [a, b, c] => add_up([a, b, c], units, start, edit @narrow[start..end], edit @spills)
    else => panic("a tally has at most three sheets for a layer")
  }
}

// `values` begins at the index `first`.
simd fn add_up<n>(
  sheets: [[u8]; n],
  units: u32,
  first: Size,
  edit values: [u16],
  edit spills: List<Spill>,
) {
  require units > 0, every sheet in sheets { sheet.size == values.size }

  most = u16(u16.max_value() / units)
  var start: Size = 0
  while start + lanes <= values.size {
    var counts = [u16(0); lanes]
    for number in 0..n {
      sheets[number].prefetch(start + 2048)
      for lane in 0..lanes { counts[lane] += sheets[number][start + lane] }
    }

    // The low 16 bits of each value stay here.
    for lane in 0..lanes { values[start + lane] = counts[lane] *% u16.wrap(units) }
    var too_large = u64(masks.bitmask_x32(lane => counts[lane] > most))
    while too_large != 0 {
      index = start + masks.first_set_bit(too_large)
      value = sheets.sum(sheet => u32(sheet[index])) * units
      spills.push(Spill { index: u32(first + index), units: u32(value & 0xffff_0000) })
      too_large = masks.clear_first_set_bit(too_large)
    }

    start += lanes
  }
}

internal inline fn Layer.is_wide(self) -> Bool { not @wide.is_empty() }

internal inline fn Layer.index(self, cell: Cell) -> Int {
  (cell.row - @top) * @stride + cell.column
}

internal inline fn Layer.cell(self, index: u32) -> Cell {
  Cell { column: index % @stride, row: @top + index / @stride }
}

internal inline fn Layer.get(self, cell: Cell) -> u32 { @at_slot(cell.row * @stride + cell.column) }

internal inline fn Layer.at_slot(self, slot: Int) -> u32 {
  index = slot - @top * @stride
  if @is_wide() { return @wide[index] }
  var value = u32(@narrow[index])
  for spill in @spills {
    if spill.index == index { value += spill.units }
  }

  value
}

// Adds to a slot, before the layer is smoothed. The sum has to fit in 32 bits.
internal fn Layer.add(edit self, slot: Size, units: u32) {
  add_narrow(edit @narrow, edit @spills, slot - @top * @stride, units)
}

// Leaves `rows` smoothed. The layer has to have every row that's within `passes` of them.
internal fn Layer.smooth(edit self, city: City, rows: Rows, passes: Size) {
  for passes_left in reverse 0..passes {
    if @spills.size > @narrow.size / slots_per_spill { @widen() }
    needed = city.layout.rows_near(rows, passes_left)
    if @is_wide() {
      smooth_rows(city, needed, @top, edit @wide)
    } else {
      smooth_rows(city, needed, @top, edit @narrow)
      @spread_spills(city, city.layout.rows_near(needed, 1))
    }
  }

  if @spills.size > most_lasting_spills { @widen() }
}

// Does for the spills in some rows what a pass has done for the rest, and drops any others.
fn Layer.spread_spills(edit self, city: City, rows: Rows) {
  count = @spills.size
  for number in 0..count {
    spill = @spills[number]
    index = Int(spill.index)
    cell = @cell(spill.index)
    if not rows.has(cell.row) { continue }

    exits = city.exits(cell.column / lanes, cell.row)
    slanted = lean(cell.row)
    sides = [
      (exits.east, 1),
      (exits.west, -1),
      (exits.above, -@stride),
      (exits.below, @stride),
      (exits.slanted_above, slanted - @stride),
      (exits.slanted_below, slanted + @stride),
    ]

    var kept = spill.units
    for (open, offset) in sides {
      if has_lane(open, cell.column % lanes) {
        add_narrow(edit @narrow, edit @spills, index + offset, spill.units / 8)
        kept -= spill.units / 8
      }
    }

    add_narrow(edit @narrow, edit @spills, index, kept)
  }

  @spills.remove_range(0, count)
}

simd fn Layer.widen(edit self) {
  @wide.reserve_exact(@narrow.size)
  for value in @narrow { @wide.push(value) }
  for spill in @spills { @wide[spill.index] += spill.units }
  @spills.clear()
}

inline fn add_narrow(edit narrow: [u16], edit spills: List<Spill>, index: Int, units: u32) {
  sum = Int(narrow[index]) + units
  narrow[index] = u16.wrap(sum)
  if sum > u16.max_value() {
    spills.push(Spill { index: u32(index), units: u32(sum >> 16 << 16) })
  }
}
