// The orders in some rows of a city, or the orders that the couriers there could take.
//
// A value needs 32 bits, but 16 hold over six orders, which is enough for nearly every cell, and
// are smoothed twice as fast. So a layer starts narrow, and lists what doesn't fit as spills. A
// spill divides by 8 exactly, so it can be spread by itself without changing how the rest is
// rounded. A layer is only widened if it has many spills.

part proofs/layer

import masks
import ./bitmap { has_lane }
import ./city { City, Exits, lean }
import ./hex { Cell, Layout, Rows, Stride, index_is_inside, index_is_unique, lanes }
import ./smoothing { smooth_rows, value_at, working_rows }
import ./spreading { Amount, after_pass, gain, one_more_pass, placed, smoothed }

// A multiple of 65,536 that's missing from one of the narrow values.
internal type Spill { internal readonly index: u32, internal readonly units: u32 }
  claim @units % 65_536 == 0

// Spreading a spill takes about as long as narrow values save on this many slots.
const slots_per_spill = 128

// Each read of a layer looks through the spills that are left after the last pass.
const most_lasting_spills = 16

// The values are in ten-thousandths of an order, in the order of their slots from the row `top` on.
// They're in `wide` if it has any, and otherwise in `narrow` and `spills`.
internal type Layer {
  internal readonly top: Int = 0,
  internal readonly stride: Stride = lanes,
  internal readonly narrow: List<u16> = [],
  internal readonly wide: List<u32> = [],
  internal readonly spills: List<Spill> = [],
}
  claim @wide.is_empty() or (@wide.size == @narrow.size and @spills.is_empty())

internal fn Layer.new() -> Layer { Layer {} }

// Starts again with some rows, and reuses the memory. Each of `sheets` has a count for each of
// their slots, and a count of 1 is worth `units`. Each value has to fit in 32 bits.
internal fn Layer.reset(edit self, layout: Layout, rows: Rows, sheets: [[u8]], units: u32) {
  proved require 0 <= rows.start <= rows.end <= layout.rows
  claim @is_made_for(layout, rows) and @wide.is_empty()
  claim every index in 0..(rows.end - rows.start) * @stride {
    @at((rows.start - @top) * @stride + index) == count_at(sheets, index) * units
  }

  stored = working_rows(rows)
  (@top, @stride) = (stored.start, layout.stride())
  size = (stored.end - stored.start) * @stride
  @narrow.truncate(size)
  @narrow.reserve_exact(size - @narrow.size)
  @narrow.grow_to(size, 0)
  @wide.clear()
  @spills.clear()

  start = (rows.start - @top) * @stride
  end = (rows.end - @top) * @stride
  @narrow[..start].fill(0)
  @narrow[end..].fill(0)
  match sheets {
    [] => @narrow.fill(0)
    [a] => add_up([a], units, start, edit @narrow[start..end], edit @spills)
    [a, b] => add_up([a, b], units, start, edit @narrow[start..end], edit @spills)
    [a, b, c] => add_up([a, b, c], units, start, edit @narrow[start..end], edit @spills)
    else => panic("a tally has at most three sheets for a layer")
  }
}

// `values` begins at the index `first`.
simd fn add_up<n>(
  sheets: [[u8]; n],
  units: u32,
  first: Size,
  edit values: [u16],
  edit spills: List<Spill>,
) {
  require units > 0, every sheet in sheets { sheet.size == values.size }
  proved require values.size % lanes == 0, n <= 3, spills.is_empty()
  claim every index in 0..values.size {
    values[index] + spilled_at(spills, first + index) == count_at(sheets, index) * units
  }

  most = u16(u16.max_value() / units)
  var start: Size = 0
  while start + lanes <= values.size {
    invariant start % lanes == 0 and start <= values.size

    invariant every index in start..values.size { spilled_at(spills, first + index) == 0 }

    var counts = [u16(0); lanes]
    for number in 0..n {
      invariant every lane in 0..lanes {
        counts[lane] == count_at(sheets[..number], start + lane) and counts[lane] <= 255 * number
      }

      // A sheet was usually filled in by another core, and so isn't in this one's cache. Asking
      // for it 64 tiles ahead gives it time to arrive.
      sheets[number].prefetch(start + 2048)
      for lane in 0..lanes { counts[lane] += sheets[number][start + lane] }
    }

    // The low 16 bits of each value stay here.
    for lane in 0..lanes { values[start + lane] = counts[lane] *% u16.wrap(units) }
    var too_large = u64(masks.bitmask_x32(lane => counts[lane] > most))
    prove every lane in 0..lanes {
      values[start + lane] == (count_at(sheets, start + lane) * units) % 65_536
        and has_bit(too_large, lane) == (count_at(sheets, start + lane) * units > u16.max_value())
    } by {
      low_bits_of_product(counts[lane], units)
    }

    while too_large != 0 {
      invariant every lane in lanes..64 { not has_bit(too_large, lane) }
      invariant every index in 0..start {
        values[index] + spilled_at(spills, first + index) == count_at(sheets, index) * units
      }

      invariant every index in start..start + lanes {
        if has_bit(too_large, index - start) {
          spilled_at(spills, first + index) == 0
        } else {
          values[index] + spilled_at(spills, first + index) == count_at(sheets, index) * units
        }
      }

      index = start + masks.first_set_bit(too_large)
      value = u32(sheets.sum(sheet => Int(sheet[index])) * units)
      prove value == count_at(sheets, index) * units
      spec earlier = spills
      spills.push(Spill { index: u32(first + index), units: value & 0xffff_0000 })
      proof pushed_spill(earlier, spills[spills.size - 1], spills)
      too_large = masks.clear_first_set_bit(too_large)
    }

    start += lanes
  }
}

internal inline fn Layer.is_wide(self) -> Bool { not @wide.is_empty() }

internal inline fn Layer.index(self, cell: Cell) -> Int {
  (cell.row - @top) * @stride + cell.column
}

internal inline fn Layer.cell(self, index: u32) -> Cell {
  claim 0 <= result.column < @stride and index == (result.row - @top) * @stride + result.column

  Cell { column: index % @stride, row: @top + index / @stride }
}

internal inline fn Layer.get(self, cell: Cell) -> u32 {
  claim result == @value(cell.column, cell.row)

  @at_slot(cell.row * @stride + cell.column)
}

internal inline fn Layer.at_slot(self, slot: Int) -> u32 {
  claim result == @at(slot - @top * @stride)

  index = slot - @top * @stride
  if @is_wide() { return @wide[index] }
  var value = u32(@narrow[index])
  for spill in @spills {
    if spill.index == index { value += spill.units }
  }

  value
}

// Adds to a slot, before the layer is smoothed. The sum has to fit in 32 bits.
internal fn Layer.add(edit self, slot: Size, units: u32) {
  proved require @wide.is_empty()
  claim @has_shape_of(old self) and @wide.is_empty()
  claim every index in 0..@narrow.size {
    @at(index) == (old self).at(index) + if index == slot - @top * @stride { units } else { 0 }
  }

  add_narrow(edit @narrow, edit @spills, slot - @top * @stride, units)
}

// Leaves `rows` smoothed. The layer has to have every row that's within `passes` of them. For the
// proof, `amounts` is what it was filled from.
internal fn Layer.smooth(
  edit self,
  city: City,
  rows: Rows,
  passes: Size,
  amounts: ProofOnly<List<Amount>>,
) {
  spec sources = city.layout.rows_near(rows, passes)
  proved require 0 <= rows.start <= rows.end <= city.layout.rows
  proved require @begins_with(city.layout, sources, amounts)
  claim @has_shape_of(old self)
  claim @holds(city, amounts, passes, rows.start, rows.end)

  for passes_left in reverse 0..passes {
    invariant @holds(
      city,
      amounts,
      passes - passes_left,
      max(rows.start - passes_left, 0),
      min(rows.end + passes_left, city.layout.rows),
    )

    if @spills.size > @narrow.size / slots_per_spill { @widen() }
    needed = city.layout.rows_near(rows, passes_left)
    spec before = self
    prove @has_room(city.layout, needed)
    if @is_wide() {
      smooth_rows(city, needed, @top, edit @wide)
      prove @is_one_pass_on(before, city, needed)
    } else {
      smooth_rows(city, needed, @top, edit @narrow)
      spec middle = self
      @spread_spills(city, needed)
      proof narrow_pass_is_right(city, needed, before, middle, self)
    }

    proof pass_is_right(city, amounts, passes - passes_left - 1, needed, before, self)
  }

  if @spills.size > most_lasting_spills { @widen() }
}

// Does for the spills what a pass over some rows has done for the rest. Any spills that are too far
// from those rows to reach them are dropped.
fn Layer.spread_spills(edit self, city: City, rows: Rows) {
  proved require @wide.is_empty(),
    0 <= rows.start <= rows.end <= city.layout.rows,
    @has_room(city.layout, rows)
  claim @has_shape_of(old self) and @wide.is_empty()
  claim every row in rows.start..rows.end {
    every column in 0..city.layout.columns {
      @value(column, row)
        == value_at(old @narrow, @stride, @top, column, row)
          + spread(city, @top, old @spills, column, row)
    }
  }

  sources = city.layout.rows_near(rows, 1)
  count = @spills.size
  for number in 0..count {
    invariant @has_shape_of(old self) and @wide.is_empty() and (old @spills).is_prefix_of(@spills)
    invariant every row in rows.start..rows.end {
      every column in 0..city.layout.columns {
        @value(column, row)
          == (old self).value(column, row)
            + spread(city, @top, (old @spills)[..number], column, row)
      }
    }

    spill = @spills[number]
    cell = @cell(spill.index)
    proof one_more_spill(city, @top, old @spills, number, cell, rows)
    if sources.has(cell.row) {
      @spread_spill(city, cell, spill, proof_only(rows))
    } else {
      prove every row in rows.start..rows.end {
        every column in 0..city.layout.columns { share(city, cell, spill.units, column, row) == 0 }
      }
    }
  }

  spec full = @spills
  @spills.remove_range(0, count)
  proof split_spills(full, old @spills, @spills, @top, @stride, city.layout.columns, rows)
}

inline fn Layer.spread_spill(
  edit self,
  city: City,
  cell: Cell,
  spill: Spill,
  rows: ProofOnly<Rows>,
) {
  proved require @wide.is_empty(), 0 <= cell.row < city.layout.rows, 0 <= cell.column < @stride
  proved require 0 <= rows.start <= rows.end <= city.layout.rows, @has_room(city.layout, rows)
  proved require spill.index == (cell.row - @top) * @stride + cell.column
  claim @has_shape_of(old self) and @wide.is_empty() and (old @spills).is_prefix_of(@spills)
  claim every row in rows.start..rows.end {
    every column in 0..city.layout.columns {
      @value(column, row)
        == (old self).value(column, row) + share(city, cell, spill.units, column, row)
    }
  }

  index = Int(spill.index)
  exits = city.exits(cell.column / lanes, cell.row)
  slanted = lean(cell.row)
  sides = [
    (exits.east, 1),
    (exits.west, -1),
    (exits.above, -@stride),
    (exits.below, @stride),
    (exits.slanted_above, slanted - @stride),
    (exits.slanted_below, slanted + @stride),
  ]

  spec lane = cell.column % lanes
  var kept = spill.units
  for number, (open, offset) in sides {
    invariant kept
      == spill.units - sides[..number].sum(side => eighth_if(has_bit(side.0, lane), spill.units))
    invariant is_added(
      @narrow,
      @spills,
      old @narrow,
      old @spills,
      other => given(sides[..number], lane, spill.units, other - index),
    )

    if has_lane(open, cell.column % lanes) {
      add_narrow(edit @narrow, edit @spills, index + offset, spill.units / 8)
      kept -= spill.units / 8
    }
  }

  add_narrow(edit @narrow, edit @spills, index, kept)
  prove every row in rows.start..rows.end {
    every column in 0..city.layout.columns {
      @value(column, row)
        == (old self).value(column, row) + share(city, cell, spill.units, column, row)
    }
  } by {
    index_is_inside(@stride, rows.end + 1 - @top, column, row - @top)
    sides_share(city, cell, spill.units, exits, sides, column, row)
  }
}

simd fn Layer.widen(edit self) {
  proved require not @spills.is_empty()
  claim @has_shape_of(old self)
  claim every index in 0..@narrow.size { @at(index) == (old self).at(index) }

  @wide.reserve_exact(@narrow.size)
  for number, value in @narrow {
    invariant @wide.size == number and every index in 0..number { @wide[index] == @narrow[index] }

    @wide.push(value)
  }

  for spill in @spills { @wide[spill.index] += spill.units }

  @spills.clear()
}

inline fn add_narrow(edit narrow: [u16], edit spills: List<Spill>, index: Int, units: u32) {
  claim is_added(narrow, spills, old narrow, old spills, other => if other == index {
    units
  } else {
    0
  })

  sum = Int(narrow[index]) + units
  narrow[index] = u16.wrap(sum)
  if sum > u16.max_value() {
    spills.push(Spill { index: u32(index), units: u32(sum >> 16 << 16) })
  }
}

// What claims mean by the value at an index, and by a cell's value.
internal spec fn Layer.at(self, index: Int) -> Int {
  if @wide.is_empty() {
    (@narrow.get(index) else 0) + spilled_at(@spills, index)
  } else {
    @wide.get(index) else 0
  }
}

// The same without its spills.
internal spec fn Layer.stored(self, index: Int) -> Int {
  if @wide.is_empty() { Int(@narrow.get(index) else 0) } else { Int(@wide.get(index) else 0) }
}

internal spec fn Layer.value(self, column: Int, row: Int) -> Int {
  @at((row - @top) * @stride + column)
}

internal spec fn spilled_at(spills: [Spill], index: Int) -> Int {
  spills.sum(spill => if spill.index == index { spill.units } else { 0 })
}

internal spec fn count_at(sheets: [[u8]], index: Int) -> Int {
  sheets.sum(sheet => sheet.get(index) else 0)
}

// Each cell in the rows from `start` up to `end` has what some passes make of the amounts.
internal spec fn Layer.holds(
  self,
  city: City,
  amounts: [Amount],
  passes: Int,
  start: Int,
  end: Int,
) -> Bool {
  every row in start..end {
    every column in 0..city.layout.columns {
      @value(column, row) == smoothed(city, amounts, passes, column, row)
    }
  }
}

// It has the working rows for smoothing these.
internal spec fn Layer.has_room(self, layout: Layout, rows: Rows) -> Bool {
  @stride == layout.stride()
    and @top <= rows.start - 1 - rows.start.floor_mod(2)
    and @narrow.size >= (rows.end + 5 - @top) * @stride
}

internal spec fn Layer.is_made_for(self, layout: Layout, rows: Rows) -> Bool {
  @has_room(layout, rows) and @top == rows.start - 1 - rows.start.floor_mod(2)
}

// It's made for some rows, and each of their cells has just the amounts that are in it.
internal spec fn Layer.begins_with(self, layout: Layout, rows: Rows, amounts: [Amount]) -> Bool {
  @is_made_for(layout, rows) and every row in rows.start..rows.end {
    every column in 0..layout.columns { @value(column, row) == placed(amounts, column, row) }
  }
}

internal spec fn Layer.has_shape_of(self, other: Layer) -> Bool {
  @top == other.top and @stride == other.stride and @narrow.size == other.narrow.size
}
