// The orders in some rows of a city, or the orders that the couriers there could take.

import ./city { City }
import ./hex { Cell, Layout, Rows, Stride, lanes }
import ./smoothing { smooth_rows, working_rows }

// The values are in ten-thousandths of an order, in the order of their slots from the row `top` on.
internal type Layer {
  top: Int = 0,
  stride: Stride = lanes,
  internal readonly values: List<u32> = [],
}

internal fn Layer.new() -> Layer { Layer {} }

// Makes every value in some rows 0, and reuses the memory.
internal fn Layer.reset(edit self, layout: Layout, rows: Rows) {
  stored = working_rows(rows)
  (@top, @stride) = (stored.start, layout.stride())
  @values.clear()
  @values.grow_to((stored.end - stored.start) * @stride, 0)
}

internal inline fn Layer.index(self, cell: Cell) -> Int {
  (cell.row - @top) * @stride + cell.column
}

internal fn Layer.get(self, cell: Cell) -> u32 { @values[@index(cell)] }

// The sum has to fit in 32 bits.
internal inline fn Layer.add(edit self, slot: Size, units: u32) {
  @values[slot - @top * @stride] += units
}

// Leaves `rows` smoothed. The layer has to have every row that's within `passes` of them.
internal fn Layer.smooth(edit self, city: City, rows: Rows, passes: Size) {
  for passes_left in reverse 0..passes {
    smooth_rows(city, city.layout.rows_near(rows, passes_left), @top, edit @values)
  }
}
