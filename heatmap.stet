// Orders and idle couriers, smoothed over a city.

import ./city { City }
import ./hex { Cell, Layout }
import ./problem { Problem }
import ./settings { CellOrders, Orders, Settings }
import ./smoothing { Layers, smooth_once }

// A cell may be listed more than once, and its counts are then added up.
pub data OrderCount { cell: Cell, count: Size }

const units_per_order = Orders(1).units

// The layers are in ten-thousandths of an order. Each pass writes `spare`, and swaps the two.
pub type Heatmap { layout: Layout, internal readonly layers: Layers, spare: Layers }

internal fn Heatmap.new() -> Heatmap {
  var heatmap = Heatmap {
    layout: Layout { columns: 1, rows: 1 },
    layers: Layers {},
    spare: Layers {},
  }

  heatmap.layers.reset(heatmap.layout.slot_count())
  heatmap
}

// A cell's share of the orders. It's 0 off the grid.
pub fn Heatmap.demand(self, cell: Cell) -> Orders {
  slot = @layout.slot(cell) else return 0
  Orders.units(@layers.demand[slot])
}

// A cell's share of the orders that the idle couriers could take. It's 0 off the grid.
pub fn Heatmap.supply(self, cell: Cell) -> Orders {
  slot = @layout.slot(cell) else return 0
  Orders.units(@layers.supply[slot])
}

// How far a cell's demand outruns its supply, or 0 if it doesn't.
pub fn Heatmap.unmet(self, cell: Cell) -> Orders {
  slot = @layout.slot(cell) else return 0
  Orders.units(@layers.unmet(slot))
}

// Replaces the heatmap with one of these orders and couriers.
internal fn Heatmap.update(
  edit self,
  city: City,
  orders: [OrderCount],
  couriers: [Cell],
  settings: Settings,
) fails Problem {
  // The counts go in the spare layers, so that a failure leaves the last heatmap as it was.
  @spare.reset(city.flags.size)
  for order in orders {
    units = order.count.checked_mul(units_per_order) else fail :overfull(order.cell)
    add_units(edit @spare.demand, city, order.cell, units)
  }

  for cell in couriers {
    add_units(edit @spare.supply, city, cell, settings.orders_per_courier.units)
  }

  swap(edit @layers, edit @spare)
  @layout = city.layout
  @spare.reset(city.flags.size)
  for _ in 0..settings.passes {
    smooth_once(city, @layers, edit @spare)
    swap(edit @layers, edit @spare)
  }
}

inline fn add_units(edit layer: [u32], city: City, cell: Cell, units: Int) fails Problem {
  slot = city.slot(cell)
  if units > u32.max_value() - layer[slot] { fail :overfull(cell) }
  layer[slot] += u32(units)
}
