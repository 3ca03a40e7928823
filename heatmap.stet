// Orders and idle couriers, smoothed over a city.

import ./city { City }
import ./hex { Cell, Layout, Rows }
import ./layer { Layer }
import ./problem { Problem }
import ./settings { Orders, Settings }

// A cell may be listed more than once, and its counts are then added up.
pub data OrderCount { cell: Cell, count: Size }

const units_per_order = Orders(1).units

// The orders in some rows of the city, and the orders that the couriers there could take.
internal data Band { rows: Rows, demand: Layer, supply: Layer }

internal fn Band.new(layout: Layout) -> Band {
  rows = Rows { start: 0, end: layout.rows }
  var band = Band { rows, demand: Layer.new(), supply: Layer.new() }
  band.demand.reset(layout, rows)
  band.supply.reset(layout, rows)
  band
}

// How far demand outruns supply in a cell, or 0 if it doesn't.
internal fn Band.unmet(self, cell: Cell) -> u32 {
  supply = @supply.get(cell)
  max(@demand.get(cell), supply) - supply
}

pub type Heatmap { layout: Layout, internal readonly band: Band }

internal fn Heatmap.new() -> Heatmap {
  layout = Layout { columns: 1, rows: 1 }
  Heatmap { layout, band: Band.new(layout) }
}

// A cell's share of the orders. It's 0 off the grid.
pub fn Heatmap.demand(self, cell: Cell) -> Orders {
  if @layout.has(cell) { Orders.units(@band.demand.get(cell)) } else { 0 }
}

// A cell's share of the orders that the idle couriers could take. It's 0 off the grid.
pub fn Heatmap.supply(self, cell: Cell) -> Orders {
  if @layout.has(cell) { Orders.units(@band.supply.get(cell)) } else { 0 }
}

// How far a cell's demand outruns its supply, or 0 if it doesn't.
pub fn Heatmap.unmet(self, cell: Cell) -> Orders {
  if @layout.has(cell) { Orders.units(@band.unmet(cell)) } else { 0 }
}

// Replaces the heatmap with one of these orders and couriers.
internal fn Heatmap.update(
  edit self,
  city: City,
  orders: [OrderCount],
  couriers: [Cell],
  settings: Settings,
) fails Problem {
  // Smoothing keeps both totals.
  tested claim if succeeds {
    total(city, cell => @demand(cell).units) == orders.sum(order => order.count) * units_per_order
      and total(city, cell => @supply(cell).units)
        == couriers.size * settings.orders_per_courier.units
  }

  // This comes first, so that a failure leaves the last heatmap as it was.
  load = u32(settings.orders_per_courier.units)
  check_input(city.layout, orders, couriers, load)

  @layout = city.layout
  rows = Rows { start: 0, end: city.rows() }
  @band.rows = rows
  @band.demand.reset(@layout, rows)
  for order in orders {
    @band.demand.add(checked_slot(@layout, order.cell), u32(order.count * units_per_order))
  }

  @band.demand.smooth(city, rows, settings.passes)
  @band.supply.reset(@layout, rows)
  for cell in couriers { @band.supply.add(checked_slot(@layout, cell), load) }
  @band.supply.smooth(city, rows, settings.passes)
}

// Fails for the first order or courier that's off the grid, or that overfills its cell.
fn check_input(layout: Layout, orders: [OrderCount], couriers: [Cell], load: u32) fails Problem {
  var totals = List.filled(layout.slot_count(), u32(0))
  for order in orders {
    units = order.count.checked_mul(units_per_order) else fail :overfull(order.cell)
    add_units(edit totals, layout, order.cell, units)
  }

  totals.fill(0)
  for cell in couriers { add_units(edit totals, layout, cell, load) }
}

inline fn add_units(edit totals: [u32], layout: Layout, cell: Cell, units: Int) fails Problem {
  slot = checked_slot(layout, cell)
  if units > u32.max_value() - totals[slot] { fail :overfull(cell) }
  totals[slot] += u32(units)
}

inline fn checked_slot(layout: Layout, cell: Cell) -> Size fails Problem {
  layout.slot(cell) else fail :off_grid(cell)
}

spec fn total(city: City, value: fn(Cell) -> Int) -> Int {
  range_list(0, city.rows()).sum(row => {
    range_list(0, city.columns()).sum(column => value(Cell { column, row }))
  })
}
