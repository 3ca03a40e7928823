// Orders and idle couriers, smoothed over a city.

import ./city { City }
import ./hex { Cell, Layout, Rows }
import ./layer { Layer }
import ./problem { Problem }
import ./settings { Orders, Settings }

// A cell may be listed more than once, and its counts are then added up.
pub data OrderCount { cell: Cell, count: Size }

const units_per_order = Orders(1).units

// The orders in some rows of the city, and the orders that the couriers there could take.
internal data Band { rows: Rows, demand: Layer, supply: Layer }

internal fn Band.new(layout: Layout) -> Band {
  rows = Rows { start: 0, end: layout.rows }
  var band = Band { rows, demand: Layer.new(), supply: Layer.new() }
  band.demand.reset(layout, rows)
  band.supply.reset(layout, rows)
  band
}

// How far demand outruns supply in a cell, or 0 if it doesn't.
internal fn Band.unmet(self, cell: Cell) -> u32 {
  supply = @supply.get(cell)
  max(@demand.get(cell), supply) - supply
}

// Each update writes `spare`, and swaps the two.
pub type Heatmap { layout: Layout, internal readonly band: Band, spare: Band }

internal fn Heatmap.new() -> Heatmap {
  layout = Layout { columns: 1, rows: 1 }
  Heatmap { layout, band: Band.new(layout), spare: Band.new(layout) }
}

// A cell's share of the orders. It's 0 off the grid.
pub fn Heatmap.demand(self, cell: Cell) -> Orders {
  if @layout.has(cell) { Orders.units(@band.demand.get(cell)) } else { 0 }
}

// A cell's share of the orders that the idle couriers could take. It's 0 off the grid.
pub fn Heatmap.supply(self, cell: Cell) -> Orders {
  if @layout.has(cell) { Orders.units(@band.supply.get(cell)) } else { 0 }
}

// How far a cell's demand outruns its supply, or 0 if it doesn't.
pub fn Heatmap.unmet(self, cell: Cell) -> Orders {
  if @layout.has(cell) { Orders.units(@band.unmet(cell)) } else { 0 }
}

// Replaces the heatmap with one of these orders and couriers.
internal fn Heatmap.update(
  edit self,
  city: City,
  orders: [OrderCount],
  couriers: [Cell],
  settings: Settings,
) fails Problem {
  // Smoothing keeps both totals.
  tested claim if succeeds {
    total(city, cell => @demand(cell).units) == orders.sum(order => order.count) * units_per_order
      and total(city, cell => @supply(cell).units)
        == couriers.size * settings.orders_per_courier.units
  }

  // The counts go in the spare band, so that a failure leaves the last heatmap as it was.
  rows = Rows { start: 0, end: city.rows() }
  @spare.rows = rows
  @spare.demand.reset(city.layout, rows)
  @spare.supply.reset(city.layout, rows)
  for order in orders {
    units = order.count.checked_mul(units_per_order) else fail :overfull(order.cell)
    add_units(edit @spare.demand, city, order.cell, units)
  }

  for cell in couriers {
    add_units(edit @spare.supply, city, cell, settings.orders_per_courier.units)
  }

  swap(edit @band, edit @spare)
  @layout = city.layout
  @band.demand.smooth(city, rows, settings.passes)
  @band.supply.smooth(city, rows, settings.passes)
}

inline fn add_units(edit layer: Layer, city: City, cell: Cell, units: Int) fails Problem {
  slot = city.layout.slot(cell) else fail :off_grid(cell)
  if units > u32.max_value() - layer.get(cell) { fail :overfull(cell) }
  layer.add(slot, u32(units))
}

spec fn total(city: City, value: fn(Cell) -> Int) -> Int {
  range_list(0, city.rows()).sum(row => {
    range_list(0, city.columns()).sum(column => value(Cell { column, row }))
  })
}
