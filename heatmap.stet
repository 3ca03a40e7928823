// Orders and idle couriers, smoothed over a city.
//
// The city is cut into bands of rows, which are smoothed on all cores. A band also keeps the rows
// around it that its own depend on, so the cores don't have to wait for each other between passes.

import ./city { City }
import ./hex { Cell, Layout, Rows, Side }
import ./layer { Layer }
import ./problem { Problem }
import ./settings { Orders, Settings }
import ./spreading { Amount }
import ./tally { OrderCount, Tally, demand_of, supply_of, units_per_order }

// The orders in some rows of the city, and the orders that the couriers there could take. Both
// layers are also right for one more row on either side.
internal data Band { rows: Rows, demand: Layer, supply: Layer }

fn Band.new() -> Band {
  Band { rows: Rows { start: 0, end: 1 }, demand: Layer.new(), supply: Layer.new() }
}

// How far demand outruns supply in a cell, or 0 if it doesn't.
internal inline fn Band.unmet(self, cell: Cell) -> u32 {
  supply = @supply.get(cell)
  max(@demand.get(cell), supply) - supply
}

// Each band but the last has `band_height` rows.
pub type Heatmap {
  layout: Layout,
  band_height: Side,
  internal readonly bands: List<Band>,
  tally: Tally,
}

internal fn Heatmap.new() -> Heatmap {
  layout = Layout { columns: 1, rows: 1 }
  var band = Band.new()
  band.demand.reset(layout, band.rows, [], 1)
  band.supply.reset(layout, band.rows, [], 1)
  Heatmap { layout, band_height: 1, bands: [band], tally: Tally.new() }
}

// A cell's share of the orders. It's 0 off the grid.
pub fn Heatmap.demand(self, cell: Cell) -> Orders {
  if @layout.has(cell) { Orders.units(@band_of(cell.row).demand.get(cell)) } else { 0 }
}

// A cell's share of the orders that the idle couriers could take. It's 0 off the grid.
pub fn Heatmap.supply(self, cell: Cell) -> Orders {
  if @layout.has(cell) { Orders.units(@band_of(cell.row).supply.get(cell)) } else { 0 }
}

// How far a cell's demand outruns its supply, or 0 if it doesn't.
pub fn Heatmap.unmet(self, cell: Cell) -> Orders {
  if @layout.has(cell) { Orders.units(@band_of(cell.row).unmet(cell)) } else { 0 }
}

internal inline fn Heatmap.band_of(self, row: Int) -> read Band { @bands[row / @band_height] }

// Replaces the heatmap with one of these orders and couriers. Its values don't depend on the bands'
// height, which tests set so that a small city has several.
internal fn Heatmap.update(
  edit self,
  city: City,
  orders: [OrderCount],
  couriers: [Cell],
  settings: Settings,
  forced_band_height: Side? = none,
) fails Problem {
  // Smoothing keeps both totals.
  tested claim if succeeds {
    total(city, cell => @demand(cell).units) == orders.sum(order => order.count) * units_per_order
      and total(city, cell => @supply(cell).units)
        == couriers.size * settings.orders_per_courier.units
  }

  layout = city.layout
  band_height = forced_band_height else best_band_height(layout, settings.passes)

  // This comes first, so that a failure leaves the last heatmap as it was.
  load = u32(settings.orders_per_courier.units)
  @tally.count(layout, orders, couriers, load)

  (@layout, @band_height) = (layout, band_height)
  @bands.truncate(layout.rows.ceil_div(band_height))
  @bands.grow_to(layout.rows.ceil_div(band_height), Band.new())
  tally = @tally
  demand: ProofOnly<List<Amount>> = proof_only(demand_of(orders))
  supply: ProofOnly<List<Amount>> = proof_only(supply_of(couriers, load))
  @bands.parallel_each((number, edit band) => {
    band.rows = Rows {
      start: number * band_height,
      end: min((number + 1) * band_height, layout.rows),
    }

    needed = layout.rows_near(band.rows, 1)
    sources = layout.rows_near(needed, settings.passes)
    tally.write_demand(layout, sources, edit band.demand)
    band.demand.smooth(city, needed, settings.passes, demand)
    tally.write_supply(layout, sources, load, edit band.supply)
    band.supply.smooth(city, needed, settings.passes, supply)
  })
}

// Each band repeats some of its neighbors' work, so there are only as many as it takes to use four
// cores, and to keep a band in a core's cache.
fn best_band_height(layout: Layout, passes: Size) -> Side {
  if layout.slot_count() < 16_384 { return layout.rows }
  wanted = 4 * layout.slot_count().ceil_div(1 << 20)
  layout.rows.ceil_div((layout.rows / (2 * passes + 2)).clamp(1, wanted))
}

spec fn total(city: City, value: fn(Cell) -> Int) -> Int {
  range_list(0, city.rows()).sum(row => {
    range_list(0, city.columns()).sum(column => value(Cell { column, row }))
  })
}
