// Orders and idle couriers, smoothed over a city.
//
// The city is cut into bands of rows, which are smoothed on all cores. A band also keeps the rows
// around it that its own depend on, so the cores don't have to wait for each other between passes.

part proofs/heatmap

import ./city { City }
import ./edges { as_counted, moved_to_edges, stays_inside }
import ./hex { Cell, Layout, Rows, Side }
import ./layer { Layer }
import ./problem { Problem }
import ./settings { Orders, Settings }
import ./spreading {
  is_enclosed, smoothed, smoothing_follows_rides, smoothing_keeps_total, total_in, units_in,
}
import ./tally { OrderCount, Tally, demand_of, is_fault_of, supply_of, units_per_order }

// A city with fewer slots than this, which is 128 x 128 cells, is one band. It takes so little time
// to smooth that it isn't worth waking other cores for.
const least_slots_to_split = 16_384

// The orders in some rows of the city, and the orders that the couriers there could take. Both
// layers are also right for one more row on either side.
internal data Band { rows: Rows, demand: Layer, supply: Layer }

fn Band.new() -> Band {
  Band { rows: Rows { start: 0, end: 1 }, demand: Layer.new(), supply: Layer.new() }
}

// How far demand outruns supply in a cell, or 0 if it doesn't.
internal inline fn Band.unmet(self, cell: Cell) -> u32 {
  claim result
    == max(@demand.value(cell.column, cell.row) - @supply.value(cell.column, cell.row), 0)

  supply = @supply.get(cell)
  max(@demand.get(cell), supply) - supply
}

// Each band but the last has `band_height` rows.
pub type Heatmap {
  layout: Layout,
  band_height: Side,
  internal readonly bands: List<Band>,
  tally: Tally,
}

internal fn Heatmap.new() -> Heatmap {
  layout = Layout { columns: 1, rows: 1 }
  var band = Band.new()
  band.demand.reset(layout, band.rows, [], 1)
  band.supply.reset(layout, band.rows, [], 1)
  Heatmap { layout, band_height: 1, bands: [band], tally: Tally.new() }
}

// A cell's share of the orders. It's 0 off the grid.
pub fn Heatmap.demand(self, cell: Cell) -> Orders {
  claim result.units == @demand_at(cell.column, cell.row)

  if @layout.has(cell) { Orders.units(@band_of(cell.row).demand.get(cell)) } else { 0 }
}

// A cell's share of the orders that the idle couriers could take. It's 0 off the grid.
pub fn Heatmap.supply(self, cell: Cell) -> Orders {
  claim result.units == @supply_at(cell.column, cell.row)

  if @layout.has(cell) { Orders.units(@band_of(cell.row).supply.get(cell)) } else { 0 }
}

// How far a cell's demand outruns its supply, or 0 if it doesn't.
pub fn Heatmap.unmet(self, cell: Cell) -> Orders {
  claim result.units == @unmet_at(cell)

  if @layout.has(cell) { Orders.units(@band_of(cell.row).unmet(cell)) } else { 0 }
}

internal inline fn Heatmap.band_of(self, row: Int) -> read Band { @bands[row / @band_height] }

// Replaces the heatmap with one of these orders and couriers. Its values don't depend on the bands'
// height, which tests set so that a small city has several.
internal fn Heatmap.update(
  edit self,
  city: City,
  orders: [OrderCount],
  couriers: [Cell],
  settings: Settings,
  forced_band_height: Side? = none,
) fails Problem {
  spec counted = as_counted(city, orders, settings)

  claim if fails { @reads_like(old self) }
  claim if fails problem {
    is_fault_of(problem, city.layout, counted, couriers, settings.orders_per_courier.units)
  }

  claim if succeeds { @fits(city) and @shows(city, counted, couriers, settings) }
  claim if succeeds { @keeps_totals(city, orders, couriers, settings) }
  claim if succeeds { @has_no_leak(city, counted, couriers, settings) }

  layout = city.layout
  band_height = forced_band_height else best_band_height(layout, settings.passes)

  // This comes first, so that a failure leaves the last heatmap as it was.
  load = u32(settings.orders_per_courier.units)
  if settings.count_at_edge {
    @tally.count(layout, moved_to_edges(city, orders), couriers, load)
  } else {
    @tally.count(layout, orders, couriers, load)
  }

  (@layout, @band_height) = (layout, band_height)
  @bands.truncate(layout.rows.ceil_div(band_height))
  @bands.grow_to(layout.rows.ceil_div(band_height), Band.new())
  tally = @tally
  counted_orders: ProofOnly<List<OrderCount>> = proof_only(counted)
  counted_couriers: ProofOnly<List<Cell>> = proof_only(couriers)
  @bands.parallel_each((number, edit band) => {
    invariant every done in 0..number {
      @bands[done].is_number(done, band_height, city)
        and @bands[done].is_smoothed(city, counted, couriers, settings)
    }

    band.smooth(
      city,
      band_rows(layout, band_height, number),
      tally,
      settings,
      counted_orders,
      counted_couriers,
    )
  })

  proof bands_show(self, city, counted, couriers, settings)
  proof totals_are_kept(self, city, orders, couriers, settings)
  proof nothing_leaks(self, city, counted, couriers, settings)
}

inline fn band_rows(layout: Layout, band_height: Side, number: Int) -> Rows {
  Rows { start: number * band_height, end: min((number + 1) * band_height, layout.rows) }
}

// The orders and couriers are those that the tally has counted.
inline fn Band.smooth(
  edit self,
  city: City,
  rows: Rows,
  tally: Tally,
  settings: Settings,
  orders: ProofOnly<List<OrderCount>>,
  couriers: ProofOnly<List<Cell>>,
) {
  proved require 0 <= rows.start < rows.end <= city.layout.rows
  proved require tally.has_orders(city.layout, orders), tally.has_couriers(city.layout, couriers)
  claim @rows == rows and @is_smoothed(city, orders, couriers, settings)

  @rows = rows
  load = u32(settings.orders_per_courier.units)
  needed = city.layout.rows_near(rows, 1)
  sources = city.layout.rows_near(needed, settings.passes)
  tally.write_demand(city.layout, sources, edit @demand, orders)
  @demand.smooth(city, needed, settings.passes, proof_only(demand_of(orders)))
  tally.write_supply(city.layout, sources, load, edit @supply, couriers)
  @supply.smooth(city, needed, settings.passes, proof_only(supply_of(couriers, load)))
}

// Each band repeats some of its neighbors' work, so there are only as many as it takes to use four
// cores, and to keep a band in a core's cache.
fn best_band_height(layout: Layout, passes: Size) -> Side {
  if layout.slot_count() < least_slots_to_split { return layout.rows }
  wanted = 4 * layout.slot_count().ceil_div(1 << 20)
  layout.rows.ceil_div((layout.rows / (2 * passes + 2)).clamp(1, wanted))
}

// What claims say for `demand`, `supply` and `unmet`, in ten-thousandths of an order.
internal spec fn Heatmap.demand_at(self, column: Int, row: Int) -> Int {
  opaque
  if @band_at(column, row) is some(band) { band.demand.value(column, row) } else { 0 }
}

internal spec fn Heatmap.supply_at(self, column: Int, row: Int) -> Int {
  opaque
  if @band_at(column, row) is some(band) { band.supply.value(column, row) } else { 0 }
}

internal spec fn Heatmap.unmet_at(self, cell: Cell) -> Int {
  max(@demand_at(cell.column, cell.row) - @supply_at(cell.column, cell.row), 0)
}

// Demand less supply, in a cell.
internal spec fn Heatmap.shortfall_at(self, column: Int, row: Int) -> Int {
  @demand_at(column, row) - @supply_at(column, row)
}

// The same in all the cells that are within reach of one, but not within reach of any of the spots.
internal spec fn Heatmap.shortfall_around(
  self,
  city: City,
  cell: Cell,
  reach: Int,
  spots: [Cell],
) -> Int {
  opaque
  total_in(
    city,
    other => is_in_share(city, cell, reach, spots, other),
    (column, row) => @shortfall_at(column, row),
  )
}

internal spec fn is_in_share(
  city: City,
  cell: Cell,
  reach: Int,
  spots: [Cell],
  other: Cell,
) -> Bool {
  city.is_within(cell, reach, other) and not city.is_near_any(spots, reach, other)
}

spec fn Heatmap.band_at(self, column: Int, row: Int) -> Band? {
  if 0 <= column < @layout.columns and 0 <= row < @layout.rows {
    @bands.get(row / @band_height)
  } else {
    none
  }
}

// All that a caller can read is the same. The tally is only working memory.
internal spec fn Heatmap.reads_like(self, other: Heatmap) -> Bool {
  identical(self, Heatmap { ..other, tally: @tally })
}

// Each cell has exactly what the passes make of the orders, and of the couriers.
internal spec fn Heatmap.shows(
  self,
  city: City,
  orders: [OrderCount],
  couriers: [Cell],
  settings: Settings,
) -> Bool {
  demand = demand_of(orders)
  supply = supply_of(couriers, settings.orders_per_courier.units)
  every row in 0..city.layout.rows {
    every column in 0..city.layout.columns {
      @demand_at(column, row) == smoothed(city, demand, settings.passes, column, row)
        and @supply_at(column, row) == smoothed(city, supply, settings.passes, column, row)
    }
  }
}

// The whole city has both of its totals exactly, and so does any region that's closed all round.
internal spec fn Heatmap.keeps_totals(
  self,
  city: City,
  orders: [OrderCount],
  couriers: [Cell],
  settings: Settings,
) -> Bool {
  @has_totals_in(city, _ => true, orders, couriers, settings) and every region: Set<Cell> {
    if is_enclosed(city, cell => region.has(cell)) {
      @has_totals_in(city, cell => region.has(cell), orders, couriers, settings)
    }
  }
}

// A cell only has demand or supply if there's an order or a courier within a ride of one step for
// each pass.
internal spec fn Heatmap.has_no_leak(
  self,
  city: City,
  orders: [OrderCount],
  couriers: [Cell],
  settings: Settings,
) -> Bool {
  every cell: Cell {
    (@demand_at(cell.column, cell.row) == 0
        or any order in orders { city.is_within(order.cell, settings.passes, cell) })
      and (@supply_at(cell.column, cell.row) == 0
        or any courier in couriers { city.is_within(courier, settings.passes, cell) })
  }
}

spec fn Heatmap.has_totals_in(
  self,
  city: City,
  is_inside: fn(Cell) -> Bool,
  orders: [OrderCount],
  couriers: [Cell],
  settings: Settings,
) -> Bool {
  total_in(city, is_inside, (column, row) => @demand_at(column, row))
      == orders.sum(order => if is_inside(order.cell) { order.count } else { 0 }) * units_per_order
    and total_in(city, is_inside, (column, row) => @supply_at(column, row))
      == couriers.count(is_inside) * settings.orders_per_courier.units
}

// Each of the city's rows is in just one band, and the bands are in order.
internal spec fn Heatmap.fits(self, city: City) -> Bool {
  @layout == city.layout
    and (every row in 0..@layout.rows {
      @bands.get(row / @band_height) is some(band) and band.rows.has(row)
    })
    and (every number, band in @bands { band.rows.start == @rows_before(number) })
    and @rows_before(@bands.size) == @layout.rows
    and every band in @bands { @agrees_with(city, band) }
}

// How many rows there are in the bands before one.
internal spec fn Heatmap.rows_before(self, number: Int) -> Int {
  @bands.get(number - 1)?.rows.end else 0
}

// A band has the heatmap's values in its own rows, and in the row on either side.
internal spec fn Heatmap.agrees_with(self, city: City, band: Band) -> Bool {
  band.is_shaped_for(city)
    and every row in max(band.rows.start - 1, 0)..min(band.rows.end + 1, city.layout.rows) {
      every column in 0..city.layout.columns {
        band.demand.value(column, row) == @demand_at(column, row)
          and band.supply.value(column, row) == @supply_at(column, row)
      }
    }
}

internal spec fn Band.is_shaped_for(self, city: City) -> Bool {
  0 <= @rows.start < @rows.end <= city.layout.rows
    and @demand.top == @supply.top
    and @demand.stride == city.layout.stride()
    and @supply.stride == city.layout.stride()
}
