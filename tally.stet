// Checks the orders and couriers, and sorts them by the part of the city that they're in.
//
// The input is cut into batches, which are sorted into zones on all cores. A zone is a run of rows
// that each band needs either all or none of. So a band can add up its share and skip the rest.

import hint
import ./hex { Cell, Layout, Rows, Side }
import ./layer { Layer }
import ./problem { Problem }
import ./settings { Orders }

// A cell may be listed more than once, and its counts are then added up.
pub data OrderCount { cell: Cell, count: Size }

internal const units_per_order = Orders(1).units
const most_orders = Int(u32.max_value()) / units_per_order

const batch_size = 8192
const most_batches = 16

// A cell's offset from the start of its zone fits in 16 bits.
const zone_size = 65_536

// The zone that a row is in, and the offset of its first cell.
data RowStart { zone: u16, offset: u16 }

// What one batch has for one zone. Each order has a count in its high half, and an offset in its
// low half. A larger count is split over several.
data Parcel { orders: List<u32> = [], couriers: List<u16> = [], order_total: Int = 0 }

// A batch is sound if its cells are on the grid, and none of its counts is too large by itself.
data Batch { parcels: List<Parcel> = [], is_sound: Bool = true }

// `zones` has the first row of each.
internal type Tally {
  zones: List<Int> = [],
  row_starts: List<RowStart> = [],
  batches: List<Batch> = [],
}

internal fn Tally.new() -> Tally { Tally {} }

// `bands` has the rows that each band needs, which may overlap. A courier counts for `load`.
internal fn Tally.sort(
  edit self,
  layout: Layout,
  bands: [Rows],
  orders: [OrderCount],
  couriers: [Cell],
  load: u32,
) fails Problem {
  @draw_zones(layout, bands)
  count = min(1 + (orders.size + couriers.size) / batch_size, most_batches)
  @batches.truncate(count)
  @batches.grow_to(count, Batch {})
  zone_count = @zones.size
  row_starts = @row_starts[..]
  @batches.parallel_each((number, edit batch) => {
    batch.reset(zone_count)
    batch.is_sound = sort_orders(
      layout.columns,
      row_starts,
      share(orders, number, count),
      edit batch.parcels,
    )
      and sort_couriers(
        layout.columns,
        row_starts,
        share(couriers, number, count),
        edit batch.parcels,
      )
  })

  // No cell can be overfull unless its zone has that much in all.
  if not @batches.all(batch => batch.is_sound) or @has_crowded_zone(load) {
    check_input(layout, orders, couriers, load)
  }
}

// Adds the orders in one of the bands' rows to a layer.
internal fn Tally.add_demand(self, rows: Rows, edit layer: Layer) {
  for zone, row in @zones {
    if not rows.has(row) { continue }
    for batch in @batches {
      layer.add_each(row, batch.parcels[zone].orders, order => {
        (u16.wrap(order), (order >> 16) * u32(units_per_order))
      })
    }
  }
}

internal fn Tally.add_supply(self, rows: Rows, load: u32, edit layer: Layer) {
  for zone, row in @zones {
    if not rows.has(row) { continue }
    for batch in @batches {
      layer.add_each(row, batch.parcels[zone].couriers, offset => (offset, load))
    }
  }
}

fn Tally.draw_zones(edit self, layout: Layout, bands: [Rows]) {
  edges = bands.flat_map(rows => [rows.start, rows.end]).sorted()
  stride = layout.stride()
  @zones.clear()
  @row_starts.clear()
  for edge in 1..edges.size {
    for first in edges[edge - 1]..edges[edge] by zone_size / stride {
      for offset in 0..min(edges[edge] - first, zone_size / stride) * stride by stride {
        @row_starts.push(RowStart { zone: u16(@zones.size), offset: u16(offset) })
      }

      @zones.push(first)
    }
  }
}

fn Tally.has_crowded_zone(self, load: u32) -> Bool {
  for zone in 0..@zones.size {
    orders = @batches.sum(batch => batch.parcels[zone].order_total)
    couriers = @batches.sum(batch => batch.parcels[zone].couriers.size)
    if orders > most_orders or i128(couriers) * load > u32.max_value() { return true }
  }

  false
}

inline fn share<T>(items: [T], number: Int, count: Int) -> [T] {
  items[items.size * number / count..items.size * (number + 1) / count]
}

fn Batch.reset(edit self, zone_count: Size) {
  @parcels.truncate(zone_count)
  @parcels.grow_to(zone_count, Parcel {})
  for edit parcel in @parcels {
    parcel.orders.clear()
    parcel.couriers.clear()
  }
}

// Returns whether the orders are sound.
fn sort_orders(
  columns: Side,
  row_starts: [RowStart],
  orders: [OrderCount],
  edit parcels: [Parcel],
) -> Bool {
  hint.no_inline()
  for index, order in orders {
    orders.prefetch(index + 100)
    start = row_starts.get(order.cell.row) else return false
    if not (0 <= order.cell.column < columns) { return false }
    offset = u32(start.offset + order.cell.column)
    edit sorted = parcels[start.zone].orders
    var count = order.count
    while count > 0xffff {
      hint.cold_path()
      if count > most_orders { return false }
      sorted.push(0xffff << 16 | offset)
      count -= 0xffff
    }

    sorted.push(u32(count) << 16 | offset)
  }

  for edit parcel in parcels { parcel.order_total = total_count(parcel.orders) }
  true
}

simd fn total_count(orders: [u32]) -> Int { orders.sum(order => Int(order >> 16)) }

// Returns whether the couriers are all on the grid.
fn sort_couriers(
  columns: Side,
  row_starts: [RowStart],
  couriers: [Cell],
  edit parcels: [Parcel],
) -> Bool {
  hint.no_inline()
  for index, cell in couriers {
    couriers.prefetch(index + 150)
    start = row_starts.get(cell.row) else return false
    if not (0 <= cell.column < columns) { return false }
    parcels[start.zone].couriers.push(u16(start.offset + cell.column))
  }

  true
}

// Fails for the first order or courier that's off the grid, or that overfills its cell.
fn check_input(layout: Layout, orders: [OrderCount], couriers: [Cell], load: u32) fails Problem {
  var totals = List.filled(layout.slot_count(), u32(0))
  for order in orders {
    units = order.count.checked_mul(units_per_order) else fail :overfull(order.cell)
    add_units(edit totals, layout, order.cell, units)
  }

  totals.fill(0)
  for cell in couriers { add_units(edit totals, layout, cell, load) }
}

inline fn add_units(edit totals: [u32], layout: Layout, cell: Cell, units: Int) fails Problem {
  slot = layout.slot(cell) else fail :off_grid(cell)
  if units > u32.max_value() - totals[slot] { fail :overfull(cell) }
  totals[slot] += u32(units)
}
