// Checks the orders and couriers, and counts them in each cell.
//
// The couriers and up to three shares of the orders are counted at the same time, each on a sheet
// of its own. A sheet has only a byte for each cell, so that it stays in its core's cache.

import ./hex { Cell, Layout, Rows }
import ./layer { Layer }
import ./problem { Problem }
import ./settings { Orders }
import ./spreading { Amount }

// A cell may be listed more than once, and its counts are then added up.
pub data OrderCount { cell: Cell, count: Size }

internal const units_per_order = Orders(1).units
const most_orders = Int(u32.max_value()) / units_per_order

// Fewer items than this aren't worth waking another core for.
const least_share = 8192

// A multiple of 256 that didn't fit in a slot's byte.
data Carry { slot: u32, count: u32 }

// A sheet is sound if its cells were on the grid, and no count was too large by itself.
data Sheet { counts: List<u8> = [], carries: List<Carry> = [], is_sound: Bool = true }

// The first sheet has the couriers, and the others have the orders.
internal type Tally { sheets: List<Sheet> = [] }

internal fn Tally.new() -> Tally { Tally {} }

// A courier counts for `load`.
internal fn Tally.count(
  edit self,
  layout: Layout,
  orders: [OrderCount],
  couriers: [Cell],
  load: u32,
) fails Problem {
  shares = (orders.size / max(least_share, layout.slot_count() / 16)).clamp(1, 3)
  @sheets.truncate(1 + shares)
  @sheets.grow_to(1 + shares, Sheet {})
  if orders.size + couriers.size < least_share {
    for number, edit sheet in @sheets { sheet.fill_in(number, shares, layout, orders, couriers) }
  } else {
    @sheets.parallel_each((number, edit sheet) => {
      sheet.fill_in(number, shares, layout, orders, couriers)
    })
  }

  if not @sheets.all(sheet => sheet.is_sound)
      or @sheets[1..].sum(sheet => sheet.most_in_a_cell()) > most_orders
      or i128(@sheets[0].most_in_a_cell()) * load > u32.max_value() {
    check_input(layout, orders, couriers, load)
  }
}

internal fn Tally.write_demand(self, layout: Layout, rows: Rows, edit layer: Layer) {
  write_layer(@sheets[1..], layout, rows, u32(units_per_order), edit layer)
}

internal fn Tally.write_supply(self, layout: Layout, rows: Rows, load: u32, edit layer: Layer) {
  write_layer(@sheets[..1], layout, rows, load, edit layer)
}

fn write_layer(sheets: [Sheet], layout: Layout, rows: Rows, units: u32, edit layer: Layer) {
  start = rows.start * layout.stride()
  end = rows.end * layout.stride()
  layer.reset(layout, rows, sheets.map(sheet => sheet.counts[start..end]), units)
  for sheet in sheets {
    for carry in sheet.carries {
      if start <= carry.slot < end { layer.add(carry.slot, carry.count * units) }
    }
  }
}

// No cell's count is more than this.
fn Sheet.most_in_a_cell(self) -> Int { 255 + @carries.sum(carry => Int(carry.count)) }

fn Sheet.fill_in(
  edit self,
  number: Int,
  shares: Int,
  layout: Layout,
  orders: [OrderCount],
  couriers: [Cell],
) {
  @counts.clear()
  @counts.reserve_exact(layout.slot_count())
  @counts.grow_to(layout.slot_count(), 0)
  @carries.clear()
  @is_sound = if number == 0 {
    count_items(layout, couriers, cell => cell, _ => 1, edit @counts, edit @carries)
  } else {
    share = orders[orders.size * (number - 1) / shares..orders.size * number / shares]
    count_items(
      layout,
      share,
      order => order.cell,
      order => order.count,
      edit @counts,
      edit @carries,
    )
  }
}

// Returns whether the items are sound.
inline fn count_items<T: Plain>(
  layout: Layout,
  items: [T],
  cell_of: fn(T) -> Cell,
  count_of: fn(T) -> Size,
  edit counts: [u8],
  edit carries: List<Carry>,
) -> Bool {
  var done: Size = 0
  while done < items.size {
    done += count_run(layout, items[done..], cell_of, count_of, edit counts)
    item = items.get(done) else break
    slot = layout.slot(cell_of(item)) else return false
    if count_of(item) > most_orders { return false }
    sum = counts[slot] + count_of(item)
    counts[slot] = u8(sum % 256)
    if sum > 255 {
      carries.push(Carry { slot: u32(slot), count: u32(sum - sum % 256) })
    }

    done += 1
  }

  true
}

// Counts the items up to one that's off the grid, needs a carry or is among the last few, and
// returns how many that was. Leaving those out keeps the loop short.
fn count_run<T: Plain>(
  layout: Layout,
  items: [T],
  cell_of: fn(T) -> Cell,
  count_of: fn(T) -> Size,
  edit counts: [u8],
) -> Size {
  require counts.size == layout.slot_count()

  stride = layout.stride()
  var start: Size = 0
  while start + 8 <= items.size {
    for ahead in [96, 99, 101] { items.prefetch(start + ahead) }
    for index in 0..8 {
      cell = cell_of(items[start + index])
      if u64.wrap(cell.column) >= u64(layout.columns) { return start + index }
      if u64.wrap(cell.row) >= u64(layout.rows) { return start + index }
      slot = cell.row * stride + cell.column
      sum = counts[slot] + count_of(items[start + index])
      if sum > 255 { return start + index }
      counts[slot] = u8(sum)
    }

    start += 8
  }

  start
}

// Fails for the first order or courier that's off the grid, or that overfills its cell.
fn check_input(layout: Layout, orders: [OrderCount], couriers: [Cell], load: u32) fails Problem {
  var totals = List.filled(layout.slot_count(), u32(0))
  for order in orders {
    units = order.count.checked_mul(units_per_order) else fail :overfull(order.cell)
    add_units(edit totals, layout, order.cell, units)
  }

  totals.fill(0)
  for cell in couriers { add_units(edit totals, layout, cell, load) }
}

inline fn add_units(edit totals: [u32], layout: Layout, cell: Cell, units: Int) fails Problem {
  slot = layout.slot(cell) else fail :off_grid(cell)
  if units > u32.max_value() - totals[slot] { fail :overfull(cell) }
  totals[slot] += u32(units)
}

// The orders, and the orders that the couriers could take, as amounts to smooth.
internal spec fn demand_of(orders: [OrderCount]) -> List<Amount> {
  orders.map(order => Amount { cell: order.cell, units: order.count * units_per_order })
}

internal spec fn supply_of(couriers: [Cell], load: Int) -> List<Amount> {
  couriers.map(cell => Amount { cell, units: load })
}
