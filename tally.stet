// Checks the orders and couriers, and counts them in each cell.
//
// The couriers and up to three shares of the orders are counted at the same time, each on a sheet
// of its own. A sheet has only a byte for each cell, so that it stays in its core's cache.

part proofs/tally

import ./hex { Cell, Layout, Rows, index_is_inside, index_is_unique }
import ./layer { Layer, count_at }
import ./problem { Problem }
import ./settings { Orders }
import ./spreading { Amount, placed }

// A cell may be listed more than once, and its counts are then added up.
pub data OrderCount { cell: Cell, count: Size }

internal const units_per_order = Orders(1).units
const most_orders = Int(u32.max_value()) / units_per_order

// Fewer items than this aren't worth waking another core for.
const least_share = 8192

// A multiple of 256 that didn't fit in a slot's byte.
data Carry { slot: u32, count: u32 }

// A sheet is sound if its cells were on the grid, and no count was too large by itself.
data Sheet { counts: List<u8> = [], carries: List<Carry> = [], is_sound: Bool = true }

// The first sheet has the couriers, and the others have the orders.
internal type Tally { sheets: List<Sheet> = [] }

internal fn Tally.new() -> Tally { Tally {} }

// A courier counts for `load`.
internal fn Tally.count(
  edit self,
  layout: Layout,
  orders: [OrderCount],
  couriers: [Cell],
  load: u32,
) fails Problem {
  claim if fails problem { is_fault_of(problem, layout, orders, couriers, load) }
  claim if succeeds {
    @has_orders(layout, orders) and @has_couriers(layout, couriers)
  }

  shares = (orders.size / max(least_share, layout.slot_count() / 16)).clamp(1, 3)
  @sheets.truncate(1 + shares)
  @sheets.grow_to(1 + shares, Sheet {})
  if orders.size + couriers.size < least_share {
    for number, edit sheet in @sheets { sheet.fill_in(number, shares, layout, orders, couriers) }
  } else {
    @sheets.parallel_each((number, edit sheet) => {
      sheet.fill_in(number, shares, layout, orders, couriers)
    })
  }

  proof shares_add_up(layout, @sheets, orders, couriers, shares)
  proof unfold @sheets[0].has_couriers(layout, couriers)

  // This is only a cheap suspicion. It misses no fault, but `most_in_a_cell` is a loose bound, so
  // good input can raise it too. `check_input` is slower, and settles it.
  may_have_fault = not @sheets.all(sheet => sheet.is_sound)
    or @sheets[1..].sum(sheet => sheet.most_in_a_cell()) > most_orders
    or i128(@sheets[0].most_in_a_cell()) * load > u32.max_value()
  if may_have_fault { check_input(layout, orders, couriers, load) }
}

internal fn Tally.write_demand(
  self,
  layout: Layout,
  rows: Rows,
  edit layer: Layer,
  orders: ProofOnly<List<OrderCount>>,
) {
  proved require 0 <= rows.start <= rows.end <= layout.rows, @has_orders(layout, orders)
  claim layer.begins_with(layout, rows, demand_of(orders))

  write_layer(@sheets[1..], layout, rows, u32(units_per_order), edit layer)
  prove every row in rows.start..rows.end {
    every column in 0..layout.columns {
      layer.value(column, row) == placed(demand_of(orders), column, row)
    }
  } by {
    orders_are_placed(layout, orders, column, row)
  }
}

internal fn Tally.write_supply(
  self,
  layout: Layout,
  rows: Rows,
  load: u32,
  edit layer: Layer,
  couriers: ProofOnly<List<Cell>>,
) {
  proved require 0 <= rows.start <= rows.end <= layout.rows, @has_couriers(layout, couriers)
  claim layer.begins_with(layout, rows, supply_of(couriers, load))

  write_layer(@sheets[..1], layout, rows, load, edit layer)
  prove every row in rows.start..rows.end {
    every column in 0..layout.columns {
      layer.value(column, row) == placed(supply_of(couriers, load), column, row)
    }
  } by {
    couriers_are_placed(layout, couriers, load, column, row)
  }
}

fn write_layer(sheets: [Sheet], layout: Layout, rows: Rows, units: u32, edit layer: Layer) {
  proved require 0 <= rows.start <= rows.end <= layout.rows
  claim layer.is_made_for(layout, rows)
  claim every row in rows.start..rows.end {
    every column in 0..layout.columns {
      layer.value(column, row)
        == sheets.sum(sheet => sheet.count(row * layout.stride() + column)) * units
    }
  }

  start = rows.start * layout.stride()
  end = rows.end * layout.stride()
  parts = sheets.map(sheet => sheet.counts[start..end])
  layer.reset(layout, rows, parts, units)
  spec first = layer.top * layer.stride
  prove every slot in start..end {
    count_at(parts, slot - start) == sheets.sum(sheet => sheet.counts.get(slot) else 0)
  }

  spec bytes = layer
  for number, sheet in sheets {
    invariant every slot in start..end {
      layer.at(slot - first)
        == bytes.at(slot - first)
          + sheets[..number].sum(done => carried(done.carries, slot)) * units
    }

    spec earlier = layer
    for index, carry in sheet.carries {
      invariant every slot in start..end {
        layer.at(slot - first)
          == earlier.at(slot - first) + carried(sheet.carries[..index], slot) * units
      }

      if start <= carry.slot < end { layer.add(carry.slot, carry.count * units) }
    }
  }

  prove every slot in start..end {
    layer.at(slot - first) == sheets.sum(sheet => sheet.count(slot)) * units
  } by {
    bytes_and_carries(sheets, slot, units)
  }

  prove every row in rows.start..rows.end {
    every column in 0..layout.columns { start <= row * layout.stride() + column < end }
  }
}

// No cell's count is more than this.
fn Sheet.most_in_a_cell(self) -> Int { 255 + @carries.sum(carry => Int(carry.count)) }

fn Sheet.fill_in(
  edit self,
  number: Int,
  shares: Int,
  layout: Layout,
  orders: [OrderCount],
  couriers: [Cell],
) {
  proved require 0 <= number <= shares, 1 <= shares <= 3
  claim @is_filled_in(number, shares, layout, orders, couriers)

  @counts.clear()
  @counts.reserve_exact(layout.slot_count())
  @counts.grow_to(layout.slot_count(), 0)
  @carries.clear()
  @is_sound = if number == 0 {
    count_items(layout, couriers, cell => cell, _ => 1, edit @counts, edit @carries)
  } else {
    share = orders[orders.size * (number - 1) / shares..orders.size * number / shares]
    count_items(
      layout,
      share,
      order => order.cell,
      order => order.count,
      edit @counts,
      edit @carries,
    )
  }
}

// Returns whether the items are sound.
inline fn count_items<T: Plain>(
  layout: Layout,
  items: [T],
  cell_of: fn(T) -> Cell,
  count_of: fn(T) -> Size,
  edit counts: [u8],
  edit carries: List<Carry>,
) -> Bool {
  proved require carries.is_empty(),
    counts.size == layout.slot_count(),
    every count in counts { count == 0 }
  claim result
    == every item in items { layout.has(cell_of(item)) and count_of(item) <= most_orders }
  claim if result {
    every slot in 0..counts.size {
      counts[slot] + carried(carries, slot) == tallied(layout, items, cell_of, count_of, slot)
    }
  }

  var done: Size = 0
  while done < items.size {
    invariant every slot in 0..counts.size {
      counts[slot] + carried(carries, slot)
        == tallied(layout, items[..done], cell_of, count_of, slot)
    }

    done += count_run(layout, items[done..], cell_of, count_of, edit counts)

    item = items.get(done) else break
    slot = layout.slot(cell_of(item)) else return false
    if count_of(item) > most_orders { return false }
    sum = counts[slot] + count_of(item)
    counts[slot] = u8(sum % 256)
    if sum > 255 {
      carries.push(Carry { slot: u32(slot), count: u32(sum - sum % 256) })
    }

    done += 1
  }

  true
}

// Counts the items up to one that's off the grid, needs a carry or is among the last few, and
// returns how many that was. Leaving those out keeps the loop short.
fn count_run<T: Plain>(
  layout: Layout,
  items: [T],
  cell_of: fn(T) -> Cell,
  count_of: fn(T) -> Size,
  edit counts: [u8],
) -> Size {
  require counts.size == layout.slot_count()
  claim result <= items.size
    and is_counted(layout, items[..result], cell_of, count_of, old counts, counts)

  stride = layout.stride()
  var start: Size = 0
  while start + 8 <= items.size {
    // The counts have gained just the items so far.
    invariant start <= items.size
      and is_counted(layout, items[..start], cell_of, count_of, old counts, counts)

    // This fetches the items for twelve turns from now, so that the loop doesn't wait for memory.
    // Eight orders fill three cache lines, so it asks for three that are about a line apart.
    for ahead in [96, 99, 101] { items.prefetch(start + ahead) }
    for index in 0..8 {
      cell = cell_of(items[start + index])
      if u64.wrap(cell.column) >= u64(layout.columns) { return start + index }
      if u64.wrap(cell.row) >= u64(layout.rows) { return start + index }
      slot = cell.row * stride + cell.column
      sum = counts[slot] + count_of(items[start + index])
      if sum > 255 { return start + index }
      counts[slot] = u8(sum)
    }

    start += 8
  }

  start
}

// Fails for the first order or courier that's off the grid, or that overfills its cell.
fn check_input(layout: Layout, orders: [OrderCount], couriers: [Cell], load: u32) fails Problem {
  claim if succeeds {
    are_sound(layout, orders) and every cell in couriers { layout.has(cell) }
  }

  claim if fails problem { is_fault_of(problem, layout, orders, couriers, load) }

  var totals = List.filled(layout.slot_count(), u32(0))
  for done, order in orders {
    invariant every cell: Cell {
      if layout.has(cell) {
        totals[layout.slot_at(cell)] == orders_at(orders[..done], cell) * units_per_order
      }
    }

    prove orders_at(orders[..done], order.cell) + order.count <= orders_at(orders, order.cell)
    units = order.count.checked_mul(units_per_order) else fail :overfull(order.cell)
    add_units(edit totals, layout, order.cell, units)
  }

  totals.fill(0)
  for done, cell in couriers {
    invariant totals.size == layout.slot_count() and every other: Cell {
      if layout.has(other) {
        totals[layout.slot_at(other)] == couriers[..done].count(at => at == other) * load
      }
    }

    prove couriers[..done].count(at => at == cell) + 1 <= couriers.count(at => at == cell)
    add_units(edit totals, layout, cell, load)
  }
}

inline fn add_units(edit totals: [u32], layout: Layout, cell: Cell, units: Int) fails Problem {
  proved require totals.size == layout.slot_count()
  claim if fails problem {
    if layout.has(cell) {
      problem == :overfull(cell) and old totals[layout.slot_at(cell)] + units > u32.max_value()
    } else {
      problem == :off_grid(cell)
    }
  }

  claim if succeeds {
    layout.has(cell) and units <= u32.max_value() and every other: Cell {
      if layout.has(other) {
        totals[layout.slot_at(other)]
          == (old totals)[layout.slot_at(other)] + if other == cell { units } else { 0 }
      }
    }
  }

  slot = layout.slot(cell) else fail :off_grid(cell)
  if units > u32.max_value() - totals[slot] { fail :overfull(cell) }
  totals[slot] += u32(units)
}

// The input really has this problem.
internal spec fn is_fault_of(
  problem: Problem,
  layout: Layout,
  orders: [OrderCount],
  couriers: [Cell],
  load: Int,
) -> Bool {
  match problem {
    :off_grid(cell) =>
      not layout.has(cell) and (orders.any(order => order.cell == cell) or couriers.has(cell))
    :overfull(cell) =>
      orders_at(orders, cell) > 429_496 or couriers.count(at => at == cell) * load > u32.max_value()
    :too_many_existing_spots => false
  }
}

spec fn orders_at(orders: [OrderCount], cell: Cell) -> Int {
  claim result >= 0

  orders.sum(order => if order.cell == cell { order.count } else { 0 })
}

// The orders, and the orders that the couriers could take, as amounts to smooth.
internal spec fn demand_of(orders: [OrderCount]) -> List<Amount> {
  orders.map(order => Amount { cell: order.cell, units: order.count * units_per_order })
}

internal spec fn supply_of(couriers: [Cell], load: Int) -> List<Amount> {
  couriers.map(cell => Amount { cell, units: load })
}

// The orders are all on the grid, and the sheets have each cell's count of them.
internal spec fn Tally.has_orders(self, layout: Layout, orders: [OrderCount]) -> Bool {
  @sheets.size >= 1
    and (every order in orders { layout.has(order.cell) })
    and every slot in 0..layout.slot_count() {
      @sheets[1..].sum(sheet => sheet.count(slot)) == orders_in(layout, orders, slot)
    }
}

internal spec fn Tally.has_couriers(self, layout: Layout, couriers: [Cell]) -> Bool {
  @sheets.size >= 1
    and (every cell in couriers { layout.has(cell) })
    and every slot in 0..layout.slot_count() {
      @sheets[0].count(slot) == couriers_in(layout, couriers, slot)
    }
}
