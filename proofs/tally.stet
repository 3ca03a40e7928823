// Why the sheets' bytes and carries add up to the orders and couriers in each cell.

part of tally

// The sum of the counts of the items that are in a slot.
spec fn tallied<T: Plain>(
  layout: Layout,
  items: [T],
  cell_of: fn(T) -> Cell,
  count_of: fn(T) -> Size,
  slot: Int,
) -> Int {
  items.sum(item => if layout.slot_at(cell_of(item)) == slot { count_of(item) } else { 0 })
}

// Some items have been added to the counts, and none of them was off the grid or needed a carry.
spec fn is_counted<T: Plain>(
  layout: Layout,
  items: [T],
  cell_of: fn(T) -> Cell,
  count_of: fn(T) -> Size,
  before: [u8],
  counts: [u8],
) -> Bool {
  before.size == counts.size
    and (every item in items { layout.has(cell_of(item)) and count_of(item) <= 255 })
    and every slot in 0..counts.size {
      counts[slot] == before[slot] + tallied(layout, items, cell_of, count_of, slot)
    }
}

spec fn orders_in(layout: Layout, orders: [OrderCount], slot: Int) -> Int {
  orders.sum(order => if layout.slot_at(order.cell) == slot { order.count } else { 0 })
}

spec fn couriers_in(layout: Layout, couriers: [Cell], slot: Int) -> Int {
  couriers.sum(cell => if layout.slot_at(cell) == slot { 1 } else { 0 })
}

spec fn carried(carries: [Carry], slot: Int) -> Int {
  carries.sum(carry => if carry.slot == slot { carry.count } else { 0 })
}

spec fn Sheet.count(self, slot: Int) -> Int { (@counts.get(slot) else 0) + carried(@carries, slot) }

proof fn bytes_and_carries(sheets: [Sheet], slot: Int, units: Int) {
  spec bytes = sheets.sum(sheet => sheet.counts.get(slot) else 0)
  spec carries = sheets.sum(sheet => carried(sheet.carries, slot))
  claim sheets.sum(sheet => sheet.count(slot)) * units == bytes * units + carries * units
}

// Where a share of the orders begins.
spec fn share_start(size: Int, shares: Int, number: Int) -> Int {
  require size >= 0, 0 <= number <= shares, 1 <= shares <= 3
  claim 0 <= result <= size

  size * number / shares
}

spec fn Sheet.is_filled_in(
  self,
  number: Int,
  shares: Int,
  layout: Layout,
  orders: [OrderCount],
  couriers: [Cell],
) -> Bool {
  if not (0 <= number <= shares and 1 <= shares <= 3) { return false }
  if number == 0 { return @has_couriers(layout, couriers) }
  @has_orders(
    layout,
    orders[share_start(orders.size, shares, number - 1)..share_start(orders.size, shares, number)],
  )
}

spec fn Sheet.has_couriers(self, layout: Layout, couriers: [Cell]) -> Bool {
  opaque
  @is_sound == (every cell in couriers { layout.has(cell) })
    and (not @is_sound or every slot in 0..layout.slot_count() {
      @count(slot) == couriers_in(layout, couriers, slot)
    })
}

spec fn Sheet.has_orders(self, layout: Layout, orders: [OrderCount]) -> Bool {
  opaque
  @is_sound == are_sound(layout, orders)
    and (not @is_sound
      or every slot in 0..layout.slot_count() { @count(slot) == orders_in(layout, orders, slot) })
}

spec fn are_sound(layout: Layout, orders: [OrderCount]) -> Bool {
  every order in orders { layout.has(order.cell) and order.count <= most_orders }
}

// The shares of the orders have no gap between them, and don't overlap.
proof fn shares_add_up(
  layout: Layout,
  sheets: [Sheet],
  orders: [OrderCount],
  couriers: [Cell],
  done: Int,
) {
  spec shares = sheets.size - 1

  require 0 <= done <= shares, 1 <= shares <= 3
  require every number, sheet in sheets {
    sheet.is_filled_in(number, shares, layout, orders, couriers)
  }

  decreases done

  spec counted = orders[..share_start(orders.size, shares, done)]
  claim (every sheet in sheets[1..done + 1] { sheet.is_sound }) == are_sound(layout, counted)
  claim if are_sound(layout, counted) {
    every slot in 0..layout.slot_count() {
      sheets[1..done + 1].sum(sheet => sheet.count(slot)) == orders_in(layout, counted, slot)
    }
  }

  if done > 0 { shares_add_up(layout, sheets, orders, couriers, done - 1) }
}

// A cell on the grid has a slot of its own, so counting by slots is counting by cells.
proof fn orders_are_placed(layout: Layout, orders: [OrderCount], column: Int, row: Int) {
  require 0 <= column < layout.columns, every order in orders { layout.has(order.cell) }
  decreases orders.size
  claim orders_in(layout, orders, row * layout.stride() + column) * units_per_order
    == placed(demand_of(orders), column, row)

  if orders.last() is some(last) {
    orders_are_placed(layout, orders[..orders.size - 1], column, row)
  }
}

proof fn couriers_are_placed(layout: Layout, couriers: [Cell], load: Int, column: Int, row: Int) {
  require 0 <= column < layout.columns, every cell in couriers { layout.has(cell) }
  decreases couriers.size
  claim couriers_in(layout, couriers, row * layout.stride() + column) * load
    == placed(supply_of(couriers, load), column, row)

  if couriers.last() is some(last) {
    couriers_are_placed(layout, couriers[..couriers.size - 1], load, column, row)
    index_is_unique(layout.stride(), column, row, last.column, last.row)
  }
}
