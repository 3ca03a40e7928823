// Why the bands make one heatmap, with no seams, and why it has the right totals.

part of heatmap

spec fn Band.is_number(self, number: Int, band_height: Int, city: City) -> Bool {
  @rows.start == number * band_height
    and @rows.end == min((number + 1) * band_height, city.layout.rows)
}

spec fn Band.is_smoothed(
  self,
  city: City,
  orders: [OrderCount],
  couriers: [Cell],
  settings: Settings,
) -> Bool {
  opaque
  (start, end) = (max(@rows.start - 1, 0), min(@rows.end + 1, city.layout.rows))
  load = settings.orders_per_courier.units
  @is_shaped_for(city)
    and @demand.holds(city, demand_of(orders), settings.passes, start, end)
    and @supply.holds(city, supply_of(couriers, load), settings.passes, start, end)
}

proof fn bands_show(
  heatmap: Heatmap,
  city: City,
  orders: [OrderCount],
  couriers: [Cell],
  settings: Settings,
) {
  spec bands = heatmap.bands

  require heatmap.layout == city.layout,
    bands.size == city.layout.rows.ceil_div(heatmap.band_height)
  require every number, band in bands {
    band.is_number(number, heatmap.band_height, city)
      and band.is_smoothed(city, orders, couriers, settings)
  }

  claim heatmap.fits(city) and heatmap.shows(city, orders, couriers, settings)

  prove every row in 0..city.layout.rows {
    bands.get(row / heatmap.band_height) is some(band) and band.rows.has(row)
  }

  prove heatmap.shows(city, orders, couriers, settings)
}

proof fn nothing_leaks(
  heatmap: Heatmap,
  city: City,
  orders: [OrderCount],
  couriers: [Cell],
  settings: Settings,
) {
  require heatmap.layout == city.layout, heatmap.shows(city, orders, couriers, settings)
  claim heatmap.has_no_leak(city, orders, couriers, settings)

  (passes, load) = (settings.passes, settings.orders_per_courier.units)
  prove every cell: Cell {
    if city.has(cell) and every order in orders { not city.is_within(order.cell, passes, cell) } {
      heatmap.demand_at(cell.column, cell.row) == 0
    }
  } by {
    smoothing_follows_rides(city, demand_of(orders), passes, cell)
  }

  // The couriers follow the same rides.
  prove every cell: Cell {
    if city.has(cell) and every courier in couriers { not city.is_within(courier, passes, cell) } {
      heatmap.supply_at(cell.column, cell.row) == 0
    }
  } by {
    smoothing_follows_rides(city, supply_of(couriers, load), passes, cell)
  }
}

proof fn totals_are_kept(
  heatmap: Heatmap,
  city: City,
  orders: [OrderCount],
  couriers: [Cell],
  settings: Settings,
) {
  spec counted = as_counted(city, orders, settings)

  require heatmap.shows(city, counted, couriers, settings)
  require every order in counted { city.has(order.cell) }, every cell in couriers { city.has(cell) }

  claim heatmap.keeps_totals(city, orders, couriers, settings)

  region_keeps_totals(heatmap, city, _ => true, orders, couriers, settings)
  prove every region: Set<Cell> {
    if is_enclosed(city, cell => region.has(cell)) {
      heatmap.has_totals_in(city, cell => region.has(cell), orders, couriers, settings)
    }
  } by {
    region_keeps_totals(heatmap, city, cell => region.has(cell), orders, couriers, settings)
  }
}

proof fn region_keeps_totals(
  heatmap: Heatmap,
  city: City,
  is_inside: fn(Cell) -> Bool,
  orders: [OrderCount],
  couriers: [Cell],
  settings: Settings,
) {
  spec counted = as_counted(city, orders, settings)

  require heatmap.shows(city, counted, couriers, settings), is_enclosed(city, is_inside)
  require every order in counted { city.has(order.cell) }, every cell in couriers { city.has(cell) }

  claim heatmap.has_totals_in(city, is_inside, orders, couriers, settings)

  (passes, load) = (settings.passes, settings.orders_per_courier.units)
  (demand, supply) = (demand_of(counted), supply_of(couriers, load))
  smoothing_keeps_total(
    city,
    demand,
    passes,
    is_inside,
    (column, row) => heatmap.demand_at(column, row),
  )
  smoothing_keeps_total(
    city,
    supply,
    passes,
    is_inside,
    (column, row) => heatmap.supply_at(column, row),
  )
  demand_adds_up(counted, is_inside)
  orders_stay_inside(city, orders, settings, is_inside)
  supply_adds_up(couriers, load, is_inside)
}

proof fn orders_stay_inside(
  city: City,
  orders: [OrderCount],
  settings: Settings,
  is_inside: fn(Cell) -> Bool,
) {
  require is_enclosed(city, is_inside)
  decreases orders.size
  claim as_counted(city, orders, settings)
      .sum(order => if is_inside(order.cell) { order.count } else { 0 })
    == orders.sum(order => if is_inside(order.cell) { order.count } else { 0 })

  if orders.last() is some(last) {
    orders_stay_inside(city, orders[..orders.size - 1], settings, is_inside)
    stays_inside(city, is_inside, last.cell)
  }
}

proof fn demand_adds_up(orders: [OrderCount], is_inside: fn(Cell) -> Bool) {
  claim units_in(demand_of(orders), is_inside)
    == orders.sum(order => if is_inside(order.cell) { order.count } else { 0 }) * units_per_order
}

proof fn supply_adds_up(couriers: [Cell], load: Int, is_inside: fn(Cell) -> Bool) {
  claim units_in(supply_of(couriers, load), is_inside) == couriers.count(is_inside) * load
}

internal proof fn same_shares(
  heatmap: Heatmap,
  city: City,
  cell: Cell,
  reach: Int,
  a: [Cell],
  b: [Cell],
) {
  require every other: Cell {
    is_in_share(city, cell, reach, a, other) == is_in_share(city, cell, reach, b, other)
  }

  claim heatmap.shortfall_around(city, cell, reach, a)
    == heatmap.shortfall_around(city, cell, reach, b)
}
