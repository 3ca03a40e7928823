// A slow, plain version of the package, written from SPEC.md and README.md, for tests to compare it
// with. It shares the package's data types, but none of its geometry, layout or arithmetic.

import ./dispatch { Dispatch, IdleCourier, Placing }
import ./helpers { at }
import ./hex { Cell, Direction }
import ./settings { Orders, Settings }
import ./spots { Couriers, Spot }
import ./tally { OrderCount }

pub data PlainCity {
  columns: Int,
  rows: Int,
  closed: Set<(Cell, Cell)> = Set(),
  forbidden: Set<Cell> = Set(),
}

// Goes by the cells' centers, in half cells from the west.
pub fn beside(cell: Cell, direction: Direction) -> Cell {
  (across, down) = [(2, 0), (1, 1), (-1, 1), (-2, 0), (-1, -1), (1, -1)][Int(direction)]
  center = 2 * cell.column + cell.row.floor_mod(2) + across
  at(center.floor_div(2), cell.row + down)
}

// Lists the cells in reading order.
pub fn PlainCity.cells(self) -> List<Cell> {
  List.filled_by(@columns * @rows, i => at(i % @columns, i / @columns))
}

pub fn PlainCity.has(self, cell: Cell) -> Bool {
  0 <= cell.column < @columns and 0 <= cell.row < @rows
}

pub fn PlainCity.can_wait(self, cell: Cell) -> Bool { @has(cell) and not @forbidden.has(cell) }

pub fn PlainCity.open_neighbors(self, cell: Cell) -> List<Cell> {
  Direction.all
    .map(direction => beside(cell, direction))
    .filter(other => @has(other) and not @closed.has((cell, other)))
}

// One pass, in which each cell hands an eighth of what it began with to each open neighbor.
pub fn PlainCity.smoothed(self, values: Map<Cell, Int>) -> Map<Cell, Int> {
  var next = copy values
  for cell, value in values {
    for other in @open_neighbors(cell) {
      next[cell] -= value / 8
      next[other] += value / 8
    }
  }

  next
}

// What's happening in a city at one time.
pub data Scene { orders: List<OrderCount> = [], couriers: List<Cell> = [] }

// The nearest cell that allows waiting, or the cell itself if no ride leads to one.
pub fn PlainCity.edge_of(self, cell: Cell) -> Cell {
  if not @forbidden.has(cell) { return cell }
  rides = @rides_from(cell)
  allowed = rides.keys().filter(other => @can_wait(other))
  allowed.min_by(other => (rides[other], other.row, other.column)) else cell
}

// The orders, in the cells where they're counted.
pub fn PlainCity.counted(self, orders: [OrderCount], settings: Settings) -> List<OrderCount> {
  if not settings.count_at_edge { return orders }
  orders.map(order => OrderCount { ..order, cell: @edge_of(order.cell) })
}

// The values are in ten-thousandths of an order.
pub data PlainHeatmap { demand: Map<Cell, Int>, supply: Map<Cell, Int> }

pub fn PlainCity.heatmap(self, scene: Scene, settings: Settings) -> PlainHeatmap {
  var demand = Map.of(@cells(), cell => (cell, 0)), supply = Map.of(@cells(), cell => (cell, 0))
  for order in @counted(scene.orders, settings) { demand[order.cell] += order.count * 10_000 }
  for cell in scene.couriers { supply[cell] += settings.orders_per_courier.units }
  for _ in 0..settings.passes { (demand, supply) = (@smoothed(demand), @smoothed(supply)) }
  PlainHeatmap { demand, supply }
}

pub fn PlainHeatmap.unmet(self, cell: Cell) -> Int { max(@demand[cell] - @supply[cell], 0) }

pub fn PlainCity.peaks(self, heatmap: PlainHeatmap, settings: Settings) -> List<Cell> {
  @cells().filter(cell => {
    rivals = @open_neighbors(cell).filter(other => @can_wait(other))
    @can_wait(cell)
      and heatmap.unmet(cell) > 0
      and (4 * heatmap.unmet(cell) >= settings.orders_per_courier.units
        or rivals.all(other => heatmap.unmet(other) <= heatmap.unmet(cell)))
  })
}

// The cells that a courier can reach in at most this many steps.
pub fn PlainCity.within(self, start: Cell, steps: Int) -> Set<Cell> {
  var reached = Set.of([start])
  for _ in 0..steps {
    for cell in reached.keys() { reached.extend(@open_neighbors(cell)) }
  }

  reached
}

pub fn PlainCity.advise(self, scene: Scene, existing: [Spot], settings: Settings) -> List<Spot> {
  heatmap = @heatmap(scene, settings)
  load = settings.orders_per_courier.units

  // The existing spots and the peaks wait in two lines, best first.
  var existing_cells = @cells()
    .filter(cell => @can_wait(cell) and existing.any(spot => spot.cell == cell))
    .sorted_by(cell => -heatmap.unmet(cell))
  var peaks = @peaks(heatmap, settings).sorted_by(cell => -heatmap.unmet(cell))

  var spots = List<Spot>(), served = Set<Cell>()
  while spots.size < settings.max_spots and existing_cells.size + peaks.size > 0 {
    is_new = existing_cells.is_empty()
      or (not peaks.is_empty() and heatmap.beats(peaks[0], existing_cells[0], settings))
    cell = if is_new { peaks.remove(0) } else { existing_cells.remove(0) }

    too_near = @within(cell, settings.separation - 1)
    rivals = spots.filter(spot => too_near.has(spot.cell))
    if rivals.any(rival => is_new or heatmap.beats(rival.cell, cell, settings)) { continue }

    area = @within(cell, (settings.separation - 1) / 2).difference(served).keys()
    shortfall = area.sum(part => heatmap.demand[part] - heatmap.supply[part])
    var couriers = max((2 * shortfall + load).floor_div(2 * load), 0)
    if existing.last_where(spot => spot.cell == cell) is some(spot) {
      if (F64(max(shortfall, 0)) / F64(load) - F64(spot.couriers)).abs() <= 0.75 {
        couriers = spot.couriers
      }
    }

    if is_new and couriers == 0 { continue }

    served.extend(area)
    spots.push(Spot { cell, couriers, unmet: Orders.units(heatmap.unmet(cell)) })
  }

  @cells().flat_map(cell => spots.filter(spot => spot.cell == cell)).sorted_by(spot => -spot.unmet)
}

fn PlainHeatmap.beats(self, challenger: Cell, existing: Cell, settings: Settings) -> Bool {
  gain = @unmet(challenger) - @unmet(existing)
  gain > 0 and gain >= settings.margin.units
}

// The shortest ride from a cell to each one that it can reach.
pub fn PlainCity.rides_from(self, start: Cell) -> Map<Cell, Int> {
  var rides = Map.of_pairs([(start, 0)]), queue = Deque<Cell>()
  queue.push_back(start)
  while queue.pop_front() is some(cell) {
    for other in @open_neighbors(cell).filter(other => not rides.has(other)) {
      rides[other] = rides[cell] + 1
      queue.push_back(other)
    }
  }

  rides
}

// The spots' rides and areas, how many couriers each would keep, and how many its supply lets go.
pub data PlainAreas {
  rides: List<Map<Cell, Int>>,
  owners: Map<Cell, Int>,
  keeps: List<Int>,
  excesses: List<Int>,
}

pub fn PlainCity.areas(self, scene: Scene, spots: [Spot], settings: Settings) -> PlainAreas {
  rides = spots.map(spot => @rides_from(spot.cell))
  var owners = Map<Cell, Int>()
  for cell in @cells() {
    reaches = rides.map(from => from.get(cell) is some(ride) and 2 * ride < settings.separation)
    if reaches.find(true) is some(spot) { owners[cell] = spot }
  }

  PlainHeatmap { demand, supply } = @heatmap(scene, settings)
  keeps = List.filled_by(spots.size, spot => {
    total = owners.keys().filter(cell => owners[cell] == spot).sum(cell => demand[cell])
    (2 * total + settings.orders_per_courier.units) / (2 * settings.orders_per_courier.units)
  })

  excesses = List.filled_by(spots.size, spot => {
    total =
      owners.keys().filter(cell => owners[cell] == spot).sum(cell => supply[cell] - demand[cell])
    load = settings.orders_per_courier.units
    total.floor_div(load) + Int(2 * total.floor_mod(load) > load)
  })

  PlainAreas { rides, owners, keeps, excesses }
}

// Follows README.md's four rules, one courier at a time.
pub fn PlainCity.dispatch(
  self,
  orders: [OrderCount],
  couriers: [IdleCourier],
  existing: [Spot],
  settings: Settings,
) -> Dispatch {
  scene = Scene { orders, couriers: couriers.map(courier => courier.cell) }
  spots = @advise(scene, existing, settings)
  areas = @areas(scene, spots, settings)
  homes = scene.couriers.map(cell => copy areas.owners.get(cell))

  // Each ride that's short enough, as its steps, its spot and its courier.
  var trips = List<(Int, Int, Int)>()
  for spot, rides in areas.rides {
    for courier, cell in scene.couriers {
      if rides.get(cell) is some(ride)
          and ride <= settings.longest_ride
          and homes[courier] != spot {
        trips.push((ride, spot, courier))
      }
    }
  }

  var sent = Map<Int, Int>()
  for spot, advised in spots {
    followers = trips.filter(trip => trip.1 == spot and couriers[trip.2].last_spot == advised.cell)
    for trip in followers.sorted().first_items(advised.couriers) { sent[trip.2] = spot }
  }

  var spare = List.filled(spots.size, 0)
  for spot, advised in spots {
    staying =
      List.filled_by(couriers.size, courier => homes[courier] == spot and not sent.has(courier))
    going_on = sent.count((courier, _) => homes[courier] == spot)
    if advised.couriers == 0 {
      spare[spot] =
        min(staying.count(stays => stays) - areas.keeps[spot], areas.excesses[spot] - going_on)
    }
  }

  loop {
    open = trips.filter(((_, spot, courier)) => {
      sent.count((_, to) => to == spot) < spots[spot].couriers
        and not sent.has(courier)
        and (homes[courier].map(home => spare[home] > 0) else true)
    })

    (_, spot, courier) = open.min() else break
    sent[courier] = spot
    if homes[courier] is some(home) { spare[home] -= 1 }
  }

  var placings = List<Placing>()
  for courier, cell in scene.couriers {
    if sent.get(courier) is some(spot) {
      placings.push(:sent(spots[spot].cell, areas.rides[spot][cell]))
    } else if homes[courier] is some(spot) {
      placings.push(:waiting(spots[spot].cell, areas.rides[spot][cell]))
    } else {
      placings.push(:no_spot)
    }
  }

  lacking: List<Couriers> =
    List.filled_by(spots.size, spot => spots[spot].couriers - sent.count((_, to) => to == spot))
  Dispatch { spots, placings, lacking }
}
