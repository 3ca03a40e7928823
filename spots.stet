// Chooses waiting spots from a heatmap's peaks and the existing spots.
//
// All of them compete in one queue, in which an existing spot has a head start of the margin. So
// whatever crowds one out, by being near it or by filling the list, is better by the margin.

import ./city { City }
import ./heatmap { Heatmap }
import ./hex { Cell }
import ./peaks { find_peaks }
import ./rides { RideFinder }
import ./settings { CellOrders, CourierLoad, Orders, Settings }

pub data Spot {
  cell: Cell,

  // How many couriers it could use, on top of those who are idle in its area.
  couriers: Size,

  // The smoothed unmet demand in its cell, which is what makes one spot better than another.
  unmet: Orders,
}

// A cell that could be a spot. Its rank is its unmet demand, in ten-thousandths of an order, plus
// any head start.
data Contender { rank: Int, slot: u32, is_existing: Bool }

// Working memory, which is kept from one call to the next only to save allocating it.
internal type Chooser {
  rides: RideFinder,
  is_near_spot: List<Bool> = [],
  is_served: List<Bool> = [],
}

internal fn Chooser.new() -> Chooser { Chooser { rides: RideFinder.new() } }

// Returns the spots, best first.
internal fn Chooser.choose(
  edit self,
  city: City,
  heatmap: Heatmap,
  existing: [Spot],
  settings: Settings,
) -> List<Spot> {
  require existing.size <= settings.max_spots
  claim result.size <= settings.max_spots
  claim every spot in result { city.can_wait(spot.cell) }
  claim every spot in result { spot.unmet.units == heatmap.unmet(spot.cell).units }
  claim every held in existing {
    bar = heatmap.unmet(held.cell).units + max(settings.margin.units, 1)
    not city.can_wait(held.cell)
      or stays_or_moves(held.cell, bar, result, settings)
      or is_crowded_out(bar, existing, result, settings)
  }

  @rides.reset(city)
  set_all_false(edit @is_near_spot, city.layout.slot_count())
  set_all_false(edit @is_served, city.layout.slot_count())
  advised = Map.of(existing, spot => (spot.cell, spot.couriers))

  // A heap saves sorting the many peaks that are never reached.
  var queue = Heap.of(contenders(city, heatmap, advised.keys(), settings.margin), goes_before)
  var spots = List<Spot>()
  while spots.size < settings.max_spots {
    invariant is_heap(queue.items(), goes_before)
    invariant every waiting in queue.items() { is_ranked(waiting, city, heatmap, settings.margin) }
    invariant every waiting in queue.items() {
      not waiting.is_existing or advised.has(city.layout.cell(waiting.slot))
    }

    invariant every spot in spots { spot.unmet.units == heatmap.unmet(spot.cell).units }

    // Each existing spot has been dealt with fairly, or is still in the queue.
    invariant every held in existing {
      bar = heatmap.unmet(held.cell).units + max(settings.margin.units, 1)
      not city.can_wait(held.cell)
        or stays_or_moves(held.cell, bar, spots, settings)
        or is_waiting(held.cell, queue.items(), city)
    }

    // A new spot outranks the whole queue, and until there's one, there's room for all the others.
    invariant every spot in spots { advised.has(spot.cell) or outranks(spot, queue.items()) }
    invariant spots.size + queue.items().count(waiting => waiting.is_existing) <= settings.max_spots
      or any spot in spots { outranks(spot, queue.items()) }

    contender = queue.pop(goes_before) else break
    slot = contender.slot
    cell = city.layout.cell(slot)
    if not city.can_wait(cell) { continue }

    // An existing spot can also be near one that isn't better, if the city or settings have
    // changed.
    unmet = heatmap.unmet(cell)
    if @is_near_spot[slot] {
      if not contender.is_existing or @has_better_near(city, slot, unmet, spots, settings) {
        continue
      }
    }

    @rides.search(slot, settings.reach())
    couriers =
      couriers_for(@shortfall(city, heatmap), settings.orders_per_courier, advised.get(cell))
    if couriers == 0 and not contender.is_existing { continue }

    spots.push(Spot { cell, couriers, unmet })
    for served in @rides.found { @is_served[served] = true }
    @rides.search(slot, settings.separation - 1)
    for near in @rides.found { @is_near_spot[near] = true }
  }

  spots.sorted_by(spot => (-spot.unmet, spot.cell.row, spot.cell.column))
}

// Whether one of the spots is too near a slot, and is better than it by the margin.
fn Chooser.has_better_near(
  edit self,
  city: City,
  slot: Size,
  unmet: Orders,
  spots: [Spot],
  settings: Settings,
) -> Bool {
  claim if result {
    stays_or_moves(
      city.layout.cell(slot),
      unmet.units + max(settings.margin.units, 1),
      spots,
      settings,
    )
  }

  // No ride is shorter than the straight line, so that rules most of them out without a search.
  cell = city.layout.cell(slot)
  rivals = spots.filter(spot => {
    is_better(spot.unmet, unmet, settings.margin) and spot.cell.distance(cell) < settings.separation
  })

  if rivals.is_empty() { return false }
  @rides.search(slot, settings.separation - 1)
  rivals.any(rival => @rides.has(rival.cell))
}

// Lists the peaks, and the existing spots that are on the grid.
fn contenders(
  city: City,
  heatmap: Heatmap,
  existing: [Cell],
  margin: CellOrders,
) -> List<Contender> {
  claim every contender in result { is_ranked(contender, city, heatmap, margin) }
  claim result.count(contender => contender.is_existing) <= existing.size
  claim every cell in existing { not city.has(cell) or is_waiting(cell, result, city) }
  claim every contender in result {
    not contender.is_existing or existing.has(city.layout.cell(contender.slot))
  }

  var found = heatmap.bands.flat_map(band => find_peaks(city, band)).map(cell => {
    slot = city.layout.slot(cell) else panic("a peak is on the grid")
    Contender { rank: heatmap.unmet(cell).units, slot: u32(slot), is_existing: false }
  })

  for cell in existing {
    if city.layout.slot(cell) is some(slot) {
      rank = heatmap.unmet(cell).units + head_start(margin)
      found.push(Contender { rank, slot: u32(slot), is_existing: true })
    }
  }

  found
}

// Demand less supply in the area that was last searched, apart from what another spot serves.
fn Chooser.shortfall(self, city: City, heatmap: Heatmap) -> Int {
  @rides.found.sum(slot => {
    cell = city.layout.cell(slot)
    if @is_served[slot] { 0 } else { (heatmap.demand(cell) - heatmap.supply(cell)).units }
  })
}

// Even with a margin of 0, a tie isn't better.
fn is_better(challenger: Orders, existing: Orders, margin: CellOrders) -> Bool {
  challenger > existing and challenger - existing >= margin
}

fn head_start(margin: CellOrders) -> Int { max(margin.units, 1) }

// A peak that's better by just the margin goes before an existing spot. Other ties go to the cell
// that's first in reading order.
fn goes_before(a: Contender, b: Contender) -> Bool {
  if a.rank != b.rank { return a.rank > b.rank }
  if a.is_existing != b.is_existing { return b.is_existing }
  a.slot < b.slot
}

// The nearest whole number of couriers to a shortfall, which is in ten-thousandths of an order. A
// number that's already advised stands while it's within three quarters of a courier, so that a
// need for about 4.5 doesn't flicker between 4 and 5.
fn couriers_for(shortfall: Int, load: CourierLoad, advised: Size?) -> Size {
  // The answer is never out by more than three quarters of a courier, or half of one at a new spot.
  claim 4 * (result * load.units - max(shortfall, 0)).abs() <= 3 * load.units
  claim if advised is none {
    2 * (result * load.units - max(shortfall, 0)).abs() <= load.units
  }

  need = i128(max(shortfall, 0))
  if advised is some(couriers) {
    error = need - i128(couriers) * load.units
    if 4 * max(error, -error) <= 3 * load.units { return couriers }
  }

  Size((need + load.units / 2) / load.units)
}

fn set_all_false(edit marks: List<Bool>, size: Size) {
  marks.clear()
  marks.grow_to(size, false)
}

// The claims above are written in terms of these definitions, which are never compiled.

// The advice has a spot at this cell, or a nearby one whose unmet demand reaches the bar.
internal spec fn stays_or_moves(cell: Cell, bar: Int, advice: [Spot], settings: Settings) -> Bool {
  any spot in advice {
    spot.cell == cell
      or (spot.unmet.units >= bar and spot.cell.distance(cell) < settings.separation)
  }
}

// The advice is full, and has a spot that reaches the bar, as each of its new spots does.
internal spec fn is_crowded_out(
  bar: Int,
  existing: [Spot],
  advice: [Spot],
  settings: Settings,
) -> Bool {
  advice.size == settings.max_spots
    and (any spot in advice { spot.unmet.units >= bar })
    and every spot in advice {
      spot.unmet.units >= bar or existing.any(held => held.cell == spot.cell)
    }
}

spec fn is_waiting(cell: Cell, queue: [Contender], city: City) -> Bool {
  any waiting in queue {
    waiting.is_existing and city.layout.cell(waiting.slot) == cell
  }
}

spec fn outranks(spot: Spot, queue: [Contender]) -> Bool {
  every waiting in queue { waiting.rank <= spot.unmet.units }
}

spec fn is_ranked(contender: Contender, city: City, heatmap: Heatmap, margin: CellOrders) -> Bool {
  cell = city.layout.cell(contender.slot)
  not city.has(cell)
    or contender.rank
      == heatmap.unmet(cell).units + if contender.is_existing { max(margin.units, 1) } else { 0 }
}
