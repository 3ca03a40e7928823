// Chooses waiting spots from a heatmap's peaks and the existing spots.
//
// All of them are taken in order of rank, and an existing spot has a head start of the margin. So
// whatever crowds one out, by being near it or by filling the list, is better by the margin.

import ./city { City }
import ./contenders { Contenders, Field, cell_at }
import ./coverage { Coverage, fits_in_patch }
import ./heatmap { Heatmap }
import ./hex { Cell }
import ./settings { CellOrders, CourierLoad, Orders, Settings }

pub data Spot {
  cell: Cell,

  // How many couriers it could use, on top of those who are idle in its area.
  couriers: Size,

  // The smoothed unmet demand in its cell, which is what makes one spot better than another.
  unmet: Orders,
}

// What's kept from one call to the next only saves time. Most peaks are too low ever to be reached,
// so a call first tries without those under `floor`, which is a little under the last call's cut.
internal type Chooser {
  coverage: Coverage,
  contenders: Contenders,
  parts: List<Contenders> = [],
  floor: u32 = 1,
}

internal fn Chooser.new() -> Chooser {
  Chooser { coverage: Coverage.new(), contenders: Contenders.new() }
}

// Returns the spots, best first.
internal fn Chooser.choose(
  edit self,
  city: City,
  heatmap: Heatmap,
  existing: [Spot],
  settings: Settings,
) -> List<Spot> {
  require existing.size <= settings.max_spots
  proved require heatmap.fits(city)
  claim result.size <= settings.max_spots
  claim every spot in result { city.allows(spot.cell) }
  claim every spot in result { spot.unmet.units == heatmap.unmet_at(spot.cell) }
  tested claim every held in existing {
    bar = heatmap.unmet(held.cell).units + max(settings.margin.units, 1)
    not city.can_wait(held.cell)
      or stays_or_moves(held.cell, bar, result, settings)
      or is_crowded_out(bar, existing, result, settings)
  }

  var (spots, cut) = @choose_above_floor(city, heatmap, existing, settings)
  if @floor > 1 and cut < @floor {
    @floor = 1
    (spots, cut) = @choose_above_floor(city, heatmap, existing, settings)
  }

  @floor = u32((cut - cut / 8).clamp(1, u32.max_value()))
  spots
}

// Also returns the cut, which is the rank of the spot that filled the list, or 0 if none did. No
// peak with less unmet demand than that could have been chosen.
fn Chooser.choose_above_floor(
  edit self,
  city: City,
  heatmap: Heatmap,
  existing: [Spot],
  settings: Settings,
) -> (List<Spot>, Int) {
  proved require heatmap.fits(city)
  claim result.0.size <= settings.max_spots
  claim every spot in result.0 {
    city.allows(spot.cell) and spot.unmet.units == heatmap.unmet_at(spot.cell)
  }

  field: ProofOnly<Field> = proof_only(Field { city, heatmap, existing, floor: @floor, settings })
  @coverage.reset(city, settings)
  @contenders.line_up(city, heatmap, existing, @floor, settings, edit @parts)
  var kept = List<Spot>(), added = List<Spot>(), rank = Int.max_value()
  kept.reserve_exact(existing.size)
  head_start = max(settings.margin.units, 1)
  while kept.size + added.size < settings.max_spots {
    invariant @is_set_for(field)
    invariant every spot in kept {
      city.allows(spot.cell) and spot.unmet.units == heatmap.unmet_at(spot.cell)
    }

    invariant every spot in added {
      city.allows(spot.cell) and spot.unmet.units == heatmap.unmet_at(spot.cell)
    }

    held_rank = @contenders.held_line.best().map(unmet => unmet + head_start) else 0
    peak_rank = Int(@contenders.peak_line.best() else 0)
    rank = max(held_rank, peak_rank)
    if rank == 0 { break }

    // A peak that's better by just the margin goes before an existing spot.
    if peak_rank >= held_rank {
      cell = cell_at(@contenders.peak_line.take_best())
      if not city.can_wait(cell) { continue }
      if @offer_peak(city, heatmap, cell, settings, field) is some(couriers) {
        added.push(Spot { cell, couriers, unmet: Orders.units(peak_rank) })
      }

      @skip_near_peaks(city, field)
    } else {
      index = @contenders.held_line.take_best()
      cell = cell_at(@contenders.held[index].place)
      if not city.can_wait(cell) { continue }
      if @offer_held(city, heatmap, index, settings, field) is some(couriers) {
        kept.push(Spot { cell, couriers, unmet: Orders.units(held_rank - head_start) })
      }
    }
  }

  (merged(kept, added), rank)
}

// A peak that's near a spot stays so, and needn't wait for its turn to be turned down.
inline fn Chooser.skip_near_peaks(edit self, city: City, field: ProofOnly<Field>) {
  proved require @is_set_for(field), field.city == city
  claim @is_set_for(field)

  while @contenders.peak_line.peek() is some(place)
      and @coverage.is_near_spot(city, cell_at(place)) {
    invariant @is_set_for(field)

    _ = @contenders.peak_line.take_best()
  }
}

// Makes a peak a spot if it can be one, and then returns its couriers.
fn Chooser.offer_peak(
  edit self,
  city: City,
  heatmap: Heatmap,
  cell: Cell,
  settings: Settings,
  field: ProofOnly<Field>,
) -> Size? {
  proved require @is_set_for(field), field.is_of(city, heatmap, settings), city.has(cell)
  claim @is_set_for(field) and @contenders == old @contenders and @floor == old @floor

  if @coverage.is_near_spot(city, cell) { return none }
  couriers =
    couriers_for(@coverage.shortfall(city, heatmap, cell), settings.orders_per_courier, none)
  if couriers == 0 { return none }
  @coverage.add_spot(city, cell)
  couriers
}

// Keeps an existing spot unless a better one is too near, and then returns its couriers.
fn Chooser.offer_held(
  edit self,
  city: City,
  heatmap: Heatmap,
  index: u32,
  settings: Settings,
  field: ProofOnly<Field>,
) -> Size? {
  proved require @is_set_for(field),
    field.is_of(city, heatmap, settings),
    index < @contenders.held.size
  claim @is_set_for(field) and @contenders == old @contenders and @floor == old @floor

  held = @contenders.held[index]
  cell = cell_at(held.place)

  // If no spot is near it, none serves any of its area.
  is_near_spot = @coverage.is_near_spot(city, cell)
  if not is_near_spot and fits_in_patch(settings.separation) {
    @coverage.add_surveyed_spot(city, cell, @contenders.patch(index, settings, field))
    return couriers_for(held.shortfall, settings.orders_per_courier, held.couriers)
  }

  // It can also be near one that isn't better, if the city or settings have changed.
  if is_near_spot and @has_better_near(city, heatmap, cell, settings.margin) { return none }
  shortfall = @coverage.shortfall(city, heatmap, cell)
  @coverage.add_spot(city, cell)
  couriers_for(shortfall, settings.orders_per_courier, held.couriers)
}

// Whether one of the spots is too near a cell, and is better than it by the margin.
fn Chooser.has_better_near(
  edit self,
  city: City,
  heatmap: Heatmap,
  cell: Cell,
  margin: CellOrders,
) -> Bool {
  proved require @coverage.is_right(city), city.has(cell)
  claim @coverage.is_right(city)
    and @coverage.settings == old @coverage.settings
    and @coverage.cells == old @coverage.cells
  claim @contenders == old @contenders and @floor == old @floor

  unmet = heatmap.unmet(cell)
  @coverage.spots_near(city, cell).any(rival => is_better(heatmap.unmet(rival), unmet, margin))
}

// Even with a margin of 0, a tie isn't better.
fn is_better(challenger: Orders, existing: Orders, margin: CellOrders) -> Bool {
  challenger > existing and challenger - existing >= margin
}

// Joins two lists that are each best first. Ties go to the cell that's first in reading order.
fn merged(kept: [Spot], added: [Spot]) -> List<Spot> {
  claim result.size == kept.size + added.size
  claim every spot in result { kept.has(spot) or added.has(spot) }

  var spots = List<Spot>(), from: Size = 0
  spots.reserve_exact(kept.size + added.size)
  for spot in added {
    count = kept[from..].partition_point(other => {
      (-other.unmet, other.cell.row, other.cell.column)
        < (-spot.unmet, spot.cell.row, spot.cell.column)
    })

    spots.extend(kept[from..from + count])
    spots.push(spot)
    from += count
  }

  spots.extend(kept[from..])
  spots
}

// The nearest whole number of couriers to a shortfall, which is in ten-thousandths of an order. A
// number that's already advised stands while it's within three quarters of a courier, so that a
// need for about 4.5 doesn't flicker between 4 and 5.
fn couriers_for(shortfall: Int, load: CourierLoad, advised: Size?) -> Size {
  // The answer is never out by more than three quarters of a courier, or half of one at a new spot.
  claim 4 * (result * load.units - max(shortfall, 0)).abs() <= 3 * load.units
  claim if advised is none {
    2 * (result * load.units - max(shortfall, 0)).abs() <= load.units
  }

  need = max(shortfall, 0)
  if advised is some(couriers) {
    error = need - i128(couriers) * load.units
    if 4 * max(error, -error) <= 3 * load.units { return couriers }
  }

  Size((u64(need) + u64(load.units / 2)) / u64(load.units))
}

// The claims above are written in terms of these definitions, which are never compiled.

// The advice has a spot at this cell, or a nearby one whose unmet demand reaches the bar.
internal spec fn stays_or_moves(cell: Cell, bar: Int, advice: [Spot], settings: Settings) -> Bool {
  any spot in advice {
    spot.cell == cell
      or (spot.unmet.units >= bar and spot.cell.distance(cell) < settings.separation)
  }
}

// The advice is full, and has a spot that reaches the bar, as each of its new spots does.
internal spec fn is_crowded_out(
  bar: Int,
  existing: [Spot],
  advice: [Spot],
  settings: Settings,
) -> Bool {
  advice.size == settings.max_spots
    and (any spot in advice { spot.unmet.units >= bar })
    and every spot in advice {
      spot.unmet.units >= bar or existing.any(held => held.cell == spot.cell)
    }
}

// The contenders are in line, and the coverage is that of the spots so far.
spec fn Chooser.is_set_for(self, field: Field) -> Bool {
  field.heatmap.fits(field.city)
    and @contenders.are_in_line(field)
    and @coverage.is_right(field.city)
    and @coverage.settings == field.settings
}
