// Chooses waiting spots from a heatmap's peaks and the existing spots.
//
// All of them are taken in order of rank, and an existing spot has a head start of the margin. So
// whatever crowds one out, by being near it or by filling the list, is better by the margin.

part proofs/spots

import ./city { City, joined_rides, longer_ride, ride_back }
import ./contenders { Contenders, are_existing, are_peaks, cell_at }
import ./coverage { Coverage }
import ./heatmap { Heatmap, is_in_share, same_shares }
import ./hex { Cell }
import ./promises { Round, cells_of, is_best_first, is_peak_of }
import ./settings { CourierLoad, Orders, Settings }

// A number of couriers. A large area of full cells could use more than a Size holds.
pub type Couriers = Int where it >= 0

pub data Spot {
  cell: Cell,

  // How many couriers it could use, on top of those who are idle in its area.
  couriers: Couriers,

  // The smoothed unmet demand in its cell, which is what makes one spot better than another.
  unmet: Orders,
}

// What's kept from one call to the next only saves time. Most peaks are too low ever to be reached,
// so a call first tries without those under `floor`, which is a little under the last call's cut.
internal type Chooser {
  coverage: Coverage,
  contenders: Contenders,
  parts: List<Contenders> = [],
  floor: u32 = 1,
}

internal fn Chooser.new() -> Chooser {
  Chooser { coverage: Coverage.new(), contenders: Contenders.new() }
}

// Returns the spots, best first.
internal fn Chooser.choose(
  edit self,
  city: City,
  heatmap: Heatmap,
  existing: [Spot],
  settings: Settings,
) -> List<Spot> {
  require existing.size <= settings.max_spots
  proved require heatmap.fits(city)
  spec round = Round { city, heatmap, existing, settings }
  claim result.size <= settings.max_spots
  claim result.all_distinct(spot => spot.cell) and is_best_first(result)
  claim every spot in result { city.allows(spot.cell) }
  claim every spot in result { spot.unmet.units == heatmap.unmet_at(spot.cell) }
  claim round.keeps_margin(cells_of(result)) and round.has_separated_peaks(cells_of(result))
  claim round.misses_no_peak(1, cells_of(result)) and round.shares_out_orders(result)

  var (spots, cut) = @choose_above_floor(city, heatmap, existing, settings)
  if @floor > 1 and cut < @floor {
    @floor = 1
    (spots, cut) = @choose_above_floor(city, heatmap, existing, settings)
  }

  @floor = u32((cut - cut / 8).clamp(1, u32.max_value()))
  spots
}

// Also returns the cut, which is the rank of the spot that filled the list, or 0 if none did. No
// peak with less unmet demand than that could have been chosen.
fn Chooser.choose_above_floor(
  edit self,
  city: City,
  heatmap: Heatmap,
  existing: [Spot],
  settings: Settings,
) -> (List<Spot>, Int) {
  spec given = Round { city, heatmap, existing, settings }
  proved require heatmap.fits(city), existing.size <= settings.max_spots
  claim result.0.size <= settings.max_spots and result.0.all_distinct(spot => spot.cell)
  claim every spot in result.0 {
    city.allows(spot.cell) and spot.unmet.units == heatmap.unmet_at(spot.cell)
  }

  claim given.keeps_margin(cells_of(result.0)) and given.has_separated_peaks(cells_of(result.0))
  claim given.shares_out_orders(result.0) and is_best_first(result.0)
  claim @floor == old @floor
  claim given.misses_no_peak(if result.1 >= @floor { 1 } else { @floor }, cells_of(result.0))

  round: ProofOnly<Round> = proof_only(given)
  @coverage.reset(city, settings)
  @contenders.line_up(city, heatmap, existing, @floor, settings, edit @parts)
  var kept = List<Spot>(), added = List<Spot>(), rank = Int.max_value()
  spec var chosen: List<Spot> = []
  kept.reserve_exact(existing.size)
  head_start = settings.head_start()
  while kept.size + added.size < settings.max_spots {
    invariant @is_set_for(round) and @progress(round).is_fair()
    invariant is_permutation(kept + added, chosen)
      and cells_of(chosen) == @coverage.cells
      and chosen.size <= settings.max_spots
    invariant @floor == old @floor
      and rank > 0
      and every spot in @coverage.cells { round.rank(spot) >= rank }
    invariant round.ask_in_turn(chosen)
    invariant is_best_first(kept) and every spot in kept {
      spot.unmet.units + head_start >= @progress(round).existing_rank()
    }

    invariant is_best_first(added)
      and every spot in added { spot.unmet.units >= @progress(round).peak_rank() }
    invariant every spot in chosen {
      city.allows(spot.cell) and spot.unmet.units == heatmap.unmet_at(spot.cell)
    }

    existing_rank = @contenders.existing_line.best().map(unmet => unmet + head_start) else 0
    peak_rank = Int(@contenders.peak_line.best() else 0)
    prove existing_rank == @progress(round).existing_rank()
      and peak_rank == @progress(round).peak_rank()
    rank = max(existing_rank, peak_rank)
    if rank == 0 { break }

    // A peak that's better by just the margin goes before an existing spot.
    if peak_rank >= existing_rank {
      if @take_peak(city, heatmap, Orders.units(peak_rank), settings, round) is some(spot) {
        added.push(spot)
        spec chosen = chosen + [spot]
      }

      @skip_near_peaks(city, round)
    } else {
      unmet = Orders.units(existing_rank - head_start)
      if @take_existing(city, heatmap, unmet, settings, round) is some(spot) {
        kept.push(spot)
        spec chosen = chosen + [spot]
      }
    }
  }

  spots = merged(kept, added)
  proof same_cells(spots, chosen)
  proof promises_are_kept(@progress(round), cells_of(spots))
  proof no_peak_is_missed(@progress(round), cells_of(spots), rank)
  (spots, rank)
}

// Gives the best peak its turn, and returns its spot if it gets one.
inline fn Chooser.take_peak(
  edit self,
  city: City,
  heatmap: Heatmap,
  unmet: Orders,
  settings: Settings,
  round: ProofOnly<Round>,
) -> Spot? {
  spec before = (old self).progress(round)
  proved require @is_set_for(round), round.is_of(city, heatmap, settings), before.is_fair()
  proved require unmet.units == before.peak_rank(), unmet.units >= max(before.existing_rank(), 1)
  claim @is_set_for(round)
    and @progress(round).is_fair()
    and @has_added(old self, round, result, unmet, before.peak_rank())
  claim @progress(round).is_past(before)

  cell = cell_at(@contenders.peak_line.take_best())
  prove cell == before.peaks[before.peaks_taken] and is_peak_of(city, heatmap, settings, cell)
  couriers = @offer_peak(city, heatmap, cell, settings, round) else {
    proof peak_is_passed(before, @progress(round))
    return none
  }

  proof peak_is_added(before, @progress(round))
  Spot { cell, couriers, unmet }
}

// Gives the best existing spot its turn, and returns it if it stays.
inline fn Chooser.take_existing(
  edit self,
  city: City,
  heatmap: Heatmap,
  unmet: Orders,
  settings: Settings,
  round: ProofOnly<Round>,
) -> Spot? {
  spec before = (old self).progress(round)
  proved require @is_set_for(round), round.is_of(city, heatmap, settings), before.is_fair()
  proved require unmet.units + settings.head_start() == before.existing_rank(),
    before.existing_rank() > before.peak_rank()
  claim @is_set_for(round)
    and @progress(round).is_fair()
    and @has_added(old self, round, result, unmet, before.existing_rank())
  claim @progress(round).is_past(before)

  index = @contenders.existing_line.take_best()
  cell = cell_at(@contenders.existing[index].place)
  prove cell == before.existing[before.existing_taken]
  if city.can_wait(cell)
      and @offer_existing(city, heatmap, index, settings, round) is some(couriers) {
    proof existing_is_kept(before, @progress(round))
    return Spot { cell, couriers, unmet }
  }

  proof existing_is_passed(before, @progress(round))
  none
}

// A peak that's near a spot stays so, and needn't wait for its turn to be turned down.
inline fn Chooser.skip_near_peaks(edit self, city: City, round: ProofOnly<Round>) {
  proved require @is_set_for(round), round.city == city, @progress(round).is_fair()
  claim @is_set_for(round)
    and @progress(round).is_fair()
    and @coverage == old @coverage
    and @floor == old @floor
  claim @progress(round).is_past((old self).progress(round))

  while @contenders.peak_line.peek() is some(place)
      and @coverage.is_near_spot(city, cell_at(place)) {
    invariant @is_set_for(round) and @progress(round).is_fair()
    invariant @progress(round).is_past((old self).progress(round))

    spec before = @progress(round)
    _ = @contenders.peak_line.take_best()
    proof peak_is_passed(before, @progress(round))
  }
}

// Makes a peak a spot if it can be one, and then returns its couriers.
fn Chooser.offer_peak(
  edit self,
  city: City,
  heatmap: Heatmap,
  cell: Cell,
  settings: Settings,
  round: ProofOnly<Round>,
) -> Couriers? {
  proved require @is_set_for(round), round.is_of(city, heatmap, settings), city.has(cell)
  claim @is_set_for(round) and @contenders == old @contenders and @floor == old @floor
  claim @coverage.cells
    == if result is none { old @coverage.cells } else { old @coverage.cells + [cell] }
  claim if result is not none {
    every spot in old @coverage.cells { not round.is_too_near(spot, cell) }
  }

  claim if result is some(couriers) { round.asks_fairly(cell, couriers, old @coverage.cells) }

  claim if result is none {
    round.is_needless(cell) or any spot in old @coverage.cells { round.is_too_near(spot, cell) }
  }

  if @coverage.is_near_spot(city, cell) { return none }
  proof area_is_whole(round, @coverage.cells, cell)
  couriers =
    couriers_for(@coverage.shortfall(city, heatmap, cell), settings.orders_per_courier, none)
  if couriers == 0 { return none }
  @coverage.add_spot(city, cell)
  couriers
}

// Keeps an existing spot unless a better one is too near, and then returns its couriers.
fn Chooser.offer_existing(
  edit self,
  city: City,
  heatmap: Heatmap,
  index: u32,
  settings: Settings,
  round: ProofOnly<Round>,
) -> Couriers? {
  proved require @is_set_for(round),
    round.is_of(city, heatmap, settings),
    index < @contenders.existing.size
  claim @is_set_for(round) and @contenders == old @contenders and @floor == old @floor
  spec own = cell_at((old @contenders).existing[index].place)
  claim @coverage.cells
    == if result is none { old @coverage.cells } else { old @coverage.cells + [own] }
  claim (result is none) == round.is_replaced(own, old @coverage.cells)
  claim if result is some(couriers) { round.asks_fairly(own, couriers, old @coverage.cells) }

  spot = @contenders.existing[index]
  cell = cell_at(spot.place)

  // If no spot is near it, none serves any of its area.
  is_near_spot = @coverage.is_near_spot(city, cell)
  if not is_near_spot and spot.shortfall is some(surveyed) {
    proof area_is_whole(round, @coverage.cells, cell)
    @coverage.add_surveyed_spot(city, cell, @contenders.patch(index, settings, round))
    return couriers_for(surveyed, settings.orders_per_courier, spot.couriers)
  }

  // It can also be near one that isn't better, if the city or settings have changed.
  if is_near_spot and @has_better_near(city, heatmap, cell, settings.head_start()) { return none }
  shortfall = @coverage.shortfall(city, heatmap, cell)
  @coverage.add_spot(city, cell)
  couriers_for(shortfall, settings.orders_per_courier, spot.couriers)
}

// Whether one of the spots is too near a cell, and is better than it by the margin.
fn Chooser.has_better_near(
  edit self,
  city: City,
  heatmap: Heatmap,
  cell: Cell,
  head_start: Int,
) -> Bool {
  proved require @coverage.is_right(city), city.has(cell)
  claim @coverage.is_right(city)
    and @coverage.settings == old @coverage.settings
    and @coverage.cells == old @coverage.cells
  claim result == any rival in @coverage.cells {
    heatmap.unmet_at(rival) >= heatmap.unmet_at(cell) + head_start
      and city.is_within(cell, @coverage.settings.separation - 1, rival)
  }

  claim @contenders == old @contenders and @floor == old @floor

  rank = heatmap.unmet(cell).units + head_start
  rivals = @coverage.spots_near(city, cell)
  for rival in rivals {
    if heatmap.unmet(rival).units >= rank { return true }
  }

  false
}

// Joins two lists that are each best first. Ties go to the cell that's first in reading order.
fn merged(kept: [Spot], added: [Spot]) -> List<Spot> {
  proved require is_best_first(kept), is_best_first(added)
  claim is_permutation(result, kept + added) and is_best_first(result)

  var spots = List<Spot>(), from: Size = 0
  spots.reserve_exact(kept.size + added.size)
  for done, spot in added {
    invariant from <= kept.size and is_permutation(spots, kept[..from] + added[..done])
    invariant is_best_first(spots) and every placed in spots {
      (from == kept.size or placed.unmet >= kept[from].unmet)
        and (done == added.size or placed.unmet >= added[done].unmet)
    }

    count = kept[from..].partition_point(other => {
      (-other.unmet, other.cell.row, other.cell.column)
        < (-spot.unmet, spot.cell.row, spot.cell.column)
    })

    spots.extend(kept[from..from + count])
    spots.push(spot)
    from += count
  }

  spots.extend(kept[from..])
  spots
}

// The nearest whole number of couriers to a shortfall, which is in ten-thousandths of an order. A
// number that's already advised stands while it's within three quarters of a courier, so that a
// need for about 4.5 doesn't flicker between 4 and 5.
internal fn couriers_for(shortfall: Int, load: CourierLoad, advised: Couriers?) -> Couriers {
  // There's an answer however large the shortfall is, and however little one courier makes up for.
  claim never panics

  // The answer is never out by more than three quarters of a courier, or half of one at a new spot.
  claim 4 * (result * load.units - max(shortfall, 0)).abs() <= 3 * load.units
  claim if advised is none {
    2 * (result * load.units - max(shortfall, 0)).abs() <= load.units
      and (result == 0) == (2 * shortfall < load.units)
  }

  // Just half a courier is rounded up.
  claim if advised is none {
    result == (2 * max(shortfall, 0) + load.units) / (2 * load.units)
  }

  need = max(shortfall, 0)
  if advised is some(couriers) {
    error = need - i128(couriers) * load.units
    if 4 * max(error, -error) <= 3 * load.units { return couriers }
  }

  Couriers((u64(need) + u64(load.units / 2)) / u64(load.units))
}
