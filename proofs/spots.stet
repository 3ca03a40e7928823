// Why taking the contenders in order of rank keeps the promises.

part of spots

// How far a call has got along its two lines, and the spots that it has chosen.
spec data Progress {
  round: Round,
  floor: Int,
  peaks: List<Cell>,
  existing: List<Cell>,
  peaks_taken: Int,
  existing_taken: Int,
  spots: List<Cell>,
}

spec fn Chooser.progress(self, round: Round) -> Progress {
  Progress {
    round,
    floor: @floor,
    peaks: @contenders.peak_cells(),
    existing: @contenders.existing_cells(),
    peaks_taken: @contenders.peak_line.taken,
    existing_taken: @contenders.existing_line.taken,
    spots: @coverage.cells,
  }
}

// The contenders are in line, and the coverage is that of the spots so far.
spec fn Chooser.is_set_for(self, round: Round) -> Bool {
  round.heatmap.fits(round.city)
    and @contenders.are_in_line(round, @floor)
    and @coverage.is_right(round.city)
    and @coverage.settings == round.settings
}

// A turn has added its spot, if it gave one, and that's allowed and has its cell's unmet demand.
spec fn Chooser.has_added(
  self,
  earlier: Chooser,
  round: Round,
  added: Spot?,
  unmet: Orders,
  rank: Int,
) -> Bool {
  @floor == earlier.floor
    and if added is some(spot) {
      @coverage.cells == earlier.coverage.cells + [spot.cell]
        and round.city.allows(spot.cell)
        and round.asks_fairly(spot.cell, spot.couriers, earlier.coverage.cells)
        and round.rank(spot.cell) == rank
        and spot.unmet == unmet
        and unmet.units == round.heatmap.unmet_at(spot.cell)
    } else {
      @coverage.cells == earlier.coverage.cells
    }
}

spec fn Progress.is_lined_up(self) -> Bool {
  are_peaks(@round, @peaks, @floor) and are_existing(@round, @existing)
}

// The rank at the front of each line, or 0 if it's empty.
spec fn Progress.peak_rank(self) -> Int {
  if @peaks.get(@peaks_taken) is some(cell) { @round.heatmap.unmet_at(cell) } else { 0 }
}

spec fn Progress.existing_rank(self) -> Int {
  if @existing.get(@existing_taken) is some(cell) { @round.bar(cell) } else { 0 }
}

// The lines are best first, so the ranks at their fronts only go down.
spec fn Progress.is_past(self, earlier: Progress) -> Bool {
  @peak_rank() <= earlier.peak_rank() and @existing_rank() <= earlier.existing_rank()
}

// Each contender that has had its turn was dealt with fairly, and no spot has jumped the line.
spec fn Progress.is_fair(self) -> Bool {
  opaque

  claim if result {
    0 <= @peaks_taken <= @peaks.size and 0 <= @existing_taken <= @existing.size
  }

  claim if result {
    every spot in @spots { @round.rank(spot) >= max(@peak_rank(), @existing_rank()) }
  }

  0 <= @peaks_taken <= @peaks.size
    and 0 <= @existing_taken <= @existing.size
    and @spots.all_distinct(spot => spot)
    and @round.has_separated_peaks(@spots)
    and (every spot in @spots { @round.rank(spot) >= max(@peak_rank(), @existing_rank()) })
    and (every index in 0..@peaks_taken {
      @round.is_outranked(@peaks[index], @spots) or @round.is_needless(@peaks[index])
    })
    and (every index in @existing_taken..@existing.size { not @spots.has(@existing[index]) })
    and every index in 0..@existing_taken {
      cell = @existing[index]
      not @round.city.allows(cell) or @spots.has(cell) or @round.is_replaced(cell, @spots)
    }
}

proof fn near_both_ways(round: Round, spots: [Cell], cell: Cell) {
  spec steps = round.settings.separation - 1
  claim every spot in spots {
    round.is_too_near(spot, cell) == round.is_too_near(cell, spot)
  } by {
    if round.is_too_near(spot, cell) { ride_back(round.city, spot, steps, cell) }
  }
}

proof fn peak_is_passed(before: Progress, after: Progress) {
  require before.is_lined_up(), before.is_fair(), before.peaks_taken < before.peaks.size

  spec cell = before.peaks[before.peaks_taken]

  require before.round.is_needless(cell)
    or any spot in before.spots { before.round.is_too_near(spot, cell) }
  require after == Progress { ..before, peaks_taken: before.peaks_taken + 1 }

  claim after.is_fair()
}

proof fn peak_is_added(before: Progress, after: Progress) {
  require before.is_lined_up(), before.is_fair(), before.peaks_taken < before.peaks.size

  spec cell = before.peaks[before.peaks_taken]

  require before.peak_rank() >= before.existing_rank(),
    every spot in before.spots { not before.round.is_too_near(spot, cell) }
  require after
    == Progress { ..before, peaks_taken: before.peaks_taken + 1, spots: before.spots + [cell] }

  claim after.is_fair() and not before.round.is_existing(cell)

  near_both_ways(before.round, before.spots, cell)

  // An existing spot's turn comes before that of a peak in its cell, which it then keeps out.
  prove every index, other in before.existing { other != cell } by {
    cases index < before.existing_taken
  }
}

proof fn existing_is_passed(before: Progress, after: Progress) {
  require before.is_lined_up(), before.is_fair(), before.existing_taken < before.existing.size

  spec cell = before.existing[before.existing_taken]

  require not before.round.city.allows(cell) or before.round.is_replaced(cell, before.spots)
  require after == Progress { ..before, existing_taken: before.existing_taken + 1 }

  claim after.is_fair()
}

proof fn existing_is_kept(before: Progress, after: Progress) {
  require before.is_lined_up(), before.is_fair(), before.existing_taken < before.existing.size

  spec cell = before.existing[before.existing_taken]

  require before.peak_rank() < before.existing_rank(),
    not before.round.is_replaced(cell, before.spots)
  require after == Progress {
    ..before,
    existing_taken: before.existing_taken + 1,
    spots: before.spots + [cell],
  }

  claim after.is_fair() and before.round.is_existing(cell)

  near_both_ways(before.round, before.spots, cell)

  // Each new spot is better by the margin, so it would have replaced this one if it were too near.
  prove after.round.has_separated_peaks(after.spots)
}

// The list is full or both lines are empty, and the advice has the same cells in another order.
proof fn promises_are_kept(progress: Progress, advice: [Cell]) {
  spec round = progress.round

  require progress.is_lined_up(), progress.is_fair(), is_permutation(advice, progress.spots)
  require round.existing.size <= round.settings.max_spots
  require advice.size == round.settings.max_spots
    or (progress.peak_rank() == 0 and progress.existing_rank() == 0)

  claim advice.all_distinct(cell => cell)
    and round.has_separated_peaks(advice)
    and round.keeps_margin(advice)

  room_for_each(round, advice)
  prove every index, cell in progress.existing {
    not round.city.allows(cell)
      or advice.has(cell)
      or round.is_replaced(cell, advice)
      or round.is_crowded_out(cell, advice)
  } by {
    if index >= progress.existing_taken {
      prove round.bar(cell) <= progress.existing_rank()
        and round.is_full_from(round.bar(cell), advice)
    }
  }
}

proof fn no_peak_is_missed(progress: Progress, advice: [Cell], cut: Int) {
  spec round = progress.round

  require progress.is_lined_up(), progress.is_fair(), is_permutation(advice, progress.spots)
  require if cut > 0 { round.is_full_from(cut, progress.spots) } else { progress.peak_rank() == 0 }

  claim round.misses_no_peak(if cut >= progress.floor { 1 } else { progress.floor }, advice)

  prove every index, cell in progress.peaks {
    round.is_outranked(cell, advice)
      or round.is_needless(cell)
      or round.is_full_from(round.heatmap.unmet_at(cell), advice)
  } by {
    if index >= progress.peaks_taken {
      prove 0 < round.heatmap.unmet_at(cell) <= progress.peak_rank()
    }
  }
}

// If no spot is too near a cell, then none of their areas overlaps its own.
proof fn area_is_whole(round: Round, spots: [Cell], cell: Cell) {
  require every spot in spots { not round.is_too_near(spot, cell) }
  claim round.shortfall(cell, spots) == round.shortfall(cell, [])

  (city, reach) = (round.city, (round.settings.separation - 1) / 2)
  prove every other: Cell {
    is_in_share(city, cell, reach, spots, other) == is_in_share(city, cell, reach, [], other)
  } by {
    prove every spot in spots {
      not (city.is_within(spot, reach, other) and city.is_within(cell, reach, other))
    } by {
      if city.is_within(spot, reach, other) and city.is_within(cell, reach, other) {
        ride_back(city, cell, reach, other)
        joined_rides(city, spot, reach, other, reach, cell)
        longer_ride(city, spot, 2 * reach, cell, round.settings.separation - 1)
      }
    }
  }

  same_shares(round.heatmap, city, cell, reach, spots, [])
}

// No spot is listed twice, so a full list has as many new spots as it has lost.
proof fn room_for_each(round: Round, spots: [Cell]) {
  require spots.all_distinct(cell => cell)
  claim spots.count(spot => not round.is_existing(spot))
      - round.existing.count(spot => not spots.has(spot.cell))
    >= spots.size - round.existing.size

  kept = spots.filter(spot => round.is_existing(spot))
  staying = round.existing.filter(spot => spots.has(spot.cell))
  pigeonhole(kept, cell => cell, cells_of(staying))
}

proof fn same_cells(advice: [Spot], chosen: [Spot]) {
  require is_permutation(advice, chosen)
  claim is_permutation(cells_of(advice), cells_of(chosen))
}
