// What the advice promises. Only claims use these definitions, so they're never compiled. The
// heatmap's promises are at the end of heatmap.stet.

import ./city { City }
import ./heatmap { Heatmap }
import ./hex { Cell }
import ./settings { Settings }
import ./spots { Spot }

// What a call has to go by, once it has its heatmap.
internal spec data Round { city: City, heatmap: Heatmap, existing: List<Spot>, settings: Settings }

internal spec fn Round.is_of(self, city: City, heatmap: Heatmap, settings: Settings) -> Bool {
  @city == city and @heatmap == heatmap and @settings == settings
}

internal spec fn cells_of(spots: [Spot]) -> List<Cell> { spots.map(spot => spot.cell) }

internal spec fn is_best_first(spots: [Spot]) -> Bool {
  every later in 0..spots.size {
    every earlier in 0..later { spots[earlier].unmet >= spots[later].unmet }
  }
}

// An existing spot that's still allowed stays, unless a spot that's better by the margin is nearer
// than the separation by the ride, or it's crowded out.
internal spec fn Round.keeps_margin(self, spots: [Cell]) -> Bool {
  every spot in @existing {
    not @city.allows(spot.cell)
      or spots.has(spot.cell)
      or @is_replaced(spot.cell, spots)
      or @is_crowded_out(spot.cell, spots)
  }
}

internal spec fn Round.is_replaced(self, cell: Cell, spots: [Cell]) -> Bool {
  any spot in spots {
    @heatmap.unmet_at(spot) >= @bar(cell) and @is_too_near(spot, cell)
  }
}

// The list is full, each of its new spots is better by the margin, and there's a new spot for each
// existing one that has gone.
internal spec fn Round.is_crowded_out(self, cell: Cell, spots: [Cell]) -> Bool {
  @is_full_from(@bar(cell), spots)
    and spots.count(spot => not @is_existing(spot))
      >= @existing.count(spot => not spots.has(spot.cell))
}

// The least unmet demand that's better than a cell's by the margin. A tie is never better.
internal spec fn Round.bar(self, cell: Cell) -> Int {
  @heatmap.unmet_at(cell) + max(@settings.margin.units, 1)
}

// The unmet demand that it takes to go before a spot. An existing one has a head start.
internal spec fn Round.rank(self, spot: Cell) -> Int {
  if @is_existing(spot) { @bar(spot) } else { @heatmap.unmet_at(spot) }
}

internal spec fn Round.is_full_from(self, rank: Int, spots: [Cell]) -> Bool {
  spots.size == @settings.max_spots and every spot in spots { @rank(spot) >= rank }
}

internal spec fn Round.is_existing(self, cell: Cell) -> Bool {
  any spot in @existing { spot.cell == cell }
}

// The ride from a spot to a cell is shorter than the separation.
internal spec fn Round.is_too_near(self, spot: Cell, cell: Cell) -> Bool {
  @city.is_within(spot, @settings.separation - 1, cell)
}

// Each new spot is a peak, and is at least the separation from every other spot, by the ride.
internal spec fn Round.has_separated_peaks(self, spots: [Cell]) -> Bool {
  every spot in spots {
    if not @is_existing(spot) {
      is_peak_of(@city, @heatmap, @settings, spot)
        and every other in spots { other == spot or not @is_too_near(other, spot) }
    }
  }
}

// No peak that reaches the floor is passed over without a reason.
internal spec fn Round.misses_no_peak(self, floor: Int, spots: [Cell]) -> Bool {
  every cell: Cell {
    if is_peak_of(@city, @heatmap, @settings, cell) and @heatmap.unmet_at(cell) >= floor {
      @had_its_chance(cell, spots)
    }
  }
}

// Nor is any cell that allows waiting and has a quarter of a courier's unmet demand, whatever lies
// around it.
internal spec fn Round.misses_no_busy_cell(self, spots: [Cell]) -> Bool {
  every cell: Cell {
    if @city.allows(cell) and 4 * @heatmap.unmet_at(cell) >= @settings.orders_per_courier.units {
      @had_its_chance(cell, spots)
    }
  }
}

// A cell only goes without a spot if it's outranked or needless, or the list is full of spots that
// rank as high.
spec fn Round.had_its_chance(self, cell: Cell, spots: [Cell]) -> Bool {
  spots.has(cell)
    or @is_outranked(cell, spots)
    or @is_needless(cell)
    or @is_full_from(@heatmap.unmet_at(cell), spots)
}

// A spot that's nearer than the separation ranks at least as high.
internal spec fn Round.is_outranked(self, cell: Cell, spots: [Cell]) -> Bool {
  any spot in spots {
    @rank(spot) >= @heatmap.unmet_at(cell) and @is_too_near(spot, cell)
  }
}

// Its area's demand outruns its supply by less than half a courier.
internal spec fn Round.is_needless(self, cell: Cell) -> Bool {
  2 * @shortfall(cell, []) < @settings.orders_per_courier.units
}

// The spots can take turns so that each asks for couriers for just what the earlier ones have left
// of its area. So no cell is counted twice.
internal spec fn Round.shares_out_orders(self, spots: [Spot]) -> Bool {
  any turns: List<Spot> { is_permutation(spots, turns) and @ask_in_turn(turns) }
}

internal spec fn Round.ask_in_turn(self, spots: [Spot]) -> Bool {
  every turn, spot in spots {
    @asks_fairly(spot.cell, spot.couriers, cells_of(spots)[..turn])
  }
}

// An existing spot is out by at most three quarters of a courier. A new one has its whole area, is
// out by at most half, and asks for somebody.
internal spec fn Round.asks_fairly(self, cell: Cell, couriers: Int, earlier: [Cell]) -> Bool {
  opaque
  load = @settings.orders_per_courier.units
  error = (couriers * load - max(@shortfall(cell, earlier), 0)).abs()
  if @is_existing(cell) { return 4 * error <= 3 * load }
  @shortfall(cell, earlier) == @shortfall(cell, []) and 2 * error <= load and couriers >= 1
}

// Demand less supply in a cell's area, apart from what's in the area of one of the other spots.
internal spec fn Round.shortfall(self, cell: Cell, others: [Cell]) -> Int {
  @heatmap.shortfall_around(@city, cell, (@settings.separation - 1) / 2, others)
}

// A peak has unmet demand and allows waiting. Either that demand is at least a quarter of what a
// courier makes up for, or no such open neighbor has more.
internal spec fn is_peak_of(city: City, heatmap: Heatmap, settings: Settings, cell: Cell) -> Bool {
  opaque

  claim if result { city.allows(cell) and heatmap.unmet_at(cell) > 0 }
  claim if city.allows(cell) and 4 * heatmap.unmet_at(cell) >= settings.orders_per_courier.units {
    result
  }

  unmet = heatmap.unmet_at(cell)
  if not city.allows(cell) or unmet == 0 { return false }
  4 * unmet >= settings.orders_per_courier.units or every other: Cell {
    if city.joins(cell, other) and city.allows(other) { heatmap.unmet_at(other) <= unmet }
  }
}
