// Why the lines have every contender, with its own unmet demand, best first.

part of contenders

// The keys are those of the peaks in some rows that reach the floor.
spec fn has_peaks(round: Round, keys: [u64], floor: Int, start: Int, end: Int) -> Bool {
  (every key in keys { is_peak_key(round, key) }) and every cell: Cell {
    if start <= cell.row < end
        and is_peak_of(round.city, round.heatmap, round.settings, cell)
        and round.heatmap.unmet_at(cell) >= floor {
      any key in keys { cell_at(number_of(key)) == cell }
    }
  }
}

spec fn is_peak_key(round: Round, key: u64) -> Bool {
  cell = cell_at(number_of(key))
  is_peak_of(round.city, round.heatmap, round.settings, cell)
    and unmet_of(key) == round.heatmap.unmet_at(cell)
}

// They're the existing spots in some rows, once each.
spec fn has_existing(round: Round, spots: [ExistingSpot], start: Int, end: Int) -> Bool {
  spots.all_distinct(one => cell_at(one.place))
    and (every one in spots {
      start <= cell_at(one.place).row < end and is_recorded_right(round, one)
    })
    and every spot in round.existing {
      if round.city.has(spot.cell) and start <= spot.cell.row < end {
        any one in spots { cell_at(one.place) == spot.cell }
      }
    }
}

spec fn is_recorded_right(round: Round, spot: ExistingSpot) -> Bool {
  cell = cell_at(spot.place)
  round.city.has(cell)
    and round.is_existing(cell)
    and if fits_in_patch(round.settings.separation) {
      spot.shortfall == round.shortfall(cell, [])
    } else {
      spot.shortfall is none
    }
}

// Before the line is sorted, each existing spot's key is at its own index.
spec fn has_existing_keys(round: Round, keys: [u64], spots: [ExistingSpot]) -> Bool {
  keys.size == spots.size and every index, key in keys {
    number_of(key) == index and unmet_of(key) == round.heatmap.unmet_at(cell_at(spots[index].place))
  }
}

spec fn has_patches(round: Round, patches: [u32], spots: [ExistingSpot]) -> Bool {
  opaque
  if not fits_in_patch(round.settings.separation) { return true }
  steps = round.settings.separation - 1
  height = patch_height(steps)
  patches.size == spots.size * height and every index, one in spots {
    is_ride_patch(
      round.city,
      patches[index * height..(index + 1) * height],
      cell_at(one.place),
      steps,
    )
  }
}

// They're the contenders of some rows, in no particular order.
spec fn Contenders.are_from(self, round: Round, floor: Int, start: Int, end: Int) -> Bool {
  has_peaks(round, @peak_line.keys, floor, start, end)
    and has_existing(round, @existing, start, end)
    and has_existing_keys(round, @existing_line.keys, @existing)
    and has_patches(round, @patches, @existing)
}

proof fn joined_peaks(
  round: Round,
  floor: Int,
  first: [u64],
  second: [u64],
  middle: Int,
  end: Int,
) {
  require has_peaks(round, first, floor, 0, middle), has_peaks(round, second, floor, middle, end)
  claim has_peaks(round, first + second, floor, 0, end)
}

spec fn is_ascending(keys: [u64]) -> Bool {
  every later in 0..keys.size {
    every earlier in 0..later { keys[earlier] <= keys[later] }
  }
}

// A key has an existing spot's place in its high half, and the inverse of its index in the low one.
spec fn is_key_for(key: u64, city: City, band: Band, existing: [Spot]) -> Bool {
  existing.get(~u32.wrap(key)) is some(spot)
    and spot.cell == cell_at(u32(key >> 32))
    and city.has(spot.cell)
    and band.rows.has(spot.cell.row)
}

// Of sorted keys, just one is kept for each high half.
proof fn one_for_each_place(keys: [u64]) {
  require is_ascending(keys)
  decreases keys.size

  spec kept = keys.deduped_by(key => key >> 32)
  claim every key in kept { keys.has(key) }
  claim every key in keys {
    any other in kept { other >> 32 == key >> 32 }
  }

  claim kept.all_distinct(key => key >> 32)

  if keys.size > 0 { one_for_each_place(keys[..keys.size - 1]) }
}

proof fn sorted_peaks(round: Round, floor: Int, keys: [u64], sorted: Contenders) {
  require has_peaks(round, keys, floor, 0, round.city.layout.rows),
    is_permutation(sorted.peak_line.keys, keys),
    is_ascending(sorted.peak_line.keys)
  claim sorted.has_peaks_in_line(round, floor)

  prove has_peaks(round, sorted.peak_line.keys, floor, 0, round.city.layout.rows)
}

proof fn sorted_existing(round: Round, keys: [u64], sorted: Contenders) {
  spec line = sorted.existing_line.keys

  require has_existing(round, sorted.existing, 0, round.city.layout.rows),
    has_existing_keys(round, keys, sorted.existing)
  require is_permutation(line, keys), is_ascending(line)

  claim sorted.has_existing_in_line(round)

  prove every key in line {
    number_of(key) < sorted.existing.size
      and unmet_of(key) == round.heatmap.unmet_at(cell_at(sorted.existing[number_of(key)].place))
  }
}
