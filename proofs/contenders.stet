// Why the lines have every contender, with its own unmet demand, best first.

part of contenders

// The keys are those of the peaks in some rows that reach the floor.
spec fn Field.has_peaks(self, keys: [u64], start: Int, end: Int) -> Bool {
  (every key in keys { @is_peak_key(key) }) and every cell: Cell {
    if start <= cell.row < end
        and is_peak_of(@city, @heatmap, @settings, cell)
        and @heatmap.unmet_at(cell) >= @floor {
      any key in keys { cell_at(number_of(key)) == cell }
    }
  }
}

spec fn Field.is_peak_key(self, key: u64) -> Bool {
  cell = cell_at(number_of(key))
  is_peak_of(@city, @heatmap, @settings, cell) and unmet_of(key) == @heatmap.unmet_at(cell)
}

// They're the existing spots in some rows, once each.
spec fn Field.has_existing(self, spots: [ExistingSpot], start: Int, end: Int) -> Bool {
  spots.all_distinct(one => cell_at(one.place))
    and (every one in spots {
      start <= cell_at(one.place).row < end and @is_recorded_right(one)
    })
    and every spot in @existing {
      if @city.has(spot.cell) and start <= spot.cell.row < end {
        any one in spots { cell_at(one.place) == spot.cell }
      }
    }
}

internal spec fn Field.is_recorded_right(self, spot: ExistingSpot) -> Bool {
  cell = cell_at(spot.place)
  @city.has(cell)
    and @round().is_existing(cell)
    and (not fits_in_patch(@settings.separation) or spot.shortfall == @round().shortfall(cell, []))
}

// Before the line is sorted, each existing spot's key is at its own index.
spec fn Field.has_existing_keys(self, keys: [u64], spots: [ExistingSpot]) -> Bool {
  keys.size == spots.size and every index, key in keys {
    number_of(key) == index and unmet_of(key) == @heatmap.unmet_at(cell_at(spots[index].place))
  }
}

spec fn Field.has_patches(self, patches: [u32], spots: [ExistingSpot]) -> Bool {
  opaque
  if not fits_in_patch(@settings.separation) { return true }
  steps = @settings.separation - 1
  height = patch_height(steps)
  patches.size == spots.size * height and every index, one in spots {
    is_ride_patch(@city, patches[index * height..(index + 1) * height], cell_at(one.place), steps)
  }
}

// They're the contenders of some rows, in no particular order.
spec fn Contenders.are_from(self, field: Field, start: Int, end: Int) -> Bool {
  field.has_peaks(@peak_line.keys, start, end)
    and field.has_existing(@existing, start, end)
    and field.has_existing_keys(@existing_line.keys, @existing)
    and field.has_patches(@patches, @existing)
}

proof fn joined_patches(
  field: Field,
  first: [u32],
  first_spots: [ExistingSpot],
  second: [u32],
  second_spots: [ExistingSpot],
) {
  require field.has_patches(first, first_spots), field.has_patches(second, second_spots)
  claim field.has_patches(first + second, first_spots + second_spots)
}

proof fn joined_peaks(field: Field, first: [u64], second: [u64], middle: Int, end: Int) {
  require field.has_peaks(first, 0, middle), field.has_peaks(second, middle, end)
  claim field.has_peaks(first + second, 0, end)
}

spec fn is_ascending(keys: [u64]) -> Bool {
  every later in 0..keys.size {
    every earlier in 0..later { keys[earlier] <= keys[later] }
  }
}

// A key has an existing spot's place in its high half, and the inverse of its index in the low one.
spec fn is_key_for(key: u64, city: City, band: Band, existing: [Spot]) -> Bool {
  existing.get(~u32.wrap(key)) is some(spot)
    and spot.cell == cell_at(u32(key >> 32))
    and city.has(spot.cell)
    and band.rows.has(spot.cell.row)
}

// Of sorted keys, just one is kept for each high half.
proof fn one_for_each_place(keys: [u64]) {
  require is_ascending(keys)
  decreases keys.size

  spec kept = keys.deduped_by(key => key >> 32)
  claim every key in kept { keys.has(key) }
  claim every key in keys {
    any other in kept { other >> 32 == key >> 32 }
  }

  claim kept.all_distinct(key => key >> 32)

  if keys.size > 0 { one_for_each_place(keys[..keys.size - 1]) }
}

proof fn sorted_peaks(field: Field, keys: [u64], sorted: Contenders) {
  require field.has_peaks(keys, 0, field.city.layout.rows),
    is_permutation(sorted.peak_line.keys, keys),
    is_ascending(sorted.peak_line.keys)
  claim sorted.has_peaks_in_line(field)

  prove field.has_peaks(sorted.peak_line.keys, 0, field.city.layout.rows)
}

proof fn sorted_existing(field: Field, keys: [u64], sorted: Contenders) {
  spec line = sorted.existing_line.keys

  require field.has_existing(sorted.existing, 0, field.city.layout.rows),
    field.has_existing_keys(keys, sorted.existing)
  require is_permutation(line, keys), is_ascending(line)

  claim sorted.has_existing_in_line(field)

  prove every key in line {
    number_of(key) < sorted.existing.size
      and unmet_of(key) == field.heatmap.unmet_at(cell_at(sorted.existing[number_of(key)].place))
  }
}
