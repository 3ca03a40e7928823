// Finds the cells within a ride of another, going round closed boundaries.

part proofs/rides

import ./bitmap { has_lane }
import ./city { City, Exits, lean, one_step_further, six_neighbors }
import ./hex { Cell, Lane, index_is_unique, lanes }

// The bits of a slot's flags. Six of them say which of the cell's sides are open.
const east: u8 = 1
const west: u8 = 2
const above: u8 = 4
const below: u8 = 8
const slanted_above: u8 = 16
const slanted_below: u8 = 32
const is_in_odd_row: u8 = 64
const is_found: u8 = 128

// `is_found` is set for just the slots in `found`. So a search only costs as much as it finds.
internal type RideFinder {
  flags: List<u8> = [],
  internal readonly found: List<u32> = [],

  // Where the slots that the last step found begin.
  ring_start: Size = 0,

  // The cells in those slots, and the ride that they're within.
  internal readonly cells: ProofOnly<List<Cell>> = proof_only([]),
  internal readonly from: ProofOnly<Cell> = proof_only(Cell { column: 0, row: 0 }),
  internal readonly steps: ProofOnly<Int> = proof_only(0),
}

internal fn RideFinder.new() -> RideFinder { RideFinder {} }

// Gets ready to search a city.
internal simd fn RideFinder.reset(edit self, city: City) {
  claim @is_ready(city)

  @found.clear()
  @flags.clear()
  @cells = proof_only([])
  for row in 0..city.rows() {
    for tile in 0..city.layout.tiles() {
      invariant is_flagged_up_to(city, @flags, tile * lanes, row)

      exits = city.exits(tile, row)
      var flags = [u8(0); lanes]
      for lane in 0..lanes {
        invariant every k in 0..lane { is_flagged(city, flags[k], tile * lanes + k, row, false) }

        prove city.has_exits(exits, tile * lanes + lane, row)
        flags[lane] = flags_of(exits, lane, row % 2 == 1)
      }

      @flags.extend(flags)
    }
  }
}

inline fn flags_of(exits: Exits, lane: Lane, is_odd: Bool) -> u8 {
  claim ((result & east) != 0) == has_bit(exits.east, lane)
  claim ((result & west) != 0) == has_bit(exits.west, lane)
  claim ((result & above) != 0) == has_bit(exits.above, lane)
  claim ((result & below) != 0) == has_bit(exits.below, lane)
  claim ((result & slanted_above) != 0) == has_bit(exits.slanted_above, lane)
  claim ((result & slanted_below) != 0) == has_bit(exits.slanted_below, lane)
  claim ((result & is_in_odd_row) != 0) == is_odd and (result & is_found) == 0

  (if is_odd { is_in_odd_row } else { 0 })
    | (if has_lane(exits.east, lane) { east } else { 0 })
    | (if has_lane(exits.west, lane) { west } else { 0 })
    | (if has_lane(exits.above, lane) { above } else { 0 })
    | (if has_lane(exits.below, lane) { below } else { 0 })
    | (if has_lane(exits.slanted_above, lane) { slanted_above } else { 0 })
    | (if has_lane(exits.slanted_below, lane) { slanted_below } else { 0 })
}

// Sets `found` to the slots that are at most `steps` from a cell, nearest first.
internal fn RideFinder.search(edit self, city: City, from: Cell, steps: Size) {
  proved require @is_ready(city), city.has(from)
  claim @has_searched(city) and @from == from and @steps == steps

  @forget(proof_only(city))
  @visit(true, city.layout.slot_of(from), proof_only(city), proof_only(from))
  @ring_start = 0
  (@from, @steps) = (proof_only(from), proof_only(0))
  @go_further(city, steps)
}

// Carries the last search on for some more steps.
internal fn RideFinder.go_further(edit self, city: City, steps: Size) {
  proved require @has_searched(city), @steps <= 1 << 56
  claim @has_searched(city) and @from == old @from and @steps == old @steps + steps

  for done in 0..steps {
    invariant @is_ready(city)
      and @from == old @from
      and @steps == old @steps
      and @has_passed(city, @ring_start)

    // Each turn of the loop makes the ride one step longer.
    invariant lists_ride(city, @cells, @from, @steps + done)

    ring_end = @found.size
    if @ring_start == ring_end {
      proof nowhere_further(city, @cells, @from, @steps + done, @steps + steps)
      break
    }

    spec inner = @cells
    for index in @ring_start..ring_end {
      invariant every cell: Cell {
        @cells.has(cell) == (inner.has(cell) or is_next_to(city, inner[..index], cell))
      }

      @visit_neighbors(city, index)
    }

    proof next_ring(city, inner, @cells, @from, @steps + done)
    @ring_start = ring_end
  }

  @steps = proof_only(@steps + steps)
}

// The cells whose shortest ride from one cell is just `steps` long. It holds all that's needed to
// go on from there, so the searches from many cells can take turns with one finder.
internal type Ring {
  internal readonly steps: Size = 0,
  internal readonly slots: List<u32>,

  // The ring that's one step nearer.
  inner_slots: List<u32> = [],

  // The cells in those slots.
  internal readonly cells: ProofOnly<List<Cell>>,
  inner_cells: ProofOnly<List<Cell>> = proof_only([]),
}

internal fn Ring.new(city: City, from: Cell) -> Ring {
  claim result.is_around(city, from) and result.steps == 0

  Ring { slots: [u32(city.layout.slot_of(from))], cells: proof_only([from]) }
}

// Moves a ring one step further out.
internal fn RideFinder.widen(edit self, city: City, edit ring: Ring, from: ProofOnly<Cell>) {
  proved require @is_ready(city), ring.is_around(city, from)
  claim @is_ready(city) and ring.is_around(city, from) and ring.steps == old ring.steps + 1

  // A step only leads to the next ring, or else to this one or the last, which are marked first.
  @forget(proof_only(city))
  @visit_all(ring.inner_slots, proof_only(city), ring.inner_cells)
  start = @found.size
  @visit_all(ring.slots, proof_only(city), ring.cells)
  end = @found.size
  spec known = @cells
  prove every cell: Cell { known[start..].has(cell) == ring.cells.has(cell) }

  for index in start..end {
    invariant @is_ready(city) and known.is_prefix_of(@cells)
    invariant every cell: Cell {
      @cells.has(cell) == (known.has(cell) or is_next_to(city, known[start..index], cell))
    }

    @visit_neighbors(city, index)
  }

  prove every cell: Cell {
    @cells[end..].has(cell) == (is_next_to(city, ring.cells, cell) and not known.has(cell))
  }

  proof ring_follows(city, from, ring.steps, ring.inner_cells, ring.cells, @cells[end..])
  swap(edit ring.slots, edit ring.inner_slots)
  ring.slots.clear()
  ring.slots.extend(@found[end..])
  (ring.inner_cells, ring.cells) = (ring.cells, proof_only(@cells[end..]))
  ring.steps += 1
}

inline fn RideFinder.visit_all(
  edit self,
  slots: [u32],
  city: ProofOnly<City>,
  cells: ProofOnly<List<Cell>>,
) {
  proved require @is_ready(city), are_slots_of(city, slots, cells)
  claim @is_ready(city) and (old @cells).is_prefix_of(@cells)
  claim every cell: Cell {
    @cells.has(cell) == ((old @cells).has(cell) or cells.has(cell))
  }

  for done, slot in slots { @visit(true, slot, city, proof_only(cells[done])) }
}

inline fn RideFinder.forget(edit self, city: ProofOnly<City>) {
  proved require @is_ready(city)
  claim @is_ready(city) and @cells.is_empty()

  for done, slot in @found {
    spec earlier = @flags
    @flags[slot] &= ~is_found
    proof remarked(city, earlier, @cells[done..], @flags, @cells[done + 1..], @cells[done])
  }

  @found.clear()
  @cells = proof_only([])
}

inline fn RideFinder.visit_neighbors(edit self, city: City, index: Size) {
  proved require @is_ready(city), index < @cells.size
  claim @is_ready(city) and @continues(old self)
  claim every other: Cell {
    @cells.has(other) == ((old @cells).has(other) or city.joins((old @cells)[index], other))
  }

  stride = city.layout.stride()
  slot = Int(@found[index])
  flags = @flags[slot]
  slanted = slot + lean(Int((flags & is_in_odd_row) != 0))

  spec cell = @cells[index]
  spec (column, row) = (cell.column, cell.row)
  spec aside = if row.floor_mod(2) == 1 { column + 1 } else { column - 1 }
  prove has_sides(city, flags, column, row)
  prove slanted == row * stride + aside
  proof six_neighbors(city, cell)

  map: ProofOnly<City> = proof_only(city)
  @visit((flags & east) != 0, slot + 1, map, proof_only(Cell { column: column + 1, row }))
  @visit((flags & west) != 0, slot - 1, map, proof_only(Cell { column: column - 1, row }))
  @visit((flags & above) != 0, slot - stride, map, proof_only(Cell { column, row: row - 1 }))
  @visit((flags & below) != 0, slot + stride, map, proof_only(Cell { column, row: row + 1 }))
  @visit(
    (flags & slanted_above) != 0,
    slanted - stride,
    map,
    proof_only(Cell { column: aside, row: row - 1 }),
  )
  @visit(
    (flags & slanted_below) != 0,
    slanted + stride,
    map,
    proof_only(Cell { column: aside, row: row + 1 }),
  )
}

// Adds a cell's slot to `found`, if the way there is open and it's new.
inline fn RideFinder.visit(
  edit self,
  is_open: Bool,
  slot: Int,
  city: ProofOnly<City>,
  cell: ProofOnly<Cell>,
) {
  proved require @is_ready(city),
    not is_open or (city.has(cell) and slot == city.layout.slot_at(cell))
  claim @is_ready(city) and @continues(old self)
  claim every other: Cell {
    @cells.has(other) == ((old @cells).has(other) or (is_open and other == cell))
  }

  if not is_open { return }
  if (@flags[slot] & is_found) != 0 { return }
  @flags[slot] |= is_found
  @found.push(u32(slot))
  @cells = proof_only(@cells + [cell])
  proof remarked(city, old @flags, old @cells, @flags, @cells, cell)
}

// It has been reset for a city, and `found` has the slots of `cells`, once each.
internal spec fn RideFinder.is_ready(self, city: City) -> Bool {
  marks_just(city, @flags, @cells) and @lists_cells(city)
}

internal spec fn RideFinder.lists_cells(self, city: City) -> Bool {
  @found.size == @cells.size and @cells.all_distinct(cell => cell) and every index, cell in @cells {
    city.has(cell) and @found[index] == city.layout.slot_at(cell)
  }
}

// It has found just the cells that are within its ride, and can go further.
internal spec fn RideFinder.has_searched(self, city: City) -> Bool {
  @is_ready(city)
    and @steps >= 0
    and lists_ride(city, @cells, @from, @steps)
    and @has_passed(city, @ring_start)
}

// The first cells have no open neighbors that are still to be found.
spec fn RideFinder.has_passed(self, city: City, count: Size) -> Bool {
  count <= @cells.size and every cell: Cell {
    if is_next_to(city, @cells[..count], cell) { @cells.has(cell) }
  }
}

spec fn RideFinder.continues(self, earlier: RideFinder) -> Bool {
  earlier.cells.is_prefix_of(@cells)
    and @ring_start == earlier.ring_start
    and @from == earlier.from
    and @steps == earlier.steps
}

internal spec fn are_slots_of(city: City, slots: [u32], cells: [Cell]) -> Bool {
  slots.size == cells.size
    and every index, cell in cells { city.has(cell) and slots[index] == city.layout.slot_at(cell) }
}

// It has just the cells at its ride from one, and can go further.
internal spec fn Ring.is_around(self, city: City, from: Cell) -> Bool {
  opaque

  claim if result {
    are_slots_of(city, @slots, @cells) and is_ring(city, @cells, from, @steps)
  }

  are_slots_of(city, @slots, @cells)
    and are_slots_of(city, @inner_slots, @inner_cells)
    and is_ring(city, @cells, from, @steps)
    and is_ring(city, @inner_cells, from, @steps - 1)
}

internal spec fn is_ring(city: City, cells: [Cell], from: Cell, steps: Int) -> Bool {
  every cell: Cell { cells.has(cell) == city.is_exactly(from, steps, cell) }
}
