// The map: which boundaries between cells are closed, and where waiting is forbidden.

import ./hex { Cell, Direction, Layout, Side }
import ./problem { Problem }

// The bits of a slot's flags. Each boundary is recorded only in the earlier of its two slots, so it
// can't be open one way and closed the other. Padding has no flags, and the grid's rim is closed.
internal const east_is_open: u8 = 1
internal const south_east_is_open: u8 = 2
internal const south_west_is_open: u8 = 4
internal const waiting_is_allowed: u8 = 8

pub type City { internal readonly layout: Layout, internal readonly flags: List<u8> }
  where flags.size == layout.slot_count()
  // Nothing lifts a ban on waiting by accident.
  claim every pub method except [allow_waiting] { @keeps_bans_of(old self) }

// Makes a city with no barriers, in which couriers may wait anywhere.
pub fn City.new(columns: Side, rows: Side) -> City {
  layout = Layout { columns, rows }
  var flags = List.filled(layout.slot_count(), u8(0))
  for row in 0..rows {
    for column in 0..columns {
      cell = Cell { column, row }
      slot = layout.slot(cell) else panic("the loops stay on the grid")
      flags[slot] = waiting_is_allowed
      for direction in onward {
        if layout.has(cell.neighbor(direction)) { flags[slot] |= boundary_bit(direction) }
      }
    }
  }

  City { layout, flags }
}

pub fn City.columns(self) -> Side { @layout.columns }

pub fn City.rows(self) -> Side { @layout.rows }

pub fn City.has(self, cell: Cell) -> Bool { @layout.has(cell) }

// Whether a courier may wait in a cell. Nobody may wait off the grid.
pub fn City.can_wait(self, cell: Cell) -> Bool {
  @layout.slot(cell) is some(slot) and (@flags[slot] & waiting_is_allowed) != 0
}

// Keeps spots out of a cell. Its orders still count, and couriers can still ride through it.
pub fn City.forbid_waiting(edit self, cell: Cell) fails Problem {
  claim not @can_wait(cell)

  @set_flag(@slot(cell), waiting_is_allowed, false)
}

pub fn City.allow_waiting(edit self, cell: Cell) fails Problem {
  claim every other: Cell {
    other == cell or @can_wait(other) == (old self).can_wait(other)
  }

  @set_flag(@slot(cell), waiting_is_allowed, true)
}

// Whether a courier can ride straight from a cell to its neighbor.
pub fn City.is_open(self, cell: Cell, direction: Direction) -> Bool {
  here = @layout.slot(cell) else return false
  there = @layout.slot(cell.neighbor(direction)) else return false
  (@flags[min(here, there)] & boundary_bit(direction)) != 0
}

// Closes the boundary between a cell and its neighbor, both ways. The grid's rim is always closed.
pub fn City.close(edit self, cell: Cell, direction: Direction) fails Problem {
  claim not @is_open(cell, direction)

  here = @slot(cell)
  there = @layout.slot(cell.neighbor(direction)) else return
  @set_flag(min(here, there), boundary_bit(direction), false)
}

// Opens the boundary between a cell and its neighbor, both ways, as for a bridge.
pub fn City.open(edit self, cell: Cell, direction: Direction) fails Problem {
  here = @slot(cell)
  there = @slot(cell.neighbor(direction))
  @set_flag(min(here, there), boundary_bit(direction), true)
}

// Closes every boundary between a region and the rest of the city. To draw a river with no gaps,
// say which cells are on one side of it.
pub fn City.close_around(edit self, is_inside: fn(Cell) -> Bool) {
  for row in 0..@rows() {
    invariant @keeps_bans_of(old self)

    for column in 0..@columns() {
      invariant @keeps_bans_of(old self)

      cell = Cell { column, row }
      slot = @layout.slot(cell) else panic("the loops stay on the grid")
      cell_is_inside = is_inside(cell)
      for direction in onward {
        invariant @keeps_bans_of(old self)

        neighbor = cell.neighbor(direction)
        if @has(neighbor) and is_inside(neighbor) != cell_is_inside {
          @set_flag(slot, boundary_bit(direction), false)
        }
      }
    }
  }
}

internal fn City.slot(self, cell: Cell) -> Size fails Problem {
  @layout.slot(cell) else fail :off_grid(cell)
}

fn City.set_flag(edit self, slot: Size, bit: u8, is_set: Bool) {
  @flags[slot] = if is_set { @flags[slot] | bit } else { @flags[slot] & ~bit }
}

// The directions that lead to a later slot.
const onward: [Direction; 3] = [:east, :south_east, :south_west]

table boundary_bit(direction: Direction) -> u8 {
  :east or :west             => east_is_open
  :south_east or :north_west => south_east_is_open
  :south_west or :north_east => south_west_is_open
}

spec fn City.keeps_bans_of(self, earlier: City) -> Bool {
  @layout == earlier.layout and every slot, flags in earlier.flags {
    (flags & waiting_is_allowed) != 0 or (@flags[slot] & waiting_is_allowed) == 0
  }
}
