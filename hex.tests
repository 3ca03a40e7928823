import ./helpers { at }
import ./plain { PlainCity }

fn neighbors_text(cell: Cell) -> Text {
  Direction.all.map(direction => "{cell.neighbor(direction)}").join(" ")
}

test neighbors_text {
  Cell { column: 5, row: 2 }  => "(6, 2) (5, 3) (4, 3) (4, 2) (4, 1) (5, 1)"
  Cell { column: 5, row: 3 }  => "(6, 3) (6, 4) (5, 4) (4, 3) (5, 2) (6, 2)"
  Cell { column: 0, row: -1 } => "(1, -1) (1, 0) (0, 0) (-1, -1) (0, -2) (1, -2)"
}

test "the distance is the ride's length on open ground" {
  start = at(4, each(3, 4))
  open_ground = PlainCity { columns: 9, rows: 9 }
  for steps in 0..8 {
    reached = open_ground.within(start, steps)
    expect open_ground.cells().all(cell => reached.has(cell) == (start.distance(cell) <= steps))
  }
}

fn expect_sound_slot(layout: Layout, cell: Cell) {
  slot = layout.slot_of(cell)
  expect layout.cell(slot) == cell
  expect slot < layout.slot_count() and slot % lanes == cell.column % lanes
}

test "every cell has its own slot, and every row begins a tile" {
  layout = Layout { columns: each(1, 2, 3, 31, 32, 33), rows: each(1, 2, 3, 8) }
  for row in 0..layout.rows {
    for column in 0..layout.columns { expect_sound_slot(layout, Cell { column, row }) }
  }
}

test "the largest grid's slots fit in 32 bits" {
  layout = Layout { columns: 65_000, rows: 65_000 }
  expect_sound_slot(layout, Cell { column: 64_999, row: 64_999 })
  expect layout.slot_count() < 1 << 32
}

test "a cell off the grid has no slot" {
  (column, row) = each((-1, 0), (0, -1), (4, 0), (0, 3), (Int.max_value(), Int.min_value()))
  expect Layout { columns: 4, rows: 3 }.slot(Cell { column, row }) is none
}
