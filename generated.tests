// Generates cities, scenes and settings, for tests that compare the package with its plain version.

import random
import ./city { City }
import ./hex { Cell, Direction }
import ./helpers { at }
import ./plain { PlainCity, Scene, beside }
import ./settings { Orders, Settings }
import ./tally { OrderCount }

// One city in both forms, with a way to make each change to both.
pub data Twins { real: City, plain: PlainCity }

pub fn Twins.new(columns: Int, rows: Int) -> Twins {
  Twins { real: City.new(columns, rows), plain: PlainCity { columns, rows } }
}

pub fn Twins.any_cell(self, edit rng: random.Rng) -> Cell {
  at(rng.below(@plain.columns), rng.below(@plain.rows))
}

pub fn Twins.change_at_random(edit self, edit rng: random.Rng) {
  cell = @any_cell(edit rng)
  direction = Direction.all[rng.below(6)]
  other = beside(cell, direction)
  match rng.below(12) {
    0 => {
      @real.close_around(each_cell => is_west_of(each_cell, cell))
      for a in @plain.cells() {
        for b in @plain.open_neighbors(a) {
          if is_west_of(a, cell) != is_west_of(b, cell) { @plain.closed.extend([(a, b), (b, a)]) }
        }
      }
    }
    1..=4 => {
      @real.close(cell, direction)
      @plain.closed.extend([(cell, other), (other, cell)])
    }
    5..=7 => if @plain.has(other) {
      @real.open(cell, direction)
      @plain.closed.retain(pair => pair != (cell, other) and pair != (other, cell))
    }
    8..=10 => {
      @real.forbid_waiting(cell)
      @plain.forbidden.add(cell)
    }
    else => {
      @real.allow_waiting(cell)
      @plain.forbidden.retain(banned => banned != cell)
    }
  }
}

// Forbids waiting in a block of cells, which may be cut by barriers or be the whole city.
pub fn Twins.add_zone(edit self, edit rng: random.Rng) {
  middle = @any_cell(edit rng)
  (across, down) = (rng.below(6), rng.below(4))
  for cell in @plain.cells() {
    if (cell.column - middle.column).abs() <= across and (cell.row - middle.row).abs() <= down {
      @real.forbid_waiting(cell)
      @plain.forbidden.add(cell)
    }
  }
}

// Whether a cell is west of a slanted line through another.
fn is_west_of(cell: Cell, line: Cell) -> Bool {
  cell.column < line.column + (cell.row - line.row) * (line.row % 3 - 1)
}

// Some are over one or two vectors wide, and some have a no-waiting zone.
pub fn any_city(edit rng: random.Rng) -> Twins {
  columns =
    [1 + rng.below(19), 1 + rng.below(19), 30 + rng.below(6), 62 + rng.below(5)][rng.below(4)]
  var twins = Twins.new(columns, 1 + rng.below(if columns < 40 { 10 } else { 5 }))
  if rng.chance(0.3) { twins.add_zone(edit rng) }
  for _ in 0..rng.below(30) { twins.change_at_random(edit rng) }
  twins
}

// Some scenes are sparse and some crowded, and the small counts make ties likely.
pub fn any_scene(twins: Twins, edit rng: random.Rng) -> Scene {
  var scene = Scene {}
  most = [2, 4, 40][rng.below(3)]
  for _ in 0..rng.below(30) {
    scene.orders.push(OrderCount { cell: twins.any_cell(edit rng), count: rng.below(most) })
  }

  for _ in 0..rng.below(20) { scene.couriers.push(twins.any_cell(edit rng)) }
  scene
}

pub fn any_settings(edit rng: random.Rng) -> Settings {
  Settings {
    passes: rng.below(5),
    orders_per_courier: Orders.units([3_333, 10_000, 10_000, 25_000][rng.below(4)]),
    max_spots: rng.below(9),
    separation: 1 + rng.below([7, 7, 20][rng.below(3)]),
    margin: Orders.units([0, 1, 2_500, 10_000, 50_000][rng.below(5)]),
    count_at_edge: rng.chance(0.4),
  }
}
