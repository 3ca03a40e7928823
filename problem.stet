// Why a call was refused. A refused call changes nothing.

import ./hex { Cell }

pub type Problem = off_grid(Cell) | overfull(Cell) | too_many_existing_spots

Problem is Shown {
  fn text(self) -> Text {
    match self {
      :off_grid(cell) => "cell {cell} is off the grid"
      :overfull(cell) => "cell {cell} has over 429,496.7295 orders, or couriers for that many"
      :too_many_existing_spots => "there are more existing spots than max_spots"
    }
  }
}
