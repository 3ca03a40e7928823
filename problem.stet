// Why a call was refused. A refused call changes nothing.

import ./hex { Cell }

pub type Problem = off_grid(Cell)

Problem is Shown {
  fn text(self) -> Text {
    match self {
      :off_grid(cell) => "cell {cell} is off the grid"
    }
  }
}
