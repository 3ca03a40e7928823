// What a caller can tune.

// A number of orders. Smoothing splits an order into ten-thousandths.
pub type Orders = Decimal(4)

// What one cell can hold, which is as many ten-thousandths as fit in a 32-bit vector lane.
pub type CellOrders = Orders where 0 <= it <= 429_496.7295

pub type CourierLoad = CellOrders where it > 0

pub type Separation = Size where it >= 1

pub type LongestRide = Size where it <= 100

pub data Settings {
  // Each pass spreads orders and couriers one cell further.
  passes: Size = 4,

  // How many of the recent orders one idle courier makes up for.
  orders_per_courier: CourierLoad = 1,

  max_spots: Size = 20,

  // The shortest ride from a new spot to any other, in steps from cell to cell.
  separation: Separation = 7,

  // How much more unmet demand a cell needs, after smoothing, to replace an existing spot. At four
  // passes, one order adds about 0.08 to its own cell.
  margin: CellOrders = 0.25,

  // The furthest that `dispatch` sends a courier, in steps. It has no effect on the advice.
  longest_ride: LongestRide = 20,

  // Whether orders in a cell where waiting is forbidden are counted in the nearest one that allows
  // it, by the ride, before smoothing.
  count_at_edge: Bool = false,
}

// A spot serves the cells within this many steps. It's the longest ride at which the areas of two
// separated spots can't overlap.
pub fn Settings.reach(self) -> Size { (@separation - 1) / 2 }

// How much more unmet demand it takes to be better than an existing spot, in ten-thousandths of an
// order. Even with a margin of 0, a tie isn't better.
internal fn Settings.head_start(self) -> Int { max(@margin.units, 1) }

// The least unmet demand that's a quarter of a courier's orders, in ten-thousandths of an order. A
// cell with that much is busy.
internal fn Settings.busy_unmet(self) -> u32 { u32(@orders_per_courier.units.ceil_div(4)) }
