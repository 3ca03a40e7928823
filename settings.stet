// What a caller can tune.

// A number of orders. Smoothing splits an order into ten-thousandths.
pub type Orders = Decimal(4)

// What one cell can hold, which is as many ten-thousandths as fit in a 32-bit vector lane.
pub type CellOrders = Orders where 0 <= it <= 429_496.7295

pub type CourierLoad = CellOrders where it > 0

pub data Settings {
  // Each pass spreads orders and couriers one cell further.
  passes: Size = 4,

  // How many of the recent orders one idle courier makes up for.
  orders_per_courier: CourierLoad = 1,
}
