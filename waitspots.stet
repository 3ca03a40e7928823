// Recommends where idle couriers should wait, on a hexagonal grid of a city.

pub module

import ./hex

pub type Cell = hex.Cell
pub type Direction = hex.Direction
