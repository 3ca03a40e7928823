// Recommends where idle couriers should wait, on a hexagonal grid of a city.

pub module
