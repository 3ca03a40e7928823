// Recommends where idle couriers should wait, on a hexagonal grid of a city.

pub module

import ./city
import ./hex
import ./problem

pub type Side = hex.Side

pub type Cell = hex.Cell
pub type Direction = hex.Direction
pub type City = city.City
pub type Problem = problem.Problem
