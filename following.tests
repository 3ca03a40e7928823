// Shows the limits that README.md gives for couriers who follow the advice, round after round.

import ./helpers { at, orders_at }
import ./waitspots { Cell, City, Direction, Dispatch, IdleCourier, Planner, Settings, Spot }

// Who rides toward their spot's cell.
type Riders = sent_and_waiting | only_sent

// The orders stay at (20, 10), and the couriers start in a pack at (35, 10).
data Rush {
  orders: Size,
  couriers: Size,
  riders: Riders = :sent_and_waiting,
  settings: Settings = Settings {},
}

// Returns each round's plan. Those who ride take one step between rounds.
fn Rush.follow(self, rounds: Size) -> List<Dispatch> {
  city = City.new(60, 21)
  orders = [orders_at(20, 10, @orders)]
  var couriers = List.filled(@couriers, IdleCourier { cell: at(35, 10) })
  var planner = Planner.new(), spots = List<Spot>(), plans = List<Dispatch>()
  for _ in 0..rounds {
    plan = planner.dispatch(city, orders, couriers, spots, @settings)
    for number, placing in plan.placings {
      edit courier = couriers[number]
      courier.last_spot = placing.spot()
      spot = placing.spot() else continue
      if @riders is :sent_and_waiting or placing is :sent(_, _) {
        courier.cell = step_toward(courier.cell, spot)
      }
    }

    spots = plan.spots
    plans.push(plan)
  }

  plans
}

// Takes the first step that gets nearer, clockwise from east, or stays at the goal.
fn step_toward(cell: Cell, goal: Cell) -> Cell {
  steps = Direction.all.map(direction => cell.neighbor(direction))
  steps.first_where(next => next.distance(goal) < cell.distance(goal)) else cell
}

test "a spot gets twice the couriers that it needs unless those who are waiting ride on" {
  (riders, expected) = each((Riders.sent_and_waiting, 20), (Riders.only_sent, 40))
  plans = Rush { orders: 20, couriers: 60, riders }.follow(120)
  expect plans[119].placings.count(placing => placing is not :no_spot) == expected
}

test "a spot hops ahead of a pack of couriers unless the margin is larger" {
  (settings, expected) = each((Settings {}, 85), (Settings { margin: 0.5 }, 0))
  plans = Rush { orders: 30, couriers: 30, settings }.follow(100)
  var cells = plans.map(plan => plan.spots.map(spot => spot.cell))
  cells.dedup()
  expect cells.size - 1 == expected
}
