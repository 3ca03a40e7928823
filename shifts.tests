// Follows couriers through shifts in generated cities. Each round is compared with the plain
// version, and checked against what NOTES.md promises about placings.

import random
import ./generated { Twins, any_city, any_scene, any_settings }
import ./plain { Scene }
import ./waitspots { Dispatch, IdleCourier, OrderCount, Planner, Settings, Spot }

// One call, with everything that went in and came out.
data Round {
  city: Twins,
  orders: List<OrderCount>,
  couriers: List<IdleCourier>,
  existing: List<Spot>,
  settings: Settings,
  plan: Dispatch,
}

fn Round.scene(self) -> Scene {
  Scene { orders: @orders, couriers: @couriers.map(courier => courier.cell) }
}

// The first spots are anywhere, so that areas overlap and some ask for nobody. Between rounds, the
// city changes a little, and the couriers move, join or recall another spot.
fn each_round(seed: u32, check: fn(Round)) {
  var rng = random.new(seed), planner = Planner.new(), couriers = List<IdleCourier>()
  var city = any_city(edit rng), orders = List<OrderCount>()
  var settings = any_settings(edit rng)
  var existing = List.filled_by(rng.below(settings.max_spots + 1), _ => {
    Spot { cell: city.any_cell(edit rng), couriers: rng.below(3), unmet: 0 }
  })

  for round in 0..4 {
    city.change_at_random(edit rng)
    settings.longest_ride = [rng.below(4), rng.below(12), 20, 100][rng.below(4)]
    if round == 0 or rng.chance(0.5) { orders = any_scene(city, edit rng).orders }
    for _ in 0..rng.below(6) {
      cell = existing.get(rng.below(12))?.cell else city.any_cell(edit rng)
      couriers.extend(List.filled(1 + rng.below(3), IdleCourier { cell }))
    }

    rng.shuffle(edit couriers)
    for edit courier in couriers {
      courier.cell = city.plain.open_neighbors(courier.cell).get(rng.below(8)) else courier.cell
      if rng.chance(0.2) { courier.last_spot = existing.get(rng.below(4))?.cell }
    }

    plan = planner.dispatch(city.real, orders, couriers, existing, settings)
    check(Round { city, orders, couriers, existing, settings, plan })
    (existing, couriers) = (plan.spots, told(couriers, plan))
  }
}

fn told(couriers: [IdleCourier], plan: Dispatch) -> List<IdleCourier> {
  List.filled_by(couriers.size, i => IdleCourier {
    ..couriers[i],
    last_spot: plan.placings[i].spot(),
  })
}

test "the placings are the plain version's" (seed: u32) {
  each_round(seed, round => {
    expect round.plan
      == round.city.plain.dispatch(round.orders, round.couriers, round.existing, round.settings)
  })
}

test "the advice is just what `advise` gives" (seed: u32) {
  each_round(seed, round => {
    var planner = Planner.new()
    cells = round.scene().couriers
    expect round.plan.spots
      == planner.advise(round.city.real, round.orders, cells, round.existing, round.settings)
  })
}

test "no spot is mobbed, and nobody is sent across a barrier or too far" (seed: u32) {
  each_round(seed, round => {
    for number, spot in round.plan.spots {
      sent = round.plan.placings.count(placing => placing is :sent(cell, _) and cell == spot.cell)
      expect sent <= spot.couriers and round.plan.lacking[number] == spot.couriers - sent
    }

    for number, placing in round.plan.placings {
      :sent(cell, steps) = placing else continue
      expect round.plan.spots.any(spot => spot.cell == cell) and round.city.plain.can_wait(cell)
      expect steps <= round.settings.longest_ride
      expect round.city.plain.rides_from(round.couriers[number].cell).get(cell) == steps
    }
  })
}

test "no spot lacks a courier while one who's available is within the longest ride" (seed: u32) {
  each_round(seed, round => {
    Dispatch { spots, placings, lacking } = round.plan
    areas = round.city.plain.areas(round.scene(), spots, round.settings)
    for number, placing in placings {
      cell = round.couriers[number].cell
      if placing is :sent(_, _) { continue }
      if areas.owners.get(cell) is some(home) {
        waiting = placings.count(other => other is :waiting(at, _) and at == spots[home].cell)
        if spots[home].couriers > 0 or waiting <= areas.keeps[home] { continue }
        sent_out = round.couriers.count(other => areas.owners.get(other.cell) == home) - waiting
        if sent_out >= areas.excesses[home] { continue }
      }

      for spot, rides in areas.rides {
        if rides.get(cell) is some(steps) and steps <= round.settings.longest_ride {
          expect lacking[spot] == 0
        }
      }
    }
  })
}

test "a spot that spares anyone is left at most half a courier short" (seed: u32) {
  each_round(seed, round => {
    heatmap = round.city.plain.heatmap(round.scene(), round.settings)
    owners = round.city.plain.areas(round.scene(), round.plan.spots, round.settings).owners
    load = round.settings.orders_per_courier.units

    var shortfalls = List.filled(round.plan.spots.size, 0), sparing = List<Int>()
    for cell, spot in owners {
      shortfalls[spot] += heatmap.demand[cell] - heatmap.supply[cell]
    }

    for number, courier in round.couriers {
      :sent(to, _) = round.plan.placings[number] else continue
      home = owners.get(courier.cell) else continue
      shortfalls[home] += load
      if courier.last_spot != to { sparing.push(home) }
    }

    expect sparing.all(spot => 2 * shortfalls[spot] <= load)
  })
}

test "asking again with the spots and placings just returned changes nothing" (seed: u32) {
  each_round(seed, round => {
    var planner = Planner.new()
    couriers = told(round.couriers, round.plan)
    expect planner.dispatch(
      round.city.real, round.orders, couriers, round.plan.spots, round.settings,
    ) == round.plan
  })
}
