// Checks what NOTES.md promises about the advice, over days in generated cities. These tests look
// only at what a caller sees, and don't say how the spots are chosen.

import random
import ./generated { any_city, any_scene, any_settings }
import ./plain { PlainCity, Scene }
import ./waitspots { OrderCount, Planner, Settings, Spot }

// One call, with everything that went in and came out.
data Round {
  city: PlainCity,
  scene: Scene,
  settings: Settings,
  before: List<Spot>,
  after: List<Spot>,
  planner: Planner,
}

// The city changes a little in each round. Half the time the orders do too, and otherwise they're
// all new.
fn each_round(seed: u32, check: fn(Round)) {
  var rng = random.new(seed), planner = Planner.new(), advice = List<Spot>()
  var twins = any_city(edit rng), scene = Scene {}
  settings = any_settings(edit rng)
  for _ in 0..5 {
    twins.change_at_random(edit rng)
    if rng.chance(0.5) { scene = any_scene(twins, edit rng) }
    scene.orders.push(OrderCount { cell: twins.any_cell(edit rng), count: 1 })

    before = advice
    advice = planner.advise(twins.real, scene.orders, scene.couriers, before, settings)
    check(Round { city: twins.plain, scene, settings, before, after: advice, planner })

    // Rule 7.
    expect planner.advise(twins.real, scene.orders, scene.couriers, advice, settings) == advice
  }
}

fn not_in(spots: [Spot], others: [Spot]) -> List<Spot> {
  spots.filter(spot => others.all(other => other.cell != spot.cell))
}

test "nobody is sent where waiting is forbidden" (seed: u32) {
  each_round(seed, round => {
    expect round.after.all(spot => round.city.can_wait(spot.cell))
  })
}

test "an allowed spot only goes for one that's better by the margin" (seed: u32) {
  each_round(seed, round => {
    var crowded_out = 0
    for lost in not_in(round.before, round.after).filter(spot => round.city.can_wait(spot.cell)) {
      unmet = round.planner.heatmap.unmet(lost.cell)
      better = round.after.filter(
        spot => spot.unmet > unmet and spot.unmet >= unmet + round.settings.margin
      )
      near = round.city.within(lost.cell, round.settings.separation - 1)
      if better.any(spot => near.has(spot.cell)) { continue }

      // With nothing better nearby, the list has to be full, and to have a better new spot for each
      // that it loses this way.
      crowded_out += 1
      expect round.after.size == round.settings.max_spots
      expect not_in(better, round.before).size >= crowded_out
    }
  })
}

test "a new spot is a peak that needs a courier, and is well away from the others" (seed: u32) {
  each_round(seed, round => {
    heatmap = round.planner.heatmap
    expect round.after.size <= round.settings.max_spots
    for spot in not_in(round.after, round.before) {
      expect spot.couriers >= 1 and spot.unmet > 0 and spot.unmet == heatmap.unmet(spot.cell)
      is_busy = spot.unmet * 4 >= round.settings.orders_per_courier
      for other in round.city.open_neighbors(spot.cell) {
        expect is_busy or not round.city.can_wait(other) or heatmap.unmet(other) <= spot.unmet
      }

      near = round.city.within(spot.cell, round.settings.separation - 1)
      expect round.after.count(other => near.has(other.cell)) == 1
    }
  })
}

test "the spots never ask for more couriers than there's work for, but for rounding" (seed: u32) {
  each_round(seed, round => {
    work = round.city.cells().sum(cell => round.planner.heatmap.unmet(cell))
    quarters = round.after.sum(spot => 4 * spot.couriers - 3)
    expect round.settings.orders_per_courier * quarters <= work * 4
  })
}

// The proofs leave ties open, so this is what shows that earlier calls don't decide one.
test "a planner that has been used gives a new one's advice" (seed: u32) {
  var rng = random.new(seed), used = Planner.new(), advice = List<Spot>()
  twins = any_city(edit rng)
  for _ in 0..6 {
    scene = any_scene(twins, edit rng)
    settings = any_settings(edit rng)
    advice.truncate(rng.below(settings.max_spots + 1))
    var fresh = Planner.new()
    expected = fresh.advise(twins.real, scene.orders, scene.couriers, advice, settings)
    advice = used.advise(twins.real, scene.orders, scene.couriers, advice, settings)
    expect advice == expected
  }
}
