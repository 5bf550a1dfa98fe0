import ./helpers { at, random_land, ring, row }
import ./land { Land }
import ./plan { Plan, Sharing }

// The number of slots, the bottleneck and its strain.
fn summary(plan: Plan) -> (Int, Int, Int) {
  worst = plan.bottleneck else panic("somebody has a route")
  (plan.slots.size, worst.sensor, worst.strain.percent())
}

// This is none if the plan keeps up, and otherwise holds the interval that it needs, if any will
// do.
fn warning(plan: Plan) -> Interval?? {
  plan.overloaded().map(worst => worst.strain.interval_needed(plan.interval))
}

test "a row of ten is at exactly 100%, which isn't too high" {
  plan = Plan(row(10), :one_each, 3)
  expect summary(plan) == (4, 1, 100) and warning(plan) is none
}

test "a row of eleven can't keep up, and turns by load make it worse" {
  plan = Plan(row(11), :one_each, 3)
  expect summary(plan) == (4, 1, 110) and warning(plan) is some(some(4))
  expect [2, 11].map(sensor => plan.strain_of(sensor)?.percent()) == [100, 15]
  expect summary(Plan(row(11), :by_load, 3)) is (_, 6, 120)
}

test "a turn only carries eight for a sensor that relays for nobody, and a tie goes to the first" {
  plan = Plan(ring(), :one_each, 3)
  expect summary(plan) == (30, 1, 113) and warning(plan) is some(some(4))
  slower = Plan(ring(), :one_each, 4)
  expect summary(slower) == (30, 1, 85) and warning(slower) is none
}

test "strains that round to the same percent aren't a tie" {
  // Sensor 1 is at 0.5625%, and sensor 2 at 0.75%.
  land = Land { stations: [at(0, 0), at(-100, 0), at(100, 0), at(200, 0)], range: 100 }
  plan = Plan(land, :one_each, 40)
  expect plan.strain_of(1)?.percent() == 1 and summary(plan) == (2, 2, 1)
}

test "the base and a sensor that's cut off have no strain" {
  plan = Plan(Land { stations: [at(0, 0), at(600, 0)] }, :one_each)
  expect plan.bottleneck is none and plan.strain_of(0) is none and plan.strain_of(1) is none
  expect summary(Plan(Land { stations: [at(0, 0), at(600, 0), at(100, 0)] }, :one_each))
    == (1, 2, 1)
}

// These need 39.975 s, exactly 40.5 s, and exactly 39 s.
expect Strain(40, 1, 13, 14).interval_needed(14) == 40
expect Strain(44, 1, 12, 14).interval_needed(14) is none
expect Strain(39, 1, 13, 14).interval_needed(14) == 39

// The ticket's words, in floats.
fn plain_strain(plan: Plan, sensor: Station, interval: Int) -> F64 {
  stations = List.filled_by(plan.land.stations.size, station => station)
  served = stations.count(other => plan.tree.route(other).has(sensor))
  must_send = F64(served) * F64(plan.slots.size) * 0.9 / F64(interval)
  must_send / F64(plan.slots_of(sensor).size * (if served == 1 { 8 } else { 12 }))
}

test "strains, the bottleneck and the interval that it needs are as a plain sum finds them" (
  seed: u32,
  sharing: Sharing,
  interval: Interval,
) {
  plan = Plan(random_land(seed), sharing, interval)
  routed = List
    .filled_by(plan.land.stations.size, station => station)
    .filter(station => plan.tree.relays[station] is not none)
  strains = routed.map(sensor => plain_strain(plan, sensor, interval))
  for k, sensor in routed {
    expect plan.strain_of(sensor)?.percent() == (strains[k] * 100.0 - 1e-9).ceil().to_int()
  }

  highest = strains.max() else 0.0
  expect plan.bottleneck?.sensor
    == strains.find_where(it => it > highest - 1e-9).map(k => routed[k])
  expect (warning(plan) is not none) == (highest > 1.0 + 1e-9)
  if warning(plan) is some(needed) {
    expect needed.map(it => Int(it)) == List
      .filled_by(38, k => Int(k) + 3)
      .first_where(other => routed.all(sensor => plain_strain(plan, sensor, other) < 1.0 + 1e-9))
  }
}
