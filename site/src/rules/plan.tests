import ./helpers { at, chain, random_land, ring, row }

test "by load, a relay gets another turn for every six sensors behind it" {
  plan = Plan(chain(13), :by_load)
  expect [1, 2, 7, 8, 13].map(sensor => plan.turns_of(sensor).size) == [3, 2, 2, 1, 1]
}

test "otherwise every sensor gets one turn, unless it's cut off" (seed: u32) {
  plan = Plan(random_land(seed), :one_each)
  for station, relay in plan.tree.relays {
    expect plan.turns_of(station).size == (if relay is none { 0 } else { 1 })
  }
}

test "on open ground, the only speaker near a receiver is its sender" (
  seed: u32,
  sharing: Sharing,
) {
  ground = Land { ..random_land(seed), hills: [], range: 120 }
  for slot in Plan(ground, sharing).slots {
    for link in slot {
      heard = slot.filter(other => ground.distance_squared(other.from, link.to) <= 180 * 180)
      expect heard == [link]
    }
  }
}

test "sensors that stand on the same spot take turns" {
  expect Plan(Land { stations: List.filled(5, at(9, 9)) }, :one_each).slots.size == 4
}

expect Plan(chain(0), :by_load).slots.is_empty()

expect Plan(chain(7), :one_each).rivals_of(4) == [2, 3, 5, 6]
expect Plan(chain(7), :one_each).rivals_of(0).is_empty()

// In floats, and from the slots themselves.
fn highest_strain(plan: Plan) -> F64 {
  strains = plan.slots.flat_map(slot => slot).map(link => {
    served = 1 + plan.dependents[link.from]
    must_send = F64(served * plan.slots.size) * 0.9 / F64(plan.interval)
    must_send / F64(plan.turns_of(link.from).size * (if served == 1 { 8 } else { 12 }))
  })

  strains.max() else 0.0
}

test "turns as needed do at least as well as either other sharing" (seed: u32, seconds: u8) {
  // Most of these lands only need extra turns at the shorter intervals.
  (ground, interval) = (random_land(seed), Interval(3 + seconds % each(6, 38)))
  (one_each, by_load) = (Plan(ground, :one_each, interval), Plan(ground, :by_load, interval))
  plan = Plan(ground, :as_needed, interval)
  (strain, limit) = (highest_strain(plan), 0.9 + 1e-9)
  if highest_strain(one_each) < limit { expect plan.slots == one_each.slots }
  if highest_strain(by_load) < limit {
    expect strain < limit and plan.slots.size <= by_load.slots.size
  }

  expect strain < limit or strain < min(highest_strain(one_each), highest_strain(by_load)) + 1e-9
}

test "the two other sharings have the same slots at any interval" (seed: u32, interval: Interval) {
  (ground, sharing) = (random_land(seed), each(Sharing.one_each, Sharing.by_load))
  expect Plan(ground, sharing, interval).slots == Plan(ground, sharing).slots
}

test "where extra turns can't help, none are given" {
  plan = Plan(ring(), :as_needed, 3)
  expect plan.percent() == 113 and plan.slots == Plan(ring(), :one_each, 3).slots
}

// One turn each gives this row 110%, and turns by load 120%.
expect Plan(row(11), :as_needed, 3).percent() == 100

expect Plan(chain(0), :as_needed).slots.is_empty()
