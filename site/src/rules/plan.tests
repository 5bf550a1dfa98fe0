import ./helpers { at, chain, random_land }

test "by load, a relay gets another turn for every six sensors behind it" {
  plan = Plan(chain(13), :by_load)
  expect [1, 2, 7, 8, 13].map(sensor => plan.slots_of(sensor).size) == [3, 2, 2, 1, 1]
}

test "otherwise every sensor gets one turn, unless it's cut off" (seed: u32) {
  plan = Plan(random_land(seed), :one_each)
  for station, relay in plan.tree.relays {
    expect plan.slots_of(station).size == (if relay is none { 0 } else { 1 })
  }
}

test "on open ground, the only speaker near a receiver is its sender" (
  seed: u32,
  sharing: Sharing,
) {
  ground = Land { ..random_land(seed), hills: [], range: 120 }
  for slot in Plan(ground, sharing).slots {
    for link in slot {
      heard = slot.filter(other => ground.distance_squared(other.from, link.to) <= 180 * 180)
      expect heard == [link]
    }
  }
}

test "sensors that stand on the same spot take turns" {
  expect Plan(Land { stations: List.filled(5, at(9, 9)) }, :one_each).slots.size == 4
}

expect Plan(chain(0), :by_load).slots.is_empty()

expect Plan(chain(7), :one_each).rivals_of(4) == [2, 3, 5, 6]
expect Plan(chain(7), :one_each).rivals_of(0).is_empty()

test "the two other sharings have the same slots at any interval" (seed: u32, interval: Interval) {
  (ground, sharing) = (random_land(seed), each(Sharing.one_each, Sharing.by_load))
  expect Plan(ground, sharing, interval).slots == Plan(ground, sharing).slots
}
