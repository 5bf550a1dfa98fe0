import ./helpers { chain, random_land, ring, row }

// In floats, and from the slots themselves.
fn highest_strain(plan: Plan) -> F64 {
  strains = plan.slots.flat_map(slot => slot).map(link => {
    served = 1 + plan.dependents[link.from]
    must_send = F64(served * plan.slots.size) * 0.9 / F64(plan.interval)
    must_send / F64(plan.slots_of(link.from).size * (if served == 1 { 8 } else { 12 }))
  })

  strains.max() else 0.0
}

test "turns as needed do at least as well as either other sharing" (seed: u32, seconds: u8) {
  // Most of these lands only need extra turns at the shorter intervals.
  (ground, interval) = (random_land(seed), Interval(3 + seconds % each(6, 38)))
  (one_each, by_load) = (Plan(ground, :one_each, interval), Plan(ground, :by_load, interval))
  plan = Plan(ground, :as_needed, interval)
  (strain, limit) = (highest_strain(plan), 0.9 + 1e-9)
  if highest_strain(one_each) < limit { expect plan.slots == one_each.slots }
  if highest_strain(by_load) < limit {
    expect strain < limit and plan.slots.size <= by_load.slots.size
  }

  expect strain < limit or strain < min(highest_strain(one_each), highest_strain(by_load)) + 1e-9
}

test "where extra turns can't help, none are given" {
  plan = Plan(ring(), :as_needed, 3)
  expect plan.percent() == 113 and plan.slots == Plan(ring(), :one_each, 3).slots
}

// One turn each gives this row 110%, and turns by load 120%.
expect Plan(row(11), :as_needed, 3).percent() == 100

expect Plan(chain(0), :as_needed).slots.is_empty()
