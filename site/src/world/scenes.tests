import ../rules/pace { Interval }
import ../rules/plan { Plan, Sharing }

test "every scene fits its rectangle, and starts with nobody cut off" (scene: Scene, seed: u8) {
  ground = scene.land(seed)
  expect ground.stations.all(spot => spot.x.abs() <= 750 and spot.y.abs() <= 390)
  expect not Plan(ground, :one_each).tree.hops.has(none)
}

test "in every scene that has sensors, distant pairs speak together" {
  scene = each(Scene.homestead, Scene.pass, Scene.lookout, Scene.honeycomb, Scene.spiral)
  plan = Plan(scene.land(1), :one_each)
  expect plan.land.stations.size > 50 and plan.slots.size * 3 < plan.land.stations.size
}

test "the east depends on the relay in the pass" {
  plan = Plan(Scene.pass.land(1), :one_each)
  expect plan.land.stations[3] == Spot { x: 0, y: 0 } and plan.dependents[3] > 25
}

test "standing a scene upright doesn't change who talks to whom" {
  ground = Scene.homestead.land(1)
  upright = stand_upright(ground)
  expect upright.stations[0] == Spot { x: 10, y: -70 }
  expect Plan(upright, :one_each).slots == Plan(ground, :one_each).slots
}

test "each scene's strain, and what its bottleneck needs if it can't keep up" {
  (scene, one_each, by_load, sensor, needed) = each(
    (Scene.homestead, 129, 74, 2, 18),
    (Scene.pass, 277, 84, 1, 39),
    (Scene.lookout, 119, 68, 55, 17),
    (Scene.honeycomb, 87, 49, 0, 0),
    (Scene.spiral, 55, 58, 0, 0),
  )
  worst = Plan(scene.land(1), :one_each).bottleneck else panic("it has sensors")
  expect worst.strain.percent() == one_each and worst.strain.is_too_high() == (one_each > 100)
  if one_each > 100 {
    expect worst.sensor == sensor and worst.strain.interval_needed(14) == needed
  }

  expect Plan(scene.land(1), :by_load).bottleneck?.strain.percent() == by_load
}

test "turns as needed bring every scene to 90%, in a short round" {
  (scene, most_slots) = each((Scene.homestead, 16), (Scene.pass, 24), (Scene.lookout, 17))
  plan = Plan(scene.land(1), :as_needed)
  expect plan.slots.size <= most_slots and (plan.bottleneck?.strain.percent() else 999) <= 90
}

test "turns as needed are one each, in a scene where that's enough" {
  (scene, interval, slots) =
    each((Scene.honeycomb, 14, 9), (Scene.spiral, 14, 6), (Scene.homestead, 20, 12))
  plan = Plan(scene.land(1), :as_needed, Interval(interval))
  expect plan.slots.size == slots and plan.slots == Plan(scene.land(1), :one_each).slots
}

test "turns as needed can reach 90% where neither other sharing does" {
  percents = Sharing.all.map(it => Plan(Scene.lookout.land(1), it, 9).bottleneck?.strain.percent())
  expect percents == [185, 105, 85]
}

test "short of 90%, a longer round is only used if it helps a good deal" {
  // Spiral would need 66 slots to get from 110% to 107%.
  expect Plan(Scene.spiral.land(1), :as_needed, 7).slots.size == 6

  // By load, these are at 135% and 390%.
  expect Plan(Scene.lookout.land(1), :as_needed, 7).bottleneck?.strain.percent() == 99
  expect Plan(Scene.pass.land(1), :as_needed, 3).bottleneck?.strain.percent() == 338
}
