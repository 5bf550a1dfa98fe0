import ../rules/plan { Plan }

test "every scene fits its rectangle, and starts with nobody cut off" (scene: Scene, seed: u8) {
  ground = scene.land(seed)
  expect ground.stations.all(spot => spot.x.abs() <= 750 and spot.y.abs() <= 390)
  expect not Plan(ground, :one_each).tree.hops.has(none)
}

test "in every scene that has sensors, distant pairs speak together" {
  scene = each(Scene.homestead, Scene.pass, Scene.lookout, Scene.honeycomb, Scene.spiral)
  plan = Plan(scene.land(1), :one_each)
  expect plan.land.stations.size > 50 and plan.slots.size * 3 < plan.land.stations.size
}

test "the east depends on the relay in the pass" {
  plan = Plan(Scene.pass.land(1), :one_each)
  expect plan.land.stations[3] == Spot { x: 0, y: 0 } and plan.dependents[3] > 25
}

test "standing a scene upright doesn't change who talks to whom" {
  ground = Scene.homestead.land(1)
  upright = stand_upright(ground)
  expect upright.stations[0] == Spot { x: 10, y: -70 }
  expect Plan(upright, :one_each).slots == Plan(ground, :one_each).slots
}
