// Ready-made surveys to start from. Each shows off something different about taking turns.
import json { Json }
import random { Rng }
import shading { Vec2, direction, vec2 }
import ../rules/land { Hill, Land, Radius, Spot }
import ./places { point_of, spot_near }

// A scene fits in a rectangle of this many meters, around the prairie's middle.
pub const size: Vec2 = vec2(1500, 780)

pub table Scene | title: Str {
  homestead     | "Homestead"
  pass          | "The pass"
  lookout       | "Lookout"
  honeycomb     | "Honeycomb"
  spiral        | "Spiral"
  empty         | "Open grass"
}

Scene is Json

// The seed decides where scattered sensors fall.
pub fn Scene.land(self, seed: Int) -> Land {
  var rng = random.new(seed)
  match self {
    :homestead => homestead(edit rng)
    :pass => pass(edit rng)
    :lookout => lookout(edit rng)
    :honeycomb => honeycomb()
    :spiral => spiral()
    :empty => Land { stations: [Spot { x: 0, y: 0 }] }
  }
}

// The same land with its long side upright, for a tall window.
pub fn stand_upright(ground: Land) -> Land {
  Land {
    ..ground,
    stations: ground.stations.map(flip),
    hills: ground.hills.map(it => Hill { ..it, center: flip(it.center) }),
  }
}

fn flip(spot: Spot) -> Spot { Spot { x: spot.y, y: spot.x } }

fn hill(x: F32, y: F32, radius: Radius) -> Hill { Hill { center: spot_near(vec2(x, y)), radius } }

fn homestead(edit rng: Rng) -> Land {
  hills = [
    hill(-430, -130, 105),
    hill(-345, -205, 70),
    hill(230, 130, 120),
    hill(345, 205, 80),
    hill(150, -250, 72),
    hill(-300, 250, 62),
    hill(560, -150, 85),
  ]
  scatter(Land { stations: [Spot { x: -70, y: 10 }], hills }, 72, edit rng)
}

// A ridge has one gap, and everything from the east has to come through it.
fn pass(edit rng: Rng) -> Land {
  hills = [
    hill(-40, -470, 110),
    hill(20, -310, 115),
    hill(-5, -150, 100),
    hill(10, 150, 100),
    hill(-30, 305, 110),
    hill(30, 465, 120),
  ]
  stations = [-420, -280, -140, 0, 140].map(x => Spot { x, y: 0 })
  scatter(Land { stations, hills }, 70, edit rng)
}

// The base stands on a summit. It hears over that hill, while those around it can't hear each
// other.
fn lookout(edit rng: Rng) -> Land {
  var hills: List<Hill> = [hill(0, 0, 125)]
  for k in 0..6 {
    center = direction(F32(k) * 1.047 + 0.5) * vec2(480, 440)
    hills.push(hill(center.x, center.y, rng.between(60, 95)))
  }

  scatter(Land { stations: [Spot { x: 0, y: 0 }], hills, range: 190 }, 72, edit rng)
}

fn honeycomb() -> Land {
  var stations: List<Spot> = [Spot { x: 0, y: 0 }]
  for row in -3..=3 {
    for column in -8..=8 {
      spot = Spot { x: column * 120 + row * 60, y: row * 104 }
      if spot.x.abs() <= 720 - row.abs() * 60 and not stations.has(spot) { stations.push(spot) }
    }
  }

  Land { stations, range: 125 }
}

// Three long arms, along which the turns chase each other.
fn spiral() -> Land {
  var stations: List<Spot> = [Spot { x: 0, y: 0 }]
  for arm in 0..3 {
    var angle: F32 = 0
    while angle < 4.1 {
      point = on_spiral(arm, angle)
      if (point - point_of(stations[stations.size - 1])).length() > 78 {
        stations.push(spot_near(point))
      }

      angle += 0.01
    }
  }

  Land { stations, range: 100 }
}

fn on_spiral(arm: Int, angle: F32) -> Vec2 {
  direction(angle + F32(arm) * 2.094) * vec2(1.6, 1) * (55 + angle * 80)
}

// Adds sensors on the flat until there are `count` stations, or no room is found for more. Each is
// put within reach of one that's there already, so none starts out cut off.
fn scatter(take ground: Land, count: Size, edit rng: Rng) -> Land {
  for _ in 0..4000 {
    if ground.stations.size >= count { break }
    (x, y) = rng.float32_pair()
    spot = spot_near((vec2(x, y) - 0.5) * size)
    if not has_room(ground, spot) { continue }

    ground.stations.push(spot)
    added = ground.stations.size - 1
    if not List.filled_by(added, other => other).any(other => ground.reaches(added, other)) {
      ground.stations.truncate(added)
    }
  }

  ground
}

fn has_room(ground: Land, spot: Spot) -> Bool {
  ground.stations.all(other => other.distance_squared(spot) > 88 * 88)
    and ground.hills.all(it => it.center.distance_squared(spot) > (it.radius + 18).pow(2))
}
