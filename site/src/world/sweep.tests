import shading { vec2 }
import ../rules/helpers { at, random_land }
import ./helpers as hands { stroke }

// Drags Remove through these corners, taking this many frames from each to the next.
fn swept(land: Land, corners: [Vec2], frames: Int) -> Land {
  var survey = Survey(land, :one_each)
  stroke(edit survey, :remove, corners, frames)
  survey.plan.land
}

// A path that begins on a station, on a hill or in the middle, and wanders over a random land.
fn path_on(land: Land, start: u8, corners: [(i8, i8)]) -> List<Vec2> {
  places = (land.stations + land.hills.map(hill => hill.center)).map(point_of)
  [places.get(start % 64) else vec2(0, 0)] + corners.map(((x, y)) => vec2(F32(x) * 3, F32(y) * 2))
}

type Corners = List<(i8, i8)> where it.size <= 5

test "a drag of Remove leaves the same land at any speed, down to the sensors' numbers" (
  seed: u32,
  start: u8,
  corners: Corners,
) {
  set_time_limit(2m)
  land = random_land(seed)
  path = path_on(land, start, corners)
  for frames in [1, 8] { expect swept(land, path, frames) == swept(land, path, 256) }
}

// The model creeps along the path a quarter of a meter at a time, and gives the points that come
// after it has first left the place of the click.
fn creep(path: [Vec2]) -> List<Vec2> {
  var points = List<Vec2>()
  for k in 1..path.size {
    steps = (path[k] - path[k - 1]).length().to_int_clamped(0, 9999) * 4 + 4
    for step in 0..=steps {
      point = path[k - 1].mix(path[k], F32(step) / F32(steps))
      if not points.is_empty() or (point - path[0]).length() > 15 { points.push(point) }
    }
  }

  points
}

// `depth` is how many meters inside something's edge a point is. The model can't judge a graze.
fn expect_taken_if_entered(is_taken: Bool, points: [Vec2], depth: fn(Vec2) -> F32) {
  deepest = points.map(point => depth(point)).max() else -99
  if deepest.abs() > 0.5 { expect is_taken == (deepest > 0) }
}

test "a quick drag of Remove takes what a creeping one comes within reach of, and nothing else" (
  seed: u32,
  start: u8,
  corners: Corners,
) {
  set_time_limit(2m)
  land = random_land(seed)
  path = path_on(land, start, corners)
  (clicked, after, points) = (swept(land, path[..1], 1), swept(land, path, 1), creep(path))
  is_on_hills = clicked.hills.size < land.hills.size
  expect if is_on_hills { after.stations == land.stations } else { after.hills == land.hills }
  expect after.stations[base] == land.stations[base]

  if is_on_hills {
    for hill in clicked.hills {
      expect_taken_if_entered(
        not after.hills.has(hill),
        points,
        point => F32(hill.radius) - (point - point_of(hill.center)).length(),
      )
    }
  } else {
    // Where the barn is nearer than a sensor, it's the barn that's pointed at.
    masts = clicked.stations.map(spot => point_of(spot) - vec2(0, 14.5))
    for sensor in 1..masts.size {
      is_taken = not after.stations[1..].has(clicked.stations[sensor])
      expect_taken_if_entered(
        is_taken,
        points,
        point => min((point - masts[base]).length(), 30) - (point - masts[sensor]).length(),
      )
    }
  }
}

test "a drag of Remove across the barn leaves a sensor that's behind it" {
  land = Land { stations: [at(0, 0), at(0, 20), at(60, 20)] }
  path = [vec2(-100, -16), vec2(100, -16)]
  expect swept(land, path, each(1, 256)).stations == [at(0, 0), at(0, 20)]
}

test "a drag of Remove that ends exactly on a hill's edge leaves it, at any speed" {
  land = random_land(4196663424)
  edge = Hill { center: at(-73, 220), radius: 88 }
  expect swept(land, path_on(land, 3, [(5, 110)]), each(1, 8, 256)).hills.has(edge)
}
