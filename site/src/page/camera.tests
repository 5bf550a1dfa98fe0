import ../rules/helpers { at, chain }
import ../rules/land { Spot }

test "a new camera shows the whole scene, clear of the controls" {
  (width, height) = each((1440.0, 900.0), (390.0, 800.0))
  (top_bar, bottom_bar) = (110.0, 160.0)
  var camera = Camera(width, height)
  camera.fit(chain(0), height > width, top_bar, height - bottom_bar)
  corner = if height > width { vec2(390, 750) } else { vec2(750, 390) }
  (first, last) = (camera.point_under(0.0, top_bar), camera.point_under(width, height - bottom_bar))
  expect first.x < -corner.x and first.y < -corner.y and last.x > corner.x and last.y > corner.y
}

test "the whole scene has all of the barn and every mast, wherever they stand" (
  sensors: List<Spot>,
  is_upright: Bool,
) {
  (width, height) = each((2560.0, 1400.0), (390.0, 800.0), (568.0, 320.0))
  barn = each(at(0, 0), at(-1500, -1500), at(1500, 1500))
  var camera = Camera(width, height)
  camera.fit(Land { stations: [barn] + sensors }, is_upright, 100.0, height - 160.0)
  (first, last) = (camera.point_under(0.0, 100.0), camera.point_under(width, height - 160.0))
  expect first.y < F32(barn.y - 78)
  for foot in ([barn] + sensors).map(point_of) {
    expect first.x + 25 < foot.x < last.x - 25 and first.y + 33 < foot.y < last.y - 25
  }
}

test "the prairie can't be lost" (motions: List<(i16, i16, u8)>) {
  var camera = Camera(800.0, 600.0)
  camera.fit(chain(0), false, 70.0, 470.0)
  for (dx, dy, zoom) in motions {
    camera.follow(Motion { x: 100.0, y: 50.0, dx: F64(dx), dy: F64(dy), scale: F64(zoom) / 20.0 })
    expect camera.point_under(400.0, 300.0).max_abs_component() < 1501
    expect 199 < camera.shown().size.x < 3001
  }
}
