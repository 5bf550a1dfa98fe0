test "a new camera shows the whole scene, clear of the controls" {
  (width, height) = each((1440.0, 900.0), (390.0, 800.0))
  camera = Camera(width, height, height > width)
  corner = if height > width { vec2(390, 750) } else { vec2(750, 390) }
  (top_bar, bottom_bar) = bars(width)
  (first, last) = (camera.point_under(0.0, top_bar), camera.point_under(width, height - bottom_bar))
  expect first.x < -corner.x and first.y < -corner.y and last.x > corner.x and last.y > corner.y
}

test "the prairie can't be lost" (motions: List<(i16, i16, u8)>) {
  var camera = Camera(800.0, 600.0, false)
  for (dx, dy, zoom) in motions {
    camera.follow(Motion { x: 100.0, y: 50.0, dx: F64(dx), dy: F64(dy), scale: F64(zoom) / 20.0 })
    expect camera.point_under(400.0, 300.0).max_abs_component() < 1501
    expect 199 < camera.shown().size.x < 3001
  }
}
