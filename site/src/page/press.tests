import test_tabs { css, wait }
import ../helpers {
  Device, figure, go_along, lift, move_to, open_after_removal, open_on, open_prairie, open_scene,
  pixel_in, point_at, stored, stroke, stroke_pixels, whole_scene,
}
import ../rules/helpers as lands { at, chain, row }
import ../rules/land { Hill, Land, Spot }
import ../world/scenes { Scene }

with test_tabs

test "a tap of Move that slips shows its sensor's card, and leaves Put back" {
  set_time_limit(4m)
  tab = open_after_removal()
  tab.click("Move")
  for (device, pixels) in [(Device.finger, 1), (Device.finger, 7), (Device.mouse, 2)] {
    stroke(tab, device, [(200, -14), (200 + 2 * pixels, -14)], pause: 200ms)
    expect tab.texts(css("aside h2")) == ["Sensor 2"] and stored(tab).land == chain(4)
  }

  tab.click("Put back")
  stroke(tab, :mouse, [(500, -14)])
  expect tab.texts(css("aside h2")) == ["Sensor 5"] and stored(tab).land == chain(5)
}

test "once a drag of Move has strayed, its sensor follows all the way back" {
  set_time_limit(4m)
  (tab, pause) = (open_on(chain(5)), each(0s, 200ms))
  stroke(tab, :finger, [(200, -14), (240, -14)], pause)
  stroke(tab, :finger, [(400, -14), (440, -14), (404, -14)], pause)
  expect stored(tab).land.stations.map(spot => spot.x) == [0, 100, 240, 300, 404, 500]
}

test "taps that slip on a sensor, a hill and the barn don't touch a scene" {
  set_time_limit(4m)
  tab = open_prairie()
  foot = Scene.homestead.land(1).stations[1]
  for (x, y) in [(foot.x, foot.y - 14), (230, 130), (-70, 0)] {
    stroke(tab, :finger, [(x, y), (x + 4, y)])
  }

  open_scene(tab, "Spiral")
  expect tab.count(css("dialog")) == 0 and figure(tab, "sensors") == "50"
}

fn places_in(land: Land) -> List<Spot> { land.stations + land.hills.map(hill => hill.center) }

// Each press slips by so many pixels across and down, and then comes up 2 pixels east of its start.
// The limits are README.md's, and a pixel is 4 meters in one window and about 1 in the other.
test "Move leaves the barn, a sensor or a hill just when its press stays within the limit" {
  set_time_limit(8m)
  (device, limit) = each((Device.finger, 8), (Device.mouse, 3))
  ground = Land {
    stations: [at(0, 0), at(400, 0)],
    hills: [Hill { center: at(-400, 0), radius: 90 }],
  }

  tab = open_on(ground)
  for (width, height, pause) in [(390, 800, 0s), (1440, 1000, 200ms)] {
    tab.resize(width, height)
    wait(200ms)
    scene = whole_scene(tab, ground)
    for k, (across, down) in [
      (limit, 0),
      (0, -limit),
      (-2, limit - 1),
      (limit, 1),
      (0, -limit - 1),
      (1 - limit, limit),
    ] {
      for thing in [k % 3, (k + 1) % 3] {
        before = places_in(stored(tab).land)
        exact = pixel_in(scene, before[thing])
        (x, y) = (exact.0.round(), exact.1.round())
        stroke_pixels(tab, device, [(x, y), (x + F64(across), y + F64(down)), (x + 2.0, y)], pause)

        has_strayed = across * across + down * down > limit * limit
        meters = if has_strayed { (2.0 / scene.scale).round().to_int_clamped(1, 9) } else { 0 }
        expect places_in(stored(tab).land)
          == List.filled_by(3, it => at(before[it].x + if it == thing { meters } else { 0 }, 0))
      }
    }
  }
}

test "a tap that slips toward a close neighbor shows the card of the one that it came down on" {
  set_time_limit(4m)
  tab = open_on(Land { stations: [at(0, 0), at(200, 0), at(220, 0)] })
  stroke(tab, :finger, [(202, -14), (216, -14)])
  expect tab.texts(css("aside h2")) == ["Sensor 1"]
}

test "neither the wheel nor another pointer turns a tap of Move into a drag" {
  set_time_limit(4m)
  tab = open_on(chain(3))
  go_along(tab, :finger, [(200, -14), (210, -14)], pause: 200ms)
  point_at(tab, 400, 200)
  tab.scroll_by(css("canvas"), 0.0, -300.0)
  wait(200ms)
  lift(tab, :finger)
  expect stored(tab).land == chain(3)
}

test "a drag of Remove takes the row that it crosses in one move, and not what it goes around" {
  set_time_limit(4m)
  tab = open_on(chain(5))
  tab.click("Remove")
  for device in Device.all {
    stroke(tab, device, [(100, -14), (500, -14)])
    expect figure(tab, "sensors") == "0"
    tab.click("Put back")
    expect stored(tab).land == chain(5)

    stroke(tab, device, [(100, -14), (100, 96), (500, 96), (500, -14)])
    expect stored(tab).land.stations.map(spot => spot.x) == [0, 400, 200, 300]
    tab.click("Put back")
  }
}

test "a drag of Remove levels the hills that it crosses in one move" {
  set_time_limit(4m)
  land = Land {
    ..chain(0),
    hills: [200, 400, 600].map(x => Hill { center: at(x, 200), radius: 50 }),
  }

  tab = open_on(land)
  tab.click("Remove")
  stroke(tab, :mouse, [(200, 200), (600, 200)])
  expect stored(tab).land.hills.is_empty()
  tab.click("Put back")
  expect stored(tab).land == land
}

// The crosshair starts 40 meters south of the base, and Shift and an arrow move it by 100.
test "the crosshair's long steps take the sensors that are between them" {
  set_time_limit(4m)
  tab = open_on(Land {
    stations: [0, 50, 150, 250].map(x => at(x, if x == 0 { -200 } else { 54 })),
  })

  tab.click("Remove")
  tab.focus(css(".crosshair"))
  tab.key_down("enter")
  for _ in 0..2 { tab.press("shift+right") }
  tab.key_up("enter")
  expect stored(tab).land.stations.map(spot => spot.x) == [0, 250]
}

test "a view that jumps during a drag of Remove takes nothing that passes under the pointer" {
  set_time_limit(4m)
  tab = open_on(chain(5))
  stroke(tab, :mouse, [(-300, 200), (300, 200)])
  tab.click("Remove")

  // The pointer is 50 meters west of the base, and then 550 meters east of it.
  go_along(tab, :mouse, [(550, 100), (550, -14)], pause: 200ms)
  tab.press("0")
  wait(200ms)
  point_at(tab, 560, -14)
  lift(tab, :mouse)
  expect stored(tab).land == chain(5)
}

test "a drag of Remove takes only sensors if it begins on grass, and only hills if on a hill" {
  set_time_limit(4m)
  hills: List<Hill> = [
    Hill { center: at(250, 0), radius: 30 },
    Hill { center: at(400, 200), radius: 50 },
  ]
  tab = open_on(Land { ..row(5), hills })
  tab.click("Remove")
  stroke(tab, :mouse, [(50, -14), (350, -14)])
  expect stored(tab).land == Land { stations: [at(0, 0), at(500, 0), at(400, 0)], hills }
  tab.click("Put back")
  stroke(tab, :mouse, [(400, 200), (400, -14), (100, -14)])
  expect stored(tab).land == row(5)
}

test "a second finger ends a drag where it is, and the first doesn't take it up again" {
  set_time_limit(4m)
  tab = open_on(row(5))
  var moved = row(5)
  moved.stations[2] = at(200, 100)
  go_along(tab, :finger, [(200, -14), (200, 86)], pause: 200ms)
  tab.finger_down(css("canvas"), 200.0, 400.0, finger: 2)
  expect stored(tab).land == moved

  move_to(tab, :finger, 260, 160)
  wait(200ms)
  tab.finger_up(finger: 2)
  expect stored(tab).land == moved
  move_to(tab, :finger, 340, 240)
  wait(200ms)
  lift(tab, :finger)
  expect stored(tab).land == moved
}
