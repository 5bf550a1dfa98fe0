import test_tabs { css, wait }
import ../helpers {
  Device, figure, go_along, point_at, go_along_pixels, lift, whole_scene, open_after_removal,
  open_on, open_prairie, open_scene, stored, stroke,
}
import ../rules/helpers as lands { at, chain }
import ../rules/land { Hill, Land, Spot }
import ../world/scenes { Scene }

with test_tabs

test "a tap of Move that slips shows its sensor's card, and leaves Put back" {
  set_time_limit(4m)
  tab = open_after_removal()
  tab.click("Move")
  for (device, pixels) in [(Device.finger, 1), (Device.finger, 7), (Device.mouse, 2)] {
    stroke(tab, device, [(200, -14), (200 + 2 * pixels, -14)], pause: 200ms)
    expect tab.texts(css("aside h2")) == ["Sensor 2"] and stored(tab).land == chain(4)
  }

  tab.click("Put back")
  stroke(tab, :mouse, [(500, -14)])
  expect tab.texts(css("aside h2")) == ["Sensor 5"] and stored(tab).land == chain(5)
}

test "once a drag of Move has strayed, its sensor follows all the way back" {
  set_time_limit(4m)
  (tab, pause) = (open_on(chain(5)), each(0s, 200ms))
  stroke(tab, :finger, [(200, -14), (240, -14)], pause)
  stroke(tab, :finger, [(400, -14), (440, -14), (404, -14)], pause)
  expect stored(tab).land.stations.map(spot => spot.x) == [0, 100, 240, 300, 404, 500]
}

test "taps that slip on a sensor, a hill and the barn don't touch a scene" {
  set_time_limit(4m)
  tab = open_prairie()
  foot = Scene.homestead.land(1).stations[1]
  for (x, y) in [(foot.x, foot.y - 14), (230, 130), (-70, 0)] {
    stroke(tab, :finger, [(x, y), (x + 4, y)])
  }

  open_scene(tab, "Spiral")
  expect tab.count(css("dialog")) == 0 and figure(tab, "sensors") == "50"
}

fn places_in(land: Land) -> List<Spot> { land.stations + land.hills.map(hill => hill.center) }

// Each press slips by so many pixels across and down, and then comes up 2 pixels east of its start.
// The limits are README.md's, and a pixel is 4 meters in one window and about 1 in the other.
test "Move leaves the barn, a sensor or a hill just when its press stays within the limit" {
  set_time_limit(8m)
  (device, limit) = each((Device.finger, 8), (Device.mouse, 3))
  ground = Land {
    stations: [at(0, 0), at(400, 0)],
    hills: [Hill { center: at(-400, 0), radius: 90 }],
  }

  tab = open_on(ground)
  for (width, height, pause) in [(390, 800, 0s), (1440, 1000, 200ms)] {
    tab.resize(width, height)
    wait(200ms)
    ((west, north), scale) = whole_scene(tab, ground, false)
    for k, (across, down) in [
      (limit, 0),
      (0, -limit),
      (-2, limit - 1),
      (limit, 1),
      (0, -limit - 1),
      (1 - limit, limit),
    ] {
      for thing in [k % 3, (k + 1) % 3] {
        before = places_in(stored(tab).land)
        x = ((F64(before[thing].x) - west) * scale).round()
        y = ((F64(before[thing].y) - north) * scale).round()
        go_along_pixels(
          tab,
          device,
          [(x, y), (x + F64(across), y + F64(down)), (x + 2.0, y)],
          pause,
        )
        lift(tab, device)

        has_strayed = across * across + down * down > limit * limit
        meters = if has_strayed { (2.0 / scale).round().to_int_clamped(1, 9) } else { 0 }
        expect places_in(stored(tab).land)
          == List.filled_by(3, it => at(before[it].x + if it == thing { meters } else { 0 }, 0))
      }
    }
  }
}

test "a tap that slips toward a close neighbor shows the card of the one that it came down on" {
  set_time_limit(4m)
  tab = open_on(Land { stations: [at(0, 0), at(200, 0), at(220, 0)] })
  stroke(tab, :finger, [(202, -14), (216, -14)])
  expect tab.texts(css("aside h2")) == ["Sensor 1"]
}

test "neither the wheel nor another pointer turns a tap of Move into a drag" {
  set_time_limit(4m)
  tab = open_on(chain(3))
  go_along(tab, :finger, [(200, -14), (210, -14)], pause: 200ms)
  point_at(tab, 400, 200)
  tab.scroll_by(css("canvas"), 0.0, -300.0)
  wait(200ms)
  lift(tab, :finger)
  expect stored(tab).land == chain(3)
}
