import test_tabs { css }
import ../helpers {
  Device, figure, open_after_removal, open_on, open_prairie, open_scene, stored, stroke,
}
import ../rules/helpers as lands { chain }
import ../world/scenes { Scene }

with test_tabs

test "a tap of Move that slips shows its sensor's card, and leaves Put back" {
  set_time_limit(4m)
  tab = open_after_removal()
  tab.click("Move")
  for (device, pixels) in [(Device.finger, 1), (Device.finger, 7), (Device.mouse, 2)] {
    stroke(tab, device, [(200, -14), (200 + 2 * pixels, -14)], pause: 200ms)
    expect tab.texts(css("aside h2")) == ["Sensor 2"] and stored(tab).land == chain(4)
  }

  tab.click("Put back")
  stroke(tab, :mouse, [(500, -14)])
  expect tab.texts(css("aside h2")) == ["Sensor 5"] and stored(tab).land == chain(5)
}

test "once a drag of Move has strayed, its sensor follows all the way back" {
  set_time_limit(4m)
  (tab, pause) = (open_on(chain(5)), each(0s, 200ms))
  stroke(tab, :finger, [(200, -14), (240, -14)], pause)
  stroke(tab, :finger, [(400, -14), (440, -14), (404, -14)], pause)
  expect stored(tab).land.stations.map(spot => spot.x) == [0, 100, 240, 300, 404, 500]
}

test "taps that slip on a sensor, a hill and the barn don't touch a scene" {
  set_time_limit(4m)
  tab = open_prairie()
  foot = Scene.homestead.land(1).stations[1]
  for (x, y) in [(foot.x, foot.y - 14), (230, 130), (-70, 0)] {
    stroke(tab, :finger, [(x, y), (x + 4, y)])
  }

  open_scene(tab, "Spiral")
  expect tab.count(css("dialog")) == 0 and figure(tab, "sensors") == "50"
}
