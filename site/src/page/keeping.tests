import test_tabs { css, wait }
import ../helpers {
  Screen, bare_grass, blank_tab, change_setting, draw, expect_in_sight, figure, go_along, lift,
  load, narrow_window, open_grass, open_on, open_prairie, open_scene, point_at, press_at, slider,
  stored, stroke, text_of,
}
import ../rules/helpers as lands { at, chain }
import ../rules/land { Hill, Land }
import ../world/scenes { Scene, stand_upright }

with test_tabs

test "a reload brings back the sensors, the hill and the settings" {
  set_time_limit(4m)
  tab = open_grass([100, 200, 600])
  tab.click("Hills")
  press_at(tab, 0, 250)
  change_setting(tab, "Range", 125)
  expect stored(tab).land.range == 125
  change_setting(tab, "Interval", 20)
  expect stored(tab).interval == 20
  tab.click("Turns by load")

  load(tab)
  expect ["sensors", "cut-off", "keeping"].map(id => figure(tab, id)) == ["3", "1", ""]
  expect tab.count(css(".round li")) == 2
  point_at(tab, 600, -10)
  expect tab.texts(css("aside h2")) == ["Sensor 3"]
  expect tab.attribute("Turns by load", "aria-pressed") == "true"
  tab.click("Settings")
  expect ["Range", "Interval"].map(name => tab.value(slider(name))) == ["125", "20"]
  tab.press("escape")

  // This has the new page write out its own land.
  tab.click("One turn each")
  expect stored(tab).sharing == :one_each
  expect stored(tab).land.hills == [Hill { center: at(0, 250), radius: 50 }]
}

test "a scene is kept with its tick, and is still scattered afresh after a reload" {
  set_time_limit(4m)
  tab = open_prairie()
  for _ in 0..2 { open_scene(tab, "Lookout") }
  load(tab)
  expect stored(tab).land == Scene.lookout.land(2)
  tab.click("Scenes")
  expect tab.texts(css("[aria-checked=true]")) == ["Lookout"]
  tab.click("Lookout")
  expect stored(tab).land == Scene.lookout.land(3)
}

test "a stroke is kept however it ends, even while the survey is paused" {
  set_time_limit(4m)
  tab = open_on(chain(0))
  tab.click("Pause")
  tab.click("Base")
  stroke(tab, :mouse, [(100, 0), (200, 40)])
  expect stored(tab).land.stations == [at(200, 40)]

  go_along(tab, :finger, [(120, 0)], pause: 200ms)
  tab.cancel_touch()
  expect stored(tab).land.stations == [at(120, 0)]

  tab.press_in(css(".crosshair"), "enter")
  expect stored(tab).land.stations == [at(0, 40)]

  tab.press("right")
  tab.key_down("enter")
  tab.press("tab")
  expect stored(tab).land.stations == [at(20, 40)]
}

test "far sensors are still east and south on a phone, and in sight" {
  set_time_limit(4m)

  tab = open_grass()

  // The crosshair starts 40 meters south. An arrow moves it by 20, or by 100 with Shift.
  tab.focus(css(".crosshair"))
  for _ in 0..2 { tab.press("up") }
  for _ in 0..14 { tab.press("shift+right") }
  tab.press("enter")
  for _ in 0..14 {
    for key in ["shift+left", "shift+down"] { tab.press(key) }
  }

  tab.press("enter")

  tab.resize(390, 800)
  load(tab)
  expect_in_sight(tab, Land { stations: [at(0, 0), at(1400, 0), at(0, 1400)] })
}

test "a first visit's Homestead isn't turned by a reload in a window of another shape" {
  set_time_limit(4m)
  tab = open_prairie(narrow_window)
  tab.resize(1000, 800)
  load(tab)
  expect_in_sight(tab, stand_upright(Scene.homestead.land(1)), is_upright: true)
}

test "what can't be read opens Homestead, and is left alone until there's a change" {
  set_time_limit(4m)
  tab = blank_tab()
  hills: List<Hill> = [Hill { center: at(0, 250), radius: 50 }]
  good = text_of(Land { stations: List.filled_by(161, k => at(k, 0)), hills })
  for bad in [
    Text(good.first_bytes(200)),
    good.replace(`"stations":[`, `"stations":[{"x":0,"y":0},`),
    good.replace(`"radius":50`, `"radius":500`),
    "",
  ] {
    tab.store(:local, "layout", bad)
    load(tab)
    expect figure(tab, "sensors") == "71"
    press_at(tab, bare_grass.x, bare_grass.y)
    expect figure(tab, "keeping") == "The kept layout couldn't be read, so this is Homestead."
    expect tab.stored(:local, "layout") == bad
  }

  open_scene(tab, "Spiral")
  expect figure(tab, "keeping") == "" and stored(tab).land == Scene.spiral.land(1)
}

test "if the browser won't keep anything, the page works and says so until it does" {
  set_time_limit(4m)
  tab = blank_tab()
  tab.set_storage_full(true)
  load(tab)
  warning = "This browser won't store anything, so the layout isn't being kept."
  expect figure(tab, "sensors") == "71" and figure(tab, "keeping") == warning
  open_scene(tab, "Open grass")
  press_at(tab, 100, 0)
  expect figure(tab, "sensors") == "1" and figure(tab, "keeping") == warning

  tab.set_storage_full(false)
  press_at(tab, 200, 0)
  expect figure(tab, "keeping") == "" and stored(tab).land.stations.size == 3
}

test "a tab that changes nothing neither follows another nor overwrites it" {
  set_time_limit(4m)
  (first, second) = (open_on(chain(3)), open_prairie())
  first.click("Sensors")
  press_at(first, 0, 100)
  for tab in [first, second] { tab.set_frame_rate(1) }
  wait(1m)
  second.set_frame_rate(10)
  for east in [100, -400] { press_at(second, east, -10) }
  second.click("One turn each")
  second.click("Storm")
  press_at(second, 0, 0)
  expect (figure(first, "sensors"), figure(second, "sensors")) == ("4", "3")

  load(second)
  expect figure(second, "sensors") == "4"
}

test "of two tabs' changes the later is kept whole, even if their strokes overlap" {
  set_time_limit(4m)
  (first, second) = (open_on(chain(3)), open_prairie())
  first.click("Sensors")
  second.click("Hills")
  go_along(first, :mouse, [(0, 100)])
  press_at(second, 0, 250)
  hilly = Land { ..chain(3), hills: [Hill { center: at(0, 250), radius: 50 }] }
  expect stored(first).land == hilly
  lift(first, :mouse)
  expect stored(first).land == Land { ..chain(3), stations: chain(3).stations + [at(0, 100)] }

  second.click("Turns by load")
  expect stored(first).land == hilly and stored(first).sharing == :by_load
  expect figure(first, "sensors") == "4"
}

test "the largest layout opens, even in a window that the controls fill" {
  set_time_limit(8m)
  stations = List.filled_by(161, k => at(k % 13 * 250 - 1500, k / 13 * 250 - 1500))
  hills = stations[..60].map(center => Hill { center, radius: 160 })
  land = Land { stations, hills, range: 320 }
  tab = open_on(land, screen: Screen { width: 320, height: 240 })
  draw(tab)
  expect figure(tab, "sensors") == "160"

  tab.resize(390, 800)
  wait(200ms)
  expect_in_sight(tab, land)
}
