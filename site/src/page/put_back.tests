// Put back, from its button and its keys.
import test_tabs { BrowserTab, becomes_true, css, wait }
import ../helpers {
  Device, Screen, change_setting, expect_controls_apart, expect_in_sight, figure, go_along, lift,
  load, narrow_window, open_grass, open_on, open_prairie, open_scene, pixel_in, point_at, press_at,
  slots, speed_up_to_four, stored, stroke, stroke_pixels, whole_scene,
}
import ../rules/helpers as lands { at, chain, row }
import ../rules/land { Land }
import ../world/scenes { Scene, stand_upright }

with test_tabs

// Pauses once the readings that have been taken are all in.
fn settle(tab: BrowserTab) {
  wait(200ms)
  change_setting(tab, "Interval", 40)
  expect becomes_true(2m, () => figure(tab, "waiting") == "0")
  tab.click("Pause")
}

// The title of the card at each of these distances east of the base.
fn titles(tab: BrowserTab, easts: [Int]) -> List<Text> {
  easts.map(east => {
    point_at(tab, east, -10)
    tab.texts(css("aside h2")).join("")
  })
}

const five: [Int] = [100, 200, 300, 400, 500]

test "Put back gives a row its numbers and its slots again, and takes no reading" {
  set_time_limit(4m)
  tab = open_grass(five[..3])
  speed_up_to_four(tab)
  settle(tab)
  before = slots(tab)
  expect before.size == 3 and figure(tab, "strain") == "2%" and tab.is_disabled("Put back")

  tab.click("Remove")
  press_at(tab, 100, -10, lasting: 200ms)
  expect titles(tab, [300]) == ["Sensor 1"] and figure(tab, "cut-off") == "2"
  tab.click("Put back")
  wait(500ms)
  expect titles(tab, five[..3]) == ["Sensor 1", "Sensor 2", "Sensor 3"] and slots(tab) == before
  expect (figure(tab, "cut-off"), figure(tab, "waiting")) == ("", "0")
  expect tab.is_disabled("Put back")

  // The button had the focus when it was disabled.
  tab.press("p")
  expect tab.is_visible("Pause")
}

test "Ctrl+Z or Cmd+Z puts back a whole drag, with any tool chosen, and only once" {
  set_time_limit(4m)
  tab = open_grass(five)
  speed_up_to_four(tab)
  settle(tab)
  before = slots(tab)
  for key in ["ctrl+z", "meta+z"] {
    tab.click("Remove")
    stroke(tab, :mouse, [(200, -10), (300, -10), (400, -10)], pause: 200ms)
    tab.click("Move")
    tab.press("z")
    expect figure(tab, "sensors") == "2"
    for _ in 0..2 {
      tab.press(key)
      wait(200ms)
      expect titles(tab, five) == [1, 2, 3, 4, 5].map(number => "Sensor {number}")
      expect slots(tab) == before and before.size == 4
      expect ["sensors", "strain", "waiting"].map(id => figure(tab, id)) == ["5", "4%", "0"]
    }
  }

  tab.press("?")
  expect tab.has_text(css(".shortcuts"), "Put back") and tab.has_text(css(".shortcuts"), "Ctrl")
}

test "Put back reverses only the last click that took anything" {
  set_time_limit(4m)
  tab = open_grass(five)
  speed_up_to_four(tab)
  settle(tab)
  tab.click("Remove")
  for east in [500, 400, -400] { press_at(tab, east, -10, lasting: 200ms) }
  tab.click("Put back")
  expect titles(tab, [400, 500]) == ["Sensor 4", ""] and figure(tab, "sensors") == "4"
  expect tab.is_disabled("Put back")
}

test "a sensor that's put back has its count of misses" {
  set_time_limit(4m)
  tab = open_grass([600])
  speed_up_to_four(tab)
  change_setting(tab, "Interval", 3)
  expect becomes_true(2m, () => figure(tab, "missed") == "2")
  tab.click("Move")
  stroke(tab, :mouse, [(600, -10), (100, -10)], pause: 200ms)
  settle(tab)
  point_at(tab, 100, -10)
  (card, missed) = (tab.texts(css("aside p")), figure(tab, "missed"))
  expect card.has("It has missed {missed} readings.")

  tab.click("Remove")
  press_at(tab, 100, -10, lasting: 200ms)
  expect figure(tab, "sensors") == "0"
  tab.click("Put back")
  point_at(tab, 100, -10)
  wait(200ms)
  expect tab.texts(css("aside p")) == card and figure(tab, "missed") == missed
}

test "readings that went by hand stay delivered, when their sensor is put back" {
  set_time_limit(4m)
  tab = open_on(Land { stations: [at(0, 0), at(600, 0)] }, 3)
  tab.click("Pause")
  tab.click("Remove")
  press_at(tab, 600, -10, lasting: 200ms)
  tab.press("ctrl+z")
  wait(200ms)
  expect ["sensors", "waiting", "delivered", "by-hand"].map(id => figure(tab, id))
    == ["1", "0", "0", "8"]
  expect tab.has_text(css("aside"), "It holds 0 readings.")
}

test "a ridge is put back while the survey plays, and is kept as changed land" {
  set_time_limit(4m)
  tab = open_prairie()
  open_scene(tab, "The pass")
  before = slots(tab)
  tab.click("Remove")
  stroke(tab, :mouse, [(-5, -150), (20, -310), (-40, -470)], pause: 200ms)
  expect stored(tab).land.hills.size == 3
  round = figure(tab, "round")
  expect becomes_true(1m, () => figure(tab, "round") != round)
  next_round = figure(tab, "round")

  tab.click("Put back")
  expect stored(tab).land == Scene.pass.land(1) and slots(tab) == before and before.size == 12
  expect figure(tab, "strain") == "277%" and figure(tab, "overload").starts_with("Sensor 1 can't")
  expect figure(tab, "round") == next_round

  load(tab)
  expect slots(tab) == before and tab.is_disabled("Put back")
  open_scene(tab, "Spiral")
  expect tab.is_visible("Replace your layout?")
}

test "Put back outlasts settings and storms, but not another change, a scene or a reload" {
  set_time_limit(4m)
  (tab, homestead) = (open_prairie(), Scene.homestead.land(1))
  tab.click("Remove")
  press_at(tab, 230, 130)
  expect stored(tab).land.hills.size == 6
  change_setting(tab, "Range", 200)
  change_setting(tab, "Interval", 20)
  tab.click("Turns by load")
  tab.click("Storm")
  press_at(tab, 0, 0)
  tab.click("Put back")
  kept = stored(tab)
  expect (kept.land, kept.interval, kept.sharing)
    == (Land { ..homestead, range: 200 }, 20, :by_load)

  tab.click("Remove")
  press_at(tab, 230, 130)
  expect not tab.is_disabled("Put back")
  tab.click("Move")
  foot = homestead.stations[1]
  stroke(tab, :mouse, [(foot.x, foot.y - 10), (foot.x + 30, foot.y)], pause: 200ms)
  expect tab.is_disabled("Put back")

  tab.click("Remove")
  press_at(tab, -430, -130)
  open_scene(tab, "Spiral")
  tab.click("Keep my layout")
  expect not tab.is_disabled("Put back")
  open_scene(tab, "Spiral")
  tab.click("Replace")
  expect tab.is_disabled("Put back")

  foot_of_spiral = Scene.spiral.land(1).stations[9]
  press_at(tab, foot_of_spiral.x, foot_of_spiral.y - 10)
  expect not tab.is_disabled("Put back")
  load(tab)
  expect tab.is_disabled("Put back")
}

test "Put back does nothing during a click or drag, whatever that has hold of" {
  set_time_limit(4m)
  tab = open_on(chain(3))
  tab.click("Remove")
  press_at(tab, 300, -10)
  for tool in ["Remove", "Storm", "Move"] {
    tab.click(tool)

    // It isn't known yet whether the finger begins a pinch.
    for device in Device.all {
      go_along(tab, device, [(-400, 0)])
      tab.press("ctrl+z")
      lift(tab, device)
    }

    tab.press_in(css(".crosshair"), "shift+down")
    tab.key_down("enter")
    tab.press("ctrl+z")
    tab.key_up("enter")
    expect figure(tab, "sensors") == "2"
  }

  // A drag that ends over the dock is over too.
  stroke(tab, :mouse, [(-400, 0), (-400, 560)], pause: 200ms)
  tab.press("ctrl+z")
  expect figure(tab, "sensors") == "3"
}

test "Put back is the later change of two tabs, unless there's nothing to put back" {
  set_time_limit(4m)
  (first, second) = (open_on(chain(3)), open_prairie())
  first.click("Remove")
  press_at(first, 100, -10)
  second.press("ctrl+z")
  expect stored(first).land.stations.size == 3

  second.click("Turns by load")
  first.press("ctrl+z")
  expect stored(first).land == chain(3) and stored(first).sharing == :one_each
}

test "on a phone, a hill is put back with a tap, and the controls fit" {
  set_time_limit(4m)
  tab = open_prairie(Screen { ..narrow_window, has_touch: each(false, true) })
  homestead = stand_upright(Scene.homestead.land(1))
  hill = pixel_in(whole_scene(tab, homestead, is_upright: true), at(130, 230))
  tab.tap("Remove")
  stroke_pixels(tab, :finger, [hill])
  expect stored(tab).land.hills.size == 6
  tab.tap("Put back")
  expect stored(tab).land == homestead
  expect_in_sight(tab, homestead, is_upright: true)

  // Open grass has a sentence in place of the slots.
  for scene in ["Homestead", "Open grass"] {
    if scene == "Open grass" {
      open_scene(tab, scene)
      tab.click("Replace")
    }

    for (width, height) in [(390, 800), (320, 568), (481, 800), (844, 390)] {
      tab.resize(width, height)
      expect_controls_apart(tab, width, height)
    }
  }
}

test "a click that's too close to plant a sensor leaves Put back, and one that plants ends it" {
  set_time_limit(4m)
  tab = open_on(row(5))
  tab.click("Remove")
  press_at(tab, 500, -14)
  tab.click("Sensors")
  press_at(tab, 200, 18)
  expect stored(tab).land == row(4) and tab.is_enabled("Put back")
  press_at(tab, 200, 20)
  expect stored(tab).land.stations == row(4).stations + [at(200, 20)]
  expect tab.is_disabled("Put back")
}
