import test_tabs { BrowserTab, css, wait }
import ../helpers {
  bare_grass, brightness, change_setting, color_at, colors_from, draw, figure, go_along,
  has_barn_at, open_grass, open_prairie, open_scene, point_at, press_at, stroke,
}

with test_tabs

test "a sensor can be planted out of everyone's reach, and removed again" {
  set_time_limit(4m)
  tab = open_prairie()
  tab.click("Sensors")
  expect figure(tab, "hint") == "Press to plant a sensor, or drag to scatter them."
  press_at(tab, bare_grass.x, bare_grass.y)
  expect (figure(tab, "sensors"), figure(tab, "cut-off")) == ("72", "1")

  tab.click("Remove")
  press_at(tab, bare_grass.x, bare_grass.y - 10)
  expect (figure(tab, "sensors"), figure(tab, "cut-off")) == ("71", "")
}

test "the barn can be dragged, and dragging the grass moves the view" {
  set_time_limit(4m)
  tab = open_prairie()
  stroke(tab, :mouse, [(-70, 0), (30, -60)])
  stroke(tab, :mouse, [(200, 390), (0, 350)])
  draw(tab)
  expect has_barn_at(tab, -170, -90) and not has_barn_at(tab, -70, 10)
}

test "the wheel zooms about the pointer" {
  set_time_limit(4m)
  tab = open_prairie()
  draw(tab)
  expect has_barn_at(tab, -70, 10)

  // One turn of the wheel would only move the barn's other wall to the same place.
  for _ in 0..2 { tab.scroll_by(css("canvas"), 0.0, -300.0) }
  draw(tab)
  expect not has_barn_at(tab, -70, 10)
}

test "a hill rises under a long press" {
  set_time_limit(4m)
  tab = open_prairie()
  tab.click("Hills")
  press_at(tab, -100, 330, lasting: 1500ms)
  draw(tab)
  top = color_at(tab, -120, 320)
  expect top.r > top.g + 20 and brightness(top) > 350
}

test "a storm darkens the grass, and leaves blue readings in the piles" {
  set_time_limit(4m)
  tab = open_prairie()
  draw(tab)
  expect count_dark_grass(tab) == 0 and count_blue_beads(tab) == 0

  tab.click("Storm")
  press_at(tab, 200, -60)
  point_at(tab, bare_grass.x, bare_grass.y)
  tab.set_frame_rate(4)
  wait(15s)
  tab.set_frame_rate(10)
  draw(tab)
  expect count_dark_grass(tab) >= 10 and count_blue_beads(tab) >= 4
}

test "rain and cloud are gray over the grass" {
  set_time_limit(4m)
  tab = open_grass()
  tab.click("Storm")
  press_at(tab, 300, 0)
  wait(2s)
  draw(tab)
  expect colors_from(tab, 200, 40, 120).count(color => color.b > color.g - 12) >= 10
  expect colors_from(tab, -500, 40, 120).count(color => color.b > color.g - 12) == 0
}

fn count_dark_grass(tab: BrowserTab) -> Size {
  colors_from(tab, 310, -60, 40).count(color => brightness(color) < 170)
}

// This looks at the pile of the busy relay to the east of the barn.
fn count_blue_beads(tab: BrowserTab) -> Size {
  pile = [-50, -44, -8, -2, 4, 10].flat_map(y => colors_from(tab, 196, y, 32))
  pile.count(color => color.b > 230 and color.r < 130)
}

test "the survey goes on through a drag with every sensor out, and the loudest radios" {
  set_time_limit(16m)
  tab = open_prairie()
  open_scene(tab, "The pass")
  tab.click("Sensors")
  for k in 0..110 { press_at(tab, k % 22 * 66 - 700, k / 22 * 130 - 260) }
  expect figure(tab, "hint") == "All 160 sensors are out. Remove one to plant another."

  change_setting(tab, "Range", 320)
  tab.click("Turns by load")
  tab.click("Hills")
  go_along(tab, :mouse, [(-600, 350)], pause: 1500ms)
  expect figure(tab, "sensors") == "160" and tab.count(css(".round li")) > 60

  tab.press("t")
  wait(500ms)
  expect tab.attribute("Turns as needed", "aria-pressed") == "true"
  expect figure(tab, "sensors") == "160" and tab.count(css(".round li")) > 60
}

test "a tap plants a sensor, and a pinch doesn't" {
  set_time_limit(4m)
  tab = open_grass()
  stroke(tab, :finger, [(120, 0)])
  expect figure(tab, "sensors") == "1"

  tab.finger_down(css("canvas"), 200.0, 300.0)
  tab.finger_down(css("canvas"), 300.0, 300.0, finger: 2)
  wait(500ms)
  tab.finger_up(finger: 2)
  tab.finger_up()
  expect figure(tab, "sensors") == "1"
}
