import test_tabs { css, wait }
import ../helpers { figure, open_prairie, open_scene, press_at }

with test_tabs

test "a scene starts a new survey, and open grass hands over the sensors" {
  set_time_limit(4m)
  tab = open_prairie()
  open_scene(tab, "Honeycomb")
  expect figure(tab, "sensors") == "78" and tab.count(css(".round li")) == 9

  open_scene(tab, "Open grass")
  wait(1s)
  expect ["sensors", "waiting", "delivered", "delay"].map(id => figure(tab, id))
    == ["0", "0", "0", "–"]
  expect tab.is_visible("No sensor can reach the base. Put one near the barn to start a round.")
  expect tab.attribute("Sensors", "aria-pressed") == "true"
}

test "quiet radios are cut off, and loud ones need a longer round" {
  set_time_limit(4m)
  tab = open_prairie()
  open_scene(tab, "Honeycomb")
  tab.click("Settings")
  tab.type(css("[aria-label=Range]"), "100")
  expect figure(tab, "cut-off") == "78"
  tab.type(css("[aria-label=Range]"), "320")
  expect figure(tab, "cut-off") == "" and tab.count(css(".round li")) > 30
}

test "the range and the sharing outlast each other's changes, and a sensor's coming and going" {
  set_time_limit(4m)
  tab = open_prairie()
  open_scene(tab, "Open grass")
  tab.click("Settings")
  tab.type(css("[aria-label=Range]"), "105")
  tab.press("escape")
  tab.click("Turns by load")
  press_at(tab, 120, 0)
  expect (figure(tab, "sensors"), figure(tab, "cut-off")) == ("1", "1")

  tab.click("Settings")
  expect tab.has_text(css(".settings"), "Radios reach 105 m")
  tab.type(css("[aria-label=Range]"), "125")
  tab.press("escape")
  expect figure(tab, "cut-off") == ""

  tab.click("Remove")
  press_at(tab, 120, -10)
  tab.click("Settings")
  expect figure(tab, "sensors") == "0" and tab.has_text(css(".settings"), "Radios reach 125 m")
  expect tab.attribute("Turns by load", "aria-pressed") == "true"
}

test "frequent readings make the piles grow" {
  set_time_limit(4m)
  tab = open_prairie()
  before = figure(tab, "waiting").to_int() else panic("it's a number")
  tab.click("Settings")
  tab.type(css("[aria-label=Interval]"), "5")
  wait(5s)
  expect tab.has_text(css(".settings"), "A reading about every 5 s")
  expect (figure(tab, "waiting").to_int() else 0) > before + 40
}
