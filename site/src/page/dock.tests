import test_tabs { css, wait }
import ../helpers { change_setting, figure, load, open_prairie, open_scene, slots }

with test_tabs

test "the round's slots are listed, and go by in order" {
  set_time_limit(4m)
  tab = open_prairie()
  expect tab.count(css(".round li")) == 12
  expect (figure(tab, "round"), figure(tab, "slot")) == ("Round 19", "Slot 7 of 12")
  expect tab.attribute(css(".round [aria-current=true]"), "aria-label") == "Slot 7: 6 speakers"

  wait(5400ms)
  expect (figure(tab, "round"), figure(tab, "slot")) == ("Round 20", "Slot 1 of 12")
}

test "the survey can be paused, stepped and sped up" {
  set_time_limit(4m)
  tab = open_prairie()
  tab.click("Pause")
  wait(2s)
  expect figure(tab, "slot") == "Slot 7 of 12"

  tab.click("Next slot")
  wait(3s)
  expect figure(tab, "slot") == "Slot 8 of 12"

  tab.click("Speed 1×")
  tab.click("Play")
  wait(900ms)
  expect figure(tab, "slot") == "Slot 10 of 12"
}

test "four quick presses of Next slot play four slots" {
  set_time_limit(4m)
  tab = open_prairie()
  tab.click("Pause")
  for _ in 0..4 {
    tab.click("Next slot")
    wait(200ms)
  }

  wait(2s)
  expect figure(tab, "slot") == "Slot 11 of 12"
}

test "each press of Next slot plays just one, at any pace and any speed" {
  set_time_limit(4m)
  tab = open_prairie()
  tab.click("Pause")
  var slot = 7
  for (pause, speed) in [(0ms, 1), (100ms, 2), (400ms, 4), (500ms, 1), (1s, 2)] {
    for _ in 0..3 {
      tab.click("Next slot")
      wait(pause)
    }

    wait(1s)
    slot = (slot + 2) % 12 + 1
    expect figure(tab, "slot") == "Slot {slot} of 12"
    tab.click("Speed {speed}×")
  }
}

test "turns by load make the round longer" {
  set_time_limit(4m)
  tab = open_prairie()
  tab.click("Turns by load")
  expect tab.count(css(".round li")) == 23
    and tab.attribute("Turns by load", "aria-pressed") == "true"
}

test "turns as needed follow the interval, and outlast a reload and a change of scene" {
  set_time_limit(4m)
  tab = open_prairie()
  tab.click("Pause")
  one_each = slots(tab)
  tab.click("Turns as needed")
  change_setting(tab, "Interval", 20)
  expect slots(tab) == one_each and figure(tab, "strain") == "90%"

  before = ["waiting", "delivered", "round"].map(id => figure(tab, id))
  change_setting(tab, "Interval", 14)
  as_needed = slots(tab)
  expect (figure(tab, "slot"), figure(tab, "strain")) == ("Slot 7 of 14", "75%")
  expect ["waiting", "delivered", "round"].map(id => figure(tab, id)) == before

  load(tab)
  expect tab.attribute("Turns as needed", "aria-pressed") == "true" and slots(tab) == as_needed
  open_scene(tab, "The pass")
  expect tab.attribute("Turns as needed", "aria-pressed") == "true"
  expect (tab.count(css(".round li")), figure(tab, "strain")) == (22, "85%")
}

test "How it works says that turns by load needn't help" {
  set_time_limit(4m)
  tab = open_prairie()
  tab.click("How it works")
  expect tab.has_text(css("dialog"), "along a chain it can lengthen the delay")
}

test "How it works says that a pile can fill below 100%" {
  set_time_limit(4m)
  tab = open_prairie()
  tab.click("How it works")
  expect tab.has_text(css("dialog"), "chance or rain can still fill a pile below 100%")
}
