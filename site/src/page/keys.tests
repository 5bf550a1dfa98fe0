import test_tabs { css, wait }
import ../helpers { figure, open_prairie }

with test_tabs

test "keys choose tools, step the round and open the guide" {
  set_time_limit(4m)
  tab = open_prairie()
  tab.press("4")
  expect tab.attribute("Hills", "aria-pressed") == "true"

  tab.press("n")
  wait(3s)
  expect figure(tab, "slot") == "Slot 8 of 12" and tab.is_visible("Play")
  tab.press("t")
  expect tab.count(css(".round li")) == 23

  tab.press("?")
  expect tab.has_text(css("dialog"), "Switch how turns are shared")
  tab.click("Back to the prairie")
  expect tab.count(css("dialog")) == 0
}

test "holding P pauses, and doesn't play again" {
  set_time_limit(4m)
  tab = open_prairie()
  tab.key_down("p")
  tab.key_repeat("p")
  tab.key_up("p")
  expect tab.is_visible("Play")
}

test "no shortcut does any more for being held" {
  set_time_limit(4m)
  tab = open_prairie()
  tab.press("p")
  for key in ["n", "t", "0", "6"] {
    tab.key_down(key)
    wait(1500ms)
    before = tab.screen()
    tab.key_repeat(key)
    wait(1500ms)
    expect tab.screen() == before
    tab.key_up(key)
  }
}

test "a sensor can be planted and looked at with only a keyboard" {
  set_time_limit(4m)
  tab = open_prairie()
  for key in ["2", "tab", "enter"] { tab.press(key) }
  expect figure(tab, "sensors") == "72" and tab.texts(css("aside h2")) == ["Sensor 72"]
  tab.press("tab")
  expect tab.count(css("aside")) == 0
}
