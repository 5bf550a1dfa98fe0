import test_tabs { BrowserTab, TestColor, css, wait }
import ../helpers {
  color_at, draw, figure, has_barn_at, open_grass, open_prairie, open_scene, point_at, stroke,
}

with test_tabs

test "keys choose tools, step the round and open the guide" {
  set_time_limit(4m)
  tab = open_prairie()
  tab.press("4")
  expect tab.attribute("Hills", "aria-pressed") == "true"

  tab.press("n")
  wait(3s)
  expect figure(tab, "slot") == "Slot 8 of 12" and tab.is_visible("Play")
  tab.press("t")
  expect tab.count(css(".round li")) == 23

  tab.press("?")
  expect tab.has_text(css("dialog"), "Switch how turns are shared")
  tab.click("Back to the prairie")
  expect tab.count(css("dialog")) == 0
}

test "T goes through all three sharings" {
  set_time_limit(4m)
  tab = open_prairie()
  for label in ["One turn each", "Turns by load", "Turns as needed", "One turn each"] {
    expect tab.texts(css(".sharings [aria-pressed=true]")) == [label]
    tab.press("t")
  }
}

test "holding P pauses, and doesn't play again" {
  set_time_limit(4m)
  tab = open_prairie()
  tab.key_down("p")
  tab.key_repeat("p")
  tab.key_up("p")
  expect tab.is_visible("Play")
}

test "no shortcut does any more for being held" {
  set_time_limit(4m)
  tab = open_prairie()
  tab.press("p")
  for key in ["n", "t", "0", "6"] {
    tab.key_down(key)
    wait(1500ms)
    before = tab.screen()
    tab.key_repeat(key)
    wait(1500ms)
    expect tab.screen() == before
    tab.key_up(key)
  }
}

test "a sensor can be planted and looked at with only a keyboard" {
  set_time_limit(4m)
  tab = open_prairie()
  for key in ["2", "tab", "enter"] { tab.press(key) }
  expect figure(tab, "sensors") == "72" and tab.texts(css("aside h2")) == ["Sensor 72"]
  tab.press("tab")
  expect tab.count(css("aside")) == 0
}

// The crosshair starts 40 meters south of the prairie's middle, and an arrow moves it by 20.
const crosshair = css(".crosshair")

// Each of these goes 200 meters south, from beside a sensor of the honeycomb.
fn drag_by_mouse(tab: BrowserTab) {
  stroke(tab, :mouse, List.filled_by(11, k => (80, 100 + 20 * k)), pause: 100ms)
}

fn drag_by_keys(tab: BrowserTab) {
  tab.focus(crosshair)
  for key in ["right", "right", "right", "right", "down", "down", "down"] { tab.press(key) }
  tab.key_down("enter")
  wait(100ms)
  for _ in 1..=10 {
    tab.key_repeat("enter")
    tab.press("down")
    wait(100ms)
  }

  tab.key_up("enter")
}

// The figures, and the colors along the drag, once this work is done on a new honeycomb.
fn outcome(tab: BrowserTab, work: fn()) -> (List<Text>, List<TestColor>) {
  open_scene(tab, "Honeycomb")
  if tab.count(css("dialog")) > 0 { tab.click("Replace") }
  work()

  // This puts the view back, and leaves nothing pointed at.
  tab.press("0")
  tab.click("One turn each")
  draw(tab)
  (
    ["sensors", "cut-off", "waiting", "delivered", "slot"].map(id => figure(tab, id)),
    List.filled_by(12, k => color_at(tab, 80, 80 + 20 * k)),
  )
}

test "every tool does the same from the keyboard as it does from the mouse" {
  set_time_limit(20m)
  tab = open_prairie()
  tab.click("Pause")
  untouched = outcome(tab, () => {})
  for tool in Tool.all {
    tab.click(label_of(tool))
    by_mouse = outcome(tab, () => drag_by_mouse(tab))
    expect by_mouse != untouched
    expect outcome(tab, () => drag_by_keys(tab)) == by_mouse
  }
}

test "the crosshair lets go when the mouse takes over, or the focus leaves" {
  set_time_limit(4m)
  tab = open_grass()
  tab.focus(crosshair)
  tab.key_down("enter")

  // A nudge of the mouse doesn't carry the keyboard's stroke to it.
  point_at(tab, 300, 0)
  wait(200ms)
  expect figure(tab, "sensors") == "1"

  stroke(tab, :mouse, [(300, 0), (400, 0)])
  tab.key_up("enter")
  expect figure(tab, "sensors") == "3"

  tab.focus(crosshair)
  tab.key_down("enter")
  tab.press("tab")
  tab.key_up("enter")
  point_at(tab, -400, 0)
  wait(200ms)
  expect figure(tab, "sensors") == "3"
}

test "the keyboard pans and zooms" {
  set_time_limit(4m)
  tab = open_prairie()
  tab.focus(crosshair)
  for key in ["shift+right", "up"] { tab.press(key) }
  draw(tab)
  expect has_barn_at(tab, -170, 30) and not has_barn_at(tab, -70, 10)
  tab.press("+")
  draw(tab)
  expect not has_barn_at(tab, -170, 30)
  tab.press("0")
  draw(tab)
  expect has_barn_at(tab, -70, 10)
}

test "the keyboard can reach every tooltip" {
  set_time_limit(4m)
  tab = open_prairie()
  expect tab.count(css("[data-tip]")) > 5
  expect tab.count(css("[data-tip]:not(button, [tabindex='0'])")) == 0
}
