import test_tabs { BrowserTab, css, wait }
import ../helpers {
  bare_grass, expect_in_sight, figure, narrow_window, open_grass, open_on, open_prairie, open_scene,
  press_at, stroke_pixels,
}
import ../rules/helpers as lands { at, ring }
import ../rules/land { Land }
import ../world/scenes { Scene, stand_upright }

with test_tabs

test "on a phone, all of Homestead is clear of the figures and the controls" {
  set_time_limit(4m)
  tab = open_prairie(narrow_window)
  expect figure(tab, "sensors") == "71"
  expect_in_sight(tab, stand_upright(Scene.homestead.land(1)), is_upright: true)

  // A tool with a shorter hint leaves the figures where they are.
  figures = tab.bounding_box(css(".figures"))
  tab.click("Base")
  expect tab.bounding_box(css(".figures")) == figures
}

test "the whole scene takes in stations that stand outside it, in a window of any shape" {
  set_time_limit(4m)
  tab = open_grass()
  press_at(tab, bare_grass.x, bare_grass.y)
  tab.click("Base")
  press_at(tab, 700, -590)
  land = Land { stations: [at(700, -590), bare_grass] }
  tab.press("0")
  expect_in_sight(tab, land)
  for (width, height) in [(320, 568), (568, 320), (700, 620), (844, 390), (1440, 900)] {
    tab.resize(width, height)
    wait(200ms)
    expect_in_sight(tab, land)
  }
}

// The ring can't keep up, two sensors are cut off, and a third has been picked up.
fn open_with_every_figure() -> (BrowserTab, Land) {
  land = Land { stations: ring().stations + [at(-740, -380), at(740, 380)] }
  tab = open_on(Land { stations: land.stations + [at(600, 0)] }, 3)
  tab.click("Remove")
  press_at(tab, 600, -10)
  tab.click("Move")
  expect tab.texts(css(".figures dt"))
    == ["Sensors", "Cut off", "Waiting", "Delivered", "By hand", "Missed", "Delay", "Strain"]
  expect figure(tab, "overload") != ""
  (tab, land)
}

test "a phone shows every figure and sharing, and has a button for the whole scene" {
  set_time_limit(4m)
  (tab, land) = open_with_every_figure()
  for (width, height) in [(390, 800), (320, 568)] {
    tab.resize(width, height)
    wait(200ms)
    for part in ["main > header", ".figures", "#overload", "main > footer", ".sharings"] {
      box = tab.bounding_box(css(part))
      expect box.x >= 0.0 and box.x + box.width <= F64(width)
      expect not tab.overflows_horizontally(css(part))
    }

    for label in ["One turn each", "Turns by load", "Turns as needed"] {
      expect not tab.overflows_horizontally(label)
    }

    tab.tap(css(".strain"))
    expect tab.texts(css("aside h2")) == ["Sensor 1"]
    card = tab.bounding_box(css("aside"))
    expect card.y + card.height <= tab.bounding_box(css("main > footer")).y

    // This is open grass in both windows, so the drag moves the view.
    stroke_pixels(tab, :finger, [(160.0, 195.0), (300.0, 390.0)], pause: 200ms)
    tab.tap("Show the whole scene")
    wait(200ms)
    expect_in_sight(tab, land)
  }
}

fn header_heights(tab: BrowserTab) -> List<F64> {
  [320, 390, 481, 700, 780, 1151].map(width => {
    tab.resize(width, 640)
    tab.bounding_box(css("main > header")).height
  })
}

test "figures and the sentence that come later don't reach down over the whole scene" {
  set_time_limit(4m)
  (tab, _) = open_with_every_figure()
  with_all = header_heights(tab)
  open_scene(tab, "Spiral")
  tab.click("Replace")
  expect tab.count(css(".figures dt")) == 5 and figure(tab, "overload") == ""
  expect header_heights(tab) == with_all
}
