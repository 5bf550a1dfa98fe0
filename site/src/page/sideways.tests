// The page on a touch screen that's held sideways. Most of what these test is in style.css.
import test_tabs { BoundingBox, BrowserTab, css, wait }
import ../helpers { blank_tab, expect_controls_apart, expect_in_sight, load, whole_scene }
import ../world/scenes { Scene }

with test_tabs

fn touch_tab(width: Int, height: Int) -> BrowserTab {
  tab = blank_tab(width, height)
  tab.add_touch_screen()
  tab
}

fn is_in_window(tab: BrowserTab, box: BoundingBox) -> Bool {
  window = tab.bounding_box(css("canvas"))
  0.0 <= box.x <= window.width - box.width and 0.0 <= box.y <= window.height - box.height
}

fn expect_readable_card(tab: BrowserTab) {
  dock = tab.bounding_box(css("main > footer"))
  for box in tab.bounding_boxes(css("aside, aside *")) {
    expect is_in_window(tab, box) and not box.overlaps(dock)
  }
}

test "on a sideways phone, the card is clear of the dock, and Homestead has a third of the height" {
  set_time_limit(12m)
  (tab, land) = (touch_tab(640, 280), Scene.homestead.land(1))
  load(tab)
  for (width, height) in [(800, 360), (640, 280), (800, 280), (740, 360), (667, 375), (812, 375)] {
    tab.resize(width, height)
    wait(200ms)
    tab.tap(css(".strain"))
    expect tab.texts(css("aside h2")) == ["Sensor 2"]
    expect_readable_card(tab)

    tab.tap("Show the whole scene")
    wait(200ms)
    expect whole_scene(tab, land, false).1 * 780.0 >= F64(height) / 3.0
    expect_in_sight(tab, land)
    expect_controls_apart(tab, width, height)
  }
}
