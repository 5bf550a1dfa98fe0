// The page on a touch screen that's held sideways. Most of what these test is in style.css.
import test_tabs { BoundingBox, BrowserTab, css, wait }
import ../helpers {
  Screen, expect_controls_apart, figure, lamp_height, open_on, open_prairie, pixel_in, slider,
  stored, stroke_pixels, whole_scene,
}
import ../rules/helpers as lands { at, chain, ring }
import ../rules/land { Land }
import ../world/scenes { Scene }

with test_tabs

const least_screen = Screen { width: 640, height: 280, has_touch: true }
const usual_screen = Screen { width: 800, height: 360, has_touch: true }

fn is_in_window(box: BoundingBox, width: Int, height: Int) -> Bool {
  0.0 <= box.x <= F64(width) - box.width and 0.0 <= box.y <= F64(height) - box.height
}

fn expect_readable_card(tab: BrowserTab, width: Int, height: Int) {
  dock = tab.bounding_box(css("main > footer"))
  for box in tab.bounding_boxes(css("aside, aside *")) {
    expect is_in_window(box, width, height) and not box.overlaps(dock)
  }
}

// Pointing at a station is slow, so only the outermost are pointed at, to see that the page has
// them where they're expected.
fn expect_clear_third(tab: BrowserTab, land: Land, width: Int, height: Int) {
  scene = whole_scene(tab, land)
  expect scene.scale * 780.0 >= F64(height) / 3.0

  panels = tab.bounding_boxes(css("main > header, main > footer"))
  for station, spot in land.stations {
    (x, y) = pixel_in(scene, spot)
    tall = lamp_height(scene, station)
    mast = BoundingBox { x: x - 1.0, y: y - tall, width: 2.0, height: tall }
    expect is_in_window(mast, width, height) and not panels.any(panel => panel.overlaps(mast))

    if [(1, 0), (-1, 0), (0, 1), (0, -1)].any(
      ((east, south)) => land.stations.all(
        other => (other.x - spot.x) * east + (other.y - spot.y) * south <= 0
      )
    ) {
      tab.point_at(css("canvas"), x, y)
      expect tab.texts(css("aside h2")) == ["Sensor {station}"]
    }
  }
}

test "on a sideways phone, the card is clear of the dock, and Homestead has a third of the height" {
  set_time_limit(8m)
  (tab, land) = (open_prairie(least_screen), Scene.homestead.land(1))
  for (width, height) in [(800, 360), (640, 280), (800, 280), (740, 360), (667, 375), (812, 375)] {
    tab.resize(width, height)
    wait(200ms)
    tab.tap(css(".strain"))
    expect tab.texts(css("aside h2")) == ["Sensor 2"]
    expect_readable_card(tab, width, height)
    expect not tab.bounding_box(css("aside")).overlaps(tab.bounding_box(css("main > header")))

    tab.tap("Show the whole scene")
    wait(200ms)
    expect_clear_third(tab, land, width, height)
    expect_controls_apart(tab, width, height)
  }
}

// The window's sizes are README.md's least, and each side of the widths and heights that change
// the layout.
fn expect_to_fit_every_window(tab: BrowserTab) {
  for width in [640, 681, 771, 1041, 1151, 1460] {
    for height in [280, 421, 481, 639, 680, 681].filter(it => it < width) {
      tab.resize(width, height)
      expect_readable_card(tab, width, height)
      words = tab.bounding_boxes(css(".figures > div, #overload, #keeping:not(:empty)"))
      parts = words + tab.bounding_boxes(css("main > footer :is(button, .round p, .round ol)"))
      for box in parts {
        expect is_in_window(box, width, height) and parts.count(other => other.overlaps(box)) == 1
      }

      expect not tab.overflows_horizontally(css("aside, .figures, #overload, main > footer button"))
      header = tab.bounding_box(css("main > header"))
      expect words.all(box => box.y + box.height <= header.y + header.height)
      expect whole_scene(tab, chain(0)).scale * 840.0 >= F64(height) / 3.0
    }
  }
}

test "every sideways window has room for all the figures, both notices and a full sensor's card" {
  set_time_limit(8m)
  land = Land { stations: ring().stations + [at(-700, 0), at(700, 0)] }
  tab = open_on(land, 3, screen: usual_screen)
  tab.tap("Pause")
  tab.set_storage_full(true)
  mast = pixel_in(whole_scene(tab, land), at(700, -14))
  tab.tap("Remove")
  stroke_pixels(tab, :finger, [mast])
  tab.tap(css(".strain"))
  expect tab.count(css(".figures dt")) == 8
  expect figure(tab, "overload") != "" and figure(tab, "keeping") != ""
  expect_to_fit_every_window(tab)
}

test "every sideways window has room for the card of a relay that has over a hundred turns" {
  set_time_limit(8m)
  cluster = List.filled_by(159, k => at(240 + k % 13 * 5, k / 13 * 5 - 30))
  land = Land { stations: [at(0, 0), at(160, 0)] + cluster }
  tab = open_on(land, 32, :as_needed, usual_screen)
  tab.tap("Pause")
  tab.tap(css(".strain"))
  expect tab.has_text(css("aside"), "104, 105, 106.")
  expect_to_fit_every_window(tab)
}

fn expect_unscrolled(tab: BrowserTab, popup: Str, control: Str) {
  frame = tab.bounding_box(css(popup))
  expect is_in_window(frame, 640, 280) and not tab.overflows_horizontally(css(popup))
  for box in tab.bounding_boxes(css("{popup} {control}")) {
    expect box.y + box.height <= frame.y + frame.height
  }
}

test "the settings, the scenes and the guide can all be used in the least sideways window" {
  set_time_limit(4m)
  tab = open_prairie(least_screen)
  tab.tap("Settings")
  expect_unscrolled(tab, ".settings", "input")
  for name in ["Range", "Interval"] { tab.tap(slider(name)) }
  tab.press("escape")
  expect (stored(tab).land.range, stored(tab).interval) == (210, 22)

  for label in ["How it works", "Back to the prairie", "Base"] { tab.tap(label) }
  tab.tap(css("canvas"))
  tab.tap("Scenes")
  expect_unscrolled(tab, ".scene-list", "button")
  for label in ["Open grass", "Replace"] { tab.tap(label) }
  expect figure(tab, "sensors") == "0"
  expect_controls_apart(tab, 640, 280)
}
