import test_tabs { BrowserTab, becomes_true, css, wait }
import ../helpers {
  bare_grass, change_setting, color_at, draw, figure, open_grass, open_on, open_prairie, open_scene,
  point_at, press_at, speed_up_to_four, stroke,
}
import ../rules/helpers as lands { at, ring }
import ../rules/land { Land, Spot }
import ../world/scenes { Scene }
import ../world/world { World }

test "the figures count the sensors and their readings" with test_tabs {
  set_time_limit(4m)
  tab = open_prairie()
  var world = World(Scene.homestead.land(1))
  for _ in 0..2 { world.step(0.1) }
  ledger = world.survey.ledger
  expect figure(tab, "sensors") == "71" and figure(tab, "cut-off") == ""
  expect figure(tab, "waiting") == "{ledger.piles.sum(pile => pile.size)}"
  expect figure(tab, "delivered") == "{ledger.delivered}"
  expect figure(tab, "delay") == "{(world.delay else 0.0).to_fixed(0)} s"
}

fn number(tab: BrowserTab, id: Str) -> Int { figure(tab, id).to_int() else panic("it's a number") }

test "the readings of a sensor that never had a route count as By hand" with test_tabs {
  set_time_limit(4m)
  tab = open_grass([100, 600])
  speed_up_to_four(tab)
  tab.set_frame_rate(4)
  point_at(tab, 600, -10)
  expect becomes_true(2m, () => tab.has_text(css("aside"), "It holds 8 readings."))
  expect not tab.is_visible("By hand")

  tab.click("Pause")
  (waiting, delivered) = (number(tab, "waiting"), number(tab, "delivered"))
  delay = figure(tab, "delay")
  tab.click("Remove")
  press_at(tab, 600, -10)
  wait(1s)
  expect tab.is_visible("By hand") and figure(tab, "delay") == delay
  expect ["waiting", "delivered", "by-hand"].map(id => number(tab, id))
    == [waiting - 8, delivered, 8]

  open_scene(tab, "Spiral")
  tab.click("Replace")
  expect not tab.is_visible("By hand")
}

test "a cut-off sensor misses readings once it's full, and they stay missed" with test_tabs {
  set_time_limit(4m)
  tab = open_grass([600])
  expect figure(tab, "strain") == "–"
  speed_up_to_four(tab)
  tab.set_frame_rate(4)
  while number(tab, "waiting") < 8 {
    expect not tab.is_visible("Missed")
    wait(1s)
  }

  expect becomes_true(1m, () => figure(tab, "missed") == "2")
  expect tab.is_visible("Missed") and number(tab, "waiting") == 8
  point_at(tab, 600, -10)
  expect tab.has_text(css("aside"), "It has missed 2 readings.")
  press_at(tab, 100, 0)
  expect figure(tab, "strain") == "1%"

  tab.click("Pause")
  missed = number(tab, "missed")
  tab.click("Remove")
  press_at(tab, 600, -10)
  expect (number(tab, "by-hand"), number(tab, "missed")) == (8, missed)
  point_at(tab, 100, -10)
  expect tab.texts(css("aside h2")) == ["Sensor 1"]
  expect tab.has_text(css("aside"), "It has missed 0 readings.")

  open_scene(tab, "Open grass")
  tab.click("Replace")
  expect not tab.is_visible("Missed")
}

test "a relay's readings count as By hand too, and seven figures fit a phone" with test_tabs {
  set_time_limit(4m)
  tab = open_prairie()
  tab.click("Pause")
  survey = World(Scene.homestead.land(1)).survey
  busiest =
    List.filled_by(72, k => k).max_by(k => survey.ledger.piles[k].size) else panic("there are 72")
  (foot, held) = (survey.plan.land.stations[busiest], survey.ledger.piles[busiest].size)
  (waiting, delivered) = (number(tab, "waiting"), number(tab, "delivered"))
  tab.click("Remove")
  press_at(tab, foot.x, foot.y - 10)
  expect ["waiting", "delivered", "by-hand"].map(id => number(tab, id))
    == [waiting - held, delivered, held]

  tab.click("Sensors")
  press_at(tab, bare_grass.x, bare_grass.y)
  tab.resize(320, 568)
  expect tab.count(css(".figures div")) == 7 and not tab.overflows_horizontally(css(".figures"))
}

// The figure, and the sentence. The figure warns just when there is one.
fn strain_shown(tab: BrowserTab) -> (Text, Text) {
  expect (tab.count(css(".too-high")) == 1) == (figure(tab, "overload") != "")
  (figure(tab, "strain"), figure(tab, "overload"))
}

fn needs(sensor: Int, seconds: Int) -> Text {
  "Sensor {sensor} can't keep up. These turns need an interval of {seconds} s or more."
}

test "each scene shows its strain, and a sentence if it can't keep up" with test_tabs {
  set_time_limit(4m)
  tab = open_prairie()
  expect strain_shown(tab) == ("129%", needs(2, 18))
  for (title, one_each, sentence) in [
    ("The pass", "277%", needs(1, 39)),
    ("Lookout", "119%", needs(55, 17)),
    ("Honeycomb", "87%", ""),
    ("Spiral", "55%", ""),
    ("Open grass", "–", ""),
  ] {
    open_scene(tab, title)
    expect strain_shown(tab) == (one_each, sentence)
  }
}

test "the strain follows each change while the survey is paused" with test_tabs {
  set_time_limit(4m)

  // This is a row of ten sensors, which runs east from a base that leaves room for another.
  tab = open_on(Land { stations: List.filled_by(11, k => at(k * 100 - 500, 0)) })
  tab.click("Pause")
  change_setting(tab, "Interval", 3)
  expect strain_shown(tab) == ("100%", "") and tab.count(css(".round li")) == 4

  tab.click("Sensors")
  press_at(tab, 600, 0)
  expect strain_shown(tab) == ("110%", needs(1, 4))
  expect tab.has_text(css("aside"), "Its strain is 15%.")
  point_at(tab, -300, 0)
  expect tab.has_text(css("aside"), "Its strain is 100%.")

  tab.click("Turns by load")
  expect strain_shown(tab) == ("120%", needs(6, 4))
}

// This looks at the warning sign, beside its exclamation mark.
fn is_marked(tab: BrowserTab, foot: Spot) -> Bool {
  draw(tab)
  [36, 56].all(east => {
    color = color_at(tab, foot.x + east, foot.y - 30)
    color.r > 245 and 165 < color.g < 190 and color.b < 60
  })
}

test "the bottleneck is marked on the land only while it can't keep up" with test_tabs {
  set_time_limit(4m)
  tab = open_on(ring(), 3)
  tab.click("Pause")
  expect strain_shown(tab) == ("113%", needs(1, 4)) and is_marked(tab, at(140, 0))
  change_setting(tab, "Interval", 4)
  expect strain_shown(tab) == ("85%", "") and not is_marked(tab, at(140, 0))
}

test "the sentence says when no interval would do" {
  long_row = Land { stations: List.filled_by(31, k => at(k * 100 - 1500, 0)), range: 100 }
  crowded = Land { ..long_row, stations: long_row.stations + List.filled(20, at(1500, 50)) }
  expect about_overload(Plan(crowded, :one_each))
    == "Sensor 1 can't keep up. With these turns, even 40 s won't do."
}

test "the figure spotlights the bottleneck, by pointer, focus or finger" with test_tabs {
  set_time_limit(4m)
  (tab, strain, title) = (open_prairie(), css(".strain"), css("aside h2"))
  tab.hover(strain)
  expect tab.texts(title) == ["Sensor 2"] and tab.has_text(css("aside"), "Its strain is 129%.")
  point_at(tab, bare_grass.x, bare_grass.y)
  expect tab.count(title) == 0

  // The spotlight goes with the bottleneck, even one that keeps up.
  tab.focus(strain)
  expect tab.texts(title) == ["Sensor 2"]
  tab.press("t")
  sensor = Plan(Scene.homestead.land(1), :by_load).bottleneck?.sensor else panic("it has sensors")
  expect sensor != 2 and tab.texts(title) == ["Sensor {sensor}"]
  tab.focus("Pause")
  expect tab.count(title) == 0

  tab.tap(strain)
  wait(1s)
  expect tab.texts(title) == ["Sensor {sensor}"]
  stroke(tab, :finger, [(bare_grass.x, bare_grass.y)])
  expect tab.count(title) == 0

  tab.hover(strain)
  tab.lose_gpu(missing_for: 1s)
  point_at(tab, bare_grass.x, bare_grass.y)
  wait(3s)
  expect tab.count(strain) == 1 and tab.count(title) == 0

  open_scene(tab, "Open grass")
  tab.hover(strain)
  expect tab.count(title) == 0
}
