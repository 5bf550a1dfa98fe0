import test_tabs { BrowserTab, becomes_true, css, wait }
import ../helpers { figure, open_prairie, open_scene, point_at, press_at }
import ../world/scenes { Scene }
import ../world/world { World }

test "the figures count the sensors and their readings" with test_tabs {
  set_time_limit(4m)
  tab = open_prairie()
  var world = World(Scene.homestead.land(1))
  for _ in 0..2 { world.step(0.1) }
  ledger = world.survey.ledger
  expect figure(tab, "sensors") == "71" and figure(tab, "cut-off") == ""
  expect figure(tab, "waiting") == "{ledger.piles.sum(pile => pile.size)}"
  expect figure(tab, "delivered") == "{ledger.delivered}"
  expect figure(tab, "delay") == "{(world.delay else 0.0).to_fixed(0)} s"
}

fn number(tab: BrowserTab, id: Str) -> Int { figure(tab, id).to_int() else panic("it's a number") }

test "the readings of a sensor that never had a route count as By hand" with test_tabs {
  set_time_limit(4m)
  tab = open_prairie()
  open_scene(tab, "Open grass")
  for east in [100, 600] { press_at(tab, east, 0) }
  for speed in ["Speed 1×", "Speed 2×"] { tab.click(speed) }
  tab.set_frame_rate(4)
  point_at(tab, 600, -10)
  expect becomes_true(2m, () => tab.has_text(css("aside"), "It holds 8 readings."))
  expect not tab.is_visible("By hand")

  tab.click("Pause")
  (waiting, delivered) = (number(tab, "waiting"), number(tab, "delivered"))
  delay = figure(tab, "delay")
  tab.click("Remove")
  press_at(tab, 600, -10)
  wait(1s)
  expect tab.is_visible("By hand") and figure(tab, "delay") == delay
  expect ["waiting", "delivered", "by-hand"].map(id => number(tab, id))
    == [waiting - 8, delivered, 8]

  open_scene(tab, "Spiral")
  tab.click("Replace")
  expect not tab.is_visible("By hand")
}

test "a relay's readings count as By hand too, and all six figures fit a phone" with test_tabs {
  set_time_limit(4m)
  tab = open_prairie()
  tab.click("Pause")
  survey = World(Scene.homestead.land(1)).survey
  busiest =
    List.filled_by(72, k => k).max_by(k => survey.ledger.piles[k].size) else panic("there are 72")
  (foot, held) = (survey.plan.land.stations[busiest], survey.ledger.piles[busiest].size)
  (waiting, delivered) = (number(tab, "waiting"), number(tab, "delivered"))
  tab.click("Remove")
  press_at(tab, foot.x, foot.y - 10)
  expect ["waiting", "delivered", "by-hand"].map(id => number(tab, id))
    == [waiting - held, delivered, held]

  tab.click("Sensors")
  press_at(tab, -760, 672)
  tab.resize(320, 568)
  expect tab.count(css(".figures div")) == 6 and not tab.overflows_horizontally(css(".figures"))
}
