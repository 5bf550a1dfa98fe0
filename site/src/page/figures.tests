import test_tabs
import ../helpers { figure, open_prairie }
import ../world/scenes { Scene }
import ../world/world { World }

test "the figures count the sensors and their readings" with test_tabs {
  set_time_limit(4m)
  tab = open_prairie()
  var world = World(Scene.homestead.land(1))
  for _ in 0..2 { world.step(0.1) }
  ledger = world.survey.ledger
  expect figure(tab, "sensors") == "71" and figure(tab, "cut-off") == ""
  expect figure(tab, "waiting") == "{ledger.piles.sum(pile => pile.size)}"
  expect figure(tab, "delivered") == "{ledger.delivered}"
  expect figure(tab, "delay") == "{(world.delay else 0.0).to_fixed(0)} s"
}
