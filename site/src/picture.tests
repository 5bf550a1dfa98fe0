// What's drawn, on a GPU in software.
import test_tabs { css, wait }
import ./helpers {
  brightest_near, brightness, color_at, colors_from, draw, has_barn_at, is_gold, narrow_window,
  open_grass, open_prairie, press_at, speed_up_to_four,
}
import ./rules/plan { Plan }
import ./world/scenes { Scene }
import ./world/world { World }

with test_tabs

// The plan that the page opens with.
fn first_plan() -> Plan { Plan(Scene.homestead.land(1), :one_each) }

test "the grass is green, and a hill is tan and lit from one side" {
  set_time_limit(4m)
  tab = open_prairie()
  draw(tab)
  (grass, top) = (color_at(tab, 280, 400), color_at(tab, 230, 130))
  expect grass.g > grass.r and grass.g > grass.b
  expect top.r > top.g > top.b
  expect brightness(color_at(tab, 510, -180)) > brightness(color_at(tab, 610, -120)) + 60
}

test "the grass has blades, which move in the wind" {
  set_time_limit(4m)
  tab = open_prairie()
  draw(tab)
  before = colors_from(tab, -740, 640, 30).map(brightness)
  expect (before.max() else 0) > (before.min() else 0) + 30

  wait(2s)
  draw(tab)
  expect colors_from(tab, -740, 640, 30).map(brightness) != before
}

test "the base is a red barn, and each sensor has a lamp and a line to its relay" {
  set_time_limit(4m)
  (tab, plan) = (open_prairie(), first_plan())
  draw(tab)
  expect has_barn_at(tab, -70, 10)

  for slot in plan.slots {
    (from, to) = (plan.land.stations[slot[0].from], plan.land.stations[slot[0].to])
    lamp = color_at(tab, from.x, from.y - 29)
    expect max(lamp.r, max(lamp.g, lamp.b)) == 255
    expect brightest_near(tab, (from.x + to.x) / 2, (from.y + to.y) / 2).b > 110
  }

  lamps = plan.slots
    .map(slot => plan.land.stations[slot[0].from])
    .map(foot => color_at(tab, foot.x, foot.y - 29))
  (orange, green, violet) = (lamps[0], lamps[3], lamps[8])
  expect orange.r > orange.b + 60 and green.g > green.r + 40 and violet.b > violet.g + 60
}

test "rings spread from a radio that's speaking, in its slot's color" {
  set_time_limit(4m)
  tab = open_prairie()
  wait(900ms)
  draw(tab)

  // By now the blue slot is being played, and this looks south from its westernmost speaker.
  var world = World(Scene.homestead.land(1))
  world.step(1.3)
  call =
    world.calls.filter(it => it.slot == 7).min_by(it => it.from.x) else panic("it has speakers")
  colors = List.filled_by(70, k => color_at(tab, call.from.x, call.from.y + 30 + 2 * k))
  is_blue = colors.map(color => color.b > color.g + 20)
  expect List.filled_by(69, k => is_blue[k + 1] and not is_blue[k]).count(it => it) >= 2

  link = brightest_near(tab, (call.from.x + call.to.x) / 2, (call.from.y + call.to.y) / 2)
  expect link.b > 240 and link.b > link.r + 40
}

test "the readings in the largest pile are gold beads around its mast" {
  set_time_limit(4m)
  tab = open_prairie()
  draw(tab)

  survey = World(Scene.homestead.land(1)).survey
  busiest =
    List.filled_by(72, k => k).max_by(k => survey.ledger.piles[k].size) else panic("there are 72")
  foot = survey.plan.land.stations[busiest]
  expect colors_from(tab, foot.x - 20, foot.y + 14, 20).count(is_gold) >= 6
  expect colors_from(tab, foot.x - 20, foot.y + 60, 20).count(is_gold) == 0
}

test "at night the grass is dark and blue, except by the barn's door" {
  set_time_limit(4m)
  tab = open_grass()
  speed_up_to_four(tab)
  tab.set_frame_rate(4)
  wait(24s)
  tab.set_frame_rate(10)
  draw(tab)
  (far, near) = (color_at(tab, -740, 640), color_at(tab, -20, 26))
  expect 30 < brightness(far) < 160 and far.b > far.r
  expect near.r > far.r + 60
}

test "on a phone, the scene stands upright and the controls fit" {
  set_time_limit(4m)
  tab = open_prairie(narrow_window)
  for panel in [css("main > header"), css("main > footer")] {
    expect not tab.overflows_horizontally(panel)
  }

  // The barn is 70 meters north of the middle, where in a wide window it's to the west.
  draw(tab)
  wall = tab.color_at(css("canvas"), 194.0, 389.0)
  expect wall.r > 2 * wall.g
}

test "rings stop at a hill" {
  set_time_limit(4m)
  tab = open_grass()
  press_at(tab, 0, 120)
  tab.click("Hills")
  press_at(tab, 80, 120)
  tab.click("Move")

  // The only slot is orange. The rows are 150 to 200 meters to each side of the sensor, and the
  // wait ends as its first rings get there.
  wait(3300ms)
  draw(tab)
  (open, hidden) = (colors_from(tab, -200, 120, 25), colors_from(tab, 150, 120, 25))
  expect open.count(color => color.r > 160) >= 3 and hidden.count(color => color.r > 160) == 0
}
