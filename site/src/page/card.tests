import test_tabs { css, wait }
import ../helpers { brightest_near, brightness, color_at, draw, open_on, open_prairie, point_at }
import ../rules/helpers as lands { at, chain, row }
import ../rules/land { Land }
import ../world/scenes { Scene }

test "a sensor's card says where it stands in the plan" {
  var survey = Survey(chain(9), :by_load)
  for _ in 0..2 { survey.take_reading(3, :fair) }
  expect about_sensor(survey, 3).lines == [
    "It holds 2 readings.",
    "It's 3 hops from the base, and relays for 6 others.",
    "It speaks in slots 5, 6.",
    "It takes turns with 4 neighbors, ringed in red.",
    "Its strain is 12%.",
    "It has missed 0 readings.",
  ]
}

test "a sensor that's cut off says so" {
  var survey = Survey(Land { stations: [at(0, 0), at(900, 0)] }, :one_each)
  for _ in 0..9 { survey.take_reading(1, :fair) }
  expect about_sensor(survey, 1).lines == [
    "It holds 8 readings.",
    "Its pile is full, so new readings are on hold.",
    "It has no path to the base, so it keeps them until it does.",
    "It has missed 1 reading.",
  ]
}

expect about_base(Plan(chain(4), :one_each)).lines[0]
  == "It hears from 4 sensors, 1 of them directly."

test "pointing at a sensor shows its card, its rivals, its route and its reach" with test_tabs {
  set_time_limit(4m)
  (tab, plan) = (open_prairie(), Plan(Scene.homestead.land(1), :one_each))
  expect tab.count(css("aside")) == 0

  foot = plan.land.stations[40]
  point_at(tab, foot.x, foot.y - 10)
  draw(tab)
  expect tab.texts(css("aside h2")) == ["Sensor 40"]
  rival = plan.land.stations[plan.rivals_of(40).last() else panic("it has neighbors")]
  ring = color_at(tab, rival.x, rival.y + 18)
  expect ring.r > 200 and ring.r > ring.g + 80

  // Its route is white, and so is the edge of its reach, on the side that's toward the middle.
  relay = plan.land.stations[plan.tree.route(40)[1]]
  expect brightness(brightest_near(tab, (foot.x + relay.x) / 2, (foot.y + relay.y) / 2)) > 750
  edge = brightest_near(tab, foot.x, if foot.y > 0 { foot.y - 170 } else { foot.y + 170 })
  expect min(edge.r, edge.b) > 180
}

test "pointing at a slot dims the prairie, and rings that slot's receivers" with test_tabs {
  set_time_limit(4m)
  (tab, plan) = (open_prairie(), Plan(Scene.homestead.land(1), :one_each))
  tab.hover(css(".round li:nth-child(3)"))
  draw(tab)
  expect tab.texts(css("aside h2")) == ["Slot 3"]
  expect brightness(color_at(tab, -740, 640)) < 220
  for link in plan.slots[2] {
    foot = plan.land.stations[link.to]
    expect brightness(brightest_near(tab, foot.x, foot.y + 18)) > 560
  }
}

test "a slot that has left the round isn't lit when the round grows again" with test_tabs {
  set_time_limit(4m)
  tab = open_prairie()
  tab.press("t")
  tab.focus(css(".round li:nth-child(20)"))
  expect tab.texts(css("aside h2")) == ["Slot 20"]
  tab.press("t")
  tab.click("Turns by load")
  expect tab.count(css("aside")) == 0
}

test "however a slot goes from under the pointer or the focus, it comes back unlit" with test_tabs {
  set_time_limit(4m)
  (tab, slot) = (open_prairie(), css(".round li:nth-child(20)"))
  tab.press("t")
  for is_by_mouse in [true, false] {
    for loses_gpu in [true, false] {
      if is_by_mouse { tab.hover(slot) } else { tab.focus(slot) }
      expect tab.texts(css("aside h2")) == ["Slot 20"]

      if loses_gpu { tab.lose_gpu(missing_for: 1s) } else { tab.press("t") }
      point_at(tab, -760, 400)
      if loses_gpu {
        wait(3s)
      } else {
        for _ in 0..2 { tab.press("t") }
      }

      expect tab.count(slot) == 1 and tab.count(css("aside")) == 0
    }
  }
}

test "the base's card and a slot's leave out a sensor that's cut off" with test_tabs {
  set_time_limit(4m)
  tab = open_on(Land { stations: row(5).stations + [at(-100, 0), at(-600, 0)] })
  point_at(tab, 0, 0)
  expect tab.texts(css("aside h2")) == ["The base"]
  expect tab.texts(css("aside p"))[0] == "It hears from 6 sensors, 2 of them directly."

  expect tab.count(css(".round li")) == 4
  tab.hover(css(".round li:first-child"))
  expect tab.texts(css("aside h2")) == ["Slot 1"]
  expect tab.texts(css("aside p"))[0].starts_with("2 sensors speak in it.")
}

test "the card is beside the dock, under the header or on the dock, by the width" with test_tabs {
  set_time_limit(4m)
  tab = open_prairie()
  tab.focus(css(".strain"))
  [beside, under, lower, on_dock] = [1460, 1459, 681, 680].map(width => {
    tab.resize(width, 900)
    (tab.bounding_box(css("aside")), tab.bounding_box(css("main > footer")))
  }) else panic("there are four")

  (card, dock) = beside
  expect (card.x, card.y + card.height) == (12.0, 888.0) and card.x + card.width < dock.x
  expect (under.0.x, under.0.y, lower.0.y) == (16.0, 98.0, 126.0)

  (wide_card, low_dock) = on_dock
  expect (wide_card.x, wide_card.width) == (8.0, 664.0)
  expect 0.0 <= low_dock.y - (wide_card.y + wide_card.height) <= 12.0
}
