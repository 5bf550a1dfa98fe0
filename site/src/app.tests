import test_tabs { open_tab, wait }
import ./helpers { brightness, color_at, colors_from, draw, open_prairie }

with test_tabs

test "without a GPU, the page says what it needs" {
  tab = open_tab("/")
  wait(100ms)
  expect tab.is_visible("This page needs a browser that has WebGPU.")
}

test "the grass is green, and a hill is tan and lit from one side" {
  set_time_limit(120s)
  tab = open_prairie()
  draw(tab)
  (grass, top) = (color_at(tab, 280, 400), color_at(tab, 230, 130))
  expect grass.g > grass.r and grass.g > grass.b
  expect top.r > top.g > top.b
  expect brightness(color_at(tab, 510, -180)) > brightness(color_at(tab, 610, -120)) + 60
}

test "the grass has blades, which move in the wind" {
  set_time_limit(120s)
  tab = open_prairie()
  draw(tab)
  before = colors_from(tab, -740, 640, 30).map(brightness)
  expect (before.max() else 0) > (before.min() else 0) + 30

  wait(2s)
  draw(tab)
  expect colors_from(tab, -740, 640, 30).map(brightness) != before
}
