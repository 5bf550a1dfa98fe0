// The page without a GPU, and while it has lost one.
import test_tabs { BrowserTab, becomes_true, css, open_tab, wait }
import ./helpers {
  Device, draw, expect_in_sight, figure, go_along, has_barn_at, has_storm_at, lift, move_to,
  open_after_removal, open_on, open_prairie, open_scene, point_at, press_at, stored,
}
import ./rules/helpers as lands { at, chain }
import ./rules/land { Land }

with test_tabs

test "without a GPU, the page says what it needs" {
  tab = open_tab("/")
  wait(100ms)
  expect tab.is_visible("This page needs a browser that has WebGPU.")
}

test "the survey outlasts the loss of the GPU" {
  set_time_limit(4m)
  tab = open_prairie()
  tab.click("Base")
  press_at(tab, 30, -50)
  tab.lose_gpu(missing_for: 1s)
  wait(5s)
  draw(tab)
  expect has_barn_at(tab, 30, -50)
}

fn wait_for_picture(tab: BrowserTab) {
  expect becomes_true(20s, () => figure(tab, "sensors") != "")
  wait(300ms)
}

test "clicks and keys change nothing while the GPU is lost, and Put back outlasts it" {
  set_time_limit(4m)
  tab = open_after_removal()
  kept = stored(tab)
  tab.lose_gpu(missing_for: 10s)
  wait(3s)
  expect tab.is_visible("This page needs a browser that has WebGPU.")

  // That sentence lies over the masts' feet.
  for east in [100, 200] { press_at(tab, east, -30, lasting: 200ms) }
  for key in ["t", "ctrl+z"] { tab.press(key) }
  expect stored(tab) == kept

  wait_for_picture(tab)
  expect figure(tab, "sensors") == "4"
  expect tab.texts(css(".sharings [aria-pressed=true]")) == ["One turn each"]
  tab.click("Put back")
  expect stored(tab).land == chain(5)
}

test "no storm is called while the GPU is lost" {
  set_time_limit(4m)
  tab = open_on(chain(0))
  tab.click("Storm")
  tab.lose_gpu(missing_for: 1s)
  press_at(tab, 300, 0)
  wait_for_picture(tab)
  expect not has_storm_at(tab, 300, 0)
  press_at(tab, 300, 0)
  expect has_storm_at(tab, 300, 0)
}

test "a drag ends where it was when the GPU was lost, though it's held until the picture is back" {
  set_time_limit(4m)
  (tab, device) = (open_on(chain(1)), each(Device.mouse, Device.finger))
  go_along(tab, device, [(100, -14), (140, -14)], pause: 200ms)
  tab.lose_gpu(missing_for: 1s)
  wait(200ms)
  moved = Land { ..chain(1), stations: [at(0, 0), at(140, 0)] }
  expect stored(tab).land == moved

  wait_for_picture(tab)
  move_to(tab, device, 400, 0)
  wait(200ms)
  lift(tab, device)
  expect stored(tab).land == moved
  expect_in_sight(tab, moved)
}

test "a yes to a scene does nothing while the GPU is lost" {
  set_time_limit(4m)
  tab = open_after_removal()
  open_scene(tab, "Spiral")
  tab.lose_gpu(missing_for: 1s)
  tab.click("Replace")
  wait_for_picture(tab)
  expect figure(tab, "sensors") == "4" and stored(tab).land == chain(4)
}

test "a held Enter, or a finger that has only just come down, does nothing after the GPU is lost" {
  set_time_limit(4m)
  tab = open_on(chain(0))
  tab.click("Sensors")
  go_along(tab, :finger, [(300, 0)])
  tab.lose_gpu(missing_for: 1s)
  wait_for_picture(tab)
  lift(tab, :finger)
  expect figure(tab, "sensors") == "0"

  tab.focus(css(".crosshair"))
  tab.key_down("enter")
  tab.lose_gpu(missing_for: 1s)
  wait_for_picture(tab)
  point_at(tab, 300, 0)
  tab.press_in(css(".crosshair"), "shift+down")
  wait(200ms)
  tab.key_up("enter")
  expect figure(tab, "sensors") == "1"
}
