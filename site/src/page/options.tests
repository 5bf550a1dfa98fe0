import test_tabs { BrowserTab, css, wait }
import ../helpers {
  Device, bare_grass, change_setting, expect_in_sight, figure, has_storm_at, load,
  open_after_removal, open_grass, open_on, open_prairie, open_scene, press_at, slider, stored,
  stroke,
}
import ../rules/helpers as lands { at, chain, row }
import ../rules/land { Hill, Land }
import ../world/hand { Tool }
import ./toolbar { label_of }

with test_tabs

test "a scene starts a new survey, and open grass hands over the sensors" {
  set_time_limit(4m)
  tab = open_prairie()
  open_scene(tab, "Honeycomb")
  expect figure(tab, "sensors") == "78" and tab.count(css(".round li")) == 9

  open_scene(tab, "Open grass")
  wait(1s)
  expect ["sensors", "waiting", "delivered", "delay"].map(id => figure(tab, id))
    == ["0", "0", "0", "–"]
  expect tab.is_visible("No sensor can reach the base. Put one near the barn to start a round.")
  expect tab.attribute("Sensors", "aria-pressed") == "true"
}

test "quiet radios are cut off, and loud ones need a longer round" {
  set_time_limit(4m)
  tab = open_prairie()
  open_scene(tab, "Honeycomb")
  tab.click("Settings")
  tab.type(slider("Range"), "100")
  expect figure(tab, "cut-off") == "78"
  tab.type(slider("Range"), "320")
  expect figure(tab, "cut-off") == "" and tab.count(css(".round li")) > 30
}

test "the range and the sharing outlast each other's changes, and a sensor's coming and going" {
  set_time_limit(4m)
  tab = open_grass()
  change_setting(tab, "Range", 105)
  tab.click("Turns by load")
  press_at(tab, 120, 0)
  expect (figure(tab, "sensors"), figure(tab, "cut-off")) == ("1", "1")

  tab.click("Settings")
  expect tab.has_text(css(".settings"), "Radios reach 105 m")
  tab.type(slider("Range"), "125")
  tab.press("escape")
  expect figure(tab, "cut-off") == ""

  tab.click("Remove")
  press_at(tab, 120, -10)
  tab.click("Settings")
  expect figure(tab, "sensors") == "0" and tab.has_text(css(".settings"), "Radios reach 125 m")
  expect tab.attribute("Turns by load", "aria-pressed") == "true"
}

test "frequent readings make the piles grow" {
  set_time_limit(4m)
  tab = open_prairie()
  before = figure(tab, "waiting").to_int() else panic("it's a number")
  tab.click("Settings")
  tab.type(slider("Interval"), "5")
  wait(5s)
  expect tab.has_text(css(".settings"), "A reading about every 5 s")
  expect (figure(tab, "waiting").to_int() else 0) > before + 40
}

fn is_asking(tab: BrowserTab) -> Bool { tab.is_visible("Replace your layout?") }

test "a scene replaces changed land only after a yes, even once the page has been reloaded" {
  set_time_limit(4m)
  tab = open_grass([100, 200, 600])
  load(tab)
  kept = tab.stored(:local, "layout")
  expect figure(tab, "round") == "Round 112"

  // Five rounds go by while the question is open.
  open_scene(tab, "Honeycomb")
  expect is_asking(tab)
  wait(9s)
  tab.press("escape")
  expect not is_asking(tab)
  open_scene(tab, "Open grass")
  tab.click("Keep my layout")
  expect (figure(tab, "sensors"), figure(tab, "round")) == ("3", "Round 117")

  // A stray Enter declines too.
  open_scene(tab, "Honeycomb")
  tab.press("enter")
  expect not is_asking(tab) and tab.stored(:local, "layout") == kept

  open_scene(tab, "Honeycomb")
  tab.click("Replace")
  expect figure(tab, "sensors") == "78"
  open_scene(tab, "Spiral")
  expect not is_asking(tab) and figure(tab, "sensors") == "50"
  load(tab)
  expect figure(tab, "sensors") == "50"
  open_scene(tab, "Honeycomb")
  expect not is_asking(tab) and figure(tab, "sensors") == "78"
}

test "storms, settings, the sharing and idle clicks don't touch a scene, but a drag does" {
  set_time_limit(4m)
  tab = open_prairie()
  for tool in ["Storm", "Remove", "Move"] {
    tab.click(tool)
    press_at(tab, bare_grass.x, bare_grass.y)
  }

  // This takes hold of the barn, and puts it down where it was.
  press_at(tab, -70, 0)
  change_setting(tab, "Range", 200)
  change_setting(tab, "Interval", 5)
  tab.click("Turns by load")
  open_scene(tab, "Lookout")
  expect not is_asking(tab)

  foot = Scene.lookout.land(1).stations[1]
  stroke(tab, :mouse, [(foot.x, foot.y - 10), (foot.x + 30, foot.y)])
  open_scene(tab, "Lookout")
  expect is_asking(tab)
}

test "each tool that changes the land touches it" {
  set_time_limit(4m)
  tab = open_prairie()
  open_scene(tab, "Honeycomb")
  for (tool, east) in [("Sensors", 60), ("Base", 60), ("Hills", 60), ("Remove", 120)] {
    tab.click(tool)
    press_at(tab, east, -10)
    open_scene(tab, "Honeycomb")
    expect is_asking(tab)
    tab.click("Replace")
  }
}

test "a scene asks before it overwrites the land that another tab has kept" {
  set_time_limit(4m)
  first = open_grass()
  second = open_prairie()
  for east in [100, 200, 600] { press_at(first, east, 0) }

  open_scene(second, "Spiral")
  expect is_asking(second) and second.has_text(css("dialog"), "changed in another tab")
  second.click("Keep my layout")
  expect figure(second, "sensors") == "0"
  load(second)
  expect figure(second, "sensors") == "3"

  // Both tabs now have the same land, until the first changes it again.
  open_scene(second, "Spiral")
  expect is_asking(second) and not second.has_text(css("dialog"), "another tab")
  second.press("escape")
  press_at(first, 300, 0)
  open_scene(second, "Spiral")
  expect second.has_text(css("dialog"), "both here and in another tab")
  second.click("Replace")
  expect (figure(first, "sensors"), figure(second, "sensors")) == ("4", "50")

  // Another tab's untouched scene is replaced without asking.
  open_scene(first, "Lookout")
  first.click("Replace")
  open_scene(second, "Honeycomb")
  expect not is_asking(second) and figure(second, "sensors") == "78"
}

test "land that was given up isn't asked about again, though its place couldn't be taken" {
  set_time_limit(4m)
  tab = open_grass([100])
  tab.set_storage_full(true)
  open_scene(tab, "Spiral")
  tab.click("Replace")
  open_scene(tab, "Honeycomb")
  expect not is_asking(tab) and figure(tab, "sensors") == "78"
}

test "the click or tap that closes Settings doesn't use the tool" {
  set_time_limit(8m)
  (tab, device) = (open_after_removal(), each(Device.mouse, Device.finger))
  for tool in Tool.all {
    tab.click(label_of(tool))
    for place in [(200, -14), (300, -200)] {
      tab.click("Settings")
      expect tab.count(css(".settings")) == 1
      stroke(tab, device, [place], pause: 200ms)
      expect tab.count(css(".settings")) == 0
      expect stored(tab).land == chain(4) and tab.is_enabled("Put back")
    }
  }

  expect not has_storm_at(tab, 300, -200)
  tab.click("Sensors")
  stroke(tab, device, [(300, -200)])
  expect figure(tab, "sensors") == "5"
}

// A press that begins on a mast, and slips or is dragged, or one that turns into a pinch.
type Gesture = click | mouse_drag | tap | finger_drag | pinch

fn make(tab: BrowserTab, gesture: Gesture) {
  // A menu or a dialog may have put its own backdrop over the canvas.
  window = css("html")
  end = if gesture is :click | :tap { 493.0 } else { 600.0 }
  if gesture is :click | :mouse_drag {
    tab.point_at(window, 490.0, 293.0)
    tab.pointer_down()
    tab.point_at(window, end, 293.0)
    tab.pointer_up()
    return
  }

  tab.finger_down(window, 490.0, 293.0)
  if gesture == :pinch { tab.finger_down(window, 300.0, 293.0, finger: 2) }
  wait(200ms)
  tab.finger_move(window, end, 293.0)
  if gesture == :pinch { tab.finger_up(finger: 2) }
  tab.finger_up()
}

test "a press outside any of the dock's popups leaves the page just as it was" {
  set_time_limit(8m)
  tab = open_after_removal()
  tab.click("Pause")
  popups = tab.count(css(".top > [aria-expanded]"))
  expect popups >= 2
  for tool in ["Base", "Remove"] {
    tab.click(tool)
    tab.hover(css(".round p"))
    before = (tab.screen(), stored(tab))
    for k in 1..=popups {
      for gesture in Gesture.all {
        tab.click(css(".top > :nth-child({k} of [aria-expanded])"))
        expect tab.screen() != before.0
        make(tab, gesture)

        // The menu of scenes stays open through a finger's drag, which makes no click.
        if gesture is :finger_drag | :pinch { tab.press("escape") }
        tab.hover(css(".round p"))
        expect (tab.screen(), stored(tab)) == before
      }
    }
  }

  // The view hasn't moved either.
  expect_in_sight(tab, chain(4))
}

test "once Escape or another control has closed Settings, the very next click uses the tool" {
  set_time_limit(4m)
  tab = open_on(row(5))
  for label in ["Sensors", "Settings"] { tab.click(label) }
  tab.press("escape")
  press_at(tab, -200, 0)
  expect stored(tab).land.stations == row(5).stations + [at(-200, 0)]

  for label in ["Settings", "Pause"] { tab.click(label) }
  expect tab.count(css(".settings")) == 0
  press_at(tab, -300, 0)
  expect stored(tab).land.stations == row(5).stations + [at(-200, 0), at(-300, 0)]
}

test "with every hill out, a click on grass touches nothing, but a hill can still be raised" {
  set_time_limit(4m)
  others = List.filled_by(59, k => Hill { center: at(k * 20 - 600, -250), radius: 20 })
  land = Land { ..row(0), hills: others + [Hill { center: at(300, 200), radius: 50 }] }
  tab = open_on(land)
  tab.click("Hills")
  expect figure(tab, "hint") == "There's only earth for 60 hills. Level one to raise another."
  press_at(tab, -300, 200, lasting: 200ms)
  expect stored(tab).land == land and not stored(tab).origin.is_touched

  press_at(tab, 300, 200, lasting: 3s)
  expect stored(tab).land.hills == others + [Hill { center: at(300, 200), radius: 160 }]
  expect stored(tab).origin.is_touched
}

test "a scene brings its own range and interval, and keeps the sharing, the speed and a pause" {
  set_time_limit(4m)
  tab = open_prairie()
  for label in ["Turns by load", "Speed 1×", "Pause"] { tab.click(label) }
  change_setting(tab, "Range", 250)
  change_setting(tab, "Interval", 30)
  open_scene(tab, "Honeycomb")
  expect not is_asking(tab) and figure(tab, "sensors") == "78"
  kept = stored(tab)
  expect (kept.land.range, kept.interval, kept.sharing) == (125, 14, :by_load)
  expect tab.is_visible("Speed 2×") and tab.is_visible("Play")
}

test "the sliders go from end to end of the range's and the interval's limits" {
  set_time_limit(4m)
  tab = open_prairie()
  tab.click("Settings")
  for (name, least, most) in [("Range", "100", "320"), ("Interval", "3", "40")] {
    expect ["min", "max"].map(end => tab.attribute(slider(name), end)) == [least, most]
  }

  expect ["Range", "Interval"].map(name => tab.value(slider(name))) == ["170", "14"]
}
