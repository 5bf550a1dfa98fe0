// Helpers for tests that open the page. They use a window in which a meter is half a pixel, and
// take places in meters from the prairie's middle.
import json
import test_tabs { BrowserTab, TestColor, css, open_blank_tab, wait }
import ./page/camera { Camera }
import ./rules/helpers as lands { at, chain }
import ./rules/land { Land, Spot, Station, base }
import ./rules/pace { Interval, usual_interval }
import ./rules/plan { Sharing }
import ./world/layout { Layout }

const canvas = css("canvas")

// No scene has anything here.
pub const bare_grass = at(-760, 672)

// ## Opening the page

pub data Screen { width: Int = 780, height: Int = 640, has_touch: Bool = false }

pub const narrow_window = Screen { width: 390, height: 800 }

pub fn blank_tab(screen: Screen = Screen {}) -> BrowserTab {
  tab = open_blank_tab()
  tab.add_gpu()
  if screen.has_touch { tab.add_touch_screen() }
  tab.resize(screen.width, screen.height)
  tab.set_frame_rate(10)
  tab
}

// This is a first visit, unless another tab has kept something.
pub fn open_prairie(screen: Screen = Screen {}) -> BrowserTab {
  tab = blank_tab(screen)
  load(tab)
  tab
}

// What a browser would have kept of this land.
pub fn text_of(
  land: Land,
  interval: Interval = usual_interval,
  sharing: Sharing = :one_each,
) -> Text {
  json.encode(Layout { ..Layout.of_scene(:empty, 1, false, sharing), land, interval })
}

pub fn open_on(
  land: Land,
  interval: Interval = usual_interval,
  sharing: Sharing = :one_each,
  screen: Screen = Screen {},
) -> BrowserTab {
  tab = blank_tab(screen)
  tab.store(:local, "layout", text_of(land, interval, sharing))
  load(tab)
  tab
}

// Plants sensors by hand, this far east of the base, so they have no head start.
pub fn open_grass(planting: [Int] = []) -> BrowserTab {
  tab = open_prairie()
  open_scene(tab, "Open grass")
  for east in planting { press_at(tab, east, 0) }
  tab
}

// Five sensors, 100 to 500 meters east of the base, of which the last has just been removed.
pub fn open_after_removal() -> BrowserTab {
  tab = open_on(chain(5))
  tab.click("Remove")
  press_at(tab, 500, -14)
  expect stored(tab).land == chain(4)
  tab
}

// Loads the page, or loads it again.
pub fn load(tab: BrowserTab) {
  tab.visit("/")
  tab.set_gpu_drawing(false)
  wait(300ms)
}

// Drawing in software is slow, so it's only turned on just before a look.
pub fn draw(tab: BrowserTab) {
  tab.set_gpu_drawing(true)
  wait(200ms)
  tab.set_gpu_drawing(false)
}

// ## The mouse and fingers

fn pixel_of(x: Int, y: Int) -> (F64, F64) { (390.0 + F64(x) / 2.0, 300.0 + F64(y) / 2.0) }

pub fn point_at(tab: BrowserTab, x: Int, y: Int) {
  (across, down) = pixel_of(x, y)
  tab.point_at(canvas, across, down)
}

pub fn press_at(tab: BrowserTab, x: Int, y: Int, lasting: Duration = 0s) {
  stroke(tab, :mouse, [(x, y)], pause: lasting)
}

pub type Device = mouse | finger

fn move_to_pixel(tab: BrowserTab, device: Device, x: F64, y: F64) {
  if device == :finger { tab.finger_move(canvas, x, y) } else { tab.point_at(canvas, x, y) }
}

// Moves a device that's already down.
pub fn move_to(tab: BrowserTab, device: Device, x: Int, y: Int) {
  (across, down) = pixel_of(x, y)
  move_to_pixel(tab, device, across, down)
}

// Presses at the first pixel and goes through the rest, with this pause at each. It doesn't let go.
fn go_along_pixels(tab: BrowserTab, device: Device, pixels: [(F64, F64)], pause: Duration) {
  for k, (x, y) in pixels {
    if k > 0 {
      move_to_pixel(tab, device, x, y)
    } else if device == :finger {
      tab.finger_down(canvas, x, y)
    } else {
      tab.point_at(canvas, x, y)
      tab.pointer_down()
    }

    wait(pause)
  }
}

pub fn go_along(tab: BrowserTab, device: Device, places: [(Int, Int)], pause: Duration = 0s) {
  go_along_pixels(tab, device, places.map(((x, y)) => pixel_of(x, y)), pause)
}

pub fn lift(tab: BrowserTab, device: Device) {
  if device == :finger { tab.finger_up() } else { tab.pointer_up() }
}

pub fn stroke(tab: BrowserTab, device: Device, places: [(Int, Int)], pause: Duration = 0s) {
  stroke_pixels(tab, device, places.map(((x, y)) => pixel_of(x, y)), pause)
}

pub fn stroke_pixels(tab: BrowserTab, device: Device, pixels: [(F64, F64)], pause: Duration = 0s) {
  go_along_pixels(tab, device, pixels, pause)
  lift(tab, device)
}

// ## Reading the page back

pub fn color_at(tab: BrowserTab, x: Int, y: Int) -> TestColor {
  (across, down) = pixel_of(x, y)
  tab.color_at(canvas, across, down)
}

pub fn brightness(color: TestColor) -> Int { color.r + color.g + color.b }

// The colors of a row of neighboring pixels, going east.
pub fn colors_from(tab: BrowserTab, x: Int, y: Int, count: Size) -> List<TestColor> {
  List.filled_by(count, k => color_at(tab, x + 2 * k, y))
}

// A thin line may fall between two pixels, so this looks at nine.
pub fn brightest_near(tab: BrowserTab, x: Int, y: Int) -> TestColor {
  around = [-2, 0, 2].flat_map(down => colors_from(tab, x - 2, y + down, 3))
  around.max_by(brightness) else panic("there are nine")
}

pub fn is_gold(color: TestColor) -> Bool {
  color.r > 200 and color.g > 150 and color.r > color.b + 70
}

// The text of the element that has this id, which is empty if there's none.
pub fn figure(tab: BrowserTab, id: Str) -> Text { tab.texts(css("#{id}")).join("") }

pub fn slots(tab: BrowserTab) -> List<Text?> {
  List.filled_by(
    tab.count(css(".round li")),
    k => tab.attribute(css(".round li:nth-child({k + 1})"), "aria-label"),
  )
}

pub fn stored(tab: BrowserTab) -> Layout {
  json.decode<Layout>(tab.stored(:local, "layout") else panic("something was kept"))
}

// Whether the barn stands here, going by its red wall.
pub fn has_barn_at(tab: BrowserTab, x: Int, y: Int) -> Bool {
  wall = color_at(tab, x - 13, y)
  wall.r > 2 * wall.g
}

// Whether a storm has been called here, on open grass, going by its gray rain and cloud.
pub fn has_storm_at(tab: BrowserTab, x: Int, y: Int) -> Bool {
  wait(2s)
  draw(tab)
  colors_from(tab, x - 100, y + 40, 120).any(color => color.b > color.g - 12)
}

// ## The dock

// This is only there while Settings is open.
pub fn slider(name: Str) -> Text { css("[aria-label={name}]") }

pub fn change_setting(tab: BrowserTab, name: Str, value: Int) {
  tab.click("Settings")
  tab.type(slider(name), "{value}")
  tab.press("escape")
}

pub fn speed_up_to_four(tab: BrowserTab) {
  for speed in ["Speed 1×", "Speed 2×"] { tab.click(speed) }
}

pub fn open_scene(tab: BrowserTab, title: Str) {
  tab.click("Scenes")
  tab.click(title)
}

// ## The whole scene

// The place that's at the window's top left while it's shown, and the pixels in a meter.
pub data WholeScene { west: F64, north: F64, scale: F64 }

pub fn whole_scene(tab: BrowserTab, land: Land, is_upright: Bool = false) -> WholeScene {
  window = tab.bounding_box(canvas)
  (header, dock) = (tab.bounding_box(css("main > header")), tab.bounding_box(css("main > footer")))
  var camera = Camera(window.width, window.height)
  camera.fit(land, is_upright, (header.y + header.height).ceil() + 3.0, dock.y - 16.0)
  corner = camera.shown().top_left.to_f64()
  WholeScene { west: corner.x, north: corner.y, scale: window.width / F64(camera.shown().size.x) }
}

pub fn pixel_in(scene: WholeScene, spot: Spot) -> (F64, F64) {
  ((F64(spot.x) - scene.west) * scene.scale, (F64(spot.y) - scene.north) * scene.scale)
}

// How many pixels a station's lamp is above its foot.
pub fn lamp_height(scene: WholeScene, station: Station) -> F64 {
  scene.scale * if station == base { 78.0 } else { 33.0 }
}

// Points at the lamp of each station in the whole scene, which fails if anything covers it or it's
// out of the window, and then at its foot, where its card has to appear.
pub fn expect_in_sight(tab: BrowserTab, land: Land, is_upright: Bool = false) {
  scene = whole_scene(tab, land, is_upright)
  for station, spot in land.stations {
    (x, y) = pixel_in(scene, spot)
    title = if station == base { "The base" } else { "Sensor {station}" }
    tab.point_at(canvas, x, y - lamp_height(scene, station))
    tab.point_at(canvas, x, y)
    expect tab.texts(css("aside h2")) == [title]
  }
}

// Every control is in the window, and none covers another.
pub fn expect_controls_apart(tab: BrowserTab, width: Int, height: Int) {
  buttons: List<Text> = ["Put back", "Show the whole scene", "Scenes", "Settings", "How it works"]
    + ["Move", "Sensors", "Base", "Hills", "Storm", "Remove", "Pause", "Next slot", "Speed 1×"]
  parts = buttons.map(label => css("button[aria-label='{label}']"))
    + [".sharings", ".round p", ".round ol"].filter(it => tab.count(css(it)) > 0).map(it => css(it))
  boxes = parts.map(part => tab.bounding_box(part))
  dock = tab.bounding_box(css("main > footer"))
  for box in boxes {
    expect box.x >= 0.0 and box.x + box.width <= F64(width) and box.width >= 20.0
    expect box.y >= dock.y and box.y + box.height <= F64(height)
    expect boxes.count(other => other.overlaps(box)) == 1
  }
}
