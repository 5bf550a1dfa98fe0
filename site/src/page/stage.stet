// The canvas. It draws the world, and turns pointers and keys into work for the hand or the camera.
import browser
import graphics
import page
import shading { Vec2 }
import extra/gestures { Pointers }
import ../draw/picture
import ../world/leg { Leg }
import ./focus
import ./press { Pixel, Press }
import ./state
import ./viewport

pub var screen: HTMLCanvasElement? = none
var pointers = Pointers.new()

// Where the pointer is, in the page's pixels.
var pointer: (F64, F64)? = none

// Whether the keyboard was used more lately, in which case it's the crosshair that points.
var is_aiming = false

// The press of the mouse or a finger that's using the tool, or is about to.
var tool_press: Press? = none

// While this is true, pointers do nothing at all. It lasts until they've all been lifted.
var is_ignoring = false

// Whether Settings was open as the latest press came down, anywhere in the window.
var was_settings_open = false

// Where a finger has come down, while it may still be the start of a pinch.
var undecided: Vec2? = none

pub view Stage() {
  <canvas
    role="img"
    aria-label="A prairie with hills, on which sensors take turns to relay their readings to a base."
    class={if state.hand.tool == :move { "movable" } else { "placing" }}
    on.mount={
      @screen = element
      watch_settings()
    }
    on.pointerdown={press(event)}
    on.pointermove={move(event)}
    on.pointerup={lift(event)}
    on.pointerleave={if not event.touch { @pointer = none }}
    on.pointercancel={
      @pointers.cancel(event)
      if @pointers.count() == 0 { @is_ignoring = false }
      let_go()
    }
    on.contextmenu={event.prevent_default()}
    on.wheel={
      event.prevent_default()
      viewport.follow(gestures.wheel(event, always_zooms: true))
    }
  ></canvas>
}

// The keyboard's pointer. It stays in the middle of the window, and the prairie moves under it.
pub view Crosshair() {
  <div
    class="crosshair"
    role="application"
    aria-label="Crosshair"
    aria-describedby="crosshair-keys"
    tabindex="0"
    on.focus={aim()}
    on.blur={stop_aiming()}
    on.keydown={steer(event)}
    on.keyup={if is_button(event) and @is_aiming { finish_stroke() }}
  ></div>
  <p id="crosshair-keys" class="panel">
    "Arrows move, faster with Shift. + and - zoom. Enter presses, or drags if it's held."
  </p>
}

pub fn show_frame(canvas: HTMLCanvasElement, seconds: F64) {
  state.note_picture(true)
  viewport.resize(F64(max(canvas.client_width, 1)), F64(max(canvas.client_height, 1)))

  // The first survey waits until now, when the window's shape is known.
  if not state.has_started() {
    state.start(viewport.is_upright())
    viewport.show_whole_scene()
  }

  viewport.fit_if_due()
  keep_working(seconds)
  state.run_for(seconds)
  graphics.resize_to_display(canvas)
  picture.draw(canvas, state.world, viewport.camera.shown(), focus.current)
}

// A drag that's under way ends here, even if it's still held when the picture is back.
pub fn lose_picture() {
  state.note_picture(false)
  @is_ignoring = @pointers.count() > 0
  let_go()
}

pub fn pointed_at() -> Vec2? {
  if @is_aiming { return viewport.middle() }
  @pointer.map(((x, y)) => viewport.camera.point_under(x, y))
}

fn keep_working(seconds: F64) {
  if state.hand.is_busy() and pointed_at() is some(point) { state.hold(point, seconds) }
}

fn finish_stroke() {
  keep_working(0.0)
  let_go()
}

// A drag that moves the view uses no tool, and nor does a finger that's still undecided.
pub fn put_back() {
  if @pointers.count() == 0 { state.put_back() }
}

// ## The mouse and fingers

// Settings lets through the press that closes it, and is gone by the time the canvas hears of that.
fn watch_settings() {
  window.on_pointerdown(_ => @was_settings_open = page.exists(".settings"), capture: true)
}

// A second finger, or any button but the main one, moves the view in place of using the tool.
fn press(event: PointerEvent) {
  @pointers.press(event)
  if @was_settings_open or not state.is_drawn() { @is_ignoring = true }
  if @is_ignoring { return let_go() }

  stop_aiming()
  focus.forget_any_choice()
  @pointer = (event.x, event.y)
  if @pointers.count() > 1 or event.button != 0 { return let_go() }

  (@tool_press, @undecided) = (Press(event), pointed_at())
  if event.touch { wait_for_second_finger() } else { use_tool() }
}

action wait_for_second_finger() {
  restart if running

  await sleep(120ms)
  use_tool()
}

fn use_tool() {
  if @undecided.take() is some(point) { state.press(point, viewport.camera.reach()) }
  pass_on_drag()
}

// Both ends of a move are found in the present view, so a view that jumps doesn't make a leg.
fn pass_on_drag() {
  if @undecided is not none { return }
  moves = if edit @tool_press is some(own) { own.take_moves() } else { return }
  for ((x, y), (next_x, next_y)) in moves {
    leg = Leg {
      from: viewport.camera.point_under(x, y),
      to: viewport.camera.point_under(next_x, next_y),
    }

    state.drag(leg, viewport.camera.reach())
  }
}

// A browser joins a frame's moves into one event, and keeps the path that they took inside it.
fn path_of(event: PointerEvent) -> List<Pixel> {
  joined =
    browser.event_of(event.handle)?.as<browser.PointerEvent>()?.get_coalesced_events() else []
  joined.map(it => (it.client_x, it.client_y)) + [(event.x, event.y)]
}

fn let_go() {
  (@tool_press, @undecided) = (none, none)
  state.release()
}

fn move(event: PointerEvent) {
  if @is_ignoring { return }
  if edit @tool_press is some(own) {
    // A mouse that's nudged has no part in a finger's press.
    if event.id != own.id { return }
    for pixel in path_of(event) { own.move_to(pixel) }
  }

  pass_on_drag()
  @pointer = (event.x, event.y)
  if not state.hand.is_busy() { stop_aiming() }
  motion = @pointers.move(event) else return
  if @undecided is none and not state.hand.is_busy() { viewport.follow(motion) }
}

fn lift(event: PointerEvent) {
  @pointers.lift(event)
  if @pointers.count() == 0 { @is_ignoring = false }
  use_tool()

  // The card is for what was tapped, even if the tap has slipped off it.
  if state.hand.is_tapping and @tool_press is some(own) { @pointer = own.start }
  finish_stroke()
}

// ## The keyboard

// Whatever is held is let go as the crosshair takes over or gives way, so that it doesn't jump.
fn aim() {
  if not @is_aiming { let_go() }
  @is_aiming = true
}

fn stop_aiming() {
  if @is_aiming { let_go() }
  @is_aiming = false
}

fn is_button(event: KeyEvent) -> Bool { event.key is "Enter" | " " }

fn steer(event: KeyEvent) {
  // An arrow moves by a tenth of this many pixels. The 0 key is left to the page's shortcuts.
  frame = if event.shift { 500.0 } else { 100.0 }
  if event.key != "0" and gestures.key(event, frame, frame) is some(motion) {
    aim()
    from = viewport.middle()
    viewport.follow_about_middle(motion)
    state.drag(Leg { from, to: viewport.middle() }, viewport.camera.reach())
  } else if is_button(event) and not event.repeat {
    aim()
    if pointed_at() is some(point) { state.press(point, viewport.camera.reach()) }
  }
}
