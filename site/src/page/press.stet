// The one press that can be under way, of the mouse, a finger or the crosshair's button. This file
// knows where it points, what it's for, and when it ends.
import shading { Vec2 }
import extra/gestures { Motion, Pointers }
import ../world/leg { Leg }
import ./state
import ./track { Pixel, Track }
import ./viewport

// A second finger that comes down this soon makes a pinch, and the first doesn't use the tool.
const time_for_second_finger = 120ms

// What the mouse and the fingers are doing.
type Gesture =
  | free                           // None is down, or those that are down move the view.
  | ignored                        // They do nothing at all, until they've all been lifted.
  | undecided(Track, point: Vec2)  // A finger has come down here, and may yet begin a pinch.
  | using_tool(Track)              // If the tool has hold of nothing, this moves the view too.

// The crosshair does the pointing if the keyboard was used more lately than the mouse or a finger.
type Crosshair = away | aiming | pressed

var gesture = Gesture.free
var crosshair = Crosshair.away

// The tool never belongs to both.
tested claim @crosshair == :away or @gesture is :free | :ignored

var pointers_down = Pointers.new()

// Where the mouse or the latest finger is.
var pointer: Pixel? = none

pub fn pointed_at() -> Vec2? {
  if @crosshair != :away { return viewport.middle() }
  @pointer.map(((x, y)) => viewport.camera.point_under(x, y))
}

pub fn is_ignored() -> Bool { @gesture is :ignored }

// Put back does nothing during a press, even one that uses no tool.
pub fn put_back() {
  if @pointers_down.count() == 0 and @crosshair != :pressed { state.put_back() }
}

// Call this on each frame.
pub fn keep_working(seconds: F64) {
  if state.hand.is_busy() and pointed_at() is some(point) { state.follow(point, seconds) }
}

// ## How a press ends

// Its button has come up, so whatever it holds first catches up with it.
fn complete() {
  keep_working(0.0)
  interrupt()
}

// Whatever it holds stays where the last frame left it, and that's kept.
fn interrupt() {
  if not is_ignored() { @gesture = :free }
  if @crosshair == :pressed { @crosshair = :aiming }
  state.release()
}

// Ends the press, and ignores whichever pointers are still down.
pub fn abandon() {
  @gesture = if @pointers_down.count() > 0 { :ignored } else { :free }
  interrupt()
}

// ## The mouse and fingers

// A second finger, or any button but the main one, moves the view in place of using the tool.
pub fn pointer_down(event: PointerEvent, closes_settings: Bool) {
  @pointers_down.press(event)
  if closes_settings or is_ignored() or not state.is_drawn() { return abandon() }

  stop_aiming()
  @pointer = (event.x, event.y)
  if @pointers_down.count() > 1 or event.button != 0 { return interrupt() }

  @gesture = :undecided(Track(event), viewport.camera.point_under(event.x, event.y))
  if event.touch { wait_for_second_finger() } else { decide_on_tool() }
}

action wait_for_second_finger() {
  restart if running

  await sleep(time_for_second_finger)
  decide_on_tool()
}

fn decide_on_tool() {
  :undecided(track, point) = @gesture else return
  @gesture = :using_tool(track)
  state.press(point, viewport.camera.reach())
  pass_on_moves()
}

// Both ends of a move are found in the present view, so a view that jumps doesn't make a leg.
fn pass_on_moves() {
  moves = if edit @gesture is :using_tool(track) { track.take_moves() } else { return }
  camera = viewport.camera
  for ((x, y), (next_x, next_y)) in moves {
    leg = Leg { from: camera.point_under(x, y), to: camera.point_under(next_x, next_y) }
    state.go_along(leg, camera.reach())
  }
}

pub fn pointer_move(event: PointerEvent) {
  if is_ignored() { return }
  if edit @gesture is :undecided(track, _) | :using_tool(track) {
    // A mouse that's nudged has no part in a finger's press.
    if event.id != track.id { return }
    track.follow(event)
  }

  pass_on_moves()
  @pointer = (event.x, event.y)
  if not state.hand.is_busy() { stop_aiming() }
  motion = @pointers_down.move(event) else return
  if @gesture is not :undecided(_, _) and not state.hand.is_busy() { viewport.follow(motion) }
}

pub fn pointer_up(event: PointerEvent) {
  @pointers_down.lift(event)
  stop_ignoring_if_all_are_up()
  decide_on_tool()

  // The card is for what was tapped, even if the tap has slipped off it.
  if state.hand.is_tapping and @gesture is :using_tool(track) { @pointer = track.start }
  complete()
}

pub fn pointer_cancel(event: PointerEvent) {
  @pointers_down.cancel(event)
  stop_ignoring_if_all_are_up()
  interrupt()
}

fn stop_ignoring_if_all_are_up() {
  if is_ignored() and @pointers_down.count() == 0 { @gesture = :free }
}

// A finger leaves whenever it's lifted, and what it tapped keeps its card.
pub fn pointer_leave(event: PointerEvent) {
  if not event.touch { @pointer = none }
}

// ## The crosshair

// Whatever is held is let go as the crosshair takes over or gives way, so that it doesn't jump.
pub fn aim() {
  if @crosshair != :away { return }
  interrupt()
  @crosshair = :aiming
}

pub fn stop_aiming() {
  if @crosshair == :away { return }
  interrupt()
  @crosshair = :away
}

pub fn crosshair_down() {
  aim()
  if not state.is_drawn() { return }
  @crosshair = :pressed
  state.press(viewport.middle(), viewport.camera.reach())
}

pub fn crosshair_move(motion: Motion) {
  aim()
  from = viewport.middle()
  viewport.follow_about_middle(motion)
  state.go_along(Leg { from, to: viewport.middle() }, viewport.camera.reach())
}

pub fn crosshair_up() {
  if @crosshair != :away { complete() }
}
