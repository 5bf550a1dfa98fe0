// The keyboard's pointer. It stays in the middle of the window, and the prairie moves under it.
import extra/gestures
import ./press

pub view Crosshair() {
  <div
    class="crosshair"
    role="application"
    aria-label="Crosshair"
    aria-describedby="crosshair-keys"
    tabindex="0"
    on.focus={press.aim()}
    on.blur={press.stop_aiming()}
    on.keydown={steer(event)}
    on.keyup={if is_button(event) { press.crosshair_up() }}
  ></div>
  <p id="crosshair-keys" class="panel">
    "Arrows move, faster with Shift. + and - zoom. Enter presses, or drags if it's held."
  </p>
}

fn is_button(event: KeyEvent) -> Bool { event.key is "Enter" | " " }

fn steer(event: KeyEvent) {
  // An arrow moves by a tenth of this many pixels. The 0 key is left to the page's shortcuts.
  frame = if event.shift { 500.0 } else { 100.0 }
  if event.key != "0" and gestures.key(event, frame, frame) is some(motion) {
    press.crosshair_move(motion)
  } else if is_button(event) and not event.repeat {
    press.crosshair_down()
  }
}
