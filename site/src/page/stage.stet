// The canvas. It draws the world on each frame, and passes on what the mouse and fingers do.
import browser
import graphics
import page
import extra/gestures
import ../draw/picture
import ./focus
import ./press
import ./state
import ./viewport

pub var screen: HTMLCanvasElement? = none

pub view Stage() {
  // Settings lets through the press that closes it, and is gone by the time the canvas hears of
  // that. So the window, which hears first, notes it for each press.
  var closes_settings = false

  <canvas
    role="img"
    aria-label="A prairie with hills, on which sensors take turns to relay their readings to a base."
    class={if state.hand.tool == :move { "movable" } else { "placing" }}
    on.mount={
      @screen = element
      window.on_pointerdown(_ => @closes_settings = page.exists(".settings"), capture: true)
    }
    on.pointerdown={
      press.pointer_down(event, @closes_settings)
      if not press.is_ignored() { focus.forget_any_choice() }
    }
    on.pointermove={press.pointer_move(event)}
    on.pointerup={press.pointer_up(event)}
    on.pointercancel={press.pointer_cancel(event)}
    on.pointerleave={press.pointer_leave(event)}
    on.contextmenu={event.prevent_default()}
    on.wheel={
      event.prevent_default()
      viewport.follow(gestures.wheel(event, always_zooms: true))
    }
  ></canvas>
}

pub fn show_frame(canvas: HTMLCanvasElement, seconds: F64) {
  state.note_picture(true)
  viewport.resize(F64(max(canvas.client_width, 1)), F64(max(canvas.client_height, 1)))

  // The first survey waits until now, when the window's shape is known.
  if not state.has_started() {
    state.start(viewport.is_upright())
    viewport.show_whole_scene()
  }

  viewport.fit_if_due()
  press.keep_working(seconds)
  state.run_for(seconds)
  graphics.resize_to_display(canvas)
  picture.draw(canvas, state.world, viewport.camera.shown(), focus.current)
}

// A drag that's under way ends here, even if it's still held when the picture is back.
pub fn lose_picture() {
  state.note_picture(false)
  press.abandon()
}
