// The page's one camera, which is panned, zoomed, and fitted between the header and the dock.
import page
import shading { Vec2 }
import extra/gestures { Motion }
import ./camera { Camera }
import ./state

// The whole scene keeps this many pixels clear of each.
const gap_under_header = 3.0
const gap_over_dock = 16.0

pub var camera = Camera(1.0, 1.0)

// Whether the whole scene has been asked for, and isn't shown yet.
var is_fit_due = false

pub fn is_upright() -> Bool { @camera.height > @camera.width }

pub fn middle() -> Vec2 {
  @camera.point_under(@camera.width / 2.0, @camera.height / 2.0)
}

pub fn follow(motion: Motion) { @camera.follow(motion) }

pub fn follow_about_middle(motion: Motion) {
  follow(Motion { ..motion, x: @camera.width / 2.0, y: @camera.height / 2.0 })
}

// A window of a new size shows the whole scene again.
pub fn resize(width: F64, height: F64) {
  if (width, height) != (@camera.width, @camera.height) {
    (@camera, @is_fit_due) = (Camera(width, height), true)
  }
}

// The figures and the controls change size with what they say, so they're measured once it's drawn.
pub action show_whole_scene() {
  restart if running

  @is_fit_due = true
  await next_draw()
  fit()
}

pub fn fit_if_due() {
  if @is_fit_due { fit() }
}

// While the GPU is lost there are no controls to measure, so the fit is left to the next frame.
fn fit() {
  header = page.rect("main > header") else return
  dock = page.rect("main > footer") else return
  (top, bottom) = ((header.y + header.height).ceil() + gap_under_header, dock.y - gap_over_dock)
  @camera.fit(state.world.survey.plan.land, state.origin?.is_upright == true, top, bottom)
  @is_fit_due = false
}
