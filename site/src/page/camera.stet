// Which part of the prairie the window shows.
import shading { Camera2d, Vec2, vec2 }
import extra/gestures { Motion, Placement }
import ../rules/land { half_width }
import ../world/scenes

// The window's size is in the page's pixels, which are what pointers report.
pub type Camera { pub readonly width: F64, pub readonly height: F64, placement: Placement }

// Shows a whole scene, in the space between the controls.
pub fn Camera.new(width: F64, height: F64, is_scene_upright: Bool) -> Camera {
  scene = scenes.size.to_f64() + 60.0
  (across, down) = if is_scene_upright { (scene.y, scene.x) } else { (scene.x, scene.y) }
  (top_bar, bottom_bar) = bars(width)
  room = max(height - top_bar - bottom_bar, height / 2.0)
  placement = Placement {
    x: width / 2.0,
    y: (height + top_bar - bottom_bar) / 2.0,
    scale: min(width / across, room / down),
  }

  Camera { width, height, placement }
}

// About how many pixels the controls cover at the top of the window, and at the bottom. They take
// more rows in a narrow one.
fn bars(width: F64) -> (F64, F64) {
  if width <= 680.0 { (110.0, 160.0) } else { (70.0, 130.0) }
}

// Pans and zooms, but keeps the middle of the window on the prairie.
pub fn Camera.follow(edit self, motion: Motion) {
  widest = min(max(@width, @height) / F64(2 * half_width), @placement.scale)
  @placement.follow(motion, min_scale: widest, max_scale: 4.0)
  limit = F64(half_width) * @placement.scale
  @placement.x = @placement.x.clamp(@width / 2.0 - limit, @width / 2.0 + limit)
  @placement.y = @placement.y.clamp(@height / 2.0 - limit, @height / 2.0 + limit)
}

// How many meters away a press can take hold of a mast. It's never too few pixels for a finger.
pub fn Camera.reach(self) -> F32 { F32(max(26.0, 18.0 / @placement.scale)) }

pub fn Camera.point_under(self, x: F64, y: F64) -> Vec2 {
  (east, south) = @placement.point_under(x, y)
  vec2(F32(east), F32(south))
}

pub fn Camera.shown(self) -> Camera2d {
  top_left = @point_under(0.0, 0.0)
  Camera2d { top_left, size: @point_under(@width, @height) - top_left }
}
