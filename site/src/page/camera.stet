// Which part of the prairie the window shows.
import shading { Camera2d, Vec2, vec2 }
import extra/gestures { Placement }
import ../world/scenes

// The controls cover about this many pixels at the top of the window, and at the bottom.
const top_bar = 70.0
const bottom_bar = 130.0

// The window's size is in the page's pixels, which are what pointers report.
pub type Camera { width: F64, height: F64, placement: Placement }

// Shows a whole scene, in the space between the controls.
pub fn Camera.new(width: F64, height: F64) -> Camera {
  scene = scenes.size.to_f64() + 60.0
  (across, down) = if height > width { (scene.y, scene.x) } else { (scene.x, scene.y) }
  room = max(height - top_bar - bottom_bar, height / 2.0)
  placement = Placement {
    x: width / 2.0,
    y: (height + top_bar - bottom_bar) / 2.0,
    scale: min(width / across, room / down),
  }

  Camera { width, height, placement }
}

pub fn Camera.fits(self, width: F64, height: F64) -> Bool { @width == width and @height == height }

pub fn Camera.is_upright(self) -> Bool { @height > @width }

pub fn Camera.point_under(self, x: F64, y: F64) -> Vec2 {
  (east, south) = @placement.point_under(x, y)
  vec2(F32(east), F32(south))
}

pub fn Camera.shown(self) -> Camera2d {
  top_left = @point_under(0.0, 0.0)
  Camera2d { top_left, size: @point_under(@width, @height) - top_left }
}
