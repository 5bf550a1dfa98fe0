// Which part of the prairie the window shows.
import shading { Camera2d, Vec2, vec2 }
import extra/gestures { Motion, Placement }
import ../rules/land { Land, base, half_width }
import ../world/places { mast_height, point_of, tower_height }
import ../world/scenes

// The whole scene has this many meters of grass around it.
const margin: F32 = 30
const lamp_radius: F32 = 5

// The window's size is in the page's pixels, which are what pointers report.
pub type Camera { pub readonly width: F64, pub readonly height: F64, placement: Placement }

pub fn Camera.new(width: F64, height: F64) -> Camera {
  Camera { width, height, placement: Placement { x: width / 2.0, y: height / 2.0, scale: 1.0 } }
}

// Shows the whole scene, between two heights in the window.
pub fn Camera.fit(edit self, land: Land, is_scene_upright: Bool, top: F64, bottom: F64) {
  (first, last) = corners(land, is_scene_upright)
  (size, middle) = ((last - first).to_f64(), ((first + last) / 2).to_f64())

  // In a tiny window, the controls may leave no room at all.
  scale = min(@width / size.x, max(bottom - top, 1.0) / size.y)
  @placement = Placement {
    x: @width / 2.0 - middle.x * scale,
    y: (top + bottom) / 2.0 - middle.y * scale,
    scale,
  }
}

// The scene's rectangle, stretched to take in each station from its pile to its lamp.
fn corners(land: Land, is_scene_upright: Bool) -> (Vec2, Vec2) {
  half = scenes.size / 2 + margin
  var last = if is_scene_upright { vec2(half.y, half.x) } else { half }
  var first = -last
  for station, spot in land.stations {
    foot = point_of(spot)
    height = (if station == base { tower_height } else { mast_height }) + lamp_radius
    first = first.min(foot - vec2(margin, height))
    last = last.max(foot + margin)
  }

  (first, last)
}

// Pans and zooms, but keeps the middle of the window on the prairie.
pub fn Camera.follow(edit self, motion: Motion) {
  widest = min(max(@width, @height) / F64(2 * half_width), @placement.scale)
  @placement.follow(motion, min_scale: widest, max_scale: 4.0)
  limit = F64(half_width) * @placement.scale
  @placement.x = @placement.x.clamp(@width / 2.0 - limit, @width / 2.0 + limit)
  @placement.y = @placement.y.clamp(@height / 2.0 - limit, @height / 2.0 + limit)
}

// How many meters away a press can take hold of a mast. It's never too few pixels for a finger.
pub fn Camera.reach(self) -> F32 { F32(max(26.0, 18.0 / @placement.scale)) }

pub fn Camera.point_under(self, x: F64, y: F64) -> Vec2 {
  (east, south) = @placement.point_under(x, y)
  vec2(F32(east), F32(south))
}

pub fn Camera.shown(self) -> Camera2d {
  top_left = @point_under(0.0, 0.0)
  Camera2d { top_left, size: @point_under(@width, @height) - top_left }
}
