// What the shaders build from: distances to simple shapes, noise, and a way to layer colors.
import shading { Rgb, Rgba, Vec2, noise, saturate, vec2 }

pub fn to_line(point: Vec2, from: Vec2, to: Vec2) -> F32 {
  along = saturate((point - from).dot(to - from) / max((to - from).length_squared(), 0.001))
  (point - from.mix(to, along)).length()
}

// This is negative inside the box.
pub fn to_box(point: Vec2, center: Vec2, half_size: Vec2) -> F32 {
  beyond = (point - center).abs() - half_size
  max(beyond.x, beyond.y)
}

// Noise at three scales. Rotating by a long vector also scales, and hides the noise's grid.
pub fn patches(point: Vec2) -> F32 {
  noise(point) * 0.55
    + noise(point.rotate(vec2(1.7, 1.3))) * 0.3
    + noise(point.rotate(vec2(-2.1, 4.6))) * 0.15
}

// Paints over what's there. Both that and the result are premultiplied.
pub fn paint(edit under: Rgba, color: Rgb, coverage: F32) {
  under = under.mix(color.opaque(), coverage)
}
