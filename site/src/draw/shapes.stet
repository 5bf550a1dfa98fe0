// Distances to simple shapes, which are negative inside them, and a way to layer those shapes.
import shading { Rgb, Rgba, Vec2, saturate }

pub fn to_line(point: Vec2, from: Vec2, to: Vec2) -> F32 {
  along = saturate((point - from).dot(to - from) / max((to - from).length_squared(), 0.001))
  (point - from.mix(to, along)).length()
}

pub fn to_box(point: Vec2, center: Vec2, half_size: Vec2) -> F32 {
  beyond = (point - center).abs() - half_size
  max(beyond.x, beyond.y)
}

// Paints over what's there. Both that and the result are premultiplied.
pub fn paint(edit under: Rgba, color: Rgb, coverage: F32) {
  under = under.mix(color.opaque(), coverage)
}
