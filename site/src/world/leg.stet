// One straight move of a pointer, and the parts of it that come near things. Those are worked out,
// and not found by stepping along it, so a path gives the same answers however it's cut into legs.
import shading { Vec2 }

pub data Leg { from: Vec2, to: Vec2 }

// A part of a leg, where 0 is the leg's start and 1 is its end.
pub data Part { start: F64, end: F64 }

pub const whole = Part { start: 0.0, end: 1.0 }

pub fn Part.overlap(self, other: Part) -> Part? {
  (start, end) = (max(@start, other.start), min(@end, other.end))
  if start < end { Part { start, end } } else { none }
}

// The ends are rounded to a billionth of the leg, so that an exact tie, such as a leg that stops on
// a hill's edge, isn't decided by the floats' last digits.
fn between(start: F64, end: F64) -> Part? {
  whole.overlap(Part { start: (start * 1e9).round() / 1e9, end: (end * 1e9).round() / 1e9 })
}

pub fn Leg.part_within(self, center: Vec2, radius: F32) -> Part? {
  (step, ahead) = (@to.to_f64() - @from.to_f64(), center.to_f64() - @from.to_f64())
  (length_squared, aside) = (step.length_squared(), step.cross(ahead))
  room = F64(radius) * F64(radius) * length_squared - aside * aside
  if room <= 0.0 { return none }

  (closest, half) = (step.dot(ahead) / length_squared, room.sqrt() / length_squared)
  between(closest - half, closest + half)
}

pub fn Leg.part_nearer(self, point: Vec2, than: Vec2) -> Part? {
  (first, last) = (lead(@from, point, than), lead(@to, point, than))
  if first == last {
    return if first > 0.0 { whole } else { none }
  }

  even = first / (first - last)
  if first < last { between(even, 1.0) } else { between(0.0, even) }
}

// This is above 0 where `point` is the nearer, and changes at a steady rate along a straight line.
fn lead(place: Vec2, point: Vec2, other: Vec2) -> F64 {
  (other.to_f64() - place.to_f64()).length_squared()
    - (point.to_f64() - place.to_f64()).length_squared()
}
