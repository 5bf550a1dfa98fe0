// The rules count in whole meters, and motion and drawing use floats. These go between the two.
import shading { Vec2, vec2 }
import ../rules/land { Land, Spot, half_width }

// A mast is drawn far taller than life, so that it can be seen, and so is the barn's tower.
pub const mast_height: F32 = 29
pub const tower_height: F32 = 74

pub fn point_of(spot: Spot) -> Vec2 { vec2(F32(spot.x), F32(spot.y)) }

pub fn noise_range_of(land: Land) -> F32 { F32(land.noise_half_meters()) / 2 }

// A point beyond the prairie's edge is brought back to it.
pub fn spot_near(point: Vec2) -> Spot {
  Spot {
    x: point.x.round().to_int_clamped(-half_width, half_width),
    y: point.y.round().to_int_clamped(-half_width, half_width),
  }
}
