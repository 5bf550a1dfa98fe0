// What a pointer is on.
import shading { Vec2, vec2 }
import ../rules/land { Land, Spot, Station }
import ./places { mast_height, point_of }

pub fn mast_middle(spot: Spot) -> Vec2 { point_of(spot) - vec2(0, mast_height / 2) }

// The station whose mast is nearest to this point, if there's one within `reach` meters.
pub fn station_at(land: Land, point: Vec2, reach: F32) -> Station? {
  distances = land.stations.map(spot => (mast_middle(spot) - point).length())
  nearest = try distances.min()
  if nearest <= reach { distances.find(nearest) } else { none }
}

// Where hills overlap, it's the one on top.
pub fn hill_at(land: Land, point: Vec2) -> Size? {
  land.hills.find_last_where(hill => (point_of(hill.center) - point).length() < F32(hill.radius))
}
