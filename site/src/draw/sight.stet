// Where a radio can be heard, for a shader. It follows `Hill.blocks`, with softer edges.
import gpu
import shading { Vec2, abs, smoothstep }
import ../rules/land { Land, Spot }
import ./hills { Mound }

// The hills that a signal from this spot could run into.
pub fn obstacles(land: Land, from: Spot) -> gpu.Buffer<Mound> {
  near = land.hills.filter(
    hill => not hill.has_on_summit(from)
      and 4 * hill.center.distance_squared(from)
        < (land.noise_half_meters() + 2 * hill.radius).pow(2)
  )
  gpu.Buffer.of(near.map(Mound.of))
}

// This is 1 where the signal arrives, and 0 where a hill is in the way.
pub fn clearness(mounds: [Mound], from: Vec2, to: Vec2) -> F32 {
  heading = (to - from).normalize_or_zero()
  var clear: F32 = 1
  for mound in mounds {
    is_ahead = smoothstep(-3, 3, (mound.center - from).dot(heading))
    is_passed = smoothstep(-14, 14, (to - mound.center).dot(heading))
    is_crossed = smoothstep(3, -3, abs((mound.center - from).cross(heading)) - mound.radius)
    is_off_summit = smoothstep(-8, 8, (to - mound.center).length() - mound.radius / 2)
    clear *= 1 - is_ahead * is_passed * is_crossed * is_off_summit
  }

  clear
}
