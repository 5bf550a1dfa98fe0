// Where a radio can be heard, for a shader. It follows `Hill.blocks`, with softer edges.
import gpu
import shading { Vec2, smoothstep }
import ../rules/land { Land, Spot }
import ./hills { Mound }
import ./shapes { to_line }

// The hills that a signal from this spot could run into.
pub fn obstacles(land: Land, from: Spot) -> gpu.Buffer<Mound> {
  near = land.hills.filter(
    hill => not hill.covers(from)
      and hill.center.distance_squared(from) < (land.noise_range() + hill.radius).pow(2)
  )
  gpu.Buffer.of(near.map(Mound.of))
}

// This is 1 where the signal arrives, and 0 behind a hill. It climbs the near side of a hill, and
// fades out over the top.
pub fn clearness(mounds: [Mound], from: Vec2, to: Vec2) -> F32 {
  var clear: F32 = 1
  for mound in mounds {
    is_crossed = smoothstep(3, -3, to_line(mound.center, from, to) - mound.radius)
    beyond_top = (to - mound.center).dot((to - from).normalize_or_zero())
    half_chord = max(
      mound.radius.powi(2) - (to - mound.center).length_squared() + beyond_top.powi(2),
      1,
    ).sqrt()
    clear *= 1 - is_crossed * smoothstep(-0.5, 1, beyond_top / half_chord)
  }

  clear
}
