// The light through a day. A new survey opens in the afternoon, about a minute before sunset.
import math { tau }
import shading { Rgb, Vec2, direction, rgb, smoothstep, vec2 }

const day_seconds = 280.0

// At night, `sun` and `toward_sun` describe the moon. `toward_sun` points along the ground, and is
// longer when the sun is lower. `night` runs from 0 to 1.
pub data Daylight { sun: Rgb, sky: Rgb, toward_sun: Vec2, night: F32 }

pub fn Daylight.at(time: F64) -> Daylight {
  orbit = direction(F32(time / day_seconds * tau - 2.14))
  height = orbit.y + 0.5
  (day, night) = (smoothstep(0.25, 1.15, height), smoothstep(0.3, -0.2, height))

  // Dawn is rosy, and dusk is amber.
  low_sun = rgb(1.15, 0.62, 0.8).mix(rgb(1.35, 0.56, 0.2), smoothstep(0.5, -0.5, orbit.x))
  Daylight {
    sun: low_sun.mix(rgb(1, 0.8, 0.5), day).mix(rgb(0.1, 0.18, 0.72), night),
    sky: rgb(0.18, 0.19, 0.5).mix(rgb(0.25, 0.34, 0.45), day).mix(rgb(0.025, 0.05, 0.3), night),
    toward_sun: vec2(orbit.x * 1.05, -0.5),
    night,
  }
}
