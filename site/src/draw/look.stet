// What every shader needs to know about this frame: the time, the view and the light.
import graphics { Texture }
import shading { Camera2d, Rgb, Rgba, Vec2, gray, saturate }
import ./daylight { Daylight }

// `pixel` is the width of one of the canvas's pixels, in meters.
pub data Look { time: F32, view: Camera2d, pixel: F32, light: Daylight }

pub fn Look.new(time: F64, view: Camera2d, pixel: F32) -> Look {
  Look { time: F32(time), view, pixel, light: Daylight.at(time) }
}

// Reads a texture that covers the view, at a point on the prairie.
pub fn Look.sample(self, layer: Texture, point: Vec2) -> Rgba {
  layer.sample((point - @view.top_left) / @view.size)
}

// How much of a pixel a shape covers, given how many meters outside it the pixel's center is.
pub fn Look.coverage(self, outside: F32) -> F32 { saturate(0.5 - outside / @pixel) }

// A thing that stands upright takes only half of the light's color, so that it's always easy to
// see.
pub fn Look.lit(self, color: Rgb) -> Rgb {
  color * (@light.sky + @light.sun * 0.7).mix(gray(0.9 - @light.night * 0.4), 0.5)
}
