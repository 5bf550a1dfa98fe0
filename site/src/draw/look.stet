// What every shader needs to know about this frame: the time, the view and the light.
import graphics { Texture }
import shading { Camera2d, Rgb, Rgba, Vec2, rgb, saturate, vec2 }

// `pixel` is the width of one of the canvas's pixels, in meters. `toward_sun` points along the
// ground, and is longer when the sun is lower.
pub data Look {
  time: F32,
  view: Camera2d,
  pixel: F32,
  sunlight: Rgb,
  skylight: Rgb,
  toward_sun: Vec2,
}

pub fn Look.new(time: F64, view: Camera2d, pixel: F32) -> Look {
  Look {
    time: F32(time),
    view,
    pixel,
    sunlight: rgb(1.0, 0.78, 0.48),
    skylight: rgb(0.25, 0.34, 0.45),
    toward_sun: vec2(-0.8, -0.5),
  }
}

// Reads a texture that covers the view, at a point on the prairie.
pub fn Look.sample(self, layer: Texture, point: Vec2) -> Rgba {
  layer.sample((point - @view.top_left) / @view.size)
}

// How much of a pixel a shape covers, given how many meters outside it the pixel's center is.
pub fn Look.coverage(self, outside: F32) -> F32 { saturate(0.5 - outside / @pixel) }

// A thing that stands upright, under this light.
pub fn Look.lit(self, color: Rgb) -> Rgb { color * (@skylight + @sunlight * 0.7) }
