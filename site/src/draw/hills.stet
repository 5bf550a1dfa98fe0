// The shape of the land. Hills are added up in a texture, so that those which overlap form a ridge.
import gpu
import graphics { RenderPass }
import shading { Quad, Rgba, Vec2, noise, rgba, saturate, smoothstep, vec2 }
import ../rules/land { Hill }
import ../world/places { point_of }
import ./look { Look }

// A hill, in the numbers that a GPU is quick with.
pub data Mound { center: Vec2, radius: F32 }

pub fn Mound.of(hill: Hill) -> Mound {
  Mound { center: point_of(hill.center), radius: F32(hill.radius) }
}

// What the texture holds for one point. `slope` points uphill, and `height` is in meters.
pub data Relief { slope: Vec2, height: F32, shadow: F32 }

pub fn Relief.of(texel: Rgba) -> Relief {
  Relief { slope: texel.rg(), height: texel.b, shadow: saturate(texel.a) }
}

pub fn draw_relief(edit pass: RenderPass, look: Look, hills: [Hill]) {
  pass.camera = look.view
  pass.draw_quads(
    gpu.Buffer.of(hills.map(Mound.of)),
    :sum,
    mound => Quad.square(mound.center, mound.radius * 2.2),
    (pixel, mound) => mound.relief_at(pixel.position_2d(), look),
  )
}

fn Mound.relief_at(self, point: Vec2, look: Look) -> Rgba {
  height = @height_at(point)
  east = @height_at(point + vec2(1, 0))
  south = @height_at(point + vec2(0, 1))

  // A point is in shadow if the hill rises above the line from there to the sun.
  var shadow: F32 = 0
  for step in 1..=3 {
    distance = F32(step) * @radius * 0.27
    above =
      @outline_at(point + look.light.toward_sun * distance) - @outline_at(point) - distance * 0.24
    shadow = max(shadow, smoothstep(-0.04, 0.1, above / @radius))
  }

  rgba(east - height, south - height, height, shadow)
}

// Signals stop at the radius, and a low skirt reaches a little beyond it.
fn Mound.outline_at(self, point: Vec2) -> F32 {
  @radius * 0.6
    * saturate(1 - (point - @center).length_squared() / (@radius * 1.25).powi(2)).powi(2)
}

// Noise pushes the outline about, which gives each hill its own spurs and gullies.
fn Mound.height_at(self, point: Vec2) -> F32 {
  spurs = vec2(noise(point * 0.016), noise(point * 0.016 + 9.1)) - 0.5
  gullies = vec2(noise(point * 0.045 + 4.2), noise(point * 0.045 + 17.3)) - 0.5
  @outline_at(point + spurs * (@radius * 0.36) + gullies * 11)
}
