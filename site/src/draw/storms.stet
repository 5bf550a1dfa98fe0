// A storm is a dark patch on the ground, with rain falling through it and thin cloud turning above.
import gpu
import graphics { RenderPass }
import shading {
  Quad, Rgb, Rgba, Vec2, abs, direction, exp, floor, fract, random, rgb, smoothstep, vec2, white,
}
import ../world/weather { Storm }
import ./look { Look }
import ./shapes { patches }

const wet_shade: Rgb = rgb(0.22, 0.34, 0.55)
const cloud: Rgb = rgb(0.42, 0.48, 0.62)
const raindrop: Rgb = rgb(0.55, 0.75, 1)
const lightning: Rgb = rgb(0.6, 0.62, 1)

data Squall { center: Vec2, radius: F32, age: F32, strength: F32 }

fn squall_of(storm: Storm) -> Squall {
  Squall { center: storm.center, radius: storm.radius, age: storm.age, strength: storm.strength() }
}

pub fn draw_shade(edit pass: RenderPass, storms: [Storm]) {
  pass.draw_quads(
    gpu.Buffer.of(storms.map(squall_of)),
    :multiply,
    squall => squall.quad(),
    (pixel, squall) => white.mix(wet_shade, squall.cover_at(pixel.position_2d())).opaque(),
  )
}

pub fn draw_rain(edit pass: RenderPass, look: Look, storms: [Storm]) {
  pass.draw_quads(
    gpu.Buffer.of(storms.map(squall_of)),
    :premultiplied,
    squall => squall.quad(),
    (pixel, squall) => squall.color_at(pixel.position_2d(), look),
  )
}

fn Squall.quad(self) -> Quad { Quad.square(@center, @radius * 1.5) }

// The rain ends at about the radius, with a ragged edge.
fn Squall.cover_at(self, point: Vec2) -> F32 {
  offset = (point - @center) / @radius
  ragged = patches(offset * 2.2 + @age * 0.05) - 0.5
  smoothstep(1.22, 0.8, offset.length() + ragged * 0.5) * @strength
}

fn Squall.color_at(self, point: Vec2, look: Look) -> Rgba? {
  cover = @cover_at(point)
  if cover == 0 { return none }

  // The cloud is twisted more toward its middle, which draws it out into spiral arms.
  offset = (point - @center) / @radius
  twisted = offset.rotate(direction(@age * 0.12 - offset.length() * 2.2))
  wisps = smoothstep(0.42, 0.85, patches(twisted * 2.6 + @radius)) * cover
  glow = lightning * (@flash() * exp(offset.length() * -2.5) * (0.25 + wisps * 2) * cover)
  rain = look.lit(raindrop) * (streaks(point, look) * cover * cover * 0.45)
  look.lit(cloud).opaque() * (wisps * 0.42) + (rain + glow).with_alpha(0)
}

// Lightning glows inside the cloud about once in seven seconds, and never flickers.
fn Squall.flash(self) -> F32 {
  since = fract(@age / 7) * 7 - 4
  smoothstep(0, 0.08, since) * exp(max(since, 0) * -4)
}

// The rain falls in slanting lanes, each of which has its own speed.
fn streaks(point: Vec2, look: Look) -> F32 {
  across = (point.x - point.y * 0.35) / 7
  luck = random(floor(across).to_int_clamped(-9999, 9999))
  along = fract((point.y - look.time * (170 + luck * 90)) / 95 + luck * 37)
  look.coverage(abs(fract(across) - 0.5) * 7 - 0.45) * smoothstep(0.76, 1, along)
}
