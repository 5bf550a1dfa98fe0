// The grass. No blade is stored: each grows from a square of a grid that's fixed to the land, and
// its square's number says all that there is to know about it.
import graphics { RenderPass, Texture }
import shading {
  Rgb, Rgba, Vec2, Vec4, abs, floor, noise, random, saturate, sin, smoothstep, srgb, tanh, vec2,
}
import ./hills { Relief }
import ./look { Look }

const seed_heads: Rgb = srgb(0xffe9b0)

// At most about this many blades are drawn, however far the view reaches.
const most_blades: F32 = 110_000

// `lean` is the wind's doing, and `push` and `glow` are a passing ring's. `tint` runs from 0 to 1.
data Blade {
  root: Vec2,
  length: F32,
  half_width: F32,
  lean: F32,
  push: Vec2,
  wind: F32,
  color: Rgb,
  glow: Rgb,
  tint: F32,
}

// What a blade's pixels need. `along` runs from 0 at the root to 1 at the tip.
data Shade { color: Rgb, along: F32, across: F32 }

// The textures that the grass grows from, and is moved by.
pub data Layers { relief: Texture, field: Texture, waves: Texture }

pub fn draw(edit pass: RenderPass, look: Look, layers: Layers) {
  spacing = spacing_for(look)
  first = (look.view.top_left / spacing).map(floor) - 4
  columns = (look.view.size.x / spacing).to_int_clamped(0, 4000) + 8
  rows = (look.view.size.y / spacing).to_int_clamped(0, 4000) + 10

  // Each row is one strip, with five corners for a blade and then a gap.
  pass.draw(
    :triangle_strip,
    columns * 6,
    rows,
    :alpha,
    (corner, row) => {
      if corner % 6 == 5 { return none }
      blade = blade_in(first + vec2(F32(corner / 6), F32(row)), spacing, look, layers)
      blade.corner(corner % 6, look)
    },
    (_, shade, _) => (shade.color * (0.62 + shade.along * 0.85)).with_alpha(
      smoothstep(1, 0.3, abs(shade.across)) * saturate(shade.along * 4)
    ),
  )
}

// The spacing goes up in steps, so that blades stay where they are while the view zooms a little.
fn spacing_for(look: Look) -> F32 {
  least = max((look.view.size.x * look.view.size.y / most_blades).sqrt(), look.pixel * 3)
  var spacing: F32 = 2.5
  while spacing < least { spacing *= 1.5 }
  spacing
}

// Gusts roll across the prairie from the west. It's 0 in a lull, and 1 in the strongest.
fn gust(look: Look, point: Vec2) -> F32 {
  drift = point.rotate(vec2(0.96, -0.28)) - vec2(look.time * 55, 0)
  smoothstep(
    0.35,
    0.9,
    noise(drift * vec2(0.009, 0.0035)) * 0.7 + noise(drift * 0.021 + look.time * 0.2) * 0.3,
  )
}

fn blade_in(square: Vec2, spacing: F32, look: Look, layers: Layers) -> Blade {
  seed = square.x.to_int_clamped(-9999, 9999) * 80_021 + square.y.to_int_clamped(-9999, 9999) * 4
  root = (square + vec2(random(seed), random(seed + 1))) * spacing
  (tint, bent, wind) = (random(seed + 2), random(seed + 3), gust(look, root))

  // Grass grows in clumps, and is short on the hills, where the soil is thin.
  soil = 1 - smoothstep(2, 30, Relief.of(look.sample(layers.relief, root)).height) * 0.6
  Blade {
    root,
    length: spacing * (1.5 + noise(root * 0.07) * 1.6 + tint * 0.8) * soil,
    half_width: max(spacing * 0.24, look.pixel * 0.7),
    lean: (bent - 0.45) * 0.8 + wind * (0.75 + sin(look.time * 5 + bent * 20) * 0.12),
    push: push_at(root, look, layers.waves),
    wind,
    color: look.sample(layers.field, root).rgb(),
    glow: look.sample(layers.waves, root).rgb() * (0.1 + tint * tint * 0.5),
    tint,
  }
}

// A blade is rocked by the slope of the wave under it, but only so far.
fn push_at(point: Vec2, look: Look, waves: Texture) -> Vec2 {
  ahead = vec2(look.sample(waves, point + vec2(3, 0)).a, look.sample(waves, point + vec2(0, 3)).a)
  (ahead - look.sample(waves, point).a).map(slope => tanh(slope * 2) * 0.6)
}

// Corners 0 and 1 are at the root, 2 and 3 halfway up, and 4 is the tip.
fn Blade.corner(self, corner: Size, look: Look) -> (Vec4, Shade) {
  along = F32(corner / 2) / 2
  across = if corner == 4 { 0 } else { F32(corner % 2) * 2 - 1 }
  heading = vec2(@lean * along, abs(@lean) * along * 0.3 - 1) + @push * along
  point = @root + heading * (along * @length) + vec2(across * @half_width, 0)

  // A blade that's bent over shows its pale underside, and one in ten has gone to seed.
  green = @color * (0.78 + @tint * 0.4 + @wind * along * 0.3)
  color = green.mix(seed_heads * (green.g * 1.7), smoothstep(0.9, 1, @tint) * along) + @glow
  (look.view.project(point), Shade { color, along, across })
}
