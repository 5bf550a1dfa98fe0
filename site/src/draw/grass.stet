// The grass. No blade is stored: each grows from a square of a grid that's fixed to the land, and
// its square's number says all that there is to know about it.
import graphics { RenderPass, Texture }
import shading {
  Rgb, Rgba, Vec2, Vec4, abs, floor, noise, random, saturate, sin, smoothstep, srgb, tanh, vec2,
}
import ./hills { Relief }
import ./look { Look }

const seed_heads: Rgb = srgb(0xffe9b0)

// At most about this many blades are drawn, however far the view reaches.
const most_blades: F32 = 110_000

// What a blade's pixels need. `along` runs from 0 at the root to 1 at the tip.
data Shade { color: Rgb, along: F32, across: F32 }

// The textures that the grass grows from, and is moved by.
pub data Layers { relief: Texture, field: Texture, waves: Texture }

pub fn draw(edit pass: RenderPass, look: Look, layers: Layers) {
  spacing = spacing_for(look)
  first = (look.view.top_left / spacing).map(floor) - 4
  columns = (look.view.size.x / spacing).to_int_clamped(0, 4000) + 8
  rows = (look.view.size.y / spacing).to_int_clamped(0, 4000) + 10

  // Each row is one strip, with five corners for a blade and then a gap.
  pass.draw(
    :triangle_strip,
    columns * 6,
    rows,
    :alpha,
    (corner, row) => {
      if corner % 6 == 5 { return none }
      blade_corner(look, layers, first + vec2(F32(corner / 6), F32(row)), spacing, corner % 6)
    },
    (_, shade, _) => (shade.color * (0.62 + shade.along * 0.85)).with_alpha(
      smoothstep(1, 0.3, abs(shade.across)) * saturate(shade.along * 4)
    ),
  )
}

// The spacing goes up in steps, so that blades stay where they are while the view zooms a little.
fn spacing_for(look: Look) -> F32 {
  least = max((look.view.size.x * look.view.size.y / most_blades).sqrt(), look.pixel * 3)
  var spacing: F32 = 2.5
  while spacing < least { spacing *= 1.5 }
  spacing
}

// Gusts roll across the prairie from the west. It's 0 in a lull, and 1 in the strongest.
pub fn gust(look: Look, point: Vec2) -> F32 {
  drift = point.rotate(vec2(0.96, -0.28)) - vec2(look.time * 55, 0)
  smoothstep(
    0.35,
    0.9,
    noise(drift * vec2(0.009, 0.0035)) * 0.7 + noise(drift * 0.021 + look.time * 0.2) * 0.3,
  )
}

// Corners 0 and 1 are at the root, 2 and 3 halfway up, and 4 is the tip.
fn blade_corner(
  look: Look,
  layers: Layers,
  square: Vec2,
  spacing: F32,
  corner: Size,
) -> (Vec4, Shade) {
  seed = square.x.to_int_clamped(-9999, 9999) * 80_021 + square.y.to_int_clamped(-9999, 9999) * 4
  root = (square + vec2(random(seed), random(seed + 1))) * spacing
  (tint, bent) = (random(seed + 2), random(seed + 3))
  wind = gust(look, root)

  // Grass grows in clumps, and is short on the hills, where the soil is thin.
  soil = 1 - smoothstep(2, 30, Relief.of(look.sample(layers.relief, root)).height) * 0.6
  length = spacing * (1.5 + noise(root * 0.07) * 1.6 + tint * 0.8) * soil
  lean = (bent - 0.45) * 0.8 + wind * (0.75 + sin(look.time * 5 + bent * 20) * 0.12)

  // A passing ring rocks the blade, and lights it up.
  wave = look.sample(layers.waves, root)
  east = look.sample(layers.waves, root + vec2(3, 0)).a
  south = look.sample(layers.waves, root + vec2(0, 3)).a
  push = (vec2(east, south) - wave.a).map(slope => tanh(slope * 2) * 0.6)

  along = F32(corner / 2) / 2
  across = if corner == 4 { 0 } else { F32(corner % 2) * 2 - 1 }
  spine = vec2(lean * along, abs(lean) * along * 0.3 - 1) * (along * length)
  point = root
    + spine
    + push * (along * along * length)
    + vec2(across * max(spacing * 0.24, look.pixel * 0.7), 0)

  // A blade that's bent over shows its pale underside.
  color = look.sample(layers.field, root).rgb() * (0.78 + tint * 0.4 + wind * along * 0.3)
  ripe = color.mix(seed_heads * (color.g * 1.7), smoothstep(0.9, 1, tint) * along)
  (
    look.view.project(point),
    Shade { color: ripe + wave.rgb() * (0.1 + tint * tint * 0.5), along, across },
  )
}
