// The color of the prairie under the light. It's worked out once a frame, in a texture, from which
// the ground and each blade of grass take theirs.
import graphics { RenderPass, Texture }
import shading { Rgb, Vec2, abs, fract, noise, saturate, smoothstep, srgb, vec2, vec3 }
import ../rules/land { half_width }
import ./hills { Relief }
import ./look { Look }
import ./shapes { patches }

const bluestem: Rgb = srgb(0x3d6244)
const sage: Rgb = srgb(0x5f7a3e)
const straw: Rgb = srgb(0x938a45)
const clay: Rgb = srgb(0xb8925a)
const limestone: Rgb = srgb(0xdcc08c)

pub fn draw(edit pass: RenderPass, look: Look, relief: Texture) {
  pass.camera = look.view
  pass.fill(pixel => {
    (point, here) = (pixel.position_2d(), Relief.of(relief.sample(pixel.uv)))

    // The land beyond the survey's edge is dimmed, since nothing can be put there.
    beyond = smoothstep(0, 30, point.max_abs_component() - half_width)
    plants(point, here.height) * light(look, point, here) * (1 - beyond * 0.55)
  })
}

// The grass dries as the land rises, and ledges of rock ring each hill like a map's contours.
fn plants(point: Vec2, height: F32) -> Rgb {
  dryness = patches(point * vec2(0.0028, 0.0042) + 7.3)
  flat =
    bluestem.mix(sage, smoothstep(0.15, 0.55, dryness)).mix(straw, smoothstep(0.45, 0.9, dryness))
  ledge = smoothstep(0.16, 0.02, abs(fract(height / 11) - 0.5)) * smoothstep(2, 8, height)
  flat
    .mix(straw, smoothstep(0, 16, height))
    .mix(clay, smoothstep(12, 60, height) * 0.8)
    .mix(limestone, ledge * 0.4)
}

fn light(look: Look, point: Vec2, here: Relief) -> Rgb {
  // Even the flat land rolls a little, though not enough to matter to a radio.
  swell = vec2(noise(point * 0.006), noise(point * 0.006 + 31.7)) - 0.5
  slope = here.slope + swell * 0.3
  normal = vec3(-slope.x, -slope.y, 1).normalize_or_zero()
  sun = vec3(look.light.toward_sun.x, look.light.toward_sun.y, 0.7).normalize_or_zero()
  facing = saturate(normal.dot(sun)) / sun.z
  cloud = smoothstep(0.52, 0.72, patches((point - vec2(16, 4) * look.time) * vec2(0.0016, 0.0022)))
  look.light.sky + look.light.sun * (facing * (1 - max(here.shadow * 0.8, cloud * 0.45)) * 0.8)
}
