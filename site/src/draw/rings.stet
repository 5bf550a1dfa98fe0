// The rings that spread from each radio as it speaks. They're added up in a texture, whose color is
// their light and whose alpha is the height of the wave that they make in the grass.
import gpu
import graphics { RenderPass }
import math { tau }
import shading { Quad, Rgb, Rgba, Vec2, cos, exp, smoothstep }
import ../world/places { noise_range_of, point_of }
import ../world/world { Call, World, call_seconds, slot_seconds }
import ./colors { slot_color }
import ./look { Look }
import ./sight

// `front` is how far the first ring has spread, and `spacing` how far each is behind the one
// before.
data Ripple {
  center: Vec2,
  color: Rgb,
  front: F32,
  strength: F32,
  spacing: F32,
  count: F32,
  range: F32,
  noise_range: F32,
}

pub fn draw(edit pass: RenderPass, look: Look, world: World) {
  pass.camera = look.view
  for call in world.calls {
    mounds = sight.obstacles(world.survey.plan.land, call.from)
    pass.draw_quads(
      gpu.Buffer.of([ripple_of(world, call)]),
      :sum,
      ripple => Quad.square(ripple.center, min(ripple.front + ripple.spacing, ripple.noise_range)),
      (pixel, ripple) => {
        point = pixel.position_2d()
        wave = try ripple.wave_at((point - ripple.center).length())
        wave * sight.clearness(mounds.items(), ripple.center, point)
      },
    )
  }
}

// The first ring reaches the farthest possible relay as the slot ends. The rings then slow down and
// linger, so that they lace through those of the next slots. More readings make more rings.
fn ripple_of(world: World, call: Call) -> Ripple {
  land = world.survey.plan.land
  (range, age) = (F32(land.range), F32(world.time - call.began))
  Ripple {
    center: point_of(call.from),
    color: slot_color(call.slot, call.slot_count),
    front: range * 1.9 * (1 - exp(age / F32(slot_seconds) * -0.75)),
    strength: smoothstep(call_seconds, 0.2, age),
    spacing: 10 + range * 0.08,
    count: 4 + F32(call.carried) * 0.3,
    range,
    noise_range: noise_range_of(land),
  }
}

fn Ripple.wave_at(self, distance: F32) -> Rgba? {
  behind = (@front - distance) / @spacing
  if behind < -0.5 or behind > @count or distance > @noise_range { return none }

  // It's strong as far as it can be understood, and fades out where it can only be noise.
  strength = @strength * smoothstep(-0.5, -0.1, behind) * (1 - max(behind, 0) / @count)
    * smoothstep(@noise_range, @range, distance)
  height = cos(behind * tau)
  (@color * (strength * (exp((height - 1) * 4.5) * 1.5 + 0.06))).with_alpha(height * strength)
}
