// The mark on a sensor that can't keep up: a ring around its mast, with a warning sign beside it.
import gpu
import graphics { RenderPass }
import shading { Quad, Rgb, Rgba, Vec2, abs, black, smoothstep, srgb, transparent, vec2 }
import ../rules/plan { Plan }
import ../world/places { mast_height, point_of }
import ./look { Look }
import ./shapes { paint, to_line }

const amber: Rgb = srgb(0xffb020)

pub fn draw(edit pass: RenderPass, look: Look, plan: Plan) {
  worst = plan.overloaded() else return
  center = point_of(plan.land.stations[worst.sensor]) - vec2(0, mast_height / 2)

  // From far away it's drawn larger than life, so that it can still be found.
  scale = max(1, min(look.view.size.x, look.view.size.y) / 1100)
  pass.draw_quads(
    gpu.Buffer.of([center]),
    :premultiplied,
    middle => Quad.square(middle, 76 * scale),
    (pixel, middle) => mark_at((pixel.position_2d() - middle) / scale, scale, look),
  )
}

fn mark_at(point: Vec2, scale: F32, look: Look) -> Rgba {
  ring = abs(point.length() - 46) - 2.5
  on_sign = point - vec2(42, -22)
  triangle = max(abs(on_sign.x) * 0.866 - on_sign.y * 0.5, on_sign.y) - 13
  exclamation = min(to_line(on_sign, vec2(0, -12), vec2(0, -1)), (on_sign - vec2(0, 7)).length())

  var color = transparent
  paint(edit color, black, smoothstep(5, 0, min(ring, triangle)) * 0.7)
  paint(edit color, amber, look.coverage(min(ring, triangle) * scale))
  paint(edit color, black, look.coverage((exclamation - 2.6) * scale))
  color
}
