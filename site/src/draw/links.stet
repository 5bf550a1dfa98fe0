// The relay tree, drawn like a river that widens on its way to the base.
import gpu
import graphics { RenderPass }
import shading { Quad, Rgb, Rgba, Vec2, black, smoothstep, srgb, transparent }
import ../rules/plan { Plan }
import ../world/places { point_of }
import ../world/world { World }
import ./colors { slot_color }
import ./look { Look }
import ./shapes { paint, to_line }

const twine: Rgb = srgb(0xfff0cf)

pub data Strand { from: Vec2, to: Vec2, radius: F32, color: Rgb, strength: F32 }

pub fn of_tree(plan: Plan, look: Look) -> List<Strand> {
  var strands = List<Strand>()
  for sensor, relay in plan.tree.relays {
    to = relay else continue
    strands.push(Strand {
      from: point_of(plan.land.stations[sensor]),
      to: point_of(plan.land.stations[to]),
      radius: 0.7 + F32(plan.dependents[sensor]).sqrt() * 0.34,
      color: look.lit(twine) + look.light.night * 0.15,
      strength: 0.5,
    })
  }

  strands
}

// A link lights up in its slot's color while it's in use.
pub fn of_calls(world: World) -> List<Strand> {
  world.calls.map(call => Strand {
    from: point_of(call.from),
    to: point_of(call.to),
    radius: 1.5 + F32(call.carried) * 0.1,
    color: slot_color(call.slot, call.slot_count) * 1.3 + 0.15,
    strength: world.loudness(call),
  })
}

pub fn draw(edit pass: RenderPass, look: Look, strands: List<Strand>) {
  pass.draw_quads(
    gpu.Buffer.of(strands),
    :premultiplied,
    strand => Quad.stroke(strand.from, strand.to, strand.radius + 5),
    (pixel, strand) => strand.color_at(pixel.position_2d(), look),
  )
}

// A dark edge keeps the line clear of the blades around it.
fn Strand.color_at(self, point: Vec2, look: Look) -> Rgba {
  outside = to_line(point, @from, @to) - @radius
  var color = transparent
  paint(edit color, black, smoothstep(4, 0, outside) * @strength * 0.6)
  paint(edit color, @color, look.coverage(outside) * @strength)
  color
}
