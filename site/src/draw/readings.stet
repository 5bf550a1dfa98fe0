// The readings' beads, which are gold for fair weather and blue for rain.
import gpu
import graphics { RenderPass }
import shading { Quad, Rgb, Rgba, Vec2, black, exp, smoothstep, srgb, transparent, vec2, white }
import ../world/beads { Bead }
import ./look { Look }
import ./shapes { paint }

const gold: Rgb = srgb(0xffc526)
const blue: Rgb = srgb(0x45b6ff)

data Drop { center: Vec2, color: Rgb, lift: F32 }

// Those in the air are drawn last, so that they pass over the piles.
pub fn draw(edit pass: RenderPass, look: Look, beads: List<Bead>) {
  ordered = beads.filter(bead => bead.lift() == 0) + beads.filter(bead => bead.lift() > 0)
  pass.draw_quads(
    gpu.Buffer.of(ordered.map(drop_of)),
    :premultiplied,
    drop => Quad.square(drop.center, 7.5 + drop.lift * 11),
    (pixel, drop) => drop.color_at(pixel.position_2d() - drop.center, look),
  )
}

fn drop_of(bead: Bead) -> Drop {
  Drop {
    center: bead.position,
    color: if bead.sky == :rain { blue } else { gold },
    lift: bead.lift(),
  }
}

fn Drop.color_at(self, offset: Vec2, look: Look) -> Rgba {
  radius = 3.8 + @lift * 0.8
  outside = offset.length() - radius
  from_glint = (offset / radius + vec2(0.3, 0.35)).length()
  body =
    (@color * (1.4 + @lift - from_glint * 0.55)).mix(white, smoothstep(0.45, 0, from_glint) * 0.7)

  var color = transparent
  paint(edit color, black, smoothstep(2.8, 0, outside) * 0.5 * (1 - @lift))
  paint(edit color, body, look.coverage(outside))
  halo = @lift * exp(outside * -0.3) * smoothstep(3 + @lift * 10, 0, outside)
  color + (@color * min(halo, 1) * 0.7).with_alpha(0)
}
