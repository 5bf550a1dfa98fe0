// Shows why the plan is as it is, for whatever the person is pointing at.
import gpu
import graphics { RenderPass }
import shading {
  Quad, Rgb, Rgba, Vec2, abs, black, sin, smoothstep, srgb, transparent, vec2, white,
}
import ../rules/land { Land, Spot, Station }
import ../rules/plan { Plan }
import ../world/places { noise_range_of, point_of }
import ./colors { slot_color }
import ./links { Strand }
import ./look { Look }
import ./shapes { paint }
import ./sight

const rival_red: Rgb = srgb(0xff5a48)

// A `spot` is where a new station would go.
pub type Focus = station(Station) | slot(Size) | spot(Spot)

// A ring on the ground around a mast.
data Marker { center: Vec2, color: Rgb }

pub fn draw(edit pass: RenderPass, look: Look, plan: Plan, focus: Focus) {
  match focus {
    :station(station) => draw_station(edit pass, look, plan, station)
    :slot(slot) => draw_slot(edit pass, look, plan, slot)
    :spot(spot) => draw_earshot(edit pass, look, plan.land, spot, white)
  }
}

// This shows how far a station carries, its route to the base, and who it has to take turns with.
fn draw_station(edit pass: RenderPass, look: Look, plan: Plan, station: Station) {
  draw_earshot(edit pass, look, plan.land, plan.land.stations[station], white)
  route = plan.tree.route(station)
  hops = List.filled_by(route.size - 1, k => highlight(plan.land, route[k], route[k + 1], white))
  links.draw(edit pass, look, hops)
  rivals = plan.rivals_of(station).map(rival => marker(plan.land, rival, rival_red))
  draw_markers(edit pass, look, rivals + [marker(plan.land, station, white)])
}

// This shows all of a slot's noise at once. Each receiver is inside its own sender's, and no other.
fn draw_slot(edit pass: RenderPass, look: Look, plan: Plan, slot: Size) {
  (color, used) = (slot_color(slot, plan.slots.size), plan.slots[slot])
  pass.fill_with_alpha(:alpha, _ => black.with_alpha(0.68))
  for link in used {
    draw_earshot(edit pass, look, plan.land, plan.land.stations[link.from], color)
  }

  links.draw(
    edit pass,
    look,
    used.map(link => highlight(plan.land, link.from, link.to, color + 0.2)),
  )
  draw_markers(edit pass, look, used.map(link => marker(plan.land, link.to, white)))
}

fn highlight(land: Land, from: Station, to: Station, color: Rgb) -> Strand {
  Strand {
    from: point_of(land.stations[from]),
    to: point_of(land.stations[to]),
    radius: 2.6,
    color,
    strength: 1,
  }
}

fn marker(land: Land, station: Station, color: Rgb) -> Marker {
  Marker { center: point_of(land.stations[station]), color }
}

fn draw_markers(edit pass: RenderPass, look: Look, markers: List<Marker>) {
  pass.draw_quads(
    gpu.Buffer.of(markers),
    :premultiplied,
    it => Quad.square(it.center, 28),
    (pixel, it) => {
      outside = abs(((pixel.position_2d() - it.center) * vec2(1, 1.16)).length() - 21) - 1.6
      var color = transparent
      paint(edit color, black, smoothstep(4, 0, outside) * 0.4)
      paint(edit color, it.color, look.coverage(outside))
      color
    },
  )
}

// A solid line marks where a radio can be understood, and a dashed one where its noise ends.
fn draw_earshot(edit pass: RenderPass, look: Look, land: Land, from: Spot, color: Rgb) {
  (range, noise_range) = (F32(land.range), noise_range_of(land))
  mounds = sight.obstacles(land, from)
  pass.draw_quads(
    gpu.Buffer.of([point_of(from)]),
    :alpha,
    center => Quad.square(center, noise_range + 4),
    (pixel, center) => {
      offset = pixel.position_2d() - center
      distance = offset.length()
      dashes = smoothstep(-0.2, 0.2, sin(offset.y.atan2(offset.x) * 60))
      lines = look.coverage(abs(distance - range) - 1)
        + look.coverage(abs(distance - noise_range) - 1) * dashes
      wash = look.coverage(distance - range) * 0.07 + look.coverage(distance - noise_range) * 0.06
      color.with_alpha(
        max(lines * 0.85, wash) * sight.clearness(mounds.items(), center, pixel.position_2d())
      )
    },
  )
}
