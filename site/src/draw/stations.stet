// The sensors' masts, and the base's barn and tower. Each is drawn standing on its spot, in
// coordinates that start at its foot, with y running down.
import gpu
import graphics { RenderPass }
import shading {
  Quad, Rgb, Rgba, Vec2, abs, black, exp, fract, sin, smoothstep, srgb, step, transparent, vec2,
}
import ../rules/land { Station, base }
import ../world/places { mast_height, point_of, tower_height }
import ../world/world { World }
import ./colors { slot_color }
import ./look { Look }
import ./shapes { paint, to_box, to_line }

const enamel: Rgb = srgb(0xf4efe2)
const iron: Rgb = srgb(0x1c2422)
const solar_cell: Rgb = srgb(0x2f5fae)
const canvas_orange: Rgb = srgb(0xff9a4a)
const barn_red: Rgb = srgb(0xc23b2a)
const tin: Rgb = srgb(0xaab6bd)
const lantern: Rgb = srgb(0xffc45e)
const warning: Rgb = srgb(0xff3a24)

const tower_top: Vec2 = vec2(0, -tower_height)

// `glow` is how brightly its lamp shines, where 1 is a radio that's speaking.
pub data Mast { foot: Vec2, lamp: Rgb, glow: F32, is_base: Bool }

// They're sorted so that nearer ones cover those behind.
pub fn masts(world: World) -> List<Mast> {
  stations = world.survey.plan.land.stations
  List.filled_by(stations.size, station => mast_of(world, station)).sorted_by(mast => mast.foot.y)
}

// A lamp shines in its slot's color when its sensor speaks. One with no slot blinks red.
fn mast_of(world: World, station: Station) -> Mast {
  plan = world.survey.plan
  spot = plan.land.stations[station]
  blink = step(0.5, fract(F32(world.time) * 0.8))
  mast = Mast {
    foot: point_of(spot),
    lamp: warning * (0.15 + blink),
    glow: blink * 0.6,
    is_base: station == base,
  }

  slot = plan.slots_of(station).first() else return mast

  if world.calls.last_where(call => call.from == spot and world.loudness(call) > 0) is some(call) {
    return Mast {
      ..mast,
      lamp: slot_color(call.slot, call.slot_count),
      glow: 0.1 + world.loudness(call),
    }
  }

  Mast { ..mast, lamp: slot_color(slot, plan.slots.size), glow: 0.1 }
}

pub fn draw(edit pass: RenderPass, look: Look, all: List<Mast>) {
  pass.draw_quads(
    gpu.Buffer.of(all),
    :premultiplied,
    mast => if mast.is_base {
      Quad.square(mast.foot - vec2(0, 36), 76)
    } else {
      Quad.square(mast.foot - vec2(0, 16), 38)
    },
    (pixel, mast) => {
      point = pixel.position_2d() - mast.foot
      if mast.is_base { mast.base_at(point, look) } else { mast.sensor_at(point, look) }
    },
  )
}

// After dark, each lamp throws a pool of light on the grass, and so does the barn's door.
pub fn draw_lamplight(edit pass: RenderPass, look: Look, all: List<Mast>) {
  pass.draw_quads(
    gpu.Buffer.of(all),
    :add,
    mast => Quad.square(mast.foot, if mast.is_base { 150 } else { 70 }),
    (pixel, mast) => {
      pool = smoothstep(0.5, 0, (pixel.uv - 0.5).length()).powi(3)
      color = if mast.is_base { lantern * 0.3 } else { mast.lamp * (0.04 + mast.glow * 0.2) }
      color.with_alpha(pool * look.light.night)
    },
  )
}

fn Mast.sensor_at(self, point: Vec2, look: Look) -> Rgba {
  top = vec2(0, -mast_height)
  mirrored = vec2(abs(point.x), point.y)
  frame =
    min(to_line(point, vec2(0, 0), top), to_line(mirrored, vec2(0, -19), vec2(5.5, 1.5))) - 0.75
  panel = to_box(point + vec2(point.y * 0.35, 0), vec2(-2.6, -7.5), vec2(5.6, 3))
  body = min(frame, panel)

  // A windsock streams to the east, and narrows as it goes.
  flutter = sin(look.time * 7 + @foot.x - point.x * 0.5) * point.x * 0.1 - point.x * 0.15
  sock = to_box(point + vec2(0, flutter), vec2(6, -21.5), vec2(5.5, 2.1 - point.x * 0.11))

  var color = shadow(point, look, 20, 1.6)
  paint(edit color, iron, look.coverage(body - 1) * 0.75)
  paint(edit color, look.lit(canvas_orange), look.coverage(sock))
  paint(edit color, look.lit(enamel), look.coverage(body))
  paint(edit color, look.lit(solar_cell), look.coverage(panel + 0.8))
  @add_lamp(edit color, (point - top).length(), look)
  color
}

fn Mast.base_at(self, point: Vec2, look: Look) -> Rgba {
  mirrored = vec2(abs(point.x), point.y)
  half_width = (point.y - tower_top.y) * 0.15
  braces = max(
    abs(mirrored.x - abs(fract(point.y / 11) * 2 - 1) * half_width) - 0.7,
    to_box(point, vec2(0, -44), vec2(9, 26)),
  )
  tower = min(to_line(mirrored, tower_top, vec2(9, -14)) - 1, braces)

  // The roof is a gambrel, which is steep at the sides and shallow on top.
  above_roof = max(mirrored.x * 0.45 - point.y - 25, mirrored.x * 0.85 - point.y * 0.5 - 22)
  barn = max(above_roof, to_box(point, vec2(0, -8), vec2(21, 20)))
  door = to_box(point, vec2(0, 4), vec2(6.5, 8))
  loft = (point - vec2(0, -13)).length() - 3.2
  boards = 0.85 + 0.15 * sin(point.x * 1.7)

  var color = shadow(point - vec2(0, 5), look, 22, 13)
  paint(edit color, iron, look.coverage(min(tower, barn) - 1.2) * 0.8)
  paint(edit color, look.lit(tin), look.coverage(tower))
  paint(edit color, look.lit(barn_red) * boards, look.coverage(barn))
  paint(
    edit color,
    look.lit(enamel),
    look.coverage(min(max(barn, -above_roof - 2.6), min(door, loft))),
  )
  paint(edit color, lantern, look.coverage(min(door, loft) + 1.2))
  @add_lamp(edit color, (point - tower_top).length(), look)
  color
}

fn shadow(point: Vec2, look: Look, length: F32, radius: F32) -> Rgba {
  distance = to_line(point, Vec2.zero(), look.light.toward_sun * -length)
  black.with_alpha(smoothstep(radius + 3, radius - 1.5, distance) * 0.4)
}

// The halo is light that's added to what's behind it, so it has no alpha.
fn Mast.add_lamp(self, edit color: Rgba, distance: F32, look: Look) {
  paint(edit color, iron, look.coverage(distance - 4.6) * 0.7)
  paint(edit color, @lamp * (1 + @glow * 2), look.coverage(distance - 3.6))
  color += (@lamp * (@glow * exp(distance * -0.14) * smoothstep(24, 10, distance) * 2)).with_alpha(
    0
  )
}
