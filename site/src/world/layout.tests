import shading { vec2 }
import ../rules/helpers { random_land }
import ./hand { Tool }
import ./helpers as hands { stroke }

test "after any strokes, a layout comes back with the same tree and the same slots" (
  seed: u32,
  strokes: List<(Tool, i8, i8, i8, i8)>,
  sharing: Sharing,
  interval: Interval,
  origin: Origin,
) {
  var left = World(random_land(seed))
  for (tool, a, b, c, d) in strokes {
    path = [vec2(F32(a), F32(b)) * 4, vec2(F32(c), F32(d)) * 14]
    stroke(edit left.survey, tool, path, frames: 1, frame: 0.5)
  }

  left.survey.share_turns(sharing)
  left.survey.set_interval(interval)
  found = json.decode<Layout>(json.encode(Layout.of_world(left, origin)))
  opened = found.new_world()
  expect opened.survey.plan == left.survey.plan
  expect opened.survey.plan.interval == interval and found.origin == origin
  expect opened.survey.ledger.by_hand == 0
}

test "a new survey's head start goes at the kept interval" {
  layout = Layout { ..Layout.of_scene(:spiral, 1, false, :one_each), interval: 40 }

  // That's 50 sensors for 200 seconds.
  expect 200 < layout.new_world().survey.ledger.taken < 300
}

const station = `{"x":-1500,"y":1500}`
const hill = `{"center":{"x":7,"y":8},"radius":160}`

// This is written out, since browsers hold texts like it. It's at the limit of everything.
fn largest() -> Text {
  (stations, hills) = (List.filled(161, station).join(","), List.filled(60, hill).join(","))
  `{"land":{"stations":[STATIONS],"hills":[HILLS],"range":320},"sharing":"by_load","interval":40,`
      .replace("STATIONS", stations)
      .replace("HILLS", hills)
    + `"origin":{"scene":"empty","seed":1,"is_upright":false,"is_touched":true}}`
}

expect json.encode(json.decode<Layout>(largest())) == largest()

test "each sharing is read by the name that it's kept under" {
  (name, sharing) = each(
    ("one_each", Sharing.one_each),
    ("by_load", Sharing.by_load),
    ("as_needed", Sharing.as_needed),
  )
  expect json.decode<Layout>(largest().replace("by_load", name)).sharing == sharing
}

test "a layout that's past any limit isn't read" {
  (within, past) = each(
    (`"stations":[`, `"stations":[{"x":0,"y":0},`),
    (`"stations":[`, `"stations":[],"others":[`),
    (`"hills":[`, `"hills":[{"center":{"x":0,"y":0},"radius":50},`),
    (`"x":-1500`, `"x":-1501`),
    (`"y":8`, `"y":1501`),
    (`"radius":160`, `"radius":161`),
    (`"radius":160`, `"radius":19`),
    (`"range":320`, `"range":321`),
    (`"range":320`, `"range":99`),
    (`"interval":40`, `"interval":41`),
    (`"interval":40`, `"interval":2`),
    (`"by_load"`, `"by_lot"`),
  )
  expect json.try_decode<Layout>(largest().replace(within, past)) is none
}
