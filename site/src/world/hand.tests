import shading { vec2 }
import ../rules/helpers { at, chain, random_land }
import ./helpers as hands { glide, stroke, usual_reach }

test "a sensor that's dragged out of range is cut off" {
  var survey = Survey(chain(2), :one_each)
  stroke(edit survey, :move, [vec2(205, -10), vec2(305, 40)])
  expect survey.plan.land.stations[2] == at(300, 50) and survey.plan.tree.hops == [0, 1, none]
}

test "the base goes where it's put, and the tree turns around" {
  var survey = Survey(chain(2), :one_each)
  stroke(edit survey, :base, [vec2(300, 0)])
  expect survey.plan.tree.relays == [none, 2, 0]
}

test "a drag scatters sensors with room between them" {
  var survey = Survey(chain(0), :one_each)
  stroke(edit survey, :sensors, [vec2(30, 0), vec2(330, 0)])
  expect survey.plan.land.stations.map(spot => spot.x) == [0, 30, 120, 210, 300]
}

test "a hill grows while it's pressed, and can be moved and removed" {
  var survey = Survey(chain(0), :one_each)
  stroke(edit survey, :hills, [vec2(300, 0), vec2(300, 0)])
  expect survey.plan.land.hills == [Hill { center: at(300, 0), radius: 110 }]
  stroke(edit survey, :move, [vec2(350, 0), vec2(350, 200)])
  stroke(edit survey, :hills, [vec2(300, 200), vec2(300, 200)], frames: 30)
  expect survey.plan.land.hills == [Hill { center: at(300, 200), radius: 160 }]
  stroke(edit survey, :remove, [vec2(400, 200)])
  expect survey.plan.land.hills.is_empty()
}

test "however quickly a ridge is drawn, no signal slips through it" (y: i8) {
  var survey = Survey(Land { stations: [at(-80, y), at(80, y)] }, :one_each)
  stroke(edit survey, :hills, [vec2(0, -300), vec2(0, 300)], frames: 2)
  expect survey.plan.tree.hops == [0, none]
}

test "sweeping removes the sensors, and leaves the base and the hills" {
  var survey =
    Survey(Land { ..chain(3), hills: [Hill { center: at(150, 0), radius: 30 }] }, :one_each)
  stroke(edit survey, :remove, [vec2(300, 0), vec2(0, 0)], frames: 30)
  expect survey.plan.land.stations == [at(0, 0)] and survey.plan.land.hills.size == 1
}

test "sweeping from a hill levels a whole ridge, and leaves the sensors" {
  var survey = Survey(chain(3), :one_each)
  stroke(edit survey, :hills, [vec2(200, -300), vec2(200, 300)])
  expect survey.plan.land.hills.size > 5
  stroke(edit survey, :remove, [vec2(200, -300), vec2(200, 300)], frames: 30)
  expect survey.plan.land == chain(3)
}

// A click lasts a few frames, and the pointer slips a little before it's let go.
fn click(edit survey: Survey, tool: Tool, point: Vec2) {
  stroke(edit survey, tool, [point, point + vec2(3, -2)], frames: 3)
}

test "a click removes the sensor that's pointed at, and not its close neighbors" {
  var survey = Survey(Land { stations: [0, 200, 224, 176].map(x => at(x, 0)) }, :one_each)
  click(edit survey, :remove, vec2(200, -14))
  expect survey.plan.land.stations.map(spot => spot.x).sorted() == [0, 176, 224]
}

test "a click where two hills overlap levels just the one on top" {
  hills = [0, 62].map(y => Hill { center: at(300, y), radius: 50 })
  var survey = Survey(Land { ..chain(0), hills }, :one_each)
  click(edit survey, :remove, vec2(300, 31))
  expect survey.plan.land.hills == [hills[0]]
}

test "however crowded the land is, a click with any tool adds or removes one thing at most" (
  seed: u32,
  tool: Tool,
) {
  land = random_land(seed)
  for spot in land.stations + land.hills.map(hill => hill.center) {
    var survey = Survey(land, :one_each)
    click(edit survey, tool, point_of(spot))
    after = survey.plan.land
    expect (after.stations.size - land.stations.size).abs()
        + (after.hills.size - land.hills.size).abs()
      <= 1
  }
}

test "a click far beyond the prairie's edge doesn't level a hill that stands on the edge" {
  var survey =
    Survey(Land { ..chain(0), hills: [Hill { center: at(1480, 0), radius: 50 }] }, :one_each)
  click(edit survey, :remove, vec2(2400, 0))
  expect survey.plan.land.hills.size == 1
  click(edit survey, :remove, vec2(1520, 0))
  expect survey.plan.land.hills.is_empty()
}

// The land fills the prairie, and the stroke may be well outside it.
test "Move and Remove leave alone whatever the pointer hasn't been near" (a: i8, b: i8) {
  lines = [-1500, -750, 0, 750, 1500]
  spots = lines.flat_map(x => lines.map(y => at(x, y)))
  hills = spots.map(center => Hill { center, radius: 160 })
  var survey = Survey(Land { stations: spots, hills }, :one_each)
  start = vec2(F32(a), F32(b)) * 20
  stroke(edit survey, each(Tool.move, Tool.remove), [start, start + vec2(20, 0)], frames: 2)
  for hill in hills.filter(it => (point_of(it.center) - start).length() > 180) {
    expect survey.plan.land.hills.has(hill) and survey.plan.land.stations.has(hill.center)
  }
}

test "sensors and hills run out" {
  var survey = Survey(chain(0), :one_each)
  for k in 0..170 {
    stroke(edit survey, :sensors, [vec2(F32(k % 17) * 80, F32(k / 17) * 80 + 80)])
  }

  for k in 0..3 {
    stroke(edit survey, :hills, [vec2(-1400, F32(k) * -300), vec2(1400, F32(k) * -300)])
  }

  expect survey.plan.land.stations.size == 161 and survey.plan.land.hills.size == 60
}

test "any strokes, even off the prairie, keep every reading" (
  strokes: List<(Tool, i8, i8, i8, i8)>,
) {
  var survey = Survey(chain(5), :by_load)
  for sensor in 1..=5 { survey.take_reading(sensor, :fair) }
  for (tool, a, b, c, d) in strokes {
    stroke(edit survey, tool, [vec2(F32(a), F32(b)) * 14, vec2(F32(c), F32(d)) * 14], frames: 3)
  }

  expect survey.ledger.piles.sum(pile => pile.size) + survey.ledger.by_hand == 5
  expect survey.ledger.delivered == 0
}

test "a drag of Remove is put back whole, even one that begins on bare grass" {
  var survey = Survey(chain(6), :one_each)
  stroke(edit survey, :remove, [vec2(600, -14)])
  stroke(edit survey, :remove, [vec2(each(50, 100), -14), vec2(400, -14)], frames: 30)
  expect survey.plan.land.stations == [at(0, 0), at(500, 0)]
  for _ in 0..2 {
    survey.put_back()
    expect survey.plan.land == chain(5)
  }
}

test "a click that changes nothing leaves what there is to put back" {
  ground = Land { ..chain(3), hills: [Hill { center: at(0, 400), radius: 160 }] }
  var survey = Survey(ground, :one_each)
  stroke(edit survey, :remove, [vec2(300, -14)])
  for (tool, x, y) in [
    (Tool.move, 100, 0),
    (Tool.move, 0, 400),
    (Tool.sensors, 100, 0),
    (Tool.base, 0, 0),
    (Tool.hills, 0, 400),
    (Tool.storm, 100, 0),
    (Tool.remove, 0, 0),
    (Tool.remove, 0, -400),
  ] {
    stroke(edit survey, tool, [vec2(F32(x), F32(y)), vec2(F32(x), F32(y))])
  }

  survey.put_back()
  expect survey.plan.land == ground
}

// A stroke goes between two of the things on the land, so that most strokes meet some.
type Act = stroke(Tool, u8, u8) | sweep(u8, u8) | put_back

// The model is just a copy of the land, from before the stroke.
test "after any strokes, put back gives the land from before the last, if that was a removal" (
  seed: u32,
  acts: List<Act>,
) {
  set_time_limit(2m)
  var survey = Survey(random_land(seed), :one_each), hand = Hand(), earlier: Land? = none
  for act in acts {
    before = copy survey.plan.land
    (tool, from, to) = match act {
      :stroke(tool, from, to) => (tool, from, to)
      :sweep(from, to) => (Tool.remove, from, to)
      :put_back => {
        survey.put_back()
        expect survey.plan.land == (earlier.take() else before) and survey.removal is none
        continue
      }
    }

    places = (before.stations + before.hills.map(hill => hill.center)).map(point_of)
    (start, end) = (places[Int(from) % places.size], places[Int(to) % places.size])
    hand.tool = tool
    for k in 0..=4 {
      point = start.mix(end, F32(k) / 4)
      if k == 0 {
        hand.press(edit survey, point, usual_reach)
      } else {
        glide(edit hand, edit survey, Leg { from: start.mix(end, F32(k - 1) / 4), to: point })
      }

      if survey.plan.land != before {
        earlier = if tool == :remove { before } else { none }
      }
    }

    hand.release()
    expect survey.removal?.land == earlier
  }
}

test "one drag can take every sensor or every hill of the largest land, and all come back" {
  set_time_limit(2m)
  stations = List.filled_by(161, k => at(k % 13 * 100, k / 13 * 100))
  hills = List.filled_by(60, k => Hill { center: at(k % 6 * -200 - 200, k / 6 * 100), radius: 50 })
  ground = Land { stations, hills, range: 320 }
  var survey = Survey(ground, :as_needed, 3)
  plan = copy survey.plan
  for (places, left) in [(copy stations, (1, 60)), (hills.map(hill => hill.center), (161, 0))] {
    stroke(edit survey, :remove, places.map(point_of), frames: 1)
    expect (survey.plan.land.stations.size, survey.plan.land.hills.size) == left
    survey.put_back()
    expect survey.plan == plan
  }
}
