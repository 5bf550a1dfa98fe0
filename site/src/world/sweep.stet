// One click or drag of Remove. It takes the one thing that it's pressed on, and then whatever else
// of that kind it passes over.
import shading { Vec2 }
import ../rules/land { Hill, Land, Station, base }
import ../rules/survey { Survey }
import ./leg { Leg, Part, whole }
import ./places { point_of }
import ./targets { hill_at, mast_middle, station_at }

type Kind = sensors | hills

// `click` is where it was pressed, until it has left that place. All that it takes is put back
// together, so it has to know whether it `has_taken` anything yet.
pub type Sweep { kind: Kind, click: Vec2?, pub readonly has_taken: Bool = false }

// A click may slip this many meters and take nothing more. Otherwise its least slip would take each
// sensor within reach, or each hill under the one that it leveled.
fn click_slack(reach: F32) -> F32 { reach / 2 }

// A press on bare grass or on the barn takes nothing, and goes on to sweep up sensors.
pub fn Sweep.start(edit survey: Survey, point: Vec2, reach: F32) -> Sweep {
  station = station_at(survey.plan.land, point, reach)
  var sweep = Sweep { kind: :sensors, click: point }
  if station is some(sensor) {
    sweep.take_sensor(edit survey, sensor)
  } else if hill_at(survey.plan.land, point) is some(hill) {
    var others = survey.plan.land.hills
    _ = others.remove(hill)
    sweep.kind = :hills
    sweep.take_hills(edit survey, others)
  }

  sweep
}

// Either nothing has changed, or there's less on the land, and Put back would bring back all that
// this sweep has taken.
spec fn has_only_taken(before: Survey, after: Survey, had_taken: Bool, has_taken: Bool) -> Bool {
  (was, now) = (before.plan.land, after.plan.land)
  if now.stations.size + now.hills.size >= was.stations.size + was.hills.size {
    now == was and after.removal == before.removal and has_taken == had_taken
  } else if had_taken and before.removal is some(earlier) {
    has_taken and after.removal?.land == earlier.land
  } else {
    has_taken and after.removal?.land == was
  }
}

pub fn Sweep.go_along(edit self, edit survey: Survey, leg: Leg, reach: F32) {
  claim has_only_taken(old survey, survey, old @has_taken, @has_taken)

  part = @part_past_click(leg, click_slack(reach)) else return
  @click = none
  match @kind {
    :hills =>
      @take_hills(edit survey, survey.plan.land.hills.filter(it => not is_crossed(it, leg, part)))
    :sensors => {
      while first_met(survey.plan.land, leg, part, reach) is some(sensor) {
        invariant has_only_taken(old survey, survey, old @has_taken, @has_taken)

        @take_sensor(edit survey, sensor)
      }
    }
  }
}

// The part of a leg that sweeps. There's none if the press is still only a click at its end.
fn Sweep.part_past_click(self, leg: Leg, slack: F32) -> Part? {
  click = @click else return whole
  if (leg.to - click).length() <= slack { return none }
  if leg.part_within(click, slack) is some(slip) {
    Part { ..whole, start: slip.end }
  } else {
    whole
  }
}

fn is_crossed(hill: Hill, leg: Leg, part: Part) -> Bool {
  leg.part_within(point_of(hill.center), F32(hill.radius))?.overlap(part) is not none
}

// Sensors go in the order that they're met, since that decides which of the others are renumbered.
// Wherever the base is nearer than a sensor, it's the base that's pointed at.
fn first_met(land: Land, leg: Leg, part: Part, reach: F32) -> Station? {
  masts = land.stations.map(mast_middle)
  meetings = masts.map(mast => {
    in_reach = try leg.part_within(mast, reach)
    in_front = try leg.part_nearer(mast, masts[base])
    in_reach.overlap(in_front)?.overlap(part)?.start
  })

  meetings.find(try meetings.filter_map(it => it).min())
}

fn Sweep.take_sensor(edit self, edit survey: Survey, station: Station) {
  if station != base {
    survey.remove_sensor(station, joins_last: @has_taken)
    @has_taken = true
  }
}

// Takes every hill but those that are `staying`.
fn Sweep.take_hills(edit self, edit survey: Survey, take staying: List<Hill>) {
  if staying.size < survey.plan.land.hills.size {
    survey.remove_hills(staying, joins_last: @has_taken)
    @has_taken = true
  }
}
