// What the person does to the land: the tool that they hold, and what a press or a drag does with
// it.
import shading { Vec2 }
import ../rules/land { Hill, Land, Spot, Station, base, least_radius, most_radius }
import ../rules/survey { Survey }
import ./leg { Leg }
import ./places { point_of, spot_near }
import ./sweep { Sweep }
import ./targets { hill_at, station_at }

// The whole plan is made again on each frame of a drag, and these keep that quick.
pub const most_sensors = 160
pub const most_hills = 60

// Scattering leaves this many meters between stations. A single press can put them closer.
const scatter_gap = 85
const least_gap = 20

const new_hill_radius = 50
const hill_growth_per_second: F32 = 60

pub type Tool = move | sensors | base | hills | storm | remove

// What a press has taken hold of. An `offset` goes from the pointer to the thing that it's moving.
type Grip =
  | station(station: Station, offset: Vec2)
  | hill(hill: Size, offset: Vec2)
  | scattering
  | raising(hill: Size, radius: F32)
  | removing(Sweep)

// `is_tapping` is true from a press of Move until `end_tap` is called.
pub type Hand { pub tool: Tool = :move, pub readonly is_tapping: Bool = false, grip: Grip? = none }

pub fn Hand.new() -> Hand { Hand {} }

pub fn Hand.is_busy(self) -> Bool { @grip is not none }

pub fn Hand.held_station(self) -> Station? {
  if @grip is some(:station(station, _)) { station } else { none }
}

// ## What every tool keeps to

// A tool leaves the settings and the time alone, loses no reading, adds none to Delivered, and
// keeps to the limits. Those are README.md's, and are written out so that a slip in the constants
// is caught.
spec fn is_fair_work(before: Survey, after: Survey) -> Bool {
  after.plan.sharing == before.plan.sharing
    and after.plan.interval == before.plan.interval
    and after.plan.land.range == before.plan.land.range
    and after.clock == before.clock
    and after.round.number == before.round.number
    and after.ledger.taken == before.ledger.taken
    and after.missed == before.missed
    and after.ledger.delivered == before.ledger.delivered
    and after.ledger.follows(before.ledger)
    and after.plan.land.stations.size <= max(1 + 160, before.plan.land.stations.size)
    and after.plan.land.hills.size <= max(60, before.plan.land.hills.size)
}

// How many sensors and hills have been taken away.
spec fn count_lost(before: Land, after: Land) -> Int {
  max(before.stations.size - after.stations.size, 0) + max(before.hills.size - after.hills.size, 0)
}

spec fn Hand.is_removing(self) -> Bool { @grip is some(:removing(_)) }

spec fn Hand.has_taken(self) -> Bool { @grip is some(:removing(sweep)) and sweep.has_taken }

// If Remove has changed the land, that's what there is to put back, along with whatever the same
// stroke took before. Any other change leaves nothing to put back.
spec fn tracks_removal(before: Survey, after: Survey, is_removing: Bool, had_taken: Bool) -> Bool {
  if after.plan.land == before.plan.land {
    after.removal == before.removal
  } else if not is_removing {
    after.removal is none
  } else if had_taken and before.removal is some(earlier) {
    after.removal?.land == earlier.land
  } else {
    after.removal?.land == before.plan.land
  }
}

// ## A stroke, from its press to its release

pub fn Hand.press(edit self, edit survey: Survey, point: Vec2, reach: F32) {
  claim is_fair_work(old survey, survey)

  // A tap of Move changes nothing at all, here or however long it's held.
  claim @is_tapping == (old @tool == :move)
  claim if @is_tapping { identical(survey, old survey) }

  // Only Remove takes anything away, and its press takes one thing at most.
  claim count_lost(old survey.plan.land, survey.plan.land) <= Int(old @tool == :remove)
  claim if @is_removing() { old @tool == :remove }
  claim tracks_removal(old survey, survey, old @tool == :remove, false)
  claim @has_taken() == (old @tool == :remove and survey.plan.land != old survey.plan.land)

  @is_tapping = @tool == :move
  @grip = match @tool {
    :move => grab(survey.plan.land, point, reach)
    :sensors => {
      add_sensor(edit survey, point, least_gap)
      :scattering
    }
    :base => :station(base, Vec2.zero())
    :hills => start_hill(edit survey, spot_near(point))
    :storm => none  // A storm isn't part of the land, so there's nothing to hold.
    :remove => :removing(Sweep.start(edit survey, point, reach))
  }

  @follow(edit survey, point, 0)
}

// Call this once a press has gone further than a slip. From then on, Move drags what it holds.
pub fn Hand.end_tap(edit self) {
  claim identical(self, Hand { ..old self, is_tapping: false })

  @is_tapping = false
}

// Call this for each move of a press. Remove works here, and not on each frame, so that what it
// takes depends on its path and not on its speed.
pub fn Hand.sweep(edit self, edit survey: Survey, leg: Leg, reach: F32) {
  claim is_fair_work(old survey, survey)
  claim (old self).is_removing() or identical(survey, old survey)
  claim tracks_removal(old survey, survey, true, (old self).has_taken())
  claim @is_removing() == (old self).is_removing() and @is_tapping == old @is_tapping
  claim @has_taken() == ((old self).has_taken() or survey.plan.land != old survey.plan.land)

  if edit @grip is some(:removing(sweep)) { sweep.go_along(edit survey, leg, reach) }
}

// Call this on each frame of a press, whether or not the pointer has moved. The other tools work
// here: what's held is dragged to the point, a hill grows, and sensors are scattered.
pub fn Hand.follow(edit self, edit survey: Survey, point: Vec2, seconds: F32) {
  claim is_fair_work(old survey, survey)
  claim if old @is_tapping or (old self).is_removing() {
    identical(self, old self) and identical(survey, old survey)
  }

  claim count_lost(old survey.plan.land, survey.plan.land) == 0
  claim tracks_removal(old survey, survey, false, false)
  claim @is_removing() == (old self).is_removing() and @has_taken() == (old self).has_taken()

  if @is_tapping { return }
  var land = survey.plan.land
  match @grip else return {
    :station(station, offset) => land.stations[station] = spot_near(point + offset)
    :hill(hill, offset) => land.hills[hill].center = spot_near(point + offset)
    :raising(hill, radius) =>
      @grip = raise(edit land.hills, hill, radius + seconds * hill_growth_per_second, point)
    :scattering => return add_sensor(edit survey, point, scatter_gap)
    :removing(_) => return
  }

  if land != survey.plan.land { survey.rearrange(land) }
}

pub fn Hand.release(edit self) { (@grip, @is_tapping) = (none, false) }

// ## Move, Sensors and Hills

fn grab(land: Land, point: Vec2, reach: F32) -> Grip? {
  if station_at(land, point, reach) is some(at) {
    return :station(at, point_of(land.stations[at]) - point)
  }

  hill_at(land, point).map(at => Grip.hill(at, point_of(land.hills[at].center) - point))
}

fn add_sensor(edit survey: Survey, point: Vec2, gap: Int) {
  (spot, stations) = (spot_near(point), survey.plan.land.stations)
  if stations.size <= most_sensors
      and stations.all(other => other.distance_squared(spot) >= gap * gap) {
    survey.add_sensor(spot)
  }
}

// A press on a hill raises that one further.
fn start_hill(edit survey: Survey, spot: Spot) -> Grip? {
  var land = survey.plan.land
  if hill_at(land, point_of(spot)) is some(hill) {
    return :raising(hill, F32(land.hills[hill].radius))
  }

  if land.hills.size >= most_hills { return none }

  land.hills.push(Hill { center: spot, radius: new_hill_radius })
  survey.rearrange(land)
  :raising(survey.plan.land.hills.size - 1, new_hill_radius)
}

// Grows a hill. If the pointer has left it, a ridge of new ones follows, with no gaps between them.
fn raise(edit hills: List<Hill>, hill: Size, radius: F32, point: Vec2) -> Grip {
  hills[hill].radius = radius.to_int_clamped(least_radius, most_radius)
  var last = hill
  while hills.size < most_hills {
    center = point_of(hills[last].center)
    (ahead, stride) = (point_of(spot_near(point)) - center, F32(hills[last].radius) + 12)
    if ahead.length() < stride { break }
    hills.push(Hill {
      center: spot_near(center + ahead.normalize_or_zero() * stride),
      radius: new_hill_radius,
    })

    last = hills.size - 1
  }

  :raising(last, if last == hill { radius } else { new_hill_radius })
}
