// The survey as it unfolds in time. Nothing here needs a GPU, so it outlasts the loss of one.
import random { Rng }
import shading { smoothstep }
import ../rules/land { Land, Spot, base }
import ../rules/ledger { Reading, Sky }
import ../rules/pace { Interval, tenths_of_a_second_per_slot, usual_interval }
import ../rules/plan { Sharing }
import ../rules/survey { Survey, is_put_back }
import ./beads { Beads }
import ./newcomers { Newcomers }
import ./places { point_of }
import ./weather { Weather }

pub const slot_seconds = F64(tenths_of_a_second_per_slot) / 10.0

// A call's rings have died away after this long.
pub const call_seconds = 3.2

// A sensor takes readings this many times as often while it's rained on.
const hurry_in_rain = 4.0

// A new world has already run for this long, so that there's something to see at once.
const head_start_seconds = 200

// The delay is an average over this long, up to the latest reading's arrival.
const delay_window_seconds = 60.0

// A reading that has reached the base by radio. Both of these are in seconds.
data Arrival { time: F64, delay: F64 }

// A turn that's being taken, or has just ended. It keeps its own places, since the land may change
// while its rings spread. `carried` is the number of readings that it sent.
pub data Call { from: Spot, to: Spot, slot: Size, slot_count: Size, carried: Size, began: F64 }

// `time` is in seconds, and so is `delay`, which is how long the latest readings took to reach the
// base by radio, on average.
pub type World {
  pub survey: Survey,
  pub weather: Weather,
  pub readonly time: F64 = 0.0,
  pub readonly delay: F64? = none,
  pub readonly calls: List<Call> = [],
  pub readonly beads: Beads = Beads(),
  arrivals: List<Arrival> = [],
  next_slot_time: F64 = 0.0,
  newcomers: Newcomers,
  rng: Rng,
}

pub fn World.new(
  land: Land,
  sharing: Sharing = :one_each,
  interval: Interval = usual_interval,
) -> World {
  claim result.survey.plan.land == land and result.survey.plan.sharing == sharing
  claim result.survey.plan.interval == interval and result.survey.ledger.by_hand == 0
  claim result.survey.removal is none

  weather = Weather(head_start_seconds + 12)
  var world = World {
    survey: Survey(land, sharing, interval),
    weather,
    newcomers: Newcomers.after(land),
    rng: random.new(1),
  }

  for _ in 0..head_start_seconds * 2 { world.run_survey(0.5) }

  // This is long enough for every bead to land.
  world.beads.follow(world.survey, 10)
  world
}

// Time changes neither the land, the plan nor what there is to put back. It loses no reading, and
// carries none by hand.
spec fn has_only_aged(before: Survey, after: Survey) -> Bool {
  identical(after.plan, before.plan)
    and after.ledger.follows(before.ledger)
    and after.ledger.by_hand == before.ledger.by_hand
    and after.removal == before.removal
}

pub fn World.step(edit self, seconds: F64) {
  claim has_only_aged(old @survey, @survey)

  @run_survey(seconds)
  @beads.follow(@survey, F32(seconds))
}

fn World.run_survey(edit self, seconds: F64) {
  claim has_only_aged(old @survey, @survey)

  @time += seconds
  @weather.step(F32(seconds), edit @rng)
  @take_readings(seconds)
  while @next_slot_time <= @time {
    @play_slot()
    @next_slot_time += slot_seconds
  }

  now = @time
  @calls.retain(call => now - call.began < call_seconds)
}

fn World.play_slot(edit self) {
  claim has_only_aged(old @survey, @survey)

  for turn in @survey.play_slot() {
    if turn.link.to == base { @note_delays(turn.readings) }
    stations = @survey.plan.land.stations
    @calls.push(Call {
      from: stations[turn.link.from],
      to: stations[turn.link.to],
      slot: @survey.round.played - 1,
      slot_count: @survey.plan.slots.size,
      carried: turn.readings.size,
      began: @next_slot_time,
    })
  }
}

fn World.note_delays(edit self, delivered: [Reading]) {
  if delivered.is_empty() { return }

  now = @next_slot_time
  @arrivals.retain(arrival => now - arrival.time < delay_window_seconds)
  for reading in delivered {
    @arrivals.push(Arrival {
      time: now,
      delay: F64(@survey.clock - reading.taken_at) * slot_seconds,
    })
  }

  @delay = @arrivals.sum(arrival => arrival.delay) / F64(@arrivals.size)
}

// A sensor that has just been planted takes its first reading at once.
fn World.take_readings(edit self, seconds: F64) {
  claim has_only_aged(old @survey, @survey)

  for sensor in 1..@survey.plan.land.stations.size {
    is_raining = @weather.is_raining_at(point_of(@survey.plan.land.stations[sensor]))
    (sky, hurry) = if is_raining { (Sky.rain, hurry_in_rain) } else { (Sky.fair, 1.0) }
    if @newcomers.has(sensor) or @rng.chance(seconds * hurry / F64(@survey.plan.interval)) {
      @survey.take_reading(sensor, sky)
    }
  }

  @newcomers = Newcomers.after(@survey.plan.land)
}

// The land that's put back is settled, so none of its sensors takes a first reading.
pub fn World.put_back(edit self) {
  claim if old @survey.removal is some(last) {
    is_put_back(last, old @survey, @survey) and @survey.removal is none
  } else {
    identical(self, old self)
  }

  claim @survey.plan.land.range == old @survey.plan.land.range
    and @survey.plan.interval == old @survey.plan.interval
    and @survey.plan.sharing == old @survey.plan.sharing

  if @survey.removal is none { return }
  @survey.put_back()
  @newcomers = Newcomers.after(@survey.plan.land)
}

// This is 1 while a call is being made, and falls to 0 as its slot ends.
pub fn World.loudness(self, call: Call) -> F32 {
  smoothstep(1, 0.75, F32((@time - call.began) / slot_seconds))
}

pub fn World.seconds_to_next_slot(self) -> F64 { @next_slot_time - @time }
