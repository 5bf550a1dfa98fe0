// The survey as it unfolds in time. Nothing here needs a GPU, so it outlasts the loss of one.
import random { Rng }
import ../rules/land { Land }
import ../rules/plan { Sharing }
import ../rules/survey { Survey }

pub const slot_seconds = 0.7

// A new world has already run for this long, so that there's something to see at once.
const head_start_seconds = 150

// `time` is in seconds, and `pace` is how many readings a sensor takes in a minute.
pub type World {
  pub survey: Survey,
  pub pace: Int = 3,
  pub readonly time: F64 = 0.0,
  next_slot_time: F64 = 0.0,
  rng: Rng,
}

pub fn World.new(land: Land, sharing: Sharing = :one_each) -> World {
  var world = World { survey: Survey(land, sharing), rng: random.new(1) }
  for _ in 0..head_start_seconds * 2 { world.step(0.5) }
  world
}

pub fn World.step(edit self, seconds: F64) {
  @time += seconds
  @take_readings(seconds)
  while @next_slot_time <= @time {
    _ = @survey.play_slot()
    @next_slot_time += slot_seconds
  }
}

fn World.take_readings(edit self, seconds: F64) {
  for sensor in 1..@survey.plan.land.stations.size {
    if @rng.chance(F64(@pace) * seconds / 60.0) { @survey.take_reading(sensor, :fair) }
  }
}
