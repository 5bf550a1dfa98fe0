// Storms, which are what the survey is there to catch. They drift east, and rain themselves out.
import random { Rng }
import shading { Vec2, smoothstep, vec2 }

const wind: Vec2 = vec2(11, 2.5)
const storm_seconds: F32 = 60
const most_storms = 5

pub data Storm { center: Vec2, radius: F32, age: F32 }

// This rises quickly from 0 to 1 as a storm gathers, and falls slowly as it clears.
pub fn Storm.strength(self) -> F32 {
  smoothstep(0, 2.5, @age) * smoothstep(storm_seconds, storm_seconds - 12, @age)
}

// `calm` is how many seconds are left until a storm gathers by itself.
pub type Weather { pub readonly storms: List<Storm> = [], calm: F32 }

pub fn Weather.new(calm: F32) -> Weather { Weather { calm } }

// A storm that's called has a head start, so that it shows even while the world is paused. When the
// sky is full, the oldest one makes way.
pub fn Weather.brew(edit self, center: Vec2, radius: F32 = 220, age: F32 = 1) {
  if @storms.size >= most_storms { _ = @storms.remove(0) }
  @storms.push(Storm { center, radius, age })
}

pub fn Weather.step(edit self, seconds: F32, edit rng: Rng) {
  for edit storm in @storms {
    storm.center += wind * seconds
    storm.age += seconds
  }

  @storms.retain(storm => storm.age < storm_seconds)
  @calm -= seconds
  if @calm <= 0 {
    center = vec2(F32(rng.between(-600, 0)), F32(rng.between(-330, 200)))
    @brew(center, radius: F32(rng.between(190, 270)), age: 0)
    @calm = F32(rng.between(110, 190))
  }
}

pub fn Weather.is_raining_at(self, point: Vec2) -> Bool {
  @storms.any(storm => (point - storm.center).length() < storm.radius * storm.strength())
}
