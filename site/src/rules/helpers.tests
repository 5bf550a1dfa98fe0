import random
import ./land { Hill, Land, Meters, Spot }

pub fn at(x: Meters, y: Meters) -> Spot { Spot { x, y } }

// The base and then some sensors in a row, each of which can reach only its neighbors.
pub fn chain(sensors: Size) -> Land {
  Land { stations: List.filled_by(sensors + 1, k => at(k * 100, 0)), range: 100 }
}

// The same row at the usual range, where each one's noise carries past its neighbors.
pub fn row(sensors: Size) -> Land { Land { ..chain(sensors), range: 170 } }

// Thirty sensors around the base, 140 meters from it.
pub fn ring() -> Land {
  sensors = List.filled_by(30, k => {
    angle = F64(k) * 0.20944
    at(
      (angle.cos() * 140.0).round().to_int_clamped(-140, 140),
      (angle.sin() * 140.0).round().to_int_clamped(-140, 140),
    )
  })

  Land { stations: [at(0, 0)] + sensors }
}

// Up to 40 stations among hills. Most are in reach of others, and some are cut off.
pub fn random_land(seed: u32) -> Land {
  var rng = random.new(seed)
  stations = List.filled_by(rng.between(1, 40), _ => random_spot(edit rng))
  hills = List.filled_by(rng.below(6), _ => Hill {
    center: random_spot(edit rng),
    radius: rng.between(20, 120),
  })

  Land { stations, hills, range: rng.between(100, 240) }
}

fn random_spot(edit rng: random.Rng) -> Spot { at(rng.between(-400, 400), rng.between(-300, 300)) }
