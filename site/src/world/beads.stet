// A bead for each reading. Beads only follow the ledger: whenever a reading turns up in another
// pile, or is delivered, its bead flies there.
import shading { Vec2, direction, mix, saturate, smoothstep, vec2 }
import ../rules/land { Station, base }
import ../rules/ledger { Reading, Sky }
import ../rules/survey { Survey }
import ./places { mast_height, point_of }

const flight_seconds: F32 = 0.6

// Each bead of a batch sets off this much of a flight after the one before.
const stagger: F32 = 0.055

// Seeds that are this angle apart pack evenly, as they do in a sunflower.
const golden_angle: F32 = 2.39996

// A bead keeps its `angle` in a pile, and moves inward as its `rank` in the queue falls. `progress`
// is how far it has flown from `start`, and is below 0 while it waits to set off. `foot` is
// where its holder stands.
pub data Bead {
  sky: Sky,
  holder: Station,
  foot: Vec2,
  angle: F32,
  rank: F32,
  start: Vec2,
  progress: F32,
  position: Vec2,
}

// `held` is by serial number. `homing` are those of delivered readings, on their way to the barn.
pub type Beads { held: Map<Int, Bead> = Map(), homing: List<Bead> = [] }

pub fn Beads.new() -> Beads { Beads {} }

pub fn Beads.all(self) -> List<Bead> { @held.values() + @homing }

pub fn Beads.follow(edit self, survey: Survey, seconds: F32) {
  stations = survey.plan.land.stations
  var held = Map<Int, Bead>()
  for station, pile in survey.ledger.piles {
    for rank, bead in @seat(pile, station, point_of(stations[station]), seconds) {
      held[pile[rank].serial] = bead
    }
  }

  delivered = @held.keys().filter(serial => not held.has(serial)).sorted()
  for k, serial in delivered {
    bead = @held.get(serial) else panic("it's one of the keys")
    @homing.push(bead.sent_to(base, F32(k) * min(stagger, 2 / F32(delivered.size))))
  }

  @held = held
  for edit bead in @homing { bead.fly(point_of(stations[base]) + vec2(0, 4), seconds) }
  @homing.retain(bead => bead.progress < 1)
}

// The beads of one pile, in its order, after they've moved for this long.
fn Beads.seat(self, pile: [Reading], station: Station, foot: Vec2, seconds: F32) -> List<Bead> {
  var beads = List<Bead>(), delay: F32 = 0
  for rank, reading in pile {
    var bead = @held.get(reading.serial) else Bead.fresh(reading.sky, foot)

    // It's the same pile if its sensor has only been moved, or only been given another's number.
    if bead.holder != station and bead.foot != foot {
      angle = (beads.last()?.angle else F32(station)) + golden_angle
      bead = Bead { ..bead.sent_to(station, delay), angle, rank: F32(rank) }
      delay = min(delay + stagger, 1)
    }

    (bead.holder, bead.foot) = (station, foot)
    bead.rank = mix(bead.rank, F32(rank), saturate(seconds * 4))
    bead.fly(foot + direction(bead.angle) * vec2(5.1, 4.4) * (bead.rank + 4).sqrt(), seconds)
    beads.push(bead)
  }

  beads
}

// A new reading drops from the top of its mast. No pile is the base's, so it counts as an arrival.
fn Bead.fresh(sky: Sky, foot: Vec2) -> Bead {
  top = foot - vec2(0, mast_height)
  Bead { sky, holder: base, foot: top, angle: 0, rank: 0, start: top, progress: 0, position: top }
}

fn Bead.sent_to(self, holder: Station, delay: F32) -> Bead {
  Bead { ..self, holder, start: @position, progress: -delay }
}

// This is 0 on the ground, and 1 at the top of a flight.
pub fn Bead.lift(self) -> F32 { 4 * saturate(@progress) * (1 - saturate(@progress)) }

fn Bead.fly(edit self, goal: Vec2, seconds: F32) {
  @progress = min(@progress + seconds / flight_seconds, 1)
  arc = vec2(0, (goal - @start).length() * 0.16 * @lift())
  @position = @start.mix(goal, smoothstep(0, 1, @progress)) - arc
}
