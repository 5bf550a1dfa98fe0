import shading { vec2 }
import ../rules/land { Range }
import ../rules/helpers { random_land }
import ./hand { Tool }
import ./helpers as hands { stroke }
import ./scenes { Scene }

fn run(edit world: World, seconds: Int) {
  for _ in 0..seconds * 2 { world.step(0.5) }
}

test "slots go by at the same rate, however long a frame is" {
  var world = World(Scene.spiral.land(1))
  start = world.survey.clock
  frames = each(7, 420)
  for _ in 0..frames { world.step(9.0 / F64(frames)) }
  expect world.survey.clock == start + 10
}

// Stations 1 to 4 are the row of relays through the pass. Branches join it at 1 and 4, and those
// between them get no more in a round than they can send.
test "readings pile up at the busy relays where branches meet" {
  world = World(Scene.pass.land(1))
  sizes = world.survey.ledger.piles.map(pile => pile.size)
  expect sizes[1] > 50 and sizes[4] > 50 and sizes.count(size => size > 40) == 2
}

test "sharing turns by load clears the piles" {
  var world = World(Scene.homestead.land(1))
  world.weather = Weather(9999)
  run(edit world, 900)
  expect world.survey.ledger.piles.any(pile => pile.size > 80) and (world.delay else 0.0) > 90.0
  world.survey.share_turns(:by_load)
  run(edit world, 900)
  expect world.survey.ledger.piles.all(pile => pile.size < 40) and (world.delay else 99.0) < 70.0
}

// The share of the readings due that are missed, over half an hour without storms.
fn share_missed(sharing: Sharing) -> F64 {
  var world = World(Scene.pass.land(1), sharing)
  world.weather = Weather(9999)
  run(edit world, 1800)
  F64(world.survey.missed) / F64(world.survey.missed + world.survey.ledger.taken)
}

test "the pass misses over a quarter of its readings, but hardly any with turns as needed" {
  set_time_limit(2m)
  expect share_missed(:one_each) > 0.25 and share_missed(:as_needed) < 0.01
}

test "when the interval changes the plan partway through a round, everyone still speaks in it" {
  var survey = Survey(Scene.homestead.land(1), :as_needed, 20), heard = Set<Int>()
  played = each(1..=12)
  for slot in 0..40 {
    if slot == played { survey.set_interval(14) }
    turns = survey.play_slot()
    if survey.round.number > 1 { break }
    for turn in turns { heard.add(turn.link.from) }
  }

  expect survey.plan.slots.size > 12 and survey.round.number == 2 and heard.size == 71
}

test "once a sensor has been rescued, the delay is that of its latest readings" {
  var world = World(Land { stations: [0, 900].map(x => Spot { x, y: 0 }) })
  run(edit world, 100)
  world.survey.rearrange(Land { stations: [0, 100].map(x => Spot { x, y: 0 }) })
  run(edit world, 2)
  expect (world.delay else 0.0) > 200.0

  // It's next to the base, and speaks in every slot.
  run(edit world, 120)
  expect world.delay is some(seconds) and seconds < 1.0
}

// Plays one slot, and returns how many slots old each reading was that left the piles in it.
fn watch_slot(edit world: World) -> List<Int> {
  before = copy world.survey
  world.step(world.seconds_to_next_slot() + 0.01)
  ledger = world.survey.ledger
  fresh = List.filled_by(ledger.taken - before.ledger.taken, k => Reading {
    serial: before.ledger.taken + k,
    sky: :fair,
    taken_at: before.clock,
  })

  held = Set.of(ledger.piles.flat_map(pile => pile.map(reading => reading.serial)))
  (before.ledger.piles.flat_map(pile => pile) + fresh)
    .filter(reading => not held.has(reading.serial))
    .map(reading => world.survey.clock - reading.taken_at)
}

test "in a survey of any size, the delay is the average of the last minute's arrivals" (
  seed: u32,
  range: Range,
) {
  set_time_limit(2m)
  var world = World(random_land(seed)), ages = List<List<Int>>()
  world.survey.rearrange(Land { ..world.survey.plan.land, range })
  for slot in 0..90 {
    ages.push(watch_slot(edit world))

    // The 67th slot back was played 59.4 seconds ago.
    if slot < 66 or ages[slot].is_empty() { continue }
    recent = ages[slot - 66..].flat_map(batch => batch)
    average = F64(recent.sum()) * 0.9 / F64(recent.size)
    expect ((world.delay else 0.0) - average).abs() < 0.001
  }
}

test "the newest calls are those of the slot that was just played" {
  world = World(Scene.homestead.land(1))
  (plan, slot) = (world.survey.plan, world.survey.round.played - 1)
  newest = world.calls.filter(call => world.time - call.began < slot_seconds)
  expect newest.map(call => (Int(call.slot), call.from, call.to)) == plan.slots[slot].map(
    link => (slot, plan.land.stations[link.from], plan.land.stations[link.to])
  )
}

test "a storm brings a rush of rain readings, from the sensors that are under it" {
  // These are all cut off, so each keeps its own readings.
  land = Land { stations: [0, -1000, -700, 1000].map(y => Spot { x: 0, y }) }
  var world = World {
    survey: Survey(land, :one_each),
    weather: Weather(999),
    newcomers: Newcomers.after(land),
    rng: random.new(1),
  }

  world.weather.brew(vec2(-200, -850), radius: 400)
  run(edit world, 45)
  rainy = world.survey.ledger.piles.map(pile => pile.count(reading => reading.sky == :rain))
  expect rainy[1] >= 5 and rainy[2] >= 5 and rainy[3] == 0
}

// Over the whole run, chance alone puts the count out by about one percent.
test "sensors take readings as often as the setting says, and four times as often in rain" {
  set_time_limit(2m)
  (is_raining, frames_a_second) = (each(false, true), each(1, 5))
  var world = World(Land { stations: [0, -100, -50, 50, 100].map(x => Spot { x, y: 0 }) })
  world.survey.set_interval(10)
  before = world.survey.ledger.taken
  for _ in 0..20_000 {
    world.weather = Weather(999)
    if is_raining { world.weather.brew(vec2(0, 0), age: 10) }
    for _ in 0..frames_a_second { world.step(1.0 / F64(frames_a_second)) }
  }

  due = if is_raining { 32_000 } else { 8_000 }
  expect (world.survey.ledger.taken - before - due).abs() < due * 4 / 100
}

test "a new sensor takes one reading straight away" {
  var world = World(Scene.empty.land(1))
  world.survey.add_sensor(Spot { x: 900, y: 0 })
  for _ in 0..3 { world.step(0.0) }
  expect world.survey.ledger.taken == 1 and world.beads.all().size == 1
}

test "a sensor that's put back takes no first reading, though the next to be planted does" {
  var world = World(Land { stations: [0, 100, 200, 300].map(x => Spot { x, y: 0 }) })
  taken = world.survey.ledger.taken
  world.survey.remove_sensor(1)
  world.survey.remove_sensor(1, joins_last: true)
  for _ in 0..each(0, 1) { world.step(0.0) }
  world.put_back()
  world.step(0.0)
  expect world.survey.plan.land.stations.size == 4 and world.survey.ledger.taken == taken

  // There's nothing to put back by now.
  world.survey.add_sensor(Spot { x: 900, y: 0 })
  world.put_back()
  world.step(0.0)
  expect world.survey.ledger.taken == taken + 1
}

test "piles stop growing when the radios can't keep up" {
  var world = World(Scene.pass.land(1))
  world.survey.set_interval(5)
  run(edit world, 900)
  waiting = world.survey.ledger.waiting()
  run(edit world, 900)
  expect 500 < world.survey.ledger.waiting() < waiting + 150
}

type Deed =
  | stroke(Tool, i8, i8, i8, i8)
  | range(Range)
  | share(Sharing)
  | interval(Interval)
  | storm
  | put_back
  | wait

type Deeds = List<Deed> where it.size <= 12

// Does the deed, and then lets one slot go by.
fn perform(edit world: World, deed: Deed) {
  match deed {
    :stroke(tool, a, b, c, d) => {
      path = [vec2(F32(a), F32(b)) * 3, vec2(F32(c), F32(d)) * 3]
      stroke(edit world.survey, tool, path, frames: 1, frame: 0.5, reach: 60)
    }
    :range(range) => world.survey.rearrange(Land { ..world.survey.plan.land, range })
    :share(sharing) => world.survey.share_turns(sharing)
    :interval(seconds) => world.survey.set_interval(seconds)
    :storm => world.weather.brew(vec2(0, 0))
    :put_back => world.put_back()
    :wait => {}
  }

  world.step(world.seconds_to_next_slot() + 0.01)
}

test "whatever a person does, the calls on show don't interfere, and each reading has one bead" (
  seed: u32,
  deeds: Deeds,
) {
  set_time_limit(2m)
  var world = World(random_land(seed))
  for deed in deeds {
    perform(edit world, deed)
    (ground, ledger) = (world.survey.plan.land, world.survey.ledger)
    calls = world.calls.filter(call => world.time - call.began < slot_seconds / 2.0)
    expect calls.is_empty() == world.survey.plan.slots.is_empty()
    for call in calls {
      expect Land { ..ground, stations: [call.from, call.to] }.reaches(0, 1)
      expect calls.filter(
        other => Land { ..ground, stations: [other.from, call.to] }.disturbs(0, 1)
      ) == [call]
    }

    for station in 1..ledger.piles.size {
      expect world.beads.all().count(bead => bead.holder == station) == ledger.piles[station].size
    }
  }
}
