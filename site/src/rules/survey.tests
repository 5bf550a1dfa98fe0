import ./helpers { at, chain, random_land }
import ./land { Hill }

fn play(edit survey: Survey, slots: Int) {
  for _ in 0..slots { _ = survey.play_slot() }
}

fn pile_sizes(survey: Survey) -> List<Size> { survey.ledger.piles.map(pile => pile.size) }

test "a turn carries twelve readings one hop" {
  var survey = Survey(chain(3), :one_each)
  for _ in 0..14 { survey.take_reading(2, :fair) }
  play(edit survey, 2)
  expect pile_sizes(survey) == [0, 12, 2, 0]
  play(edit survey, 2)
  expect pile_sizes(survey) == [0, 0, 2, 0] and survey.ledger.delivered == 12
}

test "a slot with no link to the base delivers nothing, and leaves the other piles alone" {
  var survey = Survey(chain(4), :one_each)
  play(edit survey, 1)
  for sensor in [1, 2, 2, 3, 4, 4, 4] { survey.take_reading(sensor, :fair) }
  expect survey.play_slot().map(turn => turn.link) == [Link { from: 2, to: 1 }]
  expect survey.ledger.piles.map(pile => pile.map(reading => reading.serial))
    == [[], [0, 1, 2], [], [3], [4, 5, 6]]
  expect survey.ledger.delivered == 0
}

test "a sensor holds off while its relay's pile is full" {
  var survey = Survey(chain(2), :one_each)
  for _ in 0..20 { survey.take_reading(1, :fair) }
  survey.take_reading(2, :fair)
  expect pile_sizes(survey) == [0, 16, 0]
}

test "a full pile holds up everyone behind it, and nobody else" {
  // Sensor 4 is on the other side of the base from the row.
  var survey = Survey(chain(3), :one_each)
  survey.add_sensor(at(-100, 0))
  for _ in 0..23 { survey.take_reading(1, :fair) }
  survey.take_reading(3, :fair)
  survey.take_reading(1, :fair)
  for sensor in 1..=4 { survey.take_reading(sensor, :fair) }
  expect pile_sizes(survey) == [0, 24, 0, 1, 1]

  // A miss belongs to the sensor whose reading was due, and not to the one whose pile was full.
  expect survey.missed == 3 and survey.missed_by == [0, 1, 1, 1, 0]
}

test "a sensor's misses follow it to a new number, and a removed one's stay in the total" {
  var survey = Survey(Land { stations: [0, 400, 800, 1200].map(x => at(x, 0)) }, :one_each)
  for sensor in 1..=3 {
    for _ in 0..8 + sensor { survey.take_reading(sensor, :fair) }
  }

  survey.remove_sensor(1)
  survey.add_sensor(at(400, 0))
  expect survey.missed == 6 and survey.missed_by == [0, 3, 2, 0]
  expect (survey.ledger.taken, survey.ledger.waiting(), survey.ledger.by_hand) == (24, 16, 8)
}

test "a sensor that's cut off keeps its readings until it has a route again" {
  var survey =
    Survey(Land { ..chain(1), hills: [Hill { center: at(50, 0), radius: 30 }] }, :one_each)
  for _ in 0..20 { survey.take_reading(1, :rain) }
  play(edit survey, 9)
  expect pile_sizes(survey) == [0, 8]

  survey.rearrange(chain(1))
  play(edit survey, 2)
  expect pile_sizes(survey) == [0, 0] and survey.ledger.delivered == 8
}

test "each edit leaves the settings, the hills and the place in the round as they were" {
  ground = Land { ..chain(8), hills: [Hill { center: at(50, 200), radius: 30 }], range: 105 }
  var survey = Survey(ground, :one_each)
  play(edit survey, 2)
  survey.set_interval(20)
  survey.share_turns(:by_load)
  survey.add_sensor(at(900, 0))
  survey.remove_sensor(9)
  survey.rearrange(survey.plan.land)
  expect survey.plan == Plan(ground, :by_load, 20)
  expect (survey.clock, survey.round.number, survey.round.played) == (2, 1, 2)
}

test "put back gives each sensor its number and its misses, but not the readings that went by hand" {
  ground = Land { stations: [0, 300, 600, 900, 1200].map(x => at(x, 0)) }
  var survey = Survey(ground, :one_each)
  for sensor in 1..=4 {
    for _ in 0..8 + sensor { survey.take_reading(sensor, :fair) }
  }

  // The last sensor becomes Sensor 1, and misses another before it goes too. So does its heir.
  survey.remove_sensor(1)
  survey.take_reading(1, :fair)
  survey.remove_sensor(1, joins_last: true)
  survey.take_reading(1, :fair)
  survey.put_back()
  expect survey.plan.land == ground and survey.removal is none
  expect survey.missed == 12 and survey.missed_by == [0, 1, 2, 4, 5]
  expect pile_sizes(survey) == [0, 0, 8, 8, 0] and survey.ledger.by_hand == 16
  expect survey.ledger.piles[3][0].serial == 16
}

test "a sensor that's put back has had its turn only if it spoke in this very round" {
  var survey = Survey(chain(3), :one_each)
  play(edit survey, 2)
  round = copy survey.round
  expect round.has_spoken == [false, true, true, false]
  survey.remove_sensor(each(1..=3))
  survey.put_back()
  expect survey.round == round

  survey.remove_sensor(2)
  play(edit survey, 1)
  survey.put_back()
  expect survey.round.number == 2 and survey.round.has_spoken == [false, true, false, false]
}

test "put back outlasts the settings and leaves them alone, but not another change to the land" {
  hills = [100, 200, 300].map(y => Hill { center: at(0, y), radius: 60 })
  ground = Land { ..chain(3), hills }
  var survey = Survey(ground, :one_each)
  survey.remove_hills(staying: hills[1..])
  survey.remove_hills(staying: hills[2..], joins_last: true)
  survey.rearrange(Land { ..survey.plan.land, range: 200 })
  survey.set_interval(20)
  survey.share_turns(:by_load)
  survey.put_back()
  expect survey.plan == Plan(Land { ..ground, range: 200 }, :by_load, 20)

  survey.remove_sensor(3)
  match each(0..3) {
    0 => survey.add_sensor(at(300, 0))
    1 => survey.rearrange(Land { ..survey.plan.land, stations: [0, 100, 201].map(x => at(x, 0)) })
    else => survey.rearrange(Land { ..survey.plan.land, hills: [] })
  }

  expect survey.removal is none
}

type Step =
  | slot
  | readings
  | add(i8, i8)
  | remove(u8, joins_last: Bool)
  | put_back
  | move(u8, i8, i8)
  | share(Sharing)
  | interval(Interval)

// Takes one step, and returns the readings that it delivered.
fn apply(edit survey: Survey, step: Step) -> List<Reading> {
  count = survey.plan.land.stations.size
  match step {
    :slot =>
      return survey.play_slot().filter(turn => turn.link.to == base).flat_map(turn => turn.readings)
    :readings => for sensor in 1..count { survey.take_reading(sensor, :fair) }
    :add(x, y) => survey.add_sensor(at(Int(x) * 3, Int(y) * 2))
    :remove(which, joins_last) if count > 1 => {
      sensor = 1 + Int(which) % (count - 1)
      carried = copy survey.ledger.piles[sensor]
      survey.remove_sensor(sensor, joins_last)
      return carried
    }
    :remove(_, _) => {}
    :put_back => survey.put_back()
    :move(which, x, y) => {
      var moved = survey.plan.land
      moved.stations[Int(which) % count] = at(Int(x) * 3, Int(y) * 2)
      survey.rearrange(moved)
    }
    :share(sharing) => survey.share_turns(sharing)
    :interval(seconds) => survey.set_interval(seconds)
  }

  []
}

test "whatever is changed, each reading stays in one place until it's delivered once" (
  seed: u32,
  steps: List<Step>,
) {
  var survey = Survey(random_land(seed), :one_each), delivered = List<Reading>()
  for step in steps {
    delivered.extend(apply(edit survey, step))
    everything = delivered + survey.ledger.piles.flat_map(pile => pile)
    expect everything.map(reading => reading.serial).sorted()
      == List.filled_by(survey.ledger.taken, k => k)
  }
}

test "whatever is changed, a reading is counted by the way that it came" (
  seed: u32,
  steps: List<Step>,
) {
  var survey = Survey(random_land(seed), :one_each), by_radio = 0, by_hand = 0
  for step in steps {
    arrived = apply(edit survey, step).size
    if step is :slot { by_radio += arrived } else { by_hand += arrived }
    expect (survey.ledger.delivered, survey.ledger.by_hand) == (by_radio, by_hand)
    expect survey.ledger.waiting() == pile_sizes(survey).sum()
  }
}

test "whatever is changed, each reading that's due is either taken or missed" (
  seed: u32,
  steps: List<Step>,
) {
  var survey = Survey(random_land(seed), :one_each), due = 0

  // The first of these fill the piles.
  for step in List.filled(9, Step.readings) + steps {
    if step is :readings { due += survey.plan.land.stations.size - 1 }
    _ = apply(edit survey, step)
    expect survey.ledger.taken + survey.missed == due
  }
}

test "left alone, every reading that has a route is delivered" (seed: u32, sharing: Sharing) {
  var survey = Survey(random_land(seed), sharing)
  _ = apply(edit survey, :readings)
  play(edit survey, survey.plan.slots.size * survey.plan.land.stations.size)
  expect pile_sizes(survey) == survey.plan.tree.hops.map(hops => if hops is none { 1 } else { 0 })
}

test "after any changes the round ends, and the next is just the plan's slots in order" (
  seed: u32,
  steps: List<Step>,
) {
  var survey = Survey(random_land(seed), :one_each)
  for step in steps { _ = apply(edit survey, step) }
  (number, slots) = (survey.round.number, copy survey.plan.slots)
  if slots.is_empty() { return }

  var heard = List<(Int, List<Link>)>()
  for _ in 0..3 * slots.size + 1 {
    links = survey.play_slot().map(turn => turn.link)
    heard.push((survey.round.number, links))
  }

  expect heard.filter(it => it.0 == number + 1).map(it => it.1) == slots
  expect survey.round.number > number + 1
}
