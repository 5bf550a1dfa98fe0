// A survey in progress. It keeps the plan, the round and the readings in step through any change to
// the land, and it's the only way in to them for the rest of the program.
import ./land { Hill, Land, Spot, Station, base }
import ./ledger { Ledger, Reading, Sky, backlog_per_sensor }
import ./pace { Interval, readings_per_turn, usual_interval }
import ./plan { Plan, Sharing }
import ./removal { Removal, notes_sensor, renumbered }
import ./round { Round, moves_on, nears_its_end, notes_speakers }
import ./slots { Link, is_clear }

must only panic explicitly

// What one sensor sent in one slot, which may be nothing.
pub data Turn { link: Link, readings: List<Reading> }

// `clock` counts the slots that have gone by. `missed` counts the readings that were due but
// weren't taken, and `missed_by` has each station's part of those, for the stations that are still
// there. `removal` is what can be put back.
pub type Survey {
  pub readonly plan: Plan,
  pub readonly round: Round,
  pub readonly ledger: Ledger,
  pub readonly clock: Int = 0,
  pub readonly missed: Int = 0,
  pub readonly missed_by: List<Int>,
  pub readonly removal: Removal? = none,
}
  claim @ledger.piles.size == @plan.land.stations.size == @round.has_spoken.size == @missed_by.size
  // The plan depends on these alone, and not on the changes that led to them.
  claim if Plan(@plan.land, @plan.sharing, @plan.interval) returns fresh { @plan == fresh }
  claim every method { @ledger.follows(old @ledger) }
  claim if @removal is some(removal) { removal.leaves(@plan.land) }
  // Only the methods that are named may change each of these, whatever methods are added later.
  claim every method except [share_turns] { @plan.sharing == old @plan.sharing }
  claim every method except [set_interval] { @plan.interval == old @plan.interval }
  claim every method except [rearrange] { @plan.land.range == old @plan.land.range }
  claim every method except [rearrange, remove_hills, put_back] {
    @plan.land.hills == old @plan.land.hills
  }
  claim every method except [take_reading] {
    @ledger.taken == old @ledger.taken and @missed == old @missed
  }
  claim every method except [take_reading, add_sensor, remove_sensor, put_back] {
    @missed_by == old @missed_by
  }
  claim every method except [play_slot, remove_sensor] {
    @ledger.deliveries == old @ledger.deliveries
  }
  claim every method except [rearrange, add_sensor, remove_sensor, remove_hills, put_back] {
    @removal == old @removal
  }
  claim every method except [remove_sensor] { @ledger.by_hand == old @ledger.by_hand }
  claim every method except [play_slot] { @ledger.delivered == old @ledger.delivered }
  claim every method except [play_slot] {
    @clock == old @clock
      and @round.number == old @round.number
      and @round.played == old @round.played
  }

pub fn Survey.new(land: Land, sharing: Sharing, interval: Interval = usual_interval) -> Survey {
  claim terminates
  claim result.plan.land == land and result.plan.sharing == sharing
  claim result.plan.interval == interval
  claim result.clock == 0 and result.ledger.taken == 0 and result.removal is none
  claim result.missed == 0 and every count in result.missed_by { count == 0 }
  claim result.round.number == 1 and result.round.played == 0
  claim not result.round.has_spoken.has(true)

  count = land.stations.size
  Survey {
    plan: Plan(land, sharing, interval),
    round: Round(count),
    ledger: Ledger(count),
    missed_by: List.filled(count, 0),
  }
}

// ## Time passing

// Everyone who has a turn in the next slot sends their oldest readings to their relay.
pub fn Survey.play_slot(edit self) -> List<Turn> {
  claim terminates
  claim identical(@plan, old @plan) and @clock == old @clock + 1
  claim is_clear(@plan.land, result.map(turn => turn.link))
  claim if @plan.slots.is_empty() {
    result.is_empty() and identical(@round, old @round)
  } else {
    result.map(turn => turn.link) == @plan.slots[@round.played - 1]
  }

  // A new round only begins once every sensor that has a route has spoken in the last one.
  claim every sensor, relay in @plan.tree.relays {
    if @round.number != old @round.number and relay is not none { (old @round.has_spoken)[sensor] }
  }

  claim notes_speakers(old @round, @round, result.map(turn => turn.link))
  claim if not @plan.slots.is_empty() {
    moves_on(old @round, @round, @plan) and nears_its_end(old @round, @round, @plan)
  }

  // A turn carries the front of its sender's pile, to the back of its relay's or into the base.
  claim every turn in result { has_moved(turn, old @ledger, @ledger) }

  // Nothing else moves.
  claim every station, pile in old @ledger.piles {
    @ledger.piles[station] == pile
      or any turn in result { turn.link.from == station or turn.link.to == station }
  }

  claim @ledger.deliveries == old @ledger.deliveries or any turn in result { turn.link.to == base }

  @clock += 1
  if @plan.slots.is_empty() { return [] }

  slot = @round.advance(@plan)
  var turns = List<Turn>()
  for at, link in slot {
    // No two links in a slot share a station, so each finds its two piles as they were.
    invariant turns.size == at and every k in 0..at {
      turns[k].link == slot[k] and has_moved(turns[k], old @ledger, @ledger)
    }

    invariant every k in at..slot.size {
      @ledger.piles[slot[k].from] == (old @ledger.piles)[slot[k].from]
        and @ledger.piles[slot[k].to] == (old @ledger.piles)[slot[k].to]
        and (slot[k].to != base or @ledger.deliveries == old @ledger.deliveries)
    }

    invariant every station, pile in old @ledger.piles {
      @ledger.piles[station] == pile
        or any k in 0..at { slot[k].from == station or slot[k].to == station }
    }

    invariant @ledger.deliveries == old @ledger.deliveries or any k in 0..at { slot[k].to == base }

    turns.push(Turn { link, readings: @ledger.pass(link.from, link.to, readings_per_turn) })
  }

  turns
}

// The 12 is README.md's, and is written out so that a slip in `readings_per_turn` is caught.
spec fn has_moved(turn: Turn, before: Ledger, after: Ledger) -> Bool {
  (from, to) = (turn.link.from, turn.link.to)
  turn.readings.size == min(12, before.piles[from].size)
    and turn.readings + after.piles[from] == before.piles[from]
    and if to == base {
      after.deliveries == before.deliveries + turn.readings
    } else {
      after.piles[to] == before.piles[to] + turn.readings
    }
}

// Eight for each sensor that the station serves, counting its own. The 8 is README.md's too.
spec fn full_size(plan: Plan, station: Int) -> Int { 8 * (1 + plan.tree.load(station)) }

pub fn Survey.is_full(self, station: Station) -> Bool {
  require station < @plan.land.stations.size
  claim result == (@ledger.piles[station].size >= full_size(@plan, station))

  @ledger.piles[station].size >= backlog_per_sensor * (1 + @plan.dependents[station])
}

spec fn Survey.is_held_up(self, sensor: Station) -> Bool {
  any station, pile in @ledger.piles {
    (station == sensor or @plan.tree.leads(sensor, station))
      and pile.size >= full_size(@plan, station)
  }
}

// No reading is ever thrown away. So that piles can't grow forever, a sensor misses those that
// are due while there's a full one on its route.
pub fn Survey.take_reading(edit self, sensor: Station, sky: Sky) {
  require base < sensor < @plan.land.stations.size
  claim terminates
  claim if (old self).is_held_up(sensor) {
    identical(@ledger, old @ledger)
  } else {
    @ledger.taken == old @ledger.taken + 1
      and @ledger.piles[sensor]
        == old @ledger.piles[sensor]
          + [Reading { serial: old @ledger.taken, sky, taken_at: @clock }]
  }

  // It's either taken or missed, and never both. A miss is counted for this sensor, and no other.
  claim @ledger.taken + @missed == old @ledger.taken + old @missed + 1
  claim @missed == old @missed + Int((old self).is_held_up(sensor))
  claim every station, count in old @missed_by {
    @missed_by[station] == count + (if station == sensor { @missed - old @missed } else { 0 })
  }

  claim every other, pile in old @ledger.piles { other == sensor or @ledger.piles[other] == pile }
  claim identical(@plan, old @plan) and identical(@round, old @round)

  // However often it's asked, a sensor never overfills its own pile.
  claim @ledger.piles[sensor].size <= max(old @ledger.piles[sensor].size, full_size(@plan, sensor))

  if @plan.tree.route(sensor).any(station => @is_full(station)) {
    @missed += 1
    @missed_by[sensor] += 1
  } else {
    @ledger.record(sensor, sky, @clock)
  }
}

// ## Changing the land

// Moves stations, or changes the hills or the range. Each sensor keeps its readings.
pub fn Survey.rearrange(edit self, take land: Land) {
  require land.stations.size == @plan.land.stations.size
  claim terminates
  claim @plan.land == land and identical(@ledger, old @ledger) and identical(@round, old @round)
  claim if land == Land { ..old @plan.land, range: land.range } {
    @removal == old @removal
  } else {
    @removal is none
  }

  if land.stations != @plan.land.stations or land.hills != @plan.land.hills { @removal = none }
  @plan = Plan(land, @plan.sharing, @plan.interval)
}

pub fn Survey.share_turns(edit self, sharing: Sharing) {
  claim terminates
  claim @plan.sharing == sharing and @plan.land == old @plan.land
  claim identical(@ledger, old @ledger) and identical(@round, old @round)

  @plan = Plan(@plan.land, sharing, @plan.interval)
}

pub fn Survey.set_interval(edit self, interval: Interval) {
  claim terminates
  claim @plan.interval == interval and @plan.land == old @plan.land
  claim identical(@ledger, old @ledger) and identical(@round, old @round)

  @plan = Plan(@plan.land, @plan.sharing, interval)
}

pub fn Survey.add_sensor(edit self, spot: Spot) {
  claim terminates
  claim @plan.land.stations == old @plan.land.stations + [spot]
  claim @ledger.piles == old @ledger.piles + [[]]
  claim @round.has_spoken == old @round.has_spoken + [false]
  claim @missed_by == old @missed_by + [0] and @removal is none

  @plan = Plan(
    Land { ..@plan.land, stations: @plan.land.stations + [spot] },
    @plan.sharing,
    @plan.interval,
  )
  @round.add_sensor()
  @ledger.add_sensor()
  @missed_by.push(0)
  @removal = none
}

// ## Removing, and putting back

// What's removed with `joins_last` is put back together with what was removed just before it.
fn Survey.removal_so_far(self, joins_last: Bool) -> Removal {
  claim if joins_last and @removal is some(last) {
    result == last
  } else {
    result.land == @plan.land and result.numbers == range_list(0, @plan.land.stations.size)
  }

  if joins_last and @removal is some(last) { last } else { Removal(@plan.land) }
}

// The sensor's readings are carried to the base by hand, and the last station takes its position.
pub fn Survey.remove_sensor(edit self, sensor: Station, joins_last: Bool = false) {
  require base < sensor < @plan.land.stations.size
  claim terminates
  claim @plan.land.stations == (old @plan.land.stations).swap_removed(sensor)
  claim @ledger.piles == (old @ledger.piles).swap_removed(sensor)
  claim @ledger.deliveries == old @ledger.deliveries + old @ledger.piles[sensor]
  claim @ledger.by_hand == old @ledger.by_hand + old @ledger.piles[sensor].size
  claim @round.has_spoken == (old @round.has_spoken).swap_removed(sensor)
  claim @missed_by == (old @missed_by).swap_removed(sensor)
  claim @removal is some(noted)
    and notes_sensor(
      (old self).removal_so_far(joins_last),
      noted,
      sensor,
      old @missed_by[sensor],
      if old @round.has_spoken[sensor] { some(@round.number) } else { none },
    )

  var removal = @removal_so_far(joins_last)
  spoke_in = if @round.has_spoken[sensor] { some(@round.number) } else { none }
  removal.remove_sensor(sensor, @missed_by[sensor], spoke_in)
  @removal = removal

  var stations = @plan.land.stations
  _ = stations.swap_remove(sensor)
  @plan = Plan(Land { ..@plan.land, stations }, @plan.sharing, @plan.interval)
  @round.remove_sensor(sensor)
  @ledger.remove_sensor(sensor)
  _ = @missed_by.swap_remove(sensor)
}

// Removes every hill but those that are `staying`.
pub fn Survey.remove_hills(edit self, take staying: List<Hill>, joins_last: Bool = false) {
  claim terminates
  claim @plan.land == Land { ..old @plan.land, hills: staying }
  claim @removal == (old self).removal_so_far(joins_last)
  claim identical(@ledger, old @ledger) and identical(@round, old @round)

  @removal = @removal_so_far(joins_last)
  @plan = Plan(Land { ..@plan.land, hills: staying }, @plan.sharing, @plan.interval)
}

// A sensor that stayed keeps its pile, its misses and its turn. One that comes back holds nothing,
// has the misses that it left with, and has only had its turn if that was in this very round.
pub spec fn is_put_back(removal: Removal, before: Survey, after: Survey) -> Bool {
  after.plan.land.stations == removal.land.stations
    and after.plan.land.hills == removal.land.hills
    and (every station, number in removal.numbers {
      after.ledger.piles[number] == before.ledger.piles[station]
        and after.missed_by[number] == before.missed_by[station]
        and after.round.has_spoken[number] == before.round.has_spoken[station]
    })
    and (every number, missed in removal.missed_by {
      removal.numbers.has(number)
        or (after.ledger.piles[number].is_empty()
          and after.missed_by[number] == missed
          and after.round.has_spoken[number] == (removal.spoke_in[number] == after.round.number))
    })
}

// Brings back the land that the last removal found. Its readings stay delivered.
pub fn Survey.put_back(edit self) {
  claim terminates
  claim @removal is none
  claim if old @removal is some(last) {
    is_put_back(last, old self, self)
  } else {
    identical(self, old self)
  }

  removal = @removal.take() else return
  @plan = Plan(Land { ..removal.land, range: @plan.land.range }, @plan.sharing, @plan.interval)
  @round.put_back(removal)
  @ledger.put_back(removal)
  @missed_by = renumbered(@missed_by, removal.numbers, removal.missed_by)
}

// A slip that's put back at once leaves no trace, except that its sensor's readings are home.
pub proof fn a_slip_leaves_no_trace(survey: Survey, sensor: Station) {
  require base < sensor < survey.plan.land.stations.size
  claim if after_slip(survey, sensor) returns after {
    after.plan.land == survey.plan.land
      and after.round == survey.round
      and after.missed_by == survey.missed_by
      and after.ledger.piles == survey.ledger.piles.with_item_at(sensor, [])
  }
}

fn after_slip(take survey: Survey, sensor: Station) -> Survey {
  require base < sensor < survey.plan.land.stations.size

  survey.remove_sensor(sensor)
  survey.put_back()
  survey
}
