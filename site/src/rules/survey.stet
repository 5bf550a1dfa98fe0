// A survey in progress. It keeps the plan, the round and the readings in step through any change to
// the land, and it's the only way in to them for the rest of the program.
import ./land { Land, Spot, Station, base }
import ./ledger { Ledger, Reading, Sky }
import ./plan { Plan, Sharing, readings_per_turn }
import ./round { Round }
import ./slots { Link, is_clear }

// A pile counts as full once it has this many readings for each sensor that it serves.
pub const backlog_per_sensor = 8

// What one sensor sent in one slot, which may be nothing.
pub data Turn { link: Link, readings: List<Reading> }

// `clock` counts the slots that have gone by.
pub type Survey {
  pub readonly plan: Plan,
  pub readonly round: Round,
  pub readonly ledger: Ledger,
  pub readonly clock: Int = 0,
}
  claim @ledger.piles.size == @plan.land.stations.size == @round.has_spoken.size

pub fn Survey.new(land: Land, sharing: Sharing) -> Survey {
  count = land.stations.size
  Survey { plan: Plan(land, sharing), round: Round(count), ledger: Ledger(count) }
}

// ## Time passing

// Everyone who has a turn in the next slot sends their oldest readings to their relay.
pub fn Survey.play_slot(edit self) -> List<Turn> {
  claim identical(@plan, old @plan) and @ledger.taken == old @ledger.taken
  claim is_clear(@plan.land, result.map(turn => turn.link))
  claim if not @plan.slots.is_empty() {
    result.map(turn => turn.link) == @plan.slots[@round.played - 1]
  }

  @clock += 1
  if @plan.slots.is_empty() { return [] }

  var turns = List<Turn>()
  for link in @round.advance(@plan) {
    turns.push(Turn { link, readings: @ledger.pass(link.from, link.to, readings_per_turn) })
  }

  turns
}

pub fn Survey.is_full(self, station: Station) -> Bool {
  @ledger.piles[station].size >= backlog_per_sensor * (1 + @plan.dependents[station])
}

// No reading is ever thrown away. So that piles can't grow forever, a sensor takes none while
// there's a full one on its route.
pub fn Survey.take_reading(edit self, sensor: Station, sky: Sky) {
  if @plan.tree.route(sensor).any(station => @is_full(station)) { return }
  @ledger.record(sensor, sky, @clock)
}

// ## Changing the land

// Moves stations, or changes the hills or the range. Each sensor keeps its readings.
pub fn Survey.rearrange(edit self, take land: Land) {
  require land.stations.size == @plan.land.stations.size
  claim @plan.land == land and identical(@ledger, old @ledger) and identical(@round, old @round)

  @plan = Plan(land, @plan.sharing)
}

pub fn Survey.share_turns(edit self, sharing: Sharing) {
  claim @plan.sharing == sharing
    and identical(@ledger, old @ledger)
    and identical(@round, old @round)

  @plan = Plan(@plan.land, sharing)
}

pub fn Survey.add_sensor(edit self, spot: Spot) {
  claim @plan.land.stations == old @plan.land.stations + [spot]
  claim @ledger.piles == old @ledger.piles + [[]]

  @plan = Plan(Land { ..@plan.land, stations: @plan.land.stations + [spot] }, @plan.sharing)
  @round.add_sensor()
  @ledger.add_sensor()
}

// The sensor's readings are carried to the base by hand, and the last station takes its position.
pub fn Survey.remove_sensor(edit self, sensor: Station) {
  require sensor != base
  claim @plan.land.stations == (old @plan.land.stations).swap_removed(sensor)
  claim @ledger.piles == (old @ledger.piles).swap_removed(sensor)
  claim @ledger.deliveries == old @ledger.deliveries + old @ledger.piles[sensor]

  var stations = @plan.land.stations
  _ = stations.swap_remove(sensor)
  @plan = Plan(Land { ..@plan.land, stations }, @plan.sharing)
  @round.remove_sensor(sensor)
  @ledger.remove_sensor(sensor)
}
