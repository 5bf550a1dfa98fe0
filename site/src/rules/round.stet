// How far the round has got. The plan may change partway through one, so this also remembers who
// has spoken, and makes up any turn that would otherwise be skipped.
import ./land { Station }
import ./plan { Plan }
import ./slots { Slot }

// `played` is how many of the plan's slots have gone by. `has_spoken` has an item for each station.
pub type Round {
  pub readonly number: Int = 1,
  pub readonly played: Size = 0,
  pub readonly has_spoken: List<Bool>,
}

pub fn Round.new(stations: Size) -> Round { Round { has_spoken: List.filled(stations, false) } }

// Moves on to the next slot, and returns it.
pub fn Round.advance(edit self, plan: Plan) -> Slot {
  require @has_spoken.size == plan.land.stations.size and not plan.slots.is_empty()
  claim 1 <= @played <= plan.slots.size and result == plan.slots[@played - 1]
  claim if old @played < plan.slots.size { @played == old @played + 1 }
  claim @has_spoken.size == old @has_spoken.size

  // A round ends just when its slots have run out and every sensor with a route has spoken in it.
  spec is_over = old @played >= plan.slots.size
    and every sensor, relay in plan.tree.relays { relay is none or (old @has_spoken)[sensor] }
  claim @number == old @number + (if is_over { 1 } else { 0 })

  // A sensor counts as having spoken only if it had a slot in this very round.
  claim every sensor, has_spoken in @has_spoken {
    has_spoken
      == (result.any(link => link.from == sensor) or (not is_over and (old @has_spoken)[sensor]))
  }

  if @played >= plan.slots.size {
    if @first_slot_owed(plan) is some(owed) {
      @played = owed
    } else {
      self = Round { number: @number + 1, has_spoken: List.filled(@has_spoken.size, false) }
    }
  }

  slot = plan.slots[@played]
  for link in slot { @has_spoken[link.from] = true }
  @played += 1
  slot
}

fn Round.first_slot_owed(self, plan: Plan) -> Size? {
  plan.slots.find_where(slot => slot.any(link => not @has_spoken[link.from]))
}

pub fn Round.add_sensor(edit self) {
  claim @number == old @number and @played == old @played
  claim @has_spoken == old @has_spoken + [false]

  @has_spoken.push(false)
}

// The last station takes the sensor's position.
pub fn Round.remove_sensor(edit self, sensor: Station) {
  claim @number == old @number and @played == old @played
  claim @has_spoken == (old @has_spoken).swap_removed(sensor)

  _ = @has_spoken.swap_remove(sensor)
}
