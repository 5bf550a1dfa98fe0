// How far the round has got. The plan may change partway through one, so this also remembers who
// has spoken, and makes up any turn that would otherwise be skipped.
import ./land { Station }
import ./plan { Plan }
import ./removal { Removal, renumbered }
import ./slots { Slot }

must only panic explicitly

// `played` is how many of the plan's slots have gone by. `has_spoken` has an item for each station.
pub type Round {
  pub readonly number: Int = 1,
  pub readonly played: Size = 0,
  pub readonly has_spoken: List<Bool>,
}

pub fn Round.new(stations: Size) -> Round {
  claim result.number == 1 and result.played == 0
  claim result.has_spoken.size == stations and not result.has_spoken.has(true)

  Round { has_spoken: List.filled(stations, false) }
}

// A round is over just when its slots have run out and every sensor with a route has spoken in it.
pub spec fn Round.is_over(self, plan: Plan) -> Bool {
  @played >= plan.slots.size
    and every sensor, relay in plan.tree.relays { relay is none or @has_spoken[sensor] }
}

// Whether this slot has a sensor that's still waiting for its turn.
pub spec fn Round.owes(self, slot: Slot) -> Bool {
  any link in slot { @has_spoken.get(link.from) == false }
}

// The most slots that this round can still take, if the plan stays as it is: those that are ahead,
// and one more pass if somebody's slot has gone by without them.
pub spec fn Round.most_slots_left(self, plan: Plan) -> Int {
  claim 0 <= result <= 2 * plan.slots.size

  gone_by = min(@played, plan.slots.size)
  has_missed = any at in 0..gone_by { @owes(plan.slots[at]) }
  plan.slots.size - gone_by + (if has_missed { plan.slots.size } else { 0 })
}

// The round moves to its next slot, or back to one that's owed, or else a new round begins.
pub spec fn moves_on(before: Round, after: Round, plan: Plan) -> Bool {
  if before.is_over(plan) {
    after.number == before.number + 1 and after.played == 1
  } else if before.played < plan.slots.size {
    after.number == before.number and after.played == before.played + 1
  } else {
    after.number == before.number and before.owes(plan.slots[after.played - 1])
  }
}

// No round goes on forever, and one that begins under this plan takes no more than its slots.
pub spec fn nears_its_end(before: Round, after: Round, plan: Plan) -> Bool {
  after.most_slots_left(plan)
    < (if after.number == before.number { before.most_slots_left(plan) } else { plan.slots.size })
}

// A sensor counts as having spoken just if it has had a slot in this very round.
pub spec fn notes_speakers(before: Round, after: Round, slot: Slot) -> Bool {
  every sensor, has_spoken in after.has_spoken {
    has_spoken
      == ((any link in slot { link.from == sensor })
        or (after.number == before.number and before.has_spoken[sensor]))
  }
}

// Moves on to the next slot, and returns it.
pub fn Round.advance(edit self, plan: Plan) -> Slot {
  require @has_spoken.size == plan.land.stations.size and not plan.slots.is_empty()
  claim 1 <= @played <= plan.slots.size and result == plan.slots[@played - 1]
  claim @has_spoken.size == old @has_spoken.size
  claim moves_on(old self, self, plan)
  claim notes_speakers(old self, self, result)
  claim nears_its_end(old self, self, plan)

  if @played >= plan.slots.size {
    if @first_slot_owed(plan) is some(owed) {
      @played = owed
    } else {
      @number += 1
      @played = 0
      @has_spoken.fill(false)
    }
  }

  slot = plan.slots[@played]
  for link in slot { @has_spoken[link.from] = true }
  @played += 1
  slot
}

fn Round.first_slot_owed(self, plan: Plan) -> Size? {
  require @has_spoken.size == plan.land.stations.size

  plan.slots.find_where(slot => slot.any(link => not @has_spoken[link.from]))
}

pub fn Round.add_sensor(edit self) {
  claim @number == old @number and @played == old @played
  claim @has_spoken == old @has_spoken + [false]

  @has_spoken.push(false)
}

// The last station takes the sensor's position.
pub fn Round.remove_sensor(edit self, sensor: Station) {
  require sensor < @has_spoken.size
  claim @number == old @number and @played == old @played
  claim @has_spoken == (old @has_spoken).swap_removed(sensor)

  _ = @has_spoken.swap_remove(sensor)
}

// A turn that a sensor had before it was removed only counts if that round is still going on.
pub fn Round.put_back(edit self, removal: Removal) {
  require removal.numbers.size == @has_spoken.size
  claim @number == old @number and @played == old @played
  claim @has_spoken.size == removal.land.stations.size
  claim every station, number in removal.numbers { @has_spoken[number] == old @has_spoken[station] }
  claim every number, round in removal.spoke_in {
    removal.numbers.has(number) or @has_spoken[number] == (round == @number)
  }

  returning = removal.spoke_in.map(round => round == @number)
  @has_spoken = renumbered(@has_spoken, removal.numbers, returning)
}
