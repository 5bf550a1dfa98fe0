// What the cards and the spotlight ask of a plan.
part of plan

pub fn Plan.strain_of(self, sensor: Station) -> Strain? {
  require sensor < @land.stations.size
  claim (result is none) == (@tree.relays[sensor] is none)
  claim if result is some(strain) {
    is_strain(strain, @tree.load(sensor), @turn_counts[sensor], @slots.size, @interval)
  }

  if @turn_counts[sensor] == 0 { return none }
  Strain(@dependents[sensor], @turn_counts[sensor], @slots.size, @interval)
}

// The bottleneck, if it can't keep up.
pub fn Plan.overloaded(self) -> Bottleneck? {
  claim if @bottleneck is some(worst) and not is_within(worst.strain, 100) {
    result == worst
  } else {
    result is none
  }

  worst = try @bottleneck
  if worst.strain.is_too_high() { worst } else { none }
}

// The positions in the round of the slots in which this sensor speaks.
pub fn Plan.slots_of(self, sensor: Station) -> List<Size> {
  claim every at: Size {
    result.count(position => position == at)
      == Int(at < @slots.size and any link in @slots[at] { link.from == sensor })
  }

  var positions = List<Size>()
  for at, slot in @slots {
    if slot.any(link => link.from == sensor) { positions.push(at) }
  }

  positions
}

// Both have a route, and a slot that held just their two links wouldn't be clear.
spec fn Plan.are_rivals(self, sensor: Station, other: Station) -> Bool {
  sensor != other
    and @tree.relays.get(sensor) is some(some(relay))
    and @tree.relays.get(other) is some(some(others_relay))
    and not is_clear(@land, [
      Link { from: sensor, to: relay },
      Link { from: other, to: others_relay },
    ])
}

// The other sensors whose links clash with this one's, so that they can never share its slot.
pub fn Plan.rivals_of(self, sensor: Station) -> List<Station> {
  require sensor < @land.stations.size
  claim every other: Station {
    result.count(rival => rival == other) == Int(@are_rivals(sensor, other))
  }

  own = Link { from: sensor, to: @tree.relays[sensor] else return [] }
  var rivals = List<Station>()
  for from, relay in @tree.relays {
    invariant every other: Station {
      rivals.count(rival => rival == other) == Int(other < from and @are_rivals(sensor, other))
    }

    if from != sensor and relay is some(to) and own.clashes(Link { from, to }, @land) {
      rivals.push(from)
    }
  }

  rivals
}
