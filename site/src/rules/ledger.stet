// Where every reading is. Each sensor holds a pile of them, oldest first, and the base keeps none,
// since a reading that reaches it has been delivered.
import ./land { Station, base }
import ./removal { Removal }

must only panic explicitly

// A pile counts as full once it has this many readings for each sensor that it serves.
pub const backlog_per_sensor = 8

pub type Sky = fair | rain

// Readings are numbered in the order that they're taken. `taken_at` counts slots.
pub data Reading { serial: Int, sky: Sky, taken_at: Int }

pub spec fn copies(readings: [Reading], serial: Int) -> Int {
  readings.count(reading => reading.serial == serial)
}

// `delivered` counts the readings that reached the base by radio, and `by_hand` those that were
// carried there. `deliveries` lists both kinds. Only proofs read it, so it takes no memory.
pub type Ledger {
  pub readonly piles: List<List<Reading>>,
  pub readonly taken: Int = 0,
  pub readonly delivered: Int = 0,
  pub readonly by_hand: Int = 0,
  pub readonly deliveries: ProofOnly<List<Reading>> = proof_only([]),
}
  claim @piles.size >= 1 and @piles[base].is_empty()
  // Each reading that has been taken is in just one pile, or has been delivered just once.
  claim every serial: Int {
    @piles.sum(pile => copies(pile, serial)) + copies(@deliveries, serial)
      == (if 0 <= serial < @taken { 1 } else { 0 })
  }
  // So it's counted in just one of Delivered, By hand and Waiting.
  claim @delivered >= 0 and @by_hand >= 0 and @delivered + @by_hand == @deliveries.size
  claim @taken == @delivered + @by_hand + @piles.sum(pile => pile.size)
  claim every method { @follows(old self) }

// No reading has been forgotten since then, and no delivery has been undone.
pub spec fn Ledger.follows(self, earlier: Ledger) -> Bool {
  @taken >= earlier.taken
    and @delivered >= earlier.delivered
    and @by_hand >= earlier.by_hand
    and @deliveries[..earlier.delivered + earlier.by_hand] == earlier.deliveries
}

pub fn Ledger.new(stations: Size) -> Ledger {
  require stations >= 1
  claim result.piles.size == stations and result.taken == 0

  Ledger { piles: List.filled(stations, []) }
}

pub fn Ledger.waiting(self) -> Int {
  claim result == @piles.sum(pile => pile.size)

  @taken - @delivered - @by_hand
}

pub fn Ledger.record(edit self, sensor: Station, sky: Sky, now: Int) {
  require base < sensor < @piles.size
  claim @piles[sensor] == old @piles[sensor] + [Reading { serial: old @taken, sky, taken_at: now }]
  claim @taken == old @taken + 1
  claim @piles.size == old @piles.size and @deliveries == old @deliveries
  claim every other, pile in old @piles { other == sensor or @piles[other] == pile }

  @piles[sensor].push(Reading { serial: @taken, sky, taken_at: now })
  @taken += 1
}

// Moves the oldest readings, up to `most`, from one station to another, and returns them.
pub fn Ledger.pass(edit self, from: Station, to: Station, most: Size) -> List<Reading> {
  require from != to and from < @piles.size and to < @piles.size
  claim result.size == min(most, old @piles[from].size)
    and result + @piles[from] == old @piles[from]
  claim if to == base {
    @deliveries == old @deliveries + result
  } else {
    @piles[to] == old @piles[to] + result and @deliveries == old @deliveries
  }

  claim @piles.size == old @piles.size and @taken == old @taken and @by_hand == old @by_hand
  claim every other, pile in old @piles { other == from or other == to or @piles[other] == pile }

  count = min(most, @piles[from].size)
  batch: List<Reading> = @piles[from][..count]
  @piles[from].remove_range(0, count)
  if to == base {
    @delivered += count
    @deliveries = proof_only(@deliveries + batch)
  } else {
    @piles[to].extend(batch)
  }

  batch
}

pub fn Ledger.add_sensor(edit self) {
  claim @piles == old @piles + [[]] and @deliveries == old @deliveries and @taken == old @taken

  @piles.push([])
}

// Whoever picks up a sensor carries its readings to the base by hand. The last station takes its
// position.
pub fn Ledger.remove_sensor(edit self, sensor: Station) {
  require base < sensor < @piles.size
  claim @deliveries == old @deliveries + old @piles[sensor]
  claim @by_hand == old @by_hand + old @piles[sensor].size and @delivered == old @delivered
  claim @piles == (old @piles).swap_removed(sensor) and @taken == old @taken

  carried = @piles.swap_remove(sensor)
  @by_hand += carried.size
  @deliveries = proof_only(@deliveries + carried)
}

// Those that come back hold nothing, since their readings have been delivered.
pub fn Ledger.put_back(edit self, removal: Removal) {
  require removal.numbers.size == @piles.size
  claim @piles.size == removal.land.stations.size
  claim every station, number in removal.numbers { @piles[number] == old @piles[station] }
  claim every number, pile in @piles { removal.numbers.has(number) or pile.is_empty() }
  claim @deliveries == old @deliveries and @taken == old @taken and @by_hand == old @by_hand

  var piles = List.filled(removal.land.stations.size, List<Reading>())
  for station, pile in @piles {
    invariant piles.size == removal.land.stations.size
    invariant every k in 0..station { piles[removal.numbers[k]] == @piles[k] }
    invariant every number, placed in piles {
      placed.is_empty() or any k in 0..station { removal.numbers[k] == number }
    }

    // Each pile goes to an empty place, so no reading is lost or doubled.
    invariant piles.sum(it => it.size) == @piles[..station].sum(it => it.size)
    invariant every serial: Int {
      piles.sum(it => copies(it, serial)) == @piles[..station].sum(it => copies(it, serial))
    }

    piles[removal.numbers[station]] = pile
  }

  @piles = piles
}
