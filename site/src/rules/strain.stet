// Whether a sensor's turns can keep up with its readings, on average and in fair weather.
import ./land { Station }
import ./ledger { backlog_per_sensor }
import ./pace { Interval, readings_per_turn, tenths_of_a_second_per_slot }

must only panic explicitly

// What a sensor must send in a round, over what its turns can carry. It's kept as a fraction of
// whole numbers, so that ties and limits are exact.
pub data Strain { load: Int, capacity: Int } where load >= 0 and capacity > 0

// The most strained sensor.
pub data Bottleneck { sensor: Station, strain: Strain }

// These two are scaled by ten intervals. Their numbers are README.md's, and are written out so that
// a slip in the constants is caught.
spec fn must_send(dependents: Int, slots: Int) -> Int { (1 + dependents) * slots * 9 }

spec fn can_carry(dependents: Int, turn_count: Int, interval: Int) -> Int {
  turn_count * (if dependents == 0 { 8 } else { 12 }) * interval * 10
}

pub spec fn is_strain(
  strain: Strain,
  dependents: Int,
  turn_count: Int,
  slots: Int,
  interval: Int,
) -> Bool {
  strain.load == must_send(dependents, slots)
    and strain.capacity == can_carry(dependents, turn_count, interval)
}

pub spec fn is_higher(one: Strain, other: Strain) -> Bool {
  one.load * other.capacity > other.load * one.capacity
}

pub spec fn is_within(strain: Strain, percent: Int) -> Bool {
  100 * strain.load <= percent * strain.capacity
}

pub fn Strain.new(dependents: Size, turn_count: Size, slots: Size, interval: Interval) -> Strain {
  require turn_count > 0
  claim is_strain(result, dependents, turn_count, slots, interval)

  // A sensor that relays for nobody never holds enough to fill a turn.
  per_turn = if dependents == 0 { backlog_per_sensor } else { readings_per_turn }
  Strain {
    load: times(1 + dependents, slots * tenths_of_a_second_per_slot),
    capacity: times(turn_count * per_turn, interval * 10),
  }
}

// With 160 sensors, no product here comes within a thousandth of the largest Int.
fn times(one: Int, other: Int) -> Int {
  one.checked_mul(other) else panic("a round is far too long")
}

// It's rounded up, so it's only 100 or less if the exact strain is.
pub fn Strain.percent(self) -> Int {
  claim is_within(self, result) and not is_within(self, result - 1)

  times(100, @load).ceil_div(@capacity)
}

pub fn Strain.is_too_high(self) -> Bool {
  claim result == not is_within(self, 100)

  @load > @capacity
}

pub fn Strain.exceeds(self, other: Strain) -> Bool {
  claim result == is_higher(self, other)

  times(@load, other.capacity) > times(other.load, @capacity)
}

// The shortest interval at which the same turns would keep up, given the one that this strain is
// at. A strain goes inversely with the interval.
pub fn Strain.interval_needed(self, interval: Interval) -> Interval? {
  require @load > @capacity
  claim every other: Interval {
    (@load * interval <= @capacity * other) == (result is some(shortest) and other >= shortest)
  }

  Interval.of(times(@load, interval).ceil_div(@capacity))
}

// The lists have an item for each station, and one with no turns has no strain.
pub spec fn is_bottleneck(
  found: Bottleneck?,
  dependents: [Size],
  turn_counts: [Size],
  slots: Size,
  interval: Interval,
) -> Bool {
  worst = found else return every count in turn_counts { count == 0 }
  worst.sensor < turn_counts.size
    and turn_counts[worst.sensor] > 0
    and is_strain(
      worst.strain,
      dependents[worst.sensor],
      turn_counts[worst.sensor],
      slots,
      interval,
    )
    and every sensor, count in turn_counts {
      if count > 0 {
        outranks(
          worst,
          sensor,
          must_send(dependents[sensor], slots),
          can_carry(dependents[sensor], count, interval),
        )
      }
    }
}

// Its strain is higher than this sensor's, or else the same, and its number is no higher.
spec fn outranks(worst: Bottleneck, sensor: Int, load: Int, capacity: Int) -> Bool {
  margin = worst.strain.load * capacity - load * worst.strain.capacity
  margin > 0 or (margin == 0 and worst.sensor <= sensor)
}

pub fn find_bottleneck(
  dependents: [Size],
  turn_counts: [Size],
  slots: Size,
  interval: Interval,
) -> Bottleneck? {
  require dependents.size == turn_counts.size
  claim is_bottleneck(result, dependents, turn_counts, slots, interval)

  var worst: Bottleneck? = none
  for sensor, count in turn_counts {
    invariant is_bottleneck(worst, dependents, turn_counts[..sensor], slots, interval)

    if count == 0 { continue }
    strain = Strain(dependents[sensor], count, slots, interval)
    if worst is some(it) and not strain.exceeds(it.strain) { continue }

    worst = Bottleneck { sensor, strain }
  }

  worst
}
