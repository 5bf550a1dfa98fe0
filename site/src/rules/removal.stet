// What it takes to put back one click or drag of Remove.
import ./land { Land, Station, base }

must only panic explicitly

// `land` is as the click or drag found it, and `numbers` has the number that each station that's
// left had there. The other two go by those old numbers, and are filled in as each sensor goes: its
// count of misses, and the number of the round that was under way if it had spoken in it.
pub type Removal {
  pub readonly land: Land,
  pub readonly numbers: List<Station>,
  pub readonly missed_by: List<Int>,
  pub readonly spoke_in: List<Int?>,
}
  claim @missed_by.size == @spoke_in.size == @land.stations.size
  claim is_numbering(@numbers, @land.stations.size)

// The base keeps its number, and each sensor has its own, among this many stations.
pub spec fn is_numbering(numbers: [Station], stations: Int) -> Bool {
  numbers.size >= 1 and numbers[base] == base and every station, number in numbers {
    number < stations and every earlier in 0..station { numbers[earlier] != number }
  }
}

pub fn Removal.new(take land: Land) -> Removal {
  claim result.land == land and result.numbers == range_list(0, land.stations.size)

  count = land.stations.size
  Removal {
    land,
    numbers: List.filled_by(count, station => station),
    missed_by: List.filled(count, 0),
    spoke_in: List.filled(count, none),
  }
}

// Each station of that land stands where the one with its old number did.
pub spec fn Removal.leaves(self, rest: Land) -> Bool {
  @numbers.size == rest.stations.size
    and every station, number in @numbers { @land.stations[number] == rest.stations[station] }
}

// The sensor is noted under its old number, no other's note changes, and the last station takes its
// position.
pub spec fn notes_sensor(
  before: Removal,
  after: Removal,
  sensor: Station,
  missed: Int,
  spoke_in: Int?,
) -> Bool {
  number = before.numbers[sensor]
  after.land == before.land
    and after.numbers == before.numbers.swap_removed(sensor)
    and after.missed_by == before.missed_by.with_item_at(number, missed)
    and after.spoke_in == before.spoke_in.with_item_at(number, spoke_in)
}

pub fn Removal.remove_sensor(edit self, sensor: Station, missed: Int, spoke_in: Int?) {
  require base < sensor < @numbers.size
  claim notes_sensor(old self, self, sensor, missed, spoke_in)

  number = @numbers.swap_remove(sensor)
  @missed_by[number] = missed
  @spoke_in[number] = spoke_in
}

// Each station that stayed has its item under its old number, and the rest have those of `others`.
pub fn renumbered<T: Copy + Equal>(
  stayed: [T],
  numbers: [Station],
  take others: List<T>,
) -> List<T> {
  proved require stayed.size == numbers.size and is_numbering(numbers, others.size)
  claim result.size == old others.size
  claim every station, number in numbers { result[number] == stayed[station] }
  claim every number, item in old others { numbers.has(number) or result[number] == item }

  for station, item in stayed { others[numbers[station]] = item }
  others
}
