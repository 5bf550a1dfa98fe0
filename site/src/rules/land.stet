// The prairie as a radio sees it: where the stations and hills are, and who can hear whom. All
// lengths are whole meters, so that every answer here is exact.
import json { Json }
import ./geometry { gap_squared, is_in_sight, is_in_the_way, peak_decides }

must only panic explicitly

// The prairie reaches this far from its middle in each direction.
pub const half_width = 1500

pub const least_radius = 20
pub const most_radius = 160
pub const least_range = 100
pub const most_range = 320

pub type Meters = Int where -half_width <= it <= half_width
pub type Radius = Int where least_radius <= it <= most_radius
pub type Range = Int where least_range <= it <= most_range
type HalfMeters = Int where 0 <= it <= 4 * half_width

pub data Spot is Json { x: Meters, y: Meters }
pub data Hill is Json { center: Spot, radius: Radius }

// A station is the base or a sensor, and is known by its position in `Land.stations`.
pub type Station = Size
pub const base: Station = 0

// `range` is how far away a radio can be understood.
pub data Land is Json { stations: List<Spot>, hills: List<Hill> = [], range: Range = 170 }
  where stations.size >= 1

pub fn Spot.distance_squared(self, other: Spot) -> Int {
  (@x - other.x) * (@x - other.x) + (@y - other.y) * (@y - other.y)
}

// A hill's summit is its inner half, and the rest is its slope.
pub fn Hill.has_on_summit(self, spot: Spot) -> Bool {
  4 * @center.distance_squared(spot) < @radius * @radius
}

// A hill blocks a signal that would have to cross it, unless one of the radios is on its summit.
pub fn Hill.blocks(self, from: Spot, to: Spot) -> Bool {
  claim result == is_in_the_way(self, from, to)

  (path_x, path_y) = (to.x - from.x, to.y - from.y)
  (hill_x, hill_y) = (@center.x - from.x, @center.y - from.y)
  length_squared = from.distance_squared(to)

  // These are the hill's distances along the path and to its side, each times the path's length.
  along = path_x * hill_x + path_y * hill_y
  aside = path_x * hill_y - path_y * hill_x

  proof peak_decides(self, from, to, along, aside)

  0 < along < length_squared
    and aside * aside < @radius * @radius * length_squared
    and not @has_on_summit(from)
    and not @has_on_summit(to)
}

pub fn Land.distance_squared(self, from: Station, to: Station) -> Int {
  require from < @stations.size and to < @stations.size

  @stations[from].distance_squared(@stations[to])
}

// A signal that's too faint to understand can still ruin another, out to half as far again. That's
// counted in half meters, since at an odd range it isn't a whole number of meters.
pub fn Land.noise_half_meters(self) -> Int { @range * 3 }

fn Land.carries(self, from: Station, to: Station, half_meters: HalfMeters) -> Bool {
  require from < @stations.size and to < @stations.size

  (here, there) = (@stations[from], @stations[to])
  4 * here.distance_squared(there) <= half_meters * half_meters
    and not @hills.any(hill => hill.blocks(here, there))
}

// Whether `to` understands `from`, provided that nobody else drowns it out.
pub fn Land.reaches(self, from: Station, to: Station) -> Bool {
  require from < @stations.size and to < @stations.size
  claim result
    == (gap_squared(@stations[from], @stations[to]) <= @range * @range
      and is_in_sight(self, from, to))

  @carries(from, to, 2 * @range)
}

// Whether `from` ruins any other message that `to` is listening to.
pub fn Land.disturbs(self, from: Station, to: Station) -> Bool {
  require from < @stations.size and to < @stations.size
  claim result
    == (4 * gap_squared(@stations[from], @stations[to]) <= 9 * @range * @range
      and is_in_sight(self, from, to))

  @carries(from, to, @noise_half_meters())
}

// If one radio can hear another, then it can be heard by it too.
pub proof fn hearing_is_mutual(land: Land, from: Station, to: Station) {
  require from < land.stations.size and to < land.stations.size
  claim land.reaches(from, to) == land.reaches(to, from)
  claim land.disturbs(from, to) == land.disturbs(to, from)
}

// Whatever a station can understand is also loud enough to disturb it.
pub proof fn speech_is_also_noise(land: Land, from: Station, to: Station) {
  require from < land.stations.size and to < land.stations.size
  claim if land.reaches(from, to) { land.disturbs(from, to) }
}
