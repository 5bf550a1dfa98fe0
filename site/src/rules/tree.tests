import ./helpers { at, chain, random_land }
import ./land { Hill, Spot }

test "a row of sensors passes readings along" {
  tree = Tree(chain(3))
  expect tree.route(3) == [3, 2, 1, 0]
  expect tree.dependents() == [3, 2, 1, 0]
}

test "a base on its own is a tree" { expect Tree(chain(0)) == Tree { hops: [0], relays: [none] } }

test "a sensor chooses the nearest of the relays that are a hop closer" {
  land = Land {
    stations: [at(0, 0), at(90, -30), at(90, 30), at(160, 20), at(170, 25)],
    range: 100,
  }

  expect Tree(land).relays == [none, 0, 0, 2, 2]
}

test "readings go around a hill, and a sensor with no way around is cut off" {
  hills = [Hill { center: at(80, 0), radius: 40 }]
  expect Tree(Land { stations: [at(0, 0), at(160, 0), at(80, 120)], hills }).route(1) == [1, 2, 0]
  expect Tree(Land { stations: [at(0, 0), at(160, 0)], hills }).hops == [0, none]
}

test "a relay's dependents are those of all its branches, and a cut-off sensor has none" {
  // Stations 2 and 3 both speak to 1, and 4 speaks to 3. Stations 5 and 6 only have each other.
  stations: List<Spot> = [
    at(0, 0), at(100, 0), at(200, 0), at(100, 100), at(100, 200), at(900, 0), at(950, 0),
  ]
  expect Tree(Land { stations, range: 100 }).dependents() == [4, 3, 0, 1, 0, 0, 0]
}

// Tries every shortcut until none helps.
fn plain_hops(land: Land) -> List<Size?> {
  count = land.stations.size
  var hops = List.filled_by(count, station => if station == base { 0 } else { count })
  for _ in 0..count {
    for from in 0..count {
      for to in 0..count {
        if hops[to] + 1 < hops[from] and land.reaches(from, to) { hops[from] = hops[to] + 1 }
      }
    }
  }

  hops.map(found => if found < count { Size.of(found) } else { none })
}

test "every route is as short as a plain search finds" (seed: u32) {
  land = random_land(seed)
  tree = Tree(land)
  expect tree.hops == plain_hops(land)
  for station, hops in tree.hops { expect tree.route(station).size == (hops else 0) + 1 }
}
