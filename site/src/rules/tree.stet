// The relay tree. Each sensor that can get a message to the base passes its readings to one
// neighbor, its relay, which is a hop nearer.
import ./geometry { gap_squared }
import ./land { Land, Station, base }

must only panic explicitly

// Both lists have an item for each station. A sensor that's cut off has no hops and no relay, and
// the base has no relay.
pub type Tree { pub readonly hops: List<Size?>, pub readonly relays: List<Station?> }
  claim @relays.size == @hops.size >= 1 and @hops[base] == 0
  // A relay is one hop nearer, so following relays leads to the base.
  claim every from, relay in @relays {
    if relay is some(to) {
      to < @hops.size and @hops[to] is some(rest) and @hops[from] == rest + 1
    } else {
      from == base or @hops[from] is none
    }
  }

// A station within reach of one that has a route has a route too, at most one hop longer.
pub spec fn leaves_nobody_out(land: Land, hops: [Size?]) -> Bool {
  hops.size == land.stations.size and hops[base] == 0 and every from in 0..hops.size {
    every to in 0..hops.size {
      if hops[to] is some(rest) and land.reaches(from, to) {
        hops[from] is some(count) and count <= rest + 1
      }
    }
  }
}

// The tree leaves nobody out, and each relay can hear its sensor.
pub spec fn Tree.spans(self, land: Land) -> Bool {
  leaves_nobody_out(land, @hops) and every from, relay in @relays {
    if relay is some(to) { land.reaches(from, to) }
  }
}

// Of the stations that are a hop closer and can hear a sensor, none is nearer than its relay.
pub spec fn Tree.picks_nearest(self, land: Land) -> Bool {
  every from, relay in @relays {
    every other in 0..@hops.size {
      if relay is some(to) and is_next_hop(land, @hops, from, other) {
        gap_squared(land.stations[from], land.stations[to])
          <= gap_squared(land.stations[from], land.stations[other])
      }
    }
  }
}

pub fn Tree.new(land: Land) -> Tree {
  claim result.spans(land) and result.picks_nearest(land)

  hops = count_hops(land)
  Tree { hops, relays: List.filled_by(hops.size, from => nearest_relay(land, hops, from)) }
}

spec fn is_next_hop(land: Land, hops: [Size?], from: Station, to: Station) -> Bool {
  land.reaches(from, to) and hops[to] is some(rest) and hops[from] == rest + 1
}

// Spreads out from the base, a hop at a time.
fn count_hops(land: Land) -> List<Size?> {
  claim leaves_nobody_out(land, result)
  claim every from in 1..result.size {
    result[from] is none or any to in 0..result.size { is_next_hop(land, result, from, to) }
  }

  var hops: List<Size?> = List.filled(land.stations.size, none), depth: Size = 0
  hops[base] = 0
  while hops.has(depth) {
    // Every depth so far has a station, so there can't be more depths than stations.
    decreases hops.size - depth
    invariant hops.count(found => found is some(count) and count < depth) >= depth
    invariant every found in hops { (found else 0) <= depth }
    invariant every from in 0..hops.size {
      every to in 0..hops.size {
        if hops[to] is some(rest) and rest < depth and land.reaches(from, to) {
          hops[from] is some(count) and count <= rest + 1
        }
      }
    }

    hops = List.filled_by(hops.size, from => {
      if hops[from] is none and nearest_at(land, hops, from, depth) is not none {
        depth + 1
      } else {
        hops[from]
      }
    })

    depth += 1
  }

  hops
}

fn nearest_relay(land: Land, hops: [Size?], from: Station) -> Station? {
  require from < hops.size == land.stations.size

  count = try hops[from]
  if count == 0 { none } else { nearest_at(land, hops, from, count - 1) }
}

// The nearest station that can hear `from`, of those that are `depth` hops from the base.
fn nearest_at(land: Land, hops: [Size?], from: Station, depth: Size) -> Station? {
  require from < hops.size == land.stations.size
  claim if result is some(to) {
    to < hops.size and hops[to] == depth and land.reaches(from, to)
  } else {
    every to in 0..hops.size { not (hops[to] == depth and land.reaches(from, to)) }
  }

  claim every other in 0..hops.size {
    if result is some(to) and hops[other] == depth and land.reaches(from, other) {
      land.distance_squared(from, to) <= land.distance_squared(from, other)
    }
  }

  var nearest: Station? = none
  for to in 0..hops.size {
    if hops[to] != depth or not land.reaches(from, to) { continue }
    if nearest is some(best)
        and land.distance_squared(from, best) <= land.distance_squared(from, to) {
      continue
    }

    nearest = to
  }

  nearest
}

spec fn Tree.depth(self, station: Int) -> Int {
  if @hops.get(station) is some(some(count)) { count } else { 0 }
}

// Whether the readings that leave `from` go on to visit `station`.
pub spec fn Tree.leads(self, from: Int, station: Int) -> Bool {
  decreases @depth(from)
  claim if result {
    @hops.get(station) is some(some(count)) and count < @depth(from)
  }

  relay = @relays.get(from) else return false
  relay is some(to) and (to == station or @leads(to, station))
}

// How many other sensors' readings pass through this station.
pub spec fn Tree.load(self, station: Int) -> Int {
  range_list(0, @relays.size).count(sensor => @leads(sensor, station))
}

// The stations that a sensor's readings visit, from the sensor itself to the base.
pub fn Tree.route(self, from: Station) -> List<Station> {
  require from < @relays.size
  claim terminates
  claim result.size == 1 + (@hops[from] else 0) and result[0] == from
  claim every k in 1..result.size { @relays[result[k - 1]] == result[k] }
  claim every station: Station {
    result[1..].count(it => it == station) == Int(@leads(from, station))
  }

  var route: List<Station> = [from], last = from
  while @relays[last] is some(next) {
    decreases @depth(last)
    invariant route.size + @depth(last) == 1 + @depth(from)
    invariant last < @relays.size
      and route.size >= 1
      and route[0] == from
      and route[route.size - 1] == last
    invariant every station: Station {
      route[1..].count(it => it == station) + Int(@leads(last, station))
        == Int(@leads(from, station))
    }

    route.push(next)
    last = next
  }

  route
}

// For each station, how many other sensors' readings pass through it.
pub fn Tree.dependents(self) -> List<Size> {
  claim result.size == @relays.size
  claim every station, count in result { count == @load(station) }

  var counts: List<Size> = List.filled(@relays.size, 0)
  for sensor in 0..@relays.size {
    // The counts take in the sensors before this one, and its route adds one to each of its relays.
    invariant counts.size == @relays.size
    invariant every station, count in counts {
      count == range_list(0, sensor).count(other => @leads(other, station))
    }

    spec before = counts
    onward = @route(sensor)[1..]
    for at, relay in onward {
      invariant every station, count in counts {
        count == before[station] + onward[..at].count(it => it == station)
      }

      counts[relay] += 1
    }
  }

  counts
}

// A chain of stations that ends at the base, in which each can be heard by the next.
pub spec fn is_path_to_base(land: Land, path: [Station]) -> Bool {
  path.last() == base
    and path.all(station => station < land.stations.size)
    and every k in 1..path.size { land.reaches(path[k - 1], path[k]) }
}

// If a station has any path at all to the base, the tree has a route for it that's no longer.
pub proof fn finds_every_path(land: Land, tree: Tree, path: [Station]) {
  require tree.spans(land) and is_path_to_base(land, path)
  claim tree.hops[path[0]] is some(count) and count < path.size

  if path.size > 1 { finds_every_path(land, tree, path[1..]) }
}

// Every sensor that has a route depends on the base, and nobody depends on one that's cut off.
pub proof fn routes_end_at_the_base(tree: Tree, sensor: Station) {
  require 0 < sensor < tree.hops.size
  claim tree.leads(sensor, base) == (tree.hops[sensor] is not none)
  claim if tree.hops[sensor] is none {
    every other: Int { not tree.leads(other, sensor) }
  }
}
