// The relay tree. Each sensor that can get a message to the base passes its readings to one
// neighbor, its relay, which is a hop nearer.
import ./land { Land, Station, base }

// Both lists have an item for each station. A sensor that's cut off has no hops and no relay, and
// the base has no relay.
pub data Tree { hops: List<Size?>, relays: List<Station?> }

// A station within reach of one that has a route has a route too, at most one hop longer.
pub spec fn leaves_nobody_out(land: Land, hops: [Size?]) -> Bool {
  hops.size == land.stations.size and hops[base] == 0 and every from in 0..hops.size {
    every to in 0..hops.size {
      if hops[to] is some(rest) and land.reaches(from, to) {
        hops[from] is some(count) and count <= rest + 1
      }
    }
  }
}

// A relay can hear its sensor and is one hop nearer, so following relays leads to the base.
pub spec fn Tree.spans(self, land: Land) -> Bool {
  leaves_nobody_out(land, @hops) and @relays.size == @hops.size and every from in 0..@hops.size {
    if @relays[from] is some(to) {
      to < @hops.size
        and land.reaches(from, to)
        and @hops[to] is some(rest)
        and @hops[from] == rest + 1
    } else {
      from == base or @hops[from] is none
    }
  }
}

pub fn Tree.new(land: Land) -> Tree {
  claim result.spans(land)

  hops = count_hops(land)
  Tree { hops, relays: List.filled_by(hops.size, from => nearest_relay(land, hops, from)) }
}

spec fn is_next_hop(land: Land, hops: [Size?], from: Station, to: Station) -> Bool {
  land.reaches(from, to) and hops[to] is some(rest) and hops[from] == rest + 1
}

// Spreads out from the base, a hop at a time.
fn count_hops(land: Land) -> List<Size?> {
  claim leaves_nobody_out(land, result)
  claim every from in 1..result.size {
    result[from] is none or any to in 0..result.size { is_next_hop(land, result, from, to) }
  }

  var hops: List<Size?> = List.filled(land.stations.size, none), depth: Size = 0
  hops[base] = 0
  while hops.has(depth) {
    invariant every found in hops { (found else 0) <= depth }
    invariant every from in 0..hops.size {
      every to in 0..hops.size {
        if hops[to] is some(rest) and rest < depth and land.reaches(from, to) {
          hops[from] is some(count) and count <= rest + 1
        }
      }
    }

    hops = List.filled_by(hops.size, from => {
      if hops[from] is none and nearest_at(land, hops, from, depth) is not none {
        depth + 1
      } else {
        hops[from]
      }
    })

    depth += 1
  }

  hops
}

fn nearest_relay(land: Land, hops: [Size?], from: Station) -> Station? {
  count = try hops[from]
  if count == 0 { none } else { nearest_at(land, hops, from, count - 1) }
}

// The nearest station that can hear `from`, of those that are `depth` hops from the base.
fn nearest_at(land: Land, hops: [Size?], from: Station, depth: Size) -> Station? {
  claim if result is some(to) {
    to < hops.size and hops[to] == depth and land.reaches(from, to)
  } else {
    every to in 0..hops.size { not (hops[to] == depth and land.reaches(from, to)) }
  }

  var nearest: Station? = none
  for to in 0..hops.size {
    if hops[to] != depth or not land.reaches(from, to) { continue }
    if nearest is some(best)
        and land.distance_squared(from, best) <= land.distance_squared(from, to) {
      continue
    }

    nearest = to
  }

  nearest
}

// The stations that a sensor's readings visit, from the sensor itself to the base.
pub fn Tree.route(self, from: Station) -> List<Station> {
  var route: List<Station> = [from], last = from
  while @relays[last] is some(next) {
    route.push(next)
    last = next
  }

  route
}

// For each station, how many other sensors' readings pass through it.
pub fn Tree.dependents(self) -> List<Size> {
  var counts: List<Size> = List.filled(@relays.size, 0)
  for sensor in 0..@relays.size {
    for relay in @route(sensor)[1..] { counts[relay] += 1 }
  }

  counts
}

// A chain of stations that ends at the base, in which each can be heard by the next.
pub spec fn is_path_to_base(land: Land, path: [Station]) -> Bool {
  path.last() == base
    and path.all(station => station < land.stations.size)
    and every k in 1..path.size { land.reaches(path[k - 1], path[k]) }
}

// If a station has any path at all to the base, the tree has a route for it that's no longer.
pub proof fn finds_every_path(land: Land, tree: Tree, path: [Station]) {
  require tree.spans(land) and is_path_to_base(land, path)
  claim tree.hops[path[0]] is some(count) and count < path.size

  if path.size > 1 { finds_every_path(land, tree, path[1..]) }
}
