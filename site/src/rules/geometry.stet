// What it means for a radio to be in range and in sight, for the claims in land.stet. None of this
// runs, and it shares no helper with the code that it checks.
import ./land { Hill, Land, Spot, Station }

spec fn square(n: Int) -> Int { n * n }

pub spec fn gap_squared(a: Spot, b: Spot) -> Int { square(a.x - b.x) + square(a.y - b.y) }

pub spec fn is_in_sight(land: Land, from: Station, to: Station) -> Bool {
  every hill in land.hills {
    not is_in_the_way(hill, land.stations[from], land.stations[to])
  }
}

// Neither radio is on the summit, and someone who walks straight between them has to climb.
pub spec fn is_in_the_way(hill: Hill, from: Spot, to: Spot) -> Bool {
  4 * gap_squared(hill.center, from) >= square(hill.radius)
    and 4 * gap_squared(hill.center, to) >= square(hill.radius)
    and any steps: Int {
      any step in 1..steps { has_climbed(hill, from, to, step, steps) }
    }
}

// After `step` of the walk's `steps`, they're on the hill, and nearer its top than either radio is.
spec fn has_climbed(hill: Hill, from: Spot, to: Spot, step: Int, steps: Int) -> Bool {
  gap = gap_on_walk(hill, from, to, step, steps)
  gap < square(hill.radius) * square(steps)
    and gap < gap_squared(hill.center, from) * square(steps)
    and gap < gap_squared(hill.center, to) * square(steps)
}

// The square of the walker's distance from the hill's top, which is scaled by `steps` to be whole.
spec fn gap_on_walk(hill: Hill, from: Spot, to: Spot, step: Int, steps: Int) -> Int {
  square((from.x - hill.center.x) * steps + (to.x - from.x) * step)
    + square((from.y - hill.center.y) * steps + (to.y - from.y) * step)
}

// ## Why `Hill.blocks` needn't take the walk
//
// `length`, `start` and `edge` are squares: of the path's length, of the distance from its start to
// the hill's top, and of the hill's radius. `along` and `aside` are as in `Hill.blocks`.

spec fn is_crossed(length: Int, along: Int, aside: Int, edge: Int) -> Bool {
  0 < along < length and square(aside) < edge * length
}

// A walk is highest where it passes the hill's top, so that's the only point to look at.
pub proof fn peak_decides(hill: Hill, from: Spot, to: Spot, along: Int, aside: Int) {
  spec (path_x, path_y) = (to.x - from.x, to.y - from.y)
  spec (hill_x, hill_y) = (hill.center.x - from.x, hill.center.y - from.y)
  spec (length, edge) = (gap_squared(from, to), square(hill.radius))

  require along == path_x * hill_x + path_y * hill_y and aside == path_x * hill_y - path_y * hill_x

  claim if is_crossed(length, along, aside, edge) { has_climbed(hill, from, to, along, length) }
  claim every steps: Int {
    every step in 1..steps {
      if has_climbed(hill, from, to, step, steps) { is_crossed(length, along, aside, edge) }
    }
  }

  start = gap_squared(hill.center, from)
  prove start * length == square(along) + square(aside)
  prove gap_squared(hill.center, to) == start - 2 * along + length
  walk_is_a_parabola(hill, from, to, along, along, length)
  if is_crossed(length, along, aside, edge) { peak_is_a_climb(length, along, aside, start, edge) }
  prove every steps: Int {
    every step in 1..steps {
      if has_climbed(hill, from, to, step, steps) { is_crossed(length, along, aside, edge) }
    }
  } by {
    walk_is_a_parabola(hill, from, to, along, step, steps)
    climb_has_a_peak(length, along, aside, start, edge, step, steps)
  }
}

spec fn parabola(length: Int, along: Int, start: Int, step: Int, steps: Int) -> Int {
  square(step) * length - 2 * step * steps * along + square(steps) * start
}

proof fn walk_is_a_parabola(hill: Hill, from: Spot, to: Spot, along: Int, step: Int, steps: Int) {
  require along
    == (to.x - from.x) * (hill.center.x - from.x) + (to.y - from.y) * (hill.center.y - from.y)
  claim gap_on_walk(hill, from, to, step, steps)
    == parabola(gap_squared(from, to), along, gap_squared(hill.center, from), step, steps)
}

proof fn peak_is_a_climb(length: Int, along: Int, aside: Int, start: Int, edge: Int) {
  spec (gap, end) = (parabola(length, along, start, along, length), start - 2 * along + length)

  require start * length == square(along) + square(aside) and is_crossed(length, along, aside, edge)

  claim gap < edge * square(length) and gap < start * square(length) and gap < end * square(length)

  // At the peak, all of the gap is to the side.
  prove gap == square(aside) * length
}

proof fn climb_has_a_peak(
  length: Int,
  along: Int,
  aside: Int,
  start: Int,
  edge: Int,
  step: Int,
  steps: Int,
) {
  spec (gap, end) = (parabola(length, along, start, step, steps), start - 2 * along + length)

  require 0 < step < steps and length >= 0 and start * length == square(along) + square(aside)
  require gap < edge * square(steps) and gap < start * square(steps) and gap < end * square(steps)

  claim is_crossed(length, along, aside, edge)

  // A point that's higher than both ends puts the peak between them.
  scaling_keeps_order(step * length, 2 * steps * along, step)
  prove 0 < along
  prove along < length

  // No point is higher than the peak, so that's on the hill too.
  prove gap * length == square(step * length - steps * along) + square(aside) * square(steps)
  scaling_keeps_order(gap, edge * square(steps), length)
  scaling_keeps_order(square(aside), edge * length, square(steps))
}
