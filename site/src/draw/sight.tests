import ../rules/helpers { at }
import ../rules/land { Hill }
import ../world/places { point_of }

test "rings are drawn where the rules say that a signal arrives" (a: i8, b: i8, c: i8, d: i8) {
  (from, to) = (at(a, b), at(Int(c) * 2, Int(d) * 2))
  hill = Hill { center: at(10, 20), radius: 70 }
  land = Land { stations: [from], hills: [hill], range: 320 }
  clear = clearness(obstacles(land, from).items(), point_of(from), point_of(to))

  // Between these is the soft edge of a shadow, which may fall on either side.
  if clear > 0.95 { expect not hill.blocks(from, to) }
  if clear < 0.05 { expect hill.blocks(from, to) }
}
