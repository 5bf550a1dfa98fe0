import ./helpers { at, chain }
import ./land { Hill, Spot }

fn link(from: Station, to: Station) -> Link { Link { from, to } }

test "along a row of sensors, every third one speaks together" {
  wanted = List.filled_by(6, k => link(k + 1, k))
  expect pack(chain(6), wanted).map(slot => slot.map(it => it.from)) == [[1, 4], [2, 5], [3, 6]]
}

test "noise at either receiver keeps two links apart" {
  // Station 1 is too far from station 2 to be understood there, but near enough to be heard.
  (near, far) = (link(1, 0), link(3, 2))
  land = Land { stations: [at(0, 0), at(100, 0), at(250, 0), at(350, 0)], range: 100 }
  expect pack(land, [near, far]).size == 2 and pack(land, [far, near]).size == 2
}

test "at an odd range, the very edge of the noise still keeps two links apart" {
  land = Land { stations: [at(0, 0), at(-50, 0), at(200, 12), at(157, 12)], range: 105 }
  expect pack(land, [link(1, 0), link(3, 2)]).size == 2
}

test "a hill between two links lets them share a slot" {
  stations: List<Spot> = [at(0, 0), at(0, 40), at(140, 0), at(140, 40)]
  wanted = [link(1, 0), link(3, 2)]
  expect pack(Land { stations }, wanted).size == 2
  expect pack(Land { stations, hills: [Hill { center: at(70, 20), radius: 50 }] }, wanted).size == 1
}

test "a link that's asked for twice gets two slots" {
  expect pack(chain(1), [link(1, 0), link(1, 0)]) == [[link(1, 0)], [link(1, 0)]]
}

expect pack(chain(0), []).is_empty()
