import ./helpers { at }

test "speech carries to the end of the range, and noise half as far again" {
  land = Land { stations: [at(0, 0), at(60, 80), at(101, 0), at(-90, 120), at(0, 151)], range: 100 }
  expect [1, 2, 3, 4].map(to => land.reaches(0, to)) == [true, false, false, false]
  expect [1, 2, 3, 4].map(to => land.disturbs(0, to)) == [true, true, true, false]
}

test "at an odd range, noise carries through the last half meter" {
  // Noise ends at 157.5 meters. These are 157.46 and 157.54 meters from the base.
  land = Land { stations: [at(0, 0), at(157, 12), at(157, 13)], range: 105 }
  expect land.disturbs(1, 0) and not land.disturbs(2, 0)
}

test "at every range, speech and noise end where a tape measure says" {
  for range in 100..=320 {
    for x in [range - 1, range, range * 3 / 2 - 1, range * 3 / 2] {
      for y in 0..50 {
        land = Land { stations: [at(-7, 3), at(x - 7, 3 - y)], range }
        meters = F64(x * x + y * y).sqrt()
        expect land.reaches(1, 0) == (meters <= F64(range))
        expect land.disturbs(1, 0) == (meters <= F64(range) * 1.5)
      }
    }
  }
}

test "a hill stops both speech and noise" {
  land = Land { stations: [at(-60, 0), at(60, 0)], hills: [Hill { center: at(0, 0), radius: 30 }] }
  expect not land.reaches(0, 1) and not land.disturbs(0, 1)
}

const knoll = Hill { center: Spot { x: 0, y: 0 }, radius: 30 }

expect knoll.blocks(at(-60, 29), at(60, 29))
expect not knoll.blocks(at(-60, 30), at(60, 30))  // This one only grazes it.
expect not knoll.blocks(at(40, 0), at(90, 0))     // The hill is behind the speaker.
expect not knoll.blocks(at(-14, 0), at(90, 0))    // The speaker stands on the summit.
expect knoll.blocks(at(-15, 0), at(90, 0))        // The speaker is on the far slope.
expect not knoll.blocks(at(15, 0), at(90, 0))     // The speaker is on the near slope.
expect not knoll.blocks(at(50, 0), at(50, 0))

test "a hill blocks a path in both directions or in neither" (hill: Hill, from: Spot, to: Spot) {
  expect hill.blocks(from, to) == hill.blocks(to, from)
}

// How far from the hill's center someone is at each step of a walk from one spot to the other.
fn walk(hill: Hill, from: Spot, to: Spot) -> List<F64> {
  List.filled_by(1001, step => {
    x = F64(from.x - hill.center.x) + F64((to.x - from.x) * step) / 1000.0
    y = F64(from.y - hill.center.y) + F64((to.y - from.y) * step) / 1000.0
    (x * x + y * y).sqrt()
  })
}

test "a path is blocked just if walking it goes up the hill and down again" (
  a: i8,
  b: i8,
  c: i8,
  d: i8,
) {
  hill = Hill { center: at(7, -5), radius: 45 }
  distances = walk(hill, at(a, b), at(c, d))
  nearest = distances.min() else panic("a walk has steps")
  nearer_end = min(distances[0], distances[1000])

  // A walk in steps can't tell if a path just grazes the hill, or turns within a step of its end.
  end_slope = min((distances[1] - distances[0]).abs(), (distances[999] - distances[1000]).abs())
  if (nearest - 45.0).abs() < 0.01 or end_slope < 0.003 { return }
  expect hill.blocks(at(a, b), at(c, d))
    == (nearest < 45.0 and nearest < nearer_end and nearer_end > 22.5)
}
