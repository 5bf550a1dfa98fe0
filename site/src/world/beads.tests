import ../rules/helpers { at, chain, random_land }

// Sensor 2, which stands 200 meters east of the base, holds three readings.
fn sample() -> (Survey, Beads) {
  var survey = Survey(chain(2), :one_each), beads = Beads()
  for _ in 0..3 { survey.take_reading(2, :fair) }
  beads.follow(survey, 9)
  (survey, beads)
}

fn are_near(beads: Beads, x: F32) -> Bool {
  beads.all().size == 3 and beads.all().all(bead => (bead.position - vec2(x, 0)).length() < 15)
}

test "beads follow their readings from pile to pile, and into the barn" {
  var (survey, beads) = sample()
  expect are_near(beads, 200)

  for _ in 0..2 { _ = survey.play_slot() }
  beads.follow(survey, 0.35)
  expect beads.all().all(bead => 115 < bead.position.x < 185)
  beads.follow(survey, 0.5)
  expect are_near(beads, 100)

  _ = survey.play_slot()
  beads.follow(survey, 0.55)
  expect beads.all().size == 3 and beads.all().all(bead => bead.position.x < 20)
  beads.follow(survey, 0.3)
  expect beads.all().is_empty()
}

test "the beads of a sensor that's picked up fly to the barn" {
  var (survey, beads) = sample()
  survey.remove_sensor(2)
  beads.follow(survey, 0.55)
  expect beads.all().size == 3 and beads.all().all(bead => bead.position.x < 40)
}

test "picking up one sensor doesn't throw another's beads in the air" {
  var (survey, beads) = sample()
  survey.remove_sensor(1)
  beads.follow(survey, 0.3)
  expect are_near(beads, 200) and beads.all().all(bead => bead.lift() == 0)
}

type Change = remove(u8) | add(i8, i8) | move(u8, i8, i8) | put_back

test "as the land is changed, a bead only flies if its reading has been delivered" (
  seed: u32,
  changes: List<Change>,
) {
  var survey = Survey(random_land(seed), :one_each), beads = Beads()
  for sensor in 1..survey.plan.land.stations.size { survey.take_reading(sensor, :fair) }
  beads.follow(survey, 9)
  for change in changes {
    var land = survey.plan.land
    count = land.stations.size
    match change {
      :remove(which) => if count > 1 { survey.remove_sensor(1 + Int(which) % (count - 1)) }
      :put_back => survey.put_back()
      :add(x, y) => survey.add_sensor(at(x, y))
      :move(which, x, y) => {
        land.stations[Int(which) % count] = at(x, y)
        survey.rearrange(land)
      }
    }

    beads.follow(survey, 0.1)
    expect beads.all().all(bead => bead.holder == base or bead.lift() == 0)
  }
}

test "no bead in a pile hides another" {
  var survey = Survey(chain(9), :one_each), beads = Beads()
  for _ in 0..70 { survey.take_reading(1, :fair) }
  beads.follow(survey, 9)
  all = beads.all()
  expect all.size == 70
  for bead in all {
    expect all.count(other => (other.position - bead.position).length() < 6) == 1
  }
}
