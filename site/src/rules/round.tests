import ./helpers { chain }

// The round's number and its speakers, for each of the next few slots.
fn play(edit round: Round, plan: Plan, count: Size) -> List<(Int, List<Station>)> {
  var heard = List<(Int, List<Station>)>()
  for _ in 0..count {
    slot = round.advance(plan)
    heard.push((round.number, slot.map(link => link.from)))
  }

  heard
}

test "the round repeats" {
  var round = Round(5)
  expect play(edit round, Plan(chain(4), :one_each), 5)
    == [(1, [1, 4]), (1, [2]), (1, [3]), (2, [1, 4]), (2, [2])]
}

test "a sensor whose slot has gone by when it arrives still speaks in that round" {
  var round = Round(4)
  expect play(edit round, Plan(chain(3), :one_each), 2) == [(1, [1]), (1, [2])]
  round.add_sensor()
  expect play(edit round, Plan(chain(4), :one_each), 5)
    == [(1, [3]), (1, [1, 4]), (1, [2]), (1, [3]), (2, [1, 4])]
}

test "a make-up goes back only as far as the first slot that's owed" {
  var round = Round(5)
  _ = play(edit round, Plan(chain(4), :one_each), 3)
  round.add_sensor()
  expect play(edit round, Plan(chain(5), :one_each), 3) == [(1, [2, 5]), (1, [3]), (2, [1, 4])]
}

test "a round that has shrunk past its place starts over" {
  var round = Round(4)
  _ = play(edit round, Plan(chain(3), :one_each), 3)
  round.remove_sensor(3)
  round.remove_sensor(2)
  expect play(edit round, Plan(chain(1), :one_each), 2) == [(2, [1]), (3, [1])]
}
