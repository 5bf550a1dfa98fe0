fn serials(ledger: Ledger) -> List<List<Int>> {
  ledger.piles.map(pile => pile.map(reading => reading.serial))
}

// Sensor 1 holds reading 0, and sensor 2 holds readings 1 to 3.
fn sample() -> Ledger {
  var ledger = Ledger(3)
  for sensor in [1, 2, 2, 2] { ledger.record(sensor, :fair, 0) }
  ledger
}

test "the oldest readings go first, and join the back of the relay's pile" {
  var ledger = sample()
  _ = ledger.pass(2, 1, 2)
  expect serials(ledger) == [[], [0, 1, 2], [3]]
  expect (ledger.delivered, ledger.waiting()) == (0, 4)
}

test "readings that reach the base are delivered" {
  var ledger = sample()
  expect ledger.pass(2, base, 6).map(reading => reading.serial) == [1, 2, 3]
  expect serials(ledger) == [[], [0], []]
  expect (ledger.delivered, ledger.waiting()) == (3, 1)
}

test "a sensor that's picked up has what it held carried by hand" {
  var ledger = sample()
  ledger.remove_sensor(1)
  expect serials(ledger) == [[], [1, 2, 3]]
  expect (ledger.delivered, ledger.by_hand, ledger.waiting()) == (0, 1, 3)
}
