fn run(edit weather: Weather, seconds: Int) {
  var rng = random.new(1)
  for _ in 0..seconds { weather.step(1, edit rng) }
}

test "a storm gathers, drifts east and clears" {
  var weather = Weather(999)
  (west, east) = (vec2(-150, 0), vec2(400, 90))
  weather.brew(Vec2.zero())
  expect not weather.is_raining_at(west)
  run(edit weather, 3)
  expect weather.is_raining_at(west) and not weather.is_raining_at(east)
  run(edit weather, 30)
  expect weather.is_raining_at(east) and not weather.is_raining_at(west)
  run(edit weather, 30)
  expect weather.storms.is_empty()
}

test "a storm comes by itself when the calm is over" {
  var weather = Weather(10)
  run(edit weather, 9)
  expect weather.storms.is_empty()
  run(edit weather, 9)
  expect weather.storms.size == 1
}

test "the sky holds the five newest storms" {
  var weather = Weather(999)
  for k in 0..7 { weather.brew(vec2(F32(k), 0)) }
  expect weather.storms.map(storm => storm.center.x) == [2, 3, 4, 5, 6]
}
