test "the afternoon turns to a night that's dim but not black, and then to morning" {
  (afternoon, night, morning) = (Daylight.at(200.0), Daylight.at(305.0), Daylight.at(410.0))
  expect (afternoon.night, night.night, morning.night) == (0, 1, 0)
  expect 0.1 < night.sun.g < afternoon.sun.g / 4
  expect afternoon.toward_sun.x < 0 < morning.toward_sun.x
}
