test "a day starts and ends at the dawn's temperature, and peaks at 15:00" (
  seed: Int,
  a: Temperature,
  b: Temperature,
) {
  weather = Weather(seed, min(a, b), max(a, b))
  expect weather.at(0) == min(a, b) and weather.at(day_minutes) == min(a, b)
  expect weather.at((15 - dawn_hour) * 60) == max(a, b)
}

test "even the wildest day changes by at most half a degree a minute" {
  weather = Weather(each(0..10), 0, 1000)
  for minute in 0..day_minutes {
    expect (weather.at(minute + 1) - weather.at(minute)).abs() <= 5
  }
}

test "a cloud keeps out at most a tenth of an hour's heat" (seed: Int) {
  weather = Weather(seed, 0, 1000)
  for hour, heat in clear_day { expect 9 * heat <= 10 * weather.at(60 * hour) <= 10 * heat }
}

test "whatever the clouds, the attic warms until 13:00, and cools from 17:00" (seed: Int) {
  weather = Weather(seed, 0, 1000)
  for hour in 0..7 { expect weather.at(60 * hour) < weather.at(60 * (hour + 1)) }
  for hour in 11..24 { expect weather.at(60 * hour) > weather.at(60 * (hour + 1)) }
}

test "the seed moves the clouds" {
  expect Weather(1, 180, 600) == Weather(1, 180, 600)
  expect Weather(1, 180, 600) != Weather(2, 180, 600)
}
