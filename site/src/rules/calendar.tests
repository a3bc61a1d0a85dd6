test "the season runs from September to March" {
  expect date_of(1) == "20 September" and date_of(11) == "30 September"
  expect date_of(12) == "1 October" and date_of(last_autumn_night) == "29 October"
  expect date_of(last_winter_night + 1) == "21 March"
  expect date_of(500) == "Late spring"
}

test "it rains on about one night in seven" {
  wet = List.filled_by(700, i => weather_on(1, i + 1)).count(weather => weather == :rain)
  expect 70 <= wet <= 120
}
