import ./fixtures { marks }

test "a movement's limits and marks" {
  expect angle_scale("-15 to 30° by 2.5 deg") == marks<Angle>(-15, 30, 2.5)
  expect angle_scale("none") == marks<Angle>(0, 0, 1)
  expect angle_scale(
    each("20", "-5 to 5", "5 to -5 by 1", "0 to 90 by 1", "0 to 5 by 0", "1 to 4 by 5")
  ) is none
}

test "the bellows' limits and marks" {
  expect length_scale("8 cm to 0.32 m by 0.5 mm") == marks<Length>(80, 320, 0.5)
  expect length_scale(each("80 to 320 by 1", "0 mm to 1 m by 1 mm", "1 m to 2 m by -1 mm")) is none
}

test "the focus scale's reading is any length, with the words for where it's taken" {
  expect reading_at_infinity("8.5 cm at infinity") == 85
  expect reading_at_infinity("0mm at infinity") == 0
  expect reading_at_infinity("-0.25 in at infinity") == -6.35
  expect reading_at_infinity(
    each("23 mm", "23 at infinity", "at infinity", "23 mm at 3 m", "23 mmat infinity")
  ) is none
}

test "a lens's stops" {
  expect f_numbers("f/6.8 to f/16") == [6.8, 8, 11, 16]
  expect f_numbers("8 to 11 in thirds") == [8, 9, 10, 11]
  expect f_numbers(each("f/8", "f/64 to f/8", "f/8 to f/11 in quarters")) is none
}

test "image circles" {
  expect circles("210 mm") == [Circle { diameter: 210, from: none }]
  expect circles("7 in at f/8, 210 mm at 22")
    == [Circle { diameter: 177.8, from: 8 }, Circle { diameter: 210, from: 22 }]
  expect circles(each("", "0 mm", "210 mm at noon", "200 mm, 210 mm", "1 m at f/8, 2 m at f/8"))
    is none
}

test "a film is named with its orientation, or measured" {
  expect film("4x5 landscape") == Film { width: 120, height: 96 }
  expect film("8x10 portrait") == Film { width: 195, height: 245 }
  expect film("17 cm by 56 mm") == Film { width: 170, height: 56 }
  expect film(each("4x5", "4x6 portrait", "4x5 sideways", "0 mm by 5 mm")) is none
}

test "a pitch says which way" {
  expect pitch("90 down") == 90
  expect pitch("12.5 deg up") == -12.5
  expect pitch(each("30", "-30 down", "91 up", "30 left")) is none
}

test "an offset gives each axis at most once" {
  expect offset("3 m ahead, 1.4 m down, 50 cm left")
    == Offset { right: -500, up: -1400, ahead: 3000 }
  expect offset("1m up,2m right,3m behind") == Offset { right: 2000, up: 1000, ahead: -3000 }
  expect offset("2 km ahead") == Offset { right: 0, up: 0, ahead: 2_000_000 }
  expect offset(each("", "3 m", "3 ahead", "-1 m down", "1 m up, 2 m down", "1,5 m ahead")) is none
}
