test "a length is read in each unit" {
  expect parse_length("150 mm") == 150
  expect parse_length(" 15cm ") == 150
  expect parse_length("-1.4 m") == -1400
  expect parse_length("2 km") == 2_000_000
  expect parse_length("0.0625 in") == 1.5875
  expect parse_length("10ft") == 3048
}

test "a length needs a number that fits, and a unit" {
  expect parse_length(each("150", "mm", "1,5 m", "3 yd", "nan m", "1e12 km", "")) is none
}

test "an angle is read with or without its unit" {
  expect parse_angle(each("-2.5", "-2.5 deg", "-2.5°")) == -2.5
  expect parse_angle(each("90", "-90", "5 mm", "")) is none
}

test "what's printed reads back the same" (length: Length, angle: Angle) {
  expect parse_length(length_text(length)) == length
  expect parse_degrees(angle_text(angle)) == angle
}

test "millimeters is the nearest float, for any length on a camera" (units: i32, scale: u16) {
  length = Length.units(Int(units) * Int(scale))
  expect millimeters(length) == F64(length)
}
