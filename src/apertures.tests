fn listed(widest: FNumber, narrowest: FNumber, division: Division) -> Text {
  f_numbers(widest, narrowest, division).map(number => f_number_text(number)).join(" ")
}

test "a lens has its own ends, and the standard stops between them" {
  expect listed(5.6, 64, :wholes) == "f/5.6 f/8 f/11 f/16 f/22 f/32 f/45 f/64"
  expect listed(6.8, 16, :wholes) == "f/6.8 f/8 f/11 f/16"
  expect listed(8, 22, :halves) == "f/8 f/9.5 f/11 f/13 f/16 f/19 f/22"
  expect listed(8, 16, :thirds) == "f/8 f/9 f/10 f/11 f/13 f/14 f/16"
  expect listed(11, 11, :thirds) == "f/11"
}

test "each standard stop is near its exact value" {
  for (division, per_stop) in [(Division.wholes, 1), (Division.halves, 2), (Division.thirds, 3)] {
    numbers = f_numbers(1, 256, division)
    expect numbers.size == 16 * per_stop + 1
    for index, number in numbers {
      exact = (F64(index) / F64(2 * per_stop)).exp2()
      expect (F64(number) / exact).is_near(1.0, 0.05)
    }
  }
}

test "a circle is used at its own stop and narrower ones" {
  circles = [Circle { diameter: 210, from: 22 }, Circle { diameter: 180, from: 8 }]
  expect stops([5.6, 8, 16, 22, 32], circles) == [
    Stop { f_number: 8, circle: 180 },
    Stop { f_number: 16, circle: 180 },
    Stop { f_number: 22, circle: 210 },
    Stop { f_number: 32, circle: 210 },
  ]
}

test "a circle with no f-number holds until another takes over" {
  circles = [Circle { diameter: 180, from: none }, Circle { diameter: 210, from: 22 }]
  expect circle_at(circles, 1) == 180
  expect circle_at(circles, 22) == 210
  expect circle_at([], 22) is none
}

test "an f-number is positive" {
  expect parse_f_number(each("f/5.6", " 5.6")) == 5.6
  expect parse_f_number(each("f/0", "f/-8", "f/", "wide")) is none
}
