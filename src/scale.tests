import ./units { Angle }

fn degrees(low: Angle, high: Angle, step: Angle) -> Scale<Angle> {
  Scale.between(low, high, step) else panic("the test's scale has marks")
}

test "limits between marks are moved inward" {
  scale = degrees(-7, 12, 2.5)
  expect (scale.low, scale.high) == (-5, 10)
  expect scale.has(0) and scale.has(7.5)
  expect not scale.has(each(-7.5, 1, 12.5))
}

test "limits with no mark between them make no scale" {
  expect Scale.between<Angle>(1, 4, 5) is none
  expect Scale.between<Angle>(5, -5, 1) is none
}

test "halving splits the marks evenly" {
  expect degrees(-2, 3, 1).halves() == (degrees(-2, 0, 1), degrees(1, 3, 1))
  expect degrees(-1, -0.5, 0.5).halves() == (degrees(-1, -1, 0.5), degrees(-0.5, -0.5, 0.5))
}

test "the mark nearest zero" {
  expect degrees(-2, 3, 1).nearest_zero() == 0
  expect degrees(2, 3, 1).nearest_zero() == 2
  expect degrees(-5, -3, 1).nearest_zero() == -3
}

test "narrowing keeps the marks that are neither too low nor too high" {
  (low, high) = (Angle.units(each(-4..5) * 700_000), Angle.units(each(-4..5) * 700_000))
  expect degrees(-2, 2, 1).narrowed(mark => mark < low, mark => mark > high)
    == Scale.between<Angle>(max(low, -2), min(high, 2), 1)
}
