import ./fixtures { marks }
import ./models
import ./units { Angle, Length }

test "limits between marks are moved inward" {
  scale = marks<Angle>(-7, 12, 2.5)
  expect (scale.low, scale.high) == (-5, 10)
  expect scale.has(0) and scale.has(7.5)
  expect not scale.has(each(-7.5, 1, 12.5))
}

test "limits with no mark between them make no scale" {
  expect Scale.between<Angle>(1, 4, 5) is none
  expect Scale.between<Angle>(5, -5, 1) is none
}

test "halving splits the marks evenly" {
  expect marks<Angle>(-2, 3, 1).halves() == (marks<Angle>(-2, 0, 1), marks<Angle>(1, 3, 1))
  expect marks<Angle>(-1, -0.5, 0.5).halves()
    == (marks<Angle>(-1, -1, 0.5), marks<Angle>(-0.5, -0.5, 0.5))
}

test "the mark nearest zero" {
  expect marks<Angle>(-2, 3, 1).nearest_zero() == 0
  expect marks<Angle>(2, 3, 1).nearest_zero() == 2
  expect marks<Angle>(-5, -3, 1).nearest_zero() == -3
}

test "narrowing keeps the marks that are neither too low nor too high" {
  (low, high) = (Angle.units(each(-4..5) * 700_000), Angle.units(each(-4..5) * 700_000))
  expect marks<Angle>(-2, 2, 1).narrowed(mark => mark < low, mark => mark > high)
    == Scale.between<Angle>(max(low, -2), min(high, 2), 1)
}

test "marks are counted from the scale's own zero, on both sides of it" {
  zero = each<Length>(-0.8, 0.2, 131.2, 500.2)
  expect Scale.between<Length>(130, 133, 1, zero).map(scale => models.every_mark(scale))
    == [130.2, 131.2, 132.2]
  expect Scale.between<Length>(130.1, 130.3, 1, zero)?.low == 130.2
  expect Scale.between<Length>(130.3, 131.1, 1, zero) is none
}

test "a scale with any zero has the marks that counting from there reaches" {
  (low, high, step, zero) = (each(-5..3), each(-2..6), each(1..5), each(-7, -1, 0, 2, 9))
  counted = List
    .filled_by(41, index => Length.units(zero + (index - 20) * step))
    .filter(mark => low <= mark.units <= high)
  found =
    Scale.between(Length.units(low), Length.units(high), Length.units(step), Length.units(zero))
  expect (found.map(each => models.every_mark(each)) else []) == counted

  scale = found else return
  for units in -8..8 {
    expect scale.has(Length.units(units)) == counted.has(Length.units(units))
  }

  expect scale.nearest_zero() == counted.min_by(mark => (mark.abs(), -mark))
  if not scale.is_one_mark() {
    (lower, upper) = scale.halves()
    expect models.every_mark(lower) + models.every_mark(upper) == counted
  }
}
