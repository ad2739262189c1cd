// A lens's aperture stops, and the image circle that it throws at each one.
import ./units { Length }

pub type FNumber = Decimal(2)

// How finely the shutter's aperture scale is marked.
pub type Division = wholes | halves | thirds

// A figure from a lens's data sheet: the diameter of its image circle when it's focused at
// infinity. With no f-number, it holds at every stop.
pub data Circle { diameter: Length, from: FNumber? }

pub data Stop { f_number: FNumber, circle: Length }

// These are the numbers that are engraved on shutters, and not the exact powers of the root of two.
const whole_stops: List<FNumber> = [
  1, 1.4, 2, 2.8, 4, 5.6, 8, 11, 16, 22, 32, 45, 64, 90, 128, 180, 256,
]

const half_stops: List<FNumber> = [
  1.2, 1.7, 2.4, 3.3, 4.8, 6.7, 9.5, 13, 19, 27, 38, 54, 76, 107, 152, 215,
]

const third_stops: List<FNumber> = [
  1.1, 1.2, 1.6, 1.8, 2.2, 2.5, 3.2, 3.5, 4.5, 5, 6.3, 7.1, 9, 10, 13, 14, 18, 20, 25, 29, 36, 40,
  51, 57, 72, 81, 101, 114, 144, 161, 203, 228,
]

// Returns the lens's own two ends and the standard stops between them, widest first.
pub fn f_numbers(widest: FNumber, narrowest: FNumber, division: Division) -> List<FNumber> {
  require widest <= narrowest

  claim every number in result { widest <= number <= narrowest }

  standard = match division {
    :wholes => whole_stops
    :halves => whole_stops + half_stops
    :thirds => whole_stops + third_stops
  }

  var numbers: List<FNumber> = [widest]
  numbers.append(standard.filter(number => widest < number < narrowest).sorted())
  if narrowest > widest { numbers.push(narrowest) }
  numbers
}

// Says whether any figure is smaller than one for a wider stop, which no data sheet has.
pub fn is_shrinking(circles: [Circle]) -> Bool {
  circles.any(wider => circles.any(narrower => {
    narrower.diameter < wider.diameter and (wider.from else 0) <= (narrower.from else 0)
  }))
}

// A circle grows as the lens is stopped down, so a figure is safe to use at narrower stops than its
// own, and never at wider ones. Returns none if every figure is for a narrower stop.
pub fn circle_at(circles: [Circle], f_number: FNumber) -> Length? {
  claim if result is some(diameter) {
    any circle in circles {
      circle.diameter == diameter and (circle.from else 0) <= f_number
    }
  }

  claim if result is some(diameter) and not is_shrinking(circles) {
    every circle in circles {
      if (circle.from else 0) <= f_number { circle.diameter <= diameter }
    }
  }

  usable = circles.filter(circle => (circle.from else 0) <= f_number)
  nearest = try usable.max_by(circle => circle.from else 0)
  nearest.diameter
}

pub spec fn never_shrinks(lens: [Stop]) -> Bool {
  opaque

  every wider in lens {
    every narrower in lens {
      if wider.f_number <= narrower.f_number { wider.circle <= narrower.circle }
    }
  }
}

// Leaves out a stop whose circle isn't known, since nothing shows that it covers the film.
pub fn stops(numbers: [FNumber], circles: [Circle]) -> List<Stop> {
  claim every stop in result {
    numbers.has(stop.f_number) and circle_at(circles, stop.f_number) == stop.circle
  }

  claim every number in numbers {
    if circle_at(circles, number) is some(circle) { result.has(Stop { f_number: number, circle }) }
  }

  claim is_shrinking(circles) or never_shrinks(result)

  numbers.filter_map(f_number => Stop { f_number, circle: try circle_at(circles, f_number) })
}

// Reads "f/5.6" or "5.6".
pub fn parse_f_number(text: Str) -> FNumber? {
  number = try FNumber.read(text.trim().trim_prefix("f/"))
  if number > 0 { number } else { none }
}

pub fn f_number_text(number: FNumber) -> Text { "f/{number.text().without_trailing_zeros()}" }
