// Lengths and angles. They're exact decimals, so that a scale mark is exactly what the user wrote.

pub type Length = Decimal(6)  // in millimeters
pub type Angle = Decimal(6)   // in degrees

type Number = Decimal(6)

// "m" comes after the units that end with it, so that it doesn't match them.
table Unit   | symbol: Str | length: Length {
  millimeter | "mm"        | 1
  centimeter | "cm"        | 10
  kilometer  | "km"        | 1_000_000
  meter      | "m"         | 1000
  inch       | "in"        | 25.4
  foot       | "ft"        | 304.8
}

// Reads a length such as "150 mm" or "2.5ft". The unit is required, since a scene mixes meters and
// millimeters, and a wrong guess would waste a sheet.
pub fn parse_length(text: Str) -> Length? {
  for unit in Unit.all {
    if text.trim().strip_suffix(unit.symbol) is some(digits) {
      return unit.length.mul(try Number.read(digits.trim()), :half_even)
    }
  }

  none
}

// Reads an angle such as "5", "5 deg" or "5°". It has to be less than a right angle either way.
pub fn parse_angle(text: Str) -> Angle? {
  angle = try parse_degrees(text)
  if -90 < angle < 90 { angle } else { none }
}

// Reads any number of degrees.
pub fn parse_degrees(text: Str) -> Angle? {
  trimmed = text.trim()
  digits = trimmed.strip_suffix("deg") else trimmed.strip_suffix("°") else trimmed
  Angle.read(digits.trim())
}

// This is `F64(length)` up to 9,000 km, in a form whose rounding a proof can follow.
pub fn millimeters(length: Length) -> F64 {
  claim result.abs() <= 1e13

  proof rounding_keeps_order(length.units, length.units)
  F64(length.units) / 1e6
}

pub proof fn rounding_keeps_order(less: Int, more: Int) {
  require Int.min_value() <= less <= more, more <= Int.max_value()

  claim F64(less) / 1e6 <= F64(more) / 1e6
  claim (F64(less) / 1e6).abs() <= 1e13
}

pub fn radians(angle: Angle) -> F64 { F64(angle).to_radians() }

pub fn length_text(length: Length) -> Text { "{length.text().without_trailing_zeros()} mm" }

pub fn angle_text(angle: Angle) -> Text { "{angle.text().without_trailing_zeros()}°" }
