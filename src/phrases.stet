// Reads what comes after the colon on a line of a scene file. Each function returns none if the
// text isn't in its form, or a number in it is out of range.
import ./apertures { Circle, Division, FNumber }
import ./camera { Film }
import ./scale { Scale }
import ./units { Angle, Length }

pub fn positive_length(text: Str) -> Length? {
  length = try units.parse_length(text)
  if length > 0 { length } else { none }
}

// Splits the text around the first `word`, which has to be there.
fn around(text: Str, word: Str) -> (Str, Str)? {
  (before, after) = text.cut_text(word)
  (before, try after)
}

// "-20 to 20 by 0.5", or "none" for a movement that the camera doesn't have.
pub fn angle_scale(text: Str) -> Scale<Angle>? {
  claim if result is some(scale) { scale.is_counted_from(0) }

  if text == "none" { return Scale.between<Angle>(0, 0, 1) }
  (range, spacing) = try around(text, " by ")
  (low, high) = try around(range, " to ")
  step = try units.parse_degrees(spacing)
  if step <= 0 { return none }
  Scale.between(try units.parse_angle(low), try units.parse_angle(high), step)
}

// "80 mm to 320 mm by 0.5 mm". The marks are counted from `zero`.
pub fn length_scale(text: Str, zero: Length = 0) -> Scale<Length>? {
  claim if result is some(scale) { scale.is_counted_from(zero.units) }

  (range, spacing) = try around(text, " by ")
  (low, high) = try around(range, " to ")
  step = try positive_length(spacing)
  Scale.between(try positive_length(low), try positive_length(high), step, zero)
}

// "23 mm at infinity". The length may be 0 or negative.
pub fn reading_at_infinity(text: Str) -> Length? {
  units.parse_length(try text.strip_suffix(" at infinity"))
}

// "f/5.6 to f/64", and then perhaps "in halves" or "in thirds".
pub fn f_numbers(text: Str) -> List<FNumber>? {
  (range, division) = text.cut_text(" in ")
  (first, last) = try around(range, " to ")
  (widest, narrowest) = (try apertures.parse_f_number(first), try apertures.parse_f_number(last))
  if widest > narrowest { return none }
  apertures.f_numbers(widest, narrowest, try Division.from_name(division else "wholes"))
}

// "210 mm", or "180 mm at f/5.6, 210 mm at f/22".
pub fn circles(text: Str) -> List<Circle>? {
  var found = List<Circle>()
  for item in text.split(',') {
    (diameter, stop) = item.cut_text(" at ")
    from: FNumber? = if stop is some(named) { try apertures.parse_f_number(named) } else { none }
    if found.any(circle => circle.from == from) { return none }
    found.push(Circle { diameter: try positive_length(diameter), from })
  }

  found
}

// These are the areas that a film holder leaves bare, which are a little smaller than the sheets.
table Format    | title: Str | long_side: Length | short_side: Length {
  six_by_nine   | "6x9"      | 84                | 56
  four_by_five  | "4x5"      | 120               | 96
  five_by_seven | "5x7"      | 170               | 120
  eight_by_ten  | "8x10"     | 245               | 195
}

// "4x5 landscape", "8x10 portrait", or a width and a height, as in "120 mm by 96 mm".
pub fn film(text: Str) -> Film? {
  if around(text, " by ") is some((width, height)) {
    return Film { width: try positive_length(width), height: try positive_length(height) }
  }

  (title, orientation) = try around(text, " ")
  format = try Format.all.first_where(each => each.title == title)
  match orientation {
    "landscape" => Film { width: format.long_side, height: format.short_side }
    "portrait" => Film { width: format.short_side, height: format.long_side }
    else => none
  }
}

// "30 down" or "10 up". The result is positive for down.
pub fn pitch(text: Str) -> Angle? {
  (amount, direction) = text.cut_last(' ')
  angle = try units.parse_degrees(amount)
  if not (0 <= angle <= 90) { return none }
  match try direction {
    "down" => angle
    "up" => -angle
    else => none
  }
}

pub data Offset { right: Length, up: Length, ahead: Length }

table Direction | axis: Int | sign: Int {
  right         | 0         | 1
  left          | 0         | -1
  up            | 1         | 1
  down          | 1         | -1
  ahead         | 2         | 1
  behind        | 2         | -1
}

// "3 m ahead, 1.4 m down, 50 cm left", in any order. An axis that's left out is 0. The words carry
// the signs, so a negative distance is taken for a slip, and so is a second one along an axis.
pub fn offset(text: Str) -> Offset? {
  var along: [Length?; 3] = [none, none, none]
  for item in text.split(',') {
    (amount, word) = item.trim().cut_last(' ')
    direction = try Direction.from_name(try word)
    distance = try units.parse_length(amount)
    if distance < 0 or along[direction.axis] is not none { return none }
    along[direction.axis] = distance * direction.sign
  }

  Offset { right: along[0] else 0, up: along[1] else 0, ahead: along[2] else 0 }
}
