// Reads a scene file, in which each line is `key: value`, a comment or blank.
import ./apertures
import ./camera { Camera, Film }
import ./phrases { Offset }
import ./scene { Point, Scene }
import ./units { Length }

table Key | title: Str     | form: Str {
  lens    | "lens"         | "a focal length above 0, as in 150 mm"
  stops   | "apertures"    | "the widest stop and the narrowest, as in f/5.6 to f/64"
  circle  | "image circle" | "a diameter, as in 210 mm, or 180 mm at f/5.6, 210 mm at f/22"
  film    | "film"         | "6x9, 4x5, 5x7 or 8x10 with landscape or portrait, or 120 mm by 96 mm"
  tilt    | "tilt"         | "none, or limits under 90° and the marks between them, as in -20 to 20 by 1"
  swing   | "swing"        | "none, or limits under 90° and the marks between them, as in -20 to 20 by 1"
  bellows | "bellows"      | "limits and the marks between them, as in 80 mm to 320 mm by 0.5 mm"
  limit   | "blur limit"   | "a length above 0, as in 0.1 mm"
  pitch   | "pitch"        | "up to 90° and a direction, as in 30 down or 10 up"
  shift   | "shift"        | "how far the lens is moved across the film, as in 10 mm up, 5 mm left"
}

const point_form = "distances from the lens, as in 3 m ahead, 1.4 m down, 50 cm left"

pub data Mistake { line: Int?, message: Text }

data Entry { line: Int, value: Text }

// The lines of a file, before the camera's values are read.
data Draft { entries: Map<Key, Entry> = Map(), points: List<Point> = [], names: Set<Text> = Set() }

fn Draft.add_point(edit self, line: Int, name: Str, value: Str) {
  if @names.has(name) {
    fail Mistake { line, message: "there's already a point named {name}" }
  }

  Offset { right, up, ahead } = phrases.offset(value)
    else fail Mistake { line, message: "a point takes {point_form}" }

  @names.add(name)
  @points.push(Point { name, right, up, ahead })
}

fn Draft.add_line(edit self, line: Int, text: Str) {
  (before, some(after)) = text.cut(':')
    else fail Mistake { line, message: "expected a key, a colon and a value" }

  title = single_spaced(before)
  value = single_spaced(after.cut('#').0)
  if title.strip_prefix("point ") is some(name) { return @add_point(line, name, value) }

  key = Key.all.first_where(key => key.title == title) else {
    titles = Key.all.map(key => key.title).join(", ")
    fail Mistake { line, message: "the key has to be {titles}, or point and a name" }
  }

  if @entries.get(key) is some(earlier) {
    fail Mistake { line, message: "{title} was already given on line {earlier.line}" }
  }

  @entries[key] = Entry { line, value }
}

fn single_spaced(text: Str) -> Text { text.words().list().join(" ") }

fn Draft.optional<T: Owned>(self, key: Key, parse_value: fn(Str) -> T?) -> T? {
  entry = try @entries.get(key)
  value = parse_value(entry.value)
    else fail Mistake { line: entry.line, message: "{key.title} takes {key.form}" }

  some(value)
}

fn Draft.required<T: Owned>(self, key: Key, parse_value: fn(Str) -> T?) -> T {
  @optional(key, parse_value) else fail Mistake {
    line: none,
    message: "the {key.title} line is missing. It takes {key.form}",
  }
}

// A shift is across the film. Moving the lens ahead is focusing.
fn parse_shift(text: Str) -> Offset? {
  offset = try phrases.offset(text)
  if offset.ahead == 0 { offset } else { none }
}

fn Draft.camera(self) -> Camera {
  focal_length = @required(:lens, phrases.positive_length)
  stops = apertures.stops(@required(:stops, phrases.f_numbers), @required(:circle, phrases.circles))
  if stops.is_empty() {
    fail Mistake {
      line: none,
      message: "the image circle is only given for stops that the lens lacks",
    }
  }

  shift = @optional(:shift, parse_shift) else Offset { right: 0, up: 0, ahead: 0 }
  Camera {
    focal_length,
    stops,
    film: Film { ..@required(:film, phrases.film), rise: shift.up, shift: shift.right },
    tilt: @required(:tilt, phrases.angle_scale),
    swing: @required(:swing, phrases.angle_scale),
    focus: @required(:bellows, phrases.length_scale),
  }
}

// The usual limit for a print that's seen from its own diagonal away, in whole microns.
fn usual_limit(film: Film) -> Length {
  diagonal = F64(film.width).hypot(F64(film.height))
  Length.from_float((diagonal / 1500.0).round_to(3), :half_even)
    else panic("the limit is shorter than the film")
}

pub fn parse(text: Str) -> Scene {
  var draft = Draft {}
  for index, line in text.trim_prefix("\u{feff}").lines() {
    if not (line.is_blank() or line.trim().starts_with("#")) { draft.add_line(index + 1, line) }
  }

  camera = draft.camera()
  pitch = draft.optional(:pitch, phrases.pitch) else 0
  limit = draft.optional(:limit, phrases.positive_length) else usual_limit(camera.film)
  if draft.points.is_empty() {
    fail Mistake {
      line: none,
      message: "there are no points. Add one, as in point door: 3 m ahead",
    }
  }

  Scene { camera, pitch, limit, points: draft.points }
}
