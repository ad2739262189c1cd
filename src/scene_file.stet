// Reads a scene file, in which each line is `key: value`, a comment or blank.
import ./apertures
import ./camera { Camera, Film }
import ./phrases { Offset }
import ./scale { Scale }
import ./scene { Point, Scene }
import ./units { Length }

table Key        | title: Str       | form: Str {
  lens           | "lens"           | "a focal length above 0, as in 150 mm"
  stops          | "apertures"      | "the widest stop and the narrowest, as in f/5.6 to f/64"
  circle         | "image circle"   | "a diameter, as in 210 mm, or 180 mm at f/5.6, 210 mm at f/22"
  film           | "film"           | "6x9, 4x5, 5x7 or 8x10 with landscape or portrait, or 120 mm by 96 mm"
  tilt           | "tilt"           | "none, or limits under 90° and the marks between them, as in -20 to 20 by 1"
  swing          | "swing"          | "none, or limits under 90° and the marks between them, as in -20 to 20 by 1"
  bellows        | "bellows"        | "limits and the marks between them, as in 80 mm to 320 mm by 0.5 mm"
  focus_scale    | "focus scale"    | "what it reads at infinity, as in 23 mm at infinity"
  blur_limit     | "blur limit"     | "a length above 0, as in 0.1 mm"
  pitch          | "pitch"          | "up to 90° and a direction, as in 30 down or 10 up"
  shift          | "shift"          | "how far the lens is moved across the film, as in 10 mm up, 5 mm left"
  optional_limit | "optional limit" | "the narrowest stop to accept for an optional point, as in f/22"
}

const point_form = "distances from the lens, as in 3 m ahead, 1.4 m down, 50 cm left"

pub data Mistake { line: Int?, message: Text }

data Entry { line: Int, value: Text }

// The lines of a file, before the camera's values are read.
type Draft { entries: Map<Key, Entry> = Map(), points: List<Point> = [], names: Set<Text> = Set() }
  claim every point in @points { @names.has(point.name) }
  claim have_own_names(@points)

spec fn have_own_names(points: [Point]) -> Bool {
  every later in 0..points.size {
    every earlier in 0..later { points[earlier].name != points[later].name }
  }
}

fn Draft.add_point(edit self, line: Int, name: Str, value: Str, is_optional: Bool) {
  if @names.has(name) {
    fail Mistake { line, message: "there's already a point named {name}" }
  }

  Offset { right, up, ahead } = phrases.offset(value)
    else fail Mistake { line, message: "a point takes {point_form}" }

  @names.add(name)
  @points.push(Point { name, right, up, ahead, is_optional })
}

// A line's key and value, without its comment and spare spaces.
data Fields { title: Text, value: Text }

fn fields_of(line: Str) -> Fields? {
  (before, after) = line.cut(':')
  Fields { title: single_spaced(before), value: single_spaced((try after).cut('#').0) }
}

fn is_ignored(line: Str) -> Bool { line.is_blank() or line.trim().starts_with("#") }

spec fn is_point(line: Str) -> Bool {
  fields_of(line) is some(fields)
    and (fields.title.starts_with("point ") or fields.title.starts_with("optional point "))
}

spec fn is_focus_scale(line: Str) -> Bool {
  fields_of(line) is some(fields) and fields.title == "focus scale"
}

spec fn has_point(points: [Point], name: Str, value: Str, is_optional: Bool) -> Bool {
  any point in points {
    point.name == name
      and point.is_optional == is_optional
      and phrases.offset(value) is some(place)
      and (place.right, place.up, place.ahead) == (point.right, point.up, point.ahead)
  }
}

spec fn Draft.has_line(self, line: Str) -> Bool {
  fields = fields_of(line) else return false
  if fields.title.strip_prefix("point ") is some(name) {
    return has_point(@points, name, fields.value, is_optional: false)
  }

  if fields.title.strip_prefix("optional point ") is some(name) {
    return has_point(@points, name, fields.value, is_optional: true)
  }

  any key: Key {
    key.title == fields.title and @entries.get(key) is some(entry) and entry.value == fields.value
  }
}

// Says whether the draft has all that an earlier one had.
spec fn Draft.extends(self, earlier: Draft) -> Bool {
  earlier.points.is_prefix_of(@points)
    and every key, entry in earlier.entries { @entries.get(key) == entry }
}

fn Draft.add_line(edit self, line: Int, text: Str) {
  claim if succeeds { @has_line(text) and @extends(old self) }
  claim if succeeds {
    @points.size == old @points.size + if is_point(text) { 1 } else { 0 }
  }

  claim if @entries.has(:focus_scale) { (old @entries).has(:focus_scale) or is_focus_scale(text) }
  claim if fails mistake { mistake.line == line }

  Fields { title, value } = fields_of(text)
    else fail Mistake { line, message: "expected a key, a colon and a value" }

  if title.strip_prefix("point ") is some(name) {
    return @add_point(line, name, value, is_optional: false)
  }

  if title.strip_prefix("optional point ") is some(name) {
    return @add_point(line, name, value, is_optional: true)
  }

  key = Key.all.first_where(key => key.title == title) else {
    titles = Key.all.map(key => key.title).join(", ")
    fail Mistake {
      line,
      message: "the key has to be {titles}, optional point and a name, or point and a name",
    }
  }

  if @entries.get(key) is some(earlier) {
    fail Mistake { line, message: "{title} was already given on line {earlier.line}" }
  }

  @entries[key] = Entry { line, value }
}

fn single_spaced(text: Str) -> Text { text.words().list().join(" ") }

// Reads the value on the key's line, or returns none if the file has no such line.
fn Draft.value_if_given<T: Owned>(self, key: Key, parse_value: fn(Str) -> T?) -> T? {
  entry = try @entries.get(key)
  value = parse_value(entry.value)
    else fail Mistake { line: entry.line, message: "{key.title} takes {key.form}" }

  some(value)
}

// The same, for a line that can't be left out.
fn Draft.value<T: Owned>(self, key: Key, parse_value: fn(Str) -> T?) -> T {
  @value_if_given(key, parse_value) else fail Mistake {
    line: none,
    message: "the {key.title} line is missing. It takes {key.form}",
  }
}

// A shift is across the film. Moving the lens ahead is focusing.
fn parse_shift(text: Str) -> Offset? {
  offset = try phrases.offset(text)
  if offset.ahead == 0 { offset } else { none }
}

// Returns the length from lens to film at which the focus scale reads 0, unless that's too large to
// hold. With no reading, the marks are counted from the film.
fn ruler_zero(focal_length: Length, reading_at_infinity: Length?) -> Length? {
  focal_length.checked_sub(reading_at_infinity else focal_length)
}

// The bellows line gives the limits and the spacing, and the focus scale says where the marks fall.
fn Draft.focus_marks(self, focal_length: Length, reading_at_infinity: Length?) -> Scale<Length> {
  too_large = Mistake {
    line: @entries.get(:focus_scale)?.line,
    message: "the focus scale's readings are too large",
  }

  zero = ruler_zero(focal_length, reading_at_infinity) else fail too_large
  marks = @value(:bellows, text => phrases.length_scale(text, zero))
  if marks.high.checked_sub(zero) is none { fail too_large }
  marks
}

fn Draft.camera(self) -> Camera {
  focal_length = @value(:lens, phrases.positive_length)
  f_numbers = @value(:stops, phrases.f_numbers)
  circles = @value(:circle, phrases.circles)
  if apertures.is_shrinking(circles) {
    fail Mistake {
      line: @entries.get(:circle)?.line,
      message: "the image circle can't be smaller at a narrower stop",
    }
  }

  stops = apertures.stops(f_numbers, circles)
  if stops.is_empty() {
    fail Mistake {
      line: none,
      message: "the image circle is only given for stops that the lens lacks",
    }
  }

  shift = @value_if_given(:shift, parse_shift) else Offset { right: 0, up: 0, ahead: 0 }
  reading_at_infinity = @value_if_given(:focus_scale, phrases.reading_at_infinity)
  Camera {
    focal_length,
    stops,
    film: Film { ..@value(:film, phrases.film), rise: shift.up, shift: shift.right },
    tilt: @value(:tilt, phrases.angle_scale),
    swing: @value(:swing, phrases.angle_scale),
    focus: @focus_marks(focal_length, reading_at_infinity),
    reading_at_infinity,
  }
}

// The usual limit for a print that's seen from its own diagonal away, in whole microns.
fn usual_blur_limit(film: Film) -> Length {
  diagonal = F64(film.width).hypot(F64(film.height))
  Length.from_float((diagonal / 1500.0).round_to(3), :half_even)
    else panic("the limit is shorter than the film")
}

// Says whether the scene has what this value gives for this key.
spec fn agrees(scene: Scene, key: Key, value: Str) -> Bool {
  camera = scene.camera
  match key {
    :lens => phrases.positive_length(value) == camera.focal_length
    :stops => phrases.f_numbers(value) is some(numbers)
      and every stop in camera.stops { numbers.has(stop.f_number) }
    :circle => phrases.circles(value) is some(circles)
      and every stop in camera.stops { apertures.circle_at(circles, stop.f_number) == stop.circle }
    :film => phrases.film(value) is some(film)
      and (film.width, film.height) == (camera.film.width, camera.film.height)
    :tilt => phrases.angle_scale(value) == camera.tilt
    :swing => phrases.angle_scale(value) == camera.swing
    :bellows => ruler_zero(camera.focal_length, camera.reading_at_infinity) is some(zero)
      and phrases.length_scale(value, zero) == camera.focus
    :focus_scale =>
      camera.reading_at_infinity is some(reading) and phrases.reading_at_infinity(value) == reading
    :blur_limit => phrases.positive_length(value) == scene.blur_limit
    :pitch => phrases.pitch(value) == scene.pitch
    :shift => phrases.offset(value)
      == Offset { right: camera.film.shift, up: camera.film.rise, ahead: 0 }
    :optional_limit =>
      scene.optional_limit is some(stop) and apertures.parse_f_number(value) == stop
  }
}

fn Draft.scene(self) -> Scene {
  claim if succeeds { apertures.never_shrinks(result.camera.stops) }
  claim if succeeds { result.camera.has_true_marks() }
  claim if succeeds {
    (result.camera.reading_at_infinity is not none) == @entries.has(:focus_scale)
  }

  claim if succeeds { result.points.any(point => not point.is_optional) }
  claim if succeeds { result.points == @points and result.camera.stops.size > 0 }
  claim if succeeds {
    every key: Key {
      if @entries.get(key) is some(entry) {
        agrees(result, key, entry.value)
      } else {
        key is :focus_scale | :blur_limit | :pitch | :shift | :optional_limit
      }
    }
  }

  // No stop of the lens is left out, unless its circle isn't known.
  claim if succeeds {
    @entries.get(:stops) is some(range)
      and phrases.f_numbers(range.value) is some(numbers)
      and @entries.get(:circle) is some(figures)
      and phrases.circles(figures.value) is some(circles)
      and result.camera.stops == apertures.stops(numbers, circles)
  }

  camera = @camera()
  pitch = @value_if_given(:pitch, phrases.pitch) else 0
  blur_limit =
    @value_if_given(:blur_limit, phrases.positive_length) else usual_blur_limit(camera.film)
  optional_limit = @value_if_given(:optional_limit, apertures.parse_f_number)
  if @points.is_empty() {
    fail Mistake {
      line: none,
      message: "there are no points. Add one, as in point door: 3 m ahead",
    }
  }

  if @points.all(point => point.is_optional) {
    fail Mistake { line: none, message: "at least one point has to be required" }
  }

  Scene { camera, pitch, blur_limit, points: @points, optional_limit }
}

// Says whether the line is a point or a key in its right form, and the scene has what it gives.
spec fn is_obeyed(line: Str, scene: Scene) -> Bool {
  fields = fields_of(line) else return false
  if fields.title.strip_prefix("point ") is some(name) {
    return has_point(scene.points, name, fields.value, is_optional: false)
  }

  if fields.title.strip_prefix("optional point ") is some(name) {
    return has_point(scene.points, name, fields.value, is_optional: true)
  }

  any key: Key {
    key.title == fields.title and agrees(scene, key, fields.value)
  }
}

// A line ends wherever an editor may show a break, or a comment could hide the line after it.
fn lines_of(text: Str) -> List<Text> {
  var plain: Text = text.trim_prefix("\u{feff}")
  for line_break in ["\r\n", "\r", "\u{b}", "\u{c}", "\u{85}", "\u{2028}", "\u{2029}"] {
    plain = plain.replace(line_break, "\n")
  }

  plain.lines().map(line => Text(line))
}

pub fn parse(text: Str) -> Scene {
  // No line is skipped, overridden or replaced by a default. If one can't be obeyed, this fails.
  claim if succeeds {
    every line in lines_of(text) { is_ignored(line) or is_obeyed(line, result) }
  }

  // There's one point for each of their lines, and no two share a name.
  claim if succeeds {
    result.points.size == lines_of(text).count(line => not is_ignored(line) and is_point(line))
  }

  claim if succeeds { have_own_names(result.points) }
  claim if succeeds { result.points.any(point => not point.is_optional) }

  // Stopping down never makes the image circle smaller.
  claim if succeeds { apertures.never_shrinks(result.camera.stops) }

  // No mark falls between two of the camera's own, and a ruler is never made up.
  claim if succeeds { result.camera.has_true_marks() }
  claim if succeeds and result.camera.reading_at_infinity is not none {
    any line in lines_of(text) { not is_ignored(line) and is_focus_scale(line) }
  }

  var draft = Draft {}
  lines = lines_of(text)
  for index, line in lines {
    invariant every done in lines[..index] { is_ignored(done) or draft.has_line(done) }
    invariant draft.points.size
      == lines[..index].count(done => not is_ignored(done) and is_point(done))
    invariant if draft.entries.has(:focus_scale) {
      any done in lines[..index] { not is_ignored(done) and is_focus_scale(done) }
    }

    if not is_ignored(line) { draft.add_line(index + 1, line) }
  }

  draft.scene()
}
