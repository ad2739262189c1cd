// Reads a report as the photographer would, sets a model camera by its words, and checks all that
// it says. Nothing here calls the program's own optics or formatting.
import vectors { Vec3, vec3 }
import ./apertures { FNumber }
import ./camera { Setting }
import ./rays
import ./scene { Point, Scene }
import ./units { Angle, Length }

fn cells(line: Str) -> List<Str> {
  line.split_text("  ").map(cell => cell.trim()).filter(cell => not cell.is_empty())
}

pub fn row(report: Str, label: Str) -> Str {
  found = report.lines().map(line => cells(line)).filter(each => each.first() == label)
  [[_, words]] = found else panic("the report has one row for {label}")
  words
}

// Reads the name that the words begin with, and returns it and the rest.
fn first_name(words: Str) -> (Text, Str) {
  var rest = words.trim().strip_prefix("\"") else {
    end = words.find_or_end(',')
    expect not words[..end].is_blank()
    return (Text(words[..end].trim()), words[end..])
  }

  var name = ""
  loop {
    (piece, some(after)) = rest.cut('"') else panic("a quote is closed")
    name.add(piece)
    rest = after.strip_prefix("\"") else return (name, after)
    name.add("\"")
  }
}

// Returns the rows in the list of points that "Decided by" names. They all have to be sharp.
pub fn deciding_rows(report: Str) -> List<Int> {
  [settings, table, _] = report.split_text("\n\n") else panic("a report has three parts")
  listed = table.lines().map(line => line.cut_text("  sharp  ").0.trim())
  var words = settings.cut_text("\nDecided by  ").1 else panic("the report has the row")
  var rows = List<Int>()
  loop {
    (name, rest) = first_name(words)
    (note, more) = rest.cut_text(", ")
    alike = listed.count(each => each == name)
    if note.strip_prefix(" (point ") is some(place) {
      index = (place.trim_suffix(")").to_int() else panic("a place is a number")) - 1
      expect alike > 1 and listed[index] == name
      rows.push(index)
    } else {
      expect note == "" and alike == 1
      rows.push(listed.find_where(each => each == name) else panic("it was just counted"))
    }

    words = more else return rows
  }
}

fn number<T: Decimal>(text: Str) -> T { T.read(text) else panic("{text} isn't a number") }

fn word(text: Str, index: Int) -> Str { text.words().list()[index] }

fn float(text: Str, index: Int) -> F64 { F64(number<Length>(word(text, index))) }

fn movement(words: Str, negative: Str, positive: Str) -> Angle {
  if words == "none" { return 0 }
  angle = number<Angle>(words.cut_text("°").0)
  expect angle > 0 and [negative, positive].has(word(words, 3))
  if word(words, 3) == positive { angle } else { -angle }
}

pub fn printed_setting(scene: Scene, report: Str) -> Setting {
  f_number = number<FNumber>(word(row(report, "Aperture"), 0).trim_prefix("f/"))
  Setting {
    stop: scene.camera.stops.first_where(stop => stop.f_number == f_number)
      else panic("the lens has the stop"),
    tilt: movement(row(report, "Tilt"), "up", "down"),
    swing: movement(row(report, "Swing"), "left", "right"),
    focus: number(word(row(report, "Focus"), 0)),
  }
}

fn check_focus_and_exposure(scene: Scene, setting: Setting, report: Str) {
  (focus, focal_length) = (F64(setting.focus), F64(scene.camera.focal_length))
  from_infinity = row(report, "Focus").cut_text("film, ").1 else panic("it has a comparison")
  extension = if from_infinity.starts_with("the same") {
    0.0
  } else {
    float(from_infinity, 0) * if word(from_infinity, 2) == "more" { 1.0 } else { -1.0 }
  }

  expect (focal_length + extension).is_near(focus, 1e-9)

  exposure = row(report, "Exposure")
  expect float(exposure, 0).is_near(2.0 * (focus / focal_length).log2(), 0.00501)
  expect float(exposure, 6).is_near(focus * focus / focal_length / focal_length, 0.00501)
}

// A lens that's focused by the ruler has to be on a mark, and where the "Focus" row says.
fn check_scale(scene: Scene, setting: Setting, report: Str) {
  under_focus = cells(report.lines()[4])
  at_infinity = scene.camera.reading_at_infinity else {
    expect under_focus[0] == "Exposure" and not report.contains("Scale")
    return
  }

  ["Scale", words] = under_focus else panic("the reading is directly under the focus")
  reading = number<Length>(words.strip_suffix(" mm") else panic("it's in millimeters"))
  expect scene.camera.focal_length + reading - at_infinity == setting.focus
  expect reading.units % scene.camera.focus.step.units == 0
}

// Returns the largest angle between a corner of the film and the lens's axis.
fn widest_angle(scene: Scene, setting: Setting) -> F64 {
  film = scene.camera.film
  (tilt, swing) = (F64(setting.tilt).to_radians(), F64(setting.swing).to_radians())

  // The lens points down and to the right, so its axis meets the film above and to the left.
  backward = vec3(-tilt.cos() * swing.sin(), tilt.sin(), -tilt.cos() * swing.cos())
  var widest = 0.0
  for (across, upward) in [(-0.5, -0.5), (-0.5, 0.5), (0.5, -0.5), (0.5, 0.5)] {
    corner = vec3(
      across * F64(film.width) - F64(film.shift),
      upward * F64(film.height) - F64(film.rise),
      -F64(setting.focus),
    )
    widest = max(widest, (corner.dot(backward) / corner.length()).acos())
  }

  widest
}

fn circle_needed(scene: Scene, setting: Setting) -> F64 {
  angle = widest_angle(scene, setting)
  expect angle < 90.0.to_radians()
  2.0 * F64(scene.camera.focal_length) * angle.tan()
}

fn check_coverage(scene: Scene, setting: Setting, report: Str) {
  (needed, words) = (circle_needed(scene, setting), row(report, "Coverage"))
  expect needed <= F64(setting.stop.circle) + 1e-6
  expect float(words, 3).is_near(needed, 0.0501) and float(words, 7) == F64(setting.stop.circle)
}

// Checks that a report of a film that's never covered gives a circle that's more than the lens has,
// and is what the film needs with the camera set as the report says. If a corner is then 90° or
// more from the axis, it has to say that no circle would do.
pub fn check_circle_needed(scene: Scene, report: Str) {
  camera = scene.camera
  [_, note] = report.lines() else panic("the report has a reason and a note")
  (when, some(words)) = note.cut_text(", ") else panic("the note says how the camera is set")
  stop = camera.stops.max_by(each => each.circle) else panic("a lens has a stop")
  setting = if when == "Straight and at infinity" {
    Setting { stop, tilt: 0, swing: 0, focus: camera.focal_length }
  } else {
    expect when == "With the lens as straight and the bellows as long as they go"
    (tilt, swing) = (camera.tilt.nearest_zero(), camera.swing.nearest_zero())
    Setting { stop, tilt, swing, focus: camera.focus.high }
  }

  if widest_angle(scene, setting) >= 90.0.to_radians() {
    expect words == "no image circle could cover this film."
    return
  }

  needed = circle_needed(scene, setting)
  expect needed > F64(stop.circle) and words.starts_with("this film needs a ")
  expect float(words, 4).is_near(needed, 0.0501) and float(words, 12) == F64(stop.circle)
}

// Returns where the point is, along the pitched camera's own axes.
fn from_camera(scene: Scene, point: Point) -> Vec3<F64> {
  elevation = F64(point.up).atan2(F64(point.ahead)) + F64(scene.pitch).to_radians()
  distance = F64(point.up).hypot(F64(point.ahead))
  vec3(F64(point.right), distance * elevation.sin(), distance * elevation.cos())
}

fn check_point(scene: Scene, setting: Setting, point: Point, line: Str) {
  found = cells(line)
  [name, verdict, detail, ..] = found else panic("a point's row has three cells")
  expect name == point.name and found.size == if point.is_optional { 4 } else { 3 }
  if point.is_optional and found[3] != "optional" {
    stop = found[3].strip_prefix("optional, needs f/") else panic("it says what it needs")
    narrowest = scene.optional_limit else panic("only a limit can keep it out")
    expect number<FNumber>(stop) > max(narrowest, setting.stop.f_number) and verdict != "sharp"
  }

  (at, film, focus) = (from_camera(scene, point), scene.camera.film, F64(setting.focus))
  if detail == "not in front of the lens" {
    expect verdict == "out of frame" and at.z <= 1e-6
    return
  }

  // These are 1 at the edges of the picture.
  rightward = (at.x / at.z * focus - F64(film.shift)) / F64(film.width) * 2.0
  upward = (at.y / at.z * focus - F64(film.rise)) / F64(film.height) * 2.0
  furthest = max(rightward.abs(), upward.abs())
  expect at.z > 0.0
  if verdict == "out of frame" {
    toward = match detail {
      "to the left" => -rightward
      "to the right" => rightward
      "below" => -upward
      "above" => upward
      else => panic("{detail} isn't a direction")
    }

    expect toward > 1.0 + 1e-9 and toward >= furthest - 1e-9
    return
  }

  // It's less than a micron past any edge.
  expect rightward.abs() < 1.0 + 0.002 / F64(film.width)
  expect upward.abs() < 1.0 + 0.002 / F64(film.height)

  focal_length = F64(scene.camera.focal_length)
  opening = focal_length / F64(setting.stop.f_number)
  (tilt, swing) = (F64(setting.tilt).to_radians(), F64(setting.swing).to_radians())
  spot = rays.traced_spot(at, focal_length, tilt, swing, focus, opening)
  traced = spot.hypot(2.44 * 0.00055 * focus / opening)

  // It's rounded up to a micron, and the rays agree with the formula to half a percent.
  blur = number<Length>(word(detail, 0))
  expect traced * 0.995 <= F64(blur) <= traced * 1.005 + 0.001
  expect verdict == if blur <= scene.blur_limit { "sharp" } else { "soft" }
}

pub fn check_report(scene: Scene, report: Str, exit_code: Int) {
  setting = printed_setting(scene, report)
  expect scene.camera.allows(setting)
  check_focus_and_exposure(scene, setting, report)
  check_scale(scene, setting, report)
  check_coverage(scene, setting, report)

  [_, table, summary] = report.split_text("\n\n") else panic("a report has three parts")
  lines = table.lines()
  expect lines.size == scene.points.size
  for index, point in scene.points { check_point(scene, setting, point, lines[index]) }

  (sharp, soft) = (table.count("  sharp  "), table.count("  soft  "))
  expect summary.starts_with(
    "{sharp} sharp, {soft} soft, {lines.size - sharp - soft} out of frame. "
  )
  expect float(summary, 15) == F64(scene.blur_limit)

  required = lines.filter(line => not line.contains("  optional"))
  expect summary.contains("No setting makes all the points in the frame sharp.")
    == required.any(line => line.contains("  soft  "))
  expect exit_code == if required.all(line => line.contains("  sharp  ")) { 0 } else { 1 }

  optional = lines.filter(line => line.contains("  optional"))
  if optional.is_empty() {
    expect not report.contains("Optional")
  } else {
    had = optional.count(line => line.contains("  sharp  "))
    expect row(report, "Optional").starts_with("{had} of {optional.size} sharp, ")
  }
}
