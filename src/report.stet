// Words a solution for the photographer.
import unicode
import ./apertures { f_number_text }
import ./camera { Camera, Film, Setting }
import ./coverage
import ./optics { Sight }
import ./refusal { NoSetting }
import ./scale { Scale }
import ./scene { Point, Scene }
import ./solver { Reading, Solution }
import ./units { Angle, Length, angle_text, length_text, millimeters }

fn aperture_text(camera: Camera, setting: Setting) -> Text {
  is_widest = camera.stops.first() == setting.stop
  note = if is_widest { " (the widest stop with a known image circle)" } else { "" }
  f_number_text(setting.stop.f_number) + note
}

fn limit_note<T: Decimal>(scale: Scale<T>, mark: T) -> Str {
  if mark == scale.low or mark == scale.high { " (the camera's limit)" } else { "" }
}

fn movement_text(scale: Scale<Angle>, angle: Angle, negative: Str, positive: Str) -> Text {
  if angle == 0 { return "none" }
  direction = if angle < 0 { negative } else { positive }
  "{angle_text(angle.abs())}, lens pointing {direction}{limit_note(scale, angle)}"
}

fn focus_text(camera: Camera, setting: Setting) -> Text {
  extension = setting.focus - camera.focal_length
  comparison = if extension == 0 {
    "the same as"
  } else {
    "{length_text(extension.abs())} {if extension > 0 { "more" } else { "less" }} than"
  }

  note = limit_note(camera.focus, setting.focus)
  "{length_text(setting.focus)} from lens to film, {comparison} at infinity{note}"
}

// The reading grows by just as much as the bellows does.
fn scale_text(camera: Camera, setting: Setting) -> Text? {
  extension = setting.focus - camera.focal_length
  length_text((try camera.reading_at_infinity) + extension)
}

fn exposure_text(camera: Camera, setting: Setting) -> Text {
  factor = optics.bellows_factor(camera.focal_length, setting.focus)
  stops = factor.log2().round_to(2)
  sign = if stops < 0.0 { "-" } else { "+" }
  "{sign}{stops.abs().to_fixed(2)} stops for the bellows, or {factor.to_fixed(2)} times as long"
}

fn coverage_text(camera: Camera, setting: Setting) -> Text {
  needed = coverage.circle_needed(camera, setting)
  "the corners need {needed.to_fixed(1)} mm of the {length_text(setting.stop.circle)} image circle"
}

fn blur_text(microns: F64) -> Text { "{(microns / 1000.0).to_fixed(3)} mm" }

table Whereabouts | words: Str {
  not_ahead       | "not in front of the lens"
  left            | "to the left"
  right           | "to the right"
  below           | "below"
  above           | "above"
}

// Returns the edge that a point outside the frame is furthest past, for the film's size.
fn edge_passed(film: Film, focus: Length, sight: Sight) -> Whereabouts {
  // It never names an edge that the point is inside, or the opposite one.
  claim if not optics.is_in_frame(film, focus, sight) {
    at = optics.place_in_picture(film, focus, sight)
    is_aside = not (at.x.abs() <= optics.reach(film.width))
    is_beyond = not (at.y.abs() <= optics.reach(film.height))
    match result {
      :left => is_aside and at.x < 0.0
      :right => is_aside and not (at.x < 0.0)
      :below => is_beyond and at.y < 0.0
      :above => is_beyond and not (at.y < 0.0)
      :not_ahead => false
    }
  }

  place = optics.place_in_picture(film, focus, sight)
  (width, height) = (millimeters(film.width), millimeters(film.height))
  is_sideways = place.y.abs() <= optics.reach(film.height)
    or (not (place.x.abs() <= optics.reach(film.width))
      and place.x.abs() / width > place.y.abs() / height)
  if is_sideways {
    if place.x < 0.0 { :left } else { :right }
  } else {
    if place.y < 0.0 { :below } else { :above }
  }
}

// Says which way to turn the camera, to get a point that's out of frame into it.
fn whereabouts(scene: Scene, setting: Setting, point: Point) -> Whereabouts {
  claim result
    == if scene.sight(point) is some(seen) {
      edge_passed(scene.camera.film, setting.focus, seen)
    } else {
      :not_ahead
    }

  sight = scene.sight(point) else return :not_ahead
  edge_passed(scene.camera.film, setting.focus, sight)
}

fn point_row(scene: Scene, setting: Setting, reading: Reading) -> List<Text> {
  name = reading.point.name
  cells: List<Text> = match reading.verdict {
    :sharp(microns) => [name, "sharp", blur_text(microns)]
    :soft(microns) => [name, "soft", blur_text(microns)]
    :out_of_frame => [name, "out of frame", whereabouts(scene, setting, reading.point).words]
  }

  match reading.fate {
    :required => cells
    :needs(f_number) => cells + ["optional, needs " + f_number_text(f_number)]
    :kept | :given_up => cells + ["optional"]
  }
}

// Says what image circle the film needs with the camera set this way, unless the lens has it.
fn circle_note(camera: Camera, how: Str, tilt: Angle, swing: Angle, focus: Length) -> Text? {
  stop = camera.stops.max_by(stop => stop.circle) else panic("a lens has a stop")
  setting = Setting { stop, tilt, swing, focus }
  if coverage.covers(camera, setting) { return none }

  needed = coverage.circle_needed(camera, setting)
  if not needed.is_finite() { return "{how}, no image circle could cover this film.\n" }

  "{how}, this film needs a {needed.to_fixed(1)} mm image circle, "
    + "and the lens has {length_text(stop.circle)}.\n"
}

// A lens that's too small for its film can only cover it with the bellows racked out, and nothing
// else in the report would say why the focus is so far off.
fn small_circle_note(camera: Camera) -> Text? {
  circle_note(camera, "Straight and at infinity", 0, 0, camera.focal_length)
}

// A lens that's large enough still can't cover the film if the camera can't be set for it.
fn limits_note(camera: Camera) -> Text? {
  how = "With the lens as straight and the bellows as long as they go"
  circle_note(
    camera,
    how,
    camera.tilt.nearest_zero(),
    camera.swing.nearest_zero(),
    camera.focus.high,
  )
}

fn summary(scene: Scene, readings: [Reading]) -> Text {
  sharp = readings.count(reading => reading.verdict is :sharp(_))
  soft = readings.count(reading => reading.verdict is :soft(_))
  outside = readings.count(reading => reading.verdict is :out_of_frame)
  counts = "{sharp} sharp, {soft} soft, {outside} out of frame."
  is_required_soft =
    readings.any(reading => not reading.point.is_optional and reading.verdict is :soft(_))
  advice = if is_required_soft {
    "No setting makes all the points in the frame sharp.\n"
      + (small_circle_note(scene.camera) else "")
  } else {
    ""
  }

  "{counts} Sharp means a blur of at most {length_text(scene.blur_limit)}.\n{advice}"
}

fn optional_text(solution: Solution) -> Text {
  sharp =
    solution.readings.count(reading => reading.point.is_optional and reading.verdict is :sharp(_))
  total = solution.readings.count(reading => reading.point.is_optional)
  stop = f_number_text(solution.first.stop.f_number)
  "{sharp} of {total} sharp, and the required points alone get {stop}"
}

fn setting_rows(scene: Scene, solution: Solution) -> List<List<Text>> {
  spec chosen = solution.setting
  spec past_focus = if scene.camera.reading_at_infinity is none { 4 } else { 5 }
  claim result.size == past_focus + if scene.has_optional() { 4 } else { 3 }
  claim every row in result { row.size == 2 }

  // Each number is the solution's, beside its own label, with the word for its direction.
  claim result[0][0] == "Aperture" and is_stated(result[0][1], f_number_text(chosen.stop.f_number))
  claim result[1][0] == "Tilt" and states_movement(result[1][1], chosen.tilt, "up", "down")
  claim result[2][0] == "Swing" and states_movement(result[2][1], chosen.swing, "left", "right")
  claim result[3][0] == "Focus"
    and result[3][1].starts_with("{length_text(chosen.focus)} from lens to film, ")

  // The reading is as far from infinity's as the focus is from the focal length.
  claim if scene.camera.reading_at_infinity is some(at_infinity) {
    result[4] == ["Scale", length_text(at_infinity + (chosen.focus - scene.camera.focal_length))]
  }

  claim result[past_focus] == ["Exposure", exposure_text(scene.camera, chosen)]
  claim result[past_focus + 1] == ["Coverage", coverage_text(scene.camera, chosen)]
  claim result[past_focus + 2] == ["Decided by", names(scene, solution.deciders)]
  claim if scene.has_optional() {
    result[past_focus + 3] == ["Optional", optional_text(solution)]
  }

  (camera, setting) = (scene.camera, solution.setting)
  var rows: List<List<Text>> = [
    ["Aperture", aperture_text(camera, setting)],
    ["Tilt", movement_text(camera.tilt, setting.tilt, "up", "down")],
    ["Swing", movement_text(camera.swing, setting.swing, "left", "right")],
    ["Focus", focus_text(camera, setting)],
    ["Exposure", exposure_text(camera, setting)],
    ["Coverage", coverage_text(camera, setting)],
    ["Decided by", names(scene, solution.deciders)],
  ]

  if scale_text(camera, setting) is some(reading) { rows.insert(4, ["Scale", reading]) }
  if scene.has_optional() { rows.push(["Optional", optional_text(solution)]) }
  rows
}

fn quoted(name: Str) -> Text { "\"" + name.replace("\"", "\"\"") + "\"" }

// Returns what can be seen of a name in a table, which leaves out or replaces some characters.
fn as_printed(name: Str) -> Text { unicode.format_table([[name]], []).trim() }

// Words one of the scene's points for a list, so that it can't be taken for any other, or for two.
fn name_text(scene: Scene, point: Point) -> Text {
  printed = as_printed(point.name)
  if scene.points.count(other => as_printed(other.name) == printed) > 1 {
    index = scene.points.find(point) else panic("the point is the scene's")
    return "{quoted(printed)} (point {index + 1})"
  }

  needs_quotes = printed.has(',') or printed.starts_with("\"") or printed.is_empty()
  if needs_quotes { quoted(printed) } else { point.name }
}

fn names(scene: Scene, points: [Point]) -> Text {
  points.map(point => name_text(scene, point)).join(", ")
}

// Says whether the cell has these words, and then at most a note in parentheses.
spec fn is_stated(cell: [u8], words: [u8]) -> Bool {
  cell == words or (words + " (").is_prefix_of(cell)
}

spec fn states_movement(cell: [u8], angle: Angle, negative: Str, positive: Str) -> Bool {
  if angle == 0 { return cell == "none" }
  is_stated(
    cell,
    angle_text(angle.abs()) + ", lens pointing " + if angle < 0 { negative } else { positive },
  )
}

fn point_rows(scene: Scene, solution: Solution) -> List<List<Text>> {
  // Each point has one row, in order, with its name, its verdict and its own blur.
  claim result.size == solution.readings.size
  claim every index, reading in solution.readings {
    result[index].size >= 3
      and result[index][..3] == match reading.verdict {
        :sharp(microns) => [reading.point.name, "sharp", blur_text(microns)]
        :soft(microns) => [reading.point.name, "soft", blur_text(microns)]
        :out_of_frame => [
          reading.point.name,
          "out of frame",
          whereabouts(scene, solution.setting, reading.point).words,
        ]
      }
  }

  // Only an optional point's row has more, with the stop that it needs if the limit kept it out.
  claim every index, reading in solution.readings {
    result[index].size == (if reading.fate is :required { 3 } else { 4 }) and match reading.fate {
      :required => true
      :needs(f_number) => result[index][3] == "optional, needs " + f_number_text(f_number)
      :kept | :given_up => result[index][3] == "optional"
    }
  }

  solution.readings.map(reading => point_row(scene, solution.setting, reading))
}

pub fn solved(scene: Scene, solution: Solution) -> Text {
  claim result
    == unicode.format_table(setting_rows(scene, solution), [])
      + "\n"
      + unicode.format_table(point_rows(scene, solution), [])
      + "\n"
      + summary(scene, solution.readings)

  settings = unicode.format_table(setting_rows(scene, solution), [])
  points = unicode.format_table(point_rows(scene, solution), [])
  "{settings}\n{points}\n{summary(scene, solution.readings)}"
}

pub fn unsolved(scene: Scene, reason: NoSetting) -> Text {
  match reason {
    :film_not_covered => {
      note = small_circle_note(scene.camera)
        else limits_note(scene.camera)
        else panic("no setting covers the film")
      "No setting: a corner of the film is always outside the image circle.\n{note}"
    }
    :nothing_in_frame => {
      note = small_circle_note(scene.camera) else ""
      points: List<List<Text>> = scene.required().map(point => [point.name, "out of frame"])
      kind = if scene.has_optional() { "required point" } else { "point" }
      "No setting: no {kind} is in the frame once the camera is focused.\n{note}\n"
        + unicode.format_table(points, [])
    }
  }
}
