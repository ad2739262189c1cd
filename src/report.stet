// Words a solution for the photographer.
import unicode
import ./apertures { f_number_text }
import ./camera { Camera, Setting }
import ./coverage
import ./framing { NoSetting }
import ./optics
import ./scale { Scale }
import ./scene { Point, Scene }
import ./solver { Reading, Solution, Verdict }
import ./units { Angle, angle_text, length_text }

fn aperture_text(camera: Camera, setting: Setting) -> Text {
  is_widest = camera.stops.first() == setting.stop
  note = if is_widest { " (the widest stop with a known image circle)" } else { "" }
  f_number_text(setting.stop.f_number) + note
}

fn limit_note<T: Decimal>(scale: Scale<T>, mark: T) -> Str {
  if mark == scale.low or mark == scale.high { " (the camera's limit)" } else { "" }
}

fn movement_text(scale: Scale<Angle>, angle: Angle, negative: Str, positive: Str) -> Text {
  if angle == 0 { return "none" }
  direction = if angle < 0 { negative } else { positive }
  "{angle_text(angle.abs())}, lens pointing {direction}{limit_note(scale, angle)}"
}

fn focus_text(camera: Camera, setting: Setting) -> Text {
  extension = setting.focus - camera.focal_length
  comparison = if extension == 0 {
    "the same as"
  } else {
    "{length_text(extension.abs())} {if extension > 0 { "more" } else { "less" }} than"
  }

  note = limit_note(camera.focus, setting.focus)
  "{length_text(setting.focus)} from lens to film, {comparison} at infinity{note}"
}

fn exposure_text(camera: Camera, setting: Setting) -> Text {
  factor = optics.bellows_factor(camera.focal_length, setting.focus)
  stops = factor.log2().round_to(2)
  sign = if stops < 0.0 { "-" } else { "+" }
  "{sign}{stops.abs().to_fixed(2)} stops for the bellows, or {factor.to_fixed(2)} times as long"
}

fn coverage_text(camera: Camera, setting: Setting) -> Text {
  needed = coverage.circle_needed(camera, setting)
  "the corners need {needed.to_fixed(1)} mm of the {length_text(setting.stop.circle)} image circle"
}

fn blur_text(microns: F64) -> Text { "{(microns / 1000.0).to_fixed(3)} mm" }

// Says which way to turn the camera, to get a point that's out of frame into it.
fn whereabouts(scene: Scene, setting: Setting, point: Point) -> Str {
  sight = scene.sight(point) else return "not in front of the lens"
  film = scene.camera.film
  place = optics.place_in_picture(film, setting.focus, sight)
  if place.x.abs() / F64(film.width) > place.y.abs() / F64(film.height) {
    if place.x < 0.0 { "to the left" } else { "to the right" }
  } else {
    if place.y < 0.0 { "below" } else { "above" }
  }
}

fn point_row(scene: Scene, setting: Setting, reading: Reading) -> List<Text> {
  name = reading.point.name
  match reading.verdict {
    :sharp(microns) => [name, "sharp", blur_text(microns)]
    :soft(microns) => [name, "soft", blur_text(microns)]
    :out_of_frame => [name, "out of frame", whereabouts(scene, setting, reading.point)]
  }
}

// A lens that's too small for its film can only cover it with the bellows racked out, and nothing
// else in the report would say why the focus is so far off.
fn small_circle_note(camera: Camera) -> Text {
  stop = camera.stops.max_by(stop => stop.circle) else panic("a lens has a stop")
  straight = Setting { stop, tilt: 0, swing: 0, focus: camera.focal_length }
  if coverage.covers(camera, straight) { return "" }

  needed = coverage.circle_needed(camera, straight).to_fixed(1)
  "Straight and at infinity, this film needs a {needed} mm image circle, "
    + "and the lens has {length_text(stop.circle)}.\n"
}

fn summary(scene: Scene, readings: [Reading]) -> Text {
  sharp = readings.count(reading => reading.verdict is :sharp(_))
  soft = readings.count(reading => reading.verdict is :soft(_))
  outside = readings.count(reading => reading.verdict is :out_of_frame)
  counts = "{sharp} sharp, {soft} soft, {outside} out of frame."
  advice = if soft == 0 {
    ""
  } else {
    "No setting makes all the points in the frame sharp.\n" + small_circle_note(scene.camera)
  }

  "{counts} Sharp means a blur of at most {length_text(scene.limit)}.\n{advice}"
}

pub fn solved(scene: Scene, solution: Solution) -> Text {
  Solution { setting, readings, deciders } = solution
  camera = scene.camera
  settings: List<List<Text>> = [
    ["Aperture", aperture_text(camera, setting)],
    ["Tilt", movement_text(camera.tilt, setting.tilt, "up", "down")],
    ["Swing", movement_text(camera.swing, setting.swing, "left", "right")],
    ["Focus", focus_text(camera, setting)],
    ["Exposure", exposure_text(camera, setting)],
    ["Coverage", coverage_text(camera, setting)],
    ["Decided by", deciders.map(point => point.name).join(", ")],
  ]

  points = readings.map(reading => point_row(scene, setting, reading))
  [
    unicode.format_table(settings, []),
    unicode.format_table(points, []),
    summary(scene, readings),
  ].join("\n")
}

pub fn unsolved(scene: Scene, reason: NoSetting) -> Text {
  note = small_circle_note(scene.camera)
  match reason {
    :film_not_covered =>
      "No setting: a corner of the film is always outside the image circle.\n{note}"
    :nothing_in_frame => {
      points: List<List<Text>> = scene.points.map(point => [point.name, "out of frame"])
      "No setting: no point is in the frame once the camera is focused.\n{note}\n"
        + unicode.format_table(points, [])
    }
  }
}
