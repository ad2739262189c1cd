import random
import ./fixtures { field_camera, field_camera_lines, setting }
import ./read_back
import ./scene_file

fn report_on(points: Str) -> Text {
  scene = scene_file.parse(field_camera_lines + points)
  solved(scene, solver.solve(scene))
}

test "a movement says which way the lens points, and whether it's at the limit" {
  scale = field_camera().tilt
  expect movement_text(scale, 0, "up", "down") == "none"
  expect movement_text(scale, 5, "up", "down") == "5°, lens pointing down"
  expect movement_text(scale, -20, "up", "down") == "20°, lens pointing up (the camera's limit)"
}

test "a ceiling tilts the lens up, and a wall swings it toward the wall" {
  expect report_on("point a: 6 m ahead, 1721 mm up\npoint b: 60 m ahead, 1721 mm up")
    .contains("Tilt        5°, lens pointing up\nSwing       none\n")
  side = each("left", "right")
  expect report_on("point a: 6 m ahead, 1721 mm {side}\npoint b: 60 m ahead, 1721 mm {side}")
    .contains("Tilt        none\nSwing       5°, lens pointing {side}\n")
}

test "the focus is also given from infinity" {
  expect focus_text(field_camera(), setting(8, 0, 0, 150))
    == "150 mm from lens to film, the same as at infinity"
  expect focus_text(field_camera(), setting(8, 0, 0, 149.5))
    == "149.5 mm from lens to film, 0.5 mm less than at infinity"
  expect focus_text(field_camera(), setting(8, 0, 0, 320))
    == "320 mm from lens to film, 170 mm more than at infinity (the camera's limit)"
}

test "the scale's reading has no trailing zeros, and a minus sign only below 0" {
  (at_infinity, focus, words) = each<(Length, Length, Str)>(
    (23, 154, "27 mm"),
    (95.5, 154.5, "100 mm"),
    (-4, 154, "0 mm"),
    (0, 149.5, "-0.5 mm"),
    (-25.4, 152.4, "-23 mm"),
  )

  camera = Camera { ..field_camera(), reading_at_infinity: at_infinity }
  expect scale_text(camera, setting(8, 0, 0, focus)) == words
}

test "the exposure is given in stops and as a factor" {
  (focus, stops, factor) = each(
    (300, "+2.00", "4.00"),
    (225, "+1.17", "2.25"),
    (150, "+0.00", "1.00"),
    (147, "-0.06", "0.96"),
  )
  expect exposure_text(field_camera(), setting(8, 0, 0, fixtures.whole(focus)))
    == "{stops} stops for the bellows, or {factor} times as long"
}

test "a point that's out of frame says where it is" {
  (offset, place) = each(
    ("3 m ahead, 2 m left", "to the left"),
    ("3 m ahead, 2 m right, 1 m up", "to the right"),
    ("3 m ahead, 1.1 m right, 1 m up", "above"),
    ("3 m ahead, 2 m down", "below"),
    ("3 m behind", "not in front of the lens"),
  )

  expect report_on("point a: 3 m ahead\npoint b: {offset}").contains("\nb  out of frame  {place}\n")
}

test "a name can't send control codes to the terminal" {
  expect not report_on("point a\u{1b}[2J: 3 m ahead").contains("\u{1b}")
}

test "a direction mark can't hide the quote that a deciding point's name begins with" {
  points = "point \u{200e}\"a: 2 m ahead\npoint a, b: 3 m ahead\npoint b\": 4 m ahead"
  expect read_back.row(report_on(points), "Decided by") == `"""a", b"`
}

test "a deciding point whose name prints like another's has its place in the list" {
  (first, second, words) = each(
    ("barn\u{200e}", "barn", `"barn" (point 2)`),
    ("barn\u{1}", "barn\u{2}", "\"barn\u{fffd}\" (point 2)"),
  )

  points = "point {first}: 3 m behind\npoint {second}: 3 m ahead"
  expect read_back.row(report_on(points), "Decided by") == words
}

test "an optional point counts in telling names apart, though it has no say" {
  points = "optional point barn\u{200e}: 3 m behind\npoint barn: 3 m ahead"
  expect read_back.row(report_on(points), "Decided by") == `"barn" (point 2)`
}

const marks_of_a_list: List<Text> = [",", "\"", "a, b", "\", \"", "\"a\" (point 1)"]
const unprinted: List<Text> = ["\u{200e}", "\u{61c}", "\u{200f} \u{200f}", "\u{1}", "\u{202e}"]
const name_pieces: List<Text> = marks_of_a_list + unprinted + ["a", "b", "\u{fffd}"]

test "the deciding points can be told from the report, whatever their names" (seed: Int) {
  var rng = random.new(seed)
  drawn = List.filled_by(8, _ => {
    List.filled_by(rng.between(1, 3), _ => name_pieces[rng.below(name_pieces.size)]).join("")
  })

  lines = Set.of(drawn).keys().map(name => "point {name}: 3 m ahead")
  scene = scene_file.parse(field_camera_lines + lines.join("\n"))
  var rows = List<Int>()
  for row in 0..lines.size {
    if row == 0 or rng.chance(0.5) { rows.push(row) }
  }

  solution = Solution { ..solver.solve(scene), deciders: rows.map(row => scene.points[row]) }
  expect read_back.deciding_rows(solved(scene, solution)) == rows
}

test "a lens that only covers its film up close says so, when that leaves a point soft" {
  lines = field_camera_lines.replace("230 mm", "120 mm")
  far = scene_file.parse(lines + "point hill: 1 km ahead")
  expect solved(far, solver.solve(far))
    .ends_with("a 153.7 mm image circle, and the lens has 120 mm.\n")

  near = scene_file.parse(lines + "point coin: 30 cm ahead")
  expect not solved(near, solver.solve(near)).contains("Straight")
}

test "a lamp far outside the picture doesn't turn a slight tilt into a large swing" {
  points = """
    point stone: 5 m ahead, 1.43 m down, 1.17 m left
    point bough: 10 m ahead, 2.95 m up, 1.11 m left

    """

  settings = report_on(points).lines()[..7].join("\n")
  expect settings.contains("Tilt        1°, lens pointing down\nSwing       none\n")
  expect report_on(points + "point lamp: 1 m ahead, 2 m right").lines()[..7].join("\n") == settings
}

test "a bellows that's too short for the lens to cover its film is told the circle it needs" {
  // The circle would be enough at 450 mm, but the bellows ends at 320.
  lines = field_camera_lines.replace("150 mm", "450 mm").replace("230 mm", "200 mm")
  scene = scene_file.parse(lines + "point hill: 1 km ahead")
  expect solver.solve(scene) fails :film_not_covered
  expect unsolved(scene, :film_not_covered)
    .ends_with("this film needs a 216.1 mm image circle, and the lens has 200 mm.\n")
}
