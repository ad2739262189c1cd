// Scenes that get no setting, and then scenes that are refused for a mistake.
import server/scenarios { CommandResult, run_command }
import ../fixtures { bed_camera, camera_lines, data_sheet_circle, field_camera_lines }
import ./running { expect_refusal, expect_report, with_tool }

test "no setting is offered for a lens that can't cover, or for an empty frame" with scenarios {
  expect_report(
    field_camera_lines.replace("230", "60") + "point a: 3 m ahead",
    "No setting: a corner of the film is always outside the image circle.\n"
      + "Straight and at infinity, this film needs a 153.7 mm image circle, and the lens has 60 mm.\n",
    exit_code: 1,
  )

  expect_report(
    field_camera_lines + "point a: 3 m behind",
    "No setting: no point is in the frame once the camera is focused.\n\na  out of frame\n",
    exit_code: 1,
  )
}

test "a film that's never covered is reported, though no point is in frame" with scenarios {
  camera = camera_lines(
    circle: data_sheet_circle,
    tilt: "-20 to 20 by 1",
    swing: "-15 to 15 by 1",
    bellows: "80 mm to 100 mm by 0.5 mm",
  )

  input = camera + """
    point a: 3 m ahead, 5 m left

    """

  stdout = """
    No setting: a corner of the film is always outside the image circle.
    With the lens as straight and the bellows as long as they go, this film needs a 230.5 mm image circle, and the lens has 210 mm.

    """

  expect_report(input, stdout, exit_code: 1)
}

test "a film that's never covered gets the two lines, and no list of points" with scenarios {
  camera = camera_lines(
    circle: "50 mm",
    film: "4x5 landscape",
    tilt: "-20 to 20 by 1",
    swing: "-15 to 15 by 1",
    bellows: "80 mm to 320 mm by 5 mm",
  )

  input = camera + """
    point a: 3 m ahead, 5 m left
    optional point b: 3 m ahead

    """

  stdout = """
    No setting: a corner of the film is always outside the image circle.
    Straight and at infinity, this film needs a 153.7 mm image circle, and the lens has 50 mm.

    """

  expect_report(input, stdout, exit_code: 1)
}

fn expect_uncovered(input: Str, note: Str) {
  stdout = "No setting: a corner of the film is always outside the image circle.\n"
    + "With the lens as straight and the bellows as long as they go, {note}.\n"
  expect_report(input, stdout, exit_code: 1)
}

fn gate_scene(tilt: Str, swing: Str, bellows: Str) -> Text {
  camera_lines(circle: data_sheet_circle, tilt: tilt, swing: swing, bellows: bellows)
    + "point gate: 3000 mm ahead\n"
}

test "no circle is asked for when a corner is 90° or more from the axis" with scenarios {
  input = each(
    gate_scene("80 to 85 by 1", "none", "140 mm to 200 mm by 0.5 mm"),
    gate_scene("45 to 50 by 1", "none", "40 mm to 48 mm by 0.5 mm"),    // exactly 90°
    gate_scene("none", "-50 to -45 by 1", "40 mm to 60 mm by 0.5 mm"),  // exactly 90°
  )

  expect_uncovered(input, "no image circle could cover this film")
}

test "a corner that's short of 90° gets its figure, however large" with scenarios {
  (tilt, bellows, needed) = each(
    ("40 to 85 by 1", "140 mm to 200 mm by 0.5 mm", "431.2 mm"),
    ("45 to 50 by 1", "4 cm to 48.001 mm by 0.001 mm", "38437706.5 mm"),
  )

  input = gate_scene(tilt, "none", bellows)
  expect_uncovered(input, "this film needs a {needed} image circle, and the lens has 210 mm")
}

test "if the required points get no setting, the report is theirs alone" with scenarios {
  (gate, oak) =
    ("optional point gate: 4000 mm ahead\n", "point oak: 12000 mm ahead, 9000 mm right\n")
  small_lens = camera_lines(circle: "60 mm") + "point barn: 12 m ahead\n"
  with_tool(() => {
    expect run_command("", input: camera_lines() + gate + oak) == CommandResult {
      exit_code: 1,
      stdout: "No setting: no required point is in the frame once the camera is focused.\n\n"
        + "oak  out of frame\n",
    }

    expect run_command("", input: small_lens + gate) == run_command("", input: small_lens)
  })
}

test "a report with no setting has no reading" with scenarios {
  input = bed_camera() + """
    focus scale: 23 mm at infinity
    point oak: 12 m ahead, 9 m right
    """

  stdout = """
    No setting: no point is in the frame once the camera is focused.

    oak  out of frame

    """

  expect_report(input, stdout, exit_code: 1)
}

// A lens with 28 mm of rise, whose image circle is on line 3.
fn tower_scene(circle: Str) -> Text {
  camera_lines(circle: circle, tilt: "-10 to 10 by 1") + """
    shift: 28 mm up
    point tower: 20000 mm ahead, 6000 mm up
    """
}

test "an image circle that shrinks on stopping down is refused" with scenarios {
  circle = each(
    "210 mm at f/5.6, 180 mm at f/22",
    "160 mm at f/8, 210 mm",
    "210 mm, 180 mm at f/5.6",
    "180 mm at f/5.6, 210 mm at f/22, 200 mm at f/90",
    "210 mm at f/90, 200 mm at f/128",
  )

  expect_refusal(
    tower_scene(circle),
    "line 3: the image circle can't be smaller at a narrower stop",
  )
}

test "an image circle's figures may be equal, and in any order" with scenarios {
  input = tower_scene("210 mm at f/45, 180 mm at f/5.6, 210 mm at f/22")
  stdout = """
    Aperture    f/5.6 (the widest stop with a known image circle)
    Tilt        3°, lens pointing up
    Swing       none
    Focus       149 mm from lens to film, 1 mm less than at infinity
    Exposure    -0.02 stops for the bellows, or 0.99 times as long
    Coverage    the corners need 178.2 mm of the 180 mm image circle
    Decided by  tower

    tower  sharp  0.009 mm

    1 sharp, 0 soft, 0 out of frame. Sharp means a blur of at most 0.102 mm.

    """

  expect_report(input, stdout, exit_code: 0)
}

test "a scene with only optional points is refused" with scenarios {
  input = camera_lines() + "optional point gate: 4000 mm ahead\n"
  expect_refusal(input, "at least one point has to be required")
}

test "a required point can't have the name of an optional one" with scenarios {
  input = camera_lines() + """
    optional point gate: 4000 mm ahead
    point gate: 6100 mm ahead

    """

  expect_refusal(input, "line 9: there's already a point named gate")
}

test "a focus scale without its last words, or a second one, is refused" with scenarios {
  (scale, tower) = ("focus scale: 23 mm at infinity\n", "point tower: 20 m ahead\n")
  expect_refusal(
    bed_camera() + "focus scale: 23 mm\n" + tower,
    "line 8: focus scale takes what it reads at infinity, as in 23 mm at infinity",
  )

  expect_refusal(
    bed_camera() + scale + tower + "focus scale: 25 mm at infinity\n",
    "line 10: focus scale was already given on line 8",
  )
}
