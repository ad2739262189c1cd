// These tests run the real main on a simulated machine.
import random
import server/scenarios { CommandResult, run_command, write_file }
import ./fixtures {
  Rig, camera_lines, data_sheet_circle, edge_scene, field_camera_lines, marks, optional_scene,
}
import ./read_back
import ./scale { Scale }
import ./units { Angle }
import ./written { Written, write_out }

const meadow: [u8] = embed "../examples/meadow.scene"

const meadow_report = """
  Aperture    f/11
  Tilt        5°, lens pointing down
  Swing       none
  Focus       154 mm from lens to film, 4 mm more than at infinity
  Exposure    +0.08 stops for the bellows, or 1.05 times as long
  Coverage    the corners need 172.4 mm of the 180 mm image circle
  Decided by  flowers, barn door, barn roof

  flowers    sharp         0.025 mm
  boulder    sharp         0.020 mm
  barn door  sharp         0.088 mm
  barn roof  sharp         0.089 mm
  ridge      sharp         0.035 mm
  oak        out of frame  to the right

  5 sharp, 0 soft, 1 out of frame. Sharp means a blur of at most 0.102 mm.

  """

fn with_tool(steps: fn()) { scenarios.run(main, autostart: false, files: [], steps) }

// Gives the scene to the command, and compares all that it prints.
fn expect_report(input: Str, stdout: Str, exit_code: Int) {
  with_tool(() => {
    expect run_command("", input: input) == CommandResult { exit_code, stdout }
  })
}

fn refusal(message: Str) -> CommandResult {
  CommandResult { exit_code: 2, stderr: "tilt-focus: {message}\n" }
}

fn expect_refusal(input: Str, message: Str) {
  with_tool(() => { expect run_command("", input: input) == refusal(message) })
}

test "the README's example" with scenarios {
  with_tool(() => {
    write_file("meadow.scene", meadow)
    expect run_command("meadow.scene") == CommandResult { exit_code: 1, stdout: meadow_report }
  })
}

test "a scene that's all sharp exits with 0, and may come from standard input" with scenarios {
  with_tool(() => {
    expect run_command(each("", "-"), input: field_camera_lines + "point coin: 30 cm ahead")
      == CommandResult {
        stdout: """
          Aperture    f/5.6 (the widest stop with a known image circle)
          Tilt        none
          Swing       none
          Focus       300 mm from lens to film, 150 mm more than at infinity
          Exposure    +2.00 stops for the bellows, or 4.00 times as long
          Coverage    the corners need 76.8 mm of the 230 mm image circle
          Decided by  coin

          coin  sharp  0.016 mm

          1 sharp, 0 soft, 0 out of frame. Sharp means a blur of at most 0.102 mm.

          """,
      }
  })
}

test "soft points exit with 1" with scenarios {
  with_tool(() => {
    ran = run_command("", input: field_camera_lines + "point a: 1.5 m ahead\npoint b: 1 km ahead")
    expect ran.exit_code == 1 and ran.stdout.starts_with("Aperture    f/64\n")
    expect ran.stdout.ends_with("""
      0 sharp, 2 soft, 0 out of frame. Sharp means a blur of at most 0.102 mm.
      No setting makes all the points in the frame sharp.

      """)
  })
}

test "no setting is offered for a lens that can't cover, or for an empty frame" with scenarios {
  expect_report(
    field_camera_lines.replace("230", "60") + "point a: 3 m ahead",
    "No setting: a corner of the film is always outside the image circle.\n"
      + "Straight and at infinity, this film needs a 153.7 mm image circle, and the lens has 60 mm.\n",
    exit_code: 1,
  )

  expect_report(
    field_camera_lines + "point a: 3 m behind",
    "No setting: no point is in the frame once the camera is focused.\n\na  out of frame\n",
    exit_code: 1,
  )
}

fn check_run(file: Written) {
  ran = run_command("", input: file.lines.join("\n"))
  expect ran.stderr == ""
  if ran.stdout.starts_with("No setting: ") {
    expect ran.exit_code == 1
    if ran.stdout.contains("outside the image circle") {
      read_back.check_circle_needed(file.scene, ran.stdout)
    }

    return
  }

  read_back.check_report(file.scene, ran.stdout, ran.exit_code)

  // The points that it names get the same settings by themselves.
  named = read_back.row(ran.stdout, "Decided by").split_text(", ")
  fewer = file.lines.map(line => line.replace("optional point ", "point ")).filter(line => {
    line.cut(':').0.strip_prefix("point ").map(name => named.has(name)) else true
  })

  expect run_command("", input: fewer.join("\n")).stdout.cut_text("Decided by").0
    == ran.stdout.cut_text("Decided by").0

  // The required points do get the stop that it says they get alone.
  if file.scene.has_optional() {
    required = file.lines.filter(line => not line.starts_with("optional "))
    alone = run_command("", input: required.join("\n"))
    stop = read_back.row(alone.stdout, "Aperture").cut(' ').0
    expect read_back.row(ran.stdout, "Optional").ends_with(" the required points alone get {stop}")
    expect ran.exit_code == alone.exit_code
  }
}

test "a camera that's set by the report's words does all that the report says" (seed: Int)
    with scenarios {
  var rng = random.new(seed)
  rig = each(Rig.all)
  files = List.filled_by(5, _ => {
    scene = edge_scene(edit rng, rig)
    write_out(edit rng, scene)
  })

  with_tool(() => for file in files { check_run(file) })
}

test "the report on a scene with optional points is true of the camera too" (seed: Int)
    with scenarios {
  var rng = random.new(seed)
  rig = each(Rig.all)
  files = List.filled_by(5, _ => {
    scene = optional_scene(edit rng, rig)
    write_out(edit rng, scene)
  })

  with_tool(() => for file in files { check_run(file) })
}

test "a film that's never covered is told the circle it needs" (seed: Int) with scenarios {
  var rng = random.new(seed)
  rig = each(Rig.all)
  files = List.filled_by(5, _ => {
    // The lens is often longer than the bellows, or can't be straightened.
    var scene = edge_scene(edit rng, rig)
    scene.camera.focal_length *= rng.between(1, 3)
    write_out(edit rng, scene)
  })

  with_tool(() => for file in files { check_run(file) })
}

// Returns a scale of one mark, up to 85° either way.
fn stuck_movement(edit rng: random.Rng) -> Scale<Angle> {
  angle = Angle.units(rng.between(-8500, 8500) * 10_000)
  marks<Angle>(angle, angle, 0.01)
}

test "a lens that's stuck at any angle is told the circle it needs, or that none would do" (
  seed: Int,
) with scenarios {
  var rng = random.new(seed)
  rig = each(Rig.all)
  files = List.filled_by(5, _ => {
    var scene = edge_scene(edit rng, rig)
    scene.camera.tilt = stuck_movement(edit rng)
    scene.camera.swing = stuck_movement(edit rng)
    write_out(edit rng, scene)
  })

  with_tool(() => for file in files { check_run(file) })
}

test "input that can't be read exits with 2" with scenarios {
  with_tool(() => {
    write_file("binary", [u8(0xff)])
    expect run_command("missing") == refusal("\"missing\": no such file or folder")
    expect run_command("binary") == refusal("the scene isn't UTF-8 text")
    expect run_command("", input: "\nlens: 150")
      == refusal("line 2: lens takes a focal length above 0, as in 150 mm")
    expect run_command("", input: "")
      == refusal("the lens line is missing. It takes a focal length above 0, as in 150 mm")
  })
}

test "a rock that costs four stops to keep in frame is named as deciding" with scenarios {
  input = camera_lines(film: "96 mm by 120 mm", tilt: "-15 to 15 by 1", swing: "-5 to 5 by 1") + """
    pitch: 15 down
    point rock: 1290 mm ahead, 930 mm down, 380 mm right
    point tree: 47000 mm ahead, 1400 mm up, 3900 mm left
    point fern: 1300 mm ahead, 820 mm down, 320 mm left
    point log: 3450 mm ahead, 830 mm down, 1060 mm right
    """

  stdout = """
    Aperture    f/22
    Tilt        9°, lens pointing down
    Swing       1°, lens pointing left
    Focus       158 mm from lens to film, 8 mm more than at infinity
    Exposure    +0.15 stops for the bellows, or 1.11 times as long
    Coverage    the corners need 201.6 mm of the 230 mm image circle
    Decided by  rock, tree, fern, log

    rock  sharp  0.067 mm
    tree  sharp  0.083 mm
    fern  sharp  0.094 mm
    log   sharp  0.102 mm

    4 sharp, 0 soft, 0 out of frame. Sharp means a blur of at most 0.102 mm.

    """

  expect_report(input, stdout, exit_code: 0)
}

test "a stone on the edge is named beside the blurriest point" with scenarios {
  camera = camera_lines(
    lens: "210 mm",
    circle: "300 mm",
    film: "96 mm by 120 mm",
    tilt: "-15 to 15 by 1",
    swing: "-5 to 5 by 1",
    bellows: "200 mm to 250 mm by 0.5 mm",
  )

  input = camera + """
    pitch: 10 down
    point stone: 2310 mm ahead, 1090 mm down, 90 mm left
    point hill: 136000 mm ahead, 3100 mm up, 29000 mm right
    point stump: 3900 mm ahead, 980 mm down, 550 mm right
    point moss: 2800 mm ahead, 970 mm down, 20 mm right
    """

  stdout = """
    Aperture    f/45
    Tilt        8°, lens pointing down
    Swing       none
    Focus       219.5 mm from lens to film, 9.5 mm more than at infinity
    Exposure    +0.13 stops for the bellows, or 1.09 times as long
    Coverage    the corners need 204.9 mm of the 300 mm image circle
    Decided by  stone, moss

    stone  sharp  0.094 mm
    hill   sharp  0.067 mm
    stump  sharp  0.077 mm
    moss   sharp  0.101 mm

    4 sharp, 0 soft, 0 out of frame. Sharp means a blur of at most 0.102 mm.

    """

  expect_report(input, stdout, exit_code: 0)
}

test "the deciding points of a soft scene get a setting by themselves" with scenarios {
  input = camera_lines() + """
    point twig: 610 mm ahead, 180 mm up
    point hill: 1000000 mm ahead
    """

  stdout = """
    Aperture    f/64
    Tilt        none
    Swing       none
    Focus       162.5 mm from lens to film, 12.5 mm more than at infinity
    Exposure    +0.23 stops for the bellows, or 1.17 times as long
    Coverage    the corners need 141.9 mm of the 230 mm image circle
    Decided by  twig, hill

    twig  soft  0.440 mm
    hill  soft  0.216 mm

    0 sharp, 2 soft, 0 out of frame. Sharp means a blur of at most 0.102 mm.
    No setting makes all the points in the frame sharp.

    """

  expect_report(input, stdout, exit_code: 1)
}

test "of two points in the same place, one is named as deciding" with scenarios {
  with_tool(() => {
    ran = run_command("", input: field_camera_lines + "point a: 3 m ahead\npoint b: 3 m ahead")
    expect ran.stdout.contains("\nDecided by  a\n")
  })
}

test "a lamp far outside the picture doesn't cost the fork that's in it" with scenarios {
  input = camera_lines(tilt: "-15 to 15 by 1", swing: "-5 to 5 by 1") + """
    pitch: 40 down
    point fork: 480 mm ahead, 690 mm down, 240 mm left
    point jug: 1080 mm ahead, 670 mm down, 260 mm right
    point plate: 620 mm ahead, 670 mm down, 20 mm right
    point lamp: 1000 mm ahead, 2000 mm right
    """

  stdout = """
    Aperture    f/16
    Tilt        8°, lens pointing down
    Swing       none
    Focus       176.5 mm from lens to film, 26.5 mm more than at infinity
    Exposure    +0.47 stops for the bellows, or 1.38 times as long
    Coverage    the corners need 167.4 mm of the 230 mm image circle
    Decided by  fork, plate

    fork   sharp         0.082 mm
    jug    sharp         0.029 mm
    plate  sharp         0.089 mm
    lamp   out of frame  to the right

    3 sharp, 0 soft, 1 out of frame. Sharp means a blur of at most 0.102 mm.

    """

  expect_report(input, stdout, exit_code: 1)
}

test "an oak far outside the picture doesn't cost the peak on its edge" with scenarios {
  input = camera_lines() + """
    point gate: 6000 mm ahead
    point peak: 1000000 mm ahead, 316000 mm up
    point oak: 12000 mm ahead, 9000 mm right
    """

  stdout = """
    Aperture    f/32
    Tilt        none
    Swing       none
    Focus       151.5 mm from lens to film, 1.5 mm more than at infinity
    Exposure    +0.03 stops for the bellows, or 1.02 times as long
    Coverage    the corners need 152.2 mm of the 230 mm image circle
    Decided by  gate, peak

    gate  sharp         0.084 mm
    peak  sharp         0.064 mm
    oak   out of frame  to the right

    2 sharp, 0 soft, 1 out of frame. Sharp means a blur of at most 0.102 mm.

    """

  expect_report(input, stdout, exit_code: 1)
}

test "the frame isn't called empty when a narrow stop has the peak in it" with scenarios {
  input = camera_lines() + """
    point peak: 1000000 mm ahead, 326000 mm up
    point oak: 12000 mm ahead, 9000 mm right
    """

  stdout = """
    Aperture    f/45
    Tilt        none
    Swing       none
    Focus       147 mm from lens to film, 3 mm less than at infinity
    Exposure    -0.06 stops for the bellows, or 0.96 times as long
    Coverage    the corners need 156.8 mm of the 230 mm image circle
    Decided by  peak

    peak  sharp         0.090 mm
    oak   out of frame  to the right

    1 sharp, 0 soft, 1 out of frame. Sharp means a blur of at most 0.102 mm.

    """

  expect_report(input, stdout, exit_code: 1)
}

test "a point on the edge is left out when it can't be sharp with the rest" with scenarios {
  input = camera_lines() + """
    point rose: 750 mm ahead
    point peak: 1000000 mm ahead, 316000 mm up
    """

  stdout = """
    Aperture    f/5.6 (the widest stop with a known image circle)
    Tilt        none
    Swing       none
    Focus       187.5 mm from lens to film, 37.5 mm more than at infinity
    Exposure    +0.64 stops for the bellows, or 1.56 times as long
    Coverage    the corners need 122.9 mm of the 230 mm image circle
    Decided by  rose

    rose  sharp         0.010 mm
    peak  out of frame  above

    1 sharp, 0 soft, 1 out of frame. Sharp means a blur of at most 0.102 mm.

    """

  expect_report(input, stdout, exit_code: 1)
}

test "an oak far outside the picture neither costs the rock nor decides" with scenarios {
  input = camera_lines(film: "96 mm by 120 mm", tilt: "-15 to 15 by 1", swing: "-5 to 5 by 1") + """
    pitch: 15 down
    point rock: 1290 mm ahead, 930 mm down, 380 mm right
    point tree: 47000 mm ahead, 1400 mm up, 3900 mm left
    point fern: 1300 mm ahead, 820 mm down, 320 mm left
    point log: 3450 mm ahead, 830 mm down, 1060 mm right
    point oak: 12000 mm ahead, 9000 mm right
    """

  stdout = """
    Aperture    f/22
    Tilt        9°, lens pointing down
    Swing       1°, lens pointing left
    Focus       158 mm from lens to film, 8 mm more than at infinity
    Exposure    +0.15 stops for the bellows, or 1.11 times as long
    Coverage    the corners need 201.6 mm of the 230 mm image circle
    Decided by  rock, tree, fern, log

    rock  sharp         0.067 mm
    tree  sharp         0.083 mm
    fern  sharp         0.094 mm
    log   sharp         0.102 mm
    oak   out of frame  to the right

    4 sharp, 0 soft, 1 out of frame. Sharp means a blur of at most 0.102 mm.

    """

  expect_report(input, stdout, exit_code: 1)
}

// A lens with 28 mm of rise, whose image circle is on line 3.
fn tower_scene(circle: Str) -> Text {
  camera_lines(circle: circle, tilt: "-10 to 10 by 1") + """
    shift: 28 mm up
    point tower: 20000 mm ahead, 6000 mm up
    """
}

test "an image circle that shrinks on stopping down is refused" with scenarios {
  circle = each(
    "210 mm at f/5.6, 180 mm at f/22",
    "160 mm at f/8, 210 mm",
    "210 mm, 180 mm at f/5.6",
    "180 mm at f/5.6, 210 mm at f/22, 200 mm at f/90",
    "210 mm at f/90, 200 mm at f/128",
  )

  expect_refusal(
    tower_scene(circle),
    "line 3: the image circle can't be smaller at a narrower stop",
  )
}

test "an image circle's figures may be equal, and in any order" with scenarios {
  input = tower_scene("210 mm at f/45, 180 mm at f/5.6, 210 mm at f/22")
  stdout = """
    Aperture    f/5.6 (the widest stop with a known image circle)
    Tilt        3°, lens pointing up
    Swing       none
    Focus       149 mm from lens to film, 1 mm less than at infinity
    Exposure    -0.02 stops for the bellows, or 0.99 times as long
    Coverage    the corners need 178.2 mm of the 180 mm image circle
    Decided by  tower

    tower  sharp  0.009 mm

    1 sharp, 0 soft, 0 out of frame. Sharp means a blur of at most 0.102 mm.

    """

  expect_report(input, stdout, exit_code: 0)
}

test "a deciding point whose name has a comma is in quotes" with scenarios {
  input = camera_lines(circle: data_sheet_circle, tilt: "-10 to 10 by 1") + """
    point barn, left corner: 2000 mm ahead, 500 mm left
    point gate: 3000 mm ahead
    point barn: 4000 mm ahead, 1000 mm left
    """

  stdout = """
    Aperture    f/45
    Tilt        none
    Swing       none
    Focus       159 mm from lens to film, 9 mm more than at infinity
    Exposure    +0.17 stops for the bellows, or 1.12 times as long
    Coverage    the corners need 145.0 mm of the 210 mm image circle
    Decided by  "barn, left corner", barn

    barn, left corner  sharp  0.092 mm
    gate               sharp  0.069 mm
    barn               sharp  0.094 mm

    3 sharp, 0 soft, 0 out of frame. Sharp means a blur of at most 0.102 mm.

    """

  expect_report(input, stdout, exit_code: 0)
}

test "a deciding point's own quotes are doubled only if its name is in quotes" with scenarios {
  input = camera_lines(circle: data_sheet_circle, tilt: "-10 to 10 by 1") + """
    pitch: 30 down
    point 12" rule: 770 mm ahead, 600 mm down
    point "Old" jug: 1100 mm ahead, 540 mm down, 100 mm right
    point fork, left: 1000 mm ahead, 590 mm down, 100 mm left
    point cup, 3" tall: 1400 mm ahead, 600 mm down, 200 mm left
    """

  stdout = """
    Aperture    f/16
    Tilt        9°, lens pointing down
    Swing       none
    Focus       174 mm from lens to film, 24 mm more than at infinity
    Exposure    +0.43 stops for the bellows, or 1.35 times as long
    Coverage    the corners need 174.8 mm of the 180 mm image circle
    Decided by  12" rule, \"\"\"Old"" jug", "cup, 3"" tall"

    12" rule      sharp  0.089 mm
    "Old" jug     sharp  0.087 mm
    fork, left    sharp  0.034 mm
    cup, 3" tall  sharp  0.089 mm

    4 sharp, 0 soft, 0 out of frame. Sharp means a blur of at most 0.102 mm.

    """

  expect_report(input, stdout, exit_code: 0)
}

fn expect_uncovered(input: Str, note: Str) {
  stdout = "No setting: a corner of the film is always outside the image circle.\n"
    + "With the lens as straight and the bellows as long as they go, {note}.\n"
  expect_report(input, stdout, exit_code: 1)
}

fn gate_scene(tilt: Str, swing: Str, bellows: Str) -> Text {
  camera_lines(circle: data_sheet_circle, tilt: tilt, swing: swing, bellows: bellows)
    + "point gate: 3000 mm ahead\n"
}

test "no circle is asked for when a corner is 90° or more from the axis" with scenarios {
  input = each(
    gate_scene("80 to 85 by 1", "none", "140 mm to 200 mm by 0.5 mm"),
    gate_scene("45 to 50 by 1", "none", "40 mm to 48 mm by 0.5 mm"),    // exactly 90°
    gate_scene("none", "-50 to -45 by 1", "40 mm to 60 mm by 0.5 mm"),  // exactly 90°
  )

  expect_uncovered(input, "no image circle could cover this film")
}

test "a corner that's short of 90° gets its figure, however large" with scenarios {
  (tilt, bellows, needed) = each(
    ("40 to 85 by 1", "140 mm to 200 mm by 0.5 mm", "431.2 mm"),
    ("45 to 50 by 1", "4 cm to 48.001 mm by 0.001 mm", "38437706.5 mm"),
  )

  input = gate_scene(tilt, "none", bellows)
  expect_uncovered(input, "this film needs a {needed} image circle, and the lens has 210 mm")
}

test "a scene with only optional points is refused" with scenarios {
  input = camera_lines() + "optional point gate: 4000 mm ahead\n"
  expect_refusal(input, "at least one point has to be required")
}

test "if the required points get no setting, the report is theirs alone" with scenarios {
  (gate, oak) =
    ("optional point gate: 4000 mm ahead\n", "point oak: 12000 mm ahead, 9000 mm right\n")
  small_lens = camera_lines(circle: "60 mm") + "point barn: 12 m ahead\n"
  with_tool(() => {
    expect run_command("", input: camera_lines() + gate + oak) == CommandResult {
      exit_code: 1,
      stdout: "No setting: no required point is in the frame once the camera is focused.\n\n"
        + "oak  out of frame\n",
    }

    expect run_command("", input: small_lens + gate) == run_command("", input: small_lens)
  })
}

test "an optional point that's soft or out of frame is counted, and that's all" with scenarios {
  // This lens only covers its film up close, which the report says if a required point is soft.
  input = camera_lines(circle: "120 mm") + """
    point rose: 60 cm ahead
    optional point hill: 1 km ahead
    optional point gate: 4 m behind
    """

  with_tool(() => {
    ran = run_command("", input: input)
    expect ran.exit_code == 0
    expect ran.stdout.ends_with(
      "\n1 sharp, 1 soft, 1 out of frame. Sharp means a blur of at most 0.102 mm.\n"
    )
  })
}

test "a twig that can't be sharp leaves the meadow as it was" with scenarios {
  camera = camera_lines(circle: data_sheet_circle, tilt: "-20 to 20 by 1", swing: "-3 to 3 by 1")
  input = camera + """
    pitch: 10 down
    point flowers: 3000 mm ahead, 1400 mm down, 400 mm left
    point boulder: 8000 mm ahead, 1000 mm down, 2000 mm right
    point barn door: 40000 mm ahead, 1400 mm down, 6000 mm left
    point barn roof: 40000 mm ahead, 4000 mm up, 6000 mm left
    point ridge: 3000000 mm ahead, 150000 mm up
    optional point twig: 600 mm ahead, 50 mm down
    optional point oak: 12000 mm ahead, 7000 mm right
    """

  stdout = """
    Aperture    f/11
    Tilt        5°, lens pointing down
    Swing       none
    Focus       154 mm from lens to film, 4 mm more than at infinity
    Exposure    +0.08 stops for the bellows, or 1.05 times as long
    Coverage    the corners need 172.4 mm of the 180 mm image circle
    Decided by  flowers, barn door, barn roof
    Optional    0 of 2 sharp, and the required points alone get f/11

    flowers    sharp         0.025 mm
    boulder    sharp         0.020 mm
    barn door  sharp         0.088 mm
    barn roof  sharp         0.089 mm
    ridge      sharp         0.035 mm
    twig       soft          3.305 mm      optional
    oak        out of frame  to the right  optional

    5 sharp, 1 soft, 1 out of frame. Sharp means a blur of at most 0.102 mm.

    """

  expect_report(input, stdout, exit_code: 0)
}

test "a branch that's past the limit says what it needs, and a later post is kept" with scenarios {
  camera = camera_lines(
    circle: data_sheet_circle,
    tilt: "-2 to 10 by 1",
    bellows: "145 mm to 170 mm by 0.5 mm",
  )

  input = camera + """
    pitch: 10 down
    optional limit: f/22
    point flowers: 3000 mm ahead, 1400 mm down, 400 mm left
    point ridge: 3000000 mm ahead, 150000 mm up
    optional point branch: 4500 mm ahead, 300 mm up, 1000 mm left
    optional point twig: 600 mm ahead, 50 mm down
    optional point post, top: 5000 mm ahead, 500 mm down, 500 mm right
    """

  stdout = """
    Aperture    f/16
    Tilt        5°, lens pointing down
    Swing       none
    Focus       155 mm from lens to film, 5 mm more than at infinity
    Exposure    +0.09 stops for the bellows, or 1.07 times as long
    Coverage    the corners need 171.3 mm of the 180 mm image circle
    Decided by  flowers, ridge, "post, top"
    Optional    1 of 3 sharp, and the required points alone get f/5.6

    flowers    sharp  0.054 mm
    ridge      sharp  0.086 mm
    branch     soft   0.266 mm  optional, needs f/32
    twig       soft   2.226 mm  optional
    post, top  sharp  0.081 mm  optional

    3 sharp, 2 soft, 0 out of frame. Sharp means a blur of at most 0.102 mm.

    """

  expect_report(input, stdout, exit_code: 0)
}

test "the hill is kept before the rose, at any stop if there's no limit" with scenarios {
  input = camera_lines() + """
    optional point hill: 500000 mm ahead
    point gate: 4000 mm ahead
    optional point rose: 2400 mm ahead, 200 mm right
    """

  stdout = """
    Aperture    f/45
    Tilt        none
    Swing       none
    Focus       153 mm from lens to film, 3 mm more than at infinity
    Exposure    +0.06 stops for the bellows, or 1.04 times as long
    Coverage    the corners need 150.7 mm of the 230 mm image circle
    Decided by  hill, gate
    Optional    1 of 2 sharp, and the required points alone get f/5.6

    hill  sharp  0.091 mm  optional
    gate  sharp  0.087 mm
    rose  soft   0.159 mm  optional

    2 sharp, 1 soft, 0 out of frame. Sharp means a blur of at most 0.102 mm.

    """

  expect_report(input, stdout, exit_code: 0)
}

test "the required points' own stop is the limit, if it's narrower" with scenarios {
  input = camera_lines() + """
    optional limit: f/10
    point gate: 4000 mm ahead
    point barn: 12000 mm ahead, 1000 mm right
    optional point hill: 500000 mm ahead
    optional point cart: 3800 mm ahead, 500 mm left
    """

  stdout = """
    Aperture    f/22
    Tilt        none
    Swing       none
    Focus       154 mm from lens to film, 4 mm more than at infinity
    Exposure    +0.08 stops for the bellows, or 1.05 times as long
    Coverage    the corners need 149.7 mm of the 230 mm image circle
    Decided by  barn, cart
    Optional    1 of 2 sharp, and the required points alone get f/22

    gate  sharp  0.087 mm
    barn  sharp  0.100 mm
    hill  soft   0.183 mm  optional, needs f/45
    cart  sharp  0.100 mm  optional

    3 sharp, 1 soft, 0 out of frame. Sharp means a blur of at most 0.102 mm.

    """

  expect_report(input, stdout, exit_code: 0)
}

test "no optional point is kept when a required one is soft, though one may be sharp"
    with scenarios {
  input = camera_lines() + """
    point rose: 1200 mm ahead
    point hill: 500000 mm ahead
    optional point gate: 2400 mm ahead
    optional point bench: 1500 mm ahead, 300 mm right
    """

  stdout = """
    Aperture    f/64
    Tilt        none
    Swing       none
    Focus       160 mm from lens to film, 10 mm more than at infinity
    Exposure    +0.19 stops for the bellows, or 1.14 times as long
    Coverage    the corners need 144.1 mm of the 230 mm image circle
    Decided by  rose, hill
    Optional    1 of 2 sharp, and the required points alone get f/64

    rose   soft   0.182 mm
    hill   soft   0.181 mm
    gate   sharp  0.092 mm  optional
    bench  soft   0.132 mm  optional

    1 sharp, 3 soft, 0 out of frame. Sharp means a blur of at most 0.102 mm.
    No setting makes all the points in the frame sharp.

    """

  expect_report(input, stdout, exit_code: 1)
}

test "a required point that's out of frame doesn't keep a peak from being tried" with scenarios {
  input = camera_lines() + """
    optional limit: f/16
    point gate: 20000 mm ahead
    optional point peak: 1000000 mm ahead, 322000 mm up
    point oak: 12000 mm ahead, 9000 mm right
    """

  stdout = """
    Aperture    f/5.6 (the widest stop with a known image circle)
    Tilt        none
    Swing       none
    Focus       151 mm from lens to film, 1 mm more than at infinity
    Exposure    +0.02 stops for the bellows, or 1.01 times as long
    Coverage    the corners need 152.7 mm of the 230 mm image circle
    Decided by  gate
    Optional    0 of 1 sharp, and the required points alone get f/5.6

    gate  sharp         0.025 mm
    peak  out of frame  above         optional, needs f/22
    oak   out of frame  to the right

    1 sharp, 0 soft, 2 out of frame. Sharp means a blur of at most 0.102 mm.

    """

  expect_report(input, stdout, exit_code: 1)
}

test "a limit changes nothing in a scene with no optional point" with scenarios {
  with_tool(() => {
    write_file("meadow.scene", concat([meadow, "optional limit: f/5.6\n"]))
    expect run_command("meadow.scene") == CommandResult { exit_code: 1, stdout: meadow_report }
  })
}

// The camera for the scenes that have a focus scale.
fn bed_camera(tilt: Str = "-20 to 20 by 1") -> Text {
  camera_lines(
    circle: data_sheet_circle,
    film: "4x5 landscape",
    tilt: tilt,
    bellows: "130 mm to 220 mm by 0.5 mm",
  )
}

test "the scale's reading is directly under the focus" with scenarios {
  input = bed_camera() + """
    focus scale: 23 mm at infinity
    pitch: 10 down
    point flowers: 3 m ahead, 1.4 m down, 0.4 m left
    point ridge: 3 km ahead, 150 m up
    """

  stdout = """
    Aperture    f/5.6 (the widest stop with a known image circle)
    Tilt        5°, lens pointing down
    Swing       none
    Focus       154 mm from lens to film, 4 mm more than at infinity
    Scale       27 mm
    Exposure    +0.08 stops for the bellows, or 1.05 times as long
    Coverage    the corners need 172.4 mm of the 180 mm image circle
    Decided by  flowers, ridge

    flowers  sharp  0.040 mm
    ridge    sharp  0.062 mm

    2 sharp, 0 soft, 0 out of frame. Sharp means a blur of at most 0.102 mm.

    """

  expect_report(input, stdout, exit_code: 0)
}

test "a reading below 0 has a minus sign" with scenarios {
  input = "focus scale: -5 mm at infinity  # with the recessed board\n"
    + bed_camera()
    + "point tower: 20 m ahead\n"

  stdout = """
    Aperture    f/5.6 (the widest stop with a known image circle)
    Tilt        none
    Swing       none
    Focus       151 mm from lens to film, 1 mm more than at infinity
    Scale       -4 mm
    Exposure    +0.02 stops for the bellows, or 1.01 times as long
    Coverage    the corners need 152.7 mm of the 180 mm image circle
    Decided by  tower

    tower  sharp  0.025 mm

    1 sharp, 0 soft, 0 out of frame. Sharp means a blur of at most 0.102 mm.

    """

  expect_report(input, stdout, exit_code: 0)
}

test "the scale may read 0 at infinity" with scenarios {
  input = bed_camera() + """
    focus scale: 0 mm at infinity
    point ridge: 3 km ahead
    """

  stdout = """
    Aperture    f/5.6 (the widest stop with a known image circle)
    Tilt        none
    Swing       none
    Focus       150 mm from lens to film, the same as at infinity
    Scale       0 mm
    Exposure    +0.00 stops for the bellows, or 1.00 times as long
    Coverage    the corners need 153.7 mm of the 180 mm image circle
    Decided by  ridge

    ridge  sharp  0.008 mm

    1 sharp, 0 soft, 0 out of frame. Sharp means a blur of at most 0.102 mm.

    """

  expect_report(input, stdout, exit_code: 0)
}

test "the scale's row has no note about the camera's limit" with scenarios {
  input = bed_camera(tilt: "none") + """
    point coin: 30 cm ahead
    focus scale: 8.5 cm at infinity
    """

  stdout = """
    Aperture    f/64
    Tilt        none
    Swing       none
    Focus       220 mm from lens to film, 70 mm more than at infinity (the camera's limit)
    Scale       155 mm
    Exposure    +1.11 stops for the bellows, or 2.15 times as long
    Coverage    the corners need 104.8 mm of the 210 mm image circle
    Decided by  coin

    coin  soft  0.638 mm

    0 sharp, 1 soft, 0 out of frame. Sharp means a blur of at most 0.102 mm.
    No setting makes all the points in the frame sharp.

    """

  expect_report(input, stdout, exit_code: 1)
}

test "with optional points, the reading is for the final setting" with scenarios {
  input = bed_camera() + """
    focus scale: 40 mm at infinity
    pitch: 10 down
    point flowers: 3 m ahead, 1.4 m down, 0.4 m left
    point ridge: 3 km ahead, 150 m up
    optional point post: 5 m ahead, 0.5 m down, 0.5 m right
    """

  stdout = """
    Aperture    f/16
    Tilt        5°, lens pointing down
    Swing       none
    Focus       155 mm from lens to film, 5 mm more than at infinity
    Scale       45 mm
    Exposure    +0.09 stops for the bellows, or 1.07 times as long
    Coverage    the corners need 171.3 mm of the 180 mm image circle
    Decided by  flowers, ridge, post
    Optional    1 of 1 sharp, and the required points alone get f/5.6

    flowers  sharp  0.054 mm
    ridge    sharp  0.086 mm
    post     sharp  0.081 mm  optional

    3 sharp, 0 soft, 0 out of frame. Sharp means a blur of at most 0.102 mm.

    """

  expect_report(input, stdout, exit_code: 0)
}

test "a report with no setting has no reading" with scenarios {
  input = bed_camera() + """
    focus scale: 23 mm at infinity
    point oak: 12 m ahead, 9 m right
    """

  stdout = """
    No setting: no point is in the frame once the camera is focused.

    oak  out of frame

    """

  expect_report(input, stdout, exit_code: 1)
}

test "a focus scale without its last words, or a second one, is refused" with scenarios {
  (scale, tower) = ("focus scale: 23 mm at infinity\n", "point tower: 20 m ahead\n")
  expect_refusal(
    bed_camera() + "focus scale: 23 mm\n" + tower,
    "line 8: focus scale takes what it reads at infinity, as in 23 mm at infinity",
  )

  expect_refusal(
    bed_camera() + scale + tower + "focus scale: 25 mm at infinity\n",
    "line 10: focus scale was already given on line 8",
  )
}

test "the reading is on a mark even when infinity isn't, up to the last one" with scenarios {
  // The tower's image is at 151.13 mm, which the ruler has at 24.43. The coin's is out of reach.
  (ahead, focus, reading) = each(
    ("20 m", "151.2 mm from lens to film, 1.2 mm more than at infinity", "24.5 mm"),
    (
      "30 cm",
      "219.7 mm from lens to film, 69.7 mm more than at infinity (the camera's limit)",
      "93 mm",
    ),
  )

  input = bed_camera(tilt: "none") + "focus scale: 23.3 mm at infinity\npoint a: {ahead} ahead\n"
  with_tool(() => {
    expect run_command("", input: input).stdout
      .contains("\nFocus       {focus}\nScale       {reading}\n")
  })
}

test "a ruler whose marks are multiples of their spacing adds its row, and that's all" (seed: Int)
    with scenarios {
  var rng = random.new(seed)
  var scene = optional_scene(edit rng, each(Rig.all))
  focus = scene.camera.focus
  scene.camera.focus = marks(focus.low, focus.high, focus.step)
  plain = write_out(edit rng, scene).lines.filter(line => not line.starts_with("focus scale"))
  reading = scene.camera.focal_length - focus.step * rng.between(0, 300)
  ruled = plain + ["focus scale: {reading} mm at infinity"]
  with_tool(() => {
    ran = run_command("", input: ruled.join("\n"))
    others = ran.stdout.split('\n').filter(line => not line.starts_with("Scale  ")).join("\n")
    expect ran.stderr == ""
    expect run_command("", input: plain.join("\n")) == CommandResult { ..ran, stdout: others }
  })
}

test "a film that's never covered is reported, though no point is in frame" with scenarios {
  camera = camera_lines(
    circle: data_sheet_circle,
    tilt: "-20 to 20 by 1",
    swing: "-15 to 15 by 1",
    bellows: "80 mm to 100 mm by 0.5 mm",
  )

  input = camera + """
    point a: 3 m ahead, 5 m left

    """

  stdout = """
    No setting: a corner of the film is always outside the image circle.
    With the lens as straight and the bellows as long as they go, this film needs a 230.5 mm image circle, and the lens has 210 mm.

    """

  expect_report(input, stdout, exit_code: 1)
}

test "a film that's never covered gets the two lines, and no list of points" with scenarios {
  camera = camera_lines(
    circle: "50 mm",
    film: "4x5 landscape",
    tilt: "-20 to 20 by 1",
    swing: "-15 to 15 by 1",
    bellows: "80 mm to 320 mm by 5 mm",
  )

  input = camera + """
    point a: 3 m ahead, 5 m left
    optional point b: 3 m ahead

    """

  stdout = """
    No setting: a corner of the film is always outside the image circle.
    Straight and at infinity, this film needs a 153.7 mm image circle, and the lens has 50 mm.

    """

  expect_report(input, stdout, exit_code: 1)
}

test "the corner of a painting that just fills the film is in the frame" with scenarios {
  camera = camera_lines(circle: data_sheet_circle, tilt: "-20 to 20 by 1", swing: "-15 to 15 by 1")
  input = camera + """
    point corner: 1950 mm ahead, 720 mm right, 576 mm up

    """

  stdout = """
    Aperture    f/5.6 (the widest stop with a known image circle)
    Tilt        none
    Swing       none
    Focus       162.5 mm from lens to film, 12.5 mm more than at infinity
    Exposure    +0.23 stops for the bellows, or 1.17 times as long
    Coverage    the corners need 141.9 mm of the 180 mm image circle
    Decided by  corner

    corner  sharp  0.009 mm

    1 sharp, 0 soft, 0 out of frame. Sharp means a blur of at most 0.102 mm.

    """

  expect_report(input, stdout, exit_code: 0)
}

test "a point on the frame's edge is in it, and one that's a micron past is out" with scenarios {
  input = camera_lines(circle: data_sheet_circle, bellows: "157 mm to 157 mm by 1 mm") + """
    point on: 1570 mm ahead, 600 mm right
    point past: 1570 mm ahead, 600.01 mm left

    """

  stdout = """
    Aperture    f/64
    Tilt        none
    Swing       none
    Focus       157 mm from lens to film, 7 mm more than at infinity (the camera's limit)
    Exposure    +0.13 stops for the bellows, or 1.10 times as long
    Coverage    the corners need 146.8 mm of the 210 mm image circle
    Decided by  on

    on    soft          0.154 mm
    past  out of frame  to the left

    0 sharp, 1 soft, 1 out of frame. Sharp means a blur of at most 0.102 mm.
    No setting makes all the points in the frame sharp.

    """

  expect_report(input, stdout, exit_code: 1)
}

test "points that are in the frame but soft get a setting" with scenarios {
  camera = camera_lines(
    circle: data_sheet_circle,
    tilt: "-20 to 20 by 1",
    swing: "-15 to 15 by 1",
    bellows: "80 mm to 320 mm by 5 mm",
  )

  input = camera + """
    point a: 1 m ahead, 26 cm up
    point b: 50 cm ahead, 13 cm down

    """

  stdout = """
    Aperture    f/64
    Tilt        14°, lens pointing down
    Swing       none
    Focus       180 mm from lens to film, 30 mm more than at infinity
    Exposure    +0.53 stops for the bellows, or 1.44 times as long
    Coverage    the corners need 199.2 mm of the 210 mm image circle
    Decided by  a, b

    a  soft  0.238 mm
    b  soft  0.309 mm

    0 sharp, 2 soft, 0 out of frame. Sharp means a blur of at most 0.102 mm.
    No setting makes all the points in the frame sharp.

    """

  expect_report(input, stdout, exit_code: 1)
}

test "a soft point isn't lost to a turn of the lens that would sharpen it out of frame"
    with scenarios {
  camera = camera_lines(
    circle: data_sheet_circle,
    tilt: "-20 to 20 by 1",
    swing: "-15 to 15 by 1",
    bellows: "140 mm to 200 mm by 2 mm",
  )

  input = camera + """
    blur limit: 0.01 mm
    point post: 4 m ahead, 1.5 m right

    """

  stdout = """
    Aperture    f/5.6 (the widest stop with a known image circle)
    Tilt        none
    Swing       none
    Focus       156 mm from lens to film, 6 mm more than at infinity
    Exposure    +0.11 stops for the bellows, or 1.08 times as long
    Coverage    the corners need 147.8 mm of the 180 mm image circle
    Decided by  post

    post  soft  0.028 mm

    0 sharp, 1 soft, 0 out of frame. Sharp means a blur of at most 0.01 mm.
    No setting makes all the points in the frame sharp.

    """

  expect_report(input, stdout, exit_code: 1)
}

test "a small subject is soft at the stop that suits it best" with scenarios {
  camera = camera_lines(
    lens: "300 mm",
    apertures: "f/5.6 to f/64 in thirds",
    circle: "450 mm",
    film: "4x5 landscape",
    tilt: "-40 to 40 by 0.1",
    bellows: "80 mm to 700 mm by 0.1 mm",
  )

  input = camera + """
    shift: 30 mm up
    blur limit: 0.03 mm
    point p0: 1521 mm ahead, 4 mm left, 8 mm up
    point p1: 1522 mm ahead, 4 mm right, 14 mm up
    point p2: 1500 mm ahead, 1 mm right, 10 mm up
    point p3: 1524 mm ahead, 1 mm right, 14 mm up

    """

  stdout = """
    Aperture    f/16
    Tilt        4.5°, lens pointing down
    Swing       none
    Focus       376 mm from lens to film, 76 mm more than at infinity
    Exposure    +0.65 stops for the bellows, or 1.57 times as long
    Coverage    the corners need 200.0 mm of the 450 mm image circle
    Decided by  p0, p2, p3

    p0  soft  0.043 mm
    p1  soft  0.040 mm
    p2  soft  0.044 mm
    p3  soft  0.044 mm

    0 sharp, 4 soft, 0 out of frame. Sharp means a blur of at most 0.03 mm.
    No setting makes all the points in the frame sharp.

    """

  expect_report(input, stdout, exit_code: 1)
}

test "optional points just behind a required one are kept, at a narrower stop" with scenarios {
  camera = camera_lines(
    apertures: "f/5.6 to f/64 in thirds",
    circle: "210 mm",
    film: "4x5 landscape",
    tilt: "-20 to 20 by 0.1",
    swing: "-15 to 15 by 0.1",
    bellows: "80 mm to 320 mm by 0.1 mm",
  )

  input = camera + """
    point near: 300 mm ahead
    optional point p1: 302.5 mm ahead
    optional point p2: 305 mm ahead

    """

  stdout = """
    Aperture    f/13
    Tilt        none
    Swing       none
    Focus       297.6 mm from lens to film, 147.6 mm more than at infinity
    Exposure    +1.98 stops for the bellows, or 3.94 times as long
    Coverage    the corners need 77.5 mm of the 210 mm image circle
    Decided by  near, p2
    Optional    2 of 2 sharp, and the required points alone get f/5.6

    near  sharp  0.099 mm
    p1    sharp  0.035 mm  optional
    p2    sharp  0.102 mm  optional

    3 sharp, 0 soft, 0 out of frame. Sharp means a blur of at most 0.102 mm.

    """

  expect_report(input, stdout, exit_code: 0)
}
