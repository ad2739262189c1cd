// Scenes that give the reading of the camera's ruler at infinity.
import random
import server/scenarios { CommandResult, run_command }
import ../fixtures { Rig, bed_camera, camera_lines, data_sheet_circle, marks, optional_scene }
import ../scale { Scale }
import ../written { write_out }
import ./running { expect_report, with_tool }

test "the scale's reading is directly under the focus" with scenarios {
  input = bed_camera() + """
    focus scale: 23 mm at infinity
    pitch: 10 down
    point flowers: 3 m ahead, 1.4 m down, 0.4 m left
    point ridge: 3 km ahead, 150 m up
    """

  stdout = """
    Aperture    f/5.6 (the widest stop with a known image circle)
    Tilt        5°, lens pointing down
    Swing       none
    Focus       154 mm from lens to film, 4 mm more than at infinity
    Scale       27 mm
    Exposure    +0.08 stops for the bellows, or 1.05 times as long
    Coverage    the corners need 172.4 mm of the 180 mm image circle
    Decided by  flowers, ridge

    flowers  sharp  0.040 mm
    ridge    sharp  0.062 mm

    2 sharp, 0 soft, 0 out of frame. Sharp means a blur of at most 0.102 mm.

    """

  expect_report(input, stdout, exit_code: 0)
}

test "a reading below 0 has a minus sign" with scenarios {
  input = "focus scale: -5 mm at infinity  # with the recessed board\n"
    + bed_camera()
    + "point tower: 20 m ahead\n"

  stdout = """
    Aperture    f/5.6 (the widest stop with a known image circle)
    Tilt        none
    Swing       none
    Focus       151 mm from lens to film, 1 mm more than at infinity
    Scale       -4 mm
    Exposure    +0.02 stops for the bellows, or 1.01 times as long
    Coverage    the corners need 152.7 mm of the 180 mm image circle
    Decided by  tower

    tower  sharp  0.025 mm

    1 sharp, 0 soft, 0 out of frame. Sharp means a blur of at most 0.102 mm.

    """

  expect_report(input, stdout, exit_code: 0)
}

test "the scale may read 0 at infinity" with scenarios {
  input = bed_camera() + """
    focus scale: 0 mm at infinity
    point ridge: 3 km ahead
    """

  stdout = """
    Aperture    f/5.6 (the widest stop with a known image circle)
    Tilt        none
    Swing       none
    Focus       150 mm from lens to film, the same as at infinity
    Scale       0 mm
    Exposure    +0.00 stops for the bellows, or 1.00 times as long
    Coverage    the corners need 153.7 mm of the 180 mm image circle
    Decided by  ridge

    ridge  sharp  0.008 mm

    1 sharp, 0 soft, 0 out of frame. Sharp means a blur of at most 0.102 mm.

    """

  expect_report(input, stdout, exit_code: 0)
}

test "the scale's row has no note about the camera's limit" with scenarios {
  input = bed_camera(tilt: "none") + """
    point coin: 30 cm ahead
    focus scale: 8.5 cm at infinity
    """

  stdout = """
    Aperture    f/64
    Tilt        none
    Swing       none
    Focus       220 mm from lens to film, 70 mm more than at infinity (the camera's limit)
    Scale       155 mm
    Exposure    +1.11 stops for the bellows, or 2.15 times as long
    Coverage    the corners need 104.8 mm of the 210 mm image circle
    Decided by  coin

    coin  soft  0.638 mm

    0 sharp, 1 soft, 0 out of frame. Sharp means a blur of at most 0.102 mm.
    No setting makes all the points in the frame sharp.

    """

  expect_report(input, stdout, exit_code: 1)
}

test "with optional points, the reading is for the final setting" with scenarios {
  input = bed_camera() + """
    focus scale: 40 mm at infinity
    pitch: 10 down
    point flowers: 3 m ahead, 1.4 m down, 0.4 m left
    point ridge: 3 km ahead, 150 m up
    optional point post: 5 m ahead, 0.5 m down, 0.5 m right
    """

  stdout = """
    Aperture    f/16
    Tilt        5°, lens pointing down
    Swing       none
    Focus       155 mm from lens to film, 5 mm more than at infinity
    Scale       45 mm
    Exposure    +0.09 stops for the bellows, or 1.07 times as long
    Coverage    the corners need 171.3 mm of the 180 mm image circle
    Decided by  flowers, ridge, post
    Optional    1 of 1 sharp, and the required points alone get f/5.6

    flowers  sharp  0.054 mm
    ridge    sharp  0.086 mm
    post     sharp  0.081 mm  optional

    3 sharp, 0 soft, 0 out of frame. Sharp means a blur of at most 0.102 mm.

    """

  expect_report(input, stdout, exit_code: 0)
}

test "the reading is on a mark even when infinity isn't, up to the last one" with scenarios {
  // The tower's image is at 151.13 mm, which the ruler has at 24.43. The coin's is out of reach.
  (ahead, focus, reading) = each(
    ("20 m", "151.2 mm from lens to film, 1.2 mm more than at infinity", "24.5 mm"),
    (
      "30 cm",
      "219.7 mm from lens to film, 69.7 mm more than at infinity (the camera's limit)",
      "93 mm",
    ),
  )

  input = bed_camera(tilt: "none") + "focus scale: 23.3 mm at infinity\npoint a: {ahead} ahead\n"
  with_tool(() => {
    expect run_command("", input: input).stdout
      .contains("\nFocus       {focus}\nScale       {reading}\n")
  })
}

test "a ruler whose marks fall elsewhere can change the setting" with scenarios {
  camera = camera_lines(
    circle: data_sheet_circle,
    tilt: "-10 to 10 by 1",
    swing: "-3 to 3 by 1",
    bellows: "140 mm to 170 mm by 0.5 mm",
  )

  input = camera + """
    pitch: 10 down
    focus scale: 23.2 mm at infinity
    point flowers: 3000 mm ahead, 1400 mm down, 400 mm left
    point boulder: 8000 mm ahead, 1000 mm down, 2000 mm right
    point barn door: 40000 mm ahead, 1400 mm down, 6000 mm left
    point barn roof: 40000 mm ahead, 4000 mm up, 6000 mm left
    point ridge: 3000000 mm ahead, 150000 mm up

    """

  stdout = """
    Aperture    f/11
    Tilt        5°, lens pointing down
    Swing       1°, lens pointing right
    Focus       154.3 mm from lens to film, 4.3 mm more than at infinity
    Scale       27.5 mm
    Exposure    +0.08 stops for the bellows, or 1.06 times as long
    Coverage    the corners need 177.0 mm of the 180 mm image circle
    Decided by  flowers, barn door, barn roof

    flowers    sharp  0.030 mm
    boulder    sharp  0.076 mm
    barn door  sharp  0.076 mm
    barn roof  sharp  0.102 mm
    ridge      sharp  0.058 mm

    5 sharp, 0 soft, 0 out of frame. Sharp means a blur of at most 0.102 mm.

    """

  expect_report(input, stdout, exit_code: 0)
}

test "a ruler whose marks are multiples of their spacing adds its row, and that's all" (seed: Int)
    with scenarios {
  var rng = random.new(seed)
  var scene = optional_scene(edit rng, each(Rig.all))
  focus = scene.camera.focus
  scene.camera.focus = marks(focus.low, focus.high, focus.step)
  plain = write_out(edit rng, scene).lines.filter(line => not line.starts_with("focus scale"))
  reading = scene.camera.focal_length - focus.step * rng.between(0, 300)
  ruled = plain + ["focus scale: {reading} mm at infinity"]
  with_tool(() => {
    ran = run_command("", input: ruled.join("\n"))
    others = ran.stdout.split('\n').filter(line => not line.starts_with("Scale  ")).join("\n")
    expect ran.stderr == ""
    expect run_command("", input: plain.join("\n")) == CommandResult { ..ran, stdout: others }
  })
}
