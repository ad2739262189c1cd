// Which points are named after "Decided by", and how their names are written.
import server/scenarios { run_command }
import ../fixtures { camera_lines, data_sheet_circle, field_camera_lines }
import ./running { expect_report, with_tool }

test "a rock that costs four stops to keep in frame is named as deciding" with scenarios {
  input = camera_lines(film: "96 mm by 120 mm", tilt: "-15 to 15 by 1", swing: "-5 to 5 by 1") + """
    pitch: 15 down
    point rock: 1290 mm ahead, 930 mm down, 380 mm right
    point tree: 47000 mm ahead, 1400 mm up, 3900 mm left
    point fern: 1300 mm ahead, 820 mm down, 320 mm left
    point log: 3450 mm ahead, 830 mm down, 1060 mm right
    """

  stdout = """
    Aperture    f/22
    Tilt        9°, lens pointing down
    Swing       1°, lens pointing left
    Focus       158 mm from lens to film, 8 mm more than at infinity
    Exposure    +0.15 stops for the bellows, or 1.11 times as long
    Coverage    the corners need 201.6 mm of the 230 mm image circle
    Decided by  rock, tree, fern, log

    rock  sharp  0.067 mm
    tree  sharp  0.083 mm
    fern  sharp  0.094 mm
    log   sharp  0.102 mm

    4 sharp, 0 soft, 0 out of frame. Sharp means a blur of at most 0.102 mm.

    """

  expect_report(input, stdout, exit_code: 0)
}

test "a stone on the edge is named beside the blurriest point" with scenarios {
  camera = camera_lines(
    lens: "210 mm",
    circle: "300 mm",
    film: "96 mm by 120 mm",
    tilt: "-15 to 15 by 1",
    swing: "-5 to 5 by 1",
    bellows: "200 mm to 250 mm by 0.5 mm",
  )

  input = camera + """
    pitch: 10 down
    point stone: 2310 mm ahead, 1090 mm down, 90 mm left
    point hill: 136000 mm ahead, 3100 mm up, 29000 mm right
    point stump: 3900 mm ahead, 980 mm down, 550 mm right
    point moss: 2800 mm ahead, 970 mm down, 20 mm right
    """

  stdout = """
    Aperture    f/45
    Tilt        8°, lens pointing down
    Swing       none
    Focus       219.5 mm from lens to film, 9.5 mm more than at infinity
    Exposure    +0.13 stops for the bellows, or 1.09 times as long
    Coverage    the corners need 204.9 mm of the 300 mm image circle
    Decided by  stone, moss

    stone  sharp  0.094 mm
    hill   sharp  0.067 mm
    stump  sharp  0.077 mm
    moss   sharp  0.101 mm

    4 sharp, 0 soft, 0 out of frame. Sharp means a blur of at most 0.102 mm.

    """

  expect_report(input, stdout, exit_code: 0)
}

test "the deciding points of a soft scene get a setting by themselves" with scenarios {
  input = camera_lines() + """
    point twig: 610 mm ahead, 180 mm up
    point hill: 1000000 mm ahead
    """

  stdout = """
    Aperture    f/64
    Tilt        none
    Swing       none
    Focus       162.5 mm from lens to film, 12.5 mm more than at infinity
    Exposure    +0.23 stops for the bellows, or 1.17 times as long
    Coverage    the corners need 141.9 mm of the 230 mm image circle
    Decided by  twig, hill

    twig  soft  0.440 mm
    hill  soft  0.216 mm

    0 sharp, 2 soft, 0 out of frame. Sharp means a blur of at most 0.102 mm.
    No setting makes all the points in the frame sharp.

    """

  expect_report(input, stdout, exit_code: 1)
}

test "of two points in the same place, one is named as deciding" with scenarios {
  with_tool(() => {
    ran = run_command("", input: field_camera_lines + "point a: 3 m ahead\npoint b: 3 m ahead")
    expect ran.stdout.contains("\nDecided by  a\n")
  })
}

test "an oak far outside the picture neither costs the rock nor decides" with scenarios {
  input = camera_lines(film: "96 mm by 120 mm", tilt: "-15 to 15 by 1", swing: "-5 to 5 by 1") + """
    pitch: 15 down
    point rock: 1290 mm ahead, 930 mm down, 380 mm right
    point tree: 47000 mm ahead, 1400 mm up, 3900 mm left
    point fern: 1300 mm ahead, 820 mm down, 320 mm left
    point log: 3450 mm ahead, 830 mm down, 1060 mm right
    point oak: 12000 mm ahead, 9000 mm right
    """

  stdout = """
    Aperture    f/22
    Tilt        9°, lens pointing down
    Swing       1°, lens pointing left
    Focus       158 mm from lens to film, 8 mm more than at infinity
    Exposure    +0.15 stops for the bellows, or 1.11 times as long
    Coverage    the corners need 201.6 mm of the 230 mm image circle
    Decided by  rock, tree, fern, log

    rock  sharp         0.067 mm
    tree  sharp         0.083 mm
    fern  sharp         0.094 mm
    log   sharp         0.102 mm
    oak   out of frame  to the right

    4 sharp, 0 soft, 1 out of frame. Sharp means a blur of at most 0.102 mm.

    """

  expect_report(input, stdout, exit_code: 1)
}

test "a deciding point whose name has a comma is in quotes" with scenarios {
  input = camera_lines(circle: data_sheet_circle, tilt: "-10 to 10 by 1") + """
    point barn, left corner: 2000 mm ahead, 500 mm left
    point gate: 3000 mm ahead
    point barn: 4000 mm ahead, 1000 mm left
    """

  stdout = """
    Aperture    f/45
    Tilt        none
    Swing       none
    Focus       159 mm from lens to film, 9 mm more than at infinity
    Exposure    +0.17 stops for the bellows, or 1.12 times as long
    Coverage    the corners need 145.0 mm of the 210 mm image circle
    Decided by  "barn, left corner", barn

    barn, left corner  sharp  0.092 mm
    gate               sharp  0.069 mm
    barn               sharp  0.094 mm

    3 sharp, 0 soft, 0 out of frame. Sharp means a blur of at most 0.102 mm.

    """

  expect_report(input, stdout, exit_code: 0)
}

test "a deciding point's own quotes are doubled only if its name is in quotes" with scenarios {
  input = camera_lines(circle: data_sheet_circle, tilt: "-10 to 10 by 1") + """
    pitch: 30 down
    point 12" rule: 770 mm ahead, 600 mm down
    point "Old" jug: 1100 mm ahead, 540 mm down, 100 mm right
    point fork, left: 1000 mm ahead, 590 mm down, 100 mm left
    point cup, 3" tall: 1400 mm ahead, 600 mm down, 200 mm left
    """

  stdout = """
    Aperture    f/16
    Tilt        9°, lens pointing down
    Swing       none
    Focus       174 mm from lens to film, 24 mm more than at infinity
    Exposure    +0.43 stops for the bellows, or 1.35 times as long
    Coverage    the corners need 174.8 mm of the 180 mm image circle
    Decided by  12" rule, \"\"\"Old"" jug", "cup, 3"" tall"

    12" rule      sharp  0.089 mm
    "Old" jug     sharp  0.087 mm
    fork, left    sharp  0.034 mm
    cup, 3" tall  sharp  0.089 mm

    4 sharp, 0 soft, 0 out of frame. Sharp means a blur of at most 0.102 mm.

    """

  expect_report(input, stdout, exit_code: 0)
}
