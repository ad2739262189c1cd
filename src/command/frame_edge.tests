// Points at the edge of the frame, which the focus may keep or lose.
import server/scenarios
import ../fixtures { camera_lines, data_sheet_circle }
import ./running { expect_report }

test "the corner of a painting that just fills the film is in the frame" with scenarios {
  camera = camera_lines(circle: data_sheet_circle, tilt: "-20 to 20 by 1", swing: "-15 to 15 by 1")
  input = camera + """
    point corner: 1950 mm ahead, 720 mm right, 576 mm up

    """

  stdout = """
    Aperture    f/5.6 (the widest stop with a known image circle)
    Tilt        none
    Swing       none
    Focus       162.5 mm from lens to film, 12.5 mm more than at infinity
    Exposure    +0.23 stops for the bellows, or 1.17 times as long
    Coverage    the corners need 141.9 mm of the 180 mm image circle
    Decided by  corner

    corner  sharp  0.009 mm

    1 sharp, 0 soft, 0 out of frame. Sharp means a blur of at most 0.102 mm.

    """

  expect_report(input, stdout, exit_code: 0)
}

test "a point on the frame's edge is in it, and one that's a micron past is out" with scenarios {
  input = camera_lines(circle: data_sheet_circle, bellows: "157 mm to 157 mm by 1 mm") + """
    point on: 1570 mm ahead, 600 mm right
    point past: 1570 mm ahead, 600.01 mm left

    """

  stdout = """
    Aperture    f/64
    Tilt        none
    Swing       none
    Focus       157 mm from lens to film, 7 mm more than at infinity (the camera's limit)
    Exposure    +0.13 stops for the bellows, or 1.10 times as long
    Coverage    the corners need 146.8 mm of the 210 mm image circle
    Decided by  on

    on    soft          0.154 mm
    past  out of frame  to the left

    0 sharp, 1 soft, 1 out of frame. Sharp means a blur of at most 0.102 mm.
    No setting makes all the points in the frame sharp.

    """

  expect_report(input, stdout, exit_code: 1)
}

test "a jamb that's imaged on the edge, just at a mark, is kept in frame" with scenarios {
  input = camera_lines(lens: "120 mm", bellows: "110 mm to 140 mm by 0.5 mm") + """
    blur limit: 0.03 mm
    point jamb: 3320 mm ahead, 596 mm up, 1600 mm right
    point sill: 3030 mm ahead, 520 mm up, 155 mm right

    """

  stdout = """
    Aperture    f/16
    Tilt        none
    Swing       none
    Focus       124.5 mm from lens to film, 4.5 mm more than at infinity
    Exposure    +0.11 stops for the bellows, or 1.08 times as long
    Coverage    the corners need 148.1 mm of the 230 mm image circle
    Decided by  jamb, sill

    jamb  sharp  0.023 mm
    sill  soft   0.035 mm

    1 sharp, 1 soft, 0 out of frame. Sharp means a blur of at most 0.03 mm.
    No setting makes all the points in the frame sharp.

    """

  expect_report(input, stdout, exit_code: 1)
}

test "a lamp far outside the picture doesn't cost the fork that's in it" with scenarios {
  input = camera_lines(tilt: "-15 to 15 by 1", swing: "-5 to 5 by 1") + """
    pitch: 40 down
    point fork: 480 mm ahead, 690 mm down, 240 mm left
    point jug: 1080 mm ahead, 670 mm down, 260 mm right
    point plate: 620 mm ahead, 670 mm down, 20 mm right
    point lamp: 1000 mm ahead, 2000 mm right
    """

  stdout = """
    Aperture    f/16
    Tilt        8°, lens pointing down
    Swing       none
    Focus       176.5 mm from lens to film, 26.5 mm more than at infinity
    Exposure    +0.47 stops for the bellows, or 1.38 times as long
    Coverage    the corners need 167.4 mm of the 230 mm image circle
    Decided by  fork, plate

    fork   sharp         0.082 mm
    jug    sharp         0.029 mm
    plate  sharp         0.089 mm
    lamp   out of frame  to the right

    3 sharp, 0 soft, 1 out of frame. Sharp means a blur of at most 0.102 mm.

    """

  expect_report(input, stdout, exit_code: 1)
}

test "an oak far outside the picture doesn't cost the peak on its edge" with scenarios {
  input = camera_lines() + """
    point gate: 6000 mm ahead
    point peak: 1000000 mm ahead, 316000 mm up
    point oak: 12000 mm ahead, 9000 mm right
    """

  stdout = """
    Aperture    f/32
    Tilt        none
    Swing       none
    Focus       151.5 mm from lens to film, 1.5 mm more than at infinity
    Exposure    +0.03 stops for the bellows, or 1.02 times as long
    Coverage    the corners need 152.2 mm of the 230 mm image circle
    Decided by  gate, peak

    gate  sharp         0.084 mm
    peak  sharp         0.064 mm
    oak   out of frame  to the right

    2 sharp, 0 soft, 1 out of frame. Sharp means a blur of at most 0.102 mm.

    """

  expect_report(input, stdout, exit_code: 1)
}

test "a point on the edge is left out when it can't be sharp with the rest" with scenarios {
  input = camera_lines() + """
    point rose: 750 mm ahead
    point peak: 1000000 mm ahead, 316000 mm up
    """

  stdout = """
    Aperture    f/5.6 (the widest stop with a known image circle)
    Tilt        none
    Swing       none
    Focus       187.5 mm from lens to film, 37.5 mm more than at infinity
    Exposure    +0.64 stops for the bellows, or 1.56 times as long
    Coverage    the corners need 122.9 mm of the 230 mm image circle
    Decided by  rose

    rose  sharp         0.010 mm
    peak  out of frame  above

    1 sharp, 0 soft, 1 out of frame. Sharp means a blur of at most 0.102 mm.

    """

  expect_report(input, stdout, exit_code: 1)
}

test "the frame isn't called empty when a narrow stop has the peak in it" with scenarios {
  input = camera_lines() + """
    point peak: 1000000 mm ahead, 326000 mm up
    point oak: 12000 mm ahead, 9000 mm right
    """

  stdout = """
    Aperture    f/45
    Tilt        none
    Swing       none
    Focus       147 mm from lens to film, 3 mm less than at infinity
    Exposure    -0.06 stops for the bellows, or 0.96 times as long
    Coverage    the corners need 156.8 mm of the 230 mm image circle
    Decided by  peak

    peak  sharp         0.090 mm
    oak   out of frame  to the right

    1 sharp, 0 soft, 1 out of frame. Sharp means a blur of at most 0.102 mm.

    """

  expect_report(input, stdout, exit_code: 1)
}

test "points that are in the frame but soft get a setting" with scenarios {
  camera = camera_lines(
    circle: data_sheet_circle,
    tilt: "-20 to 20 by 1",
    swing: "-15 to 15 by 1",
    bellows: "80 mm to 320 mm by 5 mm",
  )

  input = camera + """
    point a: 1 m ahead, 26 cm up
    point b: 50 cm ahead, 13 cm down

    """

  stdout = """
    Aperture    f/64
    Tilt        14°, lens pointing down
    Swing       none
    Focus       180 mm from lens to film, 30 mm more than at infinity
    Exposure    +0.53 stops for the bellows, or 1.44 times as long
    Coverage    the corners need 199.2 mm of the 210 mm image circle
    Decided by  a, b

    a  soft  0.238 mm
    b  soft  0.309 mm

    0 sharp, 2 soft, 0 out of frame. Sharp means a blur of at most 0.102 mm.
    No setting makes all the points in the frame sharp.

    """

  expect_report(input, stdout, exit_code: 1)
}

test "a soft point isn't lost to a turn of the lens that would sharpen it out of frame"
    with scenarios {
  camera = camera_lines(
    circle: data_sheet_circle,
    tilt: "-20 to 20 by 1",
    swing: "-15 to 15 by 1",
    bellows: "140 mm to 200 mm by 2 mm",
  )

  input = camera + """
    blur limit: 0.01 mm
    point post: 4 m ahead, 1.5 m right

    """

  stdout = """
    Aperture    f/5.6 (the widest stop with a known image circle)
    Tilt        none
    Swing       none
    Focus       156 mm from lens to film, 6 mm more than at infinity
    Exposure    +0.11 stops for the bellows, or 1.08 times as long
    Coverage    the corners need 147.8 mm of the 180 mm image circle
    Decided by  post

    post  soft  0.028 mm

    0 sharp, 1 soft, 0 out of frame. Sharp means a blur of at most 0.01 mm.
    No setting makes all the points in the frame sharp.

    """

  expect_report(input, stdout, exit_code: 1)
}

test "a lamp that's in frame at its exact focus, but not at the next mark, gets a setting"
    with scenarios {
  input = camera_lines(bellows: "140 mm to 220 mm by 5 mm") + """
    blur limit: 0.01 mm
    point lamp: 1000 mm ahead, 270 mm up

    """

  stdout = """
    Aperture    f/32
    Tilt        none
    Swing       none
    Focus       175 mm from lens to film, 25 mm more than at infinity
    Exposure    +0.44 stops for the bellows, or 1.36 times as long
    Coverage    the corners need 131.7 mm of the 230 mm image circle
    Decided by  lamp

    lamp  soft  0.064 mm

    0 sharp, 1 soft, 0 out of frame. Sharp means a blur of at most 0.01 mm.
    No setting makes all the points in the frame sharp.

    """

  expect_report(input, stdout, exit_code: 1)
}

test "of two points that their next marks lose, the one that stays in frame longer is held"
    with scenarios {
  input = camera_lines(tilt: "-10 to 10 by 2", bellows: "140 mm to 220 mm by 5 mm") + """
    blur limit: 0.03 mm
    point lintel: 2950 mm ahead, 895 mm up
    point vase: 750 mm ahead, 190 mm down

    """

  stdout = """
    Aperture    f/16
    Tilt        none
    Swing       none
    Focus       185 mm from lens to film, 35 mm more than at infinity
    Exposure    +0.61 stops for the bellows, or 1.52 times as long
    Coverage    the corners need 124.6 mm of the 230 mm image circle
    Decided by  vase

    lintel  out of frame  above
    vase    soft          0.128 mm

    0 sharp, 1 soft, 1 out of frame. Sharp means a blur of at most 0.03 mm.
    No setting makes all the points in the frame sharp.

    """

  expect_report(input, stdout, exit_code: 1)
}
