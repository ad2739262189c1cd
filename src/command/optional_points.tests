// Which optional points are kept, and what the report says of them.
import server/scenarios { run_command }
import ../fixtures { camera_lines, data_sheet_circle }
import ./running { expect_report, with_tool }

test "an optional point that's soft or out of frame is counted, and that's all" with scenarios {
  // This lens only covers its film up close, which the report says if a required point is soft.
  input = camera_lines(circle: "120 mm") + """
    point rose: 60 cm ahead
    optional point hill: 1 km ahead
    optional point gate: 4 m behind
    """

  with_tool(() => {
    ran = run_command("", input: input)
    expect ran.exit_code == 0
    expect ran.stdout.ends_with(
      "\n1 sharp, 1 soft, 1 out of frame. Sharp means a blur of at most 0.102 mm.\n"
    )
  })
}

test "a twig that can't be sharp leaves the meadow as it was" with scenarios {
  camera = camera_lines(circle: data_sheet_circle, tilt: "-20 to 20 by 1", swing: "-3 to 3 by 1")
  input = camera + """
    pitch: 10 down
    point flowers: 3000 mm ahead, 1400 mm down, 400 mm left
    point boulder: 8000 mm ahead, 1000 mm down, 2000 mm right
    point barn door: 40000 mm ahead, 1400 mm down, 6000 mm left
    point barn roof: 40000 mm ahead, 4000 mm up, 6000 mm left
    point ridge: 3000000 mm ahead, 150000 mm up
    optional point twig: 600 mm ahead, 50 mm down
    optional point oak: 12000 mm ahead, 7000 mm right
    """

  stdout = """
    Aperture    f/11
    Tilt        5°, lens pointing down
    Swing       none
    Focus       154 mm from lens to film, 4 mm more than at infinity
    Exposure    +0.08 stops for the bellows, or 1.05 times as long
    Coverage    the corners need 172.4 mm of the 180 mm image circle
    Decided by  flowers, barn door, barn roof
    Optional    0 of 2 sharp, and the required points alone get f/11

    flowers    sharp         0.025 mm
    boulder    sharp         0.020 mm
    barn door  sharp         0.088 mm
    barn roof  sharp         0.089 mm
    ridge      sharp         0.035 mm
    twig       soft          3.305 mm      optional
    oak        out of frame  to the right  optional

    5 sharp, 1 soft, 1 out of frame. Sharp means a blur of at most 0.102 mm.

    """

  expect_report(input, stdout, exit_code: 0)
}

test "a branch that's past the limit says what it needs, and a later post is kept" with scenarios {
  camera = camera_lines(
    circle: data_sheet_circle,
    tilt: "-2 to 10 by 1",
    bellows: "145 mm to 170 mm by 0.5 mm",
  )

  input = camera + """
    pitch: 10 down
    optional limit: f/22
    point flowers: 3000 mm ahead, 1400 mm down, 400 mm left
    point ridge: 3000000 mm ahead, 150000 mm up
    optional point branch: 4500 mm ahead, 300 mm up, 1000 mm left
    optional point twig: 600 mm ahead, 50 mm down
    optional point post, top: 5000 mm ahead, 500 mm down, 500 mm right
    """

  stdout = """
    Aperture    f/16
    Tilt        5°, lens pointing down
    Swing       none
    Focus       155 mm from lens to film, 5 mm more than at infinity
    Exposure    +0.09 stops for the bellows, or 1.07 times as long
    Coverage    the corners need 171.3 mm of the 180 mm image circle
    Decided by  flowers, ridge, "post, top"
    Optional    1 of 3 sharp, and the required points alone get f/5.6

    flowers    sharp  0.054 mm
    ridge      sharp  0.086 mm
    branch     soft   0.266 mm  optional, needs f/32
    twig       soft   2.226 mm  optional
    post, top  sharp  0.081 mm  optional

    3 sharp, 2 soft, 0 out of frame. Sharp means a blur of at most 0.102 mm.

    """

  expect_report(input, stdout, exit_code: 0)
}

test "the hill is kept before the rose, at any stop if there's no limit" with scenarios {
  input = camera_lines() + """
    optional point hill: 500000 mm ahead
    point gate: 4000 mm ahead
    optional point rose: 2400 mm ahead, 200 mm right
    """

  stdout = """
    Aperture    f/45
    Tilt        none
    Swing       none
    Focus       153 mm from lens to film, 3 mm more than at infinity
    Exposure    +0.06 stops for the bellows, or 1.04 times as long
    Coverage    the corners need 150.7 mm of the 230 mm image circle
    Decided by  hill, gate
    Optional    1 of 2 sharp, and the required points alone get f/5.6

    hill  sharp  0.091 mm  optional
    gate  sharp  0.087 mm
    rose  soft   0.159 mm  optional

    2 sharp, 1 soft, 0 out of frame. Sharp means a blur of at most 0.102 mm.

    """

  expect_report(input, stdout, exit_code: 0)
}

test "the required points' own stop is the limit, if it's narrower" with scenarios {
  input = camera_lines() + """
    optional limit: f/10
    point gate: 4000 mm ahead
    point barn: 12000 mm ahead, 1000 mm right
    optional point hill: 500000 mm ahead
    optional point cart: 3800 mm ahead, 500 mm left
    """

  stdout = """
    Aperture    f/22
    Tilt        none
    Swing       none
    Focus       154 mm from lens to film, 4 mm more than at infinity
    Exposure    +0.08 stops for the bellows, or 1.05 times as long
    Coverage    the corners need 149.7 mm of the 230 mm image circle
    Decided by  barn, cart
    Optional    1 of 2 sharp, and the required points alone get f/22

    gate  sharp  0.087 mm
    barn  sharp  0.100 mm
    hill  soft   0.183 mm  optional, needs f/45
    cart  sharp  0.100 mm  optional

    3 sharp, 1 soft, 0 out of frame. Sharp means a blur of at most 0.102 mm.

    """

  expect_report(input, stdout, exit_code: 0)
}

test "no optional point is kept when a required one is soft, though one may be sharp"
    with scenarios {
  input = camera_lines() + """
    point rose: 1200 mm ahead
    point hill: 500000 mm ahead
    optional point gate: 2400 mm ahead
    optional point bench: 1500 mm ahead, 300 mm right
    """

  stdout = """
    Aperture    f/64
    Tilt        none
    Swing       none
    Focus       160 mm from lens to film, 10 mm more than at infinity
    Exposure    +0.19 stops for the bellows, or 1.14 times as long
    Coverage    the corners need 144.1 mm of the 230 mm image circle
    Decided by  rose, hill
    Optional    1 of 2 sharp, and the required points alone get f/64

    rose   soft   0.182 mm
    hill   soft   0.181 mm
    gate   sharp  0.092 mm  optional
    bench  soft   0.132 mm  optional

    1 sharp, 3 soft, 0 out of frame. Sharp means a blur of at most 0.102 mm.
    No setting makes all the points in the frame sharp.

    """

  expect_report(input, stdout, exit_code: 1)
}

test "a required point that's out of frame doesn't keep a peak from being tried" with scenarios {
  input = camera_lines() + """
    optional limit: f/16
    point gate: 20000 mm ahead
    optional point peak: 1000000 mm ahead, 322000 mm up
    point oak: 12000 mm ahead, 9000 mm right
    """

  stdout = """
    Aperture    f/5.6 (the widest stop with a known image circle)
    Tilt        none
    Swing       none
    Focus       151 mm from lens to film, 1 mm more than at infinity
    Exposure    +0.02 stops for the bellows, or 1.01 times as long
    Coverage    the corners need 152.7 mm of the 230 mm image circle
    Decided by  gate
    Optional    0 of 1 sharp, and the required points alone get f/5.6

    gate  sharp         0.025 mm
    peak  out of frame  above         optional, needs f/22
    oak   out of frame  to the right

    1 sharp, 0 soft, 2 out of frame. Sharp means a blur of at most 0.102 mm.

    """

  expect_report(input, stdout, exit_code: 1)
}

test "optional points just behind a required one are kept, at a narrower stop" with scenarios {
  camera = camera_lines(
    apertures: "f/5.6 to f/64 in thirds",
    circle: "210 mm",
    film: "4x5 landscape",
    tilt: "-20 to 20 by 0.1",
    swing: "-15 to 15 by 0.1",
    bellows: "80 mm to 320 mm by 0.1 mm",
  )

  input = camera + """
    point near: 300 mm ahead
    optional point p1: 302.5 mm ahead
    optional point p2: 305 mm ahead

    """

  stdout = """
    Aperture    f/13
    Tilt        none
    Swing       none
    Focus       297.6 mm from lens to film, 147.6 mm more than at infinity
    Exposure    +1.98 stops for the bellows, or 3.94 times as long
    Coverage    the corners need 77.5 mm of the 210 mm image circle
    Decided by  near, p2
    Optional    2 of 2 sharp, and the required points alone get f/5.6

    near  sharp  0.099 mm
    p1    sharp  0.035 mm  optional
    p2    sharp  0.102 mm  optional

    3 sharp, 0 soft, 0 out of frame. Sharp means a blur of at most 0.102 mm.

    """

  expect_report(input, stdout, exit_code: 0)
}

test "a post that's already sharp is kept, and has its say in the focus" with scenarios {
  input = camera_lines() + """
    point gate: 4000 mm ahead
    optional point cart: 6100 mm ahead
    optional point post: 6500 mm ahead

    """

  stdout = """
    Aperture    f/16
    Tilt        none
    Swing       none
    Focus       154.5 mm from lens to film, 4.5 mm more than at infinity
    Exposure    +0.09 stops for the bellows, or 1.06 times as long
    Coverage    the corners need 149.2 mm of the 230 mm image circle
    Decided by  gate, post
    Optional    2 of 2 sharp, and the required points alone get f/5.6

    gate  sharp  0.084 mm
    cart  sharp  0.050 mm  optional
    post  sharp  0.063 mm  optional

    3 sharp, 0 soft, 0 out of frame. Sharp means a blur of at most 0.102 mm.

    """

  expect_report(input, stdout, exit_code: 0)
}

test "that post is given up if its say would bring a required twig into frame, soft"
    with scenarios {
  input = camera_lines() + """
    point gate: 4000 mm ahead
    point twig: 600 mm ahead, 186 mm up
    optional point cart: 6100 mm ahead
    optional point post: 6500 mm ahead

    """

  stdout = """
    Aperture    f/16
    Tilt        none
    Swing       none
    Focus       155 mm from lens to film, 5 mm more than at infinity
    Exposure    +0.09 stops for the bellows, or 1.07 times as long
    Coverage    the corners need 148.7 mm of the 230 mm image circle
    Decided by  gate, cart
    Optional    2 of 2 sharp, and the required points alone get f/5.6

    gate  sharp         0.056 mm
    twig  out of frame  above
    cart  sharp         0.078 mm  optional
    post  sharp         0.092 mm  optional

    3 sharp, 0 soft, 1 out of frame. Sharp means a blur of at most 0.102 mm.

    """

  expect_report(input, stdout, exit_code: 1)
}
