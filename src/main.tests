// Tests of the whole command on ordinary scenes. Those on each other topic are in command/.
import server/scenarios { CommandResult, run_command, write_file }
import ./command/running { expect_report, refusal, with_tool }
import ./fixtures { camera_lines, field_camera_lines }

const meadow: [u8] = embed "../examples/meadow.scene"
const branch: [u8] = embed "../examples/branch.scene"

const meadow_report = """
  Aperture    f/11
  Tilt        5°, lens pointing down
  Swing       none
  Focus       154 mm from lens to film, 4 mm more than at infinity
  Exposure    +0.08 stops for the bellows, or 1.05 times as long
  Coverage    the corners need 172.4 mm of the 180 mm image circle
  Decided by  flowers, barn door, barn roof

  flowers    sharp         0.025 mm
  boulder    sharp         0.020 mm
  barn door  sharp         0.088 mm
  barn roof  sharp         0.089 mm
  ridge      sharp         0.035 mm
  oak        out of frame  to the right

  5 sharp, 0 soft, 1 out of frame. Sharp means a blur of at most 0.102 mm.

  """

test "the README's example" with scenarios {
  with_tool(() => {
    write_file("meadow.scene", meadow)
    expect run_command("meadow.scene") == CommandResult { exit_code: 1, stdout: meadow_report }
  })
}

test "the README's example of optional points" with scenarios {
  ending = """
    Decided by  flowers, ridge, post
    Optional    1 of 3 sharp, and the required points alone get f/5.6

    flowers  sharp  0.054 mm
    ridge    sharp  0.086 mm
    branch   soft   0.266 mm  optional, needs f/32
    twig     soft   2.226 mm  optional
    post     sharp  0.081 mm  optional

    3 sharp, 2 soft, 0 out of frame. Sharp means a blur of at most 0.102 mm.

    """

  with_tool(() => {
    write_file("branch.scene", branch)
    ran = run_command("branch.scene")
    expect ran.exit_code == 0 and ran.stdout.starts_with("Aperture    f/16\n")
    expect ran.stdout.ends_with(ending)
  })
}

test "a limit changes nothing in a scene with no optional point" with scenarios {
  with_tool(() => {
    write_file("meadow.scene", concat([meadow, "optional limit: f/5.6\n"]))
    expect run_command("meadow.scene") == CommandResult { exit_code: 1, stdout: meadow_report }
  })
}

test "a scene that's all sharp exits with 0, and may come from standard input" with scenarios {
  with_tool(() => {
    expect run_command(each("", "-"), input: field_camera_lines + "point coin: 30 cm ahead")
      == CommandResult {
        stdout: """
          Aperture    f/5.6 (the widest stop with a known image circle)
          Tilt        none
          Swing       none
          Focus       300 mm from lens to film, 150 mm more than at infinity
          Exposure    +2.00 stops for the bellows, or 4.00 times as long
          Coverage    the corners need 76.8 mm of the 230 mm image circle
          Decided by  coin

          coin  sharp  0.016 mm

          1 sharp, 0 soft, 0 out of frame. Sharp means a blur of at most 0.102 mm.

          """,
      }
  })
}

test "a scene may be in feet and inches, with its points first" with scenarios {
  file = """
    # A wall on the left, on an 8x10.
    point door: 18 ft ahead, 5 ft left
    point gutter: 5 ft left, 14 ft up, 40 ft ahead  # paced out
    point far corner: 90 ft ahead, 48 in down, 6 ft left
    point my bag: 3 ft behind, 5 ft down

    lens: 12 in
    apertures: f/6.8 to f/90 in halves
    image circle: 15 in at f/8, 17 in at f/22
    film: 8x10 portrait
    tilt: -5 to 5 by 2.5
    swing: -15 to 15 by 0.5
    bellows: 11 in to 14 in by 0.125 in
    shift: 1 in up

    """

  stdout = """
    Aperture    f/22
    Tilt        none
    Swing       8.5°, lens pointing left
    Focus       311.15 mm from lens to film, 6.35 mm more than at infinity
    Exposure    +0.06 stops for the bellows, or 1.04 times as long
    Coverage    the corners need 426.7 mm of the 431.8 mm image circle
    Decided by  door, gutter, far corner

    door        sharp         0.080 mm
    gutter      sharp         0.052 mm
    far corner  sharp         0.120 mm
    my bag      out of frame  not in front of the lens

    3 sharp, 0 soft, 1 out of frame. Sharp means a blur of at most 0.209 mm.

    """

  with_tool(() => {
    write_file("wall.scene", file)
    expect run_command("wall.scene") == CommandResult { exit_code: 1, stdout }
  })
}

test "soft points exit with 1" with scenarios {
  with_tool(() => {
    ran = run_command("", input: field_camera_lines + "point a: 1.5 m ahead\npoint b: 1 km ahead")
    expect ran.exit_code == 1 and ran.stdout.starts_with("Aperture    f/64\n")
    expect ran.stdout.ends_with("""
      0 sharp, 2 soft, 0 out of frame. Sharp means a blur of at most 0.102 mm.
      No setting makes all the points in the frame sharp.

      """)
  })
}

test "a small subject is soft at the stop that suits it best" with scenarios {
  camera = camera_lines(
    lens: "300 mm",
    apertures: "f/5.6 to f/64 in thirds",
    circle: "450 mm",
    film: "4x5 landscape",
    tilt: "-40 to 40 by 0.1",
    bellows: "80 mm to 700 mm by 0.1 mm",
  )

  input = camera + """
    shift: 30 mm up
    blur limit: 0.03 mm
    point p0: 1521 mm ahead, 4 mm left, 8 mm up
    point p1: 1522 mm ahead, 4 mm right, 14 mm up
    point p2: 1500 mm ahead, 1 mm right, 10 mm up
    point p3: 1524 mm ahead, 1 mm right, 14 mm up

    """

  stdout = """
    Aperture    f/16
    Tilt        4.5°, lens pointing down
    Swing       none
    Focus       376 mm from lens to film, 76 mm more than at infinity
    Exposure    +0.65 stops for the bellows, or 1.57 times as long
    Coverage    the corners need 200.0 mm of the 450 mm image circle
    Decided by  p0, p2, p3

    p0  soft  0.043 mm
    p1  soft  0.040 mm
    p2  soft  0.044 mm
    p3  soft  0.044 mm

    0 sharp, 4 soft, 0 out of frame. Sharp means a blur of at most 0.03 mm.
    No setting makes all the points in the frame sharp.

    """

  expect_report(input, stdout, exit_code: 1)
}

test "input that can't be read exits with 2" with scenarios {
  with_tool(() => {
    write_file("binary", [u8(0xff)])
    expect run_command("missing") == refusal("\"missing\": no such file or folder")
    expect run_command("binary") == refusal("the scene isn't UTF-8 text")
    expect run_command("", input: "\nlens: 150")
      == refusal("line 2: lens takes a focal length above 0, as in 150 mm")
    expect run_command("", input: "")
      == refusal("the lens line is missing. It takes a focal length above 0, as in 150 mm")
  })
}
