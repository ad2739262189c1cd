// These tests run the real main on a simulated machine.
import server/scenarios { CommandResult, run_command, write_file }
import ./fixtures { field_camera_lines }

const meadow: [u8] = embed "../examples/meadow.scene"

const meadow_report = """
  Aperture    f/11
  Tilt        5°, lens pointing down
  Swing       none
  Focus       154 mm from lens to film, 4 mm more than at infinity
  Exposure    +0.08 stops for the bellows, or 1.05 times as long
  Coverage    the corners need 172.4 mm of the 180 mm image circle
  Decided by  flowers, barn door, barn roof

  flowers    sharp         0.025 mm
  boulder    sharp         0.020 mm
  barn door  sharp         0.088 mm
  barn roof  sharp         0.089 mm
  ridge      sharp         0.035 mm
  oak        out of frame  to the right

  5 sharp, 0 soft, 1 out of frame. Sharp means a blur of at most 0.102 mm.

  """

fn with_tool(steps: fn()) { scenarios.run(main, autostart: false, files: [], steps) }

test "the README's example" with scenarios {
  with_tool(() => {
    write_file("meadow.scene", meadow)
    expect run_command("meadow.scene") == CommandResult { exit_code: 1, stdout: meadow_report }
  })
}

test "a scene that's all sharp exits with 0, and may come from standard input" with scenarios {
  with_tool(() => {
    expect run_command(each("", "-"), input: field_camera_lines + "point coin: 30 cm ahead")
      == CommandResult {
        stdout: """
          Aperture    f/5.6 (the widest stop with a known image circle)
          Tilt        none
          Swing       none
          Focus       300 mm from lens to film, 150 mm more than at infinity
          Exposure    +2.00 stops for the bellows, or 4.00 times as long
          Coverage    the corners need 76.8 mm of the 230 mm image circle
          Decided by  coin

          coin  sharp  0.016 mm

          1 sharp, 0 soft, 0 out of frame. Sharp means a blur of at most 0.102 mm.

          """,
      }
  })
}

test "soft points exit with 1" with scenarios {
  with_tool(() => {
    ran = run_command("", input: field_camera_lines + "point a: 1.5 m ahead\npoint b: 1 km ahead")
    expect ran.exit_code == 1 and ran.stdout.starts_with("Aperture    f/64\n")
    expect ran.stdout.ends_with("""
      0 sharp, 2 soft, 0 out of frame. Sharp means a blur of at most 0.102 mm.
      No setting makes all the points in the frame sharp.

      """)
  })
}

test "no setting is offered for a lens that can't cover, or for an empty frame" with scenarios {
  with_tool(() => {
    expect run_command("", input: field_camera_lines.replace("230", "60") + "point a: 3 m ahead")
      == CommandResult {
        exit_code: 1,
        stdout: "No setting: a corner of the film is always outside the image circle.\n"
          + "Straight and at infinity, this film needs a 153.7 mm image circle, and the lens has 60 mm.\n",
      }

    expect run_command("", input: field_camera_lines + "point a: 3 m behind") == CommandResult {
      exit_code: 1,
      stdout: "No setting: no point is in the frame once the camera is focused.\n\na  out of frame\n",
    }
  })
}

fn refusal(message: Str) -> CommandResult {
  CommandResult { exit_code: 2, stderr: "tilt-focus: {message}\n" }
}

test "input that can't be read exits with 2" with scenarios {
  with_tool(() => {
    write_file("binary", [u8(0xff)])
    expect run_command("missing") == refusal("\"missing\": no such file or folder")
    expect run_command("binary") == refusal("the scene isn't UTF-8 text")
    expect run_command("", input: "\nlens: 150")
      == refusal("line 2: lens takes a focal length above 0, as in 150 mm")
    expect run_command("", input: "")
      == refusal("the lens line is missing. It takes a focal length above 0, as in 150 mm")
  })
}
