import ./fixtures { field_camera, field_camera_lines }

const door = "point front door: 3 m ahead, 1 m left\n"

fn mistake_in(text: Str) -> Mistake? {
  _ = parse(text) catch mistake { return mistake }
  none
}

test "a scene is a camera and its points" {
  expect parse(field_camera_lines + door) == Scene {
    camera: field_camera(),
    pitch: 0,
    limit: 0.102,
    points: [Point { name: "front door", right: -1000, up: 0, ahead: 3000 }],
  }
}

test "the optional lines" {
  scene = parse(
    door + field_camera_lines + "pitch: 30 down\nblur limit: 0.05 mm\nshift: 1 cm up, 5 mm left"
  )
  expect (scene.pitch, scene.limit) == (30, 0.05)
  expect scene.camera.film == Film { width: 120, height: 96, rise: 10, shift: -5 }
}

test "comments, spacing, CR LF and a byte-order mark make no difference" {
  lines = field_camera_lines.replace("\n", "  # checked: twice\r\n").replace(" ", " \t")
  expect parse("\u{feff}# Tuesday: the barn\n\n  {lines}{door}") == parse(field_camera_lines + door)
}

test "a name may have a number sign" {
  expect parse(field_camera_lines + "point post #2: 3 m ahead").points[0].name == "post #2"
}

test "a bad line is named" {
  (line, message) = each(
    ("lens 90 mm", "expected a key, a colon and a value"),
    ("lens: 90 mm", "lens was already given on line 1"),
    ("tlit: 5", "the key has to be lens, apertures,"),
    ("point: 3 m ahead", "the key has to be"),
    ("point gate: 3 ahead", "a point takes distances"),
    ("point front  door: 4 m ahead", "there's already a point named front door"),
    ("blur limit: 0 mm", "blur limit takes a length above 0"),
    ("shift: 5 mm ahead", "shift takes"),
    ("pitch:", "pitch takes"),
  )

  mistake = mistake_in(field_camera_lines + door + line) else panic("it was accepted")
  expect mistake.line == 9 and mistake.message.starts_with(message)
}

test "no line about the camera may be left out" {
  left_out = field_camera_lines.lines()[each(0..7)]
  mistake =
    mistake_in(field_camera_lines.replace(left_out, "") + door) else panic("it was accepted")
  expect mistake.message.starts_with("the {left_out.cut(':').0} line is missing")
}

test "a scene needs a point, and a stop whose circle is known" {
  expect mistake_in(field_camera_lines)?.message
    == "there are no points. Add one, as in point door: 3 m ahead"
  expect mistake_in(field_camera_lines.replace("230 mm", "230 mm at f/90") + door)?.message
    == "the image circle is only given for stops that the lens lacks"
}

test "a damaged file is read or refused, without a panic" (position: u16, new_byte: u8?) {
  var input = copy (field_camera_lines + door + "pitch: 5 up\nshift: 1 cm up").bytes
  index = Int(position) % input.size
  if new_byte is some(byte) { input[index] = byte } else { input.truncate(index) }
  _ = mistake_in(input.utf8_lossy())
}
