import random
import ./fixtures { Rig, edge_scene, field_camera, field_camera_lines, optional_scene }
import ./written { Written, write_out }

const door = "point front door: 3 m ahead, 1 m left\n"

fn mistake_in(text: Str) -> Mistake? {
  _ = parse(text) catch mistake { return mistake }
  none
}

test "a scene is a camera and its points" {
  expect parse(field_camera_lines + door) == Scene {
    camera: field_camera(),
    pitch: 0,
    blur_limit: 0.102,
    points: [Point { name: "front door", right: -1000, up: 0, ahead: 3000 }],
  }
}

test "the optional lines" {
  scene = parse(
    door + field_camera_lines + "pitch: 30 down\nblur limit: 0.05 mm\nshift: 1 cm up, 5 mm left"
  )
  expect (scene.pitch, scene.blur_limit) == (30, 0.05)
  expect scene.camera.film == Film { width: 120, height: 96, rise: 10, shift: -5 }
}

test "comments, spacing, CR LF and a byte-order mark make no difference" {
  lines = field_camera_lines.replace("\n", "  # checked: twice\r\n").replace(" ", " \t")
  expect parse("\u{feff}# Tuesday: the barn\n\n  {lines}{door}") == parse(field_camera_lines + door)
}

test "a comment that ends with a lone CR doesn't take the next point with it" {
  points = "point door: 3 m ahead  # measured twice\rpoint gate: 1 m ahead\n"
  expect parse(field_camera_lines + points).points.map(point => point.name) == ["door", "gate"]
}

test "a name may have a number sign" {
  expect parse(field_camera_lines + "point post #2: 3 m ahead").points[0].name == "post #2"
}

test "a point is optional just when its line begins with the word" {
  points = "optional  point twig: 60 cm ahead\npoint optional point twig: 1 m ahead\n"
  expect parse(field_camera_lines + points).points == [
    Point { name: "twig", right: 0, up: 0, ahead: 600, is_optional: true },
    Point { name: "optional point twig", right: 0, up: 0, ahead: 1000 },
  ]
}

test "the optional limit needn't be one of the lens's stops, or have a point to apply to" {
  (words, hundredths) = each(("f/22", 2200), ("f/10.5", 1050), ("f/1", 100), ("256", 25_600))
  expect parse(field_camera_lines + door + "optional limit: {words}").optional_limit?.units
    == hundredths
}

test "the focus marks are counted from the ruler's 0, and the limits from the film" {
  (lens, reading, low, high) = each<(Str, Str, Length, Length)>(
    ("150 mm", "23 mm", 80, 320),
    ("150 mm", "23.2 mm", 80.3, 319.8),
    ("150 mm", "-0.1 mm", 80.1, 319.6),
    ("150 mm", "1000.2 mm", 80.3, 319.8),
    ("6 in", "0 mm", 80.4, 319.9),
    ("6 in", "2.4 mm", 80, 320),
  )

  lines = field_camera_lines.replace("150 mm", lens) + "focus scale: {reading} at infinity\n"
  focus = parse(lines + door).camera.focus
  expect (focus.low, focus.high, focus.step) == (low, high, 0.5)
}

test "the bellows' limits need one of the ruler's marks between them, and no other" {
  lines = field_camera_lines.replace("80 mm to 320 mm", "150.1 mm to 150.4 mm") + door
  expect parse(lines + "focus scale: 23.2 mm at infinity").camera.focus.low == 150.3
  expect mistake_in(lines + each("", "focus scale: 23 mm at infinity"))?.line == 7

  fixed = field_camera_lines.replace("80 mm to 320 mm", "150 mm to 150 mm") + door
  expect mistake_in(fixed + "focus scale: 23.2 mm at infinity")?.line == 7
}

test "no point can have the name of an optional one before it" {
  expect mistake_in(field_camera_lines + "optional " + door + each("", "optional ") + door)
    == Mistake { line: 9, message: "there's already a point named front door" }
}

test "a bad line is named" {
  (line, message) = each(
    ("lens 90 mm", "expected a key, a colon and a value"),
    ("lens: 90 mm", "lens was already given on line 1"),
    ("tlit: 5", "the key has to be lens, apertures,"),
    ("point: 3 m ahead", "the key has to be"),
    ("point gate: 3 ahead", "a point takes distances"),
    ("optional point: 3 m ahead", "the key has to be"),
    ("optional gate: 3 m ahead", "the key has to be"),
    ("optional point gate: 3 ahead", "a point takes distances"),
    ("optional point front door: 4 m ahead", "there's already a point named front door"),
    ("point front  door: 4 m ahead", "there's already a point named front door"),
    ("blur limit: 0 mm", "blur limit takes a length above 0"),
    ("shift: 5 mm ahead", "shift takes"),
    ("pitch:", "pitch takes"),
    ("focus scale: 23 mm", "focus scale takes what it reads at infinity"),
    ("focus scale: 9223372.0368 km at infinity", "the focus scale's readings are too large"),
    ("focus scale: -9223372.0368 km at infinity", "the focus scale's readings are too large"),
    ("optional limit:", "optional limit takes the narrowest stop"),
    ("optional limit: f/0", "optional limit takes"),
    ("optional limit: f/22.125", "optional limit takes"),
  )

  mistake = mistake_in(field_camera_lines + door + line) else panic("it was accepted")
  expect mistake.line == 9 and mistake.message.starts_with(message)
}

test "no line about the camera may be left out" {
  left_out = field_camera_lines.lines()[each(0..7)]
  mistake =
    mistake_in(field_camera_lines.replace(left_out, "") + door) else panic("it was accepted")
  expect mistake.message.starts_with("the {left_out.cut(':').0} line is missing")
}

test "a scene needs a point, and a stop whose circle is known" {
  expect mistake_in(field_camera_lines)?.message
    == "there are no points. Add one, as in point door: 3 m ahead"
  expect mistake_in(field_camera_lines.replace("230 mm", "230 mm at f/90") + door)?.message
    == "the image circle is only given for stops that the lens lacks"
}

test "a circle is refused just when its figures, from the widest stop on, ever fall" (seed: Int) {
  var rng = random.new(seed)

  // The lens has f/5.6 to f/64, so it lacks three of these. Two of the diameters are the same.
  stops = ["", " at f/2", " at f/5.6", " at f/10", " at f/22", " at f/90"]
  diameters = [(1778, "7 in"), (1778, "177.8 mm"), (1779, "177.9 mm"), (2100, "21 cm")]
  var figures = List<Text>(), sizes = List<Int>()
  for stop in stops {
    if stop != " at f/22" and rng.chance(0.6) { continue }
    (size, words) = diameters[rng.below(diameters.size)]
    sizes.push(size)
    figures.push(words + stop)
  }

  rng.shuffle(edit figures)
  mistake = mistake_in(field_camera_lines.replace("230 mm", figures.join(", ")) + door)
  if sizes.is_sorted() {
    expect mistake is none
  } else {
    expect mistake
      == Mistake { line: 3, message: "the image circle can't be smaller at a narrower stop" }
  }
}

test "a damaged file is read or refused, without a panic" (position: u16, new_byte: u8?) {
  var input = copy (field_camera_lines + door + "pitch: 5 up\nshift: 1 cm up").bytes
  index = Int(position) % input.size
  if new_byte is some(byte) { input[index] = byte } else { input.truncate(index) }
  _ = mistake_in(input.utf8_lossy())
}

fn drawn_file(edit rng: random.Rng) -> Written {
  rig = Rig.all[rng.below(Rig.all.size)]
  scene = if rng.chance(0.5) { edge_scene(edit rng, rig) } else { optional_scene(edit rng, rig) }
  write_out(edit rng, scene)
}

test "a scene reads back the same, in any units and order" (seed: Int) {
  var rng = random.new(seed)
  file = drawn_file(edit rng)
  expect parse(file.lines.join("\n")) == file.scene
}

// These are all the line breaks that Unicode requires an editor to show.
const line_breaks: List<Text> = [
  "\n",
  "\r\n",
  "\r",
  "\u{b}",
  "\u{c}",
  "\u{85}",
  "\u{2028}",
  "\u{2029}",
]

test "a comment ends with its line, and lines are counted, whatever breaks them" (seed: Int) {
  var rng = random.new(seed)
  file = drawn_file(edit rng)
  var text = "", count = 0
  for line in file.lines {
    ways: List<List<Text>> = [[line], [line + " # checked"], ["# next: a line", line]]
    for commented in ways[rng.below(ways.size)] {
      text.add(commented + line_breaks[rng.below(line_breaks.size)])
      count += 1
    }
  }

  expect parse(text) == file.scene
  expect mistake_in(text + "oops")?.line == count + 1
}

// Returns the line with a slip of each kind that it has room for. None of them has one clear
// meaning.
fn slips(line: Str) -> List<Text> {
  (key, some(value)) = line.cut(':') else panic("a written line has a key")
  var found: List<Text> = [
    key + value,
    "x" + line,
    "{key}:",
    "{key}: about{value}",
    "{line} or so",
    "{line},",
    "{line} {value}",
    "{line},{value}",
  ]

  // Each word is garbled, doubled or left out. A few can be left out, and mean something else.
  words = value.words().list()
  for index, word in words {
    (before, after) = ("{key}: {words[..index].join(" ")}", words[index + 1..].join(" "))
    found.push("{before} {word}q {after}")
    found.push("{before} {word} {word} {after}")
    if word != "deg" and not word.ends_with(",") and not word.contains(",") {
      found.push("{before} {after}")
    }

    // A number has a letter for a digit, a decimal comma, or a seventh decimal place.
    digits = word.bytes.skip(0, digit)
    if digits > 0 {
      (whole, rest) = (word[..digits], word[digits..])
      found.push("{before} {whole}O{rest} {after}")
      found.push("{before} {whole},5{rest} {after}")
      if not rest.starts_with(".") { found.push("{before} {whole}.0000001{rest} {after}") }
    }
  }

  found
}

const digit = ascii_set("0123456789")

test "a slip in any line is reported at that line" (seed: Int) {
  var rng = random.new(seed)
  file = drawn_file(edit rng)
  index = rng.below(file.lines.size)
  for slip in slips(file.lines[index]) {
    var lines = copy file.lines
    lines[index] = slip
    expect (slip, mistake_in(lines.join("\n"))?.line) == (slip, index + 1)
  }
}

test "a line that's given twice is reported, even if the two agree" (seed: Int) {
  var rng = random.new(seed)
  file = drawn_file(edit rng)
  again = file.lines[rng.below(file.lines.size)]
  expect mistake_in((file.lines + [again]).join("\n"))?.line == file.lines.size + 1
}

test "the usual blur limit is the film's diagonal over 1500" {
  (film, microns) = each(("6x9", 67), ("4x5", 102), ("5x7", 139), ("8x10", 209))
  expect parse(field_camera_lines.replace("4x5", film) + door).blur_limit.units == microns * 1000
}
