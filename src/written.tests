// Writes drawn scenes as a photographer might, in any units, spellings and order.
import random
import ./apertures { Division, FNumber, Stop }
import ./camera { Film }
import ./scale { Scale }
import ./scene { Point, Scene }
import ./units { Angle, Length }

// The lines of a file, and the scene that they mean.
pub data Written { lines: List<Text>, scene: Scene }

fn one_of<T: Copy>(edit rng: random.Rng, choices: [T]) -> T { choices[rng.below(choices.size)] }

// Each unit, and the millionths of a millimeter in a hundred-thousandth of it.
const grains: List<(Text, Int)> = [
  ("mm", 10),
  ("cm", 100),
  ("m", 10_000),
  ("km", 10_000_000),
  ("in", 254),
  ("ft", 3048),
]

// Writes the length in any unit that gives it exactly.
fn length_words(edit rng: random.Rng, length: Length) -> Text {
  (unit, grain) =
    rng.choice(grains.filter(((_, each)) => length.units % each == 0)) else return "{length} mm"
  number = Length.units(length.units / grain * 10).text().without_trailing_zeros()
  number + one_of(edit rng, [" ", ""]) + unit
}

fn angle_words(edit rng: random.Rng, angle: Angle) -> Text {
  angle.text().without_trailing_zeros() + one_of(edit rng, ["", "°", " deg"])
}

// A limit may be short of the next mark, and still mean the same marks.
fn limits<T: Decimal>(edit rng: random.Rng, scale: Scale<T>) -> (T, T) {
  spare = scale.step.units / 2
  (
    T.units(scale.low.units - spare * rng.below(2)),
    T.units(scale.high.units + spare * rng.below(2)),
  )
}

fn movement_words(edit rng: random.Rng, scale: Scale<Angle>) -> Text {
  (low, high) = limits(edit rng, scale)
  "{angle_words(edit rng, low)} to {angle_words(edit rng, high)} by {angle_words(edit rng, scale.step)}"
}

// Writes each distance with one of its two words. A distance of 0 may be left out.
fn offset_words(edit rng: random.Rng, distances: [(Length, Str, Str)]) -> Text {
  var parts = List<Text>()
  for index, (distance, negative, positive) in distances {
    if distance == 0 and index > 0 and rng.chance(0.5) { continue }
    parts.push(
      "{length_words(edit rng, distance.abs())} {if distance < 0 { negative } else { positive }}"
    )
  }

  rng.shuffle(edit parts)
  parts.join(one_of(edit rng, [", ", ","]))
}

fn film_words(edit rng: random.Rng, film: Film) -> Text {
  long_side = max(film.width, film.height).to_int(:floor)
  title = Map.of_pairs([(84, "6x9"), (120, "4x5"), (170, "5x7"), (245, "8x10")]).get(long_side)
  if title is some(named) and rng.chance(0.5) {
    return "{named} {if film.width > film.height { "landscape" } else { "portrait" }}"
  }

  "{length_words(edit rng, film.width)} by {length_words(edit rng, film.height)}"
}

// Cuts a distance to what one of the units can say, so that inches and feet get used.
fn measured(edit rng: random.Rng, distance: Length) -> Length {
  grain = one_of(edit rng, [10, 100, 10_000, 254, 3048])
  Length.units(distance.units / grain * grain)
}

// Writes out a coarse camera's scene. It gets a lens whose stops are a range and whose circle
// doesn't shrink, since a file can't give any other. It gets a focus scale if its marks need one,
// and sometimes if they don't.
pub fn write_out(edit rng: random.Rng, take drawn: Scene) -> Written {
  var scene = drawn
  (first, second) = (scene.camera.stops[0].circle, scene.camera.stops[1].circle)
  (small, large) = (min(first, second), max(first, second))
  widest = one_of<FNumber>(edit rng, [5.6, 6.8, 8])
  narrowest = one_of<FNumber>(edit rng, [22, 64, 128])
  division = one_of(edit rng, Division.all)
  scene.camera.stops = apertures.f_numbers(widest, narrowest, division)
    .map(f_number => Stop { f_number, circle: if f_number < 22 { small } else { large } })

  focus = scene.camera.focus
  if focus.low.units % focus.step.units != 0 or rng.chance(0.3) {
    // The ruler's 0 is before the bellows' travel, within it or past it.
    zero = focus.low + focus.step * one_of(edit rng, [rng.between(0, 20), rng.between(-300, 300)])
    scene.camera.reading_at_infinity = scene.camera.focal_length - zero
  }

  camera = copy scene.camera
  (shortest, longest) = limits(edit rng, camera.focus)
  var lines: List<Text> = [
    "lens: {length_words(edit rng, camera.focal_length)}",
    "apertures: f/{widest} to {narrowest}"
      + if division is :wholes { "" } else { " in {division.name}" },
    "image circle: {length_words(edit rng, large)} at f/22, {length_words(edit rng, small)}",
    "film: {film_words(edit rng, camera.film)}",
    "tilt: {movement_words(edit rng, camera.tilt)}",
    "swing: {movement_words(edit rng, camera.swing)}",
    "bellows: {length_words(edit rng, shortest)} to {length_words(edit rng, longest)} by "
      + length_words(edit rng, camera.focus.step),
    "blur limit: {length_words(edit rng, scene.blur_limit)}",
    "pitch: {angle_words(edit rng, scene.pitch.abs())} {if scene.pitch < 0 { "up" } else { "down" }}",
    "shift: " + offset_words(edit rng, [
      (camera.film.rise, "down", "up"),
      (camera.film.shift, "left", "right"),
    ]),
  ]

  if camera.reading_at_infinity is some(reading) {
    lines.push("focus scale: {length_words(edit rng, reading)} at infinity")
  }

  if scene.optional_limit is some(stop) {
    lines.push("optional limit: {one_of(edit rng, ["f/", ""])}{stop}")
  }

  camera_lines = lines.size
  for edit point in scene.points {
    point = Point {
      ..point,
      right: measured(edit rng, point.right),
      up: measured(edit rng, point.up),
      ahead: measured(edit rng, point.ahead),
    }

    place = offset_words(edit rng, [
      (point.ahead, "behind", "ahead"),
      (point.up, "down", "up"),
      (point.right, "left", "right"),
    ])
    kind = if point.is_optional { "optional point" } else { "point" }
    lines.push("{kind} {point.name}: {place}")
  }

  // The points keep their order, and the camera's lines go anywhere among them.
  for remaining in reverse 1..=camera_lines {
    line = lines.remove(remaining - 1)
    lines.insert(rng.between(remaining - 1, lines.size), line)
  }

  Written { lines, scene }
}
