import random
import ./fixtures { Rig, coarse_camera, field_camera, sight }
import ./models

test "it finds just the marks that have the points in frame" (seed: Int) {
  var rng = random.new(seed)
  film = Film { width: 120, height: 96, rise: each(0, 70), shift: each(0, -70) }
  camera = Camera { ..field_camera(), film }
  point = sight(rng.normal() * 300.0, each(0.0, rng.normal() * 300.0), 1000.0)
  marks = marks_showing(camera, [point])
  for millimeters in 80..=320 {
    focus: Length = fixtures.whole(millimeters)
    expect (marks is some(run) and run.has(focus)) == optics.is_in_frame(film, focus, point)
  }
}

// Returns points that are `past` an edge of the frame at one of the marks, or as near as floats
// get.
fn on_an_edge(edit rng: random.Rng, camera: Camera, past: F64) -> List<Sight> {
  Film { width, height, rise, shift } = camera.film
  focus = F64(rng.choice(models.every_mark(camera.focus)) else panic("a scale has a mark"))
  side = if rng.chance(0.5) { 0.5 } else { -0.5 }
  (x, y) = if rng.chance(0.5) { (side, 0.0) } else { (0.0, side) }
  [-2.0, -1.0, 0.0, 1.0, 2.0]
    .map(nudge => {
      ahead = focus * (1.0 + nudge * F64.epsilon())
      sight(
        x * (F64(width) + 2.0 * past) + F64(shift),
        y * (F64(height) + 2.0 * past) + F64(rise),
        ahead,
      )
    })
    .list()
}

test "the marks agree with the verdict for points on the very edge" (seed: Int) {
  var rng = random.new(seed)
  var camera = coarse_camera(edit rng, each(Rig.all))
  camera.film.rise += camera.film.height * each(0, 1)
  past = each(0.0, optics.edge_margin)
  (firsts, seconds) = (on_an_edge(edit rng, camera, past), on_an_edge(edit rng, camera, past))
  for index, first in firsts {
    pair = [first, seconds[index]]
    expect (marks_showing(camera, pair).map(run => models.every_mark(run)) else [])
      == models.every_mark(camera.focus)
        .filter(focus => pair.all(point => optics.is_in_frame(camera.film, focus, point)))
  }
}
