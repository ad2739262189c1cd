// Finds the few points that decide a setting.
//
// They aren't simply the blurriest. Once the settings are on marks, a point with little blur may be
// all that rules out the next mark, and one at the edge may be all that holds the focus back. So
// this solves the scene again, from the start, to learn which points it can do without.
import ./camera { Setting }
import ./framing
import ./optics { Lens }
import ./scene { Point, Scene }

// Says whether the scene would get this setting, if these were its only points, all required.
pub fn leads_to(scene: Scene, points: [Point], setting: Setting) -> Bool {
  found = framing.frame(scene.camera, scene.sights(points), scene.blur_limit) catch _ {
    return false
  }

  found == setting
}

fn in_order(points: [Point], indexes: [Int]) -> List<Point> {
  indexes.sorted().map(index => points[index])
}

// Returns the indexes of the points that are in frame, blurriest first, and of the others.
fn by_blur(scene: Scene, points: [Point], setting: Setting) -> (List<Int>, List<Int>) {
  lens = Lens.at(scene.camera, setting)
  var inside = List<(Int, F64)>(), outside = List<Int>()
  for index, point in points {
    if scene.sight(point) is some(sight)
        and optics.is_in_frame(scene.camera.film, setting.focus, sight) {
      inside.push((index, lens.blur(sight)))
    } else {
      outside.push(index)
    }
  }

  (inside.sorted_by(((_, blur)) => -blur).map(((index, _)) => index), outside)
}

// Of the points that gave the setting, returns some that lead to it by themselves, in the same
// order. They include the blurriest, and leaving out any other would change the setting. They're
// all in frame, unless the points in frame don't lead to the setting.
pub fn deciding_points(scene: Scene, given: [Point], setting: Setting) -> List<Point> {
  claim if leads_to(scene, given, setting) { leads_to(scene, result, setting) }

  (inside, outside) = by_blur(scene, given, setting)
  var remaining = inside, named = in_order(given, inside)
  if outside.is_empty() or not leads_to(scene, named, setting) {
    remaining = inside + outside
    named = given
  }

  // Dropping long runs first, and the sharpest points first, keeps the searches few.
  var run = remaining.size
  loop {
    size_before = remaining.size
    var end = remaining.size
    while end > 1 {
      start = max(end - run, 1)
      fewer = remaining[..start] + remaining[end..]
      points = in_order(given, fewer)
      if leads_to(scene, points, setting) {
        remaining = fewer
        named = points
      }

      end = start
    }

    if run <= 1 and remaining.size == size_before { return named }
    run = run.ceil_div(2)
  }
}
