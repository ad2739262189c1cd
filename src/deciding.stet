// Finds the few points that decide a setting.
//
// They aren't simply the blurriest. Once the settings are on marks, a point with little blur may be
// all that rules out the next mark, so this asks the search which points it can do without.
import ./camera { Camera, Setting }
import ./movements
import ./optics { Lens, Sight }
import ./units { Length }

// Returns points that lead to the setting by themselves. The first is the blurriest, and leaving
// out any other would change the setting. `setting` is the one that all of `sights` lead to.
pub fn deciding_points(
  camera: Camera,
  sights: [Sight],
  limit: Length,
  setting: Setting,
) -> List<Sight> {
  lens = Lens.at(camera, setting)
  var kept = sights.sorted_by(sight => -lens.blur(sight))

  // Dropping long runs first, and the sharpest points first, keeps the searches few.
  var run = kept.size
  loop {
    size_before = kept.size
    var end = kept.size
    while end > 1 {
      start = max(end - run, 1)
      fewer = kept[..start] + kept[end..]
      if movements.simplest_setting(camera, fewer, limit) == setting { kept = fewer }
      end = start
    }

    if run <= 1 and kept.size == size_before { return kept }
    run = run.ceil_div(2)
  }
}
