// Slow, plain ways to get what the solver should, by trying every mark or entering a scene again.
import ./camera { Camera, Setting }
import ./coverage
import ./fixtures { length }
import ./optics { Lens, Sight }
import ./scale { Scale }
import ./scene { Point, Scene }
import ./solver { Solution }
import ./units { Length }

pub fn every_mark<T: Decimal>(scale: Scale<T>) -> List<T> {
  var all = List<T>()
  for units in scale.low.units..=scale.high.units by scale.step.units { all.push(T.units(units)) }
  all
}

// Returns the largest blur of any of the points, in whole microns.
pub fn largest_blur(camera: Camera, chosen: Setting, points: [Sight]) -> F64 {
  lens = Lens.at(camera, chosen)
  largest = points.map(point => lens.blur(point)).max() else 0.0
  (largest * 1000.0).ceil()
}

pub data Trial { setting: Setting, microns: F64 }

// The slow model of the search: every setting that covers the film, with its largest blur.
pub fn try_every_setting(camera: Camera, points: [Sight]) -> List<Trial> {
  var trials = List<Trial>()
  for stop in camera.stops {
    for tilt in every_mark(camera.tilt) {
      for swing in every_mark(camera.swing) {
        for focus in every_mark(camera.focus) {
          tried = Setting { stop, tilt, swing, focus }
          if not coverage.covers(camera, tried) { continue }
          trials.push(Trial { setting: tried, microns: largest_blur(camera, tried, points) })
        }
      }
    }
  }

  trials
}

pub fn points_in_frame(scene: Scene, focus: Length) -> List<Point> {
  scene.points.filter(point => {
    scene.sight(point) is some(seen) and optics.is_in_frame(scene.camera.film, focus, seen)
  })
}

// Returns what the photographer gets by entering only these points, all as required.
pub fn entered(scene: Scene, points: [Point]) -> Solution? {
  as_required = points.map(point => Point { ..point, is_optional: false })
  some(solver.solve(Scene { ..scene, points: as_required })) catch _ { none }
}

pub fn setting_for(scene: Scene, points: [Point]) -> Setting? { entered(scene, points)?.setting }

// Returns where a straight lens images the point, or the nearer end of the bellows.
pub fn exact_focus(camera: Camera, seen: Sight) -> Length {
  (ahead, focal_length) = (1.0 / seen.nearness, F64(camera.focal_length))
  if ahead <= focal_length { return camera.focus.high }
  image = ahead * focal_length / (ahead - focal_length)
  length(image.clamp(F64(camera.focus.low), F64(camera.focus.high)))
}

// Returns the focus marks at which some setting covers the film.
pub fn covering_marks(camera: Camera) -> List<Length> {
  Set.of(try_every_setting(camera, []).map(trial => trial.setting.focus)).keys()
}

// The slow model of "fuller": every setting that has these points in frame and at least one more,
// with all the points in its frame sharp.
pub fn fuller_settings(scene: Scene, had: [Point]) -> List<Trial> {
  every_mark(scene.camera.focus).flat_map(focus => {
    shown = points_in_frame(scene, focus)
    if shown.size == had.size or not had.all(point => shown.has(point)) { return List<Trial>() }

    camera = Camera { ..scene.camera, focus: scene.camera.focus.part(focus, focus) }
    try_every_setting(camera, shown.filter_map(point => scene.sight(point)))
      .filter(trial => trial.microns <= F64(scene.blur_limit.units / 1000))
  })
}
