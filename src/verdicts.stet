// Judges one point at one setting.
import ./camera { Setting }
import ./coverage
import ./optics { Lens }
import ./rivals
import ./scene { Point, Scene }
import ./units { Length }

// A point in the frame has its blur, in whole microns.
pub type Verdict = sharp(F64) | soft(F64) | out_of_frame

fn verdict_on(blur: F64, limit: Length) -> Verdict {
  claim result is not :out_of_frame
  claim if result is :sharp(shown) | :soft(shown) { identical(shown, optics.microns(blur)) }
  claim if result is :soft(shown) { not (shown <= F64(limit.units) / 1000.0) }

  // No blur over the limit is called sharp, however it's rounded for printing.
  claim if result is :sharp(_) { blur * 1000.0 <= F64(limit.units) / 1000.0 }

  microns = optics.microns(blur)
  if optics.is_sharp(microns, limit) { :sharp(microns) } else { :soft(microns) }
}

pub fn judge(scene: Scene, setting: Setting, point: Point) -> Verdict {
  claim if scene.sight(point) is some(seen)
      and optics.is_in_frame(scene.camera.film, setting.focus, seen) {
    identical(result, verdict_on(Lens.at(scene.camera, setting).blur(seen), scene.blur_limit))
  } else {
    result is :out_of_frame
  }

  sight = scene.sight(point) else return :out_of_frame
  if not optics.is_in_frame(scene.camera.film, setting.focus, sight) { return :out_of_frame }
  verdict_on(Lens.at(scene.camera, setting).blur(sight), scene.blur_limit)
}

pub spec fn is_shown(scene: Scene, setting: Setting, point: Point) -> Bool {
  judge(scene, setting, point) is not :out_of_frame
}

// Says whether the camera can be set this way, with its film covered and these points all sharp.
pub spec fn is_sharp_for(scene: Scene, points: [Point], setting: Setting) -> Bool {
  opaque

  scene.camera.allows(setting)
    and coverage.covers(scene.camera, setting)
    and every point in points { judge(scene, setting, point) is :sharp(_) }
}

// This is only tested. See `rivals.bounds_hold`.
pub spec fn bounds_hold(scene: Scene) -> Bool {
  rivals.bounds_always_hold(scene.camera, scene.sights(scene.points))
}

pub proof fn bounds_hold_for_fewer(scene: Scene, points: [Point]) {
  require every point in points { scene.points.has(point) }

  claim if bounds_hold(scene) {
    rivals.bounds_always_hold(scene.camera, scene.sights(points))
  }

  rivals.bounds_hold_for_fewer(scene.camera, scene.sights(scene.points), scene.sights(points))
}
