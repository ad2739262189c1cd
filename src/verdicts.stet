// Judges one point at one setting.
import ./camera { Setting }
import ./optics { Lens }
import ./scene { Point, Scene }
import ./units { Length }

// A point in the frame has its blur, in whole microns.
pub type Verdict = sharp(F64) | soft(F64) | out_of_frame

fn verdict_on(blur: F64, limit: Length) -> Verdict {
  claim result is not :out_of_frame
  claim if result is :sharp(shown) | :soft(shown) { identical(shown, optics.microns(blur)) }
  claim if result is :soft(shown) { not (shown <= F64(limit.units) / 1000.0) }

  // No blur over the limit is called sharp, however it's rounded for printing.
  claim if result is :sharp(_) { blur * 1000.0 <= F64(limit.units) / 1000.0 }

  microns = optics.microns(blur)
  if optics.is_sharp(microns, limit) { :sharp(microns) } else { :soft(microns) }
}

pub fn judge(scene: Scene, setting: Setting, point: Point) -> Verdict {
  claim if scene.sight(point) is some(seen)
      and optics.is_in_frame(scene.camera.film, setting.focus, seen) {
    identical(result, verdict_on(Lens.at(scene.camera, setting).blur(seen), scene.limit))
  } else {
    result is :out_of_frame
  }

  sight = scene.sight(point) else return :out_of_frame
  if not optics.is_in_frame(scene.camera.film, setting.focus, sight) { return :out_of_frame }
  verdict_on(Lens.at(scene.camera, setting).blur(sight), scene.limit)
}
