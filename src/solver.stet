// Solves a scene, and judges each of its points at the setting that's offered.
import ./camera { Setting }
import ./coverage
import ./deciding
import ./framing
import ./optics { Lens }
import ./scene { Point, Scene }
import ./units { Length }

// A point in the frame has its blur, in whole microns.
pub type Verdict = sharp(F64) | soft(F64) | out_of_frame

pub data Reading { point: Point, verdict: Verdict }

pub data Solution { setting: Setting, readings: List<Reading>, deciders: List<Point> }

fn verdict_on(blur: F64, limit: Length) -> Verdict {
  claim result is not :out_of_frame
  claim if result is :soft(shown) { not (shown <= F64(limit.units) / 1000.0) }

  // No blur over the limit is called sharp, however it's rounded for printing.
  claim if result is :sharp(_) { blur * 1000.0 <= F64(limit.units) / 1000.0 }

  microns = optics.microns(blur)
  if optics.is_sharp(microns, limit) { :sharp(microns) } else { :soft(microns) }
}

fn judge(scene: Scene, setting: Setting, point: Point) -> Verdict {
  claim if scene.sight(point) is some(seen)
      and optics.is_in_frame(scene.camera.film, setting.focus, seen) {
    identical(result, verdict_on(Lens.at(scene.camera, setting).blur(seen), scene.limit))
  } else {
    result is :out_of_frame
  }

  sight = scene.sight(point) else return :out_of_frame
  if not optics.is_in_frame(scene.camera.film, setting.focus, sight) { return :out_of_frame }
  verdict_on(Lens.at(scene.camera, setting).blur(sight), scene.limit)
}

pub fn solve(scene: Scene) -> Solution {
  claim if succeeds { scene.camera.allows(result.setting) }
  claim if succeeds { coverage.covers(scene.camera, result.setting) }

  // Every point is listed once, in order, and is judged at the setting that's offered.
  claim if succeeds { result.readings.size == scene.points.size }
  claim if succeeds {
    every index, reading in result.readings {
      reading.point == scene.points[index]
        and identical(reading.verdict, judge(scene, result.setting, reading.point))
    }
  }

  // The deciding points, entered by themselves, get the very same setting.
  claim if succeeds { deciding.leads_to(scene, result.deciders, result.setting) }

  setting = framing.frame(scene.camera, scene.sights(scene.points), scene.limit)
  readings = scene.points.map(point => Reading { point, verdict: judge(scene, setting, point) })
  Solution { setting, readings, deciders: deciding.deciding_points(scene, setting) }
}
