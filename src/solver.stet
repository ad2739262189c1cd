// Solves a scene, and judges each of its points at the setting that's offered.
part proofs/solver

import ./camera { Setting }
import ./coverage
import ./deciding
import ./edges { shown_at, shows_all }
import ./framing
import ./optics { Lens, Sight }
import ./optional { Choice, Fate }
import ./rivals
import ./scene { Point, Scene }
import ./units { Length }
import ./verdicts { Verdict, judge }

pub data Reading { point: Point, verdict: Verdict, fate: Fate }

pub data Solution {
  setting: Setting,
  first: Setting,  // the one that the required points get by themselves
  readings: List<Reading>,
  deciders: List<Point>,
}

spec fn is_shown(scene: Scene, setting: Setting, point: Point) -> Bool {
  judge(scene, setting, point) is not :out_of_frame
}

// Says whether the camera can be set this way, with its film covered and no point soft.
spec fn works(scene: Scene, setting: Setting) -> Bool {
  opaque

  scene.camera.allows(setting)
    and coverage.covers(scene.camera, setting)
    and every point in scene.points { judge(scene, setting, point) is not :soft(_) }
}

// Says whether `other` has in frame every point that `setting` has.
spec fn keeps_points(scene: Scene, other: Setting, setting: Setting) -> Bool {
  opaque

  every point in scene.points {
    if is_shown(scene, setting, point) { is_shown(scene, other, point) }
  }
}

// Says whether `other` can be offered, and makes sharp every point that `setting` has in frame.
spec fn sharpens(scene: Scene, other: Setting, setting: Setting) -> Bool {
  opaque

  scene.camera.allows(other)
    and coverage.covers(scene.camera, other)
    and every point in scene.points {
      if is_shown(scene, setting, point) { judge(scene, other, point) is :sharp(_) }
    }
}

spec fn shows_a_point(scene: Scene, setting: Setting) -> Bool {
  opaque

  any point in scene.points { is_shown(scene, setting, point) }
}

// This is only tested. See `rivals.bounds_hold`.
spec fn bounds_hold(scene: Scene) -> Bool {
  rivals.bounds_always_hold(scene.camera, scene.sights(scene.points))
}

pub fn solve(scene: Scene) -> Solution {
  claim if succeeds { scene.camera.allows(result.setting) }
  claim if succeeds { coverage.covers(scene.camera, result.setting) }

  // Every point is listed once, in order, and is judged at the setting that's offered.
  claim if succeeds { result.readings.size == scene.points.size }
  claim if succeeds {
    every index, reading in result.readings {
      reading.point == scene.points[index]
        and identical(reading.verdict, judge(scene, result.setting, reading.point))
    }
  }

  // The deciding points, entered by themselves, get the very same setting.
  claim if succeeds { deciding.leads_to(scene, result.deciders, result.setting) }

  claim if succeeds { shows_a_point(scene, result.setting) }

  // If any setting works and keeps the points in the picture, then I'm not told that they're soft,
  // I've lost no point that it has, and I'm not stopped down further than it is.
  claim if succeeds and bounds_hold(scene) {
    every rival: Setting {
      if works(scene, rival) and keeps_points(scene, rival, result.setting) {
        works(scene, result.setting)
          and keeps_points(scene, result.setting, rival)
          and result.setting.stop.f_number <= rival.stop.f_number
      }
    }
  }

  // If a point is soft, no setting has the points in the picture in frame and sharp, even one that
  // adds a soft point to them.
  claim if succeeds and bounds_hold(scene) and not works(scene, result.setting) {
    every rival: Setting { not sharpens(scene, rival, result.setting) }
  }

  // Each reason for giving no setting is true.
  claim if fails :film_not_covered and bounds_hold(scene) { not rivals.can_cover(scene.camera) }
  claim if fails :nothing_in_frame and bounds_hold(scene) {
    every rival: Setting { not (works(scene, rival) and shows_a_point(scene, rival)) }
  }

  // Most scenes have no optional point, and needn't have theirs copied.
  required: [Point] = if scene.has_optional() { scene.required() } else { scene.points }
  sights = scene.sights(required)
  proof verdicts_go_by_sights(scene, sights)
  first = framing.frame(scene.camera, sights, scene.limit)
  prove every rival: Setting {
    if bounds_hold(scene) and not works(scene, first) { not sharpens(scene, rival, first) }
  } by {
    soft_only_if_forced(scene, sights, first, rival)
  }

  Choice { setting, fates } = optional.choose(scene, first)
  readings = List.filled_by(scene.points.size, index => {
    point = scene.points[index]
    Reading { point, verdict: judge(scene, setting, point), fate: fates[index] }
  })

  given: [Point] = if fates.has(:kept) { optional.together(scene, first, fates) } else { required }
  Solution { setting, first, readings, deciders: deciding.deciding_points(scene, given, setting) }
}
