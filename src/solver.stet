// Solves a scene, and judges each of its points at the setting that's offered.
part proofs/solver

import ./camera { Setting }
import ./coverage
import ./deciding
import ./edges { shown_at, shows_all }
import ./focused
import ./framing
import ./optics { Lens, Sight }
import ./optional { Choice, Fate }
import ./rivals
import ./scene { Point, Scene }
import ./units { Length }
import ./verdicts { Verdict, bounds_hold, is_sharp_for, is_shown, judge }

pub data Reading { point: Point, verdict: Verdict, fate: Fate }

pub data Solution {
  setting: Setting,
  first: Setting,  // the one that the required points get by themselves
  readings: List<Reading>,
  deciders: List<Point>,
}

// Says whether the camera can be set this way, with its film covered and no point soft. It's the
// same as `rivals.leaves_none_soft`, in terms of the verdict on each point.
spec fn leaves_none_soft(scene: Scene, points: [Point], setting: Setting) -> Bool {
  opaque

  scene.camera.allows(setting)
    and coverage.covers(scene.camera, setting)
    and every point in points { judge(scene, setting, point) is not :soft(_) }
}

// Says whether `other` has in frame every point that `setting` has.
spec fn keeps_points(scene: Scene, points: [Point], other: Setting, setting: Setting) -> Bool {
  opaque

  every point in points {
    if is_shown(scene, setting, point) { is_shown(scene, other, point) }
  }
}

// Says whether `other` can be offered, and makes sharp every point that `setting` has in frame.
spec fn sharpens(scene: Scene, points: [Point], other: Setting, setting: Setting) -> Bool {
  opaque

  scene.camera.allows(other) and coverage.covers(scene.camera, other) and every point in points {
    if is_shown(scene, setting, point) { judge(scene, other, point) is :sharp(_) }
  }
}

spec fn shows_a_point(scene: Scene, points: [Point], setting: Setting) -> Bool {
  opaque

  any point in points { is_shown(scene, setting, point) }
}

// If any setting leaves none soft and has those of the points that are in the picture, then I'm not
// told that they're soft, I've lost none that it has, and I'm not stopped down further than it is.
spec fn wastes_nothing(scene: Scene, points: [Point], setting: Setting) -> Bool {
  opaque

  every rival: Setting {
    if leaves_none_soft(scene, points, rival) and keeps_points(scene, points, rival, setting) {
      leaves_none_soft(scene, points, setting)
        and keeps_points(scene, points, setting, rival)
        and setting.stop.f_number <= rival.stop.f_number
    }
  }
}

// If one of the points is soft, no setting has those in the picture in frame and sharp, even one
// that adds a soft point to them.
spec fn is_soft_only_if_forced(scene: Scene, points: [Point], setting: Setting) -> Bool {
  opaque

  leaves_none_soft(scene, points, setting)
    or every rival: Setting { not sharpens(scene, points, rival, setting) }
}

// Says whether one of the points is in frame once I focus on it, and the rival shows it too.
spec fn shows_a_focused_point(scene: Scene, points: [Point], rival: Setting) -> Bool {
  opaque

  scene.camera.allows(rival) and coverage.covers(scene.camera, rival) and any point in points {
    is_shown(scene, rival, point)
      and scene.sight(point) is some(sight)
      and focused.is_seen_when_focused(scene.camera, sight)
  }
}

// Returns the setting that the required points get by themselves.
fn first_setting(scene: Scene, required: [Point]) -> Setting {
  proved require every point in required { scene.points.has(point) }

  claim if succeeds {
    scene.camera.allows(result) and coverage.covers(scene.camera, result)
  }

  claim if succeeds { deciding.leads_to(scene, required, result) }
  claim if succeeds { shows_a_point(scene, required, result) }
  claim if succeeds and bounds_hold(scene) { wastes_nothing(scene, required, result) }
  claim if succeeds and bounds_hold(scene) { is_soft_only_if_forced(scene, required, result) }
  claim if fails :nothing_in_frame { rivals.can_cover(scene.camera) }
  claim if fails :film_not_covered and bounds_hold(scene) { not rivals.can_cover(scene.camera) }
  claim if fails :nothing_in_frame and bounds_hold(scene) {
    every rival: Setting {
      not (leaves_none_soft(scene, required, rival) and shows_a_point(scene, required, rival))
    }
  }

  claim if fails :nothing_in_frame and bounds_hold(scene) {
    every rival: Setting { not shows_a_focused_point(scene, required, rival) }
  }

  sights = scene.sights(required)
  proof verdicts.bounds_hold_for_fewer(scene, required)
  proof verdicts_go_by_sights(scene, required, sights)
  setting = framing.frame(scene.camera, sights, scene.blur_limit)
  prove every rival: Setting {
    if bounds_hold(scene) and not leaves_none_soft(scene, required, setting) {
      not sharpens(scene, required, rival, setting)
    }
  } by {
    soft_only_if_forced(scene, required, sights, setting, rival)
  }

  setting
}

spec fn kept_points(readings: [Reading]) -> [Point] {
  opaque

  readings.filter(reading => reading.fate is :kept).map(reading => reading.point)
}

// A point is kept if some setting within my limit has it sharp, along with all the required points
// and those kept before it.
spec fn keeps_all_it_can(scene: Scene, first: Setting, readings: [Reading]) -> Bool {
  opaque

  every index, reading in readings {
    wanted = scene.required() + kept_points(readings[..index]) + [reading.point]
    every rival: Setting {
      stop = rival.stop.f_number
      is_acceptable = stop <= (scene.optional_limit else stop) or stop <= first.stop.f_number
      if is_sharp_for(scene, wanted, rival) and is_acceptable { reading.fate is :required | :kept }
    }
  }
}

spec fn is_no_worse(verdict: Verdict, before: Verdict) -> Bool {
  match before {
    :sharp(_) => verdict is :sharp(_)
    :soft(_) => verdict is not :out_of_frame
    :out_of_frame => verdict is not :soft(_)
  }
}

pub fn solve(scene: Scene) -> Solution {
  claim if succeeds { scene.camera.allows(result.setting) }
  claim if succeeds { coverage.covers(scene.camera, result.setting) }

  // Every point is listed once, in order, and is judged at the setting that's offered.
  claim if succeeds { result.readings.size == scene.points.size }
  claim if succeeds {
    every index, reading in result.readings {
      reading.point == scene.points[index]
        and identical(reading.verdict, judge(scene, result.setting, reading.point))
        and (reading.fate is :required) == not reading.point.is_optional
    }
  }

  // The deciding points, entered by themselves, get the very same setting.
  claim if succeeds { deciding.leads_to(scene, result.deciders, result.setting) }

  claim if succeeds { shows_a_point(scene, scene.required(), result.setting) }

  // These two speak of the required points and the kept ones.
  claim if succeeds and bounds_hold(scene) {
    wastes_nothing(scene, scene.required() + kept_points(result.readings), result.setting)
  }

  claim if succeeds and bounds_hold(scene) {
    is_soft_only_if_forced(scene, scene.required() + kept_points(result.readings), result.setting)
  }

  // If no setting covers the film, I'm told that, whatever my points are.
  claim if not rivals.can_cover(scene.camera) { fails :film_not_covered }

  // Each reason for giving no setting is true.
  claim if fails :film_not_covered and bounds_hold(scene) { not rivals.can_cover(scene.camera) }
  claim if fails :nothing_in_frame and bounds_hold(scene) {
    every rival: Setting {
      not (leaves_none_soft(scene, scene.required(), rival)
        and shows_a_point(scene, scene.required(), rival))
    }
  }

  // I'm never sent to aim again for a point that's there once I focus on it, however soft it is.
  claim if fails :nothing_in_frame and bounds_hold(scene) {
    every rival: Setting { not shows_a_focused_point(scene, scene.required(), rival) }
  }

  // The first setting is the required points' own, and it stands unless a point is kept.
  claim if succeeds { deciding.leads_to(scene, scene.required(), result.first) }
  claim if succeeds {
    result.setting == result.first or any reading in result.readings { reading.fate is :kept }
  }

  // An optional point never costs a required one its sharpness or its place in the frame.
  claim if succeeds {
    every point in scene.required() {
      is_no_worse(judge(scene, result.setting, point), judge(scene, result.first, point))
    }
  }

  // Optional points never stop me down past my limit.
  claim if succeeds and scene.optional_limit is some(narrowest) {
    result.setting.stop.f_number <= narrowest
      or result.setting.stop.f_number <= result.first.stop.f_number
  }

  // A point that's kept is sharp.
  claim if succeeds {
    every reading in result.readings { reading.fate is not :kept or reading.verdict is :sharp(_) }
  }

  claim if succeeds and bounds_hold(scene) {
    keeps_all_it_can(scene, result.first, result.readings)
  }

  // Most scenes have no optional point, and needn't have theirs copied.
  required: [Point] = if scene.has_optional() { scene.required() } else { scene.points }
  prove required == scene.required()
  first = first_setting(scene, required)
  Choice { setting, fates, basis } = optional.choose(scene, first)
  readings = List.filled_by(scene.points.size, index => {
    point = scene.points[index]
    Reading { point, verdict: judge(scene, setting, point), fate: fates[index] }
  })

  proof required_lose_nothing(scene, first, setting, fates)
  proof kept_waste_nothing(scene, first, setting, readings, fates)
  proof none_is_lost(scene, first, readings, fates)
  deciders = match basis {
    :required_points => deciding.deciding_points(scene, required, setting)
    :with_kept(points) => deciding.deciding_points(scene, points, setting)
  }

  Solution { setting, first, readings, deciders }
}
