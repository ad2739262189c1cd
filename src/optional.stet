// Settles which of the optional points are kept.
//
// They're tried in the order written, each with the points that are already in the picture. Nothing
// is ever taken out of it, so a point can't cost one that matters more.
part proofs/optional

import ./apertures { FNumber }
import ./camera { Setting }
import ./coverage
import ./deciding
import ./edges { shows_all }
import ./framing
import ./optics { Sight }
import ./rivals
import ./scene { Point, Scene }
import ./verdicts { bounds_hold, is_sharp_for, is_shown, judge }

// A point that isn't kept has no say, though it may turn out sharp.
pub type Fate =
  | required
  | kept
  | needs(FNumber)  // It would have been kept, but this stop is past the limit.
  | given_up

pub data Choice {
  setting: Setting,
  fates: List<Fate>,    // one for each of the scene's points
  given: List<Point>?,  // the points that gave the setting, if an optional one is kept
}

// Given the fates of the scene's first few points, returns the next one with those that were kept
// and the required ones that `first` has in frame. They're in the scene's order.
fn together(scene: Scene, first: Setting, fates: [Fate]) -> List<Point> {
  claim are_had(result, scene, first, fates + [:kept])

  var points = List<Point>()
  for index, point in scene.points {
    counts = if point.is_optional {
      index == fates.size or fates.get(index) == :kept
    } else {
      judge(scene, first, point) is not :out_of_frame
    }

    if counts { points.push(point) }
  }

  points
}

// Returns the setting that these points get by themselves, if it has them all in frame and sharp,
// and leaves no other required point in frame and soft.
fn harmless_setting(scene: Scene, points: [Point]) -> Setting? {
  proved require points.size > 0, every point in points { scene.points.has(point) }

  claim if result is some(setting) { deciding.leads_to(scene, points, setting) }
  claim if result is some(setting) {
    is_sharp_for(scene, points, setting) and is_harmless(scene, setting)
  }

  claim every rival: Setting {
    if bounds_hold(scene) and is_sharp_for(scene, points, rival) {
      if result is some(setting) {
        setting.stop.f_number <= rival.stop.f_number
      } else {
        any point in scene.points { not point.is_optional and not points.has(point) }
      }
    }
  }

  // A point that's behind the camera has no sight, so the search would never hear of it.
  sights = scene.sights(points)
  proof sharp_goes_by_sights(scene, points, sights)
  if sights.size < points.size { return none }

  setting = try framing.perfect(scene.camera, sights, scene.limit)
  is_harmful =
    scene.points.any(point => not point.is_optional and judge(scene, setting, point) is :soft(_))
  if is_harmful { none } else { setting }
}

// The stop that the required points get is always within the limit.
pub fn is_within_limit(scene: Scene, first: Setting, f_number: FNumber) -> Bool {
  limit = scene.optional_limit else return true
  f_number <= max(limit, first.stop.f_number)
}

// Starts from `first`, which is the setting that the required points get by themselves.
pub fn choose(scene: Scene, first: Setting) -> Choice {
  claim result.fates.size == scene.points.size
    and is_sound(scene, first, result.fates, result.setting)
  claim loses_none(scene, first, result.fates)
  claim if result.given is some(points) {
    deciding.leads_to(scene, points, result.setting)
  } else {
    result.setting == first
  }

  var setting = first, fates = List<Fate>(), given: List<Point>? = none
  for point in scene.points {
    // After each point, the choice so far does no harm, and has lost none that could be had.
    invariant is_sound(scene, first, fates, setting) and loses_none(scene, first, fates)

    var fate = Fate.required
    if point.is_optional {
      wanted = together(scene, first, fates)
      proof had_are_served(wanted, scene, first, fates + [:kept])
      match harmless_setting(scene, wanted) {
        some(found) if is_within_limit(scene, first, found.stop.f_number) => {
          fate = :kept
          setting = found
          given = wanted
        }
        some(found) => fate = :needs(found.stop.f_number)
        none => fate = :given_up
      }
    }

    fates.push(fate)
  }

  Choice { setting, fates, given }
}
