// Settles which of the optional points are kept.
//
// They're tried in the order written, each with the points that are already in the picture. Nothing
// is ever taken out of it, so a point can't cost one that matters more. Most points are sharp at
// the setting so far, and need no search of their own.
part proofs/optional

import ./apertures { FNumber }
import ./camera { Camera, Setting }
import ./coverage
import ./deciding
import ./edges { Visible, shows_all }
import ./framing
import ./optics { Sight }
import ./rivals
import ./scale { Scale }
import ./scene { Point, Scene }
import ./search
import ./units { Length }
import ./verdicts { bounds_hold, is_sharp_for, is_shown, judge }

// A point that isn't kept has no say, though it may turn out sharp.
pub type Fate =
  | required
  | kept
  | needs(FNumber)  // It would have been kept, but this stop is past the limit.
  | given_up

// The points that lead to a setting by themselves.
pub type Basis =
  | required_points         // all of them, if no optional one is kept
  | with_kept(List<Point>)  // the kept ones, and the required ones in the first picture

pub data Choice {
  setting: Setting,
  fates: List<Fate>,  // one for each of the scene's points
  basis: Basis,
}

// Returns the required points that `first` has in frame and the optional ones that these fates
// keep, in the scene's order. There may be fates for just the first few points.
fn points_had(scene: Scene, first: Setting, fates: [Fate]) -> List<Point> {
  claim are_had(result, scene, first, fates)

  var points = List<Point>()
  for index, point in scene.points {
    counts = if point.is_optional {
      fates.get(index) == :kept
    } else {
      judge(scene, first, point) is not :out_of_frame
    }

    if counts { points.push(point) }
  }

  points
}

// Returns the setting that these points get by themselves, if it has them all in frame and sharp,
// and leaves no other required point in frame and soft.
fn harmless_setting(scene: Scene, points: [Point]) -> Setting? {
  proved require points.size > 0, every point in points { scene.points.has(point) }

  claim if result is some(setting) { deciding.leads_to(scene, points, setting) }
  claim if result is some(setting) {
    is_sharp_for(scene, points, setting) and is_harmless(scene, setting)
  }

  claim every rival: Setting {
    if bounds_hold(scene) and is_sharp_for(scene, points, rival) {
      if result is some(setting) {
        setting.stop.f_number <= rival.stop.f_number
      } else {
        any point in scene.points { not point.is_optional and not points.has(point) }
      }
    }
  }

  claim every rival: Setting {
    if bounds_hold(scene) and is_sharp_for(scene, points, rival) and result is none {
      any harmful: Setting {
        is_sharp_for(scene, points, harmful)
          and harmful.stop.f_number <= rival.stop.f_number
          and not is_harmless(scene, harmful)
      }
    }
  }

  // A point that's behind the camera has no sight, so the search would never hear of it.
  sights = scene.sights(points)
  proof sharp_goes_by_sights(scene, points, sights)
  if sights.size < points.size { return none }

  setting = try framing.best_with_all_sharp(scene.camera, sights, scene.blur_limit)
  is_harmful =
    scene.points.any(point => not point.is_optional and judge(scene, setting, point) is :soft(_))
  if is_harmful { none } else { setting }
}

// Returns the focus marks, on either side of `first`'s, from where a required point that it leaves
// out would first come into frame. Only a setting at one of those can be harmful.
fn risky_marks(scene: Scene, first: Setting) -> List<Scale<Length>> {
  claim every marks in result { marks.is_part_of(scene.camera.focus) }
  claim has_every_risk(result, scene, first)

  focus = scene.camera.focus
  var shorter: Length? = none, longer: Length? = none
  for index, point in scene.points {
    invariant focus.has(shorter else focus.low) and focus.has(longer else focus.low)
    invariant every earlier in scene.points[..index] {
      every setting: Setting {
        if brings_in(scene, first, setting, earlier) {
          (shorter is some(mark) and setting.focus <= mark)
            or (longer is some(mark) and setting.focus >= mark)
        }
      }
    }

    if point.is_optional or judge(scene, first, point) is not :out_of_frame { continue }
    sight = scene.sight(point) else continue
    Visible { marks, .. } = Visible.of(scene.camera, index, sight) else continue
    if marks.high < first.focus {
      shorter = max(shorter else marks.high, marks.high)
    } else {
      longer = min(longer else marks.low, marks.low)
    }
  }

  var risky = List<Scale<Length>>()
  if shorter is some(mark) { risky.push(focus.part(focus.low, mark)) }
  if longer is some(mark) { risky.push(focus.part(mark, focus.high)) }
  risky
}

// Says whether some setting makes the points sharp, at this stop and one of these focus marks.
fn is_sharp_at_any(
  scene: Scene,
  points: [Point],
  f_number: FNumber,
  marks: [Scale<Length>],
) -> Bool {
  proved require every focus in marks { focus.is_part_of(scene.camera.focus) }
  proved require every point in points { scene.points.has(point) }

  claim every rival: Setting {
    if bounds_hold(scene)
        and is_sharp_for(scene, points, rival)
        and rival.stop.f_number == f_number {
      result or every focus in marks { not focus.has(rival.focus) }
    }
  }

  stops = scene.camera.stops.filter(stop => stop.f_number == f_number)
  camera = Camera { ..scene.camera, stops }
  sights = scene.sights(points)
  proof sharp_goes_by_sights(scene, points, sights)
  proof rivals.same_in_part(camera, scene.camera, sights, scene.blur_limit)
  marks.any(focus => search.can_be_sharp(camera, focus, sights, scene.blur_limit))
}

// Says whether the stop is within the optional limit. The one that the required points get always
// is.
pub fn is_acceptable_stop(scene: Scene, first: Setting, f_number: FNumber) -> Bool {
  narrowest = scene.optional_limit else return true
  f_number <= max(narrowest, first.stop.f_number)
}

// Starts from `first`, which is the setting that the required points get by themselves.
pub fn choose(scene: Scene, first: Setting) -> Choice {
  claim result.fates.size == scene.points.size
    and is_sound(scene, first, result.fates, result.setting)
  claim loses_none(scene, first, result.fates)
  claim if result.basis is :with_kept(points) {
    deciding.leads_to(scene, points, result.setting)
  } else {
    result.setting == first
  }

  risky = if scene.has_optional() { risky_marks(scene, first) } else { [] }
  var setting = first, fates = List<Fate>(), basis = Basis.required_points
  var is_safe = false  // whether a point that's sharp at `setting` can be kept without a search
  for point in scene.points {
    // After each point, the choice so far does no harm, and has lost none that could be had.
    invariant is_sound(scene, first, fates, setting) and loses_none(scene, first, fates)
    invariant if is_safe {
      fates.has(:kept) and none_harms(scene, first, fates, setting)
    }

    var fate = Fate.required
    if point.is_optional and is_safe and judge(scene, setting, point) is :sharp(_) {
      // A search would find this same stop, at which no setting can do any harm.
      fate = :kept
    } else if point.is_optional {
      wanted = points_had(scene, first, fates + [:kept])
      proof had_are_served(wanted, scene, first, fates + [:kept])
      match harmless_setting(scene, wanted) {
        some(found) if is_acceptable_stop(scene, first, found.stop.f_number) => {
          fate = :kept
          setting = found
          basis = :with_kept(wanted)
          is_safe = not is_sharp_at_any(scene, wanted, found.stop.f_number, risky)

          // More points only rule out more settings, so this holds until the next search.
          prove if is_safe { none_harms(scene, first, fates + [:kept], found) }
        }
        some(found) => fate = :needs(found.stop.f_number)
        none => fate = :given_up
      }
    }

    fates.push(fate)
  }

  if not is_safe { return Choice { setting, fates, basis } }

  // Any points that were kept since the last search have their say in the setting too.
  all_had = points_had(scene, first, fates)
  proof had_are_served(all_had, scene, first, fates)
  best = harmless_setting(scene, all_had)

  // So neither panic is reached, as long as the bounds hold.
  prove if bounds_hold(scene) {
    best is some(found) and found.stop.f_number <= setting.stop.f_number
  }

  final = best else panic("no setting at this stop does any harm")
  if final.stop.f_number > setting.stop.f_number { panic("the setting so far has them all sharp") }
  Choice { setting: final, fates, basis: :with_kept(all_had) }
}
