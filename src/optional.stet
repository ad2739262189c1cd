// Settles which of the optional points are kept.
//
// They're tried in the order written, each with the points that are already in the picture. Nothing
// is ever taken out of it, so a point can't cost one that matters more. `Choice.try_next` is the
// whole rule, and shortcut.stet only saves most points their search.
part shortcut, proofs/optional

import ./apertures { FNumber }
import ./camera { Camera, Setting }
import ./coverage
import ./deciding
import ./edges { Visible, shows_all }
import ./framing
import ./optics { Sight }
import ./rivals
import ./scale { Scale }
import ./scene { Point, Scene }
import ./search
import ./units { Length }
import ./verdicts { bounds_hold, is_sharp_for, is_shown, judge }

// A point that isn't kept has no say, though it may turn out sharp.
pub type Fate =
  | required
  | kept
  | needs(FNumber)  // It would have been kept, but this stop is past the limit.
  | given_up

// The points that lead to a setting by themselves.
pub type Basis =
  | required_points         // all of them, if no optional one is kept
  | with_kept(List<Point>)  // the kept ones, and the required ones in the first picture

pub data Choice {
  setting: Setting,
  fates: List<Fate>,  // one for each of the scene's points so far
  basis: Basis,
}

// Returns the required points that `first` has in frame and the optional ones that these fates
// keep, in the scene's order. There may be fates for just the first few points.
fn points_had(scene: Scene, first: Setting, fates: [Fate]) -> List<Point> {
  claim are_had(result, scene, first, fates)

  var points = List<Point>()
  for index, point in scene.points {
    counts = if point.is_optional {
      fates.get(index) == :kept
    } else {
      judge(scene, first, point) is not :out_of_frame
    }

    if counts { points.push(point) }
  }

  points
}

// Returns the setting that these points get by themselves, if it has them all in frame and sharp,
// and leaves no other required point in frame and soft.
fn harmless_setting(scene: Scene, points: [Point]) -> Setting? {
  proved require points.size > 0, every point in points { scene.points.has(point) }

  claim if result is some(setting) { deciding.leads_to(scene, points, setting) }
  claim if result is some(setting) {
    is_sharp_for(scene, points, setting) and is_harmless(scene, setting)
  }

  claim every rival: Setting {
    if bounds_hold(scene) and is_sharp_for(scene, points, rival) {
      if result is some(setting) {
        setting.stop.f_number <= rival.stop.f_number
      } else {
        any point in scene.points { not point.is_optional and not points.has(point) }
      }
    }
  }

  claim every rival: Setting {
    if bounds_hold(scene) and is_sharp_for(scene, points, rival) and result is none {
      any harmful: Setting {
        is_sharp_for(scene, points, harmful)
          and harmful.stop.f_number <= rival.stop.f_number
          and not is_harmless(scene, harmful)
      }
    }
  }

  // A point that's behind the camera has no sight, so the search would never hear of it.
  sights = scene.sights(points)
  proof sharp_goes_by_sights(scene, points, sights)
  if sights.size < points.size { return none }

  setting = try framing.best_with_all_sharp(scene.camera, sights, scene.blur_limit)
  is_harmful =
    scene.points.any(point => not point.is_optional and judge(scene, setting, point) is :soft(_))
  if is_harmful { none } else { setting }
}

// Says whether the stop is within the optional limit. The one that the required points get always
// is.
pub fn is_acceptable_stop(scene: Scene, first: Setting, f_number: FNumber) -> Bool {
  narrowest = scene.optional_limit else return true
  f_number <= max(narrowest, first.stop.f_number)
}

// Decides the fate of the next point, which is optional. It's kept if it has a harmless setting
// with those that are had already, at an acceptable stop.
fn Choice.try_next(edit self, scene: Scene, first: Setting) {
  proved require scene.points.get(@fates.size)?.is_optional == true
  proved require @is_right(scene, first)

  claim @is_right(scene, first) and @fates.size == old @fates.size + 1
  claim if @fates.last() == :kept {
    @basis is :with_kept(points) and are_had(points, scene, first, @fates)
  } else {
    if (old self).can_do_no_harm(scene, first) { @can_do_no_harm(scene, first) }
  }

  spec earlier = @fates
  next = @fates.size
  @fates.push(:kept)  // until it fails one of the tests
  wanted = points_had(scene, first, @fates)
  proof had_are_served(wanted, scene, first, @fates)
  match harmless_setting(scene, wanted) {
    some(found) if is_acceptable_stop(scene, first, found.stop.f_number) => {
      @setting = found
      @basis = :with_kept(wanted)
    }
    some(found) => @fates[next] = :needs(found.stop.f_number)
    none => @fates[next] = :given_up
  }

  prove @fates == earlier + [@fates[next]]
  prove @fates[next] is :kept or not can_keep_next(scene, first, earlier)
  proof one_more_fate(scene, first, earlier, @fates[next], old @setting)
}

// Starts from `first`, which is the setting that the required points get by themselves.
pub fn choose(scene: Scene, first: Setting) -> Choice {
  claim result.fates.size == scene.points.size
    and is_sound(scene, first, result.fates, result.setting)
  claim loses_none(scene, first, result.fates)
  claim if result.basis is :with_kept(points) {
    deciding.leads_to(scene, points, result.setting)
  } else {
    result.setting == first
  }

  var choice = Choice { setting: first, fates: [], basis: :required_points }
  var shortcut = Shortcut(scene, first)
  for index, point in scene.points {
    // After each point, the choice so far does no harm, and has lost none that could be had.
    invariant choice.fates.size == index and choice.is_right(scene, first)
    invariant shortcut.knows_the_risks(scene, first)
    invariant if shortcut.is_harm_ruled_out { choice.can_do_no_harm(scene, first) }

    if not point.is_optional {
      choice.fates.push(:required)
    } else if shortcut.keeps(scene, choice, point) {
      choice.fates.push(:kept)
    } else {
      choice.try_next(scene, first)
      shortcut.follow_search(scene, choice, proof_only(first))
    }
  }

  shortcut.finish(scene, first, choice)
}
