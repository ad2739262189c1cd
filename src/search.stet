// Finds the best of all the settings that a camera's marks allow.
//
// Solving with real numbers and then rounding can lose a stop, since a rounded tilt wants another
// focus. So this searches the marks themselves, by branch and bound: it halves the most promising
// region until no region could beat the best setting so far.
import ./apertures { Stop }
import ./camera { Camera, Setting }
import ./coverage
import ./frontier { Frontier }
import ./optics { Sight }
import ./rank { Rank, rank_setting }
import ./region { Bounds, Region }
import ./rivals { Standing, all_sharp, is_rival, is_sharp_rival, standing_of }
import ./scale { Scale }
import ./units { Length }

// Says whether the search may return this setting.
spec fn competes(
  camera: Camera,
  rival: Setting,
  sights: [Sight],
  limit: Length,
  needs_sharp: Bool,
) -> Bool {
  is_rival(camera, rival, sights) and (not needs_sharp or all_sharp(camera, rival, sights, limit))
}

spec fn is_at_least(best: (Rank, Setting)?, standing: Standing) -> Bool {
  best is some((rank, _)) and rank.standing() <= standing
}

// Returns the setting with the least blur, at the widest stop that can make every point sharp. If
// no stop can, it's the one with the least blur at any stop. A tie goes to the wider stop, and then
// to the smaller movements. Returns none if no setting covers the film.
//
// With `needs_sharp`, it returns none in place of a soft setting, and so can give up much sooner.
pub fn best_setting(
  camera: Camera,
  sights: [Sight],
  limit: Length,
  needs_sharp: Bool = false,
) -> Setting? {
  require not sights.is_empty()

  claim if result is some(setting) { camera.allows(setting) and coverage.covers(camera, setting) }
  claim if needs_sharp and result is some(setting) { all_sharp(camera, setting, sights, limit) }

  // It finds a setting if there is one, and no other stands better.
  claim every rival: Setting {
    if competes(camera, rival, sights, limit, needs_sharp) {
      result is some(setting)
        and standing_of(camera, setting, sights, limit) <= standing_of(camera, rival, sights, limit)
    }
  }

  var regions = Frontier(camera, sights, limit)
  for index, stop in camera.stops {
    invariant every rival: Setting {
      if is_rival(camera, rival, sights) and camera.stops[..index].has(rival.stop) {
        regions.has(rival)
      }
    }

    regions.add(Region.whole(camera, stop))
  }

  var best: (Rank, Setting)? = none
  while regions.pop() is some(next) {
    invariant if best is some((leader_rank, leader)) {
      camera.allows(leader)
        and coverage.covers(camera, leader)
        and leader_rank.standing() == standing_of(camera, leader, sights, limit)
        and not (needs_sharp and leader_rank.is_soft)
    }

    // Each rival is yet to be looked at, or is no better than the best so far.
    invariant every rival: Setting {
      if competes(camera, rival, sights, limit, needs_sharp) {
        regions.has(rival) or is_at_least(best, standing_of(camera, rival, sights, limit))
      }
    }

    if best is some((best_rank, _)) and best_rank <= next.rank { break }
    if needs_sharp and next.rank.is_soft { break }

    regions.learn_from(next.region)
    if next.region.only_setting() is some(setting) {
      if not coverage.covers(camera, setting) { continue }
      rank = regions.try_out(setting)
      if needs_sharp and rank.is_soft { continue }
      if best is some((best_rank, _)) and best_rank <= rank { continue }
      best = (rank, setting)
    } else {
      [low, high] = next.region.halves()
      regions.add(low)
      regions.add(high)
    }
  }

  best.map(((_, setting)) => setting)
}

pub spec fn has_sharp_setting(
  camera: Camera,
  focus: Scale<Length>,
  sights: [Sight],
  limit: Length,
) -> Bool {
  opaque

  sights.size == 0 or any setting: Setting {
    all_sharp(camera, setting, sights, limit)
      and camera.allows(setting)
      and coverage.covers(camera, setting)
      and focus.has(setting.focus)
  }
}

// Says whether some setting within `focus` makes these points sharp.
pub fn can_be_sharp(camera: Camera, focus: Scale<Length>, sights: [Sight], limit: Length) -> Bool {
  proved require focus.is_part_of(camera.focus)

  claim if result { has_sharp_setting(camera, focus, sights, limit) }
  claim every rival: Setting {
    if focus.has(rival.focus) and is_sharp_rival(camera, rival, sights, limit) { result }
  }

  narrowed = Camera { ..camera, focus }
  proof rivals.same_in_part(narrowed, camera, sights, limit)
  sights.is_empty() or best_setting(narrowed, sights, limit, needs_sharp: true) is not none
}

fn covers_within(camera: Camera, region: Region) -> Bool {
  proved require region.is_within(camera)

  claim if result { rivals.can_cover(camera) }
  claim every rival: Setting {
    if region.has(rival) and is_rival(camera, rival, []) { result }
  }

  if not Bounds.of(camera.focal_length, region).may_cover(camera.film, region.stop) { return false }
  if region.only_setting() is some(setting) { return coverage.covers(camera, setting) }

  // A longer bellows is likelier to cover the film.
  [low, high] = region.halves()
  covers_within(camera, high) or covers_within(camera, low)
}

// Says whether any setting covers the film.
pub fn finds_cover(camera: Camera) -> Bool {
  claim if result { rivals.can_cover(camera) }
  claim every rival: Setting {
    if is_rival(camera, rival, []) { result }
  }

  camera.stops.any(stop => covers_within(camera, Region.whole(camera, stop)))
}

// Some of a camera's focus marks, and the points that count at them.
pub data View { focus: Scale<Length>, sights: List<Sight> }

// A setting, and the largest blur of the points that count at it, in whole microns.
pub data Found { setting: Setting, microns: F64 }

// Says whether the setting is in one of the views, and makes that view's points sharp.
pub spec fn is_sharp_in(views: [View], camera: Camera, setting: Setting, limit: Length) -> Bool {
  any view in views {
    view.focus.has(setting.focus) and all_sharp(camera, setting, view.sights, limit)
  }
}

// Says whether the setting is a rival in one of the views. With `needs_sharp`, it has to be sharp.
pub spec fn competes_in(
  views: [View],
  camera: Camera,
  rival: Setting,
  limit: Length,
  needs_sharp: Bool,
) -> Bool {
  opaque

  any view in views {
    view.focus.has(rival.focus) and competes(camera, rival, view.sights, limit, needs_sharp)
  }
}

// Returns the best setting in one view, and its rank.
fn best_in(camera: Camera, view: View, limit: Length, needs_sharp: Bool) -> (Rank, Setting)? {
  proved require view.focus.is_part_of(camera.focus)

  claim if result is some((rank, setting)) {
    camera.allows(setting)
      and coverage.covers(camera, setting)
      and view.focus.has(setting.focus)
      and rank.is_for(setting, limit)
      and rank.is_soft == not all_sharp(camera, setting, view.sights, limit)
      and not (needs_sharp and rank.is_soft)
  }

  claim every rival: Setting {
    if view.focus.has(rival.focus) and is_rival(camera, rival, view.sights) {
      if all_sharp(camera, rival, view.sights, limit) {
        is_sharp_by(result, rival.stop)
      } else {
        needs_sharp or result is not none
      }
    }
  }

  narrowed = Camera { ..camera, focus: view.focus }
  proof rivals.same_in_part(narrowed, camera, view.sights, limit)
  setting = try best_setting(narrowed, view.sights, limit, needs_sharp)
  (rank_setting(narrowed, setting, view.sights, limit).0, setting)
}

spec fn is_sharp_by(best: (Rank, Setting)?, stop: Stop) -> Bool {
  best is some((rank, setting)) and not rank.is_soft and setting.stop.f_number <= stop.f_number
}

// Returns the best of the settings in all the views, in the same order as `best_setting`.
pub fn best_among(camera: Camera, views: [View], limit: Length, needs_sharp: Bool) -> Found? {
  proved require every view in views { view.focus.is_part_of(camera.focus) }

  claim if result is some(found) {
    camera.allows(found.setting) and coverage.covers(camera, found.setting)
  }

  claim if result is some(found) {
    if optics.is_sharp(found.microns, limit) {
      is_sharp_in(views, camera, found.setting, limit)
    } else {
      not needs_sharp
    }
  }

  claim every rival: Setting {
    if competes_in(views, camera, rival, limit, needs_sharp) { result is not none }
  }

  claim every rival: Setting {
    if competes_in(views, camera, rival, limit, needs_sharp: true) {
      result is some(found)
        and optics.is_sharp(found.microns, limit)
        and found.setting.stop.f_number <= rival.stop.f_number
    }
  }

  var best: (Rank, Setting)? = none
  for index, view in views {
    invariant if best is some((rank, leader)) {
      camera.allows(leader)
        and coverage.covers(camera, leader)
        and rank.is_for(leader, limit)
        and if rank.is_soft { not needs_sharp } else { is_sharp_in(views, camera, leader, limit) }
    }

    invariant every rival: Setting {
      if competes_in(views[..index], camera, rival, limit, needs_sharp: true) {
        is_sharp_by(best, rival.stop)
      }
    }

    (rank, setting) = best_in(camera, view, limit, needs_sharp) else continue
    if best is some((best_rank, _)) and best_rank <= rank { continue }
    best = (rank, setting)
  }

  best.map(((rank, setting)) => Found { setting, microns: rank.microns })
}
