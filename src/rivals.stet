// Terms for the claims that compare a chosen setting with any other, which is called its rival.
import ./apertures { FNumber }
import ./camera { Camera, Film, Setting }
import ./coverage
import ./edges { can_show, shown_at, shows_all }
import ./optics { Lens, Sight }
import ./region { Bounds, Region }
import ./units { Length }

pub spec fn microns_at(camera: Camera, setting: Setting, sight: Sight) -> F64 {
  optics.microns(Lens.at(camera, setting).blur(sight))
}

pub spec fn all_sharp(camera: Camera, setting: Setting, sights: [Sight], limit: Length) -> Bool {
  opaque

  every sight in sights { optics.is_sharp(microns_at(camera, setting, sight), limit) }
}

// These claims' one assumption: no region that has this setting gets bounds that are gloomier than
// the setting itself. That's trigonometry on floats, so it's left to region.tests.
pub spec fn bounds_hold(camera: Camera, setting: Setting, sights: [Sight]) -> Bool {
  opaque

  every region: Region {
    if region.is_within(camera)
        and region.has(setting)
        and Bounds.of(camera.focal_length, region) returns bounds {
      lens = Lens.at(camera, setting)
      bounds.may_cover(camera.film, region.stop) and every sight in sights {
        bounds.least_blur(sight) <= lens.blur(sight) and every other in sights {
          pair_blur = bounds.least_blur_of_pair(sight, other)
          pair_blur <= lens.blur(sight) or pair_blur <= lens.blur(other)
        }
      }
    }
  }
}

// Says whether the setting could have been offered, however soft it leaves the points.
pub spec fn is_rival(camera: Camera, setting: Setting, sights: [Sight]) -> Bool {
  opaque

  camera.allows(setting)
    and coverage.covers(camera, setting)
    and bounds_hold(camera, setting, sights)
}

pub spec fn largest_blur(camera: Camera, setting: Setting, sights: [Sight]) -> F64 {
  opaque

  claim result >= 0.0
  claim every sight in sights { microns_at(camera, setting, sight) <= result }
  claim sights.size == 0 or any sight in sights { microns_at(camera, setting, sight) == result }

  last = sights.last() else return 0.0
  max(largest_blur(camera, setting, sights[..sights.size - 1]), microns_at(camera, setting, last))
}

// Whether a setting is soft, its blur if so, its stop and its blur. A lower standing is better, so
// sharp settings come first, by their stop and then their blur. The soft ones follow, by their blur
// and then their stop.
pub type Standing = (Bool, F64, FNumber, F64)

pub spec fn standing(f_number: FNumber, microns: F64, limit: Length) -> Standing {
  is_soft = not optics.is_sharp(microns, limit)
  (is_soft, if is_soft { microns } else { 0.0 }, f_number, microns)
}

pub spec fn standing_of(
  camera: Camera,
  setting: Setting,
  sights: [Sight],
  limit: Length,
) -> Standing {
  opaque

  claim if sights.size > 0 { result.0 == not all_sharp(camera, setting, sights, limit) }

  standing(setting.stop.f_number, largest_blur(camera, setting, sights), limit)
}

pub spec fn is_among(sight: Sight, sights: [Sight]) -> Bool {
  any other in sights { identical(other, sight) }
}

// Says whether the setting could have been offered, and makes all of these points sharp.
pub spec fn is_sharp_rival(
  camera: Camera,
  setting: Setting,
  sights: [Sight],
  limit: Length,
) -> Bool {
  is_rival(camera, setting, sights) and all_sharp(camera, setting, sights, limit)
}

// Says whether the setting could have been offered, and makes every point in its frame sharp. Any
// number of them may be out of frame.
pub spec fn leaves_none_soft(
  camera: Camera,
  setting: Setting,
  sights: [Sight],
  limit: Length,
) -> Bool {
  opaque

  camera.allows(setting)
    and coverage.covers(camera, setting)
    and all_sharp(camera, setting, shown_at(camera.film, setting.focus, sights), limit)
}

// Says whether the setting has more points in frame than the rival, or as many at as wide a stop.
pub spec fn is_as_full(film: Film, setting: Setting, rival: Setting, sights: [Sight]) -> Bool {
  (size, rival_size) =
    (shown_at(film, setting.focus, sights).size, shown_at(film, rival.focus, sights).size)
  size > rival_size or (size == rival_size and setting.stop.f_number <= rival.stop.f_number)
}

// Says whether the setting makes these points sharp, at a stop that's as wide as the rival's.
pub spec fn is_as_wide(
  camera: Camera,
  setting: Setting,
  rival: Setting,
  sights: [Sight],
  limit: Length,
) -> Bool {
  all_sharp(camera, setting, sights, limit) and setting.stop.f_number <= rival.stop.f_number
}

// Says whether the setting has points in frame, and no rival that keeps them there does better.
pub spec fn is_best_for_shown(
  camera: Camera,
  setting: Setting,
  sights: [Sight],
  limit: Length,
) -> Bool {
  opaque

  shown = shown_at(camera.film, setting.focus, sights)
  shown.size > 0 and every rival: Setting {
    if is_sharp_rival(camera, rival, shown, limit) and shows_all(camera.film, rival.focus, shown) {
      is_as_wide(camera, setting, rival, shown, limit)
    }
  }
}

pub spec fn can_cover(camera: Camera) -> Bool {
  opaque

  any setting: Setting { camera.allows(setting) and coverage.covers(camera, setting) }
}

// Says whether some setting covers the film, and has the point in frame.
pub spec fn can_offer(camera: Camera, sight: Sight) -> Bool {
  opaque

  any setting: Setting {
    camera.allows(setting)
      and coverage.covers(camera, setting)
      and optics.is_in_frame(camera.film, setting.focus, sight)
  }
}

// The same assumption as `is_rival` makes, for every setting that covers the film.
pub spec fn bounds_always_hold(camera: Camera, sights: [Sight]) -> Bool {
  opaque

  every setting: Setting {
    if camera.allows(setting) and coverage.covers(camera, setting) {
      bounds_hold(camera, setting, sights.filter(sight => can_show(camera, sight)))
    }
  }
}

// Taking marks or stops from a camera changes nothing for the settings that it still allows.
pub proof fn same_in_part(part: Camera, whole: Camera, sights: [Sight], limit: Length) {
  require part.is_part_of(whole)

  claim every setting: Setting {
    all_sharp(part, setting, sights, limit) == all_sharp(whole, setting, sights, limit)
  }

  claim every setting: Setting {
    if part.allows(setting) and is_rival(whole, setting, sights) { is_rival(part, setting, sights) }
  }
}

pub proof fn sharp_with_fewer(
  camera: Camera,
  setting: Setting,
  sights: [Sight],
  fewer: [Sight],
  limit: Length,
) {
  require every sight in fewer { is_among(sight, sights) }

  claim if is_rival(camera, setting, sights) { is_rival(camera, setting, fewer) }
  claim if all_sharp(camera, setting, sights, limit) { all_sharp(camera, setting, fewer, limit) }
}

pub proof fn is_rival_if_bounds_hold(
  camera: Camera,
  setting: Setting,
  sights: [Sight],
  counted: [Sight],
) {
  require every sight in counted { is_among(sight, sights) and can_show(camera, sight) }

  claim if bounds_always_hold(camera, sights)
      and camera.allows(setting)
      and coverage.covers(camera, setting) {
    is_rival(camera, setting, counted)
  }
}

pub proof fn none_soft_is_rival(camera: Camera, setting: Setting, sights: [Sight], limit: Length) {
  claim if bounds_always_hold(camera, sights) and leaves_none_soft(camera, setting, sights, limit) {
    is_sharp_rival(camera, setting, shown_at(camera.film, setting.focus, sights), limit)
  }

  if camera.allows(setting) {
    is_rival_if_bounds_hold(camera, setting, sights, shown_at(camera.film, setting.focus, sights))
  }
}

pub proof fn bounds_hold_for_fewer(camera: Camera, sights: [Sight], fewer: [Sight]) {
  require every sight in fewer { is_among(sight, sights) }

  claim if bounds_always_hold(camera, sights) { bounds_always_hold(camera, fewer) }

  showable = fewer.filter(sight => can_show(camera, sight))
  prove every setting: Setting {
    if bounds_always_hold(camera, sights)
        and camera.allows(setting)
        and coverage.covers(camera, setting) {
      bounds_hold(camera, setting, showable)
    }
  } by {
    is_rival_if_bounds_hold(camera, setting, sights, showable)
  }
}
