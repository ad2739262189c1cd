// Why keeping points one at a time does no harm, and loses none that could be had.
part of optional

// Says whether the point is a required one in the first picture, or is kept among these fates.
pub spec fn is_had(scene: Scene, first: Setting, fates: [Fate], index: Int) -> Bool {
  point = scene.points.get(index) else return false
  if point.is_optional { fates.get(index) == :kept } else { is_shown(scene, first, point) }
}

spec fn are_had(points: [Point], scene: Scene, first: Setting, fates: [Fate]) -> Bool {
  (every index, point in scene.points {
    if is_had(scene, first, fates, index) { points.has(point) }
  })
    and every had in points {
      any index, point in scene.points { point == had and is_had(scene, first, fates, index) }
    }
}

// Says whether the setting can be offered, and makes sharp all the points that are had.
pub spec fn serves(scene: Scene, first: Setting, fates: [Fate], setting: Setting) -> Bool {
  opaque

  scene.camera.allows(setting)
    and coverage.covers(scene.camera, setting)
    and every index, point in scene.points {
      if is_had(scene, first, fates, index) { judge(scene, setting, point) is :sharp(_) }
    }
}

pub spec fn is_harmless(scene: Scene, setting: Setting) -> Bool {
  opaque

  every point in scene.points {
    point.is_optional or judge(scene, setting, point) is not :soft(_)
  }
}

// Says whether the setting is harmless, and has the widest stop for the points that are had.
pub spec fn is_theirs(scene: Scene, first: Setting, fates: [Fate], setting: Setting) -> Bool {
  opaque

  serves(scene, first, fates, setting) and is_harmless(scene, setting) and every rival: Setting {
    if bounds_hold(scene) and serves(scene, first, fates, rival) {
      setting.stop.f_number <= rival.stop.f_number
    }
  }
}

// Says whether these could be the fates of the scene's first few points, and the setting after
// them.
pub spec fn is_sound(scene: Scene, first: Setting, fates: [Fate], setting: Setting) -> Bool {
  opaque

  fates.size <= scene.points.size
    and (every index, fate in fates { (fate is :required) == not scene.points[index].is_optional })
    and is_acceptable_stop(scene, first, setting.stop.f_number)
    and if fates.has(:kept) { is_theirs(scene, first, fates, setting) } else { setting == first }
}

// Says whether every required point is in the first picture, and a setting within the limit serves
// the next point as well as those before it.
pub spec fn can_keep_next(scene: Scene, first: Setting, earlier: [Fate]) -> Bool {
  opaque

  bounds_hold(scene)
    and (every point in scene.points { point.is_optional or is_shown(scene, first, point) })
    and any rival: Setting {
      serves(scene, first, earlier + [:kept], rival)
        and is_acceptable_stop(scene, first, rival.stop.f_number)
    }
}

pub spec fn loses_none(scene: Scene, first: Setting, fates: [Fate]) -> Bool {
  opaque

  every index, fate in fates {
    fate is :required | :kept or not can_keep_next(scene, first, fates[..index])
  }
}

proof fn had_are_served(points: [Point], scene: Scene, first: Setting, fates: [Fate]) {
  require are_had(points, scene, first, fates)

  claim every setting: Setting {
    is_sharp_for(scene, points, setting) == serves(scene, first, fates, setting)
  }
}

// A point that isn't kept changes nothing for those that are had.
proof fn one_more_fate(scene: Scene, first: Setting, fates: [Fate], fate: Fate, setting: Setting) {
  require scene.points.get(fates.size)?.is_optional == true

  claim if fate is :needs(_) | :given_up and is_sound(scene, first, fates, setting) {
    is_sound(scene, first, fates + [fate], setting)
  }

  claim if loses_none(scene, first, fates)
      and (fate is :kept or not can_keep_next(scene, first, fates)) {
    loses_none(scene, first, fates + [fate])
  }
}

// The search's claims are about sights, and these are about the points' verdicts.
proof fn sharp_goes_by_sights(scene: Scene, points: [Point], sights: [Sight]) {
  require identical(sights, scene.sights(points)), every point in points { scene.points.has(point) }

  claim every setting: Setting {
    is_sharp_for(scene, points, setting)
      == (sights.size == points.size
        and scene.camera.allows(setting)
        and coverage.covers(scene.camera, setting)
        and shows_all(scene.camera.film, setting.focus, sights)
        and rivals.all_sharp(scene.camera, setting, sights, scene.blur_limit))
  } by {
    sharp_at(scene, points, setting)
  }

  claim every setting: Setting {
    if bounds_hold(scene) and is_sharp_for(scene, points, setting) {
      rivals.is_rival(scene.camera, setting, sights)
    }
  }

  verdicts.bounds_hold_for_fewer(scene, points)
}

proof fn sharp_at(scene: Scene, points: [Point], setting: Setting) {
  spec sights = scene.sights(points)
  claim (every point in points { judge(scene, setting, point) is :sharp(_) })
    == (sights.size == points.size
      and shows_all(scene.camera.film, setting.focus, sights)
      and rivals.all_sharp(scene.camera, setting, sights, scene.blur_limit))

  prove (sights.size == points.size) == every point in points { scene.sight(point) is not none }
  prove every point in points {
    if scene.sight(point) is some(sight) { rivals.is_among(sight, sights) }
  }

  prove every sight in sights {
    any point in points { scene.sight(point) is some(seen) and identical(seen, sight) }
  }
}

spec fn brings_in(scene: Scene, first: Setting, setting: Setting, point: Point) -> Bool {
  scene.camera.allows(setting)
    and not point.is_optional
    and is_shown(scene, setting, point)
    and not is_shown(scene, first, point)
}

// Says whether these marks include all that show a required point that `first` leaves out.
spec fn has_every_risk(risky: [Scale<Length>], scene: Scene, first: Setting) -> Bool {
  opaque

  every setting: Setting {
    every point in scene.points {
      if brings_in(scene, first, setting, point) {
        any marks in risky { marks.has(setting.focus) }
      }
    }
  }
}

// Says whether every setting that serves the points, at this one's stop or a wider, is harmless.
spec fn none_harms(scene: Scene, first: Setting, fates: [Fate], setting: Setting) -> Bool {
  opaque

  every rival: Setting {
    if bounds_hold(scene)
        and serves(scene, first, fates, rival)
        and rival.stop.f_number <= setting.stop.f_number {
      is_harmless(scene, rival)
    }
  }
}

// Says whether the choice does no harm, has lost no point that could be had, and has a true basis.
spec fn Choice.is_right(self, scene: Scene, first: Setting) -> Bool {
  is_sound(scene, first, @fates, @setting) and loses_none(scene, first, @fates) and match @basis {
    :required_points => @setting == first
    :with_kept(points) => deciding.leads_to(scene, points, @setting)
  }
}

// Says whether keeping a point that's sharp at this setting could never lead to a harmful one.
spec fn Choice.can_do_no_harm(self, scene: Scene, first: Setting) -> Bool {
  @fates.has(:kept) and none_harms(scene, first, @fates, @setting)
}

spec fn Shortcut.knows_the_risks(self, scene: Scene, first: Setting) -> Bool {
  (every marks in @risky { marks.is_part_of(scene.camera.focus) })
    and (not scene.has_optional() or has_every_risk(@risky, scene, first))
}
