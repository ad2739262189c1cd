// The claims on `framing.frame` are about sights, and those on `solve` are about points' verdicts.
part of solver

spec fn are_sights_of(sights: [Sight], scene: Scene, points: [Point]) -> Bool {
  opaque

  (every point in points {
    if scene.sight(point) is some(sight) { rivals.is_among(sight, sights) }
  })
    and every sight in sights {
      any point in points { scene.sight(point) is some(seen) and identical(seen, sight) }
    }
}

proof fn verdicts_go_by_sights(scene: Scene, points: [Point], sights: [Sight]) {
  require are_sights_of(sights, scene, points)

  claim every setting: Setting {
    leaves_none_soft(scene, points, setting)
      == rivals.leaves_none_soft(scene.camera, setting, sights, scene.blur_limit)
  } by {
    softness_goes_by_sights(scene, points, sights, setting)
  }

  claim every setting: Setting {
    shows_a_point(scene, points, setting)
      == (shown_at(scene.camera.film, setting.focus, sights).size > 0)
  } by {
    shows_if_shown(scene, points, sights, setting)
  }

  claim every other: Setting {
    every setting: Setting {
      keeps_points(scene, points, other, setting) == shows_all(
        scene.camera.film,
        other.focus,
        shown_at(scene.camera.film, setting.focus, sights),
      )
    }
  } by {
    keeps_if_shown(scene, points, sights, other, setting)
  }
}

// The sights that are shown are just those of the points that are.
proof fn shown_points(scene: Scene, points: [Point], sights: [Sight], setting: Setting) {
  require are_sights_of(sights, scene, points)

  spec shown = shown_at(scene.camera.film, setting.focus, sights)
  claim every point in points {
    is_shown(scene, setting, point)
      == (scene.sight(point) is some(sight) and rivals.is_among(sight, shown))
  }

  claim every sight in shown {
    any point in points { scene.sight(point) is some(seen) and identical(seen, sight) }
  }
}

proof fn softness_goes_by_sights(scene: Scene, points: [Point], sights: [Sight], setting: Setting) {
  require are_sights_of(sights, scene, points)

  claim leaves_none_soft(scene, points, setting)
    == rivals.leaves_none_soft(scene.camera, setting, sights, scene.blur_limit)

  shown_points(scene, points, sights, setting)
}

proof fn shows_if_shown(scene: Scene, points: [Point], sights: [Sight], setting: Setting) {
  require are_sights_of(sights, scene, points)

  claim shows_a_point(scene, points, setting)
    == (shown_at(scene.camera.film, setting.focus, sights).size > 0)

  shown_points(scene, points, sights, setting)
}

proof fn keeps_if_shown(
  scene: Scene,
  points: [Point],
  sights: [Sight],
  other: Setting,
  setting: Setting,
) {
  require are_sights_of(sights, scene, points)

  claim keeps_points(scene, points, other, setting)
    == shows_all(scene.camera.film, other.focus, shown_at(scene.camera.film, setting.focus, sights))

  shown_points(scene, points, sights, setting)
}

proof fn soft_only_if_forced(
  scene: Scene,
  points: [Point],
  sights: [Sight],
  setting: Setting,
  rival: Setting,
) {
  require are_sights_of(sights, scene, points),
    scene.camera.allows(setting),
    coverage.covers(scene.camera, setting)
  require rivals.bounds_always_hold(scene.camera, sights)
  require rivals.is_best_for_shown(scene.camera, setting, sights, scene.blur_limit)
  require sharpens(scene, points, rival, setting)

  claim rivals.leaves_none_soft(scene.camera, setting, sights, scene.blur_limit)

  shown = shown_at(scene.camera.film, setting.focus, sights)
  shown_points(scene, points, sights, setting)
  rivals.is_rival_if_bounds_hold(scene.camera, rival, sights, shown)
  prove shows_all(scene.camera.film, rival.focus, shown)
  prove rivals.all_sharp(scene.camera, rival, shown, scene.blur_limit)
}

// The claims on `optional.choose` are about fates, and those on `solve` are about lists of points.
spec fn are_readings_of(readings: [Reading], scene: Scene, fates: [Fate]) -> Bool {
  readings.size == fates.size
    and fates.size <= scene.points.size
    and every index, reading in readings {
      reading.point == scene.points[index]
        and reading.fate == fates[index]
        and (reading.fate is :required) == not reading.point.is_optional
    }
}

proof fn kept_go_by_fates(scene: Scene, readings: [Reading], fates: [Fate]) {
  require are_readings_of(readings, scene, fates)

  claim every index, fate in fates {
    if fate is :kept { kept_points(readings).has(scene.points[index]) }
  }

  claim every point in kept_points(readings) {
    any index, fate in fates { fate is :kept and scene.points[index] == point }
  }
}

// With the required points in the first picture and the kept ones all sharp, there's nothing that
// a rival could add.
proof fn kept_waste_nothing(
  scene: Scene,
  first: Setting,
  setting: Setting,
  readings: [Reading],
  fates: [Fate],
) {
  require are_readings_of(readings, scene, fates), optional.is_sound(scene, first, fates, setting)

  spec counted = scene.required() + kept_points(readings)
  claim if bounds_hold(scene) and wastes_nothing(scene, scene.required(), first) {
    wastes_nothing(scene, counted, setting)
  }

  claim if is_soft_only_if_forced(scene, scene.required(), first) {
    is_soft_only_if_forced(scene, counted, setting)
  }

  kept_go_by_fates(scene, readings, fates)
  if not fates.has(:kept) { return }

  prove optional.serves(scene, first, fates, setting) and optional.is_harmless(scene, setting)
  prove leaves_none_soft(scene, counted, setting)
  prove every rival: Setting {
    if bounds_hold(scene)
        and wastes_nothing(scene, scene.required(), first)
        and leaves_none_soft(scene, counted, rival)
        and keeps_points(scene, counted, rival, setting) {
      keeps_points(scene, counted, setting, rival) and setting.stop.f_number <= rival.stop.f_number
    }
  } by {
    prove every point in scene.required() {
      if is_shown(scene, first, point) { is_shown(scene, setting, point) }
    }

    prove leaves_none_soft(scene, scene.required(), rival)
    prove keeps_points(scene, scene.required(), rival, first)
    prove optional.serves(scene, first, fates, rival)
  }
}

// A rival that has every required point sharp shows that the first picture has them all too.
proof fn rival_could_keep(
  scene: Scene,
  first: Setting,
  readings: [Reading],
  fates: [Fate],
  rival: Setting,
) {
  require are_readings_of(readings, scene, fates), fates.size < scene.points.size
  require bounds_hold(scene), wastes_nothing(scene, scene.required(), first)
  require is_sharp_for(
    scene,
    scene.required() + kept_points(readings) + [scene.points[fates.size]],
    rival,
  )
  require optional.is_acceptable_stop(scene, first, rival.stop.f_number)

  claim optional.can_keep_next(scene, first, fates)

  kept_go_by_fates(scene, readings, fates)
  prove every point in scene.required() { judge(scene, rival, point) is :sharp(_) }
  prove keeps_points(scene, scene.required(), first, rival)
  prove optional.serves(scene, first, fates + [:kept], rival)
}

proof fn none_is_lost(scene: Scene, first: Setting, readings: [Reading], fates: [Fate]) {
  require are_readings_of(readings, scene, fates), optional.loses_none(scene, first, fates)

  claim if bounds_hold(scene) and wastes_nothing(scene, scene.required(), first) {
    keeps_all_it_can(scene, first, readings)
  }

  if not (bounds_hold(scene) and wastes_nothing(scene, scene.required(), first)) { return }

  prove every index, reading in readings {
    every rival: Setting {
      if is_sharp_for(
        scene,
        scene.required() + kept_points(readings[..index]) + [reading.point],
        rival,
      ) and optional.is_acceptable_stop(scene, first, rival.stop.f_number) {
        reading.fate is :required | :kept
      }
    }
  } by {
    rival_could_keep(scene, first, readings[..index], fates[..index], rival)
  }
}

proof fn required_lose_nothing(scene: Scene, first: Setting, setting: Setting, fates: [Fate]) {
  require fates.size == scene.points.size, optional.is_sound(scene, first, fates, setting)

  claim every point in scene.required() {
    is_no_worse(judge(scene, setting, point), judge(scene, first, point))
  }

  claim if shows_a_point(scene, scene.required(), first) {
    shows_a_point(scene, scene.required(), setting)
  }

  claim every index, fate in fates {
    fate is not :kept or judge(scene, setting, scene.points[index]) is :sharp(_)
  }

  claim setting == first or fates.has(:kept)
}
