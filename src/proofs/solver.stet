// The claims on `framing.frame` are about sights, and those on `solve` are about points' verdicts.
part of solver

spec fn are_sights_of(sights: [Sight], scene: Scene) -> Bool {
  opaque

  (every point in scene.points {
    if scene.sight(point) is some(sight) { rivals.is_among(sight, sights) }
  })
    and every sight in sights {
      any point in scene.points { scene.sight(point) is some(seen) and identical(seen, sight) }
    }
}

proof fn verdicts_go_by_sights(scene: Scene, sights: [Sight]) {
  require are_sights_of(sights, scene)

  claim every setting: Setting {
    works(scene, setting) == rivals.is_flawless(scene.camera, setting, sights, scene.limit)
  } by {
    works_if_flawless(scene, sights, setting)
  }

  claim every setting: Setting {
    shows_a_point(scene, setting) == (shown_at(scene.camera.film, setting.focus, sights).size > 0)
  } by {
    shows_if_shown(scene, sights, setting)
  }

  claim every other: Setting {
    every setting: Setting {
      keeps_points(scene, other, setting) == shows_all(
        scene.camera.film,
        other.focus,
        shown_at(scene.camera.film, setting.focus, sights),
      )
    }
  } by {
    keeps_if_shown(scene, sights, other, setting)
  }
}

// The sights that are shown are just those of the points that are.
proof fn shown_points(scene: Scene, sights: [Sight], setting: Setting) {
  require are_sights_of(sights, scene)

  spec shown = shown_at(scene.camera.film, setting.focus, sights)
  claim every point in scene.points {
    is_shown(scene, setting, point)
      == (scene.sight(point) is some(sight) and rivals.is_among(sight, shown))
  }

  claim every sight in shown {
    any point in scene.points { scene.sight(point) is some(seen) and identical(seen, sight) }
  }
}

proof fn works_if_flawless(scene: Scene, sights: [Sight], setting: Setting) {
  require are_sights_of(sights, scene)

  claim works(scene, setting) == rivals.is_flawless(scene.camera, setting, sights, scene.limit)

  shown_points(scene, sights, setting)
}

proof fn shows_if_shown(scene: Scene, sights: [Sight], setting: Setting) {
  require are_sights_of(sights, scene)

  claim shows_a_point(scene, setting)
    == (shown_at(scene.camera.film, setting.focus, sights).size > 0)

  shown_points(scene, sights, setting)
}

proof fn keeps_if_shown(scene: Scene, sights: [Sight], other: Setting, setting: Setting) {
  require are_sights_of(sights, scene)

  claim keeps_points(scene, other, setting)
    == shows_all(scene.camera.film, other.focus, shown_at(scene.camera.film, setting.focus, sights))

  shown_points(scene, sights, setting)
}

proof fn soft_only_if_forced(scene: Scene, sights: [Sight], setting: Setting, rival: Setting) {
  require are_sights_of(sights, scene),
    scene.camera.allows(setting),
    coverage.covers(scene.camera, setting)
  require rivals.bounds_always_hold(scene.camera, sights)
  require rivals.is_best_for_shown(scene.camera, setting, sights, scene.limit)
  require sharpens(scene, rival, setting)

  claim rivals.is_flawless(scene.camera, setting, sights, scene.limit)

  shown = shown_at(scene.camera.film, setting.focus, sights)
  shown_points(scene, sights, setting)
  rivals.is_rival_if_bounds_hold(scene.camera, rival, sights, shown)
  prove shows_all(scene.camera.film, rival.focus, shown)
  prove rivals.all_sharp(scene.camera, rival, shown, scene.limit)
}
