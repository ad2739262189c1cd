import random
import ./fixtures { Rig, coarse_camera, field_camera, marks, setting, sight }
import ./models
import ./rays

test "one point straight ahead needs no movements, though one would shave its blur" {
  point = [sight(0.0, 0.0, 2850.0)]
  expect search.best_setting(field_camera(), point, 0.1)?.tilt != 0
  expect simplest_setting(field_camera(), point, 0.1) == setting(5.6, 0, 0, 158.5)
}

test "a near and a far point on the center line need no swing" {
  points = [sight(0.0, -1721.0, 6000.0), sight(0.0, -1721.0, 60_000.0)]
  expect simplest_setting(field_camera(), points, 0.1) == setting(5.6, 5, 0, 150.5)
}

test "a wall on the left needs a swing to the left, and no tilt" {
  points = [sight(-1721.0, 0.0, 6000.0), sight(-1721.0, 0.0, 60_000.0)]
  expect simplest_setting(field_camera(), points, 0.1) == setting(5.6, 0, -5, 150.5)
}

test "a small tilt is kept if it cuts the blur, even when it gains no stop" {
  camera = Camera { ..field_camera(), focus: marks<Length>(80, 320, 0.1) }
  points = [sight(0.0, -8600.0, 30_000.0), sight(0.0, -8600.0, 1e6)]
  expect optics.is_sharp(models.largest_blur(camera, setting(5.6, 0, 0, 150.4), points), 0.1)
  expect simplest_setting(camera, points, 0.1) == setting(5.6, 1, 0, 150)
}

test "a tilt that's fixed away from zero stays there" {
  camera = Camera { ..field_camera(), tilt: marks<Angle>(3, 3, 1) }
  expect simplest_setting(camera, [sight(0.0, 0.0, 3000.0)], 0.1) == setting(5.6, 3, 0, 158)
}

test "simplifying never costs a stop or a sharp point, and costs little blur" (seed: Int) {
  var rng = random.new(seed)
  camera = coarse_camera(edit rng, each(Rig.all))
  points = fixtures.sights(edit rng, camera)
  trials = models.try_every_setting(camera, points)
  found = simplest_setting(camera, points, 0.1)
  expect (found is none) == trials.is_empty()

  chosen = found else return
  own = trials.first_where(trial => trial.setting == chosen) else panic("it isn't allowed")
  best = search.best_setting(camera, points, 0.1) else panic("there's a setting")
  rounding = rays.half_mark_blur(camera, best)
  for trial in trials {
    if trial.microns <= 100.0 {
      expect own.microns <= 100.0 and chosen.stop.f_number <= trial.setting.stop.f_number
    }

    if own.microns > 100.0 or trial.setting.stop == chosen.stop {
      expect own.microns <= trial.microns + rounding
    }
  }
}

test "the views compete on the stop first, and a movement that one of them spares is left out" {
  near = View { focus: marks<Length>(155, 160, 0.5), sights: [sight(0.0, 0.0, 2850.0)] }
  deep = View {
    focus: marks<Length>(150, 154.5, 0.5),
    sights: [sight(0.0, 0.0, 6000.0), sight(0.0, 0.0, 1e6)],
  }

  floor = View { ..deep, sights: [sight(0.0, -1721.0, 6000.0), sight(0.0, -1721.0, 60_000.0)] }
  expect search.best_among(field_camera(), [near, floor], 0.1, needs_sharp: true)?.setting.tilt != 0

  views = each([near, deep], [deep, near], [near, floor], [floor, near])
  expect simplest_among(field_camera(), views, 0.1, needs_sharp: true) == setting(5.6, 0, 0, 158.5)
}

test "a tilt is kept in a close-up, where missing the focus blurs less than it does from afar" {
  // At life size, half a mark is 45 microns at f/5.6. A straight lens leaves 91, and a tilt 16.
  camera = Camera { ..field_camera(), focus: marks<Length>(80, 450, 1) }
  points = [sight(0.0, -30.0, 299.0), sight(0.0, 30.0, 301.0)]
  expect simplest_setting(camera, points, 0.1) == setting(5.6, 1, 0, 300)
}
