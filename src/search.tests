import random
import vectors { vec3 }
import ./fixtures { Rig, coarse_camera, field_camera, marks, setting, sight }
import ./models
import ./units { Angle }

// A floor 1.72 m below the lens, for which the hinge rule gives a tilt of 5°.
fn floor() -> List<Sight> {
  [sight(-1500.0, -1721.0, 6000.0), sight(1500.0, -1721.0, 6000.0), sight(0.0, -1721.0, 1e6)]
}

test "a floor is focused wide open, by the hinge rule's tilt" {
  expect best_setting(field_camera(), floor(), 0.1) == setting(5.6, 5, 0, 150.5)
}

test "a camera that can't tilt stops down instead" {
  // The images run from 150.02 to 153.85 mm, so the middle leaves about 1.9 mm to cover.
  rigid = Camera { ..field_camera(), tilt: marks<Angle>(0, 0, 1) }
  expect best_setting(rigid, floor(), 0.1) == setting(22, 0, 0, 152)
}

test "a small image circle holds the tilt back" {
  chosen =
    best_setting(field_camera(circle: 165), floor(), 0.1) else panic("it covers when straight")
  expect chosen.tilt == 2 and chosen.stop.f_number == 16
}

test "when nothing is workable, diffraction keeps it from the smallest stop" {
  rigid = Camera { ..field_camera(), tilt: marks<Angle>(0, 0, 1) }
  expect best_setting(rigid, floor(), 0.01) == setting(32, 0, 0, 152)
}

test "there's no setting if the circle can't cover the film" {
  expect best_setting(field_camera(circle: 60), floor(), 0.1) is none
}

fn movement(chosen: Setting) -> Angle { chosen.tilt.abs() + chosen.swing.abs() }

test "it's as good as trying every setting" (seed: Int) {
  var rng = random.new(seed)
  camera = coarse_camera(edit rng, each(Rig.all))
  points = fixtures.sights(edit rng, camera)
  limit = rng.between(20, 200)
  trials = models.try_every_setting(camera, points)
  workable = trials.filter(trial => trial.microns <= F64(limit))

  expected = workable.min_by(
    trial => (trial.setting.stop.f_number, trial.microns, movement(trial.setting))
  )
    else trials.min_by(
      trial => (trial.microns, trial.setting.stop.f_number, movement(trial.setting))
    )
  found = best_setting(camera, points, Length.units(limit * 1000))
  expect (found is none) == (expected is none)
  if found is some(chosen) and expected is some(best) {
    expect trials.has(models.Trial { setting: chosen, microns: best.microns })
    expect chosen.stop == best.setting.stop and movement(chosen) == movement(best.setting)
    expect models.largest_blur(camera, chosen, points) == best.microns
  }

  expect best_setting(camera, points.reversed(), Length.units(limit * 1000)) == found
  expect best_setting(camera, points, Length.units(limit * 1000), needs_sharp: true)
    == if workable.is_empty() { none } else { found }
}

test "cutting the focus marks into views doesn't change the best setting" (seed: Int) {
  var rng = random.new(seed)
  camera = coarse_camera(edit rng, each(Rig.all))
  sights = fixtures.sights(edit rng, camera)
  (shorter, longer) = camera.focus.halves()
  views = [View { focus: longer, sights }, View { focus: shorter, sights }]
  expected = best_setting(camera, sights, 0.1)
    .map(best => Found { setting: best, microns: models.largest_blur(camera, best, sights) })
  expect best_among(camera, views, 0.1, needs_sharp: false) == expected
}

// Here it's the bounds on pairs of points that rule out most settings.
test "for a small subject, it finds the very setting that trying them all does" (seed: Int) {
  var rng = random.new(seed)
  camera = coarse_camera(edit rng, each(Rig.all))
  middle = fixtures.sights(edit rng, camera)[0]
  (width, depth) = (0.03 * rng.float().powi(2), 0.02 * rng.float() / F64(camera.focus.low))
  points = List.filled_by(rng.between(2, 8), _ => Sight {
    ray: middle.ray + vec3(rng.normal(), rng.normal(), 0.0).scale(width),
    nearness: middle.nearness + rng.float() * depth,
  })

  limit = Length.units(rng.between(20, 200) * 1000)
  expected = models.try_every_setting(camera, points)
    .map(trial => trial.setting)
    .min_by(tried => rank_setting(camera, tried, points, limit).0)
  expect best_setting(camera, points, limit) == expected
}
