import random
import ./fixtures { Rig, coarse_camera, field_camera, marks, rigid_camera, setting, sight }
import ./models
import ./movements
import ./rays
import ./scene { Scene }
import ./units { Angle }

test "a point that's out of frame has no say" {
  points = [sight(0.0, 0.0, 2850.0), sight(900.0, 0.0, each(10.0, 500.0))]
  expect frame(field_camera(), points, 0.1) == setting(5.6, 0, 0, 158.5)
}

test "a foreground that only the tilt brings into frame counts" {
  // It leaves the frame beyond 161 mm. Its image is at 165 mm, or 157 mm with the floor's tilt.
  near = sight(0.0, -500.0, 1680.0)
  expect not is_seen_when_focused(field_camera(circle: 400), near)

  points = [near, sight(0.0, -500.0, 50_000.0)]
  chosen = frame(field_camera(circle: 400), points, 0.1)
  expect optics.is_in_frame(field_camera().film, chosen.focus, near)
  expect models.largest_blur(field_camera(), chosen, points) <= 100.0
}

test "it stops down further to keep a point on the edge in frame" {
  // The far point leaves the frame beyond 151.5 mm, and the two are best focused at 152 mm.
  points = [sight(0.0, 0.0, 6000.0), sight(0.0, 316_000.0, 1e6)]
  expect frame(rigid_camera(), points, 0.1) == setting(32, 0, 0, 151.5)
}

test "a far point is lost if focusing on the rest takes it out of frame" {
  points = [sight(0.0, 0.0, 600.0), sight(0.0, 316_000.0, 1e6)]
  expect frame(rigid_camera(), points, 0.1) == setting(5.6, 0, 0, 200)
}

test "a point that's in frame only when it's ignored is held in frame" {
  // The near point leaves the frame beyond 160 mm, and the two are best focused at 171 mm.
  points = [sight(0.0, 179.9, 600.0), sight(0.0, 0.0, 1e6)]
  expect frame(rigid_camera(), points, 0.1) == setting(64, 0, 0, 160)
}

test "a soft point is held if it's in frame at its exact focus, and not if focusing loses it" {
  // Their images are at 176.5 mm. The first leaves the frame at 177.8 mm, and the second at 171.4.
  camera = Camera { ..rigid_camera(), focus: marks<Length>(80, 320, 5) }
  expect frame(camera, [sight(0.0, 270.0, 1000.0)], 0.01).focus == 175
  expect frame(camera, [sight(0.0, 280.0, 1000.0)], 0.01) fails :nothing_in_frame
}

test "a soft point isn't held if the film is only covered once it has left the frame" {
  // This circle covers the film from 192.1 mm, and the point leaves the frame beyond 184.6.
  camera = Camera { ..rigid_camera(), stops: field_camera(circle: 120).stops }
  expect frame(camera, [sight(0.0, 260.0, 1000.0)], 0.01) fails :nothing_in_frame
}

test "a point on the edge counts from the start, if its image is just on a mark" {
  // The first is imaged on the edge at 124.5 mm, and the second is best focused at 125 mm.
  camera = Camera { ..rigid_camera(), focal_length: 120 }
  points = [sight(1600.0, 596.0, 3320.0), sight(155.0, 520.0, 3030.0)]
  expect frame(camera, points, 0.03) == setting(16, 0, 0, 124.5)
}

test "it says why there's no setting" {
  expect frame(field_camera(), [], 0.1) fails :nothing_in_frame
  expect frame(field_camera(), [sight(900.0, 0.0, 1000.0)], 0.1) fails :nothing_in_frame
  expect frame(field_camera(circle: 60), [sight(0.0, 0.0, 1000.0)], 0.1) fails :film_not_covered
}

test "every point is in frame and sharp if any setting allows, and at the widest stop" (seed: Int) {
  var rng = random.new(seed)
  camera = coarse_camera(edit rng, each(Rig.all))
  points = fixtures.positions(edit rng, camera, view: 0.34).map(at => sight(at.x, at.y, at.z))
  sharp_ones = models.try_every_setting(camera, points).filter(trial => {
    trial.microns <= 150.0
      and points.all(point => optics.is_in_frame(camera.film, trial.setting.focus, point))
  })

  widest = sharp_ones.map(trial => trial.setting.stop.f_number).min() else return
  chosen = frame(camera, points, 0.15)
  expect chosen.stop.f_number == widest and sharp_ones.any(trial => trial.setting == chosen)
}

// Returns the setting that's offered unless there's a fuller one.
fn first_choice(camera: Camera, points: [Sight], limit: Length) -> Setting? {
  if points.is_empty() { return none }
  best_with_all_sharp(camera, points, limit)
    else (rounds.starting_with_seen(camera, points, limit) catch _ { return none })
}

test "the first choice is the one for just the points that it has in frame" (seed: Int) {
  var rng = random.new(seed)
  camera = coarse_camera(edit rng, each(Rig.all))
  points = fixtures.positions(edit rng, camera, view: 0.4).map(at => sight(at.x, at.y, at.z))
  chosen = first_choice(camera, points, 0.1) else return
  seen = points.filter(point => optics.is_in_frame(camera.film, chosen.focus, point))

  // The focus is free, or is held back by one of those points.
  runs = seen.filter_map(point => edges.marks_showing(camera, [point])) + [camera.focus]
  expect runs.any(focus => {
    movements.simplest_setting(Camera { ..camera, focus }, seen, 0.1) == chosen
  })
}

// Says whether the lens is tilted, and whether it's swung.
fn turns(chosen: Setting) -> [Bool; 2] { [chosen.tilt != 0, chosen.swing != 0] }

fn turn_count(chosen: Setting) -> Int { turns(chosen).count(is_turned => is_turned) }

// Settings with the same blur go to the smaller movements, and then by the blur before rounding.
fn tie_break(scene: Scene, tried: Setting) -> (Angle, F64) {
  lens = optics.Lens.at(scene.camera, tried)
  blurs = scene.sights(models.points_in_frame(scene, tried.focus)).map(seen => lens.blur(seen))
  (tried.tilt.abs() + tried.swing.abs(), blurs.max() else panic("it has a point in frame"))
}

// The slow model of the point that's held when every other way leaves the frame empty.
fn point_held_by_hand(scene: Scene) -> Sight? {
  (camera, film) = (scene.camera, scene.camera.film)
  (all_marks, covering) = (models.every_mark(camera.focus), models.covering_marks(camera))
  candidates = scene.sights(scene.points).filter(seen => {
    exact = models.exact_focus(camera, seen)
    next_mark = all_marks.first_where(mark => mark >= exact) else panic("it's within the limits")
    [exact, next_mark].any(focus => optics.is_in_frame(film, focus, seen))
      and covering.any(focus => optics.is_in_frame(film, focus, seen))
  })

  candidates.min_by(seen => {
    last = all_marks.last_where(mark => optics.is_in_frame(film, mark, seen))
      else panic("a setting shows it")
    (-last, seen.nearness, seen.ray.x, seen.ray.y)
  })
}

// The setting has to show that point, and have about the least blur of any that shows all it does.
fn check_last_resort(scene: Scene, offered: Setting?) {
  held = point_held_by_hand(scene)
  expect (offered is none) == (held is none)

  (some(chosen), some(point)) = (offered, held) else return
  shown = scene.sights(models.points_in_frame(scene, chosen.focus))
  expect shown.has(point)

  trials = models.try_every_setting(scene.camera, shown).filter(trial => {
    shown.all(seen => optics.is_in_frame(scene.camera.film, trial.setting.focus, seen))
  })

  picture = Scene { ..scene, points: models.points_in_frame(scene, chosen.focus) }
  best = trials.min_by(trial => {
    (trial.microns, trial.setting.stop.f_number, tie_break(picture, trial.setting))
  }) else panic("the offered setting is one")

  own = trials.first_where(trial => trial.setting == chosen) else panic("it isn't allowed")
  expect chosen.stop == best.setting.stop
  expect own.microns <= best.microns + rays.half_mark_blur(scene.camera, best.setting)
}

test "when no point can be sharp, one is held rather than leave the frame empty" (seed: Int) {
  var rng = random.new(seed)
  rig = each(Rig.all)
  for _ in 0..10 {
    scene = Scene { ..fixtures.edge_scene(edit rng, rig), blur_limit: 0.001 }
    points = scene.sights(scene.points)
    if first_choice(scene.camera, points, scene.blur_limit) is not none { continue }

    offered = some(frame(scene.camera, points, scene.blur_limit)) catch _ { none }
    check_last_resort(scene, offered)
    expect offered
      == (some(frame(scene.camera, points.reversed(), scene.blur_limit)) catch _ { none })
  }
}

test "the first choice gives way only to the best of the fullest settings" (seed: Int) {
  var rng = random.new(seed)
  rig = each(Rig.all)
  for _ in 0..20 {
    scene = fixtures.edge_scene(edit rng, rig)
    points = scene.sights(scene.points)
    first = first_choice(scene.camera, points, scene.blur_limit)
    had = if first is some(early) { models.points_in_frame(scene, early.focus) } else { [] }
    fuller_ones = models.fuller_settings(scene, had)
    offered = some(frame(scene.camera, points, scene.blur_limit)) catch _ { none }
    if fuller_ones.is_empty() {
      if first is some(early) {
        expect offered == for_picture_alone(scene.camera, points, scene.blur_limit, early)
      } else {
        check_last_resort(scene, offered)
      }

      continue
    }

    // The most points come first, then the widest stop, and then the least blur.
    groups = fuller_ones.group_by(trial => {
      (-models.points_in_frame(scene, trial.setting.focus).size, trial.setting.stop.f_number)
    })

    rivals = groups[groups.keys().min() else panic("there's a fuller setting")]
    best = rivals.min_by(trial => (trial.microns, tie_break(scene, trial.setting)))
      else panic("a group has a setting")
    rounding = rays.half_mark_blur(scene.camera, best.setting)
    as_good = rivals.filter(trial => trial.microns <= best.microns + rounding)

    chosen = fullest.fuller(scene.camera, points, scene.blur_limit, scene.sights(had))
      else panic("there's a fuller setting")
    expect offered == for_picture_alone(scene.camera, points, scene.blur_limit, chosen)
    expect as_good.any(trial => trial.setting == chosen)
    expect as_good.all(trial => turn_count(chosen) <= turn_count(trial.setting))

    blur = models.largest_blur(
      scene.camera,
      chosen,
      scene.sights(models.points_in_frame(scene, chosen.focus)),
    )
    expect as_good.all(trial => blur <= trial.microns or turns(trial.setting) != turns(chosen))
  }
}
