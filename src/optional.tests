import random
import vectors { vec3 }
import ./camera { Camera }
import ./fixtures { Rig, optional_scene, point, rigid_camera, setting }
import ./models
import ./solver { Solution }

fn optional(take place: Point) -> Point { Point { ..place, is_optional: true } }

fn rigid_scene(points: List<Point>) -> Scene {
  Scene { camera: rigid_camera(), pitch: 0, blur_limit: 0.102, points }
}

fn fates(solution: Solution) -> List<Fate> { solution.readings.map(reading => reading.fate) }

test "of two points that can't both be had, the first is kept" {
  (hill, rose) = (optional(point("hill", 0, 0, 500_000)), optional(point("rose", 200, 0, 2400)))
  (first, second) = each((hill, rose), (rose, hill))
  solution = solver.solve(rigid_scene([first, point("gate", 0, 0, 4000), second]))
  expect fates(solution) == [:kept, :required, :given_up]
}

test "a point that no setting can show is given up, and the next is tried" {
  lost = optional(each(point("behind", 0, 0, -3000), point("aside", 3000, 0, 3000)))
  scene = rigid_scene([point("gate", 0, 0, 4000), lost, optional(point("cart", 0, 0, 3800))])
  expect fates(solver.solve(scene)) == [:required, :given_up, :kept]
}

test "a point is given up if its setting would bring a required one into frame, soft" {
  // The twig leaves the frame beyond 154 mm. The gate gets 156 mm, and 153 mm with the hill.
  (gate, twig) = (point("gate", 0, 0, 4000), point("twig", 0, 187, 600))
  hill = optional(point("hill", 0, 0, 500_000))
  expect solver.solve(rigid_scene([gate, hill])).setting == setting(45, 0, 0, 153)

  solution = solver.solve(rigid_scene([gate, twig, hill]))
  expect solution.setting == setting(5.6, 0, 0, 156)
  expect fates(solution) == [:required, :required, :given_up]
}

test "a point that's already sharp is given up too, if its own setting would do harm" {
  // The twig leaves the frame beyond 154.8 mm. The gate and the cart get 155 mm, where the post is
  // sharp, but with the post they'd get 154.5 mm.
  (gate, twig) = (point("gate", 0, 0, 4000), point("twig", 0, 186, 600))
  (cart, post) = (optional(point("cart", 0, 0, 6100)), optional(point("post", 0, 0, 6500)))
  solution = solver.solve(rigid_scene([gate, twig, cart, post]))
  expect fates(solution) == [:required, :required, :kept, :given_up]
  expect solution.readings[3].verdict is :sharp(_)
}

test "a point that's kept without a search still has its say in the setting" {
  (gate, cart) = (point("gate", 0, 0, 4000), optional(point("cart", 0, 0, 6100)))
  post = optional(point("post", 0, 0, 6500))
  before = solver.solve(rigid_scene([gate, cart])).setting
  expect before == setting(16, 0, 0, 155) and judge(rigid_scene([]), before, post) is :sharp(_)
  expect solver.solve(rigid_scene([gate, cart, post])).setting == setting(16, 0, 0, 154.5)
}

test "a point is kept at the limit, and says what it needs just past it" {
  scene = rigid_scene([point("gate", 0, 0, 4000), optional(point("hill", 0, 0, 500_000))])
  expect fates(solver.solve(Scene { ..scene, optional_limit: 45 })) == [:required, :kept]
  expect fates(solver.solve(Scene { ..scene, optional_limit: 44.99 })) == [:required, :needs(45)]
}

// Tries every setting, for those that have these points all in frame and sharp.
fn sharp_settings(scene: Scene, points: [Point]) -> List<Setting> {
  showing = models.every_mark(scene.camera.focus)
    .filter(focus => models.points_in_frame(Scene { ..scene, points }, focus).size == points.size)
  showing.flat_map(focus => {
    camera = Camera { ..scene.camera, focus: scene.camera.focus.part(focus, focus) }
    models.try_every_setting(camera, scene.sights(points))
      .filter(trial => trial.microns <= F64(scene.blur_limit.units / 1000))
      .map(trial => trial.setting)
  })
}

// What the slow model gives. `harmful` counts the points that were given up because their setting
// would leave a required one in frame and soft.
data Expected { solution: Solution, fates: List<Fate>, harmful: Int }

// The slow model: reruns the scene a point at a time, as the photographer used to.
fn by_hand(scene: Scene) -> Expected? {
  required = scene.points.filter(point => not point.is_optional)
  var expected = Expected { solution: try models.entered(scene, required), fates: [], harmful: 0 }
  first_stop = expected.solution.setting.stop.f_number
  var had =
    models.points_in_frame(Scene { ..scene, points: required }, expected.solution.setting.focus)
  for point in scene.points {
    if required.has(point) {
      expected.fates.push(:required)
      continue
    }

    wanted = scene.points.filter(other => other == point or had.has(other))
    if sharp_settings(scene, wanted).is_empty() {
      expected.fates.push(:given_up)
      continue
    }

    theirs = models.entered(scene, wanted) else panic("a setting has them all sharp")
    stop = theirs.setting.stop.f_number
    others = required.filter(other => not wanted.has(other))
    if others.any(other => judge(scene, theirs.setting, other) is :soft(_)) {
      expected.fates.push(:given_up)
      expected.harmful += 1
    } else if scene.optional_limit is some(narrowest) and stop > narrowest and stop > first_stop {
      expected.fates.push(:needs(stop))
    } else {
      expected.fates.push(:kept)
      expected.solution = theirs
      had = wanted
    }
  }

  expected
}

test "it keeps the points that rerunning the scene by hand would" (seed: Int) {
  var rng = random.new(seed)
  rig = each(Rig.all)
  for _ in 0..5 {
    scene = optional_scene(edit rng, rig)
    found = some(solver.solve(scene)) catch _ { none }
    modeled = by_hand(scene)
    expect (found is none) == (modeled is none)

    (some(solution), some(expected)) = (found, modeled) else continue
    expect solution.setting == expected.solution.setting and fates(solution) == expected.fates
    expect solution.deciders.map(point => Point { ..point, is_optional: false })
      == expected.solution.deciders
  }
}

// Returns the fates that come of a search for each point, with no shortcut.
fn fates_by_search(scene: Scene, first: Setting) -> List<Fate> {
  var searched = List<Fate>()
  for point in scene.points {
    found = if point.is_optional {
      harmless_setting(scene, points_had(scene, first, searched + [:kept]))
    } else {
      none
    }

    searched.push(match found?.stop.f_number {
      some(stop) => if is_acceptable_stop(scene, first, stop) { :kept } else { :needs(stop) }
      none => if point.is_optional { :given_up } else { :required }
    })
  }

  searched
}

test "many points close together get the fates that a search for each would" (seed: Int) {
  var rng = random.new(seed)
  rig = each(Rig.all)
  for _ in 0..5 {
    var scene = optional_scene(edit rng, rig)
    for index in 0..20 {
      near = scene.points[rng.below(scene.points.size)]
      percent = rng.between(94, 106)
      [right, up, ahead] = [near.right, near.up, near.ahead].map(
        length => (length * percent).div(100, :floor)
      ) else panic("there are three")
      scene.points.push(optional(point("near {index}", right, up, ahead)))
    }

    // A twig that's much too close comes into frame at a slightly shorter bellows.
    alone = models.entered(scene, scene.required()) else continue
    film = scene.camera.film
    focus = alone.setting.focus - scene.camera.focus.step * rng.between(1, 3)
    edge = vec3(F64(film.shift) + F64(film.width) / 2.0, F64(film.rise), F64(focus))
    scene.points.push(fixtures.point_at("twig", fixtures.leveled(edge, scene.pitch)))

    solution = solver.solve(scene) catch _ { continue }
    expect fates(solution) == fates_by_search(scene, solution.first)
  }
}

test "an optional point never costs a required one its sharpness or its place" (seed: Int) {
  var rng = random.new(seed)
  rig = each(Rig.all)
  for _ in 0..20 {
    scene = optional_scene(edit rng, rig)
    alone = models.entered(scene, scene.required()) else continue
    readings = solver.solve(scene).readings.filter(reading => not reading.point.is_optional)
    for index, reading in readings {
      expect (alone.readings[index].verdict, reading.verdict) is (:sharp(_), :sharp(_))
        | (:soft(_), :soft(_))
        | (:out_of_frame, :out_of_frame)
    }
  }
}

test "optional points never stop the lens down past the limit" (seed: Int) {
  var rng = random.new(seed)
  rig = each(Rig.all)
  for _ in 0..20 {
    scene = optional_scene(edit rng, rig)
    narrowest = scene.optional_limit else continue
    alone = models.entered(scene, scene.required()) else continue
    expect solver.solve(scene).setting.stop.f_number <= max(narrowest, alone.setting.stop.f_number)
  }
}

test "with every required point in frame, no point is lost that could be had" (seed: Int) {
  var rng = random.new(seed)
  rig = each(Rig.all)
  for _ in 0..10 {
    scene = optional_scene(edit rng, rig)
    Solution { first, readings, .. } = solver.solve(scene) catch _ { continue }
    var had = scene.required()
    if had.any(point => judge(scene, first, point) is :out_of_frame) { continue }

    narrowest = max(scene.optional_limit else 1000, first.stop.f_number)
    for reading in readings.filter(reading => reading.point.is_optional) {
      possible = sharp_settings(scene, had + [reading.point])
      if possible.any(rival => rival.stop.f_number <= narrowest) {
        expect reading.verdict is :sharp(_)
      }

      if reading.fate is :kept { had.push(reading.point) }
    }
  }
}

// The tests above skip what doesn't apply, so they'd pass on scenes where nothing could be kept.
test "the drawn scenes have points that are kept, and points that fail each test" {
  var rng = random.new(1)
  modeled = List
    .filled_by(1000, index => optional_scene(edit rng, Rig.all[index % Rig.all.size]))
    .filter_map(scene => by_hand(scene))
  all_fates = modeled.flat_map(expected => expected.fates)
  expect all_fates.count(fate => fate is :kept) >= 100
  expect all_fates.count(fate => fate is :given_up) >= 100
  expect all_fates.count(fate => fate is :needs(_)) >= 50
  expect modeled.sum(expected => expected.harmful) >= 5
  expect modeled.count(expected => expected.fates.count(fate => fate is :kept) > 1) >= 50
}
