import random
import ./camera { Camera }
import ./fixtures { Rig, edge_scene, field_camera, marks, point, rigid_camera, setting }
import ./models
import ./refusal { NoSetting }
import ./units { Angle, Length }

fn scene_of(points: List<Point>) -> Scene {
  Scene { camera: field_camera(), pitch: 0, blur_limit: 0.1, points }
}

fn verdicts(scene: Scene) -> List<Verdict> { solve(scene).readings.map(reading => reading.verdict) }

test "each point is sharp, soft or out of frame" {
  scene = scene_of([
    point("near", 0, 0, 1500),
    point("middle", 0, 0, 3000),
    point("far", 0, 0, 1_000_000),
    point("aside", 3000, 0, 3000),
    point("behind", 0, 0, -3000),
    point("at the lens", 0, 0, 0),
  ])

  expect verdicts(scene)
    is [:soft(_), :sharp(_), :soft(_), :out_of_frame, :out_of_frame, :out_of_frame]
  expect solve(scene).deciders.map(point => point.name) == ["near", "far"]
}

test "a blur that's exactly at the limit is sharp" {
  scene = scene_of([point("sky", 0, 0, 1_000_000_000)])
  wide_open = setting(5.6, 0, 0, 150)  // The Airy disk is 7.5 microns.
  expect judge(Scene { ..scene, blur_limit: 0.008 }, wide_open, scene.points[0]) == :sharp(8.0)
  expect judge(Scene { ..scene, blur_limit: 0.0079 }, wide_open, scene.points[0]) == :soft(8.0)
}

test "a point that the marks can't reach is soft, though an exact focus would make it sharp" {
  camera = rigid_camera()

  // Its image is at 165 mm.
  scene = Scene { ..scene_of([point("bust", 0, 0, 1650)]), blur_limit: 0.05 }
  expect verdicts(Scene { ..scene, camera }) is [:sharp(_)]
  expect verdicts(Scene { ..scene, camera: Camera { ..camera, focus: marks<Length>(80, 320, 10) } })
    is [:soft(_)]
}

test "a point that's nearer than the focal length is soft" {
  expect verdicts(scene_of([point("fly", 0, 0, 100)])) is [:soft(_)]
}

test "a camera that points down sees a table that a level one doesn't" {
  table_top = scene_of([point("cup", 0, -600, 500), point("jug", 0, -600, 750)])
  expect solve(table_top) fails :nothing_in_frame

  // The table is 600 / cos 45° = 849 mm below the lens along the film, so sin t = 150 / 849.
  chosen = solve(Scene { ..table_top, pitch: 45 }).setting
  expect (chosen.tilt, chosen.swing) == (10, 0)
}

test "a point that's out of frame is named if the others don't lead to the setting" {
  // Alone, the path gets 149 mm, where the root would be in frame and soft. It's out beyond that.
  (path, root) = (point("path", -2462, -2243, 7018), point("root", 984, -1026, 3203))
  camera = Camera {
    ..field_camera(),
    stops: field_camera().stops[2..],
    tilt: marks<Angle>(-6, 6, 2),
    swing: marks<Angle>(0, 0, 1),
    focus: marks<Length>(140, 175, 1),
  }

  scene = Scene { ..scene_of([path, root]), camera }
  expect verdicts(scene) is [:sharp(_), :out_of_frame]
  expect models.setting_for(scene, [path]) == setting(11, 6, 0, 149)
  expect models.setting_for(scene, [path, root]) == setting(11, 4, 0, 150)
  expect solve(scene).deciders == [path, root]
}

test "the deciding points alone get the same setting, and none is named needlessly" (seed: Int) {
  var rng = random.new(seed)
  rig = each(Rig.all)
  for _ in 0..20 {
    scene = edge_scene(edit rng, rig)
    Solution { setting: chosen, deciders: named, .. } = solve(scene) catch _ { continue }
    expect models.setting_for(scene, named) == chosen
    expect named == scene.points.filter(point => named.has(point))

    shown = models.points_in_frame(scene, chosen.focus)
    expect named.all(point => shown.has(point)) or models.setting_for(scene, shown) != chosen

    lens = Lens.at(scene.camera, chosen)
    blurriest = shown.max_by(point => lens.blur(scene.sight(point) else panic("it's in frame")))
      else panic("a setting has a point in frame")
    expect named.has(blurriest)
    for spare in named.filter(point => point != blurriest) {
      expect models.setting_for(scene, named.filter(point => point != spare)) != chosen
    }
  }
}

test "no point is lost if some setting keeps it and the others, all of them sharp" (seed: Int) {
  var rng = random.new(seed)
  rig = each(Rig.all)
  for _ in 0..10 {
    scene = edge_scene(edit rng, rig)
    chosen = models.setting_for(scene, scene.points)
    shown = if chosen is some(offered) { models.points_in_frame(scene, offered.focus) } else { [] }
    expect models.fuller_settings(scene, shown).map(trial => trial.setting).first() == none
  }
}

// The tests on drawn scenes skip what doesn't apply, so they'd pass on scenes that were all
// hopeless.
test "each kind of drawn scene has sharp, soft and lost points, and turns the lens both ways" {
  var rng = random.new(1)
  rig = each(Rig.all)
  solutions = List
    .filled_by(200, _ => edge_scene(edit rng, rig))
    .filter_map(scene => some(solve(scene)) catch _ { none })
  judged = solutions.flat_map(solution => solution.readings.map(reading => reading.verdict))
  expect judged.count(verdict => verdict is :sharp(_)) >= 100
  expect judged.count(verdict => verdict is :soft(_)) >= 10
  expect judged.count(verdict => verdict is :out_of_frame) >= 100
  expect solutions.count(solution => solution.setting.tilt != 0) >= 20
  expect solutions.count(solution => solution.setting.swing != 0) >= 20
}

fn reason_for(scene: Scene) -> NoSetting? {
  _ = solve(scene) catch reason { return reason }
  none
}

test "I'm told that the film can't be covered just if no setting covers it" (seed: Int) {
  var rng = random.new(seed)
  rig = each(Rig.all)
  for _ in 0..10 {
    // A longer lens throws a narrower cone, so many of these can't cover the film.
    var scene = edge_scene(edit rng, rig)
    scene.camera.focal_length *= rng.between(1, 2)
    is_hopeless = models.try_every_setting(scene.camera, []).is_empty()
    expect (reason_for(scene) == :film_not_covered) == is_hopeless
  }
}

// A point that's `times` as far ahead as the film is behind is imaged at just 1 / `times` of its
// size, so where it falls is known exactly, with no floats.
test "the frame includes its edges and corners, and nothing a micron past them" (seed: Int) {
  var rng = random.new(seed)
  camera = edge_scene(edit rng, each(Rig.all)).camera
  (across, upward) = each((-1, 0), (1, 0), (0, -1), (0, 1), (-1, -1), (-1, 1), (1, -1), (1, 1))
  past: Length = each(0, 0.001)
  for focus in models.every_mark(camera.focus) {
    times = rng.between(1, 1000)
    right = (camera.film.shift + (camera.film.width.div(2, :floor) + past) * across) * times
    up = (camera.film.rise + (camera.film.height.div(2, :floor) + past) * upward) * times
    level_scene = Scene { ..scene_of([point("p", right, up, focus * times)]), camera }
    downward = Scene { ..level_scene, pitch: 90, points: [point("p", right, -focus * times, up)] }
    for scene in [level_scene, downward] {
      verdict = judge(scene, setting(22, 0, 0, focus), scene.points[0])
      expect (verdict is :out_of_frame) == (past > 0)
    }
  }
}

test "a point that's there once I focus on it gets a setting, if any shows it" (seed: Int) {
  var rng = random.new(seed)
  rig = each(Rig.all)
  for _ in 0..10 {
    // With the smaller limit, no point can be sharp.
    var scene = edge_scene(edit rng, rig)
    if rng.chance(0.7) { scene.blur_limit = 0.001 }
    if reason_for(scene) != :nothing_in_frame { continue }

    covering = models.covering_marks(scene.camera)
    for seen in scene.sights(scene.points) {
      film = scene.camera.film
      expect not optics.is_in_frame(film, models.exact_focus(scene.camera, seen), seen)
        or not covering.any(focus => optics.is_in_frame(film, focus, seen))
    }
  }
}
