import random
import vectors { Vec3, vec3 }
import ./camera { Camera }
import ./fixtures { Rig, coarse_camera, field_camera, point_at }
import ./models

fn scene_of(camera: Camera, positions: [Vec3<F64>]) -> Scene {
  points = List.filled_by(positions.size, index => point_at("p{index}", positions[index]))
  Scene { camera, pitch: 0, blur_limit: 0.1, points }
}

test "the nearest and the farthest point decide, and those between them don't" {
  distances = List.filled_by(500, index => 5000.0 + 100.0 * F64(index)) + [4000.0, 1e6]
  scene = scene_of(field_camera(), distances.map(ahead => vec3(0.0, 0.0, ahead)))
  chosen = models.setting_for(scene, scene.points) else panic("the circle is wide")
  deciding = deciding_points(scene, scene.points, chosen)
  expect deciding.size == 2 and deciding.any(point => point.ahead == 4000)
  expect deciding.any(point => point.ahead > 30_000)
}

test "the deciding points give the same setting and blur, and none is to spare" (seed: Int) {
  var rng = random.new(seed)
  camera = coarse_camera(edit rng, each(Rig.all))
  scene =
    scene_of(camera, fixtures.positions(edit rng, camera) + fixtures.positions(edit rng, camera))
  chosen = models.setting_for(scene, scene.points) else return
  deciding = deciding_points(scene, scene.points, chosen)

  expect deciding.all(point => scene.points.has(point))
  expect models.setting_for(scene, deciding) == chosen

  // Only the blurriest point may be one that the setting can do without.
  largest =
    models.largest_blur(camera, chosen, scene.sights(models.points_in_frame(scene, chosen.focus)))
  blurriest = deciding.filter(point => {
    models.largest_blur(camera, chosen, scene.sights([point])) == largest
  })

  spare = deciding.filter(point => {
    models.setting_for(scene, deciding.filter(other => other != point)) == chosen
  })

  expect not blurriest.is_empty()
  expect spare.size <= 1 and spare.all(point => blurriest.has(point))
}
