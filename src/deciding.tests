import random
import ./fixtures { coarse_camera, field_camera, sight }
import ./search

test "the nearest and the farthest point decide, and those between them don't" {
  (near, far) = (sight(0.0, 0.0, 4000.0), sight(0.0, 0.0, 1e6))
  points = List.filled_by(500, index => sight(0.0, 0.0, 5000.0 + 100.0 * F64(index))) + [near, far]
  chosen = movements.simplest_setting(field_camera(), points, 0.1) else panic("the circle is wide")
  deciding = deciding_points(field_camera(), points, 0.1, chosen)
  expect deciding.size == 2 and deciding.has(near)
  expect deciding.any(point => point.nearness < 1.0 / 30_000.0)
}

test "the deciding points give the same setting and blur, and none is to spare" (seed: Int) {
  var rng = random.new(seed)
  camera = coarse_camera(edit rng)
  points = fixtures.sights(edit rng) + fixtures.sights(edit rng)
  chosen = movements.simplest_setting(camera, points, 0.1) else return
  deciding = deciding_points(camera, points, 0.1, chosen)

  expect deciding.all(point => points.has(point))
  expect movements.simplest_setting(camera, deciding, 0.1) == chosen
  expect search.largest_blur(camera, chosen, deciding[..1])
    == search.largest_blur(camera, chosen, points)
  for index in 1..deciding.size {
    expect movements.simplest_setting(camera, deciding[..index] + deciding[index + 1..], 0.1)
      != chosen
  }
}
