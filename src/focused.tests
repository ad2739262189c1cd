import random
import ./fixtures { Rig, coarse_camera, sight }
import ./models

test "any lens sees a point on the edge at the very mark that it's imaged on" (seed: Int) {
  var rng = random.new(seed)
  camera = coarse_camera(edit rng, each(Rig.all))
  focal_length = F64(camera.focal_length)
  for mark in models.every_mark(camera.focus).filter(mark => mark > camera.focal_length) {
    times = focal_length / (F64(mark) - focal_length)
    right = F64(camera.film.shift) + F64(camera.film.width) / 2.0
    point = sight(right * times, F64(camera.film.rise) * times, F64(mark) * times)
    expect is_seen_at_its_mark(camera, point)
  }
}
