import ./fixtures { field_camera, setting, sight, whole }
import ./rays

fn lens(chosen: Setting) -> Lens { Lens.at(field_camera(), chosen) }

test "a point is in focus where the lens equation says" {
  // 1/150 = 1/600 + 1/200
  expect lens(setting(8, 0, 0, 200)).defocus(sight(each(0.0, 100.0), 50.0, 600.0)) < 1e-9
}

test "defocus is the focusing error over the working f-number" {
  // The image is at 200 mm, and the opening is 18.75 mm.
  defocus = lens(setting(8, 0, 0, each(198, 202))).defocus(sight(0.0, 0.0, 600.0))
  expect defocus.is_near(0.1875, 1e-6)
}

test "a small aperture softens a point that's in focus, and more so with a long bellows" {
  expect microns(lens(setting(64, 0, 0, 150)).blur(sight(0.0, 0.0, 1e12))) == 86.0
  expect microns(lens(setting(64, 0, 0, 300)).blur(sight(0.0, 0.0, 300.0))) == 172.0
}

test "the hinge rule: a 30° tilt focuses a floor that's two focal lengths below the lens" {
  on_floor = sight(each(-300.0, 0.0), -300.0, each(800.0, 50_000.0))

  // The focus is 150 / cos 30°.
  expect lens(setting(8, 30, 0, 173.205081)).defocus(on_floor) < 1e-6
}

test "the same swing focuses a wall on the right" {
  on_wall = sight(300.0, each(-200.0, 0.0), each(800.0, 50_000.0))
  expect lens(setting(8, 0, 30, 173.205081)).defocus(on_wall) < 1e-6
}

type Degrees = Int where -30 <= it <= 30
type Percent = Int where -60 <= it <= 60
type Distance = Int where 100 <= it <= 20_000
type Bellows = Int where 100 <= it <= 320

test "defocus matches traced rays to half a percent" (
  tilt: Degrees,
  swing: Degrees,
  right: Percent,
  up: Percent,
  ahead: Distance,
  focus: Bellows,
) {
  point = vec3(F64(right) / 100.0, F64(up) / 100.0, 1.0).scale(F64(ahead))
  traced = rays.traced_spot(
    point,
    150.0,
    F64(tilt).to_radians(),
    F64(swing).to_radians(),
    F64(focus),
    18.75,
  )

  chosen = setting(8, whole(tilt), whole(swing), whole(focus))
  expect lens(chosen)
    .defocus(sight(point.x, point.y, point.z))
    .is_near(traced, traced * 0.005 + 1e-6)
}

test "a point beside or behind the lens has no image" {
  expect Sight.of(vec3(10.0, 0.0, each(0.0, -500.0))) is none
}

test "the frame narrows as the bellows grows, and a rise moves it up" {
  film = Film { width: 120, height: 96 }
  expect is_in_frame(film, 150, sight(each(-399.0, 399.0), each(-319.0, 319.0), 1000.0))
  expect not is_in_frame(film, 150, sight(each(-401.0, 401.0), 0.0, 1000.0))
  expect not is_in_frame(film, 150, sight(0.0, each(-321.0, 321.0), 1000.0))
  expect not is_in_frame(film, 160, sight(399.0, 0.0, 1000.0))

  moved = Film { ..film, rise: 30, shift: 15 }
  expect is_in_frame(moved, 150, sight(490.0, 500.0, 1000.0))
  expect not is_in_frame(moved, 150, sight(0.0, -130.0, 1000.0))
  expect not is_in_frame(moved, 150, sight(-310.0, 0.0, 1000.0))
}

test "life size needs four times the exposure" {
  expect bellows_factor(150, 150) == 1.0
  expect bellows_factor(150, 300) == 4.0
}

test "a blur that floats can't work out is infinite, and so never sharp" {
  expect combined(F64.infinity() * 0.0, 0.01) == F64.infinity()
}
